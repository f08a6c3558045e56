// Finds the neighbors of some of a layer's points, on one core.
//
// A scout remembers only what it has seen itself, so some of what it finds may have been reached
// already. The sweep leaves those out.
import masks
import ./graph { Graph }
import ./rows { Rows }

// Tells the sweeps of a piece apart. There are only 255 marks, and when they run out, a new era
// begins, in which each scout forgets what it has seen. So a sweep can't be advanced once 255 later
// ones have begun.
pub type Stamp { mark: u8 = 0, era: Int = 0 }

pub fn Stamp.new() -> Stamp { Stamp {} }

pub fn Stamp.advance(edit self) {
  self = if @mark == u8.max_value() {
    Stamp { mark: 1, era: @era + 1 }
  } else {
    Stamp { mark: @mark + 1, era: @era }
  }
}

// No mark has been left in the next piece.
pub fn Stamp.leave_piece(edit self) { @mark = 0 }

pub type Errand {
  // Some points of a layer, of which the first has the index `first` in its sweep.
  around: List<u32> = [],
  first: Int = 0,
  stamp: Stamp = Stamp {},

  // What was found, in the sweep's order, and the index of the point that reached each.
  pub readonly points: List<u32> = [],
  pub readonly parents: List<u32> = [],
}

pub fn Errand.new() -> Errand { Errand {} }

pub fn Errand.set(edit self, around: [u32], first: Int, stamp: Stamp) {
  @around.clear()
  @around.extend(around)
  (@first, @stamp) = (first, stamp)
}

pub type Scout {
  era: Int = 0,

  // A point has been reached, or an element crossed, if it has the stamp of the current sweep.
  reached: List<u8>,
  crossed: List<u8>,

  // Scratch space for one batch.
  elements: Found = Found {},
  found: Found = Found {},
  mentions: Mentions = Mentions {},
  keys: List<u64> = [],
}

// Items, each with the index in its batch of the point that led to it. The lists may be longer.
type Found { items: List<u32> = [], owners: List<u8> = [], size: Size = 0 }

// The items of some rows, end to end, with the stamps that they had.
type Mentions { all: Found = Found {}, stamps: List<u8> = [] }

const batch_size = 256
const batch_indexes: List<u8> = List.filled_by(batch_size, at => u8(at))

pub fn Scout.new(graph: Graph) -> Scout {
  Scout {
    reached: List.filled(graph.size(), u8(0)),
    crossed: List.filled(graph.elements.count(), u8(0)),
  }
}

pub simd fn Scout.explore(edit self, graph: Graph, edit errand: Errand) {
  if errand.stamp.era > @era {
    @era = errand.stamp.era
    @reached.fill(0)
    @crossed.fill(0)
  }

  points = errand.around[..]
  stamp = errand.stamp.mark
  errand.points.clear()
  errand.parents.clear()
  for from in 0..points.size by batch_size {
    batch = points[from..min(from + batch_size, points.size)]
    @mentions.list(graph.memberships, batch, batch_indexes[..batch.size])
    @mentions.keep_new(
      stamp,
      edit @crossed,
      edit @elements,
      element => graph.elements.starts.prefetch(element),
    )
    @mentions.list(
      graph.elements,
      @elements.items[..@elements.size],
      @elements.owners[..@elements.size],
    )
    @mentions.keep_new(stamp, edit @reached, edit @found, point => {
      graph.priorities.prefetch(point)
      graph.memberships.starts.prefetch(point)
    })

    @add_sorted(graph, errand.first + from, edit errand.points, edit errand.parents)
  }
}

inline fn Found.make_room(edit self, size: Int) {
  if size <= @items.size { return }
  @items.grow_to(size + size / 4, 0)
  @owners.grow_to(size + size / 4, 0)
}

// A row is asked for this many turns before it's read, so that it's in the cache by then. The
// figure only affects speed.
const rows_ahead = 48

// A row of up to this many items gets its owners in one store. That may run past the row's end, so
// the lists have this much to spare.
const owners_per_store = 16

inline fn Mentions.list(edit self, rows: Rows, chosen: [u32], owners: [u8]) {
  for index in chosen.first_items(rows_ahead) { rows.prefetch(index) }
  var size = 0
  for at, index in chosen {
    if chosen.get(at + rows_ahead) is some(later) { rows.prefetch(later) }
    count = rows.row(index).size
    @all.make_room(size + count + owners_per_store)
    if count <= owners_per_store {
      @all.owners[size..size + owners_per_store].copy_from([owners[at]; owners_per_store])
    } else {
      @all.owners[size..size + count].fill(owners[at])
    }

    size += rows.copy_row(index, edit @all.items[size..])
  }

  @all.size = size
}

// `bitmask_x64` tests this many stamps at once. The last block is filled up with the current stamp,
// so that nothing past the end counts as new.
const stamps_per_mask = 64

// Stamps the items, and keeps those that weren't stamped yet. Doing both in one loop would make
// each step wait for the one before.
inline fn Mentions.keep_new(
  edit self,
  stamp: u8,
  edit stamps: [u8],
  edit kept: Found,
  prefetch: fn(u32),
) {
  size = @all.size
  @stamps.grow_to(size + stamps_per_mask, 0)
  restamp(@all.items[..size], stamp, edit stamps, edit @stamps[..size])
  @stamps[size..size + stamps_per_mask].fill(stamp)
  kept.make_room(size)
  items = @all.items[..size]
  owners = @all.owners[..size]
  edit kept_items = kept.items[..size]
  edit kept_owners = kept.owners[..size]
  var count = 0
  for from in 0..size by stamps_per_mask {
    block = @stamps[from..from + stamps_per_mask]
    var new = masks.bitmask_x64(k => block[k] != stamp)
    while new != 0 {
      at = from + masks.first_set_bit(new)
      new = masks.clear_first_set_bit(new)
      prefetch(items[at])
      kept_items[count] = items[at]
      kept_owners[count] = owners[at]
      count += 1
    }
  }

  kept.size = count
}

inline fn restamp(items: [u32], stamp: u8, edit stamps: [u8], edit before: [u8]) {
  require items.size == before.size

  for at, item in items { before[at] = replace(edit stamps[item], stamp) }
}

// A *group* is the points that one point reached. `bitmask_x16` ranks a key in a group of up to
// this many at once. It may read past the last key, so the list has this much to spare.
const small_group = 16

// `bitmask_x32` looks for a group's end among this many owners, which is enough to tell a small
// group from a large one. It may read past the last owner, so that list has room to spare too.
const owners_per_mask = 32

// Adds the batch's finds, with the ones that each point reached in order of priority.
inline fn Scout.add_sorted(
  edit self,
  graph: Graph,
  first: Int,
  edit points: List<u32>,
  edit parents: List<u32>,
) {
  size = @found.size
  @found.make_room(size + owners_per_mask)
  @keys.grow_to(size + small_group, 0)
  found = @found.items[..size]
  for at, point in found { @keys[at] = graph.priorities[point] }
  offset = points.size
  points.extend(found)
  parents.grow_by(size, u32(first))
  for at, edit parent in parents[offset..] { parent += @found.owners[at] }
  edit sorted = points[offset..]
  var start = 0
  while start < size {
    owners = @found.owners[start..start + owners_per_mask]
    var end = min(start + (~masks.bitmask_x32(k => owners[k] == owners[0])).trailing_zeros(), size)
    if end - start > small_group {
      while end < size and @found.owners[end] == owners[0] { end += 1 }
      graph.sort_by_priority(edit sorted[start..end])
    } else if end - start > 1 {
      // Counting the keys that are lower needs no branches.
      keys = @keys[start..start + small_group]
      group = (u32(1) << (end - start)) - 1
      for at in 0..end - start {
        key = keys[at]
        rank = (u32(masks.bitmask_x16(k => keys[k] < key)) & group).count_ones()
        sorted[start + rank] = found[start + at]
      }
    }

    start = end
  }
}
