// A list that's cut into blocks of one size, of which the last may be short.

pub spec fn block_at<T: Exact>(items: [T], index: Int, size: Size) -> [T] {
  opaque

  claim result.size == if index < 0 { 0 } else { max(min(size, items.size - index * size), 0) }
  claim every at, item in result { identical(item, items[index * size + at]) }

  if index < 0 { return [] }
  items[min(index * size, items.size)..min(index * size + size, items.size)]
}

// Whether the lists differ only in the block at `index`.
pub spec fn others_are_kept<T: Exact>(before: [T], after: [T], index: Int, size: Size) -> Bool {
  after.size == before.size and every other: Int {
    other == index or identical(block_at(after, other, size), block_at(before, other, size))
  }
}

pub proof fn blocks_are_apart<T: Exact>(before: [T], after: [T], index: Int, size: Size) {
  require after.size == before.size
  require every at in 0..after.size {
    index * size <= at < index * size + size or identical(after[at], before[at])
  }

  claim others_are_kept(before, after, index, size)
}

// A block of `count` blocks has those of the whole list.
pub proof fn nested<T: Exact>(items: [T], outer: Size, count: Size, inner: Size, size: Size) {
  require inner < count, count * size <= Size.largest()
  claim identical(
    block_at(block_at(items, outer, count * size), inner, size),
    block_at(items, outer * count + inner, size),
  )
}

pub inline fn get<T: Plain>(items: [T], index: Size, size: Size) -> [T] {
  claim identical(result, block_at(items, index, size)) and result.size == size

  items[index * size..][..size]
}

pub inline fn put<T: Plain>(edit items: [T], index: Int, size: Size, block: [T]) {
  require index >= 0
  claim identical(block_at(items, index, size), block)
  claim others_are_kept(old items, items, index, size)

  items[index * size..][..size].copy_from(block)
}

inline fn copy_block<T: Plain>(edit items: [T], from: Size, to: Size, size: Size) {
  claim identical(block_at(items, to, size), block_at(old items, from, size))
  claim others_are_kept(old items, items, to, size)

  items.copy_items(from * size, to * size, size)
}

// Each source is one of the places, and none is used twice.
pub spec fn are_moves(sources: [Size?]) -> Bool {
  every to, source in sources {
    if source is some(from) {
      from < sources.size
        and every other in 0..sources.size { other == to or sources[other] != source }
    }
  }
}

// Changes one item of a block.
pub inline fn set<T: Plain>(edit items: [T], index: Size, size: Size, at: Size, item: T) {
  require at < size
  claim at < block_at(old items, index, size).size
  claim identical(
    block_at(items, index, size),
    block_at(old items, index, size).with_item_at(at, item),
  )
  claim others_are_kept(old items, items, index, size)

  items[index * size + at] = item
}

// Plans to move each block to the front of its region, if it has one. A region has `room` blocks.
// Returns the moves, and how many blocks each region gets.
pub fn group(regions: [u32?], region_count: Size, room: Size) -> (List<Size?>, List<Size>) {
  claim result.0.size == regions.size and are_moves(result.0) and result.1.size == region_count
  claim are_grouped(regions, result.0, result.1, room)

  var sources = List<Size?>.filled(regions.size, none), filled = List<Size>.filled(region_count, 0)
  for from, bound in regions {
    // The blocks so far have a place each, and no later one has any yet.
    invariant are_moves(sources) and are_grouped(regions[..from], sources, filled, room)
    invariant every source in sources {
      if source is some(earlier) { earlier < from }
    }

    region = bound else continue
    set(edit sources, region, room, filled[region], from)
    filled[region] += 1
  }

  (sources, filled)
}

// Whether the first places of each region get just the blocks that are bound for it.
pub spec fn are_grouped(regions: [u32?], sources: [Size?], filled: [Size], room: Size) -> Bool {
  (every region, count in filled {
    count <= block_at(sources, region, room).size and every at in 0..count {
      block_at(sources, region, room)[at] is some(from)
        and from < regions.size
        and regions[from] is some(own)
        and own == region
    }
  })
    and every from, bound in regions {
      if bound is some(region) {
        region < filled.size and any at in 0..filled[region] {
          block_at(sources, region, room)[at] is some(found) and found == from
        }
      }
    }
}

// The block that will be at `to` once the moves are made.
pub spec fn bound_for<T: Exact>(items: [T], sources: [Size?], to: Int, size: Size) -> [T] {
  block_at(items, if sources.get(to) is some(some(from)) { from } else { to }, size)
}

// `sources` says which block has to go in the place of each, if any does.
pub fn move<T: Plain>(edit items: [T], sources: [Size?], size: Size) {
  proved require are_moves(sources)
  claim every to in 0..sources.size {
    identical(block_at(items, to, size), bound_for(old items, sources, to, size))
  }

  var pending = copy sources, held = List<T>()
  is_needed = needed(sources)

  // The chains that begin at a free place go first, and then only cycles are left.
  for first in 0..pending.size {
    invariant are_left(sources, pending) and have_same_end(old items, sources, items, pending, size)
    invariant every at in 0..pending.size {
      pending[at] is none or is_source(pending, at) or (at >= first and not is_needed[at])
    }

    if not is_needed[first] { follow(edit items, edit pending, first, size, edit held) }
  }

  proof needed_moves_are_cycles(pending)
  for first in 0..pending.size {
    invariant are_left(sources, pending) and have_same_end(old items, sources, items, pending, size)
    invariant are_cycles(pending) and every at in 0..first { pending[at] is none }

    follow(edit items, edit pending, first, size, edit held)
  }
}

fn needed(sources: [Size?]) -> List<Bool> {
  claim result.size == sources.size
  claim every at in 0..sources.size { result[at] == is_source(sources, at) }

  var is_needed = List.filled(sources.size, false)
  for source in sources {
    if source is some(from) { is_needed[from] = true }
  }

  is_needed
}

// Fills the place `first`, then the place that its block came from, and so on.
fn follow<T: Plain>(
  edit items: [T],
  edit pending: [Size?],
  first: Size,
  size: Size,
  edit held: List<T>,
) {
  proved require are_moves(pending) and first < pending.size
  proved require are_cycles(pending) or not is_source(pending, first)
  claim are_left(old pending, pending) and pending[first] is none
  claim have_same_end(old items, old pending, items, pending, size)
  claim if are_cycles(old pending) { are_cycles(pending) }
  claim every to, source in old pending {
    if source is some(from) and pending[to] is none { pending[from] is none }
  }

  if pending[first] is none { return }
  held.clear()
  held.extend(get(items, first, size))
  var to = first
  while pending[to].take() is some(from) {
    invariant to < pending.size and are_left(old pending, pending)
    invariant to == first or (pending[first] is none and not is_source(pending, to))
    invariant every at, source in old pending {
      if source is some(next) and pending[at] is none { next == to or pending[next] is none }
    }

    invariant if are_cycles(old pending) {
      (pending[to] is not none or not is_source(pending, first)) and every source in pending {
        if source is some(next) { next == first or pending[next] is not none }
      }
    }

    invariant every at in 0..pending.size {
      identical(
        if pending[at] == first { held } else { bound_for(items, pending, at, size) },
        bound_for(old items, old pending, at, size),
      )
    }

    if pending[from] is some(next) { items.prefetch(next * size) }
    if from == first {
      put(edit items, to, size, held)
    } else {
      copy_block(edit items, from, to, size)
    }

    to = from
  }
}

spec fn is_source(sources: [Size?], at: Int) -> Bool {
  any to in 0..sources.size { sources[to] is some(from) and from == at }
}

// Whether `pending` has only moves that are among `all`.
spec fn are_left(all: [Size?], pending: [Size?]) -> Bool {
  pending.size == all.size
    and every to in 0..all.size { pending[to] is none or pending[to] == all[to] }
}

// Whether each list would give the same blocks, after its own moves.
spec fn have_same_end<T: Exact>(
  a: [T],
  a_moves: [Size?],
  b: [T],
  b_moves: [Size?],
  size: Size,
) -> Bool {
  every to in 0..a_moves.size {
    identical(bound_for(b, b_moves, to, size), bound_for(a, a_moves, to, size))
  }
}

// Whether each place that a block leaves gets another.
spec fn are_cycles(sources: [Size?]) -> Bool {
  every source in sources {
    if source is some(from) { from < sources.size and sources[from] is not none }
  }
}

// There are as many sources as places to fill, so if each such place is a source, there's no other.
proof fn needed_moves_are_cycles(sources: [Size?]) {
  require every at in 0..sources.size { sources[at] is none or is_source(sources, at) }
  claim are_cycles(sources)

  places = range_list(0, sources.size).filter(at => sources.get(at) is some(some(_)))
  origins = places.map(at => if sources.get(at) is some(some(from)) { Int(from) } else { 0 })
  pigeonhole(places, at => at, origins)
  prove every to in 0..sources.size {
    if sources[to] is some(from) { origins.has(from) }
  }
}
