// The Cuthill-McKee sweep, which numbers a piece outward in layers from one starting point.
import masks
import ./graph { Graph }
import ./rows { Rows }

// A sweep can be paused, and its tables can be used again for another.
pub type Sweep {
  pub readonly order: List<u32> = [],  // the points that it has reached, from the start outward
  pub readonly layer_count: Size = 0,
  pub readonly last_layer: Size = 0,  // where the last layer begins in `order`
  pub readonly bandwidth: Size = 0,   // the widest gap so far

  // How much of `order` has had its neighbors added, and where that layer ends.
  done: Size = 0,
  layer_end: Size = 0,

  // A point has been reached, or an element crossed, if it has the current stamp.
  stamp: u8 = 0,
  reached: List<u8>,
  crossed: List<u8>,
  batch: Batch = Batch {},
}

// Scratch space for some points of one layer. Each list of ends has a 0 in front.
type Batch {
  elements: List<u32> = [],      // the elements that those points are the first to cross
  element_ends: List<u32> = [],  // where each point's end in `elements`
  found: List<u32> = [],         // the points that those elements are the first to reach
  found_ends: List<u32> = [],    // where each element's end in `found`
  keys: List<u64> = [],
}

const batch_size = 512

pub fn Sweep.new(graph: Graph) -> Sweep {
  Sweep {
    reached: List.filled(graph.size(), u8(0)),
    crossed: List.filled(graph.elements.count(), u8(0)),
  }
}

// Says that no later sweep is in the same piece as an earlier one, so the stamps can start again.
pub fn Sweep.leave_piece(edit self) { @stamp = 0 }

pub fn Sweep.begin(edit self, start: u32) {
  if @stamp == u8.max_value() {
    @reached.fill(0)
    @crossed.fill(0)
    @stamp = 0
  }

  @stamp += 1
  @reached[start] = @stamp
  @order.clear()
  @order.push(start)
  (@layer_count, @last_layer, @bandwidth, @done, @layer_end) = (1, 0, 0, 0, 1)
}

pub fn Sweep.is_finished(self) -> Bool { @done == @order.size }

// Adds the neighbors of `count` more points, or of all that are left.
pub fn Sweep.advance(edit self, graph: Graph, count: Int = Size.largest()) {
  goal = @done + count
  while @done < min(goal, @order.size) {
    if @done == @layer_end {
      @layer_count += 1
      (@last_layer, @layer_end) = (@done, @order.size)
    }

    end = min(@done + batch_size, min(@layer_end, goal))
    edit batch = @batch
    element_count = gather_new(
      graph.memberships,
      @order[@done..end],
      @stamp,
      edit @crossed,
      edit batch.elements,
      edit batch.element_ends,
    )
    found_count = gather_new(
      graph.elements,
      batch.elements[..element_count],
      @stamp,
      edit @reached,
      edit batch.found,
      edit batch.found_ends,
    )
    first_new = @order.size
    @order.extend(batch.found[..found_count])
    lead = batch.sort_groups(graph.priorities, end - @done, edit @order[first_new..])

    // A point's earliest neighbor is the one that reached it, so no other gap can be wider.
    if lead is some(most) { @bandwidth = max(@bandwidth, first_new - @done + most) }
    @done = end
  }
}

// Stamps the items of the chosen rows, lists those that weren't stamped yet, and counts them.
fn gather_new(
  rows: Rows,
  chosen: [u32],
  stamp: u8,
  edit stamps: [u8],
  edit found: List<u32>,
  edit ends: List<u32>,
) -> Int {
  ends.grow_to(chosen.size + 1, 0)
  var count = 0, at = 0
  rows.visit_rows(chosen, row => {
    found.grow_to(count + row.size, 0)
    edit room = found[count..count + row.size]
    var kept = 0

    // Storing each item before it's known to be new saves a branch that can't be predicted.
    for item in row {
      room[kept] = item
      kept += Int(replace(edit stamps[item], stamp) != stamp)
    }

    count += kept
    at += 1
    ends[at] = u32(count)
  })

  count
}

const small_group = 16

// Sorts the points that each of the batch's points reached into `sorted`. Returns the most by which
// a point's index there exceeds that of the point that reached it.
simd fn Batch.sort_groups(edit self, priorities: [u64], size: Int, edit sorted: [u32]) -> Int? {
  if sorted.is_empty() { return none }
  @keys.grow_to(sorted.size + small_group, 0)
  for at, point in sorted { @keys[at] = priorities[point] }
  var start = 0, lead = -size
  for parent in 0..size {
    end = Int(@found_ends[@element_ends[parent + 1]])
    lead = max(lead, if end > start { end - 1 - parent } else { lead })
    if end - start > small_group {
      sorted[start..end].sort_by(point => priorities[point])
    } else if end - start > 1 {
      // Counting the keys that are lower needs no branches.
      keys = @keys[start..start + small_group]
      mask = (u32(1) << (end - start)) - 1
      for at in 0..end - start {
        key = keys[at]
        rank = (u32(masks.bitmask_x16(k => keys[k] < key)) & mask).count_ones()
        sorted[start + rank] = @found[start + at]
      }
    }

    start = end
  }

  lead
}
