// The connections of a mesh, laid out for sweeping.
//
// Neighbors are always found through the elements. A list of each point's neighbors would need
// memory for every pair, and one rigid element can tie a hundred thousand points together.
import parallel
import ./permutation { Permutation }
import ./radix
import ./rows { Rows, is_relabeled, maps_to }

// A graph has its own indexes for points and elements, in which neighbors are near each other.
pub data Graph {
  elements: Rows,     // the points of each element
  memberships: Rows,  // the elements of each point

  // Points with fewer neighbors go first, and then those with lower numbers. So the high half of a
  // priority is the point's count of neighbors, and the low half is its position in the mesh.
  priorities: List<u64>,

  // Takes each element back to its place in the mesh.
  origins: Permutation,
}

// The position in the mesh of each of the graph's points.
pub spec fn Graph.positions(self) -> [u32] {
  @priorities.map(priority => u32(priority & 0xffff_ffff))
}

// Whether the graph has just these elements, each with its points in their order.
pub spec fn Graph.stands_for(self, given: Rows) -> Bool {
  given.count() == @elements.count()
    and given.count() == @origins.targets.size
    and every element, origin in @origins.targets {
      maps_to(@elements.lists()[element], @positions(), given.lists()[origin])
    }
}

// `layout` has the position of the point that gets each index. Any layout gives the same answers.
// The elements are the largest part of a mesh, so the graph takes them, and later gives them back.
pub fn Graph.new(take given: Rows, take layout: Permutation) -> Graph {
  claim result.stands_for(given) and result.positions() == layout.targets

  spec original = given
  given.relabel(layout.inverse().targets)
  spec laid_out = given
  prove is_relabeled(laid_out, layout.targets, original)
  origins = by_first_point(given, layout.targets.size)
  elements = given.gathered(origins.targets)
  memberships = elements.transposed(layout.targets.size, given.into_spare())
  priorities = prioritize(elements, memberships, layout.targets)
  Graph { elements, memberships, priorities, origins }
}

fn prioritize(elements: Rows, memberships: Rows, positions: [u32]) -> List<u64> {
  claim result.size == positions.size
  claim every point, position in positions { result[point] & 0xffff_ffff == position }

  var priorities = List.filled(positions.size, u64(0))
  priorities.parallel_chunks(max(priorities.size.ceil_div(4), 1 << 14), (first, edit part) => {
    count_neighbors(elements, memberships, first, edit part)
    for at, edit priority in part { priority = (priority << 32) | u64(positions[first + at]) }
  })

  priorities
}

// Returns the elements in their original order, with the points at their positions in `order`.
pub fn Graph.into_elements(take self, take order: Permutation) -> Rows {
  claim result.count() == @origins.targets.size
  claim every element, origin in @origins.targets {
    element < @elements.count()
      and maps_to(result.lists()[origin], order.targets, @elements.lists()[element])
  }

  Graph { elements, memberships, origins, .. } = take self
  spec own = elements
  var relabeled = elements
  relabeled.relabel(order.inverse().targets)
  prove is_relabeled(relabeled, order.targets, own)
  relabeled.gathered(origins.inverse().targets, memberships.into_spare())
}

pub fn Graph.size(self) -> Size { @priorities.size }

pub inline fn Graph.position(self, point: u32) -> u32 {
  claim point < @size() and result == @positions()[point]

  u32(@priorities[point] & 0xffff_ffff)
}

pub inline fn Graph.degree(self, point: u32) -> u32 { degree_in(@priorities[point]) }

inline fn degree_in(priority: u64) -> u32 { u32(priority >> 32) }

// From this many points on, they're sorted by Int keys, which is quicker for a long list.
const long_list = 256

pub fn Graph.sort_by_priority(self, edit points: [u32]) {
  if points.size < long_list { return points.sort_by(point => @priorities[point]) }

  // A priority may be too large for an Int. Lowering each by 2^63 makes it fit, and keeps their
  // order.
  points.sort_by_int(point => Int(i128(@priorities[point]) - (1 << 63)))
}

const points_per_part = 1 << 16

// Returns the point with the best priority, among those that have neighbors.
pub fn Graph.best_connected(self) -> u32? {
  firsts = List.filled_by(@size().ceil_div(points_per_part), part => part * points_per_part)
  bests = parallel.map(firsts, first => {
    var best = first, lowest = u64.max_value()
    for at, priority in @priorities[first..].first_items(points_per_part) {
      if priority < lowest and degree_in(priority) > 0 { (best, lowest) = (first + at, priority) }
    }

    u32(best)
  })

  bests.filter(point => @degree(point) > 0).min_by(point => @priorities[point])
}

// Returns a piece's bandwidth under these numbers, or else the first gap that's wider than `limit`.
pub inline fn Graph.widest_gap(self, piece: [u32], limit: Int, number: fn(u32) -> u32) -> Int {
  var widest = 0
  for point in piece {
    own = @memberships.row(point)
    for at, element in own {
      // Each element is looked at from its first point, and only once if it lists that twice.
      row = @elements.row(element)
      if row[0] != point or (at > 0 and own[at - 1] == element) { continue }
      var low = number(point), high = low
      for other in row {
        (low, high) = (min(low, number(other)), max(high, number(other)))
      }

      widest = max(widest, Int(high - low))
      if widest > limit { return widest }
    }
  }

  widest
}

fn by_first_point(elements: Rows, point_count: Size) -> Permutation {
  claim result.targets.size == elements.count()

  all_bits = u64(point_count).bit_width()
  bits = min(all_bits, radix.max_key_bits)
  order = radix.sorted_indexes(
    elements.count(),
    bits,
    element => elements.row(element)[0] >> (all_bits - bits),
  )
  Permutation.of_targets(order) else panic("a sort keeps each element")
}

// An element with more points than this is counted once for all the points that share it.
const large_size = 64

// Counts the neighbors of the points from `first` on.
fn count_neighbors(elements: Rows, memberships: Rows, first: Int, edit degrees: [u64]) {
  // For each point, this has the turn of the last point that counted it.
  var turns = List.filled(memberships.count(), u32(0))

  // Each point that's put off has a row of its large elements.
  var put_off = List<u32>(), large = Rows.new()
  for at, edit degree in degrees {
    own = memberships.row(first + at)
    if count_small(elements, own, u32(at + 1), edit turns) is some(count) {
      degree = u64(max(count - 1, 0))
    } else {
      put_off.push(u32(at))
      large.add(large_among(elements, own))
    }
  }

  // In this order, the largest elements stay in the cover the longest.
  var order = List.filled_by(put_off.size, index => u32(index)), cover = Cover {}
  order.sort_with((a, b) => large.row(a) < large.row(b))
  for index in order {
    cover.change_to(elements, large.row(index), edit turns)
    at = put_off[index]
    turn = u32(degrees.size) + at + 1
    var count = cover.points.size
    for element in memberships.row(first + at) {
      row = elements.row(element)
      if row.size > large_size { continue }
      for point in row {
        if turns[point] != covered { count += Int(replace(edit turns[point], turn) != turn) }
      }
    }

    degrees[at] = u64(count - 1)
  }
}

// Lists each of the large elements once, with the largest first.
fn large_among(elements: Rows, chosen: [u32]) -> List<u32> {
  var large = chosen.filter(element => elements.row(element).size > large_size)
  large.sort_by(element => (-elements.row(element).size, element))
  large.dedup()
  large
}

// The different points of a stack of elements. Each layer has those that its element added.
type Cover { points: List<u32> = [], layers: List<Layer> = [] }
data Layer { element: u32, start: Size }

// The turn of a point that's in the cover.
const covered = u32.max_value()

// Covers just the chosen elements. Those that are at the bottom of the stack already cost nothing.
fn Cover.change_to(edit self, elements: Rows, chosen: [u32], edit turns: [u32]) {
  var kept = 0
  while kept < chosen.size and @layers.get(kept)?.element == chosen[kept] { kept += 1 }
  if @layers.get(kept)?.start is some(start) {
    for point in @points[start..] { turns[point] = 0 }
    @points.truncate(start)
    @layers.truncate(kept)
  }

  for element in chosen[kept..] {
    @layers.push(Layer { element, start: @points.size })
    for point in elements.row(element) {
      if replace(edit turns[point], covered) != covered { @points.push(point) }
    }
  }
}

// Counts the different points of some elements, unless one of them is large.
inline fn count_small(elements: Rows, chosen: [u32], turn: u32, edit turns: [u32]) -> Int? {
  var count = 0
  for element in chosen {
    row = elements.row(element)
    if row.size > large_size { return none }
    for point in row { count += Int(replace(edit turns[point], turn) != turn) }
  }

  count
}
