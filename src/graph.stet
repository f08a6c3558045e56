// The connections of a mesh, laid out for sweeping.
//
// Neighbors are always found through the elements. A list of each point's neighbors would need
// memory for every pair, and one rigid element can tie a hundred thousand points together.
import ./permutation { Permutation }
import ./radix
import ./rows { Rows, is_relabeled, maps_to }

// A graph has its own indexes for points and elements, in which neighbors are near each other.
pub data Graph {
  elements: Rows,     // the points of each element
  memberships: Rows,  // the elements of each point

  // Points with fewer neighbors go first, and then those with lower numbers. So the high half of a
  // priority is the point's count of neighbors, and the low half is its position in the mesh.
  priorities: List<u64>,

  // Takes each element back to its place in the mesh.
  origins: Permutation,
}

// The position in the mesh of each of the graph's points.
pub spec fn Graph.positions(self) -> [u32] {
  @priorities.map(priority => u32(priority & 0xffff_ffff))
}

// Whether the graph has just these elements, each with its points in their order.
pub spec fn Graph.stands_for(self, given: Rows) -> Bool {
  given.count() == @elements.count()
    and given.count() == @origins.targets.size
    and every element, origin in @origins.targets {
      maps_to(@elements.lists()[element], @positions(), given.lists()[origin])
    }
}

// `layout` has the position of the point that gets each index. Any layout gives the same answers.
// The elements are the largest part of a mesh, so the graph takes them, and later gives them back.
pub fn Graph.new(take given: Rows, take layout: Permutation) -> Graph {
  claim result.stands_for(given) and result.positions() == layout.targets

  spec original = given
  given.relabel(layout.inverse().targets)
  spec laid_out = given
  prove is_relabeled(laid_out, layout.targets, original)
  origins = by_first_point(given, layout.targets.size)
  elements = given.gathered(origins.targets)
  memberships = elements.transposed(layout.targets.size, given.into_spare())
  priorities = prioritize(elements, memberships, layout.targets)
  Graph { elements, memberships, priorities, origins }
}

fn prioritize(elements: Rows, memberships: Rows, positions: [u32]) -> List<u64> {
  claim result.size == positions.size
  claim every point, position in positions { result[point] & 0xffff_ffff == position }

  var priorities = List.filled(positions.size, u64(0))
  priorities.parallel_chunks(max(priorities.size.ceil_div(4), 1 << 14), (first, edit part) => {
    count_neighbors(elements, memberships, first, edit part)
    for at, edit priority in part { priority = (priority << 32) | u64(positions[first + at]) }
  })

  priorities
}

// Returns the elements in their original order, with the points at their positions in `order`.
pub fn Graph.into_elements(take self, take order: Permutation) -> Rows {
  claim result.count() == @origins.targets.size
  claim every element, origin in @origins.targets {
    element < @elements.count()
      and maps_to(result.lists()[origin], order.targets, @elements.lists()[element])
  }

  Graph { elements, memberships, origins, .. } = take self
  spec own = elements
  var relabeled = elements
  relabeled.relabel(order.inverse().targets)
  prove is_relabeled(relabeled, order.targets, own)
  relabeled.gathered(origins.inverse().targets, memberships.into_spare())
}

pub fn Graph.size(self) -> Size { @priorities.size }

pub inline fn Graph.position(self, point: u32) -> u32 {
  claim point < @size() and result == @positions()[point]

  u32(@priorities[point] & 0xffff_ffff)
}

pub inline fn Graph.degree(self, point: u32) -> u32 { u32(@priorities[point] >> 32) }

fn by_first_point(elements: Rows, point_count: Size) -> Permutation {
  claim result.targets.size == elements.count()

  all_bits = u64(point_count).bit_width()
  bits = min(all_bits, radix.max_key_bits)
  order = radix.sorted_indexes(
    elements.count(),
    bits,
    element => elements.row(element)[0] >> (all_bits - bits),
  )
  Permutation.of_targets(order) else panic("a sort keeps each element")
}

// An element with more points than this is counted once for all the points that share it.
const large_size = 64

// Counts the neighbors of the points from `first` on.
fn count_neighbors(elements: Rows, memberships: Rows, first: Int, edit degrees: [u64]) {
  // For each point, this has the turn of the last point that counted it.
  var turns = List.filled(memberships.count(), u32(0)), put_off = List<(u32, u32)>()
  for at, edit degree in degrees {
    own = memberships.row(first + at)
    if count_small(elements, own, u32(at + 1), edit turns) is some(count) {
      degree = u64(max(count - 1, 0))
    } else {
      largest = own.max_by(element => elements.row(element).size) else panic("one is large")
      put_off.push((largest, u32(at)))
    }
  }

  // The points of a large element get a turn that's later than any other, so none counts again.
  put_off.sort_by_int(pair => pair.0)
  for group in put_off.chunks_by(pair => pair.0) {
    largest = group[0].0
    shared = count_new(elements.row(largest), u32.max_value(), edit turns)
    for (_, at) in group {
      var count = shared
      turn = u32(degrees.size) + at + 1
      for element in memberships.row(first + at) {
        if element == largest { continue }
        for point in elements.row(element) {
          if turns[point] != u32.max_value() {
            count += Int(replace(edit turns[point], turn) != turn)
          }
        }
      }

      degrees[at] = u64(count - 1)
    }

    for point in elements.row(largest) { turns[point] = 0 }
  }
}

// Counts the different points of some elements, unless one of them is large.
inline fn count_small(elements: Rows, chosen: [u32], turn: u32, edit turns: [u32]) -> Int? {
  var count = 0
  for element in chosen {
    row = elements.row(element)
    if row.size > large_size { return none }
    count += count_new(row, turn, edit turns)
  }

  count
}

inline fn count_new(points: [u32], turn: u32, edit turns: [u32]) -> Int {
  var count = 0
  for point in points { count += Int(replace(edit turns[point], turn) != turn) }
  count
}
