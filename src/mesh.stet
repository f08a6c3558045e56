// A structural model: points with their loads, and the elements that join them.
import parallel
import ./mapping { Mapping }
import ./numbering { Listing, Number, Numbering }
import ./permutation
import ./rows { Rows }
import ./value { Value }

pub type Vector = [Value; 3]

// A load is stored in its point, so that nothing can move one without the other.
pub data Point { place: Vector, load: Vector? = none }

pub type Mesh {
  pub readonly numbering: Numbering,
  pub readonly points: List<Point>,
  // Each row has the positions of one element's points.
  pub readonly elements: Rows,
  // Each element has a kind, such as tet4, which is only passed through. It's an index into
  // `kind_names`.
  kinds: List<u32> = [],
  kind_names: List<Text> = [],
  kind_indexes: Map<Text, u32> = Map(),
}
  claim @points.size == @numbering.size
  claim every position in @elements.items { position < @points.size }

// Makes a mesh with no elements yet. The points may be in any order.
pub fn Mesh.new(take numbers: Listing, take points: List<Point>) -> Mesh {
  require numbers.size == points.size, points.size <= permutation.max_size

  sorted = numbers.sort_along(edit points)
  Mesh { numbering: sorted, points, elements: Rows.new() }
}

pub fn Mesh.add_element(edit self, kind: Str, positions: [u32]) {
  require every position in positions { position < @points.size }

  @elements.add(positions)
  index = @kind_indexes.get_or_insert(kind, u32(@kind_names.size))
  if index == @kind_names.size { @kind_names.push(kind) }
  @kinds.push(index)
}

pub fn Mesh.kind(self, element: Int) -> Str { @kind_names[@kinds[element]] }

pub fn Mesh.set_load(edit self, position: u32, load: Vector) { @points[position].load = load }

// Gives each point its new number, and moves it to its place in the new order.
pub fn Mesh.renumber(edit self, mapping: Mapping) {
  require mapping.before == @numbering
  tested claim is_renumbered(old self, mapping, self)
  tested claim joins_same_points(old self, self)

  mapping.moves.apply(edit @points)
  @elements.relabel(mapping.moves.targets)
  @numbering = mapping.after
}

// Each point is found under the number that the mapping gives it, with its coordinates and its
// load, and the elements name it by that number. Nothing else has changed.
pub spec fn is_renumbered(before: Mesh, mapping: Mapping, after: Mesh) -> Bool {
  targets = mapping.moves.targets
  identical(before.numbering, mapping.before)
    and identical(after.numbering, mapping.after)
    and (every i, point in before.points { identical(after.points[targets[i]], point) })
    and after.elements.starts == before.elements.starts
    and after.elements.items.size == before.elements.items.size
    and (every i, position in before.elements.items {
      after.elements.items[i] == targets[position]
    })
    and after.kinds == before.kinds
    and after.kind_names == before.kind_names
    and identical(after.kind_indexes, before.kind_indexes)
}

// With the numbers left aside, each element has the same points as it had, in the same order.
pub spec fn joins_same_points(before: Mesh, after: Mesh) -> Bool {
  after.elements.starts == before.elements.starts
    and after.elements.items.size == before.elements.items.size
    and every i, position in before.elements.items {
      identical(after.points[after.elements.items[i]], before.points[position])
    }
}

// Renumbering by a mapping, and then by its reverse, gives back just the mesh that there was.
pub fn there_and_back(edit mesh: Mesh, mapping: Mapping) {
  tested claim identical(mesh, old mesh)

  mesh.renumber(mapping)
  mesh.renumber(mapping.reversed())
}

pub fn Mesh.bandwidth(self) -> Int {
  tested claim is_bandwidth(@elements, @numbering.list(), result)

  bandwidth_under(@elements, @numbering)
}

// Whether no two points of one element have numbers that are more than `limit` apart.
pub spec fn gaps_are_within(elements: Rows, numbers: [Number], limit: Int) -> Bool {
  every element in 0..elements.count() { row_is_within(elements.row(element), numbers, limit) }
}

spec fn row_is_within(row: [u32], numbers: [Number], limit: Int) -> Bool {
  every a in row {
    every b in row {
      a < numbers.size and b < numbers.size and numbers[a] - numbers[b] <= limit
    }
  }
}

// The bandwidth is the lowest limit that all the gaps are within, or 0 if there are no gaps.
pub spec fn is_bandwidth(elements: Rows, numbers: [Number], width: Int) -> Bool {
  width >= 0
    and gaps_are_within(elements, numbers, width)
    and (width == 0 or not gaps_are_within(elements, numbers, width - 1))
}

const elements_per_part = 1 << 14

// Returns the bandwidth that the elements have if their points have these numbers.
pub fn bandwidth_under(elements: Rows, numbers: Numbering) -> Int {
  widths = parallel.filled_by(elements.count().ceil_div(elements_per_part), part => {
    first = part * elements_per_part
    var widest = 0
    for element in first..min(first + elements_per_part, elements.count()) {
      // Numbers rise with positions, so only the two ends have to be looked up.
      (low, high) = ends(elements.row(element)) else continue
      widest = max(widest, numbers.number(high) - numbers.number(low))
    }

    widest
  })

  widths.max() else 0
}

// Returns the lowest and the highest position.
inline fn ends(row: [u32]) -> (u32, u32)? {
  claim (result is none) == row.is_empty()
  claim if result is some((low, high)) {
    row.has(low) and row.has(high) and every position in row { low <= position <= high }
  }

  first = try row.first()
  var low = first, high = first
  for position in row { (low, high) = (min(low, position), max(high, position)) }
  (low, high)
}
