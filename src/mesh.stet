// A structural model: points with their loads, and the elements that join them.
import parallel
import ./kinds { Kinds }
import ./loads { Loads }
import ./mapping { Mapping }
import ./numbering { Number, Numbering }
import ./rows { Rows }
import ./value { Vector }

pub type Mesh {
  pub readonly numbering: Numbering,
  // The coordinates of each point.
  pub readonly points: List<Vector>,
  // Each row has the positions of one element's points.
  pub readonly elements: Rows,
  pub readonly kinds: Kinds,
  pub readonly loads: Loads,
}
  claim @points.size == @numbering.size
  tested claim every position in @elements.items { position < @points.size }
  tested claim every position in @loads.positions { position < @points.size }

pub fn Mesh.new(
  take numbering: Numbering,
  take points: List<Vector>,
  take elements: Rows,
  take kinds: Kinds,
  take loads: Loads,
) -> Mesh {
  require numbering.size == points.size
  require elements.are_below(points.size)
  require every position in loads.positions { position < points.size }

  Mesh { numbering, points, elements, kinds, loads }
}

// Leaves the mesh with no elements, until `put_elements` is called.
pub fn Mesh.take_elements(edit self) -> Rows { replace(edit @elements, Rows.new()) }

pub fn Mesh.put_elements(edit self, take elements: Rows) {
  require elements.are_below(@points.size)

  @elements = elements
}

// Gives each point its new number, and moves it to its place in the new order.
pub fn Mesh.renumber(edit self, mapping: Mapping) {
  require mapping.before == @numbering
  tested claim is_renumbered(old self, mapping, self)
  tested claim joins_same_points(old self, self)

  mapping.moves.apply(edit @points)
  @loads.follow(mapping.moves)
  @elements.relabel(mapping.moves.targets)
  @numbering = mapping.after
}

// Each point is found under the number that the mapping gives it, with its coordinates and its
// load, and the elements name it by that number. Nothing else has changed.
pub spec fn is_renumbered(before: Mesh, mapping: Mapping, after: Mesh) -> Bool {
  targets = mapping.moves.targets
  identical(before.numbering, mapping.before)
    and identical(after.numbering, mapping.after)
    and (every i, point in before.points { identical(after.points[targets[i]], point) })
    and (every i in 0..before.points.size { after.loads.at(targets[i]) == before.loads.at(i) })
    and after.elements.starts == before.elements.starts
    and after.elements.items.size == before.elements.items.size
    and (every i, position in before.elements.items {
      after.elements.items[i] == targets[position]
    })
    and identical(after.kinds, before.kinds)
}

// With the numbers left aside, each element has the same points as it had, in the same order.
pub spec fn joins_same_points(before: Mesh, after: Mesh) -> Bool {
  after.elements.starts == before.elements.starts
    and after.elements.items.size == before.elements.items.size
    and every i, position in before.elements.items {
      identical(after.points[after.elements.items[i]], before.points[position])
        and after.loads.at(after.elements.items[i]) == before.loads.at(position)
    }
}

// Renumbering by a mapping, and then by its reverse, gives back just the mesh that there was.
pub fn there_and_back(edit mesh: Mesh, mapping: Mapping) {
  tested claim identical(mesh, old mesh)

  mesh.renumber(mapping)
  mesh.renumber(mapping.reversed())
}

pub fn Mesh.bandwidth(self) -> Int {
  tested claim is_bandwidth(@elements, @numbering.list(), result)

  bandwidth_under(@elements, @numbering)
}

// Whether no two points of one element have numbers that are more than `limit` apart.
pub spec fn gaps_are_within(elements: Rows, numbers: [Number], limit: Int) -> Bool {
  every element in 0..elements.count() { row_is_within(elements.row(element), numbers, limit) }
}

spec fn row_is_within(row: [u32], numbers: [Number], limit: Int) -> Bool {
  every a in row {
    every b in row {
      a < numbers.size and b < numbers.size and numbers[a] - numbers[b] <= limit
    }
  }
}

// The bandwidth is the lowest limit that all the gaps are within, or 0 if there are no gaps.
pub spec fn is_bandwidth(elements: Rows, numbers: [Number], width: Int) -> Bool {
  width >= 0
    and gaps_are_within(elements, numbers, width)
    and (width == 0 or not gaps_are_within(elements, numbers, width - 1))
}

const elements_per_part = 1 << 14

// Returns the bandwidth that the elements have if their points have these numbers.
pub fn bandwidth_under(elements: Rows, numbers: Numbering) -> Int {
  widths = parallel.filled_by(elements.count().ceil_div(elements_per_part), part => {
    first = part * elements_per_part
    var widest = 0
    for element in first..min(first + elements_per_part, elements.count()) {
      // Numbers rise with positions, so only the two ends have to be looked up.
      (low, high) = ends(elements.row(element)) else continue
      widest = max(widest, numbers.number(high) - numbers.number(low))
    }

    widest
  })

  widths.max() else 0
}

// Returns the lowest and the highest position.
inline fn ends(row: [u32]) -> (u32, u32)? {
  claim (result is none) == row.is_empty()
  claim if result is some((low, high)) {
    row.has(low) and row.has(high) and every position in row { low <= position <= high }
  }

  first = try row.first()
  var low = first, high = first
  for position in row { (low, high) = (min(low, position), max(high, position)) }
  (low, high)
}
