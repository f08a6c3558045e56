// A structural model: points with their loads, the elements that join them, sets and supports.
import parallel
import ./loads { Loads }
import ./mapping { Mapping }
import ./names { Names }
import ./numbering { Numbering }
import ./rows { Rows, is_relabeled }
import ./sets { Sets }
import ./supports { Support }
import ./value { Vector }

pub type Mesh {
  pub readonly numbering: Numbering,
  // The coordinates of each point.
  pub readonly points: List<Vector>,
  // Each row has the positions of one element's points.
  pub readonly elements: Rows,
  pub readonly kinds: Names,
  pub readonly loads: Loads,
  pub readonly sets: Sets,
  pub readonly supports: List<Support>,
}
  claim @points.size == @numbering.size
  claim every position in @elements.items { position < @points.size }
  claim every position in @loads.positions { position < @points.size }
  claim every position in @sets.lines.items { position < @points.size }
  claim every support in @supports { supports.is_below(support, @points.size) }

pub fn Mesh.new(
  take numbering: Numbering,
  take points: List<Vector>,
  take elements: Rows,
  take kinds: Names,
  take loads: Loads,
  take sets: Sets,
  take held: List<Support>,
) -> Mesh {
  require numbering.size == points.size, kinds.count() == elements.count()
  require elements.are_below(points.size)
  require every position in loads.positions { position < points.size }
  require sets.names.count() == sets.lines.count(), sets.lines.are_below(points.size)
  require supports.are_below(held, points.size)

  Mesh { numbering, points, elements, kinds, loads, sets, supports: held }
}

// Leaves the mesh with no elements, until `put_elements` is called.
pub fn Mesh.take_elements(edit self) -> Rows { replace(edit @elements, Rows.new()) }

pub fn Mesh.put_elements(edit self, take elements: Rows) {
  proved require every position in elements.items { position < @points.size }

  @elements = elements
}

// Gives each point its new number, and moves it to its place in the new order.
pub fn Mesh.renumber(edit self, mapping: Mapping) {
  require mapping.before == @numbering
  claim is_renumbered(old self, mapping, self)
  claim joins_same_points(old self, self)
  claim names_same_points(old self, self)

  mapping.moves.apply(edit @points)
  @loads.follow(mapping.moves)
  @elements.relabel(mapping.moves.targets)
  @sets.lines.relabel(mapping.moves.targets)
  supports.follow(edit @supports, mapping.moves.targets)
  @numbering = mapping.after
}

// Each point is found under the number that the mapping gives it, with its coordinates and its
// load, and the elements, sets and supports name it by that number. Nothing else has changed.
pub spec fn is_renumbered(before: Mesh, mapping: Mapping, after: Mesh) -> Bool {
  targets = mapping.moves.targets
  identical(before.numbering, mapping.before)
    and identical(after.numbering, mapping.after)
    and (every i, point in before.points { identical(after.points[targets[i]], point) })
    and (every i in 0..before.points.size {
      identical(after.loads.at(targets[i]), before.loads.at(i))
    })
    and after.loads.forces.size == before.loads.forces.size
    and is_relabeled(before.elements, targets, after.elements)
    and identical(after.kinds, before.kinds)
    and is_relabeled(before.sets.lines, targets, after.sets.lines)
    and identical(after.sets.names, before.sets.names)
    and supports.have_followed(before.supports, targets, after.supports)
}

// With the numbers left aside, each element has the same points as it had, in the same order.
pub spec fn joins_same_points(before: Mesh, after: Mesh) -> Bool {
  after.elements.starts == before.elements.starts
    and after.elements.items.size == before.elements.items.size
    and every i, position in before.elements.items {
      identical(after.points[after.elements.items[i]], before.points[position])
        and identical(after.loads.at(after.elements.items[i]), before.loads.at(position))
    }
}

// With the numbers left aside, each set line and each support names the same points as it did, in
// the same order, and each support holds them along the same axes.
pub spec fn names_same_points(before: Mesh, after: Mesh) -> Bool {
  identical(after.sets.names, before.sets.names)
    and after.sets.lines.starts == before.sets.lines.starts
    and after.sets.lines.items.size == before.sets.lines.items.size
    and (every i, position in before.sets.lines.items {
      is_same_point(before, position, after, after.sets.lines.items[i])
    })
    and after.supports.size == before.supports.size
    and every i, support in before.supports {
      after.supports[i].axes == support.axes and match support.place {
        :point(from) =>
          after.supports[i].place is :point(to) and is_same_point(before, from, after, to)
        :set(_) => after.supports[i].place == support.place
      }
    }
}

spec fn is_same_point(before: Mesh, from: u32, after: Mesh, to: u32) -> Bool {
  identical(after.points[to], before.points[from])
    and identical(after.loads.at(to), before.loads.at(from))
}

// Renumbers the mesh by the reverse of a mapping. Returns false if its numbers aren't the mesh's.
pub fn Mesh.undo(edit self, reversal: Mapping) -> Bool {
  claim result == (reversal.before.numbers() == (old @numbering).numbers())
  claim names_same_points(old self, self)
  claim every original: Mesh {
    every mapping: Mapping {
      if reversal.is_reverse_of(mapping) and is_renumbered(original, mapping, old self) {
        identical(self, original)
      }
    }
  }

  proof if reversal.before.numbers() == @numbering.numbers() {
    numbering.numbers_decide(reversal.before, @numbering)
  }

  if reversal.before != @numbering { return false }
  @renumber(reversal)
  prove every original: Mesh {
    every mapping: Mapping {
      if reversal.is_reverse_of(mapping) and is_renumbered(original, mapping, old self) {
        identical(self, original)
      }
    }
  } by {
    reversal_is_exact(original, mapping, old self, reversal, self)
  }

  true
}

// Renumbering by a mapping, and then by its reverse, gives back just the mesh that there was.
proof fn reversal_is_exact(
  original: Mesh,
  mapping: Mapping,
  saved: Mesh,
  undo: Mapping,
  restored: Mesh,
) {
  require is_renumbered(original, mapping, saved), is_renumbered(saved, undo, restored)
  require undo.is_reverse_of(mapping)
  claim identical(restored, original)

  loads.points_decide(restored.loads, original.loads)
}

pub fn Mesh.bandwidth(self) -> Int {
  claim is_bandwidth(@elements, @numbering.numbers(), result)

  bandwidth_under(@elements, @numbering)
}

// Whether no two points of one element have numbers that are more than `limit` apart.
pub spec fn gaps_are_within(elements: Rows, numbers: [Int], limit: Int) -> Bool {
  every row in elements.lists() { row_is_within(row, numbers, limit) }
}

spec fn row_is_within(row: [u32], numbers: [Int], limit: Int) -> Bool {
  every a in row {
    every b in row {
      a < numbers.size and b < numbers.size and numbers[a] - numbers[b] <= limit
    }
  }
}

// The bandwidth is the lowest limit that all the gaps are within, or 0 if there are no gaps.
pub spec fn is_bandwidth(elements: Rows, numbers: [Int], width: Int) -> Bool {
  width >= 0
    and gaps_are_within(elements, numbers, width)
    and (width == 0 or not gaps_are_within(elements, numbers, width - 1))
}

const elements_per_part = 1 << 14

// Returns the bandwidth that the elements have if their points have these numbers.
pub fn bandwidth_under(elements: Rows, numbers: Numbering) -> Int {
  claim is_bandwidth(elements, numbers.numbers(), result)

  widths = parallel.filled_by(elements.count().ceil_div(elements_per_part), part => {
    first = part * elements_per_part
    widest_gap(elements, numbers, first, min(first + elements_per_part, elements.count()))
  })

  prove every element, row in elements.lists() {
    row_is_within(row, numbers.numbers(), widths[element / elements_per_part])
  }

  widths.max() else 0
}

// Returns the bandwidth of the elements from..to.
fn widest_gap(elements: Rows, numbers: Numbering, from: Size, to: Size) -> Int {
  require to <= elements.count()
  claim result >= 0
  claim every element in from..to {
    row_is_within(elements.lists()[element], numbers.numbers(), result)
  }

  claim result == 0 or any element in from..to {
    not row_is_within(elements.lists()[element], numbers.numbers(), result - 1)
  }

  var widest = 0
  for element in from..to {
    widest = max(widest, largest_gap(elements.row(element), numbers))
  }

  widest
}

inline fn largest_gap(row: [u32], numbers: Numbering) -> Int {
  claim result >= 0 and row_is_within(row, numbers.numbers(), result)
  claim result == 0 or not row_is_within(row, numbers.numbers(), result - 1)

  // Numbers rise with positions, so only the two ends have to be looked up.
  (low, high) = ends(row) else return 0
  numbers.number(high) - numbers.number(low)
}

// Returns the lowest and the highest position.
inline fn ends(row: [u32]) -> (u32, u32)? {
  claim (result is none) == row.is_empty()
  claim if result is some((low, high)) {
    row.has(low) and row.has(high) and every position in row { low <= position <= high }
  }

  first = try row.first()
  var low = first, high = first
  for position in row { (low, high) = (min(low, position), max(high, position)) }
  (low, high)
}
