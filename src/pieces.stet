// Splits a mesh into its connected pieces.
//
// Neighbors are always found through the elements. A list of each point's neighbors would need
// memory for every pair, and one rigid element can tie a hundred thousand points together.
import ./rows { Rows }

// A piece has its own indexes for its points and elements, in the order that a breadth-first search
// met them. However scrambled the mesh is, neighbors are then near each other in memory, which
// speeds up every later search.
pub data Piece {
  positions: List<u32>,  // where each point is in the mesh
  elements: Rows,        // the points of each element
  memberships: Rows,     // the elements of each point
  degrees: List<u32>,    // how many neighbors each point has
}

// No point or element has this index.
const unset: u32 = 0xffff_ffff

// Visits the pieces in order of their first points. A point with no connections is a piece too.
pub fn for_each(elements: Rows, point_count: Size, visit: fn(Piece)) {
  memberships = elements.transposed(point_count)
  var indexes = List.filled(point_count, unset), is_taken = List.filled(elements.count(), false)
  var layer_elements = List<u32>(), row = List<u32>()
  for first in 0..point_count {
    if indexes[first] != unset { continue }
    indexes[first] = 0
    var positions: List<u32> = [u32(first)], own_elements = Rows.new(), layer_start = 0

    // Nearly every read here misses the cache. Taking a layer's points first, and then all of their
    // elements, lets many of those reads be under way at once.
    while layer_start < positions.size {
      layer_elements.clear()
      memberships.visit_rows(positions[layer_start..], own => {
        for element in own {
          if not replace(edit is_taken[element], true) { layer_elements.push(element) }
        }
      })

      layer_start = positions.size
      elements.visit_rows(layer_elements, corners => {
        row.clear()
        for position in corners {
          if indexes[position] == unset {
            indexes[position] = u32(positions.size)
            positions.push(position)
          }

          row.push(indexes[position])
        }

        own_elements.add(row)
      })
    }

    visit(Piece.new(positions, own_elements))
  }
}

fn Piece.new(take positions: List<u32>, take elements: Rows) -> Piece {
  memberships = elements.transposed(positions.size)
  degrees = count_neighbors(elements, memberships)
  Piece { positions, elements, memberships, degrees }
}

pub fn Piece.size(self) -> Size { @positions.size }

// A point's neighbors are the other points of its largest element, and any more that its other
// elements bring. The first part is counted once for all the points that share that element, so a
// huge element doesn't take quadratic time.
fn count_neighbors(elements: Rows, memberships: Rows) -> List<u32> {
  size = memberships.count()
  largest = List.filled_by(size, point => {
    memberships.row(point).max_by(element => elements.row(element).size) else unset
  })

  // For each point, these have the last element and the last neighbor that counted it.
  var counted_in = List.filled(size, unset), counted_for = List.filled(size, unset)
  var degrees = List.filled(size, u32(0))
  for element in 0..elements.count() {
    var distinct = 0
    for point in elements.row(element) {
      distinct += Int(replace(edit counted_in[point], u32(element)) != element)
    }

    for point in elements.row(element) {
      // An element may list a point twice, as a brick that's collapsed into a wedge does.
      if largest[point] != element or degrees[point] > 0 { continue }
      var degree = distinct - 1
      for other in memberships.row(point) {
        if other == element { continue }
        for neighbor in elements.row(other) {
          is_new = replace(edit counted_for[neighbor], point) != point
          degree += Int(is_new & (counted_in[neighbor] != element))
        }
      }

      degrees[point] = u32(degree)
    }
  }

  degrees
}
