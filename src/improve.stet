// Decides whether a mesh is renumbered.
import parallel
import ./graph { Graph }
import ./mapping { Mapping }
import ./mesh {
  Mesh, bandwidth_under, is_bandwidth, is_renumbered, joins_same_points, names_same_points,
}
import ./nearby
import ./numbering { Numbering }
import ./party { Plan }
import ./permutation { Permutation }
import ./rows { Rows, is_relabeled }
import ./search { Proposal }

pub data Outcome {
  mapping: Mapping,
  old_bandwidth: Int,
  new_bandwidth: Int,
  pieces_swept: List<Size>,  // how many pieces took each start's candidate
}

// Renumbers the mesh from 1 up, if the search finds a numbering with a smaller bandwidth. `starts`
// names the sets that it should sweep from too.
pub fn improve(edit mesh: Mesh, starts: [Text] = []) -> Outcome {
  claim is_renumbered(old mesh, result.mapping, mesh)
  claim joins_same_points(old mesh, mesh)
  claim names_same_points(old mesh, mesh)
  claim is_bandwidth((old mesh).elements, (old mesh).numbering.numbers(), result.old_bandwidth)
  claim is_bandwidth(mesh.elements, mesh.numbering.numbers(), result.new_bandwidth)
  claim result.new_bandwidth <= result.old_bandwidth
  claim result.new_bandwidth < result.old_bandwidth or identical(mesh, old mesh)
  claim if result.new_bandwidth < result.old_bandwidth {
    mesh.numbering.numbers() == range_list(1, mesh.points.size + 1)
  } else {
    result.mapping.new_numbers() == mesh.numbering.numbers()
      and every count in result.pieces_swept { count == 0 }
  }

  old_bandwidth = mesh.bandwidth()
  layout = Permutation.of_targets(nearby.order(mesh.points)) else panic("a sort keeps each point")
  start_sets = mesh.sets.points_of(starts)
  var (moves, elements, pieces_swept) = reordered(mesh.take_elements(), layout, start_sets)
  numbers = Numbering.consecutive(mesh.points.size)
  new_bandwidth = bandwidth_under(elements, numbers)
  if new_bandwidth >= old_bandwidth {
    elements.relabel(moves.inverse().targets)
    prove identical(elements, (old mesh).elements)
    mesh.put_elements(elements)
    unchanged = Mapping.identity(mesh.numbering)
    return Outcome {
      mapping: unchanged,
      old_bandwidth,
      new_bandwidth: old_bandwidth,
      pieces_swept: List.filled(starts.size, 0),
    }
  }

  mapping = Mapping.new(mesh.numbering, numbers, moves)
  mesh.renumber(mapping)
  mesh.put_elements(elements)
  Outcome { mapping, old_bandwidth, new_bandwidth, pieces_swept }
}

// Returns the moves that the search proposes, the elements as they would be after them, and how
// many pieces were swept from each start.
fn reordered(
  take given: Rows,
  take layout: Permutation,
  start_sets: [List<u32>],
) -> (Permutation, Rows, List<Size>) {
  claim is_relabeled(given, result.0.targets, result.1)

  spec original = given
  graph = Graph.new(given, layout)
  spec built = graph
  Proposal { order: found, pieces_swept } =
    take search.propose(graph, Plan.for_machine(), start_sets)
  order = Permutation.of_targets(found) else panic("the search lists each point once")
  sources = parallel.map(order.targets, point => graph.position(point))
  spec points = order.targets
  spec positions = sources
  prove rows.maps_to(points, built.positions(), positions)
  elements = graph.into_elements(order)
  moves = Permutation.of_sources(sources) else panic("each point has its own position")
  prove every origin in built.origins.targets {
    rows.maps_to(original.lists()[origin], moves.targets, elements.lists()[origin])
  }

  proof rows.relabeling_goes_by_rows(original, moves.targets, elements)
  (moves, elements, pieces_swept)
}
