// Decides whether a mesh is renumbered. None of the claims here rely on how the search works.
import parallel
import ./mapping { Mapping }
import ./mesh { Mesh, bandwidth_under, is_bandwidth, is_renumbered, joins_same_points }
import ./numbering { Numbering }
import ./permutation { Permutation }
import ./party { Plan }
import ./search
import ./graph { Graph }
import ./nearby

pub data Outcome { mapping: Mapping, old_bandwidth: Int, new_bandwidth: Int }

// Renumbers the mesh from 1 up, if the search finds a numbering with a smaller bandwidth.
pub fn improve(edit mesh: Mesh) -> Outcome {
  tested claim is_renumbered(old mesh, result.mapping, mesh)
  tested claim joins_same_points(old mesh, mesh)
  tested claim is_bandwidth((old mesh).elements, (old mesh).numbering.list(), result.old_bandwidth)
  tested claim is_bandwidth(mesh.elements, mesh.numbering.list(), result.new_bandwidth)
  claim result.new_bandwidth <= result.old_bandwidth
  claim result.new_bandwidth < result.old_bandwidth or identical(mesh, old mesh)

  size = mesh.points.size
  order = proposed_order(mesh)
  moves = Permutation.of_sources(order) else panic("the search lists each point once")
  candidate = Mapping.new(mesh.numbering, Numbering.consecutive(size), moves)
  old_bandwidth = mesh.bandwidth()
  var relabeled = copy mesh.elements
  relabeled.relabel(candidate.moves.targets)
  new_bandwidth = bandwidth_under(relabeled, candidate.after)
  if new_bandwidth >= old_bandwidth {
    unchanged = Mapping.identity(mesh.numbering)
    return Outcome { mapping: unchanged, old_bandwidth, new_bandwidth: old_bandwidth }
  }

  mesh.renumber(candidate)
  Outcome { mapping: candidate, old_bandwidth, new_bandwidth }
}

fn proposed_order(mesh: Mesh) -> List<u32> {
  layout = Permutation.of_targets(nearby.order(mesh.points)) else panic("a sort keeps each point")
  graph = Graph.new(mesh.elements, layout)
  parallel.map(search.propose(graph, Plan.for_machine()), point => graph.position(point))
}
