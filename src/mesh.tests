import sim
import tasks
import ./numbering { Number }
import ./permutation { Permutation }
import ./samples { mesh_of, vector }

test "points are stored in order of number" {
  mesh = mesh_of([30, 10, 20], [])
  expect mesh.numbering.list() == [10, 20, 30]
  expect mesh.points == [vector(10), vector(20), vector(30)]
}

test "the bandwidth is the largest gap between two numbers in one element" {
  numbers: List<Number> = [1, 2, 3, 10, 500]
  expect mesh_of(numbers, []).bandwidth() == 0
  expect mesh_of(numbers, [[4]]).bandwidth() == 0
  expect mesh_of(numbers, [[4], [1, 0]]).bandwidth() == 1

  // The two that are furthest apart aren't listed next to each other.
  expect mesh_of(numbers, [[4], [1, 0], [3, 2, 1]]).bandwidth() == 8
}

test "renumbering moves points with their loads, and the reverse puts them back" {
  var mesh = mesh_of([10, 20, 30], [[0, 2]], loaded: [1, 2])
  original = mesh
  moves = Permutation.of_sources([2, 0, 1]) else panic("it's a permutation")
  mapping = Mapping.new(mesh.numbering, Numbering.consecutive(3), moves)

  mesh.renumber(mapping)
  expect mesh.numbering.list() == [1, 2, 3]
  expect mesh.points == [vector(30), vector(10), vector(20)]
  expect mesh.loads == Loads.new([0, 2], [vector(0, 0, 30), vector(0, 0, 20)])
  expect mesh.elements.row(0) == [1, 0]

  mesh.renumber(mapping.reversed())
  expect mesh == original
}

// Turns a mesh's order around, with room for little more than the mesh and its mapping.
fn renumber_in_little_memory(keeps_copy: Bool) -> F64 {
  size = 500_000
  tasks.isolated(limits: tasks.Limits { memory: 44 * size }, () => {
    var points = List.filled(size, vector(0))
    points[size - 1] = vector(499_999)
    var mesh =
      Mesh.new(Numbering.consecutive(size), points, Rows.new(), Kinds.new(), Loads.new([], []))
    sources = List.filled_by(size, i => u32(size - 1 - i))
    moves = Permutation.of_sources(sources) else panic("it's a permutation")
    mapping = Mapping.new(mesh.numbering, mesh.numbering, moves)
    spare = if keeps_copy { copy mesh.points } else { List<Vector>() }
    mesh.renumber(mapping)
    mesh.points[0][0].to_float() + F64(spare.count(point => point[1] != point[2]))
  })
}

test "renumbering fits in memory that a second copy of the points wouldn't" {
  expect renumber_in_little_memory(keeps_copy: false) == 499_999.0
  sim.allow_panics(1)
  expect renumber_in_little_memory(keeps_copy: true) fails tasks.StopReport { reason: :memory, .. }
}
