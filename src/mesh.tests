import sim
import tasks
import ./permutation { Permutation }
import ./samples { vector }

fn at(x: Int) -> Point { Point { place: vector(x) } }

test "points are stored in order of number" {
  mesh = Mesh.new(Listing.of([30, 10, 20]), [at(3), at(1), at(2)])
  expect mesh.numbering.list() == [10, 20, 30]
  expect mesh.points == [at(1), at(2), at(3)]
}

test "the bandwidth is the largest gap between two numbers in one element" {
  var mesh = Mesh.new(Listing.of([1, 2, 3, 10, 500]), List.filled(5, at(0)))
  expect mesh.bandwidth() == 0
  mesh.add_element("mass", [4])
  expect mesh.bandwidth() == 0
  mesh.add_element("bar", [1, 0])
  expect mesh.bandwidth() == 1

  // The two that are furthest apart aren't listed next to each other.
  mesh.add_element("tri3", [3, 2, 1])
  expect mesh.bandwidth() == 8
}

test "renumbering moves points with their loads, and the reverse puts them back" {
  var mesh = Mesh.new(Listing.of([10, 20, 30]), [at(1), at(2), at(3)])
  mesh.add_element("bar", [0, 2])
  mesh.set_load(2, vector(0, 0, -1))
  original = mesh
  moves = Permutation.of_sources([2, 0, 1]) else panic("it's a permutation")
  mapping = Mapping.new(mesh.numbering, Numbering.consecutive(3), moves)

  mesh.renumber(mapping)
  expect mesh.numbering.list() == [1, 2, 3]
  expect mesh.points == [Point { ..at(3), load: vector(0, 0, -1) }, at(1), at(2)]
  expect mesh.elements.row(0) == [1, 0]

  mesh.renumber(mapping.reversed())
  expect mesh == original
}

// Turns a mesh's order around, with room for little more than the mesh and its mapping.
fn renumber_in_little_memory(keeps_copy: Bool) -> F64 {
  size = 500_000
  tasks.isolated(limits: tasks.Limits { memory: 90 * size }, () => {
    var mesh = Mesh.new(Listing.of(Numbering.consecutive(size).list()), List.filled(size, at(0)))
    mesh.set_load(u32(size - 1), vector(499_999))
    sources = List.filled_by(size, i => u32(size - 1 - i))
    moves = Permutation.of_sources(sources) else panic("it's a permutation")
    mapping = Mapping.new(mesh.numbering, mesh.numbering, moves)
    spare = if keeps_copy { copy mesh.points } else { List<Point>() }
    mesh.renumber(mapping)
    (mesh.points[0].load else panic("the load is lost"))[0].to_float()
      + F64(spare.count(point => point.load is not none))
  })
}

test "renumbering fits in memory that a second copy of the points wouldn't" {
  expect renumber_in_little_memory(keeps_copy: false) == 499_999.0
  sim.allow_panics(1)
  expect renumber_in_little_memory(keeps_copy: true) fails tasks.StopReport { reason: :memory, .. }
}
