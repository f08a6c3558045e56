import sim
import tasks
import ./numbering { Listing, Number }
import ./permutation { Permutation }
import ./samples { mesh_of, numbers_in, vector }

test "points are stored in order of number" {
  mesh = mesh_of([30, 10, 20], [])
  expect numbers_in(mesh.numbering) == [10, 20, 30]
  expect mesh.points == [vector(10), vector(20), vector(30)]
}

test "the bandwidth is the largest gap between two numbers in one element" {
  numbers: List<Number> = [1, 2, 3, 10, 500]
  expect mesh_of(numbers, []).bandwidth() == 0
  expect mesh_of(numbers, [[4]]).bandwidth() == 0
  expect mesh_of(numbers, [[4], [1, 0]]).bandwidth() == 1

  // The two that are furthest apart aren't listed next to each other.
  expect mesh_of(numbers, [[4], [1, 0], [3, 2, 1]]).bandwidth() == 8
}

test "renumbering moves points with their loads, and the reverse puts them back" {
  var mesh = mesh_of([10, 20, 30], [[0, 2]], loaded: [1, 2])
  original = mesh
  moves = Permutation.of_sources([2, 0, 1]) else panic("it's a permutation")
  mapping = Mapping.new(mesh.numbering, Numbering.consecutive(3), moves)

  mesh.renumber(mapping)
  expect numbers_in(mesh.numbering) == [1, 2, 3]
  expect mesh.points == [vector(30), vector(10), vector(20)]
  expect mesh.loads == Loads.new([0, 2], [vector(0, 0, 30), vector(0, 0, 20)])
  expect mesh.elements.row(0) == [1, 0]

  mesh.renumber(mapping.reversed())
  expect mesh == original
}

const large_size = 500_000

// Whether `work` can be done with this many bytes for each point, at its peak.
fn fits(bytes_per_point: Int, work: pure fn() -> Bool) -> Bool {
  limits = tasks.Limits { memory: bytes_per_point * large_size }
  is_right = tasks.isolated(limits, work) catch tasks.StopReport { reason: :memory, .. } {
    return false
  }

  expect is_right
  true
}

// The last of these is the only one that isn't zero.
fn many_vectors() -> List<Vector> {
  var vectors = List.filled(large_size, vector(0))
  vectors[large_size - 1] = vector(499_999)
  vectors
}

fn is_turned(vectors: [Vector], spare: [Vector]) -> Bool {
  vectors[0] == vector(499_999) and spare.all(one => one[1] == one[2])
}

// Turns the order of a large mesh around.
fn turn(edit mesh: Mesh) {
  sources = List.filled_by(large_size, i => u32(large_size - 1 - i))
  moves = Permutation.of_sources(sources) else panic("it's a permutation")
  mesh.renumber(Mapping.new(mesh.numbering, mesh.numbering, moves))
}

fn large_mesh(take loads: Loads) -> Mesh {
  numbers = Numbering.consecutive(large_size)
  Mesh.new(numbers, many_vectors(), Rows.new(), Names.new(), loads, Sets {}, [])
}

test "renumbering fits in memory that a second copy of the points wouldn't" {
  keeps_copy = each(false, true)
  sim.allow_panics(Int(keeps_copy))
  expect keeps_copy != fits(44, () => {
    var mesh = large_mesh(Loads.new([], []))
    spare = if keeps_copy { copy mesh.points } else { List<Vector>() }
    turn(edit mesh)
    is_turned(mesh.points, spare)
  })
}

// The mesh and its mapping take 56 bytes for each point, so a copy would need 80 with no scratch.
test "renumbering fits in memory that a second copy of the loads wouldn't" {
  keeps_copy = each(false, true)
  sim.allow_panics(Int(keeps_copy))
  expect keeps_copy != fits(79, () => {
    var mesh = large_mesh(Loads.new(List.filled_by(large_size, i => u32(i)), many_vectors()))
    spare = if keeps_copy { copy mesh.loads.forces } else { List<Vector>() }
    turn(edit mesh)
    is_turned(mesh.loads.forces, spare)
  })
}

test "a file's points are sorted in memory that a second copy wouldn't fit in" {
  keeps_copy = each(false, true)
  sim.allow_panics(Int(keeps_copy))
  expect keeps_copy != fits(44, () => {
    var points = many_vectors(), numbers = Listing.new()
    for i in 1..=large_size { numbers.push(i % large_size + 1) }
    spare = if keeps_copy { copy points } else { List<Vector>() }
    _ = numbers.sort_along(edit points)
    is_turned(points, spare)
  })
}
