import sim
import tasks
import ./samples { vector }

test "loads are kept in order of their points, and follow them" {
  var loads = Loads.new([3, 0, 2], [vector(3), vector(0), vector(2)])
  expect loads.positions == [0, 2, 3] and loads.forces == [vector(0), vector(2), vector(3)]
  loads.follow(Permutation.of_targets([3, 2, 0, 1]) else panic("it's a permutation"))
  expect loads.positions == [0, 1, 3] and loads.forces == [vector(2), vector(3), vector(0)]
}

test "a point can't be given two loads" {
  positions: List<u32> = [1, each(0, 1), 1]
  sim.allow_panics(1)
  expect tasks.isolated(
    () => Loads.new(positions, List.filled(3, vector(1)))
  ) fails tasks.StopReport { reason: :panic, .. }
}
