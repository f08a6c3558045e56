import random
import ./numbering { Number }
import ./samples { mesh_of }

test "a numbering with a smaller bandwidth is used" {
  var chain = mesh_of([1, 2, 3], [[0, 2], [2, 1]])
  outcome = improve(edit chain)
  expect outcome.old_bandwidth == 2 and outcome.new_bandwidth == 1
  expect chain.points.map(point => samples.float_of(point[0])) == [2.0, 3.0, 1.0]
}

test "on a tie the original is kept, even with its gaps and its other pieces" {
  // The chain could be narrowed to 1, but the triangle needs 2 in any order.
  original = mesh_of([5, 6, 7, 20, 21, 22, 90], [[0, 2], [2, 1], [3, 4, 5]])
  var kept = copy original
  outcome = improve(edit kept)
  expect kept == original and outcome.old_bandwidth == 2 and outcome.new_bandwidth == 2
  expect outcome.mapping == Mapping.identity(original.numbering)
}

test "gaps between a good order's numbers are closed, and the order is kept" {
  var block = mesh_of(List.filled_by(60, i => Number(10 * (i + 1))), samples.grid(6, 10))
  points = block.points
  outcome = improve(edit block)
  expect outcome.old_bandwidth == 70 and outcome.new_bandwidth == 7 and block.points == points
}

test "a mesh with no elements, or no points, is kept" {
  original = mesh_of(List.filled_by(each(0, 1, 3), i => Number(7 * (i + 1))), [])
  var kept = copy original
  expect improve(edit kept).new_bandwidth == 0 and kept == original
}

// Huge elements that overlap, nest and repeat their points, with many lesser ones across them.
fn tied_elements(size: Int, seed: Int) -> List<List<u32>> {
  var rng = random.new(seed), elements = List<List<u32>>()
  for _ in 0..2 + rng.below(4) {
    first = rng.below(size / 4)
    span = if rng.below(3) == 0 { 1 + rng.below(9) } else { size / 2 + rng.below(size / 4) }
    elements.push(List.filled_by(size - first, i => u32(first + i % span)))
  }

  lesser = 2 + rng.below(200)
  for first in 0..size - lesser by lesser {
    elements.push(List.filled_by(lesser + 1, i => u32(first + i)))
  }

  rng.shuffle(edit elements)
  samples.scrambled(elements, size, seed)
}

// Looking at each pair of neighbors, in any stage, would break a test's usual limit on steps.
test "a few huge elements are quick, however they overlap" {
  size = 150_000
  elements = tied_elements(size, each(0..8))
  var tied = mesh_of(List.filled_by(size, i => Number(i + 1)), elements)
  outcome = improve(edit tied)
  expect outcome.new_bandwidth == tied.bandwidth()
  expect elements.all(element => Set.of(element).size <= outcome.new_bandwidth + 1)
}
