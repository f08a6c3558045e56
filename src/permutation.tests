import random

fn sorting(keys: [u8]) -> Permutation {
  sources = keys.sorted_indexes((a, b) => a < b).map(i => u32(i))
  Permutation.of_sources(sources) else panic("a sort lists each position once")
}

test "each item arrives at its target" {
  permutation = Permutation.of_sources([2, 0, 1, 4, 3, 5]) else panic("it's a permutation")
  expect permutation.targets == [1, 2, 0, 4, 3, 5]
  var items = copy "abcdef".bytes
  permutation.apply(edit items)
  expect items == "cabedf".bytes
}

test "exactly the lists that have each position once are accepted" {
  sources: List<u32> = [u32(each(0..4)), u32(each(0..4)), u32(each(0..4))]
  expect (Permutation.of_sources(sources) is not none) == (sources.sorted() == [0, 1, 2])
}

test "applying in place agrees with a sort, and the inverse undoes it" (keys: List<u8>) {
  var items = copy keys
  sorting(keys).apply(edit items)
  expect items == keys.sorted()
  sorting(keys).inverse().apply(edit items)
  expect items == keys
}

test "the identity moves nothing" (keys: List<u8>) {
  var items = copy keys
  Permutation.identity(keys.size).apply(edit items)
  expect items == keys
}

test "long and short cycles are all followed" (seed: u8) {
  var keys = List.filled_by(250, i => u8(i)), rng = random.new(seed)
  for at in 0..250 by Int(seed) + 1 { rng.shuffle(edit keys[at..min(at + seed + 1, 250)]) }
  var items = copy keys
  sorting(keys).apply(edit items)
  expect items == keys.sorted()
}

test "a long list is checked in parts, and moved in blocks" {
  size = short_size + 1001
  var targets = List.filled_by(size, i => u32(i * 7919 % size))
  inverse = (Permutation.of_targets(targets) else panic("it's a permutation")).inverse()
  for source, target in targets { expect inverse.targets[target] == source }
  targets[size - 1] = each(targets[0], u32(size))
  expect Permutation.of_targets(targets) is none
}
