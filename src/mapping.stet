// A one-to-one change of a mesh's point numbers.
import ./numbering { Listing, Number, Numbering }
import ./permutation { Permutation }

// The point at position i of `before` goes to position moves.targets[i] of `after`.
pub type Mapping {
  pub readonly before: Numbering,
  pub readonly after: Numbering,
  pub readonly moves: Permutation,
}
  claim @before.size == @moves.targets.size and @after.size == @moves.targets.size

// The number that's given to the point at each position of `before`.
pub spec fn Mapping.new_numbers(self) -> [Int] {
  opaque

  claim result.size == @before.size
  claim every position, number in result { number == @after.numbers()[@moves.targets[position]] }

  @moves.targets.map(target => @after.numbers()[target])
}

// No two points are ever given one number.
pub proof fn numbers_stay_distinct(mapping: Mapping, a: Size, b: Size) {
  require a < b < mapping.size()
  claim mapping.new_numbers()[a] != mapping.new_numbers()[b]
}

// Whether the mapping gives the point `from` the number `to`.
pub spec fn Mapping.gives(self, from: Int, to: Int) -> Bool {
  any position in 0..@size() {
    @before.numbers()[position] == from and @new_numbers()[position] == to
  }
}

// Whether the lists have each of the mapping's pairs once, in any order, and nothing else.
pub spec fn Mapping.is_listed(self, old_numbers: [Int], new_numbers: [Int]) -> Bool {
  opaque

  claim if result { new_numbers.all_distinct(number => number) }

  old_numbers.size == new_numbers.size
    and old_numbers.all_distinct(number => number)
    and (every i, number in old_numbers { @gives(number, new_numbers[i]) })
    and every number in @before.numbers() { old_numbers.has(number) }
}

// Only one mapping has any list of pairs.
proof fn pairs_decide(a: Mapping, b: Mapping, old_numbers: [Int], new_numbers: [Int]) {
  about a.is_listed(old_numbers, new_numbers), b.is_listed(old_numbers, new_numbers)

  require a.is_listed(old_numbers, new_numbers), b.is_listed(old_numbers, new_numbers)

  claim identical(a, b)

  same_members_sorted(a.before.numbers(), b.before.numbers(), (x, y) => x < y)
  numbering.numbers_decide(a.before, b.before)
  prove every position in 0..a.size() {
    a.new_numbers()[position] == b.new_numbers()[position]
  } by {
    prove old_numbers.has(a.before.numbers()[position])
  }

  prove every number in a.after.numbers() { a.new_numbers().has(number) }
  prove every number in b.after.numbers() { b.new_numbers().has(number) }
  same_members_sorted(a.after.numbers(), b.after.numbers(), (x, y) => x < y)
  numbering.numbers_decide(a.after, b.after)
  prove every position in 0..a.size() {
    a.moves.targets[position] == b.moves.targets[position]
  } by {
    prove a.new_numbers()[position] == b.new_numbers()[position]
  }
}

pub fn Mapping.new(
  take before: Numbering,
  take after: Numbering,
  take moves: Permutation,
) -> Mapping {
  require before.size == moves.targets.size, after.size == moves.targets.size

  Mapping { before, after, moves }
}

// Maps each old number to the new one at the same index. Fails if either list repeats a number.
pub fn Mapping.of_pairs(take old_numbers: Listing, take new_numbers: List<Number>) -> Mapping {
  require old_numbers.size == new_numbers.size, old_numbers.size <= permutation.max_size
  claim succeeds
    == (old_numbers.numbers().all_distinct(number => number)
      and new_numbers.all_distinct(number => number))
  claim if succeeds { result.is_listed(old_numbers.numbers(), new_numbers) }

  // A mapping's own pairs, in any order, are accepted, and give that very mapping.
  claim every saved: Mapping {
    if saved.is_listed(old_numbers.numbers(), new_numbers) { succeeds and identical(result, saved) }
  }

  before = old_numbers.sort_along(edit new_numbers)
  (after, moves) = numbering.sort(new_numbers)
  Mapping { before, after, moves }
}

pub fn Mapping.identity(kept: Numbering) -> Mapping {
  Mapping { before: kept, after: kept, moves: Permutation.identity(kept.size) }
}

pub fn Mapping.size(self) -> Size { @before.size }

pub inline fn Mapping.new_number(self, position: Int) -> Number {
  claim result == @new_numbers()[position]

  @after.number(@moves.targets[position])
}

pub spec fn Mapping.is_reverse_of(self, other: Mapping) -> Bool {
  identical(@before, other.after)
    and identical(@after, other.before)
    and every position, target in other.moves.targets { @moves.targets[target] == position }
}

pub fn Mapping.reversed(take self) -> Mapping {
  claim result.is_reverse_of(self)

  Mapping { before, after, moves } = take self
  Mapping { before: after, after: before, moves: moves.inverse() }
}
