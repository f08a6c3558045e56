// A one-to-one change of a mesh's point numbers.
import ./numbering { Listing, Number, Numbering }
import ./permutation { Permutation }

// The point at position i of `before` goes to position moves.targets[i] of `after`.
pub type Mapping {
  pub readonly before: Numbering,
  pub readonly after: Numbering,
  pub readonly moves: Permutation,
}
  claim @before.size == @moves.targets.size and @after.size == @moves.targets.size

  // No two points are ever given one number.
  tested claim Set.of(@moves.targets.map(target => @after.number(target))).size == @before.size

pub fn Mapping.new(
  take before: Numbering,
  take after: Numbering,
  take moves: Permutation,
) -> Mapping {
  require before.size == moves.targets.size, after.size == moves.targets.size

  Mapping { before, after, moves }
}

// Maps each old number to the new one at the same index. Fails if either list repeats a number.
pub fn Mapping.of_pairs(take old_numbers: Listing, take new_numbers: List<Number>) -> Mapping {
  require old_numbers.size == new_numbers.size, old_numbers.size <= permutation.max_size

  before = old_numbers.sort_along(edit new_numbers)
  (after, moves) = numbering.sort(new_numbers)
  Mapping { before, after, moves }
}

pub fn Mapping.identity(kept: Numbering) -> Mapping {
  Mapping { before: kept, after: kept, moves: Permutation.identity(kept.size) }
}

pub fn Mapping.size(self) -> Size { @before.size }

pub inline fn Mapping.new_number(self, position: Int) -> Number {
  @after.number(@moves.targets[position])
}

pub fn Mapping.reversed(take self) -> Mapping {
  Mapping { before, after, moves } = take self
  Mapping { before: after, after: before, moves: moves.inverse() }
}
