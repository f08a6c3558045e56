// A rearrangement of the positions 0..n, which can be applied to a list in place.
import parallel
import ./marks { Marks }
import ./shuffle

// Positions are stored as u32s, which halves the memory that a large mesh needs for them.
pub const max_size = 0xffff_ffff

// A list of up to this many items fits in the cache, and is handled on one core.
const short_size = 1 << 16

// The item at position i moves to targets[i].
pub type Permutation { pub readonly targets: List<u32> }
  claim @targets.size <= max_size
  claim is_one_to_one(@targets)

// Each position is the target of just one.
pub spec fn is_one_to_one(targets: [u32]) -> Bool {
  (every target in targets { target < targets.size })
    and targets.all_distinct(target => target)
    and every position in 0..targets.size {
      any target in targets { target == position }
    }
}

// There are as many targets as positions, so if none is left out, none is repeated either.
proof fn covering_is_one_to_one(targets: [u32]) {
  require every position in 0..targets.size {
    any target in targets { target == position }
  }

  claim is_one_to_one(targets)

  pigeonhole(range_list(0, targets.size), position => position, targets.map(target => Int(target)))
}

pub fn Permutation.identity(size: Size) -> Permutation {
  require size <= max_size
  claim result.targets.size == size and every i in 0..size { result.targets[i] == i }

  Permutation { targets: List.filled_by(size, i => u32(i)) }
}

// Returns none unless `targets` has each position just once.
pub fn Permutation.of_targets(take targets: List<u32>) -> Permutation? {
  require targets.size <= max_size
  claim if result is some(permutation) { permutation.targets == old targets }

  part_size = max(targets.size.ceil_div(4), short_size)
  taken = parallel.filled_by(
    targets.size.ceil_div(part_size),
    part => marked(targets.chunk_up_to(part, part_size), targets.size),
  )

  if not marks.cover(taken, targets.size) { return none }
  proof covering_is_one_to_one(targets)
  Permutation { targets }
}

// Marks those of the positions that are below `size`.
fn marked(positions: [u32], size: Size) -> Marks {
  claim every position: u32 {
    if result.holds(position) { positions.has(position) }
  }

  var own = Marks.new(size)
  for position in positions {
    if position < size { _ = own.set(position) }
  }

  own
}

// `sources` lists the old positions in their new order. Returns none unless it has each just once.
pub fn Permutation.of_sources(take sources: List<u32>) -> Permutation? {
  require sources.size <= max_size
  claim if result is some(moves) {
    moves.targets.size == sources.size and every target, source in sources {
      source < sources.size and moves.targets[source] == target
    }
  }

  (try Permutation.of_targets(sources)).inverse()
}

pub fn Permutation.inverse(self) -> Permutation {
  claim result.targets.size == @targets.size
  claim every i, target in @targets { result.targets[target] == i }

  var sources = parallel.filled_by(@targets.size, i => u32(i))
  @apply(edit sources)
  Permutation { targets: sources }
}

// Moves each item to its target, with no second copy of them.
pub fn Permutation.apply<T: Plain>(self, edit items: [T]) {
  require items.size == @targets.size
  claim every i in 0..items.size { identical(items[@targets[i]], (old items)[i]) }

  if items.size > short_size {
    shuffle.to_targets(edit items, @targets, shuffle.Sizes {})
  } else {
    @follow_cycles(edit items)
  }
}

// Each cycle is followed from its first position, which holds the item that's being carried.
fn Permutation.follow_cycles<T: Plain>(self, edit items: [T]) {
  require items.size == @targets.size
  claim every i in 0..items.size { identical(items[@targets[i]], (old items)[i]) }

  var is_placed = Marks.new(items.size)
  for first in 0..items.size {
    invariant every i, target in @targets {
      is_placed.holds(target) == is_placed.holds(i)
        and identical(items[if is_placed.holds(i) { Int(target) } else { i }], (old items)[i])
    }

    var at = u32(first)
    while not is_placed.set(at) {
      invariant at < items.size and every i in 0..first { is_placed.holds(i) }
      invariant at == first or (is_placed.holds(first) and not is_placed.holds(at))
      invariant is_placed.holds(at) or identical(items[first], (old items)[at])
      invariant every i, target in @targets {
        if at != first and target == at {
          is_placed.holds(i)
        } else if at != first and target == first {
          not is_placed.holds(i)
        } else {
          is_placed.holds(target) == is_placed.holds(i)
        }
      }

      invariant every i, target in @targets {
        if is_placed.holds(i) {
          identical(items[target], (old items)[i])
        } else {
          i == at or identical(items[i], (old items)[i])
        }
      }

      at = @targets[at]
      items.swap(first, at)
    }
  }
}
