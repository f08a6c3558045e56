// A rearrangement of the positions 0..n, which can be applied to a list in place.
import parallel
import ./marks { Marks }
import ./shuffle

// Positions are stored as u32s, which halves the memory that a large mesh needs for them.
pub const max_size = 0xffff_ffff

// A list of up to this many items fits in the cache, and is handled on one core.
const short_size = 1 << 16

// The item at position i moves to targets[i].
pub type Permutation { pub readonly targets: List<u32> }
  claim @targets.size <= max_size
  tested claim every target in @targets { target < @targets.size }
  tested claim Set.of(@targets).size == @targets.size

pub fn Permutation.identity(size: Size) -> Permutation {
  require size <= max_size
  claim result.targets.size == size and every i in 0..size { result.targets[i] == i }

  Permutation { targets: List.filled_by(size, i => u32(i)) }
}

// Returns none unless `targets` has each position just once.
pub fn Permutation.of_targets(take targets: List<u32>) -> Permutation? {
  require targets.size <= max_size
  claim if result is some(permutation) { permutation.targets == old targets }

  // There are as many targets as positions, so if none is left out, none is repeated either.
  parts = targets.chunks(max(targets.size.ceil_div(4), short_size)).list()
  taken = parallel.map(parts, part => {
    var own = Marks.new(targets.size)
    for target in part {
      if target < targets.size { _ = own.set(target) }
    }

    own
  })

  if marks.count_in_any(taken) < targets.size { return none }
  Permutation { targets }
}

// `sources` lists the old positions in their new order. Returns none unless it has each just once.
pub fn Permutation.of_sources(take sources: List<u32>) -> Permutation? {
  require sources.size <= max_size

  (try Permutation.of_targets(sources)).inverse()
}

pub fn Permutation.inverse(self) -> Permutation {
  claim result.targets.size == @targets.size
  tested claim every i, target in @targets { result.targets[target] == i }

  var sources = parallel.filled_by(@targets.size, i => u32(i))
  @apply(edit sources)
  Permutation { targets: sources }
}

// Moves each item to its target, with no second copy of them.
pub fn Permutation.apply<T: Plain>(self, edit items: [T]) {
  require items.size == @targets.size
  tested claim every i in 0..items.size { identical(items[@targets[i]], (old items)[i]) }

  if items.size > short_size {
    return shuffle.to_targets(edit items, @targets, shuffle.Sizes {})
  }

  // Each cycle is followed from its first position, which holds the item that's being carried.
  var is_placed = Marks.new(items.size)
  for first in 0..items.size {
    var at = u32(first)
    while not is_placed.set(at) {
      at = @targets[at]
      items.swap(first, at)
    }
  }
}
