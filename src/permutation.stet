// A rearrangement of the positions 0..n, which can be applied to a list in place.

// Positions are stored as u32s, which halves the memory that a large mesh needs for them.
pub const max_size = 0xffff_ffff

// The item at position i moves to targets[i], and the item that arrives there is from sources[i].
pub type Permutation { pub readonly targets: List<u32>, pub readonly sources: List<u32> }
  claim are_inverse(@targets, @sources)

spec fn are_inverse(targets: [u32], sources: [u32]) -> Bool {
  targets.size == sources.size
    and targets.size <= max_size
    and (every i in 0..targets.size { targets[i] < sources.size and sources[targets[i]] == i })
    and (every i in 0..sources.size { sources[i] < targets.size and targets[sources[i]] == i })
}

pub fn Permutation.identity(size: Size) -> Permutation {
  require size <= max_size
  claim result.targets.size == size and every i in 0..size { result.targets[i] == i }

  positions = List.filled_by(size, i => u32(i))
  Permutation { targets: positions, sources: positions }
}

// `sources` lists the old positions in their new order. Returns none unless it has each just once.
pub fn Permutation.of_sources(take sources: List<u32>) -> Permutation? {
  require sources.size <= max_size
  claim if result is some(permutation) { permutation.sources == old sources }

  var targets = List.filled(sources.size, u32(0))
  for target, source in sources {
    if source >= sources.size { return none }
    targets[source] = u32(target)
  }

  for i in 0..sources.size {
    if sources[targets[i]] != i or targets[sources[i]] != i { return none }
  }

  Permutation { targets, sources }
}

pub fn Permutation.inverse(take self) -> Permutation {
  claim result.targets == old @sources and result.sources == old @targets

  Permutation { targets, sources } = take self
  Permutation { targets: sources, sources: targets }
}

// Moves each item to its target, by swaps alone. Its scratch space is 8 bytes for each item.
//
// This fills the positions in order. Following each cycle would need less scratch space, but every
// step would have to wait for the cache miss of the one before.
pub fn Permutation.apply<T: Plain>(self, edit items: [T]) {
  require items.size == @targets.size
  claim every i in 0..items.size { identical(items[@targets[i]], (old items)[i]) }

  // These describe the moves that remain, for the positions that aren't filled yet.
  var targets = copy @targets, sources = copy @sources
  for at in 0..items.size {
    // The filled positions are right, and each other item is still bound for its own target.
    invariant every k in 0..at { identical(items[k], (old items)[@sources[k]]) }
    invariant every k in at..items.size {
      at <= sources[k] < items.size and targets[sources[k]] == k
    }

    invariant every k in at..items.size { identical(items[k], (old items)[@sources[targets[k]]]) }

    from = sources[at]
    displaced = targets[at]
    items.swap(at, from)
    targets[from] = displaced
    sources[displaced] = from
  }
}
