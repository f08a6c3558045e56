// A rearrangement of the positions 0..n, which can be applied to a list in place.
import ./marks { Marks }

// Positions are stored as u32s, which halves the memory that a large mesh needs for them.
pub const max_size = 0xffff_ffff

// The item at position i moves to targets[i].
pub type Permutation { pub readonly targets: List<u32> }
  claim @targets.size <= max_size and every target in @targets { target < @targets.size }
  tested claim Set.of(@targets).size == @targets.size

pub fn Permutation.identity(size: Size) -> Permutation {
  require size <= max_size
  claim result.targets.size == size and every i in 0..size { result.targets[i] == i }

  Permutation { targets: List.filled_by(size, i => u32(i)) }
}

// Returns none unless `targets` has each position just once.
pub fn Permutation.of_targets(take targets: List<u32>) -> Permutation? {
  require targets.size <= max_size
  claim if result is some(permutation) { permutation.targets == old targets }

  var taken = Marks.new(targets.size)
  for target in targets {
    if target >= targets.size or taken.set(target) { return none }
  }

  Permutation { targets }
}

// `sources` lists the old positions in their new order. Returns none unless it has each just once.
pub fn Permutation.of_sources(take sources: List<u32>) -> Permutation? {
  require sources.size <= max_size

  (try Permutation.of_targets(sources)).inverse()
}

pub fn Permutation.inverse(self) -> Permutation {
  claim result.targets.size == @targets.size
  tested claim every i, target in @targets { result.targets[target] == i }

  var sources = List.filled(@targets.size, u32(0))
  for source, target in @targets {
    if @targets.get(source + 32) is some(later) { sources.prefetch(later) }
    sources[target] = u32(source)
  }

  Permutation { targets: sources }
}

// An item that has been picked up, and where it's going.
data Carried<T> { item: T, target: u32 }

// How many items are carried at once. Each step along a cycle waits for a cache miss, so many
// cycles, or parts of one, are followed in turn.
const hands = 32

// Moves each item to its target. Its scratch space is one bit for each item.
pub fn Permutation.apply<T: Plain>(self, edit items: [T]) {
  require items.size == @targets.size
  tested claim every i in 0..items.size { identical(items[@targets[i]], (old items)[i]) }

  var picked_up = Marks.new(items.size), carried = List<Carried<T>>(), next = 0
  loop {
    while carried.size < hands and next < items.size {
      if not picked_up.set(u32(next)) {
        carried.push(Carried { item: items[next], target: @targets[next] })
      }

      next += 1
    }

    if carried.is_empty() { return }
    for hand in reverse 0..carried.size {
      at = carried[hand].target
      displaced = replace(edit items[at], carried[hand].item)

      // Only one item goes to each place, so if this one's is gone, a hand started from here.
      if picked_up.set(at) {
        carried.swap_remove(hand)
        continue
      }

      target = @targets[at]
      carried[hand] = Carried { item: displaced, target }
      @targets.prefetch(target)

      // An item may straddle two cache lines.
      items.prefetch(target)
      items.prefetch(Int(target) + 1)
    }
  }
}
