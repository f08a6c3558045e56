// A bit for each position, which is small enough to stay in the cache.

pub type Marks { words: List<u64> }

pub spec fn Marks.holds(self, position: Int) -> Bool {
  opaque

  0 <= position < 64 * @words.size and has_bit(@words[position / 64], position % 64)
}

pub fn Marks.new(size: Size) -> Marks {
  claim every position: u32 { not result.holds(position) }

  Marks { words: List.filled(size.ceil_div(64), u64(0)) }
}

pub inline fn Marks.has(self, position: u32) -> Bool {
  claim result == @holds(position)

  ((@words[position / 64] >> (position % 64)) & 1) == 1
}

pub fn Marks.clear(edit self, position: u32) {
  @words[position / 64] &= ~(u64(1) << (position % 64))
}

// Clears them all, given the ones that are set.
pub fn Marks.clear_all(edit self, set: [u32]) {
  if set.size > @words.size / 8 { return @words.fill(0) }
  for position in set { @clear(position) }
}

// Returns whether it was set already.
pub inline fn Marks.set(edit self, position: u32) -> Bool {
  claim result == (old self).holds(position)
  claim every other: u32 {
    @holds(other) == (other == position or (old self).holds(other))
  }

  was_set = @has(position)
  @words[position / 64] |= u64(1) << (position % 64)
  was_set
}

// Whether each position below `size` is set in at least one of these.
pub fn cover(all: [Marks], size: Size) -> Bool {
  claim if result {
    every position in 0..size {
      any one in all { one.holds(position) }
    }
  }

  for at in 0..size.ceil_div(64) {
    invariant every position in 0..min(64 * at, size) {
      any one in all { one.holds(position) }
    }

    word = union_of_words(all, at)
    if (~word).trailing_zeros() < min(size - 64 * at, 64) { return false }
  }

  true
}

inline fn union_of_words(all: [Marks], at: Size) -> u64 {
  claim every bit in 0..64 {
    if has_bit(result, bit) {
      any one in all { one.holds(64 * at + bit) }
    }
  }

  var word = u64(0)
  for next in all { word |= next.words[at] }
  word
}
