// A bit for each position, which is small enough to stay in the cache.

pub type Marks { words: List<u64> }

pub fn Marks.new(size: Size) -> Marks { Marks { words: List.filled(size.ceil_div(64), u64(0)) } }

pub inline fn Marks.has(self, position: u32) -> Bool {
  ((@words[position / 64] >> (position % 64)) & 1) == 1
}

pub fn Marks.clear(edit self, position: u32) {
  @words[position / 64] &= ~(u64(1) << (position % 64))
}

// Clears them all, given the ones that are set.
pub fn Marks.clear_all(edit self, set: [u32]) {
  if set.size > @words.size / 8 { return @words.fill(0) }
  for position in set { @clear(position) }
}

// Returns whether it was set already.
pub inline fn Marks.set(edit self, position: u32) -> Bool {
  was_set = @has(position)
  @words[position / 64] |= u64(1) << (position % 64)
  was_set
}

// Counts the positions that are set in at least one of these, which all have the same size.
pub fn count_in_any(all: [Marks]) -> Int {
  var count = 0
  for at in 0..(all.first()?.words.size else 0) {
    var word = u64(0)
    for one in all { word |= one.words[at] }
    count += word.count_ones()
  }

  count
}
