// A bit for each position, which is small enough to stay in the cache.

pub type Marks { words: List<u64> }

pub fn Marks.new(size: Size) -> Marks { Marks { words: List.filled(size.ceil_div(64), u64(0)) } }

pub inline fn Marks.has(self, position: u32) -> Bool {
  ((@words[position / 64] >> (position % 64)) & 1) == 1
}

pub fn Marks.clear(edit self, position: u32) {
  @words[position / 64] &= ~(u64(1) << (position % 64))
}

// Returns whether it was set already.
pub inline fn Marks.set(edit self, position: u32) -> Bool {
  was_set = @has(position)
  @words[position / 64] |= u64(1) << (position % 64)
  was_set
}
