// Rising keys, with a table that usually finds a number's place among them in one step.

// The keys' span is cut into buckets of 2^shift numbers. below[b] is the index of the last key that
// isn't above the start of bucket b.
pub type Directory { pub readonly keys: List<Int>, shift: Shift, below: List<u32> }
  claim @keys.is_empty()
    or (@keys[0] >= 0
      and @keys.is_sorted()
      and @below.size == ((@keys[@keys.size - 1] - @keys[0]) >> @shift) + 1)
  tested claim every bucket, index in @below {
    @keys.find_last_where(key => key - @keys[0] <= bucket << @shift) == Int(index)
  }

type Shift = Int where 0 <= it < 64

pub fn Directory.new(take keys: List<Int>) -> Directory {
  require keys.is_sorted(), (keys.first() else 0) >= 0

  first = keys.first() else return Directory { keys, shift: 0, below: [] }
  span = keys[keys.size - 1] - first
  shift = u64(span / (2 * keys.size + 64)).bit_width()
  var index = 0, below = List<u32>()
  for bucket in 0..=(span >> shift) {
    while keys.get(index + 1) is some(next) and next - first <= bucket << shift { index += 1 }
    below.push(u32(index))
  }

  Directory { keys, shift, below }
}

// Returns the index of the last key that isn't above `number`. There has to be one.
pub inline fn Directory.last_at_most(self, number: Int) -> Int {
  last = @keys.size - 1
  bucket = min((number - @keys[0]) >> @shift, @below.size - 1)
  next = min(Int(@below[bucket]) + 1, last)
  index = next - Int(@keys[next] > number)
  if (@keys[min(index + 1, last)] > number) | (index == last) { return index }
  @search_bucket(bucket, number)
}

fn Directory.search_bucket(self, bucket: Int, number: Int) -> Int {
  from = Int(@below[bucket])
  to = if @below.get(bucket + 1) is some(next) { Int(next) + 1 } else { @keys.size }
  from + @keys[from..to].partition_point(key => key <= number) - 1
}
