// Rising keys, with a table that usually finds a number's place among them in one step.

// The keys' span is cut into buckets of 2^shift numbers. below[b] is the index of the last key that
// isn't above the start of bucket b.
pub type Directory { pub readonly keys: List<Int>, shift: Shift, below: List<u32> }
  claim @keys.is_sorted()
  claim if @keys.is_empty() {
    @shift == 0 and @below.is_empty()
  } else {
    @keys[0] >= 0
      and @shift == shift_for(@keys[@keys.size - 1] - @keys[0], @keys.size)
      and @below.size == ((@keys[@keys.size - 1] - @keys[0]) >> @shift) + 1
      and every bucket, index in @below {
        is_last_at_most(@keys, @keys[0] + (bucket << @shift), index)
      }
  }

pub spec fn is_last_at_most(keys: [Int], number: Int, index: Int) -> Bool {
  0 <= index < keys.size
    and keys[index] <= number
    and (index == keys.size - 1 or number < keys[index + 1])
}

// There's only one directory of any keys.
pub proof fn keys_decide(a: Directory, b: Directory) {
  require a.keys == b.keys
  claim identical(a, b)

  prove every bucket in 0..a.below.size { a.below[bucket] == b.below[bucket] }
}

type Shift = Int where 0 <= it < 64

// This gives about two buckets for each key.
fn shift_for(span: Int, key_count: Size) -> Shift {
  u64(max(span, 0) / (2 * key_count + 64)).bit_width()
}

pub fn Directory.new(take keys: List<Int>) -> Directory {
  require keys.is_sorted(), (keys.first() else 0) >= 0
  claim result.keys == keys

  first = keys.first() else return Directory { keys, shift: 0, below: [] }
  span = keys[keys.size - 1] - first
  shift = shift_for(span, keys.size)
  var index = 0, below = List<u32>()
  for bucket in 0..=(span >> shift) {
    invariant below.size == bucket and index < keys.size and keys[index] - first <= bucket << shift

    while keys.get(index + 1) is some(next) and next - first <= bucket << shift { index += 1 }
    below.push(u32(index))
  }

  Directory { keys, shift, below }
}

// Returns the index of the last key that isn't above `number`. There has to be one.
pub inline fn Directory.last_at_most(self, number: Int) -> Int {
  claim if @keys.first() is some(first) and first <= number {
    is_last_at_most(@keys, number, result)
  }

  last = @keys.size - 1
  bucket = min((number - @keys[0]) >> @shift, @below.size - 1)
  next = min(Int(@below[bucket]) + 1, last)
  index = next - Int(@keys[next] > number)
  if (@keys[min(index + 1, last)] > number) | (index == last) { return index }
  @search_bucket(bucket, number)
}

fn Directory.search_bucket(self, bucket: Int, number: Int) -> Int {
  claim if 0 <= bucket < @below.size
      and @keys[0] + (bucket << @shift) <= number
      and (bucket == @below.size - 1 or number < @keys[0] + ((bucket + 1) << @shift)) {
    is_last_at_most(@keys, number, result)
  }

  from = Int(@below[bucket])
  to = if @below.get(bucket + 1) is some(next) { Int(next) + 1 } else { @keys.size }
  from + @keys[from..to].partition_point(key => key <= number) - 1
}
