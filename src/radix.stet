// Sorts indexes by small keys, on all cores.
import parallel

pub const max_key_bits = 24

// An index within a chunk takes 16 bits, so that it can share a u32 with half of its key.
const chunk_size = 1 << 16

// Returns 0..count in order of `key`, which is below 2^bits. Equal keys keep their order.
pub inline fn sorted_indexes(count: Size, bits: Int, key: pure fn(Int) -> u32) -> List<u32> {
  require 0 <= bits <= max_key_bits
  claim result.size == count

  // Each chunk is first sorted into buckets, by the high bits of its keys.
  low_bits = min(bits, 12)
  bucket_count = 1 << (bits - low_bits)
  var entries = List.filled(count, u32(0))
  chunk_bounds = List.filled_by(count.ceil_div(chunk_size) + 1, k => min(k * chunk_size, count))
  starts = parallel.map_parts(edit entries, chunk_bounds, (chunk, edit part) => {
    first = chunk * chunk_size
    into_buckets(List.filled_by(part.size, i => key(first + i)), low_bits, bucket_count, edit part)
  })

  var bounds = List.filled(bucket_count + 1, 0)
  for own in starts {
    for bucket, start in own { bounds[bucket] += start }
  }

  var order = List.filled(count, u32(0))
  parallel.parts(edit order, bounds, (bucket, edit part) => {
    if not part.is_empty() { sort_bucket(entries, starts, bucket, low_bits, edit part) }
  })

  order
}

// Returns where each bucket starts in `entries`, and then where the last one ends.
fn into_buckets(keys: [u32], low_bits: Int, bucket_count: Int, edit entries: [u32]) -> List<u32> {
  var cursors = List.filled(bucket_count + 1, u32(0))
  for key in keys { cursors[key >> low_bits] += 1 }
  counts_to_starts(edit cursors)
  starts = copy cursors
  for index, key in keys {
    edit cursor = cursors[key >> low_bits]
    entries[cursor] = ((key & ((u32(1) << low_bits) - 1)) << 16) | u32(index)
    cursor += 1
  }

  starts
}

fn sort_bucket(entries: [u32], starts: [List<u32>], bucket: Int, low_bits: Int, edit order: [u32]) {
  var cursors = List.filled(1 << low_bits, u32(0))
  for chunk, own in starts {
    for entry in entries[chunk * chunk_size..][own[bucket]..own[bucket + 1]] {
      cursors[entry >> 16] += 1
    }
  }

  counts_to_starts(edit cursors)
  for chunk, own in starts {
    for entry in entries[chunk * chunk_size..][own[bucket]..own[bucket + 1]] {
      edit cursor = cursors[entry >> 16]
      order[cursor] = u32(chunk * chunk_size) + (entry & 0xffff)
      cursor += 1
    }
  }
}

// Replaces each count with the sum of those before it.
pub fn counts_to_starts(edit counts: [u32]) {
  claim every i in 0..counts.size {
    every j in 0..i { counts[j] <= counts[i] }
  }

  claim every i in 0..counts.size {
    counts[i] == if i == 0 { 0 } else { counts[i - 1] + (old counts)[i - 1] }
  }

  var total = u32(0)
  for at in 0..counts.size { total += replace(edit counts[at], total) }
}
