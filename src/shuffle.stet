// Moves the items of a long list to given places, in place and on all cores.
//
// Following the cycles would miss the cache at each step. So the list is cut into regions that fit
// in it. Items that are bound for one region are first packed into blocks, then the blocks are
// moved to their regions, and then each region is put in order. That takes two bytes of scratch
// space for each item, and buffers for about one in 30.
import parallel

// A region has 2^region_bits items, and a block 2^block_bits.
pub data Sizes { region_bits: Bits = 15, block_bits: Bits = 8 } where block_bits <= region_bits
pub type Bits = Int where 0 <= it <= 16

const stripe_count = 4

// What's known of one stripe of the list once it's packed. Its full blocks are at its front.
data Stripe<T> {
  regions: List<u32>,  // where each of those blocks is bound for

  // An unfinished block for each region, with each item's place within that region.
  items: List<T>,
  places: List<u16>,
  counts: List<u32>,
}

// `targets` has to have each position once.
pub fn to_targets<T: Plain>(edit items: [T], targets: [u32], sizes: Sizes) {
  require items.size == targets.size, items.size > 0

  region_count = items.size.ceil_div(1 << sizes.region_bits)
  stripe_size = items.size.ceil_div(stripe_count).round_up(1 << sizes.block_bits)
  var places = List.filled(items.size, u16(0))
  var stripes = List.filled(items.size.ceil_div(stripe_size), Stripe<T> {
    regions: [],
    items: [],
    places: [],
    counts: [],
  })

  parallel.each_index(stripes.size, k => {
    stripes[k] = pack(
      edit items.chunk_up_to(k, stripe_size),
      edit places.chunk_up_to(k, stripe_size),
      targets.chunk_up_to(k, stripe_size),
      region_count,
      sizes,
    )
  })

  // A region's full blocks go at its front.
  var filled = List.filled(region_count, 0)
  var sources = List<Int?>.filled(items.size >> sizes.block_bits, none)
  for k, stripe in stripes {
    for at, region in stripe.regions {
      to = (Int(region) << sizes.region_bits) + filled[region]
      sources[to >> sizes.block_bits] = ((k * stripe_size) >> sizes.block_bits) + at
      filled[region] += 1 << sizes.block_bits
    }
  }

  _ = parallel.both_complete(
    () => move_blocks(edit items, sources, sizes.block_bits),
    () => move_blocks(edit places, sources, sizes.block_bits),
  )
  items.parallel_chunks(1 << sizes.region_bits, (first, edit own) => {
    region = first >> sizes.region_bits
    packed = copy own[..filled[region]]
    unpack(packed, places[first..first + packed.size], edit own)
    from = region << sizes.block_bits
    for stripe in stripes {
      to = from + stripe.counts[region]
      unpack(stripe.items[from..to], stripe.places[from..to], edit own)
    }
  })
}

fn pack<T: Plain>(
  edit items: [T],
  edit places: [u16],
  targets: [u32],
  region_count: Int,
  sizes: Sizes,
) -> Stripe<T> {
  block = 1 << sizes.block_bits
  var waiting = List.filled(region_count * block, items[0])
  var waiting_places = List.filled(region_count * block, u16(0))
  var counts = List.filled(region_count, u32(0)), regions = List<u32>()
  for at, target in targets {
    region = target >> sizes.region_bits
    start = Int(region) * block
    count = counts[region]
    waiting[start + count] = items[at]
    waiting_places[start + count] = u16(target & ((u32(1) << sizes.region_bits) - 1))
    counts[region] = count + 1
    if count + 1 == block {
      // At least this many items have been picked up, so none is overwritten.
      free = regions.size * block
      items[free..free + block].copy_from(waiting[start..start + block])
      places[free..free + block].copy_from(waiting_places[start..start + block])
      regions.push(region)
      counts[region] = 0
    }
  }

  Stripe { regions, items: waiting, places: waiting_places, counts }
}

// `sources` says which block has to go in the place of each, if any does.
fn move_blocks<T: Plain>(edit items: [T], sources: [Int?], block_bits: Bits) {
  block = 1 << block_bits
  var pending = copy sources, is_needed = List.filled(sources.size, false), held = List<T>()
  for source in sources {
    if source is some(from) { is_needed[from] = true }
  }

  // The chains that begin at a free place go first, and then only cycles are left.
  for is_cycle in [false, true] {
    for first in 0..pending.size {
      if is_needed[first] != is_cycle or pending[first] is none { continue }
      held.clear()
      if is_cycle { held.extend(items[first * block..][..block]) }
      var to = first
      while pending[to].take() is some(from) {
        if pending[from] is some(next) { items.prefetch(next * block) }
        if from == first {
          items[to * block..][..block].copy_from(held)
        } else {
          items.copy_items(from * block, to * block, block)
        }

        to = from
      }
    }
  }
}

inline fn unpack<T: Plain>(packed: [T], places: [u16], edit region: [T]) {
  require packed.size == places.size

  for at, place in places { region[place] = packed[at] }
}
