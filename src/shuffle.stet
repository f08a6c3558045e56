// Moves the items of a long list to given places, in place and on all cores.
//
// Following the cycles would miss the cache at each step. So the list is cut into regions that fit
// in it. Items that are bound for one region are first packed into blocks, then the blocks are
// moved to their regions, and then each region is put in order. That takes two bytes of scratch
// space for each item, and buffers for about one in 30.
import parallel
import ./blocks

// A region has 2^region_bits items, and a block 2^block_bits.
pub data Sizes { region_bits: Bits = 15, block_bits: Bits = 8 } where block_bits <= region_bits
pub type Bits = Int where 0 <= it <= 16

const stripe_count = 4

// What's known of one stripe of the list once it's packed. Its full blocks are at its front.
data Stripe<T> {
  regions: List<u32>,  // where each of those blocks is bound for

  // An unfinished block for each region, with each item's place within that region.
  items: List<T>,
  places: List<u16>,
  counts: List<u32>,
}

// `targets` has to have each position once.
pub fn to_targets<T: Plain>(edit items: [T], targets: [u32], sizes: Sizes) {
  require items.size == targets.size, items.size > 0

  block = 1 << sizes.block_bits
  region_blocks = 1 << (sizes.region_bits - sizes.block_bits)
  stripe_blocks = items.size.ceil_div(stripe_count * block)
  region_count = items.size.ceil_div(1 << sizes.region_bits)
  stripe_size = stripe_blocks * block
  var places = List.filled(items.size, u16(0))
  var stripes = List.filled(items.size.ceil_div(stripe_size), Stripe<T> {
    regions: [],
    items: [],
    places: [],
    counts: [],
  })

  parallel.each_index(stripes.size, k => {
    stripes[k] = pack(
      edit items.chunk_up_to(k, stripe_size),
      edit places.chunk_up_to(k, stripe_size),
      targets.chunk_up_to(k, stripe_size),
      region_count,
      sizes,
    )
  })

  regions = List.filled_by(
    items.size / block,
    at => stripes[at / stripe_blocks].regions.get(at % stripe_blocks),
  )
  (sources, filled) = blocks.group(regions, region_count, region_blocks)
  _ = parallel.both_complete(
    () => blocks.move(edit items, sources, block),
    () => blocks.move(edit places, sources, block),
  )
  items.parallel_chunks(1 << sizes.region_bits, (first, edit own) => {
    region = first >> sizes.region_bits
    packed = copy own[..filled[region] * block]
    unpack(packed, places[first..first + packed.size], edit own)
    from = region << sizes.block_bits
    for stripe in stripes {
      to = from + stripe.counts[region]
      unpack(stripe.items[from..to], stripe.places[from..to], edit own)
    }
  })
}

fn pack<T: Plain>(
  edit items: [T],
  edit places: [u16],
  targets: [u32],
  region_count: Int,
  sizes: Sizes,
) -> Stripe<T> {
  block = 1 << sizes.block_bits
  var waiting = List.filled(region_count * block, items[0])
  var waiting_places = List.filled(region_count * block, u16(0))
  var counts = List.filled(region_count, u32(0)), regions = List<u32>()
  for at, target in targets {
    region = target >> sizes.region_bits
    start = Int(region) * block
    count = counts[region]
    waiting[start + count] = items[at]
    waiting_places[start + count] = u16(target & ((u32(1) << sizes.region_bits) - 1))
    counts[region] = count + 1
    if count + 1 == block {
      // At least this many items have been picked up, so none is overwritten.
      free = regions.size * block
      items[free..free + block].copy_from(waiting[start..start + block])
      places[free..free + block].copy_from(waiting_places[start..start + block])
      regions.push(region)
      counts[region] = 0
    }
  }

  Stripe { regions, items: waiting, places: waiting_places, counts }
}

inline fn unpack<T: Plain>(packed: [T], places: [u16], edit region: [T]) {
  require packed.size == places.size

  for at, place in places { region[place] = packed[at] }
}
