// Moves the items of a long list to given places, in place and on all cores.
//
// Following the cycles would miss the cache at each step. So the list is cut into regions that fit
// in it. Items that are bound for one region are first packed into blocks, then the blocks are
// moved to their regions, and then each region is put in order. That takes two bytes of scratch
// space for each item, and buffers for about one in 30.
part stripe, proofs/shuffle

import parallel
import ./blocks { block_at }
import ./permutation { is_one_to_one }

// A region has 2^region_bits items, and a block 2^block_bits.
pub data Sizes { region_bits: Bits = 15, block_bits: Bits = 8 } where block_bits <= region_bits
pub type Bits = Int where 0 <= it <= 16

inline fn Sizes.block(self) -> Size { 1 << @block_bits }
inline fn Sizes.region(self) -> Size { 1 << @region_bits }

// Returns the region that a position is in, and its place within that.
inline fn Sizes.address(self, position: u32) -> (u32, u16) {
  claim result.0 * @region() + result.1 == position and result.1 < @region()

  (position >> @region_bits, u16(position & ((u32(1) << @region_bits) - 1)))
}

const stripe_count = 4

pub fn to_targets<T: Plain>(edit items: [T], targets: [u32], sizes: Sizes) {
  require items.size == targets.size, 0 < items.size <= permutation.max_size
  proved require is_one_to_one(targets)
  claim every i in 0..items.size { identical(items[targets[i]], (old items)[i]) }

  wanted: ProofOnly<List<T>> = proof_only(arranged(items, targets))
  var places = List.filled(items.size, u16(0))
  (stripes, regions) = pack_stripes(edit items, edit places, targets, sizes, wanted)
  filled = move_to_regions(edit items, edit places, regions, sizes, wanted)
  unpack_regions(edit items, places, filled, stripes, sizes, wanted)
}

// Packs each stripe on a core. Returns them, and the region that each of the list's blocks is bound
// for.
fn pack_stripes<T: Plain>(
  edit items: [T],
  edit places: [u16],
  targets: [u32],
  sizes: Sizes,
  wanted: ProofOnly<List<T>>,
) -> (List<Stripe<T>>, List<u32?>) {
  require items.size == targets.size, places.size == targets.size, items.size > 0
  proved require every at, target in targets {
    target < wanted.size and identical(items[at], wanted[target])
  }

  claim every stripe in result.0 { stripe.is_labeled(wanted, sizes) }
  claim are_bound(result.1, items, places, wanted, sizes)
  claim every target in targets {
    is_in_transit(result.0, result.1, places, sizes.address(target), sizes)
  }

  block = sizes.block()
  region_count = items.size.ceil_div(sizes.region())
  stripe_blocks = items.size.ceil_div(stripe_count * block)
  size = stripe_blocks * block
  var stripes = List.filled(items.size.ceil_div(size), Stripe<T> {
    regions: [],
    items: [],
    places: [],
    counts: [],
  })

  parallel.each_index(stripes.size, k => {
    invariant every later in k..stripes.size {
      identical(block_at(items, later, size), block_at(old items, later, size))
    }

    invariant every done in 0..k {
      stripes[done].is_packed(
        block_at(items, done, size),
        block_at(places, done, size),
        block_at(targets, done, size),
        wanted,
        sizes,
      )
    }

    spec items_before = items
    spec places_before = places
    stripes[k] = pack(
      edit items.chunk_up_to(k, size),
      edit places.chunk_up_to(k, size),
      targets.chunk_up_to(k, size),
      region_count,
      sizes,
      wanted,
    )
    proof blocks.blocks_are_apart(items_before, items, k, size)
    proof blocks.blocks_are_apart(places_before, places, k, size)
  })

  regions = List.filled_by(
    items.size / block,
    at => stripes[at / stripe_blocks].regions.get(at % stripe_blocks),
  )

  // The stripes' full blocks are just those of the list that are bound for a region.
  prove are_bound(regions, items, places, wanted, sizes) by {
    prove every at in 0..regions.size {
      identical(
        block_at(items, at, block),
        block_at(block_at(items, at / stripe_blocks, size), at % stripe_blocks, block),
      )
        and identical(
          block_at(places, at, block),
          block_at(block_at(places, at / stripe_blocks, size), at % stripe_blocks, block),
        )
    } by {
      blocks.nested(items, at / stripe_blocks, stripe_blocks, at % stripe_blocks, block)

      // The places are cut into blocks just as the items are.
      blocks.nested(places, at / stripe_blocks, stripe_blocks, at % stripe_blocks, block)
    }
  }

  prove every k, stripe in stripes {
    every at, region in stripe.regions {
      k * stripe_blocks + at < regions.size
        and regions[k * stripe_blocks + at] == region
        and block_at(places, k * stripe_blocks + at, block)
          == block_at(block_at(places, k, size), at, block)
    }
  } by {
    prove (at + 1) * block <= block_at(items, k, size).size
    prove at < stripe_blocks
    prove (k * stripe_blocks + at + 1) * block <= items.size
    prove (k * stripe_blocks + at) / stripe_blocks == k
      and (k * stripe_blocks + at) % stripe_blocks == at
  }

  // Each item is carried by the stripe that it began in.
  prove every i, target in targets {
    is_in_transit(stripes, regions, places, sizes.address(target), sizes)
  } by {
    prove i / size < stripes.size and block_at(targets, i / size, size)[i % size] == target
    prove stripes[i / size].carries(block_at(places, i / size, size), sizes.address(target), sizes)
  }

  (stripes, regions)
}

// Moves each full block to the front of its region, and returns how many each region has got.
fn move_to_regions<T: Plain>(
  edit items: [T],
  edit places: [u16],
  regions: [u32?],
  sizes: Sizes,
  wanted: ProofOnly<List<T>>,
) -> List<Size> {
  proved require are_bound(regions, items, places, wanted, sizes)
  claim are_at_front(items, places, result, wanted, sizes)
  claim every at, bound in regions {
    if bound is some(region) {
      region < result.size and every place in block_at(old places, at, sizes.block()) {
        has_arrived(block_at(places, region, sizes.region()), result[region], place, sizes)
      }
    }
  }

  block = sizes.block()
  room = 1 << (sizes.region_bits - sizes.block_bits)
  (sources, filled) = blocks.group(regions, items.size.ceil_div(sizes.region()), room)
  _ = parallel.both_complete(
    () => blocks.move(edit items, sources, block),
    () => blocks.move(edit places, sources, block),
  )

  prove every region, count in filled {
    every at in 0..count {
      block_at(sources, region, room)[at] is some(from)
        and identical(
          block_at(block_at(items, region, sizes.region()), at, block),
          block_at(old items, from, block),
        )
        and identical(
          block_at(block_at(places, region, sizes.region()), at, block),
          block_at(old places, from, block),
        )
    }
  } by {
    blocks.nested(items, region, room, at, block)
    blocks.nested(places, region, room, at, block)
  }

  filled
}

// Puts each region in order, on a core.
fn unpack_regions<T: Plain>(
  edit items: [T],
  places: [u16],
  filled: [Size],
  stripes: [Stripe<T>],
  sizes: Sizes,
  wanted: ProofOnly<List<T>>,
) {
  proved require items.size == wanted.size and items.size <= u32.max_value()
  proved require are_at_front(items, places, filled, wanted, sizes)
  proved require every stripe in stripes { stripe.is_labeled(wanted, sizes) }
  proved require every position in 0..items.size {
    is_at_hand(stripes, places, filled, sizes.address(u32(position)), sizes)
  }

  claim identical(items, wanted)

  items.parallel_chunks(sizes.region(), (first, edit own) => {
    invariant every at in 0..items.size {
      identical(items[at], if at < first { wanted[at] } else { (old items)[at] })
    }

    region = first >> sizes.region_bits
    prove every place in 0..own.size {
      sizes.address(u32(first + place)) == (u32(region), u16(place))
    }

    unpack_region(
      edit own,
      places.chunk_up_to(region, sizes.region()),
      filled[region],
      stripes,
      region,
      sizes,
      wanted,
    )
  })
}

// Puts a region in order, from the `count` full blocks at its front and its unfinished ones.
fn unpack_region<T: Plain>(
  edit items: [T],
  places: [u16],
  count: Size,
  stripes: [Stripe<T>],
  region: Size,
  sizes: Sizes,
  wanted: ProofOnly<List<T>>,
) {
  spec goal = block_at(wanted, region, sizes.region())
  spec is_sound = is_front_labeled(old items, places, count, goal, sizes)
  proved require items.size == goal.size
  proved require every stripe in stripes { stripe.is_labeled(wanted, sizes) }
  proved require every place in 0..items.size {
    has_arrived(places, count, place, sizes) or is_waiting(stripes, region, place, sizes)
  }

  // This isn't a requirement, since a pass of a parallel loop can't prove one about its own items.
  claim if is_sound { identical(items, goal) }

  block = sizes.block()
  packed = copy items[..count * block]
  for at in 0..count {
    invariant every place in 0..items.size {
      if is_sound and has_arrived(places, at, place, sizes) { identical(items[place], goal[place]) }
    }

    unpack(blocks.get(packed, at, block), blocks.get(places, at, block), edit items)
  }

  for k, stripe in stripes {
    invariant every place in 0..items.size {
      if (is_sound and has_arrived(places, count, place, sizes))
          or is_waiting(stripes[..k], region, place, sizes) {
        identical(items[place], goal[place])
      }
    }

    size = stripe.counts[region]
    unpack(
      blocks.get(stripe.items, region, block)[..size],
      blocks.get(stripe.places, region, block)[..size],
      edit items,
    )
  }
}

inline fn unpack<T: Plain>(packed: [T], places: [u16], edit region: [T]) {
  require packed.size == places.size
  claim every place in 0..region.size {
    (not lists(places, place) and identical(region[place], (old region)[place]))
      or any at in 0..places.size { places[at] == place and identical(region[place], packed[at]) }
  }

  for at, place in places { region[place] = packed[at] }
}
