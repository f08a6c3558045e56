// Packs the items of one stripe of a list into blocks, by the regions that they're bound for.
part of shuffle

// What's known of one stripe of the list once it's packed. Its full blocks are at its front.
data Stripe<T> {
  regions: List<u32>,  // where each of those blocks is bound for

  // An unfinished block for each region, with each item's place within that region.
  items: List<T>,
  places: List<u16>,
  counts: List<u32>,
}

fn pack<T: Plain>(
  edit items: [T],
  edit places: [u16],
  targets: [u32],
  region_count: Int,
  sizes: Sizes,
  wanted: ProofOnly<List<T>>,
) -> Stripe<T> {
  require items.size == targets.size, places.size == targets.size
  proved require every at, target in targets {
    target < wanted.size and identical(items[at], wanted[target])
  }

  claim result.is_packed(items, places, targets, wanted, sizes)

  block = sizes.block()
  var stripe = Stripe {
    regions: [],
    items: List.filled(region_count * block, items[0]),
    places: List.filled(region_count * block, u16(0)),
    counts: List.filled(region_count, u32(0)),
  }

  for at, target in targets {
    // At least as many items have been picked up as put down, so none is overwritten.
    invariant stripe.regions.size * block + stripe.counts.sum() == at
    invariant every later in at..items.size { identical(items[later], (old items)[later]) }

    // Each item that has been picked up is still there, and has its right place.
    invariant are_labeled(stripe.regions, items, places, wanted, sizes)
      and stripe.is_labeled(wanted, sizes)
    invariant every done in 0..at { stripe.carries(places, sizes.address(targets[done]), sizes) }

    (region, place) = sizes.address(target)
    stripe.pick_up(items[at], region, place, sizes, proof_only(places), wanted)
    if stripe.counts[region] == block {
      stripe.put_down(region, edit items, edit places, sizes, wanted)
    }
  }

  stripe
}

// Adds an item to its region's unfinished block.
inline fn Stripe.pick_up<T: Plain>(
  edit self,
  item: T,
  region: u32,
  place: u16,
  sizes: Sizes,
  places: ProofOnly<List<u16>>,
  wanted: ProofOnly<List<T>>,
) {
  proved require @is_labeled(wanted, sizes)
  proved require is_labeled([item], [place], block_at(wanted, region, sizes.region()))
  claim @regions == old @regions and @counts.size == old @counts.size
  claim @counts.sum() == (old @counts).sum() + 1
  claim @is_labeled(wanted, sizes) and @carries(places, (region, place), sizes)
  claim every address: (u32, u16) {
    if (old self).carries(places, address, sizes) { @carries(places, address, sizes) }
  }

  count = @counts[region]
  blocks.set(edit @items, region, sizes.block(), count, item)
  blocks.set(edit @places, region, sizes.block(), count, place)
  @counts[region] = count + 1
}

// Moves a block that's full to the stripe's front.
inline fn Stripe.put_down<T: Plain>(
  edit self,
  region: u32,
  edit items: [T],
  edit places: [u16],
  sizes: Sizes,
  wanted: ProofOnly<List<T>>,
) {
  proved require region < @counts.size and @counts[region] == sizes.block()
  proved require @is_labeled(wanted, sizes) and are_labeled(@regions, items, places, wanted, sizes)
  claim @regions.size == old @regions.size + 1 and @counts.size == old @counts.size
  claim @counts.sum() == (old @counts).sum() - sizes.block()
  claim every at in @regions.size * sizes.block()..items.size {
    identical(items[at], (old items)[at])
  }

  claim @is_labeled(wanted, sizes) and are_labeled(@regions, items, places, wanted, sizes)
  claim every address: (u32, u16) {
    if (old self).carries(old places, address, sizes) { @carries(places, address, sizes) }
  }

  block = sizes.block()
  blocks.put(edit items, @regions.size, block, blocks.get(@items, region, block))
  blocks.put(edit places, @regions.size, block, blocks.get(@places, region, block))
  @regions.push(region)
  @counts[region] = 0
}
