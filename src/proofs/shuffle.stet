// What's true between the stages of a shuffle.
//
// `wanted` is the whole list as it should end up. Two things hold throughout: each item that's
// under way is labeled with a place that wants it, and each place has such an item. So it doesn't
// matter in which order they're put down.
part of shuffle

// The items as they should end up.
spec fn arranged<T: Exact>(items: [T], targets: [u32]) -> [T] {
  opaque

  require items.size == targets.size and is_one_to_one(targets)
  claim result.size == items.size
    and every i, target in targets { identical(result[target], items[i]) }

  range_list(0, items.size)
    .map(position => items[targets.find_where(target => target == position) else 0])
}

// Whether each item is the one that `goal` has at its place.
spec fn is_labeled<T: Exact>(items: [T], places: [u16], goal: [T]) -> Bool {
  items.size == places.size
    and every at, place in places { place < goal.size and identical(items[at], goal[place]) }
}

spec fn lists(places: [u16], place: Int) -> Bool {
  any other in places { other == place }
}

spec fn unfinished<T: Exact>(items: [T], region: Int, count: u32, sizes: Sizes) -> [T] {
  block = block_at(items, region, sizes.block())
  block[..min(Int(count), block.size)]
}

// Whether the full blocks have only items that their regions want, each with its right place.
spec fn are_labeled<T: Exact>(
  regions: [u32],
  items: [T],
  places: [u16],
  wanted: [T],
  sizes: Sizes,
) -> Bool {
  every at, region in regions {
    is_labeled(
      block_at(items, at, sizes.block()),
      block_at(places, at, sizes.block()),
      block_at(wanted, region, sizes.region()),
    )
  }
}

// The same, for the unfinished blocks.
spec fn Stripe.is_labeled<T: Plain>(self, wanted: [T], sizes: Sizes) -> Bool {
  every region, count in @counts {
    is_labeled(
      unfinished(@items, region, count, sizes),
      unfinished(@places, region, count, sizes),
      block_at(wanted, region, sizes.region()),
    )
  }
}

// Whether an item that's bound for this address is in a full block or in an unfinished one.
spec fn Stripe.carries<T: Plain>(self, places: [u16], address: (u32, u16), sizes: Sizes) -> Bool {
  (region, place) = address
  region < @counts.size
    and (unfinished(@places, region, @counts[region], sizes).has(place) or any at, own in @regions {
      own == region and block_at(places, at, sizes.block()).has(place)
    })
}

// What `pack` leaves.
spec fn Stripe.is_packed<T: Plain>(
  self,
  items: [T],
  places: [u16],
  targets: [u32],
  wanted: [T],
  sizes: Sizes,
) -> Bool {
  @regions.size * sizes.block() <= items.size
    and are_labeled(@regions, items, places, wanted, sizes)
    and @is_labeled(wanted, sizes)
    and every target in targets { @carries(places, sizes.address(target), sizes) }
}

// Whether each block that's bound for a region has only items that it wants.
spec fn are_bound<T: Exact>(
  regions: [u32?],
  items: [T],
  places: [u16],
  wanted: [T],
  sizes: Sizes,
) -> Bool {
  opaque

  every at, bound in regions {
    if bound is some(region) {
      is_labeled(
        block_at(items, at, sizes.block()),
        block_at(places, at, sizes.block()),
        block_at(wanted, region, sizes.region()),
      )
    }
  }
}

// Whether the item for this place is in some stripe's unfinished block.
spec fn is_waiting<T: Plain>(stripes: [Stripe<T>], region: Int, place: Int, sizes: Sizes) -> Bool {
  any stripe in stripes {
    0 <= region < stripe.counts.size
      and lists(unfinished(stripe.places, region, stripe.counts[region], sizes), place)
  }
}

// Whether it's there, or in a full block that's bound for its region.
spec fn is_in_transit<T: Plain>(
  stripes: [Stripe<T>],
  regions: [u32?],
  places: [u16],
  address: (u32, u16),
  sizes: Sizes,
) -> Bool {
  (region, place) = address
  is_waiting(stripes, region, place, sizes) or any at, bound in regions {
    bound == region and block_at(places, at, sizes.block()).has(place)
  }
}

// Whether the first `count` blocks of a region are labeled.
spec fn is_front_labeled<T: Exact>(
  items: [T],
  places: [u16],
  count: Int,
  goal: [T],
  sizes: Sizes,
) -> Bool {
  every at in 0..count {
    is_labeled(block_at(items, at, sizes.block()), block_at(places, at, sizes.block()), goal)
  }
}

spec fn are_at_front<T: Exact>(
  items: [T],
  places: [u16],
  filled: [Size],
  wanted: [T],
  sizes: Sizes,
) -> Bool {
  every region, count in filled {
    is_front_labeled(
      block_at(items, region, sizes.region()),
      block_at(places, region, sizes.region()),
      count,
      block_at(wanted, region, sizes.region()),
      sizes,
    )
  }
}

// Whether one of those blocks has the item for this place.
spec fn has_arrived(places: [u16], count: Int, place: Int, sizes: Sizes) -> Bool {
  any at in 0..count { lists(block_at(places, at, sizes.block()), place) }
}

// Whether `unpack_region` will come across the item for this address.
spec fn is_at_hand<T: Plain>(
  stripes: [Stripe<T>],
  places: [u16],
  filled: [Size],
  address: (u32, u16),
  sizes: Sizes,
) -> Bool {
  (region, place) = address
  is_waiting(stripes, region, place, sizes)
    or (region < filled.size
      and has_arrived(block_at(places, region, sizes.region()), filled[region], place, sizes))
}
