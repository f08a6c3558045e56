import ./samples { numbers_in }

test "sorting says where each number went" {
  (sorted, moves) = sort([30, 10, 20])
  expect numbers_in(sorted) == [10, 20, 30] and moves.targets == [2, 0, 1]
}

test "a number can't be used twice" {
  expect sort([7, 3, 7]) fails Repeated { number: 7 }
  expect sort([3, 3]) fails Repeated { number: 3 }

  // These span just as many numbers as there are of them.
  expect sort([4, 4, 1, 1]) fails Repeated { number: 1 }
}

test "finding a number agrees with a plain search" (given: List<Number>, other: Number) {
  (sorted, _) = sort(Set.of(given).keys())
  for number in given + [other] {
    expect sorted.position(number).map(at => Int(at)) == numbers_in(sorted).find(number)
  }
}

test "both ends of a run with no gaps are found" {
  (sorted, _) = sort([5, 6, 7])
  numbers: List<Number> = [4, 5, 7, 8]
  expect numbers.map(number => sorted.position(number)) == [none, 0, 2, none]
}

test "runs that are joined and sorted match a plain list" (
  runs: List<(u8, u8)>,
  cut: u8,
  is_high: Bool,
) {
  base = if is_high { Int.max_value() - 259 } else { 1 }
  var numbers = List<Number>()
  for (first, size) in runs {
    for step in 0..=size % 5 { numbers.push_unique(base + first + step) }
  }

  middle = Int(cut) % (numbers.size + 1)
  var listing = Listing.of(numbers[..middle]), items = copy numbers
  listing.append(Listing.of(numbers[middle..]))
  sorted = listing.sort_along(edit items)
  expect numbers_in(sorted) == numbers.sorted() and items == numbers.sorted()
  expect sorted == Numbering.of_rising(Listing.of(items))
  for step in 0..260 {
    expect sorted.position(base + step).map(at => Int(at)) == items.find(base + step)
  }
}
