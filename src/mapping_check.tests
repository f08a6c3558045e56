import ./numbering { Listing, Number }

fn line_of(old_numbers: [Number], new_numbers: [Number]) -> Text {
  mapping = Mapping.of_pairs(Listing.of(old_numbers), copy new_numbers) catch _ {
    panic("no number is repeated")
  }

  line_for(mapping).utf8_lossy()
}

// These were worked out apart from the program. Saved folders depend on them.
test "a mapping's digits never change" {
  expect line_of([], []) == "# mapping check: 0000000000000000\n"
  expect line_of([5, 3, 1, 4, 2], [3, 5, 4, 1, 2]) == "# mapping check: 07f42f88c0b255db\n"
  expect line_of([Int.max_value(), 1], [1, Int.max_value()])
    == "# mapping check: 1ddca9f33592655e\n"
}

fn first_numbers(count: Int) -> List<Number> { List.filled_by(count, i => Number(i + 1)) }

test "no two mappings of up to seven points share their digits" {
  var seen = Set<Text>(), orders: List<List<Number>> = [[]]
  for size in 1..=7 {
    orders = orders.flat_map(
      order => List.filled_by(size, at => order[..at] + [Number(size)] + order[at..])
    )
    for order in orders { expect seen.add(line_of(first_numbers(size), order)) }
  }
}

test "any one swap changes the digits" {
  numbers = first_numbers(130)
  var seen = Set.of([line_of(numbers, numbers)])
  for b in 0..numbers.size {
    for a in 0..b {
      var swapped = copy numbers
      swapped.swap(a, b)
      expect seen.add(line_of(numbers, swapped))
    }
  }
}

test "the check is the first comment of exactly its form" {
  other = each(
    "#",
    "# mapping check: by hand",
    "# mapping check: 0123456789abcde",
    "# mapping check: 0123456789abcdef0",
    "# mapping check: 0123456789abcdef too",
    "# mapping check: 0123456789ABCDEF",
    "# mapping check: 0123456789abcdeg",
    "# mapping check:\t0123456789abcdef",
    "# Mapping check: 0123456789abcdef",
    "## mapping check: 0123456789abcdef",
  )

  (first, second) = ("# mapping check: fedcba9876543210\n", "# mapping check: 0123456789abcdef\n")
  var comments = concat(["{other}\n", first, "{other}\n", second])
  expect remove(edit comments) == first.bytes
  expect comments == "{other}\n{other}\n{second}".bytes
  expect remove(edit comments) == second.bytes
  expect remove(edit comments) is none and comments == "{other}\n{other}\n".bytes
}
