// The numbers that a mesh's points go by. They may have gaps, as when parts were meshed separately.
//
// Everything is stored in order of number, and a point's *position* is its place in that order.
part proofs/numbering

import parallel
import sorted/numbers as number_sort
import ./directory { Directory }
import ./permutation { Permutation }

pub type Number = Int where it >= 1

pub data Repeated { number: Number }

// A list of numbers in any order. It's stored as runs of consecutive ones, since most meshes have
// only a few of those. Run r begins at index starts[r], with the number firsts[r].
pub type Listing {
  firsts: List<Int> = [],
  starts: List<Int> = [],
  last: Int = -1,
  pub readonly size: Size = 0,
  is_rising: Bool = true,
}
  claim are_runs(@firsts, @starts + [@size])
  claim @last
    == if @firsts.last() is some(first) {
      first + @size - @starts[@starts.size - 1] - 1
    } else {
      -1
    }
  claim @is_rising == are_apart(@firsts, @starts + [@size])

// `starts` ends with the end of the last run.
spec fn are_runs(firsts: [Int], starts: [Int]) -> Bool {
  starts.size == firsts.size + 1 and starts[0] == 0 and every run, first in firsts {
    1 <= first <= first + (starts[run + 1] - starts[run]) - 1 <= Int.max_value()
  }
}

// The runs rise, with a gap after each.
spec fn are_apart(firsts: [Int], starts: [Int]) -> Bool {
  every run in 1..firsts.size {
    firsts[run - 1] + (starts[run] - starts[run - 1]) < firsts[run]
  }
}

// All the numbers of the runs, in order.
spec fn spelled(firsts: [Int], starts: [Int]) -> [Int] {
  require are_runs(firsts, starts)
  claim result.size == starts[firsts.size]
  claim every run, first in firsts {
    0 <= starts[run] < starts[run + 1] <= result.size
      and every at in starts[run]..starts[run + 1] { result[at] == first + at - starts[run] }
  }

  claim every number in result { 1 <= number <= Int.max_value() }

  last = firsts.last() else return []
  count = firsts.size
  spelled(firsts[..count - 1], starts[..count])
    + range_list(last, last + starts[count] - starts[count - 1])
}

pub spec fn Listing.numbers(self) -> [Int] {
  claim result.size == @size

  spelled(@firsts, @starts + [@size])
}

pub fn Listing.new() -> Listing { Listing {} }

// Only tests call this. It stays here so that its claim is proved.
pub fn Listing.of(numbers: [Number]) -> Listing {
  claim result.numbers() == numbers

  var listing = Listing {}
  for number in numbers { listing.push(number) }
  listing
}

pub inline fn Listing.push(edit self, number: Number) {
  claim @numbers() == (old self).numbers() + [number]

  @push_run(number, 1)
}

inline fn Listing.push_run(edit self, first: Int, count: Int) {
  require first >= 1, count >= 1
  claim @numbers() == (old self).numbers() + range_list(first, first + count)

  if first - 1 != @last {
    @is_rising = @is_rising and first > @last
    @firsts.push(first)
    @starts.push(@size)
  }

  @last = first + (count - 1)
  @size += count
}

pub fn Listing.append(edit self, more: Listing) {
  claim @numbers() == (old self).numbers() + more.numbers()

  for run, first in more.firsts {
    invariant @numbers()
      == (old self).numbers() + more.numbers()[..(more.starts + [more.size])[run]]

    @push_run(first, more.run_size(run))
  }
}

fn Listing.run_size(self, run: Int) -> Int { (@starts.get(run + 1) else @size) - @starts[run] }

fn Listing.into_list(take self) -> List<Number> {
  claim result == @numbers()

  var numbers = List<Number>()
  numbers.reserve_exact(@size)
  for run, first in @firsts {
    invariant numbers == @numbers()[..(@starts + [@size])[run]]

    for step in 0..@run_size(run) {
      invariant numbers == @numbers()[..@starts[run] + step]

      numbers.push(first + step)
    }
  }

  numbers
}

// Sorts the numbers, and moves each item along with the number that has its index.
pub fn Listing.sort_along<T: Plain>(take self, edit items: [T]) -> Numbering fails Repeated {
  require @size == items.size, @size <= permutation.max_size
  claim succeeds == @numbers().all_distinct(number => number)
  claim if succeeds {
    result.size == items.size and every number in result.numbers() { @numbers().has(number) }
  }

  claim if succeeds {
    every i, number in @numbers() {
      any position in 0..items.size {
        result.numbers()[position] == number and identical(items[position], (old items)[i])
      }
    }
  }

  if @is_rising { return Numbering.of_rising(self) }

  (sorted, moves) = sort(@into_list())
  moves.apply(edit items)
  sorted
}

// Numbers in rising order, in runs as in a Listing.
pub type Numbering { pub readonly size: Size, firsts: Directory, starts: Directory }
  claim @size <= permutation.max_size
  claim are_runs(@firsts.keys, @starts.keys) and @starts.keys.last() == @size
  claim are_apart(@firsts.keys, @starts.keys)

// The number at each position.
pub spec fn Numbering.numbers(self) -> [Int] {
  opaque

  claim result.size == @size and result.strictly_sorted((a, b) => a < b) by {
    spelled_rises(@firsts.keys, @starts.keys)
  }

  claim every number in result { 1 <= number <= Int.max_value() }

  spelled(@firsts.keys, @starts.keys)
}

fn Numbering.of_rising(take listing: Listing) -> Numbering {
  require listing.is_rising, listing.size <= permutation.max_size
  claim result.numbers() == listing.numbers()

  Listing { firsts, starts, size, .. } = take listing
  Numbering { size, firsts: Directory.new(firsts), starts: Directory.new(starts + [size]) }
}

pub fn Numbering.consecutive(size: Size, first: Number = 1) -> Numbering {
  require size <= permutation.max_size, size - 1 <= Int.max_value() - first
  claim result.size == size
  claim result.numbers() == range_list(first, first + size)

  var listing = Listing {}
  if size > 0 { listing.push_run(first, size) }
  Numbering.of_rising(listing)
}

pub inline fn Numbering.number(self, position: Int) -> Number {
  require 0 <= position < @size
  claim result == @numbers()[position]

  if @firsts.keys.size == 1 { return @firsts.keys[0] + position }
  run = @starts.last_at_most(position)
  @firsts.keys[run] + (position - @starts.keys[run])
}

pub inline fn Numbering.position(self, number: Int) -> u32? {
  claim if result is none { not @numbers().has(number) }
  claim if result is some(position) { position < @size and @numbers()[position] == number }

  first = try @firsts.keys.first()
  if number < first { return none }
  if @firsts.keys.size == 1 {
    return if number - first < @size { u32(number - first) } else { none }
  }

  run = @firsts.last_at_most(number)
  step = number - @firsts.keys[run]
  start = @starts.keys[run]
  end = @starts.keys[run + 1]
  if step < end - start { return u32(start + step) }

  // The number is in the gap after this run.
  prove @numbers()[end - 1] < number and (end == @size or number < @numbers()[end])
  none
}

// Returns the numbers in order, with the moves that would sort them.
pub fn sort(numbers: [Number]) -> (Numbering, Permutation) fails Repeated {
  require numbers.size <= permutation.max_size
  claim succeeds == numbers.all_distinct(number => number)
  claim if succeeds {
    result.0.size == numbers.size and result.1.targets.size == numbers.size
  }

  claim if succeeds {
    every i, number in numbers { result.0.numbers()[result.1.targets[i]] == number }
  }

  // Numbers with no gaps between them don't have to be compared.
  (low, high) = parallel.reduce(
    numbers,
    (Int.max_value(), 1),
    (span, number) => (min(span.0, number), max(span.1, number)),
    (a, b) => (min(a.0, b.0), max(a.1, b.1)),
  )

  if high - low == numbers.size - 1 {
    targets = parallel.map(numbers, number => u32(number - low))
    if take Permutation.of_targets(targets) is some(moves) {
      return (Numbering.consecutive(numbers.size, low), moves)
    }
  }

  sorted = in_order(numbers)
  targets = parallel.map(numbers, number => sorted.position(number) else panic("it's listed"))
  (sorted, Permutation.of_targets(targets) else panic("no number is repeated"))
}

fn in_order(numbers: [Number]) -> Numbering fails Repeated {
  claim succeeds == numbers.all_distinct(number => number)
  claim if succeeds { result.size == numbers.size }

  var sorted = numbers.map(number => Int(number)), listing = Listing {}
  if not sorted.is_sorted() { number_sort.sort_ints(edit sorted) }
  proof permutation_distinct(sorted, numbers, number => number)
  for at, number in sorted {
    invariant listing.size == at and listing.last == if at == 0 { -1 } else { sorted[at - 1] }
    invariant sorted[..at].strictly_sorted((a, b) => a < b)

    if number == listing.last { fail Repeated { number } }
    listing.push(number)
  }

  Numbering.of_rising(listing)
}
