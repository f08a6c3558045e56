// The numbers that a mesh's points go by. They may have gaps, as when parts were meshed separately.
//
// Everything is stored in order of number, and a point's *position* is its place in that order.
import ./permutation { Permutation }

pub type Number = Int where it >= 1

pub type Numbering { pub readonly numbers: List<Number> }
  claim @numbers.size <= permutation.max_size
  claim every i in 1..@numbers.size { @numbers[i - 1] < @numbers[i] }

pub data Repeated { number: Number }

pub fn Numbering.consecutive(size: Size) -> Numbering {
  require size <= permutation.max_size
  claim result.numbers.size == size and every i in 0..size { result.numbers[i] == i + 1 }

  Numbering { numbers: List.filled_by(size, i => Number(i + 1)) }
}

// Sorts the numbers, and returns with them the moves that it made.
pub fn sort(take numbers: List<Number>) -> (Numbering, Permutation) fails Repeated {
  require numbers.size <= permutation.max_size
  claim if succeeds {
    result.0.numbers.size == (old numbers).size and result.1.targets.size == (old numbers).size
  }

  claim if succeeds {
    every i, number in old numbers { result.0.numbers[result.1.targets[i]] == number }
  }

  var sources = List.filled_by(numbers.size, i => u32(i))
  if not numbers.is_sorted() { sources.sort_by_int(i => numbers[i]) }
  moves = Permutation.of_sources(sources) else panic("a sort keeps each position")
  moves.apply(edit numbers)
  for i in 1..numbers.size {
    if numbers[i - 1] >= numbers[i] { fail Repeated { number: numbers[i] } }
  }

  (Numbering { numbers }, moves)
}

// Finds a number's position. Most meshes have no gaps, and then it's just a subtraction.
pub type Finder = consecutive(first: Number, size: Size) | scattered(Map<Int, u32>)

pub fn Numbering.finder(self) -> Finder {
  first = @numbers.first() else return :consecutive(1, 0)
  if @numbers[@numbers.size - 1] - first == @numbers.size - 1 {
    return :consecutive(first, @numbers.size)
  }

  var positions = Map<Int, u32>()
  for position, number in @numbers { positions[number] = u32(position) }
  :scattered(positions)
}

pub fn Finder.position(self, number: Number) -> u32? {
  match self {
    :consecutive(first, size) => if 0 <= number - first < size { u32(number - first) } else { none }
    :scattered(positions) => try positions.get(number)
  }
}
