test "sorting says where each number went" {
  (sorted, moves) = sort([30, 10, 20])
  expect sorted.numbers == [10, 20, 30] and moves.targets == [2, 0, 1]
}

test "a number can't be used twice" {
  expect sort([7, 3, 7]) fails Repeated { number: 7 }
  expect sort([3, 3]) fails Repeated { number: 3 }
}

test "a finder agrees with a plain search" (given: List<Number>, other: Number) {
  (sorted, _) = sort(Set.of(given).keys())
  finder = sorted.finder()
  for number in given + [other] {
    expect finder.position(number).map(at => Int(at)) == sorted.numbers.find(number)
  }
}

test "a finder knows both ends of a run with no gaps" {
  (sorted, _) = sort([5, 6, 7])
  numbers: List<Number> = [4, 5, 7, 8]
  expect numbers.map(number => sorted.finder().position(number)) == [none, 0, 2, none]
}
