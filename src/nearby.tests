import ./samples { vector }
import ./value { Value }

test "each point is listed once, whatever its coordinates" (given: List<(u8, u8, u8)>) {
  words = ["0", "-0.5", "7", "1e308", "-1e308", "5e-324", "1234567.12345"]
  values = words.map(word => Value.parse(word) else panic("it's a number"))
  points: List<Vector> = given.map(((x, y, z)) => [values[x % 7], values[y % 7], values[z % 7]])
  expect order(points).sorted() == List.filled_by(points.size, i => u32(i))
}

test "scrambled points along a line are put nearly in order" {
  xs = List.filled_by(500, i => i * 7 % 500)
  for at, position in order(xs.map(x => vector(3, x - 250, 3))) {
    expect (xs[position] - at).abs() <= 2
  }
}
