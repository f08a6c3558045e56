import ./samples { Element, point_count }

fn lists(rows: Rows) -> List<List<u32>> { List.filled_by(rows.count(), at => copy rows.row(at)) }

test "a transpose lists the rows that have each item, in one block or several" (
  given: List<Element>,
  is_wide: Bool,
) {
  spacing: u32 = if is_wide { 100 } else { 1 }
  elements = samples.to_lists(given).map(row => row.map(item => item * spacing))
  var expected = List.filled(point_count * Int(spacing), List<u32>())
  for index, row in elements {
    for item in row { expected[item].push(u32(index)) }
  }

  expect lists(samples.to_rows(elements).transposed(expected.size)) == expected
}

test "rows are gathered, in several parts" {
  size = rows_per_part + 9
  elements =
    List.filled_by(size, at => List.filled(if at % 99 == 0 { 20 } else { 1 + at % 3 }, u32(at)))
  chosen = List.filled_by(size, at => u32(at * 11 % size))
  expected = chosen.map(index => copy elements[index])
  expect lists(samples.to_rows(elements).gathered(chosen)) == expected
}
