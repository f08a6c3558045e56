import sim
import ./numbering { Listing, Number }
import ./samples

const new_numbers: List<Number> = [3, 1, 2, 10, 9_223_372_036_854_775_807]
const old_numbers: List<Number> = [1, 2, 4000, 9_223_372_036_854_775_807, 7]

// Each byte of the result is shown as one character, so it needn't be UTF-8.
fn shown(text: [u8]) -> Text { text.map(byte => "{Char(byte)}").join("") }

fn answer(text: [u8]) -> Text {
  undo = Mapping.of_pairs(Listing.of(new_numbers), old_numbers) catch _ { panic("none repeats") }
  shown(restore(text, undo) catch e { return "refused: {e}" })
}

fn bad_row(line: Int) -> Text {
  "refused: line {line}: the row's first word isn't one of the new numbers"
}

fn lone_return(line: Int) -> Text {
  "refused: line {line}: there's a carriage return with no line feed after it"
}

fn row_lookalike(line: Int) -> Text {
  "refused: line {line}: a quote, a plus sign, a form feed, a no-break space or a byte order mark "
    + "comes before the line's first number"
}

const has_no_rows =
  "refused: there are no rows, which are lines that begin with a point's new number"

expect answer("1 1\n2\t2\n \t3,3\r\n1\r\n10") == "2 1\n4000\t2\n \t1,3\r\n2\r\n9223372036854775807"
expect answer("{"0".repeat(40)}9223372036854775807 0") == "7 0"
expect answer("\u{feff}1\n\u{feff}1\n") == row_lookalike(2)
expect answer("\u{feff}1\n\u{feff}u\n") == shown("\u{feff}2\n\u{feff}u\n")

test "a line that doesn't look like a row is copied, and isn't one" {
  line = each("", " \t", "end", "# 1", "-1", "+-1", ".1", ",1", "\"u1\"", "\u{c}", "\u{ff11}")
  expect answer("{line}\n1\n{line}") == shown("{line}\n2\n{line}")
  expect answer(line) == has_no_rows and answer("\u{feff}{line}\r\n") == has_no_rows
}

const paddings: List<Text> = ["", " ", "\t", "\"", "'", "+", "\u{c}", "\u{a0}", "\u{feff}"]

test "a number behind any mix of padding is renumbered or refused, and never copied" {
  pairs = paddings.flat_map(first => paddings.map(second => first + second))
  for mix in pairs.flat_map(pair => paddings.map(third => pair + third)) {
    is_blank = mix.bytes.all(byte => byte is ' ' | '\t')
    expect answer("3\n{mix}1") == if is_blank { "1\n{mix}2" } else { row_lookalike(2) }
    expect answer("3\n{mix}\n{mix}u1\n{mix}") == shown("1\n{mix}\n{mix}u1\n{mix}")
  }
}

test "a line that only looks like a row is refused in its turn, and ahead of having no rows" {
  line = each("+1", "\"1\"", "\u{c}1", "'99", "\u{feff}\u{feff}1", " \u{feff}1")
  expect answer(line) == row_lookalike(1) and answer("\u{feff}{line}\n0\n\r") == row_lookalike(1)
  expect answer("0\n{line}") == bad_row(1) and answer("{line}\r") == lone_return(1)
}

test "part of a no-break space or of a byte order mark isn't padding" {
  parts: List<List<u8>> = [[0xa0], [0xc2], [0xef, 0xbb], [0xbb, 0xbf], [0xc2, 0xbb]]
  for part in parts {
    expect answer(concat(["1\n", part, "1"])) == shown(concat(["2\n", part, "1"]))
  }
}

test "a row's whole first word has to be a new number" {
  word = each("0", "4", "4000", "2.5", "1.", "1e0", "1;2", "1:", "1_0", "1\u{a0}", "1\u{0}")
  expect answer("1\n\n {word} 1\n0\n") == bad_row(3) and answer(word) == bad_row(1)
}

// These are 2^63, and 2^64 + 1.
expect answer("9223372036854775808") == bad_row(1) and answer("18446744073709551617") == bad_row(1)

test "a lone carriage return is refused, unless an earlier line is" {
  expect answer(each("1\r", "1\r\r\n", "heading\r1\n", "0 \r1\n", "\r")) == lone_return(1)
  expect answer("1\r\n\r\r\n0\n") == lone_return(2)
  expect answer("0\n\r") == bad_row(1)
}

// Whether a line has padding and nothing else before its first digit, and not only blanks.
fn has_padded_digit(line: [u8]) -> Bool {
  before = shown(line[..line.find_where(byte => byte.is_digit()) else return false])
  var marked = before
  for padding in paddings[3..] { marked = marked.replace(shown(padding), " ") }
  marked != before and marked.bytes.all(byte => byte is ' ' | '\t')
}

// README.md's rules for a table, a byte at a time. It compares words as text, and works out no
// number.
fn plain_answer(text: [u8]) -> Text {
  var output = "", at = 0, line = 1, is_at_front = true, row_count = 0
  if text.first_items(3) == [0xef, 0xbb, 0xbf] { (output, at) = (shown(text[..3]), 3) }
  is_lone = List.filled_by(text.size, i => text[i] == '\r' and text.get(i + 1) != '\n')
  while at < text.size {
    if is_at_front {
      end = at + text[at..].find_or_end('\n')
      if is_lone[at..end].has(true) { return lone_return(line) }
      if has_padded_digit(text[at..end]) { return row_lookalike(line) }
    }

    if is_at_front and text[at].is_digit() {
      var word = ""
      while at < text.size and not " \t,\r\n".has(text[at]) {
        if word != "" or text[at] != '0' { word.push_char(Char(text[at])) }
        at += 1
      }

      index = new_numbers.find_where(number => "{number}" == word) else return bad_row(line)
      output.add("{old_numbers[index]}")
      row_count += 1
      is_at_front = false
      continue
    }

    if text[at] == '\n' { line += 1 }
    is_at_front = text[at] == '\n' or (is_at_front and text[at] is ' ' | '\t')
    output.push_char(Char(text[at]))
    at += 1
  }

  if row_count == 0 { has_no_rows } else { output }
}

fn any_line() -> List<u8> {
  concat([
    sim.one_of(["", "", " ", "\t  "]),
    sim.one_of(["", "", "", "00", "-", "point "]),
    "{sim.one_of(new_numbers)}",
    sim.one_of(["", " ", "\t1", ",2,NaN", "  1.50E+00 3 "]),
    sim.one_of(["\n", "\r\n", "\n\n"]),
  ])
}

test "a table gets the plain answer, even if it's damaged" (line_count: u8, other: List<u8>) {
  var text = copy sim.one_of(["", "\u{feff}"]).bytes
  for _ in 0..=line_count % 8 { text.append(any_line()) }
  expect answer(text) == plain_answer(text)
  for odd in [samples.damaged(text), samples.with_returns(text), text + other, other] {
    expect answer(odd) == plain_answer(odd)
  }
}

test "a table gets the plain answer with padding in front of any line" (line_count: u8) {
  var all = List.filled_by(1 + line_count % 8, _ => any_line())
  at = Sim.below(all.size)
  for _ in 0..=Sim.below(6) { all[at] = concat([sim.one_of(paddings), all[at]]) }
  text = all.flatten()
  for odd in [text, samples.damaged(text), samples.with_returns(text)] {
    expect answer(odd) == plain_answer(odd)
  }
}
