import sim
import ./readers { Subject }
import ./samples

fn floats(vector: Vector) -> List<F64> { vector.map(x => samples.float_of(x)) }

fn parse(text: [u8]) -> Document {
  var reading = Reading.new(Reader.new())
  reading.parse(text)
  finish(reading)
}

fn refusal(text: Str) -> Text {
  _ = parse(text) catch e { return "{e}" }
  "accepted"
}

fn written(document: Document) -> Text {
  var output = Page.new()
  for index in 0..document.page_count() { document.write_page(index, edit output) }
  output.text().utf8_lossy()
}

fn show(take reading: Reading<Reader>) -> Text { written(finish(reading)) }

fn meshes() -> Subject<Reader> { Subject { fresh: Reader.new(), show } }

const sample = """
  # in mm
  point 20 1.5 -2 3e3

  \tpoint   10\t0 0 0
  load 20 0 0 -9.81
  # a strut
  element bar 20 10
  end
  """

test "reads points, loads, elements and comments" {
  document = parse(sample)
  expect document.comments == "# in mm\n# a strut\n".bytes
  expect samples.numbers_in(document.mesh.numbering) == [10, 20]
  expect document.mesh.points.map(point => floats(point)) == [[0.0, 0.0, 0.0], [1.5, -2.0, 3000.0]]
  expect document.mesh.loads.positions == [1]
  expect document.mesh.loads.forces.map(force => floats(force)) == [[0.0, 0.0, -9.81]]
  expect document.mesh.elements.row(0) == [1, 0]
  var kinds = Names.new()
  kinds.add("bar")
  expect document.mesh.kinds == kinds
}

test "a mesh may be empty" { expect parse("end").mesh.points.is_empty() }

test "a file that's cut short anywhere is refused" {
  for size in 0..sample.size { expect parse(sample.bytes[..size]) fails Invalid { .. } }
}

test "a bad line is refused, with its number" {
  bad_number = "a point's number has to be a whole number from 1 to 2^63 - 1"
  bad_value = "a coordinate or a force has to be a finite number, such as -1.5 or 2e6"
  bad_element = "expected `element KIND POINT...`, where KIND begins with a letter"
  bad_set = "expected `set NAME POINT...`, where NAME begins with a letter"
  bad_support = "expected `support WHERE AXES`, where AXES is x, y, z, xy, xz, yz or xyz"
  in_name = "in a kind or a set's name"
  for (line, message) in [
    ("spring 1", "expected `point`, `element`, `load`, `set`, `support` or `end`"),
    ("point 3 0 0", "expected `point NUMBER X Y Z`"),
    ("point 3 0 0 0 0", "expected `point NUMBER X Y Z`"),
    ("point 0 0 0 0", bad_number),
    ("point -3 0 0 0", bad_number),
    ("point 9223372036854775808 0 0 0", bad_number),
    ("point 3 nan 0 0", bad_value),
    ("point 3 0 1e999 0", bad_value),
    ("element 1 2", bad_element),
    ("element bar", bad_element),
    ("element bar 1 x", bad_number),
    ("element bar 1 3", "there's no point 3"),
    ("load 3 0 0 0", "there's no point 3"),
    ("load", "expected `load POINT FX FY FZ`"),
    ("set", bad_set),
    ("set tip", bad_set),
    ("set 1 2", bad_set),
    ("set tip 1 root", bad_number),
    ("set tip 1 3", "there's no point 3"),
    ("support", bad_support),
    ("support 1", bad_support),
    ("support 1 yx", bad_support),
    ("support 1 X", bad_support),
    ("support tip x y", bad_support),
    ("support 1a x", bad_number),
    ("support 3 x", "there's no point 3"),
    ("support tip x", "there's no set tip"),
    ("element bar;1 2", "there's a semicolon {in_name}"),
    ("element bar\u{c}1 2", "there's a control character (U+000C) {in_name}"),
    ("set root,7 1 10", "there's a comma {in_name}"),
    ("set root\u{202f}1,2", "there's a special space (U+202F) {in_name}"),
    ("support root\u{a0}xyz", "there's a no-break space (U+00A0) {in_name}"),
    ("support 1,2 x", bad_number),
    ("end now", "there's more after `end`"),
  ] {
    expect refusal("point 1 0 0 0\npoint 2 0 0 0\n{line}\nend") == "line 3: {message}"
  }
}

test "lines that conflict are refused" {
  one = "point 1 0 0 0\n"
  expect refusal("{one}{one}end") == "point 1 is listed twice"
  expect refusal("{one}load 1 0 0 0\nload 1 0 0 1\nend") == "line 3: point 1 already has a load"
  expect refusal("{one}{each("element mass 1", "set tip 1", "support 1 x")}\npoint 2 0 0 0\nend")
    == "line 3: all points have to come before the elements, loads, sets and supports"
  expect refusal("end\n{one}") == "line 2: there's more after `end`"
}

test "a damaged file is read or refused, with no panic" (position: u8, byte: u8) {
  var text = copy sample.bytes
  text[Int(position) % text.size] = byte
  _ = parse(text) catch _ {}
}

test "the first support that names no set is refused, unless the file has another fault" {
  filler = "# {"-".repeat(60)}\n\n".repeat(4)
  name = each("Root", "b\u{e9}am\"\\", "n".repeat(300))
  lost = "{filler}support {name} z\n{filler}support a x\nsupport {name} x\n{filler}"
  start = "point 1 0 0 0\nsupport root x\n{lost}set root 1\n"
  for (last_lines, message) in [
    ("end", "line 11: there's no set {name}"),
    ("set {name} 1\nend", "line 20: there's no set a"),
    ("set b 2\nend", "line 31: there's no point 2"),
    ("end\nset a 1", "line 32: there's more after `end`"),
    ("", "there's no `end` line, so the file may have been cut short"),
  ] {
    text = start + last_lines
    expect refusal(text) == message
    for step in [1, 100, 400] {
      expect meshes().in_chunks(text, step) == "refused: {message}"
    }
  }
}

// The words of each line of a valid mesh.
fn any_lines() -> List<List<Text>> {
  base = sim.one_of([1, 95, 99_999_995, 999_999_999_999_990, Int.max_value() - 40])
  spacing = sim.one_of([1, 1, 3])
  stride = sim.one_of([1, 5])
  numbers = List.filled_by(12, i => "{base + spacing * (i * stride % 12)}")
  values = ["0", "-12.50", "0.000001", "1.25e+01", "1e-7", "+3", "0.1234567890123456789", "-0"]
  var all = List<List<Text>>()
  for number in numbers {
    all.push(["point", number] + List.filled_by(3, _ => sim.one_of(values)))
  }

  for number in numbers {
    kind = sim.one_of(["bar", "bar", "bar", "b\u{e9}am", "a_kind_with_a_long_name"])
    all.push(["element", kind] + List.filled_by(1 + Sim.below(6), _ => sim.one_of(numbers)))
    if Sim.below(3) == 0 {
      name = sim.one_of(["tip", "Tip", "b\u{e9}am"])
      all.push(["support", sim.one_of([name, number]), sim.one_of(["x", "yz", "xyz"])])
      all.push(["set", name] + List.filled_by(1 + Sim.below(6), _ => sim.one_of(numbers)))
    }

    if Sim.below(3) == 0 {
      all.push(["load", number] + List.filled_by(3, _ => sim.one_of(values)))
    }
  }

  all
}

fn any_mesh() -> List<u8> { samples.any_layout(any_lines()) }

test "a mesh in chunks of any size is read as it is a line at a time" (step: u8) {
  text = any_mesh()
  expect meshes().in_chunks(text, 1 + 2 * Int(step)) == written(parse(text))
}

test "a damaged mesh in chunks gets the answer that it does a line at a time" (step: u8) {
  text = samples.damaged(any_mesh())
  expect meshes().in_chunks(text, 1 + 2 * Int(step)) == meshes().by_lines(text)
}

test "a mesh with a lone carriage return is refused there, unless it has an earlier fault" (
  step: u8,
  is_whole: Bool,
) {
  text = if is_whole { any_mesh() } else { samples.damaged(any_mesh()) }
  meshes().check_returns(samples.with_returns(text), 1 + 2 * Int(step))
}

test "a carriage return is noticed at every place in a mesh" {
  points = each("point 1 0.5 1e-7 1.25e+01\npoint 2 0 0 0\r\n", "point 1 0 0 0\npoint 1 0 0 0\n")
  text = "{points} # a\n\nelement bar 1 2\nload 1 0 0 1 \n# {"-".repeat(40)}\nend\n# b".bytes
  for at in 0..=text.size {
    for step in [1, 60, 1000] {
      meshes().check_returns(concat([text[..at], "\r", text[at..]]), step)
    }
  }
}

// The comma, the semicolon, and Unicode's categories Cc and Z, which are listed here by hand.
fn is_ruled_out(code: Int) -> Bool {
  code is 0x2c | 0x3b | 0..=0x20 | 0x7f..=0xa0 | 0x1680 | 0x2000..=0x200a
    or code is 0x2028 | 0x2029 | 0x202f | 0x205f | 0x3000
}

// The characters with these codes, but for those that end a word or a line.
fn word_chars(from: Int, to: Int) -> List<Char> {
  List
    .filled_by(to - from, i => u32(from + i))
    .filter_map(code => Char.of(code))
    .filter(c => c is not ' ' | '\t' | '\r' | '\n')
}

const ruled_out: List<Char> = word_chars(0, 0x3001).filter(c => is_ruled_out(Int(c)))

fn is_bad_name(message: Str, line: Int) -> Bool {
  message.starts_with("line {line}: there's a ") and message.ends_with(" in a kind or a set's name")
}

test "a name is refused if it has a character that's ruled out, and is kept with any other" {
  set_time_limit(120s)
  point = "point 1 0 0 0\n"
  for c in ruled_out {
    for name in ["a{c}1", "a{c}", "{c}a", "{c}"] {
      for line in ["element {name} 1", "set {name} 1", "support {name} x", "support {name}x"] {
        expect is_bad_name(refusal("{point}{line}\nend"), 2)
      }
    }
  }

  for from in 0..0x11_0000 by 0x100 {
    others = word_chars(from, from + 0x100).filter(c => not is_ruled_out(Int(c)))
    name = "a" + others.map(c => "{c}").join("")
    text = "{point}element {name} 1\nset {name} 1\nsupport {name} x\nend\n"
    expect written(parse(text)) == text
  }
}

test "a name that's ruled out is refused on any line, and in chunks of any size" (step: u8) {
  var all = any_lines()
  named = List.filled_by(all.size, at => at).filter(at => not all[at][1][0].is_digit())
  edit name = all[sim.one_of(named)][1]
  name.add("@{"_".repeat(Sim.below(20))}{sim.one_of(ruled_out)}{sim.one_of(["", "1", "b"])}")
  text = samples.any_layout(all)
  message = refusal(text.utf8_lossy())
  expect is_bad_name(message, text.cut('@').0.count(byte => byte == '\n') + 1)
  expect meshes().in_chunks(text, 1 + 2 * Int(step)) == "refused: {message}"
}

test "a name may begin with a letter of any script, and with nothing else" {
  point = "point 1 0 0 0\n"
  for c in "øØǅʰª板\u{10400}".chars {
    text = "{point}element {c} 1\nelement {c}1 1\nset {c} 1\nsupport {c} x\nend\n"
    expect written(parse(text)) == text
  }

  // These are a digit, a numeral, an accent, two signs and two characters with no width.
  for c in "１Ⅷ\u{301}×_\u{200b}\u{feff}".chars {
    expect refusal("{point}element {c}a 1\nend").ends_with("where KIND begins with a letter")
    expect refusal("{point}set {c}a 1\nend").ends_with("where NAME begins with a letter")
    expect refusal("{point}support {c}a x\nend").starts_with("line 2: a point's number has to be")
  }

  latin_1: [u8; 1] = [0xf8]
  expect parse(concat([point, "set ", latin_1, "vre 1\nend"])) fails Invalid { line: some(2), .. }
}

test "names that only look the same are different sets" {
  expect refusal("point 1 0 0 0\nset \u{c5} 1\nsupport \u{212b} x\nend")
    == "line 3: there's no set \u{212b}"
}

test "lines that conflict across chunks are refused, with the right number" {
  points = List.filled_by(20, i => "point {i + 1} 0 0 0\n").join("")
  loads = List.filled_by(20, i => "load {i + 1} 0 0 0\n").join("")
  filler = "# {"-".repeat(60)}\n".repeat(8)
  line =
    each("load 3 0 0 0", "load 20 0 0 0", "point 21 0 0 0", "element bar 1 21", "set a 21", "end")
  text = "{points}{loads}{line}\n{filler}element bar 1 2\n{filler}end\n"
  refused = meshes().in_chunks(text, each(7, 100, 300))
  expect refused == "refused: {refusal(text)}" and refused.starts_with("refused: line ")
}
