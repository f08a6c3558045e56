// The quick way to read a mesh, a chunk at a time on any core. Each `quick_` method reads an
// ordinary line and returns its size, or else changes nothing and leaves it to the plain way.
part of mesh_file

simd fn scan_points(text: [u8], edit tally: Tally) -> Content? {
  var content = Content {}
  content.points.reserve(text.size / 32)
  tally.scan(
    text,
    content,
    (edit part, line) => part.quick_point(line),
    (edit part, keyword, edit words) => part.parse_point(keyword, edit words),
  )
}

simd fn scan_body(numbering: Numbering, text: [u8], edit tally: Tally) -> Content? {
  var content = Content {}
  content.elements.reserve(text.size / 32, text.size / 6)
  tally.scan(
    text,
    content,
    (edit part, line) => part.quick_element(numbering, line) else part.quick_load(numbering, line),
    (edit part, keyword, edit words) => part.parse_body(numbering, keyword, edit words),
  )
}

inline fn Content.quick_point(edit self, line: [u8]) -> Int? {
  if not line.starts_with("point") { return none }
  (number, place, size) = try quick.number_and_vector(line, "point".size)
  @numbers.push(number)
  @points.push(place)
  size
}

inline fn Content.quick_load(edit self, numbering: Numbering, line: [u8]) -> Int? {
  if not line.starts_with("load") { return none }
  (number, force, size) = try quick.number_and_vector(line, "load".size)
  @loaded.push(try numbering.position(number))
  @forces.push(force)
  size
}

inline fn Content.quick_element(edit self, numbering: Numbering, line: [u8]) -> Int? {
  if not line.starts_with("element") { return none }
  kind_start = try quick.next_word(line, "element".size)
  kind_end = try quick.word_end(line, kind_start)
  kind = line[kind_start..kind_end]
  new_kind = if @kinds.ends_with(kind) {
    none
  } else {
    :name(name) = name_rules.classify(kind) else return none
    some(name)
  }

  size = try @elements.add_with((edit positions) => {
    var at = try quick.next_word(line, kind_end)
    loop {
      (number, end) = try quick.number(line, at)
      positions.push(try numbering.position(number))
      at = quick.next_word(line, end) else return quick.line_end(line, end)
    }
  })

  if new_kind is some(name) { @kinds.add(name) } else { @kinds.repeat_last() }
  size
}
