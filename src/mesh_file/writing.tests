test "writes comments, points in order, elements and then loads" {
  expect written(parse(sample)) == """
    # in mm
    # a strut
    point 10 0 0 0
    point 20 1.5 -2 3000
    element bar 20 10
    load 20 0 0 -9.81
    end

    """
}

test "set lines are written after the loads, and none is merged, sorted or dropped" {
  points = "point 10 0 0 0\npoint 20 1 0 0\n"
  (first, others) = ("set path 20 10 20\n", "set path 20 10 20\nset Path 10\nset path 10\n")
  rest = "element bar 10 20\nload 20 0 0 1\n"
  expect written(parse("{points}{first}{rest}{others}end")) == "{points}{rest}{first}{others}end\n"
}

test "supports are written last, and may repeat or come before their set" {
  axes = each("x", "y", "z", "xy", "xz", "yz", "xyz")
  (point, set) = ("point 10 0 0 0\n", "set x 10\n")
  held = "support x {axes}\nsupport 10 {axes}\nsupport 10 {axes}\nsupport x z\n"
  expect written(parse("{point}{held}{set}end")) == "{point}{set}{held}end\n"
}

test "any finite value reads back with the same bits" (bits: u64, is_negative: Bool) {
  float = F64.from_bits(if is_negative { bits | (u64(1) << 63) } else { bits })
  if not float.is_finite() { return }
  spelled = if float.bits() == u64(1) << 63 { "-0" } else { "{float}" }
  text = "point 1 {spelled} -0 0.1\nload 1 5e-324 {F64.max_value()} {spelled}\nend\n"
  expect written(parse(text)) == text
  again = parse(text).mesh
  expect again.loads.positions == [0]
  load = floats(again.loads.forces[0])
  expect floats(again.points[0]).map(x => x.bits()) == [float.bits(), u64(1) << 63, 0.1.bits()]
  expect load == [5e-324, F64.max_value(), float] and load[2].bits() == float.bits()
}

test "a mesh that takes several pages is written in order" {
  var text = ""
  for number in 1..=70_000 { text.add("point {number} {number} 0 0\n") }
  text.add("element bar 1 2\nelement bar 2 3\nelement mass 70000\nelement bar 3 4\n")
  text.add("element rigid{" 7".repeat(2 * mentions_per_page)}\nelement bar 4 5\n")
  for number in 1..=vectors_per_page { text.add("load {number} 0 0 1\n") }
  text.add("set a 3 2\nset b{" 7".repeat(2 * mentions_per_page - 3)}\nset a 1\n")
  for number in 1..=supports_per_page + 1 { text.add("support {number} xz\n") }
  text.add("end\n")
  expect written(parse(text)) == text
}
