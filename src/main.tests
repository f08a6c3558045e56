// These tests run the real main on a simulated machine. Those of one job are beside its part, in
// command/. This file has the helpers and the meshes that they share, then the tests of `measure`,
// and then those that follow a mesh through several commands.
import sim
import ./samples { Element, Position, point_count }
import server/scenarios {
  CommandResult, check_all_or_nothing, check_concurrent, read_file, run_command, write_file,
}

// A chain of four points with their numbers out of order, and a fifth that's on its own.
const chain = """
  # in mm
  point 1 0 0 0
  point 2 20 0 0
  point 3 99 9 0.5
  point 4 30 0 0
  point 5 10 0 0
  element bar 1 5
  element bar 5 2
  element bar 2 4
  load 3 1 2 3
  load 4 0 0 -9.81
  end

  """

fn with_tool(scene: fn()) {
  scenarios.run(main, autostart: false, files: [("chain", chain)], scene)
}

fn refused(exit_code: Int, message: Str) -> CommandResult {
  CommandResult { exit_code, stderr: "renumber: {message}\n" }
}

fn another_run(folder: Str) -> CommandResult {
  refused(1, "{folder}: mapping.txt is from another run than mesh.txt, or was edited")
}

const lone_return = "there's a carriage return with no line feed after it"

fn saved_text(path: Str) -> Text { read_file(path) else panic("it was saved") }

fn restore_results(name: Str, text: Str) -> CommandResult {
  write_file(name, text)
  run_command("restore out --results {name}")
}

const gapped_strip = """
  point 10 0 0 0
  point 25 30 0 0
  point 300 10 0 0
  point 4000 20 0 0
  element bar 10 300
  element bar 300 4000
  element bar 4000 25
  load 25 0 -5 0
  support 10 xyz
  end

  """

// Saves `gapped_strip` in the folder `out`, where its points 25, 4000, 300 and 10 are 1 to 4.
fn with_gapped_strip(scene: fn()) {
  with_tool(() => {
    write_file("strip.txt", gapped_strip)
    expect run_command("apply strip.txt out")
      == CommandResult { stdout: "points: 4\nelements: 3\nold bandwidth: 3975\nnew bandwidth: 1\n" }
    scene()
  })
}

const plate_points = """
  point 1 0 10 0
  point 2 20 10 0
  point 3 10 0 0
  point 4 30 20 0
  point 5 10 20 0
  point 6 30 10 0
  point 7 0 0 0
  point 8 20 20 0
  point 9 20 0 0
  point 10 0 20 0
  point 11 30 0 0
  point 12 10 10 0

  """

const plate_elements = """
  element quad4 7 3 12 1
  element quad4 1 12 5 10
  element quad4 3 9 2 12
  element quad4 12 2 8 5
  element quad4 9 11 6 2
  element quad4 2 6 4 8

  """

const lettered_plate = "# plate,\u{a0}clamped; 2 sets\n{plate_points}" + """
  element étrier 7 3 12 1
  element 板4 1 12 5 10
  element quad-4 3 9 2 12
  element quad4 12 2 8 5
  element quad4 9 11 6 2
  element quad4 2 6 4 8
  set øvre 7 1 10
  set flange_45° 11 6 4
  support øvre xyz
  support flange_45° z
  support 4 y
  end

  """

test "measure prints the bandwidth" with scenarios {
  with_tool(() => {
    expected = CommandResult { stdout: "points: 5\nelements: 3\nbandwidth: 4\n" }
    expect run_command("measure chain") == expected
    write_file("windows", "\u{feff}" + chain.replace("\n", "\r\n"))
    expect run_command("measure windows") == expected
  })
}

test "the bandwidth counts the gaps between numbers" with scenarios {
  with_tool(() => {
    write_file(
      "gaps.txt",
      "\u{feff}point 500 3 0 0\r\npoint 2 0 0 0\r\npoint 3 1 0 0\r\npoint 10 2 0 0\r\n\r\n"
        + "element tri3 10 3 2\r\nelement mass 500\r\nset ends 2 500\r\nsupport ends xyz\r\nend",
    )
    expect run_command("measure gaps.txt")
      == CommandResult { stdout: "points: 4\nelements: 2\nbandwidth: 8\n" }
  })
}

// A mesh whose point p is at x = p, and has the number numbers[p].
data Model {
  numbers: List<Int>,
  elements: List<List<u32>>,
  loaded: List<Position>,
  sets: List<List<u32>> = [],  // line i is part of the set s0, s1 or s2, in turn
  held: List<Position> = [],
}

fn Model.text(self, is_sorted: Bool = true) -> Text {
  var points = List.filled_by(point_count, p => p), text = ""
  if is_sorted { points.sort_by(p => @numbers[p]) }
  for p in points { text.add("point {@numbers[p]} {p} 0.25 -{p}.5\n") }
  for at, element in @elements {
    text.add("element k{at % 3} {element.map(p => "{@numbers[p]}").join(" ")}\n")
  }

  for p in points.filter(p => @loaded.has(Position(p))) { text.add("load {@numbers[p]} 1 {p} 0\n") }
  for at, line in @sets {
    text.add("set s{at % 3} {line.map(p => "{@numbers[p]}").join(" ")}\n")
  }

  if not @sets.is_empty() { text.add("support s0 xyz\n") }
  for at, p in @held { text.add("support {@numbers[p]} {["x", "yz"][at % 2]}\n") }
  text + "end\n"
}

fn Model.bandwidth(self) -> Int {
  var widest = 0
  for element in @elements {
    for a in element {
      for b in element { widest = max(widest, @numbers[a] - @numbers[b]) }
    }
  }

  widest
}

fn Model.renumbered(self, pairs: [(Int, Int)]) -> Model {
  new_numbers = Map.of_pairs(pairs)
  Model { ..self, numbers: @numbers.map(n => new_numbers.get(n) else panic("unmapped")) }
}

// 7 shares no factor with the point count, so the numbers are all different.
fn mixed_numbers(shift: u8, has_gaps: Bool) -> List<Int> {
  List.filled_by(point_count, p => {
    rank = (7 * p + shift) % point_count + 1
    if has_gaps { rank * rank } else { rank }
  })
}

fn saved_pairs(folder: Str) -> List<(Int, Int)> {
  saved_text("{folder}/mapping.txt").lines().filter_map(line => {
    (old_number, new_number) = line.cut(' ')
    (try old_number.to_int(), try (try new_number).to_int())
  })
}

test "every rule holds from file to file" (
  elements: List<Element>,
  loaded: List<Position>,
  sets: List<Element>,
  held: List<Position>,
  shift: u8,
  has_gaps: Bool,
) with scenarios {
  numbers = mixed_numbers(shift, has_gaps)
  before = Model {
    numbers,
    elements: samples.to_lists(elements),
    loaded,
    sets: samples.to_lists(sets),
    held,
  }

  with_tool(() => {
    write_file("in", before.text(is_sorted: false))
    report = run_command("apply in out").stdout
    pairs = saved_pairs("out")
    expect pairs.map(pair => pair.0) == numbers.sorted()
    after = before.renumbered(pairs)
    (first_line, rest) = saved_text("out/mesh.txt").cut('\n')
    expect first_line.starts_with("# mapping check: ") and rest == after.text()
    expect report.contains("old bandwidth: {before.bandwidth()}\n")
    expect report.contains("new bandwidth: {after.bandwidth()}\n")
    if after.bandwidth() < before.bandwidth() {
      expect after.numbers.sorted() == List.filled_by(point_count, p => p + 1)
    } else {
      expect after.numbers == numbers
    }

    expect run_command("restore out") == CommandResult { stdout: before.text() }
  })
}

test "a start never gives a larger bandwidth, and the saved mesh is the same model" (
  seed: u16,
  held: List<Position>,
) with scenarios {
  (elements, sets) = samples.flanged(point_count, seed)
  numbers = List.filled_by(point_count, p => p + 1)
  before = Model { numbers, elements, loaded: [], sets, held }
  starts = List.filled_by(min(sets.size, 3), at => " --start s{at}").join("")
  with_tool(() => {
    write_file("in", before.text())
    _ = run_command("apply in bare")
    report = run_command("apply in out{starts}").stdout
    after = before.renumbered(saved_pairs("out"))
    expect after.bandwidth() <= before.renumbered(saved_pairs("bare")).bandwidth()
    expect report.contains("new bandwidth: {after.bandwidth()}\n")
    expect saved_text("out/mesh.txt").cut('\n').1 == after.text()
    expect run_command("restore out") == CommandResult { stdout: before.text() }
  })
}

test "a solver's results end up under the old numbers of their own points" (
  elements: List<Element>,
  rows: List<Position>,
  shift: u8,
  has_gaps: Bool,
) with scenarios {
  numbers = mixed_numbers(shift, has_gaps)
  points = rows + [0]
  with_tool(() => {
    write_file("in", Model { numbers, elements: samples.to_lists(elements), loaded: [] }.text())
    _ = run_command("apply in out")

    // The solver sees only mesh.txt, and its result for a point is that point's x.
    number_at = Map.of_pairs(saved_text("out/mesh.txt").lines().filter_map(line => {
      words = (try line.strip_prefix("point ")).words().list()
      ("{words[1]}", "{words[0]}")
    }))

    solved = points.map(p => "{number_at.get("{p}") else panic("it's a point")} {p}\n").join("")
    expect restore_results("moved", solved)
      == CommandResult { stdout: points.map(p => "{numbers[p]} {p}\n").join("") }
  })
}

// Each of these leaves a valid mapping, with the same new numbers.
type PairEdit =
  | swap_lines(Position, Position)
  | swap_numbers(Position, Position)
  | raise_old_number(Position)

fn edited(take pairs: List<(Int, Int)>, edits: [PairEdit]) -> List<(Int, Int)> {
  for change in edits {
    match change {
      :swap_lines(a, b) => pairs.swap(a, b)
      :swap_numbers(a, b) => (pairs[a].1, pairs[b].1) = (pairs[b].1, pairs[a].1)
      :raise_old_number(a) => pairs[a].0 += 1 << 32
    }
  }

  pairs
}

test "however the files are edited, restore gives the original numbers or refuses" (
  elements: List<Element>,
  has_gaps: Bool,
  later_elements: List<Element>,
  later_loads: List<Position>,
  edits: List<PairEdit>,
) with scenarios {
  numbers = mixed_numbers(0, has_gaps)
  later = Model { numbers, elements: samples.to_lists(later_elements), loaded: later_loads }
  with_tool(() => {
    write_file("in", Model { numbers, elements: samples.to_lists(elements), loaded: [] }.text())
    _ = run_command("apply in out")
    pairs = saved_pairs("out")

    // The mesh gets other elements and loads, and whatever apply put above its points moves.
    (top, _) = saved_text("out/mesh.txt").cut_text("point ")
    var mesh_lines = later.renumbered(pairs).text().lines().map(line => "{line}\n")
    mesh_lines.insert(Sim.below(mesh_lines.size + 1), top)
    write_file("out/mesh.txt", mesh_lines.join(""))

    for count in 0..=min(edits.size, 3) {
      given = edited(pairs, edits.last_items(count))
      write_file(
        "out/mapping.txt",
        samples.any_layout(given.map(((a, b)) => ["{a}", "{b}"].list())),
      )
      expect run_command("restore out")
        == if given.sorted() == pairs {
          CommandResult { stdout: later.text() }
        } else {
          another_run("out")
        }
    }
  })
}

// Enough points that they're moved in blocks.
const large_size = 70_000

// The bytes that one point's coordinates take, or its load.
const vector_size = 24

// Every point has a load, and both are listed out of order. A bar joins point 1 to `far`.
fn loaded_mesh(far: Int) -> Text {
  numbers = List.filled_by(large_size, i => i * 7919 % large_size + 1)
  numbers.map(number => "point {number} {number} 0 0\n").join("")
    + "element bar 1 {far}\n"
    + numbers.map(number => "load {number} 0 0 {number}\n").join("")
    + "end\n"
}

// A copy that's made while the search isn't running wouldn't raise the peak. So this adds up all
// that a command asks for, even scratch space and the simulated disk's. The budgets are in bytes
// for each point, and are kept so tight that one more copy would break them. If a change moves a
// figure, find out why before you reset it.
test "neither command has room to copy the coordinates or the loads" with scenarios {
  set_time_limit(120s)
  (far, apply_budget, restore_budget) = each((large_size, 1172, 941), (2, 1107, 888))
  with_tool(() => {
    write_file("in", loaded_mesh(far))
    for (command, budget) in [("apply in out", apply_budget), ("restore out", restore_budget)] {
      used = sim.bytes_allocated(() => { expect run_command(command).exit_code == 0 })
      expect budget - vector_size < used / large_size <= budget
    }
  })
}
