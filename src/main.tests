// These tests run the real main on a simulated machine.
import sim
import ./samples { Element, Position, point_count }
import server/scenarios {
  CommandResult, check_all_or_nothing, check_concurrent, read_file, run_command, write_file,
}

// A chain of four points with their numbers out of order, and a fifth that's on its own.
const chain = """
  # in mm
  point 1 0 0 0
  point 2 20 0 0
  point 3 99 9 0.5
  point 4 30 0 0
  point 5 10 0 0
  element bar 1 5
  element bar 5 2
  element bar 2 4
  load 3 1 2 3
  load 4 0 0 -9.81
  end

  """

fn with_tool(scene: fn()) {
  scenarios.run(main, autostart: false, files: [("chain", chain)], scene)
}

fn refused(exit_code: Int, message: Str) -> CommandResult {
  CommandResult { exit_code, stderr: "renumber: {message}\n" }
}

test "measure prints the bandwidth" with scenarios {
  with_tool(() => {
    expected = CommandResult { stdout: "points: 5\nelements: 3\nbandwidth: 4\n" }
    expect run_command("measure chain") == expected
    write_file("windows", "\u{feff}" + chain.replace("\n", "\r\n"))
    expect run_command("measure windows") == expected
  })
}

test "the bandwidth counts the gaps between numbers" with scenarios {
  with_tool(() => {
    write_file(
      "gaps.txt",
      "\u{feff}point 500 3 0 0\r\npoint 2 0 0 0\r\npoint 3 1 0 0\r\npoint 10 2 0 0\r\n\r\n"
        + "element tri3 10 3 2\r\nelement mass 500\r\nset ends 2 500\r\nsupport ends xyz\r\nend",
    )
    expect run_command("measure gaps.txt")
      == CommandResult { stdout: "points: 4\nelements: 2\nbandwidth: 8\n" }
  })
}

test "a mesh that's missing or invalid is refused" with scenarios {
  with_tool(() => {
    expect run_command("measure x") == refused(2, "x: no such file or folder")
    write_file("bad", chain.replace("bar 2 4", "bar 2 6"))
    expect run_command("measure bad") == refused(1, "bad: line 9: there's no point 6")
    expect run_command("measure").exit_code == 2
  })
}

const lone_return = "there's a carriage return with no line feed after it"

test "every command refuses a carriage return that could hide a line" with scenarios {
  with_tool(() => {
    points = "point 1 0 0 0\npoint 2 2 0 0\npoint 3 1 0 0\n"
    write_file("tip", "{points}element bar 1 3\n# tip\relement bar 3 2\nend\n")
    expect run_command("apply tip out") == refused(1, "tip: line 5: {lone_return}")
    expect read_file("out/mesh.txt") is none and read_file("out/mapping.txt") is none

    write_file("late", "point 1 0 0 0\r\nend\r\n# after\rload 1 0 0 5\r\n")
    expect run_command("measure late") == refused(1, "late: line 3: {lone_return}")

    write_file("old/mesh.txt", "{points}end\n")
    write_file("old/mapping.txt", "# old new\r5 5\n1 3\n2 1\n3 2\nend\n")
    expect run_command("restore old") == refused(1, "old/mapping.txt: line 1: {lone_return}")
  })
}

test "every command refuses a kind or a name that could hide a point" with scenarios {
  with_tool(() => {
    points = "point 1 0 0 0\npoint 2 20 0 0\npoint 3 10 0 0\n"
    write_file("pasted.txt", "{points}element bar 1 3\nelement bar\u{a0}3 2\nend\n")
    pasted = "pasted.txt: line 5: there's a no-break space (U+00A0) in a kind or a set's name"
    expect run_command("apply pasted.txt out") == refused(1, pasted)
    expect read_file("out/mesh.txt") is none and read_file("out/mapping.txt") is none
    expect run_command("measure pasted.txt") == refused(1, pasted)

    bar = "point 1 0 0 0\npoint 2 10 0 0\nelement bar 1 2\n"
    write_file("old/mesh.txt", "{bar}set root,1 2\nelement bar\u{c}1 2\nend\n")
    write_file("old/mapping.txt", "10 2\n20 1\nend\n")
    write_file("moved.txt", "1 0.5\n")
    saved = "old/mesh.txt: line 4: there's a comma in a kind or a set's name"
    expect run_command("restore old") == refused(1, saved)
    expect run_command("restore old --results moved.txt") == refused(1, saved)
  })
}

test "apply saves the new mesh and the mapping" with scenarios {
  with_tool(() => {
    expect run_command("apply chain out")
      == CommandResult { stdout: "points: 5\nelements: 3\nold bandwidth: 4\nnew bandwidth: 1\n" }
    expect read_file("out/mapping.txt") == "# old new\n1 4\n2 2\n3 5\n4 1\n5 3\nend\n"
    expect read_file("out/mesh.txt") == """
      # mapping check: 07f42f88c0b255db
      # in mm
      point 1 30 0 0
      point 2 20 0 0
      point 3 10 0 0
      point 4 0 0 0
      point 5 99 9 0.5
      element bar 4 3
      element bar 3 2
      element bar 2 1
      load 1 0 0 -9.81
      load 5 1 2 3
      end

      """
    expect read_file("chain") == chain
  })
}

test "apply says when it keeps the numbering" with scenarios {
  with_tool(() => {
    _ = run_command("apply chain once")
    expect run_command("apply once/mesh.txt twice").stdout == """
      points: 5
      elements: 3
      old bandwidth: 1
      new bandwidth: 1
      No candidate had a smaller bandwidth, so the original numbering is kept.

      """
    expect read_file("twice/mesh.txt")
      == "# mapping check: b94585d87cfe3463\n" + saved_text("once/mesh.txt")
    expect read_file("twice/mapping.txt") == "# old new\n1 1\n2 2\n3 3\n4 4\n5 5\nend\n"
  })
}

test "sets follow their points, and change nothing else" with scenarios {
  with_tool(() => {
    with_sets = chain.replace("end", "set path 4 1 3 4\nset tip 5\nset path 2\nend")
    write_file("sets", with_sets)
    expect run_command("measure sets") == run_command("measure chain")
    expect run_command("apply sets out") == run_command("apply chain bare")
    expect read_file("out/mapping.txt") == read_file("bare/mapping.txt")
    expect read_file("out/mesh.txt")
      == saved_text("bare/mesh.txt").replace("end", "set path 1 4 5 1\nset tip 3\nset path 2\nend")
    expect run_command("restore out") == CommandResult { stdout: with_sets }
  })
}

test "sets and supports that were added to mesh.txt are restored" with scenarios {
  with_tool(() => {
    write_file("old/mapping.txt", "# old new\n10 4\n20 1\n30 3\n40 2\nend\n")
    write_file(
      "old/mesh.txt",
      """
        point 1 30 0 0
        point 2 20 0 0
        point 3 10 0 0
        point 4 0 0 0
        support 4 xyz
        element bar 4 3
        set path 4 3 2 1 4
        element bar 3 2
        element bar 2 1
        support path z
        support 2 xz
        load 1 0 -5 0
        support 4 xyz
        end

        """,
    )
    expected = """
      point 10 0 0 0
      point 20 30 0 0
      point 30 10 0 0
      point 40 20 0 0
      element bar 10 30
      element bar 30 40
      element bar 40 20
      load 20 0 -5 0
      set path 10 30 40 20 10
      support 10 xyz
      support path z
      support 40 xz
      support 10 xyz
      end

      """
    expect run_command("restore old") == CommandResult { stdout: expected }
  })
}

test "a support that names no set is refused, after any other fault" with scenarios {
  bar = "point 1 0 0 0\npoint 2 10 0 0\nelement bar 1 2\n"
  with_tool(() => {
    write_file("typo", "{bar}support root xyz\nsupport Root z\nset root 1\nsupport tip x\nend\n")
    expect run_command("measure typo") == refused(1, "typo: line 5: there's no set Root")
    write_file("lost", "{bar}support tip x\nset root 1 3\nend\n")
    expect run_command("apply lost out") == refused(1, "lost: line 5: there's no point 3")
  })
}

const plate_points = """
  point 1 0 10 0
  point 2 20 10 0
  point 3 10 0 0
  point 4 30 20 0
  point 5 10 20 0
  point 6 30 10 0
  point 7 0 0 0
  point 8 20 20 0
  point 9 20 0 0
  point 10 0 20 0
  point 11 30 0 0
  point 12 10 10 0

  """

const plate_elements = """
  element quad4 7 3 12 1
  element quad4 1 12 5 10
  element quad4 3 9 2 12
  element quad4 12 2 8 5
  element quad4 9 11 6 2
  element quad4 2 6 4 8

  """

const plate = "# plate\n{plate_points}support root xyz\nset root 1 10\n{plate_elements}"
  + "set tip 11 6 4\nset root 7 1\nload 6 0 0 -50\nset side 7 3 9 11\nsupport 4 y\nend\n"

test "a piece takes the narrowest start, and on a tie the one that's named first" with scenarios {
  with_tool(() => {
    write_file("plate", plate)
    expect run_command("apply plate out --start side --start tip --start root") == CommandResult {
      stdout: """
        points: 12
        elements: 6
        old bandwidth: 11
        new bandwidth: 4
        pieces swept from side: 0
        pieces swept from tip: 1
        pieces swept from root: 0

        """,
    }

    expect read_file("out/mapping.txt")
      == "# old new\n1 2\n2 8\n3 4\n4 12\n5 6\n6 11\n7 1\n8 9\n9 7\n10 3\n11 10\n12 5\nend\n"
    expect run_command("restore out") == CommandResult {
      stdout: "# plate\n{plate_points}{plate_elements}load 6 0 0 -50\nset root 1 10\n"
        + "set tip 11 6 4\nset root 7 1\nset side 7 3 9 11\nsupport root xyz\nsupport 4 y\nend\n",
    }

    // The two lines of `root` make one start.
    expect run_command("apply --start root plate other --start=tip").stdout
      .ends_with("new bandwidth: 4\npieces swept from root: 1\npieces swept from tip: 0\n")
  })
}

const lettered_plate = "# plate,\u{a0}clamped; 2 sets\n{plate_points}" + """
  element étrier 7 3 12 1
  element 板4 1 12 5 10
  element quad-4 3 9 2 12
  element quad4 12 2 8 5
  element quad4 9 11 6 2
  element quad4 2 6 4 8
  set øvre 7 1 10
  set flange_45° 11 6 4
  support øvre xyz
  support flange_45° z
  support 4 y
  end

  """

test "a kind, a name or a start may begin with any letter" with scenarios {
  with_tool(() => {
    write_file("plate.txt", lettered_plate)
    expect run_command("apply plate.txt out --start øvre") == CommandResult {
      stdout: "points: 12\nelements: 6\nold bandwidth: 11\nnew bandwidth: 4\n"
        + "pieces swept from øvre: 1\n",
    }

    expect run_command("restore out") == CommandResult { stdout: lettered_plate }
  })
}

test "one start can serve several pieces" with scenarios {
  points = """
    point 13 0 100 0
    point 14 10 110 0
    point 15 20 120 0
    point 16 20 100 0
    point 17 0 120 0
    point 18 30 110 0
    point 19 10 120 0
    point 20 30 100 0
    point 21 0 110 0
    point 22 20 110 0
    point 23 30 120 0
    point 24 10 100 0
    point 25 0 200 0
    point 26 20 200 0
    point 27 10 200 0
    point 28 99 99 99

    """
  rest = """
    element quad4 13 24 14 21
    element quad4 21 14 19 17
    element quad4 24 16 22 14
    element quad4 14 22 15 19
    element quad4 16 20 18 22
    element quad4 22 18 23 15
    element bar 25 27
    element bar 27 26
    set ends 28 25 17 21 13 10 1 7
    set Ends 12
    end

    """
  with_tool(() => {
    write_file("parts", plate_points + points + plate_elements + rest)
    expect run_command("apply parts out --start Ends --start ends") == CommandResult {
      stdout: """
        points: 28
        elements: 14
        old bandwidth: 11
        new bandwidth: 4
        pieces swept from Ends: 0
        pieces swept from ends: 2

        """,
    }
  })
}

test "no piece counts as swept if the numbering is kept" with scenarios {
  rows = """
    point 1 0 0 0
    point 2 0 10 0
    point 3 0 20 0
    point 4 10 0 0
    point 5 10 10 0
    point 6 10 20 0
    point 7 20 0 0
    point 8 20 10 0
    point 9 20 20 0
    point 10 30 0 0
    point 11 30 10 0
    point 12 30 20 0
    element quad4 1 4 5 2
    element quad4 2 5 6 3
    element quad4 4 7 8 5
    element quad4 5 8 9 6
    element quad4 7 10 11 8
    element quad4 8 11 12 9
    set tip 10 11 12
    set corners 1 12
    support corners z
    end

    """
  with_tool(() => {
    write_file("rows", rows)
    expect run_command("apply rows out --start tip") == CommandResult {
      stdout: """
        points: 12
        elements: 6
        old bandwidth: 4
        new bandwidth: 4
        No candidate had a smaller bandwidth, so the original numbering is kept.
        pieces swept from tip: 0

        """,
    }

    expect run_command("apply rows other --start flange")
      == refused(2, "rows: there's no set flange to start from")

    // The start narrows the plate, but a rigid element beside it is as wide as the plate was.
    rigid = List.filled_by(12, i => 13 + i)
    more = rigid.map(n => "point {n} 0 0 0\n").join("")
    element = "element rigid {rigid.map(n => "{n}").join(" ")}\n"
    write_file("tied", plate.replace("support root", "{more}{element}support root"))
    expect run_command("apply tied kept --start tip").stdout
      .ends_with("the original numbering is kept.\npieces swept from tip: 0\n")
  })
}

test "a start that's repeated or isn't a set is refused, and nothing is saved" with scenarios {
  with_tool(() => {
    write_file("plate", plate)
    write_file("bad", plate.replace("support 4", "support tap"))
    for (arguments, expected) in [
      ("plate out --start tip --start root --start tip", refused(2, "--start tip is given twice")),
      ("bad out --start tip --start tip", refused(2, "--start tip is given twice")),
      (
        "plate out --start tip --start Root",
        refused(2, "plate: there's no set Root to start from"),
      ),
      ("plate out --start quad4", refused(2, "plate: there's no set quad4 to start from")),
      ("chain out --start 1", refused(2, "chain: there's no set 1 to start from")),
      ("bad out --start flange", refused(1, "bad: line 26: there's no set tap")),
    ] {
      expect run_command("apply {arguments}") == expected
      expect read_file("out/mesh.txt") is none and read_file("out/mapping.txt") is none
    }
  })
}

test "apply overwrites nothing" with scenarios {
  with_tool(() => {
    write_file("out/mesh.txt", chain)
    expect run_command("apply out/mesh.txt out") == refused(3, "out: it already exists")
    expect run_command("apply chain chain") == refused(3, "chain: it already exists")
    expect read_file("out/mesh.txt") == chain and read_file("chain") == chain
    expect read_file("out/mapping.txt") is none
  })
}

test "whatever fails, both files are saved or neither is" with scenarios {
  with_tool(() => check_all_or_nothing("apply chain out"))
}

test "two runs into one folder don't mix their files" with scenarios {
  with_tool(() => {
    write_file("other", "point 7 0 0 0\nend\n")
    check_concurrent("apply chain out", "apply other out", busy: ["busy"])
  })
}

test "restore prints the original, whatever order the mapping's lines are in" with scenarios {
  with_tool(() => {
    _ = run_command("apply chain out")
    expect run_command("restore out") == CommandResult { stdout: chain }
    write_file("out/mapping.txt", "5 3\n3 5\n1 4\n4 1\n2 2\nend\n")
    expect run_command("restore out") == CommandResult { stdout: chain }
  })
}

test "a loosely written mesh is restored in the program's own layout and spelling" with scenarios {
  loose = """
    point 40 1.50 +2 2e3
    point 10 0 -0 1e-400
    # between
    point 5 9 9 9
    point 30 0.250 0.10 -1.250000e+01
    point 20 007 0 0
    load 40 0 0 -9.810
    element bar 10 20
       # indented \u{20}
    element tri3 20 30 30
    element\tbar  30 40
    load 5 1 0 0
    end

    """
  tidy = """
    # between
    # indented
    point 5 9 9 9
    point 10 0 -0 0
    point 20 7 0 0
    point 30 0.25 0.1 -12.5
    point 40 1.5 2 2000
    element bar 10 20
    element tri3 20 30 30
    element bar 30 40
    load 5 1 0 0
    load 40 0 0 -9.81
    end

    """
  with_tool(() => {
    write_file("loose.txt", loose)
    expect run_command("apply loose.txt out")
      == CommandResult { stdout: "points: 5\nelements: 3\nold bandwidth: 10\nnew bandwidth: 1\n" }
    write_file("other.txt", "point 1 0 0 0\nend\n")
    expect run_command("apply other.txt out") == refused(3, "out: it already exists")
    expect run_command("restore out") == CommandResult { stdout: tidy }

    // Even a heading is a row, if it begins with a digit.
    expect restore_results("moved.txt", "1 alone\n2 root\n3 a\n4 b\n5 tip\n3 points left out\n")
      == CommandResult { stdout: "5 alone\n10 root\n20 a\n30 b\n40 tip\n20 points left out\n" }

    write_file("out/mapping.txt", "5 1\n10 2\n20 3\n30 4\n40 6\nend\n")
    expect run_command("restore out --results missing.txt")
      == refused(1, "out: the new numbers in mapping.txt aren't the points of mesh.txt")
  })
}

test "a character with no width, or another script's comma, is part of a name" with scenarios {
  (kind, name) = ("bar\u{200b}1", "root\u{ff0c}1")
  with_tool(() => {
    write_file(
      "old/mesh.txt",
      "point 1 0 0 0\npoint 2 10 0 0\nelement {kind} 2\nset {name} 2\nsupport {name} x\nend\n",
    )
    write_file("old/mapping.txt", "10 2\n20 1\nend\n")
    expect run_command("restore old") == CommandResult {
      stdout: "point 10 10 0 0\npoint 20 0 0 0\nelement {kind} 10\nset {name} 10\n"
        + "support {name} x\nend\n",
    }
  })
}

test "a mesh that's cut short is reported ahead of a faulty mapping" with scenarios {
  with_tool(() => {
    write_file("cut/mesh.txt", "point 1 0 0 0\npoint 2 10 0 0\nelement bar 1 2\n")
    write_file("cut/mapping.txt", "10 2\n20\nend\n")
    expect run_command("restore cut")
      == refused(1, "cut/mesh.txt: there's no `end` line, so the file may have been cut short")
  })
}

test "restore refuses a mapping that can't be reversed, or doesn't fit the mesh" with scenarios {
  with_tool(() => {
    _ = run_command("apply chain out")
    misfit = "out: the new numbers in mapping.txt aren't the points of mesh.txt"
    for (last_lines, message) in [
      ("end", misfit),
      ("5 6\nend", misfit),
      ("5 3\n6 6\nend", misfit),
      ("5 4\nend", "out/mapping.txt: point 4 is listed twice"),
      ("1 3\nend", "out/mapping.txt: point 1 is listed twice"),
      ("5\nend", "out/mapping.txt: line 5: expected `OLD NEW`"),
      ("5 3 3\nend", "out/mapping.txt: line 5: expected `OLD NEW`"),
      ("5 3", "out/mapping.txt: there's no `end` line, so the file may have been cut short"),
    ] {
      write_file("out/mapping.txt", "1 4\n2 2\n3 5\n4 1\n{last_lines}\n")
      expect run_command("restore out") == refused(1, message)
    }

    // If both files are invalid, it's the mesh that's reported.
    write_file("out/mesh.txt", "mesh")
    expect run_command("restore out") == refused(
      1,
      "out/mesh.txt: line 1: expected `point`, `element`, `load`, `set`, `support` or `end`",
    )
    expect run_command("restore x") == refused(2, "x/mesh.txt: no such file or folder")
  })
}

fn saved_text(path: Str) -> Text { read_file(path) else panic("it was saved") }

fn another_run(folder: Str) -> CommandResult {
  refused(1, "{folder}: mapping.txt is from another run than mesh.txt, or was edited")
}

test "restore refuses the mapping of another run with as many points" with scenarios {
  with_tool(() => {
    _ = run_command("apply chain out")
    write_file("other", chain.replace("bar 2 4", "bar 2 3"))
    _ = run_command("apply other next")
    write_file("out/mapping.txt", saved_text("next/mapping.txt"))
    expect run_command("restore out") == another_run("out")
  })
}

// A check that's no mapping's in these tests.
const stray_check = "# mapping check: 0123456789abcdef\n"

const strip = """
  # strip
  point 1 0 0 0
  point 2 30 0 0
  point 3 10 0 0
  point 4 20 0 0
  element bar 1 3
  element bar 3 4
  element bar 4 2
  load 2 0 -5 0
  end

  """

test "the check goes by a mapping's pairs, and not by its layout" with scenarios {
  with_tool(() => {
    write_file("strip", stray_check + strip)
    expect run_command("apply strip out")
      == CommandResult { stdout: "points: 4\nelements: 3\nold bandwidth: 2\nnew bandwidth: 1\n" }
    write_file("out/mapping.txt", "# old new\n1 4\n2 1\n3 2\n4 3\nend\n")
    expect run_command("restore out") == another_run("out")
    write_file(
      "out/mapping.txt",
      "# sorted by new number\r\n2 1\r\n4   2\r\n\r\n3 3\r\n1 4\r\nend\r\n",
    )
    expect run_command("restore out") == CommandResult { stdout: stray_check + strip }
  })
}

test "a mesh that's renumbered twice can be restored twice" with scenarios {
  with_tool(() => {
    _ = run_command("apply chain once")
    write_file("edited", saved_text("once/mesh.txt").replace("bar 2 1", "bar 4 1"))
    expect run_command("apply edited twice").stdout.ends_with("new bandwidth: 1\n")
    back = run_command("restore twice").stdout
    expect back == saved_text("edited")
    write_file("once/mesh.txt", back)
    expect run_command("restore once")
      == CommandResult { stdout: chain.replace("bar 2 4", "bar 1 4") }
  })
}

test "a mesh with no check is restored, and a check counts wherever it stands" with scenarios {
  points = "point 1 30 0 0\npoint 2 20 0 0\npoint 3 10 0 0\npoint 4 0 0 0\n"
  rest = "element bar 4 3\nelement bar 3 2\nelement bar 2 1\nload 1 0 -5 0\nload 4 7 0 0\nend\n"
  with_tool(() => {
    write_file("old/mapping.txt", "# old new\n1 4\n2 1\n3 3\n4 2\nend\n")
    write_file("old/mesh.txt", "# strip\n# mapping check: by hand\n{points}{rest}")
    expected = strip
      .replace("strip\n", "strip\n# mapping check: by hand\n")
      .replace("load", "load 1 7 0 0\nload")
    expect run_command("restore old") == CommandResult { stdout: expected }

    for text in [
      "# added later\n{stray_check}{points}{rest}".replace("\n", "\r\n"),
      "\u{feff}{stray_check}{points}{rest}",
      "{points}\t {stray_check.trim()} \n{rest}",
      "{points}{rest}{stray_check.trim()}",
    ] {
      write_file("old/mesh.txt", text)
      expect run_command("restore old") == another_run("old")
    }
  })
}

const gapped_strip = """
  point 10 0 0 0
  point 25 30 0 0
  point 300 10 0 0
  point 4000 20 0 0
  element bar 10 300
  element bar 300 4000
  element bar 4000 25
  load 25 0 -5 0
  support 10 xyz
  end

  """

// Saves that strip in the folder `out`, where its points 25, 4000, 300 and 10 are 1 to 4.
fn with_strip(scene: fn()) {
  with_tool(() => {
    write_file("strip.txt", gapped_strip)
    expect run_command("apply strip.txt out")
      == CommandResult { stdout: "points: 4\nelements: 3\nold bandwidth: 3975\nnew bandwidth: 1\n" }
    scene()
  })
}

fn restore_results(name: Str, text: Str) -> CommandResult {
  write_file(name, text)
  run_command("restore out --results {name}")
}

test "a table of results gets the old numbers, and nothing else in it changes" with scenarios {
  with_strip(() => {
    moved = " step 1, 4 points\n\n point  ux        uy\n     1  1.50E+00  -3\n"
      + "     2  1.00E+00  -2\n     3  5.00E-01  -1\n     4  0.00E+00  NaN\nend\n"
      + " step 2\n     1  3  -6 \n# 2 was left out\n"
    expect restore_results("moved.txt", moved) == CommandResult {
      stdout: " step 1, 4 points\n\n point  ux        uy\n     25  1.50E+00  -3\n"
        + "     4000  1.00E+00  -2\n     300  5.00E-01  -1\n     10  0.00E+00  NaN\nend\n"
        + " step 2\n     25  3  -6 \n# 2 was left out\n",
    }

    expect read_file("moved.txt") == moved

    csv = "\u{feff}4,0\r\npoint,u (µm)\r\n002,1,2\r\n\t1\t3\n-1,2\r\n3\r\n2"
    expect restore_results("moved.csv", csv) == CommandResult {
      stdout: "\u{feff}10,0\r\npoint,u (µm)\r\n4000,1,2\r\n\t25\t3\n-1,2\r\n300\r\n4000",
    }
  })
}

test "a table that's invalid or can't be read is refused, and none of it is printed"
    with scenarios {
  not_new = "the row's first word isn't one of the new numbers"
  no_rows = "there are no rows, which are lines that begin with a point's new number"
  with_strip(() => {
    for (name, text, message) in [
      ("twice.txt", "point ux\n1 1.5\n25 1.5\n0 0\n", "line 3: {not_new}"),
      ("floats.txt", "1 1.5\n2.0 1\n3 0.5\r4 0\n", "line 2: {not_new}"),
      ("hidden.txt", "1 1.5\r\n2 1\r\n\r\n3 0.5\r4 0\r\n9 0\r\n", "line 4: {lone_return}"),
      ("named.txt", "node 1 1.5\nnode 2 1\n", no_rows),
      ("empty.txt", "", no_rows),
    ] {
      expect restore_results(name, text) == refused(1, "{name}: {message}")
    }

    expect run_command("restore out --results x") == refused(2, "x: no such file or folder")
    expect run_command("restore out --results out") == refused(2, "out: it's a folder")
  })
}

test "a table is refused if a line that looks like a row would keep its new number" with scenarios {
  padded = "a quote, a plus sign, a form feed, a no-break space or a byte order mark comes before "
    + "the line's first number"
  with_tool(() => {
    write_file("plate.txt", lettered_plate)
    _ = run_command("apply plate.txt out --start øvre")
    expect restore_results("quoted.csv", "\"point\",\"u\"\n1,0.5\n \"2\",0.7\n+3,0.1\n99,0\n")
      == refused(1, "quoted.csv: line 3: {padded}")
    expect restore_results("joined.txt", "\u{feff}1 0.5\r\n\u{feff}  2 0.7\r\n3 0.1\r\n")
      == refused(1, "joined.txt: line 2: {padded}")

    above = "\"point\",\"u1\"\n+---+\n\u{c} step 2\n\u{c}\r\n"
    below = "\u{feff}point u2\n-1,2\n# 3 left out\n"
    expect restore_results("headed.txt", "\u{feff}12,0.5\n{above} 1 +2\n{below}10,\"4\"\n")
      == CommandResult { stdout: "\u{feff}7,0.5\n{above} 4 +2\n{below}10,\"4\"\n" }
  })
}

test "a second --results is refused, before anything is read" with scenarios {
  with_strip(() => {
    write_file("case1.txt", "1 0.5\n")
    write_file("case2.txt", "2 0.7\n")
    for arguments in [
      "out --results case1.txt --results case2.txt",
      "--results=case1.txt out --results case1.txt",
      "missing --results x --results y",
    ] {
      result = run_command("restore {arguments}")
      expect result.exit_code == 2 and result.stdout == ""
      expect result.stderr.contains("--results was given twice")
    }
  })
}

test "a table may be in the folder, and a numbering that was kept may have gaps" with scenarios {
  last = Int.max_value()
  with_tool(() => {
    write_file(
      "kept/mesh.txt",
      "# mapping check: 957d5632bd5ea247\npoint 7 0 0 0\npoint 8 1 0 0\npoint {last} 5 0 0\n"
        + "element bar 7 8\nend\n",
    )
    write_file("kept/mapping.txt", "# old new\n7 7\n8 8\n{last} {last}\nend\n")
    write_file("kept/moved.txt", "{last} 0\n08 1 2\n7\n")
    expect run_command("restore kept --results kept/moved.txt")
      == CommandResult { stdout: "{last} 0\n8 1 2\n7\n" }
  })
}

test "a folder that restore refuses is refused for a table too, whatever that is" with scenarios {
  (name, text) = each(
    ("mapping.txt", "10 1\n25 2\n300 3\n4000 4\nend\n"),
    ("mapping.txt", "25 1\nend\n"),
    ("mapping.txt", "25 1\n"),
    ("mesh.txt", "mesh"),
  )
  with_strip(() => {
    write_file("out/{name}", text)
    expected = run_command("restore out")
    expect expected.exit_code == 1 and run_command("restore out --results x") == expected
    expect restore_results("good", "1 0\n") == expected and restore_results("bad", "0") == expected
  })
}

// A mesh that may take several reads, with its version at its start and again at its end.
fn long_mesh(version: Int, kilobytes: Int = 600) -> Text {
  "point 1 {version} 0 0\n{"\n".pad_start(1000).repeat(kilobytes)}load 1 {version} 0 0\nend\n"
}

// Runs the command, with `change` done just before one of its file operations.
fn run_during(command: Str, operation: Int, change: concurrent fn()) -> CommandResult {
  sim.pause_at_file_operation(operation, 1m, () => run_command(command), _ => change()).0
}

test "apply refuses a mesh that's overwritten while it's being read" with scenarios {
  with_tool(() => {
    write_file("in", long_mesh(1))
    result = run_during("apply in out", 4, () => write_file("in", long_mesh(2)))
    expect read_file("out/mesh.txt") is none
    expect result == refused(2, "in: it has changed since it was read")
  })
}

test "restore refuses a folder that another run's takes the place of meanwhile" with scenarios {
  with_tool(() => {
    _ = run_command("apply chain out")
    write_file("other", chain.replace("bar 2 4", "bar 2 3"))
    _ = run_command("apply other next")
    result = run_during("restore out", 5, () => {
      for name in ["mesh.txt", "mapping.txt"] {
        write_file("out/{name}", saved_text("next/{name}"))
      }
    })

    expect result == refused(2, "out/mapping.txt: it has changed since it was read")
  })
}

test "restore refuses a table that the solver adds to while it's being read" with scenarios {
  with_strip(() => {
    write_file("moved", "1 0.5\n2")
    result =
      run_during("restore out --results moved", 17, () => write_file("moved", "1 0.5\n2 1\n"))
    expect result == refused(2, "moved: it has changed since it was read")
  })
}

// Fills the folder `in`, by writing over its files or by putting new ones in their place.
fn write_version(version: Int, kilobytes: Int, is_in_place: Bool) {
  for (name, text) in [
    ("mesh.txt", long_mesh(version, kilobytes)),
    ("mapping.txt", "{version} 1\nend\n"),
    ("moved.txt", "1 {version}\n{"\n".pad_start(1000).repeat(kilobytes)}1 {version}\n"),
  ] {
    if is_in_place {
      write_file("in/{name}", text)
    } else {
      scenarios.main_host().run_function(() => {
        io.save("in/{name}", text) catch e { panic("{e}") }
      })
    }
  }
}

// All that a command tells the user, and saves in the folder that stands for OUT.
fn answer(command: Str, out: Str) -> (CommandResult, Text?) {
  (run_command(command.replace("OUT", out)), read_file("{out}/mesh.txt"))
}

test "whenever its input changes, a command answers for one version, or says so" with scenarios {
  set_time_limit(120s)
  command = each(
    "measure in/mesh.txt",
    "apply in/mesh.txt OUT",
    "restore in",
    "restore in --results in/moved.txt",
  )
  (old_size, new_size) = each((1, 1), (1, 2), (2, 1), (600, 600), (600, 700), (600, 300))
  is_in_place = each(true, false)
  with_tool(() => {
    write_version(2, new_size, true)
    later = answer(command, "later")
    write_version(1, old_size, true)
    earlier = answer(command, "earlier")
    expect earlier.0.exit_code == 0 and later.0.exit_code == 0

    // A file that's open can still be read to its end when another takes its name.
    var allowed = [earlier, later].list()
    changed = "it has changed since it was read"
    if is_in_place { allowed.push((refused(2, "in/mesh.txt: {changed}"), none)) }
    if command.starts_with("restore") {
      allowed.push((refused(2, "in/mapping.txt: {changed}"), none))
    }

    if is_in_place and command.contains("--results") {
      allowed.push((refused(2, "in/moved.txt: {changed}"), none))
    }

    var operation = 1
    loop {
      write_version(1, old_size, true)
      sim.sleep(1s)
      (given, change) = sim.pause_at_file_operation(
        operation,
        1m,
        () => answer(command, "out{operation}"),
        _ => write_version(2, new_size, is_in_place),
      )

      expect allowed.has(given)
      if change is none {
        expect given == earlier
        break
      }

      operation += 1
    }
  })
}

// A mesh whose point p is at x = p, and has the number numbers[p].
data Model {
  numbers: List<Int>,
  elements: List<List<u32>>,
  loaded: List<Position>,
  sets: List<List<u32>> = [],  // line i is part of the set s0, s1 or s2, in turn
  held: List<Position> = [],
}

fn Model.text(self, is_sorted: Bool = true) -> Text {
  var points = List.filled_by(point_count, p => p), text = ""
  if is_sorted { points.sort_by(p => @numbers[p]) }
  for p in points { text.add("point {@numbers[p]} {p} 0.25 -{p}.5\n") }
  for at, element in @elements {
    text.add("element k{at % 3} {element.map(p => "{@numbers[p]}").join(" ")}\n")
  }

  for p in points.filter(p => @loaded.has(Position(p))) { text.add("load {@numbers[p]} 1 {p} 0\n") }
  for at, line in @sets {
    text.add("set s{at % 3} {line.map(p => "{@numbers[p]}").join(" ")}\n")
  }

  if not @sets.is_empty() { text.add("support s0 xyz\n") }
  for at, p in @held { text.add("support {@numbers[p]} {["x", "yz"][at % 2]}\n") }
  text + "end\n"
}

fn Model.bandwidth(self) -> Int {
  var widest = 0
  for element in @elements {
    for a in element {
      for b in element { widest = max(widest, @numbers[a] - @numbers[b]) }
    }
  }

  widest
}

fn Model.renumbered(self, pairs: [(Int, Int)]) -> Model {
  new_numbers = Map.of_pairs(pairs)
  Model { ..self, numbers: @numbers.map(n => new_numbers.get(n) else panic("unmapped")) }
}

// 7 shares no factor with the point count, so the numbers are all different.
fn mixed_numbers(shift: u8, has_gaps: Bool) -> List<Int> {
  List.filled_by(point_count, p => {
    rank = (7 * p + shift) % point_count + 1
    if has_gaps { rank * rank } else { rank }
  })
}

fn saved_pairs(folder: Str) -> List<(Int, Int)> {
  saved_text("{folder}/mapping.txt").lines().filter_map(line => {
    (old_number, new_number) = line.cut(' ')
    (try old_number.to_int(), try (try new_number).to_int())
  })
}

test "every rule holds from file to file" (
  elements: List<Element>,
  loaded: List<Position>,
  sets: List<Element>,
  held: List<Position>,
  shift: u8,
  has_gaps: Bool,
) with scenarios {
  numbers = mixed_numbers(shift, has_gaps)
  before = Model {
    numbers,
    elements: samples.to_lists(elements),
    loaded,
    sets: samples.to_lists(sets),
    held,
  }

  with_tool(() => {
    write_file("in", before.text(is_sorted: false))
    report = run_command("apply in out").stdout
    pairs = saved_pairs("out")
    expect pairs.map(pair => pair.0) == numbers.sorted()
    after = before.renumbered(pairs)
    (first_line, rest) = saved_text("out/mesh.txt").cut('\n')
    expect first_line.starts_with("# mapping check: ") and rest == after.text()
    expect report.contains("old bandwidth: {before.bandwidth()}\n")
    expect report.contains("new bandwidth: {after.bandwidth()}\n")
    if after.bandwidth() < before.bandwidth() {
      expect after.numbers.sorted() == List.filled_by(point_count, p => p + 1)
    } else {
      expect after.numbers == numbers
    }

    expect run_command("restore out") == CommandResult { stdout: before.text() }
  })
}

test "a start never gives a larger bandwidth, and the saved mesh is the same model" (
  seed: u16,
  held: List<Position>,
) with scenarios {
  (elements, sets) = samples.flanged(point_count, seed)
  numbers = List.filled_by(point_count, p => p + 1)
  before = Model { numbers, elements, loaded: [], sets, held }
  starts = List.filled_by(min(sets.size, 3), at => " --start s{at}").join("")
  with_tool(() => {
    write_file("in", before.text())
    _ = run_command("apply in bare")
    report = run_command("apply in out{starts}").stdout
    after = before.renumbered(saved_pairs("out"))
    expect after.bandwidth() <= before.renumbered(saved_pairs("bare")).bandwidth()
    expect report.contains("new bandwidth: {after.bandwidth()}\n")
    expect saved_text("out/mesh.txt").cut('\n').1 == after.text()
    expect run_command("restore out") == CommandResult { stdout: before.text() }
  })
}

test "a solver's results end up under the old numbers of their own points" (
  elements: List<Element>,
  rows: List<Position>,
  shift: u8,
  has_gaps: Bool,
) with scenarios {
  numbers = mixed_numbers(shift, has_gaps)
  points = rows + [0]
  with_tool(() => {
    write_file("in", Model { numbers, elements: samples.to_lists(elements), loaded: [] }.text())
    _ = run_command("apply in out")

    // The solver sees only mesh.txt, and its result for a point is that point's x.
    number_at = Map.of_pairs(saved_text("out/mesh.txt").lines().filter_map(line => {
      words = (try line.strip_prefix("point ")).words().list()
      ("{words[1]}", "{words[0]}")
    }))

    solved = points.map(p => "{number_at.get("{p}") else panic("it's a point")} {p}\n").join("")
    expect restore_results("moved", solved)
      == CommandResult { stdout: points.map(p => "{numbers[p]} {p}\n").join("") }
  })
}

// Each of these leaves a valid mapping, with the same new numbers.
type PairEdit =
  | swap_lines(Position, Position)
  | swap_numbers(Position, Position)
  | raise_old_number(Position)

fn edited(take pairs: List<(Int, Int)>, edits: [PairEdit]) -> List<(Int, Int)> {
  for change in edits {
    match change {
      :swap_lines(a, b) => pairs.swap(a, b)
      :swap_numbers(a, b) => (pairs[a].1, pairs[b].1) = (pairs[b].1, pairs[a].1)
      :raise_old_number(a) => pairs[a].0 += 1 << 32
    }
  }

  pairs
}

test "however the files are edited, restore gives the original numbers or refuses" (
  elements: List<Element>,
  has_gaps: Bool,
  later_elements: List<Element>,
  later_loads: List<Position>,
  edits: List<PairEdit>,
) with scenarios {
  numbers = mixed_numbers(0, has_gaps)
  later = Model { numbers, elements: samples.to_lists(later_elements), loaded: later_loads }
  with_tool(() => {
    write_file("in", Model { numbers, elements: samples.to_lists(elements), loaded: [] }.text())
    _ = run_command("apply in out")
    pairs = saved_pairs("out")

    // The mesh gets other elements and loads, and whatever apply put above its points moves.
    (top, _) = saved_text("out/mesh.txt").cut_text("point ")
    var mesh_lines = later.renumbered(pairs).text().lines().map(line => "{line}\n")
    mesh_lines.insert(Sim.below(mesh_lines.size + 1), top)
    write_file("out/mesh.txt", mesh_lines.join(""))

    for count in 0..=min(edits.size, 3) {
      given = edited(pairs, edits.last_items(count))
      write_file(
        "out/mapping.txt",
        samples.any_layout(given.map(((a, b)) => ["{a}", "{b}"].list())),
      )
      expect run_command("restore out")
        == if given.sorted() == pairs {
          CommandResult { stdout: later.text() }
        } else {
          another_run("out")
        }
    }
  })
}

// Enough points that they're moved in blocks.
const large_size = 70_000

// The bytes that one point's coordinates take, or its load.
const vector_size = 24

// Every point has a load, and both are listed out of order. A bar joins point 1 to `far`.
fn loaded_mesh(far: Int) -> Text {
  numbers = List.filled_by(large_size, i => i * 7919 % large_size + 1)
  numbers.map(number => "point {number} {number} 0 0\n").join("")
    + "element bar 1 {far}\n"
    + numbers.map(number => "load {number} 0 0 {number}\n").join("")
    + "end\n"
}

// A copy that's made while the search isn't running wouldn't raise the peak. So this adds up all
// that a command asks for, even scratch space and the simulated disk's. The budgets are in bytes
// for each point, and are kept so tight that one more copy would break them. If a change moves a
// figure, find out why before you reset it.
test "neither command has room to copy the coordinates or the loads" with scenarios {
  set_time_limit(120s)
  (far, apply_budget, restore_budget) = each((large_size, 1172, 941), (2, 1107, 888))
  with_tool(() => {
    write_file("in", loaded_mesh(far))
    for (command, budget) in [("apply in out", apply_budget), ("restore out", restore_budget)] {
      used = sim.bytes_allocated(() => { expect run_command(command).exit_code == 0 })
      expect budget - vector_size < used / large_size <= budget
    }
  })
}
