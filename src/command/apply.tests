// What `apply` saves and reports, first without starts and then with them.

import server/scenarios { CommandResult, read_file, run_command, write_file }

test "apply saves the new mesh and the mapping" with scenarios {
  with_tool(() => {
    expect run_command("apply chain out")
      == CommandResult { stdout: "points: 5\nelements: 3\nold bandwidth: 4\nnew bandwidth: 1\n" }
    expect read_file("out/mapping.txt") == "# old new\n1 4\n2 2\n3 5\n4 1\n5 3\nend\n"
    expect read_file("out/mesh.txt") == """
      # mapping check: 07f42f88c0b255db
      # in mm
      point 1 30 0 0
      point 2 20 0 0
      point 3 10 0 0
      point 4 0 0 0
      point 5 99 9 0.5
      element bar 4 3
      element bar 3 2
      element bar 2 1
      load 1 0 0 -9.81
      load 5 1 2 3
      end

      """
    expect read_file("chain") == chain
  })
}

test "apply says when it keeps the numbering" with scenarios {
  with_tool(() => {
    _ = run_command("apply chain once")
    expect run_command("apply once/mesh.txt twice").stdout == """
      points: 5
      elements: 3
      old bandwidth: 1
      new bandwidth: 1
      No candidate had a smaller bandwidth, so the original numbering is kept.

      """
    expect read_file("twice/mesh.txt")
      == "# mapping check: b94585d87cfe3463\n" + saved_text("once/mesh.txt")
    expect read_file("twice/mapping.txt") == "# old new\n1 1\n2 2\n3 3\n4 4\n5 5\nend\n"
  })
}

test "sets follow their points, and change nothing else" with scenarios {
  with_tool(() => {
    with_sets = chain.replace("end", "set path 4 1 3 4\nset tip 5\nset path 2\nend")
    write_file("sets", with_sets)
    expect run_command("measure sets") == run_command("measure chain")
    expect run_command("apply sets out") == run_command("apply chain bare")
    expect read_file("out/mapping.txt") == read_file("bare/mapping.txt")
    expect read_file("out/mesh.txt")
      == saved_text("bare/mesh.txt").replace("end", "set path 1 4 5 1\nset tip 3\nset path 2\nend")
    expect run_command("restore out") == CommandResult { stdout: with_sets }
  })
}

const plate = "# plate\n{plate_points}support root xyz\nset root 1 10\n{plate_elements}"
  + "set tip 11 6 4\nset root 7 1\nload 6 0 0 -50\nset side 7 3 9 11\nsupport 4 y\nend\n"

test "a piece takes the narrowest start, and on a tie the one that's named first" with scenarios {
  with_tool(() => {
    write_file("plate", plate)
    expect run_command("apply plate out --start side --start tip --start root") == CommandResult {
      stdout: """
        points: 12
        elements: 6
        old bandwidth: 11
        new bandwidth: 4
        pieces swept from side: 0
        pieces swept from tip: 1
        pieces swept from root: 0

        """,
    }

    expect read_file("out/mapping.txt")
      == "# old new\n1 2\n2 8\n3 4\n4 12\n5 6\n6 11\n7 1\n8 9\n9 7\n10 3\n11 10\n12 5\nend\n"
    expect run_command("restore out") == CommandResult {
      stdout: "# plate\n{plate_points}{plate_elements}load 6 0 0 -50\nset root 1 10\n"
        + "set tip 11 6 4\nset root 7 1\nset side 7 3 9 11\nsupport root xyz\nsupport 4 y\nend\n",
    }

    // The two lines of `root` make one start.
    expect run_command("apply --start root plate other --start=tip").stdout
      .ends_with("new bandwidth: 4\npieces swept from root: 1\npieces swept from tip: 0\n")
  })
}

test "a kind, a name or a start may begin with any letter" with scenarios {
  with_tool(() => {
    write_file("plate.txt", lettered_plate)
    expect run_command("apply plate.txt out --start øvre") == CommandResult {
      stdout: "points: 12\nelements: 6\nold bandwidth: 11\nnew bandwidth: 4\n"
        + "pieces swept from øvre: 1\n",
    }

    expect run_command("restore out") == CommandResult { stdout: lettered_plate }
  })
}

test "one start can serve several pieces" with scenarios {
  points = """
    point 13 0 100 0
    point 14 10 110 0
    point 15 20 120 0
    point 16 20 100 0
    point 17 0 120 0
    point 18 30 110 0
    point 19 10 120 0
    point 20 30 100 0
    point 21 0 110 0
    point 22 20 110 0
    point 23 30 120 0
    point 24 10 100 0
    point 25 0 200 0
    point 26 20 200 0
    point 27 10 200 0
    point 28 99 99 99

    """
  rest = """
    element quad4 13 24 14 21
    element quad4 21 14 19 17
    element quad4 24 16 22 14
    element quad4 14 22 15 19
    element quad4 16 20 18 22
    element quad4 22 18 23 15
    element bar 25 27
    element bar 27 26
    set ends 28 25 17 21 13 10 1 7
    set Ends 12
    end

    """
  with_tool(() => {
    write_file("parts", plate_points + points + plate_elements + rest)
    expect run_command("apply parts out --start Ends --start ends") == CommandResult {
      stdout: """
        points: 28
        elements: 14
        old bandwidth: 11
        new bandwidth: 4
        pieces swept from Ends: 0
        pieces swept from ends: 2

        """,
    }
  })
}

test "no piece counts as swept if the numbering is kept" with scenarios {
  rows = """
    point 1 0 0 0
    point 2 0 10 0
    point 3 0 20 0
    point 4 10 0 0
    point 5 10 10 0
    point 6 10 20 0
    point 7 20 0 0
    point 8 20 10 0
    point 9 20 20 0
    point 10 30 0 0
    point 11 30 10 0
    point 12 30 20 0
    element quad4 1 4 5 2
    element quad4 2 5 6 3
    element quad4 4 7 8 5
    element quad4 5 8 9 6
    element quad4 7 10 11 8
    element quad4 8 11 12 9
    set tip 10 11 12
    set corners 1 12
    support corners z
    end

    """
  with_tool(() => {
    write_file("rows", rows)
    expect run_command("apply rows out --start tip") == CommandResult {
      stdout: """
        points: 12
        elements: 6
        old bandwidth: 4
        new bandwidth: 4
        No candidate had a smaller bandwidth, so the original numbering is kept.
        pieces swept from tip: 0

        """,
    }

    expect run_command("apply rows other --start flange")
      == refused(2, "rows: there's no set flange to start from")

    // The start narrows the plate, but a rigid element beside it is as wide as the plate was.
    rigid = List.filled_by(12, i => 13 + i)
    more = rigid.map(n => "point {n} 0 0 0\n").join("")
    element = "element rigid {rigid.map(n => "{n}").join(" ")}\n"
    write_file("tied", plate.replace("support root", "{more}{element}support root"))
    expect run_command("apply tied kept --start tip").stdout
      .ends_with("the original numbering is kept.\npieces swept from tip: 0\n")
  })
}

test "a start that's repeated or isn't a set is refused, and nothing is saved" with scenarios {
  with_tool(() => {
    write_file("plate", plate)
    write_file("bad", plate.replace("support 4", "support tap"))
    for (arguments, expected) in [
      ("plate out --start tip --start root --start tip", refused(2, "--start tip is given twice")),
      ("bad out --start tip --start tip", refused(2, "--start tip is given twice")),
      (
        "plate out --start tip --start Root",
        refused(2, "plate: there's no set Root to start from"),
      ),
      ("plate out --start quad4", refused(2, "plate: there's no set quad4 to start from")),
      ("chain out --start 1", refused(2, "chain: there's no set 1 to start from")),
      ("bad out --start flange", refused(1, "bad: line 26: there's no set tap")),
    ] {
      expect run_command("apply {arguments}") == expected
      expect read_file("out/mesh.txt") is none and read_file("out/mapping.txt") is none
    }
  })
}
