// What `restore` prints, then the folders that it refuses, and then the check.

import server/scenarios { CommandResult, run_command, write_file }

test "restore prints the original, whatever order the mapping's lines are in" with scenarios {
  with_tool(() => {
    _ = run_command("apply chain out")
    expect run_command("restore out") == CommandResult { stdout: chain }
    write_file("out/mapping.txt", "5 3\n3 5\n1 4\n4 1\n2 2\nend\n")
    expect run_command("restore out") == CommandResult { stdout: chain }
  })
}

test "a loosely written mesh is restored in the program's own layout and spelling" with scenarios {
  loose = """
    point 40 1.50 +2 2e3
    point 10 0 -0 1e-400
    # between
    point 5 9 9 9
    point 30 0.250 0.10 -1.250000e+01
    point 20 007 0 0
    load 40 0 0 -9.810
    element bar 10 20
       # indented \u{20}
    element tri3 20 30 30
    element\tbar  30 40
    load 5 1 0 0
    end

    """
  tidy = """
    # between
    # indented
    point 5 9 9 9
    point 10 0 -0 0
    point 20 7 0 0
    point 30 0.25 0.1 -12.5
    point 40 1.5 2 2000
    element bar 10 20
    element tri3 20 30 30
    element bar 30 40
    load 5 1 0 0
    load 40 0 0 -9.81
    end

    """
  with_tool(() => {
    write_file("loose.txt", loose)
    expect run_command("apply loose.txt out")
      == CommandResult { stdout: "points: 5\nelements: 3\nold bandwidth: 10\nnew bandwidth: 1\n" }
    write_file("other.txt", "point 1 0 0 0\nend\n")
    expect run_command("apply other.txt out") == refused(3, "out: it already exists")
    expect run_command("restore out") == CommandResult { stdout: tidy }

    // Even a heading is a row, if it begins with a digit.
    expect restore_results("moved.txt", "1 alone\n2 root\n3 a\n4 b\n5 tip\n3 points left out\n")
      == CommandResult { stdout: "5 alone\n10 root\n20 a\n30 b\n40 tip\n20 points left out\n" }

    write_file("out/mapping.txt", "5 1\n10 2\n20 3\n30 4\n40 6\nend\n")
    expect run_command("restore out --results missing.txt")
      == refused(1, "out: the new numbers in mapping.txt aren't the points of mesh.txt")
  })
}

test "sets and supports that were added to mesh.txt are restored" with scenarios {
  with_tool(() => {
    write_file("old/mapping.txt", "# old new\n10 4\n20 1\n30 3\n40 2\nend\n")
    write_file(
      "old/mesh.txt",
      """
        point 1 30 0 0
        point 2 20 0 0
        point 3 10 0 0
        point 4 0 0 0
        support 4 xyz
        element bar 4 3
        set path 4 3 2 1 4
        element bar 3 2
        element bar 2 1
        support path z
        support 2 xz
        load 1 0 -5 0
        support 4 xyz
        end

        """,
    )
    expected = """
      point 10 0 0 0
      point 20 30 0 0
      point 30 10 0 0
      point 40 20 0 0
      element bar 10 30
      element bar 30 40
      element bar 40 20
      load 20 0 -5 0
      set path 10 30 40 20 10
      support 10 xyz
      support path z
      support 40 xz
      support 10 xyz
      end

      """
    expect run_command("restore old") == CommandResult { stdout: expected }
  })
}

test "restore refuses a mapping that can't be reversed, or doesn't fit the mesh" with scenarios {
  with_tool(() => {
    _ = run_command("apply chain out")
    misfit = "out: the new numbers in mapping.txt aren't the points of mesh.txt"
    for (last_lines, message) in [
      ("end", misfit),
      ("5 6\nend", misfit),
      ("5 3\n6 6\nend", misfit),
      ("5 4\nend", "out/mapping.txt: point 4 is listed twice"),
      ("1 3\nend", "out/mapping.txt: point 1 is listed twice"),
      ("5\nend", "out/mapping.txt: line 5: expected `OLD NEW`"),
      ("5 3 3\nend", "out/mapping.txt: line 5: expected `OLD NEW`"),
      ("5 3", "out/mapping.txt: there's no `end` line, so the file may have been cut short"),
    ] {
      write_file("out/mapping.txt", "1 4\n2 2\n3 5\n4 1\n{last_lines}\n")
      expect run_command("restore out") == refused(1, message)
    }

    // If both files are invalid, it's the mesh that's reported.
    write_file("out/mesh.txt", "mesh")
    expect run_command("restore out") == refused(
      1,
      "out/mesh.txt: line 1: expected `point`, `element`, `load`, `set`, `support` or `end`",
    )
    expect run_command("restore x") == refused(2, "x/mesh.txt: no such file or folder")
  })
}

test "a mesh that's cut short is reported ahead of a faulty mapping" with scenarios {
  with_tool(() => {
    write_file("cut/mesh.txt", "point 1 0 0 0\npoint 2 10 0 0\nelement bar 1 2\n")
    write_file("cut/mapping.txt", "10 2\n20\nend\n")
    expect run_command("restore cut")
      == refused(1, "cut/mesh.txt: there's no `end` line, so the file may have been cut short")
  })
}

test "restore refuses the mapping of another run with as many points" with scenarios {
  with_tool(() => {
    _ = run_command("apply chain out")
    write_file("other", chain.replace("bar 2 4", "bar 2 3"))
    _ = run_command("apply other next")
    write_file("out/mapping.txt", saved_text("next/mapping.txt"))
    expect run_command("restore out") == another_run("out")
  })
}

// A check that's no mapping's in these tests.
const stray_check = "# mapping check: 0123456789abcdef\n"

const strip = """
  # strip
  point 1 0 0 0
  point 2 30 0 0
  point 3 10 0 0
  point 4 20 0 0
  element bar 1 3
  element bar 3 4
  element bar 4 2
  load 2 0 -5 0
  end

  """

test "the check goes by a mapping's pairs, and not by its layout" with scenarios {
  with_tool(() => {
    write_file("strip", stray_check + strip)
    expect run_command("apply strip out")
      == CommandResult { stdout: "points: 4\nelements: 3\nold bandwidth: 2\nnew bandwidth: 1\n" }
    write_file("out/mapping.txt", "# old new\n1 4\n2 1\n3 2\n4 3\nend\n")
    expect run_command("restore out") == another_run("out")
    write_file(
      "out/mapping.txt",
      "# sorted by new number\r\n2 1\r\n4   2\r\n\r\n3 3\r\n1 4\r\nend\r\n",
    )
    expect run_command("restore out") == CommandResult { stdout: stray_check + strip }
  })
}

test "a mesh that's renumbered twice can be restored twice" with scenarios {
  with_tool(() => {
    _ = run_command("apply chain once")
    write_file("edited", saved_text("once/mesh.txt").replace("bar 2 1", "bar 4 1"))
    expect run_command("apply edited twice").stdout.ends_with("new bandwidth: 1\n")
    back = run_command("restore twice").stdout
    expect back == saved_text("edited")
    write_file("once/mesh.txt", back)
    expect run_command("restore once")
      == CommandResult { stdout: chain.replace("bar 2 4", "bar 1 4") }
  })
}

test "a mesh with no check is restored, and a check counts wherever it stands" with scenarios {
  points = "point 1 30 0 0\npoint 2 20 0 0\npoint 3 10 0 0\npoint 4 0 0 0\n"
  rest = "element bar 4 3\nelement bar 3 2\nelement bar 2 1\nload 1 0 -5 0\nload 4 7 0 0\nend\n"
  with_tool(() => {
    write_file("old/mapping.txt", "# old new\n1 4\n2 1\n3 3\n4 2\nend\n")
    write_file("old/mesh.txt", "# strip\n# mapping check: by hand\n{points}{rest}")
    expected = strip
      .replace("strip\n", "strip\n# mapping check: by hand\n")
      .replace("load", "load 1 7 0 0\nload")
    expect run_command("restore old") == CommandResult { stdout: expected }

    for text in [
      "# added later\n{stray_check}{points}{rest}".replace("\n", "\r\n"),
      "\u{feff}{stray_check}{points}{rest}",
      "{points}\t {stray_check.trim()} \n{rest}",
      "{points}{rest}{stray_check.trim()}",
    ] {
      write_file("old/mesh.txt", text)
      expect run_command("restore old") == another_run("old")
    }
  })
}
