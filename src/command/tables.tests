// The tables that `restore --results` prints, and then those that it refuses.

import server/scenarios { CommandResult, read_file, run_command, write_file }

test "a table of results gets the old numbers, and nothing else in it changes" with scenarios {
  with_gapped_strip(() => {
    moved = " step 1, 4 points\n\n point  ux        uy\n     1  1.50E+00  -3\n"
      + "     2  1.00E+00  -2\n     3  5.00E-01  -1\n     4  0.00E+00  NaN\nend\n"
      + " step 2\n     1  3  -6 \n# 2 was left out\n"
    expect restore_results("moved.txt", moved) == CommandResult {
      stdout: " step 1, 4 points\n\n point  ux        uy\n     25  1.50E+00  -3\n"
        + "     4000  1.00E+00  -2\n     300  5.00E-01  -1\n     10  0.00E+00  NaN\nend\n"
        + " step 2\n     25  3  -6 \n# 2 was left out\n",
    }

    expect read_file("moved.txt") == moved

    csv = "\u{feff}4,0\r\npoint,u (µm)\r\n002,1,2\r\n\t1\t3\n-1,2\r\n3\r\n2"
    expect restore_results("moved.csv", csv) == CommandResult {
      stdout: "\u{feff}10,0\r\npoint,u (µm)\r\n4000,1,2\r\n\t25\t3\n-1,2\r\n300\r\n4000",
    }
  })
}

test "a table may be in the folder, and a numbering that was kept may have gaps" with scenarios {
  last = Int.max_value()
  with_tool(() => {
    write_file(
      "kept/mesh.txt",
      "# mapping check: 957d5632bd5ea247\npoint 7 0 0 0\npoint 8 1 0 0\npoint {last} 5 0 0\n"
        + "element bar 7 8\nend\n",
    )
    write_file("kept/mapping.txt", "# old new\n7 7\n8 8\n{last} {last}\nend\n")
    write_file("kept/moved.txt", "{last} 0\n08 1 2\n7\n")
    expect run_command("restore kept --results kept/moved.txt")
      == CommandResult { stdout: "{last} 0\n8 1 2\n7\n" }
  })
}

test "a table that's invalid or can't be read is refused, and none of it is printed"
    with scenarios {
  not_new = "the row's first word isn't one of the new numbers"
  no_rows = "there are no rows, which are lines that begin with a point's new number"
  with_gapped_strip(() => {
    for (name, text, message) in [
      ("twice.txt", "point ux\n1 1.5\n25 1.5\n0 0\n", "line 3: {not_new}"),
      ("floats.txt", "1 1.5\n2.0 1\n3 0.5\r4 0\n", "line 2: {not_new}"),
      ("hidden.txt", "1 1.5\r\n2 1\r\n\r\n3 0.5\r4 0\r\n9 0\r\n", "line 4: {lone_return}"),
      ("named.txt", "node 1 1.5\nnode 2 1\n", no_rows),
      ("empty.txt", "", no_rows),
    ] {
      expect restore_results(name, text) == refused(1, "{name}: {message}")
    }

    expect run_command("restore out --results x") == refused(2, "x: no such file or folder")
    expect run_command("restore out --results out") == refused(2, "out: it's a folder")
  })
}

test "a table is refused if a line that looks like a row would keep its new number" with scenarios {
  padded = "a quote, a plus sign, a form feed, a no-break space or a byte order mark comes before "
    + "the line's first number"
  with_tool(() => {
    write_file("plate.txt", lettered_plate)
    _ = run_command("apply plate.txt out --start øvre")
    expect restore_results("quoted.csv", "\"point\",\"u\"\n1,0.5\n \"2\",0.7\n+3,0.1\n99,0\n")
      == refused(1, "quoted.csv: line 3: {padded}")
    expect restore_results("joined.txt", "\u{feff}1 0.5\r\n\u{feff}  2 0.7\r\n3 0.1\r\n")
      == refused(1, "joined.txt: line 2: {padded}")

    above = "\"point\",\"u1\"\n+---+\n\u{c} step 2\n\u{c}\r\n"
    below = "\u{feff}point u2\n-1,2\n# 3 left out\n"
    expect restore_results("headed.txt", "\u{feff}12,0.5\n{above} 1 +2\n{below}10,\"4\"\n")
      == CommandResult { stdout: "\u{feff}7,0.5\n{above} 4 +2\n{below}10,\"4\"\n" }
  })
}

test "a second --results is refused, before anything is read" with scenarios {
  with_gapped_strip(() => {
    write_file("case1.txt", "1 0.5\n")
    write_file("case2.txt", "2 0.7\n")
    for arguments in [
      "out --results case1.txt --results case2.txt",
      "--results=case1.txt out --results case1.txt",
      "missing --results x --results y",
    ] {
      result = run_command("restore {arguments}")
      expect result.exit_code == 2 and result.stdout == ""
      expect result.stderr.contains("--results was given twice")
    }
  })
}

test "a folder that restore refuses is refused for a table too, whatever that is" with scenarios {
  (name, text) = each(
    ("mapping.txt", "10 1\n25 2\n300 3\n4000 4\nend\n"),
    ("mapping.txt", "25 1\nend\n"),
    ("mapping.txt", "25 1\n"),
    ("mesh.txt", "mesh"),
  )
  with_gapped_strip(() => {
    write_file("out/{name}", text)
    expected = run_command("restore out")
    expect expected.exit_code == 1 and run_command("restore out --results x") == expected
    expect restore_results("good", "1 0\n") == expected and restore_results("bad", "0") == expected
  })
}
