// These tests run the real main on a simulated machine.
import server/scenarios { CommandResult, run_command, write_file }

// A chain of four points with their numbers out of order, and a fifth that's on its own.
const chain = """
  # in mm
  point 1 0 0 0
  point 2 20 0 0
  point 3 99 9 0.5
  point 4 30 0 0
  point 5 10 0 0
  element bar 1 5
  element bar 5 2
  element bar 2 4
  load 3 1 2 3
  load 4 0 0 -9.81
  end

  """

fn with_tool(scene: fn()) {
  scenarios.run(main, autostart: false, files: [("chain", chain)], scene)
}

fn refused(exit_code: Int, message: Str) -> CommandResult {
  CommandResult { exit_code, stderr: "renumber: {message}\n" }
}

test "measure prints the bandwidth" with scenarios {
  with_tool(() => {
    expected = CommandResult { stdout: "points: 5\nelements: 3\nbandwidth: 4\n" }
    expect run_command("measure chain") == expected
    write_file("windows", "\u{feff}" + chain.replace("\n", "\r\n"))
    expect run_command("measure windows") == expected
  })
}

test "a mesh that's missing or invalid is refused" with scenarios {
  with_tool(() => {
    expect run_command("measure x") == refused(2, "x: no such file or folder")
    write_file("bad", chain.replace("bar 2 4", "bar 2 6"))
    expect run_command("measure bad") == refused(1, "bad: line 9: there's no point 6")
    expect run_command("measure").exit_code == 2
  })
}
