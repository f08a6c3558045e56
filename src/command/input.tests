// Meshes that are refused, and files that change while they're read.

import sim
import server/scenarios { CommandResult, read_file, run_command, write_file }

test "a mesh that's missing or invalid is refused" with scenarios {
  with_tool(() => {
    expect run_command("measure x") == refused(2, "x: no such file or folder")
    write_file("bad", chain.replace("bar 2 4", "bar 2 6"))
    expect run_command("measure bad") == refused(1, "bad: line 9: there's no point 6")
    expect run_command("measure").exit_code == 2
  })
}

test "every command refuses a carriage return that could hide a line" with scenarios {
  with_tool(() => {
    points = "point 1 0 0 0\npoint 2 2 0 0\npoint 3 1 0 0\n"
    write_file("tip", "{points}element bar 1 3\n# tip\relement bar 3 2\nend\n")
    expect run_command("apply tip out") == refused(1, "tip: line 5: {lone_return}")
    expect read_file("out/mesh.txt") is none and read_file("out/mapping.txt") is none

    write_file("late", "point 1 0 0 0\r\nend\r\n# after\rload 1 0 0 5\r\n")
    expect run_command("measure late") == refused(1, "late: line 3: {lone_return}")

    write_file("old/mesh.txt", "{points}end\n")
    write_file("old/mapping.txt", "# old new\r5 5\n1 3\n2 1\n3 2\nend\n")
    expect run_command("restore old") == refused(1, "old/mapping.txt: line 1: {lone_return}")
  })
}

test "every command refuses a kind or a name that could hide a point" with scenarios {
  with_tool(() => {
    points = "point 1 0 0 0\npoint 2 20 0 0\npoint 3 10 0 0\n"
    write_file("pasted.txt", "{points}element bar 1 3\nelement bar\u{a0}3 2\nend\n")
    pasted = "pasted.txt: line 5: there's a no-break space (U+00A0) in a kind or a set's name"
    expect run_command("apply pasted.txt out") == refused(1, pasted)
    expect read_file("out/mesh.txt") is none and read_file("out/mapping.txt") is none
    expect run_command("measure pasted.txt") == refused(1, pasted)

    bar = "point 1 0 0 0\npoint 2 10 0 0\nelement bar 1 2\n"
    write_file("old/mesh.txt", "{bar}set root,1 2\nelement bar\u{c}1 2\nend\n")
    write_file("old/mapping.txt", "10 2\n20 1\nend\n")
    write_file("moved.txt", "1 0.5\n")
    saved = "old/mesh.txt: line 4: there's a comma in a kind or a set's name"
    expect run_command("restore old") == refused(1, saved)
    expect run_command("restore old --results moved.txt") == refused(1, saved)
  })
}

test "a support that names no set is refused, after any other fault" with scenarios {
  bar = "point 1 0 0 0\npoint 2 10 0 0\nelement bar 1 2\n"
  with_tool(() => {
    write_file("typo", "{bar}support root xyz\nsupport Root z\nset root 1\nsupport tip x\nend\n")
    expect run_command("measure typo") == refused(1, "typo: line 5: there's no set Root")
    write_file("lost", "{bar}support tip x\nset root 1 3\nend\n")
    expect run_command("apply lost out") == refused(1, "lost: line 5: there's no point 3")
  })
}

test "a character with no width, or another script's comma, is part of a name" with scenarios {
  (kind, name) = ("bar\u{200b}1", "root\u{ff0c}1")
  with_tool(() => {
    write_file(
      "old/mesh.txt",
      "point 1 0 0 0\npoint 2 10 0 0\nelement {kind} 2\nset {name} 2\nsupport {name} x\nend\n",
    )
    write_file("old/mapping.txt", "10 2\n20 1\nend\n")
    expect run_command("restore old") == CommandResult {
      stdout: "point 10 10 0 0\npoint 20 0 0 0\nelement {kind} 10\nset {name} 10\n"
        + "support {name} x\nend\n",
    }
  })
}

// A mesh that may take several reads, with its version at its start and again at its end.
fn long_mesh(version: Int, kilobytes: Int = 600) -> Text {
  "point 1 {version} 0 0\n{"\n".pad_start(1000).repeat(kilobytes)}load 1 {version} 0 0\nend\n"
}

// A command's file operations are counted from 1. `apply` opens its mesh and gets its stat, and
// then reads a long one in chunks.
const second_read_of_mesh = 4

// `restore` gets mapping.txt's stat by its path, opens it, and gets its stat twice more.
const first_read_of_mapping = 5

// With `--results`, it takes 14 operations to read and check a small folder, and two more to open
// the table and get its stat.
const start_of_reading_table = 17

// Runs the command, with `change` done just before one of its file operations.
fn run_during(command: Str, operation: Int, change: concurrent fn()) -> CommandResult {
  sim.pause_at_file_operation(operation, 1m, () => run_command(command), _ => change()).0
}

test "apply refuses a mesh that's overwritten while it's being read" with scenarios {
  with_tool(() => {
    write_file("in", long_mesh(1))
    result = run_during("apply in out", second_read_of_mesh, () => write_file("in", long_mesh(2)))
    expect read_file("out/mesh.txt") is none
    expect result == refused(2, "in: it has changed since it was read")
  })
}

test "restore refuses a folder that another run's takes the place of meanwhile" with scenarios {
  with_tool(() => {
    _ = run_command("apply chain out")
    write_file("other", chain.replace("bar 2 4", "bar 2 3"))
    _ = run_command("apply other next")
    result = run_during("restore out", first_read_of_mapping, () => {
      for name in ["mesh.txt", "mapping.txt"] {
        write_file("out/{name}", saved_text("next/{name}"))
      }
    })

    expect result == refused(2, "out/mapping.txt: it has changed since it was read")
  })
}

test "restore refuses a table that the solver adds to while it's being read" with scenarios {
  with_gapped_strip(() => {
    write_file("moved", "1 0.5\n2")
    result = run_during("restore out --results moved", start_of_reading_table, () => {
      write_file("moved", "1 0.5\n2 1\n")
    })

    expect result == refused(2, "moved: it has changed since it was read")
  })
}

// Fills the folder `in`, by writing over its files or by putting new ones in their place.
fn write_version(version: Int, kilobytes: Int, is_in_place: Bool) {
  for (name, text) in [
    ("mesh.txt", long_mesh(version, kilobytes)),
    ("mapping.txt", "{version} 1\nend\n"),
    ("moved.txt", "1 {version}\n{"\n".pad_start(1000).repeat(kilobytes)}1 {version}\n"),
  ] {
    if is_in_place {
      write_file("in/{name}", text)
    } else {
      scenarios.main_host().run_function(() => {
        io.save("in/{name}", text) catch e { panic("{e}") }
      })
    }
  }
}

// All that a command tells the user, and saves in the folder that stands for OUT.
fn answer(command: Str, out: Str) -> (CommandResult, Text?) {
  (run_command(command.replace("OUT", out)), read_file("{out}/mesh.txt"))
}

test "whenever its input changes, a command answers for one version, or says so" with scenarios {
  set_time_limit(120s)
  command = each(
    "measure in/mesh.txt",
    "apply in/mesh.txt OUT",
    "restore in",
    "restore in --results in/moved.txt",
  )
  (old_size, new_size) = each((1, 1), (1, 2), (2, 1), (600, 600), (600, 700), (600, 300))
  is_in_place = each(true, false)
  with_tool(() => {
    write_version(2, new_size, true)
    later = answer(command, "later")
    write_version(1, old_size, true)
    earlier = answer(command, "earlier")
    expect earlier.0.exit_code == 0 and later.0.exit_code == 0

    // A file that's open can still be read to its end when another takes its name.
    var allowed = [earlier, later].list()
    changed = "it has changed since it was read"
    if is_in_place { allowed.push((refused(2, "in/mesh.txt: {changed}"), none)) }
    if command.starts_with("restore") {
      allowed.push((refused(2, "in/mapping.txt: {changed}"), none))
    }

    if is_in_place and command.contains("--results") {
      allowed.push((refused(2, "in/moved.txt: {changed}"), none))
    }

    var operation = 1
    loop {
      write_version(1, old_size, true)
      sim.sleep(1s)
      (given, change) = sim.pause_at_file_operation(
        operation,
        1m,
        () => answer(command, "out{operation}"),
        _ => write_version(2, new_size, is_in_place),
      )

      expect allowed.has(given)
      if change is none {
        expect given == earlier
        break
      }

      operation += 1
    }
  })
}
