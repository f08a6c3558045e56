// A folder is saved whole or not at all. test/full_disk.py has the tests of printing that fails.

import server/scenarios {
  check_all_or_nothing, check_concurrent, read_file, run_command, write_file,
}

test "apply overwrites nothing" with scenarios {
  with_tool(() => {
    write_file("out/mesh.txt", chain)
    expect run_command("apply out/mesh.txt out") == refused(3, "out: it already exists")
    expect run_command("apply chain chain") == refused(3, "chain: it already exists")
    expect read_file("out/mesh.txt") == chain and read_file("chain") == chain
    expect read_file("out/mapping.txt") is none
  })
}

test "whatever fails, both files are saved or neither is" with scenarios {
  with_tool(() => check_all_or_nothing("apply chain out"))
}

test "two runs into one folder don't mix their files" with scenarios {
  with_tool(() => {
    write_file("other", "point 7 0 0 0\nend\n")
    check_concurrent("apply chain out", "apply other out", busy: ["busy"])
  })
}
