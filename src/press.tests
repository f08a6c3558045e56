data Written { text: List<u8> }

// Fails with what was written, after `wanted` pages.
fn write_some(count: Int, wanted: Int) {
  run(
    count,
    (index, edit output) => output.add("{index},"),
    () => {
      var text = List<u8>()
      pass_on(wanted, bytes => text.extend(bytes))
      fail Written { text }
    },
  )
}

test "pages arrive in order, however the cores take turns, and a failure stops them" {
  (count, wanted) = each((0, 0), (window, window), (40, 40), (40, 3))
  expected = List.filled_by(wanted, index => "{index},").join("")
  simulate(() => {
    write_some(count, wanted) catch written { expect written.text == expected.bytes }
  })
}
