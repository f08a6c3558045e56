// What `restore --results` does once the folder has been accepted.
part of main

fn restore_table(take saved: Saved, path: Path) {
  Saved { document, undo, mapping_version, .. } = take saved
  drop(document)  // The table needs the room.
  given = read_results(path)

  // The table may be kept in the folder, so it too could be another run's.
  check_unchanged(mapping_version)
  print_results(reading(path, () => results.restore(given, undo)))
}

// A table is held whole, since none of it may be printed until its last row has been accepted.
fn read_results(path: Path) -> List<u8> {
  reading(path, () => {
    file = io.open(path)
    stat = file.stat()
    text = file.read_all()
    if stat.kind is :file { Version { path, stat }.compare(file.stat()) }
    text
  })
}

// This is a function of its own so that claims can name it. Those about tables, in main.stet and on
// `restore`, go by its calls. A table that went straight to `print` wouldn't be covered by them.
fn print_results(text: [u8]) { print(add => add(text)) }
