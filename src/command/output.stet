// Saves a folder, and prints.
part of main

// The folder appears whole or not at all, so a mesh is never found beside another run's mapping.
fn save_result(folder: Path, document: Document, mapping: Mapping) {
  options = system.TreeOptions { max_total_bytes: Size.largest(), mode: 0o666 }
  mesh_pages = document.page_count()
  mapping_pages = mapping_file.page_count(mapping)
  press.run(
    mesh_pages + mapping_pages,
    (index, edit output) => {
      if index < mesh_pages { return document.write_page(index, edit output) }
      mapping_file.write_page(mapping, index - mesh_pages, edit output)
    },
    () => file_trees.save_tree_with(folder, options, (edit tree) => {
      tree.add_file(mesh_name, fill: add => press.pass_on(mesh_pages, add))
      tree.add_file(mapping_name, fill: add => press.pass_on(mapping_pages, add))
    }),
  ) catch e {
    fail Failure { cause: :unwritable, message: "{folder}: {e}" }
  }
}

// The claim on `Stdout.write` allows this much, and `print` keeps to it by cutting a text into
// pieces. They're two constants so that making the pieces too large breaks the claim, and doesn't
// loosen it.
const max_write_size = 1 << 20
const print_piece_size = 1 << 18

fn print(fill: fn(fn([u8]) fails io.Error) fails io.Error) {
  io.with_stdout(add => {
    fill(text => for piece in text.chunks(print_piece_size) { add(piece) })
  }) catch e {
    fail Failure { cause: :unwritable, message: "the output is incomplete: {e.unquoted()}" }
  }
}

fn print_mesh(document: Document) {
  pages = document.page_count()
  press.run(
    pages,
    (index, edit output) => document.write_page(index, edit output),
    () => print(add => press.pass_on(pages, add)),
  )
}
