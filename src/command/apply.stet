// The command that renumbers a mesh.
part of main

fn apply(path: Path, folder: Path, starts: [Text]) {
  claim if succeeds { save_result returned _ and print_report returned _ }

  var named = Set<Text>()
  if starts.first_where(name => not named.add(name)) is some(name) {
    fail Failure { cause: :bad_start, message: "--start {name} is given twice" }
  }

  var document = read_mesh(path)
  if starts.first_where(name => not document.mesh.sets.has(name)) is some(name) {
    fail Failure { cause: :bad_start, message: "{path}: there's no set {name} to start from" }
  }

  outcome = improve(edit document.mesh, starts)
  mapping_check.add(edit document.comments, outcome.mapping)
  save_result(folder, document, outcome.mapping)
  print_report(document.mesh, starts, outcome)
}

fn print_report(mesh: Mesh, starts: [Text], outcome: Outcome) {
  print(add => {
    add(describe_size(mesh))
    add("old bandwidth: {outcome.old_bandwidth}\nnew bandwidth: {outcome.new_bandwidth}\n")
    if outcome.new_bandwidth == outcome.old_bandwidth {
      add("No candidate had a smaller bandwidth, so the original numbering is kept.\n")
    }

    for at, name in starts {
      add("pieces swept from {name}: {outcome.pieces_swept[at]}\n")
    }
  })
}
