// The command that gives a saved mesh its old numbers back.
part of main

fn restore(folder: Path, results_path: Path?) {
  claim if results_path is none { read_results never called } else { print_mesh never called }
  claim if succeeds {
    if results_path is none { print_mesh returned _ } else { print_results returned _ }
  }

  // A mapping that's still in place is refused just if its new numbers aren't the mesh's, or the
  // mesh has a check that it doesn't fit.
  claim not (read_mapping returned _ and read_mesh returned _) or check_unchanged called
  claim if last read_mapping returned mapping
      and last read_mesh returned saved
      and check_unchanged returned _ {
    (print_mesh called or read_results called)
      == (mapping.after.numbers() == saved.mesh.numbering.numbers()
        and mapping_check.fits(saved.comments, mapping))
  }

  var saved = read_folder(folder)
  saved.restore_mesh() catch misfit {
    fail Failure { cause: :bad_input, message: "{folder}: {misfit.message}" }
  }

  if results_path is some(path) { restore_table(saved, path) } else { print_mesh(saved.document) }
}

// What `apply` left in a folder. Of the mapping, only its reverse and its check are kept.
data Saved { document: Document, undo: Mapping, own_check: List<u8>, mapping_version: Version }

fn read_folder(folder: Path) -> Saved {
  mesh_path: Path = "{folder}/{mesh_name}"
  mapping_path: Path = "{folder}/{mapping_name}"

  // Reading the mapping takes scratch space, so it goes first. A fault in the mesh is still the one
  // that's reported.
  (version, mapping) = (version_of(mapping_path), read_mapping(mapping_path)) catch failure {
    _ = read_mesh(mesh_path)
    fail failure
  }

  own_check = mapping_check.line_for(mapping)
  undo = mapping.reversed()
  document = read_mesh(mesh_path)

  // If the folder was replaced meanwhile, this could be another run's mesh.
  check_unchanged(version)
  Saved { document, undo, own_check, mapping_version: version }
}

// The two ways in which a mapping can be found not to be the mesh's.
table Misfit   | message: Str {
  other_points | "the new numbers in {mapping_name} aren't the points of {mesh_name}"
  other_run    | "{mapping_name} is from another run than {mesh_name}, or was edited"
}

// Gives the mesh its old numbers, and takes the check out of its comments.
fn Saved.restore_mesh(edit self) {
  if not @document.mesh.undo(@undo) { fail Misfit.other_points }
  if mapping_check.remove(edit @document.comments) is some(found) and found != @own_check {
    fail Misfit.other_run
  }
}
