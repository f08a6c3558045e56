// The command line, the files and the exit codes. No other module reaches the outside world. The
// claims here cover all of its parts.
part command/apply, command/input, command/output, command/restore, command/tables

import cli
import cores
import file_trees
import io
import system
import ./fault { Invalid }
import ./improve { Outcome, improve }
import ./lines { Format, Reading }
import ./mapping { Mapping }
import ./mapping_check
import ./mapping_file
import ./mesh { Mesh, is_bandwidth, is_renumbered, joins_same_points, names_same_points }
import ./mesh_file { Document }
import ./press
import ./results

// What's saved is the mesh that was read, renumbered by the mapping that's saved with it, and under
// that mapping's check.
claim before save_result(_, saved, mapping) {
  last read_mesh returned given
    and is_renumbered(given.mesh, mapping, saved.mesh)
    and joins_same_points(given.mesh, saved.mesh)
    and names_same_points(given.mesh, saved.mesh)
    and saved.comments == mapping_check.line_for(mapping) + given.comments
}

// The report has the exact bandwidths of those two, and they're the same mesh unless it's smaller.
claim before print_report(_, _, outcome) {
  last read_mesh returned given
    and last save_result(_, saved, applied) returned _
    and is_bandwidth(given.mesh.elements, given.mesh.numbering.numbers(), outcome.old_bandwidth)
    and is_bandwidth(saved.mesh.elements, saved.mesh.numbering.numbers(), outcome.new_bandwidth)
    and if outcome.new_bandwidth < outcome.old_bandwidth {
      saved.mesh.numbering.numbers() == range_list(1, saved.mesh.points.size + 1)
    } else {
      identical(saved.mesh, given.mesh)
        and applied.new_numbers() == given.mesh.numbering.numbers()
        and every count in outcome.pieces_swept { count == 0 }
    }
}

// What's restored is the very mesh that the mapping renumbered, and any check is that mapping's.
claim before print_mesh(restored) {
  last read_mapping returned mapping
    and last read_mesh returned saved
    and mapping_check.fits(saved.comments, mapping)
    and restored.comments == mapping_check.without(saved.comments)
    and names_same_points(saved.mesh, restored.mesh)
    and every original: Mesh {
      if is_renumbered(original, mapping, saved.mesh) { identical(restored.mesh, original) }
    }
}

// A table is printed with the old numbers and no other change, and only by the mesh's own mapping.
claim before print_results(printed) {
  last read_mapping returned mapping
    and last read_mesh returned saved
    and mapping.after.numbers() == saved.mesh.numbering.numbers()
    and mapping_check.fits(saved.comments, mapping)
    and last Mapping.reversed returned undo
    and undo.is_reverse_of(mapping)
    and last read_results returned given
    and results.is_accepted(given, undo)
    and printed == results.restored(given, undo)
}

// No write is large, since the runtime stops a program that loses 64 MB before it can report that.
claim before Stdout.write(bytes) { bytes.size <= max_write_size }

// No other code changes a file.
claim never uses files except [files.read, save_result]

// Renumbers a structural mesh, so that connected points have numbers that are close together.
type Command =
  | measure(mesh: cli.File)  // print a mesh's bandwidth
  // save the renumbered mesh and its mapping in a new folder
  | apply(mesh: cli.File, folder: cli.File, Apply)
  | restore(folder: cli.File, Restore)  // print such a folder's mesh with its original numbers

data Apply {
  starts: List<Text>,  // also sweep from this set, such as a flange
}

data Restore {
  results: cli.File?,  // print this table of results instead, with the original numbers
}

Command is cli.Cli
Apply is cli.Cli { starts as "--start NAME" }
Restore is cli.Cli { results as "--results FILE" }

const mesh_name = "mesh.txt"
const mapping_name = "mapping.txt"

table Cause  | exit_code: u8 {
  bad_input  | 1
  bad_start  | 2
  unreadable | 2
  unwritable | 3
}

data Failure { cause: Cause, message: Text }

fn measure(path: Path) {
  mesh = read_mesh(path).mesh
  print(add => {
    add(describe_size(mesh))
    add("bandwidth: {mesh.bandwidth()}\n")
  })
}

fn describe_size(mesh: Mesh) -> Text {
  "points: {mesh.points.size}\nelements: {mesh.elements.count()}\n"
}

fn main() -> u8 {
  command = cli.read<Command>("renumber", reject_repeats: true) catch e { return cli.report(e) }
  {
    match command {
      :measure(mesh) => measure(mesh.path())
      :apply(mesh, folder, options) => apply(mesh.path(), folder.path(), options.starts)
      :restore(folder, options) => restore(folder.path(), options.results?.path())
    }
  } catch failure {
    return io.report(failure.cause.exit_code, "renumber: {system.unquoted_line(failure.message)}")
  }

  0
}
