// The command line, the files and the exit codes. No other module reaches the outside world.
import cli
import cores
import file_trees
import io
import system
import ./fault { Invalid }
import ./improve { Outcome, improve }
import ./lines { Format, Reading }
import ./mapping { Mapping }
import ./mapping_check
import ./mapping_file
import ./mesh { Mesh, is_bandwidth, is_renumbered, joins_same_points, names_same_points }
import ./mesh_file { Document }
import ./press
import ./results

// What's saved is the mesh that was read, renumbered by the mapping that's saved with it, and under
// that mapping's check.
claim before save_result(_, saved, mapping) {
  last read_mesh returned given
    and is_renumbered(given.mesh, mapping, saved.mesh)
    and joins_same_points(given.mesh, saved.mesh)
    and names_same_points(given.mesh, saved.mesh)
    and saved.comments == mapping_check.line_for(mapping) + given.comments
}

// The report has the exact bandwidths of those two, and they're the same mesh unless it's smaller.
claim before print_report(_, _, outcome) {
  last read_mesh returned given
    and last save_result(_, saved, applied) returned _
    and is_bandwidth(given.mesh.elements, given.mesh.numbering.numbers(), outcome.old_bandwidth)
    and is_bandwidth(saved.mesh.elements, saved.mesh.numbering.numbers(), outcome.new_bandwidth)
    and if outcome.new_bandwidth < outcome.old_bandwidth {
      saved.mesh.numbering.numbers() == range_list(1, saved.mesh.points.size + 1)
    } else {
      identical(saved.mesh, given.mesh)
        and applied.new_numbers() == given.mesh.numbering.numbers()
        and every count in outcome.pieces_swept { count == 0 }
    }
}

// What's restored is the very mesh that the mapping renumbered, and any check is that mapping's.
claim before print_mesh(restored) {
  last read_mapping returned mapping
    and last read_mesh returned saved
    and mapping_check.fits(saved.comments, mapping)
    and restored.comments == mapping_check.without(saved.comments)
    and names_same_points(saved.mesh, restored.mesh)
    and every original: Mesh {
      if is_renumbered(original, mapping, saved.mesh) { identical(restored.mesh, original) }
    }
}

// A table is printed with the old numbers and no other change, and only by the mesh's own mapping.
claim before print_results(printed) {
  last read_mapping returned mapping
    and last read_mesh returned saved
    and mapping.after.numbers() == saved.mesh.numbering.numbers()
    and mapping_check.fits(saved.comments, mapping)
    and last Mapping.reversed returned undo
    and undo.is_reverse_of(mapping)
    and last read_results returned given
    and results.is_accepted(given, undo)
    and printed == results.restored(given, undo)
}

// No write is large, since the runtime stops a program that loses 64 MB before it can report that.
claim before Stdout.write(bytes) { bytes.size <= max_write_size }

// No other code changes a file.
claim never uses files except [files.read, save_result]

// Renumbers a structural mesh, so that connected points have numbers that are close together.
type Command =
  | measure(mesh: cli.File)  // print a mesh's bandwidth
  // save the renumbered mesh and its mapping in a new folder
  | apply(mesh: cli.File, folder: cli.File, Apply)
  | restore(folder: cli.File, Restore)  // print such a folder's mesh with its original numbers

data Apply {
  starts: List<Text>,  // also sweep from this set, such as a flange
}

data Restore {
  results: cli.File?,  // print this table of results instead, with the original numbers
}

Command is cli.Cli
Apply is cli.Cli { starts as "--start NAME" }
Restore is cli.Cli { results as "--results FILE" }

// The claim on `Stdout.write` allows this much, and `print` keeps to it by cutting a text into
// pieces. They're two constants so that making the pieces too large breaks the claim, and doesn't
// loosen it.
const max_write_size = 1 << 20
const print_piece_size = 1 << 18

const mesh_name = "mesh.txt"
const mapping_name = "mapping.txt"

table Cause  | exit_code: u8 {
  bad_input  | 1
  bad_start  | 2
  unreadable | 2
  unwritable | 3
}

data Failure { cause: Cause, message: Text }

// Runs `work`, which reads the file, and says which file it was if that fails.
fn reading<T: Owned>(path: Path, work: fn() -> T fails io.Error | Invalid) -> T {
  work() catch failure {
    fail match failure {
      io.Error(e) => Failure { cause: :unreadable, message: e.unquoted() }
      Invalid(e) => Failure { cause: :bad_input, message: "{path}: {e}" }
    }
  }
}

// How a file stood before it was read. A file that changes meanwhile is refused, since what was
// read could mix two versions of it.
data Version { path: Path, stat: io.Stat? }

// An open file's stat differs once it has been written to. A path's also does once another file has
// taken its name.
fn Version.compare(self, now: io.Stat?) {
  if now != @stat { fail io.error(@path, :changed) }
}

fn version_of(path: Path) -> Version { Version { path, stat: reading(path, () => io.stat(path)) } }

fn check_unchanged(version: Version) {
  reading(version.path, () => version.compare(io.stat(version.path)))
}

fn read_lines<F: Format + Owned>(path: Path, take format: F) -> Reading<F> {
  file = io.open(path)
  stat = file.stat()
  if stat.kind is not :file { return read_stream(file.into_reader(), format) }
  version = Version { path, stat }
  so_far = read_regular(file, stat.size, format) catch failure {
    version.compare(file.stat())  // A change may be what caused the fault.
    fail failure
  }

  version.compare(file.stat())
  so_far
}

fn read_regular<F: Format + Owned>(file: io.File, size: Size, take format: F) -> Reading<F> {
  if size <= lines.chunk_size {
    // A mesh this small is done sooner than the other cores could be started.
    cores.at_most(1)
    return read_stream(file.reader(), format)
  }

  lines.read_file(
    format,
    size,
    lines.chunk_size,
    (from, to) => file.read_exact(from, to - from) else fail file.error(:changed),
  )
}

// A pipe can only be read in order.
fn read_stream<F: Format + Owned>(take input: io.Reader, take format: F) -> Reading<F> {
  var so_far = Reading.new(format), wanted = lines.chunk_size
  while input.fill(wanted) >= wanted {
    size = (input.buffered().find_last('\n') else -1) + 1
    so_far.add(input.buffered()[..size])
    input.skip(size)
    wanted = 2 * input.buffered().size + lines.chunk_size
  }

  so_far.add(input.buffered())
  so_far
}

fn read_mesh(path: Path) -> Document {
  reading(path, () => mesh_file.finish(read_lines(path, mesh_file.Reader.new())))
}

fn read_mapping(path: Path) -> Mapping {
  reading(path, () => mapping_file.finish(read_lines(path, mapping_file.Reader.new())))
}

// A table is held whole, since none of it may be printed until its last row has been accepted.
fn read_results(path: Path) -> List<u8> {
  reading(path, () => {
    file = io.open(path)
    stat = file.stat()
    text = file.read_all()
    if stat.kind is :file { Version { path, stat }.compare(file.stat()) }
    text
  })
}

// The folder appears whole or not at all, so a mesh is never found beside another run's mapping.
fn save_result(folder: Path, document: Document, mapping: Mapping) {
  options = system.TreeOptions { max_total_bytes: Size.largest(), mode: 0o666 }
  mesh_pages = document.page_count()
  mapping_pages = mapping_file.page_count(mapping)
  press.run(
    mesh_pages + mapping_pages,
    (index, edit output) => {
      if index < mesh_pages { return document.write_page(index, edit output) }
      mapping_file.write_page(mapping, index - mesh_pages, edit output)
    },
    () => file_trees.save_tree_with(folder, options, (edit tree) => {
      tree.add_file(mesh_name, fill: add => press.pass_on(mesh_pages, add))
      tree.add_file(mapping_name, fill: add => press.pass_on(mapping_pages, add))
    }),
  ) catch e {
    fail Failure { cause: :unwritable, message: "{folder}: {e}" }
  }
}

fn print(fill: fn(fn([u8]) fails io.Error) fails io.Error) {
  io.with_stdout(add => {
    fill(text => for piece in text.chunks(print_piece_size) { add(piece) })
  }) catch e {
    fail Failure { cause: :unwritable, message: "the output is incomplete: {e.unquoted()}" }
  }
}

fn measure(path: Path) {
  mesh = read_mesh(path).mesh
  print(add => {
    add(describe_size(mesh))
    add("bandwidth: {mesh.bandwidth()}\n")
  })
}

fn apply(path: Path, folder: Path, starts: [Text]) {
  claim if succeeds { save_result returned _ and print_report returned _ }

  var named = Set<Text>()
  if starts.first_where(name => not named.add(name)) is some(name) {
    fail Failure { cause: :bad_start, message: "--start {name} is given twice" }
  }

  var document = read_mesh(path)
  if starts.first_where(name => not document.mesh.sets.has(name)) is some(name) {
    fail Failure { cause: :bad_start, message: "{path}: there's no set {name} to start from" }
  }

  outcome = improve(edit document.mesh, starts)
  mapping_check.add(edit document.comments, outcome.mapping)
  save_result(folder, document, outcome.mapping)
  print_report(document.mesh, starts, outcome)
}

fn print_report(mesh: Mesh, starts: [Text], outcome: Outcome) {
  print(add => {
    add(describe_size(mesh))
    add("old bandwidth: {outcome.old_bandwidth}\nnew bandwidth: {outcome.new_bandwidth}\n")
    if outcome.new_bandwidth == outcome.old_bandwidth {
      add("No candidate had a smaller bandwidth, so the original numbering is kept.\n")
    }

    for at, name in starts {
      add("pieces swept from {name}: {outcome.pieces_swept[at]}\n")
    }
  })
}

fn restore(folder: Path, results_path: Path?) {
  claim if results_path is none { read_results never called } else { print_mesh never called }
  claim if succeeds {
    if results_path is none { print_mesh returned _ } else { print_results returned _ }
  }

  // A mapping that's still in place is refused just if its new numbers aren't the mesh's, or the
  // mesh has a check that it doesn't fit.
  claim not (read_mapping returned _ and read_mesh returned _) or check_unchanged called
  claim if last read_mapping returned mapping
      and last read_mesh returned saved
      and check_unchanged returned _ {
    (print_mesh called or read_results called)
      == (mapping.after.numbers() == saved.mesh.numbering.numbers()
        and mapping_check.fits(saved.comments, mapping))
  }

  var saved = read_folder(folder)
  saved.restore_mesh() catch misfit {
    fail Failure { cause: :bad_input, message: "{folder}: {misfit.message}" }
  }

  if results_path is some(path) { restore_table(saved, path) } else { print_mesh(saved.document) }
}

// What `apply` left in a folder. The mapping is kept only in reverse, and as the check that it
// gives.
data Saved { document: Document, undo: Mapping, own_check: List<u8>, mapping_version: Version }

fn read_folder(folder: Path) -> Saved {
  mesh_path: Path = "{folder}/{mesh_name}"
  mapping_path: Path = "{folder}/{mapping_name}"

  // Reading the mapping takes scratch space, so it goes first. A fault in the mesh is still the one
  // that's reported.
  (mapping_version, mapping) = (
    version_of(mapping_path),
    read_mapping(mapping_path),
  ) catch failure {
    _ = read_mesh(mesh_path)
    fail failure
  }

  own_check = mapping_check.line_for(mapping)
  undo = mapping.reversed()
  document = read_mesh(mesh_path)

  // If the folder was replaced meanwhile, this could be another run's mesh.
  check_unchanged(mapping_version)
  Saved { document, undo, own_check, mapping_version }
}

// The two ways in which a mapping can be found not to be the mesh's.
table Misfit   | message: Str {
  other_points | "the new numbers in {mapping_name} aren't the points of {mesh_name}"
  other_run    | "{mapping_name} is from another run than {mesh_name}, or was edited"
}

// Gives the mesh its old numbers, and takes the check out of its comments.
fn Saved.restore_mesh(edit self) {
  if not @document.mesh.undo(@undo) { fail Misfit.other_points }
  if mapping_check.remove(edit @document.comments) is some(found) and found != @own_check {
    fail Misfit.other_run
  }
}

fn restore_table(take saved: Saved, path: Path) {
  Saved { document, undo, mapping_version, .. } = take saved
  drop(document)  // The table needs the room.
  given = read_results(path)

  // The table may be kept in the folder, so it too could be another run's.
  check_unchanged(mapping_version)
  print_results(reading(path, () => results.restore(given, undo)))
}

// This is a function of its own so that claims can name it. Those about tables are claims on its
// calls, so a table that went straight to `print` would get past them.
fn print_results(text: [u8]) { print(add => add(text)) }

fn print_mesh(document: Document) {
  pages = document.page_count()
  press.run(
    pages,
    (index, edit output) => document.write_page(index, edit output),
    () => print(add => press.pass_on(pages, add)),
  )
}

fn describe_size(mesh: Mesh) -> Text {
  "points: {mesh.points.size}\nelements: {mesh.elements.count()}\n"
}

fn main() -> u8 {
  command = cli.read<Command>("renumber", reject_repeats: true) catch e { return cli.report(e) }
  {
    match command {
      :measure(mesh) => measure(mesh.path())
      :apply(mesh, folder, options) => apply(mesh.path(), folder.path(), options.starts)
      :restore(folder, options) => restore(folder.path(), options.results?.path())
    }
  } catch failure {
    return io.report(failure.cause.exit_code, "renumber: {system.unquoted_line(failure.message)}")
  }

  0
}
