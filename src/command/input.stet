// Reads meshes and mappings, and notices a file that changes meanwhile.
part of main

// Runs `work`, which reads the file, and says which file it was if that fails.
fn reading<T: Owned>(path: Path, work: fn() -> T fails io.Error | Invalid) -> T {
  work() catch failure {
    fail match failure {
      io.Error(e) => Failure { cause: :unreadable, message: e.unquoted() }
      Invalid(e) => Failure { cause: :bad_input, message: "{path}: {e}" }
    }
  }
}

// How a file stood before it was read. A file that changes meanwhile is refused, since what was
// read could mix two versions of it.
data Version { path: Path, stat: io.Stat? }

// An open file's stat differs once it has been written to. A path's also does once another file has
// taken its name.
fn Version.compare(self, now: io.Stat?) {
  if now != @stat { fail io.error(@path, :changed) }
}

fn version_of(path: Path) -> Version { Version { path, stat: reading(path, () => io.stat(path)) } }

fn check_unchanged(version: Version) {
  reading(version.path, () => version.compare(io.stat(version.path)))
}

fn read_lines<F: Format + Owned>(path: Path, take format: F) -> Reading<F> {
  file = io.open(path)
  stat = file.stat()
  if stat.kind is not :file { return read_stream(file.into_reader(), format) }
  version = Version { path, stat }
  so_far = read_regular(file, stat.size, format) catch failure {
    version.compare(file.stat())  // A change may be what caused the fault.
    fail failure
  }

  version.compare(file.stat())
  so_far
}

fn read_regular<F: Format + Owned>(file: io.File, size: Size, take format: F) -> Reading<F> {
  if size <= lines.chunk_size {
    // A mesh this small is done sooner than the other cores could be started.
    cores.at_most(1)
    return read_stream(file.reader(), format)
  }

  lines.read_file(
    format,
    size,
    lines.chunk_size,
    (from, to) => file.read_exact(from, to - from) else fail file.error(:changed),
  )
}

// A pipe can only be read in order.
fn read_stream<F: Format + Owned>(take input: io.Reader, take format: F) -> Reading<F> {
  var so_far = Reading.new(format), wanted = lines.chunk_size
  while input.fill(wanted) >= wanted {
    size = (input.buffered().find_last('\n') else -1) + 1
    so_far.add(input.buffered()[..size])
    input.skip(size)
    wanted = 2 * input.buffered().size + lines.chunk_size
  }

  so_far.add(input.buffered())
  so_far
}

fn read_mesh(path: Path) -> Document {
  reading(path, () => mesh_file.finish(read_lines(path, mesh_file.Reader.new())))
}

fn read_mapping(path: Path) -> Mapping {
  reading(path, () => mapping_file.finish(read_lines(path, mapping_file.Reader.new())))
}
