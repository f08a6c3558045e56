// The command line, the files and the exit codes. No other module reaches the outside world.
import cli
import io
import system
import ./lines { Invalid }
import ./mesh_file { Document }

// Renumbers a structural mesh, so that connected points have numbers that are close together.
type Command =
  | measure(mesh: cli.File)  // print a mesh's bandwidth

Command is cli.Cli

table Cause  | exit_code: u8 {
  bad_input  | 1
  unreadable | 2
  unwritable | 3
}

data Failure { cause: Cause, message: Text }

fn read_lines(path: Path, add_line: fn([u8]) fails Invalid) {
  io.reader(path).each_line(line => add_line(line)) catch io.Error(e) {
    fail Failure { cause: :unreadable, message: e.unquoted() }
  }
}

fn read_mesh(path: Path) -> Document {
  var reader = mesh_file.Reader.new()
  {
    read_lines(path, line => reader.add_line(line))
    reader.finish()
  } catch Invalid(e) {
    fail Failure { cause: :bad_input, message: "{path}: {e}" }
  }
}

fn print(fill: fn(fn([u8]) fails io.Error) fails io.Error) {
  io.with_stdout(fill) catch e {
    fail Failure { cause: :unwritable, message: "the output is incomplete: {e.unquoted()}" }
  }
}

fn measure(path: Path) {
  mesh = read_mesh(path).mesh
  print(add => {
    add("points: {mesh.points.size}\nelements: {mesh.elements.count()}\n")
    add("bandwidth: {mesh.bandwidth()}\n")
  })
}

fn main() -> u8 {
  command = cli.read<Command>("renumber") catch e { return cli.report(e) }
  {
    match command {
      :measure(mesh) => measure(mesh.path())
    }
  } catch failure {
    return io.report(failure.cause.exit_code, "renumber: {system.unquoted_line(failure.message)}")
  }

  0
}
