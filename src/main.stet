// bracket DESIGN --out FOLDER
//
// Reads a design file, and writes the bracket's files. This is the only module that uses ports.
import cli
import file_changes { SaveOptions }
import file_trees
import io
import system
import ./bracket { Bracket }
import ./cut_files
import ./design { Refusal }
import ./lightest { choose_bracket }
import ./preview/page as preview
import ./sketch { sketch }
import ./solver { NoConvergence }
import ./stiffness { Count }

type Rounds = Int where it >= 1

// Designs a light, bone-like shelf bracket, and writes outlines for cutting it from flat sheet.
data Options {
  design: cli.File,          // a JSON file with the space, the screws, the loads and the budget
  out: cli.File,             // the folder to write to
  elements: Count = 10_000,  // about how many elements the grid has
  rounds: Rounds = 60,       // how many times the material is moved
}

Options is cli.Cli { design as "DESIGN", out as "-o --out FOLDER" }

data Failure { exit_code: u8, message: Text }

fn make_bracket(options: Options) -> Bracket {
  source = io.read(options.design.path()) catch e { fail Failure { exit_code: 2, message: "{e}" } }
  choose_bracket(design.parse(source), options.elements, options.rounds) catch e {
    fail match e {
      Refusal(refusal) => Failure {
        exit_code: 2,
        message: "{options.design.text()}: {refusal.reason}",
      }
      NoConvergence(_) => Failure {
        exit_code: 1,
        message: "couldn't work out how this design bends",
      }
    }
  }
}

// A file's name in the output folder, and its contents.
type Output = (Str, Text)

// `left` has the paths of any new files that couldn't be taken back.
data NotSaved { cause: io.Error, left: List<Text> = [] }

// Saves all the files or none. The last is the first to take its place, and the last to leave it.
fn save_all(options: Options, files: [Output]) {
  path = options.out.path()
  io.make_folders(path)
  for (name, _) in files {
    if io.is_same_file(options.design.path(), "{path}/{name}") {
      fail Failure { exit_code: 2, message: "{name} would overwrite the design file" }
    }
  }

  // Runs take turns, where the disk has locks, so that their files aren't mixed.
  folder = io.Folder.open_to_edit(path)
  _lock: io.Lock? = some(folder.lock()) catch io.Error { reason: :unsupported, .. } { none }

  earlier = files.map(((name, _)) => Earlier(folder, name))
  write_then_replace(folder, files) catch cause {
    left = take_back(folder, earlier) + clear_temporary_files(path)
    fail NotSaved { cause, left: left.map(name => folder.name_of(name)) }
  }
}

// Each file is written under a temporary name, and none is renamed until all are on the disk.
fn write_then_replace(folder: io.Folder, files: [Output]) fails io.Error {
  (name, contents) = files.first() else return
  file_changes.with_uncommitted_file_in(folder, name, SaveOptions { mode: 0o666 }, pending => {
    {
      pending.file.write_at(0, contents)
      pending.file.sync()
    } catch reason {
      fail folder.error(name, reason)
    }

    write_then_replace(folder, files[1..])
    pending.commit()
  })
}

// What had one of the names before this run. There are no contents if it couldn't be read.
data Earlier { name: Text, stat: io.Stat?, contents: List<u8>? }

fn Earlier.new(folder: io.Folder, name: Str) -> Earlier {
  stat = folder.stat(name)
  if stat?.kind != :file { return Earlier { name, stat, contents: none } }
  contents: List<u8>? = some(folder.read(name)) catch io.Error { reason: :denied, .. } { none }
  Earlier { name, stat, contents }
}

fn Earlier.may_be_replaced(self, folder: io.Folder) -> Bool {
  (folder.stat(@name) catch _ { return true }) != @stat
}

// Returns false if it can't.
fn Earlier.restore(self, folder: io.Folder) -> Bool {
  {
    if @stat is none {
      folder.remove(@name)
    } else {
      folder.save(@name, @contents else return false)
    }
  } catch _ {
    return false
  }

  true
}

// Stops at the first file that it can't take back, and returns the names of those that are left.
fn take_back(folder: io.Folder, earlier: [Earlier]) -> List<Text> {
  var left = List<Text>()
  for file in earlier {
    if not file.may_be_replaced(folder) { continue }
    if not (left.is_empty() and file.restore(folder)) { left.push(file.name) }
  }

  left
}

// Returns the names of those that a failing disk wouldn't remove, if it can list them.
fn clear_temporary_files(folder: Path) -> List<Text> {
  _ = file_changes.remove_temps(folder) catch _ { 0 }
  names = io.list_names(folder) catch _ { return [] }
  names.filter(name => file_trees.is_unfinished(name))
}

fn run(options: Options) -> u8 {
  claim after save_all(_, _) returned _ { print_warnings called }

  bracket = make_bracket(options)

  // The preview has the warnings. It comes last, so that not even a kill leaves a cut without them.
  files: List<Output> = [
    ("cut.svg", cut_files.svg(bracket.design, bracket.cuts)),
    ("cut.dxf", cut_files.dxf(bracket.design, bracket.cuts)),
    ("preview.svg", preview.svg(bracket)),
  ]
  save_all(options, files) catch e {
    return match e {
      Failure(failure) => fail failure
      io.Error(cause) => report_unsaved(bracket, NotSaved { cause })
      NotSaved(unsaved) => report_unsaved(bracket, unsaved)
    }
  }

  var lines = sketch(bracket.design, bracket.shape)
  lines.push("")
  lines.append(bracket.summary())
  lines.push("Wrote     {files.map(((name, _)) => name).join(", ")} in {options.out.text()}")

  // The files are there to be cut, so the warnings follow even if this can't be printed.
  exit_code = print_lines(lines)
  print_warnings(bracket)
  exit_code
}

// Returns the exit code.
fn report_unsaved(bracket: Bracket, unsaved: NotSaved) -> u8 {
  io.print_error("bracket: {unsaved.cause}")
  for path in unsaved.left {
    io.print_error("bracket: this run may have left {path} behind")
  }

  if not unsaved.left.is_empty() { print_warnings(bracket) }
  3
}

fn print_warnings(bracket: Bracket) {
  for warning in bracket.warnings() {
    io.print_error("bracket: warning: {warning.message(bracket.design)}")
  }
}

// Returns the exit code.
fn print_lines(lines: [Text]) -> u8 {
  io.write_stdout(lines.join("\n") + "\n") catch e {
    return if e.reason is :closed { 141 } else { io.report(3, "bracket: output was lost: {e}") }
  }

  0
}

fn main() -> u8 {
  options = cli.read<Options>("bracket") catch e { return cli.report(e) }
  run(options) catch failure {
    io.report(failure.exit_code, "bracket: {system.unquoted_line(failure.message)}")
  }
}
