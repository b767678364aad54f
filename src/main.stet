// bracket DESIGN --out FOLDER
//
// Reads a design file, and writes the bracket's files. This is the only module that uses ports.
import cli
import io
import system
import ./bracket { Bracket }
import ./cut_files
import ./design { Refusal }
import ./preview
import ./solver { NoConvergence }
import ./stiffness { Count }

type Rounds = Int where it >= 1

// Designs a light, bone-like shelf bracket, and writes outlines for cutting it from flat sheet.
data Options {
  design: cli.File,          // a JSON file with the space, the screws, the loads and the budget
  out: cli.File,             // the folder to write to
  elements: Count = 10_000,  // about how many elements the grid has
  rounds: Rounds = 60,       // how many times the material is moved
}

Options is cli.Cli { design as "DESIGN", out as "-o --out FOLDER" }

data Failure { exit_code: u8, message: Text }

fn make_bracket(options: Options) -> Bracket {
  source = io.read(options.design.path()) catch e { fail Failure { exit_code: 2, message: "{e}" } }
  Bracket(design.parse(source), options.elements, options.rounds) catch e {
    fail match e {
      Refusal(refusal) => Failure {
        exit_code: 2,
        message: "{options.design.text()}: {refusal.reason}",
      }
      NoConvergence(_) => Failure {
        exit_code: 1,
        message: "couldn't work out how this design bends",
      }
    }
  }
}

fn save_all(options: Options, files: [(Str, Text)]) {
  folder = options.out.path()
  io.make_folders(folder)
  for (name, _) in files {
    if io.is_same_file(options.design.path(), "{folder}/{name}") {
      fail Failure { exit_code: 2, message: "{name} would overwrite the design file" }
    }
  }

  for (name, contents) in files { io.save("{folder}/{name}", contents) }
}

fn run(options: Options) -> u8 {
  bracket = make_bracket(options)
  files: List<(Str, Text)> = [
    ("cut.svg", cut_files.svg(bracket.design, bracket.shape)),
    ("cut.dxf", cut_files.dxf(bracket.design, bracket.shape)),
    ("preview.svg", preview.svg(bracket)),
  ]
  save_all(options, files) catch io.Error(e) { fail Failure { exit_code: 3, message: "{e}" } }

  var lines = preview.sketch(bracket.design, bracket.shape)
  lines.push("")
  lines.append(bracket.summary())
  lines.push("Wrote     {files.map(((name, _)) => name).join(", ")} in {options.out.text()}")

  // The files are there to be cut, so the warnings follow even if this can't be printed.
  exit_code = print_lines(lines)
  for warning in bracket.warnings() {
    io.print_error("bracket: warning: {warning.message(bracket.design)}")
  }

  exit_code
}

// Returns the exit code.
fn print_lines(lines: [Text]) -> u8 {
  io.write_stdout(lines.join("\n") + "\n") catch e {
    return if e.reason is :closed { 141 } else { io.report(3, "bracket: output was lost: {e}") }
  }

  0
}

fn main() -> u8 {
  options = cli.read<Options>("bracket") catch e { return cli.report(e) }
  run(options) catch failure {
    io.report(failure.exit_code, "bracket: {system.unquoted_line(failure.message)}")
  }
}
