// These tests run the real main on a simulated machine, with small grids.
import server/scenarios { CommandResult, main_host, read_file, run_command, write_file }
import ./fixtures { small_source }
import ./layout { Layout }

fn with_tool(scene: fn()) {
  scenarios.run(main, autostart: false, files: [("in.json", small_source)], scene)
}

const quick = "--elements 500 --rounds 15"

test "a design becomes files for cutting" with scenarios {
  with_tool(() => {
    result = run_command("in.json --out made/here {quick}")
    expect (result.exit_code, result.stderr) == (0, "")
    expect result.stdout.contains("Space     120 x 90 mm, as 26 x 19 elements\n")
    expect result.stdout.contains(" mm under 10 kg, 120 mm from the wall\n")
    expect read_file("made/here/cut.svg") is some(svg) and svg.count("<circle") == 2
    expect read_file("made/here/cut.dxf") is some(dxf) and dxf.count("CIRCLE") == 2
    expect read_file("made/here/preview.svg") is some(picture) and picture.contains("10 kg")
    expect result.stdout.starts_with("█".repeat(72) + "\n")
  })
}

fn small_source_with(field: Str) -> Text { small_source.replace(`"width"`, field + `, "width"`) }

// An obstacle runs right across it.
fn split_source() -> Text {
  wall = `{"shape": "box", "x": 0, "y": 45, "width": 120, "height": 10}`
  split = small_source_with(`"keep_clear": [` + wall + "]")
  split.replace(`"keep_percent": 40`, `"keep_percent": 100`)
}

test "a shape that would fall apart is written, with a warning" with scenarios {
  with_tool(() => {
    write_file("split.json", split_source())
    result = run_command("split.json -o out {quick}")
    expect result.exit_code == 0 and read_file("out/cut.svg") is not none
    expect result.stderr
      == "bracket: warning: the cut shape would fall into 2 pieces, the smallest at x = 0, y = 57\n"
    expect result.stdout.contains("Sag       unknown, since the shape is in pieces\n")
  })
}

test "a strut that's squeezed between obstacles gets a warning" with scenarios {
  with_tool(() => {
    left = `{"shape": "box", "x": 0, "y": 40, "width": 30, "height": 10}`
    right = `{"shape": "box", "x": 42, "y": 40, "width": 78, "height": 10}`
    write_file(
      "neck.json",
      small_source_with(
        `"min_strut": 10, "shelf_strip": 11, "hole_margin": 6, "keep_clear": [` + "{left}, {right}]"
      ),
    )
    result = run_command("neck.json -o out {quick}")
    expect result.exit_code == 0
    expect result.stderr.contains("bracket: warning: a strut at x = 3")
  })
}

test "a design that can't be used exits with 2, and writes nothing" with scenarios {
  with_tool(() => {
    expect run_command("gone.json -o out")
      == CommandResult { exit_code: 2, stderr: "bracket: \"gone.json\": no such file or folder\n" }

    write_file("tight.json", small_source.replace(`"keep_percent": 40`, `"keep_percent": 5`))
    expect run_command("tight.json -o out --elements 300") == CommandResult {
      exit_code: 2,
      stderr: "bracket: tight.json: keep_percent is below the 12.7% that has to be solid\n",
    }

    expect run_command("in.json -o out --rounds 0").exit_code == 2
    expect run_command("in.json -o out --elements 0").exit_code == 2
    expect read_file("out/cut.svg") is none
  })
}

test "the design file is never overwritten" with scenarios {
  with_tool(() => {
    write_file("cut.dxf", small_source)
    expect run_command("cut.dxf -o . {quick}") == CommandResult {
      exit_code: 2,
      stderr: "bracket: cut.dxf would overwrite the design file\n",
    }

    expect read_file("cut.dxf") == small_source
  })
}

test "a folder that can't be made exits with 3" with scenarios {
  with_tool(() => {
    result = run_command("in.json -o in.json/out {quick}")
    expect (result.exit_code, result.stdout) == (3, "")
  })
}

const names: List<Text> = ["cut.dxf", "cut.svg", "preview.svg"]

fn files_in_out() -> List<(Text, Text)> {
  all = main_host()
    .edit_disk(disk => disk.files.map((path, bytes) => (copy path, bytes.utf8_lossy())))
  all.filter(((path, _)) => path.starts_with("out/")).sorted()
}

test "if a folder is in the way of one file, none is made or changed" with scenarios {
  with_tool(() => {
    (blocked, has_old_files) = (names[each(0..3)], each(false, true))
    write_file("split.json", split_source())
    write_file("out/{blocked}/note.txt", "It's in the way.")
    for name in names {
      if has_old_files and name != blocked { write_file("out/{name}", "old") }
    }

    before = files_in_out()
    expect run_command("split.json -o out {quick}")
      == CommandResult { exit_code: 3, stderr: "bracket: \"out/{blocked}\": it's a folder\n" }
    expect files_in_out() == before
  })
}

// Changes one byte of a valid design, or cuts the design off there.
test "a damaged design is refused or laid out, with no panic" (position: u16, new_byte: u8?) {
  var source = copy small_source.bytes
  index = Int(position) % source.size
  if new_byte is some(byte) { source[index] = byte } else { source.truncate(index) }
  _ = Layout(design.parse(source), 300) catch Refusal(_) { return }
}
