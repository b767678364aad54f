// These tests run the real main on a simulated machine, with small grids.
import file_details
import server/scenarios { CommandResult, main_host, read_file, run_command, write_file }
import ./fixtures { small_source }
import ./layout { Layout }

fn with_tool(scene: fn()) {
  scenarios.run(main, autostart: false, files: [("in.json", small_source)], scene)
}

const quick = "--elements 500 --rounds 15"

test "a design becomes files for cutting" with scenarios {
  with_tool(() => {
    result = run_command("in.json --out made/here {quick}")
    expect (result.exit_code, result.stderr) == (0, "")
    expect result.stdout.contains("Space     120 x 90 mm, as 26 x 19 elements\n")
    expect result.stdout.contains(" mm under 10 kg, 120 mm from the wall\n")
    expect read_file("made/here/cut.svg") is some(svg) and svg.count("<circle") == 2
    expect read_file("made/here/cut.dxf") is some(dxf) and dxf.count("CIRCLE") == 2
    expect read_file("made/here/preview.svg") is some(picture) and picture.contains("10 kg")
    expect result.stdout.starts_with("█".repeat(72) + "\n")
  })
}

fn small_source_with(field: Str) -> Text { small_source.replace(`"width"`, field + `, "width"`) }

// An obstacle runs right across it.
fn split_source() -> Text {
  wall = `{"shape": "box", "x": 0, "y": 45, "width": 120, "height": 10}`
  split = small_source_with(`"keep_clear": [` + wall + "]")
  split.replace(`"keep_percent": 40`, `"keep_percent": 100`)
}

test "a shape that would fall apart is written, with a warning" with scenarios {
  with_tool(() => {
    write_file("split.json", split_source())
    result = run_command("split.json -o out {quick}")
    expect result.exit_code == 0 and read_file("out/cut.svg") is not none
    expect result.stderr
      == "bracket: warning: the cut shape would fall into 2 pieces, the smallest at x = 0, y = 57\n"
    expect result.stdout.contains("Sag       unknown, since the shape is in pieces\n")
  })
}

test "a case that can't be used is named, and nothing is written" with scenarios {
  with_tool(() => {
    cases = `"load_cases": [{"name": "empty"}, {"name": "coats", "rod_kg": [20]}]`
    write_file("cases.json", small_source_with(cases))
    result = run_command("cases.json -o out {quick}")
    expect (result.exit_code, result.stdout) == (2, "")
    expect result.stderr.starts_with("bracket: cases.json: load_cases[1].rod_kg needs ")
    expect read_file("out/cut.svg") is none
  })
}

test "the lightest bracket is named before Wrote, and in the preview" with scenarios {
  set_time_limit(120s)
  with_tool(() => {
    write_file("limit.json", small_source_with(`"max_sag": 1`))
    result = run_command("limit.json -o out {quick}")
    line = "Lightest  keep_percent 25 meets max_sag"
    expect (result.exit_code, result.stderr) == (0, "")
    expect result.stdout.contains("wall\n{line}\nWrote ")
    expect read_file("out/preview.svg") is some(picture) and picture.contains(line)
  })
}

test "if no candidate serves, that's the last warning, and all else is as without max_sag"
    with scenarios {
  with_tool(() => {
    write_file("split.json", split_source())
    plain = run_command(split_command)
    cut = read_file("out/cut.svg")
    write_file("split.json", split_source().replace(`"material"`, `"max_sag": 1, "material"`))
    warning = "no bracket up to keep_percent is both sound and within max_sag"
    expect run_command(split_command)
      == CommandResult { ..plain, stderr: "{plain.stderr}bracket: warning: {warning}\n" }
    expect read_file("out/cut.svg") == cut
    expect read_file("out/preview.svg") is some(picture) and picture.contains(warning)
  })
}

test "a design that's refused at every candidate is refused as without max_sag" with scenarios {
  with_tool(() => {
    write_file(
      "tight.json",
      small_source.replace(`"keep_percent": 40`, `"keep_percent": 5, "max_sag": 1`),
    )
    expect run_command("tight.json -o out --elements 300") == CommandResult {
      exit_code: 2,
      stderr: "bracket: tight.json: keep_percent is below the 12.7% that has to be solid\n",
    }
  })
}

// Returns what's printed, the two cut files and the preview.
fn run_with(fields: Str) -> (CommandResult, List<Text>) {
  write_file("in.json", small_source_with(fields))
  result = run_command("in.json -o out {quick}")
  files = ["cut.svg", "cut.dxf", "preview.svg"].map(name => read_file("out/{name}") else "")
  (result, files)
}

test "a kerf moves the cuts and adds a last line, and all else describes the bracket"
    with scenarios {
  set_time_limit(120s)
  with_tool(() => {
    fields = each(`"min_strut": 3`, `"max_sag": 1, "load_cases": [{"name": "empty"}]`)
    (plain, [plain_svg, plain_dxf, plain_preview]) = run_with(fields) else panic("three files")
    (result, [svg, dxf, picture]) = run_with(fields + `, "kerf": 1`) else panic("three files")
    line = "Kerf      1 mm allowed for in the cut files"
    expect result
      == CommandResult { ..plain, stdout: plain.stdout.replace("Wrote", "{line}\nWrote") }
    expect svg != plain_svg and dxf != plain_dxf and picture.contains(line)

    // The preview's page is a caption taller.
    expect picture.lines()[3..].filter(part => not part.contains(line))
      == plain_preview.lines()[3..]
  })
}

test "a kerf that can't be used exits with 2, and writes nothing" with scenarios {
  with_tool(() => {
    slit = `{"shape": "box", "x": 17, "y": 6, "width": 0.1, "height": 1}`
    (result, files) = run_with(each(`"kerf": -0.1`, `"kerf": 2, "keep_clear": [` + slit + "]"))
    expect (result.exit_code, result.stdout) == (2, "") and result.stderr.contains("kerf")
    expect files.all(text => text.is_empty())
  })
}

test "a kerf of 0 is the same as none" with scenarios {
  with_tool(() => {
    expect run_with(each(`"kerf": 0`, `"kerf": -0.0`)) == run_with(`"min_strut": 3`)
  })
}

test "a strut that's squeezed between obstacles gets a warning" with scenarios {
  with_tool(() => {
    left = `{"shape": "box", "x": 0, "y": 40, "width": 30, "height": 10}`
    right = `{"shape": "box", "x": 42, "y": 40, "width": 78, "height": 10}`
    write_file(
      "neck.json",
      small_source_with(
        `"min_strut": 10, "shelf_strip": 11, "hole_margin": 6, "keep_clear": [` + "{left}, {right}]"
      ),
    )
    result = run_command("neck.json -o out {quick}")
    expect result.exit_code == 0
    expect result.stderr.contains("bracket: warning: a strut at x = 3")
  })
}

test "a design that can't be used exits with 2, and writes nothing" with scenarios {
  with_tool(() => {
    expect run_command("gone.json -o out")
      == CommandResult { exit_code: 2, stderr: "bracket: \"gone.json\": no such file or folder\n" }

    write_file("tight.json", small_source.replace(`"keep_percent": 40`, `"keep_percent": 5`))
    expect run_command("tight.json -o out --elements 300") == CommandResult {
      exit_code: 2,
      stderr: "bracket: tight.json: keep_percent is below the 12.7% that has to be solid\n",
    }

    expect run_command("in.json -o out --rounds 0").exit_code == 2
    expect run_command("in.json -o out --elements 0").exit_code == 2
    expect read_file("out/cut.svg") is none
  })
}

test "the design file is never overwritten" with scenarios {
  with_tool(() => {
    write_file("cut.dxf", small_source)
    expect run_command("cut.dxf -o . {quick}") == CommandResult {
      exit_code: 2,
      stderr: "bracket: cut.dxf would overwrite the design file\n",
    }

    expect read_file("cut.dxf") == small_source
  })
}

test "a folder that can't be made exits with 3" with scenarios {
  with_tool(() => {
    result = run_command("in.json -o in.json/out {quick}")
    expect (result.exit_code, result.stdout) == (3, "")
  })
}

const names: List<Text> = ["cut.dxf", "cut.svg", "preview.svg"]

fn files_in_out() -> List<(Text, Text)> {
  all = main_host()
    .edit_disk(disk => disk.files.map((path, bytes) => (copy path, bytes.utf8_lossy())))
  all.filter(((path, _)) => path.starts_with("out/")).sorted()
}

test "a design that has a cut file's name in the output folder is all that's left there"
    with scenarios {
  with_tool(() => {
    write_file("out/cut.dxf", small_source)
    before = files_in_out()
    expect run_command("out/cut.dxf --out out {quick}") == CommandResult {
      exit_code: 2,
      stderr: "bracket: cut.dxf would overwrite the design file\n",
    }

    expect before.size == 1 and files_in_out() == before
  })
}

test "if a folder is in the way of one file, none is made or changed" with scenarios {
  with_tool(() => {
    (blocked, has_old_files) = (names[each(0..3)], each(false, true))
    write_file("split.json", split_source())
    write_file("out/{blocked}/note.txt", "It's in the way.")
    for name in names {
      if has_old_files and name != blocked { write_file("out/{name}", "old") }
    }

    before = files_in_out()
    expect run_command("split.json -o out {quick}")
      == CommandResult { exit_code: 3, stderr: "bracket: \"out/{blocked}\": it's a folder\n" }
    expect files_in_out() == before
  })
}

const split_command = "split.json -o out --elements 150 --rounds 1"
const split_warning = "the cut shape would fall into 2 pieces"

// Returns the files that are in the output folder before the run.
fn set_up_split(has_old_files: Bool) -> List<(Text, Text)> {
  write_file("split.json", split_source())
  write_file("out/mine.txt", "It's the maker's own.")
  for name in names {
    if has_old_files { write_file("out/{name}", "old") }
  }

  files_in_out()
}

// A run makes fewer calls than this.
const most_disk_calls = 150

test "whichever call to the disk fails, all the files change or none does" with scenarios {
  set_time_limit(120s)
  with_tool(() => {
    before = set_up_split(each(false, true))
    passed = each(0..=most_disk_calls)
    main_host().edit_disk(disk => { disk.failing_calls = [passed] })
    result = run_command(split_command)
    if result.exit_code == 0 {
      expect files_in_out().size == 4 and result.stderr.contains(split_warning)
      expect names.all(name => read_file("out/{name}") is some(text) and text != "old")
    } else {
      is_unread = result.exit_code == 2 and result.stderr.contains("split.json")
      expect result.exit_code == 3 or is_unread
      expect files_in_out() == before and result.stdout == ""
    }

    if passed == most_disk_calls {
      expect main_host().edit_disk(disk => disk.failing_calls.size) == 1
    }
  })
}

test "if the disk goes on failing, each file that's left is named, with the warnings"
    with scenarios {
  set_time_limit(120s)
  with_tool(() => {
    before = set_up_split(each(false, true))
    failures: List<Int> = [each(0..30)] + List.filled(each(1, 3, 99), 0)
    main_host().edit_disk(disk => { disk.failing_changes = failures })
    result = run_command(split_command)
    for file in files_in_out() {
      if before.has(file) { continue }
      expect result.stderr.contains(split_warning)
      expect result.exit_code == 0 or result.stderr.contains("left {file.0} ")
    }
  })
}

// Such a run can't print them.
test "if a run is killed or loses power, a new cut file's warnings are in the preview"
    with scenarios {
  set_time_limit(120s)
  with_tool(() => {
    _ = set_up_split(has_old_files: true)
    simulate(() => { _ = run_command(split_command) })
    if read_file("out/cut.svg") != "old" or read_file("out/cut.dxf") != "old" {
      expect read_file("out/preview.svg") is some(picture) and picture.contains(split_warning)
    }

    // The next run clears away what that one left.
    expect run_command(split_command).exit_code == 0
    expect files_in_out().size == 4
  })
}

test "a disk that has no locks is still written to" with scenarios {
  with_tool(() => {
    main_host().edit_disk(disk => { disk.has_flock = false })
    expect run_command("in.json -o out {quick}").exit_code == 0
    expect files_in_out().size == 3
  })
}

test "a file that's read-only is kept, and so are the others" with scenarios {
  with_tool(() => {
    before = set_up_split(has_old_files: true)
    name = names[each(0..3)]
    main_host().run_function(() => file_details.chmod("out/{name}", 0o444) catch e { panic("{e}") })
    expect run_command(split_command).exit_code == 3
    expect files_in_out() == before
  })
}

test "two runs at once leave the files of one bracket" with scenarios {
  set_time_limit(120s)
  with_tool(() => {
    _ = set_up_split(has_old_files: true)
    scenarios.check_concurrent(split_command, "in.json -o out --elements 150 --rounds 1")
  })
}

// Changes one byte of a valid design, or cuts the design off there.
test "a damaged design is refused or laid out, with no panic" (position: u16, new_byte: u8?) {
  var source = copy small_source.bytes
  index = Int(position) % source.size
  if new_byte is some(byte) { source[index] = byte } else { source.truncate(index) }
  _ = Layout(design.parse(source), 300) catch Refusal(_) { return }
}
