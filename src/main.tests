// These tests run the real main on a simulated machine, whose current folder is /here.
import server/scenarios { CommandResult, run_command }

fn with_files(files: [(Str, [u8])], scene: fn()) {
  scenarios.run(main, autostart: false, files: files, scene)
}

// Each file holds its own first name, in a form that isn't a reference.
fn with_names(file_names: [Str], scene: fn()) {
  contents = file_names.map(name => "\0{name}")
  with_files(List.filled_by(file_names.size, i => (file_names[i], contents[i].bytes)), scene)
}

fn expect_output(arguments: Str, lines: [Str]) {
  expect run_command(arguments) == CommandResult { stdout: lines.map(line => "{line}\n").join("") }
}

test "companions are found by their names" with scenarios {
  with_names(
    [
      "f1.tif", "f1.jpg", "F1.tif.xmp", "f1_notes.png", "f1_8x10.tif", "prints/f1.tif", "f1-2.jpg",
      "f1-2.txt", "f10.tif", "gran_6x6.jpg", ".f1.xmp",
    ],
    () => {
      expect_output("list", [
        "f1-2.jpg", "  f1-2.txt", "f1.tif", "  F1.tif.xmp", "  f1.jpg", "  f1_8x10.tif",
        "  f1_notes.png", "  prints/f1.tif", "f10.tif", "gran_6x6.jpg",
      ])
      expect_output("check", [])
    },
  )
}

test "strays and doubtful companions are listed" with scenarios {
  with_names(
    ["a.dng", "a.tif", "a.tif.pp3", "a.xmp", "a_beach.xmp", "b_print.jpg", "roll/a.xmp"],
    () => {
      expect_output("list", ["a.dng", "a.tif", "  a.tif.pp3"])
      expect_output("check", [
        "doubtful a.xmp: a.dng or a.tif",
        "stray a_beach.xmp",
        "stray b_print.jpg",
        "stray roll/a.xmp",
      ])
      expect_output("--archive roll check", ["stray a.xmp"])
    },
  )
}

test "a wrong command line exits with 2, and a missing archive with 1" with scenarios {
  with_names([], () => {
    expect run_command("sort").exit_code == 2
    expect run_command("-a gone list")
      == CommandResult { exit_code: 1, stderr: "negatives: \"gone\": no such file or folder\n" }
  })
}
