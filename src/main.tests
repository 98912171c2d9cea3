// These tests run the real main on a simulated machine, whose current folder is /here.
import server/scenarios { CommandResult, run_command }

fn with_files(files: [(Str, [u8])], scene: fn()) {
  scenarios.run(main, autostart: false, files: files, scene)
}

// Each file holds its own first name, in a form that isn't a reference.
fn with_names(file_names: [Str], scene: fn()) {
  contents = file_names.map(name => "\0{name}")
  with_files(List.filled_by(file_names.size, i => (file_names[i], contents[i].bytes)), scene)
}

fn expect_output(arguments: Str, lines: [Str]) {
  expect run_command(arguments) == CommandResult { stdout: lines.map(line => "{line}\n").join("") }
}

test "companions are found by their names" with scenarios {
  with_names(
    [
      "f1.tif", "f1.jpg", "F1.tif.xmp", "f1_notes.png", "f1_8x10.tif", "prints/f1.tif", "f1-2.jpg",
      "f1-2.txt", "f10.tif", "gran_6x6.jpg", ".f1.xmp",
    ],
    () => {
      expect_output("list", [
        "f1-2.jpg", "  f1-2.txt", "f1.tif", "  F1.tif.xmp", "  f1.jpg", "  f1_8x10.tif",
        "  f1_notes.png", "  prints/f1.tif", "f10.tif", "gran_6x6.jpg",
      ])
      expect_output("check", [])
    },
  )
}

test "strays and doubtful companions are listed" with scenarios {
  with_names(
    ["a.dng", "a.tif", "a.tif.pp3", "a.xmp", "a_beach.xmp", "b_print.jpg", "roll/a.xmp"],
    () => {
      expect_output("list", ["a.dng", "a.tif", "  a.tif.pp3"])
      expect_output("check", [
        "doubtful a.xmp: a.dng or a.tif",
        "stray a_beach.xmp",
        "stray b_print.jpg",
        "stray roll/a.xmp",
      ])
      expect_output("--archive roll check", ["stray a.xmp"])
    },
  )
}

test "references tie files to frames, and may share them" with scenarios {
  with_files(
    [
      ("a.tif", ""),
      ("a.pp3", "Preset=presets/warm.pp3\nMask=masks/sky.png"),
      ("a_print.jpg", ""),
      ("b.tif", ""),
      ("b.pp3", "Preset=presets/warm.pp3"),
      ("evening.nlp", "source = b.tif"),
      ("masks/sky.png", ""),
      ("presets/warm.pp3", "Profile=film.icc"),
      ("presets/film.icc", "\0 a.tif"),
      ("roll.txt", "Gran is in a.tif and b.tif. I printed a_print.jpg."),
    ],
    () => expect_output("list", [
      "a.tif",
      "  a.pp3",
      "  a_print.jpg",
      "  masks/sky.png",
      "  presets/film.icc (shared)",
      "  presets/warm.pp3 (shared)",
      "  roll.txt (shared)",
      "b.tif",
      "  b.pp3",
      "  evening.nlp",
      "  presets/film.icc (shared)",
      "  presets/warm.pp3 (shared)",
      "  roll.txt (shared)",
    ]),
  )
}

test "a reference can settle a doubt, or raise one" with scenarios {
  with_files(
    [
      ("a.tif", ""),
      ("a.dng", ""),
      ("a.xmp", `<x from="a.dng"/>`),
      ("b.tif", ""),
      ("b.xmp", `<x from="a.tif" curve="steep.acv"/>`),
      ("steep.acv", ""),
      ("one.ini", "two.ini"),
      ("two.ini", "one.ini"),
    ],
    () => {
      expect_output("list", ["a.dng", "  a.xmp", "a.tif", "b.tif"])
      expect_output("check", [
        "doubtful b.xmp: a.tif or b.tif",
        "stray one.ini",
        "doubtful steep.acv: a.tif or b.tif",
        "stray two.ini",
      ])
    },
  )
}

test "a wrong command line exits with 2, and a missing archive with 1" with scenarios {
  with_names([], () => {
    expect run_command("sort").exit_code == 2
    expect run_command("-a gone list")
      == CommandResult { exit_code: 1, stderr: "negatives: \"gone\": no such file or folder\n" }
  })
}
