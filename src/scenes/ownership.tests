// Which files are scans, and whose companion each other file is.
import server/scenarios { read_file, run_command, write_file }
import ../main { disk_contents, expect_output, expect_refusal, with_files, with_names, with_texts }

// Expects `list` to print these lines, and to change no file.
fn expect_listed(lines: [Str]) {
  before = disk_contents()
  expect_output("list", lines)
  expect disk_contents() == before
}

test "companions are found by their names" with scenarios {
  with_names(
    [
      "f1.tif", "f1.jpg", "F1.tif.xmp", "f1_notes.png", "f1_8x10.tif", "prints/f1.tif", "f1-2.jpg",
      "f1-2.txt", "f10.tif", "gran_6x6.jpg", ".f1.xmp",
    ],
    () => {
      expect_output("list", [
        "f1-2.jpg", "  f1-2.txt", "f1.tif", "  F1.tif.xmp", "  f1.jpg", "  f1_8x10.tif",
        "  f1_notes.png", "  prints/f1.tif", "f10.tif", "gran_6x6.jpg",
      ])
      expect_output("check", [])
    },
  )
}

test "a name fits in any case, with a label, and in a companion folder" with scenarios {
  with_texts(
    [
      ("f12.tif", "scan"),
      ("F12.XMP", "<x/>\n"),
      ("f12_back.jpg", "back"),
      ("f12_thumb.png", "thumb"),
      ("masks/f12.png", "mask"),
    ],
    () => expect_listed([
      "f12.tif", "  F12.XMP", "  f12_back.jpg", "  f12_thumb.png", "  masks/f12.png",
    ]),
  )
}

test "strays and doubtful companions are listed" with scenarios {
  with_names(
    ["a.dng", "a.tif", "a.tif.pp3", "a.xmp", "a_beach.xmp", "b_print.jpg", "roll/a.xmp"],
    () => {
      expect_output("list", ["a.dng", "a.tif", "  a.tif.pp3"])
      expect_output("check", [
        "doubtful a.xmp: a.dng or a.tif",
        "stray a_beach.xmp",
        "stray b_print.jpg",
        "stray roll/a.xmp",
      ])
      expect_output("--archive roll check", ["stray a.xmp"])
    },
  )
}

test "a doubtful note stays, and then belongs to the scan that's left" with scenarios {
  with_texts([("f12.tif", "one"), ("f12.dng", "two"), ("f12.txt", "Gran\n")], () => {
    expect_output("move f12.tif 1962", ["f12.tif -> 1962/f12.tif", "f12.txt stays (doubtful)"])
    expect read_file("f12.txt") == "Gran\n"
    expect_listed(["1962/f12.tif", "f12.dng", "  f12.txt"])
  })
}

test "a HEIC is a companion beside a raw file, and otherwise a scan" with scenarios {
  with_texts(
    [("f1.nef", "one"), ("f1.heic", "small"), ("f2.heic", "two"), ("f2.txt", "At the lake\n")],
    () => expect_listed(["f1.nef", "  f1.heic", "f2.heic", "  f2.txt"]),
  )
}

test "a JPEG is the companion of a Hasselblad's raw file" with scenarios {
  with_texts(
    [("f3.3fr", "raw"), ("f3.jpg", "preview")],
    () => expect_refusal("discard f3.jpg", "f3.jpg isn't a scan"),
  )
}

test "a profile that a raw frame uses stays out of the bin" with scenarios {
  with_texts(
    [
      ("f1.tif", "scan"),
      ("f2.NRW", "raw"),
      ("f1.pp3", "P=warm.icc\n"),
      ("f2.pp3", "P=warm.icc\n"),
      ("warm.icc", "profile"),
    ],
    () => {
      expect_output("discard f1.tif", [
        "f1.tif -> .discarded/f1.tif",
        "f1.pp3 -> .discarded/f1.pp3",
        "warm.icc stays (shared)",
        "updated references in .discarded/f1.pp3",
      ])
      expect read_file(".discarded/f1.pp3") == "P=../warm.icc\n"
    },
  )
}

test "a folder's raw frames are filed with it" with scenarios {
  with_texts(
    [
      ("in/f1.x3f", "raw"),
      ("in/f2.srw", "raw"),
      ("in/f2.jpg", "preview"),
      ("in/f2.srw.xmp", "<x from=\"f2.srw\"/>\n"),
    ],
    () => expect_output("move in 1962", [
      "in/f1.x3f -> 1962/f1.x3f",
      "in/f2.srw -> 1962/f2.srw",
      "in/f2.jpg -> 1962/f2.jpg",
      "in/f2.srw.xmp -> 1962/f2.srw.xmp",
    ]),
  )
}

const readme: [u8] = embed "../../README.md"

// The endings in the item of README.md that begins with these words.
fn endings_listed(words: Str) -> List<Text> {
  text = readme.utf8_lossy()
  item = text.cut_text("- **{words}").1 else panic("README.md has no such item")
  listed = (item.cut(':').1 else "").cut('.').0
  listed.trim_prefix("**").split(',').map(ending => Text(ending.trim()))
}

test "each ending that README.md lists makes a scan, in any case" with scenarios {
  is_raw = each(true, false)
  listed = each(endings_listed(if is_raw { "TIFF and raw" } else { "Others" }))
  ending: Text = if each(false, true) { listed.upper_ascii() } else { listed }
  scan = "f1.{ending}"
  other = if is_raw { "f1.jpg" } else { "f1.tif" }
  with_texts([(scan, "f2.tif"), ("{scan}.pp3", ""), ("f2.tif", "")], () => {
    expect_output("list", [scan, "  {scan}.pp3", "f2.tif"])
    write_file(other, "")
    expect run_command("list").stdout.contains("  {if is_raw { other } else { scan }}\n")
  })
}

test "references tie files to frames, and may share them" with scenarios {
  with_files(
    [
      ("a.tif", ""),
      ("a.pp3", "Preset=presets/warm.pp3\nMask=masks/sky.png"),
      ("a_print.jpg", ""),
      ("b.tif", ""),
      ("b.pp3", "Preset=presets/warm.pp3"),
      ("evening.nlp", "source = b.tif"),
      ("masks/sky.png", ""),
      ("presets/warm.pp3", "Profile=film.icc"),
      ("presets/film.icc", "\0 a.tif"),
      ("roll.txt", "Gran is in a.tif and b.tif. I printed a_print.jpg."),
    ],
    () => expect_output("list", [
      "a.tif",
      "  a.pp3",
      "  a_print.jpg (shared)",
      "  masks/sky.png",
      "  presets/film.icc (shared)",
      "  presets/warm.pp3 (shared)",
      "  roll.txt (shared)",
      "b.tif",
      "  a_print.jpg (shared)",
      "  b.pp3",
      "  evening.nlp",
      "  presets/film.icc (shared)",
      "  presets/warm.pp3 (shared)",
      "  roll.txt (shared)",
    ]),
  )
}

test "a reference can settle a doubt, or pass one on" with scenarios {
  with_files(
    [
      ("a.tif", ""),
      ("a.dng", ""),
      ("a.xmp", `<x from="a.dng"/>`),
      ("b.tif", ""),
      ("b.dng", ""),
      ("b.xmp", `<x from="a.tif" curve="steep.acv"/>`),
      ("steep.acv", ""),
      ("one.ini", "two.ini"),
      ("two.ini", "one.ini"),
    ],
    () => {
      expect_output("list", ["a.dng", "  a.xmp", "a.tif", "b.dng", "b.tif"])
      expect_output("check", [
        "doubtful b.xmp: a.tif or b.dng or b.tif",
        "stray one.ini",
        "doubtful steep.acv: a.tif or b.dng or b.tif",
        "stray two.ini",
      ])
    },
  )
}

test "settings that name a flat-field picture follow their own frame" with scenarios {
  with_files(
    [
      ("f1.nef", "scan"),
      ("flat.nef", "scan"),
      ("f1.nef.pp3", "FlatFieldFile=flat.nef\n"),
      ("f1.xmp", "<x mask=\"masks/sky.png\"/>\n"),
      ("masks/sky.png", "mask"),
    ],
    () => expect_output("rename f1.nef Gran", [
      "f1.nef -> Gran.nef",
      "f1.nef.pp3 -> Gran.nef.pp3",
      "f1.xmp -> Gran.xmp",
    ]),
  )
}

test "settings that name two scans protect another frame's mask" with scenarios {
  with_files(
    [
      ("f1.nef", "scan"),
      ("f2.nef", "scan"),
      ("flat.nef", "scan"),
      ("f2_mask.png", "mask"),
      ("f1_01.nef.xmp", "<x from=\"f1.nef\" flat=\"flat.nef\" mask=\"f2_mask.png\"/>\n"),
    ],
    () => expect_output("discard f2.nef", [
      "f2.nef -> .discarded/f2.nef",
      "f2_mask.png stays (shared)",
    ]),
  )
}

test "a note that mentions another frame is doubtful only if its name fits two scans"
    with scenarios {
  with_files(
    [
      ("f1.tif", "scan"),
      ("f1.dng", "scan"),
      ("f2.tif", "scan"),
      ("f1.txt", "Like f2.tif.\n"),
      ("f2.txt", "Like f1.tif.\n"),
    ],
    () => expect_output("check", ["doubtful f1.txt: f1.dng or f1.tif or f2.tif"]),
  )
}

test "a note that mentions both scans of its title is shared by them" with scenarios {
  with_files([("a.tif", ""), ("a.dng", ""), ("a.txt", "a.tif was made from a.dng")], () => {
    expect_output("discard a.dng", [
      "a.dng -> .discarded/a.dng",
      "a.txt stays (shared)",
      "updated references in a.txt",
    ])
  })
}

// Ten scans, f0.tif to f9.tif.
fn ten_scans() -> List<(Text, Text)> { List.filled_by(10, n => ("f{n}.tif", "scan")) }

fn checksums(listed: [Text]) -> Text { listed.map(path => "0a1b  {path}\n").join("") }

test "a checksum list hides no stray and holds no mask back, and it's kept up" with scenarios {
  listed = ten_scans() + [
    ("f1.xmp", "<x mask=\"masks/sky.png\"/>\n"),
    ("masks/sky.png", "mask"),
    ("lost.xmp", "<x/>\n"),
  ]
  with_texts(listed + [("SHA256SUMS", checksums(listed.map(file => copy file.0)))], () => {
    expect_output("check", ["stray lost.xmp"])
    expect_output("move f1.tif 1962", [
      "f1.tif -> 1962/f1.tif",
      "f1.xmp -> 1962/f1.xmp",
      "masks/sky.png -> 1962/masks/sky.png",
      "SHA256SUMS stays (shared)",
      "updated references in SHA256SUMS",
    ])
    expect read_file("SHA256SUMS") == checksums([
      "f0.tif", "1962/f1.tif", "f2.tif", "f3.tif", "f4.tif", "f5.tif", "f6.tif", "f7.tif",
      "f8.tif", "f9.tif", "1962/f1.xmp", "1962/masks/sky.png", "lost.xmp",
    ])

    // It's still a catalog with some of its ten in the bin.
    expect run_command("discard f2.tif").exit_code == 0
    expect_output("check", ["stray lost.xmp"])
  })
}

test "a catalog doesn't make its frames claim a doubtful file that it names" with scenarios {
  listed = ten_scans() + [("a.tif", ""), ("a.dng", ""), ("a.xmp", "")]
  with_texts(
    listed + [("roll.txt", listed.map(file => copy file.0).join(" "))],
    () => expect_output("check", ["doubtful a.xmp: a.dng or a.tif"]),
  )
}

test "a note that fits two scans isn't a catalog, however many it names" with scenarios {
  listed = ten_scans() + [("f1.dng", "scan"), ("f2_mask.png", "mask")]
  with_texts(
    listed + [("f1.txt", checksums(listed.map(file => copy file.0)))],
    () => expect run_command("discard f2.tif").stdout.contains("f2_mask.png stays (shared)"),
  )
}
