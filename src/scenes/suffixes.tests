// When a name is taken, and which files then get a suffix.
import server/scenarios { read_file, run_command }
import ../main {
  expect_files, expect_output, expect_refusal, with_files, with_names, with_roll, with_texts,
}

test "one name that's taken gives every member the same suffix" with scenarios {
  in_the_way =
    each("a.tif", "A.DNG", "a.xmp", "a_notes.txt", "a_8x10.jpg", "prints/a.png", "a.tif/x")
  with_names(
    ["in/a.tif", "in/a.tif.xmp", "in/prints/a_crop.jpg", "out/{in_the_way}", "out/a-2.txt"],
    () => {
      expect_output("move in/a.tif out", [
        "in/a.tif -> out/a-3.tif",
        "in/a.tif.xmp -> out/a-3.tif.xmp",
        "in/prints/a_crop.jpg -> out/prints/a-3_crop.jpg",
      ])
      expect read_file("out/{in_the_way}") == "\0out/{in_the_way}"
      expect run_command("list").stdout
        .contains("out/a-3.tif\n  out/a-3.tif.xmp\n  out/prints/a-3_crop.jpg\n")
    },
  )
}

test "a member with a name of its own can clash, and takes the suffix too" with scenarios {
  with_files([("a.tif", ""), ("a.pp3", "warm.icc"), ("warm.icc", ""), ("out/warm.icc", "")], () => {
    expect_output("move a.tif out", [
      "a.tif -> out/a-2.tif",
      "a.pp3 -> out/a-2.pp3",
      "warm.icc -> out/warm-2.icc",
      "updated references in out/a-2.pp3",
    ])
  })
}

test "a rename to another frame's name takes a suffix" with scenarios {
  with_roll(() => {
    expect run_command("rename in/a.tif b").exit_code == 0
    expect read_file("in/b-2.xmp") == `<x from="b-2.tif" preset="warm.pp3"/>`
    expect read_file("in/roll.txt") == "Gran is in b-2.tif and b.tif."
    expect read_file("in/prints/b-2.jpg") == "print"
  })
}

test "an earlier discard of the same name is kept" with scenarios {
  with_names(["a.tif", "a.xmp", ".discarded/a.tif"], () => {
    expect_output("discard a.tif", ["a.tif -> .discarded/a-2.tif", "a.xmp -> .discarded/a-2.xmp"])
  })
}

test "a move is refused if it would give two members one name" with scenarios {
  with_files(
    [("a.tif", ""), ("a.pp3", "x/k.icc y/k.icc"), ("x/k.icc", ""), ("y/k.icc", "")],
    () => {
      expect_refusal("move a.tif out", "/here/x/k.icc and /here/y/k.icc would have the same name")
    },
  )
}

test "a move is refused if a frame's settings use two profiles with one name" with scenarios {
  with_texts(
    [
      ("f1.tif", "scan"),
      ("f1.pp3", "In=film/warm.icc\nOut=paper/warm.icc\n"),
      ("film/warm.icc", "one"),
      ("paper/warm.icc", "two"),
    ],
    () => expect_refusal(
      "move f1.tif 1962",
      "/here/film/warm.icc and /here/paper/warm.icc would have the same name",
    ),
  )
}

test "a rename is refused if its suffix would give two members one name" with scenarios {
  with_files(
    [
      ("a.tif", ""),
      ("a.pp3", "a_x-2.icc b-2_x.icc"),
      ("a_x-2.icc", ""),
      ("b-2_x.icc", ""),
      ("b.tif", ""),
    ],
    () => expect_refusal(
      "-n rename a.tif b",
      "/here/a_x-2.icc and /here/b-2_x.icc would have the same name",
    ),
  )
}

test "each family of a roll has its own suffix, and none is pushed off its own name"
    with scenarios {
  with_texts(
    [
      ("a/f1.tif", "scan"),
      ("b/f1.tif", "scan"),
      ("b/f1.txt", "Gran\n"),
      ("b/f1-2.tif", "scan"),
      ("b/roll.txt", "../a/f1.tif f1.tif f1-2.tif\n"),
      ("1962/roll.txt", "An older roll\n"),
    ],
    () => {
      expect_output("move a/f1.tif b/f1.tif b/f1-2.tif 1962", [
        "a/f1.tif -> 1962/f1.tif",
        "b/f1.tif -> 1962/f1-3.tif",
        "b/f1.txt -> 1962/f1-3.txt",
        "b/f1-2.tif -> 1962/f1-2.tif",
        "b/roll.txt -> 1962/roll-2.txt",
        "updated references in 1962/roll-2.txt",
      ])
      expect read_file("1962/roll-2.txt") == "f1.tif f1-3.tif f1-2.tif\n"
    },
  )
}

test "scans that share a title in one folder get the same suffix, and their doubtful note stays"
    with scenarios {
  with_texts(
    [
      ("in/f1.dng", "scan"),
      ("in/f1.tif", "scan"),
      ("in/f1.dng.xmp", "<x/>\n"),
      ("in/f1.txt", "Gran\n"),
      ("in/f2.dng", "scan"),
      ("in/f2.tif", "scan"),
      ("1962/f1.tif", "scan"),
    ],
    () => expect_output("move in 1962", [
      "in/f1.dng -> 1962/f1-2.dng",
      "in/f1.dng.xmp -> 1962/f1-2.dng.xmp",
      "in/f1.tif -> 1962/f1-2.tif",
      "in/f2.dng -> 1962/f2.dng",
      "in/f2.tif -> 1962/f2.tif",
      "in/f1.txt stays (doubtful)",
    ]),
  )
}

test "scans with one title share a suffix if only one clashes, but a note on both needn't"
    with scenarios {
  with_texts(
    [
      ("in/f1.dng", ""),
      ("in/f1.tif", ""),
      ("in/f1.tif.pp3", "warm.icc"),
      ("in/f1_back.txt", "f1.tif f1.dng"),
      ("in/f2.tif", ""),
      ("in/warm.icc", ""),
      ("1962/warm.icc", ""),
    ],
    () => {
      expect_output("-n move in/f1.dng in/f2.tif in/f1.tif 1962", [
        "in/f1.dng -> 1962/f1-2.dng",
        "in/f2.tif -> 1962/f2.tif",
        "in/f1.tif -> 1962/f1-2.tif",
        "in/f1.tif.pp3 -> 1962/f1-2.tif.pp3",
        "in/warm.icc -> 1962/warm-2.icc",
        "in/f1_back.txt -> 1962/f1_back.txt",
        "updated references in 1962/f1-2.tif.pp3",
        "updated references in 1962/f1_back.txt",
      ])
      expect run_command("move in 1963").stdout.contains("in/f1_back.txt -> 1963/f1_back.txt\n")
    },
  )
}

test "two families' files only keep one title if they shared it in one folder" with scenarios {
  (folder, suffix) = each(("a", ""), ("b", "-2"))
  with_texts(
    [
      ("a/f1.tif", ""),
      ("a/f1.pp3", "warm.icc"),
      ("a/warm.icc", ""),
      ("{folder}/f2.tif", ""),
      ("{folder}/f2.pp3", "profiles/warm.dcp"),
      ("{folder}/profiles/warm.dcp", ""),
    ],
    () => expect run_command("move a {folder} out").stdout.contains("-> out/f2{suffix}.tif\n"),
  )
}

test "a frame doesn't arrive as a print of another" with scenarios {
  with_names(["a/gran.tif", "b/gran_6x6.tif"], () => {
    expect_output("-n move a b out", [
      "a/gran.tif -> out/gran.tif",
      "b/gran_6x6.tif -> out/gran_6x6-2.tif",
    ])
    expect_output("-n move b a out", [
      "b/gran_6x6.tif -> out/gran_6x6.tif",
      "a/gran.tif -> out/gran-2.tif",
    ])
  })
}

test "a shared file that's already there gives way to a frame with its title" with scenarios {
  with_texts(
    [
      ("in/f1.tif", ""),
      ("in/f2.tif", ""),
      ("in/roll.tif", ""),
      ("out/roll.txt", "../in/f1.tif ../in/f2.tif"),
    ],
    () => {
      expect run_command("move in out").exit_code == 0
      expect_files(["out/f1.tif", "out/f2.tif", "out/roll-2.txt", "out/roll.tif"])
    },
  )
}

test "a note that refers to a frame doesn't take that frame's name in its own folder"
    with scenarios {
  with_files(
    [
      ("f2.tif", "scan"),
      ("1962/june/f1.tif", "scan"),
      ("1962/june/f1.txt", "f1.tif is sharper than ../../f2.tif.\n"),
    ],
    () => {
      expect_output("move f2.tif 1962/june", [
        "f2.tif -> 1962/june/f2.tif",
        "1962/june/f1.txt stays (shared)",
        "updated references in 1962/june/f1.txt",
      ])
      expect read_file("1962/june/f1.txt") == "f1.tif is sharper than f2.tif.\n"
    },
  )
}

test "every suffix that a stale reference awaits is passed over" with scenarios {
  with_files(
    [("a.tif", ""), ("out/lost.txt", "Not a.tif, nor a-2.tif.\nSee b a-3.tif.")],
    () => expect_output("move a.tif out", ["a.tif -> out/a-4.tif"]),
  )
}

test "a name that another family's text awaits is taken, but not one that its own does"
    with scenarios {
  (note, name) = each(("f1.txt", "f2-2"), ("f2.txt", "f2"))
  with_texts([("in/f1.tif", ""), ("in/f2.tif", ""), ("in/{note}", "Was ../out/f2.tif")], () => {
    expect run_command("move in out").stdout.contains("in/f2.tif -> out/{name}.tif\n")
    expect read_file("out/{note}") == "Was ../out/f2.tif"
  })
}

test "a name that a stray note awaits is taken, and that note isn't changed" with scenarios {
  note = "The dog is in f1.tif.\n"
  with_texts([("f1.tif", "scan"), ("f1.txt", "Gran\n"), ("1962/lost.txt", note)], () => {
    expect_output("move f1.tif 1962", ["f1.tif -> 1962/f1-2.tif", "f1.txt -> 1962/f1-2.txt"])
    expect read_file("1962/lost.txt") == note
  })
}
