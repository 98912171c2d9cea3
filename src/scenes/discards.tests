// What goes to the bin, what's spared, and what comes back.
import server/scenarios { read_file, run_command }
import ../main {
  disk_contents, expect_files, expect_output, expect_refusal, roll, with_files, with_names,
  with_roll, with_texts,
}

test "a shared companion is discarded only with its last frame" with scenarios {
  with_roll(() => {
    expect run_command("discard in/a.tif").exit_code == 0
    expect_output("list", ["in/b.tif", "  in/b.xmp", "  in/roll.txt", "  in/warm.pp3"])
    expect read_file("in/roll.txt") == "Gran is in ../.discarded/in/a.tif and b.tif."

    expect run_command("discard in/b.tif").exit_code == 0
    expect disk_contents() == roll.map(((path, text)) => (".discarded/{path}", copy text.bytes))
    expect_output("list", [])
    expect_output("check", [])
  })
}

test "a discarded frame can be moved back" with scenarios {
  with_roll(() => {
    before = disk_contents()
    expect run_command("discard in/a.tif").exit_code == 0
    expect_refusal("discard .discarded/in/a.tif", ".discarded/in/a.tif is already discarded")
    expect_refusal("move in/b.tif .discarded", ".discarded isn't a folder for scans")
    expect run_command("move .discarded/in/a.tif in").exit_code == 0
    expect disk_contents() == before
  })
}

test "a discard spares what another frame uses or might own, even if it's named after this one"
    with scenarios {
  with_files(
    [
      ("a.tif", ""),
      ("a.pp3", "b.tif"),
      ("a_mask.png", ""),
      ("b.tif", ""),
      ("b.pp3", "a_mask.png"),
      ("c.dng", ""),
      ("c.tif", ""),
      ("c.txt", "a.tif"),
    ],
    () => {
      expect_output("discard a.tif", [
        "a.tif -> .discarded/a.tif",
        "a.pp3 stays (shared)",
        "a_mask.png stays (shared)",
        "c.txt stays (doubtful)",
        "updated references in c.txt",
      ])
    },
  )
}

test "a discard spares a preset that another frame names, however that sets it off" with scenarios {
  (file_name, text) = each(
    ("b.json", `{"uses": "Profiles:\nicc/warm.icc"}`),
    ("b.on1", `{"uses": "icc\/warm.icc"}`),
    ("b.txt", "Voir «\u{a0}icc/warm.icc\u{a0}»"),
    ("b.txt", "Siehe »icc/warm.icc«"),
    ("b.plist", "<string>file://localhost/here/icc/warm.icc</string>"),
  )
  with_files(
    [
      ("a.tif", ""),
      ("a.pp3", "icc/warm.icc"),
      ("icc/warm.icc", ""),
      ("b.tif", ""),
      (file_name, text),
    ],
    () => expect run_command("discard a.tif").stdout.contains("icc/warm.icc stays (shared)"),
  )
}

const three_frames: List<(Text, Text)> = [
  ("f1.tif", "scan"),
  ("f2.tif", "scan"),
  ("f3.tif", "scan"),
  ("f1.pp3", "Profile=warm.icc\nMask=f2_mask.png\n"),
  ("f2.pp3", "Profile=warm.icc\nCurve=soft.icc\n"),
  ("f3.pp3", "Curve=soft.icc\n"),
  ("f2_mask.png", "mask"),
  ("warm.icc", "profile"),
  ("soft.icc", "curve"),
]

test "what only the discarded frames share goes too, and comes back with them" with scenarios {
  with_texts(three_frames, () => {
    before = disk_contents()
    expect_output("discard f2.tif f1.tif", [
      "f2.tif -> .discarded/f2.tif",
      "f2.pp3 -> .discarded/f2.pp3",
      "f2_mask.png -> .discarded/f2_mask.png",
      "f1.tif -> .discarded/f1.tif",
      "f1.pp3 -> .discarded/f1.pp3",
      "warm.icc -> .discarded/warm.icc",
      "soft.icc stays (shared)",
      "updated references in .discarded/f2.pp3",
    ])
    expect read_file(".discarded/f1.pp3") == "Profile=warm.icc\nMask=f2_mask.png\n"
    expect read_file(".discarded/f2.pp3") == "Profile=warm.icc\nCurve=../soft.icc\n"

    expect_output("move .discarded .", [
      ".discarded/f1.tif -> f1.tif",
      ".discarded/f1.pp3 -> f1.pp3",
      ".discarded/f2.tif -> f2.tif",
      ".discarded/f2.pp3 -> f2.pp3",
      ".discarded/f2_mask.png -> f2_mask.png",
      ".discarded/warm.icc -> warm.icc",
      "soft.icc stays (shared)",
      "updated references in f2.pp3",
    ])
    expect disk_contents() == before
  })
}

test "one ground for refusal stops the whole roll" with scenarios {
  with_texts(three_frames + [(".discarded/f4.tif", "scan"), ("f3.txt", "Gran\n")], () => {
    expect_refusal("discard f1.tif f3.txt", "f3.txt isn't a scan")
    expect_refusal("discard f1.tif f9.tif", "/here/f9.tif isn't a file in the archive")
    expect_refusal("discard f1.tif .discarded/f4.tif", ".discarded/f4.tif is already discarded")
    expect_refusal("move f1.tif f2.tif f3.tif", "f3.tif isn't a folder for scans")
    for command in ["discard", "move f1.tif", "copy f1.tif", "rename f1.tif f2.tif gran"] {
      expect run_command(command).exit_code == 2
    }
  })
}

test "no frame is discarded if one of them is in the bin already" with scenarios {
  with_texts([("f1.tif", "one"), (".discarded/f2.tif", "two")], () => {
    expect_refusal("discard f1.tif .discarded/f2.tif", ".discarded/f2.tif is already discarded")
  })
}

test "a shared file goes to the bin where the last of its frames would take it" with scenarios {
  (first, last) = each(("a", "b"), ("b", "a"))
  with_texts([("a/f.tif", ""), ("b/f.tif", ""), ("roll.txt", "a/f.tif b/f.tif")], () => {
    expect run_command("discard {first}/f.tif {last}/f.tif {first}/f.tif").exit_code == 0
    expect read_file(".discarded/{last}/roll.txt") is not none
  })
}

const note_on_f3: List<(Text, Text)> = [
  ("in/f3.tif", "scan"),
  ("in/f3.txt", "Gran at the lake. Sharper than f4.tif.\n"),
  ("in/f4.tif", "scan"),
]

test "a frame's note follows it, and isn't discarded with a frame that it mentions" with scenarios {
  with_texts(note_on_f3, () => {
    expect_output("move in/f3.tif 1962", [
      "in/f3.tif -> 1962/f3.tif",
      "in/f3.txt -> 1962/f3.txt",
      "updated references in 1962/f3.txt",
    ])
    expect_output("discard in/f4.tif", [
      "in/f4.tif -> .discarded/in/f4.tif",
      "1962/f3.txt stays (shared)",
      "updated references in 1962/f3.txt",
    ])
    expect read_file("1962/f3.txt") == "Gran at the lake. Sharper than ../.discarded/in/f4.tif.\n"
  })
}

test "a frame's note is discarded with the last of its frame and those that it mentions"
    with scenarios {
  (first, last) = each(("f4", "f3"), ("f3", "f4"))
  with_texts(note_on_f3, () => {
    expect run_command("discard in/{first}.tif").stdout.contains("in/f3.txt stays (shared)\n")
    expect run_command("discard in/{last}.tif").exit_code == 0
    expect_files([".discarded/in/f3.tif", ".discarded/in/f3.txt", ".discarded/in/f4.tif"])
  })
}

const note_on_discarded_f3: List<(Text, Text)> = [
  (".discarded/f3.tif", "scan"),
  ("f3.txt", "Sharper than f4.tif.\n"),
  ("f4.tif", "scan"),
]

test "a frame comes back from the bin to the note that stayed" with scenarios {
  with_texts(note_on_discarded_f3, () => {
    expect_output("move .discarded/f3.tif .", [
      ".discarded/f3.tif -> f3.tif",
      "f3.txt stays (shared)",
    ])
    expect_output("discard f4.tif", [
      "f4.tif -> .discarded/f4.tif",
      "f3.txt stays (shared)",
      "updated references in f3.txt",
    ])
    expect read_file("f3.txt") == "Sharper than .discarded/f4.tif.\n"
  })
}

test "settings that stayed follow their frame out of the bin" with scenarios {
  with_texts(
    [
      (".discarded/in/f2.nef", "scan"),
      ("flat.nef", "scan"),
      ("in/f2.nef.pp3", "FlatFieldFile=../flat.nef\n"),
    ],
    () => {
      expect_output("move .discarded/in/f2.nef 1962/june", [
        ".discarded/in/f2.nef -> 1962/june/f2.nef",
        "in/f2.nef.pp3 -> 1962/june/f2.nef.pp3",
        "updated references in 1962/june/f2.nef.pp3",
      ])
      expect read_file("1962/june/f2.nef.pp3") == "FlatFieldFile=../../flat.nef\n"
    },
  )
}

test "a note joins its own frame in the bin when its last frame is discarded" with scenarios {
  with_texts(note_on_discarded_f3, () => {
    expect_output("discard f4.tif", ["f4.tif -> .discarded/f4.tif", "f3.txt -> .discarded/f3.txt"])
    expect read_file(".discarded/f3.txt") == "Sharper than f4.tif.\n"
  })
}

test "a discarded frame's files don't clash with each other, wherever their last frames are"
    with scenarios {
  with_texts(
    [
      (".discarded/in/f3.tif", "scan"),
      ("1962/f4.tif", "scan"),
      ("in/f3.txt", "Sharper than ../1962/f4.tif."),
      ("in/f5.tif", "scan"),
      ("in/notes/f3_back.txt", "Like f5.tif."),
    ],
    () => {
      expect run_command("discard 1962/f4.tif").exit_code == 0
      expect read_file(".discarded/in/f3.txt") == "Sharper than ../1962/f4.tif."
      expect run_command("move .discarded/1962/f4.tif in").exit_code == 0
      expect run_command("move .discarded/in/f3.tif in").exit_code == 0
      expect_files(["in/f3.tif", "in/f3.txt", "in/f4.tif", "in/f5.tif", "in/notes/f3_back.txt"])
    },
  )
}

test "a suffix or a move breaks a note's tie to its discarded frame" with scenarios {
  (command, note) =
    each(("discard f4.tif", ".discarded/f3-2.txt"), ("move f4.tif out", "out/f3.txt"))
  with_texts(note_on_discarded_f3 + [(".discarded/f4.tif", "an earlier scan")], () => {
    expect run_command(command).stdout.contains("f3.txt -> {note}\n")
    expect_output("move .discarded/f3.tif .", [".discarded/f3.tif -> f3.tif"])
  })
}

test "a file that fits a scan beside it, or two in the bin, isn't a discarded frame's"
    with scenarios {
  other = each("f3.jpg", ".discarded/f3.dng")
  with_names(
    [".discarded/f3.tif", "f3.txt", other],
    () => expect_output("move .discarded/f3.tif out", [".discarded/f3.tif -> out/f3.tif"]),
  )
}

test "a picture that stays behind is a scan from then on, and holds its title" with scenarios {
  with_texts([("f3.tif", ""), ("f3.jpg", ""), ("f4.tif", ""), ("f4.txt", "Like f3.jpg.")], () => {
    expect_output("discard f3.tif", ["f3.tif -> .discarded/f3.tif", "f3.jpg stays (shared)"])
    expect_output("move .discarded/f3.tif .", [".discarded/f3.tif -> f3-2.tif"])
  })
}

test "another frame can't take the title of a discarded frame's note" with scenarios {
  with_texts(
    note_on_discarded_f3 + [("in/f3.tif", "another scan")],
    () => expect_output("move in/f3.tif .", ["in/f3.tif -> f3-2.tif"]),
  )
}
