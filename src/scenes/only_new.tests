// What `copy --new` takes to be already there, and where it puts the rest.
import server/scenarios { read_file, run_command, write_file }
import ../main {
  delete, disk_contents, expect_all_there, expect_output, expect_refusal, ignore_case, make_link,
  make_unreadable, roll, two_frames, utf16, with_files, with_roll, with_texts,
}

test "with --new, a frame that's already there isn't copied" with scenarios {
  with_texts(
    [("f1.tif", "one"), ("f1.txt", "Gran\n"), ("album/f1.tif", "one"), ("album/f1.txt", "Gran\n")],
    () => {
      expect_all_there("copy --new f1.tif album")
      expect_output("copy --new f1.tif album", [
        "f1.tif is already at album/f1.tif",
        "f1.txt is already at album/f1.txt",
      ])
      expect_output("copy --new f1.tif .", [
        "f1.tif is already at f1.tif",
        "f1.txt is already at f1.txt",
      ])
    },
  )
}

test "with --new, a different picture means a suffix, where the next run finds the frame"
    with scenarios {
  with_texts(
    [("f1.tif", "one"), ("f1.xmp", "<x from=\"f1.tif\"/>\n"), ("album/f1.tif", "two")],
    () => {
      expect_output("copy --new f1.tif album", [
        "f1.tif -> album/f1-2.tif",
        "f1.xmp -> album/f1-2.xmp",
        "updated references in album/f1-2.xmp",
      ])
      expect read_file("album/f1-2.xmp") == "<x from=\"f1-2.tif\"/>\n"
      expect_all_there("copy --new f1.tif album")
      expect_output("copy --new f1.tif album", [
        "f1.tif is already at album/f1-2.tif",
        "f1.xmp is already at album/f1-2.xmp",
      ])
      expect_output("copy f1.tif album", [
        "f1.tif -> album/f1-3.tif",
        "f1.xmp -> album/f1-3.xmp",
        "updated references in album/f1-3.xmp",
      ])
    },
  )
}

test "with --new, a roll that's on the stick isn't copied again" with scenarios {
  scans = each("in", "in/a.tif")
  with_texts(roll + [("stick/.keep", "")], () => {
    expect run_command("-a in -n copy --new {scans} stick")
      == run_command("-a in copy {scans} stick")
    expect_all_there("-a in copy --new {scans} stick")
    expect run_command("-a in -n copy --new {scans} stick").stdout
      .starts_with("a.tif is already at /here/stick/a.tif\n")
  })
}

test "with --new, one byte's difference, wherever it is, makes it another scan" with scenarios {
  size = 2_200_000
  at = each(0, 4095, 4096, 8192, 1 << 20, 1 << 21, size - 1, size)
  scan = List.filled(size, u8(0))
  var other = copy scan
  if at < size { other[at] = 1 } else { other.push(0) }
  with_files([("in/a.tif", scan), ("out/a.tif", other), ("out/a-2.tif", scan)], () => {
    expect_output("copy --new in out", ["in/a.tif is already at out/a-2.tif"])
  })
}

test "with --new, a text is only there if it has the bytes that its copy would" with scenarios {
  found = each(
    concat(["\u{feff}Like b.tif."]),
    concat(["\u{feff}Like ../b.tif"]),
    concat(["\u{feff}Like ../b.tif.\n"]),
    concat(["\u{feff}Like ./../b.tif."]),
    concat(["\u{feff}Like ../b.tif.\0"]),
    utf16("\u{feff}Like ../b.tif."),
  )
  with_texts(
    [("a.tif", "a"), ("a.txt", "\u{feff}Like b.tif."), ("b.tif", "b"), ("out/a.tif", "a")],
    () => {
      write_file("out/a.txt", found)
      expect_output("copy --new a.tif out", [
        "a.tif -> out/a-2.tif",
        "a.txt -> out/a-2.txt",
        "updated references in out/a-2.txt",
      ])
      expect_all_there("copy --new a.tif out")
    },
  )
}

test "with --new, a link, or a file that can't be read, isn't taken for a copy" with scenarios {
  name = each("a.tif", "a.txt")
  is_link = each(false, true)
  with_texts([("in/a.tif", "scan"), ("in/a.txt", "a.tif"), ("stick/.keep", "")], () => {
    if is_link {
      make_link("stick/{name}", "../in/{name}")
    } else {
      write_file("stick/{name}", read_file("in/{name}") else "")
      make_unreadable("stick/{name}")
    }

    expect run_command("-a in copy --new in stick").stdout
      .starts_with("a.tif -> /here/stick/a-2.tif\n")
  })
}

test "with --new, a file is found however a stick that ignores case spells it" with scenarios {
  with_texts(
    [
      ("in/a.tif", "scan"),
      ("in/a.txt", "a.tif"),
      ("in/prints/a.jpg", "print"),
      ("stick/Prints/b.jpg", ""),
    ],
    () => {
      ignore_case()
      expect run_command("-a in copy --new in stick").exit_code == 0
      expect_all_there("-a in copy --new in stick")

      write_file("in/a.xmp", "<x/>")
      write_file("stick/A.XMP", "<mine/>")
      expect run_command("-a in copy --new in stick").stdout
        .contains("a.xmp -> /here/stick/a-2.xmp\n")
    },
  )
}

const partly_copied: List<(Text, Text)> = [
  ("in/f1.tif", "one"),
  ("in/f1.pp3", "Profile=warm.icc\n"),
  ("in/prints/f1_8x10.jpg", "print"),
  ("in/f2.tif", "two"),
  ("in/f2.pp3", "Profile=warm.icc\n"),
  ("in/warm.icc", "profile"),
  ("album/f1.tif", "one"),
  ("album/f1.pp3", "Profile=warm.icc\n"),
  ("album/warm.icc", "profile"),
]

test "with --new, a print joins its frame, and a new frame uses the profile that's there"
    with scenarios {
  with_texts(partly_copied, () => {
    before = disk_contents()
    preview = run_command("-n copy --new in album")
    expect disk_contents() == before
    lines: List<Str> = [
      "in/f1.tif is already at album/f1.tif",
      "in/f1.pp3 is already at album/f1.pp3",
      "in/prints/f1_8x10.jpg -> album/prints/f1_8x10.jpg",
      "in/f2.tif -> album/f2.tif",
      "in/f2.pp3 -> album/f2.pp3",
      "in/warm.icc is already at album/warm.icc",
    ]
    expect preview.stdout.lines() == lines
    expect_output("copy --new in album", lines)
    expect read_file("album/f2.pp3") == "Profile=warm.icc\n"
    expect disk_contents().size == before.size + 3
  })
}

test "with --new, files that only share the title of a scan that's there aren't in its way"
    with scenarios {
  other = each("f1_notes.txt", "f1_back.jpg", "prints/F1.png", "f1.dng")
  with_texts(
    [
      ("f1.tif", "one"),
      ("f1.pp3", "Profile=warm.icc\n"),
      ("f1.txt", "Sharper than f3.tif.\n"),
      ("f3.tif", "three"),
      ("f3.pp3", "Profile=warm.icc\n"),
      ("warm.icc", "profile"),
      ("album/f1.tif", "one"),
      ("album/f1.pp3", "Profile=../warm.icc\n"),
      ("album/{other}", "That is me in the hat.\n"),
    ],
    () => {
      expect_output("copy --new f1.tif album", [
        "f1.tif is already at album/f1.tif",
        "f1.pp3 is already at album/f1.pp3",
        "f1.txt -> album/f1.txt",
        "warm.icc stays (shared)",
        "updated references in album/f1.txt",
      ])
      expect read_file("album/f1.txt") == "Sharper than ../f3.tif.\n"
      expect read_file("album/f1.pp3") == "Profile=../warm.icc\n"
      expect read_file("album/{other}") == "That is me in the hat.\n"
    },
  )
}

test "with --new, a file with the frame's title is in the way if only a companion is there"
    with scenarios {
  with_texts([("in/a.tif", "scan"), ("in/a.txt", "Gran"), ("out/a.txt", "Gran")], () => {
    expect_output("-n copy --new in out", [
      "in/a.tif -> out/a.tif",
      "in/a.txt is already at out/a.txt",
    ])
    write_file("out/a_notes.txt", "mine")
    expect_output("copy --new in out", ["in/a.tif -> out/a-2.tif", "in/a.txt -> out/a-2.txt"])
    expect_all_there("copy --new in out")
  })
}

test "with --new, a deleted copy comes back under the name that the others give it" with scenarios {
  gone = each("a.tif", "b.tif", "warm.pp3", "roll.txt")
  with_roll(() => {
    expect run_command("copy in out").exit_code == 0
    whole = disk_contents()
    delete("out/{gone}")
    expect run_command("copy --new in out").stdout.count(" -> ") == 1
    expect disk_contents() == whole
  })
}

test "with --new, a name is taken if a text that isn't one of the copies awaits it" with scenarios {
  text = each("lost.txt", "roll.txt", "a.xmp")
  with_texts(two_frames[..3] + [("in/a.xmp", "<x/>"), ("out/{text}", "Not b.tif")], () => {
    expect run_command("copy --new in out").stdout.contains("in/b.tif -> out/b-2.tif\n")
    expect_all_there("copy --new in out")
  })
}

test "with --new, a frame doesn't take the title of another that's already there" with scenarios {
  with_texts([("a/f1.tif", "one"), ("b/f1.dng", "two"), ("out/f1.dng", "two")], () => {
    expect_output("copy --new a b out", [
      "a/f1.tif -> out/f1-2.tif",
      "b/f1.dng is already at out/f1.dng",
    ])
  })
}

test "with --new, a scan that shares its title with one that's there arrives beside it"
    with scenarios {
  with_texts(
    [("in/f1.dng", "raw"), ("in/f1.tif", "one"), ("out/f1.tif", "one"), ("out/f1.txt", "mine")],
    () => {
      expect_output("copy --new in out", [
        "in/f1.dng -> out/f1.dng",
        "in/f1.tif is already at out/f1.tif",
      ])
    },
  )
}

test "with --new, a copy may name a file that has come since, but not one that comes now"
    with scenarios {
  with_texts([("a/f1.tif", "one"), ("a/f1.txt", "Like f2.tif."), ("b/f2.tif", "two")], () => {
    expect run_command("copy a out").exit_code == 0
    expect_refusal(
      "copy --new a b out",
      "/here/a/f1.txt would come to refer to /here/out/f2.tif, which it doesn't now",
    )
    write_file("out/f2.tif", "two")
    expect_all_there("copy --new a b out")
  })
}

test "with --new, a scan comes back to its settings, whichever frames have its title"
    with scenarios {
  with_texts(
    [
      ("a/f1.tif", "one"),
      ("a/f1.pp3", "a"),
      ("b/f1.tif", "two"),
      ("out/f1.txt", "mine"),
      ("out/f1-2.tif", "two"),
      ("out/f1-3.pp3", "a"),
    ],
    () => expect_output("copy --new a b out", [
      "a/f1.tif -> out/f1-3.tif",
      "a/f1.pp3 is already at out/f1-3.pp3",
      "b/f1.tif is already at out/f1-2.tif",
    ]),
  )
}

test "with --new, a frame isn't copied again because one that it names has a suffix"
    with scenarios {
  // These are f2's notes on the stick, and now. Either may name f1 in turn.
  (was, now) = each(
    ("Gran", "Mum"),
    ("f1.tif is Gran", "f1.tif is Mum"),
    ("f1.tif f2.tif", "f1.tif f1.txt"),
    ("f3.tif", "f1.tif"),
  )
  with_texts(
    [
      ("in/f1.tif", "one"),
      ("in/f1.txt", "Like f2.tif."),
      ("in/f2.tif", "two"),
      ("in/f2.txt", now),
      ("in/f3.tif", "three"),
      ("in/f3.txt", "Like f1.tif."),
      ("stick/f2.tif", "two"),
      ("stick/f2.txt", was),
    ],
    () => {
      expect run_command("-a in copy --new in stick").stdout
        .contains("f1.tif -> /here/stick/f1.tif\n")
      expect read_file("stick/f1.txt") == "Like f2-2.tif."
      expect_all_there("-a in copy --new in stick")
    },
  )
}

test "with --new, frames that name each other are found after each is edited in turn"
    with scenarios {
  with_texts([("in/f1.tif", "one"), ("in/f1.txt", "f2.tif"), ("in/f2.tif", "two")], () => {
    for (name, text, suffix) in [
      ("f2", "f1.tif", ""),
      ("f2", "f1.tif!", "-2"),
      ("f1", "f2.tif!", "-3"),
    ] {
      write_file("in/{name}.txt", text)
      expect run_command("copy --new in out").stdout
        .starts_with("in/f1.tif -> out/f1{suffix}.tif\n")
      expect_all_there("copy --new in out")
    }
  })
}

test "with --new, copies whose texts each want the other frame under a suffix settle on one"
    with scenarios {
  with_texts([("stick/f1.txt", "f2-2.tif"), ("stick/f2.txt", "f1-2.tif")], () => {
    for (name, other) in [("f1", "f2"), ("f2", "f1")] {
      write_file("in/{name}.tif", name)
      write_file("in/{name}.txt", "{other}.tif")
    }

    expect_output("-a in copy --new in stick", [
      "f1.tif -> /here/stick/f1.tif",
      "f1.txt is already at /here/stick/f1.txt",
      "f2.tif -> /here/stick/f2-2.tif",
      "f2.txt -> /here/stick/f2-2.txt",
    ])
    expect_all_there("-a in copy --new in stick")
  })
}

test "with --new, of two sets of copies whose texts name each other, the whole one is found"
    with scenarios {
  (path, text) = each(("f2-2.txt", "f1.tif"), ("f2-2.txt", "older words"), ("f2-2.tif", "other"))
  with_texts([("stick/f1.tif", "f1"), ("stick/f1.txt", "f2-2.tif"), ("stick/{path}", text)], () => {
    for (name, other, its_copy, others_copy) in [
      ("f1", "f2", "f1-2", "f2"),
      ("f2", "f1", "f2", "f1-2"),
    ] {
      for scan in ["in/{name}.tif", "stick/{its_copy}.tif"] { write_file(scan, name) }
      write_file("in/{name}.txt", "{other}.tif")
      write_file("stick/{its_copy}.txt", "{others_copy}.tif")
    }

    expect_all_there("-a in copy --new in stick")
  })
}

test "with --new, a copy that names a doubtful file doesn't make that file's profile shared"
    with scenarios {
  with_texts(
    [
      ("in/f1.tif", "one"),
      ("in/f1.pp3", "Profile=warm.icc\nLike=f2.xmp\n"),
      ("in/f2.dng", "raw"),
      ("in/f2.tif", "two"),
      ("in/f2.xmp", `<x profile="warm.icc"/>`),
      ("in/warm.icc", "profile"),
    ],
    () => {
      expect run_command("copy --new in album").exit_code == 0
      expect read_file("album/f1.pp3") == "Profile=warm.icc\nLike=../in/f2.xmp\n"
      expect_all_there("copy --new in album")

      write_file("in/prints/f1_8x10.jpg", "print")
      expect run_command("copy --new in album").stdout.count(" -> ") == 1
    },
  )
}

test "with --new, a frame is found though another pushed a shared file off its name at first"
    with scenarios {
  with_texts(
    [
      ("in/f1.tif", "one"),
      ("in/f1.txt", "x/prints/f1_8x10.jpg"),
      ("in/f2.tif", "two"),
      ("in/f2.txt", "x/prints/f1_8x10.jpg"),
      ("in/x/prints/f1_8x10.jpg", "print"),
      ("stick/.keep", ""),
    ],
    () => {
      expect run_command("-a in copy in/f1.tif stick").exit_code == 0
      expect run_command("-a in copy --new in stick").stdout
        .contains("f2.tif -> /here/stick/f2.tif\n")
      expect_all_there("-a in copy --new in stick")
    },
  )
}
