// Options, and which frames the operands stand for.
import server/scenarios { CommandResult, read_file, run_command }
import ../main {
  disk_contents, expect_output, expect_refusal, make_link, with_names, with_roll, with_texts,
}

test "a wrong command line exits with 2, and a missing archive with 1" with scenarios {
  with_names([], () => {
    expect run_command("sort").exit_code == 2
    expect run_command("-a gone list")
      == CommandResult { exit_code: 1, stderr: "negatives: \"gone\": no such file or folder\n" }
  })
}

test "--new is a wrong command line with any other command" with scenarios {
  with_texts([("f1.tif", "one"), ("album/f1.tif", "one")], () => {
    before = disk_contents()
    for command in [
      "move --new f1.tif album",
      "rename --new f1.tif a",
      "discard --new f1.tif",
      "list --new",
      "--new check",
    ] {
      done = run_command(command)
      expect done.exit_code == 2 and done.stdout.is_empty() and done.stderr.contains("--new")
    }

    expect disk_contents() == before
  })
}

test "a dry run prints what the command will, and changes nothing" with scenarios {
  command = each(
    "move in/a.tif 1962",
    "discard in/a.tif",
    "-a in copy in/a.tif .",
    "move in 1962",
    "discard in",
    "-a in copy in .",
  )
  with_roll(() => {
    before = disk_contents()
    preview = run_command("--dry-run {command}")
    expect disk_contents() == before
    expect preview.exit_code == 0 and preview == run_command(command)
  })
}

test "a list, a dry run and a move out of the archive all leave every file as it was"
    with scenarios {
  with_texts(
    [
      ("in/f1.tif", "one"),
      ("in/f1.pp3", "P=warm.icc\n"),
      ("in/prints/f1_8x10.jpg", "print"),
      ("in/f2.tif", "two"),
      ("in/f2.pp3", "P=warm.icc\n"),
      ("in/warm.icc", "profile"),
      ("in/lost.xmp", "<x/>\n"),
    ],
    () => {
      before = disk_contents()
      expect_output("list", [
        "in/f1.tif",
        "  in/f1.pp3",
        "  in/prints/f1_8x10.jpg",
        "  in/warm.icc (shared)",
        "in/f2.tif",
        "  in/f2.pp3",
        "  in/warm.icc (shared)",
      ])
      expect_output("-n move in/f1.tif 1962", [
        "in/f1.tif -> 1962/f1.tif",
        "in/f1.pp3 -> 1962/f1.pp3",
        "in/prints/f1_8x10.jpg -> 1962/prints/f1_8x10.jpg",
        "in/warm.icc stays (shared)",
        "updated references in 1962/f1.pp3",
      ])
      expect_refusal(
        "--archive in move in/f1.tif 1962",
        "/here/1962 is outside the archive; name a folder above both with --archive, or copy and then discard",
      )
      expect disk_contents() == before
    },
  )
}

test "a move that makes no sense is refused" with scenarios {
  with_names(["in/a.tif", "in/a.xmp", "out/b.tif"], () => {
    expect_refusal("move in/a.xmp out", "in/a.xmp isn't a scan")
    expect_refusal("rename in gran", "/here/in isn't a file in the archive")
    expect_refusal("move in/a.tif out/prints", "out/prints isn't a folder for scans")
    expect_refusal("move in/a.tif .hidden/x", ".hidden/x isn't a folder for scans")
    expect_refusal(
      "-a in move in/a.tif out",
      "/here/out is outside the archive; name a folder above both with --archive, or copy and then discard",
    )
    expect_refusal("move in/a.tif out/b.tif", "out/b.tif isn't a folder for scans")
  })
}

test "a command acts on a scan, however its folder is reached, and never through a link to it"
    with scenarios {
  (verb, rest) =
    each(("move", "1962"), ("rename", "gran"), ("copy", "1962"), ("copy", "/tmp"), ("discard", ""))
  folder = each("in", "/here/in", "shortcut", "./shortcut/../in")
  name = each("a.tif", "best.tif", "very_best.tif")
  with_roll(() => {
    make_link("shortcut", "in")
    make_link("in/best.tif", "a.tif")
    make_link("in/very_best.tif", "best.tif")

    command = "{verb} {folder}/{name} {rest}"
    if name == "a.tif" {
      expect run_command(command).stdout.starts_with("in/a.tif -> ")
    } else {
      expect_refusal(command, "{folder}/{name} is a link, not a scan")
    }
  })
}

const inbox: List<(Text, Text)> = [
  ("inbox/f1.tif", "scan"),
  ("inbox/f2.tif", "scan"),
  ("inbox/f3.tif", "scan"),
  ("inbox/f1.pp3", "Profile=warm.icc\n"),
  ("inbox/f2.pp3", "Profile=warm.icc\n"),
  ("inbox/prints/f2_8x10.jpg", "print"),
  ("inbox/warm.icc", "profile"),
  ("inbox/roll.txt", "Lake: f1.tif, f2.tif, f3.tif\n"),
  ("inbox/later/f4.tif", "scan"),
  ("1962/f2.tif", "scan"),
]

test "a folder stands for the scans directly in it, however it's reached" with scenarios {
  operands = each("inbox", "inbox/", "shortcut", "inbox/f1.tif inbox inbox/roll.txt")
  with_texts(inbox, () => {
    make_link("shortcut", "inbox")
    expect_output("move {operands} 1962", [
      "inbox/f1.tif -> 1962/f1.tif",
      "inbox/f1.pp3 -> 1962/f1.pp3",
      "inbox/f2.tif -> 1962/f2-2.tif",
      "inbox/f2.pp3 -> 1962/f2-2.pp3",
      "inbox/prints/f2_8x10.jpg -> 1962/prints/f2-2_8x10.jpg",
      "inbox/f3.tif -> 1962/f3.tif",
      "inbox/roll.txt -> 1962/roll.txt",
      "inbox/warm.icc -> 1962/warm.icc",
      "updated references in 1962/roll.txt",
    ])
    for name in ["f1", "f2-2"] { expect read_file("1962/{name}.pp3") == "Profile=warm.icc\n" }
    expect read_file("1962/roll.txt") == "Lake: f1.tif, f2-2.tif, f3.tif\n"
  })
}

test "a folder's scans are taken in byte order, even if a name isn't UTF-8" with scenarios {
  latin = "\u{10fee9}"  // The byte e9, which comes before the ef that begins U+FF41.
  with_names(["\u{ff41}.tif", "{latin}.tif", "b.tif", "a10.tif", "a9.tif", "Z.tif"], () => {
    printed = run_command("-n discard .").stdout.lines().map(line => Text(line.cut('.').0))
    expect printed == ["Z", "a10", "a9", "b", "\u{fffd}", "\u{ff41}"]
  })
}

test "a folder without scans, or a file that none of the frames claims, is refused" with scenarios {
  with_texts(inbox + [("inbox/lost.xmp", "")], () => {
    expect_refusal("move inbox inbox/prints 1962", "inbox/prints has no scans")
    expect_refusal("discard .", ". has no scans")
    expect_refusal("discard inbox/lost.xmp inbox", "inbox/lost.xmp isn't a scan")
    expect_refusal("copy inbox/f1.tif inbox/f2.pp3 /tmp", "inbox/f2.pp3 isn't a scan")
    expect_refusal("discard inbox/f1.pp3 inbox/warm.icc", "inbox/f1.pp3 isn't a scan")
  })
}

test "a companion among the operands is passed over, and a frame that's there stays"
    with scenarios {
  with_texts(
    [
      ("in/f1.tif", "scan"),
      ("in/f1-Edit.tif", "edit"),
      ("in/f2.tif", "scan"),
      ("1962/f3.tif", "scan"),
      ("in/roll.txt", "f1.tif f2.tif ../1962/f3.tif\n"),
    ],
    () => {
      expect_output("move in/f1-Edit.tif in/f1.tif in/f2.tif 1962/f3.tif in/f1.tif 1962", [
        "1962/f3.tif is already there",
        "in/f1.tif -> 1962/f1.tif",
        "in/f1-Edit.tif -> 1962/f1-Edit.tif",
        "in/f2.tif -> 1962/f2.tif",
        "in/roll.txt stays (shared)",
        "updated references in in/roll.txt",
      ])
      expect read_file("in/roll.txt") == "../1962/f1.tif ../1962/f2.tif ../1962/f3.tif\n"
      expect_output("move 1962/f2.tif 1962 1962/f1-Edit.tif 1962", [
        "1962/f2.tif is already there",
        "1962/f1.tif is already there",
        "1962/f3.tif is already there",
      ])
    },
  )
}
