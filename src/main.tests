// What the tests in scenes/ share. They run the real main on a simulated machine, whose current
// folder is /here.
import file_details
import sim
import server/scenarios {
  CommandResult, check_all_or_nothing, check_concurrent, main_host, read_file, run_command,
  set_disk_fault, start_command, wait, write_file,
}

pub fn with_files(files: [(Str, [u8])], scene: fn()) {
  scenarios.run(main, autostart: false, files: files, scene)
}

pub fn with_texts(texts: [(Text, Text)], scene: fn()) {
  with_files([], () => {
    for (path, text) in texts { write_file(path, text) }
    scene()
  })
}

// Each file holds its own first name, in a form that isn't a reference.
pub fn with_names(file_names: [Str], scene: fn()) {
  contents = file_names.map(name => "\0{name}")
  with_files(List.filled_by(file_names.size, i => (file_names[i], contents[i].bytes)), scene)
}

pub const roll: List<(Text, Text)> = [
  ("in/a.tif", "scan a"),
  ("in/a.xmp", `<x from="a.tif" preset="warm.pp3"/>`),
  ("in/b.tif", "scan b"),
  ("in/b.xmp", `<x from="b.tif" preset="warm.pp3"/>`),
  ("in/prints/a.jpg", "print"),
  ("in/roll.txt", "Gran is in a.tif and b.tif."),
  ("in/warm.pp3", "warmth=3"),
]

pub fn with_roll(scene: fn()) { with_texts(roll, scene) }

pub const two_frames: List<(Text, Text)> = [
  ("in/a.tif", "scan a"),
  ("in/b.tif", "scan b"),
  ("in/roll.txt", "a.tif b.tif"),
  ("out/b.tif", "another scan"),
]

pub const half_copied: List<(Text, Text)> = [
  ("in/a.tif", "scan a"),
  ("in/b.tif", "scan b"),
  ("in/prints/a.jpg", "print"),
  ("in/roll.txt", "a.tif b.tif"),
  ("out/a.tif", "scan a"),
  ("out/roll.txt", "a.tif b.tif"),
]

pub fn make_link(at: Str, target: Str) {
  main_host()
    .run_function(
      () => {
        io.make_folders(system.any_path(paths.folder_of(paths.resolve("/here", at))))
        file_details.make_symlink(system.any_path(target), system.any_path(at))
      } catch e {
        panic("{e}")
      }
    )
}

pub fn delete(path: Str) {
  main_host().run_function(() => io.remove_tree(system.any_path(path)) catch e { panic("{e}") })
}

pub fn make_unreadable(path: Str) {
  main_host()
    .run_function(() => file_details.chmod(system.any_path(path), 0) catch e { panic("{e}") })
}

pub fn ignore_case() { main_host().edit_disk(disk => disk.ignores_case = true) }

// Starts a command, and kills it as soon as there's a file at `path`.
pub fn kill_on_arrival(arguments: Str, path: Str) {
  set_disk_fault(:slow(10ms))
  process = start_command(arguments)
  while read_file(path) is none { wait(5ms) }
  process.signal(:kill)
  _ = process.wait_for_exit(1m)
}

// Every file on the disk, hidden ones too.
pub fn disk_contents() -> List<(Text, List<u8>)> {
  main_host().edit_disk(disk => disk.files.map((path, bytes) => (copy path, copy bytes)).sorted())
}

pub fn names_in(folder: Str) -> List<Text> {
  disk_contents().filter_map(file => paths.below(folder, file.0))
}

// Unlike `read_file`, this follows links.
pub fn text_at(path: Str) -> Text {
  main_host().run_function(() => io.read_text(system.any_path(path)) catch e { panic("{e}") })
}

pub fn expect_output(arguments: Str, lines: [Str]) {
  expect run_command(arguments) == CommandResult { stdout: lines.map(line => "{line}\n").join("") }
}

pub fn expect_files(expected: [Text]) {
  expect disk_contents().map(file => copy file.0) == expected
}

pub fn expect_refusal(arguments: Str, message: Str) {
  before = disk_contents()
  expect run_command(arguments) == CommandResult { exit_code: 1, stderr: "negatives: {message}\n" }
  expect disk_contents() == before
}

// Runs a command that finds every file already there, and expects it not to write at all.
pub fn expect_all_there(arguments: Str) {
  before = main_host().edit_disk(disk => disk.changes_tried)
  done = run_command(arguments)
  expect done == CommandResult { stdout: done.stdout } and not done.stdout.is_empty()
  expect done.stdout.lines()
    .all(line => line.contains(" is already at ") or line.contains(" stays "))
  expect main_host().edit_disk(disk => disk.changes_tried) == before
}

pub fn utf16(text: Str) -> List<u8> { text.to_utf16().flat_map(unit => copy unit.le_bytes()[..]) }

test "an unfinished change of another archive's stops every command" with scenarios {
  with_names(
    ["in/a.xmp", "in/.negatives-7-old-0"],
    () => expect_refusal(
      "check",
      "in/.negatives-7-old-0 belongs to an unfinished change; run a command in the archive where it began",
    ),
  )
}

test "whatever fails, a frame comes back from the bin to its note, or stays there" with scenarios {
  with_texts(
    [(".discarded/f3.tif", "scan"), ("f3.txt", ".discarded/f3.tif beats f4.tif."), ("f4.tif", "")],
    () => check_all_or_nothing("move .discarded/f3.tif .", reads: ["list", "check"]),
  )
}

test "whatever fails, a copy is whole or isn't there" with scenarios {
  with_roll(() => check_all_or_nothing("copy in/b.tif best", reads: ["list", "check"]))
}

test "whatever fails, a family is all in the old place or all in the new" with scenarios {
  with_roll(() => check_all_or_nothing("move in/a.tif 1962", reads: ["list", "check"]))
}

test "whatever fails, a copy outside the archive is whole or isn't there" with scenarios {
  with_roll(() => {
    write_file("stick/b_notes.txt", "someone else's")
    if each(false, true) { main_host().edit_disk(disk => disk.mount("stick")) }

    // The journal is on the stick, so only a command there settles it.
    check_all_or_nothing("-a in copy in/b.tif stick", reads: [
      "-a stick list", "-a stick check", "-a in list",
    ])
  })
}

test "whatever fails, a member that takes another's name doesn't take its contents" with scenarios {
  with_texts(
    [("a.tif", "scan"), ("a.pp3", "first"), ("a_x.pp3", "a.tif"), ("a_x_x.pp3", "a.tif a_x.pp3")],
    () => check_all_or_nothing("rename a.tif a_x", reads: ["list", "check"]),
  )
}

test "whatever fails, a family and the last use of a shared companion go to the bin together"
    with scenarios {
  with_roll(() => {
    expect run_command("discard in/a.tif").exit_code == 0
    check_all_or_nothing("discard in/b.tif", reads: ["list", "check"])
  })
}

test "two frames that share companions are changed at once as if one after the other"
    with scenarios {
  set_time_limit(120s)
  (first, second) = each(
    ("move in/a.tif 1962", "move in/b.tif 1962"),
    ("discard in/a.tif", "discard in/b.tif"),
    ("rename in/a.tif gran", "rename in/b.tif gran"),
    ("move in/a.tif 1962", "discard in/a.tif"),
    ("move in/a.tif 1962", "copy in/a.tif 1962"),
    ("move in/a.tif 1962", "list"),
  )
  with_roll(() => check_concurrent(first, second))
}

test "two copies outside the archive are made as if one after the other" with scenarios {
  set_time_limit(120s)
  second =
    each("-a in copy in/a.tif stick", "-a stick copy stick/c.tif in", "-a in discard in/a.tif")
  with_texts(
    [("in/a.tif", "scan a"), ("in/a.pp3", "a.tif"), ("stick/c.tif", "scan c")],
    () => check_concurrent("-a in copy in/a.tif stick", second),
  )
}

test "after Ctrl-C, the family is whole without another command" with scenarios {
  with_roll(() => {
    before = disk_contents()
    set_disk_fault(:slow(10ms), optional: true)  // The earliest signal comes before any sync.
    process = start_command("move in/a.tif 1962")
    delay = each(0..=12)
    wait(50ms * delay)
    process.signal(:int)
    _ = process.wait_for_exit(1m)
    if delay == 12 { expect disk_contents() != before }  // So no stage was left out.
    if disk_contents() != before {
      expect_files([
        "1962/a.tif", "1962/a.xmp", "1962/prints/a.jpg", "in/b.tif", "in/b.xmp", "in/roll.txt",
        "in/warm.pp3",
      ])
    }
  })
}

// Saves `edited` just before the command's nth file operation, and expects the word "mine" in it
// to be on the disk afterward. Returns false if the command ended before that operation.
fn expect_edit_kept(command: Str, operation: Int, path: Str, edited: Str) -> Bool {
  (_, editor) = sim.pause_at_file_operation(
    operation,
    1m,
    () => run_command(command),
    _ => write_file(path, edited),
  )

  if editor is none { return false }
  expect disk_contents().any(file => file.1.contains("mine"))
  true
}

test "an edit that's saved during a move isn't lost" with scenarios {
  set_time_limit(120s)
  (path, edited) = each(
    ("in/roll.txt", "Gran is in a.tif and b.tif, with a dog of mine."),
    ("in/a.xmp", `<x from="a.tif" preset="mine.pp3"/>`),  // Only its date shows the change.
    ("1962/a.xmp", "<mine/>"),
  )
  operation = each(1..=421)
  with_roll(() => {
    was_saved = expect_edit_kept("move in/a.tif 1962", operation, path, edited)
    if operation == 421 { expect not was_saved }  // So no operation was left out.
  })
}

test "an edit that's saved while a move is being put back isn't lost" with scenarios {
  operation = each(1..=300)
  with_roll(() => {
    kill_on_arrival("move in/a.tif 1962", "1962/a.xmp")
    was_saved = expect_edit_kept("check", operation, "1962/a.xmp", "<mine/>")
    if operation == 300 { expect not was_saved }  // So no operation was left out.
    expect read_file("in/a.xmp") == `<x from="a.tif" preset="warm.pp3"/>`
  })
}

test "whatever fails, the frames of one command all go or are all put back" with scenarios {
  command = each("move in out", "discard in out", "copy in out")
  with_texts(two_frames, () => check_all_or_nothing(command, reads: ["list", "check"]))
}

test "whatever fails, a roll's copy outside the archive is whole or isn't there" with scenarios {
  with_texts(two_frames, () => {
    check_all_or_nothing("-a in copy in out", reads: ["-a out list", "-a out check"])
  })
}

test "a roll and another change are made as if one after the other" with scenarios {
  set_time_limit(120s)
  second = each("discard in/a.tif", "move out in")
  with_texts(two_frames, () => check_concurrent("move in out", second))
}

test "with --new, a frame that's already there isn't copied" with scenarios {
  with_texts(
    [("f1.tif", "one"), ("f1.txt", "Gran\n"), ("album/f1.tif", "one"), ("album/f1.txt", "Gran\n")],
    () => {
      expect_all_there("copy --new f1.tif album")
      expect_output("copy --new f1.tif album", [
        "f1.tif is already at album/f1.tif",
        "f1.txt is already at album/f1.txt",
      ])
      expect_output("copy --new f1.tif .", [
        "f1.tif is already at f1.tif",
        "f1.txt is already at f1.txt",
      ])
    },
  )
}

test "with --new, a different picture means a suffix, where the next run finds the frame"
    with scenarios {
  with_texts(
    [("f1.tif", "one"), ("f1.xmp", "<x from=\"f1.tif\"/>\n"), ("album/f1.tif", "two")],
    () => {
      expect_output("copy --new f1.tif album", [
        "f1.tif -> album/f1-2.tif",
        "f1.xmp -> album/f1-2.xmp",
        "updated references in album/f1-2.xmp",
      ])
      expect read_file("album/f1-2.xmp") == "<x from=\"f1-2.tif\"/>\n"
      expect_all_there("copy --new f1.tif album")
      expect_output("copy --new f1.tif album", [
        "f1.tif is already at album/f1-2.tif",
        "f1.xmp is already at album/f1-2.xmp",
      ])
      expect_output("copy f1.tif album", [
        "f1.tif -> album/f1-3.tif",
        "f1.xmp -> album/f1-3.xmp",
        "updated references in album/f1-3.xmp",
      ])
    },
  )
}

test "with --new, a roll that's on the stick isn't copied again" with scenarios {
  scans = each("in", "in/a.tif")
  with_texts(roll + [("stick/.keep", "")], () => {
    expect run_command("-a in -n copy --new {scans} stick")
      == run_command("-a in copy {scans} stick")
    expect_all_there("-a in copy --new {scans} stick")
    expect run_command("-a in -n copy --new {scans} stick").stdout
      .starts_with("a.tif is already at /here/stick/a.tif\n")
  })
}

test "with --new, one byte's difference, wherever it is, makes it another scan" with scenarios {
  size = 2_200_000
  at = each(0, 4095, 4096, 8192, 1 << 20, 1 << 21, size - 1, size)
  scan = List.filled(size, u8(0))
  var other = copy scan
  if at < size { other[at] = 1 } else { other.push(0) }
  with_files([("in/a.tif", scan), ("out/a.tif", other), ("out/a-2.tif", scan)], () => {
    expect_output("copy --new in out", ["in/a.tif is already at out/a-2.tif"])
  })
}

test "with --new, a text is only there if it has the bytes that its copy would" with scenarios {
  found = each(
    concat(["\u{feff}Like b.tif."]),
    concat(["\u{feff}Like ../b.tif"]),
    concat(["\u{feff}Like ../b.tif.\n"]),
    concat(["\u{feff}Like ./../b.tif."]),
    concat(["\u{feff}Like ../b.tif.\0"]),
    utf16("\u{feff}Like ../b.tif."),
  )
  with_texts(
    [("a.tif", "a"), ("a.txt", "\u{feff}Like b.tif."), ("b.tif", "b"), ("out/a.tif", "a")],
    () => {
      write_file("out/a.txt", found)
      expect_output("copy --new a.tif out", [
        "a.tif -> out/a-2.tif",
        "a.txt -> out/a-2.txt",
        "updated references in out/a-2.txt",
      ])
      expect_all_there("copy --new a.tif out")
    },
  )
}

test "with --new, a link, or a file that can't be read, isn't taken for a copy" with scenarios {
  name = each("a.tif", "a.txt")
  is_link = each(false, true)
  with_texts([("in/a.tif", "scan"), ("in/a.txt", "a.tif"), ("stick/.keep", "")], () => {
    if is_link {
      make_link("stick/{name}", "../in/{name}")
    } else {
      write_file("stick/{name}", read_file("in/{name}") else "")
      make_unreadable("stick/{name}")
    }

    expect run_command("-a in copy --new in stick").stdout
      .starts_with("a.tif -> /here/stick/a-2.tif\n")
  })
}

const partly_copied: List<(Text, Text)> = [
  ("in/f1.tif", "one"),
  ("in/f1.pp3", "Profile=warm.icc\n"),
  ("in/prints/f1_8x10.jpg", "print"),
  ("in/f2.tif", "two"),
  ("in/f2.pp3", "Profile=warm.icc\n"),
  ("in/warm.icc", "profile"),
  ("album/f1.tif", "one"),
  ("album/f1.pp3", "Profile=warm.icc\n"),
  ("album/warm.icc", "profile"),
]

test "with --new, a print joins its frame, and a new frame uses the profile that's there"
    with scenarios {
  with_texts(partly_copied, () => {
    before = disk_contents()
    preview = run_command("-n copy --new in album")
    expect disk_contents() == before
    lines: List<Str> = [
      "in/f1.tif is already at album/f1.tif",
      "in/f1.pp3 is already at album/f1.pp3",
      "in/prints/f1_8x10.jpg -> album/prints/f1_8x10.jpg",
      "in/f2.tif -> album/f2.tif",
      "in/f2.pp3 -> album/f2.pp3",
      "in/warm.icc is already at album/warm.icc",
    ]
    expect preview.stdout.lines() == lines
    expect_output("copy --new in album", lines)
    expect read_file("album/f2.pp3") == "Profile=warm.icc\n"
    expect disk_contents().size == before.size + 3
  })
}

test "with --new, files that only share the title of a scan that's there aren't in its way"
    with scenarios {
  other = each("f1_notes.txt", "f1_back.jpg", "prints/F1.png", "f1.dng")
  with_texts(
    [
      ("f1.tif", "one"),
      ("f1.pp3", "Profile=warm.icc\n"),
      ("f1.txt", "Sharper than f3.tif.\n"),
      ("f3.tif", "three"),
      ("f3.pp3", "Profile=warm.icc\n"),
      ("warm.icc", "profile"),
      ("album/f1.tif", "one"),
      ("album/f1.pp3", "Profile=../warm.icc\n"),
      ("album/{other}", "That is me in the hat.\n"),
    ],
    () => {
      expect_output("copy --new f1.tif album", [
        "f1.tif is already at album/f1.tif",
        "f1.pp3 is already at album/f1.pp3",
        "f1.txt -> album/f1.txt",
        "warm.icc stays (shared)",
        "updated references in album/f1.txt",
      ])
      expect read_file("album/f1.txt") == "Sharper than ../f3.tif.\n"
      expect read_file("album/f1.pp3") == "Profile=../warm.icc\n"
      expect read_file("album/{other}") == "That is me in the hat.\n"
    },
  )
}

test "with --new, a file with the frame's title is in the way if only a companion is there"
    with scenarios {
  with_texts([("in/a.tif", "scan"), ("in/a.txt", "Gran"), ("out/a.txt", "Gran")], () => {
    expect_output("-n copy --new in out", [
      "in/a.tif -> out/a.tif",
      "in/a.txt is already at out/a.txt",
    ])
    write_file("out/a_notes.txt", "mine")
    expect_output("copy --new in out", ["in/a.tif -> out/a-2.tif", "in/a.txt -> out/a-2.txt"])
    expect_all_there("copy --new in out")
  })
}

test "with --new, a deleted copy comes back under the name that the others give it" with scenarios {
  gone = each("a.tif", "b.tif", "warm.pp3", "roll.txt")
  with_roll(() => {
    expect run_command("copy in out").exit_code == 0
    whole = disk_contents()
    delete("out/{gone}")
    expect run_command("copy --new in out").stdout.count(" -> ") == 1
    expect disk_contents() == whole
  })
}

test "with --new, a name is taken if a text that isn't one of the copies awaits it" with scenarios {
  text = each("lost.txt", "roll.txt", "a.xmp")
  with_texts(two_frames[..3] + [("in/a.xmp", "<x/>"), ("out/{text}", "Not b.tif")], () => {
    expect run_command("copy --new in out").stdout.contains("in/b.tif -> out/b-2.tif\n")
    expect_all_there("copy --new in out")
  })
}

test "with --new, a frame doesn't take the title of another that's already there" with scenarios {
  with_texts([("a/f1.tif", "one"), ("b/f1.dng", "two"), ("out/f1.dng", "two")], () => {
    expect_output("copy --new a b out", [
      "a/f1.tif -> out/f1-2.tif",
      "b/f1.dng is already at out/f1.dng",
    ])
  })
}

test "with --new, a scan that shares its title with one that's there arrives beside it"
    with scenarios {
  with_texts(
    [("in/f1.dng", "raw"), ("in/f1.tif", "one"), ("out/f1.tif", "one"), ("out/f1.txt", "mine")],
    () => {
      expect_output("copy --new in out", [
        "in/f1.dng -> out/f1.dng",
        "in/f1.tif is already at out/f1.tif",
      ])
    },
  )
}

test "with --new, a copy may name a file that has come since, but not one that comes now"
    with scenarios {
  with_texts([("a/f1.tif", "one"), ("a/f1.txt", "Like f2.tif."), ("b/f2.tif", "two")], () => {
    expect run_command("copy a out").exit_code == 0
    expect_refusal(
      "copy --new a b out",
      "/here/a/f1.txt would come to refer to /here/out/f2.tif, which it doesn't now",
    )
    write_file("out/f2.tif", "two")
    expect_all_there("copy --new a b out")
  })
}

test "with --new, a file is found however a stick that ignores case spells it" with scenarios {
  with_texts(
    [
      ("in/a.tif", "scan"),
      ("in/a.txt", "a.tif"),
      ("in/prints/a.jpg", "print"),
      ("stick/Prints/b.jpg", ""),
    ],
    () => {
      ignore_case()
      expect run_command("-a in copy --new in stick").exit_code == 0
      expect_all_there("-a in copy --new in stick")

      write_file("in/a.xmp", "<x/>")
      write_file("stick/A.XMP", "<mine/>")
      expect run_command("-a in copy --new in stick").stdout
        .contains("a.xmp -> /here/stick/a-2.xmp\n")
    },
  )
}

test "with --new, a frame isn't copied again because one that it names has a suffix"
    with scenarios {
  // These are f2's notes on the stick, and now. Either may name f1 in turn.
  (was, now) = each(
    ("Gran", "Mum"),
    ("f1.tif is Gran", "f1.tif is Mum"),
    ("f1.tif f2.tif", "f1.tif f1.txt"),
    ("f3.tif", "f1.tif"),
  )
  with_texts(
    [
      ("in/f1.tif", "one"),
      ("in/f1.txt", "Like f2.tif."),
      ("in/f2.tif", "two"),
      ("in/f2.txt", now),
      ("in/f3.tif", "three"),
      ("in/f3.txt", "Like f1.tif."),
      ("stick/f2.tif", "two"),
      ("stick/f2.txt", was),
    ],
    () => {
      expect run_command("-a in copy --new in stick").stdout
        .contains("f1.tif -> /here/stick/f1.tif\n")
      expect read_file("stick/f1.txt") == "Like f2-2.tif."
      expect_all_there("-a in copy --new in stick")
    },
  )
}

test "with --new, frames that name each other are found after each is edited in turn"
    with scenarios {
  with_texts([("in/f1.tif", "one"), ("in/f1.txt", "f2.tif"), ("in/f2.tif", "two")], () => {
    for (name, text, suffix) in [
      ("f2", "f1.tif", ""),
      ("f2", "f1.tif!", "-2"),
      ("f1", "f2.tif!", "-3"),
    ] {
      write_file("in/{name}.txt", text)
      expect run_command("copy --new in out").stdout
        .starts_with("in/f1.tif -> out/f1{suffix}.tif\n")
      expect_all_there("copy --new in out")
    }
  })
}

test "with --new, copies whose texts each want the other frame under a suffix settle on one"
    with scenarios {
  with_texts([("stick/f1.txt", "f2-2.tif"), ("stick/f2.txt", "f1-2.tif")], () => {
    for (name, other) in [("f1", "f2"), ("f2", "f1")] {
      write_file("in/{name}.tif", name)
      write_file("in/{name}.txt", "{other}.tif")
    }

    expect_output("-a in copy --new in stick", [
      "f1.tif -> /here/stick/f1.tif",
      "f1.txt is already at /here/stick/f1.txt",
      "f2.tif -> /here/stick/f2-2.tif",
      "f2.txt -> /here/stick/f2-2.txt",
    ])
    expect_all_there("-a in copy --new in stick")
  })
}

test "with --new, a copy that names a doubtful file doesn't make that file's profile shared"
    with scenarios {
  with_texts(
    [
      ("in/f1.tif", "one"),
      ("in/f1.pp3", "Profile=warm.icc\nLike=f2.xmp\n"),
      ("in/f2.dng", "raw"),
      ("in/f2.tif", "two"),
      ("in/f2.xmp", `<x profile="warm.icc"/>`),
      ("in/warm.icc", "profile"),
    ],
    () => {
      expect run_command("copy --new in album").exit_code == 0
      expect read_file("album/f1.pp3") == "Profile=warm.icc\nLike=../in/f2.xmp\n"
      expect_all_there("copy --new in album")

      write_file("in/prints/f1_8x10.jpg", "print")
      expect run_command("copy --new in album").stdout.count(" -> ") == 1
    },
  )
}

test "with --new, of two sets of copies whose texts name each other, the whole one is found"
    with scenarios {
  (path, text) = each(("f2-2.txt", "f1.tif"), ("f2-2.txt", "older words"), ("f2-2.tif", "other"))
  with_texts([("stick/f1.tif", "f1"), ("stick/f1.txt", "f2-2.tif"), ("stick/{path}", text)], () => {
    for (name, other, its_copy, others_copy) in [
      ("f1", "f2", "f1-2", "f2"),
      ("f2", "f1", "f2", "f1-2"),
    ] {
      for scan in ["in/{name}.tif", "stick/{its_copy}.tif"] { write_file(scan, name) }
      write_file("in/{name}.txt", "{other}.tif")
      write_file("stick/{its_copy}.txt", "{others_copy}.tif")
    }

    expect_all_there("-a in copy --new in stick")
  })
}

test "with --new, a frame is found though another pushed a shared file off its name at first"
    with scenarios {
  with_texts(
    [
      ("in/f1.tif", "one"),
      ("in/f1.txt", "x/prints/f1_8x10.jpg"),
      ("in/f2.tif", "two"),
      ("in/f2.txt", "x/prints/f1_8x10.jpg"),
      ("in/x/prints/f1_8x10.jpg", "print"),
      ("stick/.keep", ""),
    ],
    () => {
      expect run_command("-a in copy in/f1.tif stick").exit_code == 0
      expect run_command("-a in copy --new in stick").stdout
        .contains("f2.tif -> /here/stick/f2.tif\n")
      expect_all_there("-a in copy --new in stick")
    },
  )
}

test "with --new, a scan comes back to its settings, whichever frames have its title"
    with scenarios {
  with_texts(
    [
      ("a/f1.tif", "one"),
      ("a/f1.pp3", "a"),
      ("b/f1.tif", "two"),
      ("out/f1.txt", "mine"),
      ("out/f1-2.tif", "two"),
      ("out/f1-3.pp3", "a"),
    ],
    () => expect_output("copy --new a b out", [
      "a/f1.tif -> out/f1-3.tif",
      "a/f1.pp3 is already at out/f1-3.pp3",
      "b/f1.tif is already at out/f1-2.tif",
    ]),
  )
}

test "whatever fails, --new brings all the new files or none, and keeps the others" with scenarios {
  (command, reader) = each(("copy --new in out", ""), ("-a in copy --new in out", "-a out "))
  with_texts(half_copied, () => check_all_or_nothing(command, reads: [
    "{reader}list",
    "{reader}check",
  ]))
}

test "two copies with --new are made as if one after the other" with scenarios {
  set_time_limit(120s)
  (first, second) = each(
    ("-a in copy --new in out", "-a in copy --new in out"),
    ("-a in copy --new in out", "-a out discard out/a.tif"),
  )
  with_texts(half_copied, () => check_concurrent(first, second))
}

const two_to_copy: List<(Text, Text)> = [
  ("in/f1.tif", "one"),
  ("in/f1.txt", "Gran"),
  ("in/f2.tif", "two"),
  ("stick/.keep", ""),
]

// Kills the copy once f1's files have their names in `folder`, and before f2's has.
fn interrupt_copy_to(folder: Str) {
  kill_on_arrival("-a in copy in/f1.tif in/f2.tif {folder}", "{folder}/f1.txt")
  expect read_file("{folder}/f2.tif") is none
}

test "an interrupted copy keeps the files whose originals have been discarded since"
    with scenarios {
  is_discarded = each(true, false)
  with_texts(two_to_copy, () => {
    interrupt_copy_to("stick")
    if is_discarded {
      expect run_command("-a in discard in/f1.tif").exit_code == 0
      delete("in/.discarded")
    }

    done = run_command("-a in copy --new in/f2.tif stick")
    expect done.exit_code == 0
    kept: List<Text> = if is_discarded { ["f1.tif.kept", "f1.txt.kept"] } else { [] }
    expect names_in("stick") == [Text(".keep")] + kept + [Text("f2.tif")]
    expect kept.all(name => done.stderr.contains(name))
  })
}

test "whichever command puts an interrupted copy back keeps a file whose original has gone"
    with scenarios {
  (folder, command) = each(
    ("in/album", "-a in check"),
    ("in/album", "-a in -n discard in/f2.tif"),
    ("stick", "-a stick check"),
    ("stick", "-a in -n copy in/f2.tif stick"),
  )
  with_texts(two_to_copy, () => {
    interrupt_copy_to(folder)
    delete("in/f1.tif")
    done = run_command(command)
    expect done.exit_code == 0 and done.stderr.contains("f1.tif.kept")
    expect names_in(folder).filter(name => name != ".keep") == ["f1.tif.kept"]
    expect read_file("{folder}/f1.tif.kept") == "one"
  })
}

test "an edit that's saved to an original while it's copied leaves no copy behind" with scenarios {
  operation = each(1..=250)
  with_texts([("in/f1.tif", "one"), ("stick/.keep", "")], () => {
    (done, editor) = sim.pause_at_file_operation(
      operation,
      1m,
      () => run_command("-a in copy in/f1.tif stick"),
      _ => write_file("in/f1.tif", "two"),
    )

    if operation == 250 { expect editor is none }  // So no operation was left out.
    expect names_in("stick") == if done.exit_code == 0 { [".keep", "f1.tif"] } else { [".keep"] }
  })
}

fn add_to_album(title: Str) {
  write_file("in/album/{title}.tif", title)
  write_file("in/album/{title}.pp3", "P=../presets/warm.icc")
}

// A frame elsewhere uses the album's profile too.
fn with_album(count: Size, scene: fn()) {
  with_texts(
    [
      ("in/other.tif", "other"),
      ("in/other.pp3", "P=presets/warm.icc"),
      ("in/presets/warm.icc", "profile"),
      ("stick/.keep", ""),
    ],
    () => {
      for n in 1..=count { add_to_album("f{n.zero_pad(2)}") }
      scene()
    },
  )
}

test "with --new, one new frame doesn't bring the whole album again" with scenarios {
  with_album(36, () => {
    expect run_command("-a in copy --new in/album stick").exit_code == 0
    add_to_album("f37")
    lines = run_command("-a in copy --new in/album stick").stdout.lines().map(line => Text(line))
    expect lines.filter(line => line.contains(" -> "))
      == ["album/f37.tif -> /here/stick/f37.tif", "album/f37.pp3 -> /here/stick/f37.pp3"]
    expect lines.has("presets/warm.icc is already at /here/stick/presets/f36_shared_warm.icc")
    expect read_file("stick/f37.pp3") == "P=presets/f36_shared_warm.icc"
    expect_all_there("-a in copy --new in/album/f01.tif stick")
  })
}

// Returns the profile's name in the settings that a copy of f01 gets, with these files on the
// stick.
fn profile_among(names: [Text], command: Str = "copy --new") -> Text {
  for name in names {
    write_file("stick/presets/{name}", if name.starts_with("0") { "another" } else { "profile" })
  }

  expect run_command("-a in {command} in/album stick").exit_code == 0
  (read_file("stick/f01.pp3") else "").trim_prefix("P=presets/")
}

test "of a shared file's copies, --new takes the one with its usual name, or else the first"
    with scenarios {
  (names, taken) = each(
    ("a_shared_warm.icc f02_shared_warm.icc warm.icc", "f02_shared_warm.icc"),
    ("0_shared_warm.icc a_shared_warm.icc Z_shared_warm.icc warm.icc", "Z_shared_warm.icc"),
    ("warm.icc x_shared_warm.icc", "warm.icc"),
    ("a_shared_b_shared_warm.icc", "a_shared_b_shared_warm.icc"),
    (
      "_shared_warm.icc a_warm.icc warm-2.icc a_shared_Warm.icc old/warm.icc",
      "f02_shared_warm.icc",
    ),
  )
  with_album(2, () => expect profile_among(names.split(' ').map(name => Text(name))) == taken)
}

test "a plain copy, or one in the archive, doesn't look for a shared file by other names"
    with scenarios {
  with_album(2, () => {
    expect profile_among(["warm.icc"], "copy") == "f02_shared_warm.icc"
    write_file("in/best/presets/a_shared_warm.icc", "profile")
    expect run_command("-a in copy --new in in/album in/best").stdout
      .contains("presets/warm.icc -> best/presets/warm.icc\n")
  })
}

test "--new doesn't look by other names for a file that's one frame's, or named after one"
    with scenarios {
  name = each("own.icc", "f2_mask.png")
  with_texts(
    [
      ("in/f1.tif", "one"),
      ("in/f1.pp3", "P={name}"),
      ("in/f2.tif", "two"),
      ("in/{name}", "same"),
      ("stick/a_shared_{name}", "same"),
    ],
    () => expect run_command("-a in copy --new in/f1.tif stick").stdout.contains("{name} -> "),
  )
}

test "with --new, a shared file that's there takes no suffix when its frame does" with scenarios {
  with_album(2, () => {
    ignore_case()
    write_file("stick/Presets/f01_shared_WARM.icc", "profile")
    expect run_command("-a in copy --new in/album stick").stdout.count(" -> ") == 4
    write_file("in/album/f02.pp3", "P=../presets/warm.icc\nSharp=1")
    expect run_command("-a in copy --new in/album stick").stdout.count(" -> ") == 2
    expect read_file("stick/f02-2.pp3") == "P=presets/f01_shared_warm.icc\nSharp=1"
    expect_all_there("-a in copy --new in/album stick")
  })
}

test "with --new, two rolls that each have the same profile are found, together or apart"
    with scenarios {
  (earlier, later) = each((["in/a", "in/b"], "in/a in/b"), (["in/a in/b", "in/a"], "in/a in/b"))
  with_texts([("stick/.keep", "")], () => {
    for frame in ["a/a1", "a/a2", "b/b1", "b/b2"] {
      write_file("in/{frame}.tif", frame)
      write_file("in/{frame}.pp3", "P=warm.icc")
      write_file("in/{frame[..1]}/warm.icc", "profile")
    }

    for rolls in earlier {
      expect run_command("-a in copy --new {rolls} stick").exit_code == 0
    }

    expect_all_there("-a in copy --new {later} stick")
  })
}

test "with --new, a shared note is only there if it names the frames as this copy would"
    with scenarios {
  with_texts(
    [
      ("in/f1.tif", "one"),
      ("in/f1.txt", "See roll.txt"),
      ("in/f2.tif", "two"),
      ("in/roll.txt", "f1.tif f2.tif"),
      ("stick/a_shared_roll.txt", "f1.tif f2.tif"),
      ("stick/b_shared_roll.txt", "f1.tif f2-2.tif"),
      ("stick/f2.tif", "another scan"),
    ],
    () => {
      expect run_command("-a in copy --new in stick").stdout
        .contains("roll.txt is already at /here/stick/b_shared_roll.txt\n")
      expect read_file("stick/f1.txt") == "See b_shared_roll.txt"
    },
  )
}

test "with --new, a shared file doesn't hold its title against one that it came with"
    with scenarios {
  with_album(2, () => {
    write_file("in/album/f01.xmp", `<x p="../presets/warm.dcp"/>`)
    write_file("in/presets/warm.dcp", "f01's own")
    expect profile_among(["warm.icc"]) == "warm.icc"
    expect read_file("stick/presets/warm.dcp") == "f01's own"
  })
}

test "with --new, a frame doesn't come again for the sake of a shared file's suffixed copy"
    with scenarios {
  with_album(1, () => {
    expect profile_among(["a_shared_warm.icc", "f01-2_shared_warm.icc"]) == "a_shared_warm.icc"
    expect_all_there("-a in copy --new in/album stick")
  })
}

test "with --new, a frame that needs a suffix anyway takes the shared file's copy with it"
    with scenarios {
  with_album(1, () => {
    write_file("stick/f01.tif", "another scan")
    _ = profile_among(["a_shared_warm.icc", "f01-2_shared_warm.icc"])
    expect read_file("stick/f01-2.pp3") == "P=presets/f01-2_shared_warm.icc"
    expect_all_there("-a in copy --new in/album stick")
  })
}
