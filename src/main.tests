// What the tests in scenes/ share. They run the real main on a simulated machine, whose current
// folder is /here.
import file_details
import sim
import server/scenarios {
  CommandResult, check_all_or_nothing, check_concurrent, main_host, read_file, run_command,
  set_disk_fault, start_command, wait, write_file,
}

pub fn with_files(files: [(Str, [u8])], scene: fn()) {
  scenarios.run(main, autostart: false, files: files, scene)
}

pub fn with_texts(texts: [(Text, Text)], scene: fn()) {
  with_files([], () => {
    for (path, text) in texts { write_file(path, text) }
    scene()
  })
}

// Each file holds its own first name, in a form that isn't a reference.
pub fn with_names(file_names: [Str], scene: fn()) {
  contents = file_names.map(name => "\0{name}")
  with_files(List.filled_by(file_names.size, i => (file_names[i], contents[i].bytes)), scene)
}

pub const roll: List<(Text, Text)> = [
  ("in/a.tif", "scan a"),
  ("in/a.xmp", `<x from="a.tif" preset="warm.pp3"/>`),
  ("in/b.tif", "scan b"),
  ("in/b.xmp", `<x from="b.tif" preset="warm.pp3"/>`),
  ("in/prints/a.jpg", "print"),
  ("in/roll.txt", "Gran is in a.tif and b.tif."),
  ("in/warm.pp3", "warmth=3"),
]

pub fn with_roll(scene: fn()) { with_texts(roll, scene) }

pub const two_frames: List<(Text, Text)> = [
  ("in/a.tif", "scan a"),
  ("in/b.tif", "scan b"),
  ("in/roll.txt", "a.tif b.tif"),
  ("out/b.tif", "another scan"),
]

pub const half_copied: List<(Text, Text)> = [
  ("in/a.tif", "scan a"),
  ("in/b.tif", "scan b"),
  ("in/prints/a.jpg", "print"),
  ("in/roll.txt", "a.tif b.tif"),
  ("out/a.tif", "scan a"),
  ("out/roll.txt", "a.tif b.tif"),
]

pub fn make_link(at: Str, target: Str) {
  main_host()
    .run_function(
      () => {
        io.make_folders(system.any_path(paths.folder_of(paths.resolve("/here", at))))
        file_details.make_symlink(system.any_path(target), system.any_path(at))
      } catch e {
        panic("{e}")
      }
    )
}

pub fn delete(path: Str) {
  main_host().run_function(() => io.remove_tree(system.any_path(path)) catch e { panic("{e}") })
}

pub fn make_unreadable(path: Str) {
  main_host()
    .run_function(() => file_details.chmod(system.any_path(path), 0) catch e { panic("{e}") })
}

pub fn ignore_case() { main_host().edit_disk(disk => disk.ignores_case = true) }

// Starts a command, and kills it as soon as there's a file at `path`.
pub fn kill_on_arrival(arguments: Str, path: Str) {
  set_disk_fault(:slow(10ms))
  process = start_command(arguments)
  while read_file(path) is none { wait(5ms) }
  process.signal(:kill)
  _ = process.wait_for_exit(1m)
}

// Every file on the disk, hidden ones too.
pub fn disk_contents() -> List<(Text, List<u8>)> {
  main_host().edit_disk(disk => disk.files.map((path, bytes) => (copy path, copy bytes)).sorted())
}

pub fn names_in(folder: Str) -> List<Text> {
  disk_contents().filter_map(file => paths.below(folder, file.0))
}

// Unlike `read_file`, this follows links.
pub fn text_at(path: Str) -> Text {
  main_host().run_function(() => io.read_text(system.any_path(path)) catch e { panic("{e}") })
}

pub fn expect_output(arguments: Str, lines: [Str]) {
  expect run_command(arguments) == CommandResult { stdout: lines.map(line => "{line}\n").join("") }
}

pub fn expect_files(expected: [Text]) {
  expect disk_contents().map(file => copy file.0) == expected
}

pub fn expect_refusal(arguments: Str, message: Str) {
  before = disk_contents()
  expect run_command(arguments) == CommandResult { exit_code: 1, stderr: "negatives: {message}\n" }
  expect disk_contents() == before
}

// Runs a command that finds every file already there, and expects it not to write at all.
pub fn expect_all_there(arguments: Str) {
  before = main_host().edit_disk(disk => disk.changes_tried)
  done = run_command(arguments)
  expect done == CommandResult { stdout: done.stdout } and not done.stdout.is_empty()
  expect done.stdout.lines()
    .all(line => line.contains(" is already at ") or line.contains(" stays "))
  expect main_host().edit_disk(disk => disk.changes_tried) == before
}

pub fn utf16(text: Str) -> List<u8> { text.to_utf16().flat_map(unit => copy unit.le_bytes()[..]) }

test "an unfinished change of another archive's stops every command" with scenarios {
  with_names(
    ["in/a.xmp", "in/.negatives-7-old-0"],
    () => expect_refusal(
      "check",
      "in/.negatives-7-old-0 belongs to an unfinished change; run a command in the archive where it began",
    ),
  )
}

test "whatever fails, a frame comes back from the bin to its note, or stays there" with scenarios {
  with_texts(
    [(".discarded/f3.tif", "scan"), ("f3.txt", ".discarded/f3.tif beats f4.tif."), ("f4.tif", "")],
    () => check_all_or_nothing("move .discarded/f3.tif .", reads: ["list", "check"]),
  )
}

test "whatever fails, a copy is whole or isn't there" with scenarios {
  with_roll(() => check_all_or_nothing("copy in/b.tif best", reads: ["list", "check"]))
}

test "whatever fails, a family is all in the old place or all in the new" with scenarios {
  with_roll(() => check_all_or_nothing("move in/a.tif 1962", reads: ["list", "check"]))
}

test "whatever fails, a copy outside the archive is whole or isn't there" with scenarios {
  with_roll(() => {
    write_file("stick/b_notes.txt", "someone else's")
    if each(false, true) { main_host().edit_disk(disk => disk.mount("stick")) }

    // The journal is on the stick, so only a command there settles it.
    check_all_or_nothing("-a in copy in/b.tif stick", reads: [
      "-a stick list", "-a stick check", "-a in list",
    ])
  })
}

test "whatever fails, a member that takes another's name doesn't take its contents" with scenarios {
  with_texts(
    [("a.tif", "scan"), ("a.pp3", "first"), ("a_x.pp3", "a.tif"), ("a_x_x.pp3", "a.tif a_x.pp3")],
    () => check_all_or_nothing("rename a.tif a_x", reads: ["list", "check"]),
  )
}

test "whatever fails, a family and the last use of a shared companion go to the bin together"
    with scenarios {
  with_roll(() => {
    expect run_command("discard in/a.tif").exit_code == 0
    check_all_or_nothing("discard in/b.tif", reads: ["list", "check"])
  })
}

test "two frames that share companions are changed at once as if one after the other"
    with scenarios {
  set_time_limit(120s)
  (first, second) = each(
    ("move in/a.tif 1962", "move in/b.tif 1962"),
    ("discard in/a.tif", "discard in/b.tif"),
    ("rename in/a.tif gran", "rename in/b.tif gran"),
    ("move in/a.tif 1962", "discard in/a.tif"),
    ("move in/a.tif 1962", "copy in/a.tif 1962"),
    ("move in/a.tif 1962", "list"),
  )
  with_roll(() => check_concurrent(first, second))
}

test "two copies outside the archive are made as if one after the other" with scenarios {
  set_time_limit(120s)
  second =
    each("-a in copy in/a.tif stick", "-a stick copy stick/c.tif in", "-a in discard in/a.tif")
  with_texts(
    [("in/a.tif", "scan a"), ("in/a.pp3", "a.tif"), ("stick/c.tif", "scan c")],
    () => check_concurrent("-a in copy in/a.tif stick", second),
  )
}

test "after Ctrl-C, the family is whole without another command" with scenarios {
  with_roll(() => {
    before = disk_contents()
    set_disk_fault(:slow(10ms), optional: true)  // The earliest signal comes before any sync.
    process = start_command("move in/a.tif 1962")
    delay = each(0..=12)
    wait(50ms * delay)
    process.signal(:int)
    _ = process.wait_for_exit(1m)
    if delay == 12 { expect disk_contents() != before }  // So no stage was left out.
    if disk_contents() != before {
      expect_files([
        "1962/a.tif", "1962/a.xmp", "1962/prints/a.jpg", "in/b.tif", "in/b.xmp", "in/roll.txt",
        "in/warm.pp3",
      ])
    }
  })
}

// Saves `edited` just before the command's nth file operation, and expects the word "mine" in it
// to be on the disk afterward. Returns false if the command ended before that operation.
fn expect_edit_kept(command: Str, operation: Int, path: Str, edited: Str) -> Bool {
  (_, editor) = sim.pause_at_file_operation(
    operation,
    1m,
    () => run_command(command),
    _ => write_file(path, edited),
  )

  if editor is none { return false }
  expect disk_contents().any(file => file.1.contains("mine"))
  true
}

test "an edit that's saved during a move isn't lost" with scenarios {
  set_time_limit(120s)
  (path, edited) = each(
    ("in/roll.txt", "Gran is in a.tif and b.tif, with a dog of mine."),
    ("in/a.xmp", `<x from="a.tif" preset="mine.pp3"/>`),  // Only its date shows the change.
    ("1962/a.xmp", "<mine/>"),
  )
  operation = each(1..=421)
  with_roll(() => {
    was_saved = expect_edit_kept("move in/a.tif 1962", operation, path, edited)
    if operation == 421 { expect not was_saved }  // So no operation was left out.
  })
}

test "an edit that's saved while a move is being put back isn't lost" with scenarios {
  operation = each(1..=300)
  with_roll(() => {
    kill_on_arrival("move in/a.tif 1962", "1962/a.xmp")
    was_saved = expect_edit_kept("check", operation, "1962/a.xmp", "<mine/>")
    if operation == 300 { expect not was_saved }  // So no operation was left out.
    expect read_file("in/a.xmp") == `<x from="a.tif" preset="warm.pp3"/>`
  })
}

test "whatever fails, the frames of one command all go or are all put back" with scenarios {
  command = each("move in out", "discard in out", "copy in out")
  with_texts(two_frames, () => check_all_or_nothing(command, reads: ["list", "check"]))
}

test "whatever fails, a roll's copy outside the archive is whole or isn't there" with scenarios {
  with_texts(two_frames, () => {
    check_all_or_nothing("-a in copy in out", reads: ["-a out list", "-a out check"])
  })
}

test "a roll and another change are made as if one after the other" with scenarios {
  set_time_limit(120s)
  second = each("discard in/a.tif", "move out in")
  with_texts(two_frames, () => check_concurrent("move in out", second))
}

test "whatever fails, --new brings all the new files or none, and keeps the others" with scenarios {
  (command, reader) = each(("copy --new in out", ""), ("-a in copy --new in out", "-a out "))
  with_texts(half_copied, () => check_all_or_nothing(command, reads: [
    "{reader}list",
    "{reader}check",
  ]))
}

test "two copies with --new are made as if one after the other" with scenarios {
  set_time_limit(120s)
  (first, second) = each(
    ("-a in copy --new in out", "-a in copy --new in out"),
    ("-a in copy --new in out", "-a out discard out/a.tif"),
  )
  with_texts(half_copied, () => check_concurrent(first, second))
}

const two_to_copy: List<(Text, Text)> = [
  ("in/f1.tif", "one"),
  ("in/f1.txt", "Gran"),
  ("in/f2.tif", "two"),
  ("stick/.keep", ""),
]

// Kills the copy once f1's files have their names in `folder`, and before f2's has.
fn interrupt_copy_to(folder: Str) {
  kill_on_arrival("-a in copy in/f1.tif in/f2.tif {folder}", "{folder}/f1.txt")
  expect read_file("{folder}/f2.tif") is none
}

test "an interrupted copy keeps the files whose originals have been discarded since"
    with scenarios {
  is_discarded = each(true, false)
  with_texts(two_to_copy, () => {
    interrupt_copy_to("stick")
    if is_discarded {
      expect run_command("-a in discard in/f1.tif").exit_code == 0
      delete("in/.discarded")
    }

    done = run_command("-a in copy --new in/f2.tif stick")
    expect done.exit_code == 0
    kept: List<Text> = if is_discarded { ["f1.tif.kept", "f1.txt.kept"] } else { [] }
    expect names_in("stick") == [Text(".keep")] + kept + [Text("f2.tif")]
    expect kept.all(name => done.stderr.contains(name))
  })
}

test "whichever command puts an interrupted copy back keeps a file whose original has gone"
    with scenarios {
  (folder, command) = each(
    ("in/album", "-a in check"),
    ("in/album", "-a in -n discard in/f2.tif"),
    ("stick", "-a stick check"),
    ("stick", "-a in -n copy in/f2.tif stick"),
  )
  with_texts(two_to_copy, () => {
    interrupt_copy_to(folder)
    delete("in/f1.tif")
    done = run_command(command)
    expect done.exit_code == 0 and done.stderr.contains("f1.tif.kept")
    expect names_in(folder).filter(name => name != ".keep") == ["f1.tif.kept"]
    expect read_file("{folder}/f1.tif.kept") == "one"
  })
}

test "an edit that's saved to an original while it's copied leaves no copy behind" with scenarios {
  operation = each(1..=250)
  with_texts([("in/f1.tif", "one"), ("stick/.keep", "")], () => {
    (done, editor) = sim.pause_at_file_operation(
      operation,
      1m,
      () => run_command("-a in copy in/f1.tif stick"),
      _ => write_file("in/f1.tif", "two"),
    )

    if operation == 250 { expect editor is none }  // So no operation was left out.
    expect names_in("stick") == if done.exit_code == 0 { [".keep", "f1.tif"] } else { [".keep"] }
  })
}
