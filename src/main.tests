// What the tests in scenes/ share. They run the real main on a simulated machine, whose current
// folder is /here.
import file_details
import server/scenarios {
  CommandResult, main_host, read_file, run_command, set_disk_fault, start_command, wait, write_file,
}

pub fn with_files(files: [(Str, [u8])], scene: fn()) {
  scenarios.run(main, autostart: false, files: files, scene)
}

pub fn with_texts(texts: [(Text, Text)], scene: fn()) {
  with_files([], () => {
    for (path, text) in texts { write_file(path, text) }
    scene()
  })
}

// Each file holds its own first name, in a form that isn't a reference.
pub fn with_names(file_names: [Str], scene: fn()) {
  contents = file_names.map(name => "\0{name}")
  with_files(List.filled_by(file_names.size, i => (file_names[i], contents[i].bytes)), scene)
}

pub const roll: List<(Text, Text)> = [
  ("in/a.tif", "scan a"),
  ("in/a.xmp", `<x from="a.tif" preset="warm.pp3"/>`),
  ("in/b.tif", "scan b"),
  ("in/b.xmp", `<x from="b.tif" preset="warm.pp3"/>`),
  ("in/prints/a.jpg", "print"),
  ("in/roll.txt", "Gran is in a.tif and b.tif."),
  ("in/warm.pp3", "warmth=3"),
]

pub fn with_roll(scene: fn()) { with_texts(roll, scene) }

pub const two_frames: List<(Text, Text)> = [
  ("in/a.tif", "scan a"),
  ("in/b.tif", "scan b"),
  ("in/roll.txt", "a.tif b.tif"),
  ("out/b.tif", "another scan"),
]

pub const half_copied: List<(Text, Text)> = [
  ("in/a.tif", "scan a"),
  ("in/b.tif", "scan b"),
  ("in/prints/a.jpg", "print"),
  ("in/roll.txt", "a.tif b.tif"),
  ("out/a.tif", "scan a"),
  ("out/roll.txt", "a.tif b.tif"),
]

pub fn make_link(at: Str, target: Str) {
  main_host()
    .run_function(
      () => {
        io.make_folders(system.any_path(paths.folder_of(paths.resolve("/here", at))))
        file_details.make_symlink(system.any_path(target), system.any_path(at))
      } catch e {
        panic("{e}")
      }
    )
}

pub fn delete(path: Str) {
  main_host().run_function(() => io.remove_tree(system.any_path(path)) catch e { panic("{e}") })
}

pub fn make_unreadable(path: Str) {
  main_host()
    .run_function(() => file_details.chmod(system.any_path(path), 0) catch e { panic("{e}") })
}

pub fn ignore_case() { main_host().edit_disk(disk => disk.ignores_case = true) }

// Starts a command, and kills it as soon as there's a file at `path`.
pub fn kill_on_arrival(arguments: Str, path: Str) {
  set_disk_fault(:slow(10ms))
  process = start_command(arguments)
  while read_file(path) is none { wait(5ms) }
  process.signal(:kill)
  _ = process.wait_for_exit(1m)
}

// Every file on the disk, hidden ones too.
pub fn disk_contents() -> List<(Text, List<u8>)> {
  main_host().edit_disk(disk => disk.files.map((path, bytes) => (copy path, copy bytes)).sorted())
}

pub fn names_in(folder: Str) -> List<Text> {
  disk_contents().filter_map(file => paths.below(folder, file.0))
}

// Unlike `read_file`, this follows links.
pub fn text_at(path: Str) -> Text {
  main_host().run_function(() => io.read_text(system.any_path(path)) catch e { panic("{e}") })
}

pub fn expect_output(arguments: Str, lines: [Str]) {
  expect run_command(arguments) == CommandResult { stdout: lines.map(line => "{line}\n").join("") }
}

pub fn expect_files(expected: [Text]) {
  expect disk_contents().map(file => copy file.0) == expected
}

pub fn expect_refusal(arguments: Str, message: Str) {
  before = disk_contents()
  expect run_command(arguments) == CommandResult { exit_code: 1, stderr: "negatives: {message}\n" }
  expect disk_contents() == before
}

// Runs a command that finds every file already there, and expects it not to write at all.
pub fn expect_all_there(arguments: Str) {
  before = main_host().edit_disk(disk => disk.changes_tried)
  done = run_command(arguments)
  expect done == CommandResult { stdout: done.stdout } and not done.stdout.is_empty()
  expect done.stdout.lines()
    .all(line => line.contains(" is already at ") or line.contains(" stays "))
  expect main_host().edit_disk(disk => disk.changes_tried) == before
}

pub fn utf16(text: Str) -> List<u8> { text.to_utf16().flat_map(unit => copy unit.le_bytes()[..]) }
