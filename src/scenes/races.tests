// Two commands at once, and edits that are saved while one runs.
import sim
import server/scenarios { check_concurrent, read_file, run_command, write_file }
import ../main {
  disk_contents, half_copied, kill_on_arrival, names_in, two_frames, with_roll, with_texts,
}

test "two frames that share companions are changed at once as if one after the other"
    with scenarios {
  set_time_limit(120s)
  (first, second) = each(
    ("move in/a.tif 1962", "move in/b.tif 1962"),
    ("discard in/a.tif", "discard in/b.tif"),
    ("rename in/a.tif gran", "rename in/b.tif gran"),
    ("move in/a.tif 1962", "discard in/a.tif"),
    ("move in/a.tif 1962", "copy in/a.tif 1962"),
    ("move in/a.tif 1962", "list"),
  )
  with_roll(() => check_concurrent(first, second))
}

test "a roll and another change are made as if one after the other" with scenarios {
  set_time_limit(120s)
  second = each("discard in/a.tif", "move out in")
  with_texts(two_frames, () => check_concurrent("move in out", second))
}

test "two copies outside the archive are made as if one after the other" with scenarios {
  set_time_limit(120s)
  second =
    each("-a in copy in/a.tif stick", "-a stick copy stick/c.tif in", "-a in discard in/a.tif")
  with_texts(
    [("in/a.tif", "scan a"), ("in/a.pp3", "a.tif"), ("stick/c.tif", "scan c")],
    () => check_concurrent("-a in copy in/a.tif stick", second),
  )
}

test "two copies with --new are made as if one after the other" with scenarios {
  set_time_limit(120s)
  (first, second) = each(
    ("-a in copy --new in out", "-a in copy --new in out"),
    ("-a in copy --new in out", "-a out discard out/a.tif"),
  )
  with_texts(half_copied, () => check_concurrent(first, second))
}

// Saves `edited` just before the command's nth file operation, and expects the word "mine" in it
// to be on the disk afterward. Returns false if the command ended before that operation.
fn expect_edit_kept(command: Str, operation: Int, path: Str, edited: Str) -> Bool {
  (_, editor) = sim.pause_at_file_operation(
    operation,
    1m,
    () => run_command(command),
    _ => write_file(path, edited),
  )

  if editor is none { return false }
  expect disk_contents().any(file => file.1.contains("mine"))
  true
}

test "an edit that's saved during a move isn't lost" with scenarios {
  set_time_limit(120s)
  (path, edited) = each(
    ("in/roll.txt", "Gran is in a.tif and b.tif, with a dog of mine."),
    ("in/a.xmp", `<x from="a.tif" preset="mine.pp3"/>`),  // Only its date shows the change.
    ("1962/a.xmp", "<mine/>"),
  )
  operation = each(1..=421)
  with_roll(() => {
    was_saved = expect_edit_kept("move in/a.tif 1962", operation, path, edited)
    if operation == 421 { expect not was_saved }  // So no operation was left out.
  })
}

test "an edit that's saved while a move is being put back isn't lost" with scenarios {
  operation = each(1..=300)
  with_roll(() => {
    kill_on_arrival("move in/a.tif 1962", "1962/a.xmp")
    was_saved = expect_edit_kept("check", operation, "1962/a.xmp", "<mine/>")
    if operation == 300 { expect not was_saved }  // So no operation was left out.
    expect read_file("in/a.xmp") == `<x from="a.tif" preset="warm.pp3"/>`
  })
}

test "an edit that's saved to an original while it's copied leaves no copy behind" with scenarios {
  operation = each(1..=250)
  with_texts([("in/f1.tif", "one"), ("stick/.keep", "")], () => {
    (done, editor) = sim.pause_at_file_operation(
      operation,
      1m,
      () => run_command("-a in copy in/f1.tif stick"),
      _ => write_file("in/f1.tif", "two"),
    )

    if operation == 250 { expect editor is none }  // So no operation was left out.
    expect names_in("stick") == if done.exit_code == 0 { [".keep", "f1.tif"] } else { [".keep"] }
  })
}
