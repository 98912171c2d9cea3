// Commands that fail or are interrupted, and how the next one puts things right.
import server/scenarios {
  check_all_or_nothing, main_host, read_file, run_command, set_disk_fault, start_command, wait,
  write_file,
}
import ../main {
  delete, disk_contents, expect_files, expect_refusal, half_copied, kill_on_arrival, names_in,
  two_frames, with_names, with_roll, with_texts,
}

test "whatever fails, a family is all in the old place or all in the new" with scenarios {
  with_roll(() => check_all_or_nothing("move in/a.tif 1962", reads: ["list", "check"]))
}

test "whatever fails, a member that takes another's name doesn't take its contents" with scenarios {
  with_texts(
    [("a.tif", "scan"), ("a.pp3", "first"), ("a_x.pp3", "a.tif"), ("a_x_x.pp3", "a.tif a_x.pp3")],
    () => check_all_or_nothing("rename a.tif a_x", reads: ["list", "check"]),
  )
}

test "whatever fails, a family and the last use of a shared companion go to the bin together"
    with scenarios {
  with_roll(() => {
    expect run_command("discard in/a.tif").exit_code == 0
    check_all_or_nothing("discard in/b.tif", reads: ["list", "check"])
  })
}

test "whatever fails, a frame comes back from the bin to its note, or stays there" with scenarios {
  with_texts(
    [(".discarded/f3.tif", "scan"), ("f3.txt", ".discarded/f3.tif beats f4.tif."), ("f4.tif", "")],
    () => check_all_or_nothing("move .discarded/f3.tif .", reads: ["list", "check"]),
  )
}

test "whatever fails, the frames of one command all go or are all put back" with scenarios {
  command = each("move in out", "discard in out", "copy in out")
  with_texts(two_frames, () => check_all_or_nothing(command, reads: ["list", "check"]))
}

test "whatever fails, a copy is whole or isn't there" with scenarios {
  with_roll(() => check_all_or_nothing("copy in/b.tif best", reads: ["list", "check"]))
}

test "whatever fails, a copy outside the archive is whole or isn't there" with scenarios {
  with_roll(() => {
    write_file("stick/b_notes.txt", "someone else's")
    if each(false, true) { main_host().edit_disk(disk => disk.mount("stick")) }

    // The journal is on the stick, so only a command there settles it.
    check_all_or_nothing("-a in copy in/b.tif stick", reads: [
      "-a stick list", "-a stick check", "-a in list",
    ])
  })
}

test "whatever fails, a roll's copy outside the archive is whole or isn't there" with scenarios {
  with_texts(two_frames, () => {
    check_all_or_nothing("-a in copy in out", reads: ["-a out list", "-a out check"])
  })
}

test "whatever fails, --new brings all the new files or none, and keeps the others" with scenarios {
  (command, reader) = each(("copy --new in out", ""), ("-a in copy --new in out", "-a out "))
  with_texts(half_copied, () => check_all_or_nothing(command, reads: [
    "{reader}list",
    "{reader}check",
  ]))
}

test "after Ctrl-C, the family is whole without another command" with scenarios {
  with_roll(() => {
    before = disk_contents()
    set_disk_fault(:slow(10ms), optional: true)  // The earliest signal comes before any sync.
    process = start_command("move in/a.tif 1962")
    delay = each(0..=12)
    wait(50ms * delay)
    process.signal(:int)
    _ = process.wait_for_exit(1m)
    if delay == 12 { expect disk_contents() != before }  // So no stage was left out.
    if disk_contents() != before {
      expect_files([
        "1962/a.tif", "1962/a.xmp", "1962/prints/a.jpg", "in/b.tif", "in/b.xmp", "in/roll.txt",
        "in/warm.pp3",
      ])
    }
  })
}

test "an unfinished change of another archive's stops every command" with scenarios {
  with_names(
    ["in/a.xmp", "in/.negatives-7-old-0"],
    () => expect_refusal(
      "check",
      "in/.negatives-7-old-0 belongs to an unfinished change; run a command in the archive where it began",
    ),
  )
}

const two_to_copy: List<(Text, Text)> = [
  ("in/f1.tif", "one"),
  ("in/f1.txt", "Gran"),
  ("in/f2.tif", "two"),
  ("stick/.keep", ""),
]

// Kills the copy once f1's files have their names in `folder`, and before f2's has.
fn interrupt_copy_to(folder: Str) {
  kill_on_arrival("-a in copy in/f1.tif in/f2.tif {folder}", "{folder}/f1.txt")
  expect read_file("{folder}/f2.tif") is none
}

test "an interrupted copy keeps the files whose originals have been discarded since"
    with scenarios {
  is_discarded = each(true, false)
  with_texts(two_to_copy, () => {
    interrupt_copy_to("stick")
    if is_discarded {
      expect run_command("-a in discard in/f1.tif").exit_code == 0
      delete("in/.discarded")
    }

    done = run_command("-a in copy --new in/f2.tif stick")
    expect done.exit_code == 0
    kept: List<Text> = if is_discarded { ["f1.tif.kept", "f1.txt.kept"] } else { [] }
    expect names_in("stick") == [Text(".keep")] + kept + [Text("f2.tif")]
    expect kept.all(name => done.stderr.contains(name))
  })
}

test "whichever command puts an interrupted copy back keeps a file whose original has gone"
    with scenarios {
  (folder, command) = each(
    ("in/album", "-a in check"),
    ("in/album", "-a in -n discard in/f2.tif"),
    ("stick", "-a stick check"),
    ("stick", "-a in -n copy in/f2.tif stick"),
  )
  with_texts(two_to_copy, () => {
    interrupt_copy_to(folder)
    delete("in/f1.tif")
    done = run_command(command)
    expect done.exit_code == 0 and done.stderr.contains("f1.tif.kept")
    expect names_in(folder).filter(name => name != ".keep") == ["f1.tif.kept"]
    expect read_file("{folder}/f1.tif.kept") == "one"
  })
}
