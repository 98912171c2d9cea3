// How `copy --new` finds a shared file on a stick, whichever frame brought it.
import server/scenarios { read_file, run_command, write_file }
import ../main { expect_all_there, ignore_case, with_texts }

fn add_to_album(title: Str) {
  write_file("in/album/{title}.tif", title)
  write_file("in/album/{title}.pp3", "P=../presets/warm.icc")
}

// A frame elsewhere uses the album's profile too.
fn with_album(count: Size, scene: fn()) {
  with_texts(
    [
      ("in/other.tif", "other"),
      ("in/other.pp3", "P=presets/warm.icc"),
      ("in/presets/warm.icc", "profile"),
      ("stick/.keep", ""),
    ],
    () => {
      for n in 1..=count { add_to_album("f{n.zero_pad(2)}") }
      scene()
    },
  )
}

// Returns the profile's name in the settings that a copy of f01 gets, with these files on the
// stick.
fn profile_among(names: [Text], command: Str = "copy --new") -> Text {
  for name in names {
    write_file("stick/presets/{name}", if name.starts_with("0") { "another" } else { "profile" })
  }

  expect run_command("-a in {command} in/album stick").exit_code == 0
  (read_file("stick/f01.pp3") else "").trim_prefix("P=presets/")
}

test "with --new, one new frame doesn't bring the whole album again" with scenarios {
  with_album(36, () => {
    expect run_command("-a in copy --new in/album stick").exit_code == 0
    add_to_album("f37")
    lines = run_command("-a in copy --new in/album stick").stdout.lines().map(line => Text(line))
    expect lines.filter(line => line.contains(" -> "))
      == ["album/f37.tif -> /here/stick/f37.tif", "album/f37.pp3 -> /here/stick/f37.pp3"]
    expect lines.has("presets/warm.icc is already at /here/stick/presets/f36_shared_warm.icc")
    expect read_file("stick/f37.pp3") == "P=presets/f36_shared_warm.icc"
    expect_all_there("-a in copy --new in/album/f01.tif stick")
  })
}

test "of a shared file's copies, --new takes the one with its usual name, or else the first"
    with scenarios {
  (names, taken) = each(
    ("a_shared_warm.icc f02_shared_warm.icc warm.icc", "f02_shared_warm.icc"),
    ("0_shared_warm.icc a_shared_warm.icc Z_shared_warm.icc warm.icc", "Z_shared_warm.icc"),
    ("warm.icc x_shared_warm.icc", "warm.icc"),
    ("a_shared_b_shared_warm.icc", "a_shared_b_shared_warm.icc"),
    (
      "_shared_warm.icc a_warm.icc warm-2.icc a_shared_Warm.icc old/warm.icc",
      "f02_shared_warm.icc",
    ),
  )
  with_album(2, () => expect profile_among(names.split(' ').map(name => Text(name))) == taken)
}

test "a plain copy, or one in the archive, doesn't look for a shared file by other names"
    with scenarios {
  with_album(2, () => {
    expect profile_among(["warm.icc"], "copy") == "f02_shared_warm.icc"
    write_file("in/best/presets/a_shared_warm.icc", "profile")
    expect run_command("-a in copy --new in in/album in/best").stdout
      .contains("presets/warm.icc -> best/presets/warm.icc\n")
  })
}

test "--new doesn't look by other names for a file that's one frame's, or named after one"
    with scenarios {
  name = each("own.icc", "f2_mask.png")
  with_texts(
    [
      ("in/f1.tif", "one"),
      ("in/f1.pp3", "P={name}"),
      ("in/f2.tif", "two"),
      ("in/{name}", "same"),
      ("stick/a_shared_{name}", "same"),
    ],
    () => expect run_command("-a in copy --new in/f1.tif stick").stdout.contains("{name} -> "),
  )
}

test "with --new, a shared file that's there takes no suffix when its frame does" with scenarios {
  with_album(2, () => {
    ignore_case()
    write_file("stick/Presets/f01_shared_WARM.icc", "profile")
    expect run_command("-a in copy --new in/album stick").stdout.count(" -> ") == 4
    write_file("in/album/f02.pp3", "P=../presets/warm.icc\nSharp=1")
    expect run_command("-a in copy --new in/album stick").stdout.count(" -> ") == 2
    expect read_file("stick/f02-2.pp3") == "P=presets/f01_shared_warm.icc\nSharp=1"
    expect_all_there("-a in copy --new in/album stick")
  })
}

test "with --new, two rolls that each have the same profile are found, together or apart"
    with scenarios {
  (earlier, later) = each((["in/a", "in/b"], "in/a in/b"), (["in/a in/b", "in/a"], "in/a in/b"))
  with_texts([("stick/.keep", "")], () => {
    for frame in ["a/a1", "a/a2", "b/b1", "b/b2"] {
      write_file("in/{frame}.tif", frame)
      write_file("in/{frame}.pp3", "P=warm.icc")
      write_file("in/{frame[..1]}/warm.icc", "profile")
    }

    for rolls in earlier {
      expect run_command("-a in copy --new {rolls} stick").exit_code == 0
    }

    expect_all_there("-a in copy --new {later} stick")
  })
}

test "with --new, a shared note is only there if it names the frames as this copy would"
    with scenarios {
  with_texts(
    [
      ("in/f1.tif", "one"),
      ("in/f1.txt", "See roll.txt"),
      ("in/f2.tif", "two"),
      ("in/roll.txt", "f1.tif f2.tif"),
      ("stick/a_shared_roll.txt", "f1.tif f2.tif"),
      ("stick/b_shared_roll.txt", "f1.tif f2-2.tif"),
      ("stick/f2.tif", "another scan"),
    ],
    () => {
      expect run_command("-a in copy --new in stick").stdout
        .contains("roll.txt is already at /here/stick/b_shared_roll.txt\n")
      expect read_file("stick/f1.txt") == "See b_shared_roll.txt"
    },
  )
}

test "with --new, a shared file doesn't hold its title against one that it came with"
    with scenarios {
  with_album(2, () => {
    write_file("in/album/f01.xmp", `<x p="../presets/warm.dcp"/>`)
    write_file("in/presets/warm.dcp", "f01's own")
    expect profile_among(["warm.icc"]) == "warm.icc"
    expect read_file("stick/presets/warm.dcp") == "f01's own"
  })
}

test "with --new, a frame doesn't come again for the sake of a shared file's suffixed copy"
    with scenarios {
  with_album(1, () => {
    expect profile_among(["a_shared_warm.icc", "f01-2_shared_warm.icc"]) == "a_shared_warm.icc"
    expect_all_there("-a in copy --new in/album stick")
  })
}

test "with --new, a frame that needs a suffix anyway takes the shared file's copy with it"
    with scenarios {
  with_album(1, () => {
    write_file("stick/f01.tif", "another scan")
    _ = profile_among(["a_shared_warm.icc", "f01-2_shared_warm.icc"])
    expect read_file("stick/f01-2.pp3") == "P=presets/f01-2_shared_warm.icc"
    expect_all_there("-a in copy --new in/album stick")
  })
}
