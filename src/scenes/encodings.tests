// Texts that aren't in UTF-8.
import server/scenarios { main_host, run_command, write_file }
import ../main {
  disk_contents, expect_all_there, expect_output, expect_refusal, make_link, utf16, with_files,
  with_texts,
}

test "a settings file in UTF-16 is read, and stays in UTF-16" with scenarios {
  with_files([("a.tif", ""), ("job.ini", utf16("\u{feff}File=a.tif\r\n"))], () => {
    expect run_command("rename a.tif mémé").exit_code == 0
    expect main_host().read_file_bytes("job.ini") == utf16("\u{feff}File=mémé.tif\r\n")
  })
}

// f1 uses `profile`, and f2 has this text.
fn with_profile_and_text(profile: Str, file_name: Str, text: [u8], scene: fn()) {
  with_texts(
    [("f1.tif", "one"), ("f1.pp3", "P={profile}"), ("f2.tif", "two"), (profile, "")],
    () => {
      write_file(file_name, text)
      scene()
    },
  )
}

test "a note in Windows-1252 or Latin-1 keeps a profile out of the bin, and is updated"
    with scenarios {
  (open, close): (u8, u8) = each((0x93, 0x94), (0xab, 0xbb))
  start = concat(["Printed with ", [open], "warm.icc", [close], ", like ", [open]])
  with_profile_and_text("warm.icc", "f2.txt", concat([start, "f1.tif", [close], "."]), () => {
    expect_output("discard f1.tif", [
      "f1.tif -> .discarded/f1.tif",
      "f1.pp3 -> .discarded/f1.pp3",
      "f2.txt stays (shared)",
      "warm.icc stays (shared)",
      "updated references in .discarded/f1.pp3",
      "updated references in f2.txt",
    ])
    expect main_host().read_file_bytes("f2.txt")
      == concat([start, ".discarded/f1.tif", [close], "."])
  })
}

fn latin1_settings(folder: Str) -> List<u8> {
  concat([`<?xml version="1.0" encoding="ISO-8859-1"?><x p="`, folder, "s", [0xe9], `pia.icc"/>`])
}

test "a name with an accent is found in Latin-1, and stays in Latin-1" with scenarios {
  (command, settings, folder) =
    each(("discard f1.tif", "f2.xmp", ""), ("move f2.tif 1962", "1962/f2.xmp", "../"))
  with_profile_and_text("sépia.icc", "f2.xmp", latin1_settings(""), () => {
    expect run_command(command).stdout.contains("sépia.icc stays (shared)\n")
    expect main_host().read_file_bytes(settings) == latin1_settings(folder)
  })
}

test "a name in Latin-1 ties a text to the file with those bytes, and to its twin in UTF-8"
    with scenarios {
  ending = each("icc", "tif")
  with_profile_and_text("warm.icc", "f2.txt", concat(["s", [0xe9], "pia.{ending}"]), () => {
    for accent in ["é", "\u{10fee9}"] { write_file("s{accent}pia.{ending}", "") }
    expect_output("check", [])
    expect run_command("list").stdout.count("f2.txt") == if ending == "tif" { 3 } else { 1 }
  })
}

test "a path in Latin-1 keeps its accents through a link, and gains none" with scenarios {
  with_profile_and_text(
    "sépia.icc",
    "f2.txt",
    concat([[0xe9], "t", [0xe9], "/s", [0xe9], "pia.icc"]),
    () => {
      make_link("été", ".")
      expect run_command("discard f1.tif").stdout.contains("sépia.icc stays (shared)\n")
      expect_refusal(
        "move f2.tif Noël",
        "a reference to /here/Noël/sépia.icc can't be written in /here/f2.txt",
      )
      expect run_command("move f2.tif 1962").exit_code == 0
      expect main_host().read_file_bytes("1962/f2.txt")
        == concat(["../", [0xe9], "t", [0xe9], "/1962/s", [0xe9], "pia.icc"])
    },
  )
}

test "with --new, a text's copy is found though it has gained a name that isn't UTF-8"
    with scenarios {
  with_texts([("in/warm.icc", "profile"), ("stick/.keep", "")], () => {
    for frame in ["in/roll/m\u{10fee9}", "in/other/b"] {
      write_file("{frame}.tif", "scan")
      write_file("{frame}.pp3", "P=../warm.icc")
    }

    expect run_command("-a in copy in/roll stick").exit_code == 0
    expect disk_contents().any(file => file.1 == concat(["P=m", [0xe9], "_shared_warm.icc"]))
    expect_all_there("-a in copy --new in/roll stick")
  })
}
