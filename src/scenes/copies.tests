// Plain copies, in the archive and outside it.
import server/scenarios { read_file, run_command, write_file }
import ../main {
  disk_contents, expect_output, expect_refusal, ignore_case, names_in, with_roll, with_texts,
}

test "a copy refers to its own files, and to the originals of the shared ones" with scenarios {
  with_roll(() => {
    before = disk_contents()
    expect run_command("copy in/a.tif in").exit_code == 0
    expect disk_contents().filter(file => not file.0.contains("a-2")) == before
    expect read_file("in/a-2.tif") == "scan a" and read_file("in/prints/a-2.jpg") == "print"
    expect read_file("in/a-2.xmp") == `<x from="a-2.tif" preset="warm.pp3"/>`

    expect run_command("copy in/b.tif best").exit_code == 0
    expect read_file("best/b.xmp") == `<x from="b.tif" preset="../in/warm.pp3"/>`
  })
}

test "copies refer to each other, and a file that they share is copied once" with scenarios {
  with_texts(
    [
      ("f1.tif", "scan"),
      ("f2.tif", "scan"),
      ("f3.tif", "scan"),
      ("f1.txt", "Sharper than f2.tif, softer than f3.tif.\n"),
      ("f1.pp3", "Profile=warm.icc\n"),
      ("f2.pp3", "Profile=warm.icc\n"),
      ("warm.icc", "profile"),
    ],
    () => {
      expect_output("copy f1.tif f2.tif album", [
        "f1.tif -> album/f1.tif",
        "f1.pp3 -> album/f1.pp3",
        "f1.txt -> album/f1.txt",
        "f2.tif -> album/f2.tif",
        "f2.pp3 -> album/f2.pp3",
        "warm.icc -> album/warm.icc",
        "updated references in album/f1.txt",
      ])
      expect read_file("album/f1.txt") == "Sharper than f2.tif, softer than ../f3.tif.\n"
      for n in 1..=2 { expect read_file("album/f{n}.pp3") == "Profile=warm.icc\n" }
    },
  )
}

test "a copy outside the archive takes its own copies of the shared companions" with scenarios {
  with_roll(() => {
    write_file("stick/b_notes.txt", "someone else's")
    before = disk_contents()
    expect run_command("-a in copy in/a.tif stick").exit_code == 0
    expect run_command("-a in copy in/b.tif stick").exit_code == 0
    expect before.all(file => disk_contents().has(file))
    expect_output("-a stick list", [
      "a.tif",
      "  a.xmp",
      "  a_shared_roll.txt",
      "  a_shared_warm.pp3",
      "  prints/a.jpg",
      "b-2.tif",
      "  b-2.xmp",
      "  b-2_shared_roll.txt",
      "  b-2_shared_warm.pp3",
    ])
    expect read_file("stick/a.xmp") == `<x from="a.tif" preset="a_shared_warm.pp3"/>`
    expect read_file("stick/a_shared_roll.txt") == "Gran is in a.tif and ../in/b.tif."

    // The stick may not be mounted, so a folder outside is never made.
    expect_refusal("-a in copy in/a.tif gone", "\"gone\": no such file or folder")
  })
}

test "one copy of a shared file serves all the frames on a stick" with scenarios {
  (scans, count, profile) = each(
    ("in/f1.tif in/f2.tif", 2, "f2_shared_warm.icc"),
    ("in/f1.tif in/f2.tif in/f3.tif", 3, "warm.icc"),
  )
  with_texts([("in/warm.icc", "profile"), ("stick/.keep", "")], () => {
    for n in 1..=3 {
      write_file("in/f{n}.tif", "scan")
      write_file("in/f{n}.pp3", "Profile=warm.icc")
    }

    expect run_command("-a in copy {scans} stick").exit_code == 0
    copies =
      disk_contents().filter(file => file.0.starts_with("stick/") and file.0 != "stick/.keep")
    expect copies.size == 2 * count + 1 and read_file("stick/{profile}") == "profile"
    for n in 1..=count { expect read_file("stick/f{n}.pp3") == "Profile={profile}" }
  })
}

test "a copy to the folder above isn't made if a print would land in the archive" with scenarios {
  with_texts([("prints/f1.tif", "scan"), ("prints/prints/f1_8x10.jpg", "print")], () => {
    expect_refusal(
      "-a prints {each("copy", "-n copy", "copy --new")} prints/f1.tif .",
      "prints/f1_8x10.jpg would land inside the archive, at /here/prints/f1-2_8x10.jpg",
    )
  })
}

test "wherever the archive is, a copy to a folder outside changes no file in it" with scenarios {
  archive = each("photos", "prints", "Prints", "prints/old", "masks", "out/prints")
  folder = each("prints", "prints/old", "masks")
  (command, destination) = (each("copy", "copy --new"), each(".", "out"))
  ignores_case = each(false, true)
  with_texts(
    [("out/.keep", ""), ("{archive}/f1.tif", "scan"), ("{archive}/{folder}/f1.jpg", "")],
    () => {
      if ignores_case { ignore_case() }
      (before, own) = (disk_contents(), names_in(archive))
      done = run_command("-a {archive} {command} {archive}/f1.tif {destination}")
      expect names_in(archive) == own and before.all(file => disk_contents().has(file))

      top: Text = if ignores_case { archive.lower_ascii() } else { archive }
      if "{destination}/{folder}/".trim_prefix("./").starts_with("{top}/") {
        expect done.exit_code == 1 and done.stderr.contains("{folder}/f1.jpg")
        expect disk_contents() == before
      } else {
        expect done.exit_code == 0 and disk_contents().size == before.size + 2
      }
    },
  )
}
