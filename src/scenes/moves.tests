// Filing and renaming a frame, and which of its companions follow.
import server/scenarios { main_host, read_file, run_command }
import ../main {
  expect_files, expect_output, expect_refusal, ignore_case, with_files, with_names, with_roll,
  with_texts,
}

test "a family moves together, and a doubtful companion stays" with scenarios {
  with_names(["in/a.tif", "in/a.dng", "in/a.tif.pp3", "in/a.xmp", "in/prints/a.tif.jpg"], () => {
    expect_output("move in/a.tif 1962/june/", [
      "in/a.tif -> 1962/june/a.tif",
      "in/a.tif.pp3 -> 1962/june/a.tif.pp3",
      "in/prints/a.tif.jpg -> 1962/june/prints/a.tif.jpg",
      "in/a.xmp stays (doubtful)",
    ])
    expect_files([
      "1962/june/a.tif", "1962/june/a.tif.pp3", "1962/june/prints/a.tif.jpg", "in/a.dng",
      "in/a.xmp",
    ])
    expect read_file("1962/june/a.tif") == "\0in/a.tif"
    expect_output("move in/a.dng in", ["in/a.dng is already there"])
  })
}

test "a frame can be filed on a disk inside the archive, whose lost+found can't be read"
    with scenarios {
  with_names(["a.tif", "disk/lost+found/#12"], () => {
    main_host().edit_disk(disk => {
      disk.mount("disk")
      disk.denied = ["disk/lost+found/#12"]
    })

    expect_output("move a.tif disk/1962", ["a.tif -> disk/1962/a.tif"])
  })
}

test "a shared companion stays until its last frame moves, and references follow" with scenarios {
  with_roll(() => {
    expect_output("move in/a.tif 1962", [
      "in/a.tif -> 1962/a.tif",
      "in/a.xmp -> 1962/a.xmp",
      "in/prints/a.jpg -> 1962/prints/a.jpg",
      "in/roll.txt stays (shared)",
      "in/warm.pp3 stays (shared)",
      "updated references in 1962/a.xmp",
      "updated references in in/roll.txt",
    ])
    expect read_file("1962/a.xmp") == `<x from="a.tif" preset="../in/warm.pp3"/>`
    expect read_file("in/roll.txt") == "Gran is in ../1962/a.tif and b.tif."

    expect run_command("move in/b.tif 1963").exit_code == 0
    expect read_file("in/roll.txt") == "Gran is in ../1962/a.tif and ../1963/b.tif."
  })
}

test "a shared companion follows the frame that it's named after" with scenarios {
  with_files([("a.tif", ""), ("a_mask.png", ""), ("b.tif", ""), ("b.pp3", "m=a_mask.png")], () => {
    expect run_command("move a.tif out").exit_code == 0
    expect_files(["b.pp3", "b.tif", "out/a.tif", "out/a_mask.png"])
    expect read_file("b.pp3") == "m=out/a_mask.png"
  })
}

test "a companion of one frame that keeps its path isn't called shared" with scenarios {
  with_files([("f1.tif", ""), ("f1.pp3", "Mask=masks/sky.png"), ("masks/sky.png", "")], () => {
    expect_output("rename f1.tif Gran", ["f1.tif -> Gran.tif", "f1.pp3 -> Gran.pp3"])
  })
}

test "a new name goes to every member that carries the old one" with scenarios {
  name = each("'Mum & Dad'", "'Mum & Dad.TIF'")
  with_files(
    [
      ("a.tif", ""),
      ("A.pp3", "icc/film.icc"),
      ("a_01.tif.xmp", `<x f="a.tif"/>`),
      ("icc/film.icc", ""),
      ("prints/a_8x10.jpg", ""),
    ],
    () => {
      expect run_command("rename a.tif {name}").exit_code == 0
      expect_files([
        "Mum & Dad.pp3",
        "Mum & Dad.tif",
        "Mum & Dad_01.tif.xmp",
        "icc/film.icc",
        "prints/Mum & Dad_8x10.jpg",
      ])
      expect read_file("Mum & Dad_01.tif.xmp") == `<x f="Mum &amp; Dad.tif"/>`
    },
  )
}

test "a member may take the name that another is leaving" with scenarios {
  with_files([("a.tif", ""), ("a.pp3", "first"), ("a_x.pp3", "a.tif")], () => {
    expect run_command("rename a.tif a_x").exit_code == 0
    expect (read_file("a_x.pp3"), read_file("a_x_x.pp3")) == (some("first"), some("a_x.tif"))
  })
}

test "a rename can change only the case, even on a disk that ignores it" with scenarios {
  with_names(["gran.tif", "gran.xmp"], () => {
    ignore_case()
    expect_output("rename gran.tif Gran", ["gran.tif -> Gran.tif", "gran.xmp -> Gran.xmp"])
    expect_files(["Gran.tif", "Gran.xmp"])
  })
}

test "a name that would break up the family is refused" with scenarios {
  with_names(["a", "a.tif"], () => {
    for name in ["", ".a", "x/y", " x", "x\"y"] {
      expect_refusal("rename a.tif '{name}'", "'{name}' can't be a scan's name")
    }

    expect_refusal("rename a.tif x_print", "x_print.tif would be taken for a companion")
    expect_refusal("rename a.tif x.jpg", "x.jpg.tif would be taken for a companion")
    expect_refusal(
      "rename a.tif x.y",
      "/here/a would be left with a name that doesn't match its frame's",
    )
  })
}

test "a rename is refused if a word of the new title is a label" with scenarios {
  with_texts([("f1.tif", "scan"), ("f1.txt", "Gran\n")], () => {
    expect_refusal("rename f1.tif 'Gran print'", "Gran print.tif would be taken for a companion")
  })
}
