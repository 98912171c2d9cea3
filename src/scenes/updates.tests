// How a text's references are updated, and when a change is refused for their sake.
import server/scenarios { read_file, run_command }
import ../main { expect_output, expect_refusal, make_link, with_files, with_texts }

test "a reference keeps its style" with scenarios {
  (file_name, before, after) = each(
    (
      "n.ini",
      "\u{feff}a=./a.tif\r\nb=/here/a.tif\r\n",
      "\u{feff}a=./M & D/a.tif\r\nb=/here/M & D/a.tif\r\n",
    ),
    (
      "n.xmp",
      `<x a="a.tif">file:///here/a.tif</x>`,
      `<x a="M &amp; D/a.tif">file:///here/M%20%26%20D/a.tif</x>`,
    ),
    (
      "n.json",
      `["a\u002etif.x", "a.tif", ".\/b.tif"]`,
      `["a\u002etif.x", "M & D/a.tif", ".\/b.tif"]`,
    ),
    (
      "n.json",
      `["file:\/\/\/here\/a.tif", "http:\/\/here\/a.tif"]`,
      `["file:\/\//here/M%20%26%20D/a.tif", "http:\/\/here\/a.tif"]`,
    ),
    (
      "n.xmp",
      "<x><![CDATA[<b> a.tif]]>a.tif</x>",
      "<x><![CDATA[<b> M & D/a.tif]]>M &amp; D/a.tif</x>",
    ),
    ("n.md", "[gran](a.tif) aa.tif", "[gran](M%20%26%20D/a.tif) aa.tif"),
  )
  with_files([("a.tif", ""), ("b.tif", ""), (file_name, "{before} b.tif")], () => {
    expect run_command("move a.tif 'M & D'").exit_code == 0
    expect read_file(file_name) == "{after} b.tif"
  })
}

test "a new title is escaped as each text's syntax needs" with scenarios {
  with_texts(
    [
      ("f1.tif", "scan"),
      ("f1.json", "\{\"from\": \"./f1.tif\"}\n"),
      ("f1.md", "[the scan](f1.tif)\n"),
      ("f1.xmp", "<x from=\"f1.tif\"/>\n"),
    ],
    () => {
      expect_output("rename f1.tif 'Mum & Dad.tif'", [
        "f1.tif -> Mum & Dad.tif",
        "f1.json -> Mum & Dad.json",
        "f1.md -> Mum & Dad.md",
        "f1.xmp -> Mum & Dad.xmp",
        "updated references in Mum & Dad.json",
        "updated references in Mum & Dad.md",
        "updated references in Mum & Dad.xmp",
      ])
      expect read_file("Mum & Dad.json") == "\{\"from\": \"./Mum & Dad.tif\"}\n"
      expect read_file("Mum & Dad.md") == "[the scan](Mum%20%26%20Dad.tif)\n"
      expect read_file("Mum & Dad.xmp") == "<x from=\"Mum &amp; Dad.tif\"/>\n"
    },
  )
}

test "the words before a path aren't part of it" with scenarios {
  (file_name, before, behind) = each(
    ("roll.txt", "Gran at the lake is also in ", "\n"),
    ("roll.xmp", "<note>Gran is also in ", "</note>"),
  )
  note = "1962/june/{file_name}"
  with_files(
    [("f3.tif", "scan"), ("1962/june/f3.tif", "scan"), (note, "{before}../../f3.tif{behind}")],
    () => {
      expect_output("rename 1962/june/f3.tif lake", ["1962/june/f3.tif -> 1962/june/lake.tif"])
      expect read_file(note) == "{before}../../f3.tif{behind}"

      expect_output("rename f3.tif Gran", ["f3.tif -> Gran.tif", "updated references in {note}"])
      expect read_file(note) == "{before}../../Gran.tif{behind}"
    },
  )
}

test "the end of another file's name isn't updated, even after an XML escape" with scenarios {
  settings = `<x from="/stick/L&#233;a.tif"/>`
  with_files([("a.tif", ""), ("b.tif", ""), ("b.xmp", settings.bytes)], () => {
    expect_output("rename a.tif gran", ["a.tif -> gran.tif"])
    expect read_file("b.xmp") == settings
  })
}

test "in quotes, a path after a word stays recognizable as a path" with scenarios {
  with_files(
    [("a.tif", ""), ("in/b.tif", ""), ("in/b.xmp", `<x f="b.tif" n="like ../a.tif"/>`)],
    () => {
      expect run_command("move a.tif in").exit_code == 0
      expect read_file("in/b.xmp") == `<x f="b.tif" n="like ./a.tif"/>`
    },
  )
}

test "the key before a path doesn't change which preset it names" with scenarios {
  with_files(
    [
      ("warm.pp3", "Warmth=1\n"),
      ("1962/june/warm.pp3", "Warmth=2\n"),
      ("1962/june/f1.tif", "scan"),
      ("1962/june/f1.pp3", "Preset=../../warm.pp3\n"),
    ],
    () => {
      expect_output("move 1962/june/f1.tif 1963", [
        "1962/june/f1.tif -> 1963/f1.tif",
        "1962/june/f1.pp3 -> 1963/f1.pp3",
        "warm.pp3 -> 1963/warm.pp3",
        "updated references in 1963/f1.pp3",
      ])
      expect read_file("1963/f1.pp3") == "Preset=warm.pp3\n"
      expect read_file("1963/warm.pp3") == "Warmth=1\n"
    },
  )
}

test "a web address that ends in a scan's name isn't rewritten" with scenarios {
  note = "From https://commons.wikimedia.org/wiki/File:Lake.jpg\n"
    + "Also at http://example.org/get?file=Lake.jpg&size=2\n"
  with_texts([("Lake.jpg", "scan"), ("Lake.txt", note)], () => {
    expect_output("rename Lake.jpg Gran", ["Lake.jpg -> Gran.jpg", "Lake.txt -> Gran.txt"])
    expect read_file("Gran.txt") == note
  })
}

test "a web address ties no note to a frame" with scenarios {
  note = "The same shore as https://commons.wikimedia.org/wiki/File:Lake.jpg\n"
  with_texts([("Lake.jpg", "scan"), ("f2.tif", "scan"), ("f2.txt", note)], () => {
    expect_output("discard Lake.jpg", ["Lake.jpg -> .discarded/Lake.jpg"])
    expect read_file("f2.txt") == note
  })
}

test "a web address ends with its cell or its brackets" with scenarios {
  with_texts(
    [
      ("Lake.jpg", "scan"),
      ("Lake.csv", "https://example.org/get?file=Lake.jpg,Lake.jpg\n"),
      ("Lake.md", "[Source](https://example.org/wiki/File:Lake.jpg) of [the scan](Lake.jpg)\n"),
    ],
    () => {
      expect_output("rename Lake.jpg Gran", [
        "Lake.jpg -> Gran.jpg",
        "Lake.csv -> Gran.csv",
        "Lake.md -> Gran.md",
        "updated references in Gran.csv",
        "updated references in Gran.md",
      ])
      expect read_file("Gran.csv") == "https://example.org/get?file=Lake.jpg,Gran.jpg\n"
      expect read_file("Gran.md")
        == "[Source](https://example.org/wiki/File:Lake.jpg) of [the scan](Gran.jpg)\n"
    },
  )
}

test "after a move, a path that leads out of the archive still leads there" with scenarios {
  with_files([("a.tif", ""), ("edits/a.pp3", "a.tif ../../icc/film.icc")], () => {
    expect run_command("move a.tif out").exit_code == 0
    expect read_file("out/edits/a.pp3") == "a.tif ../../../icc/film.icc"
  })
}

test "after a move, a path into a hidden folder, or through a link, still leads there"
    with scenarios {
  folder = each(".icc", "shortcut")
  with_files(
    [("in/a.tif", ""), ("in/a.pp3", "P=../{folder}/film.icc"), (".icc/film.icc", "")],
    () => {
      make_link("shortcut", ".icc")
      expect run_command("move in/a.tif .").exit_code == 0
      expect read_file("a.pp3") == "P={folder}/film.icc"
      expect run_command("move a.tif out").exit_code == 0
      expect read_file("out/a.pp3") == "P=../{folder}/film.icc"
    },
  )
}

test "a path that leads out of the archive may have its slashes escaped" with scenarios {
  with_files([("a.tif", ""), ("a.json", `["..\/icc\/film.icc"]`)], () => {
    expect run_command("move a.tif out").exit_code == 0
    expect read_file("out/a.json") == `["../../icc\/film.icc"]`
  })
}

test "a folder with a dot in its name isn't taken for a file before an escaped slash"
    with scenarios {
  with_files(
    [("in/a.tif", ""), ("in/a.json", `[".icc/a.icc", ".icc\/a.icc"]`), ("in/.icc/a.icc", "")],
    () => {
      expect run_command("move in/a.tif out").exit_code == 0
      expect read_file("out/a.json") == `["../in/.icc/a.icc", "../in/.icc\/a.icc"]`
    },
  )
}

test "a text may have both a relative and an absolute path to one file outside" with scenarios {
  with_files([("a.tif", ""), ("a.pp3", "In=../icc/film.icc\nOut=/icc/film.icc")], () => {
    expect run_command("move a.tif out").exit_code == 0
    expect read_file("out/a.pp3") == "In=../../icc/film.icc\nOut=/icc/film.icc"
  })
}

test "the words after a path to an unknown file are left as they are" with scenarios {
  (file_name, before, rest) = each(
    ("a.txt", "The raw files are in ", "../raw, or see http://example.com"),
    ("a.md", "[These](", "../raw) need film.icc"),
    ("a.md", "[profile](", "../../my%20icc/film.icc)"),
    ("a.xmp", "<x>", "../raw hasn't got film.icc</x>"),
  )
  with_files([("in/a.tif", ""), ("in/{file_name}", "{before}{rest}")], () => {
    expect run_command("move in/a.tif 1962/june").exit_code == 0
    expect read_file("1962/june/{file_name}") == "{before}../{rest}"
  })
}

test "a path to an unknown file takes the shortest way, in its own style" with scenarios {
  with_files(
    [("old box/june/a.tif", ""), ("old box/june/a.md", "[x](../my%20icc/x.icc) ../../out/y.icc")],
    () => {
      expect run_command("move 'old box/june/a.tif' out").exit_code == 0
      expect read_file("out/a.md") == "[x](../old%20box/my%20icc/x.icc) y.icc"
    },
  )
}

test "a stale reference never comes to lead to another frame" with scenarios {
  with_files(
    [
      ("a.tif", ""),
      ("b.tif", ""),
      ("b.pp3", "c.tif"),
      ("out/c.tif", ""),
      ("out/lost.pp3", "a.tif"),
    ],
    () => {
      expect_output("move a.tif out", ["a.tif -> out/a-2.tif"])
      expect_refusal(
        "move b.tif out",
        "/here/b.pp3 would come to refer to /here/out/c.tif, which it doesn't now",
      )
    },
  )
}

test "a stale reference never comes to lead to another frame of the same command" with scenarios {
  with_texts(
    [("a/f1.tif", ""), ("b/f2.tif", ""), ("out/.keep", ""), ("a/f1.txt", "Like f2.tif.")],
    () => {
      expect_refusal(
        "{each("move", "copy")} a b out",
        "/here/a/f1.txt would come to refer to /here/out/f2.tif, which it doesn't now",
      )
    },
  )
}

test "a path that would break a settings file is refused" with scenarios {
  with_files([("a.tif", ""), ("b.tif", ""), ("n.yaml", "['a.tif', 'b.tif']")], () => {
    expect_refusal(
      `move a.tif "gran's"`,
      "a reference to /here/gran's/a.tif can't be written in /here/n.yaml",
    )
    expect_refusal(
      "move a.tif 'x|y'",
      "a reference to /here/x|y/a.tif can't be written in /here/n.yaml",
    )
  })
}

test "a move is refused if it would put a backslash between a setting's double quotes"
    with scenarios {
  with_files([("a.tif", ""), ("b.tif", ""), ("n.toml", `scans = ["a.tif", "b.tif"]`)], () => {
    expect_refusal(
      `move a.tif 'x\y'`,
      `a reference to /here/x\y/a.tif can't be written in /here/n.toml`,
    )
  })
}

test "a rename is refused if it would add a column to a CSV, or end a quote early" with scenarios {
  (file_name, text) =
    each(("n.csv", "a.tif,1962\nb.tif,1963\n"), ("n.toml", "a = 'see ./a.tif'\nb = 'b.tif'\n"))
  with_files([("a.tif", ""), ("b.tif", ""), (file_name, text)], () => {
    expect_refusal(
      `rename a.tif "Gran's, 1962"`,
      "a reference to /here/Gran's, 1962.tif can't be written in /here/{file_name}",
    )
  })
}

test "a rename is refused if it adds a # to a web page, or an accent to a Latin-1 note"
    with scenarios {
  (file_name, text, name) = each(
    ("index.html", concat(["<img src=\"f1.tif\">\n"]), "Gran #2"),
    ("note.txt", concat(["L'", [0xe9], "glise: f1.tif\n"]), "Léa"),
  )
  with_files([("f1.tif", "scan"), (file_name, text)], () => {
    expect_refusal(
      "rename f1.tif '{name}'",
      "a reference to /here/{name}.tif can't be written in /here/{file_name}",
    )
  })
}
