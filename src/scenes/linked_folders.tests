// Paths that lead through links to folders, in a text or on the command line.
import server/scenarios { main_host, read_file, run_command }
import ../main { expect_output, make_link, text_at, with_files, with_texts }
import ../paths

// f1 and f2 share warm.icc, and f1 names it by way of `folder`.
fn with_profile_behind(folder: Str, scene: fn()) {
  with_texts(
    [
      ("f1.tif", "scan"),
      ("f1.pp3", "Profile={folder}/warm.icc\n"),
      ("f2.tif", "scan"),
      ("f2.pp3", "Profile=warm.icc\n"),
      ("warm.icc", "profile"),
    ],
    () => {
      make_link("/home/me/Pictures", "/here")
      make_link("here", ".")
      scene()
    },
  )
}

test "a profile that a frame names through a linked folder is spared, and follows it"
    with scenarios {
  (link, from_1962) = each(("/home/me/Pictures", "/home/me/Pictures"), ("here", "../here"))
  with_profile_behind(link, () => {
    expect_output("discard f2.tif", [
      "f2.tif -> .discarded/f2.tif",
      "f2.pp3 -> .discarded/f2.pp3",
      "warm.icc stays (shared)",
      "updated references in .discarded/f2.pp3",
    ])
    expect run_command("move f1.tif 1962").stdout.contains("warm.icc -> 1962/warm.icc\n")
    expect read_file("1962/f1.pp3") == "Profile={from_1962}/1962/warm.icc\n"
  })
}

test "a new folder may be spelled through a link" with scenarios {
  verb = each("move", "copy")
  link = each("/home/me/Pictures", "here", "here/here")
  with_profile_behind(".", () => {
    output = run_command("{verb} f2.tif {link}/1962/june").stdout
    expect output.starts_with("f2.tif -> 1962/june/f2.tif\n")
  })
}

test "a path keeps its spelling up to the last link that its file is still under" with scenarios {
  (file_name, before, after) = each(
    ("n.ini", "/home/Léa//Pictures/./in/a.tif", "/home/Léa//Pictures/M & D/a.tif"),
    ("n.ini", "/home/Léa/Pictures/best/a.tif", "/home/Léa/Pictures/M & D/a.tif"),
    ("n.ini", "/here/best/a.tif", "/here/M & D/a.tif"),
    ("n.ini", "./best/a.tif", "./M & D/a.tif"),
    ("n.ini", "best/../in/a.tif", "M & D/a.tif"),
    (
      "n.md",
      "[x](/home/L%c3%a9a/Pictures/in/a.tif)",
      "[x](/home/L%c3%a9a/Pictures/M%20%26%20D/a.tif)",
    ),
    (
      "n.xmp",
      "/home/L&#233;a/Pictures&#47;in/a.tif",
      "/home/L&#233;a/Pictures&#47;M &amp; D/a.tif",
    ),
    (
      "n.json",
      `"..\/home\/L\u00e9a\/Pictures\/in\/a.tif"`,
      `"..\/home\/L\u00e9a\/Pictures\/M & D/a.tif"`,
    ),
  )
  with_files([("in/a.tif", ""), ("b.tif", ""), (file_name, "{before}\nb.tif")], () => {
    make_link("/home/Léa/Pictures", "/here")
    make_link("best", "in")
    expect run_command("move in/a.tif 'M & D'").exit_code == 0
    expect read_file(file_name) == "{after}\nb.tif"
  })
}

test "a link to a file isn't followed, and a lookup that fails is no error" with scenarios {
  path = each("/home/best.icc", "/home/loop/warm.icc", "/home/gone/warm.icc", "/home/shut/warm.icc")
  with_files([("a.tif", ""), ("a.pp3", "Profile={path}"), ("warm.icc", "")], () => {
    make_link("/home/best.icc", "/here/warm.icc")
    make_link("/home/loop", "loop")
    make_link("/home/gone", "/nowhere")
    make_link("/home/shut", "/here")
    main_host().edit_disk(disk => disk.denied = ["/home/shut"])
    expect_output("check", ["stray warm.icc"])
  })
}

// The ways from one folder to another, other than `..`. The archive is /here.
table Way  | from: Str         | word: Str  | to: Str           | link_target: Str? {
  archive  | ""                | "here"     | "/here"           | none
  homes    | ""                | "home"     | "/home"           | none
  own      | "/home"           | "my home"  | "/home/my home"   | none
  year     | "/here"           | "1962"     | "/here/1962"      | none
  month    | "/here/1962"      | "june"     | "/here/1962/june" | none
  hidden   | "/here"           | ".links"   | "/here/.links"    | none
  pictures | "/home/my home"   | "Pictures" | "/here"           | "/here"
  chained  | "/home"           | "My June"  | "/here/1962/june" | "my home/Pictures/best"
  itself   | "/here"           | "same"     | "/here"           | "."
  best     | "/here"           | "best"     | "/here/1962/june" | "1962/june"
  upward   | "/here/1962/june" | "up"       | "/here/1962"      | ".."
  outward  | "/here/1962"      | "out"      | "/home"           | "../../home"
  unseen   | "/here/.links"    | "mine"     | "/home/my home"   | "/home/my home"
}

// A path to `end` that first wanders about, and each link that it passes: how that's spelled, and
// where it leads.
fn wander(start: Str, turns: [u8], end: Str) -> (Text, List<(Text, Text)>) {
  var path: Text = if start.is_empty() { "/" } else { "" }
  var folder: Text = start, passed = List<(Text, Text)>()
  for turn in turns {
    ways = Way.all.filter(way => way.from == folder)
    if ways.get(Int(turn) % (ways.size + 1)) is some(way) {
      path.add("{way.word}/")
      folder = way.to
      if way.link_target is not none { passed.push((path, folder)) }
    } else {
      path.add("../")
      folder = paths.folder_of(folder)
    }
  }

  (path + paths.relative(folder, end), passed)
}

// The simulated machine says where a path leads.
test "whichever linked folders a path leads through, its file is spared and it's kept up" (
  to_profile: [u8; 6],
  to_folder: [u8; 4],
  is_absolute: Bool,
  choice: u8,
) with scenarios {
  (path, passed) =
    wander(if is_absolute { "" } else { "/here" }, to_profile, "/here/1962/june/warm.icc")
  new_folder = ["/here/new", "/here/1962/new", "/here/1962/june/new"][Int(choice) % 3]
  with_texts(
    [
      ("f1.tif", "scan"),
      ("f1.pp3", "Profile={path}"),
      ("f2.tif", "scan"),
      ("f2.pp3", "Profile=1962/june/warm.icc"),
      ("1962/june/warm.icc", "profile"),
    ],
    () => {
      for way in Way.all {
        if way.link_target is some(target) { make_link("{way.from}/{way.word}", target) }
      }

      expect text_at(path) == "profile"
      expect run_command("discard f2.tif").stdout.contains("warm.icc stays (shared)")

      (typed, _) = wander("/here", to_folder, new_folder)
      expect run_command("move f1.tif '{typed}'").exit_code == 0
      expect text_at("{new_folder}/warm.icc") == "profile"
      new_path = text_at("{new_folder}/f1.pp3").trim_prefix("Profile=")
      expect text_at(if is_absolute { new_path } else { "{new_folder}/{new_path}" }) == "profile"

      link = passed.last_where(((_, folder)) => new_folder.starts_with("{folder}/"))
      if link is some((spelled, folder)) {
        rest = "{new_folder}/warm.icc".trim_prefix("{folder}/")
        kept = if is_absolute { spelled } else { paths.name_of(spelled.trim_suffix("/")) + "/" }
        expect new_path.ends_with("{kept}{rest}") and new_path.starts_with("/") == is_absolute
      } else {
        expect new_path == if is_absolute { "{new_folder}/warm.icc" } else { "warm.icc" }
      }
    },
  )
}
