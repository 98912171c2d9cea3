// The project's documents say each thing once, so that a rule has one place to be corrected.

const readme: [u8] = embed "../README.md"
const notes: [u8] = embed "../NOTES.md"
const agents: [u8] = embed "../AGENTS.md"

test "README.md says once whose a companion is, and warns of doubts only among its limits" {
  text = readme.utf8_lossy()
  expect text.count("## Whose companion is it?") == 1

  warning = "A doubt isn't remembered."
  limits = text.split_text("\n## ").first_where(section => section.starts_with("Limits\n"))
    else panic("README.md has no limits")
  expect text.count(warning) == 1 and limits.contains(warning)
}

test "no document has a heading or a sentence twice" {
  expect repeated(each(readme, notes, agents).utf8_lossy()) == []
}

// The headings and sentences that come more than once. A section or a paragraph that was copied and
// then partly reworded still shares some with its original.
fn repeated(markdown: Str) -> List<Text> {
  var counts = Map<Text, Int>()
  for block in markdown.replace("\n- ", "\n\n").split_text("\n\n") {
    for sentence in sentences(block) { counts.increment(sentence) }
  }

  counts.keys().filter(sentence => counts[sentence] > 1)
}

// Splits a heading, a paragraph or an item of a list, and drops its markup and line breaks.
fn sentences(block: Str) -> List<Text> {
  plain = block.trim_chars("#").replace("*", "").words().list().join(" ")
  plain.trim_suffix(".").split_text(". ").filter(part => part != "").map(part => Text(part))
}

expect repeated("## Who?\n\nOne.\n\n### Who?\n\nTwo.\n") == ["Who?"]
expect repeated("**Look\nfirst.** One.\n\n- Two.\n- Three. Look first.\n") == ["Look first"]
expect repeated("Move a.tif.\n\n- Move a.dng.\n\nCopy b.tif.\n\n- Copy b.dng.\n") == []
