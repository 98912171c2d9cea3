// The project's documents say each thing once, so that a rule has one place to be corrected.

const readme: [u8] = embed "../README.md"

test "README.md says once whose a companion is, and warns of doubts only among its limits" {
  text = readme.utf8_lossy()
  expect text.count("## Whose companion is it?") == 1

  warning = "A doubt isn't remembered."
  limits = text.split_text("\n## ").first_where(section => section.starts_with("Limits\n"))
    else panic("README.md has no limits")
  expect text.count(warning) == 1 and limits.contains(warning)
}
