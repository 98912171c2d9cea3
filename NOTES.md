# Notes

## Open questions about the spec

None.

## Rules that must always hold

README.md's limits say where the program is known to fall short of these.

1. The frames of one command all go, with their whole families, or are all put back, whatever fails
   and whenever the power goes.
2. No file of mine is overwritten or lost, and no edit that I save meanwhile is thrown away. Nor does
   putting back an interrupted change delete the last copy of a file.
3. If a name is taken, every member of that family gets the same new suffix. A shared file that
   `--new` finds outside the archive keeps the name that it has there.
4. A companion that several frames share is never discarded while one of them remains, however many
   I discard at once, and whichever linked folders its path leads through. A text in Latin-1 or
   Windows-1252 keeps the same files out of the bin as it would in UTF-8.
5. Doubtful companions, strays and other frames stay where they are.
6. Updating a reference changes that path and no other character of my text, and it leads to the same
   file as before, or to its copy.
7. A file whose name fits exactly one scan follows that scan when it's filed or renamed, and is never
   discarded while that scan remains.
8. Listing files in a catalog never changes whose they are.
9. A frame that's discarded and moved straight back has the same companions as before, if it met no
   name clash.
10. Two frames never arrive under one title, unless they already shared it in one folder.
11. A file that `--new` reports as already there has just the bytes that its copy would have had.
    Copying a roll with it to an empty folder, and then again, changes nothing the second time.
12. A copy to a folder outside the archive changes no file in the archive.

## Other rules

### What's read

- Only the archive is read, so a frame outside it doesn't make a companion shared. A file or folder in
  it that can't be read stops every command.
- Outside it, the folders on a path and the originals of an interrupted copy are looked up, and a lookup
  that fails is no error. No file there is opened, except that `--new` reads those at the paths that its
  copies could get, or a shared file could have.
- Hidden files and folders are ignored, apart from `.discarded`, and so is any `lost+found`.
- Links, pipes and devices are strays, so a command on a link to a scan is refused.
- Any file with no zero character is text, except a picture, PDF, PostScript or RTF. UTF-16 needs its
  byte-order mark.
- A text that's neither UTF-8 nor UTF-16 is read both by its bytes and as Windows-1252. If a path names
  one file each way, both are tied to the text, but only the one with those very bytes is kept up.
- XML and JSON are known by their extension, or else by what's in them. In those, an escape such as
  `&quot;` or `\/` counts as its character.
- A CSV is a .csv file, and its separator is its first comma or semicolon outside quotes.

### Owners

- A file has to carry the scan's whole title, so `gran_beach.xmp` is a stray beside `gran.tif`.
- A picture in a companion folder is never a scan.
- A text whose name fits two scans isn't a catalog, however many it names. If it mentions both, it's
  named after neither, so it goes on its own.
- If only discarded frames claim a file, `check` calls it a stray, and the first command to bring any of
  its owners back takes it along.

### References

- A reference is a path with an extension: absolute, a `file://` URL, or relative to the text's folder
  or its scans' folder. It has to match in case, though a web address may have its `http` in any.
- A path is set off by a space, a quote, a bracket, one of `=:;,|*` or any punctuation beyond ASCII.
  The words or key before that are never part of it: `..` only leaves a folder that's there, or one
  whose name is a single plain word.
- Where a bare name after a word would be missed, a path that begins with a dot or a slash is found, and
  an update gives it `./` if it needs it.
- Linked folders in a path are followed as Linux does, so `link/..` is the folder above the link's
  target. An update keeps a path's spelling up to the last link that the new place lies under, and
  otherwise writes the direct path. If the text moves too, a relative path gets a new way to that link,
  as in `../here/1962/warm.icc`.
- A path that begins with `../`, or leads through a link or a hidden name in the archive, is kept
  leading to the same place, even if nothing's there. Only the folders at its start are rewritten
  then, since it may run on into other words.
- References are updated in doubtful files and strays too.
- A new path is escaped as XML or JSON needs, and as a URL after `file://` or in a Markdown link such as
  `[text](path)`. Anywhere else it's written as it is.

### New names

- Companions arrive beside the scan, or in a companion folder of the name that they came from.
- A rename changes only the members that carry the scan's title, unless it needs a suffix.
- A name is also taken if a file there has the same title, or if a text outside the family already
  refers to that name. But a discarded frame and the files that are named after it don't hold their
  title against each other.
- A frame that's named twice has the turn where it was first named, and scans that share a title in one
  folder choose their suffix at the first one's turn.
- A shared file that goes on its own comes after the frames even if it's already in the new folder, so
  it takes a suffix there if one of them brings its title.
- A copy in the archive uses the originals of companions that a staying frame shares, unless they're
  named after a copied frame. A copy outside brings those along once, with the last of their copied
  frames, as `f12_shared_NAME`.

### Refusals

- A move can't leave the archive, but may go to a disk that's mounted inside it. A folder outside has to
  exist before a copy to it.
- A file on the command line is passed over, and not refused, even if the chosen frame's claim on it is
  doubtful, or that frame is already there.
- A change is refused if a file that goes is known to be open for writing.
- A change is refused if a text can't hold a new path. A CSV can't hold its separator in an unquoted
  cell, and a setting can't hold an apostrophe in single quotes or a backslash in double ones.
- A `#` or a character beyond ASCII counts as added if the path has it more often than before, and not
  if a URL escapes it. An accent that Latin-1 XML had as `&#233;` would be written out, so it counts.
  A text that's all ASCII counts as UTF-8.
- A change is refused if a stale reference would begin to lead to another family's file, even one of
  the same command, or if a path from the scans' folder would also lead to a file from the text's own.

### What's printed

- A `stays` line is only printed for a file that a frame which goes has a claim on, and `stays (shared)`
  only if a staying frame has one too. Any other companion that keeps its path gets no such line.
- The `stays` lines come by path, after all the `->` lines. Then come the `updated references` lines:
  first for the files that went, in the order printed, and then for the others, by path. With one
  frame, a companion that's rewritten but keeps its path has its line among its family's.

### With `--new`

- Only a plain file can be already there. A link isn't, and nor is a file that I may not read.
- A family takes the first suffix at which each member is already there or has a free name. So a frame
  that's copied to its own folder is already at its own path. If the texts that are there fit more than
  one choice of suffixes, as when two each name the other's frame under a later one, the choice that
  leaves less to copy is taken.
- No title is in the way of a file that's already there. That file holds no name against the
  command's other files, by its title or by its references, unless the copy would have too.
- Where a scan is already there, a file with its title isn't in the way of its family, or of a scan
  that shares its title, even if that file is another scan or refers to a name that arrives.
- Outside the archive, a shared file is looked for under the name that it would get with its suffix,
  and then under that name with none, before any other. The first of these is passed over if that
  leaves nothing to copy, and taking it wouldn't. A file counts as shared for this even if its other
  frames are in the bin. One file there may stand for several that are alike.
- A frame in the new folder doesn't make a file shared just by naming a doubtful file elsewhere that
  uses it.

### Interrupted changes

- Commands on one archive take turns, and each first settles an interrupted change.
- A rewritten or copied file that has been edited since, or is known to be open for writing, is kept as
  `NAME.edited`. In a move, one whose original has gone since is kept as `NAME.kept`.
- In a copy, a whole file is kept as `NAME.kept` even if it had no name yet. Any change to its original
  counts, even of its permissions, and so does an original that can't be looked up, as when a stick's
  copy is put back while the archive isn't where it was.
- An earlier release's journal names no originals, so all its copies are kept if it had finished
  writing them, and otherwise none is.
- If an interrupted change used a disk inside the archive, every command exits with 3 until that's
  mounted again. If it has gone for good, put any file in the folder where it was mounted.
