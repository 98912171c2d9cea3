# Notes

## Open questions about the spec

None.

## Rules that must always hold

1. The frames of one command all go, with their whole families, or are all put back, whatever fails
   and whenever the power goes.
2. No file of mine is overwritten or lost, and no edit that I save meanwhile is thrown away.
3. If a name is taken, every member of that family gets the same new suffix. A shared file that
   `--new` finds outside the archive keeps the name that it has there.
4. A companion that several frames share is never discarded while one of them remains, however many
   I discard at once, and whichever linked folders its path leads through.
5. Doubtful companions, strays and other frames stay where they are.
6. Updating a reference changes that path and no other character of my text, and it leads to the same
   file as before, or to its copy.
7. A file whose name fits exactly one scan follows that scan when it's filed or renamed, and is never
   discarded while that scan remains.
8. Listing files in a catalog never changes whose they are.
9. A frame that's discarded and moved straight back has the same companions as before, if it met no
   name clash.
10. Two frames never arrive under one title, unless they already shared it in one folder.
11. A file that's reported as already there has just the bytes that its copy would have had.
12. Copying a roll with `--new` to an empty folder, and then again, changes nothing the second time.
13. Putting back an interrupted copy never deletes the last copy of a file.
14. A text in Latin-1 or Windows-1252 keeps the same files out of the bin as it would in UTF-8.
15. A copy to a folder outside the archive changes no file in the archive.

## Other rules

- Only the archive is read, so a frame outside it doesn't make a companion shared. Folders outside are
  looked up, to follow a path, and a lookup that fails is no error. No file there is opened, except
  that `--new` reads those at the paths that its copies could get, or a shared file could have. Putting
  back a copy looks up its originals too, wherever they are.
- Hidden files and folders are ignored, apart from `.discarded`, and so is any `lost+found`.
- Links, pipes and devices are strays, so a command on a link to a scan is refused. A link to a folder
  stands for that folder's scans.
- A frame that's named twice has the place where it was first named. A file is also passed over if the
  claim on it is doubtful, or is that of a frame that's already there.
- A file or folder in the archive that can't be read stops every command.
- A file has to carry the scan's whole title, so `gran_beach.xmp` is a stray beside `gran.tif`.
- A picture with a label in its name, or in a companion folder, is never a scan. A JPEG or PNG is a
  companion beside a TIFF or raw file of the same title, and otherwise a scan.
- Any file with no zero character is text, except a picture, PDF, PostScript or RTF.
- A reference is a path with an extension and forward slashes: absolute, a `file://` URL, or relative
  to the text's folder or its scans' folder. It has to match in case.
- Linked folders in a path are followed as Linux does, so `link/..` is the folder above the link's
  target. A link to a file isn't followed.
- An update keeps a path's spelling up to the last link that the new place lies under, and otherwise
  writes the direct path. If the text moves too, a relative path gets a new way to that link, as in
  `../here/1962/warm.icc`.
- XML and JSON are known by their extension, or else by what's in them.
- A path is set off by a space, a quote, a bracket, one of `=:;,|*` or any punctuation beyond ASCII.
  The words or key before that are never part of it: `..` only leaves a folder that's there, or one
  whose name is a single plain word.
- A web address may have its `http` in any case. In XML and JSON, an escape such as `&quot;` or `\/`
  counts as its character.
- A CSV is a .csv file, and its separator is its first comma or semicolon outside quotes.
- In a setting's quotes or tags, a path that follows a word has to begin with a dot or a slash, and an
  update gives it `./` if it needs it.
- A path that begins with `../`, or leads through a link or a hidden name in the archive, is kept
  leading to the same place, even if nothing's there. Only the folders at its start are rewritten
  then, since it may run on into other words.
- A new path is escaped as XML or JSON needs, and as a URL after `file://` or in a Markdown link such as
  `[text](path)`. Anywhere else it's written as it is. So a CSV can't hold one with its separator in an
  unquoted cell, and a setting can't hold an apostrophe in single quotes or a backslash in double ones.
- A `#` or a character beyond ASCII counts as added if the path has it more often than before, and not
  if a URL escapes it. An accent that Latin-1 XML had as `&#233;` would be written out, so it counts.
  A text that's all ASCII counts as UTF-8.
- A text that's neither UTF-8 nor UTF-16 is read both by its bytes and as Windows-1252. If a path names
  one file each way, both are tied to the text, but only the one with those very bytes is kept up.
- UTF-16 with no byte-order mark isn't taken for text.
- A text whose name fits two scans isn't a catalog, however many it names.
- References are updated in doubtful files and strays too, though those files stay where they are.
- A name is also taken if a file there has the same title, or if a text outside the family already
  refers to that name.
- Scans that share a title in one folder choose their suffix together, at the first one's turn.
- A shared file that goes on its own comes after the frames even if it's already in the new folder, so
  it takes a suffix there if one of them brings its title.
- A note that fits two scans and mentions both is named after neither, so it goes on its own.
- A discarded frame and the files that are named after it don't hold their title against each other,
  but do against any other frame.
- If all the frames of a shared companion are in the bin, the first command to bring any back takes it
  along.
- `check` calls a file a stray if only discarded frames claim it.
- A rename changes only the members that carry the scan's title. A suffix goes to every member.
- A `stays` line is only printed for a file that a frame which goes has a claim on, and `stays (shared)`
  only if a staying frame has one too. Any other companion that keeps its path gets no such line.
- The `stays` lines come by path, after all the `->` lines. Then come the `updated references` lines:
  first for the files that went, in the order printed, and then for the others, by path. With one
  frame, a companion that's rewritten but keeps its path has its line among its family's.
- Companions arrive beside the scan, or in a companion folder of the name that they came from.
- A copy in the archive uses the originals of companions that a staying frame shares, unless they're
  named after a copied frame.
- A copy outside the archive brings those along once, with the last of their copied frames, as
  `f12_shared_NAME`. Its folder has to exist.
- With `--new`, a family takes the first suffix at which each member is already there or has a free
  name. So it's copied again if an earlier name has come free, and a frame that's copied to its own
  folder is already at its own path.
- Outside the archive, `--new` looks for a shared file under the name that it would get with its suffix,
  then under that name with none, and then under the others in byte order. The first of these is passed
  over if that leaves nothing to copy, and taking it wouldn't. A file counts as shared for this even if
  its other frames are in the bin. One file there may stand for several that are alike.
- If the texts that are there fit more than one choice of suffixes, as when two each name the other's
  frame under a later one, the choice that leaves less to copy is taken.
- Only a plain file can be already there. A link isn't, and nor is a file that I may not read.
- No title is in the way of a file that's already there. That file holds no name against the
  command's other files, by its title or by its references, unless the copy would have too.
- Where a scan is already there, a file with its title isn't in the way of its family, or of a scan
  that shares its title, even if that file is another scan or refers to a name that arrives.
- With `--new`, a frame in the new folder doesn't make a file shared just by naming a doubtful file
  elsewhere that uses it.
- A move can't leave the archive, but may go to a disk that's mounted inside it.
- A change is refused if a file that goes is open for writing, if two files with one suffix would get
  one name, if a text can't hold a new path, or if a stale reference would begin to lead to another
  family's file, even one of the same command. So is one where a path from the scans' folder would
  also lead to a file from the text's own.
- Every command, even a dry run, first settles an interrupted change. A rewritten or copied file that
  has been edited since, or is open for writing, is kept as `NAME.edited`. In a move, one whose
  original has gone since is kept as `NAME.kept`.
- In a copy that's put back, a whole file is kept as `NAME.kept` even if it had no name yet, unless its
  original is in place, unchanged. Any change counts, even of its permissions, and so does an original
  that can't be looked up, as when a stick's copy is put back while the archive isn't where it was.
- An earlier release's journal names no originals, so all its copies are kept if it had finished
  writing them, and otherwise none is.
- If an interrupted change used a disk inside the archive, every command exits with 3 until that's
  mounted again. If it has gone for good, put any file in the folder where it was mounted.
- Commands on one archive take turns.
