# Reviews

Each is as it was written. Since fixed: bugs 1 and 2 of the first, its first question, and bugs 1 and 3
of the second. The first's bug 3 is fixed in the order shown, but not in the other.

## 2027-01-07, at 3c29899

Tried on the built program:

- About 50 small archives by hand: odd titles, scans that share a title, links, an archive inside
  another, web addresses, old encodings, and the limits that README.md gives.
- About 15,000 random archives, with up to three commands each. No file was lost or overwritten, every
  reference led to the right file, and repeating a `copy --new` never changed anything.
- 181 kills during `move`, `copy --new` and `discard`, at their renames, syncs and deletions, with
  names that aren't UTF-8 or hold a line break. The next command left no file hidden or missing.
- Albums of up to 2,016 frames, copied again after edits. None took over 3 s.

Not tried: a real FAT stick, a second disk, two commands at once, or a user who isn't root.

### Bugs, worst first

The program exits with 0 in each, and gives no warning.

**1. A profile that another frame uses is discarded, if that frame's text is in Latin-1 or
Windows-1252.** With scans `f1.tif` and `f2.tif`, and a profile `warm.icc`:

    printf 'P=warm.icc\n' > f1.pp3
    printf 'Printed with \223warm.icc\224, like \223f1.tif\224.\n' > f2.txt   # curly quotes
    negatives discard f1.tif

- Right: `warm.icc stays (shared)`, and `f2.txt` is updated, as happens with the same note in UTF-8.
  SPEC.md never discards a shared companion. NOTES.md has a path set off by "any punctuation beyond
  ASCII", and no limit leaves these texts out.
- Seen: `warm.icc -> .discarded/warm.icc`, and `f2.txt` is neither mentioned nor updated.
- The same happens with `«warm.icc»` in Latin-1. It also happens to `sépia.icc`, if `f2.xmp` is
  `<?xml version="1.0" encoding="ISO-8859-1"?><x p="sépia.icc"/>` in Latin-1, though `s&#233;pia.icc`
  there is found.

**2. A web address in a note is rewritten.** With a scan `Lake.jpg`:

    echo 'From https://commons.wikimedia.org/wiki/File:Lake.jpg' > Lake.txt
    negatives rename Lake.jpg Gran

- Right: the address stays as it is, as `https://example.org/Lake.jpg` does. It names a page on the
  web and no file in the archive, and it may be the only record of where the picture came from.
- Seen: it becomes `https://commons.wikimedia.org/wiki/File:Gran.jpg`, and the old text isn't kept.
- So does `https://example.org/get?file=Lake.jpg&size=2`. If the first address is in another frame's
  note, `discard Lake.jpg` makes it end in `File:.discarded/Lake.jpg`.

**3. `copy --new` brings a whole roll again, if two rolls each have their own copy of a profile.**
Folder `a` has `a0.tif` to `a35.tif`, and `b` has `b0.tif` to `b35.tif`. Each scan has a `.pp3` that says
`P=warm.icc`, and each folder has a `warm.icc` with the same bytes. The stick is empty.

    negatives copy --new a ../stick
    negatives copy --new b ../stick     # b/warm.icc is already at .../warm.icc
    negatives copy --new a b ../stick

- Right: the last command copies no frame. Every file is on the stick under its own name with just its
  bytes, and the ticket says that such a file "doesn't make the name taken". README.md's limit is only
  for frames that vie for one title, and these don't.
- Seen: 73 files are copied. They're all of `b`, with `warm-2.icc`.
- The other order fails too. On an empty stick, `copy --new a b` and then `copy --new b` copies all 36
  frames of `b` a second time.

**4. Long lines with many dots make every command take minutes,** even in a file that has nothing to
do with any frame, such as the scripts of a saved web page. With one scan `f1.tif`:

    python3 -c "print('e.x=t.y;' * 125000)" > app.js     # 1 MB
    negatives move f1.tif x

- Right: a second or so. With a line break after each `;`, it takes 0.4 s.
- Seen: 85 s, and 27 s for `check`.
- That file is a worst case, and real ones cost less for their size. 500 copies of a real minified
  script (59 MB) took 84 s to move the one scan. A generated SVG drawing of 3.5 MB took 32 s.

### For the owner to decide

These follow README.md or NOTES.md, and each was tried. Any of them could hurt.

- **Should one new frame bring the whole album to the stick again?** It does, if the album's frames use
  a profile that a frame elsewhere uses too, and the new frame comes last. The stick's
  `f2_shared_warm.icc` becomes `f3_shared_warm.icc`, so all the settings differ. Three runs, with 2, 3
  and 4 frames, left 9 scans. That's the very trouble that the ticket describes. Likewise, after a
  roll has been copied, `copy --new` of one of its frames copies it again if the roll shares a profile.
- **Should an edit to `f1.xmp` bring `f1.tif` again,** and `f2.tif` too if its note names `f1.tif`?
- **Should a frame that's on the stick as `f1-2.tif` come again** once the stick's other `f1.tif` has
  been deleted?
- **Should `Halloween mask.tif` go to the bin with `Halloween.tif`?** A label makes any picture a
  companion. So does the end of `Gran 4x4.tif` beside `Gran.tif`, and `the print shop.tif` is a stray.
- **Should a doubtful file stay when all its scans go together?** Filing a roll with `f1.tif` and
  `f1.dng` leaves `f1.txt` and `f1.jpg` behind, and `f1.jpg` then counts as a scan that owns the note.
  Discarding the two scans one at a time sends both files to the bin with the second.
- **Should a discard spare a profile that another frame names in a way that isn't followed?** It goes
  to the bin if that's `<n>use warm.icc</n>`, `profiles\warm.icc`, a link to the file, or a name whose
  accent is stored as a separate character. Moving a scan also breaks any link to it.
- **Should a rename be refused if a web page or YAML can't hold the new name?** Only `#` is. It writes
  `<img src="Gran 100% sure?.jpg">` and `img: Gran: 1962.tif`, and their readers can follow neither.
- **Should `Source=/stick/copy of a.tif` change** when the archive's own `a.tif` is renamed?

## 2027-01-07, a second look, at fd66157

The code is as it was for the review above, so its four bugs stand. Tried on the built program:

- Using the files between a kill and its recovery, and saving a command's output in the archive.
- About 2,400 rounds of three commands at once: on one archive, on one inside another, and beside an
  editor. No file or edit was lost, and no reference went wrong.
- Read-only files and folders, and another user's files, as root with no capabilities.
- A copy to a second disk, and the errors of a FAT stick or a network disk, injected by `strace`.
- 30,000 random archives, half with garbled paths and escapes. Nothing panicked. In three, a file
  changed owners, through a suffix or a new doubt.
- 100 rolls with the same names, a chain of 3,000 notes, and catalogs of 10,000 scans. None took over 3 s.

Not tried: a real FAT stick, a real power cut, or a disk that's mounted inside the archive.

### Bugs, worst first

**1. Putting back an interrupted copy deletes the last copy of a frame.** With scans `f1.tif` and
`f2.tif`, a note `f1.txt` and an empty stick:

    # Killed once f1's files have their names on the stick. A plain kill -9 at that point does too.
    strace -f -o /dev/null -e inject=renameat2:signal=KILL:when=5 negatives copy f1.tif f2.tif ../stick
    cmp f1.tif ../stick/f1.tif                    # it's there, and whole
    negatives discard f1.tif && rm -r .discarded  # no word of the interrupted copy
    negatives copy --new f2.tif ../stick

- Right: the stick's `f1.tif` and `f1.txt` are kept, since their originals have gone, as a move keeps
  `NAME.kept`. NOTES.md's rule 2 is that no file is lost, and README.md speaks of "never deleting the
  last copy of a file". To "copy and then discard" is the program's own advice.
- Seen: both are deleted, and the frame is nowhere. It exits with 0, and its only warning is "an
  interrupted change has been put back". A dry run deletes them too.
- A copy inside the archive loses them too, if the originals are deleted by hand before the next command.

**2. A file that's open for writing isn't noticed if another user owns it,** as when a scanner's account
or a relative writes to a shared folder. Here `f1.txt` says `This is f1.tif.`, and it and `f2.tif` have
mode 666 and another owner. `negatives` ran under `setpriv --bounding-set=-all --inh-caps=-all`, which
leaves root an ordinary user's rights.

    exec 3>> f1.txt; negatives rename f1.tif Gran 3>&-; echo 'Gran is on the left.' >&3
    exec 3>> f2.tif; negatives copy f2.tif ../stick 3>&-; echo 'the rest of the scan' >&3

- Right: both are refused, as they are if the files are mine. NOTES.md refuses a change "if a file that
  goes is open for writing", with no exception, and its rule 2 throws no edit away. At the least, the
  program should say that it couldn't tell.
- Seen: both exit with 0 and no warning. The note's new line is in no file, and the stick has only the
  start of the scan.

**3. Many raw files aren't taken for scans, so they go to the bin with their JPEGs.** That's so for
`.3fr`, `.crw`, `.iiq`, `.mrw`, `.nrw`, `.rwl`, `.sr2`, `.srw` and `.x3f`. With `f3.3fr` and `f3.jpg`:

    negatives discard f3.jpg

- Right: it's refused, as `f3.jpg` isn't a scan. README.md calls a raw file a scan, NOTES.md makes a JPEG
  the companion of a "raw file of the same title", and neither lists the formats that count.
- Seen: `f3.3fr -> .discarded/f3.3fr`, with exit 0.
- With `f1.tif` and `f2.3fr`, whose `.pp3` files both say `P=warm.icc`, `discard f1.tif` bins the profile
  that `f2.3fr` still uses. Moving their folder leaves `f2.3fr` and its settings behind, with exit 0.

**4. Another file's name is rewritten, if it's in single quotes.** With scans `a.tif` and `b.tif`:

    echo "<x from='copy of a.tif'/>" > b.xmp
    negatives rename a.tif Gran

- Right: `b.xmp` is left alone, as it is with double quotes. README.md's first limit says that a bare
  name after a word "isn't a reference in a setting's quotes or tags", and gives this very name.
- Seen: it becomes `from='copy of Gran.tif'`, with exit 0.
- So do `from = 'copy of a.tif'` in TOML, `p="copy of a.tif;b.tif"`, and `<x>copy of a.tif </x>`.

### For the owner to decide

These follow README.md or NOTES.md, and each was tried. Any of them could hurt.

- **Should the program's own output count as a note?** After `negatives check > todo.txt`, with one
  doubtful file, its two scans own every stray in the list. `check` no longer shows those, and
  discarding both scans took an unrelated `will.pdf` and `tree.ged` to the bin. After
  `negatives -n move inbox 1962 > plan.txt`, the real move gives every frame `-2`, though `1962` is empty.
- **Should two companions with one name block a frame until one is renamed by hand?** If `in/f1.txt` says
  `Sharper than f3.tif.`, then after `copy in/f1.tif album`, `copy in/f3.tif ../stick` is refused: the two
  notes "would have the same name". So is that copy of any one frame that's in both its roll's
  `SHA256SUMS` and the archive's. Two `index.txt` files that name just one scan block its move and discard.
- **Should `copy --new` to a frame's own folder bring in its notes from other folders?** It does, and the
  frame then has two of one name, so the same command, a move and a discard are all refused.
- **Should `--new` copy a frame again because the stick is mounted somewhere else?** It does, if the
  frame's settings have an absolute path, since the copy's path has the old place in it.
- **Should `f12_3.5x5.jpg`, `f12_8.5x11.jpg` and `f12_10x15cm.jpg` be prints of `f12.tif`?** Each counts as
  a scan of its own, so it doesn't follow the frame, and `check` doesn't show it.
- **Should a damaged text stop a discard?** Settings with one zero byte at the end, or UTF-16 that's cut
  short by a byte, aren't read. The profile that they name goes to the bin with another frame, as it
  does if they name it by a path that begins with `~/`.
