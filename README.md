# negatives

When you scan old negatives, each photograph soon has several files: the scan itself, an editor's
settings, your notes and some crops for printing. If you move the scan by hand, the others are left
behind, and the paths inside them stop working. `negatives` is a Linux command that moves, renames,
copies or discards them all together, and keeps those paths right.

## The words it uses

- The *archive* is the folder that holds all your scans.
- A *frame* is one photograph. Its main picture file, such as `f12.tif`, is its *scan*.
- A *companion* is any other file that belongs to a frame, such as its settings, a note or a print.
- A *family* is a scan together with the companions that go with it.
- A *title* is a file's name without its endings, or a label such as `_print`. The files `f12.tif`,
  `f12.tif.xmp` and `f12_print.jpg` all have the title `f12`.
- A *reference* is a path to another file inside a text, as in `Source=f12.tif`.
- The *bin* is the folder `.discarded` at the top of the archive. You empty it when you like.

## Filing a frame

Build the program with `stet build`, and put `tmp/main` on your PATH as `negatives`. Run it in the
archive, or name that folder with `--archive`.

You can try this example in any empty folder. It makes a small archive, looks at it, files a frame
under 1962 and gives it a better title.

```console
$ mkdir -p inbox/prints
$ echo 'a scan' > inbox/f12.tif
$ echo 'Source=f12.tif' > inbox/f12.pp3
$ echo 'a print' > inbox/prints/f12_8x10.jpg
$ echo 'Whose note is this?' > inbox/lost.txt
$ negatives list
inbox/f12.tif
  inbox/f12.pp3
  inbox/prints/f12_8x10.jpg
$ negatives check
stray inbox/lost.txt
$ negatives move inbox/f12.tif 1962
inbox/f12.tif -> 1962/f12.tif
inbox/f12.pp3 -> 1962/f12.pp3
inbox/prints/f12_8x10.jpg -> 1962/prints/f12_8x10.jpg
$ negatives rename 1962/f12.tif Gran
1962/f12.tif -> 1962/Gran.tif
1962/f12.pp3 -> 1962/Gran.pp3
1962/prints/f12_8x10.jpg -> 1962/prints/Gran_8x10.jpg
updated references in 1962/Gran.pp3
$ cat 1962/Gran.pp3
Source=Gran.tif
```

| Command | What it does |
|-|-|
| `list` | It shows each scan with its companions. |
| `check` | It shows the files that belong to no scan, and those that two scans could both claim. |
| `move SCAN... FOLDER` | It files frames in another folder of the archive. |
| `rename SCAN NAME` | It gives a frame another title. |
| `copy SCAN... FOLDER` | It copies frames, in the archive or to a folder outside, such as a USB stick. |
| `discard SCAN...` | It puts frames in the bin. `move .discarded/inbox/f13.tif inbox` brings one back. |

With `-n`, a command only shows what would happen. If a name is taken, the whole family gets the same
*suffix*: `-2`, `-3` and so on.

## Whose companion is it?

Any picture that isn't a companion is a scan. A picture has one of these endings, in any case:

- **TIFF and raw:** 3f, 3fr, arw, cr2, cr3, crw, dcr, dng, erf, fff, iiq, kdc, mef, mos, mrw, nef, nrw,
  orf, pef, raf, raw, rw2, rwl, sr2, srf, srw, tif, tiff, x3f.
- **Others,** which are companions beside a TIFF or raw file of the same title: avif, bmp, gif, heic,
  jp2, jpeg, jpg, jxl, png, webp.

A file can belong to `f12.tif` in two ways.

- **Its name fits,** in any case of A to Z. That's so of `f12.xmp`, `f12.tif.pp3`, `f12.txt`, `f12.jpg`,
  `f12_8x10.jpg`, `f12_back.jpg` and `f12_print_2.jpg`. Besides print, the labels are crop, edit, mask,
  note, preview, proof, settings and thumb. The file may lie beside the scan, or in a *companion folder*
  there, which is one called crops, edits, masks, notes, presets, prints, profiles or settings.
- **A reference ties it to the frame.** That's so of any text that names `f12.tif`, and of any companion
  that its companions name. A path may lead through linked folders, inside the archive or outside, and
  so may a folder on the command line.

A file whose name fits exactly one scan belongs to that scan, whichever others it mentions. A
companion that its name or references tie to several frames is *shared*. It follows only the frame
that it's named after, or its last frames, and isn't discarded while any of them remains. It's
*doubtful* if its name fits two scans, as with `f12.tif` and `f12.dng`, and it refers to neither.
With no scan, it's a *stray*. [NOTES.md](NOTES.md) has the finer points.

A *catalog* is a text that names ten or more different scans, counting discarded ones, and is named
after none, such as a checksum list. Those scans share it, and its references are kept up, but it
gives them no claim on the other files that it names. A shorter list does, like any other text.

A companion that stays behind is still named after its discarded frame, if its name fits no scan
beside it and exactly one in the bin's folder of the same path. It follows that frame out of the bin.
Until then it follows its last remaining frame, and if that's discarded, it goes beside its own frame
in the bin. Only names and folders make this tie, so **a suffix or a move can break it**: a suffix
that the frame or the companion gets, or a move that takes the companion to another folder.

## Filing a roll

`move`, `copy` and `discard` take any number of scans, such as a whole roll of film, and they all go or
are all put back. A folder stands for its scans.

    negatives move inbox 1962             # the scans directly in inbox, in byte order
    negatives copy inbox/*.tif ../stick   # a companion that matches, like f1-Edit.tif, is passed over
    negatives discard inbox/f7.tif inbox/f3.tif

Any other file that isn't a scan, or a folder without scans, refuses the whole command. A frame
that's already where a move would put it counts as staying.

- **A file that only these frames share goes too,** such as the roll's notes or its colour profile.
  It's in the family of the frame that it's named after, or else a family of its own, which goes
  where the last of the frames would take it. Doubtful files stay, even if all their scans go.
- **Each family has its own suffix.** Those that can keep their names do so first: the frames in the
  order typed, and then the shared files by path. The others take their first free suffix. Scans
  that share a title in one folder, like `f1.tif` and `f1.dng`, get the same one.
- **No file is copied twice,** and references among the copies lead to the copies.

## When something goes wrong

If anything fails, everything is put back. After a kill or a power cut, some files may be under hidden
names until the next command, such as `check`, puts the families back. So run one before you tidy away
a folder that looks empty. The archive doesn't remember an interrupted copy outside it, so run that
command on the folder outside, as in `negatives -a ../stick check`, or copy to it again. When a copy is
put back, a file whose original has gone or changed since is kept as `NAME.kept`, with a warning.

A change is refused, with the text's name, if it would add `#` to a path in an .html, .htm, .yaml or
.yml file, or a character beyond ASCII to a text that's neither UTF-8 nor UTF-16. A copy to a folder
outside is refused if a file would land inside the archive, as a print would if the archive is called
`prints` and you copy to the folder above it.

The program exits with 1 if it was refused or put back, 2 for a wrong command line, 3 if a change is
left unfinished until you mend what the message names, and 4 if only the output was lost.

## Copying only what's new

To bring a stick up to date, run `negatives copy --new album ../stick`. For a file that it leaves out,
it prints `is already at` in place of `->`.

With `--new`, a file isn't copied if its copy's path already holds the same bytes, once its references
are updated. Dates don't count, so both files are read in full. It works in the archive and outside
it, and with `-n`.

- **What's there is left untouched,** and references among the copies lead to it.
- **A new print or note arrives beside its frame.** If the scan is there, other files with its title,
  such as notes that were written on the stick, aren't in the way.
- **A shared file is found whichever frame brought it.** Outside the archive, one that's named after no
  frame is there if its folder has the right bytes under its own name, or under any `TITLE_shared_NAME`.
  It then takes no suffix, and references lead to it. Among several, it takes the name that it would
  get anyway, or else the first in byte order.
- **A different file under a member's name still means a suffix** for the whole family, and the next
  run finds it under that suffix. Nothing is replaced, so once you've edited `f1.xmp`, here or there,
  the frame comes again as `f1-2.tif`. So do the frames whose texts name it.

## Limits

These can lose an edit, or put a file that you need in the bin. Look in the bin before you empty it.

- **A file that's open for writing isn't noticed if another user owns it,** unless you're root, or if
  it's on a network disk. What's written later can then be lost, or be missing from a copy.
- **The program's output counts as a note if you save it in the archive.** After `check > todo.txt`, a
  discard can bin the strays that it lists. A saved dry run can make the real move add suffixes.
- **A text with a zero byte isn't read,** and nor is UTF-16 that's cut short. It isn't updated, and
  protects nothing, which means that it keeps none of the files that it names out of the bin.
- **Some paths aren't followed,** so they aren't updated and protect nothing. That's so if one has
  backslashes, begins with `~/`, stores an accent differently from the file's name, or names a link to a
  file. Moving a file also breaks any link to it.
- **Texts are read as UTF-8, UTF-16 or Windows-1252,** which covers Latin-1, and an update keeps the
  encoding. In any other, such as Mac Roman, KOI8-R or Shift JIS, a path may be missed if it has a
  character beyond ASCII in it or next to it. It then isn't updated, and protects nothing.
- **A label makes any picture a companion.** `Halloween mask.tif` goes to the bin with `Halloween.tif`,
  as `Gran 4x4.tif` does with `Gran.tif`, and `the print shop.tif` is a stray. But `f12_3.5x5.jpg` and
  `f12_10x15cm.jpg` count as scans of their own.
- **A doubt isn't remembered.** Once one of two scans with the same title has left, a doubtful file
  that stayed goes with the other, even to the bin. So when a command says `stays (doubtful)`, settle
  it before you move or discard the other scan.

These can leave a text wrong.

- **The end of a longer name can be taken for a reference.** Renaming `a.tif` changes
  `Source=/stick/copy of a.tif` and `from='copy of a.tif'`. In a setting, a bare name is only left alone
  if `"` or `<` comes right after it, and the word before it ends in A to Z or a digit. That spares
  `"copy of a.tif"`, but it also misses `<note>like a.tif</note>`, so write `./a.tif` there.
- **A rename can write a name that HTML or YAML misreads,** as in `<img src="Gran 100% sure?.jpg">` or
  `img: Gran: 1962.tif`. Of such characters, only `#` is refused.
- **A lone quote in a CSV,** as in `5" wide`, lets a later path with a comma in it add a column, and can
  get a fair one refused.
- **No reference begins inside a web address,** which runs from `http://` or `https://` to the next white
  space, quote or bracket, or the end of a CSV cell. So it's never changed, and ties no file to a frame.
  That goes for `a.tif` in `https://example.org,a.tif` too, unless the comma ends a cell. But what follows
  a space or a bracket is read as usual, as in `https://example.org/File:Old Lake.jpg`.

These can get in your way.

- **Two companions with one name block their frame,** as `film/warm.icc` and `paper/warm.icc` do, until
  you rename one by hand. Copies can make such a pair, and so can `--new` to a frame's own folder.
- **Very long lines with many dots slow every command,** even in a file that belongs to no frame. A
  megabyte of minified script can cost a minute or more.
- **A picture that stays behind when its frame leaves may count as a scan.** If `f3.jpg` or
  `f3_8x10.jpg` stays because it's shared or doubtful, it can't be told from a new scan once `f3.tif`
  has gone. So `f3.tif` comes back from the bin as `f3-2.tif`, and `f3.jpg` keeps `f3.txt`.

`--new` can copy a frame again, though it's already there, in these cases.

- **Its roll first came with another that has an identical profile,** as when `copy --new a b ../stick`
  is followed by `copy --new b ../stick`.
- **One of its texts has an absolute path, and the stick is mounted elsewhere** than it was.
- **It has a suffix there, and an earlier name has come free.**
- **The stick's frames name different copies of a shared file,** as after plain copies of one frame at
  a time. That file has one name in a run, so the frames that name any other copy come again.
- **It vies for one title with another frame of the command,** as `a/f1.tif` and `b/f1.tif` do, and their
  scans are identical or texts name other frames' files. That only happens if the folder's files weren't
  all made by one run of the same command.

It may also pass over the copy of a shared text that names frames, if those would get other suffixes
once that copy was taken.

## What's proved, and what's only tested

What's *proved* has been checked by the compiler for every possible input, with `stet prove`. What's
*only tested* has held on the examples and the generated cases that `stet test --scripts` tries. In
short, the main rules about which files go are proved. Finding references, and carrying a change out on
the disk, are only tested.

### Whose companion a file is

These are proved:

- Each scan that a companion refers to has a claim on it.
- A companion with the title of just one scan in its folder belongs to that scan. If it fits no scan
  there, and has the title of just one in the bin's folder, it belongs to that one.
- A frame that claims a companion also claims the companions that it refers to, unless it names ten
  scans or more and isn't named after just one. This takes no file from another frame, and makes no
  doubtful file certain.
- A file whose name fits several scans is doubtful if it mentions none of them. Finding those scans is
  only tested.

These proofs take the files, their titles and their references as found. They don't cover `copy --new`
inside the archive, which may work out the owners a second time, or the second file if a path names
one by its bytes and another in Windows-1252.

These are only tested, against a plain model on generated archives: telling scans from companions,
names such as `f12_8x10.jpg` that fit only in part, which of the bin's folders has the same path, which
files inherit a doubt, and that no scan gets a claim without cause. It's also only tested that a catalog
changes no file's owners, and that a frame comes back from the bin with the same companions.

### What a command plans

These are proved of the change that a command plans, if it isn't refused:

- It moves or copies only the chosen scans and companions that are certainly theirs or shared with
  them. So no doubtful companion, stray or other frame goes anywhere, and no frame that's already
  where it should be.
- It takes every certain companion that no other frame claims, each to one place. A move or a rename
  also takes the shared ones that are named after these frames, each in its frame's family.
- A discard takes no companion while another frame that claims it remains.
- Every member of a family gets the same suffix, or none does, and so do scans that share a title in
  one folder. The one exception is a shared file that's named after no frame, and that `--new` finds
  outside the archive.
- No two files are put at one path, and none is put where a file was found that stays.
- A copy to a folder outside puts no file at a path in the archive. Knowing the archive by another
  path, as on a disk that ignores case, is only tested.
- A file is only left out as already there with `--new`, and only after it has passed a comparison with
  what its copy would hold. The comparison itself is only tested.
- No two frames arrive under one title, unless they already shared it in one folder. Reading a title
  from a name is only tested.
- A rewritten text differs only inside its references, and none of those takes in a line break, a
  tab, a double quote, `<` or `>`. For UTF-16, that's proved of the text once it's decoded.
- No other change is ever started, and a dry run starts none. But even a dry run first finishes or
  puts back a change that was interrupted.

Which scans the operands choose has only examples. That a fair command isn't refused, which family takes
any other shared file, which folder and name each member gets, which suffix is chosen and where in the
name it goes, are only tested, on generated archives and commands. So is finding every reference, just
where it begins and ends, and writing its new path. Those tests cover plain text, XML, JSON, Markdown
and UTF-16, relative and absolute paths, `file://` URLs, paths into hidden and linked folders, chains of
links that lead back into the archive, and copies outside it. Texts in Windows-1252 have to give the
same owners and updates as in UTF-8. A path that starts from the scans' folder, and not the text's own,
is generated only for moves. Web addresses are generated in plain text, XML, JSON and CSV. Otherwise
CSV, HTML and YAML have only examples.

So a reference can be missed, and then it isn't updated and doesn't keep its file out of the bin. Words
that only look like one, such as the end of an `ftp://` address, can be rewritten. The limits above
and NOTES.md give the known cases.

What `--new` finds is only tested. Generated rolls are copied to an empty folder, in the archive and
outside, and the second run has to change nothing. Others are copied again and again, with edits and
deletions in between, and on a stick their suffixes are checked against a plain model. Albums that
grow are copied a few frames at a time, and no file may come twice. Which of a shared file's copies is
taken, and comparing two files on the disk, have only examples.

### What happens on the disk

These are proved of how the program uses the disk:

- The program never writes to an existing file, or renames one over another.
- It deletes only empty folders, and files whose path has `.negatives-` in it. Every rename has such a
  path at one end. Your own files get such names while they move, and one that's rewritten or goes to
  another disk is then deleted, so this doesn't prove that nothing is lost.
- Looking up a folder on a path only asks what's there and where a link leads. It opens no file.

Carrying out the plan is only tested, and so is never deleting the last copy of a file. Generated
moves and copies meet a power cut or a failing disk at each of their writes, on one disk and between
two. Before recovery, the second disk may be missing, a folder may be emptied, or a copy's original
may be deleted, edited or replaced. Whole commands, on one frame, on several and with `--new`, are also
killed and run two at once. Edits are saved during a move and during its recovery. What the commands
print is only tested too. The power cuts and the second disk are simulated, and no real FAT stick has
been tried.

Three things are also checked on every run. A rewritten text is read back to see that each path leads to
the right file. Each file that goes must still have the size and date that it had when it was read. A file
that's called already there is compared byte for byte.
