# negatives

Moves, copies or discards a scanned photograph together with its edits, notes and print files, and
keeps the references inside its settings and notes right. For Linux.

Build it with `stet build`, and put `tmp/main` on your PATH as `negatives`. Run it in the *archive*,
the folder that holds all your scans, or name that folder with `--archive`.

    negatives list                        # each scan, with its companions
    negatives check                       # strays, and companions that two scans could both claim
    negatives -n move inbox/f12.tif 1962  # only show what would happen
    negatives move inbox/f12.tif 1962
    negatives rename 1962/f12.tif "Gran at the lake"
    negatives copy inbox/f13.tif ../stick
    negatives discard inbox/f13.tif       # to .discarded, which you empty when you like
    negatives move .discarded/inbox/f13.tif inbox

If a name is taken, the whole family gets `-2`, `-3` and so on. If anything fails, everything is put
back. After a kill or a power cut, some files may be under hidden names until the next command, such
as `check`, puts the family back.

It exits with 1 if it was refused or put back, 2 for a wrong command line, 3 if a change is left
unfinished until you mend what the message names, and 4 if only the output was lost.

## Whose companion is it?

A *scan* is a picture (TIFF, raw, JPEG, PNG and the like) that isn't a companion. These belong to
`f12.tif`:

- **By name,** in any case of A to Z: `f12.xmp`, `f12.tif.pp3`, `f12.txt`, `f12.jpg`, `f12_8x10.jpg`,
  `f12_back.jpg`, and `f12_print_2.jpg` or the same with another label: crop, edit, mask, note,
  preview, proof, settings or thumb. They may lie beside it, or in a folder there that's called crops,
  edits, masks, notes, presets, prints, profiles or settings.
- **By reference:** any text file that names `f12.tif`, and any companion that its companions name.

A file whose name fits exactly one scan belongs to that scan, whichever others it mentions. A
companion that its name or references tie to several frames is *shared*. It follows only the frame
that it's named after, or its last frame, and isn't discarded while any of them remains. It's
*doubtful* if its name fits two scans, as with `f12.tif` and `f12.dng`, and it refers to neither.
With no scan, it's a *stray*. [NOTES.md](NOTES.md) has the finer points.

**A doubt isn't remembered.** Once one of two scans with the same title has left, a doubtful file
that stayed goes with the other, even to the bin. So when a command says `stays (doubtful)`, settle
it before you move or discard the other scan.

## What's proved, and what's only tested

Proved:

- The companions that are chosen to go with a frame are all certainly its own or shared with it, and
  include every one that's its alone. For a move or a rename, they also include the shared ones that
  are named after it. None is chosen for a discard while another frame that claims it remains.
  Finding who claims what, and turning that choice into moves, are only tested.
- Given the scans that a file is named after and those that it mentions, each one that it mentions
  has a claim on it. If it's named after just one, it belongs to that one, and it's doubtful in just
  the case above. Passing claims and doubts on to the files that it uses is only tested.
- The chosen suffix leaves no member on the path of a surveyed file that stays.
- The program uses no call that replaces a file or writes to an existing one. It deletes only empty
  folders, and files whose path has `.negatives-` in it. That it never deletes the last copy of a
  file under such a name is only tested.
- A dry run never starts the change.

Only tested: all or nothing under kills, power cuts and failing disks, two commands at once, edits
that are saved during a move, reading names, what the commands print, and finding and rewriting
references without touching the words around them. On every run, a rewritten text is read back to
check its references, and each file is checked for changes since it was read.
