# Notes

## Open questions about the spec

- **Should a discard delete?** Here it doesn't. The family goes to `.discarded` in the archive.
- **Which name patterns count?** The spec names none. A file has to carry the scan's whole title, so
  `gran_beach.xmp` is a stray beside `gran.tif`, and doesn't belong to it.
- **Does a shared companion follow a frame that moves?** Only the frame that it's named after, or
  the last one that uses it. Otherwise it stays, and the references on both sides are updated.

## Rules that must always hold

1. A family moves completely or is put back completely, whatever fails and whenever the power goes.
2. No file of mine is overwritten or lost, and no edit that I save meanwhile is thrown away.
3. If a name is taken, every member gets the same new suffix.
4. A companion that several frames share is never discarded while one of them remains.
5. Doubtful companions, strays and other frames stay where they are.
6. A reference leads to the same file afterward, or to its copy, and the rest of the text is as it was.
