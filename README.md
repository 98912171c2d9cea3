# negatives

Moves, copies or discards a scanned photograph together with its edits, notes and print files.
