#!/usr/bin/env python3
"""Runs each command on a lifetime's negatives: 10,800 frames, with 2,100 masks, all named in two catalogs."""
import json
import os
import subprocess
import time
from pathlib import Path

ROLLS, FRAMES, MASKS = 300, 36, 7
CURVE = '<step value="0.5" module="tone.curve"/>\n' * 100


def run(*arguments):
    global seconds
    started = time.monotonic()
    done = subprocess.run([os.environ["PROGRAM"], *arguments], check=True, stdout=subprocess.PIPE)
    seconds = time.monotonic() - started
    print(f"{arguments[0]}, {len(arguments) - 1} operands: {seconds:.1f} s")
    return done.stdout.decode().splitlines()


os.makedirs("photos/presets")
os.mkdir("stick")
os.chdir("photos")
Path("presets/film.icc").write_bytes(b"\0")
catalog, masks = [], []
for roll in range(ROLLS):
    os.makedirs(f"roll{roll}/prints")
    os.makedirs(f"roll{roll}/masks")
    for frame in range(FRAMES):
        scan, crop = f"roll{roll}/f{frame}.tif", f"roll{roll}/prints/f{frame}_crop.jpg"
        Path(scan).write_text(scan.ljust(32))
        Path(crop).touch()
        uses = 'icc="../presets/film.icc"'
        if frame < MASKS:
            uses += f' mask="masks/sky{frame}.png"'
            masks.append(f"roll{roll}/masks/sky{frame}.png")
            Path(masks[-1]).touch()
        Path(f"{scan}.xmp").write_text(f'<x from="f{frame}.tif" {uses}>{CURVE}</x>')
        catalog += [scan, crop]
Path("catalog.json").write_text(json.dumps(catalog))
Path("SHA256SUMS").write_text("".join(f"{'0a1b' * 16}  {path}\n" for path in catalog + masks))

assert len(run("list")) == ROLLS * FRAMES * 6 + len(masks)
assert "roll1/f1.tif -> roll2/f1-2.tif" in run("move", "roll1/f1.tif", "roll2")
run("rename", "roll3/f3.tif", "gran")
run("copy", "roll4/f4.tif", "best")
run("copy", "roll5/f5.tif", "../stick")
run("discard", "roll6/f6.tif")

# A roll is planned in little more time than a frame. The rest depends on the disk.
run("-n", "move", "roll7/f7.tif", "1962")
one_frame = seconds
run("-n", "move", "roll7", "1962")
assert seconds < 5 * one_frame

# These 2,016 frames have only 36 titles.
scans = [f"roll{roll}/f{frame}.tif" for roll in range(10, 66) for frame in range(FRAMES)]
assert "roll65/f35.tif -> all/f35-56.tif" in run("move", *scans, "all")
assert len(list(Path("all").glob("*.tif"))) == len(scans)
assert not any(os.path.exists(scan) for scan in scans)

# They're found on the stick again, though it has 56 scans of one size for each title.
os.mkdir("../album")
copied = run("copy", "--new", "all", "../album")
found = run("copy", "--new", "all", "../album")
assert found == [line.replace(" -> ", " is already at ") for line in copied if not line.startswith("updated")]

# One more frame that uses their profile comes alone.
Path("all/new.tif").write_text("new")
Path("all/new.xmp").write_text('<x icc="../presets/film.icc"/>')
assert sum(" -> " in line for line in run("copy", "--new", "all", "../album")) == 2

assert run("check") == []
assert all(os.path.exists(path) for path in json.loads(Path("catalog.json").read_text()))
assert all(os.path.exists(line[66:]) for line in Path("SHA256SUMS").read_text().splitlines())
