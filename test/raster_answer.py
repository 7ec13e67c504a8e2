#!/usr/bin/env python3
"""Checks a raster's table, CSV and labels against exact fractions and a flood fill of its own."""
import os
import random
import subprocess
from fractions import Fraction
from pathlib import Path

NO_DATA = -9999
GREEN = {10, 41, 42, 43}
CLASSES = [10, 41, 43, 40, 44, -10, 9999999999, NO_DATA]


def rounded(value):
    hundredths = int(abs(value) * 100 + Fraction(1, 2))
    return f"{'-' if value < 0 and hundredths else ''}{hundredths // 100}.{hundredths % 100:02}"


def sides(x, y):
    return {(x - 1, y), (x + 1, y), (x, y - 1), (x, y + 1)}


def green_spaces(classes):
    """Returns each space's cells, largest first and then in reading order."""
    unseen = {cell for cell in classes if classes[cell] in GREEN}
    spaces = []
    for first in classes:
        if first in unseen:
            unseen.remove(first)
            cells = [first]
            for cell in cells:
                cells.extend(unseen & sides(*cell))
                unseen -= sides(*cell)
            spaces.append(cells)
    return sorted(spaces, key=lambda cells: -len(cells))


def coordinate(rng):
    return rng.choice(["", "-"]) + rng.choice([
        "0", "1e9", "0.005", f"{rng.randrange(10**9)}.{rng.randrange(10**20):020}",
        f"{rng.randrange(2000) / 1000}", f"{rng.randrange(10**17)}E-{rng.randrange(9, 50)}",
        "0.00499999999999999999",
    ])


def cell_size(rng):
    return rng.choice([
        "0.01", "1e+4", "0.25", "30", f"{rng.randrange(10, 3000) / 1000}",
        f"{rng.randrange(1, 10)}.{rng.randrange(10**20):020}e{rng.randrange(-2, 4)}",
    ])


def check(rng):
    width, height = rng.randint(1, 25), rng.randint(1, 25)
    weights = [rng.random() for _ in CLASSES]
    classes = {(x, y): rng.choices(CLASSES, weights)[0] for y in range(height) for x in range(width)}
    size = cell_size(rng)
    origins = [(axis + rng.choice(["llcorner", "llcenter"]), coordinate(rng)) for axis in "xy"]
    header = [f"ncols {width}", f"nrows {height}", *map("  ".join, origins), f"cellsize {size}"]
    body = "".join(str(value) + rng.choice([" ", "\t", "\r\n"]) for value in classes.values())
    Path("map.asc").write_text("\n".join([*header, f"NODATA_value {NO_DATA}", body]))

    size = Fraction(size)
    west, south = (Fraction(at) - size / 2 * name.endswith("center") for name, at in origins)
    least = rounded(size * size * rng.randrange(4))
    rows = [["space", "cells", "m2", "west", "south", "east", "north", "cut"]]
    labels = {cell: -1 if classes[cell] == NO_DATA else 0 for cell in classes}
    small = []
    for cells in green_spaces(classes):
        area = rounded(len(cells) * size * size)
        if Fraction(area) < Fraction(least):
            small.append(len(cells))
            continue
        xs, ys = [west + x * size for x, _ in cells], [south + (height - y) * size for _, y in cells]
        edges = map(rounded, [min(xs), min(ys) - size, max(xs) + size, max(ys)])
        is_cut = any(classes.get(side, NO_DATA) == NO_DATA for cell in cells for side in sides(*cell))
        labels.update(dict.fromkeys(cells, len(rows)))
        rows.append([str(len(rows)), str(len(cells)), area, *edges, "yes" if is_cut else "no"])

    options = f"--green 41-43,10 --min-area {least} --memory {rng.randint(33, 900)} --loss 30"
    command = [os.environ["PROGRAM"], "measure", "map.asc", "--csv", "csv", "--labels", "labels"]
    printed = subprocess.check_output(command + options.split(), text=True)
    table, _, summary = printed.split("\n\n")
    assert [line.split() for line in table.splitlines()[1:]] == rows, header
    assert Path("csv").read_text() == "".join(",".join(row) + "\n" for row in rows), header
    lines = [" ".join(str(labels[x, y]) for x in range(width)) for y in range(height)]
    assert Path("labels").read_text() == "\n".join([*header, "NODATA_value -1", *lines, ""]), header
    of_map = f"of the map's {width * height} cells"
    assert summary.splitlines()[1:4] == [
        f"green spaces: {len(rows) - 1}, with {sum(n > 0 for n in labels.values())} {of_map}",
        f"too small to list: {len(small)}, with {sum(small)} {of_map}",
        f"cells with no data: {list(classes.values()).count(NO_DATA)}",
    ], header


for seed in range(300):
    check(random.Random(seed))
