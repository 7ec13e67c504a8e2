#!/usr/bin/env python3
"""Checks what the built program prints against a flood fill that shares nothing with it."""
import os
import subprocess
from xml.etree import ElementTree


def run(arguments, text=""):
    command = [os.environ["PROGRAM"], *arguments.split()]
    return subprocess.run(command, input=text, stdout=subprocess.PIPE, text=True, check=True).stdout


def green_spaces(rows):
    """Returns each space's area and first cell, largest first."""
    unseen = {(x, y) for y, row in enumerate(rows) for x, use in enumerate(row) if use in "pw"}
    spaces = []
    for first in sorted(unseen, key=lambda cell: (cell[1], cell[0])):
        if first not in unseen:
            continue
        unseen.remove(first)
        cells = [first]
        for x, y in cells:
            neighbors = unseen & {(x - 1, y), (x + 1, y), (x, y - 1), (x, y + 1)}
            unseen -= neighbors
            cells.extend(neighbors)
        spaces.append((len(cells), *first))
    return sorted(spaces, key=lambda space: -space[0])


def numbers_in(table):
    return [tuple(map(int, line.split())) for line in table.splitlines()[2:]]


def check(name, text):
    rows = text.splitlines()
    spaces = green_spaces(rows)
    every_cell = [(x, y) for x in range(len(rows[0])) for y in range(len(rows))]
    for options in [
        "",
        "--memory 33 --workers 50",
        "--time 300us --workers 1",
        "--memory 900 --loss 60 --repeats 50 --stalls 50 --delay 1s --seed 2",
        "--memory 900 --loss 0 --stalls 100 --seed 3",
        "--memory 900 --loss 60 --stalls 50 --min-tile 16",
        "--memory 900 --time 300us --loss 30 --stalls 30 --min-tile 1000000",
    ]:
        printed_spaces, printed_tiles, _ = run(f"measure {options}", text).split("\n\n")
        assert numbers_in(printed_spaces) == spaces, (name, options)
        covered = [
            (left + x, top + y)
            for width, height, left, top in numbers_in(printed_tiles)
            for x in range(width)
            for y in range(height)
        ]
        assert sorted(covered) == every_cell, (name, options)


def drawn(width, height, is_green):
    return "\n".join("".join(".p"[is_green(x, y)] for x in range(width)) for y in range(height))


city = run("city --width 301 --height 203 --seed 5")
check("city", city)
check("checkerboard", drawn(65, 64, lambda x, y: (x + y) % 2 == 0))
check("snake", drawn(77, 61, lambda x, y: y % 2 == 0 or x == (76 if y % 4 == 1 else 0)))
check("one row", drawn(5000, 1, lambda x, y: x % 700 > 0))
check("one column", drawn(1, 5000, lambda x, y: y % 700 > 0))

run("measure --picture city.svg", city)
assert ElementTree.parse("city.svg").getroot().get("viewBox") == "0 0 301 203"
