#!/usr/bin/env python3
"""Draws pictures with GNOME's SVG reader, librsvg, under its usual limits."""
import os
import random
import subprocess
import sys
from ctypes import CDLL, c_char_p, c_int, c_void_p, string_at
from pathlib import Path

LINE_COLOR = bytes.fromhex("7a1f3dff")

try:
    rsvg = CDLL("librsvg-2.so.2")
except OSError:
    Path(os.environ["SKIP_FILE"]).write_text("librsvg isn't installed")
    sys.exit()


def call(name, result, *arguments):
    function = getattr(rsvg, name)
    function.restype = result
    return function(*arguments)


def picture_of(map_text, *options):
    """Returns the rows of pixels, at the picture's stated size."""
    command = [os.environ["PROGRAM"], "measure", "--picture", "map.svg", *options]
    subprocess.run(command, input=map_text, stdout=subprocess.DEVNULL, check=True)
    handle = c_void_p(call("rsvg_handle_new_from_file", c_void_p, c_char_p(b"map.svg"), None))
    assert handle, "the picture doesn't open"
    image = c_void_p(call("rsvg_handle_get_pixbuf", c_void_p, handle))
    assert image, "the picture can't be drawn"
    width = call("gdk_pixbuf_get_width", c_int, image)
    height = call("gdk_pixbuf_get_height", c_int, image)
    data = string_at(call("gdk_pixbuf_get_pixels", c_void_p, image), 4 * width * height)
    pixels = [data[at:at + 4] for at in range(0, len(data), 4)]
    return [pixels[at:at + width] for at in range(0, len(pixels), width)]


def city(width, height):
    command = [os.environ["PROGRAM"], "city", f"--width={width}", f"--height={height}"]
    return subprocess.check_output(command)


def check_quartered(rows):
    """Inside the border, one line of one pixel runs each way."""
    for crossing in [rows[10], [row[10] for row in rows]]:
        width = crossing[2:-2].count(LINE_COLOR)
        assert width == 1, f"the lines cover {width} of {len(crossing)} pixels"


def check_filled(rows):
    assert all(pixel[3] == 255 for row in rows for pixel in row), "some of the map is blank"


rows = picture_of(b"pp..\npw.#\n..pp\n~.pp\n.ppp\n", "--memory=70")
assert (len(rows[0]), len(rows)) == (1229, 1536)
check_quartered(rows)

check_filled(picture_of(city(3200, 3200)))
check_filled(picture_of(city(10000, 10000)))

# The lines are as thin on a map of any size. This memory holds a quarter of it, but not the whole.
for seed in range(12):
    rng = random.Random(seed)
    width, height = (rng.randint(8, 8 + 2 ** (seed + 1)) for _ in "xy")
    options = [f"--memory={width * height - 1}", "--time=1h", "--loss=0", "--stalls=0"]
    check_quartered(picture_of((b"." * width + b"\n") * height, *options))

# Each of these takes well over 10 MB to draw: the ground's rectangles, and then the tiles' outlines.
check_filled(picture_of((b".~" * 750 + b"\n") * 1500))
check_filled(picture_of((b"p" * 900 + b"\n") * 900, "--memory=33", "--loss=0", "--stalls=0"))
