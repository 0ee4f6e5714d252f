#!/usr/bin/env python3
"""Checks colours in pictures of the page, since a page test can read only a canvas's pixels.

Run it from the project's top. It isn't in test/, because it has Stet start Chromium, and a script
there doesn't get the settings for that.
"""
import re
import struct
import subprocess
import sys
import zlib

WELCOMED = 'tab.click("Take up the wand")'
ENDING = f'{WELCOMED}; tab.click("Give up and see the bounds"); tab.click("Give up")'
WET = ".vignette:has(.brook, .water)"


def read_png(path):
    """Gives the rows of an 8-bit RGB picture, as bytes."""
    with open(path, "rb") as file:
        png = file.read()
    width, height, depth, kind = struct.unpack(">IIBB", png[16:26])
    assert (depth, kind) == (8, 2)
    packed, at = b"", 8
    while at < len(png):
        size, name = struct.unpack(">I4s", png[at:at + 8])
        if name == b"IDAT":
            packed += png[at + 8:at + 8 + size]
        at += size + 12

    data, stride = zlib.decompress(packed), width * 3 + 1
    rows = [bytes(width * 3)]
    for y in range(height):
        method, row, above = data[y * stride], bytearray(data[y * stride + 1:(y + 1) * stride]), rows[-1]
        for i in range(len(row)):
            left, up, corner = (row[i - 3], above[i], above[i - 3]) if i >= 3 else (0, above[i], 0)
            if method == 4:
                guess = min((left, up, corner), key=lambda it: abs(left + up - corner - it))
            else:
                guess = (0, left, up, (left + up) // 2)[method]
            row[i] = (row[i] + guess) % 256
        rows.append(row)
    return rows[1:]


def pixels_of(selector, parish, steps):
    """Gives the pixels in the box of each element that matches, in a window that shows them all."""
    line = (
        f'tab = open_tab("/?parish={parish}"); tab.resize(390, 1800); {steps}; '
        f'tab.screenshot("colours"); tab.bounding_boxes(css("{selector}"))'
        '.map(it => "<{it.x} {it.y} {it.x + it.width} {it.y + it.height}>").join("")'
    )
    run = subprocess.run(["stet", "eval", "site/src/app.stet", line], capture_output=True, text=True)
    boxes = re.findall(r"<([\d.]+) ([\d.]+) ([\d.]+) ([\d.]+)>", run.stdout)
    assert boxes, run.stdout + run.stderr
    rows = read_png("tmp/screenshots/colours.png")
    return [
        [rows[y][x * 3:x * 3 + 3] for y in range(top, bottom) for x in range(left, right)]
        for left, top, right, bottom in ([round(float(edge)) for edge in box] for box in boxes)
    ]


def is_blue_in_part(pixels):
    return sum(blue > red + 30 for red, _, blue in pixels) * 40 > len(pixels)


def check(rule, results):
    print("ok" if all(results) else f"FAILED, {results}:", rule)
    return all(results)


def water_is_blue(where, selector, parish, steps):
    return check(f"water is blue {where}", [is_blue_in_part(it) for it in pixels_of(selector, parish, steps)])


def only_the_nearer_bridge_is_inked():
    bridges = ".feature:is([transform='translate(1718 866)'], [transform='translate(1728 1025)'])"
    steps = (
        f'{WELCOMED}; tab.click(css(".look-around summary")); '
        'tab.click(css(".look-around button", showing: "A footbridge")); wait(3s)'
    )
    near, far = (sum(max(pixel) < 110 for pixel in it) for it in pixels_of(bridges, 689, steps))
    return check("the bridge in sight has dark ink, and the other has none", [near > 100, far == 0])


results = [
    only_the_nearer_bridge_is_inked(),
    water_is_blue("at the old ford and mill", ".answers .vignette:first-child:has(.brook)", 2, ENDING),
    # Parish 6 has a marker of each wet kind: a ford, a mill, a weir, a mere and a spring.
    water_is_blue("in every picture at the ending", WET, 6, ENDING),
    water_is_blue("in How to play", f".welcome {WET}", 6, f'{WELCOMED}; tab.click("How to play")'),
]
sys.exit(0 if all(results) else 1)
