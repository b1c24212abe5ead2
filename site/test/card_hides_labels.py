#!/usr/bin/env python3
"""Checks that no label shows through the tag card.

A page test can read only a canvas's pixels, so this compares screenshots. Time is paused and the
water isn't drawn, so the card should look the same however the labels slide under it.
"""
import os
import re
import struct
import subprocess
import zlib

# The card has a layout for each of these: narrow, low, both, and neither.
WINDOWS = [(375, 700), (667, 300), (640, 360), (1024, 600)]

# A picture is taken in each window after each of these, which move the camera and so the labels.
# They use the keys, since a button that has the focus can put its tooltip over the card.
MOVES = [
    'wait(250ms)',
    'tab.press("z"); wait(2s)',
    'tab.key_down("down"); wait(2s); tab.key_up("down"); wait(1s)',
]

# The card's corners are rounded, so its outermost pixels are left out.
INSET = 4


def take_pictures():
    """Returns each one's window width and move, the card's box, and whether it covered a label."""
    steps = [
        'tab = open_blank_tab(); tab.add_gpu(); tab.resize(375, 700); tab.visit("/")',
        'tab.set_frame_rate(4); tab.set_gpu_drawing(false); wait(500ms)',
        'tab.press("0"); tab.press("f")',
    ]
    for k, move in enumerate(MOVES):
        steps.append(f"""{move}; for (width, height) in {WINDOWS} {{
            tab.resize(width, height); wait(250ms); tab.screenshot("card-{{width}}-{k}");
            card = tab.bounding_box(css(".tag-card"));
            covers = tab.bounding_boxes(css(".labels li")).any(label => label.overlaps(card));
            trace((width, {k}, card.x, card.y, card.width, card.height, covers))
        }}""".replace("\n", ""))
    printed = subprocess.run(
        ["stet", "eval", "site/src/app.stet", "--for", "10m"],
        input="; ".join(steps), text=True, stdout=subprocess.PIPE, check=True,
    ).stdout
    return [line.split(", ") for line in re.findall(r"traced .* = \((.*)\)", printed)]


def predict(kind, left, up, corner):
    """What a PNG's filter expects a byte to be."""
    if kind < 4:
        return [0, left, up, (left + up) // 2][kind]
    return min(left, up, corner, key=lambda byte: abs(left + up - corner - byte))


def crop(path, x, y, width, height):
    with open(path, "rb") as file:
        png = file.read()
    columns, _, _, color_type = struct.unpack(">IIBB", png[16:26])
    depth, at, packed = {2: 3, 6: 4}[color_type], 8, b""
    while at < len(png):
        size, name = struct.unpack(">I4s", png[at:at + 8])
        if name == b"IDAT":
            packed += png[at + 8:at + 8 + size]
        at += size + 12

    # Each row is decoded after one blank pixel, and the first under a blank row.
    filtered, stride = zlib.decompress(packed), columns * depth + 1
    rows = [bytes(stride + depth)]
    for start in range(0, (y + height) * stride, stride):
        row, above = bytearray(depth), rows[-1]
        for k, byte in enumerate(filtered[start + 1:start + stride]):
            row.append((byte + predict(filtered[start], row[k], above[k + depth], above[k])) % 256)
        rows.append(row)
    return [row[(x + 1) * depth:(x + 1 + width) * depth] for row in rows[y + 1:]]


os.chdir(os.path.join(os.path.dirname(__file__), "..", ".."))
pictures, faults = take_pictures(), []
for window in WINDOWS:
    looks, had_label = [], False
    for _, move, *box, covers in [picture for picture in pictures if picture[0] == str(window[0])]:
        x, y, width, height = [int(float(number)) for number in box]
        inside = (x + INSET, y + INSET, width - 2 * INSET, height - 2 * INSET)
        looks.append(crop(f"tmp/screenshots/card-{window[0]}-{move}.png", *inside))
        had_label |= covers == "true"
    assert len(looks) == len(MOVES) and had_label, f"no label passed under the card in {window}"
    if any(look != looks[0] for look in looks):
        faults.append(window)
assert not faults, f"a label shows through the card in {faults}"
