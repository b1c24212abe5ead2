#!/usr/bin/env python3
"""Checks that no label shows through the tag card.

A page test can read only a canvas's pixels, so this compares screenshots. Time is paused and the
water isn't drawn, so the card should look the same however the labels slide under it.
"""
import os
import re
import struct
import subprocess
import zlib

WINDOWS = [(375, 700)]

# Each of these moves the camera, and with it the labels.
MOVES = ['tab.click("Close up")']

# The card's corners are rounded, so its outermost pixels are left out.
INSET = 4


def take_pictures(width, height):
    """Returns the card's box, and whether a label was under it in any picture."""
    steps = [
        f'tab = open_blank_tab(); tab.add_gpu(); tab.resize({width}, {height}); tab.visit("/")',
        'tab.set_frame_rate(4); tab.set_gpu_drawing(false); wait(500ms)',
        'tab.click("Pause"); tab.click("Tag a fish"); wait(500ms)',
        'card = tab.bounding_box(css(".tag-card"))',
        'trace([card.x, card.y, card.width, card.height])',
    ]
    for k, move in enumerate(["wait(1s)"] + MOVES):
        steps += [
            f'{move}; wait(2s); tab.screenshot("card-{k}")',
            'trace(tab.bounding_boxes(css(".labels li")).any(label => label.overlaps(card)))',
        ]
    printed = subprocess.run(
        ["stet", "eval", "site/src/app.stet", "--for", "10m"],
        input="; ".join(steps), text=True, stdout=subprocess.PIPE, check=True,
    ).stdout
    box = re.search(r"traced .* = \[(.*)\]", printed)[1]
    return [int(float(n)) for n in box.split(",")], bool(re.search(r"traced .* = true", printed))


def predict(kind, left, up, corner):
    """What a PNG's filter expects a byte to be."""
    if kind < 4:
        return [0, left, up, (left + up) // 2][kind]
    return min(left, up, corner, key=lambda byte: abs(left + up - corner - byte))


def crop(path, x, y, width, height):
    with open(path, "rb") as file:
        png = file.read()
    columns, _, _, color_type = struct.unpack(">IIBB", png[16:26])
    depth, at, packed = {2: 3, 6: 4}[color_type], 8, b""
    while at < len(png):
        size, name = struct.unpack(">I4s", png[at:at + 8])
        if name == b"IDAT":
            packed += png[at + 8:at + 8 + size]
        at += size + 12

    # Each row is decoded after one blank pixel, and the first under a blank row.
    filtered, stride = zlib.decompress(packed), columns * depth + 1
    rows = [bytes(stride + depth)]
    for start in range(0, (y + height) * stride, stride):
        row, above = bytearray(depth), rows[-1]
        for k, byte in enumerate(filtered[start + 1:start + stride]):
            row.append((byte + predict(filtered[start], row[k], above[k + depth], above[k])) % 256)
        rows.append(row)
    return [row[(x + 1) * depth:(x + 1 + width) * depth] for row in rows[y + 1:]]


os.chdir(os.path.join(os.path.dirname(__file__), "..", ".."))
for window in WINDOWS:
    (x, y, width, height), had_label = take_pictures(*window)
    assert had_label, f"no label passed under the card in a window of {window}"
    inside = (x + INSET, y + INSET, width - 2 * INSET, height - 2 * INSET)
    first, *others = [crop(f"tmp/screenshots/card-{k}.png", *inside) for k in range(len(MOVES) + 1)]
    assert all(other == first for other in others), f"a label shows through in a window of {window}"
