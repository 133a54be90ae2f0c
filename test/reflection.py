#!/usr/bin/env python3
"""Reads the built program's PNG with Python's zlib, stands a mirror on it, and looks.

This knows only what a user does: the file, and the measurements that were given.
"""
import math
import os
import struct
import subprocess
import zlib

MARGIN = 12


class Mat:
    def __init__(self, path):
        with open(path, "rb") as file:
            data = file.read()
        assert data[:8] == b"\x89PNG\r\n\x1a\n"
        chunks, at = {}, 8
        while at < len(data):
            end = at + 8 + int.from_bytes(data[at:at + 4], "big")
            assert zlib.crc32(data[at + 4:end]).to_bytes(4, "big") == data[end:end + 4]
            chunks[data[at + 4:at + 8]] = data[at + 8:end]
            at = end + 4
        self.columns, height = struct.unpack(">II", chunks[b"IHDR"][:8])
        self.per_mm = int.from_bytes(chunks[b"pHYs"][:4], "big") / 1000
        self.size = (self.columns / self.per_mm, height / self.per_mm)
        filtered = zlib.decompress(chunks[b"IDAT"])
        stride = (self.columns + 7) // 8 + 1
        assert len(filtered) == stride * height
        self.rows, row = [], bytes(stride - 1)
        for start in range(0, len(filtered), stride):
            assert filtered[start] == 2
            row = bytes((a + b) & 255 for a, b in zip(row, filtered[start + 1:start + stride]))
            self.rows.append(row)

    def has_ink(self, x, y, margin=0):
        if abs(x) >= self.size[0] / 2 - margin or abs(y) >= self.size[1] / 2 - margin:
            return False
        column = int(self.columns / 2 + x * self.per_mm)
        row = int(len(self.rows) / 2 - y * self.per_mm)
        return bool(self.rows[row][column // 8] >> (7 - column % 8) & 1)


def look(base, top, height, back, up, u, v):
    """Returns the place on the table that's seen in the mirror, (u, v) mm from its middle."""
    tilt = math.atan2(up - height / 2, back)
    dx, dy, dz = u, back + v * math.sin(tilt), height / 2 + v * math.cos(tilt) - up
    slope = (top - base) / 2 / height
    radius = base / 2 + slope * up
    a = dx * dx + dy * dy - (slope * dz) ** 2
    b = -back * dy - radius * slope * dz
    discriminant = b * b - a * (back * back - radius * radius)
    if discriminant <= 0:
        return None
    t = (-b - math.sqrt(discriminant)) / a
    x, y, z = t * dx, t * dy - back, t * dz + up
    if not 0 <= z <= height:
        return None
    nz = -slope * math.hypot(x, y)
    push = 2 * (dx * x + dy * y + dz * nz) / (x * x + y * y + nz * nz)
    dx, dy, dz = dx - push * x, dy - push * y, dz - push * nz
    return (x - dx * z / dz, y - dy * z / dz) if dz < 0 else None


def distance_from_f(x, y):
    return min(
        math.hypot(x - 7, y - min(max(y, 7), 93)),
        math.hypot(x - min(max(x, 7), 73), y - 93),
        math.hypot(x - min(max(x, 7), 57), y - 50),
    )


# The same letter as SVG, whose y runs down. Its top is what shows through a hole in white paint, its
# stem is a turned fill, and its bar is a scaled stroke.
F_SVG = """<svg xmlns="http://www.w3.org/2000/svg" viewBox="0 0 5 5">
<rect width="80" height="100" rx="7"/>
<path fill="#fff" fill-rule="evenodd" d="M-9-9H99V109H-9zM7 0H73a7 7 0 010 14H7A7 7 0 017 0"/>
<rect y="-14" width="100" height="14" ry="7" transform="rotate(90)"/>
<g transform="translate(7 50) scale(2)"><line x2="25" stroke="navy" stroke-width="7"/></g>
</svg>"""


def check(drawing, shape, base, top, height, back, up):
    options = f"--mirror {shape} --diameter {base} --height {height} --paper a3 --dpi 200"
    options += f" --eye-distance {back} --eye-height {up} --size 30"
    options += f" --top-diameter {top}" if shape == "cone" else ""
    subprocess.run([os.environ["PROGRAM"], drawing, "-o", "mat.png", *options.split()], check=True)
    mat = Mat("mat.png")
    assert math.dist(mat.size, (420, 297)) < 0.1, mat.size
    for degrees in range(360):
        x, y = math.cos(math.radians(degrees)), math.sin(math.radians(degrees))
        assert mat.has_ink(x * (base / 2 - 0.2), y * (base / 2 - 0.2)), (options, degrees)

    def sees_ink(u, v):
        place = look(base, top, height, back, up, u, v)
        return place is not None and mat.has_ink(*place, MARGIN)

    # The program chooses how high the picture is, so find the ends of the F's stem.
    stem = [v / 20 for v in range(-1400, 1400) if sees_ink(-9.9, v / 20)]
    assert abs(stem[-1] - stem[0] - 30) < 0.4, (options, stem[0], stem[-1])
    middle = (stem[0] + stem[-1]) / 2
    for y in range(-20, 120):
        for x in range(-20, 100):
            distance = distance_from_f(x + 0.5, y + 0.5)
            seen = sees_ink((x - 39.5) * 0.3, (y - 49.5) * 0.3 + middle)
            assert abs(distance - 7) < 1 or seen == (distance < 7), (options, x, y)


if __name__ == "__main__":
    with open("f.txt", "w") as file:
        file.write("pen 14\nline 7 7  7 93  73 93\nline 7 50  57 50\n")
    with open("f.svg", "w") as file:
        file.write(F_SVG)
    for drawing in ["f.txt", "f.svg"]:
        check(drawing, "cylinder", 75, 75, 110, 320, 400)
        check(drawing, "cone", 70, 0, 70, 0, 300)
        check(drawing, "cone", 56, 80, 90, 350, 250)
