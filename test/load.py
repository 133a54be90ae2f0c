#!/usr/bin/env python3
"""Makes a class's set of 30 mats with $PROGRAM, and checks that none has changed by a byte.

To time the set, run this in an empty folder, and give the number of times to repeat it.
"""
import hashlib
import math
import os
import random
import subprocess
import sys
import time

MIRRORS = [
    "--diameter 80 --height 95",
    "--mirror cone --diameter 58 --top-diameter 80",
    "--mirror cone --diameter 90 --height 100",
]
PAPERS = ["--paper a4 --dpi 600", "--paper 450x300 --dpi 1200"]

# Of each drawing's six mats, as they're made by test/plain_inking.stet, which traces every line.
DIGESTS = {
    "--sample cat": "db868554c3cce62657abed0fdc7b5855",
    "--sample fish": "8fb29418c0fdbeaeb54bf47686b6deb9",
    "--sample flower": "bb4387b91c72688faae84a36bb89e1b3",
    "200.txt": "7090974fa42db9f9642ed30c78c6024c",
    "500.txt": "9f07a0b548e6281416adbd452abb24a4",
}


def write_sketch(curves, middle_dot):
    rng = random.Random(curves)
    lines = []
    for _ in range(curves):
        lines.append(f"pen {rng.uniform(0.3, 2):.2f}")
        x, y, heading = rng.uniform(0, 100), rng.uniform(0, 100), rng.uniform(0, 6.283)
        points = []
        for _ in range(rng.randint(4, 12)):
            points.append(f"{x:.2f} {y:.2f}")
            heading += rng.uniform(-0.8, 0.8)
            step = rng.uniform(1, 3.5)
            x = min(100, max(0, x + step * math.cos(heading)))
            y = min(100, max(0, y + step * math.sin(heading)))
        lines.append("curve " + "  ".join(points))
    for _ in range(11):
        x, y, radius = rng.uniform(5, 95), rng.uniform(5, 95), rng.uniform(0.8, 3)
        lines.append(f"dot {x:.2f} {y:.2f} {radius:.2f}")
    with open(f"{curves}.txt", "w") as file:
        file.write("\n".join([*lines, middle_dot]) + "\n")


def make_set():
    """Returns the seconds that the program took."""
    seconds = 0
    for drawing, expected in DIGESTS.items():
        digest = hashlib.sha256()
        for mirror in MIRRORS:
            for paper in PAPERS:
                options = f"{drawing} {mirror} {paper} -o mat.png".split()
                start = time.perf_counter()
                subprocess.run([os.environ["PROGRAM"], *options], check=True, capture_output=True)
                seconds += time.perf_counter() - start
                with open("mat.png", "rb") as file:
                    digest.update(file.read())
        assert digest.hexdigest()[:32] == expected, drawing
    return seconds


if __name__ == "__main__":
    write_sketch(200, "dot 53 52 1.5")  # This is beside a cone's tip,
    write_sketch(500, "dot 50.5 49.5 2")  # and this covers it.
    repeats = int(sys.argv[1]) if len(sys.argv) > 1 else 1
    times = sorted(make_set() for _ in range(repeats))
    print(f"The set takes {times[repeats // 2]:.3f} s.")
