#!/usr/bin/env python3
"""Runs $PROGRAM on 100 outlines, in which 49 grooves fade in and out, and checks the capacity."""
import os
import subprocess

GROOVES, WIDTH, DEPTH, WALLS = 49, 1, 4, 99

lines = ["fill 50", "tube 1.6", "bend 20", "pump 0 0", "hold 0", "hold 60 toward 80"]
for z in range(WALLS + 1):
    lines += [f"outline {z}", "-50 -10; 50 -10; 50 10"]

    # Every other outline is plain, and the grooves over it aren't in line with those under it.
    for groove in range(GROOVES if z % 2 else 0):
        x = 49 - 2 * groove - z % 4 / 4
        lines.append(f"{x} 10; {x} {10 - DEPTH}; {x - WIDTH} {10 - DEPTH}; {x - WIDTH} 10")
    lines.append("-50 10")

report = subprocess.run(
    [os.environ["PROGRAM"], "-"], input="\n".join(lines), encoding="utf-8", stdout=subprocess.PIPE, check=True
).stdout
print(report)

# On average, a groove that fades is half as deep.
capacity = (100 * 20 - GROOVES * WIDTH * DEPTH / 2) * WALLS / 1000
assert f"Capacity   {capacity:.3f} ml" in report and "Warning" not in report
