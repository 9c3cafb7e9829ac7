#!/usr/bin/env python3
"""Runs $PROGRAM on a finely drawn gourd, and checks the report with none of the program's geometry.

The tube is remade from the printed numbers, as a workshop would make it.
"""
import math
import os
import re
import subprocess

HEIGHT, CORNERS, DIAMETER, TIGHTEST, FILL = 100, 120, 1.5, 20, 20


def radius(z):
    """Two bulbs, with a waist of radius 3 at a height of 60."""
    return 13 - 10 * math.cos((z - 60) * math.pi / 37.5)


def volume_under(level):
    """In ml. The wall is straight between whole millimeters, so each slice is a frustum."""
    area = CORNERS / 2 * math.sin(2 * math.pi / CORNERS)
    total = 0
    for z in range(math.ceil(level)):
        rise = min(1, level - z)
        low = radius(z)
        high = low + (radius(z + 1) - low) * rise
        total += area * rise * (low * low + low * high + high * high) / 3
    return total / 1000


lines = [f"fill {FILL}", f"tube {DIAMETER}", f"bend {TIGHTEST}", "hold 30", "hold 60", "hold 100"]
for z in range(HEIGHT + 1):
    lines.append(f"outline {z}")
    for corner in range(CORNERS):
        angle = 2 * math.pi * corner / CORNERS
        lines.append(f"{radius(z) * math.cos(angle):.3f} {radius(z) * math.sin(angle):.3f}")


def check(design, cut, length_step=None):
    report = subprocess.run(
        [os.environ["PROGRAM"], "-"], input=design, encoding="utf-8", stdout=subprocess.PIPE, check=True
    ).stdout
    print(report)

    def number_after(label):
        return float(re.search(label + r" +([\d.]+)", report).group(1))

    assert abs(number_after("Capacity") - volume_under(HEIGHT)) < 0.002
    assert abs(number_after("Air space") - (volume_under(HEIGHT) - FILL)) < 0.002
    assert abs(volume_under(number_after("Fill line")) - FILL) < 0.01

    length, start, bend = number_after("Length"), number_after("starting"), number_after("radius")
    lean = math.radians(number_after("Lean"))
    assert bend >= TIGHTEST

    # The tube to order follows the same path, so the walk covers whichever is longer.
    if length_step:
        ordered = number_after("Order")
        assert ordered % length_step == 0 and abs(ordered - length) < length_step
        length = max(length, ordered)

    # Walk down the longest tube. The gourd is round, so the direction of the lean doesn't matter.
    wall = [(radius(z), z) for z in range(HEIGHT + 1)]
    wall = [
        (r0 + (r1 - r0) * k / 20, z0 + k / 20) for (r0, z0), (r1, _) in zip(wall, wall[1:]) for k in range(20)
    ]
    out, z, step = 0, HEIGHT, 0.1
    for at in range(round((length + cut) / step)):
        angle = min(max((at + 0.5) * step - start, 0) / bend, lean)
        out, z = out + step * math.sin(angle), z - step * math.cos(angle)
        assert z >= DIAMETER / 2 and out < radius(z)
        assert min(math.dist((out, z), point) for point in wall) >= DIAMETER / 2, (out, z)

    # At 100° the bulbs hold about 27 ml up to the waist, so there are two pools, and the tube is in one.
    last_hold = report[report.index("Held at 100°"):]
    pools = [float(volume) for volume in re.findall(r"Full +([\d.]+) ml", last_hold)]
    assert len(pools) == 2 and abs(sum(pools) - FILL) < 0.002
    assert re.search(r"Full .* cut off from the tube", last_hold)


check("\n".join(lines), cut=0)
check("\n".join(lines + ["cut 0.5", "swing 5", "step 2.5"]), cut=0.5, length_step=2.5)
