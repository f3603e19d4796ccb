#!/usr/bin/env python3
"""Rechecks inputs that have as many bits as the width, which leaves the arithmetic no room."""
import random
import re

from model import points
from recheck import recheck


def bend_and_long_stretch(rng):
    """The stretch is level or nearly so, since only then can a segment be as long as is allowed."""
    corner, height = rng.randint(1, 40), rng.randint(-50, 50)
    pairs = [(0, rng.randint(-50, 50)), (corner, height), (255, height + rng.choice([-1, 0, 0, 1]))]
    if rng.random() < 0.5:
        pairs = [(255 - x, y) for x, y in reversed(pairs)]
    return points(8, pairs)


rng = random.Random(1)
reports = []
for _ in range(60):
    error, rounding = rng.choice(["0.5", "1", "4", "60"]), rng.choice(["nearest", "down"])
    reports.append(recheck(bend_and_long_stretch(rng), error, 8, rounding))

reports.append(recheck(points(8, [(x, x % 2 * 99) for x in range(256)]), "0", 8, "nearest"))
reports.append(recheck(points(16, [(0, 0), (2, 9), (65535, 9)]), "0.5", 16, "nearest"))
reports.append(recheck(points(16, [(0, 30000), (65535, 13616)]), "1", 16, "nearest"))

# So that a change to the search can't make this idle, each layout has to reach its longest step.
for longest in [r"entry\[x\]", r"x >> 7\n", r"(?s)shift\n.* 7\n", r"(?s)shift\n.* 15\n"]:
    assert any(re.search(longest, report) for report in reports), f"no report has {longest}"
