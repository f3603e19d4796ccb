#!/usr/bin/env python3
"""Rechecks jobs with every mix of a working range, error zones and output limits."""
import collections
import random
import re

from draw import random_curve, random_fit
from model import Fit, points, polynomial
from recheck import recheck

# The ticket's jobs: a calibration that covers only its range, and a PWM curve that's off at 0.
line = points(16, [(3277, 0), (62258, 10000)])
assert ", 4 bytes." in recheck(line, "2", 32, "nearest", fit=Fit(inputs=(3277, 62258)))
pwm = polynomial(12, "0,0,1/4095")
recheck(pwm, "30", 32, "nearest", fit=Fit(zones=[(0, 0, "0")], outputs=(0, 4095)))

# Working ranges at the edges of the input's type, and with ends that the signed width can't hold.
for bits, inputs, c_pattern in [
    (8, (0, 255), r"x\) \{\n +const"),
    (8, (0, 0), r"x > 0\)"),
    (8, (255, 255), r"x < 255\)"),
    (8, (130, 250), r"x - 130"),
    (16, (40_000, 65_535), r"x - 40000"),
]:
    recheck(polynomial(bits, f"0,1/{1 << bits - 4}"), "2", bits, "down", c_pattern, fit=Fit(inputs))

late_corner = points(16, [(40_000, 0), (40_003, 9), (65_000, 9)])
recheck(late_corner, "0", 16, "nearest", " 40000, ", fit=Fit(inputs=(40_000, 65_000)))

rng = random.Random(1)
seen = collections.Counter()
for _ in range(240):
    width, rounding = rng.choice([8, 16, 32, 64]), rng.choice(["nearest", "down"])
    curve, error = random_curve(rng, width), rng.choice(["0.5", "1", "3", "20", "1e6"])
    fit = random_fit(rng, curve[2], width)
    report = recheck(curve, error, width, rounding, may_refuse=True, fit=fit)
    seen[tuple(map(bool, fit)) if report else "refused"] += 1
    if report and fit.inputs:
        seen[re.search(r"min\(max.*\n  (output|i = the|i =)", report)[1]] += 1

# That's refusals, the eight mixes of the options, and the three layouts with a working range.
assert len(seen) == 1 + 8 + 3 and min(seen.values()) >= 3, seen
