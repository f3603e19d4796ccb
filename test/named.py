#!/usr/bin/env python3
"""Rechecks jobs with --below and --above, alone and together."""
import collections
import random
import re

from draw import random_curve, random_named
from model import Fit, points, polynomial
from recheck import recheck

# The ticket's fan takes no more room than its line alone.
fan = points(12, [(1000, 800), (3000, 3600)])
assert ", 4 bytes." in recheck(fan, "1", 32, "nearest", fit=Fit((1000, 3000), below=0, above=4095))

# A fan at one speed in its range may step either way on each side.
for below, above in [(0, 4095), (4095, 0), (0, 0), (4095, 4095)]:
    fit = Fit((1000, 3000), below=below, above=above)
    recheck(polynomial(12, "2048"), "0", 32, "nearest", fit=fit)

# The ends of each width, none of which fits the entries' type, on each side.
for width in [8, 16, 32, 64]:
    lowest, highest = -(1 << width - 1), (1 << width - 1) - 1
    for curve, below, above in [("0,1/4", lowest, highest), ("99,-1/4", highest, lowest)]:
        fit = Fit((130, 254), below=below, above=above)
        recheck(polynomial(8, curve), "1", width, "nearest", "uint8_t curve_entries", fit=fit)

rng = random.Random(1)
seen = collections.Counter()
for _ in range(240):
    width, rounding = rng.choice([8, 16, 32, 64]), rng.choice(["nearest", "down"])
    curve, error = random_curve(rng, width), rng.choice(["0.5", "1", "3", "20", "1e6"])
    fit = random_named(rng, curve[2], width)
    report = recheck(curve, error, width, rounding, may_refuse=True, fit=fit)
    seen[tuple(fit.named()) if report else "refused"] += 1
    if report and fit.named():
        seen[re.search(r"min\(max.*\n  (output|i = the|i =)", report)[1]] += 1

# That's refusals, the four mixes of the options, and the three layouts with a named value.
assert len(seen) == 1 + 4 + 3 and min(seen.values()) >= 3, seen
