#!/usr/bin/env python3
"""Rechecks drawn jobs that have no working range, zones, limits or named values."""
import random

from draw import random_curve, random_polynomial
from recheck import recheck

rng = random.Random(1)
for _ in range(60):
    width = rng.choice([8, 16, 32, 64])
    error = rng.choice(["0.5", "0.75", "1", "3", "20", "1e6"])
    recheck(random_curve(rng, width), error, width, rng.choice(["nearest", "down"]))

# A table is refused just when none could pass.
got_table = []
for _ in range(60):
    width, error = rng.choice([8, 16, 32, 64]), rng.choice(["0", "1/3", "0.5", "2", "100"])
    rounding, curve = rng.choice(["nearest", "down"]), random_polynomial(rng, width)
    got_table.append(recheck(curve, error, width, rounding, may_refuse=True) is not None)
assert 15 <= sum(got_table) <= 45, "both answers have to be tried"
