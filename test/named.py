#!/usr/bin/env python3
"""Rechecks jobs with --below and --above, alone and together."""
from draw import check_variety, random_named, recheck_drawn
from model import Fit, points, polynomial
from printed import layout_in
from recheck import recheck

# A fan that's off below its range and full on above it takes no more room than its line alone.
fan = points(12, [(1000, 800), (3000, 3600)])
assert ", 4 bytes." in recheck(fan, "1", 32, "nearest", fit=Fit((1000, 3000), below=0, above=4095))

# A fan at one speed in its range may step either way on each side.
for below, above in [(0, 4095), (4095, 0), (0, 0), (4095, 4095)]:
    fit = Fit((1000, 3000), below=below, above=above)
    recheck(polynomial(12, "2048"), "0", 32, "nearest", fit=fit)

# The ends of each width, none of which fits the entries' type, on each side.
for width in [8, 16, 32, 64]:
    lowest, highest = -(1 << width - 1), (1 << width - 1) - 1
    for curve, below, above in [("0,1/4", lowest, highest), ("99,-1/4", highest, lowest)]:
        fit = Fit((130, 254), below=below, above=above)
        recheck(polynomial(8, curve), "1", width, "nearest", "uint8_t curve_entries", fit=fit)

# That's refusals and the four mixes of the options, and the three layouts with a named value.
jobs = recheck_drawn(random_named)
check_variety([tuple(fit.named()) if report else "refused" for fit, report in jobs], 1 + 4)
check_variety([layout_in(report) for fit, report in jobs if report and fit.named()], 3)
