#!/usr/bin/env python3
"""Rechecks jobs with every mix of a working range, error zones and output limits."""
from draw import check_variety, random_fit, recheck_drawn
from model import Fit, points, polynomial
from printed import layout_in
from recheck import recheck

# A calibration that covers only its range, and a PWM curve that's off at 0.
line = points(16, [(3277, 0), (62258, 10000)])
assert ", 4 bytes." in recheck(line, "2", 32, "nearest", fit=Fit(inputs=(3277, 62258)))
pwm = polynomial(12, "0,0,1/4095")
recheck(pwm, "30", 32, "nearest", fit=Fit(zones=[(0, 0, "0")], outputs=(0, 4095)))

# Working ranges at the edges of the input's type, and with ends that the signed width can't hold.
for bits, inputs, c_pattern in [
    (8, (0, 255), r"x\) \{\n +const"),
    (8, (0, 0), r"x > 0\)"),
    (8, (255, 255), r"x < 255\)"),
    (8, (130, 250), r"x - 130"),
    (16, (40_000, 65_535), r"x - 40000"),
]:
    recheck(polynomial(bits, f"0,1/{1 << bits - 4}"), "2", bits, "down", c_pattern, fit=Fit(inputs))

late_corner = points(16, [(40_000, 0), (40_003, 9), (65_000, 9)])
recheck(late_corner, "0", 16, "nearest", " 40000, ", fit=Fit(inputs=(40_000, 65_000)))

# That's refusals and the eight mixes of the options, and the three layouts with a working range.
jobs = recheck_drawn(random_fit)
check_variety([tuple(map(bool, fit)) if report else "refused" for fit, report in jobs], 1 + 8)
check_variety([layout_in(report) for fit, report in jobs if report and fit.inputs], 3)
