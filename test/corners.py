#!/usr/bin/env python3
"""Rechecks tables whose long segments start at corners, and that a job always gets the same one."""
from model import points
from printed import run
from recheck import recheck

tank = [(0, 0), (9001, 1200), (20345, 5100), (33333, 12000), (47011, 18200), (58777, 22400)]
arguments, stdin, _ = curve = points(16, [*tank, (65535, 23000)])
report = recheck(curve, "2", 32, "nearest")
assert run([*arguments, "--error", "2"], stdin) == report

# One segment of the greatest length, from an input that's no multiple of it.
recheck(points(16, [(0, 0), (13107, 0), (65535, 25000)]), "1", 32, "down", r" 16,\n\};")
