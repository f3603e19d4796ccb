#!/usr/bin/env python3
"""Times the 16-bit jobs that are hardest on the search, and insists on ten seconds for each.

It depends on the machine and its load, so it isn't in test/. Run it alone, after `stet build`:
    PROGRAM=tmp/main slow/timing.py

Outputs from 0 to 127 fit every type of entry, and an error of 8 or more gives the most entries to
try at each input.
"""
import os
import random
import subprocess
import time

rng = random.Random(1)
INPUTS = range(1 << 16)
LINE = [(0, 50), (65535, 60)]
RAMP = [(0, 0), (65535, 100)]
LATE_STEP = [(0, 40), (60001, 50), (60002, 120), (65535, 100)]
NOISE = [(x, rng.randint(10, 110)) for x in INPUTS]
RIPPLE = [(x, rng.randint(55, 65)) for x in INPUTS]
SPIKES = [(x, 110 if x % 1000 == 7 else 20) for x in INPUTS]
SQUARE_WAVE = [(x, x // 1023 % 2 * 90 + 20) for x in INPUTS]
BOWL = [(x, (x - 20_000) ** 2 // 2) for x in INPUTS]

# Each job is a name, a curve, an error, a width and any more options.
JOBS = [
    ("a line", LINE, "40", 32),
    ("a line in a narrow width", RAMP, "9", 16),
    ("a late step", LATE_STEP, "10", 32),
    ("noise", NOISE, "47", 32),
    ("spikes", SPIKES, "10", 32),
    ("a square wave", SQUARE_WAVE, "9", 32),

    # A tight zone near the end keeps the loose windows before it from being crossed in one segment.
    ("a late zone", RIPPLE, "9", 64, "--zone=65534..65535=0.5", "--outputs=0..30000"),
    ("a zone in a vast error", NOISE, "1e12", 32, "--zone=65526..65535=0.5"),
    ("a 14-bit working range", NOISE, "1e6", 32, "--inputs=5..16388", "--zone=16380..16388=1"),
    ("narrow zones", RIPPLE, "9", 32, *(f"--zone={x}..{x}=0" for x in INPUTS[::3])),
    ("wide zones", RIPPLE, "9", 32, *(f"--zone={x}..{65535 - x}=9.{x}" for x in range(30000))),

    # With zones, every start is tried. That's slowest where each input is a corner of a hull.
    ("a zone in noise", NOISE, "47", 32, "--zone=65000..65100=0.5"),
    ("a zone in a deep bowl", BOWL, "1e9", 32, "--zone=65516..65516=0.5"),

    # The named values cut a loose window down at both ends.
    ("named values", RAMP, "40", 32, "--inputs=1..65534", "--below=5", "--above=105"),
]

for name, pairs, error, width, *more in JOBS:
    options = ["--points", "-", "--bits", "16", "--error", error, "--width", str(width), *more]
    text = "".join(f"{x},{y}\n" for x, y in pairs)
    began = time.monotonic()
    subprocess.check_output([os.environ["PROGRAM"], *options], input=text, text=True)
    seconds = time.monotonic() - began
    print(f"{seconds:4.1f} s  {name}", flush=True)
    assert seconds < 10
