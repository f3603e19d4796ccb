#!/usr/bin/env python3
"""Times the 16-bit jobs that are hardest on the search, and insists on ten seconds for each.

It depends on the machine and its load, so it isn't in test/. Run it alone, after `stet build`:
    PROGRAM=tmp/main slow/timing.py

Outputs from 0 to 127 fit every type of entry, and an error of 8 or more gives the most entries to
try at each input.
"""
import os
import random
import subprocess
import time

rng = random.Random(1)
INPUTS = range(1 << 16)
JOBS = [
    ("a line", [(0, 50), (65535, 60)], "40", 32),
    ("a line in a narrow width", [(0, 0), (65535, 100)], "9", 16),
    ("a late step", [(0, 40), (60001, 50), (60002, 120), (65535, 100)], "10", 32),
    ("noise", [(x, rng.randint(10, 110)) for x in INPUTS], "47", 32),
    ("spikes", [(x, 110 if x % 1000 == 7 else 20) for x in INPUTS], "10", 32),
    ("a square wave", [(x, x // 1023 % 2 * 90 + 20) for x in INPUTS], "9", 32),
]

for name, pairs, error, width in JOBS:
    options = ["--points", "-", "--bits", "16", "--error", error, "--width", str(width)]
    text = "".join(f"{x},{y}\n" for x, y in pairs)
    began = time.monotonic()
    subprocess.check_output([os.environ["PROGRAM"], *options], input=text, text=True)
    seconds = time.monotonic() - began
    print(f"{seconds:4.1f} s  {name}", flush=True)
    assert seconds < 10
