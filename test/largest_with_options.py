#!/usr/bin/env python3
"""Rechecks the largest input with the options that fit a table to its job.

It's apart from largest_inputs.py because scripts run side by side, and the two together would take
about a minute.
"""
from model import Fit, square_root
from recheck import recheck

curve = square_root()

# A working range, zones and output limits all at once.
zones = [(300, 300, "0.5"), (20_000, 45_000, "1"), (40_000, 65_000, "90")]
recheck(curve, "8", 32, "nearest", fit=Fit((300, 65_000), zones, (4434, 65_260)))

# Named values that the entries have to move for.
recheck(curve, "8", 32, "nearest", fit=Fit((1, 65_534), below=263, above=65_528))
