#!/usr/bin/env python3
"""Rechecks the largest input with a working range, zones and output limits all at once."""
import math

from model import Fit, points
from recheck import recheck

square_root = [(x, f"{256 * math.sqrt(x):.3f}") for x in range(1 << 16)]
zones = [(300, 300, "0.5"), (20_000, 45_000, "1"), (40_000, 65_000, "90")]
recheck(points(16, square_root), "8", 32, "nearest", fit=Fit((300, 65_000), zones, (4434, 65_260)))
