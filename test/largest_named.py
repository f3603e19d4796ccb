#!/usr/bin/env python3
"""Rechecks the largest input with named values that the entries have to move for."""
import math

from model import Fit, points
from recheck import recheck

square_root = [(x, f"{256 * math.sqrt(x):.3f}") for x in range(1 << 16)]
recheck(points(16, square_root), "8", 32, "nearest", fit=Fit((1, 65_534), below=263, above=65_528))
