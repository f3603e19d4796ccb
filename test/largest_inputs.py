#!/usr/bin/env python3
"""Rechecks the largest inputs: 16 bits, with as many points as inputs, and the widest outputs."""
import random

from model import points, polynomial, square_root
from recheck import recheck

rng = random.Random(1)
noise = [(x, rng.randint(0, 100)) for x in range(1 << 16)]
recheck(square_root(), "1", 32, "nearest")
recheck(points(16, noise), "40", 16, "down")
recheck(polynomial(16, "0,0,1"), "1000", 64, "nearest")
recheck(polynomial(16, "-32768,1"), "0", 16, "nearest")
recheck(polynomial(16, "0,0.7854,0,-7.52e-11,0,2.1e-21"), "0.6", 32, "down")
