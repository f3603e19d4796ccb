#!/usr/bin/env python3
"""Rechecks the tables for which a 16-bit int is tightest.

Each case names the C that it's there to try, so that a change to the search can't make it idle.
"""
from model import points
from recheck import recheck

recheck(points(16, [(0, 0), (65535, 60000)]), "1", 64, "nearest", "shift = 16;")
recheck(points(16, [(0, 7), (65535, 7)]), "0", 16, "nearest", "shift = 15;")
recheck(points(8, [(0, 65535), (255, 1000)]), "1", 32, "down", "uint16_t curve_entries")
recheck(points(2, [(0, -(1 << 31)), (3, 0)]), "0.5", 32, "down", " -2147483648,")
late_step = [(0, -32768), (65520, -32768), (65521, -1), (65535, -1)]
recheck(points(16, late_step), "0", 16, "nearest", " 65520,")
many_steps = [(x, x // 12 % 2 * 9 - 300) for x in range(1 << 11)]
recheck(points(11, many_steps), "0", 16, "down", r"last = [3-9]\d\d;")
