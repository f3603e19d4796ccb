#!/usr/bin/env python3
"""Draws jobs that are refused, and checks what each refusal says in Python's exact fractions."""
import collections
import os
import random
import re
import subprocess
from fractions import Fraction

from recheck import polynomial

seen = collections.Counter()


def refusal(arguments, stdin=""):
    """Returns the exit code and the message, which is empty if there's a table."""
    print(*arguments, repr(stdin), flush=True)
    command = [os.environ["PROGRAM"], *arguments]
    done = subprocess.run(command, input=stdin, text=True, capture_output=True)
    return done.returncode, done.stderr.removeprefix("fixtab: ").removesuffix("\n")


def check_number(words, exact):
    side, digits = re.fullmatch(r"(just over |just under |)(-?[\d.]+)", words).groups()
    shown = Fraction(digits)
    assert shown == round(exact, 4) and digits != "-0", words
    is_true = {"just over ": exact > shown, "just under ": exact < shown, "": exact == shown}
    assert is_true[side], f"{exact} isn't {words}"
    seen[side or "exact"] += 1


def has_close_output(value, error, low, high):
    return abs(min(max(round(value), low), high) - value) <= error


def check_verdict(verdict, values, error, width):
    """A list of every output is a table too, with entries as wide as the verdict leaves open."""
    most_bits = re.fullmatch(r"no table (?:with entries of up to (\d+) bits )?can pass", verdict)[1]
    limit, entry_count = 1 << (width - 1), 1 << int(most_bits or width)
    for low in (-entry_count // 2, 0):
        usable = max(low, -limit), min(low + entry_count, limit) - 1
        can_list = all(has_close_output(value, error, *usable) for value in values)
        assert not can_list, f"'{verdict}', but one with entries in {usable} can"


def check_reason(reason, values, error, width):
    if reason == "the outputs fit neither int32_t nor uint32_t":
        for low, high in [(-(1 << 31), (1 << 31) - 1), (0, (1 << 32) - 1)]:
            assert not all(has_close_output(value, error, low, high) for value in values)
        seen["entries"] += 1
        return

    x, words, rest = re.fullmatch(r"at input (\d+) the curve is (.+?), and (.+)", reason).groups()
    value, limit = values[int(x)], 1 << (width - 1)
    check_number(words, value)
    if rest.startswith("no whole number is close enough"):
        assert abs(round(value) - value) > error
        seen["whole number"] += 1
    else:
        assert rest == f"a --width of {width} holds only {-limit} to {limit - 1}"
        assert not has_close_output(value, error, -limit, limit - 1)
        seen["width"] += 1


def random_number(rng):
    """It's often at or near a whole number, a limit of some type, or a tie in the fourth place."""
    whole = rng.choice([0, 0, 1, 1 << 7, 1 << 15, 1 << 31, 1 << 32, 1 << 40, 1 << 63])
    part = Fraction(rng.randint(-3, 3), rng.choice([1, 3, 4, 10_000, 20_000, 10**5, 10**30]))
    return rng.choice([-1, 1]) * whole + part


rng = random.Random(1)
for _ in range(400):
    arguments, _, values = polynomial(2, f"{random_number(rng)},{random_number(rng)}")
    error, width = rng.choice(["0", "1e-6", "1/3", "0.5", "2"]), rng.choice([8, 16, 32, 64, 64])
    exit_code, message = refusal([*arguments, "--error", error, "--width", str(width)])
    if exit_code != 0:
        assert exit_code == 1, message
        verdict, reason = message.split(": ", 1)
        check_verdict(verdict, values, Fraction(error), width)
        check_reason(reason, values, Fraction(error), width)

for _ in range(40):
    repeated = random_number(rng)
    options = ["--points", "-", "--bits", "2", "--error", "1"]
    exit_code, message = refusal(options, f"{repeated} 0\n{repeated} 1\n")
    assert exit_code == 2, message
    check_number(message.removeprefix("two points have the input "), repeated)

for kind in ["exact", "just over ", "just under ", "whole number", "width", "entries"]:
    assert seen[kind] >= 10, f"too few refusals try {kind}"
