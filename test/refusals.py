#!/usr/bin/env python3
"""Draws jobs that are refused, and checks what each refusal says in Python's exact fractions."""
import collections
import random
import re
from fractions import Fraction

from draw import random_fit, random_named
from model import WIDEST_ENTRIES, Fit, can_list, polynomial
from printed import run_program

seen = collections.Counter()


def refusal(arguments, stdin=""):
    """Returns the exit code and the message, which is empty if there's a table."""
    print(*arguments, repr(stdin), flush=True)
    done = run_program(arguments, stdin)
    return done.returncode, done.stderr.removeprefix("fixtab: ").removesuffix("\n")


def check_number(words, exact):
    side, digits = re.fullmatch(r"(just over |just under |)(-?[\d.]+)", words).groups()
    shown = Fraction(digits)
    assert shown == round(exact, 4) and digits != "-0", words
    is_true = {"just over ": exact > shown, "just under ": exact < shown, "": exact == shown}
    assert is_true[side], f"{exact} isn't {words}"
    seen[side or "exact"] += 1


def check_verdict(verdict, values, error, width, fit):
    """A list of every output is a table too, with entries as wide as the verdict leaves open."""
    most_bits = re.fullmatch(r"no table (?:with entries of up to (\d+) bits )?can pass", verdict)[1]
    limit, entry_count = 1 << (width - 1), 1 << int(most_bits or width)
    for low in (-entry_count // 2, 0):
        usable = max(low, -limit), min(low + entry_count, limit) - 1
        assert not can_list(values, error, fit, *usable), f"'{verdict}', but {usable} would do"


def check_named(reason, values, error, width, fit):
    side, value, rest = re.fullmatch(r"--(\w+) (?:is )?(-?\d+),? (.+)", reason).groups()
    value = int(value)
    assert fit.named()[side] == value
    if not fit.is_named_in_limits():
        assert rest == "and --outputs allows only %d to %d" % fit.outputs
        assert not fit.outputs[0] <= value <= fit.outputs[1]
        seen["named limits"] += 1
        return

    words = r"would make the output (\w+), and the curve never \1s in the working range"
    turn, kind, bound = re.fullmatch(words + r" \(it has to be at (\w+) (\S+)\)", rest).groups()
    heights = [values[x] for x in fit.working_range(values)]
    assert heights == sorted(heights, reverse={"fall": False, "rise": True}[turn])
    assert min(heights) < max(heights)
    assert (kind == "most") == ((side, turn) in [("below", "fall"), ("above", "rise")])

    # The bound itself would do, and the next number wouldn't. --below is judged first, by itself.
    bound, step, limit = int(bound), {"most": 1, "least": -1}[kind], 1 << (width - 1)
    assert (value - bound) * step > 0
    for tried in (bound, bound + step):
        other = fit._replace(**{"above": None, side: tried})
        assert can_list(values, error, other, -limit, limit - 1) == (tried == bound), reason
    seen[f"{side} {turn}"] += 1


def check_reason(reason, values, error, width, fit):
    if reason.startswith("--"):
        return check_named(reason, values, error, width, fit)
    if reason == "the outputs fit neither int32_t nor uint32_t":
        for low, high in WIDEST_ENTRIES:
            assert not can_list(values, error, fit, low, high)
        seen["entries"] += 1
        return

    x, words, rest = re.fullmatch(r"at input (\d+) the curve is (.+?), and (.+)", reason).groups()
    x, limit, working = int(x), 1 << (width - 1), fit.working_range(values)
    at_fault = [at for at in working if not fit.has_output(values, error, at, -limit, limit - 1)]
    assert x == at_fault[0]
    check_number(words, values[x])
    if not fit._replace(outputs=()).has_output(values, error, x):
        kind = "a --zone error" if fit.zone_errors(x) else "an --error"
        assert rest == f"no whole number is close enough ({kind} of 0.5 always allows one)"
    elif fit.outputs:
        kind = "limits"
        assert rest == "--outputs allows only %d to %d" % fit.outputs
    else:
        kind = "width"
        assert rest == f"a --width of {width} holds only {-limit} to {limit - 1}"
    seen[kind] += 1


def random_number(rng):
    """It's often at or near a whole number, a limit of some type, or a tie in the fourth place."""
    whole = rng.choice([0, 0, 1, 1 << 7, 1 << 15, 1 << 31, 1 << 32, 1 << 40, 1 << 63])
    part = Fraction(rng.randint(-3, 3), rng.choice([1, 3, 4, 10_000, 20_000, 10**5, 10**30]))
    return rng.choice([-1, 1]) * whole + part


def try_job(rng, draw_fit):
    arguments, _, values = polynomial(2, f"{random_number(rng)},{random_number(rng)}")
    error, width = rng.choice(["0", "1e-6", "1/3", "0.5", "2"]), rng.choice([8, 16, 32, 64, 64])
    fit = draw_fit(rng, values, width)
    arguments += ["--error", error, "--width", str(width), *fit.arguments()]
    exit_code, message = refusal(arguments)
    if exit_code != 0:
        assert exit_code == 1, message
        verdict, reason = message.split(": ", 1)
        check_verdict(verdict, values, Fraction(error), width, fit)
        check_reason(reason, values, Fraction(error), width, fit)


rng = random.Random(1)
for _ in range(400):
    try_job(rng, lambda *_: Fit())

for _ in range(40):
    repeated = random_number(rng)
    options = ["--points", "-", "--bits", "2", "--error", "1"]
    exit_code, message = refusal(options, f"{repeated} 0\n{repeated} 1\n")
    assert exit_code == 2, message
    check_number(message.removeprefix("two points have the input "), repeated)

for _ in range(400):
    try_job(rng, random_fit)

for _ in range(1500):
    try_job(rng, random_named)

reasons = ["an --error", "a --zone error", "limits", "width", "entries", "named limits"]
reasons += ["below fall", "below rise", "above fall", "above rise"]
for kind in ["exact", "just over ", "just under ", *reasons]:
    assert seen[kind] >= 10, f"too few refusals try {kind}"
