"""Draws curves and options at random, and rechecks the jobs that they make."""
import collections
import random
from fractions import Fraction

from model import Fit, points, polynomial
from recheck import recheck


def random_curve(rng, width):
    bits = rng.randint(2, min(width, 10))
    last = (1 << bits) - 1
    inputs = sorted({0, last, *(rng.randint(0, last) for _ in range(rng.randint(0, 4)))})
    size = 1 << rng.randint(2, min(width, 32) - 1)
    floor = rng.choice([0, -size])
    heights = [Fraction(rng.randint(floor * 7, (size - 1) * 7), 7) for _ in inputs]
    if rng.random() < 0.6:
        heights.sort(reverse=rng.random() < 0.5)
    return points(bits, list(zip(inputs, heights)))


def random_polynomial(rng, width):
    """Its values are about as large as an entry can be, so it's often just too large."""
    bits, size = rng.randint(1, 8), 1 << min(width - 1, 32)
    terms = [f"{rng.randint(-size, size)}/{rng.randint(1, 3) << bits * n}" for n in range(4)]
    return polynomial(bits, ",".join(terms[: rng.randint(1, 4)]))


def random_fit(rng, values, width):
    """The limits are near the curve's own extremes, so they often bind, or rule out any table."""

    def ends(inputs):
        return tuple(sorted(rng.choices(inputs, k=2)))

    def near(value):
        return min(max(round(value) + rng.randint(-3, 3), -(1 << width - 1)), (1 << width - 1) - 1)

    fit = Fit(inputs=rng.choice([(), ends(range(len(values)))]))
    working = fit.working_range(values)
    errors = rng.choices(["0", "1/3", "0.5", "0.5", "2", "2", "50", "1e9"], k=rng.choice([0, 1, 3]))
    heights = [values[x] for x in working]
    limits = tuple(sorted([near(min(heights)), near(max(heights))]))
    zones = [(*ends(working), error) for error in errors]
    return fit._replace(zones=zones, outputs=rng.choice([(), limits]))


def random_named(rng, values, width):
    """The named values are at the width's ends, or near enough to the curve's that they bind."""
    lowest, highest = -(1 << width - 1), (1 << width - 1) - 1
    while not (fit := random_fit(rng, values, width)).inputs:
        pass

    def named(end, has_inputs):
        near = min(max(round(values[end]) + rng.randint(-4, 4), lowest), highest)
        choices = [None, near, near, near, *(fit.outputs or (lowest, highest))]
        return rng.choice(choices) if has_inputs else None

    first, last = fit.inputs
    return fit._replace(below=named(first, first > 0), above=named(last, last < len(values) - 1))


def recheck_drawn(draw_fit):
    """Returns each job's fit and its report, which is None if it was rightly refused."""
    rng, jobs = random.Random(1), []
    for _ in range(240):
        width, rounding = rng.choice([8, 16, 32, 64]), rng.choice(["nearest", "down"])
        curve, error = random_curve(rng, width), rng.choice(["0.5", "1", "3", "20", "1e6"])
        fit = draw_fit(rng, curve.values, width)
        jobs.append((fit, recheck(curve, error, width, rounding, may_refuse=True, fit=fit)))
    return jobs


def check_variety(kinds, count):
    """The drawn jobs have to be of this many kinds, and have a few of each."""
    seen = collections.Counter(kinds)
    assert len(seen) == count and min(seen.values()) >= 3, seen
