"""A slow model of a job, in Python's exact fractions. It shares nothing with the program."""
import math
from fractions import Fraction
from typing import NamedTuple

# The lowest and highest entry in int32_t and in uint32_t. Every other type is within one of them.
WIDEST_ENTRIES = [(-(1 << 31), (1 << 31) - 1), (0, (1 << 32) - 1)]


class Curve(NamedTuple):
    """How the curve is given to the program, and its value at each input."""

    arguments: list
    stdin: str
    values: list


class Fit(NamedTuple):
    """What --inputs, --zone, --outputs, --below and --above ask for.

    A zone is its two ends and its error.
    """

    inputs: tuple = ()
    zones: tuple = ()
    outputs: tuple = ()
    below: int | None = None
    above: int | None = None

    def named(self):
        sides = {"below": self.below, "above": self.above}
        return {side: value for side, value in sides.items() if value is not None}

    def is_named_in_limits(self):
        low, high = self.outputs or (-math.inf, math.inf)
        return all(low <= value <= high for value in self.named().values())

    def arguments(self):
        options = [("--inputs", "%d..%d" % self.inputs)] if self.inputs else []
        options += [("--zone", "%d..%d=%s" % zone) for zone in self.zones]
        options += [("--outputs", "%d..%d" % self.outputs)] if self.outputs else []
        options += [(f"--{side}", str(value)) for side, value in self.named().items()]
        return [word for option in options for word in option]

    def working_range(self, values):
        return range(self.inputs[0], self.inputs[1] + 1) if self.inputs else range(len(values))

    def zone_errors(self, x):
        return [Fraction(error) for first, last, error in self.zones if first <= x <= last]

    def has_output(self, values, error, x, low=-math.inf, high=math.inf):
        """Whether a whole number from low to high is close enough at x, and within the limits."""
        if self.outputs:
            low, high = max(low, self.outputs[0]), min(high, self.outputs[1])
        distance = abs(min(max(round(values[x]), low), high) - values[x])
        return low <= high and distance <= min(self.zone_errors(x), default=error)


def polynomial(bits, text):
    coefficients = [Fraction(part) for part in text.split(",")]
    values = [sum(c * x**power for power, c in enumerate(coefficients)) for x in range(1 << bits)]
    return Curve(["--bits", str(bits), "--poly", text], "", values)


def points(bits, pairs):
    """The pairs have whole inputs, in order. Before the first and after the last, there's None."""
    values = [None] * pairs[0][0] + [Fraction(pairs[0][1])]
    for (x0, y0), (x1, y1) in zip(pairs, pairs[1:]):
        slope = (Fraction(y1) - Fraction(y0)) / (x1 - x0)
        values += [Fraction(y0) + slope * step for step in range(1, x1 - x0 + 1)]
    values += [None] * ((1 << bits) - len(values))
    text = "".join(f"{x},{y}\n" for x, y in pairs)
    return Curve(["--bits", str(bits), "--points", "-"], text, values)


def square_root():
    """A smooth curve of the largest size, with a point at each of the 65,536 inputs."""
    return points(16, [(x, f"{256 * math.sqrt(x):.3f}") for x in range(1 << 16)])


def between_named(values, fit):
    """The lowest and highest output that keep the curve's direction, given the named values."""
    heights = [values[x] for x in fit.working_range(values)]
    if min(heights) == max(heights):
        return -math.inf, math.inf
    lows, highs = [-math.inf], [math.inf]
    for is_reversed, low, high in [(False, fit.below, fit.above), (True, fit.above, fit.below)]:
        if heights == sorted(heights, reverse=is_reversed):
            lows += [low] if low is not None else []
            highs += [high] if high is not None else []
    return max(lows), min(highs)


def can_list(values, error, fit, low, high):
    """Whether a list of outputs from low to high, one for each input, could pass."""
    if not fit.is_named_in_limits():
        return False
    lowest, highest = between_named(values, fit)
    low, high = max(low, lowest), min(high, highest)
    return all(fit.has_output(values, error, x, low, high) for x in fit.working_range(values))


def can_pass(values, error, width, fit):
    """Whether such a list could pass in the width, with one type of entry."""
    limit = 1 << (width - 1)
    usable = [(max(low, -limit), min(high, limit - 1)) for low, high in WIDEST_ENTRIES]
    return any(can_list(values, error, fit, low, high) for low, high in usable)
