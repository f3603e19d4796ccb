"""Rechecks what the built program prints, at every input, in Python's own exact fractions.

The table and its formulas are read from the printed report, as a user would read them. The C
has to give the same outputs, both when gcc compiles it and when it's run with a 16-bit int.
"""
import math
import re
from fractions import Fraction
from typing import NamedTuple

import strict_c
from model import Fit, can_pass
from printed import compiled_outputs, printed_columns, printed_outputs, run, stored_bytes


class Result(NamedTuple):
    """A job, its report, the printed formula's outputs, and their errors in the working range."""

    values: list
    error: str
    fit: Fit
    working: range
    report: str
    outputs: list
    errors: dict

    def heights(self):
        return [self.values[x] for x in self.working]

    def summary(self):
        return self.report.split("\n\n")[1].splitlines()

    def smallest_size(self):
        comparison = self.report.split("\n\n")[0].splitlines()[1:]
        return min(int(line.split()[2]) for line in comparison)


def recheck(curve, error, width, rounding, c_pattern="", may_refuse=False, fit=Fit()):
    """Returns the report, or None if the tool was right to refuse."""
    arguments = [*curve.arguments, "--error", error, "--width", str(width), "--rounding", rounding]
    arguments += fit.arguments()
    print(*arguments, flush=True)
    if may_refuse and not can_pass(curve.values, Fraction(error), width, fit):
        assert run(arguments, curve.stdin, exit_code=1) == ""
        return None

    report = run(arguments, curve.stdin)
    outputs = printed_outputs(report, len(curve.values), width)
    working = fit.working_range(curve.values)
    errors = {x: abs(outputs[x] - curve.values[x]) for x in working}
    result = Result(curve.values, error, fit, working, report, outputs, errors)

    check_outside(result)
    check_errors(result)
    check_direction(result)
    check_worst(result)
    check_summary(result)
    check_rows(result)

    source = run([*arguments, "--c", "curve"], curve.stdin)
    assert re.search(c_pattern, source), f"the C has no {c_pattern}"
    check_c(result, source)
    return report


def check_outside(result):
    first, last = result.working[0], result.working[-1]
    for x, output in enumerate(result.outputs):
        side = "below" if x < first else "above" if x > last else None
        assert output == result.fit.named().get(side, result.outputs[min(max(x, first), last)])


def check_errors(result):
    for x, error in result.errors.items():
        assert error <= min(result.fit.zone_errors(x), default=Fraction(result.error))


def check_direction(result):
    heights, held = result.heights(), result.outputs
    if min(heights) == max(heights):
        # A level curve's steps may go either way.
        held = [result.outputs[x] for x in result.working]
    assert turns_never_made(heights) <= turns_never_made(held)


def turns_never_made(numbers):
    orders = {"falls": sorted(numbers), "rises": sorted(numbers, reverse=True)}
    return {turn for turn, order in orders.items() if numbers == order}


def check_worst(result):
    worst = max(result.working, key=result.errors.get)
    line = r"Worst input: (\d+) gives (\S+), .* (\S+)\. The error is (\S+)\.\n"
    shown = re.search(line, result.report)
    assert (int(shown[1]), int(shown[2])) == (worst, result.outputs[worst])
    assert Fraction(shown[3]) == round(result.values[worst], 4)
    assert 0 <= Fraction(shown[4]) - result.errors[worst] < Fraction(1, 10_000)


def check_summary(result):
    size, summary = result.smallest_size(), result.summary()
    assert (", 1 byte." if size == 1 else f", {size} bytes.") in result.report
    assert summary[2].startswith(f"All {len(result.values)} inputs were checked")

    turns = turns_never_made(result.heights()) & turns_never_made(result.outputs)
    directions = [f"The output never {turn}." for turn in sorted(turns)]
    fitted = fit_lines(result.fit, result.error, result.errors, result.outputs)
    assert summary[3:] == directions + fitted


def fit_lines(fit, error, errors, outputs):
    """The lines that the summary has to end with. `errors` has each input in the working range."""

    def shown(number):
        whole, places = divmod(math.ceil(Fraction(number) * 10_000), 10_000)
        return f"{whole}.{places:04}".rstrip("0").rstrip(".")

    lines = []
    if fit.named():
        for side, end in zip(["below", "above"], fit.inputs):
            given = fit.named().get(side, "the output of the nearer end")
            lines.append(f"Inputs {side} {end} give {given}.")
    elif fit.inputs:
        lines.append("Inputs outside %d..%d give the output of the nearer end." % fit.inputs)

    parts = [(f"In {first}..{last}", own, range(first, last + 1)) for first, last, own in fit.zones]
    if fit.zones and (rest := [x for x in errors if not fit.zone_errors(x)]):
        parts.append(("Elsewhere", error, rest))
    for opening, allowed, inputs in parts:
        worst = max(inputs, key=errors.get)
        assert errors[worst] <= Fraction(allowed)
        found = f"the worst is {shown(errors[worst])}, at input {worst}"
        lines.append(f"{opening} the allowed error is {shown(allowed)}, and {found}.")

    if fit.outputs:
        (low, high), lowest, highest = fit.outputs, min(outputs), max(outputs)
        assert low <= lowest and highest <= high
        lines.append(f"The outputs run from {lowest} to {highest}, within {low}..{high}.")
    return lines


def check_rows(result):
    rows = printed_columns(result.report.split("\n\n")[3])
    assert rows["input"][0] == result.working[0]
    assert all(start in result.working for start in rows["input"][: len(rows["entry"]) - 1])


def check_c(result, source):
    assert source.startswith("".join(f"// {line}\n" for line in result.summary()) + "#include")
    assert stored_bytes(source) == result.smallest_size()

    # An input above the range counts as the highest one.
    outputs = result.outputs
    count, highest = len(outputs), 255 if len(outputs) <= 256 else 65535
    inputs = [*range(count), min(count, highest), highest]
    expected = [*outputs, outputs[-1], outputs[-1]]
    assert compiled_outputs(source, inputs) == expected
    assert list(map(strict_c.Program(source, int_bits=16).call, inputs)) == expected
