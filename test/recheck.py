"""Rechecks what the built program prints, at every input, in Python's own exact fractions.

The table and its formulas are read from the printed report, as a user would read them. The C
has to give the same outputs, both when gcc compiles it and when it's run with a 16-bit int.
"""
import math
import re
from fractions import Fraction

import strict_c
from model import Fit, can_pass
from printed import compiled_outputs, printed_columns, printed_outputs, run, stored_bytes


def recheck_c(source, outputs):
    # An input above the range counts as the highest one.
    count, highest = len(outputs), 255 if len(outputs) <= 256 else 65535
    inputs = [*range(count), min(count, highest), highest]
    expected = [*outputs, outputs[-1], outputs[-1]]
    assert compiled_outputs(source, inputs) == expected
    assert list(map(strict_c.Program(source, int_bits=16).call, inputs)) == expected


def fit_lines(fit, error, errors, outputs):
    """The lines that the summary has to end with. `errors` has each input in the working range."""

    def shown(number):
        whole, places = divmod(math.ceil(Fraction(number) * 10_000), 10_000)
        return f"{whole}.{places:04}".rstrip("0").rstrip(".")

    lines = []
    if fit.named():
        for side, end in zip(["below", "above"], fit.inputs):
            given = fit.named().get(side, "the output of the nearer end")
            lines.append(f"Inputs {side} {end} give {given}.")
    elif fit.inputs:
        lines.append("Inputs outside %d..%d give the output of the nearer end." % fit.inputs)

    parts = [(f"In {first}..{last}", own, range(first, last + 1)) for first, last, own in fit.zones]
    if fit.zones and (rest := [x for x in errors if not fit.zone_errors(x)]):
        parts.append(("Elsewhere", error, rest))
    for opening, allowed, inputs in parts:
        worst = max(inputs, key=errors.get)
        assert errors[worst] <= Fraction(allowed)
        found = f"the worst is {shown(errors[worst])}, at input {worst}"
        lines.append(f"{opening} the allowed error is {shown(allowed)}, and {found}.")

    if fit.outputs:
        (low, high), lowest, highest = fit.outputs, min(outputs), max(outputs)
        assert low <= lowest and highest <= high
        lines.append(f"The outputs run from {lowest} to {highest}, within {low}..{high}.")
    return lines


def recheck(curve, error, width, rounding, c_pattern="", may_refuse=False, fit=Fit()):
    """Returns the report, or None if the tool was right to refuse."""
    arguments, stdin, values = curve
    arguments = [*arguments, "--error", error, "--width", str(width), "--rounding", rounding]
    arguments += fit.arguments()
    print(*arguments, flush=True)
    if may_refuse and not can_pass(values, Fraction(error), width, fit):
        assert run(arguments, stdin, exit_code=1) == ""
        return None

    report = run(arguments, stdin)
    outputs = printed_outputs(report, len(values), width)

    working = fit.working_range(values)
    for x, output in enumerate(outputs):
        side = "below" if x < working[0] else "above" if x > working[-1] else None
        assert output == fit.named().get(side, outputs[min(max(x, working[0]), working[-1])])

    errors = {x: abs(outputs[x] - values[x]) for x in working}
    for x in working:
        assert errors[x] <= min(fit.zone_errors(x), default=Fraction(error))

    heights, directions = [values[x] for x in working], []
    for is_reversed, turn in [(False, "falls"), (True, "rises")]:
        if heights == sorted(heights, reverse=is_reversed):
            # A level curve's steps may go either way.
            held = [outputs[x] for x in working] if min(heights) == max(heights) else outputs
            assert held == sorted(held, reverse=is_reversed)
            if outputs == sorted(outputs, reverse=is_reversed):
                directions.append(f"The output never {turn}.")

    summary = report.split("\n\n")[1].splitlines()
    assert summary[2].startswith(f"All {len(values)} inputs were checked")
    assert summary[3:] == directions + fit_lines(fit, error, errors, outputs)

    rows = printed_columns(report.split("\n\n")[3])
    assert rows["input"][0] == working[0]
    assert all(start in working for start in rows["input"][: len(rows["entry"]) - 1])

    worst = max(working, key=errors.get)
    shown = re.search(r"Worst input: (\d+) gives (\S+), .* (\S+)\. The error is (\S+)\.\n", report)
    assert (int(shown[1]), int(shown[2])) == (worst, outputs[worst])
    assert Fraction(shown[3]) == round(values[worst], 4)
    assert 0 <= Fraction(shown[4]) - errors[worst] < Fraction(1, 10_000)

    sizes = [int(line.split()[2]) for line in report.split("\n\n")[0].splitlines()[1:]]
    assert (", 1 byte." if min(sizes) == 1 else f", {min(sizes)} bytes.") in report

    source = run([*arguments, "--c", "curve"], stdin)
    assert re.search(c_pattern, source), f"the C has no {c_pattern}"
    assert source.startswith("".join(f"// {line}\n" for line in summary) + "#include")
    recheck_c(source, outputs)
    assert stored_bytes(source) == min(sizes)
    return report
