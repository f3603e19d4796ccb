#!/usr/bin/env python3
"""Rechecks what the built program prints, at every input, in Python's own exact fractions.

The table and its formulas are read from the printed report, as a user would read them. The C
has to give the same outputs, both when gcc compiles it and when it's run with a 16-bit int.
"""
import bisect
import collections
import math
import os
import random
import re
import subprocess
from fractions import Fraction
from typing import NamedTuple

import strict_c


class Fit(NamedTuple):
    """What --inputs, --zone, --outputs, --below and --above ask for.

    A zone is its two ends and its error.
    """

    inputs: tuple = ()
    zones: tuple = ()
    outputs: tuple = ()
    below: int | None = None
    above: int | None = None

    def named(self):
        sides = {"below": self.below, "above": self.above}
        return {side: value for side, value in sides.items() if value is not None}

    def is_named_in_limits(self):
        low, high = self.outputs or (-math.inf, math.inf)
        return all(low <= value <= high for value in self.named().values())

    def arguments(self):
        options = [("--inputs", "%d..%d" % self.inputs)] if self.inputs else []
        options += [("--zone", "%d..%d=%s" % zone) for zone in self.zones]
        options += [("--outputs", "%d..%d" % self.outputs)] if self.outputs else []
        options += [(f"--{side}", str(value)) for side, value in self.named().items()]
        return [word for option in options for word in option]

    def working_range(self, values):
        return range(self.inputs[0], self.inputs[1] + 1) if self.inputs else range(len(values))

    def zone_errors(self, x):
        return [Fraction(error) for first, last, error in self.zones if first <= x <= last]

    def has_output(self, values, error, x, low=-math.inf, high=math.inf):
        """Whether a whole number from low to high is close enough at x, and within the limits."""
        if self.outputs:
            low, high = max(low, self.outputs[0]), min(high, self.outputs[1])
        distance = abs(min(max(round(values[x]), low), high) - values[x])
        return low <= high and distance <= min(self.zone_errors(x), default=error)


def polynomial(bits, text):
    coefficients = [Fraction(part) for part in text.split(",")]
    values = [sum(c * x**power for power, c in enumerate(coefficients)) for x in range(1 << bits)]
    return ["--bits", str(bits), "--poly", text], "", values


def points(bits, pairs):
    """The pairs have whole inputs, in order. Before the first and after the last, there's None."""
    values = [None] * pairs[0][0] + [Fraction(pairs[0][1])]
    for (x0, y0), (x1, y1) in zip(pairs, pairs[1:]):
        slope = (Fraction(y1) - Fraction(y0)) / (x1 - x0)
        values += [Fraction(y0) + slope * step for step in range(1, x1 - x0 + 1)]
    values += [None] * ((1 << bits) - len(values))
    return ["--bits", str(bits), "--points", "-"], "".join(f"{x},{y}\n" for x, y in pairs), values


def run(arguments, stdin, exit_code=0):
    command = [os.environ["PROGRAM"], *arguments]
    done = subprocess.run(command, input=stdin, text=True, capture_output=True)
    assert done.returncode == exit_code, done.stderr
    return done.stdout


def between_named(values, fit):
    """The lowest and highest output that keep the curve's direction, given the named values."""
    heights = [values[x] for x in fit.working_range(values)]
    if min(heights) == max(heights):
        return -math.inf, math.inf
    lows, highs = [-math.inf], [math.inf]
    for is_reversed, low, high in [(False, fit.below, fit.above), (True, fit.above, fit.below)]:
        if heights == sorted(heights, reverse=is_reversed):
            lows += [low] if low is not None else []
            highs += [high] if high is not None else []
    return max(lows), min(highs)


def can_pass(values, error, width, fit):
    """Whether the nearest outputs that fit the width would pass, as int32_t or uint32_t."""
    if not fit.is_named_in_limits():
        return False
    limit, (lowest, highest) = 1 << (width - 1), between_named(values, fit)
    for low, high in [(-(1 << 31), (1 << 31) - 1), (0, (1 << 32) - 1)]:
        usable = max(low, -limit, lowest), min(high, limit - 1, highest)
        if all(fit.has_output(values, error, x, *usable) for x in fit.working_range(values)):
            return True
    return False


def printed_columns(listing):
    """Each column's numbers end where its heading does, and a blank cell holds none."""
    heading, *rows = listing.splitlines()
    return {
        name[1]: [int(cell) for row in rows if (cell := row[name.start() : name.end()].strip())]
        for name in re.finditer(r" *(\w+)", heading)
    }


def printed_outputs(report, count, width):
    """Runs the printed formula on the printed rows, word for word, and in just the stated width.

    A value is signed unless the report says otherwise. The formula may read only the columns that
    the stated size has room for.
    """
    _, summary, arithmetic, listing = report.split("\n\n")
    heading, *steps = [line.strip() for line in arithmetic.splitlines()]
    unsigned = re.findall(r"\w+", "".join(re.findall(r"only (.+) (?:is|are) unsigned", heading)))
    types = collections.defaultdict(lambda: f"int{width}_t")
    types.update({name: f"uint{width}_t" for name in unsigned})

    columns = printed_columns(listing)
    read = {name: numbers for name, numbers in columns.items() if f"{name}[" in " ".join(steps)}
    entry_type, size = re.search(r"entr(?:y|ies) of (\w+), (\d+) byte", summary).groups()
    input_type = "uint8_t" if count <= 256 else "uint16_t"
    stored_as = {"entry": entry_type, "input": input_type, "shift": "uint8_t"}
    arrays, bits_read = {}, 0
    for name, numbers in read.items():
        stored, used = strict_c.TYPES[stored_as[name]], strict_c.TYPES[types[name]]
        for extreme in (min(numbers), max(numbers)):
            assert extreme in stored.values() and extreme in used.values(), f"{name} {extreme}"
        arrays[name] = (used, numbers)
        bits_read += stored.bits * len(numbers)
    assert bits_read == 8 * int(size), f"the formula reads {bits_read // 8} bytes, and not {size}"

    # The ends of the working range are unsigned, like x. Every other number is signed.
    body = ""
    while stop := re.fullmatch(r"if (x [<>] \d+): output = (-?\d+), and stop", steps[0]):
        name, signed = f"named{len(steps)}", strict_c.TYPES[types["output"]]
        assert int(stop[2]) in signed.values(), steps[0]
        arrays[name] = (signed, [int(stop[2])])
        body, steps = body + f"if ({stop[1]}u) return {name}[0];", steps[1:]

    if clamp := re.fullmatch(r"x = min\(max\(x, (\d+)\), (\d+)\)", steps[0]):
        body += f"{types['x']} A = {clamp[1]}u, B = {clamp[2]}u;"
        body += "if (x < A) x = A; if (x > B) x = B;"
        steps = [re.sub(rf"\bx - {clamp[1]}\b", "x - A", step) for step in steps[1:]]

    for step in steps:
        assert all(int(number) < 1 << (width - 1) for number in re.findall(r"\d+", step)), step
        name, value = step.split(" = ")
        if value == "the last row with input[i] <= x":
            rows = [bisect.bisect_right(columns["input"], x) - 1 for x in range(count)]
            arrays["row"], value = (strict_c.TYPES["uint32_t"], rows), "row[x]"
        if choice := re.fullmatch(r"(.+), or 0 if (.+) is 0", value):
            value = f"0; if ({choice[2]}) {name} = {choice[1]}"
        body += f"{types[name]} {name} = {value};"

    source = f"{types['output']} formula({types['x']} x) {{ {body} return output; }}"
    return list(map(strict_c.Program(source, width, arrays).call, range(count)))


def compiled_outputs(source, inputs):
    with open("table.c", "w") as file:
        file.write(f"""{source}
            #include <stdio.h>
            int main(void) {{
                long x;
                while (scanf("%ld", &x) == 1) printf("%lld\\n", (long long)curve_lookup(x));
            }}""")
    checks = ["-Wall", "-Wextra", "-Werror", "-fsanitize=undefined", "-fno-sanitize-recover"]
    subprocess.run(["gcc", "-std=c99", "-pedantic", *checks, "table.c", "-o", "table"], check=True)
    printed = subprocess.check_output(["./table"], input=" ".join(map(str, inputs)), text=True)
    return [int(line) for line in printed.split()]


def recheck_c(source, outputs):
    # An input above the range counts as the highest one.
    count, highest = len(outputs), 255 if len(outputs) <= 256 else 65535
    inputs = [*range(count), min(count, highest), highest]
    expected = [*outputs, outputs[-1], outputs[-1]]
    assert compiled_outputs(source, inputs) == expected
    assert list(map(strict_c.Program(source, int_bits=16).call, inputs)) == expected


def stored_bytes(source):
    arrays = re.findall(r"static const u?int(\d+)_t \w+\[(\d+)\]", source)
    return sum(int(bits) // 8 * int(count) for bits, count in arrays)


def fit_lines(fit, error, errors, outputs):
    """The lines that the summary has to end with. `errors` has each input in the working range."""

    def shown(number):
        whole, places = divmod(math.ceil(Fraction(number) * 10_000), 10_000)
        return f"{whole}.{places:04}".rstrip("0").rstrip(".")

    lines = []
    if fit.named():
        for side, end in zip(["below", "above"], fit.inputs):
            given = fit.named().get(side, "the output of the nearer end")
            lines.append(f"Inputs {side} {end} give {given}.")
    elif fit.inputs:
        lines.append("Inputs outside %d..%d give the output of the nearer end." % fit.inputs)

    parts = [(f"In {first}..{last}", own, range(first, last + 1)) for first, last, own in fit.zones]
    if fit.zones and (rest := [x for x in errors if not fit.zone_errors(x)]):
        parts.append(("Elsewhere", error, rest))
    for opening, allowed, inputs in parts:
        worst = max(inputs, key=errors.get)
        assert errors[worst] <= Fraction(allowed)
        found = f"the worst is {shown(errors[worst])}, at input {worst}"
        lines.append(f"{opening} the allowed error is {shown(allowed)}, and {found}.")

    if fit.outputs:
        (low, high), lowest, highest = fit.outputs, min(outputs), max(outputs)
        assert low <= lowest and highest <= high
        lines.append(f"The outputs run from {lowest} to {highest}, within {low}..{high}.")
    return lines


def recheck(curve, error, width, rounding, c_pattern="", may_refuse=False, fit=Fit()):
    """Returns the report, or None if the tool was right to refuse."""
    arguments, stdin, values = curve
    arguments = [*arguments, "--error", error, "--width", str(width), "--rounding", rounding]
    arguments += fit.arguments()
    print(*arguments, flush=True)
    if may_refuse and not can_pass(values, Fraction(error), width, fit):
        assert run(arguments, stdin, exit_code=1) == ""
        return None

    report = run(arguments, stdin)
    outputs = printed_outputs(report, len(values), width)

    working = fit.working_range(values)
    for x, output in enumerate(outputs):
        side = "below" if x < working[0] else "above" if x > working[-1] else None
        assert output == fit.named().get(side, outputs[min(max(x, working[0]), working[-1])])

    errors = {x: abs(outputs[x] - values[x]) for x in working}
    for x in working:
        assert errors[x] <= min(fit.zone_errors(x), default=Fraction(error))

    heights, directions = [values[x] for x in working], []
    for is_reversed, turn in [(False, "falls"), (True, "rises")]:
        if heights == sorted(heights, reverse=is_reversed):
            # A level curve's steps may go either way.
            held = [outputs[x] for x in working] if min(heights) == max(heights) else outputs
            assert held == sorted(held, reverse=is_reversed)
            if outputs == sorted(outputs, reverse=is_reversed):
                directions.append(f"The output never {turn}.")

    summary = report.split("\n\n")[1].splitlines()
    assert summary[2].startswith(f"All {len(values)} inputs were checked")
    assert summary[3:] == directions + fit_lines(fit, error, errors, outputs)

    rows = printed_columns(report.split("\n\n")[3])
    assert rows["input"][0] == working[0]
    assert all(start in working for start in rows["input"][: len(rows["entry"]) - 1])

    worst = max(working, key=errors.get)
    shown = re.search(r"Worst input: (\d+) gives (\S+), .* (\S+)\. The error is (\S+)\.\n", report)
    assert (int(shown[1]), int(shown[2])) == (worst, outputs[worst])
    assert Fraction(shown[3]) == round(values[worst], 4)
    assert 0 <= Fraction(shown[4]) - errors[worst] < Fraction(1, 10_000)

    sizes = [int(line.split()[2]) for line in report.split("\n\n")[0].splitlines()[1:]]
    assert (", 1 byte." if min(sizes) == 1 else f", {min(sizes)} bytes.") in report

    source = run([*arguments, "--c", "curve"], stdin)
    assert re.search(c_pattern, source), f"the C has no {c_pattern}"
    assert source.startswith("".join(f"// {line}\n" for line in summary) + "#include")
    recheck_c(source, outputs)
    assert stored_bytes(source) == min(sizes)
    return report


def random_curve(rng, width):
    bits = rng.randint(2, min(width, 10))
    last = (1 << bits) - 1
    inputs = sorted({0, last, *(rng.randint(0, last) for _ in range(rng.randint(0, 4)))})
    size = 1 << rng.randint(2, min(width, 32) - 1)
    floor = rng.choice([0, -size])
    heights = [Fraction(rng.randint(floor * 7, (size - 1) * 7), 7) for _ in inputs]
    if rng.random() < 0.6:
        heights.sort(reverse=rng.random() < 0.5)
    return points(bits, list(zip(inputs, heights)))


def random_polynomial(rng, width):
    """Its values are about as large as an entry can be, so it's often just too large."""
    bits, size = rng.randint(1, 8), 1 << min(width - 1, 32)
    terms = [f"{rng.randint(-size, size)}/{rng.randint(1, 3) << bits * n}" for n in range(4)]
    return polynomial(bits, ",".join(terms[: rng.randint(1, 4)]))


def random_fit(rng, values, width):
    """The limits are near the curve's own extremes, so they often bind, or rule out any table."""

    def ends(inputs):
        return tuple(sorted(rng.choices(inputs, k=2)))

    def near(value):
        return min(max(round(value) + rng.randint(-3, 3), -(1 << width - 1)), (1 << width - 1) - 1)

    fit = Fit(inputs=rng.choice([(), ends(range(len(values)))]))
    working = fit.working_range(values)
    errors = rng.choices(["0", "1/3", "0.5", "0.5", "2", "2", "50", "1e9"], k=rng.choice([0, 1, 3]))
    heights = [values[x] for x in working]
    limits = tuple(sorted([near(min(heights)), near(max(heights))]))
    zones = [(*ends(working), error) for error in errors]
    return fit._replace(zones=zones, outputs=rng.choice([(), limits]))


def random_named(rng, values, width):
    """The named values are at the width's ends, or near enough to the curve's that they bind."""
    lowest, highest = -(1 << width - 1), (1 << width - 1) - 1
    while not (fit := random_fit(rng, values, width)).inputs:
        pass

    def named(end, has_inputs):
        near = min(max(round(values[end]) + rng.randint(-4, 4), lowest), highest)
        choices = [None, near, near, near, *(fit.outputs or (lowest, highest))]
        return rng.choice(choices) if has_inputs else None

    first, last = fit.inputs
    return fit._replace(below=named(first, first > 0), above=named(last, last < len(values) - 1))


if __name__ == "__main__":
    rng = random.Random(1)
    for _ in range(60):
        width = rng.choice([8, 16, 32, 64])
        error = rng.choice(["0.5", "0.75", "1", "3", "20", "1e6"])
        recheck(random_curve(rng, width), error, width, rng.choice(["nearest", "down"]))

    # A table is refused just when none could pass.
    got_table = []
    for _ in range(60):
        width, error = rng.choice([8, 16, 32, 64]), rng.choice(["0", "1/3", "0.5", "2", "100"])
        rounding, curve = rng.choice(["nearest", "down"]), random_polynomial(rng, width)
        got_table.append(recheck(curve, error, width, rounding, may_refuse=True) is not None)
    assert 15 <= sum(got_table) <= 45, "both answers have to be tried"
