#!/usr/bin/env python3
"""Rechecks what the built program prints, at every input, in Python's own exact fractions.

The table and its formulas are read from the printed report, as a user would read them. The C
has to give the same outputs, both when gcc compiles it and when it's run with a 16-bit int.
"""
import bisect
import collections
import os
import random
import re
import subprocess
from fractions import Fraction

import strict_c


def polynomial(bits, text):
    coefficients = [Fraction(part) for part in text.split(",")]
    values = [sum(c * x**power for power, c in enumerate(coefficients)) for x in range(1 << bits)]
    return ["--bits", str(bits), "--poly", text], "", values


def points(bits, pairs):
    """The pairs have whole inputs, from 0 to the last one."""
    values = [Fraction(pairs[0][1])]
    for (x0, y0), (x1, y1) in zip(pairs, pairs[1:]):
        slope = (Fraction(y1) - Fraction(y0)) / (x1 - x0)
        values += [Fraction(y0) + slope * step for step in range(1, x1 - x0 + 1)]
    return ["--bits", str(bits), "--points", "-"], "".join(f"{x},{y}\n" for x, y in pairs), values


def run(arguments, stdin, exit_code=0):
    command = [os.environ["PROGRAM"], *arguments]
    done = subprocess.run(command, input=stdin, text=True, capture_output=True)
    assert done.returncode == exit_code, done.stderr
    return done.stdout


def can_pass(values, error, width):
    """Whether the nearest outputs that fit the width would pass, as int32_t or uint32_t."""
    limit = 1 << (width - 1)
    for low, high in [(-(1 << 31), (1 << 31) - 1), (0, (1 << 32) - 1)]:
        nearest = [min(max(round(value), low, -limit), high, limit - 1) for value in values]
        if all(abs(output - value) <= error for output, value in zip(nearest, values)):
            return True
    return False


def printed_columns(listing):
    """Each column's numbers end where its heading does, and a blank cell holds none."""
    heading, *rows = listing.splitlines()
    return {
        name[1]: [int(cell) for row in rows if (cell := row[name.start() : name.end()].strip())]
        for name in re.finditer(r" *(\w+)", heading)
    }


def printed_outputs(report, count, width):
    """Runs the printed formula on the printed rows, word for word, and in just the stated width.

    A value is signed unless the report says otherwise. The formula may read only the columns that
    the stated size has room for.
    """
    _, summary, arithmetic, listing = report.split("\n\n")
    heading, *steps = [line.strip() for line in arithmetic.splitlines()]
    unsigned = re.findall(r"\w+", "".join(re.findall(r"only (.+) (?:is|are) unsigned", heading)))
    types = collections.defaultdict(lambda: f"int{width}_t")
    types.update({name: f"uint{width}_t" for name in unsigned})

    columns = printed_columns(listing)
    read = {name: numbers for name, numbers in columns.items() if f"{name}[" in " ".join(steps)}
    entry_type, size = re.search(r"entries of (\w+), (\d+) bytes", summary).groups()
    input_type = "uint8_t" if count <= 256 else "uint16_t"
    stored_as = {"entry": entry_type, "input": input_type, "shift": "uint8_t"}
    arrays, bits_read = {}, 0
    for name, numbers in read.items():
        stored, used = strict_c.TYPES[stored_as[name]], strict_c.TYPES[types[name]]
        for extreme in (min(numbers), max(numbers)):
            assert extreme in stored.values() and extreme in used.values(), f"{name} {extreme}"
        arrays[name] = (used, numbers)
        bits_read += stored.bits * len(numbers)
    assert bits_read == 8 * int(size), f"the formula reads {bits_read // 8} bytes, and not {size}"

    body = ""
    for step in steps:
        assert all(int(number) < 1 << (width - 1) for number in re.findall(r"\d+", step)), step
        name, value = step.split(" = ")
        if value == "the last row with input[i] <= x":
            rows = [bisect.bisect_right(columns["input"], x) - 1 for x in range(count)]
            arrays["row"], value = (strict_c.TYPES["uint32_t"], rows), "row[x]"
        if choice := re.fullmatch(r"(.+), or 0 if (.+) is 0", value):
            value = f"0; if ({choice[2]}) {name} = {choice[1]}"
        body += f"{types[name]} {name} = {value};"

    source = f"{types['output']} formula({types['x']} x) {{ {body} return output; }}"
    return list(map(strict_c.Program(source, width, arrays).call, range(count)))


def compiled_outputs(source, inputs):
    with open("table.c", "w") as file:
        file.write(f"""{source}
            #include <stdio.h>
            int main(void) {{
                long x;
                while (scanf("%ld", &x) == 1) printf("%lld\\n", (long long)curve_lookup(x));
            }}""")
    checks = ["-Wall", "-Wextra", "-Werror", "-fsanitize=undefined", "-fno-sanitize-recover"]
    subprocess.run(["gcc", "-std=c99", "-pedantic", *checks, "table.c", "-o", "table"], check=True)
    printed = subprocess.check_output(["./table"], input=" ".join(map(str, inputs)), text=True)
    return [int(line) for line in printed.split()]


def recheck_c(source, outputs):
    # An input above the range counts as the highest one.
    count, highest = len(outputs), 255 if len(outputs) <= 256 else 65535
    inputs = [*range(count), min(count, highest), highest]
    expected = [*outputs, outputs[-1], outputs[-1]]
    assert compiled_outputs(source, inputs) == expected
    assert list(map(strict_c.Program(source, int_bits=16).call, inputs)) == expected


def stored_bytes(source):
    arrays = re.findall(r"static const u?int(\d+)_t \w+\[(\d+)\]", source)
    return sum(int(bits) // 8 * int(count) for bits, count in arrays)


def recheck(curve, error, width, rounding, c_pattern="", may_refuse=False):
    """Returns the report, or None if the tool was right to refuse."""
    arguments, stdin, values = curve
    arguments = [*arguments, "--error", error, "--width", str(width), "--rounding", rounding]
    print(*arguments, flush=True)
    if may_refuse and not can_pass(values, Fraction(error), width):
        assert run(arguments, stdin, exit_code=1) == ""
        return None

    report = run(arguments, stdin)
    outputs = printed_outputs(report, len(values), width)

    errors = [abs(output - value) for output, value in zip(outputs, values, strict=True)]
    assert max(errors) <= Fraction(error)
    for is_reversed in (False, True):
        if values == sorted(values, reverse=is_reversed):
            assert outputs == sorted(outputs, reverse=is_reversed)
    assert ("The output never falls." in report) == (values == sorted(values))
    assert ("The output never rises." in report) == (values == sorted(values, reverse=True))

    worst = errors.index(max(errors))
    shown = re.search(r"Worst input: (\d+) gives (\S+), .* (\S+)\. The error is (\S+)\.\n", report)
    assert (int(shown[1]), int(shown[2])) == (worst, outputs[worst])
    assert Fraction(shown[3]) == round(values[worst], 4)
    assert 0 <= Fraction(shown[4]) - errors[worst] < Fraction(1, 10_000)

    sizes = [int(line.split()[2]) for line in report.split("\n\n")[0].splitlines()[1:]]
    assert f", {min(sizes)} bytes." in report

    source = run([*arguments, "--c", "curve"], stdin)
    assert re.search(c_pattern, source), f"the C has no {c_pattern}"
    recheck_c(source, outputs)
    assert stored_bytes(source) == min(sizes)
    return report


def random_curve(rng, width):
    bits = rng.randint(2, min(width, 10))
    last = (1 << bits) - 1
    inputs = sorted({0, last, *(rng.randint(0, last) for _ in range(rng.randint(0, 4)))})
    size = 1 << rng.randint(2, min(width, 32) - 1)
    floor = rng.choice([0, -size])
    heights = [Fraction(rng.randint(floor * 7, (size - 1) * 7), 7) for _ in inputs]
    if rng.random() < 0.6:
        heights.sort(reverse=rng.random() < 0.5)
    return points(bits, list(zip(inputs, heights)))


def random_polynomial(rng, width):
    """Its values are about as large as an entry can be, so it's often just too large."""
    bits, size = rng.randint(1, 8), 1 << min(width - 1, 32)
    terms = [f"{rng.randint(-size, size)}/{rng.randint(1, 3) << bits * n}" for n in range(4)]
    return polynomial(bits, ",".join(terms[: rng.randint(1, 4)]))


if __name__ == "__main__":
    rng = random.Random(1)
    for _ in range(60):
        width = rng.choice([8, 16, 32, 64])
        error = rng.choice(["0.5", "0.75", "1", "3", "20", "1e6"])
        recheck(random_curve(rng, width), error, width, rng.choice(["nearest", "down"]))

    # A table is refused just when none could pass.
    got_table = []
    for _ in range(60):
        width, error = rng.choice([8, 16, 32, 64]), rng.choice(["0", "1/3", "0.5", "2", "100"])
        rounding, curve = rng.choice(["nearest", "down"]), random_polynomial(rng, width)
        got_table.append(recheck(curve, error, width, rounding, may_refuse=True) is not None)
    assert 15 <= sum(got_table) <= 45, "both answers have to be tried"
