"""Runs the built program, and reads what it prints as a user would."""
import bisect
import collections
import os
import re
import subprocess

import strict_c


def run_program(arguments, stdin):
    command = [os.environ["PROGRAM"], *arguments]
    return subprocess.run(command, input=stdin, text=True, capture_output=True)


def run(arguments, stdin, exit_code=0):
    done = run_program(arguments, stdin)
    assert done.returncode == exit_code, done.stderr
    return done.stdout


def printed_columns(listing):
    """Each column's numbers end where its heading does, and a blank cell holds none."""
    heading, *rows = listing.splitlines()
    return {
        name[1]: [int(cell) for row in rows if (cell := row[name.start() : name.end()].strip())]
        for name in re.finditer(r" *(\w+)", heading)
    }


def printed_outputs(report, count, width):
    """Runs the printed formula on the printed rows, word for word, and in just the stated width.

    A value is signed unless the report says otherwise. The formula may read only the columns that
    the stated size has room for.
    """
    _, summary, arithmetic, listing = report.split("\n\n")
    heading, *steps = [line.strip() for line in arithmetic.splitlines()]
    unsigned = re.findall(r"\w+", "".join(re.findall(r"only (.+) (?:is|are) unsigned", heading)))
    types = collections.defaultdict(lambda: f"int{width}_t")
    types.update({name: f"uint{width}_t" for name in unsigned})

    columns = printed_columns(listing)
    read = {name: numbers for name, numbers in columns.items() if f"{name}[" in " ".join(steps)}
    entry_type, size = re.search(r"entr(?:y|ies) of (\w+), (\d+) byte", summary).groups()
    input_type = "uint8_t" if count <= 256 else "uint16_t"
    stored_as = {"entry": entry_type, "input": input_type, "shift": "uint8_t"}
    arrays, bits_read = {}, 0
    for name, numbers in read.items():
        stored, used = strict_c.TYPES[stored_as[name]], strict_c.TYPES[types[name]]
        for extreme in (min(numbers), max(numbers)):
            assert extreme in stored.values() and extreme in used.values(), f"{name} {extreme}"
        arrays[name] = (used, numbers)
        bits_read += stored.bits * len(numbers)
    assert bits_read == 8 * int(size), f"the formula reads {bits_read // 8} bytes, and not {size}"

    # The ends of the working range are unsigned, like x. Every other number is signed.
    body = ""
    while stop := re.fullmatch(r"if (x [<>] \d+): output = (-?\d+), and stop", steps[0]):
        name, signed = f"named{len(steps)}", strict_c.TYPES[types["output"]]
        assert int(stop[2]) in signed.values(), steps[0]
        arrays[name] = (signed, [int(stop[2])])
        body, steps = body + f"if ({stop[1]}u) return {name}[0];", steps[1:]

    if clamp := re.fullmatch(r"x = min\(max\(x, (\d+)\), (\d+)\)", steps[0]):
        body += f"{types['x']} A = {clamp[1]}u, B = {clamp[2]}u;"
        body += "if (x < A) x = A; if (x > B) x = B;"
        steps = [re.sub(rf"\bx - {clamp[1]}\b", "x - A", step) for step in steps[1:]]

    for step in steps:
        assert all(int(number) < 1 << (width - 1) for number in re.findall(r"\d+", step)), step
        name, value = step.split(" = ")
        if value == "the last row with input[i] <= x":
            rows = [bisect.bisect_right(columns["input"], x) - 1 for x in range(count)]
            arrays["row"], value = (strict_c.TYPES["uint32_t"], rows), "row[x]"
        if choice := re.fullmatch(r"(.+), or 0 if (.+) is 0", value):
            value = f"0; if ({choice[2]}) {name} = {choice[1]}"
        body += f"{types[name]} {name} = {value};"

    source = f"{types['output']} formula({types['x']} x) {{ {body} return output; }}"
    return list(map(strict_c.Program(source, width, arrays).call, range(count)))


def layout_in(report):
    """Tells the three layouts apart by the step that follows the clamping of x."""
    return re.search(r"min\(max.*\n  (output|i = the|i =)", report)[1]


def compiled_outputs(source, inputs):
    with open("table.c", "w") as file:
        file.write(f"""{source}
            #include <stdio.h>
            int main(void) {{
                long x;
                while (scanf("%ld", &x) == 1) printf("%lld\\n", (long long)curve_lookup(x));
            }}""")
    checks = ["-Wall", "-Wextra", "-Werror", "-fsanitize=undefined", "-fno-sanitize-recover"]
    subprocess.run(["gcc", "-std=c99", "-pedantic", *checks, "table.c", "-o", "table"], check=True)
    printed = subprocess.check_output(["./table"], input=" ".join(map(str, inputs)), text=True)
    return [int(line) for line in printed.split()]


def stored_bytes(source):
    arrays = re.findall(r"static const u?int(\d+)_t \w+\[(\d+)\]", source)
    return sum(int(bits) // 8 * int(count) for bits, count in arrays)
