#!/usr/bin/env python3
"""Runs the printed C by C99's rules for integers, with an int of any size.

gcc's int has 32 bits, which hides an overflow that a 16-bit compiler's would have. This is also
stricter than C: a step raises OutOfRange if it wraps or a conversion changes a value, even where C
allows that. It knows only the C that fixtab writes, and refuses the rest.

Run as a script, it tests itself.
"""
import operator
import re
from typing import Callable, NamedTuple


class OutOfRange(Exception):
    pass


class Type(NamedTuple):
    bits: int
    is_unsigned: bool

    def values(self):
        lowest = 0 if self.is_unsigned else -(1 << (self.bits - 1))
        return range(lowest, lowest + (1 << self.bits))


class Expression(NamedTuple):
    type: Type
    value: Callable[[], int]


TYPES = {f"{u}int{bits}_t": Type(bits, u == "u") for u in ("", "u") for bits in (8, 16, 32, 64)}

# Each operator's precedence, where a higher one binds tighter, and its exact result.
OPERATORS = {
    "&": (1, operator.and_),
    "<": (2, operator.lt),
    "<=": (2, operator.le),
    ">": (2, operator.gt),
    "<<": (3, operator.lshift),
    ">>": (3, operator.rshift),
    "+": (4, operator.add),
    "-": (4, operator.sub),
    "*": (5, operator.mul),
}


def checked(value, allowed):
    start, stop = allowed.start, allowed.stop

    def run():
        number = value()
        if not start <= number < stop:
            raise OutOfRange(f"{number} is outside {allowed}")
        return number

    return run


def converted(expression, type):
    had, allowed = expression.type.values(), type.values()
    if had[0] in allowed and had[-1] in allowed:
        return Expression(type, expression.value)
    return Expression(type, checked(expression.value, allowed))


class Program:
    """Reads some arrays and then one function, which `call` runs.

    More arrays can be given by name, each as its type and its numbers.
    """

    def __init__(self, source, int_bits, arrays=()):
        code = re.sub(r"//.*|#include <stdint.h>", "", source)
        self.tokens = re.findall(r"\w+|<<|>>|<=|\S", code)[::-1]
        self.int = Type(int_bits, False)
        self.arrays, self.types, self.variables = dict(arrays), {}, {}
        while self.accept("static"):
            self.read_array()

        self.result_type, _name = TYPES[self.next()], self.next()
        self.expect("(")
        type, self.parameter = TYPES[self.next()], self.next()
        self.types[self.parameter] = type
        self.expect(")")
        self.body = self.statement()
        assert not self.tokens

    def call(self, argument):
        assert argument in self.types[self.parameter].values(), f"{argument} is out of range"
        self.variables[self.parameter] = argument
        return self.body()

    def next(self):
        return self.tokens.pop()

    def accept(self, token):
        return self.tokens[-1] == token and self.next()

    def expect(self, *tokens):
        for token in tokens:
            assert self.accept(token), f"expected {token}, but got {self.next()}"

    def read_array(self):
        self.expect("const")
        type, name = TYPES[self.next()], self.next()
        self.expect("[")
        size, numbers = int(self.next()), []
        self.expect("]", "=", "{")
        while not self.accept("}"):
            numbers.append(converted(self.expression(), type).value())
            self.expect(",")
        self.expect(";")
        assert len(numbers) == size
        self.arrays[name] = (type, numbers)

    def statement(self):
        """Returns a function that runs the statement, and gives None unless the C returns."""
        if self.accept("{"):
            steps = []
            while not self.accept("}"):
                steps.append(self.statement())
            return lambda: run_block(steps)
        if self.accept("while"):
            test, body = self.operand().value, self.statement()
            return lambda: run_loop(test, body)
        if self.accept("if"):
            test, then = self.operand().value, self.statement()
            otherwise = self.statement() if self.accept("else") else lambda: None
            return lambda: then() if test() else otherwise()
        if self.accept("return"):
            result = converted(self.expression(), self.result_type)
            self.expect(";")
            return result.value

        self.accept("const")
        declared = TYPES[self.next()] if self.tokens[-1] in TYPES else None
        steps = [self.assignment(declared)]
        while self.accept(","):
            steps.append(self.assignment(declared))
        self.expect(";")
        return lambda: run_block(steps)

    def assignment(self, declared):
        name = self.next()
        if declared:
            assert name not in self.types
            self.types[name] = declared
        self.expect("=")
        value = converted(self.expression(), self.types[name]).value
        return lambda: self.variables.__setitem__(name, value())

    def expression(self, outer_precedence=0):
        left = self.operand()
        while self.tokens[-1] in OPERATORS and OPERATORS[self.tokens[-1]][0] > outer_precedence:
            symbol = self.next()
            left = self.binary(symbol, left, self.expression(OPERATORS[symbol][0]))
        return left

    def operand(self):
        token = self.next()
        if token == "-":
            return self.binary("-", self.literal("0"), self.operand())
        if token == "(" and self.tokens[-1] in TYPES:
            type = TYPES[self.next()]
            self.expect(")")
            return converted(self.operand(), type)
        if token == "(":
            inner = self.expression()
            self.expect(")")
            return inner
        if token in self.arrays:
            type, numbers = self.arrays[token]
            self.expect("[")
            index = checked(self.expression().value, range(len(numbers)))
            self.expect("]")
            return Expression(type, lambda: numbers[index()])
        if token in self.types:
            return Expression(self.types[token], lambda: self.variables[token])
        return self.literal(token)

    def literal(self, token):
        """A decimal constant has the first of int, long and long long that holds it."""
        assert re.fullmatch(r"(0|[1-9]\d*)u?", token), f"can't read {token}"
        number = int(token.rstrip("u"))
        types = (Type(bits, token.endswith("u")) for bits in (self.int.bits, 32, 64))
        return Expression(next(type for type in types if number in type.values()), lambda: number)

    def promoted(self, type):
        return self.int if type.bits < self.int.bits else type

    def binary(self, symbol, left, right):
        if symbol in ("<<", ">>"):
            type = self.promoted(left.type)
            first = checked(left.value, range(1 << 64)) if symbol == "<<" else left.value
            second = checked(right.value, range(type.bits))
        else:
            # The wider type wins, and of two that are as wide, the unsigned one.
            type = max(self.promoted(left.type), self.promoted(right.type))
            first, second = converted(left, type).value, converted(right, type).value

        apply = OPERATORS[symbol][1]
        if symbol in ("<", "<=", ">"):
            return Expression(self.int, lambda: apply(first(), second()))
        return Expression(type, checked(lambda: apply(first(), second()), type.values()))


def run_block(steps):
    for step in steps:
        if (result := step()) is not None:
            return result


def run_loop(test, body):
    while test():
        if (result := body()) is not None:
            return result


def outcome(expression, x, int_bits):
    source = f"""static const uint16_t a[2] = {{ 1, 40000, }};
        int32_t f(uint16_t x) {{ return {expression}; }}"""
    try:
        return Program(source, int_bits).call(x)
    except OutOfRange:
        return None


if __name__ == "__main__":
    # An expression, x, and the results with a 16-bit and a 32-bit int. None is out of range.
    for expression, x, *expected in [
        ("2 + 3 * x - 1 << 1", 4, 26, 26),
        ("-7 >> x", 1, -4, -4),
        ("1 << x", 15, None, 32768),
        ("1u << x", 15, 32768, 32768),
        ("x >> 16", 1, None, 0),
        ("(uint32_t)x >> 16", 1, 0, 0),
        ("x + 1", 65535, None, 65536),
        ("x + 32768", 65535, 98303, 98303),
        ("(uint8_t)x * (uint8_t)x", 200, None, 40000),
        ("a[0] - a[1]", 0, None, -39999),
        ("(int32_t)a[0] - a[1]", 0, -39999, -39999),
        ("x > -1", 0, None, 1),
        ("(int16_t)x", 32768, None, None),
        ("-1 << x", 1, None, None),
        ("a[x]", 2, None, None),
        ("a[x - 1]", 0, None, None),
    ]:
        assert [outcome(expression, x, bits) for bits in (16, 32)] == expected, expression
