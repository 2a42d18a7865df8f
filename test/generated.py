#!/usr/bin/env python3
"""Checks readings of made-up expressions, with names and strings that imitate the reader's words."""
import itertools
import keyword
import multiprocessing
import random

import checks
import listener
from sources import Source

OPERATORS = "+ - * @ / // % ** << >> | ^ & and or < <= > >= == != is in".split() + ["is not", "not in"]
FORMS = [f"$ {operator} $" for operator in OPERATORS] + """-$; +$; ~$; not $; await $; yield $;
    yield $, $; yield from $; n := $; $ if $ else $; $ < $ < $; $ or $ or $; $.a; $(); $($); $($, $);
    $(*$, k=$, **$); $[$]; $[$, $]; $[$:]; $[:$]; $[$:$:$]; $[$::$,]; $[*$]; [$]; [$, *$]; ($,); ($, $); {$};
    {$: $, **$}; [$ for i in $ if $]; {$: $ for i, j in $}; ($ for i in $); $($ for i in $);
    lambda: $; lambda i=$, *j: $""".split(";")
FORMS = [form.strip() for form in FORMS]

WORDS = sorted({word for phrase in listener.VOCABULARY for word in phrase.split()}
    | {"word", "underscore", "dunder", "unquote", "where", "continuing", "here", "repeated", "x"})

STATEMENTS = """$; x = $; x = y = $, $; x += $; x: $ = $; return $; del x[$], y; raise $ from $; assert $, $;
    if $: 0; while $: 0; for x, y in $: 0; with $: 0; with $ as x, $: 0; class C($, k=$): 0;
    def f(x: $ = $, *y: *$, **z: $) -> $: 0; @$\ndef f(): 0; try: 0\nexcept $ as x: 0;
    match $:\n case x if $: 0""".split(";")


def filled(form, operands):
    """Every operand gets parentheses, so the grouping is exactly the one that's asked for."""
    first, *rest = form.split("$")
    return "(" + first + "".join(operand + after for operand, after in zip(operands, rest)) + ")"


def every_pair():
    """Each form in each place of each other form, both at the end of a phrase and before it."""
    for outer, inner in itertools.product(FORMS, FORMS):
        for place in range(outer.count("$")):
            operands = list("pqrs")
            operands[place] = filled(inner, "wxyz")
            yield f"{filled(outer, operands)}, z, {filled(outer, operands)}"


def every_statement():
    """Each form in the places of each statement."""
    for statement, form in itertools.product(STATEMENTS, FORMS):
        yield statement.strip().replace("$", filled(form, "wxyz"))


def every_f_string():
    """Each form in an f-string that's split, beside each symbol that the form itself may have."""
    runs = ["g(a, b, c, d, e, f, k=$, **$)", "g(*$, $, k=$)", "{**$, $: $}", "g[$:, :$]", "lambda a, *, b=$: $", "lambda *a, b=$, **c: $"]
    runs += ["lambda a, b=$, /: $", f"lambda {', '.join('abcdefghijkl')}=$, /: $"]
    for form, around in itertools.product(FORMS + runs, ["$", "g($)", "a * $", "a ** $", "g(($), b)", "g(a, $, b / c)"]):
        inner = filled(form, ["a * b + c * d"] * 4)
        yield around.replace("$", f'f"{{[{inner}, {", ".join([filled(form, "wxyz")] * 8)}]}}"')


def every_run():
    """Runs of items of each length, in each place where Python has commas."""
    places = """$; $ = $; x += $; x: y = $; return $; yield $; (yield $) + 1; x, (yield $); del $; global $;
        nonlocal $; import $; from x import ($); for $ in $: 0; with $: 0; with ($,): 0; with x as ($): 0;
        class C($): 0; class C($, k=1): 0; def f($) -> x: 0; async def f($, /, *, x=($)): 0; lambda $: x;
        f($); x[$]; [$]; {$}; ($) + x; [x for $ in y]; f"{$}"; assert ($), x; try: 0\nexcept ($): 0;
        match $:\n case $: 0"""
    for place, size in itertools.product(places.split(";"), [*range(1, 8), 30]):
        yield place.strip().replace("$", ", ".join(f"a{at}" for at in range(size)))


def misleading_atom(rng):
    words = rng.choices(WORDS, k=rng.randint(1, 3))
    name = rng.choice(["_".join(words), "".join(map(str.title, words)), f"__{words[0]}__", f"{words[0]}1"])
    string = repr("".join(word + rng.choice([" ", " ", "", ", ", "\n", "'", "--1"]) for word in words))
    string = repr(" ".join(rng.choices(WORDS, k=rng.randint(3, 14)))) if rng.random() < 0.1 else string
    others = [string, f"b{string}", "(1e-5)", "(0xe)", "(1.)", "[]", "...", "f'{x!r:>{y}} end'"]
    return rng.choice(others) if keyword.iskeyword(name) or rng.random() < 0.3 else name


def random_expression(rng, depth):
    if depth == 0 or rng.random() < 0.15:
        return misleading_atom(rng)
    if depth < 3 and rng.random() < 0.1:  # long enough to go on over several phrases
        form = rng.choice([" + ", " ** ", " ** -", " and ", " < ", ", "]).join("$" * rng.randint(8, 30))
    else:
        form = rng.choice(FORMS)
    return filled(form, [random_expression(rng, depth - 1) for _ in range(form.count("$"))])


def random_strings(rng):
    """Yields one text as a string, as bytes and in an f-string. It may be long enough to be cut."""
    symbols = [*listener.CHARACTERS.values(), "\f", "\xa0", "..", "\r\n"]
    kinds = [[*WORDS, "5", "aB", "don't", "star's", "un'quote", "é"], symbols, ".,;:!?", " "]
    text = "".join(rng.choice(kind) for kind in rng.choices(kinds, [3, 1, 1, 2], k=rng.randint(1, 60)))
    yield from [repr(text), repr(text.encode("latin-1"))]
    yield "f" + repr("{x}".join([text.replace("{", "{{").replace("}", "}}")] * 2)) + " + x"


def check(lines):
    checks.check_whole_readings(Source("\n".join(lines).encode()))


if __name__ == "__main__":
    rng = random.Random(1)
    lines = [*(random_expression(rng, rng.randint(1, 6)) for _ in range(1500)), *every_pair(), *every_statement()]
    lines += [*every_f_string(), *every_run()]
    lines += (line for _ in range(500) for line in random_strings(rng))
    with multiprocessing.Pool() as pool:
        pool.map(check, [lines[at::8] for at in range(8)], chunksize=1)
