"""Valid Python that's laid out to trip up a reader. # This isn't a comment: else:"""
from . . importlib . a . b . c . d . e . f . g . h . i import (j as k,
    l, m, n, o, p,)
from ... import *
import a.b as c, d; é = 名前 = 'ü'; del é, (名前,), [z]

@ (  # a comment with ( and @ and :
    first)
@second.third(lambda x=(1), /, *, y=(  # (
    2): x)[0:1]
async \
  def define(a, b: (int) = (1), /, c=2, *rest: *Types, d, e: "x:" = {1: 2}, ** more) -> (
        None):  # else:
    global one, two, three, four, five, six, seven, eight, nine, ten, eleven, twelve
    async with (a as b, c as (d, e), f,): pass
    async with ((a, b)): yield
    async for x, in *a, b: await (await x)
    else: return (yield), *x
    def inner(*, a): nonlocal b; b += yield a, b

class classy((A), k=1, *B, **C): x: int; (y): list[int] = 1, 2; end_if = 3

if a: b
elif (c
): d; e
elif lambda: f:
    if g:
        while h:
            if i: break
            else: continue
    # else:
else:
    if j: k
    else:
        elif_ = 1
else_ = f"{a!r:>{w}} {b=} {(lambda *, q: q)(q=0x1F)} {[u * v + w for u in x if u < y - 1 for v in z if v]}" 'more'

try: a
except* (A, B) as \
    e: raise
except* C: raise D from None
else: assert a, b
finally: 'finally'
try:
    try: a
    finally: b
except: c

match a, b:
    case [1, -2 | 3 + 4j, *_] | (x, *y) if x or y: pass
    case {"k": None, a.b: Point(0, x = (True), y=[(1 as p) | (2 as p)], z=Other(a=1, b=2)), ** rest}:
        match c:
            case ((1 | 2) as d) as e: pass
            case []: pass
    case _: pass
total = ((alpha + beta) * gamma) ** -delta // (epsilon  # )
    ) + items.first().second[1:].third(a)(b).fourth.fifth.sixth.seventh.eighth.ninth.tenth()
