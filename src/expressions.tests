import ./syntax
import ./wording

fn said(code: Str) -> Text {
  file = syntax.parse(code)
  wording.words_of(expression(file.source, file.module.child("body").child("value")), :full)
}

test "parentheses are heard only where they change the grouping" {
  expect said("a + (b * c)") == "a plus b times c"
  expect said("(a + b) * c") == "group a plus b end group times c"
  expect said("((a - b)) - c") == "a minus b minus c"
  expect said("a - (b - c)") == "a minus group b minus c"
  expect said("a | b & c << 1") == "a bitwise or b bitwise and c shift left 1"
}

test "signs and powers group as they do in Python" {
  expect said("-a ** b") == "negative a power b"
  expect said("(-a) ** b") == "group negative a end group power b"
  expect said("a ** -b * c") == "a power negative b times c"
  expect said("(await a) ** b") == "await a power b"
  expect said("not not a in b") == "not not a in b"
  expect said("a is (not b)") == "a is group not b"
  expect said("a is not b") == "a is not b"
}

test "a chain of comparisons or conditions isn't the same as nested ones" {
  expect said("a < b <= c") == "a less than b at most c"
  expect said("(a < b) <= c") == "group a less than b end group at most c"
  expect said("a and b and c or d") == "a and b and c or d"
  expect said("(a and b) and c") == "group a and b end group and c"
  expect said("a if b else c if d else e") == "a when b otherwise c when d otherwise e"
  expect said("(a if b else c) if d else e")
    == "group a when b otherwise c end group when d otherwise e"
}

test "calls and indexes say where they end, if anything follows" {
  expect said("f(g(x), y)") == "f of g of x end call comma y"
  expect said("f(g(x, y))") == "f of g of x comma y"
  expect said("f().x[0].y") == "f called dot x at 0 end index dot y"
  expect said("f(k=1, *a, **b)") == "f of k being 1 comma star a comma double star b"
  expect said("f((a, b))") == "f of tuple a comma b"
  expect said("a[1:, :n, ::2]") == "a at 1 onward comma up to n comma everything stepping 2"
  expect said("a[i,]") == "a at tuple i"
  expect said(each("a[*i]", "a[*i,]")) == "a at star i"
}

test "displays and constants" {
  expect said("[[a], b]") == "list list a end list comma b"
  expect said("([], (), \{}, ..., None)")
    == "tuple empty list comma empty tuple comma empty dictionary comma ellipsis comma None"
  expect said(`{"k": {1}, **d}`)
    == "dictionary quote k unquote maps to set 1 end set comma double star d"
  expect said("(n := b'a')") == "n becomes byte quote a unquote"
  expect said("(yield a, b)") == "yield a comma b"
  expect said("((yield a), b)") == "tuple group yield a end group comma b"
}

test "comprehensions" {
  expect said("[a if b else c for a, b in d if e]")
    == "list a when b otherwise c for each a comma b from d provided e"
  expect said(`{k: v async for k in d}`) == "dictionary k maps to v async for each k from d"
  expect said("sum(x for x in y) + 1") == "sum of x for each x from y end call plus 1"
  expect said("sum((x for x in y), 1)")
    == "sum of generator x for each x from y end generator comma 1"
}

test "a lambda says where it ends, if anything follows" {
  expect said("lambda: a if b else c") == "lambda giving a when b otherwise c"
  expect said("(lambda: a) if b else c") == "lambda giving a end lambda when b otherwise c"
  expect said("lambda a, /, b=1, *, c, d=2, **e: 0")
    == "lambda a comma slash comma b defaulting to 1 comma star comma c comma d defaulting to 2"
      + " comma double star e giving 0"
}

test "f-strings" {
  expect said(`f"Hi {a + b!r:>5}." + c`)
    == "formatted quote Hi space unquote inserting a plus b via repr"
      + " styled quote right angle 5 unquote then quote dot unquote end formatted plus c"
  expect said(`f"{x:{w}}{0x10}"`)
    == "formatted inserting x styled formatted inserting w end formatted inserting 16"
  expect said(`f""`) == "formatted quote unquote"
}
