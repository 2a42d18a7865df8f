import ./syntax
import ./wording

fn said(code: Str) -> Text {
  file = syntax.parse(code)
  wording.words_of(simple_statement(file.source, file.module.child("body")), :full)
}

test "assignments" {
  expect said("a = b = f(c)") == "a gets b gets f of c"
  expect said("a, (b, c) = *d, e") == "a comma tuple b comma c end tuple gets star d comma e"
  expect said("a[i] //= b + 1") == "a at i end index floor divide equals b plus 1"
  expect said("a: int | None = 0") == "a typed int bitwise or None gets 0"
  expect said("a: int") == "a typed int"
  expect said("a = yield") == "a gets yield"
}

test "statements that begin with a keyword" {
  expect said("return") == "return"
  expect said("return a, b") == "return a comma b"
  expect said("del a, (b, c)") == "delete a comma tuple b comma c"
  expect said("raise") == "raise"
  expect said("raise (yield) from e") == "raise yield from e"
  expect said("raise (yield from e)") == "raise yielding from e"
  expect said("assert a, b") == "assert a failing with b"
  expect said("assert (a, b)") == "assert tuple a comma b"
  expect said("global a, b") == "global a comma b"
  expect said("continue") == "continue"
}

test "imports" {
  expect said("import a.b as c, d") == "import a dot b as c comma d"
  expect said("from ..a.b import *") == "from dot dot a dot b import star"
  expect said("from . import a") == "from dot import a"
}
