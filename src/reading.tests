import ./script
import ./source { Position }
import ./syntax

fn heard(code: Str, line: Int = 1, column: Int = 1, reach: Int? = none) -> List<Text> {
  file = syntax.parse(code)
  offset =
    file.source.offset_of(Position { line, column }) else panic("the test's position is good")
  words = script.script_of(file, Request { offset, detail: :full, reach }, has_positions: false)
  words.lines().map(each => "{each.trim_suffix(".")}")
}

fn focus(code: Str, line: Int, column: Int) -> Text? {
  heard(code, line, column)
    .filter_map(words => words.strip_prefix("here, ").map(rest => "{rest}"))
    .first()
}

test "a block's end is said only if something follows it" {
  expect heard("if a:\n b\nc") == ["here, if a", "b", "end if", "c"]
  expect heard("if a:\n b\n c") == ["here, if a", "b", "c"]
}

test "one phrase ends several blocks, and names only the outermost kind" {
  expect heard("def f():\n for a in b:\n  if c: d\ne").last_items(2) == ["end function", "e"]
  expect heard("if a:\n while b:\n  if c: d\ne").last_items(2) == ["end if, end if", "e"]
}

test "an else belongs to the nearest block that hasn't ended" {
  expect heard("if a:\n if b: c\n else: d") == ["here, if a", "if b", "c", "else", "d"]
  expect heard("if a:\n if b: c\nelse: d") == ["here, if a", "if b", "c", "end if", "else", "d"]
}

test "the cursor chooses a statement" {
  code = "a; b  # note\n\nif c:\n    d(\n    )\n# end\n"
  expect focus(code, 1, 1) == "a"
  expect focus(code, 1, 4) == "b"
  expect focus(code, 1, 9) == "b"
  expect focus(code, 2, 1) == "if c"
  expect focus(code, 4, 1) == "d called"
  expect focus(code, 5, 1) == "d called"
  expect focus(code, 7, 1) == "d called"
}

test "a file with no statements says so" { expect heard(each("", "# note\n")) == ["no statements"] }

test "distant statements are counted at every depth, and their blocks are named" {
  code = "import a\ndef f():\n if b: c\nclass C:\n def g():\n  d\n  e\n  h\n def i(): j\nk"
  expect heard(code, 7, reach: 0) == [
    "4 statements left out, including function f",
    "class C",
    "function g",
    "1 statement left out",
    "here, e",
    "1 statement left out",
    "end function",
    "2 statements left out, including function i",
    "end class",
    "1 statement left out",
  ]
}

test "branches that are left out aren't taken for part of the block before them" {
  code = "if a:\n b\nelif c:\n d\nelif e:\n f\nelse:\n g\nh"
  expect heard(code, 2, reach: 0)
    == ["if a", "here, b", "5 statements left out, in 3 branches", "end if", "1 statement left out"]
  expect heard(code, 8, reach: 0).first_items(5)
    == ["if a", "1 statement left out", "4 statements left out, in 2 branches", "else", "here, g"]
}

test "reach is counted from both ends of the cursor's statement" {
  expect heard("a\nb\n(c\n\n)\nd\ne", 4, reach: 1)
    == ["1 statement left out", "b", "here, c", "d", "1 statement left out"]
}

test "a summary names three blocks, and counts the rest" {
  expect heard("a\nif b: c\n" + "def f(): d\n".repeat(1200), reach: 0)[1]
    == "2402 statements left out, including if block, function f, function f, and 1198 more blocks"
}
