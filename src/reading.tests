import ./source { Position }
import ./syntax

fn heard(code: Str, line: Int = 1, column: Int = 1) -> List<Text> {
  file = syntax.parse(code)
  offset =
    file.source.offset_of(Position { line, column }) else panic("the test's position is good")
  read(file, Request { offset, detail: :full }).map(phrase => phrase.words)
}

fn focus(code: Str, line: Int, column: Int) -> Text? {
  heard(code, line, column)
    .filter_map(words => words.strip_prefix("here, ").map(rest => "{rest}"))
    .first()
}

test "a block's end is said only if something follows it" {
  expect heard("if a:\n b\nc") == ["here, if a", "b", "end if", "c"]
  expect heard("if a:\n b\n c") == ["here, if a", "b", "c"]
}

test "one phrase ends several blocks, and names only the outermost kind" {
  expect heard("def f():\n for a in b:\n  if c: d\ne").last_items(2) == ["end function", "e"]
  expect heard("if a:\n while b:\n  if c: d\ne").last_items(2) == ["end if, end if", "e"]
}

test "an else belongs to the nearest block that hasn't ended" {
  expect heard("if a:\n if b: c\n else: d") == ["here, if a", "if b", "c", "else", "d"]
  expect heard("if a:\n if b: c\nelse: d") == ["here, if a", "if b", "c", "end if", "else", "d"]
}

test "the cursor chooses a statement" {
  code = "a; b  # note\n\nif c:\n    d(\n    )\n# end\n"
  expect focus(code, 1, 1) == "a"
  expect focus(code, 1, 4) == "b"
  expect focus(code, 1, 9) == "b"
  expect focus(code, 2, 1) == "if c"
  expect focus(code, 4, 1) == "d called"
  expect focus(code, 5, 1) == "d called"
  expect focus(code, 7, 1) == "d called"
}

test "a file with no statements says so" { expect heard(each("", "# note\n")) == ["no statements"] }
