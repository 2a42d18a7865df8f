test "a column counts characters and not bytes" {
  source = Source.new("é = 1\n名前 = 2\n", [])
  expect source.position_of(5) == Position { line: 1, column: 5 }
  expect source.position_of(16) == Position { line: 2, column: 6 }
  expect source.offset_of(Position { line: 2, column: 2 }) == 10
}

test "a position may be just past the end of a line or the file, and no further" {
  source = Source.new("ab\n", [])
  expect source.offset_of(Position { line: 1, column: 3 }) == 2
  expect source.offset_of(Position { line: 2, column: 1 }) == 3
  for (line, column) in [(1, 4), (2, 2), (3, 1), (0, 1), (1, 0)] {
    expect source.offset_of(Position { line, column }) is none
  }
}

test "every character's position leads back to it" (text: Text) {
  source = Source.new(text, [])
  var offset = 0, line = 1, column = 1
  for char in text.chars {
    expect source.position_of(offset) == Position { line, column }
    expect source.offset_of(Position { line, column }) == offset
    offset += char.utf8_size()
    column = if char == '\n' { 1 } else { column + 1 }
    if char == '\n' { line += 1 }
  }
}

test "a search passes over strings and comments" {
  source = Source.new("if ('#:' # :\n):", [Span { start: 4, end: 8 }])
  expect source.find(":", 0) == Span { start: 14, end: 15 }
}

test "a span takes in its own parentheses only" {
  source = Source.new("f(((a)), # (\n b)", [])
  expect source.with_parentheses(Span { start: 4, end: 5 }) == Span { start: 2, end: 7 }
  expect source.with_parentheses(Span { start: 14, end: 15 }) == Span { start: 14, end: 15 }
}
