// The text of a file, and places in it.

// Offsets in bytes. `end` is just past the last byte.
pub data Span { start: Size, end: Size } where start <= end

pub fn Span.through(self, last: Span) -> Span { Span { start: @start, end: last.end } }

// A place as a person gives it. Both numbers start at 1, and a column counts characters.
pub data Position { line: Int, column: Int }

pub Position is Shown {
  fn text(self) -> Text { "{@line}:{@column}" }
}

pub Position is FromText {
  misfit = "must be LINE or LINE:COLUMN"

  fn read(text: Str) -> Position? {
    (line, column) = text.cut(':')
    Position { line: try line.to_int(), column: try (column else "1").to_int() }
  }
}

pub type Source {
  pub readonly text: Text,
  // The file with its strings and comments blotted out, so that a search finds only real syntax.
  code: List<u8>,
  line_starts: List<Size>,
  // The offsets of the bytes that continue a character, and so take up no column.
  continuations: List<Size>,
}
  claim every later in 0..@line_starts.size {
    every earlier in 0..later { @line_starts[earlier] < @line_starts[later] }
  }

pub fn Source.new(text: Str, strings: [Span]) -> Source {
  // A line starts at the top of the file and after each line break, and nowhere else.
  claim every offset: Size {
    result.line_starts.has(offset) == (offset == 0 or text.get(offset - 1) == '\n')
  }

  var line_starts: List<Size> = [0], continuations = List<Size>()
  for offset, byte in text.bytes {
    if byte == '\n' { line_starts.push(offset + 1) }
    if (byte & 0xc0) == 0x80 { continuations.push(offset) }
  }

  Source { text, code: blotted(text, strings), line_starts, continuations }
}

// Turns each string into quote marks, and each comment or joining backslash into spaces.
fn blotted(text: Str, strings: [Span]) -> List<u8> {
  var code = copy text.bytes
  for string in strings {
    for offset in string.start..string.end { code[offset] = '"' }
  }

  var in_comment = false
  for edit byte in code {
    in_comment = byte == '#' or (in_comment and byte != '\n')
    if in_comment or byte == '\\' { byte = ' ' }
  }

  code
}

pub fn Source.line_of(self, offset: Size) -> Int {
  // Counting from 1, it's the last line that starts at or before the offset.
  claim 0 <= result <= @line_starts.size
  claim every at, start in @line_starts { (at < result) == (start <= offset) }

  @line_starts.partition_point(start => start <= offset)
}

// Lines count from 1, and the span takes in any line break.
pub fn Source.span_of_line(self, line: Int) -> Span {
  Span { start: @line_starts[line - 1], end: @line_starts.get(line) else @text.size }
}

fn Source.characters_before(self, offset: Size) -> Int {
  offset - @continuations.partition_point(each => each < offset)
}

pub fn Source.position_of(self, offset: Size) -> Position {
  line = @line_of(offset)
  column = @characters_before(offset) - @characters_before(@line_starts[line - 1]) + 1
  Position { line, column }
}

// A cursor may rest just past the end of a line, so that's a position too. Beyond it there's none.
pub fn Source.offset_of(self, position: Position) -> Size? {
  if not (1 <= position.line <= @line_starts.size) { return none }
  next_line = @line_starts.get(position.line) else (@code.size + 1)
  for offset in @line_starts[position.line - 1]..next_line {
    if @position_of(offset) == position and not @is_inside_character(offset) { return offset }
  }

  none
}

fn Source.is_inside_character(self, offset: Size) -> Bool {
  @characters_before(offset + 1) == @characters_before(offset)
}

// Whether a span has nothing but white space, comments and joining backslashes.
pub fn Source.has_no_code_in(self, span: Span) -> Bool {
  @code[span.start..span.end].all(byte => is_blank(byte))
}

// Finds a piece of syntax that Python's tree implies but gives no position for, such as an `else`.
pub fn Source.find(self, syntax: Str, from: Size) -> Span {
  found = @code[from..].find_bytes(syntax) else panic("the tree implies syntax that isn't there")
  Span { start: from + found, end: from + found + syntax.size }
}

pub fn Source.starts_with(self, span: Span, syntax: Str) -> Bool {
  @code[span.start..span.end].starts_with(syntax)
}

// Widens a span to take in any parentheses around it, which Python's tree leaves out.
pub fn Source.with_parentheses(self, span: Span) -> Span {
  var wide = span
  loop {
    open = @code[..wide.start].find_last_where(byte => not is_blank(byte)) else return wide
    gap = @code[wide.end..].find_where(byte => not is_blank(byte)) else return wide
    if @code[open] != '(' or @code[wide.end + gap] != ')' { return wide }
    wide = Span { start: open, end: wide.end + gap + 1 }
  }
}

// Widens a span to take in a symbol such as `**` that comes just before it, if it does.
pub fn Source.with_prefix(self, prefix: Str, span: Span) -> Span {
  last = @code[..span.start].find_last_where(byte => not is_blank(byte)) else return span
  if not @code[..last + 1].ends_with(prefix) { return span }
  Span { start: last + 1 - prefix.size, end: span.end }
}

pub fn Source.with_suffix(self, span: Span, suffix: Str) -> Span {
  gap = @code[span.end..].find_where(byte => not is_blank(byte)) else return span
  if not @code[span.end + gap..].starts_with(suffix) { return span }
  Span { start: span.start, end: span.end + gap + suffix.size }
}

// Widens a span to take in the name before it.
pub fn Source.from_name(self, span: Span) -> Span {
  var start = span.start
  while start > 0 and is_blank(@code[start - 1]) { start -= 1 }
  while start > 0 and is_in_name(@code[start - 1]) { start -= 1 }
  Span { start, end: span.end }
}

// Widens a span to take in the name after it.
pub fn Source.through_name(self, span: Span) -> Span { span.through(@next_name(span.end)) }

pub fn Source.next_name(self, from: Size) -> Span {
  var start = from
  while start < @code.size and is_blank(@code[start]) { start += 1 }
  var end = start
  while end < @code.size and is_in_name(@code[end]) { end += 1 }
  Span { start, end }
}

pub fn is_in_name(byte: u8) -> Bool {
  byte.is_letter() or byte.is_digit() or byte == '_' or byte > 127
}

fn is_blank(byte: u8) -> Bool { byte is ' ' | '\t' | '\n' | 0x0c }
