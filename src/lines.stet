// Finds Python's logical lines in a file that may not parse, and guesses where a broken one stops.
import ./indents { indent_at }
import ./source { Span }

// Python refuses brackets that are nested deeper than this.
const most_open_brackets = 200

// Python's own white space. Any other kind is a mistake, which has to be heard.
const blank = ascii_set(" \t\u{c}")

// A line that's neither blank nor a comment.
pub data Line {
  text: Span,  // without the white space around it, unless that follows a backslash
  code: Span,  // without that white space, or any comment or joining backslash
}

// What's still open at the end of a line.
pub type Scanner {
  brackets: Size = 0,
  closer: Str = "",                    // the quote marks that would end the string that it's in
  pub readonly comment: Size? = none,  // where the comment that it's in begins
  is_joined: Bool = false,
  has_mistake: Bool = false,
  has_unclosed_string: Bool = false,  // one that ended with its line
}

pub fn Scanner.new() -> Scanner { Scanner {} }

fn Scanner.is_open(self) -> Bool { @brackets > 0 or not @closer.is_empty() or @is_joined }

// Moves past one line, and returns none if it's blank or a comment.
pub fn Scanner.scan(edit self, text: Str, span: Span) -> Line? {
  // Only white space is left out, or a whole line that begins with a hash.
  claim if result is some(kept) {
    span.start <= kept.text.start
      and kept.text.end <= span.end
      and every at in span.start..span.end {
        kept.text.start <= at < kept.text.end or text[at] is ' ' | '\t' | 0x0c
      }
  } else {
    every at in span.start..span.end {
      text[at] is ' ' | '\t' | 0x0c or any hash in span.start..at + 1 { text[hash] == '#' }
    }
  }

  // A line seems to end in a backslash only if it does.
  claim if result is some(kept) and kept.text.end < span.end { text[kept.text.end - 1] != '\\' }

  line = text.bytes[..span.end]
  start = line.skip(span.start, blank)
  is_comment = @closer.is_empty() and line.get(start) == '#'
  @comment = none
  @is_joined = false

  var at = start
  while at < line.size {
    if line[at] == '\\' and at + 1 == line.size {
      @is_joined = true
      break
    }

    if @closer.is_empty() and line[at] == '#' {
      @comment = at
      break
    }

    at += if @closer.is_empty() { @scan_code(line[at..]) } else { @scan_string(line[at..]) }
  }

  // An unclosed one-line string ends with its line.
  if @closer.size == 1 and not @is_joined {
    @closer = ""
    @has_mistake = true
    @has_unclosed_string = true
  }

  if start == line.size or is_comment { return none }

  // White space after a backslash may be the mistake, so it has to be heard.
  var kept = trimmed(line, start, line.size)
  if line[kept.end - 1] == '\\' { kept.end = line.size }
  Line { text: kept, code: trimmed(line, start, at) }
}

// Each of these two returns how many bytes it has passed.
fn Scanner.scan_code(edit self, rest: [u8]) -> Int {
  match rest[0] {
    '"' => @closer = if rest.starts_with(`"""`) { `"""` } else { `"` }
    '\'' => @closer = if rest.starts_with("'''") { "'''" } else { "'" }
    '(' | '[' | '{' => @brackets += 1
    ')' | ']' | '}' if @brackets > 0 => @brackets -= 1
    ')' | ']' | '}' | '\\' => @has_mistake = true
    else => {}
  }

  if @brackets > most_open_brackets { @has_mistake = true }
  max(@closer.size, 1)
}

fn Scanner.scan_string(edit self, rest: [u8]) -> Int {
  if rest[0] == '\\' { return 2 }
  if rest.starts_with(@closer) { replace(edit @closer, "").size } else { 1 }
}

fn trimmed(line: [u8], start: Size, end: Size) -> Span {
  last = line[start..end].find_last_where(byte => not blank.has(byte))
  Span { start, end: if last is some(at) { start + at + 1 } else { start } }
}

// Each line of the file, without its line break.
pub fn rows_of(text: Str) -> List<Span> {
  var rows = List<Span>(), start = 0
  while start < text.size {
    end = start + text.bytes[start..].find_or_end('\n')
    rows.push(Span { start, end })
    start = end + 1
  }

  rows
}

// Whether a file closes every string that it opens, when it's read from the top as Python reads it.
pub fn are_strings_closed(text: Str, rows: [Span]) -> Bool {
  var scanner = Scanner {}
  for row in rows { _ = scanner.scan(text, row) }
  scanner.closer.is_empty() and not scanner.has_unclosed_string
}

// Some rows from the top of those that were given, and the lines among them.
pub data Run { row_count: Size, lines: List<Line> }

// Returns the logical line that these rows begin with, or none if its brackets or quotes show that
// Python won't accept it. Giving up at the first mistake keeps a file full of them quick to read.
pub fn logical_line(text: Str, rows: [Span]) -> Run? {
  var scanner = Scanner {}, lines = List<Line>()
  for at, row in rows {
    if scanner.scan(text, row) is some(line) { lines.push(line) }
    if scanner.has_mistake { return none }
    if not scanner.is_open() { return Run { row_count: at + 1, lines } }
  }

  none
}

// The same for one that Python won't accept. It stops early, so that an unclosed bracket or quote
// doesn't swallow the file. But it stops inside a string only if the file leaves some string open,
// since there's then no telling which quote marks go together.
pub fn broken_logical_line(text: Str, rows: [Span], has_closed_strings: Bool) -> Run {
  var scanner = Scanner {}, lines = List<Line>(), can_stop = false
  for at, row in rows {
    if scanner.scan(text, row) is some(line) {
      if can_stop and starts_afresh(text, row, rows[0]) { return Run { row_count: at, lines } }
      lines.push(line)
    }

    can_stop = scanner.closer.is_empty() or not has_closed_strings
    is_header = lines is [first] and not scanner.is_joined and ends_in_colon(text, first.code)
    if (can_stop and is_header) or not scanner.is_open() { return Run { row_count: at + 1, lines } }
  }

  Run { row_count: rows.size, lines }
}

fn starts_afresh(text: Str, row: Span, first: Span) -> Bool {
  is_closing = text[text.bytes.skip(row.start, blank)] is ')' | ']' | '}'
  not is_closing and indent_at(text, row.start).width <= indent_at(text, first.start).width
}

pub fn ends_in_colon(text: Str, code: Span) -> Bool { text[code.start..code.end].ends_with(":") }
