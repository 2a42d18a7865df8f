// Follows Python's strings and brackets from line to line, in a file that may not parse.
import ./lines { blank, follows_indentation }
import ./source { Span }

// Python refuses brackets that are nested deeper than this.
const most_open_brackets = 200

// What's still open at the end of a line.
pub type Scanner {
  brackets: Size = 0,
  closer: Str = "",  // the quote marks that would end the string that it's in
}

// What comes after a line's code and strings.
pub type Tail = nothing | comment | joining_backslash

// A sign that Python won't accept a line.
pub type Fault =
  | misplaced_symbol  // a backslash that joins nothing, or one bracket too many
  | unclosed_string   // a one-line string. A line that has both faults gets this one

// `code` is all that's between the line's indentation and its tail.
pub data ScannedLine { code: Span, tail: Tail, fault: Fault? }

pub fn Scanner.new() -> Scanner { Scanner {} }

pub fn Scanner.is_in_string(self) -> Bool { not @closer.is_empty() }

pub fn Scanner.is_in_brackets(self) -> Bool { @brackets > 0 }

// Moves past one line.
pub fn Scanner.scan(edit self, text: Str, line: Span) -> ScannedLine {
  claim follows_indentation(text, line, result.code.start)

  bytes = text.bytes[..line.end]
  start = bytes.skip(line.start, blank)
  var at = start, tail = Tail.nothing, has_misplaced_symbol = false
  while at < bytes.size {
    if bytes[at] == '\\' and at + 1 == bytes.size {
      tail = :joining_backslash
      break
    }

    if @is_in_string() {
      at += @scan_string(bytes[at..])
    } else if bytes[at] == '#' {
      tail = :comment
      break
    } else {
      if not @scan_code(bytes[at..]) { has_misplaced_symbol = true }
      at += max(@closer.size, 1)  // This passes all the quote marks that open a string.
    }
  }

  code = Span { start, end: at }

  // An unclosed one-line string ends with its line.
  if @closer.size == 1 and tail != :joining_backslash {
    @closer = ""
    return ScannedLine { code, tail, fault: Fault.unclosed_string }
  }

  fault: Fault? = if has_misplaced_symbol { Fault.misplaced_symbol } else { none }
  ScannedLine { code, tail, fault }
}

// Opens or closes what `rest` begins with. Returns false if Python wouldn't accept that here.
fn Scanner.scan_code(edit self, rest: [u8]) -> Bool {
  match rest[0] {
    '"' => @closer = if rest.starts_with(`"""`) { `"""` } else { `"` }
    '\'' => @closer = if rest.starts_with("'''") { "'''" } else { "'" }
    '(' | '[' | '{' => @brackets += 1
    ')' | ']' | '}' if @brackets > 0 => @brackets -= 1
    ')' | ']' | '}' | '\\' => return false
    else => {}
  }

  @brackets <= most_open_brackets
}

// Returns how many bytes it has passed.
fn Scanner.scan_string(edit self, rest: [u8]) -> Int {
  if rest[0] == '\\' { return 2 }
  if rest.starts_with(@closer) { replace(edit @closer, "").size } else { 1 }
}
