// Finds Python's logical lines in a file that may not parse.
import ./lines { TrimmedLine, trim_line }
import ./scanner { ScannedLine, Scanner }
import ./source { Span }

// It takes up the first `line_count` of the lines that were given. `kept` has those that are
// neither blank nor comments.
pub data LogicalLine { line_count: Size, kept: List<TrimmedLine> }

// Returns the logical line that these lines begin with, or none if its brackets or quotes show that
// Python won't accept it. Giving up at the first fault keeps a file full of them quick to read.
pub fn logical_line(text: Str, lines: [Span]) -> LogicalLine? {
  var scanner = Scanner(), kept = List<TrimmedLine>()
  for at, line in lines {
    scanned = scanner.scan(text, line)
    if scanned.fault is not none { return none }
    if trim_line(text, line, scanned.code) is some(trimmed) { kept.push(trimmed) }
    if not goes_on(scanner, scanned) { return LogicalLine { line_count: at + 1, kept } }
  }

  none
}

// Whether a logical line goes on after the line that was just scanned.
pub fn goes_on(scanner: Scanner, latest: ScannedLine) -> Bool {
  scanner.is_in_brackets() or scanner.is_in_string() or latest.tail == :joining_backslash
}

pub fn ends_in_colon(text: Str, code: Span) -> Bool { text[code.start..code.end].ends_with(":") }
