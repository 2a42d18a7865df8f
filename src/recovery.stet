// Guesses where a logical line stops, if Python won't accept it.
import ./indents { indent_at }
import ./lines { TrimmedLine, blank, trim_line }
import ./logical_lines { LogicalLine, ends_in_colon, goes_on }
import ./scanner { Scanner }
import ./source { Span }

// Returns the broken logical line that these lines begin with. It stops early, so that an unclosed
// bracket or quote doesn't swallow the file. But it stops inside a string only if the file leaves
// some string open, since there's then no telling which quote marks go together.
pub fn broken_logical_line(text: Str, lines: [Span], has_closed_strings: Bool) -> LogicalLine {
  var scanner = Scanner(), kept = List<TrimmedLine>(), can_stop = false
  for at, line in lines {
    scanned = scanner.scan(text, line)
    if trim_line(text, line, scanned.code) is some(trimmed) {
      if can_stop and starts_afresh(text, line, lines[0]) {
        return LogicalLine { line_count: at, kept }
      }

      kept.push(trimmed)
    }

    can_stop = not scanner.is_in_string() or not has_closed_strings
    is_header =
      kept is [first] and scanned.tail != :joining_backslash and ends_in_colon(text, first.code)
    if (can_stop and is_header) or not goes_on(scanner, scanned) {
      return LogicalLine { line_count: at + 1, kept }
    }
  }

  LogicalLine { line_count: lines.size, kept }
}

fn starts_afresh(text: Str, line: Span, first: Span) -> Bool {
  is_closing = text[text.bytes.skip(line.start, blank)] is ')' | ']' | '}'
  not is_closing and indent_at(text, line.start).width <= indent_at(text, first.start).width
}

// Whether a file closes every string that it opens, when it's read from the top as Python reads it.
pub fn are_strings_closed(text: Str, lines: [Span]) -> Bool {
  var scanner = Scanner()
  for line in lines {
    if scanner.scan(text, line).fault is some(:unclosed_string) { return false }
  }

  not scanner.is_in_string()
}
