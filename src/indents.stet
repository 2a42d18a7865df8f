// Measures indentation as Python does.
import ./source { Source, Span }

// `width` has a tab stop every 8 columns. To Python, the count of `characters` has to agree too.
pub data Indent { width: Int = 0, characters: Int = 0 }

// Measures the line that begins at `start`. A form feed starts the count again. A line that's only
// a backslash takes the indentation of the next if it's at the margin. Further in, it keeps its
// own, and its tabs count as spaces.
pub fn indent_at(text: Str, start: Size) -> Indent {
  var width = 0, characters = 0, at = start
  loop {
    match text.get(at) {
      some(' ') => (width, characters) = (width + 1, characters + 1)
      some('\t') => (width, characters) = ((width + 1).round_up(8), characters + 1)
      some(0x0c) => (width, characters) = (0, 0)
      some('\\') if width == 0 and text.get(at + 1) == '\n' => at += 1
      some('\\') if text.get(at + 1) == '\n' => return Indent { width, characters: width }
      else => return Indent { width, characters }
    }

    at += 1
  }
}

// Measures the header whose code begins at this offset. Its logical line starts with any lines just
// above it that are only a joining backslash, so it's measured from there.
pub fn indent_of_header(source: Source, header: Size) -> Indent {
  var line = source.line_of(header)
  while line > 1 and is_only_backslash(source, source.span_of_line(line - 1)) { line -= 1 }
  indent_at(source.text, source.span_of_line(line).start)
}

// One that's in a string or on a broken line doesn't count.
fn is_only_backslash(source: Source, line: Span) -> Bool {
  source.text[line.start..line.end].trim() == `\` and source.has_no_code_in(line)
}
