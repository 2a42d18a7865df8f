// Splits a file into lines, and trims them. As in Source, a line ends at a line break. Python's
// logical lines, which may take several, are in logical_lines.stet.
import ./source { Span }

// Python's own white space. Any other kind is a mistake, which has to be heard.
pub const blank = ascii_set(" \t\u{c}")

// Each line of the file, without its line break. The empty one after the last break is left out.
pub fn lines_of(text: Str) -> List<Span> {
  var lines = List<Span>(), start = 0
  while start < text.size {
    end = start + text.bytes[start..].find_or_end('\n')
    lines.push(Span { start, end })
    start = end + 1
  }

  lines
}

// A line that's neither blank nor a comment.
pub data TrimmedLine {
  text: Span,  // without the white space around it, unless that follows a backslash
  code: Span,  // without that white space, or any comment or joining backslash
}

// Returns none if the line is blank or a comment. `code` comes from a Scanner.
pub fn trim_line(text: Str, line: Span, code: Span) -> TrimmedLine? {
  proved require follows_indentation(text, line, code.start)

  // Only white space is left out, or a whole line that begins with a hash.
  claim if result is some(kept) {
    line.start <= kept.text.start
      and kept.text.end <= line.end
      and every at in line.start..line.end {
        kept.text.start <= at < kept.text.end or text[at] is ' ' | '\t' | 0x0c
      }
  } else {
    every at in line.start..line.end {
      text[at] is ' ' | '\t' | 0x0c or any hash in line.start..at + 1 { text[hash] == '#' }
    }
  }

  // A line seems to end in a backslash only if it does.
  claim if result is some(kept) and kept.text.end < line.end { text[kept.text.end - 1] != '\\' }

  bytes = text.bytes[..line.end]
  start = code.start
  is_comment = code.end == start and bytes.get(start) == '#'
  if start == line.end or is_comment { return none }

  // White space after a backslash may be the mistake, so it has to be heard.
  var kept = without_blank_end(bytes, start, line.end)
  if bytes[kept.end - 1] == '\\' { kept.end = line.end }
  TrimmedLine { text: kept, code: without_blank_end(bytes, start, code.end) }
}

pub spec fn follows_indentation(text: Str, line: Span, offset: Size) -> Bool {
  line.start <= offset <= line.end <= text.size
    and every at in line.start..offset { text[at] is ' ' | '\t' | 0x0c }
    and (offset == line.end or text[offset] is not ' ' | '\t' | 0x0c)
}

fn without_blank_end(bytes: [u8], start: Size, end: Size) -> Span {
  last = bytes[start..end].find_last_where(byte => not blank.has(byte))
  Span { start, end: if last is some(at) { start + at + 1 } else { start } }
}
