// Finds a file's comments, which Python's tree doesn't have.
import ./indents { indent_at }
import ./lines { lines_of }
import ./scanner { Scanner }
import ./source { Span }

const space_or_tab = ascii_set(" \t")

pub data Comment {
  span: Span,          // from its hash, and without the spaces and tabs at its end
  text: Text,          // what follows the hash, without the spaces and tabs around it
  indent_width: Int?,  // none if it's beside code
}

// Leaves out those on a draft's broken lines, which are given in order. The other lines close every
// string that they open, so they're scanned as one file.
//
// The tree's strings won't do for this, since adjacent ones are joined there, with any comments
// that are between them.
pub fn comments_in(text: Str, broken_lines: [Span]) -> List<Comment> {
  var scanner = Scanner(), comments = List<Comment>(), broken_count = 0
  for line in lines_of(text) {
    if broken_lines.get(broken_count) is some(broken) and broken.start < line.end {
      broken_count += 1
      continue
    }

    scanned = scanner.scan(text, line)
    if scanned.tail == :comment { comments.push(comment_after(text, line, scanned.code)) }
  }

  comments
}

fn comment_after(text: Str, line: Span, code: Span) -> Comment {
  written = text[code.end..line.end].trim_chars(space_or_tab)
  is_beside_code = code.start < code.end
  Comment {
    span: Span { start: code.end, end: code.end + written.size },
    text: written[1..].trim_chars(space_or_tab),
    indent_width: if is_beside_code { none } else { indent_at(text, line.start).width },
  }
}
