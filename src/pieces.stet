// Splits a file that doesn't parse into pieces, and asks Python about each one by itself.
import ./indents { Indent, indent_at }
import ./lines { TrimmedLine, lines_of }
import ./logical_lines { ends_in_colon, logical_line }
import ./python { Refusal }
import ./recovery
import ./source { Span }
import ./syntax { Node }

// Python accepts most kinds of piece only with some code `before` or `after` them. The piece is
// then in this `field` of the statement that they make, or with no field it's that statement.
pub table Kind | before: Str   | after: Str      | field: Str? {
  statement    | ""            | ""              | none
  try_block    | ""            | "\nfinally: 0"  | none
  match_block  | ""            | "\n  case 0: 0" | none
  decorator    | ""            | "\nclass C: 0"  | "decorator_list"
  elif         | "if 0: 0\n"   | ""              | "orelse"
  else_block   | "if 0: 0\n"   | ""              | "orelse"
  except       | "try: 0\n"    | ""              | "handlers"
  except_star  | "try: 0\n"    | ""              | "handlers"
  finally      | "try: 0\n"    | ""              | "finalbody"
  case         | "match 0:\n " | ""              | "cases"
}

// What Python makes of a piece that it would accept somewhere.
pub data Code {
  kind: Kind,
  span: Span,
  ends_at_colon: Bool,  // if so, it's a header, and `nodes` has nothing for its block
  nodes: List<Node>,    // for an `else` or a `finally`, these are the statements after its colon
  strings: List<Span>,
}

// It's broken if it has neither `code` nor `case`. It can have both, as `case [a]: b` does.
pub data Piece {
  indent: Indent,
  first_word: Text,
  lines: List<TrimmedLine>,
  code: Code? = none,
  case: Code? = none,
}

pub fn pieces_of(text: Str) -> List<Piece> {
  lines = lines_of(text)
  has_closed_strings = recovery.are_strings_closed(text, lines)
  var pieces = List<Piece>(), at = 0
  while at < lines.size {
    indent = indent_at(text, lines[at].start)
    if logical_line(text, lines[at..]) is some(whole) {
      span = code_in(whole.kept) else {
        at += whole.line_count
        continue
      }

      piece = parsed_piece(text, indent, whole.kept, span)
      if piece.code is not none or piece.case is not none {
        pieces.push(piece)
        at += whole.line_count
        continue
      }
    }

    broken = recovery.broken_logical_line(text, lines[at..], has_closed_strings)
    first_word = first_word_of(text, broken.kept[0].code)
    pieces.push(Piece { indent, first_word, lines: broken.kept })
    at += broken.line_count
  }

  pieces
}

// A line that's only a joining backslash has no code.
fn code_in(joined: [TrimmedLine]) -> Span? {
  first = try joined.first_where(line => line.code.start < line.code.end)
  last = try joined.last_where(line => line.code.start < line.code.end)
  first.code.through(last.code)
}

fn first_word_of(text: Str, code: Span) -> Str {
  rest = text[code.start..code.end]
  rest[..rest.bytes.find_where(byte => not source.is_in_name(byte)) else rest.size]
}

fn parsed_piece(text: Str, indent: Indent, joined: [TrimmedLine], span: Span) -> Piece {
  first_word = first_word_of(text, span)
  Piece {
    indent,
    first_word,
    lines: copy joined,
    code: parsed_as(kind_of(text, span), text, span),
    case: if first_word == "case" { parsed_as(:case, text, span) } else { none },
  }
}

// `match` and `case` can be names too.
fn kind_of(text: Str, span: Span) -> Kind {
  match first_word_of(text, span) {
    "try" => :try_block
    "match" if ends_in_colon(text, span) => :match_block
    "elif" => :elif
    "else" => :else_block
    "except" => :except
    "finally" => :finally
    else => if text[span.start] == '@' { :decorator } else { :statement }
  }
}

fn parsed_as(kind: Kind, text: Str, span: Span) -> Code? {
  // The block goes on a line of its own, or `x:` would become an annotation.
  ends_at_colon = ends_in_colon(text, span)
  block = if ends_at_colon and kind != :match_block { "\n  0" } else { "" }
  excerpt = syntax.parse_excerpt(kind.before, text, span, "{block}{kind.after}") catch Refusal(_) {
    return none
  }

  statements = excerpt.module.list("body")
  found = if kind.field is some(field) { statements[0].list(field) } else { statements }

  // All that was put after the piece is left out again.
  var nodes = found.filter(node => node.span.start < span.end)
  for edit node in nodes {
    node.children.retain(child => child.span.start < span.end and child.field != "cases")
  }

  own_kind = if statements[0].kind == "TryStar" { Kind.except_star } else { kind }
  Code { kind: own_kind, span, ends_at_colon, nodes, strings: excerpt.strings }
}
