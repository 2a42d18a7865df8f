import ./outline

// Gives each entry's source, indented by its depth. A broken one has "!" before it, and a header
// with an empty block has "()" after it.
fn laid_out(code: Str) -> List<Text> {
  outline.entries_of(file_of(code)).map(entry => {
    Span { start, end } = entry.span()
    mark = if entry.role == :broken { "!" } else { "" }
    "{" ".repeat(entry.depth)}{mark}{code[start..end]}{if entry.has_empty_block { "()" } else { "" }}"
  })
}

test "code with no mistake has the entries that Python's own tree gives" {
  code = "@a\n@(b)\nclass C:\n def f(): 'else'\nif a: b;\nelif c:\n d; e\nelse:\n if f: g\n"
    + "try:\n a\nexcept* B: c\nelse: d\nfinally:\n e;\nmatch a:\n case [b]: c\n case _:\n  d\n"
  expect outline.entries_of(file_of(code)) == outline.entries_of(syntax.parse(code))
}

test "a broken piece has its later lines, and then the pieces that are further in" {
  expect laid_out("f(a\n  b c)\n   d\n   if e:\n    f g\nh")
    == ["!f(a", " !b c)", " d", " if e:", "  !f g", "h"]
}

test "a piece is broken if it's indented differently from the first in its block" {
  expect laid_out(" a\n b\nc") == ["!a", "!b", "c"]
  expect laid_out("if a:\n  b\n   c\n    d\n  e\n f\n  g")
    == ["if a:", " b", " !c", "  d", " e", " !f", "  g"]
  expect laid_out("if a: b\n c\nelse: d") == ["if a:", " b", "!c", "!else: d"]
  expect laid_out("if a:\n\tb\n        c") == ["if a:", " b", " !c"]
}

test "a piece that only a tab's width puts further in is broken, and isn't its block's first" {
  expect laid_out("if a:\n  if b:\n\tc\n\td\n   e") == ["if a:", " if b:", "  !c", "  !d", "  e"]
  expect laid_out("if a:\n  b c\n\td\n   e") == ["if a:", " !b c", "  !d", "  e"]
  expect laid_out("if a:\n  match b:\n\tcase 1: c") == ["if a:", " !match b:", "  !case 1: c"]
}

test "a branch is broken unless it continues the unbroken statement before it" {
  expect laid_out("if a\n b\nelse:\n c") == ["!if a", " b", "!else:", " c"]
  expect laid_out("if a:\n b c\nelse:\n d") == ["if a:", " !b c", "else:", " d"]
  expect laid_out("if a: b\nelif c\nelse: d").last_items(2) == ["!elif c", "!else: d"]

  (before, branch) = each(
    ("a", "else: z"),
    ("with a: b", "else: z"),
    ("while a: b", "elif y: z"),
    ("if a: b\nelse: c", "elif y: z"),
    ("if a: b\nelse: c", "finally: z"),
    ("try: a", "else: z"),
    ("try: a\nexcept B: c", "except* Y: z"),
    ("try: a\nexcept B: c\nelse: d", "except: z"),
    ("try: a\nfinally: b", "finally: z"),
    ("match a:\n case 1: b", "case 2: z"),
  )
  expect laid_out("{before}\n{branch}") == laid_out(before) + ["!{branch}"]
}

test "a decorator is broken unless it leads to an unbroken function or class" {
  expect laid_out("@a\n@b\ndef f(:\n c") == ["!@a", "!@b", "!def f(:", " c"]
  expect laid_out("@a\n@b(\n@c\nclass D: e") == ["!@a", "!@b(", "@c\nclass D:", " e"]
  expect laid_out("@a\n def f(): b") == ["!@a", " def f():", "  b"]
  expect laid_out("if a:\n @b\ndef f(): c") == ["if a:", " !@b", "def f():", " c"]
  expect laid_out("@a\nelse: b") == ["!@a", "!else: b"]
}

test "a match is broken, and so are its cases, if anything else is directly under it" {
  expect laid_out("match a:\n case 1:\n  b c") == ["match a:", "case 1:", " !b c"]
  expect laid_out("match a:\n case [b]: c\n d") == ["!match a:", " !case [b]: c", " d"]
  expect laid_out("match a:\n case 1: b\n  c") == ["!match a:", " !case 1: b", "  c"]
  expect laid_out("match a:\n  case 1: b\n case 2: c")
    == ["!match a:", " !case 1: b", " !case 2: c"]
  expect laid_out("case [a]: b") == ["case [a]: b"]
}

test "any header can have an empty block" {
  expect laid_out("try:\nexcept:\nelse:\nfinally:\nmatch a:\nmatch b:\n case 1:\nif c:\nelif d:")
    == [
      "try:()",
      "except:()",
      "else:()",
      "finally:()",
      "match a:()",
      "match b:",
      "case 1:()",
      "if c:()",
      "elif d:()",
    ]
}

test "a broken line's brackets and keywords aren't taken for its neighbors'" {
  expect laid_out("a = (\nb\nc)") == ["!a = (", "b", "!c)"]
  expect laid_out("(a b\nc.d\n)").first_items(2) == ["!(a b", "c.d"]
  expect laid_out("if a:\n b else\nelse:\n elif c: d")
    == ["if a:", " !b else", "else:", " !elif c: d"]
}

test "a draft is refused if Python names no line" {
  expect parse(concat(["a b", [0]])) fails Refusal { line: none, .. }
  expect parse("# coding: none\na b") fails Refusal { line: 0, .. }
  expect parse("-".repeat(100_000) + "x") fails Refusal { line: none, .. }
}

test "a draft is refused if it has a stray byte that would have to be said" {
  (before, after) = each(("a = '", "'"), ("a b\n'", "'"), ("a b\nc", ""), ("a b  # ", ""))
  expect parse(concat([before, [0xe9], after])) fails Refusal { .. }
}

test "a comment that's on no broken line may have a stray byte, and any line may have U+FFFD" {
  (before, after) = each(("# ", "\na b"), ("a  # ", "\nb c"), ("(a  # ", "\n)\nb c"))
  expect parse(concat([before, [0xe9], after])).mistake?.message == "invalid syntax"
  expect parse("a b \u{fffd}").mistake?.line == 1
}

table Spot                | before: Str         | after: Str | allows_stray_byte: Bool {
  comment_line            | "# é"               | "\n"       | true
  comment_beside_code     | "a = '\u{fffd}'  #" | " \n"      | true
  comment_in_statement    | "(a,  # "           | "\nb)\n"   | true
  comment_in_broken_piece | "(a b\n  # "        | "\n)\n"    | true
  string                  | "a = '"             | "'  # b\n" | false
  line_of_string          | "'''\n# "           | "\n'''\n"  | false
  line_of_broken_string   | "a '''\n# "         | "\n'''\n"  | false
  code                    | "a"                 | "\n"       | false
  comment_on_broken_line  | "a b  # "           | "\n"       | false
}

table Filling           | bytes: List<u8>    | is_stray: Bool {
  replacement_character | [0xef, 0xbf, 0xbd] | false
  latin_1               | [0xe9]             | true
  cut_short             | [0xef, 0xbf]       | true
}

test "a draft is refused for its stray bytes just if one would be in code or a broken line" (
  spots: List<(Spot, Filling)>,
  has_mark: Bool,
) {
  var file = concat([if has_mark { "\u{feff}$\n" } else { "$\n" }])
  for (spot, filling) in spots {
    file.append(concat([spot.before, filling.bytes, spot.after]))
  }

  if spots.any(((spot, filling)) => filling.is_stray and not spot.allows_stray_byte) {
    expect parse(file) fails Refusal { .. }
  } else {
    expect parse(file).mistake is not none
  }
}

test "a draft's declared encoding and line ends are honored" {
  file = parse(concat(["# coding: latin-1\r\n", [0xe9], " b\rc"]))
  expect file.mistake?.span == Span { start: 18, end: 22 }
  expect outline.entries_of(file)[0].content is :broken_line(line) and line.text == "é b"
}

fn comments(code: Str) -> List<Text> { file_of(code).comments.map(comment => comment.text) }

test "a draft has the comments that aren't on its broken lines" {
  expect comments("f(a  # b\n # c\n d e  # f\n# g\nh  # i") == ["c", "g", "i"]
  expect comments(" '''\n# a\n'''  # b\n# c") == ["c"]
}

test "an unclosed string hides no comment after its piece" {
  expect comments("'''a\n # b\nc  # d\ne = \"#\"") == ["d"]
}

// Only code has the letter c, and only strings have the letter s.
table Outside | text: Str {
  name        | "c "
  header      | "if c:"
  open        | "("
  close       | ")"
  colon       | ":"
  line_break  | "\n"
  indent      | "\n  "
  join        | "\\\n"
  comment     | "# '''\n"
}

table Inside     | text: Str {
  word           | "s"
  comment        | "# s"
  header         | "if s:"
  bad_escape     | `\U`
  escaped_quotes | `\'\"`
  bracket        | ")"
  space          | "  "
  blank          | ""
}

table Quotes    | mark: Str | line_break: Str {
  single        | "'"       | "\\\n"
  double        | `"`       | "\\\n"
  triple_single | "'''"     | "\n"
  triple_double | `"""`     | "\n"
}

type Token = outside(Outside) | string(Quotes, List<Inside>)

fn Token.text(self) -> Text {
  match self {
    :outside(outside) => outside.text
    :string(quotes, insides) =>
      "{quotes.mark}{insides.map(inside => inside.text).join(quotes.line_break)}{quotes.mark} "
  }
}

fn is_on_broken_line(node: Node, offset: Int) -> Bool {
  (node.origin is :broken_line and node.span.start <= offset < node.span.start + node.text.size)
    or node.children.any(child => is_on_broken_line(child, offset))
}

fn is_in_constant(node: Node, offset: Int) -> Bool {
  (node.kind == "Constant" and node.span.start <= offset < node.span.end)
    or node.children.any(child => is_in_constant(child, offset))
}

test "if all strings are closed, none is taken for code or a comment, and no code for a string" (
  tokens: List<Token>,
) {
  code = tokens.map(token => token.text()).join("")
  file = file_of(code)
  expect file.comments.all(comment => not comment.text.has('s'))
  for offset, byte in code.bytes {
    if byte is 'c' | 's' and not is_on_broken_line(file.module, offset) {
      expect is_in_constant(file.module, offset) == (byte == 's')
    }
  }
}

fn each_indent() -> Str {
  each("", "  ", "\t", " \t", "\t\t", "        ", "  \u{c}\t", "\t\\\n")
}

test "a draft has a broken line or an empty block just if Python refuses its indentation" {
  (first, second, third) = each(
    ("if b:", "c", "d"),
    ("if b:", "c", "else: d"),
    ("match b:", "case 1: c", "case 2: d"),
    ("match b:", "case 1:", "d"),
    ("class B:", "@c", "def d(): e"),
  )

  code = "if a:\n{each_indent()}{first}\n{each_indent()}{second}\n{each_indent()}{third}\n"
  sounds_right = laid_out(code).all(entry => not entry.has('!') and not entry.ends_with("()"))
  expect sounds_right == (parse(code).mistake is none)
}

test "white space that's a mistake is never heard as working code, or trimmed away" {
  good = each("a + \\\n  b\n", "f(a, \\\nb)\n", "'a\\\nb'\n", "if a:\n  \\\n  b  # c\n")
  at = each(0..good.size)
  code = good[..at] + each(" ", "\t", "\u{c}", " \t ", "\u{b}", "\u{a0}") + good[at..]
  if parse(code).mistake is none { return }

  broken = outline.entries_of(file_of(code)).filter(entry => entry.role == :broken)
  expect not broken.is_empty() or laid_out(code).any(entry => entry.ends_with("()"))

  // It has to be a mistake still, without what's unsaid at the end of each broken line.
  heard = lines.lines_of(code).map(line => {
    said =
      broken.first_where(entry => line.start <= entry.span().start < line.end)?.span() else line
    "{code[line.start..said.end]}\n"
  })

  expect parse(heard.join("")).mistake is not none
}
