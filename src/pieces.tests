// Gives each piece as its kind and its lines.
fn split(code: Str) -> List<Text> {
  pieces_of(code).map(piece => {
    kind = (piece.case else piece.code)?.kind.name else "broken"
    "{kind} {piece.lines.map(line => "{code[line.text.start..line.text.end]}").join("|")}"
  })
}

test "a piece is accepted if Python would accept it somewhere" {
  for (kind, code) in [
    ("statement", "return a; break"),
    ("statement", "async def f(a):"),
    ("statement", "if a: b"),
    ("statement", "match[a]: b"),
    ("statement", "case = tryst = else_"),
    ("try_block", "try:  # note"),
    ("try_block", "try: a"),
    ("match_block", "match (a):"),
    ("decorator", "@a.b"),
    ("elif", "elif a:"),
    ("else_block", "else: a"),
    ("except", "except A as a:"),
    ("except_star", "except *A: a"),
    ("finally", "finally:"),
    ("case", "case 1 | 2:"),
    ("case", "case [a]: b"),
  ] {
    expect split("  {code}\n") == ["{kind} {code}"]
  }
}

test "nothing that's put around a piece repairs it" {
  code = each("a:", "a = lambda:", "if a: b:", "if a", "@a:", "@", "else", "case:", "\u{feff}a")
  expect split(code) == ["broken {code}"]
}

test "splitting starts afresh after a broken piece" {
  expect split("a = (\n# note\nb = [\n1]\n\nif c(:\n  d)\n")
    == ["broken a = (", "statement b = [|1]", "broken if c(:", "broken d)"]
  expect split("'''a\nb = 1\n") == ["broken '''a", "statement b = 1"]
}

test "a backslash that joins nothing is passed over, unless it ends the file" {
  expect split("\\\n\na\n\\\n") == ["statement a", `broken \`]
}

test "a header's node has its place in the file, and no block" {
  some(code) = pieces_of("a\n try:  # note")[1].code else panic("the header is good")
  expect code.nodes is [node] and node.span == Span { start: 3, end: 7 } and node.children == []
}

test "a comment in a piece can't change its encoding" {
  some(code) = pieces_of("(  # coding: latin-1\n'é')")[0].code else panic("the statement is good")
  expect code.nodes[0].child("value").child("value").codes == [0xe9]
}
