import ./python { Refusal }

test "the tree has Python's kinds, fields and positions" {
  file = parse("é = a + 0x1F\n")
  sum = file.module.child("body").child("value")
  expect sum.kind == "BinOp" and sum.child("op").kind == "Add"
  expect sum.span == Span { start: 5, end: 13 }
  expect sum.child("left").child("id").text == "a"
  expect sum.child("right").child("value").text == "0x1F"
  expect sum.optional("test") is none and sum.list("args").is_empty()
}

test "a string keeps a lone surrogate" {
  file = parse(`"a\ud800"`)
  expect file.module.child("body").child("value").child("value").codes == [97, 0xd800]
}

test "a file's declared encoding, byte-order mark and line ends are honored" {
  latin = parse(concat(["# coding: latin-1\r\nx = '", [0xe9], "'\ry = 1\r\n"]))
  expect latin.module.list("body").map(node => latin.source.line_of(node.span.start)) == [2, 3]
  expect latin.module.child("body").child("value").child("value").codes == [0xe9]

  marked = parse(concat([[0xef, 0xbb, 0xbf], "x = 1"]))
  expect marked.module.child("body").span == Span { start: 0, end: 5 }
}

test "a file is accepted whatever encoding its comments are in, if Python accepts it" {
  (before, after) = each(
    ("# coding: latin-1, by Jos", "\nx = 1"),
    ("# Jos", "\n# coding: latin-1\nx = 1"),
    ("# coding: mac-roman\rx = '", "'\r"),
    ("x = 1  # Jos", "\n"),
  )
  expect parse(concat([before, [0xe9], after])).module.child("body").kind == "Assign"
}

test "a file isn't run" {
  expect parse("import os\nos._exit(1)\n").module.list("body").size == 2
}

test "what Python can't parse is refused" {
  expect parse("x = 1\ny = (\n") fails Refusal { message: "'(' was never closed", line: 2 }
  expect parse(concat(["\n\nx = '", [0xff], "'"])) fails Refusal { .. }
  expect parse(concat(["x", [0]])) fails Refusal { .. }
  expect parse("# coding: hex\n") fails Refusal { .. }
  expect parse("-".repeat(100_000) + "x") fails Refusal { .. }
  expect parse("x" + "+x".repeat(100_000)) fails Refusal { .. }
}
