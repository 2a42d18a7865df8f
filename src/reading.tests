import ./draft
import ./script
import ./source { Position }
import ./syntax

fn heard(code: Str, line: Int = 1, column: Int = 1, reach: Int? = none) -> List<Text> {
  file = syntax.parse(code)
  offset =
    file.source.offset_of(Position { line, column }) else panic("the test's position is good")
  whole = reading_of(file, Request { offset, detail: :full, reach })
  words = script.script_of(file.source, whole, has_positions: false)
  words.lines().map(each => "{each.trim_suffix(".")}")
}

fn focus(code: Str, line: Int, column: Int) -> Text? {
  heard(code, line, column)
    .filter_map(words => words.strip_prefix("here, ").map(rest => "{rest}"))
    .first()
}

test "a block's end is said only if something follows it" {
  expect heard("if a:\n b\nc") == ["here, if a", "b", "end if", "c"]
  expect heard("if a:\n b\n c") == ["here, if a", "b", "c"]
}

test "one phrase ends several blocks, and names only the outermost kind" {
  expect heard("def f():\n for a in b:\n  if c: d\ne").last_items(2) == ["end function", "e"]
  expect heard("if a:\n while b:\n  if c: d\ne").last_items(2) == ["end if, end if", "e"]
}

test "an else belongs to the nearest block that hasn't ended" {
  expect heard("if a:\n if b: c\n else: d") == ["here, if a", "if b", "c", "else", "d"]
  expect heard("if a:\n if b: c\nelse: d") == ["here, if a", "if b", "c", "end if", "else", "d"]
}

test "the cursor chooses a statement" {
  code = "a; b  # note\n\nif c:\n    d(\n    )\n# end\n"
  expect focus(code, 1, 1) == "a"
  expect focus(code, 1, 4) == "b"
  expect focus(code, 1, 9) == "b"
  expect focus(code, 2, 1) == "if c"
  expect focus(code, 4, 1) == "d called"
  expect focus(code, 5, 1) == "d called"
  expect focus(code, 7, 1) == "d called"
}

test "a file with no statements says so" {
  expect heard(each("", "\n# note\n")) == ["no statements"]
  expect heard("# note\n") == [note, "no statements"]
  expect heard("#") == ["comment, quote unquote", "no statements"]
}

test "distant statements are counted at every depth, and their blocks are named" {
  code = "import a\ndef f():\n if b: c\nclass C:\n def g():\n  d\n  e\n  h\n def i(): j\nk"
  expect heard(code, 7, reach: 0) == [
    "4 statements left out, including function f",
    "class C",
    "function g",
    "1 statement left out",
    "here, e",
    "1 statement left out",
    "end function",
    "2 statements left out, including function i",
    "end class",
    "1 statement left out",
  ]
}

test "branches that are left out aren't taken for part of the block before them" {
  code = "if a:\n b\nelif c:\n d\nelif e:\n f\nelse:\n g\nh"
  expect heard(code, 2, reach: 0)
    == ["if a", "here, b", "5 statements left out, in 3 branches", "end if", "1 statement left out"]
  expect heard(code, 8, reach: 0).first_items(5)
    == ["if a", "1 statement left out", "4 statements left out, in 2 branches", "else", "here, g"]
}

test "reach is counted from both ends of the cursor's statement" {
  expect heard("a\nb\n(c\n\n)\nd\ne", 4, reach: 1)
    == ["1 statement left out", "b", "here, c", "d", "1 statement left out"]
}

test "a summary names three blocks, and counts the rest" {
  expect heard("a\nif b: c\n" + "def f(): d\n".repeat(1200), reach: 0)[1]
    == "2402 statements left out, including if block, function f, function f, and 1198 more blocks"
}

fn draft_heard(code: Str, line: Int, detail: Detail, reach: Int?) -> List<Text> {
  file = draft.file_of(code)
  offset = file.source.offset_of(Position { line, column: 1 }) else panic("the line is there")
  whole = reading_of(file, Request { offset, detail, reach })
  words = script.script_of(file.source, whole, has_positions: true)
  words.lines().map(each => "{each.trim_suffix(".")}")
}

test "a broken line is said in full at every detail, with its comment" {
  expect draft_heard("a\n  b_c(d, e f g  # h. \n", 2, each(Detail.all), none)[1]
    == "2:3-2:21\there, broken line, quote b underscore c left paren d comma space e f g"
      + " space repeated 2 hash space h dot unquote"
}

test "a broken block ends as any other does" {
  expect draft_heard("if a\n if b\n  if c: d;\ne", 1, :full, none).last_items(2)
    == ["1:1-3:11\tend broken, end broken", "4:1-4:2\te"]
}

test "an empty block follows its header, and has the header's range" {
  expect draft_heard("@a\ndef f():\nb", 3, :full, none) == [
    "1:1-1:3\tdecorator a",
    "2:1-2:9\tfunction f",
    "2:1-2:9\tempty block",
    "1:1-2:9\tend function",
    "3:1-3:2\there, b",
  ]
}

test "an empty block is heard with a header that's out of reach" {
  expect draft_heard("if a:\nelse:\n b", 3, :brief, 0)
    == ["1:1-1:6\tif a", "1:1-1:6\tempty block", "2:1-2:6\telse", "3:2-3:3\there, b"]
}

test "a summary ends with its number of broken lines" {
  code = "if a:\n b\nelse:\n c d\ndef f(:\n e f\n g"
  expect draft_heard(code, 2, :normal, 0).last_items(3) == [
    "3:1-4:5\t0 statements left out, in 1 branch, plus 1 broken line",
    "1:1-4:5\tend if",
    "5:1-7:3\t1 statement left out, including broken block, plus 2 broken lines",
  ]
  expect draft_heard(code, 2, :brief, 0).last()
    == "5:1-7:3\t1 statement left out, plus 2 broken lines"
}

const note = "comment, quote note unquote"

test "a comment follows all the statements on its line, whatever the column" {
  expect heard("if a: b; c  # note\nd", 1, each(1..20), reach: 0).last_items(3)
    == [note, "end if", "1 statement left out"]
}

test "a comment comes before the first statement, and isn't counted" {
  expect heard("# note\na\n# other\nb", reach: 0) == [note, "here, a", "1 statement left out"]
}

test "a comment among decorators follows their header" {
  expect heard("@a  # note\n# note\nclass B: c", each(1, 2))
    == ["here, decorator a", "class B", note, "c"]
}

test "a comment follows its statement's parts" {
  words = heard("x = f(a+b+c) + g(a+b+c) + d  # note")
  expect words.size == 3 and words[1].starts_with("where part 1") and words[2] == note
}

test "a stray byte in a comment is said by the code that stands for it" {
  file = draft.parse(concat(["# Jos", [0xe9], each("\na", "\na b")]))
  whole = reading_of(file, Request { offset: 0, detail: :brief, reach: 0 })
  expect script.script_of(file.source, whole, has_positions: true)
    .contains("1:1-1:7\tcomment, quote Jos character 65533 unquote.\n")
}

test "the endings on each side of a comment count their own blocks" {
  expect heard("if a:\n if b:\n  if c:\n   if d: e\n  # note\nf", 5).last_items(4)
    == ["end if, end if", note, "end if, end if", "here, f"]
}

test "a comment doesn't end a block that goes on after it" {
  expect heard("if a:\n if b: c\n # note\n else: d", 3)
    == ["if a", "if b", "c", note, "here, else", "d"]
  expect heard("def f():\n if a: b\n# note\n c", 3)
    == ["function f", "if a", "b", "end if", note, "here, c"]
  expect heard("match a:\n# note\n case 1: b", 2) == ["match a", note, "here, case 1", "b"]
}

test "a comment in a statement ends no block, however it's indented" {
  expect heard("if a:\n b(\n# note\n )\nc", 3) == ["if a", "here, b called", note, "end if", "c"]
}

test "no block ends after a comment that's last" {
  expect heard("if a:\n while b: c\n # note", 3).last_items(2) == ["end while", note]
}

test "a comment doesn't open a block that's left out" {
  expect heard("def f():\n a\n # note\nb", 3, reach: 0)
    == ["2 statements left out, including function f", note, "here, b"]
}

test "a comment's indentation and a header's are measured as Python's is" {
  code = each("if a:\n\twhile b: c\n\n        # note", "if a:\n  \\\nwhile b: c\n  # note")
  expect heard(code, 4).last_items(2) == ["end while", note]
  expect heard("if a:\n  while b: c\n\t# note", 3).last_items(2) == ["here, c", note]
}
