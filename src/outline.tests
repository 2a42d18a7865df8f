import ./syntax
import ./wording

pub fn terms_of(entry: Entry) -> Terms {
  :code(terms) = entry.content else panic("the test's code has no broken line")
  terms
}

// Gives each entry as its source and its words, indented by its depth.
fn laid_out(code: Str) -> List<Text> {
  entries_of(syntax.parse(code)).flat_map(entry => terms_of(entry).map(term => {
    "{" ".repeat(entry.depth)}{code[term.span.start..term.span.end]} {wording.words_of(term, :full)}"
  }))
}

test "definitions" {
  expect laid_out(
    "@ (a.b)\nclass C(D, k=1):\n async def f(x: int = 0, *y) -> T: pass\n def g( # :\n ): 1"
  )
    == [
      "@ (a.b) decorator a dot b",
      "class C(D, k=1): class C inheriting D comma k being 1",
      " async def f(x: int = 0, *y) -> T: async function f taking x typed int defaulting to 0 comma star y returning T",
      "  pass pass",
      " def g( # :\n ): function g",
      "  1 1",
    ]
}

test "a starred annotation needs no group" {
  expect laid_out("def f(*a: *T): 1")[0] == "def f(*a: *T): function f taking star a typed star T"
}

test "an elif is a branch, and an if inside an else isn't" {
  expect laid_out("if a: 1\nelif b[:]: 2 # else\nelse:\n if c: 3") == [
    "if a: if a",
    " 1 1",
    "elif b[:]: else if b at everything",
    " 2 2",
    "else: else",
    " if c: if c",
    "  3 3",
  ]
}

test "loops, with and try" {
  expect laid_out("for a, b in c, d: 1\nelse: 2\nwith e as (f, g), h: 3") == [
    "for a, b in c, d: for each a comma b from c comma d",
    " 1 1",
    "else: else",
    " 2 2",
    "with e as (f, g), h: with e as tuple f comma g end tuple comma h",
    " 3 3",
  ]
  expect laid_out("try: 'finally'\nexcept* E as e: 2\nfinally: 3") == [
    "try: try",
    " 'finally' quote finally unquote",
    "except* E as e: except star E as e",
    " 2 2",
    "finally: finally",
    " 3 3",
  ]
}

test "match" {
  expect laid_out("match a:\n case [1 | -2 as b, *_] if c: 1\n case P(d, k=\{'e': None, **f}): 2")
    == [
      "match a: match a",
      "case [1 | -2 as b, *_] if c: case list 1 or negative 2 as b comma star underscore end list provided c",
      " 1 1",
      "case P(d, k=\{'e': None, **f}): case P of d comma k being dictionary quote e unquote maps to None comma double star f",
      " 2 2",
    ]
}

test "each entry knows the header that it depends on" {
  entries = entries_of(syntax.parse("if a: 1\nelif b: 2\nelse: 3\n4"))
  expect entries.map(entry => entry.parent) == [none, 0, 0, 2, 0, 4, none]
  expect entries.count(entry => entry.role.is_statement) == 6
}
