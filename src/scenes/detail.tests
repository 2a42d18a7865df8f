// What the command says for names, strings and items at each level of detail.
import server/scenarios
import /src/main { expect_reading, run_on }

with scenarios

test "full detail says every underscore, symbol and item" {
  expect_reading(
    "1 -w -d full",
    [`_a_or_b = "from -1.5 to 2, say."`, "x = (1, 2, 3, 4, 5, 6)"],
    [
      "here, underscore a underscore word or underscore b gets"
        + " quote from space dash 1 dot 5 to 2 comma space say dot unquote.",
      "x gets 1 comma 2 comma 3 comma 4 comma 5 comma 6.",
    ],
  )
}

test "a name doesn't sound like an expression" {
  expect_reading(
    "1",
    [
      "number_of_items + 1",
      "number(items + 1)",
      "x_minus_one * 2",
      "xMinusOne * 2",
      "total_price * 2",
    ],
    [
      "1:1-1:20\there, number word of items plus 1.",
      "2:1-2:18\tnumber of items plus 1.",
      "3:1-3:16\tx word minus one times 2.",
      "4:1-4:14\tx word Minus One times 2.",
      "5:1-5:16\ttotal price times 2.",
    ],
  )
}

test "a name doesn't sound like one with other underscores around it" {
  expect_reading(
    "1 -w -d brief -r 9",
    [
      "self._items = items",
      "self.items = _items",
      "class_ = a__b",
      "_1st = self.__x",
      "_ = __init_subclass__",
      "is_open = not_found",
    ],
    [
      "here, self dot underscore items gets items.",
      "self dot items gets underscore items.",
      "word class underscore gets a underscore underscore b.",
      "underscore 1st gets self dot underscore underscore x.",
      "underscore gets dunder init subclass.",
      "word is open gets word not found.",
    ],
  )
}

test "a summary says a name as a statement does" {
  expect_reading(
    "1 -w -r 0",
    ["x = 1", "def _read_or_write():", "    pass"],
    ["here, x gets 1.", "2 statements left out, including function underscore read word or write."],
  )
}

test "a long string keeps the symbols that aren't prose" {
  expect_reading(
    "1 -w",
    [
      `m = "from -1.5 to 2"`,
      `q = "WHERE a <= 5 AND b != 3"`,
      `p = r"^[a-z]+\d{2,4}$"`,
      `b = b"GET /a/b HTTP"`,
      `f"{x} is out of -5 or 3.5"`,
    ],
    [
      "here, m gets quote from dash 1 dot 5 to 2 unquote.",
      "q gets quote WHERE a left angle equals 5 AND b bang equals 3 unquote.",
      "p gets quote caret left bracket a dash z right bracket plus backslash d"
        + " left brace 2 comma 4 right brace dollar unquote.",
      "b gets byte quote GET slash a slash b HTTP unquote.",
      "formatted inserting x then quote is out of dash 5 or 3 dot 5 unquote.",
    ],
  )
}

test "a long string loses its white space and the punctuation of prose" {
  expect_reading(
    "1 -w",
    [
      `"Can't open the file, sorry.\n  Try again?"`,
      `"Hello, world!"`,
      `"Loading the big file..."`,
      `"see x (or y), then ?"`,
      `"a|b|c|d?"`,
    ],
    [
      "here, quote Can't open the file sorry Try again unquote.",
      "quote Hello comma space world bang unquote.",
      "quote Loading the big file dot repeated 3 unquote.",
      "quote see x left paren or y right paren comma then question mark unquote.",
      "quote a pipe b pipe c pipe d question mark unquote.",
    ],
  )
}

test "a string is cut by its words, and its symbols don't count" {
  expect_reading(
    "1 -w -d brief -r 9",
    [`u = "https://example.com/api/v1"`, `d = "%Y-%m-%d %H:%M:%S"`, `v = "(1.2.3.4)"`],
    [
      "here, u gets quote https colon slash repeated 2 example dot com slash api unquote"
        + " with 1 more word.",
      "d gets quote percent Y dash percent m dash percent d percent H unquote with 2 more words.",
      "v gets quote left paren 1 dot 2 dot 3 dot 4 right paren unquote.",
    ],
  )
}

test "a brief reading counts what's in brackets" {
  for (code, words) in [
    ("f(a, b + 1, c) * 2", "f of 3 items end call times 2"),
    ("x = [a + 1 for a in b]", "x gets list something"),
    ("(a + b) * f(self.x)", "group a plus b end group times f of self dot x"),
  ] {
    expect run_on("1 -w -d brief", code).stdout == "here, {words}.\n"
  }
}

test "a brief reading counts more than five items that have no bracket" {
  expect_reading(
    "1 -d brief -r 9",
    [
      "x = (1, 2, 3, 4, 5, 6)",
      "y = 1, 2, 3, 4, 5",
      "from os import a, b, c, d, e, f, g",
      "def f(a, b, c, d, e=2, *g):",
      "    return a, b, c, d, [e, g], 2",
      "z = [1, 2, 3]",
    ],
    [
      "1:1-1:23\there, x gets 6 items.",
      "2:1-2:18\ty gets 1 comma 2 comma 3 comma 4 comma 5.",
      "3:1-3:35\tfrom os import 7 items.",
      "4:1-4:28\tfunction f taking 6 items.",
      "5:5-5:33\treturn 6 items.",
      "4:1-5:33\tend function.",
      "6:1-6:14\tz gets list 3 items.",
    ],
  )
}

test "an item is whatever the commas separate" {
  for (code, words) in [
    ("a, b, c, d, e, f", "6 items"),
    ("a, b, c, d, e,", "a comma b comma c comma d comma e"),
    ("def f(a, b, /, c, *, d): 0", "function f taking 6 items"),
    ("(yield a, b, c, d, e, f) + 1", "group yield 6 items end group plus 1"),
    ("a = b = c = d = e = f", "a gets b gets c gets d gets e gets f"),
  ] {
    expect run_on("1 -w -d brief", code).stdout.starts_with("here, {words}.\n")
  }
}

test "a summary hides a comment's block, an f-string a number's base, and prose its commas" {
  expect_reading(
    "3 -w -r 0",
    ["def f():", "    a", "    # note", `y = 0o777, f"{0o777}", "SELECT a, b FROM t"`],
    [
      "2 statements left out, including function f.",
      "comment, quote note unquote.",
      "here, y gets 0o777 comma formatted inserting 511 end formatted comma"
        + " quote SELECT a b FROM t unquote.",
    ],
  )
}
