// What the command says for a file that Python can't parse.
import server/scenarios
import /src/main { expect_reading }

with scenarios

test "a draft says the mistake first, and reads around each broken line" {
  expect_reading(
    "2 --draft",
    [
      "def total(order):",
      "    price = sum(order",
      "    if price > 100",
      "        price -= 5",
      "    return price",
    ],
    [
      "2:1-2:22\tcan't parse line 2, quote apostrophe left paren apostrophe space was never"
        + " closed unquote.",
      "1:1-1:18\tfunction total taking order.",
      "2:5-2:22\there, broken line, quote price space equals space sum left paren order"
        + " unquote.",
      "3:5-3:19\tbroken block, quote if price space right angle space 100 unquote.",
      "4:9-4:19\tprice minus equals 5.",
      "3:5-4:19\tend broken.",
      "5:5-5:17\treturn price.",
    ],
  )
}

test "each line of a broken piece is said, apart from its comment lines" {
  expect_reading(
    "4 -w --draft",
    [
      "rates = dict(",
      "    low=1",
      "    # per mile",
      "    high=2,",
      ")",
      `note = "to do`,
      "print(rates)",
    ],
    [
      "can't parse line 6, quote unterminated string literal space left paren detected"
        + " word at line 6 right paren unquote.",
      "broken block, quote rates space equals space dict left paren unquote.",
      "broken line, quote low equals 1 unquote.",
      "here, broken line, quote high equals 2 comma unquote.",
      "broken line, quote right paren unquote.",
      "end broken.",
      "broken line, quote note space equals space double quote to do unquote.",
      "print of rates.",
    ],
  )
}

test "a brief reading says a broken line in full" {
  expect_reading(
    "4 -w -d brief -r 1 --draft",
    [
      "x = 1",
      "if ready(x:",
      "    go(a, b, c)",
      "say(one two three four five, end)",
      "y = [1, 2, 3]",
    ],
    [
      "can't parse line 2, quote invalid syntax unquote.",
      "1 statement left out.",
      "broken block, quote if ready left paren x colon unquote.",
      "go of 3 items.",
      "end broken.",
      "here, broken line, quote say left paren one two three four five comma space end"
        + " right paren unquote.",
      "y gets list 3 items.",
    ],
  )
}

test "a draft may have empty blocks, and a try with nothing after it" {
  expect_reading(
    "2 --draft",
    [
      "try:",
      "    for x in xs:",
      "    y = 1",
      "z = 2",
      "if z:",
    ],
    [
      "3:1-3:10\tcan't parse line 3, quote expected an indented block after space"
        + " apostrophe for apostrophe space statement on line 2 unquote.",
      "1:1-1:5\ttry.",
      "2:5-2:17\there, for each x from xs.",
      "2:5-2:17\tempty block.",
      "2:5-2:17\tend for.",
      "3:5-3:10\ty gets 1.",
      "1:1-3:10\tend try.",
      "4:1-4:6\tz gets 2.",
      "5:1-5:6\tif z.",
      "5:1-5:6\tempty block.",
    ],
  )
}

test "a draft's summaries count its broken lines" {
  expect_reading(
    "6 -r 0 --draft",
    [
      "a = 1",
      "b = = 2",
      "class C",
      "    def m(self):",
      "        x = (",
      "        y = 2",
      "        return y",
      "    def n(self):",
      "        pass",
      "c = 3",
      "d = ]",
    ],
    [
      "11:1-11:6\tcan't parse line 11, quote closing parenthesis space apostrophe right"
        + " bracket apostrophe space does not match opening parenthesis space apostrophe left"
        + " paren apostrophe space on line 5 unquote.",
      "1:1-2:8\t1 statement left out, plus 1 broken line.",
      "3:1-3:8\tbroken block, quote class C unquote.",
      "4:5-4:17\tfunction m taking self.",
      "5:9-5:14\t0 statements left out, plus 1 broken line.",
      "6:9-6:14\there, y gets 2.",
      "7:9-7:17\t1 statement left out.",
      "4:5-7:17\tend function.",
      "8:5-9:13\t2 statements left out, including function n.",
      "3:1-9:13\tend broken.",
      "10:1-11:6\t1 statement left out, plus 1 broken line.",
    ],
  )
}

test "code is broken where it's out of place" {
  expect_reading(
    "5 -w -d full --draft",
    [
      "def f():",
      "    a = 1",
      "      b = 2",
      "    else:",
      "        c = 3",
      "    @cache",
      "    return a",
    ],
    [
      "can't parse line 3, quote unexpected indent unquote.",
      "function f.",
      "a gets 1.",
      "broken line, quote b space equals space 2 unquote.",
      "broken block, quote else colon unquote.",
      "here, c gets 3.",
      "end broken.",
      "broken line, quote at sign cache unquote.",
      "return a.",
    ],
  )
}

test "a match with a broken case is broken, and so are its other cases" {
  expect_reading(
    "5 -w -r 0 --draft",
    [
      "match x:",
      "    case 1:",
      "        a = 1",
      "    case 2",
      "        b = 2",
      "c = 3",
    ],
    [
      "can't parse line 4, quote expected space apostrophe colon apostrophe unquote.",
      "broken block, quote match x colon unquote.",
      "1 statement left out, including broken block, plus 1 broken line.",
      "broken block, quote case 2 unquote.",
      "here, b gets 2.",
      "end broken, end broken.",
      "1 statement left out.",
    ],
  )
}

test "a line that Python refuses for its tab is broken" {
  expect_reading(
    "3 --draft",
    ["def f():", "    if a:", "\tb()", "        c()", "    d()"],
    [
      "3:1-3:5\tcan't parse line 3, quote inconsistent use of tabs and spaces in indentation unquote.",
      "1:1-1:9\tfunction f.",
      "2:5-2:10\tif a.",
      "3:2-3:5\there, broken line, quote b left paren right paren unquote.",
      "4:9-4:12\tc called.",
      "2:5-4:12\tend if.",
      "5:5-5:8\td called.",
    ],
  )

  expect_reading(
    "8 -w -d full --draft",
    [
      "def f():", "\tif a:", "\t\tb()", "        \tc()", "if d:", "    if e:", "\twhile g:",
      "\t\th()",
    ],
    [
      "can't parse line 4, quote inconsistent use of tabs and spaces in indentation unquote.",
      "function f.",
      "if a.",
      "b called.",
      "broken line, quote c left paren right paren unquote.",
      "end function.",
      "if d.",
      "if e.",
      "broken block, quote while g colon unquote.",
      "here, h called.",
    ],
  )
}

test "white space after a broken line's last backslash is said" {
  expect_reading(
    "1 --draft",
    [`x = 1 + \ `, "    2", "y = = 3  "],
    [
      "1:1-1:11\tcan't parse line 1, quote unexpected word character after line continuation word"
        + " character unquote.",
      "1:1-1:11\there, broken block, quote x space equals space 1 space plus space backslash space"
        + " unquote.",
      "2:5-2:6\t2.",
      "1:1-2:6\tend broken.",
      "3:1-3:8\tbroken line, quote y space equals space equals space 3 unquote.",
    ],
  )
}

test "a broken piece doesn't stop inside a closed string" {
  expect_reading(
    "5 -w --draft",
    [
      "def f():",
      `    """`,
      `    Saves in C:\Users.`,
      `    """`,
      "    return 1",
      "def g():",
      `    """`,
      "    Loads it.",
      `    """`,
      "    return 2",
    ],
    [
      "can't parse line 4, quote left paren unicode error right paren space apostrophe"
        + " unicodeescape apostrophe space codec can't decode bytes in position 16 dash 17 colon"
        + " space truncated space backslash UXXXXXXXX escape unquote.",
      "function f.",
      "broken block, quote double quote repeated 3 unquote.",
      "broken line, quote Saves in C colon backslash Users dot unquote.",
      "broken line, quote double quote repeated 3 unquote.",
      "end broken.",
      "here, return 1.",
      "end function.",
      "function g.",
      "quote newline space repeated 4 Loads it dot newline space repeated 4 unquote.",
      "return 2.",
    ],
  )

  expect_reading(
    "2 --draft",
    [`run(a b, """`, "# title", "", "import os", `""")`, "done()  # last"],
    [
      "1:1-1:13\tcan't parse line 1, quote invalid syntax dot space Perhaps you forgot a word comma"
        + " question mark unquote.",
      "1:1-1:13\tbroken block, quote run left paren a b comma space double quote repeated 3"
        + " unquote.",
      "2:1-2:8\there, broken line, quote hash space title unquote.",
      "4:1-4:10\tbroken line, quote import os unquote.",
      "5:1-5:5\tbroken line, quote double quote repeated 3 right paren unquote.",
      "1:1-5:5\tend broken.",
      "6:1-6:7\tdone called.",
    ],
  )
}

test "a broken piece doesn't stop at a colon that's in a closed string" {
  expect_reading(
    "5 -w -r 0 --draft",
    [`x = """Usage:`, "    go", "stop", `""" 3`, "y = 1"],
    [
      "can't parse line 4, quote invalid syntax unquote.",
      "0 statements left out, including broken block, plus 4 broken lines.",
      "here, y gets 1.",
    ],
  )
}

test "a broken piece goes on by its indentation after a closed string" {
  expect_reading(
    "4 -w --draft",
    [`x = = f("""Usage:`, `go""",`, "    b)", "y = 1"],
    [
      "can't parse line 1, quote invalid syntax unquote.",
      "broken block, quote x space equals space equals space f left paren double quote"
        + " repeated 3 Usage colon unquote.",
      "broken line, quote go double quote repeated 3 comma unquote.",
      "broken line, quote b right paren unquote.",
      "end broken.",
      "here, y gets 1.",
    ],
  )
}

test "an unclosed docstring doesn't swallow the file" {
  expect_reading(
    "3 -w --draft",
    [
      "def f():",
      `    """Saves it.`,
      "    return 1",
      "def g():",
      `    """Loads it."""`,
      "    return 2",
    ],
    [
      "can't parse line 5, quote unterminated triple dash quoted string literal space left paren"
        + " detected word at line 6 right paren unquote.",
      "function f.",
      "broken line, quote double quote repeated 3 Saves it dot unquote.",
      "here, return 1.",
      "end function.",
      "function g.",
      "quote Loads it dot unquote.",
      "return 2.",
    ],
  )
}
