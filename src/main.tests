// These tests run the real main on a simulated machine.
import server/scenarios { CommandResult, run_command }

const sample = "if é:\n    unit_cost = (a + b) * c\nx\n"

fn with_tool(scene: fn()) {
  scenarios.run(main, autostart: false, files: [("a.py", sample), ("bad.py", "a\nb c\n")], scene)
}

test "each phrase comes after its position" with scenarios {
  with_tool(() => {
    expect run_command("a.py 2:5") == CommandResult {
      stdout: "1:1-1:6\tif é.\n"
        + "2:5-2:28\there, unit cost gets group a plus b end group times c.\n"
        + "1:1-2:28\tend if.\n"
        + "3:1-3:2\tx.\n",
    }
  })
}

test "standard input can be read, for its words alone" with scenarios {
  with_tool(() => {
    expect run_command("- 1 --detail full --words-only", input: "a_b")
      == CommandResult { stdout: "here, a underscore b.\n" }
  })
}

test "each failure has a message, and prints no reading" with scenarios {
  with_tool(() => {
    expect run_command("bad.py 1") == CommandResult {
      exit_code: 1,
      stderr: "aloud: Python can't parse this file at line 2: invalid syntax\n",
    }

    expect run_command("none.py 1")
      == CommandResult { exit_code: 2, stderr: "aloud: \"none.py\": no such file or folder\n" }
    expect run_command("a.py 5")
      == CommandResult { exit_code: 2, stderr: "aloud: the file has no position 5:1\n" }
    expect run_command("a.py 1:0")
      == CommandResult { exit_code: 2, stderr: "aloud: the file has no position 1:0\n" }

    mistyped = run_command("a.py 1:x")
    expect mistyped.exit_code == 2 and mistyped.stderr.contains("LINE:COLUMN")
  })
}

test "each level of detail has its own reach, unless one is given" with scenarios {
  with_tool(() => {
    for (options, last_line) in [
      ("-d brief", "9 statements left out."),
      ("", "4 statements left out."),
      ("-d full", "x."),
      ("-d full -r 2", "7 statements left out."),
      ("--reach 9223372036854775807", "x."),
    ] {
      expect run_command("- 1 -w {options}", input: "x\n".repeat(10)).stdout
        .ends_with("\n{last_line}\n")
    }

    expect run_command("a.py 1 --reach=-1").exit_code == 2
  })
}

test "a brief reading counts what's in brackets" with scenarios {
  with_tool(() => {
    for (code, words) in [
      ("f(a, b + 1, c) * 2", "f of 3 items end call times 2"),
      ("x = [a + 1 for a in b]", "x gets list something"),
      ("(a + b) * f(self.x)", "group a plus b end group times f of self dot x"),
    ] {
      expect run_command("- 1 -w -d brief", input: code).stdout == "here, {words}.\n"
    }
  })
}

// Has these lines read, and checks each line that's printed.
fn expect_printed(arguments: Str, code: [Str], printed: [Str]) {
  expect run_command("- {arguments}", input: code.join("\n") + "\n")
    == CommandResult { stdout: printed.join("\n") + "\n" }
}

// The same, from the top.
fn expect_reading(options: Str, code: [Str], printed: [Str]) {
  expect_printed("1 {options}", code, printed)
}

test "a name doesn't sound like an expression" with scenarios {
  with_tool(
    () => expect_reading(
      "",
      [
        "number_of_items + 1",
        "number(items + 1)",
        "x_minus_one * 2",
        "xMinusOne * 2",
        "total_price * 2",
      ],
      [
        "1:1-1:20\there, number word of items plus 1.",
        "2:1-2:18\tnumber of items plus 1.",
        "3:1-3:16\tx word minus one times 2.",
        "4:1-4:14\tx word Minus One times 2.",
        "5:1-5:16\ttotal price times 2.",
      ],
    )
  )
}

test "a name doesn't sound like one with other underscores around it" with scenarios {
  with_tool(
    () => expect_reading(
      "-w -d brief -r 9",
      [
        "self._items = items",
        "self.items = _items",
        "class_ = a__b",
        "_1st = self.__x",
        "_ = __init_subclass__",
        "is_open = not_found",
      ],
      [
        "here, self dot underscore items gets items.",
        "self dot items gets underscore items.",
        "word class underscore gets a underscore underscore b.",
        "underscore 1st gets self dot underscore underscore x.",
        "underscore gets dunder init subclass.",
        "word is open gets word not found.",
      ],
    )
  )
}

test "a summary says a name as a statement does" with scenarios {
  with_tool(
    () => expect_reading(
      "-w -r 0",
      ["x = 1", "def _read_or_write():", "    pass"],
      [
        "here, x gets 1.",
        "2 statements left out, including function underscore read word or write.",
      ],
    )
  )
}

test "a long string keeps the symbols that aren't prose" with scenarios {
  with_tool(
    () => expect_reading(
      "-w",
      [
        `m = "from -1.5 to 2"`,
        `q = "WHERE a <= 5 AND b != 3"`,
        `p = r"^[a-z]+\d{2,4}$"`,
        `b = b"GET /a/b HTTP"`,
        `f"{x} is out of -5 or 3.5"`,
      ],
      [
        "here, m gets quote from dash 1 dot 5 to 2 unquote.",
        "q gets quote WHERE a left angle equals 5 AND b bang equals 3 unquote.",
        "p gets quote caret left bracket a dash z right bracket plus backslash d"
          + " left brace 2 comma 4 right brace dollar unquote.",
        "b gets byte quote GET slash a slash b HTTP unquote.",
        "formatted inserting x then quote is out of dash 5 or 3 dot 5 unquote.",
      ],
    )
  )
}

test "a long string loses its white space and the punctuation of prose" with scenarios {
  with_tool(
    () => expect_reading(
      "-w",
      [
        `"Can't open the file, sorry.\n  Try again?"`,
        `"Hello, world!"`,
        `"Loading the big file..."`,
        `"see x (or y), then ?"`,
        `"a|b|c|d?"`,
      ],
      [
        "here, quote Can't open the file sorry Try again unquote.",
        "quote Hello comma space world bang unquote.",
        "quote Loading the big file dot repeated 3 unquote.",
        "quote see x left paren or y right paren comma then question mark unquote.",
        "quote a pipe b pipe c pipe d question mark unquote.",
      ],
    )
  )
}

test "a string is cut by its words, and its symbols don't count" with scenarios {
  with_tool(
    () => expect_reading(
      "-w -d brief -r 9",
      [`u = "https://example.com/api/v1"`, `d = "%Y-%m-%d %H:%M:%S"`, `v = "(1.2.3.4)"`],
      [
        "here, u gets quote https colon slash repeated 2 example dot com slash api unquote"
          + " with 1 more word.",
        "d gets quote percent Y dash percent m dash percent d percent H unquote with 2 more words.",
        "v gets quote left paren 1 dot 2 dot 3 dot 4 right paren unquote.",
      ],
    )
  )
}

test "a brief reading counts more than five items that have no bracket" with scenarios {
  with_tool(
    () => expect_reading(
      "-d brief -r 9",
      [
        "x = (1, 2, 3, 4, 5, 6)",
        "y = 1, 2, 3, 4, 5",
        "from os import a, b, c, d, e, f, g",
        "def f(a, b, c, d, e=2, *g):",
        "    return a, b, c, d, [e, g], 2",
        "z = [1, 2, 3]",
      ],
      [
        "1:1-1:23\there, x gets 6 items.",
        "2:1-2:18\ty gets 1 comma 2 comma 3 comma 4 comma 5.",
        "3:1-3:35\tfrom os import 7 items.",
        "4:1-4:28\tfunction f taking 6 items.",
        "5:5-5:33\treturn 6 items.",
        "4:1-5:33\tend function.",
        "6:1-6:14\tz gets list 3 items.",
      ],
    )
  )
}

test "an item is whatever the commas separate" with scenarios {
  with_tool(() => {
    for (code, words) in [
      ("a, b, c, d, e, f", "6 items"),
      ("a, b, c, d, e,", "a comma b comma c comma d comma e"),
      ("def f(a, b, /, c, *, d): 0", "function f taking 6 items"),
      ("(yield a, b, c, d, e, f) + 1", "group yield 6 items end group plus 1"),
      ("a = b = c = d = e = f", "a gets b gets c gets d gets e gets f"),
    ] {
      expect run_command("- 1 -w -d brief", input: code).stdout.starts_with("here, {words}.\n")
    }
  })
}

test "full detail says every underscore, symbol and item" with scenarios {
  with_tool(
    () => expect_reading(
      "-w -d full",
      [`_a_or_b = "from -1.5 to 2, say."`, "x = (1, 2, 3, 4, 5, 6)"],
      [
        "here, underscore a underscore word or underscore b gets"
          + " quote from space dash 1 dot 5 to 2 comma space say dot unquote.",
        "x gets 1 comma 2 comma 3 comma 4 comma 5 comma 6.",
      ],
    )
  )
}

// Has these lines read as a draft, and checks each line that's printed.
fn expect_draft(arguments: Str, code: [Str], printed: [Str]) {
  expect_printed("{arguments} --draft", code, printed)
}

test "a draft says the mistake first, and reads around each broken line" with scenarios {
  with_tool(
    () => expect_draft(
      "2",
      [
        "def total(order):",
        "    price = sum(order",
        "    if price > 100",
        "        price -= 5",
        "    return price",
      ],
      [
        "2:1-2:22\tcan't parse line 2, quote apostrophe left paren apostrophe space was never"
          + " closed unquote.",
        "1:1-1:18\tfunction total taking order.",
        "2:5-2:22\there, broken line, quote price space equals space sum left paren order"
          + " unquote.",
        "3:5-3:19\tbroken block, quote if price space right angle space 100 unquote.",
        "4:9-4:19\tprice minus equals 5.",
        "3:5-4:19\tend broken.",
        "5:5-5:17\treturn price.",
      ],
    )
  )
}

test "each line of a broken piece is said, apart from its comment lines" with scenarios {
  with_tool(
    () => expect_draft(
      "4 -w",
      [
        "rates = dict(",
        "    low=1",
        "    # per mile",
        "    high=2,",
        ")",
        `note = "to do`,
        "print(rates)",
      ],
      [
        "can't parse line 6, quote unterminated string literal space left paren detected"
          + " word at line 6 right paren unquote.",
        "broken block, quote rates space equals space dict left paren unquote.",
        "broken line, quote low equals 1 unquote.",
        "here, broken line, quote high equals 2 comma unquote.",
        "broken line, quote right paren unquote.",
        "end broken.",
        "broken line, quote note space equals space double quote to do unquote.",
        "print of rates.",
      ],
    )
  )
}

test "a draft may have empty blocks, and a try with nothing after it" with scenarios {
  with_tool(
    () => expect_draft(
      "2",
      [
        "try:",
        "    for x in xs:",
        "    y = 1",
        "z = 2",
        "if z:",
      ],
      [
        "3:1-3:10\tcan't parse line 3, quote expected an indented block after space"
          + " apostrophe for apostrophe space statement on line 2 unquote.",
        "1:1-1:5\ttry.",
        "2:5-2:17\there, for each x from xs.",
        "2:5-2:17\tempty block.",
        "2:5-2:17\tend for.",
        "3:5-3:10\ty gets 1.",
        "1:1-3:10\tend try.",
        "4:1-4:6\tz gets 2.",
        "5:1-5:6\tif z.",
        "5:1-5:6\tempty block.",
      ],
    )
  )
}

test "code is broken where it's out of place" with scenarios {
  with_tool(
    () => expect_draft(
      "5 -w -d full",
      [
        "def f():",
        "    a = 1",
        "      b = 2",
        "    else:",
        "        c = 3",
        "    @cache",
        "    return a",
      ],
      [
        "can't parse line 3, quote unexpected indent unquote.",
        "function f.",
        "a gets 1.",
        "broken line, quote b space equals space 2 unquote.",
        "broken block, quote else colon unquote.",
        "here, c gets 3.",
        "end broken.",
        "broken line, quote at sign cache unquote.",
        "return a.",
      ],
    )
  )
}

test "a draft's summaries count its broken lines" with scenarios {
  with_tool(
    () => expect_draft(
      "6 -r 0",
      [
        "a = 1",
        "b = = 2",
        "class C",
        "    def m(self):",
        "        x = (",
        "        y = 2",
        "        return y",
        "    def n(self):",
        "        pass",
        "c = 3",
        "d = ]",
      ],
      [
        "11:1-11:6\tcan't parse line 11, quote closing parenthesis space apostrophe right"
          + " bracket apostrophe space does not match opening parenthesis space apostrophe left"
          + " paren apostrophe space on line 5 unquote.",
        "1:1-2:8\t1 statement left out, plus 1 broken line.",
        "3:1-3:8\tbroken block, quote class C unquote.",
        "4:5-4:17\tfunction m taking self.",
        "5:9-5:14\t0 statements left out, plus 1 broken line.",
        "6:9-6:14\there, y gets 2.",
        "7:9-7:17\t1 statement left out.",
        "4:5-7:17\tend function.",
        "8:5-9:13\t2 statements left out, including function n.",
        "3:1-9:13\tend broken.",
        "10:1-11:6\t1 statement left out, plus 1 broken line.",
      ],
    )
  )
}

test "a brief reading says a broken line in full" with scenarios {
  with_tool(
    () => expect_draft(
      "4 -w -d brief -r 1",
      [
        "x = 1",
        "if ready(x:",
        "    go(a, b, c)",
        "say(one two three four five, end)",
        "y = [1, 2, 3]",
      ],
      [
        "can't parse line 2, quote invalid syntax unquote.",
        "1 statement left out.",
        "broken block, quote if ready left paren x colon unquote.",
        "go of 3 items.",
        "end broken.",
        "here, broken line, quote say left paren one two three four five comma space end"
          + " right paren unquote.",
        "y gets list 3 items.",
      ],
    )
  )
}

test "a match with a broken case is broken, and so are its other cases" with scenarios {
  with_tool(
    () => expect_draft(
      "5 -w -r 0",
      [
        "match x:",
        "    case 1:",
        "        a = 1",
        "    case 2",
        "        b = 2",
        "c = 3",
      ],
      [
        "can't parse line 4, quote expected space apostrophe colon apostrophe unquote.",
        "broken block, quote match x colon unquote.",
        "1 statement left out, including broken block, plus 1 broken line.",
        "broken block, quote case 2 unquote.",
        "here, b gets 2.",
        "end broken, end broken.",
        "1 statement left out.",
      ],
    )
  )
}

test "only a draft is read if it doesn't parse" with scenarios {
  with_tool(() => {
    refused = run_command("- 1", input: "x = 1\nif x:\n")
    expect refused.exit_code == 1 and refused.stdout == "" and refused.stderr.contains("parse")
    expect run_command("a.py 2:5 --draft") == run_command("a.py 2:5")
    expect run_command("bad.py 4 --draft")
      == CommandResult { exit_code: 2, stderr: "aloud: the file has no position 4:1\n" }
  })
}

test "only the comment on the cursor's line is said" with scenarios {
  with_tool(
    () => expect_printed(
      "2",
      ["def fee(order):", "    rate = 0.02  # per mile", "    return rate * order  # in cents"],
      [
        "1:1-1:16\tfunction fee taking order.",
        "2:5-2:16\there, rate gets 0.02.",
        "2:18-2:28\tcomment, quote per mile unquote.",
        "3:5-3:24\treturn rate times order.",
      ],
    )
  )
}

test "a comment in the middle of a statement comes after it" with scenarios {
  with_tool(
    () => expect_printed(
      "2 -d full",
      [
        "rates = [",
        "    1,  #low end  ",
        "    2,",
        "]",
        "print(rates)",
      ],
      [
        "1:1-4:2\there, rates gets list 1 comma 2.",
        "2:9-2:17\tcomment, quote low end unquote.",
        "5:1-5:13\tprint of rates.",
      ],
    )
  )
}

test "a line of a string isn't a comment" with scenarios {
  with_tool(
    () => expect_printed(
      "3 -w",
      [`a = "#1"  # first`, `b = """`, "# two", `"""`],
      [
        "a gets quote hash 1 unquote.",
        "here, b gets quote newline hash space two newline unquote.",
      ],
    )
  )
}

test "a comment in an empty block comes before its end" with scenarios {
  with_tool(
    () => expect_printed(
      "3 --draft -w",
      [
        "x = (  # open",
        "def f():",
        "    # to do",
        "y = 1",
      ],
      [
        "can't parse line 1, quote apostrophe left paren apostrophe space was never "
          + "closed unquote.",
        "broken line, quote x space equals space left paren space repeated 2 hash space "
          + "open unquote.",
        "function f.",
        "empty block.",
        "comment, quote to do unquote.",
        "end function.",
        "here, y gets 1.",
      ],
    )
  )
}

test "a broken line's comment gets no second phrase" with scenarios {
  with_tool(
    () => expect_printed(
      "1 --draft -w",
      [
        "x = (  # open",
        "y = 1",
      ],
      [
        "can't parse line 1, quote apostrophe left paren apostrophe space was never "
          + "closed unquote.",
        "here, broken line, quote x space equals space left paren space repeated 2 hash "
          + "space open unquote.",
        "y gets 1.",
      ],
    )
  )
}

test "a block ends before a comment that's level with its header" with scenarios {
  with_tool(
    () => expect_printed(
      "4",
      [
        "def fee(order):",
        "    if order.free:",
        "        return 0",
        "    # Round up, never down.",
        "    return ceil(order)",
      ],
      [
        "1:1-1:16\tfunction fee taking order.",
        "2:5-2:19\tif order dot free.",
        "3:9-3:17\treturn 0.",
        "2:5-3:17\tend if.",
        "4:5-4:28\tcomment, quote Round up never down unquote.",
        "5:5-5:23\there, return ceil of order.",
      ],
    )
  )
}

test "a comment can come between the ends of two blocks" with scenarios {
  with_tool(
    () => expect_printed(
      "4:7",
      [
        "for x in xs:",
        "    if x:",
        "        use(x)",
        "    # TODO: log it",
        "done()",
      ],
      [
        "1:1-1:13\tfor each x from xs.",
        "2:5-2:10\tif x.",
        "3:9-3:15\tuse of x.",
        "2:5-3:15\tend if.",
        "4:5-4:19\tcomment, quote TODO colon space log it unquote.",
        "1:1-3:15\tend for.",
        "5:1-5:7\there, done called.",
      ],
    )
  )
}

test "a comment after all the code is cut as a string is" with scenarios {
  with_tool(
    () => expect_printed(
      "5 -d brief -w",
      [
        "import os",
        "def f():",
        "    a = 1",
        "    return a",
        "# Call this once, before any thread starts.",
      ],
      [
        "1 statement left out.",
        "function f.",
        "1 statement left out.",
        "here, return a.",
        "end function.",
        "comment, quote Call this once before unquote with 3 more words.",
      ],
    )
  )
}

test "the second line can name the encoding, after an empty first line" with scenarios {
  with_tool(() => {
    expect_printed(
      "3",
      ["", "# coding: latin-1", `x = ("é", 125)  # é`],
      [
        "3:1-3:16\there, x gets quote Ã character 169 unquote comma 125.",
        "3:18-3:22\tcomment, quote Ã character 169 unquote.",
      ],
    )

    for (encoding, before, letter, after, words) in [
      ("latin-1", "caf", concat([[0xe9]]), " = n+125", "café gets n plus 125"),
      ("latin-1", `("caf`, [0xe9], `", 125)`, "quote café unquote comma 125"),
      ("shift_jis", `"`, [0x95, 0x5c], `"  # a`, "quote 表 unquote.\ncomment, quote a unquote"),
      ("shift_jis", `"`, [0x95, 0x5c], `" + "#"`, "quote 表 unquote plus quote hash unquote"),
    ] {
      file = concat(["\n# coding: {encoding}\n{before}", letter, after])
      expect run_command("- 3 -w", input: file) == CommandResult { stdout: "here, {words}.\n" }
    }
  })
}

test "a broken piece doesn't stop inside a closed string" with scenarios {
  with_tool(() => {
    expect_draft(
      "5 -w",
      [
        "def f():",
        `    """`,
        `    Saves in C:\Users.`,
        `    """`,
        "    return 1",
        "def g():",
        `    """`,
        "    Loads it.",
        `    """`,
        "    return 2",
      ],
      [
        "can't parse line 4, quote left paren unicode error right paren space apostrophe"
          + " unicodeescape apostrophe space codec can't decode bytes in position 16 dash 17 colon"
          + " space truncated space backslash UXXXXXXXX escape unquote.",
        "function f.",
        "broken block, quote double quote repeated 3 unquote.",
        "broken line, quote Saves in C colon backslash Users dot unquote.",
        "broken line, quote double quote repeated 3 unquote.",
        "end broken.",
        "here, return 1.",
        "end function.",
        "function g.",
        "quote newline space repeated 4 Loads it dot newline space repeated 4 unquote.",
        "return 2.",
      ],
    )

    expect_draft(
      "2",
      [`run(a b, """`, "# title", "", "import os", `""")`, "done()  # last"],
      [
        "1:1-1:13\tcan't parse line 1, quote invalid syntax dot space Perhaps you forgot a word comma"
          + " question mark unquote.",
        "1:1-1:13\tbroken block, quote run left paren a b comma space double quote repeated 3"
          + " unquote.",
        "2:1-2:8\there, broken line, quote hash space title unquote.",
        "4:1-4:10\tbroken line, quote import os unquote.",
        "5:1-5:5\tbroken line, quote double quote repeated 3 right paren unquote.",
        "1:1-5:5\tend broken.",
        "6:1-6:7\tdone called.",
      ],
    )
  })
}

test "nor does it stop at a colon that's in one" with scenarios {
  with_tool(
    () => expect_draft(
      "5 -w -r 0",
      [`x = """Usage:`, "    go", "stop", `""" 3`, "y = 1"],
      [
        "can't parse line 4, quote invalid syntax unquote.",
        "0 statements left out, including broken block, plus 4 broken lines.",
        "here, y gets 1.",
      ],
    )
  )
}

test "an unclosed docstring doesn't swallow the file" with scenarios {
  with_tool(
    () => expect_draft(
      "3 -w",
      [
        "def f():",
        `    """Saves it.`,
        "    return 1",
        "def g():",
        `    """Loads it."""`,
        "    return 2",
      ],
      [
        "can't parse line 5, quote unterminated triple dash quoted string literal space left paren"
          + " detected word at line 6 right paren unquote.",
        "function f.",
        "broken line, quote double quote repeated 3 Saves it dot unquote.",
        "here, return 1.",
        "end function.",
        "function g.",
        "quote Loads it dot unquote.",
        "return 2.",
      ],
    )
  )
}

test "a line that Python refuses for its tab is broken" with scenarios {
  with_tool(() => {
    expect_draft(
      "3",
      ["def f():", "    if a:", "\tb()", "        c()", "    d()"],
      [
        "3:1-3:5\tcan't parse line 3, quote inconsistent use of tabs and spaces in indentation unquote.",
        "1:1-1:9\tfunction f.",
        "2:5-2:10\tif a.",
        "3:2-3:5\there, broken line, quote b left paren right paren unquote.",
        "4:9-4:12\tc called.",
        "2:5-4:12\tend if.",
        "5:5-5:8\td called.",
      ],
    )

    expect_draft(
      "8 -w -d full",
      [
        "def f():", "\tif a:", "\t\tb()", "        \tc()", "if d:", "    if e:", "\twhile g:",
        "\t\th()",
      ],
      [
        "can't parse line 4, quote inconsistent use of tabs and spaces in indentation unquote.",
        "function f.",
        "if a.",
        "b called.",
        "broken line, quote c left paren right paren unquote.",
        "end function.",
        "if d.",
        "if e.",
        "broken block, quote while g colon unquote.",
        "here, h called.",
      ],
    )
  })
}

test "white space after a broken line's last backslash is said" with scenarios {
  with_tool(
    () => expect_draft(
      "1",
      [`x = 1 + \ `, "    2", "y = = 3  "],
      [
        "1:1-1:11\tcan't parse line 1, quote unexpected word character after line continuation word"
          + " character unquote.",
        "1:1-1:11\there, broken block, quote x space equals space 1 space plus space backslash space"
          + " unquote.",
        "2:5-2:6\t2.",
        "1:1-2:6\tend broken.",
        "3:1-3:8\tbroken line, quote y space equals space equals space 3 unquote.",
      ],
    )
  )
}

test "a draft can have both a stray byte in a comment and a real U+FFFD" with scenarios {
  with_tool(() => {
    file = concat(["# caf", [0xe9], "\nx = \"\u{fffd}\"\ny = (\n"])
    expect run_command("- 2 --draft -w", input: file) == CommandResult {
      stdout: "can't parse line 3, quote apostrophe left paren apostrophe space was never closed"
        + " unquote.\n"
        + "here, x gets quote character 65533 unquote.\n"
        + "broken line, quote y space equals space left paren unquote.\n",
    }
  })
}

test "a group is said only where the operators would bind differently without it" with scenarios {
  with_tool(
    () => expect_reading(
      "-w -d full",
      [
        "(a + b) * c",
        "a + (b * c)",
        "a - (b - c)",
        "((a - b)) - c",
        "(-a) ** b",
        "f(x) + 1",
        "f(x + 1)",
      ],
      [
        "here, group a plus b end group times c.",
        "a plus b times c.",
        "a minus group b minus c.",
        "a minus b minus c.",
        "group negative a end group power b.",
        "f of x end call plus 1.",
        "f of x plus 1.",
      ],
    )
  )
}

test "a long statement names a part, or goes on in another phrase" with scenarios {
  with_tool(
    () => expect_printed(
      "1",
      ["x = f(a+b+c) + g(a+b+c) + d", "a+b+c+d+e+f+g+h+i+j+k+l"],
      [
        "1:1-1:28\there, x gets part 1 plus g of a plus b plus c end call plus d.",
        "1:5-1:13\twhere part 1 is f of a plus b plus c.",
        "2:1-2:20\ta plus b plus c plus d plus e plus f plus g plus h plus i plus j.",
        "2:20-2:24\tcontinuing plus k plus l.",
      ],
    )
  )
}

test "the branches before the cursor's are summarized apart from the first block" with scenarios {
  with_tool(
    () => expect_printed(
      "8:8 -r 0",
      ["if a:", "    b", "elif c:", "    d", "elif e:", "    f", "else:", "    é; h", "i"],
      [
        "1:1-1:6\tif a.",
        "2:5-2:6\t1 statement left out.",
        "3:1-6:6\t4 statements left out, in 2 branches.",
        "7:1-7:6\telse.",
        "8:5-8:6\té.",
        "8:8-8:9\there, h.",
        "1:1-8:9\tend if.",
        "9:1-9:2\t1 statement left out.",
      ],
    )
  )
}

test "a comment that's level with the else below it is heard inside the if" with scenarios {
  with_tool(
    () => expect_printed(
      "4 -w",
      ["if a:", "    for x in xs:", "        b()", "# too small", "else:", "    c()"],
      [
        "if a.",
        "for each x from xs.",
        "b called.",
        "end for.",
        "comment, quote too small unquote.",
        "here, else.",
        "c called.",
      ],
    )
  )
}

test "a comment is said in a file with no statements" with scenarios {
  with_tool(
    () => expect_printed("1 -w", ["# to do"], ["comment, quote to do unquote.", "no statements."])
  )
}

test "a position that's two columns past the end of its line is refused" with scenarios {
  with_tool(() => {
    expect run_command("- 1:7", input: "x = 1\n")
      == CommandResult { exit_code: 2, stderr: "aloud: the file has no position 1:7\n" }
  })
}

test "a summary hides a comment's block, an f-string a number's base, and prose its commas"
    with scenarios {
  with_tool(
    () => expect_printed(
      "3 -w -r 0",
      ["def f():", "    a", "    # note", `y = 0o777, f"{0o777}", "SELECT a, b FROM t"`],
      [
        "2 statements left out, including function f.",
        "comment, quote note unquote.",
        "here, y gets 0o777 comma formatted inserting 511 end formatted comma"
          + " quote SELECT a b FROM t unquote.",
      ],
    )
  )
}

test "a broken piece goes on by its indentation after a closed string" with scenarios {
  with_tool(
    () => expect_draft(
      "4 -w",
      [`x = = f("""Usage:`, `go""",`, "    b)", "y = 1"],
      [
        "can't parse line 1, quote invalid syntax unquote.",
        "broken block, quote x space equals space equals space f left paren double quote"
          + " repeated 3 Usage colon unquote.",
        "broken line, quote go double quote repeated 3 comma unquote.",
        "broken line, quote b right paren unquote.",
        "end broken.",
        "here, y gets 1.",
      ],
    )
  )
}
