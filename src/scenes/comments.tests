// What the command says for the comment on the cursor's line, and where.
import server/scenarios
import /src/main { expect_reading }

with scenarios

test "only the comment on the cursor's line is said" {
  expect_reading(
    "2",
    ["def fee(order):", "    rate = 0.02  # per mile", "    return rate * order  # in cents"],
    [
      "1:1-1:16\tfunction fee taking order.",
      "2:5-2:16\there, rate gets 0.02.",
      "2:18-2:28\tcomment, quote per mile unquote.",
      "3:5-3:24\treturn rate times order.",
    ],
  )
}

test "a line of a string isn't a comment" {
  expect_reading(
    "3 -w",
    [`a = "#1"  # first`, `b = """`, "# two", `"""`],
    ["a gets quote hash 1 unquote.", "here, b gets quote newline hash space two newline unquote."],
  )
}

test "a comment in the middle of a statement comes after it" {
  expect_reading(
    "2 -d full",
    [
      "rates = [",
      "    1,  #low end  ",
      "    2,",
      "]",
      "print(rates)",
    ],
    [
      "1:1-4:2\there, rates gets list 1 comma 2.",
      "2:9-2:17\tcomment, quote low end unquote.",
      "5:1-5:13\tprint of rates.",
    ],
  )
}

test "a block ends before a comment that's level with its header" {
  expect_reading(
    "4",
    [
      "def fee(order):",
      "    if order.free:",
      "        return 0",
      "    # Round up, never down.",
      "    return ceil(order)",
    ],
    [
      "1:1-1:16\tfunction fee taking order.",
      "2:5-2:19\tif order dot free.",
      "3:9-3:17\treturn 0.",
      "2:5-3:17\tend if.",
      "4:5-4:28\tcomment, quote Round up never down unquote.",
      "5:5-5:23\there, return ceil of order.",
    ],
  )
}

test "a comment can come between the ends of two blocks" {
  expect_reading(
    "4:7",
    [
      "for x in xs:",
      "    if x:",
      "        use(x)",
      "    # TODO: log it",
      "done()",
    ],
    [
      "1:1-1:13\tfor each x from xs.",
      "2:5-2:10\tif x.",
      "3:9-3:15\tuse of x.",
      "2:5-3:15\tend if.",
      "4:5-4:19\tcomment, quote TODO colon space log it unquote.",
      "1:1-3:15\tend for.",
      "5:1-5:7\there, done called.",
    ],
  )
}

test "a comment that's level with the else below it is heard inside the if" {
  expect_reading(
    "4 -w",
    ["if a:", "    for x in xs:", "        b()", "# too small", "else:", "    c()"],
    [
      "if a.",
      "for each x from xs.",
      "b called.",
      "end for.",
      "comment, quote too small unquote.",
      "here, else.",
      "c called.",
    ],
  )
}

test "a comment after all the code is cut as a string is" {
  expect_reading(
    "5 -d brief -w",
    [
      "import os",
      "def f():",
      "    a = 1",
      "    return a",
      "# Call this once, before any thread starts.",
    ],
    [
      "1 statement left out.",
      "function f.",
      "1 statement left out.",
      "here, return a.",
      "end function.",
      "comment, quote Call this once before unquote with 3 more words.",
    ],
  )
}

test "a comment is said in a file with no statements" {
  expect_reading("1 -w", ["# to do"], ["comment, quote to do unquote.", "no statements."])
}

test "a comment in an empty block comes before its end" {
  expect_reading(
    "3 --draft -w",
    [
      "x = (  # open",
      "def f():",
      "    # to do",
      "y = 1",
    ],
    [
      "can't parse line 1, quote apostrophe left paren apostrophe space was never "
        + "closed unquote.",
      "broken line, quote x space equals space left paren space repeated 2 hash space "
        + "open unquote.",
      "function f.",
      "empty block.",
      "comment, quote to do unquote.",
      "end function.",
      "here, y gets 1.",
    ],
  )
}

test "a broken line's comment gets no second phrase" {
  expect_reading(
    "1 --draft -w",
    [
      "x = (  # open",
      "y = 1",
    ],
    [
      "can't parse line 1, quote apostrophe left paren apostrophe space was never "
        + "closed unquote.",
      "here, broken line, quote x space equals space left paren space repeated 2 hash "
        + "space open unquote.",
      "y gets 1.",
    ],
  )
}
