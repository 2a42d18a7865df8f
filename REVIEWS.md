# Reviews

## 2027-01-07, at 0719c1a

### Bugs, worst first

**1. A file with an empty first line, and its encoding on the second, is misread or crashes.** Python runs and imports such a file, and NOTES.md says that the encoding is worked out as for an import. So each of these should be read as it would be with `#` on its first line.

| Command | The right answer | What it did |
|-|-|-|
| `printf '\n# coding: latin-1\ncaf\351 = n+125\n' \| tmp/main - 3 -w` | "here, café gets n plus 125" | Said "here, café gets n plus **12**", and exited with 0 |
| `printf '\n# coding: latin-1\nx = ("caf\351", 125)\n' \| tmp/main - 3 -w` | "here, x gets quote café unquote comma 125" | Panicked with "Python's numbers begin with a digit or a point, and have no spaces", and exited with 101 |
| `printf '\n# coding: latin-1\nx = 1  # d\351j\340\n' \| tmp/main - 3 -w` | The comment is "déjà" | Said "d character 65533 j character 65533" |
| `printf '\n# coding: shift_jis\ny = "\225\134"  # note\n' \| tmp/main - 3 -w` | The comment is heard (rule 13) | Said no comment |
| `printf '\n# coding: shift_jis\nx = "\225\134" + "#a"\n' \| tmp/main - 3 -w` | No comment is heard (rule 14) | Added "comment, quote a double quote unquote" |
| `printf '\n# coding: latin-1\nx = "caf\351"\ny = (\n' \| tmp/main - 3 -w --draft` | A draft's reading, with line 4 broken | Refused it, and exited with 1 |

**2. A draft is refused if it has both a stray byte in a comment and a real U+FFFD in a string.** This one is rare.

    printf '# caf\351\nx = "\357\277\275"\ny = (\n' | tmp/main - 2 -w --draft

It should be read, with "x gets quote character 65533 unquote" and line 3 broken. NOTES.md allows a stray byte in a comment that isn't on a broken line, and the string is valid UTF-8. The program printed only "Python can't parse this file at line 3", and exited with 1. It reads the draft if either the comment or the string is taken out.

### For the owner to decide
The first four are gaps that README.md or NOTES.md names. Neither names the last two.

- **One unclosed docstring can turn the rest of a draft inside out.** If the later docstrings have their `"""` on lines of their own, the code between them is heard as strings, and their text as broken lines. With the mistake on line 2 and four functions after it, none of the four was heard as a function or counted. I heard "quote return 2 def g1 left paren right paren colon unquote", line 2 wasn't called broken, and the first phrase pointed to line 22. A comment in that code gets no phrase either. Anyone who's typing a docstring could meet this.
- **The text of a closed string can be heard as working code.** In the draft `run(a b, """⏎# title⏎import os⏎""")`, with the cursor on line 2, I heard "comment, quote title unquote" and "here, import os".
- **Different code can sound the same.** `Total = total` differs only by a capital, even at full detail. Below that, the name `three_statements_left_out` is "three statements left out". At brief detail, `f(something)` and `f(a+b+c)` are both "f of something".
- **Some readings are very long, or slow.** A string of `+-` 500 times has every symbol said, even at brief detail. A draft of 5,000 lines of `a, \` and then `a b` took 63 seconds. Outside that stated exception, 9,000 unindented lines inside 150 nested calls, with a mistake at the end, took 23.
- **A comment at the end of a summarized block sounds as if it's outside it.** For `def f():⏎    a⏎    # note⏎def g():⏎    b` at line 3 and brief detail, I heard "2 statements left out", the comment, and "here, function g". README.md says that it's heard in the block that its indentation puts it in, but the ticket adds only one phrase, so nothing says that it's in `f`.
- **A number in an f-string is said by its value, and elsewhere as it's written.** At full detail, `mode & 0o777` has "0o777", and `f"{mode & 0o777}"` has "511".

### What else I tried, and found nothing wrong with
- 12,000 excerpts of real code with up to three random edits each, of which about 9,400 didn't parse, read at full detail with `--draft`. None crashed or was refused. In the drafts, all code was inside some phrase's range. In the rest, the cursor's comment was heard just when Python's tokens had one.
- By hand: comments beside branches and after backslashes, summaries of branches, nested format specs, odd names, numbers and characters, byte-order marks, other encodings, and the edges of the position and the reach.
- Statements of 50,000 items, strings of 3 MB, and other drafts of 10,000 to 50,000 lines. Each took under 5 seconds.
- Links, pipes, a folder, a name that isn't UTF-8, a full disk for the output, the program's own output as a draft, and a folder with its own ast.py and sitecustomize.py, which weren't run.

## 2027-01-07, a second look, at 3c50bd1

**I found no new bug.** The code hasn't changed since the review above, so its two bugs are still open.

### For the owner to decide
All but the last follow from rules in README.md or NOTES.md. Those likeliest to hurt come first.

- **A closed docstring with a bad escape turns the code after it into a string.** The review above found this for an unclosed one. Here every quote is matched, and the only mistake is the `\U` of a Windows path:

      printf 'def f():\n    """\n    Saves in C:\\Users.\n    """\n    return 1\ndef g():\n    """\n    Loads it.\n    """\n    return 2\n' | tmp/main - 5 -w --draft

  I heard "here, quote return 1 def g left paren right paren colon unquote", and then `g`'s "return 2" as if it were in `f`.
- **Two mistakes in white space can't be heard in a draft,** unless they're the one that Python's message names. Rule 11 says that a mistake is never hidden.
  - In `def f():⏎    if a:⏎<tab>b()`, Python refuses line 3 for mixing tabs and spaces. It's none of the five kinds of broken piece, so I heard it as working code, "b called".
  - In `x = 1 + \<space>⏎    2`, the mistake is the space after the backslash. The line is called broken, but that space is trimmed, so what's spelled out is valid Python.
- **A large statement within reach is read whole before the cursor's.** In Python's html/entities.py, at line 2500 with no options, 449 phrases and nearly 25,000 words come before "here".
- **A long string loses commas that aren't prose.** At normal detail, `"SELECT a, b FROM t"` and `"SELECT a b FROM t"` get the same words, and both are valid SQL.
- **A file that ends in a backslash and CRLF is refused, though Python imports it.** `printf 'x = 1 \\\r\n' | tmp/main - 1` says "unexpected EOF while parsing", and exits with 1. `ast.parse` accepts those bytes. But `python3 FILE` refuses them with that same message, so I don't count it as a bug.

### What else I tried, and found nothing wrong with
The first three used the checkers in test/, on inputs that the tests don't have.

- 1,967 files from third-party packages, at every detail, and each cut short at two random places and read with `--draft`.
- 7,868 real statements, laid out again with tabs, form feeds, backslashes and misleading comments between their tokens. None crashed or was refused, and 7,130 passed the checks. Python's tokenize module couldn't read 715. The range check flagged the other 23. In the three that I looked at, it expected `async` and its keyword on one line, and the range was right.
- About 8,700 short drafts made of random tokens. Two differed from the plain version of the rules, in where a broken piece with stray backslashes stops. Neither lost any code.
- About 17,500 short files that mix stray bytes, encodings and line ends, which found only the CRLF case above. Each of Python's codecs that accepted a small sample, as a good file and as a draft.
- Files of 82 MB, of 514,000 lines and of 3 million items, which took 1, 9 and 18 seconds. Runs of operators and `elif`s on both sides of Python's limit on depth, and drafts nested 10,000 deep, each in under 4 seconds.
- Merge conflict markers, an empty or wrong environment, a link to the program, 40 runs at once, and the largest numbers as a column and a reach.
