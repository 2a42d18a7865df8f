import ./lines { lines_of }
import ./logical_lines { kept_texts }

fn stopped(code: Str) -> List<Text> {
  lines = lines_of(code)
  kept_texts(code, broken_logical_line(code, lines, are_strings_closed(code, lines)))
}

test "a broken logical line stops after a first line that ends in a colon" {
  expect stopped("if f(a:\n  b") == ["if f(a:"]
  expect stopped("if f(a:  # note\n  b") == ["if f(a:  # note"]
  expect stopped("f(a  # note:\n  b:\n  c") == ["f(a  # note:", "b:", "c"]
  expect stopped("if a b: \\\n  c") == [`if a b: \`, "c"]
}

test "a broken logical line stops before a line that's no further in and closes no bracket" {
  expect stopped(" f(a\n  b\n# note\n\n  c\n d\n  e") == ["f(a", "b", "c"]
  expect stopped(" f([a b\n]\n )\n  c") == ["f([a b", "]", ")"]
  expect stopped("'''a\n b\nc") == ["'''a", "b"]
}

test "a broken logical line never stops inside a closed string" {
  expect stopped("'''a:\n\n# b\nc''' d\n  e") == ["'''a:", "# b", "c''' d"]
  expect stopped("f(a b, '''c:\nd''',\n  e\nf") == ["f(a b, '''c:", "d''',", "e"]
  expect stopped("a 'b\\\nc'\nd  # it's") == [`a 'b\`, "c'"]
}

test "a broken logical line can stop inside a string if the file leaves some string open" {
  open = each("'a", "'a\nb", `'a\`, "'a\\\n\n'", `"""a`)
  expect stopped("'''a\nb''' c\n{open}") == ["'''a"]
  expect stopped("'''a:\n b''' c\n{open}") == ["'''a:"]
}

test "an unclosed one-line string ends with its line" {
  expect stopped("'a (\n  b") == ["'a ("]
  expect stopped("f('a)\n  b)\n  c") == ["f('a)", "b)"]
}

test "only Python's white space is trimmed" {
  expect stopped("\t\u{c} \u{a0}a\u{b} \t") == ["\u{a0}a\u{b}"]
}

test "white space after a line's last backslash isn't trimmed" {
  line = each(`a \ `, "a \\\t\u{c} ", `\ `, `'a\ `, `a b  # \ `)
  expect stopped(" {line}\nb") == [line]
  expect stopped(`a \ b `) == [`a \ b`]
}
