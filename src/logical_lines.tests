import ./lines { lines_of }

pub fn kept_texts(code: Str, found: LogicalLine) -> List<Text> {
  found.kept.map(line => "{code[line.text.start..line.text.end]}")
}

fn whole(code: Str) -> List<Text>? { kept_texts(code, try logical_line(code, lines_of(code))) }

test "a logical line lasts while a bracket, a string or a backslash keeps it open" {
  expect whole(" a = 1 \nb") == ["a = 1"]
  expect whole("f(a,  # )\n\n  # note\n')')\nb") == ["f(a,  # )", "')')"]
  expect whole("'''a\n# b\n\\'''\n'''\nc") == ["'''a", "# b", `\'''`, "'''"]
  expect whole("a + \\\nb  # \\\nc") == [`a + \`, `b  # \`]
  expect whole("'a\\\nb\\\\'\nc") == [`'a\`, `b\\'`]
  expect whole(each("\na", " # note\na")) == []
}

test "a logical line that can't be Python is given up" {
  expect whole(each("f(a\nb\n", "'a\nb'", "'''a\n", "a \\\n", "a) + (\n)", "a \\ b")) is none
  expect whole("(".repeat(200) + ")".repeat(200)) is not none
  expect whole("(".repeat(201) + ")".repeat(201)) is none
}
