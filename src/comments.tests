fn comments(code: Str) -> List<Text> { comments_in(code, []).map(comment => comment.text) }

test "a comment runs from its first hash, and loses only spaces and tabs" {
  expect comments_in("a #\t b # c \t\n\t##\u{c} \n#", []) == [
    Comment { span: Span { start: 2, end: 10 }, text: "b # c", indent_width: none },
    Comment { span: Span { start: 14, end: 17 }, text: "#\u{c}", indent_width: 8 },
    Comment { span: Span { start: 19, end: 20 }, text: "", indent_width: 0 },
  ]
}

test "a hash in a string isn't a comment" {
  string =
    each(`"#"`, `'"#'`, `r'\'#'`, `'\\'`, `f"{a:#x}{'#'}"`, "'a\\\n#'", "'''\n# '\n'''", "''")
  expect comments("{string}# note") == ["note"]
}

test "a comment can come between the pieces of a string" {
  expect comments("('a'  # b\n # c\n '#')") == ["b", "c"]
}

test "a quote or a backslash in a comment opens nothing" {
  expect comments("# '''\na  # \\\n# it's\n# b") == ["'''", `\`, "it's", "b"]
}
