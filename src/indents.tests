test "indentation is measured as Python measures it" {
  expect indent_at("  \t a", 0) == Indent { width: 9, characters: 4 }
  expect indent_at("  \u{c} a", 0) == Indent { width: 1, characters: 1 }
  expect indent_at("\\\n  a", 0).width == 2
  expect indent_at(" \\\n  a", 0).width == 1
  expect indent_at("\t\\\na", 0) == indent_at("        a", 0)
}
