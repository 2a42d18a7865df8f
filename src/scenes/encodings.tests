// What the command says for a file that isn't plain UTF-8.
import server/scenarios { CommandResult }
import /src/main { expect_reading, run_on }

with scenarios

test "the second line can name the encoding, after an empty first line" {
  expect_reading(
    "3",
    ["", "# coding: latin-1", `x = ("é", 125)  # é`],
    [
      "3:1-3:16\there, x gets quote Ã character 169 unquote comma 125.",
      "3:18-3:22\tcomment, quote Ã character 169 unquote.",
    ],
  )

  for (encoding, before, letter, after, words) in [
    ("latin-1", "caf", concat([[0xe9]]), " = n+125", "café gets n plus 125"),
    ("latin-1", `("caf`, [0xe9], `", 125)`, "quote café unquote comma 125"),
    ("shift_jis", `"`, [0x95, 0x5c], `"  # a`, "quote 表 unquote.\ncomment, quote a unquote"),
    ("shift_jis", `"`, [0x95, 0x5c], `" + "#"`, "quote 表 unquote plus quote hash unquote"),
  ] {
    file = concat(["\n# coding: {encoding}\n{before}", letter, after])
    expect run_on("3 -w", file) == CommandResult { stdout: "here, {words}.\n" }
  }
}

test "a draft can have both a stray byte in a comment and a real U+FFFD" {
  file = concat(["# caf", [0xe9], "\nx = \"\u{fffd}\"\ny = (\n"])
  expect run_on("2 --draft -w", file) == CommandResult {
    stdout: "can't parse line 3, quote apostrophe left paren apostrophe space was never closed"
      + " unquote.\n"
      + "here, x gets quote character 65533 unquote.\n"
      + "broken line, quote y space equals space left paren unquote.\n",
  }
}
