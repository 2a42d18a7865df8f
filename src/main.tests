// These tests run the real main on a simulated machine, to check its arguments and failures. Those
// in scenes/ check its readings, a subject to a file.
import server/scenarios { CommandResult, run_command }

with scenarios

fn run(arguments: Str, input: [u8], files: [(Str, [u8])]) -> CommandResult {
  var outcome = CommandResult {}
  scenarios.run(main, autostart: false, files: files, () => {
    outcome = run_command(arguments, input)
  })

  outcome
}

// Gives the command this file as its standard input.
pub fn run_on(arguments: Str, file: [u8]) -> CommandResult { run("- {arguments}", file, []) }

// Has these lines read, and checks each line that's printed.
pub fn expect_reading(arguments: Str, code: [Str], printed: [Str]) {
  expect run_on(arguments, code.join("\n") + "\n")
    == CommandResult { stdout: printed.join("\n") + "\n" }
}

const sample = "if é:\n    unit_cost = (a + b) * c\nx\n"

fn run_with_files(arguments: Str) -> CommandResult {
  run(arguments, [], [("a.py", sample), ("bad.py", "a\nb c\n")])
}

test "each phrase comes after its position" {
  expect run_with_files("a.py 2:5") == CommandResult {
    stdout: "1:1-1:6\tif é.\n"
      + "2:5-2:28\there, unit cost gets group a plus b end group times c.\n"
      + "1:1-2:28\tend if.\n"
      + "3:1-3:2\tx.\n",
  }
}

test "standard input can be read, for its words alone" {
  expect run_on("1 --detail full --words-only", "a_b")
    == CommandResult { stdout: "here, a underscore b.\n" }
}

test "each level of detail has its own reach, unless one is given" {
  for (options, last_line) in [
    ("-d brief", "9 statements left out."),
    ("", "4 statements left out."),
    ("-d full", "x."),
    ("-d full -r 2", "7 statements left out."),
    ("--reach 9223372036854775807", "x."),
  ] {
    expect run_on("1 -w {options}", "x\n".repeat(10)).stdout.ends_with("\n{last_line}\n")
  }

  expect run_with_files("a.py 1 --reach=-1").exit_code == 2
}

test "each failure has a message, and prints no reading" {
  expect run_with_files("bad.py 1") == CommandResult {
    exit_code: 1,
    stderr: "aloud: Python can't parse this file at line 2: invalid syntax\n",
  }

  expect run_with_files("none.py 1")
    == CommandResult { exit_code: 2, stderr: "aloud: \"none.py\": no such file or folder\n" }
  expect run_with_files("a.py 5")
    == CommandResult { exit_code: 2, stderr: "aloud: the file has no position 5:1\n" }
  expect run_with_files("a.py 1:0")
    == CommandResult { exit_code: 2, stderr: "aloud: the file has no position 1:0\n" }

  mistyped = run_with_files("a.py 1:x")
  expect mistyped.exit_code == 2 and mistyped.stderr.contains("LINE:COLUMN")
}

test "a position that's two columns past the end of its line is refused" {
  expect run_on("1:7", "x = 1\n")
    == CommandResult { exit_code: 2, stderr: "aloud: the file has no position 1:7\n" }
}

test "only a draft is read if it doesn't parse" {
  refused = run_on("1", "x = 1\nif x:\n")
  expect refused.exit_code == 1 and refused.stdout == "" and refused.stderr.contains("parse")
  expect run_with_files("a.py 2:5 --draft") == run_with_files("a.py 2:5")
  expect run_with_files("bad.py 4 --draft")
    == CommandResult { exit_code: 2, stderr: "aloud: the file has no position 4:1\n" }
}
