// aloud FILE POSITION
//
// Reads the arguments and the file, and prints the reading. The rest of the program uses no ports,
// apart from Python's parser.
import cli
import io
import system
import ./detail { Detail }
import ./draft
import ./python { Refusal }
import ./reading { Request, reading_of }
import ./script { script_of }
import ./source { Position }
import ./syntax { File }

// Words Python source for a speech system, a phrase to a line, each after its place in the source.
data Options {
  file: cli.FileOrDash,  // the Python file
  position: Position,  // where the cursor is, as LINE or LINE:COLUMN
  detail: Detail = :normal,  // how much to say
  reach: Reach?,  // summarize what's over N lines away (0 if brief, 5 if normal, no limit if full)
  words_only: Bool,  // leave out the source positions
  draft: Bool,  // read the file even if Python can't parse it
}

type Reach = Int where it >= 0

Options is cli.Cli {
  file as "FILE",
  position as "POSITION",
  detail as "-d --detail",
  reach as "-r --reach N",
  words_only as "-w --words-only"
}

data OutsideFile {}

fn parse_file(bytes: [u8], is_draft: Bool) -> File {
  // Python is asked about the whole file, once.
  claim syntax.parse.calls.size == 1
  claim before syntax.parse(given) { given == bytes }

  // If it can parse the file, that's what is read, draft or not.
  claim every syntax.parse(_) returned file { succeeds and result == file and file.mistake is none }

  // If it can't, only a draft is read, and that has Python's line and message.
  claim every syntax.parse(_) failed refusal {
    fails
      or (is_draft
        and result.mistake is some(mistake)
        and mistake.line == refusal.line
        and mistake.message == refusal.message)
  }

  if is_draft { draft.parse(bytes) } else { syntax.parse(bytes) }
}

fn output_for(bytes: [u8], options: Options) -> Text {
  // It's the reading of these bytes, from the position and at the detail that were asked for.
  claim if succeeds {
    any parse_file(given, is_draft) returned file {
      given == bytes
        and is_draft == options.draft
        and any reading_of(read_file, request) returned whole {
          read_file == file
            and file.source.offset_of(options.position) == request.offset
            and request.detail == options.detail
            and request.reach == (options.reach else options.detail.reach)
            and result == script_of(file.source, whole, has_positions: not options.words_only)
        }
    }
  }

  file = parse_file(bytes, options.draft)
  offset = file.source.offset_of(options.position) else fail OutsideFile {}
  reach = options.reach else options.detail.reach
  request = Request { offset, detail: options.detail, reach }
  script_of(file.source, reading_of(file, request), has_positions: not options.words_only)
}

fn refusal_message(refusal: Refusal) -> Text {
  place = if refusal.line is some(line) and line > 0 { " at line {line}" } else { "" }
  "Python can't parse this file{place}: {refusal.message}"
}

// Prints the message on standard error, with any control characters escaped, and returns the code.
fn report(exit_code: u8, message: Str) -> u8 {
  io.report(exit_code, "aloud: {system.unquoted_line(message)}")
}

fn main() -> u8 {
  claim never uses files except [files.read]
  claim never uses programs

  // Unless it was only asked for help, success means that it printed that reading and nothing else.
  claim if result == 0 {
    cli.read<Options> failed _ or any output_for(bytes, options) returned script {
      io.printed() == script.bytes
        and any cli.read<Options>(_, _, _, _, _) returned asked { identical(asked, options) }
        and any io.Reader.read_all(_, _) returned contents { contents == bytes }
    }
  }

  options = cli.read<Options>("aloud") catch e { return cli.report(e) }
  bytes = io.reader_or_stdin(options.file.path()).read_all() catch e { return report(2, "{e}") }
  script = output_for(bytes, options) catch e {
    return match e {
      Refusal(refusal) => report(1, refusal_message(refusal))
      OutsideFile(_) => report(2, "the file has no position {options.position}")
    }
  }

  io.with_stdout(print => print(script)) catch e { return report(3, "output was lost: {e}") }
  0
}
