// Writes out a file's reading, a line for each phrase.
import ./blocks { Ending }
import ./nearness
import ./outline
import ./reading { Aside, Passage, Reading, Request }
import ./source { Source, Span }
import ./strings
import ./syntax { File, Mistake }

pub fn script_of(file: File, request: Request, has_positions: Bool) -> Text {
  // It's this file's reading, and a draft's comes after the line that says it doesn't parse.
  claim any reading_of(given, asked, with_positions) returned words {
    (given, asked, with_positions) == (file, request, has_positions)
      and result
        == if file.mistake is some(mistake) {
          mistake_line(file.source, mistake, has_positions).bytes + words
        } else {
          words.bytes
        }
  }

  words = reading_of(file, request, has_positions)
  mistake = file.mistake else return words
  mistake_line(file.source, mistake, has_positions) + words
}

fn mistake_line(source: Source, mistake: Mistake, has_positions: Bool) -> Text {
  // It gives the line's number, and all of Python's message.
  claim any line(_, span, words, _) returned said {
    result == said
      and span == mistake.span
      and words
        == "can't parse line ".bytes
          + signed_decimal(mistake.line)
          + ", "
          + strings.say_string(strings.codes_of(mistake.message), :full)
  }

  message = strings.say_string(strings.codes_of(mistake.message), :full)
  line(source, mistake.span, "can't parse line {mistake.line}, {message}", has_positions)
}

fn reading_of(file: File, request: Request, has_positions: Bool) -> Text {
  // It's the reading of this file's entries and the comment on the cursor's line, for this request.
  claim any outline.entries_of(given) returned laid_out {
    given == file
      and (laid_out.is_empty() or any reading.read(source, read_out, chosen, asked) returned whole {
        (source, read_out, asked) == (file.source, laid_out, request)
          and chosen == nearness.comment_on_line(file.source, file.comments, request.offset)
          and result == written(source, whole, has_positions)
      })
  }

  entries = outline.entries_of(file)
  comment = nearness.comment_on_line(file.source, file.comments, request.offset)
  if entries.is_empty() {
    aside = comment.map(only => Aside {
      ending: none,
      phrase: reading.comment_phrase(only, request.detail),
    })

    return aside_lines(file.source, aside, has_positions)
      + line(file.source, file.module.span, "no statements", has_positions)
  }

  written(file.source, reading.read(file.source, entries, comment, request), has_positions)
}

fn written(source: Source, whole: Reading, has_positions: Bool) -> Text {
  // It has each passage once, in order, then any comment that's after them all, and nothing else.
  claim result
    == whole.passages.flat_map(passage => lines_of(source, passage, has_positions).bytes)
      + aside_lines(source, whole.last_aside, has_positions)

  var script = ""
  for passage in whole.passages { script.add(lines_of(source, passage, has_positions)) }
  script.add(aside_lines(source, whole.last_aside, has_positions))
  script
}

fn lines_of(source: Source, passage: Passage, has_positions: Bool) -> Text {
  claim result
    == aside_lines(source, passage.aside, has_positions).bytes
      + ending_line(source, passage.ending, has_positions)
      + passage.phrases.flat_map(
        phrase => line(source, phrase.span, phrase.words, has_positions).bytes
      )

  var lines = aside_lines(source, passage.aside, has_positions)
  lines.add(ending_line(source, passage.ending, has_positions))
  for phrase in passage.phrases {
    lines.add(line(source, phrase.span, phrase.words, has_positions))
  }

  lines
}

fn aside_lines(source: Source, aside: Aside?, has_positions: Bool) -> Text {
  claim result
    == if aside is some(own) {
      ending_line(source, own.ending, has_positions).bytes
        + line(source, own.phrase.span, own.phrase.words, has_positions)
    } else {
      []
    }

  said = aside else return ""
  ending_line(source, said.ending, has_positions)
    + line(source, said.phrase.span, said.phrase.words, has_positions)
}

fn ending_line(source: Source, ending: Ending?, has_positions: Bool) -> Text {
  claim result
    == if ending is some(said) {
      line(source, said.span, said.words(), has_positions).bytes
    } else {
      []
    }

  said = ending else return ""
  line(source, said.span, said.words(), has_positions)
}

// The full stop makes a speech system pause.
fn line(source: Source, span: Span, words: Str, has_positions: Bool) -> Text {
  // Only a range and a tab can come before the words.
  claim result.ends_with("{words}.\n")
  claim result.size
    == words.size + 2 + if has_positions { range_of(source, span).size + 1 } else { 0 }

  if has_positions { "{range_of(source, span)}\t{words}.\n" } else { "{words}.\n" }
}

fn range_of(source: Source, span: Span) -> Text {
  "{source.position_of(span.start)}-{source.position_of(span.end)}"
}
