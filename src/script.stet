// Writes out a reading, a line for each phrase.
import ./blocks { Ending }
import ./reading { Aside, Passage, Phrase, Reading }
import ./source { Source, Span }

pub fn script_of(source: Source, whole: Reading, has_positions: Bool) -> Text {
  // It has all of the reading once, in order, and nothing else.
  claim result
    == optional_line(source, whole.mistake, has_positions).bytes
      + whole.passages.flat_map(passage => passage_lines(source, passage, has_positions).bytes)
      + aside_lines(source, whole.last_aside, has_positions)
      + optional_line(source, whole.no_statements, has_positions)

  var script = optional_line(source, whole.mistake, has_positions)
  for passage in whole.passages { script.add(passage_lines(source, passage, has_positions)) }
  script.add(aside_lines(source, whole.last_aside, has_positions))
  script.add(optional_line(source, whole.no_statements, has_positions))
  script
}

fn passage_lines(source: Source, passage: Passage, has_positions: Bool) -> Text {
  claim result
    == aside_lines(source, passage.aside, has_positions).bytes
      + ending_line(source, passage.ending, has_positions)
      + passage.phrases.flat_map(
        phrase => line(source, phrase.span, phrase.words, has_positions).bytes
      )

  var lines = aside_lines(source, passage.aside, has_positions)
  lines.add(ending_line(source, passage.ending, has_positions))
  for phrase in passage.phrases {
    lines.add(line(source, phrase.span, phrase.words, has_positions))
  }

  lines
}

fn aside_lines(source: Source, aside: Aside?, has_positions: Bool) -> Text {
  claim result
    == if aside is some(own) {
      ending_line(source, own.ending, has_positions).bytes
        + line(source, own.phrase.span, own.phrase.words, has_positions)
    } else {
      []
    }

  said = aside else return ""
  ending_line(source, said.ending, has_positions)
    + line(source, said.phrase.span, said.phrase.words, has_positions)
}

fn ending_line(source: Source, ending: Ending?, has_positions: Bool) -> Text {
  claim result
    == if ending is some(said) {
      line(source, said.span, said.words(), has_positions).bytes
    } else {
      []
    }

  said = ending else return ""
  line(source, said.span, said.words(), has_positions)
}

fn optional_line(source: Source, phrase: Phrase?, has_positions: Bool) -> Text {
  claim result
    == if phrase is some(said) {
      line(source, said.span, said.words, has_positions).bytes
    } else {
      []
    }

  said = phrase else return ""
  line(source, said.span, said.words, has_positions)
}

// The full stop makes a speech system pause.
fn line(source: Source, span: Span, words: Str, has_positions: Bool) -> Text {
  // Only a range and a tab can come before the words.
  claim result.ends_with("{words}.\n")
  claim result.size
    == words.size + 2 + if has_positions { range_of(source, span).size + 1 } else { 0 }

  if has_positions { "{range_of(source, span)}\t{words}.\n" } else { "{words}.\n" }
}

fn range_of(source: Source, span: Span) -> Text {
  "{source.position_of(span.start)}-{source.position_of(span.end)}"
}
