// Puts a whole reading together, a phrase at a time.
import ./blocks
import ./detail { Detail }
import ./gist
import ./nearness
import ./outline { Block, Entry }
import ./parts
import ./source { Source, Span }
import ./summaries
import ./syntax { File }
import ./terms { Term }
import ./wording

pub data Phrase { span: Span, words: Text }

pub data Request { offset: Size, detail: Detail, reach: Int? }

pub fn read(file: File, request: Request) -> List<Phrase> {
  entries = outline.entries_of(file)
  if entries.is_empty() {
    return [Phrase { span: file.module.span, words: "no statements" }]
  }

  focus = nearness.focus_of(file.source, entries, request.offset)
  is_near = nearness.near_entries(file.source, entries, focus, request.reach)
  is_heard = nearness.heard_entries(entries, focus, is_near)

  var phrases = List<Phrase>(), open = List<Block>()
  for stretch in summaries.stretches_of(entries, is_heard) {
    entry = entries[stretch.from]
    if blocks.end_blocks(edit open, entry) is some(ending) {
      phrases.push(Phrase { span: ending.span, words: ending.words() })
    }

    if not stretch.is_heard {
      span = entry.span().through(entries[stretch.to - 1].span())
      words = summaries.summary_of(entries[stretch.from..stretch.to], request.detail)
      phrases.push(Phrase { span, words })
      continue
    }

    first = phrases.size
    for term in entry.terms { phrases.append(phrases_of(term, request.detail)) }
    if stretch.from == focus { phrases[first].words.insert(0, "here, ") }
    if entry.opens is some(block) { open.push(block) }
  }

  phrases
}

fn phrases_of(term: Term, detail: Detail) -> List<Phrase> {
  pieces = parts.split(if detail == :brief { gist.gist_of(term) } else { term })
  pieces.map(piece => Phrase {
    span: piece.term.span,
    words: wording.words_of_piece(piece, detail),
  })
}

// Writes a line for each phrase. The full stop makes a speech system pause.
pub fn script_of(source: Source, phrases: [Phrase], has_positions: Bool) -> Text {
  var script = ""
  for phrase in phrases {
    if has_positions {
      script.add("{source.position_of(phrase.span.start)}-{source.position_of(phrase.span.end)}\t")
    }

    script.add("{phrase.words}.\n")
  }

  script
}
