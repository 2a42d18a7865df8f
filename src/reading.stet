// Puts a whole reading together, a passage at a time.
part proofs/reading

import ./blocks { Ending, OpenBlock }
import ./comments { Comment }
import ./detail { Detail }
import ./gist
import ./grouping
import ./listener { Links, Shape, blank, blank_links, shape_of }
import ./nearness
import ./nesting { encloses }
import ./outline { Block, BrokenLine, Entry, Terms }
import ./parts { Segment }
import ./rejoining { gathered, joined, rejoined, restored, restored_links }
import ./source { Source, Span }
import ./strings
import ./summaries { Stretch }
import ./syntax { File, Mistake }
import ./terms { Term }
import ./wording

pub data Phrase { span: Span, words: Text }

// What's said for a comment, after the end of any blocks that it isn't in.
pub data Aside { ending: Ending?, phrase: Phrase }

// What's said for one entry or one summary. Its phrases come after any comment that's just before
// it, and then the end of any blocks that it isn't in.
pub data Passage { stretch: Stretch, aside: Aside?, ending: Ending?, phrases: List<Phrase> }

// All that's said for a file, in order.
pub data Reading {
  mistake: Phrase? = none,  // why Python can't parse a draft
  passages: List<Passage>,
  last_aside: Aside?,             // a comment that no entry follows
  no_statements: Phrase? = none,  // said if there are no passages
}

pub data Request { offset: Size, detail: Detail, reach: Int? }

pub fn reading_of(file: File, request: Request) -> Reading {
  // It reads this file's entries and the comment on the cursor's line, for this request.
  claim any outline.entries_of(given) returned laid_out {
    given == file and any read_entries(source, read_out, chosen, asked) returned whole {
      (source, read_out, asked) == (file.source, laid_out, request)
        and chosen == nearness.comment_on_line(file.source, file.comments, request.offset)
        and result.passages == whole.passages
        and result.last_aside == whole.last_aside
    }
  }

  // A draft's says that it doesn't parse, and no other file's does.
  claim if file.mistake is some(mistake) {
    result.mistake == mistake_phrase(mistake)
  } else {
    result.mistake is none
  }

  // Only a file with no entries is said to have no statements.
  claim if result.passages.is_empty() {
    result.no_statements is some(phrase) and phrase.words == "no statements"
  } else {
    result.no_statements is none
  }

  entries = outline.entries_of(file)
  comment = nearness.comment_on_line(file.source, file.comments, request.offset)
  var whole = read_entries(file.source, entries, comment, request)
  whole.mistake = file.mistake.map(mistake => mistake_phrase(mistake))
  whole.no_statements = if whole.passages.is_empty() {
    Phrase { span: file.module.span, words: "no statements" }
  } else {
    none
  }

  whole
}

fn mistake_phrase(mistake: Mistake) -> Phrase {
  // It gives the line's number, and all of Python's message.
  claim result.span == mistake.span
  claim result.words
    == "can't parse line ".bytes
      + signed_decimal(mistake.line)
      + ", "
      + strings.say_string(strings.codes_of(mistake.message), :full)

  message = strings.say_string(strings.codes_of(mistake.message), :full)
  Phrase { span: mistake.span, words: "can't parse line {mistake.line}, {message}" }
}

fn read_entries(source: Source, entries: [Entry], comment: Comment?, request: Request) -> Reading {
  proved require nesting.is_nested(entries)
  spec cursor = if entries.is_empty() {
    0
  } else {
    nearness.focus_of(source, entries, request.offset)
  }

  // Each entry is in exactly one passage, in order.
  claim summaries.covers(result.passages.map(passage => passage.stretch), entries.size)

  // A passage says one entry, or begins with the exact number of statements that it leaves out
  // and ends with the exact number of any broken lines.
  claim every passage in result.passages {
    if passage.stretch.is_heard {
      passage.stretch.to == passage.stretch.from + 1
        and passage.phrases == phrases_of_entry(
          entries[passage.stretch.from],
          request.detail,
          passage.stretch.from == cursor,
        )
    } else {
      is_summary(passage, entries)
    }
  }

  // It never leaves out the cursor's entry, a header around that, or an entry that's within reach.
  claim every passage in result.passages {
    every at in passage.stretch.from..passage.stretch.to {
      if at == cursor
          or encloses(entries, at, cursor)
          or nearness.is_within_reach(source, entries[at], entries[cursor], request.reach) {
        passage.stretch.is_heard
      }
    }
  }

  // A listener who keeps track of headers and end words knows which block each passage is in.
  // That includes the end words before a comment, which never end a block that isn't open.
  claim open_blocks(result.passages, entries) is some(at_end)
    and after_aside(at_end, result.last_aside) is not none

  // A comment is said exactly once. With none, there's no aside, and so no end word is moved.
  claim result.passages.count(passage => passage.aside is not none)
      + (if result.last_aside is none { 0 } else { 1 })
    == if comment is none { 0 } else { 1 }
  claim says_only(result.last_aside, comment, request.detail)
    and every passage in result.passages { says_only(passage.aside, comment, request.detail) }

  if entries.is_empty() { return finished([], comment, entries, [], request.detail) }

  focus = nearness.focus_of(source, entries, request.offset)
  is_near = nearness.near_entries(source, entries, focus, request.reach)
  is_heard = nearness.heard_entries(entries, focus, is_near)
  prove every at in 0..focus {
    if encloses(entries, at, focus) { is_heard[at] }
  } by {
    nesting.outer_header_is_heard(entries, is_heard, at, focus)
  }

  stretches = summaries.stretches_of(entries, is_heard)
  var passages = List<Passage>(), open = List<Block>(), unsaid = comment
  for at, stretch in stretches {
    invariant passages.map(passage => passage.stretch) == stretches[..at]
    invariant unsaid is none or unsaid == comment
    invariant passages.count(passage => passage.aside is not none)
      == if comment is not none and unsaid is none { 1 } else { 0 }
    invariant open_blocks(passages, entries) is some(believed)
      and blocks.has_same_words(believed, open)
      and blocks.knows_headers(
        believed,
        entries,
        is_heard,
        if at == 0 { 0 } else { stretches[at - 1].to },
      )

    entry = entries[stretch.from]
    kept = blocks.kept_for_entry(entry)
    spec believed = open_blocks(passages, entries) else []
    spec open_before_aside = open
    var aside: Aside? = none
    if unsaid is some(due) and due.span.start < entry.span().start {
      aside = aside_of(due, entries, edit open, kept, request.detail)
      proof blocks.ending_is_understood(believed, open_before_aside, aside?.ending, open.size)
      unsaid = none
    }

    spec was_open = open
    ending = blocks.end_blocks(edit open, kept)
    proof blocks.ending_is_understood(believed[..was_open.size], was_open, ending, kept)
    proof blocks.keeps_track(believed, entries, is_heard, stretch.from, stretch.to)
    if stretch.is_heard and entry.opens is some(block) { open.push(block) }

    phrases = if stretch.is_heard {
      phrases_of_entry(entry, request.detail, is_here: stretch.from == focus)
    } else {
      [summary_phrase(entries[stretch.from..stretch.to], request.detail)]
    }

    passages.push(Passage { stretch, aside, ending, phrases })
  }

  finished(passages, unsaid, entries, open, request.detail)
}

// A comment that's still unsaid comes after all the passages.
fn finished(
  take passages: List<Passage>,
  unsaid: Comment?,
  entries: [Entry],
  take open: List<Block>,
  detail: Detail,
) -> Reading {
  last = unsaid else return Reading { passages, last_aside: none }
  last_aside = aside_of(last, entries, edit open, 0, detail)
  Reading { passages, last_aside }
}

// The entry after the comment needs the first `needed` of the open blocks.
fn aside_of(
  comment: Comment,
  entries: [Entry],
  edit open: List<Block>,
  needed: Size,
  detail: Detail,
) -> Aside {
  claim result.phrase == comment_phrase(comment, detail)
  claim open.is_prefix_of(old open) and blocks.ends_all_after(result.ending, old open, open.size)

  is_in_entry = entries.any(entry => entry.span().start < comment.span.start < entry.span().end)
  kept = if comment.indent_width is some(width) and not is_in_entry {
    blocks.kept_for_comment(open, width, needed)
  } else {
    open.size
  }

  Aside { ending: blocks.end_blocks(edit open, kept), phrase: comment_phrase(comment, detail) }
}

fn comment_phrase(comment: Comment, detail: Detail) -> Phrase {
  claim result.span == comment.span
  claim result.words
    == "comment, ".bytes + strings.say_string(strings.codes_of(comment.text), detail)

  text = strings.say_string(strings.codes_of(comment.text), detail)
  Phrase { span: comment.span, words: "comment, {text}" }
}

spec fn says_only(aside: Aside?, comment: Comment?, detail: Detail) -> Bool {
  said = aside else return true
  comment is some(own) and said.phrase == comment_phrase(own, detail)
}

spec fn is_summary(passage: Passage, entries: [Entry]) -> Bool {
  Stretch { from, to, .. } = passage.stretch
  from < to <= entries.size
    and passage.phrases is [phrase]
    and summaries.begins_with_count(phrase.words, entries[from..to])
    and summaries.ends_with_broken_count(phrase.words, entries[from..to])
    and every at in from..to { summaries.is_in_same_block(entries, from, at) }
}

// The blocks that a listener has open after these passages, or none if they've misplaced one.
spec fn open_blocks(passages: [Passage], entries: [Entry]) -> [OpenBlock]? {
  last = passages.last() else return some([])
  entry = try entries.get(last.stretch.from)
  earlier = try open_blocks(passages[..passages.size - 1], entries)
  open = try blocks.after_ending(try after_aside(earlier, last.aside), last.ending)
  if not blocks.seems_under(open, entry.role.is_branch, entry.parent) { return none }
  blocks.after_entry(open, entry, last.stretch.from, last.stretch.is_heard)
}

spec fn after_aside(open: [OpenBlock], aside: Aside?) -> [OpenBlock]? {
  if aside is some(said) { blocks.after_ending(open, said.ending) } else { open }
}

fn summary_phrase(left_out: [Entry], detail: Detail) -> Phrase {
  span = left_out[0].span().through(left_out[left_out.size - 1].span())
  Phrase { span, words: summaries.summary_of(left_out, detail) }
}

fn phrases_of_entry(entry: Entry, detail: Detail, is_here: Bool) -> List<Phrase> {
  // Only the first can be marked.
  spec unmarked = unmarked_phrases(entry, detail)
  claim result.size == unmarked.size and every at, phrase in result {
    phrase.span == unmarked[at].span
      and phrase.words
        == if is_here and at == 0 {
          "here, ".bytes + unmarked[at].words
        } else {
          unmarked[at].words.bytes
        }
  }

  var phrases = unmarked_phrases(entry, detail)
  if is_here { phrases[0].words = "here, {phrases[0].words}" }
  phrases
}

fn unmarked_phrases(entry: Entry, detail: Detail) -> List<Phrase> {
  // Code has each term's phrases, and nothing more unless its block is empty.
  claim if entry.content is :code(terms) {
    spec said = terms.flat_map(term => phrases_of(term, detail))
    if entry.has_empty_block {
      result.size == said.size + 1
        and result[..said.size] == said
        and result[said.size].words == "empty block"
    } else {
      result == said
    }
  }

  // Whatever the detail, a broken line is said to be broken, and then all its text is quoted.
  claim if entry.role == :broken {
    result is [phrase]
      and entry.content is :broken_line(line)
      and phrase.words
        == (if entry.opens is none { "broken line, ".bytes } else { "broken block, ".bytes })
          + strings.say_string(strings.codes_of(line.text), :full)
  }

  match entry.content {
    :code(terms) => code_phrases(terms, entry.has_empty_block, detail)
    :broken_line(line) => [broken_phrase(line, opens_block: entry.opens is not none)]
  }
}

fn code_phrases(terms: Terms, has_empty_block: Bool, detail: Detail) -> List<Phrase> {
  var phrases = terms.flat_map(term => phrases_of(term, detail))
  if has_empty_block {
    phrases.push(Phrase { span: terms[terms.size - 1].span, words: "empty block" })
  }

  phrases
}

fn broken_phrase(line: BrokenLine, opens_block: Bool) -> Phrase {
  label: Str = if opens_block { "broken block" } else { "broken line" }
  text = strings.say_string(strings.codes_of(line.text), :full)
  Phrase { span: line.span, words: "{label}, {text}" }
}

// At normal and full detail, two statements whose phrases have the same words have the same
// operators and grouping, whatever their names, numbers and strings are, and however they're split.
pub proof fn never_the_same_phrases(a: Term, b: Term, detail: Detail) {
  require detail != :brief
  claim if phrases_of(a, detail) returns said {
    if phrases_of(b, detail) returns other {
      not has_same_words(said, other) or blank(shape_of(a)) == blank(shape_of(b))
    }
  }

  if phrases_of(a, detail) returns said {
    if phrases_of(b, detail) returns other {
      if has_same_words(said, other) { statements_match(a, said, b, other) }
    }
  }
}

spec fn has_same_words(a: [Phrase], b: [Phrase]) -> Bool {
  a.size == b.size and every at, phrase in a { phrase.words == b[at].words }
}

fn phrases_of(term: Term, detail: Detail) -> List<Phrase> {
  claim result.size > 0 and (detail == :brief or says_whole(result, term))

  segments = parts.split(if detail == :brief { gist.gist_of(term) } else { term })
  segments.map(segment => Phrase {
    span: segment.term.span,
    words: wording.words_of_segment(segment, detail),
  })
}
