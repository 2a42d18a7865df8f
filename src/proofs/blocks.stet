// Why a listener's open blocks are always the right ones.
part of blocks

pub spec fn blocks_kept(next: Entry) -> Int {
  next.depth + if next.role.is_branch { 1 } else { 0 }
}

pub spec fn ends_all_after(ending: Ending?, open: [Block], kept: Int) -> Bool {
  words = ending else return kept == open.size
  0 <= kept < open.size
    and words.word == open[kept].word
    and words.count == open[kept..].count(block => block.word == words.word)
}

pub spec fn has_same_words(believed: [OpenBlock], open: [Block]) -> Bool {
  believed.size == open.size and every at, block in open { believed[at].word == block.word }
}

pub proof fn ending_is_understood(
  believed: [OpenBlock],
  open: [Block],
  ending: Ending?,
  kept: Int,
) {
  require has_same_words(believed, open), ends_all_after(ending, open, kept)
  claim after_ending(believed, ending) == believed[..kept]

  if ending is some(words) { end_words_are_understood(believed, open, words.word, kept) }
}

proof fn end_words_are_understood(believed: [OpenBlock], open: [Block], word: Str, kept: Int) {
  require has_same_words(believed, open), 0 <= kept < open.size, open[kept].word == word
  decreases open.size
  claim after_end_words(believed, word, open[kept..].count(block => block.word == word))
    == believed[..kept]

  spec last = open.size - 1
  if kept < last {
    end_words_are_understood(believed[..last], open[..last], word, kept)
  }
}

// After the first `done` entries, the listener has each header that was heard and whose block may
// still go on.
pub spec fn knows_headers(
  believed: [OpenBlock],
  entries: [Entry],
  is_heard: [Bool],
  done: Int,
) -> Bool {
  0 <= done <= entries.size and is_heard.size == entries.size and every at in 0..done {
    if is_heard[at] { knows_header(believed, entries, at, done) }
  }
}

pub spec fn knows_header(believed: [OpenBlock], entries: [Entry], at: Int, done: Int) -> Bool {
  if not (0 <= at < done <= entries.size) { return false }
  header = entries[at]
  block = believed.get(header.depth)
  has_more_branches = header.opens is not none and stays_above(entries, at, done, rank(header))
  has_more_statements = (header.opens is not none or header.role.is_branch)
    and stays_above(entries, at, done, 2 * header.depth + 1)
  (not has_more_branches or (block is some(own) and own.first == at))
    and (not has_more_statements or (block is some(own) and own.latest == at))
}

pub spec fn stays_above(entries: [Entry], at: Int, done: Int, floor: Int) -> Bool {
  0 <= at and done <= entries.size and every later in at + 1..done { rank(entries[later]) > floor }
}

// The listener places the entry at `from` rightly, and still knows the headers after the stretch
// that it begins.
pub proof fn keeps_track(
  believed: [OpenBlock],
  entries: [Entry],
  is_heard: [Bool],
  from: Int,
  to: Int,
) {
  require is_nested(entries), knows_headers(believed, entries, is_heard, from)
  require from < to <= entries.size, has_heard_parent(entries[from], is_heard)
  require every at in from + 1..to { not is_heard[at] }
  claim blocks_kept(entries[from]) <= believed.size
  claim seems_under(
    believed[..blocks_kept(entries[from])],
    entries[from].role.is_branch,
    entries[from].parent,
  )
  claim knows_headers(
    after_entry(believed[..blocks_kept(entries[from])], entries[from], from, is_heard[from]),
    entries,
    is_heard,
    to,
  )
}
