// Gathers the entries that a reading leaves out, and says how many statements and broken lines they
// are.
part proofs/summaries

import ./detail { Detail }
import ./names
import ./nesting { has_all_headers, has_heard_parent, is_nested, rank }
import ./outline { Entry }

const most_named_blocks = 3

// One entry that's heard, or a run of entries that one summary stands for.
pub data Stretch { from: Size, to: Size, is_heard: Bool }

pub fn stretches_of(entries: [Entry], is_heard: [Bool]) -> List<Stretch> {
  require is_heard.size == entries.size
  proved require is_nested(entries) and has_all_headers(entries, is_heard)

  // Each entry is in exactly one stretch, in order, and a summary stands for none that's heard.
  claim covers(result, entries.size)
  claim every stretch in result { is_uniform(stretch, is_heard) }

  // The summaries add up to all the statements that aren't heard.
  claim result.sum(stretch => summarized(entries, stretch))
    == unheard(entries, is_heard, entries.size)

  // A summary stays inside one block, whose header is heard, and goes as far as it can.
  claim every stretch in result { fills_its_block(entries, is_heard, stretch) }

  var stretches = List<Stretch>(), from = 0
  while from < entries.size {
    // The stretches so far leave no gap.
    invariant covers(stretches, from) and from <= entries.size

    // The next begins under a header that's heard.
    invariant from == entries.size or has_heard_parent(entries[from], is_heard)

    // Each so far goes as far as its block allows.
    invariant every stretch in stretches { fills_its_block(entries, is_heard, stretch) }

    var to = from + 1
    while not is_heard[from]
        and to < entries.size
        and not is_heard[to]
        and shares_summary(entries[from], entries[to]) {
      invariant unheard(entries, is_heard, to)
        == unheard(entries, is_heard, from)
          + summarized(entries, Stretch { from, to, is_heard: is_heard[from] })

      // Nothing in the run is further out than its first entry.
      invariant every at in from..to { rank(entries[at]) >= rank(entries[from]) }

      to += 1
    }

    proof ends_with_its_block(entries, is_heard, Stretch { from, to, is_heard: is_heard[from] })
    stretches.push(Stretch { from, to, is_heard: is_heard[from] })
    from = to
  }

  stretches
}

pub spec fn covers(stretches: [Stretch], size: Int) -> Bool {
  if stretches.is_empty() { return size == 0 }
  stretches[0].from == 0
    and stretches[stretches.size - 1].to == size
    and every at in 1..stretches.size { stretches[at].from == stretches[at - 1].to }
}

pub spec fn is_uniform(stretch: Stretch, is_heard: [Bool]) -> Bool {
  stretch.from < stretch.to <= is_heard.size
    and (stretch.to == stretch.from + 1 or not stretch.is_heard)
    and every at in stretch.from..stretch.to { is_heard[at] == stretch.is_heard }
}

pub spec fn fills_its_block(entries: [Entry], is_heard: [Bool], stretch: Stretch) -> Bool {
  Stretch { from, to, .. } = stretch
  if not (from < to <= entries.size and is_heard.size == entries.size) { return false }
  has_heard_parent(entries[from], is_heard)
    and every at in from..to { is_in_same_block(entries, from, at) }
    and (is_heard[from]
      or to == entries.size
      or is_heard[to]
      or not is_in_same_block(entries, from, to))
}

// Whether an entry stands beside the one at `from`, or under a header that's no earlier.
pub spec fn is_in_same_block(entries: [Entry], from: Int, at: Int) -> Bool {
  if not (0 <= from <= at < entries.size) { return false }
  (first, later) = (entries[from], entries[at])
  (later.parent == first.parent and later.role.is_branch == first.role.is_branch)
    or (later.parent is some(parent) and parent >= from)
}

spec fn summarized(entries: [Entry], stretch: Stretch) -> Int {
  if stretch.is_heard or not (stretch.from <= stretch.to <= entries.size) { return 0 }
  entries[stretch.from..stretch.to].count(entry => entry.role.is_statement)
}

// How many of the first `size` entries are statements that aren't heard.
spec fn unheard(entries: [Entry], is_heard: [Bool], size: Int) -> Int {
  if not (0 < size <= min(entries.size, is_heard.size)) { return 0 }
  is_missed = entries[size - 1].role.is_statement and not is_heard[size - 1]
  unheard(entries, is_heard, size - 1) + if is_missed { 1 } else { 0 }
}

// A summary stays in the block where it starts, so that it doesn't hide where that block ends. One
// that starts at a branch stays in that branch's statement.
fn shares_summary(first: Entry, later: Entry) -> Bool {
  if later.depth != first.depth { return later.depth > first.depth }
  later.role.is_branch or not first.role.is_branch
}

pub fn summary_of(left_out: [Entry], detail: Detail) -> Text {
  require not left_out.is_empty()

  claim begins_with_count(result, left_out) and ends_with_broken_count(result, left_out)

  count = left_out.count(entry => entry.role.is_statement)
  words =
    "{names.say_count(count, "statement", "statements")} left out{contents_of(left_out, detail)}"
  broken = left_out.count(entry => entry.role == :broken)
  if broken == 0 { return words }
  "{words}, plus {names.say_count(broken, "broken line", "broken lines")}"
}

pub spec fn begins_with_count(words: [u8], left_out: [Entry]) -> Bool {
  count = left_out.count(entry => entry.role.is_statement)
  noun: Str = if count == 1 { " statement" } else { " statements" }
  (signed_decimal(count) + noun + " left out").is_prefix_of(words)
}

pub spec fn ends_with_broken_count(words: [u8], left_out: [Entry]) -> Bool {
  count = left_out.count(entry => entry.role == :broken)
  noun: Str = if count == 1 { " broken line" } else { " broken lines" }
  ending = ", plus ".bytes + signed_decimal(count) + noun
  count == 0 or (ending.size <= words.size and words[words.size - ending.size..] == ending)
}

fn contents_of(left_out: [Entry], detail: Detail) -> Text {
  depth = left_out[0].depth
  if left_out[0].role.is_branch {
    branches = left_out.count(entry => entry.depth == depth)
    return ", in {names.say_count(branches, "branch", "branches")}"
  }

  blocks = left_out.filter_map(entry => if entry.depth == depth { entry.opens } else { none })
  if blocks.is_empty() or detail == :brief { return "" }

  var titles = blocks.first_items(most_named_blocks).map(block => match block.name {
    some(name) => "{block.word} {names.say_name(name, detail)}"
    none => "{block.word} block"
  })

  if blocks.size > titles.size {
    titles.push("and {names.say_count(blocks.size - titles.size, "more block", "more blocks")}")
  }

  ", including {titles.join(", ")}"
}
