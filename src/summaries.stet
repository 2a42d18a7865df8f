// Gathers the entries that a reading leaves out, and says how many statements they are.
import ./detail { Detail }
import ./names
import ./outline { Entry }

const most_named_blocks = 3

// One entry that's heard, or a run of entries that one summary stands for.
pub data Stretch { from: Size, to: Size, is_heard: Bool }

pub fn stretches_of(entries: [Entry], is_heard: [Bool]) -> List<Stretch> {
  require is_heard.size == entries.size

  var stretches = List<Stretch>(), from = 0
  while from < entries.size {
    var to = from + 1
    while not is_heard[from]
        and to < entries.size
        and not is_heard[to]
        and shares_summary(entries[from], entries[to]) {
      to += 1
    }

    stretches.push(Stretch { from, to, is_heard: is_heard[from] })
    from = to
  }

  stretches
}

// A summary stays in the block where it starts, so that it doesn't hide where that block ends. One
// that starts at a branch stays in that branch's statement.
fn shares_summary(first: Entry, later: Entry) -> Bool {
  if later.depth != first.depth { return later.depth > first.depth }
  later.role.is_branch or not first.role.is_branch
}

pub fn summary_of(left_out: [Entry], detail: Detail) -> Text {
  count = left_out.count(entry => entry.role.is_statement)
  noun = if count == 1 { "statement" } else { "statements" }
  "{count} {noun} left out{contents_of(left_out, detail)}"
}

fn contents_of(left_out: [Entry], detail: Detail) -> Text {
  depth = left_out[0].depth
  if left_out[0].role.is_branch {
    branches = left_out.count(entry => entry.depth == depth)
    return ", in {branches.with_noun("branch", "branches")}"
  }

  blocks = left_out.filter_map(entry => if entry.depth == depth { entry.opens } else { none })
  if blocks.is_empty() or detail == :brief { return "" }

  var titles = blocks.first_items(most_named_blocks).map(block => match block.name {
    some(name) => "{block.word} {names.say_name(name, detail)}"
    none => "{block.word} block"
  })

  if blocks.size > titles.size {
    titles.push("and {(blocks.size - titles.size).with_noun("more block")}")
  }

  ", including {titles.join(", ")}"
}
