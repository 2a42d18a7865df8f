// What it means for a list of entries to be nested as a file's blocks are. It's for claims alone.
import ./outline { Entry }

// Each entry's parent is a header one step further out, and nothing between them leaves its block.
pub spec fn is_nested(entries: [Entry]) -> Bool {
  every at, entry in entries {
    belongs_at(entries, at, rank(entry), entry.parent)
      and (entry.opens is none or not entry.role.is_branch)
  }
}

// A branch ranks between its statement's first header and the statements in their blocks.
pub spec fn rank(entry: Entry) -> Int {
  2 * entry.depth + if entry.role.is_branch { 1 } else { 0 }
}

// Whether an entry of this rank and parent can come after the first `at` entries.
pub spec fn belongs_at(entries: [Entry], at: Int, own_rank: Int, parent: Size?) -> Bool {
  header = parent else return own_rank == 0
  header < at <= entries.size
    and is_header_of(entries[header], own_rank)
    and every between in header + 1..at { rank(entries[between]) >= own_rank }
}

pub spec fn is_header_of(header: Entry, own_rank: Int) -> Bool {
  if header.role.is_branch { return own_rank == rank(header) + 1 }
  header.opens is not none and rank(header) < own_rank <= rank(header) + 2
}

// Whether `after` is `before` and then entries of at least this rank.
pub spec fn adds_within(before: [Entry], after: [Entry], lowest: Int) -> Bool {
  before.is_prefix_of(after) and every at in before.size..after.size { rank(after[at]) >= lowest }
}
