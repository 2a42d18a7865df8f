// What it means for a list of entries to be nested as a file's blocks are. It's for claims alone.
import ./outline { Entry }

// Each entry's parent is a header one step further out, and nothing between them leaves its block.
pub spec fn is_nested(entries: [Entry]) -> Bool {
  every at, entry in entries {
    belongs_at(entries, at, rank(entry), entry.parent)
      and (entry.opens is none or not entry.role.is_branch)
  }
}

// A branch ranks between its statement's first header and the statements in their blocks.
pub spec fn rank(entry: Entry) -> Int {
  2 * entry.depth + if entry.role.is_branch { 1 } else { 0 }
}

// Whether an entry of this rank and parent can come after the first `at` entries.
pub spec fn belongs_at(entries: [Entry], at: Int, own_rank: Int, parent: Size?) -> Bool {
  header = parent else return own_rank == 0
  header < at <= entries.size
    and is_header_of(entries[header], own_rank)
    and every between in header + 1..at { rank(entries[between]) >= own_rank }
}

pub spec fn is_header_of(header: Entry, own_rank: Int) -> Bool {
  if header.role.is_branch { return own_rank == rank(header) + 1 }
  header.opens is not none and rank(header) < own_rank <= rank(header) + 2
}

// Whether `after` is `before` and then entries of at least this rank.
pub spec fn adds_within(before: [Entry], after: [Entry], lowest: Int) -> Bool {
  before.is_prefix_of(after) and every at in before.size..after.size { rank(after[at]) >= lowest }
}

// Whether the entry at `at` is in a header's block or among its branches, at any depth.
pub spec fn encloses(entries: [Entry], header: Int, at: Int) -> Bool {
  0 <= header < at < entries.size
    and every inside in header + 1..at + 1 { rank(entries[inside]) > rank(entries[header]) }
}

pub spec fn has_heard_parent(entry: Entry, is_heard: [Bool]) -> Bool {
  if entry.parent is some(parent) { parent < is_heard.size and is_heard[parent] } else { true }
}

pub spec fn has_all_headers(entries: [Entry], is_heard: [Bool]) -> Bool {
  is_heard.size == entries.size and every at, entry in entries {
    if is_heard[at] { has_heard_parent(entry, is_heard) }
  }
}

pub proof fn outer_header_is_heard(entries: [Entry], is_heard: [Bool], header: Int, at: Int) {
  require is_nested(entries), has_all_headers(entries, is_heard)
  require encloses(entries, header, at), has_heard_parent(entries[at], is_heard)
  decreases at
  claim is_heard[header]

  if entries[at].parent is some(parent) and parent > header {
    outer_header_is_heard(entries, is_heard, header, parent)
  }
}
