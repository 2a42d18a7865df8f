// Why comparing depths keeps a summary in its block.
part of summaries

proof fn ends_with_its_block(entries: [Entry], is_heard: [Bool], stretch: Stretch) {
  require is_nested(entries), has_all_headers(entries, is_heard), is_uniform(stretch, is_heard)
  require has_heard_parent(entries[stretch.from], is_heard)
  require every at in stretch.from..stretch.to { rank(entries[at]) >= rank(entries[stretch.from]) }
  require stretch.is_heard
    or stretch.to == entries.size
    or is_heard[stretch.to]
    or rank(entries[stretch.to]) < rank(entries[stretch.from])
  claim fills_its_block(entries, is_heard, stretch)
  claim stretch.to == entries.size or has_heard_parent(entries[stretch.to], is_heard)

  if stretch.to < entries.size
      and not is_heard[stretch.to]
      and entries[stretch.to].parent is some(parent)
      and parent < stretch.from {
    nesting.outer_header_is_heard(entries, is_heard, parent, stretch.from)
  }
}
