// Decides which entries of a file a listener wants to hear, given where their cursor is.
import ./outline { Entry }
import ./source { Source }

// Returns the entry that an offset is in. Between entries it's the next one, unless the offset is
// on the line where the one before ends, as in a comment beside it. After them all, it's the last.
pub fn focus_of(source: Source, entries: [Entry], offset: Size) -> Size {
  require not entries.is_empty()

  next = entries.find_where(entry => entry.span().end > offset) else return entries.size - 1
  line = source.line_of(offset)
  is_beside_previous = next > 0 and source.line_of(entries[next - 1].span().end) == line
  if is_beside_previous and source.line_of(entries[next].span().start) > line {
    next - 1
  } else {
    next
  }
}
