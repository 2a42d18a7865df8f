// Decides which entries and which comment a listener wants to hear, given where their cursor is.
import ./comments { Comment }
import ./outline { Entry }
import ./source { Source, Span }

// Returns the entry that an offset is in. Between entries it's the next one, unless the offset is
// on the line where the one before ends, as in a comment beside it. After them all, it's the last.
pub fn focus_of(source: Source, entries: [Entry], offset: Size) -> Size {
  require not entries.is_empty()

  // If the offset is in an entry, and past all the earlier ones, that entry is chosen.
  claim every at, entry in entries {
    if start_of(entry) <= offset < end_of(entry)
        and every earlier in entries[..at] { end_of(earlier) <= offset } {
      result == at
    }
  }

  next = entries.find_where(entry => entry.span().end > offset) else return entries.size - 1
  line = source.line_of(offset)
  is_beside_previous = next > 0 and source.line_of(entries[next - 1].span().end) == line
  if is_beside_previous and source.line_of(entries[next].span().start) > line {
    next - 1
  } else {
    next
  }
}

pub fn comment_on_line(source: Source, comments: [Comment], offset: Size) -> Comment? {
  claim if result is some(chosen) {
    comments.has(chosen) and source.line_of(chosen.span.start) == source.line_of(offset)
  } else {
    every comment in comments { source.line_of(comment.span.start) != source.line_of(offset) }
  }

  line = source.line_of(offset)
  comments.first_where(comment => source.line_of(comment.span.start) == line)
}

// Marks each entry that has a line within `reach` lines of the focus. With no reach, all are near.
pub fn near_entries(source: Source, entries: [Entry], focus: Size, reach: Int?) -> List<Bool> {
  require focus < entries.size

  claim result.size == entries.size
  claim every at, entry in entries {
    result[at] == is_within_reach(source, entry, entries[focus], reach)
  }

  limit = reach else return List.filled(entries.size, true)
  center = entries[focus].span()
  entries.map(entry => lines_between(source, entry.span(), center) <= limit)
}

pub spec fn is_within_reach(source: Source, entry: Entry, center: Entry, reach: Int?) -> Bool {
  limit = reach else return true
  source.line_of(start_of(entry)) <= source.line_of(end_of(center)) + limit
    and source.line_of(end_of(entry)) >= source.line_of(start_of(center)) - limit
}

spec fn start_of(entry: Entry) -> Size {
  match entry.content {
    :code(terms) => terms[0].span.start
    :broken_line(line) => line.span.start
  }
}

spec fn end_of(entry: Entry) -> Size {
  match entry.content {
    :code(terms) => terms[terms.size - 1].span.end
    :broken_line(line) => line.span.end
  }
}

fn lines_between(source: Source, a: Span, b: Span) -> Int {
  max(
    source.line_of(a.start) - source.line_of(b.end),
    source.line_of(b.start) - source.line_of(a.end),
  )
}

// Marks the entries to read: the focus, those that are near it, and the headers that they're under.
pub fn heard_entries(entries: [Entry], focus: Size, is_near: [Bool]) -> List<Bool> {
  require focus < entries.size and is_near.size == entries.size
  require every at, entry in entries {
    if entry.parent is some(parent) { parent < at }
  }

  claim result.size == entries.size and result[focus]
  claim every at, near in is_near {
    if near { result[at] }
  }

  // No statement is heard without the header of its block, and so on outward.
  claim every at, entry in entries {
    if result[at] and entry.parent is some(parent) { result[parent] }
  }

  // Nothing else is heard.
  claim every at in 0..entries.size {
    if result[at] and at != focus and not is_near[at] {
      any inside, entry in entries { entry.parent == at and result[inside] }
    }
  }

  var is_heard = copy is_near
  is_heard[focus] = true
  for at, entry in reverse entries {
    if is_heard[at] and entry.parent is some(parent) { is_heard[parent] = true }
  }

  is_heard
}
