// A parsed file, as a tree with the kinds and field names that Python's ast module documents.
import ./comments { Comment, comments_in }
import ./python { Item, Parsed, Python }
import ./source { Source, Span }

// A draft's blocks can hold two things that Python's can't. Neither has a `kind`.
pub type Origin =
  | python
  | broken_line  // its `text` is that line. Its span and its "body" take in all that's under it
  | empty_block  // holds a block's place, or an `else` with nothing under it would be lost

// Apart from `children` and `origin`, the fields are those of a python.Item.
pub data Node {
  kind: Text,
  field: Text,
  span: Span,
  text: Text,
  codes: List<u32>,
  children: List<Node>,
  origin: Origin = :python,
}

// What Python says about a draft. `span` is the whole of that line.
pub data Mistake { line: Int, span: Span, message: Text }

pub data File { source: Source, module: Node, comments: List<Comment>, mistake: Mistake? = none }

// Fails with a python.Refusal if the bytes aren't valid Python.
pub fn parse(bytes: [u8]) -> File {
  parsed = ask_python(bytes)
  source = Source.new(parsed.text, strings_in(parsed.items))
  comments = comments_in(parsed.text, [])
  File { source, module: assemble(take parsed.items), comments }
}

pub data Excerpt { module: Node, strings: List<Span> }

// Parses one span of a file's text, between some code that isn't in the file. The positions are the
// file's, and what was added is at the edges of the span. It fails as `parse` does.
pub fn parse_excerpt(before: Str, text: Str, span: Span, after: Str) -> Excerpt {
  // At the very top, Python would pass over a byte-order mark.
  top = "\n{before}"
  var parsed = ask_python("{top}{text[span.start..span.end]}{after}")
  for edit entry in parsed.items {
    Span { start, end } = entry.0.span
    entry.0.span = Span { start: within(span, start - top.size), end: within(span, end - top.size) }
  }

  Excerpt { strings: strings_in(parsed.items), module: assemble(take parsed.items) }
}

fn within(span: Span, offset: Int) -> Size { (span.start + offset).clamp(span.start, span.end) }

fn ask_python(bytes: [u8]) -> Parsed {
  match Python.parse(bytes) {
    :parsed(parsed) => parsed
    :refused(refusal) => fail refusal
  }
}

fn strings_in(items: [(Item, Size)]) -> List<Span> {
  var strings = items.filter_map(((item, _)) => string_span(item))
  strings.dedup()
  strings
}

fn string_span(item: Item) -> Span? {
  is_literal = item.field == "value" and item.kind is "str" | "bytes"
  if is_literal or item.kind == "JoinedStr" { item.span } else { none }
}

fn assemble(take items: List<(Item, Size)>) -> Node {
  var finished = List<Node>()
  for (item, child_count) in take items {
    Item { kind, field, span, text, codes } = take item
    children = finished.split_off(finished.size - child_count)
    finished.push(Node { kind, field, span, text, codes, children })
  }

  finished.pop() else panic("a parsed file has a module")
}

pub fn Node.optional(self, field: Str) -> read Node? {
  @children.first_where(child => child.field == field)
}

pub fn Node.child(self, field: Str) -> read Node {
  @optional(field) else panic("Python's grammar requires this field")
}

// Returns the items of a field that's a list. They're always side by side.
pub fn Node.list(self, field: Str) -> [Node] {
  first = @children.find_where(child => child.field == field) else @children.size
  @children[first..first + @children.count(child => child.field == field)]
}

// Returns what's in one of a statement's blocks, or none if it has no such block. Only a draft's
// can be empty.
pub fn Node.block(self, field: Str) -> [Node]? {
  nodes = @list(field)
  first = try nodes.first()
  if first.origin is :empty_block { nodes[..0] } else { nodes }
}
