// A parsed file, as a tree with the kinds and field names that Python's ast module documents.
import ./python { Item, Python }
import ./source { Source, Span }

// Apart from `children`, the fields are those of a python.Item.
pub data Node {
  kind: Text,
  field: Text,
  span: Span,
  text: Text,
  codes: List<u32>,
  children: List<Node>,
}

pub data File { source: Source, module: Node }

// Fails with a python.Refusal if the bytes aren't valid Python.
pub fn parse(bytes: [u8]) -> File {
  parsed = match Python.parse(bytes) {
    :parsed(parsed) => parsed
    :refused(refusal) => fail refusal
  }

  var strings = parsed.items.filter_map(((item, _)) => string_span(item))
  strings.dedup()
  File { source: Source.new(parsed.text, strings), module: assemble(take parsed.items) }
}

fn string_span(item: Item) -> Span? {
  is_literal = item.field == "value" and item.kind is "str" | "bytes"
  if is_literal or item.kind == "JoinedStr" { item.span } else { none }
}

fn assemble(take items: List<(Item, Size)>) -> Node {
  var finished = List<Node>()
  for (item, child_count) in take items {
    Item { kind, field, span, text, codes } = take item
    children = finished.split_off(finished.size - child_count)
    finished.push(Node { kind, field, span, text, codes, children })
  }

  finished.pop() else panic("a parsed file has a module")
}

pub fn Node.optional(self, field: Str) -> read Node? {
  @children.first_where(child => child.field == field)
}

pub fn Node.child(self, field: Str) -> read Node {
  @optional(field) else panic("Python's grammar requires this field")
}

// Returns the items of a field that's a list. They're always side by side.
pub fn Node.list(self, field: Str) -> [Node] {
  first = @children.find_where(child => child.field == field) else @children.size
  @children[first..first + @children.count(child => child.field == field)]
}
