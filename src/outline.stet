// Lays a file out as a flat list of its simple statements and headers, in the order they're
// written.
import ./expressions { arguments, bare, expression, field, name, optional_field, parameters }
import ./indents
import ./nesting { adds_within, belongs_at, is_nested }
import ./operators { Operator }
import ./patterns { pattern }
import ./source { Source, Span }
import ./statements { renamed, simple_statement }
import ./syntax { File, Node }
import ./terms { Link, Term, chain, link, nothing, prefix, series }

// A branch is a later header of the same statement, such as an `else` or a `case`. An `elif` is a
// branch, and to Python's ast module it's a statement too. Only a draft has broken lines.
pub table Role | is_statement: Bool | is_branch: Bool {
  statement    | true               | false
  elif         | true               | true
  branch       | false              | true
  broken       | false              | false
}

// A compound statement, from its first header to the end of its last block. `indent_width` is that
// header's.
pub data Block { word: Text, name: Text?, span: Span, indent_width: Int }

// Any decorators, and then a statement or a header.
pub type Terms = List<Term> where it.size > 0

pub data BrokenLine { span: Span, text: Text }

pub type Content = code(Terms) | broken_line(BrokenLine)

pub data Entry {
  role: Role,
  depth: Size,    // how many blocks it's in. A branch has the depth of its first header
  parent: Size?,  // the header of the block that it's in, or for a branch, its first header
  content: Content,
  opens: Block?,
  has_empty_block: Bool = false,
} where (role == :broken) == (content is :broken_line(_))

pub fn Entry.span(self) -> Span {
  match @content {
    :code(terms) => terms[0].span.through(terms[terms.size - 1].span)
    :broken_line(line) => line.span
  }
}

// Where the entries that are being added belong.
data Place { depth: Size, parent: Size? }

pub fn entries_of(file: File) -> List<Entry> {
  claim is_nested(result)

  var entries = List<Entry>()
  add_block(file.source, file.module.list("body"), Place { depth: 0, parent: none }, edit entries)
  entries
}

fn add_block(source: Source, nodes: [Node], place: Place, edit entries: List<Entry>) {
  proved require is_nested(entries)
  proved require belongs_at(entries, entries.size, 2 * place.depth, place.parent)
  claim is_nested(entries) and adds_within(old entries, entries, 2 * place.depth)

  for node in nodes {
    invariant is_nested(entries) and adds_within(old entries, entries, 2 * place.depth)

    entry = if node.origin is :broken_line {
      broken_entry(source, node, place)
    } else {
      statement_entry(source, node, place)
    }

    is_header = entry.opens is not none
    first = Place { depth: place.depth, parent: entries.size }
    entries.push(entry)
    if not is_header { continue }

    if node.block("body") is some(body) {
      add_block(source, body, Place { ..first, depth: place.depth + 1 }, edit entries)
    }

    add_branches(source, node, first, edit entries)
  }
}

// The entry for a simple statement, or for a compound one's first header.
fn statement_entry(source: Source, node: Node, place: Place) -> Entry {
  claim result.role == :statement and result.depth == place.depth and result.parent == place.parent

  Place { depth, parent } = place
  word = block_word(node.kind) else {
    term = simple_statement(source, node)
    return Entry { role: :statement, depth, parent, content: :code([term]), opens: none }
  }

  terms = decorators(source, node) + [first_header(source, node)]
  opens = block_of(source, node, word, terms[0].span)
  has_empty_block = node.block("body") is some([])
  Entry { role: :statement, depth, parent, content: :code(terms), opens, has_empty_block }
}

// A broken line opens a block if anything is under it.
fn broken_entry(source: Source, node: Node, place: Place) -> Entry {
  line = Span { start: node.span.start, end: node.span.start + node.text.size }
  Entry {
    role: :broken,
    depth: place.depth,
    parent: place.parent,
    content: :broken_line(BrokenLine { span: line, text: node.text }),
    opens: if node.children.is_empty() { none } else { block_of(source, node, "broken", line) },
  }
}

fn block_of(source: Source, node: Node, word: Str, first: Span) -> Block {
  Block {
    word,
    name: node.optional("name")?.text,
    span: first.through(node.span),
    indent_width: indents.indent_of_header(source, first.start).width,
  }
}

fn block_word(kind: Str) -> Str? {
  match kind {
    "FunctionDef" | "AsyncFunctionDef" => "function"
    "ClassDef" => "class"
    "If" => "if"
    "For" | "AsyncFor" => "for"
    "While" => "while"
    "With" | "AsyncWith" => "with"
    "Try" | "TryStar" => "try"
    "Match" => "match"
    else => none
  }
}

fn add_branches(source: Source, node: Node, place: Place, edit entries: List<Entry>) {
  proved require is_nested(entries)
  proved require belongs_at(entries, entries.size, 2 * place.depth + 1, place.parent)
  claim is_nested(entries) and adds_within(old entries, entries, 2 * place.depth + 1)

  for case in node.list("cases") {
    invariant is_nested(entries) and adds_within(old entries, entries, 2 * place.depth + 1)

    header = header_at(source, next_keyword(source, "case", entries), case_links(source, case))
    add_branch(source, :branch, header, body_of(case), place, edit entries)
  }

  for handler in node.list("handlers") {
    caught = caught_by(source, handler, is_star: node.kind == "TryStar")
    header = header_at(source, handler.span.start, [link(:except_block, caught)])
    add_branch(source, :branch, header, body_of(handler), place, edit entries)
  }

  if node.list("orelse") is [elif] and source.starts_with(elif.span, "elif") and elif.kind == "If" {
    header = header_at(source, elif.span.start, [link(:elif_block, field(source, elif, "test"))])
    add_branch(source, :elif, header, body_of(elif), place, edit entries)
    return add_branches(source, elif, place, edit entries)
  }

  for (keyword, field_name) in [(Operator.else_block, "orelse"), (:finally_block, "finalbody")] {
    body = node.block(field_name) else continue
    start = next_keyword(source, keyword.words, entries)
    header = header_at(source, start, [link(keyword, silence_at(start))])
    add_branch(source, :branch, header, body, place, edit entries)
  }
}

fn body_of(branch: Node) -> [Node] { branch.block("body") else panic("every branch has a block") }

fn add_branch(
  source: Source,
  role: Role,
  take header: Term,
  body: [Node],
  place: Place,
  edit entries: List<Entry>,
) {
  proved require is_nested(entries) and role.is_branch
  proved require belongs_at(entries, entries.size, 2 * place.depth + 1, place.parent)
  claim is_nested(entries) and adds_within(old entries, entries, 2 * place.depth + 1)

  inside = Place { depth: place.depth + 1, parent: entries.size }
  entries.push(Entry {
    role,
    depth: place.depth,
    parent: place.parent,
    content: :code([header]),
    opens: none,
    has_empty_block: body.is_empty(),
  })

  add_block(source, body, inside, edit entries)
}

fn next_keyword(source: Source, keyword: Str, entries: [Entry]) -> Size {
  source.find(keyword, entries[entries.size - 1].span().end).start
}

fn silence_at(offset: Size) -> Term { nothing(Span { start: offset, end: offset }) }

// A header lasts until the first colon after its last operand.
fn header_at(source: Source, start: Size, take links: List<Link>) -> Term {
  colon = source.find(":", links[links.size - 1].end)
  chain(Span { start, end: colon.end }, silence_at(start), links)
}

fn decorators(source: Source, node: Node) -> List<Term> {
  node.list("decorator_list").map(each => {
    value = expression(source, each)
    prefix(source.with_prefix("@", value.span), :decorator, value)
  })
}

fn first_header(source: Source, node: Node) -> Term {
  start = node.span.start
  header_at(source, start, match node.kind {
    "FunctionDef" => function_links(source, :function, node)
    "AsyncFunctionDef" => function_links(source, :async_function, node)
    "ClassDef" => class_links(source, node)
    "If" => [link(:if_block, field(source, node, "test"))]
    "While" => [link(:while_block, field(source, node, "test"))]
    "For" => loop_links(source, :for_each, node)
    "AsyncFor" => loop_links(source, :async_for_each, node)
    "With" => [link(:with_block, managers(source, node))]
    "AsyncWith" => [link(:async_with_block, managers(source, node))]
    "Try" | "TryStar" => [link(:try_block, silence_at(start))]
    "Match" => [link(:match_block, bare(source, node.child("subject")))]
    else => panic("block_word lists no other statement")
  })
}

// `keyword` is "def" or "class".
fn defined_name(source: Source, keyword: Str, node: Node) -> Term {
  name(source.through_name(source.find(keyword, node.span.start)), node.child("name"))
}

fn function_links(source: Source, keyword: Operator, node: Node) -> List<Link> {
  var links: List<Link> = [link(keyword, defined_name(source, "def", node))]
  if parameters(source, node.child("args")) is some(taken) { links.push(link(:taking, taken)) }
  if node.optional("returns") is some(hint) {
    links.push(link(:returning, expression(source, hint)))
  }

  links
}

fn class_links(source: Source, node: Node) -> List<Link> {
  var links: List<Link> = [link(:class, defined_name(source, "class", node))]
  bases = arguments(source, node, "bases")
  if not bases.is_empty() { links.push(link(:inheriting, series(:comma, bases))) }
  links
}

fn loop_links(source: Source, keyword: Operator, node: Node) -> List<Link> {
  [link(keyword, bare(source, node.child("target"))), link(:from, bare(source, node.child("iter")))]
}

fn managers(source: Source, node: Node) -> Term {
  series(:comma, node.list("items").map(item => {
    manager = field(source, item, "context_expr")
    target = item.optional("optional_vars") else return manager
    terms.pair(manager, :alias, expression(source, target))
  }))
}

fn caught_by(source: Source, handler: Node, is_star: Bool) -> Term {
  kind = handler.optional("type") else return silence_at(handler.span.start)
  caught = expression(source, kind)
  span = if handler.optional("name") is none {
    caught.span
  } else {
    source.through_name(source.with_suffix(caught.span, "as"))
  }

  named = renamed(span, caught, handler.optional("name"))
  if is_star { prefix(source.with_prefix("*", span), :star, named) } else { named }
}

fn case_links(source: Source, case: Node) -> List<Link> {
  var links: List<Link> = [link(:case_block, pattern(source, case.child("pattern")))]
  if case.optional("guard") is some(guard) {
    links.push(link(:provided, expression(source, guard)))
  }

  links
}
