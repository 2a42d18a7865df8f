// Turns Python's simple statements, which have no block, into terms.
import ./expressions { bare, each_of, expression, field, name, optional_field }
import ./operators { Operator }
import ./source { Source, Span }
import ./syntax { Node }
import ./terms { Link, Term, alone, chain, link, nothing, pair, prefix, series }

pub fn simple_statement(source: Source, node: Node) -> Term {
  span = node.span
  match node.kind {
    "Expr" => Term { ..bare(source, node.child("value")), span }
    "Assign" => {
      sides = node.list("targets").map(target => bare(source, target))
      Term { ..series(:gets, sides + [bare(source, node.child("value"))]), span }
    }
    "AugAssign" => {
      update = link(update_of(node.child("op")), bare(source, node.child("value")))
      chain(span, field(source, node, "target"), [update])
    }
    "AnnAssign" => {
      target = pair(field(source, node, "target"), :typed, field(source, node, "annotation"))
      if node.optional("value") is not some(value) { return Term { ..target, span } }
      chain(span, target, [link(:gets, bare(source, value))])
    }
    "Return" => prefix(span, :returns, optional_field(source, node, "value"))
    "Delete" => prefix(span, :deletes, series(:comma, each_of(source, node.list("targets"))))
    "Raise" => keywords(source, node, [(:raises, "exc"), (:from, "cause")])
    "Assert" => keywords(source, node, [(:asserts, "test"), (:failing_with, "msg")])
    "Import" => prefix(span, :imports, imported_names(source, node))
    "ImportFrom" => {
      links: List<Link> = [
        link(:from, module_of(source, node)),
        link(:imports, imported_names(source, node)),
      ]
      chain(span, nothing(span), links)
    }
    "Global" => prefix(span, :global, declared_names(source, node))
    "Nonlocal" => prefix(span, :nonlocal, declared_names(source, node))
    "Pass" => alone(span, :passes)
    "Break" => alone(span, :breaks)
    "Continue" => alone(span, :continues)
    else => panic("Python 3.11 has no other simple statement")
  }
}

fn update_of(node: Node) -> Operator {
  match node.kind {
    "Add" => :plus_gets
    "Sub" => :minus_gets
    "Mult" => :times_gets
    "MatMult" => :matrix_times_gets
    "Div" => :divide_gets
    "FloorDiv" => :floor_divide_gets
    "Mod" => :modulo_gets
    "Pow" => :power_gets
    "LShift" => :shift_left_gets
    "RShift" => :shift_right_gets
    "BitOr" => :bit_or_gets
    "BitXor" => :bit_xor_gets
    "BitAnd" => :bit_and_gets
    else => panic("Python 3.11 has no other augmented assignment")
  }
}

// Says each field that's there after its keyword. With none of them, it's the first keyword alone.
fn keywords(source: Source, node: Node, fields: [(Operator, Str)]) -> Term {
  var links = List<Link>()
  for (keyword, field_name) in fields {
    if node.optional(field_name) is some(child) {
      links.push(link(keyword, expression(source, child)))
    }
  }

  if links.is_empty() {
    alone(node.span, fields[0].0)
  } else {
    chain(node.span, nothing(node.span), links)
  }
}

fn imported_names(source: Source, node: Node) -> Term {
  series(:comma, node.list("names").map(each => {
    path = each.child("name").text
    if path == "*" { return alone(each.span, :star) }
    renamed(each.span, dotted(source, each.span.start, path), each.optional("asname"))
  }))
}

// Adds `as new_name`, if there is one.
pub fn renamed(span: Span, take original: Term, new_name: read Node?) -> Term {
  if new_name is not some(identifier) { return original }
  chain(span, original, [link(:alias, name(span, identifier))])
}

fn module_of(source: Source, node: Node) -> Term {
  dots = node.child("level").text.to_int() else panic("an import's level is a number")
  dotted(
    source,
    source.find("from", node.span.start).end,
    ".".repeat(dots) + (node.optional("module")?.text else ""),
  )
}

// Takes a path such as `..a.b`, which is the next thing in the source after `from`.
fn dotted(source: Source, from: Size, path: Str) -> Term {
  var pieces = List<Term>(), offset = from
  for piece in path.split('.') {
    if not pieces.is_empty() { offset = source.find(".", offset).end }
    var span = Span { start: offset, end: offset }
    if not piece.is_empty() { span = source.next_name(offset) }
    pieces.push(if piece.is_empty() { nothing(span) } else { terms.atom(span, :name(piece)) })
    offset = span.end
  }

  series(:dot, pieces)
}

// Python's tree has no positions for these names, but commas separate them.
fn declared_names(source: Source, node: Node) -> Term {
  var items = List<Term>(), before = source.next_name(node.span.start)
  for identifier in node.list("names") {
    before = source.next_name(source.with_suffix(before, ",").end)
    items.push(name(before, identifier))
  }

  series(:comma, items)
}
