// Turns the pattern of a `case` into a term, in the words of the expression that it looks like.
import ./expressions { call, constant, display, expression, field, name }
import ./source { Source }
import ./statements { renamed }
import ./syntax { Node }
import ./terms { Term, pair, prefix, series }

pub fn pattern(source: Source, node: Node) -> Term {
  span = source.with_parentheses(node.span)
  inner = node.list("patterns").map(each => pattern(source, each))
  match node.kind {
    "MatchValue" => field(source, node, "value")
    "MatchSingleton" => constant(span, node.child("value"))
    "MatchOr" => Term { ..series(:either, inner), span }
    "MatchSequence" => display(span, :list, inner)
    "MatchMapping" => display(span, :dictionary, mapping_entries(source, node, inner))
    "MatchClass" => call(span, field(source, node, "cls"), inner + attributes(source, node))
    "MatchStar" => prefix(span, :star, captured(node))
    "MatchAs" => match node.optional("pattern") {
      some(original) => renamed(span, pattern(source, original), node.optional("name"))
      none => Term { ..captured(node), span }
    }
    else => panic("Python 3.11 has no other pattern")
  }
}

fn captured(node: Node) -> Term {
  terms.atom(node.span, :name(node.optional("name")?.text else "_"))
}

fn mapping_entries(source: Source, node: Node, values: [Term]) -> List<Term> {
  var entries = List<Term>()
  for at, key in node.list("keys") {
    entries.push(pair(expression(source, key), :maps_to, values[at]))
  }

  if node.optional("rest") is some(rest) {
    stars = source.find("**", entries.last()?.span.end else node.span.start)
    span = source.through_name(stars)
    entries.push(prefix(span, :double_star, name(span, rest)))
  }

  entries
}

fn attributes(source: Source, node: Node) -> List<Term> {
  keys = node.list("kwd_attrs")
  var items = List<Term>()
  for at, each in node.list("kwd_patterns") {
    value = pattern(source, each)
    span = source.from_name(source.with_prefix("=", value.span))
    items.push(pair(name(span, keys[at]), :being, value))
  }

  items
}
