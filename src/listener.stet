// How a listener works out the grouping of what they hear. It's for claims alone, and is never
// built.
import ./grouping { Token }
import ./operators { Operator }
import ./terms { Atom, Link, Term }

// A term without its source positions, which can't be heard.
pub spec type Shape = nothing | atom(Atom) | chain(level: Int, first: Shape, links: Links)
pub spec type Links = done | link(operator: Operator, operand: Shape, more: Links)

pub spec fn shape_of(term: Term) -> Shape {
  match term.form {
    :nothing => :nothing
    :atom(atom) => :atom(atom)
    :chain(chain) =>
      :chain(level: chain.level, first: shape_of(chain.first), links: links_from(chain.links, 0))
  }
}

pub spec fn links_from(links: [Link], at: Int) -> Links {
  if not (0 <= at < links.size) { return :done }
  :link(
    operator: links[at].operator,
    operand: shape_of(links[at].operand),
    more: links_from(links, at + 1),
  )
}

// Forgets which name, number or string each operand is, and keeps the grouping and the parts.
pub spec fn blank(shape: Shape) -> Shape {
  match shape {
    :nothing | :atom(:part(_)) => shape
    :atom(_) => :atom(:something)
    :chain(level, first, links) =>
      :chain(level: level, first: blank(first), links: blank_links(links))
  }
}

pub spec fn blank_links(links: Links) -> Links {
  :link(operator, operand, more) = links else return :done
  :link(operator: operator, operand: blank(operand), more: blank_links(more))
}

pub spec fn blanked(token: Token) -> Token {
  if token is :atom(atom) and atom is not :part(_) { :atom(:something) } else { token }
}

// What a whole phrase is heard as, or none if it makes no sense.
pub spec fn heard(tokens: [Token]) -> Shape? {
  whole = try hear(0, tokens)
  if whole.rest.size == 0 { whole.shape } else { none }
}

pub spec data Heard { shape: Shape, rest: List<Token> }
pub spec data HeardLinks { links: Links, rest: List<Token> }

// Hears as much as binds at `level` or more tightly.
pub spec fn hear(level: Int, tokens: [Token]) -> Heard? {
  decreases (tokens.size, max(21 - level, 1))
  claim if result is some(found) { found.rest.size <= tokens.size }

  if level < 20 {
    first = try hear(level + 1, tokens)
    after = try hear_links(level, first.rest)
    if after.links is :done { return first }
    return Heard {
      shape: :chain(level: level, first: first.shape, links: after.links),
      rest: after.rest,
    }
  }

  if tokens.size > 0 and tokens[0] is :atom(atom) {
    return Heard { shape: :atom(atom), rest: tokens[1..] }
  }

  if tokens.size > 0 and tokens[0] is :group { return ended(try hear(0, tokens[1..]), :end_group) }
  Heard { shape: :nothing, rest: tokens }
}

pub spec fn hear_links(level: Int, tokens: [Token]) -> HeardLinks? {
  decreases (tokens.size, 0)
  claim if result is some(found) { found.rest.size <= tokens.size }

  if tokens.size > 0 and tokens[0] is :operator(operator) and operator.level == level {
    operand = if operator.is_bracket() {
      try ended(try hear(0, tokens[1..]), :end_of(operator))
    } else {
      try hear(level + 1, tokens[1..])
    }

    after = try hear_links(level, operand.rest)
    return HeardLinks {
      links: :link(operator: operator, operand: operand.shape, more: after.links),
      rest: after.rest,
    }
  }

  HeardLinks { links: :done, rest: tokens }
}

// A group or a bracket needs its end word, unless the phrase is over.
pub spec fn ended(inner: Heard, end_word: Token) -> Heard? {
  if inner.rest.size == 0 { return inner }
  if inner.rest[0] == end_word { Heard { shape: inner.shape, rest: inner.rest[1..] } } else { none }
}
