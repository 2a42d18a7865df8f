// Why a listener hears what `say` says, and why nothing shorter would do.
part of grouping

// What `say` adds.
pub spec fn spoken(shape: Shape, lowest: Int, is_last: Bool) -> [Token] {
  match shape {
    :nothing => []
    :atom(atom) => [:atom(atom)]
    :chain(level, first, links) => {
      inside = spoken(first, level + 1, false) + spoken_links(links, is_last)
      if level < lowest { [:group] + inside + ending(:end_group, is_last) } else { inside }
    }
  }
}

spec fn spoken_links(links: Links, is_last: Bool) -> [Token] {
  match links {
    :done => []
    :link(operator, operand, more) =>
      spoken_link(operator, operand, is_last and more is :done) + spoken_links(more, is_last)
  }
}

spec fn spoken_link(operator: Operator, operand: Shape, is_last: Bool) -> [Token] {
  [:operator(operator)]
    + if operator.is_bracket() {
      spoken(operand, 0, is_last) + ending(:end_of(operator), is_last)
    } else {
      spoken(operand, operator.level + 1, is_last)
    }
}

spec fn ending(end_word: Token, is_last: Bool) -> [Token] {
  if is_last { [] } else { [end_word] }
}

// What a Chain's `where` says.
spec fn is_formed(shape: Shape) -> Bool {
  match shape {
    :chain(level, first, links) =>
      0 <= level < 20 and links is not :done and is_formed(first) and are_formed(links, level)
    else => true
  }
}

spec fn are_formed(links: Links, level: Int) -> Bool {
  match links {
    :done => true
    :link(operator, operand, more) =>
      operator.level == level and is_formed(operand) and are_formed(more, level)
  }
}

proof fn term_is_formed(term: Term) {
  claim is_formed(shape_of(term))

  if term.form is :chain(chain) {
    term_is_formed(chain.first)
    links_are_formed(chain.links, 0, chain.level)
  }
}

proof fn links_are_formed(links: [Link], at: Int, level: Int) {
  require every link in links { link.operator.level == level }
  claim are_formed(links_from(links, at), level)

  if 0 <= at < links.size {
    term_is_formed(links[at].operand)
    links_are_formed(links, at + 1, level)
  }
}

// Whether `rest` can follow something of this level without becoming part of it.
spec fn stops(rest: [Token], level: Int, is_last: Bool) -> Bool {
  if rest.size == 0 { return true }
  not is_last and match rest[0] {
    :operator(operator) => operator.level < level
    :end_of(_) | :end_group => true
    :atom(_) | :group => false
  }
}

pub spec fn weight(shape: Shape) -> Int {
  claim result >= 0

  match shape {
    :chain(_, first, links) => 1 + weight(first) + links_weight(links)
    else => 0
  }
}

pub spec fn links_weight(links: Links) -> Int {
  claim result >= 0

  match links {
    :done => 0
    :link(_, operand, more) => 1 + weight(operand) + links_weight(more)
  }
}

// Counts the steps that the listener takes to get from `level` to a chain's own level. That's by
// way of a group if the chain is looser.
spec fn steps_to(shape: Shape, level: Int) -> Int {
  if shape is :chain(own, _, _) and own >= level { own - level } else { 50 - level }
}

// Whatever follows, the listener takes in just what was said for a shape, and hears that shape.
proof fn is_heard(shape: Shape, level: Int, is_last: Bool, rest: [Token]) {
  require is_formed(shape), 0 <= level <= 20, stops(rest, level, is_last)
  decreases (weight(shape), steps_to(shape, level))
  claim hear(level, spoken(shape, level, is_last) + rest) == Heard { shape, rest }

  spec tokens = spoken(shape, level, is_last) + rest
  if shape is :chain(own, first, links) and own == level {
    spec after = spoken_links(links, is_last) + rest
    is_heard(first, level + 1, false, after)
    links_are_heard(links, level, is_last, rest)
  } else if level < 20 {
    is_heard(shape, level + 1, is_last, rest)
    prove spoken(shape, level + 1, is_last) == spoken(shape, level, is_last)
  } else if shape is :chain(_, _, _) {
    spec after = ending(:end_group, is_last) + rest
    is_heard(shape, 0, is_last, after)
    prove tokens[1..] == spoken(shape, 0, is_last) + after
  }
}

proof fn links_are_heard(links: Links, level: Int, is_last: Bool, rest: [Token]) {
  require are_formed(links, level), 0 <= level < 20, stops(rest, level, is_last)
  decreases (links_weight(links), 0)
  claim hear_links(level, spoken_links(links, is_last) + rest) == HeardLinks { links, rest }

  if links is :link(operator, operand, more) {
    spec tokens = spoken_links(links, is_last) + rest
    spec ends_phrase = is_last and more is :done
    spec after = spoken_links(more, is_last) + rest
    links_are_heard(more, level, is_last, rest)
    prove stops(after, level + 1, ends_phrase)
    if operator.is_bracket() {
      spec closed = ending(:end_of(operator), ends_phrase) + after
      is_heard(operand, 0, ends_phrase, closed)
      prove tokens[1..] == spoken(operand, 0, ends_phrase) + closed
    } else {
      is_heard(operand, level + 1, ends_phrase, after)
      prove tokens[1..] == spoken(operand, level + 1, ends_phrase) + after
    }
  }
}

// Whatever the listener takes in to hear something is at least as long as what `say` says for it.
proof fn is_shortest(level: Int, tokens: [Token], is_last: Bool) {
  require 0 <= level <= 20
  decreases (tokens.size, 21 - level)
  claim if hear(level, tokens) is some(found) and (is_last or found.rest.size > 0) {
    spoken(found.shape, level, is_last).size + found.rest.size <= tokens.size
  }

  if level < 20 {
    if hear(level + 1, tokens) is some(first) {
      is_shortest(level + 1, tokens, is_last)
      is_shortest(level + 1, tokens, false)
      links_are_shortest(level, first.rest, is_last)
    }
  } else if tokens.size > 0 and hear(0, tokens[1..]) is some(inner) {
    is_shortest(0, tokens[1..], is_last)
  }
}

proof fn links_are_shortest(level: Int, tokens: [Token], is_last: Bool) {
  require 0 <= level < 20
  decreases (tokens.size, 0)
  claim if hear_links(level, tokens) is some(found) and (is_last or found.rest.size > 0) {
    spoken_links(found.links, is_last).size + found.rest.size <= tokens.size
  }

  if tokens.size > 0 and tokens[0] is :operator(operator) {
    spec inside = if operator.is_bracket() { 0 } else { level + 1 }
    is_shortest(inside, tokens[1..], is_last)
    is_shortest(inside, tokens[1..], false)
    if hear(inside, tokens[1..]) is some(operand) {
      links_are_shortest(level, operand.rest, is_last)
      if operand.rest.size > 0 { links_are_shortest(level, operand.rest[1..], is_last) }
    }
  }
}

// A listener gets the grouping even if they can't tell one operand from another.
pub proof fn is_heard_blanked(term: Term) {
  claim heard(spoken(shape_of(term), 0, true).map(token => blanked(token))) == blank(shape_of(term))

  term_is_formed(term)
  blank_is_spoken(shape_of(term), 0, true)
  is_heard(blank(shape_of(term)), 0, true, [])
}

proof fn blank_is_spoken(shape: Shape, lowest: Int, is_last: Bool) {
  claim spoken(blank(shape), lowest, is_last)
    == spoken(shape, lowest, is_last).map(token => blanked(token))
  claim is_formed(blank(shape)) == is_formed(shape)

  if shape is :chain(level, first, links) {
    blank_is_spoken(first, level + 1, false)
    blank_links_are_spoken(links, level, is_last)
  }
}

proof fn blank_links_are_spoken(links: Links, level: Int, is_last: Bool) {
  claim spoken_links(blank_links(links), is_last)
    == spoken_links(links, is_last).map(token => blanked(token))
  claim are_formed(blank_links(links), level) == are_formed(links, level)

  if links is :link(operator, operand, more) {
    blank_is_spoken(
      operand,
      if operator.is_bracket() { 0 } else { operator.level + 1 },
      is_last and more is :done,
    )
    blank_links_are_spoken(more, level, is_last)
  }
}

proof fn last_link_is_spoken(links: [Link], last: Link, at: Int) {
  require 0 <= at <= links.size
  decreases links.size - at
  claim spoken_links(links_from(links + [last], at), true)
    == spoken_links(links_from(links, at), false)
      + spoken_link(last.operator, shape_of(last.operand), true)

  if at < links.size { last_link_is_spoken(links, last, at + 1) }
}

proof fn later_links_match(longer: [Link], links: [Link], at: Int) {
  require longer.size > 0, longer[1..] == links, at >= 0
  decreases max(links.size - at, 0)
  claim links_from(longer, at + 1) == links_from(links, at)

  if at < links.size { later_links_match(longer, links, at + 1) }
}
