// Decides where grouping words are necessary. There are three rules:
// 1. A chain is put in a group only if it binds more loosely than its place allows.
// 2. A group or a bracket lasts until its end word.
// 3. The end of a phrase ends all that's open, so no end word is said there.
part proofs/grouping

import ./listener {
  Heard, HeardLinks, Links, Shape, hear, hear_links, heard, links_from, shape_of, blank,
  blank_links, blanked,
}
import ./operators { Operator }
import ./source { Span }
import ./terms { Atom, Link, Term }

pub type Token = atom(Atom) | operator(Operator) | end_of(Operator) | group | end_group

pub fn tokens_of(term: Term) -> List<Token> {
  // A listener can always work out the term, with its grouping.
  claim heard(result) == shape_of(term)
  claim result == spoken(shape_of(term), 0, true)

  proof term_is_formed(term)
  proof is_heard(shape_of(term), 0, true, [])
  var tokens = List<Token>()
  say(term, 0, true, edit tokens)
  tokens
}

// Terms that differ in anything but their positions never get the same tokens.
pub proof fn never_the_same(a: Term, b: Term) {
  claim if tokens_of(a) == tokens_of(b) { shape_of(a) == shape_of(b) }
}

// No other way of saying a term, that a listener would understand, takes fewer tokens.
pub proof fn nothing_is_shorter(term: Term, other: [Token]) {
  require heard(other) == shape_of(term)
  claim tokens_of(term).size <= other.size

  is_shortest(0, other, true)
}

// Joining operands from the left, as in `(a - b) + c`, groups the left one only if it binds more
// loosely than the operator. So it's nested no more than Python requires.
pub proof fn left_run_needs_no_group(span: Span, left: Term, operator: Operator, right: Term) {
  claim if terms.from_left(span, left, operator, right) returns joined {
    spoken(shape_of(joined), 0, true)
      == spoken(shape_of(left), operator.level, false)
        + spoken_link(operator, shape_of(right), true)
  }

  if left.form is :chain(inner) {
    last_link_is_spoken(inner.links, Link { operator, operand: right, end: span.end }, 0)
  }
}

// The same on the right, as in `a ** (b ** c)` and `not (not a)`.
pub proof fn right_run_needs_no_group(span: Span, left: Term, operator: Operator, right: Term) {
  require not operator.is_bracket()
  claim if terms.from_right(span, left, operator, right) returns joined {
    spoken(shape_of(joined), 0, true)
      == spoken(shape_of(left), operator.level + 1, false)
        + [:operator(operator)]
        + spoken(shape_of(right), operator.level, true)
  }

  if terms.from_right(span, left, operator, right) returns joined {
    if joined.form is :chain(outer)
        and right.form is :chain(inner)
        and inner.level == operator.level {
      later_links_match(outer.links, inner.links, 0)
    }
  }
}

// `lowest` is the lowest level that can stand here without a group. `is_last` says that nothing
// follows in the phrase.
fn say(term: Term, lowest: Int, is_last: Bool, edit tokens: List<Token>) {
  claim tokens == old tokens + spoken(shape_of(term), lowest, is_last)

  match term.form {
    :nothing => {}
    :atom(atom) => tokens.push(:atom(atom))
    :chain(chain) => {
      needs_group = chain.level < lowest
      if needs_group { tokens.push(:group) }
      say(chain.first, chain.level + 1, false, edit tokens)
      spec finished = tokens + spoken_links(links_from(chain.links, 0), is_last)
      for at, link in chain.links {
        invariant tokens + spoken_links(links_from(chain.links, at), is_last) == finished

        say_link(link, is_last and at == chain.links.size - 1, edit tokens)
      }

      if needs_group and not is_last { tokens.push(:end_group) }
    }
  }
}

fn say_link(link: Link, is_last: Bool, edit tokens: List<Token>) {
  claim tokens == old tokens + spoken_link(link.operator, shape_of(link.operand), is_last)

  tokens.push(:operator(link.operator))
  if link.operator.is_bracket() {
    say(link.operand, 0, is_last, edit tokens)
    if not is_last { tokens.push(:end_of(link.operator)) }
  } else {
    say(link.operand, link.operator.level + 1, is_last, edit tokens)
  }
}
