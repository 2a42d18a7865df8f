// Splits a long term into phrases that a listener can hold in mind. Sizes here count operands and
// operators, and not grouping words.
part proofs/parts

import ./grouping
import ./listener { Links, Shape, links_from, shape_of }
import ./rejoining { gathered, is_next, joined, rejoined, restored, restored_links }
import ./source { Span }
import ./terms { Chain, Link, Term, nothing }

pub data Limits {
  part: Int = 16,          // the room that a chain has, if it's inside another
  phrase: Int = 20,        // the room of the outermost, so that `x = …` fits around a full operand
  smallest_part: Int = 5,  // naming less than this would take more words than it moves
}

pub type Label =
  | statement
  | part(Int)   // defines the part with this number
  | continuing  // adds links to the chain in the segment before it

// What one phrase says.
pub data Segment { label: Label, term: Term }

// The statement comes first. Its parts are numbered from 1 in the order they're
// written, and each is followed by those inside it.
pub fn split(take term: Term, limits: Limits = Limits {}) -> List<Segment> {
  // A listener who puts the segments back together gets the whole term, with its grouping.
  claim rejoined(result) == shape_of(old term)

  plan = plan_for(term, limits.phrase, limits)
  var parts = List<Term>()
  statement = with_parts_named(term, plan, edit parts)

  spec defined = [shape_of(statement)] + shapes_of(parts)
  var segments = List<Segment>()
  add_phrases(:statement, statement, limits, edit segments)
  for at, part in take parts {
    invariant gathered(segments) == defined[..at + 1]

    add_phrases(:part(at + 1), part, limits, edit segments)
  }

  segments
}

// Says which of a term's operands become parts. `size` is what's left of the term after that.
data Plan { size: Int, is_part: Bool = false, operands: List<Plan> = [] }

fn plan_for(term: Term, room: Int, limits: Limits) -> Plan {
  :chain(chain) = term.form else return Plan { size: term.size() }
  var operands: List<Plan> = [plan_for(chain.first, limits.part, limits)]
  for link in chain.links { operands.push(plan_for(link.operand, limits.part, limits)) }

  // A long run of small operands won't fit however many are named, and goes on over several phrases
  // instead. Then only those that are too large to be in one are named.
  least = chain.links.size
    + operands.sum(each => if each.size < limits.smallest_part { each.size } else { 1 })
  threshold = if least <= room { limits.smallest_part } else { limits.part + 1 }

  // Naming the largest first makes the fewest parts.
  var size = chain.links.size + operands.sum(each => each.size)
  for at in List.filled_by(operands.size, at => at).sorted_by(at => -operands[at].size) {
    if size <= room or operands[at].size < threshold { break }
    operands[at].is_part = true
    size -= operands[at].size - 1
  }

  Plan { size, operands }
}

fn with_parts_named(take term: Term, plan: Plan, edit parts: List<Term>) -> Term {
  claim keeps(old parts, parts, 0) and stands_for(result, old term, parts, old parts.size)

  if not plan.is_part { return with_operands_named(term, plan, edit parts) }
  spec whole = term
  span = term.span
  slot = parts.size
  parts.push(nothing(span))
  named = with_operands_named(term, plan, edit parts)
  spec before = parts
  spec defined = named
  parts[slot] = named
  proof still_stands_for(defined, whole, before, parts, slot + 1, slot + 1)
  terms.atom(span, :part(slot + 1))
}

fn with_operands_named(take term: Term, plan: Plan, edit parts: List<Term>) -> Term {
  claim keeps(old parts, parts, 0) and stands_for(result, old term, parts, old parts.size)

  span = term.span
  Chain { first, links, .. } = match take term.form {
    :chain(chain) => chain
    :atom(:part(_)) => panic("a term is split only once")
    form => return Term { span, form }
  }

  spec whole_first = first
  spec whole_links = links
  named_first = with_parts_named(first, plan.operands[0], edit parts)
  var named_links = List<Link>()
  for at, link in take links {
    invariant keeps(old parts, parts, 0) and named_links.size == at

    // Naming more parts doesn't change what the earlier operands stand for.
    invariant stands_for(named_first, whole_first, parts, old parts.size)

    // The same goes for the links that are done.
    invariant each_stands_for(named_links, whole_links, parts, old parts.size)

    Link { operator, operand, end } = take link
    spec before = parts
    named_operand = with_parts_named(operand, plan.operands[at + 1], edit parts)
    proof still_stands_for(named_first, whole_first, before, parts, old parts.size, old parts.size)
    proof still_stands_for(
      named_operand,
      whole_links[at].operand,
      parts,
      parts,
      before.size,
      old parts.size,
    )
    prove every done in 0..at {
      stands_for(named_links[done].operand, whole_links[done].operand, parts, old parts.size)
    } by {
      still_stands_for(
        named_links[done].operand,
        whole_links[done].operand,
        before,
        parts,
        old parts.size,
        old parts.size,
      )
    }

    named_links.push(Link { operator, operand: named_operand, end })
  }

  proof links_are_restored(named_links, whole_links, parts, old parts.size, 0)
  terms.chain(span, named_first, named_links)
}

// Cuts a chain between its links, if it's too long for one phrase.
fn add_phrases(label: Label, take term: Term, limits: Limits, edit segments: List<Segment>) {
  proved require gathered(segments) is some(defined) and is_next(label, defined.size)
  spec earlier = gathered(old segments) else []
  claim gathered(segments) == earlier + [shape_of(old term)]

  if term.size() <= limits.phrase { return segments.push(Segment { label, term }) }
  :chain(chain) = term.form else panic("only a chain can be long")

  var start = term.span.start, from = 0
  while from < chain.links.size {
    invariant gathered(segments)
      == if from == 0 {
        earlier
      } else {
        earlier + [
          Shape.chain(
            level: chain.level,
            first: shape_of(chain.first),
            links: links_from(chain.links[..from], 0),
          ),
        ]
      }

    first = if from == 0 { chain.first } else { nothing(term.span) }
    to = from + links_that_fit(chain.links[from..], limits.phrase - first.size())
    end = if to == chain.links.size { term.span.end } else { chain.links[to - 1].end }
    segment = terms.chain(Span { start, end }, first, copy chain.links[from..to])
    proof links_join(chain.links, from, to, 0)
    segments.push(Segment { label: if from == 0 { label } else { :continuing }, term: segment })

    // In an f-string every link ends where the string does, and each phrase points to all of it.
    if end < term.span.end { start = end }
    from = to
  }
}

// A phrase has at least one link.
fn links_that_fit(links: [Link], room: Int) -> Size {
  claim min(links.size, 1) <= result <= links.size

  var size = 0
  for at, link in links {
    size += 1 + link.operand.size()
    if size > room and at > 0 { return at }
  }

  links.size
}
