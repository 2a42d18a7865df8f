// Splits a long term into phrases that a listener can hold in mind. Sizes here count operands and
// operators, and not grouping words.
import ./source { Span }
import ./terms { Chain, Link, Term, nothing }

pub data Limits {
  part: Int = 16,          // the room that a chain has, if it's inside another
  phrase: Int = 20,        // the room of the outermost, so that `x = …` fits around a full operand
  smallest_part: Int = 5,  // naming less than this would take more words than it moves
}

pub type Label =
  | statement
  | part(Int)   // defines the part with this number
  | continuing  // adds links to the chain in the piece before it

pub data Piece { label: Label, term: Term }

// The statement comes first. Its parts are numbered from 1 in the order they're
// written, and each is followed by those inside it.
pub fn split(take term: Term, limits: Limits = Limits {}) -> List<Piece> {
  plan = plan_for(term, limits.phrase, limits)
  var parts = List<Term>()
  statement = with_parts_named(term, plan, edit parts)

  var pieces = in_phrases(:statement, statement, limits)
  for at, part in take parts { pieces.append(in_phrases(:part(at + 1), part, limits)) }
  pieces
}

// Says which of a term's operands become parts. `size` is what's left of the term after that.
data Plan { size: Int, is_part: Bool = false, operands: List<Plan> = [] }

fn plan_for(term: Term, room: Int, limits: Limits) -> Plan {
  :chain(chain) = term.form else return Plan { size: term.size() }
  var operands: List<Plan> = [plan_for(chain.first, limits.part, limits)]
  for link in chain.links { operands.push(plan_for(link.operand, limits.part, limits)) }

  // A long run of small operands won't fit however many are named, and goes on over several phrases
  // instead. Then only those that are too large to be in one are named.
  least = chain.links.size
    + operands.sum(each => if each.size < limits.smallest_part { each.size } else { 1 })
  threshold = if least <= room { limits.smallest_part } else { limits.part + 1 }

  // Naming the largest first makes the fewest parts.
  var size = chain.links.size + operands.sum(each => each.size)
  for at in List.filled_by(operands.size, at => at).sorted_by(at => -operands[at].size) {
    if size <= room or operands[at].size < threshold { break }
    operands[at].is_part = true
    size -= operands[at].size - 1
  }

  Plan { size, operands }
}

fn with_parts_named(take term: Term, plan: Plan, edit parts: List<Term>) -> Term {
  span = term.span
  slot = parts.size
  if plan.is_part { parts.push(nothing(span)) }

  named = match take term.form {
    :chain(chain) => {
      Chain { first, links, .. } = take chain
      named_first = with_parts_named(first, plan.operands[0], edit parts)
      var named_links = List<Link>()
      for at, link in take links {
        Link { operator, operand, end } = take link
        named_operand = with_parts_named(operand, plan.operands[at + 1], edit parts)
        named_links.push(Link { operator, operand: named_operand, end })
      }

      terms.chain(span, named_first, named_links)
    }
    form => Term { span, form }
  }

  if not plan.is_part { return named }
  parts[slot] = named
  terms.atom(span, :part(slot + 1))
}

// Cuts a chain between its links, if it's too long for one phrase.
fn in_phrases(label: Label, take term: Term, limits: Limits) -> List<Piece> {
  if term.size() <= limits.phrase { return [Piece { label, term }] }
  :chain(chain) = term.form else panic("only a chain can be long")

  var pieces = List<Piece>(), start = term.span.start, from = 0
  while from < chain.links.size {
    first = if from == 0 { chain.first } else { nothing(term.span) }
    to = from + links_that_fit(chain.links[from..], limits.phrase - first.size())
    end = if to == chain.links.size { term.span.end } else { chain.links[to - 1].end }
    piece = terms.chain(Span { start, end }, first, copy chain.links[from..to])
    pieces.push(Piece { label: if from == 0 { label } else { :continuing }, term: piece })

    // In an f-string every link ends where the string does, and each phrase points to all of it.
    if end < term.span.end { start = end }
    from = to
  }

  pieces
}

// A phrase has at least one link.
fn links_that_fit(links: [Link], room: Int) -> Size {
  var size = 0
  for at, link in links {
    size += 1 + link.operand.size()
    if size > room and at > 0 { return at }
  }

  links.size
}
