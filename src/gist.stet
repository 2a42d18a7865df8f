// Shortens a term for a brief reading, by counting what's in its brackets, and its long runs of
// items, in place of saying them.
import ./terms { Link, Term }

// Something this short, such as `self.x`, takes no longer to say than to count.
const largest_kept = 3

// A run of more items than this is counted even where no bracket is spoken, as in `x = a, b, …`.
const most_said_items = 5

pub fn gist_of(term: Term) -> Term {
  if item_count(term) is some(count) and count > most_said_items { return counted(term) }
  :chain(chain) = term.form else return term
  links = chain.links.map(link => {
    operand = if link.operator.is_bracket() { counted(link.operand) } else { gist_of(link.operand) }
    Link { operator: link.operator, operand, end: link.end }
  })

  terms.chain(term.span, gist_of(chain.first), links)
}

fn counted(contents: Term) -> Term {
  if contents.size() <= largest_kept { return contents }
  terms.atom(
    contents.span,
    if item_count(contents) is some(count) { :items(count) } else { :something },
  )
}

// Returns none unless commas separate the term's operands.
fn item_count(term: Term) -> Int? {
  :chain(chain) = term.form else return none
  if chain.links[0].operator == :comma { chain.links.size + 1 } else { none }
}
