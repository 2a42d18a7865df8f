// Shortens a term for a brief reading, by counting what's in its brackets in place of saying it.
import ./terms { Link, Term }

// Something this short, such as `self.x`, takes no longer to say than to count.
const largest_kept = 3

pub fn gist_of(term: Term) -> Term {
  :chain(chain) = term.form else return term
  links = chain.links.map(link => {
    operand = if link.operator.is_bracket() { counted(link.operand) } else { gist_of(link.operand) }
    Link { operator: link.operator, operand, end: link.end }
  })

  terms.chain(term.span, gist_of(chain.first), links)
}

fn counted(contents: Term) -> Term {
  if contents.size() <= largest_kept { return contents }
  if contents.form is :chain(chain) and chain.links[0].operator == :comma {
    return terms.atom(contents.span, :items(chain.links.size + 1))
  }

  terms.atom(contents.span, :something)
}
