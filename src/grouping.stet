// Decides where grouping words are necessary. There are three rules:
// 1. A chain is put in a group only if it binds more loosely than its place allows.
// 2. A group or a bracket lasts until its end word.
// 3. The end of a phrase ends all that's open, so no end word is said there.
import ./operators { Operator }
import ./terms { Atom, Link, Term }

pub type Token = atom(Atom) | operator(Operator) | end_of(Operator) | group | end_group

pub fn tokens_of(term: Term) -> List<Token> {
  var tokens = List<Token>()
  say(term, 0, true, edit tokens)
  tokens
}

// `lowest` is the lowest level that can stand here without a group. `is_last` says that nothing
// follows in the phrase.
fn say(term: Term, lowest: Int, is_last: Bool, edit tokens: List<Token>) {
  match term.form {
    :nothing => {}
    :atom(atom) => tokens.push(:atom(atom))
    :chain(chain) => {
      needs_group = chain.level < lowest
      if needs_group { tokens.push(:group) }
      say(chain.first, chain.level + 1, false, edit tokens)
      for at, link in chain.links {
        say_link(link, is_last and at == chain.links.size - 1, edit tokens)
      }

      if needs_group and not is_last { tokens.push(:end_group) }
    }
  }
}

fn say_link(link: Link, is_last: Bool, edit tokens: List<Token>) {
  tokens.push(:operator(link.operator))
  if link.operator.is_bracket() {
    say(link.operand, 0, is_last, edit tokens)
    if not is_last { tokens.push(:end_of(link.operator)) }
  } else {
    say(link.operand, link.operator.level + 1, is_last, edit tokens)
  }
}
