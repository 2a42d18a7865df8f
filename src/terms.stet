// What is to be said, as a tree. Each expression, and each statement without its blocks, is a Term.
import ./operators { Level, Operator }
import ./source { Span }

pub type Atom =
  | name(Text)
  | number(Text)
  | string(List<u32>)
  | bytes(List<u32>)
  | part(Int)   // stands for an operand that has a phrase of its own
  | items(Int)  // stands for a list of items, in a brief reading
  | something   // stands for anything else that a brief reading doesn't say

pub data Term { span: Span, form: Form }

// `nothing` is the silent operand before a prefix operator, or after a postfix one.
pub type Form = nothing | atom(Atom) | chain(Chain)

// A run of operators of one level that Python reads with no parentheses, as in `a + b - c`,
// `a < b < c` or `a.b(c)`.
pub data Chain { level: Level, first: Term, links: List<Link> }
  where links.size > 0 and every link in links { link.operator.level == level }

// `end` is where the link ends in the source, which for a bracket is past its operand.
pub data Link { operator: Operator, operand: Term, end: Size }

// Counts the operands and operators.
pub fn Term.size(self) -> Int {
  match @form {
    :nothing => 0
    :atom(_) => 1
    :chain(chain) => chain.first.size() + chain.links.sum(link => 1 + link.operand.size())
  }
}

pub fn nothing(span: Span) -> Term { Term { span, form: :nothing } }

pub fn atom(span: Span, take value: Atom) -> Term { Term { span, form: :atom(value) } }

pub fn link(operator: Operator, take operand: Term) -> Link {
  end = operand.span.end
  Link { operator, operand, end }
}

// With no links, this is just `first`.
pub fn chain(span: Span, take first: Term, take links: List<Link>) -> Term {
  if links.is_empty() { return first }
  Term { span, form: :chain(Chain { level: links[0].operator.level, first, links }) }
}

// Builds `left operator right`, for an operator that Python reads from the left. So `(a - b) + c`
// is one chain, and `a - (b + c)` is two.
pub fn from_left(span: Span, take left: Term, operator: Operator, take right: Term) -> Term {
  last = Link { operator, operand: right, end: span.end }
  match take left.form {
    :chain(inner) if inner.level == operator.level => {
      Chain { first, links, .. } = take inner
      chain(span, first, links + [last])
    }
    form => chain(span, Term { span: left.span, form }, [last])
  }
}

// The same for one that Python reads from the right, as in `a ** b ** c` or `not not a`.
pub fn from_right(span: Span, take left: Term, operator: Operator, take right: Term) -> Term {
  match take right.form {
    :chain(inner) if inner.level == operator.level => {
      Chain { first, links, .. } = take inner

      // A silent operand takes up no source.
      end = if first.form is :nothing { right.span.start } else { first.span.end }
      chain(span, left, [Link { operator, operand: first, end }] + links)
    }
    form => chain(span, left, [link(operator, Term { span: right.span, form })])
  }
}

pub fn prefix(span: Span, operator: Operator, take operand: Term) -> Term {
  chain(span, nothing(span), [Link { operator, operand, end: span.end }])
}

// An operator that's said by itself, such as "pass" or "empty list".
pub fn alone(span: Span, operator: Operator) -> Term { prefix(span, operator, nothing(span)) }

// Joins one or more items with the same operator.
pub fn series(operator: Operator, take items: List<Term>) -> Term {
  span = items[0].span.through(items[items.size - 1].span)
  var links = List<Link>()
  for item in take items.split_off(1) { links.push(link(operator, item)) }
  chain(span, items.remove(0), links)
}

pub fn pair(take left: Term, operator: Operator, take right: Term) -> Term {
  series(operator, [left, right])
}

// Points a term, and all that's in it, to one span.
pub fn all_at(span: Span, term: Term) -> Term {
  :chain(inner) = term.form else return Term { span, form: term.form }
  links = inner.links.map(each => link(each.operator, all_at(span, each.operand)))
  chain(span, all_at(span, inner.first), links)
}
