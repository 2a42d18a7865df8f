import ./terms

const here = Span { start: 0, end: 0 }

fn name(text: Str) -> Term { terms.atom(here, :name(text)) }

fn left(take a: Term, operator: Operator, take b: Term) -> Term {
  terms.from_left(here, a, operator, b)
}

fn right(take a: Term, operator: Operator, take b: Term) -> Term {
  terms.from_right(here, a, operator, b)
}

fn sketch(term: Term) -> Text {
  tokens_of(term)
    .map(token => match token {
      :atom(:name(text)) => "{text}"
      :atom(_) => "?"
      :operator(operator) => "{operator.words}"
      :end_of(_) => "]"
      :group => "("
      :end_group => ")"
    })
    .join(" ")
}

test "only a looser operand is grouped" {
  (a, b, c) = (name("a"), name("b"), name("c"))
  expect sketch(left(a, :plus, left(b, :times, c))) == "a plus b times c"
  expect sketch(left(left(a, :plus, b), :times, c)) == "( a plus b ) times c"
}

test "an operand of the same level is grouped on the side that Python doesn't read from" {
  (a, b, c) = (name("a"), name("b"), name("c"))
  expect sketch(left(left(a, :minus, b), :plus, c)) == "a minus b plus c"
  expect sketch(left(a, :minus, left(b, :plus, c))) == "a minus ( b plus c"
  expect sketch(right(a, :power, right(b, :power, c))) == "a power b power c"
  expect sketch(right(right(a, :power, b), :power, c)) == "( a power b ) power c"
}

test "a bracket needs no group inside it, and no end word at the end of a phrase" {
  (f, x, y) = (name("f"), name("x"), name("y"))
  expect sketch(left(f, :call, left(x, :plus, y))) == "f of x plus y"
  expect sketch(left(left(f, :call, x), :plus, y)) == "f of x ] plus y"
  expect sketch(left(f, :call, left(f, :call, x))) == "f of f of x"
}
