import ./operators { Operator }
import ./outline
import ./syntax
import ./wording

const small = Limits { part: 5, phrase: 7, smallest_part: 3 }

// Gives each phrase of a statement as its source and its words.
fn phrases(code: Str, limits: Limits = small) -> List<Text> {
  entry = outline.entries_of(syntax.parse(code))[0]
  split(outline.terms_of(entry)[0], limits).map(segment => {
    "{code[segment.term.span.start..segment.term.span.end]}: {wording.words_of_segment(segment, :full)}"
  })
}

test "a statement that fits isn't split" {
  expect phrases("x = a * b + c") == ["x = a * b + c: x gets a times b plus c"]
}

// Gives the source of each phrase after the first, at the real limits.
fn split_off(code: Str) -> List<Text> {
  phrases(code, Limits {})[1..].map(phrase => "{phrase.cut(':').0}")
}

test "the outermost run has room for 20, and one inside it for 16" {
  expect split_off("f(a+b+c) + g(a+b+c) + -d * e").is_empty()
  expect split_off("f(a+b+c) + g(a+b+c) + d.d * e") == ["f(a+b+c)"]
  expect split_off("x = f(a+b+c) + g(a+-b) + d").is_empty()
  expect split_off("x = f(a+b+c) + g(a+b+c) + d") == ["f(a+b+c)"]
}

test "an operand of less than 5 isn't named, and nor is one that wouldn't make its run fit" {
  expect split_off("a*b*c + a*-b + a*-b + a*-b + d") == ["a*b*c"]
  expect split_off("a*-b + a*-b + a*-b + a*-b + d") == [" + d"]
  expect split_off("a*b*c + a*-b + a*-b + a*-b + a*-b + d") == [" + a*-b + d"]
}

test "the largest operand is named first, and a part needs no group" {
  expect phrases("x = (a + b + c) * (d + e)") == [
    "x = (a + b + c) * (d + e): x gets part 1 times group d plus e",
    "(a + b + c): where part 1 is a plus b plus c",
  ]
}

test "a part is followed by its own parts" {
  expect phrases("f(g(a + b + c)) or h(d + e) or i") == [
    "f(g(a + b + c)) or h(d + e) or i: part 1 or part 3 or i",
    "f(g(a + b + c)): where part 1 is f of g of part 2",
    "(a + b + c): where part 2 is a plus b plus c",
    "h(d + e): where part 3 is h of d plus e",
  ]
}

test "a long run goes on in further phrases" {
  expect phrases("x = [a, b, c, d, e, f, g, h]") == [
    "x = [a, b, c, d, e, f, g, h]: x gets list part 1",
    "a, b, c, d: where part 1 is a comma b comma c comma d",
    ", e, f, g: continuing comma e comma f comma g",
    ", h: continuing comma h",
  ]
}

test "a phrase that stops before a sign doesn't point to what comes after it" {
  expect phrases("a ** b ** c ** d ** -e")
    == ["a ** b ** c ** d: a power b power c power d", " ** -e: continuing power negative e"]
  expect phrases("a ** b ** -c ** -d")
    == ["a ** b ** -c ** : a power b power negative c power", "-d: continuing negative d"]
  expect phrases("--------a")[1] == "-a: continuing negative a"
  expect phrases(`f"{--------a}"`).last() == `f"{--------a}": continuing negative a`
}

test "parts have positions even where Python's tree gives none" {
  expect phrases("from a . b.c.d import e")[1] == "a . b.c.d: where part 1 is a dot b dot c dot d"
  expect phrases("def f(a, /, b, *, c): 1").last_items(2)
    == ["a, /, b, *: where part 1 is a comma slash comma b comma star", ", c: continuing comma c"]
  expect phrases("global a, b, c, d, e").last_items(2)
    == ["a, b, c, d: where part 1 is a comma b comma c comma d", ", e: continuing comma e"]
  expect phrases(`f"{a}{b}{c}{d}"`).last() == `f"{a}{b}{c}{d}": continuing inserting d`
}

test "a phrase from inside an f-string points to that string, whatever is around it" {
  (code, string) = each(
    (`g(f"{h(a, b, c, d, k=1)}")`, `(f"{h(a, b, c, d, k=1)}")`),
    (`g(f"{(lambda a, b, c, d, e=1: 0)}")`, `(f"{(lambda a, b, c, d, e=1: 0)}")`),
    (`n * f"{(lambda *a, b, c, d: 0)}"`, `f"{(lambda *a, b, c, d: 0)}"`),
  )
  expect phrases(code)[1..].all(phrase => phrase.starts_with("{string}: "))
}

// Builds a term as a stack machine would, so that any list of steps makes one.
type Step = operand | join(Joint)

table Joint | operator: Operator {
  plus      | :plus
  times     | :times
  comma     | :comma
  call      | :call
}

fn built_by(steps: [Step]) -> Term {
  span = Span { start: 0, end: 0 }
  var stack = List<Term>()
  for at, step in steps + steps + steps {
    name = terms.atom(span, :name("n{at}"))
    if step is :join(joint) and stack.pop() is some(last) {
      if stack.pop() is some(before) {
        stack.push(terms.from_left(span, before, joint.operator, last))
      } else {
        stack.push(terms.from_left(span, last, joint.operator, name))
      }
    } else {
      stack.push(name)
    }
  }

  terms.series(:either, stack + [terms.atom(span, :name("z"))])
}

// Does what a listener would, and puts each part back where it's named.
fn put_back(term: Term, defined: [Term]) -> Term {
  match term.form {
    :atom(:part(number)) => put_back(defined[number], defined)
    :chain(chain) => {
      links = chain.links.map(link => Link { ..link, operand: put_back(link.operand, defined) })
      terms.chain(term.span, put_back(chain.first, defined), links)
    }
    else => term
  }
}

test "every phrase is short, and together they give back the whole term" (steps: List<Step>) {
  term = built_by(steps)
  var defined = List<Term>()
  for segment in split(term, small) {
    expect segment.term.size() <= 11  // Two operands of the largest size, and one operator
    match segment.label {
      :statement => expect defined.is_empty()
      :part(number) => expect number == defined.size
      :continuing => {
        :chain(before) =
          (defined.pop() else panic("nothing to continue")).form else panic("no chain")
        :chain(more) = segment.term.form else panic("no chain")
        expect more.first.form is :nothing
        defined.push(terms.chain(term.span, before.first, before.links + more.links))
        continue
      }
    }

    defined.push(segment.term)
  }

  expect put_back(defined[0], defined) == term
}
