// Turns Python's expressions into terms. Nothing here adds a group. That's left to grouping.stet.
import ./operators { Operator }
import ./source { Source, Span }
import ./syntax { Node }
import ./terms { Link, Term, alone, chain, link, nothing, pair, prefix, series }

pub fn expression(source: Source, node: Node) -> Term {
  span = source.with_parentheses(node.span)
  match node.kind {
    "Name" => name(span, node.child("id"))
    "Constant" => constant(span, node.child("value"))
    "BinOp" => binary(source, span, node)
    "UnaryOp" => terms.from_right(
      span,
      nothing(span),
      operator_of(node.child("op")),
      field(source, node, "operand"),
    )
    "BoolOp" => Term {
      ..series(operator_of(node.child("op")), each_of(source, node.list("values"))),
      span,
    }
    "Compare" => comparison(source, span, node)
    "IfExp" => conditional(source, span, node)
    "NamedExpr" =>
      chain(span, field(source, node, "target"), [link(:becomes, field(source, node, "value"))])
    "Await" => prefix(span, :awaits, field(source, node, "value"))
    "Yield" => prefix(span, :yield, optional_field(source, node, "value"))
    "YieldFrom" => prefix(span, :yield_from, field(source, node, "value"))
    "Starred" => prefix(span, :star, field(source, node, "value"))
    "Attribute" =>
      terms.from_left(span, field(source, node, "value"), :dot, name(span, node.child("attr")))
    "Subscript" => terms.from_left(
      span,
      field(source, node, "value"),
      :index,
      index(source, node.child("slice")),
    )
    "Slice" => slice(source, node)
    "Call" => call(span, field(source, node, "func"), call_arguments(source, node))
    "List" => display(span, :list, each_of(source, node.list("elts")))
    "Tuple" => display(span, :tuple, each_of(source, node.list("elts")))
    "Set" => display(span, :set, each_of(source, node.list("elts")))
    "Dict" => display(span, :dictionary, dictionary_entries(source, node))
    "ListComp" => prefix(span, :list, comprehension(source, node))
    "SetComp" => prefix(span, :set, comprehension(source, node))
    "DictComp" => prefix(span, :dictionary, comprehension(source, node))
    "GeneratorExp" => prefix(span, :generator, comprehension(source, node))
    "Lambda" => lambda(source, span, node)
    "JoinedStr" => f_string(source, span, node)
    else => panic("Python 3.11 has no other expression")
  }
}

pub fn field(source: Source, node: Node, field_name: Str) -> Term {
  expression(source, node.child(field_name))
}

// A field that may be missing, and where a tuple needs no bracket.
pub fn optional_field(source: Source, node: Node, field_name: Str) -> Term {
  if node.optional(field_name) is some(child) { bare(source, child) } else { nothing(node.span) }
}

pub fn each_of(source: Source, nodes: [Node]) -> List<Term> {
  nodes.map(node => expression(source, node))
}

// An expression in a place where commas can only mean a tuple, so that "tuple" needn't be said.
pub fn bare(source: Source, node: Node) -> Term {
  if node.kind != "Tuple" or node.list("elts").size < 2 { return expression(source, node) }
  span = source.with_parentheses(node.span)
  Term { ..series(:comma, each_of(source, node.list("elts"))), span }
}

pub fn name(span: Span, identifier: Node) -> Term { terms.atom(span, :name(identifier.text)) }

pub fn constant(span: Span, value: Node) -> Term {
  match value.kind {
    "str" => terms.atom(span, :string(value.codes))
    "bytes" => terms.atom(span, :bytes(value.codes))
    "int" | "float" | "complex" => terms.atom(span, :number(value.text))
    "ellipsis" => alone(span, :ellipsis)
    else => name(span, value)  // True, False or None
  }
}

fn operator_of(node: Node) -> Operator {
  match node.kind {
    "Or" => :either
    "And" => :both
    "Not" => :negation
    "Eq" => :equals
    "NotEq" => :unequal
    "Lt" => :less
    "LtE" => :at_most
    "Gt" => :greater
    "GtE" => :at_least
    "Is" => :same
    "IsNot" => :not_same
    "In" => :member
    "NotIn" => :not_member
    "BitOr" => :bit_or
    "BitXor" => :bit_xor
    "BitAnd" => :bit_and
    "LShift" => :shift_left
    "RShift" => :shift_right
    "Add" => :plus
    "Sub" => :minus
    "Mult" => :times
    "MatMult" => :matrix_times
    "Div" => :divide
    "FloorDiv" => :floor_divide
    "Mod" => :modulo
    "USub" => :negative
    "UAdd" => :positive
    "Invert" => :bit_not
    "Pow" => :power
    else => panic("Python 3.11 has no other operator")
  }
}

fn binary(source: Source, span: Span, node: Node) -> Term {
  operator = operator_of(node.child("op"))
  left = field(source, node, "left")
  right = field(source, node, "right")
  if operator == :power { return terms.from_right(span, left, operator, right) }
  terms.from_left(span, left, operator, right)
}

fn comparison(source: Source, span: Span, node: Node) -> Term {
  operators = node.list("ops")
  var links = List<Link>()
  for at, operand in node.list("comparators") {
    links.push(link(operator_of(operators[at]), expression(source, operand)))
  }

  chain(span, field(source, node, "left"), links)
}

// A conditional in the `else` place carries on the same chain.
fn conditional(source: Source, span: Span, node: Node) -> Term {
  chain(span, field(source, node, "body"), conditions(source, node))
}

fn conditions(source: Source, node: Node) -> List<Link> {
  var links: List<Link> = [link(:when, field(source, node, "test"))]
  rest = node.child("orelse")
  if rest.kind != "IfExp" { return links + [link(:otherwise, expression(source, rest))] }
  links.push(link(:otherwise, field(source, rest, "body")))
  links + conditions(source, rest)
}

// In an index, a star makes a tuple as a comma does.
fn index(source: Source, node: Node) -> Term {
  if node.kind == "Tuple" and node.list("elts") is [only] and only.kind == "Starred" {
    return expression(source, only)
  }

  bare(source, node)
}

fn slice(source: Source, node: Node) -> Term {
  has_lower = node.optional("lower") is not none
  lower = if has_lower { field(source, node, "lower") } else { nothing(node.span) }
  var links = List<Link>()
  if node.optional("upper") is some(upper) {
    links.push(link(:up_to, expression(source, upper)))
  } else {
    links.push(link(if has_lower { :onward } else { :everything }, nothing(node.span)))
  }

  if node.optional("step") is some(step) { links.push(link(:stepping, expression(source, step))) }
  chain(node.span, lower, links)
}

pub fn call(span: Span, take callee: Term, take items: List<Term>) -> Term {
  if items.is_empty() { return terms.from_left(span, callee, :called, nothing(span)) }
  terms.from_left(span, callee, :call, series(:comma, items))
}

// A generator that's the only argument needs no bracket of its own, just as in Python.
fn call_arguments(source: Source, node: Node) -> List<Term> {
  if node.list("args") is [only]
      and only.kind == "GeneratorExp"
      and node.list("keywords").is_empty() {
    return [comprehension(source, only)]
  }

  arguments(source, node, "args")
}

// The arguments of a call or a class, in the order they're written. Python's tree keeps those with
// keywords in a list of their own.
pub fn arguments(source: Source, node: Node, positional: Str) -> List<Term> {
  var items = each_of(source, node.list(positional))
  for keyword in node.list("keywords") {
    value = field(source, keyword, "value")
    items.push(match keyword.optional("arg") {
      some(key) => chain(keyword.span, name(keyword.span, key), [link(:being, value)])
      none => prefix(keyword.span, :double_star, value)
    })
  }

  items.sort_by_int(item => item.span.start)
  items
}

pub fn display(span: Span, bracket: Operator, take items: List<Term>) -> Term {
  if not items.is_empty() { return prefix(span, bracket, series(:comma, items)) }
  alone(span, match bracket {
    :list => :empty_list
    :tuple => :empty_tuple
    :dictionary => :empty_dictionary
    else => panic("Python has no other empty display")
  })
}

fn dictionary_entries(source: Source, node: Node) -> List<Term> {
  values = node.list("values")
  var entries = List<Term>()
  for at, key in node.list("keys") {
    value = expression(source, values[at])
    entries.push(
      if key.kind == "NoneType" {
        prefix(source.with_prefix("**", value.span), :double_star, value)
      } else {
        pair(expression(source, key), :maps_to, value)
      }
    )
  }

  entries
}

// What's between the brackets of a comprehension.
fn comprehension(source: Source, node: Node) -> Term {
  item = if node.kind == "DictComp" {
    pair(field(source, node, "key"), :maps_to, field(source, node, "value"))
  } else {
    field(source, node, "elt")
  }

  var links = List<Link>()
  for clause in node.list("generators") {
    keyword: Operator = if clause.child("is_async").text == "1" {
      :async_for_each
    } else {
      :for_each
    }

    links.push(link(keyword, bare(source, clause.child("target"))))
    links.push(link(:from, field(source, clause, "iter")))
    for test in clause.list("ifs") { links.push(link(:provided, expression(source, test))) }
  }

  span = item.span.through(links[links.size - 1].operand.span)
  chain(span, item, links)
}

fn lambda(source: Source, span: Span, node: Node) -> Term {
  taken = parameters(source, node.child("args")) else nothing(span)
  prefix(span, :lambda, chain(span, taken, [link(:giving, field(source, node, "body"))]))
}

// Takes an `arguments` node, and returns none if it's empty.
pub fn parameters(source: Source, node: Node) -> Term? {
  var items = List<Term>()
  defaults = node.list("defaults")
  before_slash = node.list("posonlyargs").size
  required = before_slash + node.list("args").size - defaults.size
  for at, each in node.list("posonlyargs") + node.list("args") {
    item = parameter(source, each, defaults.get(at - required))
    through_slash = source.with_suffix(source.with_suffix(item.span, ","), "/")
    items.push(item)
    if at + 1 == before_slash { items.push(alone(through_slash, :slash)) }
  }

  keyword_only = node.list("kwonlyargs")
  if node.optional("vararg") is some(rest) {
    items.push(gathering(source, "*", :star, rest))
  } else if keyword_only.first() is some(first) {
    start = source.with_prefix("*", source.with_prefix(",", first.span)).start
    items.push(alone(source.with_suffix(Span { start, end: start }, "*"), :star))
  }

  keyword_defaults = node.list("kw_defaults")
  for at, each in keyword_only {
    items.push(parameter(source, each, keyword_defaults.get(at)))
  }

  if node.optional("kwarg") is some(rest) {
    items.push(gathering(source, "**", :double_star, rest))
  }

  if items.is_empty() { none } else { series(:comma, items) }
}

fn parameter(source: Source, node: Node, fallback: read Node?) -> Term {
  var links = List<Link>(), span = node.span
  if node.optional("annotation") is some(hint) {
    links.push(link(:typed, expression(source, hint)))
  }

  if fallback is some(value) and value.kind != "NoneType" {
    term = expression(source, value)
    span = span.through(term.span)
    links.push(link(:defaulting_to, term))
  }

  chain(span, name(node.span, node.child("arg")), links)
}

// A parameter such as *args. It's all one chain, even if its annotation has a star too.
fn gathering(source: Source, symbol: Str, operator: Operator, node: Node) -> Term {
  var named = name(node.span, node.child("arg"))
  if node.optional("annotation") is some(hint) {
    named = terms.from_right(node.span, named, :typed, expression(source, hint))
  }

  terms.from_right(source.with_prefix(symbol, node.span), nothing(node.span), operator, named)
}

// Each node in an f-string has the whole string's position, so widening one can only take in
// what's outside the string. That's undone here.
fn f_string(source: Source, span: Span, node: Node) -> Term {
  terms.all_at(span, prefix(span, :f_string, f_string_pieces(source, span, node)))
}

fn f_string_pieces(source: Source, span: Span, node: Node) -> Term {
  pieces = node.list("values")
  if pieces.is_empty() { return terms.atom(span, :string([])) }
  var first = nothing(span), links = List<Link>()
  for at, piece in pieces {
    if piece.kind == "FormattedValue" {
      links.push(link(:insert, inserted(source, span, piece)))
    } else if at == 0 {
      first = expression(source, piece)
    } else {
      links.push(link(:then, expression(source, piece)))
    }
  }

  chain(span, first, links)
}

fn inserted(source: Source, span: Span, node: Node) -> Term {
  var links = List<Link>()

  // Python gives the code of the letter after the `!`.
  match node.child("conversion").text {
    "115" => links.push(link(:via_str, nothing(span)))
    "114" => links.push(link(:via_repr, nothing(span)))
    "97" => links.push(link(:via_ascii, nothing(span)))
    else => {}
  }

  if node.optional("format_spec") is some(style) {
    is_plain = style.list("values") is [only] and only.kind == "Constant"
    links.push(
      link(:styled, expression(source, if is_plain { style.child("values") } else { style }))
    )
  }

  chain(span, field(source, node, "value"), links)
}
