// Everything that the reader can say between, before or after operands. Keywords, commas and
// brackets are all operators here, so that one rule of grouping covers them.

// How tightly an operator binds. From 5 to 18, the order is Python's own.
pub type Level = Int where 0 <= it <= 19

// An operator that has a `closer` is a bracket. Its operand lasts until "end" and that word.
pub table Operator  | level: Level | words: Str            | closer: Str {
  // Statements, and the clauses of comprehensions and lambdas
  gets              | 0            | "gets"                | ""
  plus_gets         | 0            | "plus equals"         | ""
  minus_gets        | 0            | "minus equals"        | ""
  times_gets        | 0            | "times equals"        | ""
  matrix_times_gets | 0            | "matrix times equals" | ""
  divide_gets       | 0            | "divide equals"       | ""
  floor_divide_gets | 0            | "floor divide equals" | ""
  modulo_gets       | 0            | "modulo equals"       | ""
  power_gets        | 0            | "power equals"        | ""
  shift_left_gets   | 0            | "shift left equals"   | ""
  shift_right_gets  | 0            | "shift right equals"  | ""
  bit_or_gets       | 0            | "bitwise or equals"   | ""
  bit_xor_gets      | 0            | "bitwise xor equals"  | ""
  bit_and_gets      | 0            | "bitwise and equals"  | ""
  returns           | 0            | "return"              | ""
  deletes           | 0            | "delete"              | ""
  passes            | 0            | "pass"                | ""
  breaks            | 0            | "break"               | ""
  continues         | 0            | "continue"            | ""
  raises            | 0            | "raise"               | ""
  asserts           | 0            | "assert"              | ""
  failing_with      | 0            | "failing with"        | ""
  imports           | 0            | "import"              | ""
  from              | 0            | "from"                | ""
  global            | 0            | "global"              | ""
  nonlocal          | 0            | "nonlocal"            | ""
  decorator         | 0            | "decorator"           | ""
  function          | 0            | "function"            | ""
  async_function    | 0            | "async function"      | ""
  taking            | 0            | "taking"              | ""
  returning         | 0            | "returning"           | ""
  class             | 0            | "class"               | ""
  inheriting        | 0            | "inheriting"          | ""
  if_block          | 0            | "if"                  | ""
  elif_block        | 0            | "else if"             | ""
  else_block        | 0            | "else"                | ""
  while_block       | 0            | "while"               | ""
  for_each          | 0            | "for each"            | ""
  async_for_each    | 0            | "async for each"      | ""
  with_block        | 0            | "with"                | ""
  async_with_block  | 0            | "async with"          | ""
  try_block         | 0            | "try"                 | ""
  except_block      | 0            | "except"              | ""
  finally_block     | 0            | "finally"             | ""
  match_block       | 0            | "match"               | ""
  case_block        | 0            | "case"                | ""
  provided          | 0            | "provided"            | ""
  giving            | 0            | "giving"              | ""

  yield             | 1            | "yield"               | ""
  yield_from        | 1            | "yielding from"       | ""

  // Between items, and between the pieces of an f-string
  comma             | 2            | "comma"               | ""
  insert            | 2            | "inserting"           | ""
  then              | 2            | "then"                | ""

  // Within one item
  being             | 3            | "being"               | ""
  typed             | 3            | "typed"               | ""
  defaulting_to     | 3            | "defaulting to"       | ""
  maps_to           | 3            | "maps to"             | ""
  star              | 3            | "star"                | ""
  double_star       | 3            | "double star"         | ""
  slash             | 3            | "slash"               | ""
  everything        | 3            | "everything"          | ""
  onward            | 3            | "onward"              | ""
  up_to             | 3            | "up to"               | ""
  stepping          | 3            | "stepping"            | ""
  via_str           | 3            | "via str"             | ""
  via_repr          | 3            | "via repr"            | ""
  via_ascii         | 3            | "via ascii"           | ""
  styled            | 3            | "styled"              | ""

  becomes           | 4            | "becomes"             | ""
  alias             | 4            | "as"                  | ""
  when              | 5            | "when"                | ""
  otherwise         | 5            | "otherwise"           | ""
  either            | 6            | "or"                  | ""
  both              | 7            | "and"                 | ""
  negation          | 8            | "not"                 | ""
  equals            | 9            | "equals"              | ""
  unequal           | 9            | "unequal to"          | ""
  less              | 9            | "less than"           | ""
  at_most           | 9            | "at most"             | ""
  greater           | 9            | "greater than"        | ""
  at_least          | 9            | "at least"            | ""
  same              | 9            | "is"                  | ""
  not_same          | 9            | "is not"              | ""
  member            | 9            | "in"                  | ""
  not_member        | 9            | "not in"              | ""
  bit_or            | 10           | "bitwise or"          | ""
  bit_xor           | 11           | "bitwise xor"         | ""
  bit_and           | 12           | "bitwise and"         | ""
  shift_left        | 13           | "shift left"          | ""
  shift_right       | 13           | "shift right"         | ""
  plus              | 14           | "plus"                | ""
  minus             | 14           | "minus"               | ""
  times             | 15           | "times"               | ""
  matrix_times      | 15           | "matrix times"        | ""
  divide            | 15           | "divided by"          | ""
  floor_divide      | 15           | "floor divided by"    | ""
  modulo            | 15           | "modulo"              | ""

  // These share a level that's read from the right, as in -a ** -b.
  negative          | 16           | "negative"            | ""
  positive          | 16           | "positive"            | ""
  bit_not           | 16           | "bitwise not"         | ""
  power             | 16           | "power"               | ""

  awaits            | 17           | "await"               | ""

  dot               | 18           | "dot"                 | ""
  call              | 18           | "of"                  | "call"
  called            | 18           | "called"              | ""
  index             | 18           | "at"                  | "index"

  list              | 19           | "list"                | "list"
  tuple             | 19           | "tuple"               | "tuple"
  set               | 19           | "set"                 | "set"
  dictionary        | 19           | "dictionary"          | "dictionary"
  generator         | 19           | "generator"           | "generator"
  lambda            | 19           | "lambda"              | "lambda"
  f_string          | 19           | "formatted"           | "formatted"
  empty_list        | 19           | "empty list"          | ""
  empty_tuple       | 19           | "empty tuple"         | ""
  empty_dictionary  | 19           | "empty dictionary"    | ""
  ellipsis          | 19           | "ellipsis"            | ""
}

// The arithmetic and bitwise operators have the levels from `|` to `**`.
pub const loosest_arithmetic = Operator.bit_or.level
pub const tightest_arithmetic = Operator.power.level

pub fn Operator.is_bracket(self) -> Bool { not @closer.is_empty() }

test "no two operators or closers sound the same" {
  expect Set.of(Operator.all.map(each => each.words)).size == Operator.all.size

  closers = Operator.all.filter(each => each.is_bracket()).map(each => each.closer)
  expect Set.of(closers).size == closers.size and not closers.has("group")
}
