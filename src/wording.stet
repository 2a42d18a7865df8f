// Turns a term into the words of one phrase.
part proofs/wording

import ./detail { Detail }
import ./grouping { Token, spoken }
import ./listener { blank, blanked, shape_of }
import ./names
import ./operators { Operator, loosest_arithmetic, tightest_arithmetic }
import ./parts { Label, Segment }
import ./spelling { first_word, is_connective, is_operand, is_the_readers }
import ./strings
import ./terms { Atom, Term }

pub fn words_of_segment(segment: Segment, detail: Detail) -> Text {
  claim says_segment(result.parts(' '), segment)

  words = words_of(segment.term, detail)
  proof label_comes_first(segment.label, words)
  match segment.label {
    :statement => words
    :part(number) => "where part {number} is {words}"
    :continuing => "continuing {words}"
  }
}

pub fn words_of(term: Term, detail: Detail) -> Text {
  claim says(result.parts(' '), term)

  texts = texts_of(grouping.tokens_of(term), detail)
  proof joined_words(texts)
  texts.join(" ")
}

fn texts_of(tokens: [Token], detail: Detail) -> List<Text> {
  require tokens.size > 0 and every at in 1..tokens.size { may_follow(tokens[at - 1], tokens[at]) }

  claim result.size == tokens.size and are_said_as(tokens, result)

  tokens.map(token => say_token(token, detail))
}

// Rules out the tokens that would run together, as `is` and `not` would. Python has an operator
// after every operand, and an operand between each of these pairs of operators.
fn may_follow(token: Token, next: Token) -> Bool {
  match (token, next) {
    (:atom(_), :atom(_) | :operator(:negative | :with_block)) => false
    // "Plus" and then "equals" would sound like `+=`.
    (:operator(operator), :operator(:equals)) =>
      not (loosest_arithmetic <= operator.level <= tightest_arithmetic)
    (:operator(:same), :operator(:negation | :not_member)) => false
    (:operator(:negation), :operator(:member)) => false
    (:operator(:else_block), :operator(:if_block)) => false
    else => true
  }
}

fn say_token(token: Token, detail: Detail) -> Text {
  require if token is :end_of(operator) { operator.is_bracket() }

  claim is_said_as(token, result.parts(' '))

  match token {
    :atom(atom) => say_atom(atom, detail)
    :operator(operator) => operator.words
    :end_of(operator) => "end {operator.closer}"
    :group => "group"
    :end_group => "end group"
  }
}

fn say_atom(atom: Atom, detail: Detail) -> Text {
  claim is_said_as(:atom(atom), result.parts(' '))

  match atom {
    :name(name) => names.say_name(name, detail)
    :number(written) => names.say_number(written)
    :string(codes) => strings.say_string(codes, detail)
    :bytes(codes) => strings.say_bytes(codes, detail)
    :part(number) => "part {number}"
    :items(count) => "{count} items"
    :something => "something"
  }
}
