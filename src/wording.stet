// Turns a term into the words of one phrase.
import ./detail { Detail }
import ./grouping { Token }
import ./names
import ./parts { Piece }
import ./strings
import ./terms { Atom, Term }

pub fn words_of(term: Term, detail: Detail) -> Text {
  grouping.tokens_of(term).map(token => say_token(token, detail)).join(" ")
}

pub fn words_of_piece(piece: Piece, detail: Detail) -> Text {
  words = words_of(piece.term, detail)
  match piece.label {
    :statement => words
    :part(number) => "where part {number} is {words}"
    :continuing => "continuing {words}"
  }
}

fn say_token(token: Token, detail: Detail) -> Text {
  match token {
    :atom(atom) => say_atom(atom, detail)
    :operator(operator) => operator.words
    :end_of(operator) => "end {operator.closer}"
    :group => "group"
    :end_group => "end group"
  }
}

fn say_atom(atom: Atom, detail: Detail) -> Text {
  match atom {
    :name(name) => names.say_name(name, detail)
    :number(written) => names.say_number(written)
    :string(codes) => strings.say_string(codes, detail)
    :bytes(codes) => strings.say_bytes(codes, detail)
    :part(number) => "part {number}"
    :items(count) => "{count} items"
    :something => "something"
  }
}
