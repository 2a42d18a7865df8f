// Says what a string holds, between "quote" and "unquote", with no punctuation left for a speech
// system to drop.
import ./detail { Detail }
import ./names
import ./spelling { is_plain_text, is_quoted, is_string }

// Below full detail, a string of more words than this is taken as prose, and may be cut.
const most_spelled_words = 3

const symbols: Map<Char, Text> = Map.of_pairs([
  (' ', "space"),
  ('\t', "tab"),
  ('\n', "newline"),
  ('\r', "carriage return"),
  ('!', "bang"),
  ('"', "double quote"),
  ('#', "hash"),
  ('$', "dollar"),
  ('%', "percent"),
  ('&', "ampersand"),
  ('\'', "apostrophe"),
  ('(', "left paren"),
  (')', "right paren"),
  ('*', "star"),
  ('+', "plus"),
  (',', "comma"),
  ('-', "dash"),
  ('.', "dot"),
  ('/', "slash"),
  (':', "colon"),
  (';', "semicolon"),
  ('<', "left angle"),
  ('=', "equals"),
  ('>', "right angle"),
  ('?', "question mark"),
  ('@', "at sign"),
  ('[', "left bracket"),
  ('\\', "backslash"),
  (']', "right bracket"),
  ('^', "caret"),
  ('_', "underscore"),
  ('`', "backtick"),
  ('{', "left brace"),
  ('|', "pipe"),
  ('}', "right brace"),
  ('~', "tilde"),
])

const in_string = names.Reserved { place: :string, words: reserved_words() }

fn reserved_words() -> Set<Text> {
  var words = Set<Text>()
  for word in "unquote word repeated character".words() { words.add(word) }
  for _, symbol in symbols { words.add(symbol.cut(' ').0) }
  words
}

type Word = Text where not it.has(' ')

// A word, or a run of one character that isn't part of a word.
type Unit = word(Word) | symbol(code: u32, count: Size)

pub fn codes_of(text: Str) -> List<u32> { text.char_list().map(char => u32(Int(char))) }

pub fn say_string(codes: [u32], detail: Detail) -> Text {
  claim is_string(result.parts(' '))
  claim if detail == :full { is_quoted(result.parts(' ')) }

  say_units(units_of(codes, is_bytes: false), detail)
}

pub fn say_bytes(codes: [u32], detail: Detail) -> Text {
  claim is_string(result.parts(' '))
  claim if detail == :full { is_quoted(result.parts(' ')) }

  spoken = say_units(units_of(codes, is_bytes: true), detail)
  "byte {spoken}"
}

fn say_units(units: [Unit], detail: Detail) -> Text {
  claim is_string(result.parts(' ')) and result.parts(' ')[0] == "quote".bytes
  claim if detail == :full { is_quoted(result.parts(' ')) }

  count = units.count(unit => unit is :word(_))
  if detail == :full or count <= most_spelled_words { return quoted(spelled(units)) }

  most = if detail == :brief { 4 } else { 12 }
  if count <= most { return quoted(spelled_as_prose(units)) }
  with_more_words(quoted(spelled_as_prose(through_word(units, most))), count - most)
}

// The units as far as the word with this number, counted from 1.
fn through_word(units: [Unit], number: Int) -> [Unit] {
  var count = 0
  for at, unit in units {
    if unit is :word(_) { count += 1 }
    if count == number { return units[..at + 1] }
  }

  panic("a string is cut only at a word that it has")
}

fn with_more_words(kept: Str, count: Size) -> Text {
  proved require is_quoted(kept.parts(' '))
  claim is_string(result.parts(' ')) and result.parts(' ')[0] == kept.parts(' ')[0]

  rest = names.say_count(count, "more word", "more words")
  proof parts_join(kept, ' ', "with".bytes + [' '] + rest)
  proof parts_join("with", ' ', rest)
  prove rest.parts(' ').size == 3 by {
    parts_one(signed_decimal(count), ' ')
    parts_join(signed_decimal(count), ' ', if count == 1 { "more word" } else { "more words" })
  }

  "{kept} with {rest}"
}

fn quoted(words: [Text]) -> Text {
  claim if every word in words { is_plain_text(word, :string) } {
    is_quoted(result.parts(' ')) and result.parts(' ')[0] == "quote".bytes
  }

  if words.is_empty() { return "quote unquote" }
  inside = words.join(" ")
  prove if every word in words { is_plain_text(word, :string) } {
    is_plain_text(inside, :string)
  } by {
    spelling.plain_texts_join(words, :string)
  }

  proof parts_join("quote", ' ', inside.bytes + [' '] + "unquote")
  "quote {inside} unquote"
}

// Leaves out white space, and a mark that's all that follows one word, as in "sorry, try again."
fn spelled_as_prose(units: [Unit]) -> List<Text> {
  claim every word in result { is_plain_text(word, :string) }

  var words = List<Text>()
  for run in units.split_where(unit => is_one_of(unit, " \t\n\r")) {
    is_prose = run is [:word(_), :symbol(_, 1)] and is_one_of(run[1], ".,;:!?")
    words.append(spelled(if is_prose { run[..1] } else { run }))
  }

  words
}

fn is_one_of(unit: Unit, characters: Str) -> Bool {
  unit is :symbol(code, _) and characters.bytes.any(each => u32(each) == code)
}

fn spelled(units: [Unit]) -> List<Text> {
  claim every word in result { is_plain_text(word, :string) }

  var words = List<Text>()
  for at, unit in units {
    match unit {
      :word(word) => words.append(spelled_word(word))
      // Two words can only be apart because of a space, so one space needs no saying.
      :symbol(32, 1)
        if 0 < at < units.size - 1 and units[at - 1] is :word(_) and units[at + 1] is :word(_) => {}
      :symbol(code, count) => {
        words.push(symbol_name(code))
        if count > 1 { words.push(numbered("repeated", count)) }
      }
    }
  }

  words
}

// Speech may part a word at an apostrophe, or pass over it. If either would leave one of the
// reader's words, as in "star's" or "un'quote", the apostrophe is said by its name.
fn spelled_word(word: Word) -> List<Text> {
  claim every each in result { is_plain_text(each, :string) }

  sides = word.split('\'').list()
  can_be_misheard = sides.any(side => needs_marks(side)) or needs_marks(word.replace("'", ""))
  if not can_be_misheard { return [names.marked(word, in_string)] }

  var words = List<Text>()
  for at, side in sides {
    if at > 0 { words.push(symbol_name(u32('\''))) }
    words.push(names.marked(side, in_string))
  }

  words
}

fn needs_marks(run: Word) -> Bool { names.marked(run, in_string) != run }

fn symbol_name(code: u32) -> Text {
  claim is_plain_text(result, :string)

  if Char.of(code) is some(char) and symbols.get(char) is some(name) { return name }
  numbered("character", code)
}

fn numbered(word: Str, number: Size) -> Text {
  proved require is_plain_text(word, :string)
  claim is_plain_text(result, :string)

  proof spelling.plain_pair(word, signed_decimal(number), :string)
  "{word} {number}"
}

fn units_of(codes: [u32], is_bytes: Bool) -> List<Unit> {
  var units = List<Unit>(), at = 0
  while at < codes.size {
    start = at
    var word = ""
    while word_character(codes, at, word, is_bytes) is some(char) {
      word.push_char(char)
      at += 1
    }

    if at > start {
      units.push(:word(word))
    } else {
      while at < codes.size and codes[at] == codes[start] { at += 1 }
      units.push(:symbol(code: codes[start], count: at - start))
    }
  }

  units
}

// An apostrophe between two letters belongs to its word, as in "don't".
fn word_character(codes: [u32], at: Int, word: Str, is_bytes: Bool) -> Char? {
  char = try Char.of(try codes.get(at))
  if is_bytes and Int(char) > 127 { return none }
  if char == '\'' and is_ascii_letter(codes.get(at - 1)) and is_ascii_letter(codes.get(at + 1)) {
    return char
  }

  if names.is_sounded(char, word) { char } else { none }
}

fn is_ascii_letter(code: u32?) -> Bool { code is some(65..=90) | some(97..=122) }
