// What a listener takes for one operand, among the words of a phrase. It's for claims alone.
import ./names { Place, connectives }
import ./operators { Operator }

// A name or a number, a number with a negative exponent, or a string.
pub spec fn is_operand(words: [[u8]]) -> Bool {
  words.size > 0 and (is_plain(words, :code) or has_exponent(words) or is_string(words))
}

pub spec fn has_exponent(words: [[u8]]) -> Bool {
  words.size == 3 and is_plain(words[..1], :code) and words[1] == "negative".bytes
}

// One that's cut has four words after it, as in "with 2 more words".
pub spec fn is_string(words: [[u8]]) -> Bool {
  is_quoted(words)
    or (words.size > 4
      and is_quoted(words[..words.size - 4])
      and words[words.size - 4] == "with".bytes)
}

pub spec fn is_quoted(words: [[u8]]) -> Bool {
  start = if words.first() == "byte".bytes { 2 } else { 1 }
  words.size > start
    and words[start - 1] == "quote".bytes
    and is_plain(words[start..words.size - 1], :string)
    and words[words.size - 1] == "unquote".bytes
}

// Whether "word" comes before each of these that would otherwise end the name or the string.
pub spec fn is_plain(words: [[u8]], place: Place) -> Bool {
  first = words.first() else return true
  if first == "word".bytes { return words.size > 1 and is_plain(words[2..], place) }
  not is_the_readers(first, place) and is_plain(words[1..], place)
}

pub spec fn is_the_readers(word: [u8], place: Place) -> Bool {
  if place == :string { return word == "unquote".bytes }
  is_connective(word) or any operator: Operator { first_word(operator) == word }
}

pub spec fn is_connective(word: [u8]) -> Bool {
  any each in connectives { each.bytes == word }
}

pub spec fn first_word(operator: Operator) -> [u8] { operator.words.parts(' ')[0] }

pub spec fn is_plain_text(text: [u8], place: Place) -> Bool { is_plain(text.parts(' '), place) }

pub proof fn plain_words_join(a: [[u8]], b: [[u8]], place: Place) {
  require is_plain(a, place), is_plain(b, place)
  decreases a.size
  claim is_plain(a + b, place)

  if a.size > 0 {
    spec size = if a[0] == "word".bytes { 2 } else { 1 }
    plain_words_join(a[size..], b, place)
  }
}

pub proof fn plain_pair(a: [u8], b: [u8], place: Place) {
  require is_plain_text(a, place), is_plain_text(b, place)
  claim is_plain_text(a + [' '] + b, place)

  plain_words_join(a.parts(' '), b.parts(' '), place)
}

pub proof fn plain_texts_join(texts: [Text], place: Place) {
  require every text in texts { is_plain_text(text, place) }
  decreases texts.size
  claim is_plain_text(texts.join(" "), place)

  if texts.size > 1 {
    spec last = texts.size - 1
    plain_texts_join(texts[..last], place)
    plain_pair(texts[..last].join(" "), texts[last], place)
  }
}

// No word of the reader's begins with a digit.
pub proof fn digits_are_plain(digits: [u8], place: Place) {
  require digits.size > 0, digits[0].is_digit(), not digits.has(' ')
  claim is_plain_text(digits, place) and digits.parts(' ') == [digits]
}

pub proof fn is_in_table(operator: Operator) {
  claim Operator.all[Int(operator)] == operator
  claim operator.words.cut(' ').0 == first_word(operator)
}

// An operand never goes on past the end of another with one of the reader's words, but for the
// sign of an exponent and the count after a string that's cut.
pub proof fn operand_goes_on(short: [[u8]], long: [[u8]]) {
  require is_operand(short), is_operand(long), short.is_prefix_of(long), short.size < long.size
  claim not is_the_readers(long[short.size], :code)
    or long[short.size] == "negative".bytes
    or long[short.size] == "with".bytes

  prove first_word(:negative) == "negative".bytes
  prove every operator: Operator { first_word(operator) != "word".bytes }

  if is_string(short) and is_string(long) {
    string_ends_once(
      if is_quoted(short) { short } else { short[..short.size - 4] },
      if is_quoted(long) { long } else { long[..long.size - 4] },
      long,
    )
  } else if is_plain(short, :code) and is_plain(long, :code) {
    // A name goes on only with "word", or with a word that isn't the reader's.
    plain_words_go_on(short, long, :code)
  }
}

proof fn string_ends_once(a: [[u8]], b: [[u8]], words: [[u8]]) {
  require is_quoted(a), is_quoted(b), a.is_prefix_of(words), b.is_prefix_of(words)
  claim a.size == b.size

  spec start = if words[0] == "byte".bytes { 2 } else { 1 }
  if a.size < b.size {
    plain_words_go_on(a[start..a.size - 1], b[start..b.size - 1], :string)
  }

  if b.size < a.size {
    plain_words_go_on(b[start..b.size - 1], a[start..a.size - 1], :string)
  }
}

proof fn plain_words_go_on(short: [[u8]], long: [[u8]], place: Place) {
  require is_plain(short, place), is_plain(long, place), short.is_prefix_of(long)
  require short.size < long.size
  decreases short.size
  claim long[short.size] == "word".bytes or not is_the_readers(long[short.size], place)

  if short.size > 0 {
    spec size = if short[0] == "word".bytes { 2 } else { 1 }
    plain_words_go_on(short[size..], long[size..], place)
  }
}
