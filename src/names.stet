// Says names and numbers so that they can't be mistaken for operators or grouping words.
import unicode
import ./detail { Detail }
import ./operators { Operator }
import ./spelling { is_operand, is_plain_text, is_the_readers }

// Where a run of letters is said. Each place has its own words that it could be mistaken for.
pub type Place = code | string

// The reader's words that don't begin an operator.
pub const connectives: List<Text> = [
  "group", "end", "part", "where", "continuing", "here", "quote", "byte", "most", "least",
]

// The words that are marked with "word" in a place, as in "word plus". Each value is a constant, so
// it's the build that checks these.
pub data Reserved { place: Place, words: Set<Text> }
  where every word in words { unicode.lower(word) == word },
    words.has("word") and (place == :code or words.has("unquote")),
    place == :string or every word in connectives { words.has(word) },
    place == :string or every operator in Operator.all { words.has(operator.words.cut(' ').0) }

const in_code = Reserved { place: :code, words: reserved_words() }

// Finds each word that begins something that the reader says, or that makes one operator into
// another, as "most" does after "at".
fn reserved_words() -> Set<Text> {
  var words = Set.of(connectives + ["word", "underscore", "dunder"])
  for operator in Operator.all {
    words.add(operator.words.cut(' ').0)
    for shorter in Operator.all {
      if operator.words.strip_prefix("{shorter.words} ") is some(rest) {
        words.add(rest.cut(' ').0)
      }
    }
  }

  words
}

fn Reserved.has(self, word: Str) -> Bool {
  claim if is_the_readers(word, @place) or word == "word" { result }

  prove every operator: Operator {
    if @place == :code and spelling.first_word(operator) == word.bytes { @words.has(word) }
  } by {
    spelling.is_in_table(operator)
  }

  @words.has(unicode.lower(word))
}

pub fn say_name(name: Str, detail: Detail) -> Text {
  claim is_plain_text(result, :code)

  if name.size > 4 and name.starts_with("__") and name.ends_with("__") {
    inner = say_plain_name(name[2..name.size - 2], detail)
    proof spelling.plain_pair("dunder", inner, :code)
    return "dunder {inner}"
  }

  say_plain_name(name, detail)
}

fn say_plain_name(name: Str, detail: Detail) -> Text {
  claim is_plain_text(result, :code)

  chunks = name.split('_').list()
  var words = List<Text>()
  for at, chunk in chunks {
    // Below full detail, a single underscore between two other characters is silent.
    if at > 0 and (detail == :full or chunks[at - 1].is_empty() or chunk.is_empty()) {
      words.push("underscore")
    }

    for run in sounded_runs(chunk) { words.push(marked(run, in_code)) }
  }

  proof spelling.plain_texts_join(words, :code)
  words.join(" ")
}

// Whether speech says this character. It says an accent or another mark only as part of a letter,
// so `run` is the letters and digits that come just before.
pub fn is_sounded(char: Char, run: Str) -> Bool {
  claim if result { char != ' ' }

  if unicode.is_default_ignorable(char) { return false }
  if not is_mark(char) { return unicode.is_letter(char) or unicode.is_digit(char) }
  var before = run
  before.next_back() is some(last) and not unicode.is_digit(last)
}

fn is_mark(char: Char) -> Bool { unicode.category(char) is :nonspacing_mark | :spacing_mark }

// Python allows a few characters in a name that speech would skip. Each is said by its code.
fn sounded_runs(chunk: Str) -> List<Text> {
  claim every run in result { not run.has(' ') }

  var runs: List<Text> = [""]
  for char in chunk.char_list() {
    invariant runs.size > 0 and every run in runs { not run.has(' ') }

    if is_sounded(char, runs[runs.size - 1]) {
      runs[runs.size - 1].push_char(char)
    } else {
      runs.append(["character", "{Int(char)}", ""])
    }
  }

  runs.filter(run => not run.is_empty())
}

// Puts "word" before each fragment of a run of letters and digits that would be misheard.
pub fn marked(run: Str, reserved: Reserved) -> Text {
  proved require not run.has(' ')
  claim is_plain_text(result, reserved.place)

  fragments = heard_fragments(run)
  if not reserved.has(run) and not fragments.any(fragment => reserved.has(fragment)) { return run }

  spoken = fragments.map(fragment => marked_fragment(fragment, reserved))
  proof spelling.plain_texts_join(spoken, reserved.place)
  spoken.join(" ")
}

fn marked_fragment(fragment: Str, reserved: Reserved) -> Text {
  proved require not fragment.has(' ')
  claim is_plain_text(result, reserved.place)

  if reserved.has(fragment) { "word {fragment}" } else { fragment }
}

// Splits a run where a speech system would, so that xPlusY and αplusβ have three fragments each.
fn heard_fragments(run: Str) -> List<Text> {
  claim if not run.has(' ') {
    every fragment in result { not fragment.has(' ') }
  }

  chars = run.char_list()
  var fragments: List<Text> = [""]
  for at, char in chars {
    prove if not run.has(' ') { char != ' ' }
    if at > 0 and starts_fragment(chars[at - 1], char, chars.get(at + 1)) { fragments.push("") }
    fragments[fragments.size - 1].push_char(char)
  }

  fragments
}

fn starts_fragment(before: Char, char: Char, after: Char?) -> Bool {
  if unicode.is_digit(before) != unicode.is_digit(char) { return true }
  if unicode.is_letter(char) and before != '\'' and is_latin(before) != is_latin(char) {
    return true
  }

  is_capitalized = after is some(next) and unicode.is_lower(next)
  unicode.is_upper(char) and (not unicode.is_upper(before) or is_capitalized)
}

fn is_latin(char: Char) -> Bool { unicode.script(char) == :latin }

type Digits = Text where it.size > 0 and it[0].is_digit() and not it.has(' ')

// Keeps a number as it's written, apart from what a speech system might drop or call "minus".
pub fn say_number(written: Str) -> Text {
  claim is_operand(result.parts(' '))

  (before, after) = written.cut('-')
  digits = digits_of(before)
  proof spelling.digits_are_plain(digits, :code)
  exponent = digits_of(after else return digits)
  proof parts_join(digits, ' ', "negative".bytes + [' '] + exponent)
  "{digits} negative {exponent}"
}

fn digits_of(written: Str) -> Digits {
  var digits = written.replace("_", "").replace("+", "")
  if digits.find('.') is some(point) {
    has_fraction = digits.get(point + 1) is some(next) and next.is_digit()
    if not has_fraction { digits.insert(point + 1, "0") }
    if point == 0 { digits.insert(0, "0") }
  }

  Digits.of(digits) else panic("Python's numbers begin with a digit or a point, and have no spaces")
}

// Has no commas, since "1,200" without its punctuation would be heard as two numbers.
pub fn say_count(count: Int, singular: Str, plural: Str) -> Text {
  "{count} {if count == 1 { singular } else { plural }}"
}
