// Says names and numbers so that they can't be mistaken for operators or grouping words.
import unicode
import ./detail { Detail }
import ./operators { Operator }

// A name that sounds like one of these is marked with "word", as in "word plus".
const reserved: Set<Text> = reserved_words()

// Finds each word that begins something that the reader says, or that makes one operator into
// another, as "most" does after "at".
fn reserved_words() -> Set<Text> {
  var words = Set<Text>()
  for word in "group end part where continuing here quote byte word underscore dunder".words() {
    words.add(word)
  }

  for operator in Operator.all {
    words.add(operator.words.cut(' ').0)
    for shorter in Operator.all {
      if operator.words.strip_prefix("{shorter.words} ") is some(rest) {
        words.add(rest.cut(' ').0)
      }
    }
  }

  words
}

fn is_reserved(word: Str) -> Bool { reserved.has(unicode.lower(word)) }

pub fn say_name(name: Str, detail: Detail) -> Text {
  if name.size > 4 and name.starts_with("__") and name.ends_with("__") {
    return "dunder {say_plain_name(name[2..name.size - 2], detail)}"
  }

  say_plain_name(name, detail)
}

fn say_plain_name(name: Str, detail: Detail) -> Text {
  chunks = name.split('_').list()
  sounded = chunks.filter(chunk => not chunk.is_empty())
  if detail != :full and not sounded.is_empty() {
    spoken = sounded.join(" ")
    is_misheard = is_reserved(heard_pieces(sounded[0])[0]) or sounded[0][0].is_digit()
    return if is_misheard { "word {spoken}" } else { spoken }
  }

  var words = List<Text>()
  for at, chunk in chunks {
    if at > 0 { words.push("underscore") }
    if not chunk.is_empty() { words.push(marked(chunk, is_reserved)) }
  }

  words.join(" ")
}

// Puts "word" before each piece of a run of letters and digits that would be misheard.
pub fn marked(run: Str, is_misheard: fn(Str) -> Bool) -> Text {
  pieces = heard_pieces(run)
  if not pieces.any(piece => is_misheard(piece)) { return run }
  pieces.map(piece => if is_misheard(piece) { "word {piece}" } else { "{piece}" }).join(" ")
}

// Splits a run where a speech system would, so that xPlusY is x, Plus and Y.
fn heard_pieces(run: Str) -> List<Text> {
  chars = run.char_list()
  var pieces: List<Text> = [""]
  for at, char in chars {
    if at > 0 and starts_piece(chars[at - 1], char, chars.get(at + 1)) { pieces.push("") }
    pieces[pieces.size - 1].push_char(char)
  }

  pieces
}

fn starts_piece(before: Char, char: Char, after: Char?) -> Bool {
  if unicode.is_digit(before) != unicode.is_digit(char) { return true }
  is_capitalized = after is some(next) and unicode.is_lower(next)
  unicode.is_upper(char) and (not unicode.is_upper(before) or is_capitalized)
}

// Keeps a number as it's written, apart from what a speech system might drop or call "minus".
pub fn say_number(written: Str) -> Text {
  var digits = written.replace("_", "").replace("+", "").replace("-", " negative ")
  if digits.find('.') is some(point) {
    has_fraction = digits.get(point + 1) is some(next) and next.is_digit()
    if not has_fraction { digits.insert(point + 1, "0") }
    if point == 0 { digits.insert(0, "0") }
  }

  digits
}

// Has no commas, since "1,200" without its punctuation would be heard as two numbers.
pub fn say_count(count: Int, singular: Str, plural: Str) -> Text {
  "{count} {if count == 1 { singular } else { plural }}"
}
