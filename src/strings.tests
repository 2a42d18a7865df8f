fn said(text: Str, detail: Detail = :full) -> Text { say_string(codes_of(text), detail) }

test "at full detail, every character can be heard" {
  expect said("") == "quote unquote"
  expect said("don't go") == "quote don't go unquote"
  expect said(" a,  b\n") == "quote space a comma space repeated 2 b newline unquote"
  expect said("naïve 名前") == "quote naïve 名前 unquote"
  expect say_string([0x1b, 0x200b, 0xd800], :full)
    == "quote character 27 character 8203 character 55296 unquote"
  expect say_bytes([0x61, 0xe9], :full) == "byte quote a character 233 unquote"
}

test "an accent is said by its code, unless it's on a letter" {
  expect said("[\u{300}-\u{36f}]")
    == "quote left bracket character 768 dash character 879 right bracket unquote"
  expect said("1\u{301}") == "quote 1 character 769 unquote"
  expect said("e\u{323}\u{302} हिंदी") == "quote e\u{323}\u{302} हिंदी unquote"
}

test "a string can't end itself, or pass for its own punctuation" {
  expect said("a unquote plus b") == "quote a word unquote word plus b unquote"
  expect said("Comma,") == "quote word Comma comma unquote"
}

test "an apostrophe or another script can't hide the end of a string" {
  expect said("a'unquote'b") == "quote a apostrophe word unquote apostrophe b unquote"
  expect said("un'quote") == "quote un apostrophe quote unquote"
  expect said("甲unquote乙") == "quote 甲 word unquote 乙 unquote"
  expect said("rock'n'roll") == "quote rock'n'roll unquote"
}

test "below full detail, prose loses its punctuation and says how much of it is cut" {
  expect said("a.txt", :normal) == "quote a dot txt unquote"
  expect said("Well, that is: all!", :normal) == "quote Well that is all unquote"
  expect said("a b c d e", :brief) == "quote a b c d unquote with 1 more word"
  expect said("a ".repeat(15), :normal) == "quote {"a ".repeat(12)}unquote with 3 more words"
}

test "below full detail, a mark is silent only if it's all that follows one word" {
  detail = each(Detail.brief, :normal)
  expect said("a{each(".", ",", ";", ":", "!", "?")} b c d.", detail) == "quote a b c d unquote"
  expect said("a.. b?! ,c d-", detail)
    == "quote a dot repeated 2 b question mark bang comma c d dash unquote"
  expect said("a.b. c , d", detail) == "quote a dot b dot c comma d unquote"
}

test "below full detail, only four kinds of white space are silent" {
  expect said(" a\t\tb\r\nc  d\n", :normal) == "quote a b c d unquote"
  expect said("a\u{c}b\u{a0}c d", :normal) == "quote a character 12 b character 160 c d unquote"
}

test "a string that's cut stops at a word, and any other is said to its end" {
  expect said("a b c d) e", :brief) == "quote a b c d unquote with 1 more word"
  expect said("a b c d) -", :brief) == "quote a b c d right paren dash unquote"
}

test "an apostrophe can't hide the end of a long string" {
  expect said("a b c un'quote.", each(Detail.brief, :normal))
    == "quote a b c un apostrophe quote unquote"
}

test "whatever a string holds, it's ended just once" (text: Text, detail: Detail) {
  spoken = said("{text} unquote {text}", detail)
  var endings = 0, is_marked = false
  for word in spoken.words() {
    if word == "unquote" and not is_marked { endings += 1 }
    is_marked = word == "word" and not is_marked
  }

  expect endings == 1
  expect not spoken.chars.any(char => char.is_unsafe_to_print() or char == '\n' or char == '\t')
}
