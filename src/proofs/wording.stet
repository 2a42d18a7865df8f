// Why the same words can only come from the same tokens. The words of each token are found one
// token at a time: neither of two phrases can have a first token that's longer than the other's.
part of wording

pub spec fn says_segment(words: [[u8]], segment: Segment) -> Bool {
  label = label_words(segment.label)
  label.is_prefix_of(words) and says(words[label.size..], segment.term)
}

spec fn label_words(label: Label) -> [[u8]] {
  match label {
    :statement => []
    :part(number) => ["where".bytes, "part".bytes, signed_decimal(number), "is".bytes]
    :continuing => ["continuing".bytes]
  }
}

spec fn says(words: [[u8]], term: Term) -> Bool {
  any texts: List<Text> {
    texts.size > 0
      and are_said_as(spoken(shape_of(term), 0, true), texts)
      and words == all_words(texts)
  }
}

// Whether these words are a way of saying this token.
spec fn is_said_as(token: Token, words: [[u8]]) -> Bool {
  match token {
    :atom(:part(number)) => words == ["part".bytes, signed_decimal(number)]
    :atom(_) => is_operand(words)
    :operator(operator) => words == operator.words.parts(' ')
    :end_of(operator) => operator.is_bracket() and words == ["end".bytes, operator.closer.bytes]
    :group => words == ["group".bytes]
    :end_group => words == ["end".bytes, "group".bytes]
  }
}

spec fn are_said_as(tokens: [Token], texts: [Text]) -> Bool {
  tokens.size == texts.size
    and every at, token in tokens { is_said_as(token, texts[at].parts(' ')) }
    and every at in 1..tokens.size { may_follow(tokens[at - 1], tokens[at]) }
}

spec fn all_words(texts: [Text]) -> [[u8]] {
  first = texts.first() else return []
  first.parts(' ') + all_words(texts[1..])
}

proof fn joined_words(texts: [Text]) {
  require texts.size > 0
  decreases texts.size
  claim texts.join(" ").parts(' ') == all_words(texts)

  if texts.size > 1 { joined_words(texts[1..]) }
}

// Whether a token that's said with this word first can come after `token`.
spec fn may_begin_next(token: Token, word: [u8]) -> Bool {
  match token {
    :atom(:part(_)) => true
    :atom(_) => is_the_readers(word, :code) and word != "negative".bytes and word != "with".bytes
    :operator(operator) => not runs_on(operator, word)
    else => true
  }
}

// Whether a word after an operator would make it into another.
spec fn runs_on(operator: Operator, word: [u8]) -> Bool {
  (word == "equals".bytes and loosest_arithmetic <= operator.level <= tightest_arithmetic)
    or (word == "not".bytes and operator == :same)
    or (word == "in".bytes and operator == :negation)
    or (word == "if".bytes and operator == :else_block)
    or ((word == "most".bytes or word == "least".bytes) and operator == :index)
}

proof fn longer_operator_runs_on(short: Operator, long: Operator) {
  require short != long, short.words.parts(' ').is_prefix_of(long.words.parts(' '))
  claim long.words.parts(' ').size > short.words.parts(' ').size
    and runs_on(short, long.words.parts(' ')[short.words.parts(' ').size])

  is_one_word_longer(short, long)
}

spec fn last_word(operator: Operator) -> [u8] { operator.words.parts(' ').last() else [] }

proof fn is_one_word_longer(short: Operator, long: Operator) {
  require short != long, short.words.parts(' ').is_prefix_of(long.words.parts(' '))
  claim long.words.parts(' ').size == short.words.parts(' ').size + 1
  claim match long {
    :at_most | :at_least => short == :index
    :not_same => short == :same
    :not_member => short == :negation
    :elif_block => short == :else_block
    else =>
      last_word(long) == "equals".bytes and loosest_arithmetic <= short.level <= tightest_arithmetic
  }
}

proof fn closers_differ(a: Operator, b: Operator) {
  require a.is_bracket()
  claim a.closer != "group" and not a.closer.has(' ') and (a.closer != b.closer or a == b)
}

proof fn operator_begins(operator: Operator) {
  claim operator.words.parts(' ').size > 0
  claim not is_connective(first_word(operator)) and first_word(operator) != "word".bytes
  claim if first_word(operator) == "negative".bytes { operator == :negative }
  claim if first_word(operator) == "with".bytes { operator == :with_block }
  claim if first_word(operator) == "equals".bytes { operator == :equals }
  claim if first_word(operator) == "not".bytes { operator is :negation | :not_member }
  claim if first_word(operator) == "in".bytes { operator == :member }
  claim if first_word(operator) == "if".bytes { operator == :if_block }
}

// A token's first word tells what kind it is.
proof fn token_begins(token: Token, words: [[u8]]) {
  require is_said_as(token, words)
  claim words.size > 0 and match token {
    :atom(:part(_)) => words[0] == "part".bytes
    :atom(_) =>
      words[0] == "quote".bytes or words[0] == "byte".bytes or not is_the_readers(words[0], :code)
    :operator(operator) => words[0] == first_word(operator)
    :end_of(_) | :end_group => words[0] == "end".bytes
    :group => words[0] == "group".bytes
  }

  // So a name that begins with "word" isn't taken for an operator.
  prove every operator: Operator { first_word(operator) != "word".bytes }
}

proof fn next_token_begins(token: Token, next: Token, words: [[u8]]) {
  require may_follow(token, next), is_said_as(next, words)
  claim words.size > 0 and may_begin_next(token, words[0])

  if next is :operator(operator) { operator_begins(operator) }
  prove first_word(:equals) == "equals".bytes and first_word(:negation) == "not".bytes
  prove first_word(:member) == "in".bytes and first_word(:if_block) == "if".bytes
}

// `short` is how one phrase begins, and `long` is how the other does.
proof fn first_tokens_match(a: Token, short: [[u8]], b: Token, long: [[u8]]) {
  require is_said_as(a, short), is_said_as(b, long), short.is_prefix_of(long)
  require short.size == long.size or may_begin_next(a, long[short.size])
  claim short == long and blanked(a) == blanked(b)

  token_begins(a, short)
  token_begins(b, long)
  if a is :operator(operator) { operator_begins(operator) }
  if b is :operator(operator) { operator_begins(operator) }
  if a is :end_of(operator) { closers_differ(operator, operator) }
  if b is :end_of(operator) { closers_differ(operator, operator) }
  if a is :end_of(one) and b is :end_of(other) { closers_differ(one, other) }
  if a is :operator(one) and b is :operator(other) and one != other {
    longer_operator_runs_on(one, other)
  }

  if is_operand(short) and is_operand(long) and short.size < long.size {
    spelling.operand_goes_on(short, long)
  }
}

proof fn tokens_match(a: [Token], a_texts: [Text], b: [Token], b_texts: [Text]) {
  require are_said_as(a, a_texts), are_said_as(b, b_texts), all_words(a_texts) == all_words(b_texts)
  decreases a.size
  claim a.map(token => blanked(token)) == b.map(token => blanked(token))

  if a.size > 0 and b.size > 0 {
    if a_texts[0].parts(' ').size <= b_texts[0].parts(' ').size {
      heads_match(a, a_texts, b, b_texts)
    } else {
      heads_match(b, b_texts, a, a_texts)
    }

    tokens_match(a[1..], a_texts[1..], b[1..], b_texts[1..])
  }
}

proof fn heads_match(a: [Token], a_texts: [Text], b: [Token], b_texts: [Text]) {
  require are_said_as(a, a_texts), are_said_as(b, b_texts), all_words(a_texts) == all_words(b_texts)
  require a.size > 0, b.size > 0, a_texts[0].parts(' ').size <= b_texts[0].parts(' ').size
  claim blanked(a[0]) == blanked(b[0]) and all_words(a_texts[1..]) == all_words(b_texts[1..])

  spec short = a_texts[0].parts(' ')
  spec long = b_texts[0].parts(' ')
  if a.size > 1 { next_token_begins(a[0], a[1], a_texts[1].parts(' ')) }

  first_tokens_match(a[0], short, b[0], long)
}

proof fn label_comes_first(label: Label, words: [u8]) {
  claim ("continuing ".bytes + words).parts(' ') == label_words(:continuing) + words.parts(' ')
  claim if label is :part(number) {
    ("where part ".bytes + signed_decimal(number) + " is " + words).parts(' ')
      == label_words(label) + words.parts(' ')
  }

  parts_join("continuing", ' ', words)
  if label is :part(number) {
    parts_join("is", ' ', words)
    parts_join(signed_decimal(number), ' ', "is ".bytes + words)
    parts_one(signed_decimal(number), ' ')
    spec rest = signed_decimal(number) + [' '] + ("is ".bytes + words)
    prove "is ".bytes + words == "is".bytes + [' '] + words
    prove rest.parts(' ') == [signed_decimal(number), "is".bytes] + words.parts(' ')
    parts_join("where part", ' ', rest)
    prove "where part".bytes + [' '] + rest
      == "where part ".bytes + signed_decimal(number) + " is " + words
  }
}

// A term's words can't pass for a label.
proof fn term_begins(words: [[u8]], term: Term) {
  claim if says(words, term) {
    words.size > 0 and words[0] != "where".bytes and words[0] != "continuing".bytes
  }

  spec tokens = spoken(shape_of(term), 0, true)
  prove every texts: List<Text> {
    if texts.size > 0 and are_said_as(tokens, texts) {
      all_words(texts).first() is some(first)
        and first != "where".bytes
        and first != "continuing".bytes
    }
  } by {
    token_begins(tokens[0], texts[0].parts(' '))
    if tokens[0] is :operator(operator) { operator_begins(operator) }
  }
}

proof fn terms_match(words: [[u8]], a: Term, b: Term) {
  require says(words, a), says(words, b)
  claim blank(shape_of(a)) == blank(shape_of(b))

  spec a_tokens = spoken(shape_of(a), 0, true)
  spec b_tokens = spoken(shape_of(b), 0, true)
  prove every a_texts: List<Text> {
    every b_texts: List<Text> {
      if are_said_as(a_tokens, a_texts)
          and are_said_as(b_tokens, b_texts)
          and all_words(a_texts) == all_words(b_texts) {
        a_tokens.map(token => blanked(token)) == b_tokens.map(token => blanked(token))
      }
    }
  } by {
    tokens_match(a_tokens, a_texts, b_tokens, b_texts)
  }

  grouping.is_heard_blanked(a)
  grouping.is_heard_blanked(b)
}

// Two phrases that have the same words have the same label, operators, parts and grouping.
pub proof fn phrases_match(a: Segment, a_text: [u8], b: Segment, b_text: [u8]) {
  require says_segment(a_text.parts(' '), a), says_segment(b_text.parts(' '), b)
  claim if a_text == b_text {
    a.label == b.label and blank(shape_of(a.term)) == blank(shape_of(b.term))
  }

  if a_text == b_text {
    spec words = a_text.parts(' ')
    term_begins(words[label_words(a.label).size..], a.term)
    term_begins(words[label_words(b.label).size..], b.term)
    terms_match(words[label_words(a.label).size..], a.term, b.term)
  }
}
