// Why phrases that each have the same grouping go together into statements that do.
part of reading

spec fn says_whole(phrases: [Phrase], term: Term) -> Bool {
  any segments: List<Segment> {
    says_segments(phrases, segments) and rejoined(segments) == shape_of(term)
  }
}

spec fn says_segments(phrases: [Phrase], segments: [Segment]) -> Bool {
  phrases.size == segments.size and every at, segment in segments {
    wording.says_segment(phrases[at].words.parts(' '), segment)
  }
}

spec fn are_alike(a: [Shape], b: [Shape]) -> Bool {
  a.size == b.size and every at, shape in a { blank(shape) == blank(b[at]) }
}

spec fn are_segments_alike(a: [Segment], b: [Segment]) -> Bool {
  a.size == b.size and every at, segment in a {
    segment.label == b[at].label and blank(shape_of(segment.term)) == blank(shape_of(b[at].term))
  }
}

proof fn statements_match(a: Term, a_phrases: [Phrase], b: Term, b_phrases: [Phrase]) {
  require says_whole(a_phrases, a), says_whole(b_phrases, b), has_same_words(a_phrases, b_phrases)
  claim blank(shape_of(a)) == blank(shape_of(b))

  prove every a_segments: List<Segment> {
    every b_segments: List<Segment> {
      if says_segments(a_phrases, a_segments)
          and says_segments(b_phrases, b_segments)
          and rejoined(a_segments) == shape_of(a)
          and rejoined(b_segments) == shape_of(b) {
        blank(shape_of(a)) == blank(shape_of(b))
      }
    }
  } by {
    segments_match(a_segments, a_phrases, b_segments, b_phrases)
    rejoined_alike(a_segments, b_segments)
  }
}

proof fn segments_match(a: [Segment], a_phrases: [Phrase], b: [Segment], b_phrases: [Phrase]) {
  require says_segments(a_phrases, a),
    says_segments(b_phrases, b),
    has_same_words(a_phrases, b_phrases)
  claim are_segments_alike(a, b)

  prove every at in 0..a.size {
    a[at].label == b[at].label and blank(shape_of(a[at].term)) == blank(shape_of(b[at].term))
  } by {
    wording.phrases_match(a[at], a_phrases[at].words, b[at], b_phrases[at].words)
  }
}

proof fn rejoined_alike(a: [Segment], b: [Segment]) {
  require are_segments_alike(a, b)
  claim if rejoined(a) is some(one) and rejoined(b) is some(other) { blank(one) == blank(other) }

  gathered_alike(a, b)
  if gathered(a) is some(one) and gathered(b) is some(other) and one.size > 0 {
    restored_alike(one[0], one[1..], other[0], other[1..], 0)
  }
}

proof fn gathered_alike(a: [Segment], b: [Segment]) {
  require are_segments_alike(a, b)
  decreases a.size
  claim if gathered(a) is some(one) and gathered(b) is some(other) { are_alike(one, other) }

  if a.size > 0 { gathered_alike(a[..a.size - 1], b[..b.size - 1]) }
  prove every links: Links {
    every more: Links {
      blank_links(joined(links, more)) == joined(blank_links(links), blank_links(more))
    }
  } by {
    joined_is_blanked(links, more)
  }
}

proof fn joined_is_blanked(links: Links, more: Links) {
  claim blank_links(joined(links, more)) == joined(blank_links(links), blank_links(more))
}

proof fn restored_alike(a: Shape, a_parts: [Shape], b: Shape, b_parts: [Shape], own_number: Int) {
  require blank(a) == blank(b), are_alike(a_parts, b_parts)
  decreases (max(a_parts.size - own_number, 0), grouping.weight(a))
  claim if restored(a, a_parts, own_number) is some(one)
      and restored(b, b_parts, own_number) is some(other) {
    blank(one) == blank(other)
  }

  if a is :atom(:part(number)) and 0 <= own_number < number <= a_parts.size {
    restored_alike(a_parts[number - 1], a_parts, b_parts[number - 1], b_parts, number)
  } else if a is :chain(_, a_first, a_links) and b is :chain(_, b_first, b_links) {
    restored_alike(a_first, a_parts, b_first, b_parts, own_number)
    links_restored_alike(a_links, a_parts, b_links, b_parts, own_number)
  }
}

proof fn links_restored_alike(
  a: Links,
  a_parts: [Shape],
  b: Links,
  b_parts: [Shape],
  own_number: Int,
) {
  require blank_links(a) == blank_links(b), are_alike(a_parts, b_parts)
  decreases (max(a_parts.size - own_number, 0), grouping.links_weight(a))
  claim if restored_links(a, a_parts, own_number) is some(one)
      and restored_links(b, b_parts, own_number) is some(other) {
    blank_links(one) == blank_links(other)
  }

  if a is :link(_, a_operand, a_more) and b is :link(_, b_operand, b_more) {
    restored_alike(a_operand, a_parts, b_operand, b_parts, own_number)
    links_restored_alike(a_more, a_parts, b_more, b_parts, own_number)
  }
}
