// Why the segments of a term fit back together.
part of parts

spec fn shapes_of(parts: [Term]) -> [Shape] { parts.map(part => shape_of(part)) }

// Whether `named` is `whole` once the parts after the first `earlier` are put back.
spec fn stands_for(named: Term, whole: Term, parts: [Term], earlier: Int) -> Bool {
  restored(shape_of(named), shapes_of(parts), earlier) == shape_of(whole)
}

spec fn each_stands_for(named: [Link], whole: [Link], parts: [Term], earlier: Int) -> Bool {
  named.size <= whole.size and every at, link in named {
    link.operator == whole[at].operator
      and stands_for(link.operand, whole[at].operand, parts, earlier)
  }
}

// Whether the parts that come after the first `earlier` are still in `after`, with their numbers.
spec fn keeps<T: Exact>(before: [T], after: [T], earlier: Int) -> Bool {
  0 <= earlier
    and before.size <= after.size
    and every at in earlier..before.size { identical(after[at], before[at]) }
}

proof fn still_stands_for(
  named: Term,
  whole: Term,
  before: [Term],
  after: [Term],
  earlier: Int,
  now_earlier: Int,
) {
  require stands_for(named, whole, before, earlier),
    keeps(before, after, earlier),
    0 <= now_earlier <= earlier
  claim stands_for(named, whole, after, now_earlier)

  is_still_restored(shape_of(named), shapes_of(before), shapes_of(after), earlier, now_earlier)
}

proof fn is_still_restored(
  shape: Shape,
  before: [Shape],
  after: [Shape],
  earlier: Int,
  now_earlier: Int,
) {
  require keeps(before, after, earlier), 0 <= now_earlier <= earlier
  decreases (max(before.size - earlier, 0), grouping.weight(shape))
  claim if restored(shape, before, earlier) is some(whole) {
    restored(shape, after, now_earlier) == whole
  }

  if shape is :atom(:part(number)) and earlier < number <= before.size {
    is_still_restored(before[number - 1], before, after, number, number)
  } else if shape is :chain(_, first, links) {
    is_still_restored(first, before, after, earlier, now_earlier)
    are_still_restored(links, before, after, earlier, now_earlier)
  }
}

proof fn are_still_restored(
  links: Links,
  before: [Shape],
  after: [Shape],
  earlier: Int,
  now_earlier: Int,
) {
  require keeps(before, after, earlier), 0 <= now_earlier <= earlier
  decreases (max(before.size - earlier, 0), grouping.links_weight(links))
  claim if restored_links(links, before, earlier) is some(whole) {
    restored_links(links, after, now_earlier) == whole
  }

  if links is :link(_, operand, more) {
    is_still_restored(operand, before, after, earlier, now_earlier)
    are_still_restored(more, before, after, earlier, now_earlier)
  }
}

proof fn links_are_restored(named: [Link], whole: [Link], parts: [Term], earlier: Int, at: Int) {
  require each_stands_for(named, whole, parts, earlier), named.size == whole.size, at >= 0
  decreases max(named.size - at, 0)
  claim restored_links(links_from(named, at), shapes_of(parts), earlier) == links_from(whole, at)

  if at < named.size { links_are_restored(named, whole, parts, earlier, at + 1) }
}

proof fn links_join(links: [Link], from: Int, to: Int, at: Int) {
  require 0 <= at <= to, 0 <= from <= to <= links.size
  decreases to - at
  claim if at <= from {
    joined(links_from(links[..from], at), links_from(links[from..to], 0))
      == links_from(links[..to], at)
  }

  claim if at >= from {
    links_from(links[from..to], at - from) == links_from(links[..to], at)
  }

  if at < to { links_join(links, from, to, at + 1) }
}
