// How a listener puts a statement back together from its phrases. It's for claims alone.
import ./grouping
import ./listener { Links, Shape, shape_of }
import ./parts { Label, Segment }

// Returns none if a part is missing or out of order, or a phrase has nothing to continue.
pub spec fn rejoined(segments: [Segment]) -> Shape? {
  defined = try gathered(segments)
  restored(try defined.first(), defined[1..], 0)
}

// The statement and then each part, with the phrases that continue them.
pub spec fn gathered(segments: [Segment]) -> [Shape]? {
  last = segments.last() else return some([])
  before = try gathered(segments[..segments.size - 1])
  if is_next(last.label, before.size) { return before + [shape_of(last.term)] }
  if last.label is not :continuing { return none }
  :chain(level, first, links) = try before.last() else return none
  :chain(next_level, :nothing, more) = shape_of(last.term) else return none
  if next_level != level { return none }
  before[..before.size - 1] + [Shape.chain(level: level, first: first, links: joined(links, more))]
}

pub spec fn is_next(label: Label, defined: Int) -> Bool {
  if defined == 0 { label is :statement } else { label is :part(number) and number == defined }
}

pub spec fn joined(links: Links, rest: Links) -> Links {
  :link(operator, operand, more) = links else return rest
  :link(operator: operator, operand: operand, more: joined(more, rest))
}

// Puts each part back where it's named. A phrase can only name parts that come after its own.
pub spec fn restored(shape: Shape, parts: [Shape], own_number: Int) -> Shape? {
  decreases (max(parts.size - own_number, 0), grouping.weight(shape))

  match shape {
    :atom(:part(number)) => if 0 <= own_number < number <= parts.size {
      restored(parts[number - 1], parts, number)
    } else {
      none
    }
    :chain(level, first, links) => Shape.chain(
      level: level,
      first: try restored(first, parts, own_number),
      links: try restored_links(links, parts, own_number),
    )
    else => shape
  }
}

pub spec fn restored_links(links: Links, parts: [Shape], own_number: Int) -> Links? {
  decreases (max(parts.size - own_number, 0), grouping.links_weight(links))

  :link(operator, operand, more) = links else return Links.done
  Links.link(
    operator: operator,
    operand: try restored(operand, parts, own_number),
    more: try restored_links(more, parts, own_number),
  )
}
