// Says where blocks end, so that a listener can always tell which one they're in.
part proofs/blocks

import ./nesting { encloses, has_heard_parent, is_nested, rank }
import ./outline { Block, Entry }
import ./source { Span }

// "End if" ends the nearest `if` and all that's inside it. So only the outermost block is named,
// once for each open block of its kind. `span` is that block's.
pub data Ending { word: Text, count: Size, span: Span } where count > 0

pub fn Ending.words(self) -> Text {
  claim result == end_words(@word, @count)

  var words = "end {@word}"
  for said in 1..@count {
    invariant words == end_words(@word, said)

    words.add(", end {@word}")
  }

  words
}

spec fn end_words(word: [u8], count: Int) -> [u8] {
  if count <= 1 { "end ".bytes + word } else { end_words(word, count - 1) + ", end " + word }
}

// How many of the open blocks an entry is in, or continues.
pub fn kept_for_entry(entry: Entry) -> Size {
  claim result == blocks_kept(entry)

  if entry.role.is_branch { entry.depth + 1 } else { entry.depth }
}

// The same for a comment with this indentation. The first `needed` go on after the comment, so they
// stay open wherever it stands. Otherwise the code after it would be heard in the wrong block.
pub fn kept_for_comment(open: [Block], indent_width: Int, needed: Size) -> Size {
  others = open[needed..]
  needed + (others.find_where(block => block.indent_width >= indent_width) else others.size)
}

// Ends all but the first `kept` of the open blocks.
pub fn end_blocks(edit open: List<Block>, kept: Size) -> Ending? {
  claim open == (old open)[..kept]
  claim ends_all_after(result, old open, kept)

  ended = open.split_off(kept)
  outermost = try ended.first()
  count = ended.count(block => block.word == outermost.word)
  Ending { word: outermost.word, count, span: outermost.span }
}

// The rest is how a listener keeps track, and is never built.

// `first` and `latest` are the entries of its first header and of its latest branch.
pub spec data OpenBlock { word: Text, first: Int, latest: Int }

// Returns none if the words end a block that isn't open.
pub spec fn after_ending(open: [OpenBlock], ending: Ending?) -> [OpenBlock]? {
  if ending is some(words) { after_end_words(open, words.word, words.count) } else { open }
}

pub spec fn after_end_words(open: [OpenBlock], word: Str, count: Int) -> [OpenBlock]? {
  if count <= 0 { return open }
  nearest = try open.last()
  after_end_words(open[..open.size - 1], word, if nearest.word == word { count - 1 } else { count })
}

// A branch belongs to the nearest open block, and anything else is in that block's latest branch.
pub spec fn seems_under(open: [OpenBlock], is_branch: Bool, parent: Size?) -> Bool {
  nearest = open.last() else return parent is none and not is_branch
  parent is some(header) and header == if is_branch { nearest.first } else { nearest.latest }
}

// A block that's only summarized doesn't open.
pub spec fn after_entry(open: [OpenBlock], entry: Entry, at: Int, is_heard: Bool) -> [OpenBlock] {
  if entry.role.is_branch and open.last() is some(nearest) {
    return open[..open.size - 1] + [OpenBlock { ..nearest, latest: at }]
  }

  if is_heard and entry.opens is some(block) {
    return open + [OpenBlock { word: block.word, first: at, latest: at }]
  }

  open
}
