// Asks Python's ast module for the structure of a file. python.py answers the port. It only copies
// the tree out, so every decision about what to say is made in Stet.
import ./source { Span }

// One node of Python's tree, or one plain value in it.
pub data Item {
  kind: Text,        // its class in Python, such as "BinOp", "Add", "str" or "NoneType"
  field: Text,       // the field of its parent that holds it, such as "left"
  span: Span,        // its parent's, if Python gives it none
  text: Text,        // a name, or how a number, True, False or None is written
  codes: List<u32>,  // what a string or bytes literal holds, which needn't be valid Unicode
}

pub data Parsed {
  text: Text,                 // the file as UTF-8, with LF at the ends of lines
  items: List<(Item, Size)>,  // each comes right after its children, and says how many it has
}

// Why Python can't parse a file.
pub data Refusal { message: Text, line: Int? }

pub type Answer = parsed(Parsed) | refused(Refusal)

// A file's text, as in Parsed. If it has stray bytes that aren't UTF-8, U+FFFD stands for them, and
// `stray_bytes` has the offset of the first on each line.
pub data Decoded { text: Text, stray_bytes: List<Size> }

pub port Python {
  parse(file: [u8]) readonly -> Answer
  decode(file: [u8]) readonly -> Decoded?
}
