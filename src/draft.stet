// Puts the pieces of a file that doesn't parse together by their indentation. The tree is like
// Python's, but it can also have broken lines and empty blocks, as syntax.Origin says.
import ./comments { Comment, comments_in }
import ./indents { Indent }
import ./lines
import ./pieces { Code, Kind, Piece, pieces_of }
import ./python { Decoded, Python, Refusal }
import ./source { Source, Span }
import ./syntax { File, Mistake, Node, Origin }

// Fails as syntax.parse does, but only if Python names no line or the file can't be decoded.
pub fn parse(bytes: [u8]) -> File {
  syntax.parse(bytes) catch Refusal(refusal) { draft_of(bytes, refusal) else fail refusal }
}

fn draft_of(bytes: [u8], refusal: Refusal) -> File? {
  line = try refusal.line
  if line < 1 { return none }
  Decoded { text, stray_bytes } = try Python.decode(bytes)
  var file = file_of(text)

  // A stray byte can't be said, so it's allowed only in a comment that isn't on a broken line.
  // If a line's first is in one, so are the rest.
  if not stray_bytes.all(offset => is_in_comment(file.comments, offset)) { return none }

  // After the last line break there's an empty line, which lines_of leaves out.
  span = lines.lines_of(text).get(line - 1) else Span { start: text.size, end: text.size }
  file.mistake = Mistake { line, span, message: refusal.message }
  file
}

fn is_in_comment(comments: [Comment], offset: Size) -> Bool {
  next = comments.partition_point(comment => comment.span.end <= offset)
  comments.get(next) is some(comment) and comment.span.start <= offset
}

pub fn file_of(text: Str) -> File {
  all_pieces = pieces_of(text)
  var nester = Nester { text, pieces: all_pieces, leads_to_definition: definitions_in(all_pieces) }
  var body = List<Node>()
  while nester.at < all_pieces.size { body.append(nester.statements(Indent {})) }

  // Broken lines are blotted out as strings are, so that a search for syntax never finds theirs.
  File {
    source: Source.new(text, nester.strings + nester.broken_lines),
    module: Node { ..new_node(:python, Span { start: 0, end: text.size }, body), kind: "Module" },
    comments: comments_in(text, nester.broken_lines),
  }
}

// Marks each piece that begins a function or a class, and each decorator that leads to one.
fn definitions_in(all_pieces: [Piece]) -> List<Bool> {
  var marks = List.filled(all_pieces.size, false)
  for at, piece in reverse all_pieces {
    code = piece.code else continue
    marks[at] = if code.kind == :decorator {
      all_pieces.get(at + 1)?.indent == piece.indent and marks[at + 1]
    } else {
      code.nodes.first()?.kind is some("FunctionDef" | "AsyncFunctionDef" | "ClassDef")
        and code.kind == :statement
    }
  }

  marks
}

type Nester {
  text: Str,
  pieces: [Piece],
  leads_to_definition: List<Bool>,
  at: Size = 0,   // the next piece
  end: Size = 0,  // where the one before it ends in the text
  strings: List<Span> = [],
  broken_lines: List<Span> = [],
}

fn Nester.is_under(self, header: Piece, at: Int) -> Bool {
  @pieces.get(at) is some(piece) and piece.indent.width > header.indent.width
}

// Python refuses a piece that's further in than its header only because a tab is wide.
fn Nester.depends_on_tab_width(self, header: Piece, at: Int) -> Bool {
  @is_under(header, at) and @pieces[at].indent.characters <= header.indent.characters
}

// Takes all the pieces that belong to a header or a broken piece.
fn Nester.block_under(edit self, header: Piece) -> List<Node> {
  var nodes = List<Node>()

  // Only the leading pieces need this test. The first that passes it sets the margin, and a later
  // one is broken anyway unless both its measures equal the margin's, when it would pass too.
  while @depends_on_tab_width(header, @at) { nodes.push(@broken()) }

  margin = @pieces.get(@at)?.indent else return nodes
  while @is_under(header, @at) {
    // A `match` takes its own cases, so one that's found here is under a broken `match`.
    is_case = header.first_word == "match" and @pieces[@at].case is not none
    nodes.append(if is_case { [@broken()] } else { @statements(margin) })
  }

  nodes
}

// The next piece's code, if it's indented as its block's first piece is.
fn Nester.next_code(self, margin: Indent) -> Code? {
  piece = try @pieces.get(@at)
  if piece.indent == margin { piece.code } else { none }
}

// Takes the next piece, with all that belongs to it or continues it.
fn Nester.statements(edit self, margin: Indent) -> List<Node> {
  code = @next_code(margin) else return [@broken()]
  match code.kind {
    :statement | :try_block => @with_branches(code, margin)
    :match_block if @has_only_cases() => [@with_cases(code)]
    :decorator if @leads_to_definition[@at] => @with_decorators(margin)
    else => [@broken()]
  }
}

fn Nester.broken(edit self) -> Node {
  piece = @pieces[@at]
  @at += 1
  @end = piece.lines[piece.lines.size - 1].text.end
  @broken_lines.append(piece.lines.map(line => line.text))

  var first = broken_line(@text, piece.lines[0].text)
  first.children = piece.lines[1..].map(line => broken_line(@text, line.text)) + @block_under(piece)
  first.span.end = @end
  first
}

fn broken_line(text: Str, line: Span) -> Node {
  Node { ..new_node(:broken_line, line, []), text: text[line.start..line.end] }
}

fn new_node(origin: Origin, span: Span, take children: List<Node>) -> Node {
  Node { kind: "", field: "body", span, text: "", codes: [], children, origin }
}

// Takes an unbroken piece, and nothing that's under it.
fn Nester.unbroken(edit self, code: Code) -> List<Node> {
  @at += 1
  @end = code.span.end
  @strings.extend(code.strings)
  code.nodes
}

// Takes an unbroken piece, and its block if it ends at its colon.
fn Nester.clause(edit self, code: Code) -> List<Node> {
  header = @pieces[@at]
  var nodes = @unbroken(code)
  if not code.ends_at_colon { return nodes }

  var block = @block_under(header)
  if block.is_empty() { block.push(new_node(:empty_block, code.span, [])) }

  // An `else` or a `finally` has no node of its own.
  if code.kind is :else_block | :finally and code.kind.field is some(field) {
    for edit node in block { node.field = field }
    return block
  }

  nodes[0].children.append(block)
  nodes
}

fn Nester.with_branches(edit self, first: Code, margin: Indent) -> List<Node> {
  var nodes = @clause(first), last = first.kind
  if nodes[0].optional("body") is none { return nodes }

  while @next_code(margin) is some(next) and can_continue(first.nodes[0].kind, last, next.kind) {
    branch = @clause(next)
    if next.kind == :elif {
      nodes.append(branch)
    } else {
      nodes[nodes.size - 1].children.append(branch)
    }

    if next.kind == :except_star { nodes[0].kind = "TryStar" }
    last = next.kind
  }

  // In Python's tree, each `elif` is inside the one before it.
  while nodes.size > 1 {
    elif = nodes.remove(nodes.size - 1)
    nodes[nodes.size - 1].children.push(elif)
  }

  nodes[0].span.end = @end
  nodes
}

// Whether a branch can come next in a kind of statement whose latest piece is `last`.
fn can_continue(statement: Str, last: Kind, next: Kind) -> Bool {
  match (last, next) {
    (:statement | :elif, :elif) => statement == "If"
    (:statement | :elif, :else_block) => statement is "If" | "For" | "AsyncFor" | "While"
    (:try_block, :except | :except_star | :finally) => true
    (:except | :except_star, :except | :except_star) => next == last
    (:except | :except_star, :else_block | :finally) => true
    (:else_block, :finally) => statement == "Try"
    else => false
  }
}

fn Nester.with_decorators(edit self, margin: Indent) -> List<Node> {
  var decorators = List<Node>()
  while @next_code(margin) is some(code) and code.kind == :decorator {
    decorators.append(@unbroken(code))
  }

  var nodes = @statements(margin)
  nodes[0].children.append(decorators)
  nodes
}

// Whether all that's directly under the next piece would be an unbroken case.
fn Nester.has_only_cases(self) -> Bool {
  var at = @at + 1
  if @depends_on_tab_width(@pieces[@at], at) { return false }
  while @is_under(@pieces[@at], at) {
    piece = @pieces[at]
    case = piece.case else return false
    if piece.indent != @pieces[@at + 1].indent { return false }
    at += 1
    while case.ends_at_colon and @is_under(piece, at) { at += 1 }
  }

  true
}

fn Nester.with_cases(edit self, code: Code) -> Node {
  header = @pieces[@at]
  var node = @unbroken(code).remove(0)
  if not @is_under(header, @at) { node.children.push(new_node(:empty_block, code.span, [])) }
  while @is_under(header, @at) {
    case = @pieces[@at].case else panic("has_only_cases has checked these pieces")
    node.children.append(@clause(case))
  }

  node.span.end = @end
  node
}
