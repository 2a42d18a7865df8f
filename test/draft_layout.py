"""A slow, plain version of how a draft is split and which pieces are broken. It follows "In a
draft" in NOTES.md, and README.md's limits on where a broken statement stops. The numbered rules are
the five ways for a piece to be broken. It asks Python about the rest, and shares nothing with the
program."""
import ast
import collections
import dataclasses
import re

from comment_layout import comment_at, width
from layout import KINDS, Entry

BLANK = " \t\f"
TOKEN = re.compile(
    r"""(?P<comment>\#[^\n]*) | (?P<join>\\\n) | (?P<string>
    '''(?:\\.|[^\\])*?(?:'''|\Z) | \"\"\"(?:\\.|[^\\])*?(?:\"\"\"|\Z)
    | '(?:\\.|[^\\'\n])*'? | "(?:\\.|[^\\"\n])*"?) | .""",
    re.VERBOSE | re.DOTALL,
)
# Each has room for a piece, and for its block if it needs one.
PLACES = {
    "case": "match 0:\n %s",
    "statement": "%s",
    "try": "%s\nfinally: 0",
    "decorator": "%s\ndef f(): 0",
    "if branch": "if 0: 0\n%s",
    "try branch": "try: 0\n%s",
}

# These have offsets in the text. A logical line ends past its last line break, and a line before it.
LogicalLine = collections.namedtuple("LogicalLine", "start end is_closed code_start code_end hashes")
Line = collections.namedtuple("Line", "start end said_at said")


@dataclasses.dataclass(eq=False)
class Piece:
    indent: str
    lines: list  # each is (start, end, text)
    start: tuple
    end: tuple
    code: str
    word: str  # its first
    places: dict  # the statements that Python makes of it, in each place that accepts it
    is_broken: bool = False
    parent: "Piece" = None  # only the piece that stands for the whole file has none
    under: list = None
    statement: list = None  # for a branch, the pieces that it continues


def position(text, offset, origin=(1, 1)):
    """Gives the line and column of an offset, in a text that begins at `origin`."""
    *earlier, last = text[:offset].split("\n")
    return origin[0] + len(earlier), len(last) + (1 if earlier else origin[1])


def indent_of(text):
    """Python passes over a line that's only a backslash at the margin. Further in, it takes the
    tabs before that backslash for spaces."""
    indent, join = re.match(r"(?:(?:[ \t\f]*\f)?\\\n)*([ \t\f]*)(\\\n)?", text).groups()
    return " " * width(indent) if join else indent


def narrow_width(indent):
    """Were each tab one column."""
    return width(indent.replace("\t", " "))


def parsed(code):
    try:
        return ast.parse(code).body
    except SyntaxError:
        return None


def with_block(code):
    return code + "\n  0" * code.endswith(":")


def places_for(code):
    places = {name: parsed(place % with_block(code)) for name, place in PLACES.items()}
    places["match"] = parsed(code + "\n case 0: 0")
    if places["statement"]:  # It needs nothing around it, and so isn't a part of what's there.
        places = {name: places[name] for name in ("statement", "case")}
    return {name: found for name, found in places.items() if found}


def logical_line_at(text, start):
    """One that's never closed takes the rest of the text."""
    code, hashes, depth, end, is_closed = [], [], 0, len(text), False
    for token in TOKEN.finditer(text, start):
        if token[0] == "\n" and depth == 0:
            end, is_closed = token.end(), True
            break
        depth = max(0, depth + (token[0] in "([{") - (token[0] in ")]}"))
        if token["comment"]:
            hashes.append(token.start())
        elif token[0].strip(BLANK + "\n") and not token["join"]:
            code.append(token)
    code_start, code_end = (code[0].start(), code[-1].end()) if code else (start, start)
    return LogicalLine(start, end, is_closed, code_start, code_end, hashes)


def lines_of(text, logical):
    """Yields those that are neither blank nor comments. White space after a last backslash is said."""
    for line in re.compile("[^\n]+").finditer(text, logical.start, logical.end):
        said, said_at = line[0].strip(BLANK), line.start() + len(indent_of(line[0]))
        if said.endswith("\\"):
            said = line[0].lstrip(BLANK)
        if said and said_at not in logical.hashes:
            yield Line(line.start(), line.end(), said_at, said)


def closed_strings(text):
    """Gives none at all if any is left open."""
    strings = [token for token in TOKEN.finditer(text) if token["string"]]
    are_closed = all(re.fullmatch(r"""(['"])(\\.|[^\\])*\1""", each[0], re.DOTALL) for each in strings)
    return strings if are_closed else []


def end_of_broken(text, logical, strings):
    """Where a piece stops if Python won't accept it. That's never inside one of `strings`."""

    def can_stop_at(line_break):
        return not any(each.start() < line_break < each.end() for each in strings)

    first, *later = lines_of(text, logical)
    code_end = next((each for each in logical.hashes if first.start <= each < first.end), first.end)
    if text[first.start : code_end].rstrip(BLANK).endswith(":") and can_stop_at(first.end):
        return first.end + 1

    for line in later:
        is_further_in = width(indent_of(text[line.start :])) > width(indent_of(text[logical.start :]))
        if not is_further_in and line.said[0] not in ")]}" and can_stop_at(line.start - 1):
            return line.start
    return logical.end


def piece_of(text, logical, code, places):
    lines = [*lines_of(text, logical)]
    return Piece(
        indent=indent_of(text[logical.start :]),
        lines=[(position(text, at), position(text, at + len(said)), said) for _, _, at, said in lines],
        start=position(text, logical.code_start),
        end=position(text, logical.code_end),
        code=code,
        word=re.match(r"\w*", code if places else lines[0].said)[0],
        places=places,
    )


def pieces_of(text):
    """Also returns where each comment begins."""
    text = text.removesuffix("\n") + "\n"
    pieces, hashes, start, strings = [], [], 0, closed_strings(text)
    while start < len(text):
        logical = logical_line_at(text, start)
        code = text[logical.code_start : logical.code_end]
        if code or not logical.is_closed:
            places = places_for(code) if logical.is_closed else {}
            if not places:
                logical = logical._replace(end=end_of_broken(text, logical, strings))
            pieces.append(piece_of(text, logical, code, places))
        hashes += [position(text, each) for each in logical.hashes if each < logical.end]
        start = logical.end
    return pieces, hashes


def comments_of(text, entries):
    """Gives those that aren't on broken lines, by their line numbers."""
    lines, broken = text.split("\n"), {entry.start[0] for entry in entries if entry.broken}
    return {line: comment_at(line, lines[line - 1], column - 1) for line, column in pieces_of(text)[1] if line not in broken}


def is_case(piece):
    return "case" in piece.places and ("statement" not in piece.places or piece.parent.word == "match")


def is_branch(piece):
    return bool(piece.places.keys() & {"if branch", "try branch"})


def is_misindented(piece):
    """Rule 2. So far, its parent has only the earlier pieces under it."""
    parent, margin = piece.parent, ""
    if parent.parent:
        further_in = [each for each in [*parent.under, piece] if narrow_width(each.indent) > narrow_width(parent.indent)]
        if piece not in further_in:
            return True
        margin = further_in[0].indent
    return width(piece.indent) != width(margin) or narrow_width(piece.indent) != narrow_width(margin)


def statement_before(piece):
    """The pieces of the statement that's just before it in its block."""
    earlier = piece.parent.under
    return [*earlier[-1].statement, earlier[-1]] if earlier else []


def continues_nothing(piece):
    """Rule 3."""
    if is_case(piece):
        return "match" not in piece.parent.places or piece.parent.is_broken
    if not is_branch(piece):
        return False
    before = statement_before(piece)
    if not before or before[-1].is_broken:
        return True
    return not parsed("\n".join(with_block(each.code) for each in [*before, piece]))


def decorates_nothing(piece):
    """Rule 4."""
    if "decorator" not in piece.places:
        return False
    siblings = piece.parent.under
    later = siblings[siblings.index(piece) + 1 :]
    return not later or later[0].is_broken or not re.match(r"@|(def|class|async[\s\\]+def)\b", later[0].code)


def has_more_than_cases(piece):
    """Rule 5."""
    return "match" in piece.places and any(each.is_broken or not is_case(each) for each in piece.under)


def nest(pieces, given_up):
    """Puts each piece under the one that it belongs to, and applies rules 1 to 3. `given_up` has
    the pieces that break the other two."""
    top = Piece("", [], None, None, "", "", {}, under=[])
    parent = top
    for piece in pieces:
        while parent is not top and width(parent.indent) >= width(piece.indent):
            parent = parent.parent
        piece.parent, piece.under = parent, []
        piece.is_broken = not piece.places or is_misindented(piece) or continues_nothing(piece) or piece in given_up
        piece.statement = statement_before(piece) if is_branch(piece) and not piece.is_broken else []
        parent.under.append(piece)
        if piece.is_broken or piece.code.endswith(":"):
            parent = piece
    return top


def tree_of(text):
    """Rules 4 and 5 look ahead, and breaking a piece can change where the later ones belong. So each
    time that they break one, what was decided about the later ones is forgotten."""
    pieces, given_up = pieces_of(text)[0], []
    while True:
        top = nest(pieces, given_up)
        unbroken = [piece for piece in pieces if not piece.is_broken]
        found = next((piece for piece in unbroken if decorates_nothing(piece) or has_more_than_cases(piece)), None)
        if not found:
            return top
        given_up = [piece for piece in given_up if piece.start < found.start] + [found]


def own_statements(piece, place):
    """Returns the start and end in the file of each simple statement that's written in a piece."""
    before = PLACES.get(place, "%s").split("%s")[0]
    lines = (before + piece.code).split("\n")

    def in_file(line, byte_count):
        offset = sum(len(each) + 1 for each in lines[: line - 1]) + len(lines[line - 1].encode()[:byte_count].decode())
        return position(piece.code, offset - len(before), piece.start)

    spans = []
    for node in ast.walk(ast.Module(piece.places[place], [])):
        is_simple = isinstance(node, ast.stmt) and not hasattr(node, "body") and not hasattr(node, "cases")
        if is_simple and before.count("\n") < node.lineno <= len(lines):
            spans.append((in_file(node.lineno, node.col_offset), in_file(node.end_lineno, node.end_col_offset)))
    return sorted(spans)


def end_of_header(piece, statements):
    """A header ends with the last colon before its own statements, if it has any."""
    if not statements:
        return piece.end
    colons = [position(piece.code, token.end(), piece.start) for token in TOKEN.finditer(piece.code) if token[0] == ":"]
    return max(end for end in colons if end <= statements[0][0])


def entries_of(text):
    entries = []

    def add_block(pieces, parent, end):
        """Returns where the last piece ends."""
        first, start = None, None
        for piece in pieces:
            if piece.is_broken:
                head, *rest = (Entry(start, end, parent, is_statement=False, broken=said) for start, end, said in piece.lines)
                entries.extend([head, *(dataclasses.replace(each, parent=head) for each in rest)])
                end = add_block(piece.under, head, entries[-1].end)
                if rest or piece.under:
                    head.kind, head.block_end, head.indent = "broken", end, width(piece.indent)
                continue
            start = start or piece.start
            if "decorator" in piece.places:
                continue
            place = "case" if is_case(piece) else next(name for name in piece.places if name != "case")
            spans = own_statements(piece, place)
            node, header = piece.places[place][0], parent
            if place == "case" or is_branch(piece):
                first = parent if place == "case" else first
                header = Entry(start, end_of_header(piece, spans), first, is_statement=piece.word == "elif", is_branch=True)
            elif hasattr(node, "body") or place == "match":
                kind = type(node).__name__.removeprefix("Async")
                first = header = Entry(start, end_of_header(piece, spans), parent, kind=KINDS.get(kind, kind.lower()))
                first.name, first.indent = getattr(node, "name", None), width(piece.indent)
            if header is not parent:
                header.is_empty = not spans and not piece.under
                entries.append(header)
            entries.extend(Entry(*span, header) for span in spans)
            start, end = None, add_block(piece.under, header, piece.end)
            if header is not parent:
                first.block_end = end
        return end

    add_block(tree_of(text).under, None, None)
    return entries
