"""A slow, plain version of how a draft is split and which pieces are broken. It follows the
ticket's words and NOTES.md, asks Python about the rest, and shares nothing with the program."""
import ast
import dataclasses
import re

from comment_layout import comment_at, width
from layout import KINDS, Entry

BLANK = " \t\f"
TOKEN = re.compile(
    r"""(?P<comment>\#[^\n]*) | (?P<join>\\\n) | (?P<string>
    '''(?:\\.|[^\\])*?(?:'''|\Z) | \"\"\"(?:\\.|[^\\])*?(?:\"\"\"|\Z)
    | '(?:\\.|[^\\'\n])*'? | "(?:\\.|[^\\"\n])*"?) | .""",
    re.VERBOSE | re.DOTALL,
)
# Each has room for a piece, and for its block if it needs one.
PLACES = {
    "case": "match 0:\n %s",
    "statement": "%s",
    "try": "%s\nfinally: 0",
    "decorator": "%s\ndef f(): 0",
    "if branch": "if 0: 0\n%s",
    "try branch": "try: 0\n%s",
}


@dataclasses.dataclass(eq=False)
class Piece:
    indent: str
    lines: list  # each is (start, end, text)
    start: tuple
    end: tuple
    code: str
    word: str
    places: dict  # the statements that Python makes of it, in each place that accepts it
    is_broken: bool = False
    parent: "Piece" = None
    under: list = None
    statement: list = None  # for a branch, the pieces that it continues


def indent_of(text):
    """Python passes over a line that's only a backslash at the margin. Further in, it takes the
    tabs before that backslash for spaces."""
    indent, join = re.match(r"(?:(?:[ \t\f]*\f)?\\\n)*([ \t\f]*)(\\\n)?", text).groups()
    return " " * width(indent) if join else indent


def narrow_width(indent):
    """Were each tab one column."""
    return width(indent.replace("\t", " "))


def parsed(code):
    try:
        return ast.parse(code).body
    except SyntaxError:
        return None


def with_block(code):
    return code + "\n  0" * code.endswith(":")


def places_for(code):
    places = {name: parsed(place % with_block(code)) for name, place in PLACES.items()}
    places["match"] = parsed(code + "\n case 0: 0")
    if places["statement"]:  # It needs nothing around it, and so isn't a part of what's there.
        places = {name: places[name] for name in ("statement", "case")}
    return {name: found for name, found in places.items() if found}


def tokens_of_logical_line(text, start):
    """Returns those that aren't white space, and where the line ends."""
    tokens, depth = [], 0
    for token in TOKEN.finditer(text, start):
        if token[0] == "\n" and depth == 0:
            break
        depth = max(0, depth + (token[0] in "([{") - (token[0] in ")]}"))
        tokens += [token] * bool(token[0].strip(BLANK + "\n"))
    else:
        return tokens, None
    return tokens, token.start()


def closed_strings(text):
    """Gives none at all if any is left open."""
    strings = [token for token in TOKEN.finditer(text) if token["string"]]
    are_closed = all(re.fullmatch(r"""(['"])(\\.|[^\\])*\1""", each[0], re.DOTALL) for each in strings)
    return strings if are_closed else []


def pieces_of(text):
    """Also returns where each comment begins."""
    text += "\n" * (not text.endswith("\n"))
    pieces, hashes, start, strings = [], [], 0, closed_strings(text)

    def can_stop_at(line_break):
        return not any(each.start() < line_break < each.end() for each in strings)

    def position(offset):
        return text.count("\n", 0, offset) + 1, offset - text.rfind("\n", 0, offset)

    while start < len(text):
        tokens, end = tokens_of_logical_line(text, start)
        comments = {token.start() for token in tokens if token["comment"]}
        code_tokens = [token for token in tokens if not token["comment"] and not token["join"]]
        if not code_tokens and end is not None:
            hashes += comments
            start = end + 1
            continue
        first, last = (code_tokens[0].start(), code_tokens[-1].end()) if code_tokens else (start, start)
        code, following = text[first:last], len(text) if end is None else end + 1
        places = places_for(code) if end is not None else {}
        indent = indent_of(text[start:following])

        lines = []
        for row in re.compile("[^\n]+").finditer(text, start, following):
            said, at = row[0].strip(BLANK), row.start() + len(indent_of(row[0]))
            if not said or at in comments:
                continue
            if said.endswith("\\"):
                said = row[0].lstrip(BLANK)
            starts_afresh = width(indent_of(text[row.start() :])) <= width(indent) and said[0] not in ")]}"
            if lines and not places and starts_afresh and can_stop_at(row.start() - 1):
                following = row.start()
                break
            lines.append((position(at), position(at + len(said)), said))
            comment = min([each for each in comments if at <= each < row.end()], default=row.end())
            if len(lines) == 1 and not places and text[at:comment].rstrip(BLANK).endswith(":") and can_stop_at(row.end()):
                following = row.end() + 1
                break
        word = re.match(r"\w*", code if places else lines[0][2])[0]
        pieces.append(Piece(indent, lines, position(first), position(last), code, word, places))
        hashes += [each for each in comments if each < following]
        start = following
    return pieces, [*map(position, hashes)]


def comments_of(text, entries):
    """Gives those that aren't on broken lines, by their line numbers."""
    lines, broken = text.split("\n"), {entry.start[0] for entry in entries if entry.broken}
    return {line: comment_at(line, lines[line - 1], column - 1) for line, column in pieces_of(text)[1] if line not in broken}


def is_case(piece):
    return "case" in piece.places and ("statement" not in piece.places or piece.parent.word == "match")


def is_branch(piece):
    return bool(piece.places.keys() & {"if branch", "try branch"})


def can_continue(statement, branch):
    code = "\n".join(with_block(piece.code) for piece in [*statement, branch])
    return not statement[-1].is_broken and parsed(code)


def nest(pieces, given_up):
    """Applies the first three rules. `given_up` has the pieces that break the other two."""
    top = Piece("", [], None, None, "", "", {}, under=[])
    open_pieces = []
    for piece in pieces:
        while open_pieces and width(open_pieces[-1].indent) >= width(piece.indent):
            open_pieces.pop()
        parent = open_pieces[-1] if open_pieces else top
        piece.parent, piece.under, piece.statement = parent, [], []
        further_in = [each for each in [*parent.under, piece] if parent is top or narrow_width(each.indent) > narrow_width(parent.indent)]
        margin = further_in[0].indent if further_in and parent is not top else ""
        is_aligned = piece in further_in and all(measure(piece.indent) == measure(margin) for measure in (width, narrow_width))
        piece.is_broken = not piece.places or not is_aligned or piece in given_up
        if is_case(piece):
            piece.is_broken |= "match" not in parent.places or parent.is_broken
        elif is_branch(piece):
            before = parent.under and [*parent.under[-1].statement, parent.under[-1]]
            piece.is_broken |= not (before and can_continue(before, piece))
            piece.statement = [] if piece.is_broken else before
        parent.under.append(piece)
        if piece.is_broken or piece.code.endswith(":"):
            open_pieces.append(piece)
    return top


def breaks_later_rule(piece):
    if "match" in piece.places:
        return any(each.is_broken or not is_case(each) for each in piece.under)
    if "decorator" not in piece.places:
        return False
    siblings = piece.parent.under
    following = siblings[siblings.index(piece) + 1 :]
    return not following or following[0].is_broken or not re.match(r"@|(def|class|async[\s\\]+def)\b", following[0].code)


def tree_of(text):
    pieces, given_up = pieces_of(text)[0], []
    while True:
        top = nest(pieces, given_up)
        found = next((piece for piece in pieces if not piece.is_broken and breaks_later_rule(piece)), None)
        if not found:
            return top
        given_up = [piece for piece in given_up if piece.start < found.start] + [found]


def own_statements(piece, place):
    """Returns the statements that are written in a piece, and where they are in the file."""
    before = PLACES.get(place, "%s").split("%s")[0]
    code = (before + piece.code).split("\n")

    def position(line, offset):
        column = len(code[line - 1].encode()[:offset].decode()) + 1
        line -= 1 + before.count("\n")
        return piece.start[0] + line, column + (piece.start[1] - 1 - len(before.split("\n")[-1])) * (line == 0)

    nodes = [node for top in piece.places[place] for node in ast.walk(top) if isinstance(node, ast.stmt) and node.lineno <= len(code)]
    simple = [node for node in nodes if not hasattr(node, "body") and not hasattr(node, "cases") and node.lineno > before.count("\n")]
    spans = sorted((position(node.lineno, node.col_offset), position(node.end_lineno, node.end_col_offset)) for node in simple)
    if not spans:
        return [], piece.end
    colon = [token for token in TOKEN.finditer("\n".join(code)) if token[0] == ":"]
    ends = [position(token.string.count("\n", 0, token.end()) + 1, len(token.string[: token.end()].split("\n")[-1].encode())) for token in colon]
    return spans, max([end for end in ends if end <= spans[0][0]], default=None)


def entries_of(text):
    entries = []

    def add_block(pieces, parent, end):
        """Returns where the last piece ends."""
        first, start = None, None
        for piece in pieces:
            if piece.is_broken:
                head, *rest = (Entry(start, end, parent, is_statement=False, broken=said) for start, end, said in piece.lines)
                entries.extend([head, *(dataclasses.replace(each, parent=head) for each in rest)])
                end = add_block(piece.under, head, entries[-1].end)
                if rest or piece.under:
                    head.kind, head.block_end, head.indent = "broken", end, width(piece.indent)
                continue
            start = start or piece.start
            if "decorator" in piece.places:
                continue
            place = "case" if is_case(piece) else next(name for name in piece.places if name != "case")
            spans, colon = own_statements(piece, place)
            node, header = piece.places[place][0], parent
            if place == "case" or is_branch(piece):
                first = parent if place == "case" else first
                header = Entry(start, colon, first, is_statement=piece.word == "elif", is_branch=True)
            elif hasattr(node, "body") or place == "match":
                kind = type(node).__name__.removeprefix("Async")
                first = header = Entry(start, colon, parent, kind=KINDS.get(kind, kind.lower()), name=getattr(node, "name", None))
                first.indent = width(piece.indent)
            if header is not parent:
                header.is_empty = not spans and not piece.under
                entries.append(header)
            entries.extend(Entry(*span, header) for span in spans)
            start, end = None, add_block(piece.under, header, piece.end)
            if header is not parent:
                first.block_end = end
        return end

    add_block(tree_of(text).under, None, None)
    return entries
