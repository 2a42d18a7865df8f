"""Works out a file's statements and headers from Python's tree and tokens, and which of them a
reading should say. It follows NOTES.md, and shares nothing with the program."""
import ast
import dataclasses
from bisect import bisect_left

from comment_layout import width

KINDS = {"FunctionDef": "function", "ClassDef": "class", "TryStar": "try"}


@dataclasses.dataclass(eq=False)
class Entry:
    """A simple statement, or a header with its decorators."""

    start: tuple
    end: tuple
    parent: "Entry" = dataclasses.field(repr=False)  # for a branch, its statement's first header
    is_statement: bool = True
    is_branch: bool = False
    kind: str = None  # the end word of the block that it begins
    name: str = None
    block_end: tuple = None
    indent: int = None  # how far in it is, if it begins a block
    broken: str = None  # in a draft, the text of a broken line
    is_empty: bool = False  # in a draft, whether it's a header with nothing under it

    def ancestors(self):
        entry = self
        while entry := entry.parent:
            yield entry


def entries_of(source):
    def token_at(node):
        """Finds a statement's first token, which may be a decorator's @."""
        first = (getattr(node, "decorator_list", None) or [node])[0]
        at = bisect_left(source.starts, source.position(first.lineno, first.col_offset))
        if first is not node:
            at -= 1
            while source.tokens[at].string != "@":
                at -= 1
        return at

    def next_keyword():
        at = bisect_left(source.starts, entries[-1].end)
        return at + (source.tokens[at].string == ";")

    def add_header(start, body_start, parent, **fields):
        line, column = source.starts[body_start - 1]
        assert source.tokens[body_start - 1].string == ":"
        entries.append(Entry(source.starts[start], (line, column + 1), parent, **fields))
        return entries[-1]

    def add_branch(body, first, is_statement=False):
        header = add_header(next_keyword(), token_at(body[0]), first, is_statement=is_statement, is_branch=True)
        add_block(body, header)

    def add_block(nodes, parent):
        for node in nodes:
            start, end = token_at(node), source.position(node.end_lineno, node.end_col_offset)
            if isinstance(node, ast.Match):
                body_start = bisect_left(source.starts, source.position(node.subject.end_lineno, node.subject.end_col_offset))
                while source.tokens[body_start - 1].string != ":":
                    body_start += 1
            elif hasattr(node, "body"):
                body_start = token_at(node.body[0])
            else:
                entries.append(Entry(source.starts[start], end, parent))
                continue
            kind = type(node).__name__.removeprefix("Async")
            name = getattr(node, "name", None)
            first = add_header(start, body_start, parent, kind=KINDS.get(kind, kind.lower()), name=name, block_end=end)
            first.indent = width(source.lines[first.start[0] - 1][: first.start[1] - 1])
            add_block(getattr(node, "body", []), first)
            add_branches(node, first)

    def add_branches(node, first):
        for each in getattr(node, "cases", []) + getattr(node, "handlers", []):
            add_branch(each.body, first)
        while (orelse := getattr(node, "orelse", [])) and source.tokens[next_keyword()].string == "elif":
            [node] = orelse
            add_branch(node.body, first, is_statement=True)
        for body in filter(None, [orelse, getattr(node, "finalbody", [])]):
            add_branch(body, first)

    entries = []
    add_block(ast.parse(source.text).body, None)
    return entries


def chosen_by(cursor, entries):
    before = [entry for entry in entries if entry.end <= cursor]
    if len(before) == len(entries):
        return entries[-1]
    following = entries[len(before)]
    is_beside = before and before[-1].end[0] == cursor[0] < following.start[0]
    return before[-1] if is_beside else following


def to_be_heard(entries, chosen, reach):
    if reach is None:
        return set(entries)
    first_line, last_line = chosen.start[0] - reach, chosen.end[0] + reach
    near = [entry for entry in entries if entry.end[0] >= first_line and entry.start[0] <= last_line]
    return {*near, *(header for entry in near for header in entry.ancestors())}
