"""A plain version of what's said for a comment, and where. It follows NOTES.md, and shares nothing
with the program."""
import collections

from speaker import say_string

Comment = collections.namedtuple("Comment", "start end text indent")  # beside code, indent is None


def width(indent):
    return len(indent.split("\f")[-1].expandtabs())


def comment_at(number, line, at):
    """`at` is where the comment's first hash is in the line."""
    indent = None if line[:at].strip(" \t\f") else width(line[:at])
    return Comment((number, at + 1), (number, len(line.rstrip(" \t")) + 1), line[at + 1 :].strip(" \t"), indent)


def phrase_of(comment, detail):
    return comment.start, comment.end, f"comment, {say_string(comment.text, detail)}"


def check_place(comment, said, unsaid, still_open, just_ended):
    """The first two lists are entries, and the last two are the first headers of blocks."""
    assert all(entry.start < comment.start for entry in said), comment
    assert all(entry.start > comment.start for entry in unsaid), comment
    if comment.indent is None or any(entry.end > comment.start for entry in said):
        assert not just_ended, comment
        return
    going_on = {header for entry in unsaid for header in entry.ancestors()}
    for header in still_open + just_ended:
        assert (header in just_ended) == (header.indent >= comment.indent and header not in going_on), (comment, header)
