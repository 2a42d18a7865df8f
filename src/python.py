"""The Python side of python.stet. It parses a file, and never runs it."""
import ast
import gc
import io
import itertools
import re
import sys
import tokenize
import warnings

from stet import Answer, Decoded, Item, Parsed, Refusal, Span

# A doubtful escape in the file is no concern of its reader, and nor is a very long number.
warnings.simplefilter("ignore")
sys.set_int_max_str_digits(0)

# A tree has no cycles, and looking for them in a large one takes longer than parsing it.
gc.disable()

LITERALS = (ast.Constant, ast.MatchSingleton)
REPLACEMENT = "\ufffd".encode()


def parse(file):
    file = with_line_feeds(file)
    try:
        tree = ast.parse(file, feature_version=(3, 11))
        text = text_of(file)
    except SyntaxError as error:
        return Answer.refused(Refusal(error.msg, error.lineno))
    except (ValueError, LookupError) as error:  # The bytes don't suit the file's encoding.
        return Answer.refused(Refusal(str(error), None))
    except (RecursionError, MemoryError):
        return Answer.refused(Refusal("too deeply nested for Python to parse", None))
    return Answer.parsed(Parsed(text, flatten(tree, text.encode())))


def decode(file):
    """Returns a draft's text, and where its stray bytes are. An error handler could note those in
    one pass, but calling back into Python for each is several times slower than decoding again."""
    file = with_line_feeds(file)
    try:
        text = text_of(file)
    except (SyntaxError, ValueError, LookupError):
        return None

    # If dropping the stray bytes gives the same text as replacing them, there are none.
    if text == text_of(file, stray_bytes="ignore"):
        return Decoded(text, [])

    # Only UTF-8 can have stray bytes. Masking each real U+FFFD leaves the others at their offsets.
    masked = text_of(file.replace(REPLACEMENT, b"???")).encode()

    # The `.*` is for speed. It passes over the rest of the line, where only the first one matters.
    return Decoded(text, [found.start() for found in re.finditer(REPLACEMENT + b".*", masked)])


def with_line_feeds(file):
    return file.replace(b"\r\n", b"\n").replace(b"\r", b"\n")


def text_of(file, stray_bytes="replace"):
    """Python's parser lets a comment have bytes that aren't UTF-8, but tokenize doesn't."""
    top = (line.decode(errors="replace").encode() for line in io.BytesIO(file))
    encoding, _ = tokenize.detect_encoding(top.__next__)
    return file.decode(encoding, stray_bytes if encoding.startswith("utf-8") else "strict")


def children_of(node):
    """Returns (field, value) pairs. A None in a list holds a place, so it's kept."""
    if isinstance(node, LITERALS):
        return [("value", node.value)]
    children = []
    for field, value in ast.iter_fields(node):
        if isinstance(value, list):
            children.extend((field, each) for each in value)
        elif value is not None and field != "ctx":
            children.append((field, value))
    return children


def contents_of(value, parent, written):
    """Returns the text and the codes of a plain value. `written` is its source, if that's known."""
    if not isinstance(parent, LITERALS):
        return str(value), []
    if isinstance(value, str):
        return "", [ord(each) for each in value]
    if isinstance(value, bytes):
        return "", list(value)
    return (str(written, "utf-8") if written else ast.unparse(ast.Constant(value))), []


def flatten(tree, source):
    """Uses a loop, since a tree may be deeper than Python lets a function recurse."""
    line_starts = [0, *itertools.accumulate(len(line) + 1 for line in source.split(b"\n"))]
    view = memoryview(source)
    items = []
    pending = [("", tree, None, Span(0, len(source)), False)]
    while pending:
        field, value, parent, span, in_f_string = pending.pop()
        text, codes, children = "", [], []
        if isinstance(value, ast.AST):
            # Python 3.11's positions inside an f-string are often wrong, so all that's in one
            # points to the whole string.
            if hasattr(value, "lineno") and not in_f_string:
                span = Span(
                    line_starts[value.lineno - 1] + value.col_offset,
                    line_starts[value.end_lineno - 1] + value.end_col_offset,
                )
            in_f_string = in_f_string or isinstance(value, ast.JoinedStr)
            children = children_of(value)
            pending.extend((name, child, value, span, in_f_string) for name, child in children)
        else:
            is_written = isinstance(parent, ast.Constant) and not in_f_string
            written = view[span.start : span.end] if is_written else None
            text, codes = contents_of(value, parent, written)
        items.append((Item(type(value).__name__, field, span, text, codes), len(children)))
    items.reverse()
    return items
