"""A plain version of the wording at each level of detail, written from README.md and NOTES.md."""
import collections
import itertools
import re
import unicodedata

import listener
from trees import LEVELS, Run, size_of, with_operands

# What a brief reading says in place of a bracket's contents, or of a long run of items.
Counted = collections.namedtuple("Counted", "words tree")

READERS_WORDS = {phrase.split()[0] for phrase in listener.VOCABULARY}
READERS_WORDS |= set("most least where continuing here word underscore dunder".split())
STRING_WORDS = {phrase.split()[0] for phrase in listener.CHARACTERS} | set("unquote word repeated character".split())
SYMBOL_NAMES = {character: name for name, character in listener.CHARACTERS.items()}
INVISIBLE = re.compile("[\u034f\u115f\u1160\u17b4\u17b5\u180b-\u180f\u3164\ufe00-\ufe0f\uffa0\U000e0100-\U000e01ef]")


def counted(count, singular, plural):
    return f"{count} {singular if count == 1 else plural}"


def marked(run, reserved):
    pieces = listener.as_heard(run).split(" ")
    spoken = [f"word {piece}" if piece.lower() in reserved else piece for piece in pieces]
    return run if spoken == pieces and run.lower() not in reserved else " ".join(spoken)


def sounded_in(text):
    """Says of each character whether speech says it. A mark has to be on a letter."""
    is_on_letter = False
    for char in text:
        kind = "" if INVISIBLE.match(char) else unicodedata.category(char)
        is_on_letter = kind.startswith("L") or is_on_letter and kind in ("Mn", "Mc")
        yield is_on_letter or kind == "Nd"


def say_name(name, detail):
    dunder = re.fullmatch("__(.+)__", name)
    name = dunder[1] if dunder else name
    spelled_out = (char if is_said or char == "_" else f" character {ord(char)} " for char, is_said in zip(name, sounded_in(name)))
    text = "".join(spelled_out)
    chunks = re.findall("_|[^_ ]+", text if detail == "full" else re.sub("(?<=[^_])_(?=[^_])", " ", text))
    words = ["underscore" if chunk == "_" else marked(chunk, READERS_WORDS) for chunk in chunks]
    return " ".join(["dunder"] * bool(dunder) + words)


def runs_of(value):
    """Cuts a string into (is a word, text). What isn't a word is one character, perhaps repeated."""
    is_bytes = isinstance(value, bytes)
    text = value.decode("latin-1") if is_bytes else value
    apostrophes = {found.start() for found in re.finditer("(?<=[A-Za-z])'(?=[A-Za-z])", text)}
    is_sounded = list(sounded_in(text))

    def key(each):
        at, char = each
        return True if at in apostrophes or is_sounded[at] and (char.isascii() or not is_bytes) else char

    return [(kind is True, "".join(char for _, char in run)) for kind, run in itertools.groupby(enumerate(text), key)]


def spelled(runs):
    for at, (is_word, text) in enumerate(runs):
        if is_word:
            sides = text.split("'")
            is_safe = all(marked(each, STRING_WORDS) == each for each in [*sides, "".join(sides)])
            yield " apostrophe ".join(marked(each, STRING_WORDS) for each in ([text] if is_safe else sides))
        elif not (text == " " and 0 < at < len(runs) - 1 and runs[at - 1][0] and runs[at + 1][0]):
            yield SYMBOL_NAMES.get(text[0], f"character {ord(text[0])}") + f" repeated {len(text)}" * (len(text) > 1)


def spelled_as_prose(runs):
    for is_space, piece in itertools.groupby(runs, lambda run: run[1][0] in " \t\n\r"):
        match list(piece):
            case [(True, word), (False, "." | "," | ";" | ":" | "!" | "?")]:
                yield from spelled([(True, word)])
            case other if not is_space:
                yield from spelled(other)


def say_string(value, detail):
    runs = runs_of(value)
    word_ends = [at + 1 for at, (is_word, _) in enumerate(runs) if is_word]
    opening, most = "byte " * isinstance(value, bytes) + "quote", 4 if detail == "brief" else 12
    if detail == "full" or len(word_ends) <= 3:
        return " ".join([opening, *spelled(runs), "unquote"])
    if len(word_ends) <= most:
        return " ".join([opening, *spelled_as_prose(runs), "unquote"])
    more = counted(len(word_ends) - most, "more word", "more words")
    return " ".join([opening, *spelled_as_prose(runs[: word_ends[most - 1]]), "unquote with", more])


def gist_of(tree):
    if not isinstance(tree, Run):
        return tree
    items = 1 + sum(operator == "comma" for operator, _ in tree.links)
    if items > 5:
        return Counted(f"{items} items", tree)
    operands = [gist_of(tree.first)]
    for operator, operand in tree.links:
        if operator not in listener.BRACKETS:
            operands.append(gist_of(operand))
        elif size_of(operand) <= 3:
            operands.append(operand)
        elif operand.level == LEVELS["comma"] and operator != "formatted":
            operands.append(Counted(f"{len(operand.links) + 1} items", operand))
        else:
            operands.append(Counted("something", operand))
    return with_operands(tree, operands)


def words_in(tree, detail, lowest):
    if isinstance(tree, Run):
        words = words_in(tree.first, detail, tree.level + 1)
        for operator, operand in tree.links:
            if operator in listener.BRACKETS:
                words += [operator, *words_in(operand, detail, 0), f"end {listener.BRACKETS[operator]}"]
            else:
                words += [operator, *words_in(operand, detail, tree.level + 1)]
        return ["group", *words, "end group"] if tree.level < lowest else words
    match tree:
        case None:
            return []
        case Counted(words, _):
            return [words]
        case "name", name:
            return [say_name(listener.written_name(name), detail)]
        case "string", value:
            return [say_string(value, detail)]
        case "number", digits:
            return [digits.replace("-", " negative ")]
        case "part", number:
            return [f"part {number}"]


def say_segment(segment, detail):
    words = words_in(segment.tree, detail, 0)
    while words[-1].startswith("end "):
        words.pop()
    label = ["continuing"] if segment.is_continuing else [f"where part {segment.number} is"] * (segment.number > 0)
    return " ".join(label + words)
