"""Turns a reading at full detail back into Python, by the rules in README.md.

It knows nothing of how tightly Python's operators bind. It swaps words for symbols, writes
parentheses where it hears a group, and leaves the rest to Python's parser. It ignores capitals in
the reader's words, and hears xPlusY or αplusβ as three words, as someone listening would.
`hear` also takes the counts that a shorter reading has.
"""
import re
import unicodedata


def table(text):
    return dict(entry.strip().rsplit(" ", 1) for entry in text.split(";"))


TIGHT = table("""plus +; minus -; times *; matrix times @; divided by /; floor divided by //;
    modulo %; power **; negative -; positive +; bitwise not ~; bitwise or |; bitwise xor ^;
    bitwise and &; shift left <<; shift right >>; await await""")
LOOSE = table("""becomes :=; when if; otherwise else; or or; and and; not not; equals ==;
    unequal to !=; less than <; at most <=; greater than >; at least >=; is is; in in""")
LOOSE |= {"is not": "is not", "not in": "not in"}
PRIMARY = table("dot .; called (); empty list []; empty tuple (); empty dictionary {}; ellipsis ...")
ITEM = table("""comma ,; being =; typed :; defaulting to =; maps to :; star *; double star **;
    slash /; everything :; onward :; up to :; stepping :; as as; inserting ,; then ,; styled ,;
    via str 115; via repr 114; via ascii 97""")
YIELD = {"yield": "(yield", "yielding from": "(yield from"}
CLAUSE = table("""gets =; plus equals +=; minus equals -=; times equals *=; matrix times equals @=;
    divide equals /=; floor divide equals //=; modulo equals %=; power equals **=;
    shift left equals <<=; shift right equals >>=; bitwise or equals |=; bitwise xor equals ^=;
    bitwise and equals &=; delete del; failing with ,; decorator @; function def; taking (;
    returning ->; inheriting (; else if elif; for each for; provided if; giving :""")
CLAUSE |= {"async function": "async def", "async for each": "async for", "async with": "async with"}
CLAUSE |= {word: word for word in """return pass break continue raise assert import from global
    nonlocal class if else while with try except finally match case""".split()}
BRACKETS = {"of": "call", "at": "index"}
BRACKETS |= {word: word for word in "group list tuple set dictionary generator lambda formatted".split()}
SYMBOLS = TIGHT | LOOSE | PRIMARY | ITEM | YIELD | CLAUSE
VOCABULARY = {*SYMBOLS, *BRACKETS, "end", "part", "quote", "byte quote"}

CHARACTERS = table(r"""bang !; double quote "; hash #; dollar $; percent %; ampersand &;
    apostrophe '; left paren (; right paren ); star *; plus +; comma ,; dash -; dot .; slash /;
    colon :; left angle <; equals =; right angle >; question mark ?; at sign @; left bracket [;
    backslash \; right bracket ]; caret ^; underscore _; backtick `; left brace {; pipe |;
    right brace }; tilde ~""")
CHARACTERS |= {"space": " ", "tab": "\t", "newline": "\n", "carriage return": "\r", "semicolon": ";"}


def is_latin(char):
    return "LATIN" in unicodedata.name(char, "") or char in "ªº"


def as_heard(text):
    """Puts a space wherever a speech system would break a word, as in "xml Parser 2"."""
    kinds = [unicodedata.category(char) for char in text] + [""]
    heard = []
    for at, char in enumerate(text):
        before, kind = kinds[at - 1], kinds[at]
        in_word = at > 0 and (before[0] in "LMNP") and kind[0] in "LMNP"
        in_word = in_word and all(c in "'_·" or unicodedata.category(c)[0] != "P" for c in text[at - 1 : at + 1])
        is_capital = kind == "Lu" and (before != "Lu" or kinds[at + 1] == "Ll")
        is_new_script = kind[0] == "L" and before[:1] in ("L", "M") and is_latin(text[at - 1]) != is_latin(char)
        if in_word and (is_capital or is_new_script or (before == "Nd") != (kind == "Nd")):
            heard.append(" ")
        heard.append(char)
    return "".join(heard)


def value_as_heard(value):
    """The same for a constant's value, if it's a string or bytes."""
    if isinstance(value, bytes):
        return as_heard(value.decode("latin-1")).encode("latin-1")
    return as_heard(value) if isinstance(value, str) else value


class Words:
    def __init__(self, text):
        self.left = text.split(" ")[::-1]

    def next(self):
        return self.left.pop()

    def known(self, phrases):
        """Takes the longest of these phrases that comes next, if any does."""
        if not re.fullmatch("[a-z]+", self.left[-1]):
            self.left[-1:] = as_heard(self.left[-1]).split(" ")[::-1]
        for size in 3, 2, 1:
            phrase = " ".join(self.left[: -size - 1 : -1]).lower()
            if size <= len(self.left) and phrase in phrases:
                del self.left[-size:]
                return phrase
        return None

    def string(self):
        text, after_word = "", False
        while (word := self.known({*CHARACTERS, "unquote", "word", "repeated", "character"})) != "unquote":
            if word == "repeated":
                text += text[-1] * (int(self.next()) - 1)
            elif word == "character":
                text += chr(int(self.next()))
            elif word in CHARACTERS:
                text += CHARACTERS[word]
            else:
                text += " " * after_word + self.next()
            after_word = word in (None, "word")
        return text

    def character(self):
        """Takes a character of a name that's said by its code, if one comes next."""
        if not re.fullmatch("character [0-9]+", " ".join(self.left[:-3:-1])):
            return None
        self.next()
        return chr(int(self.next()))

    def count(self, pattern):
        """Takes the words that match this pattern if they come next, and returns their number."""
        size = len(pattern.split())
        if not (found := re.fullmatch(pattern, " ".join(self.left[: -size - 1 : -1]))):
            return 0
        del self.left[-size:]
        return int(found[1])

    def number(self):
        digits = self.next()
        is_cut = re.fullmatch(r"[\d.]+[eE]", digits) and self.next() == "negative"
        return f"{digits}-{self.next()}" if is_cut else digits


def hear(text):
    """Returns a phrase as a list of (kind, value). A bracket's value is the list inside it."""
    words, open_brackets = Words(text), [(None, [])]
    while words.left:
        items = open_brackets[-1][1]
        in_name = bool(items) and items[-1][0] == "name"
        if words.left[-1][0].isdigit() and not in_name:
            count = words.count(r"(\d+) items")
            items.append(("items", count) if count else ("number", words.number()))
            continue
        character = words.character()
        word = None if character else words.known(VOCABULARY | {"word", "underscore", "dunder"})
        if word in BRACKETS:
            items.append((BRACKETS[word], []))
            open_brackets.append(items[-1])
        elif word == "end":
            assert words.next() == open_brackets.pop()[0], text
        elif word == "part":
            items.append(("part", int(words.next())))
        elif word in ("quote", "byte quote"):
            string = ascii(words.string() if word == "quote" else words.string().encode("latin-1"))
            more = words.count(r"with (\d+) more words?")
            items.append(("cut", (string, more)) if more else ("string", string))
        elif word in SYMBOLS:
            items.append(("operator", word))
        else:
            piece = character or {"underscore": "_", "dunder": "$"}.get(word) or words.next()
            items.append(("name", (items.pop()[1] if in_name else "") + piece))
    return open_brackets[0][1]


def written_name(name):
    return f"__{name[1:]}__" if name.startswith("$") else name


def operators_in(items):
    return {value for kind, value in items if kind == "operator"}


def with_parts(items, parts, in_pattern):
    """Puts each part back, as a group unless it's a run of items or can't need one."""
    for kind, value in items:
        if kind == "part":
            inner = list(with_parts(parts[value], parts, in_pattern))
            used = operators_in(inner)
            is_items = used & ({*ITEM, *CLAUSE} - ({"as"} if in_pattern else set()))
            is_yield = used & {*YIELD} and not used & {*CLAUSE}
            is_group = is_yield or (not is_items and used - {*PRIMARY})
            yield from [("group", inner)] if is_group else inner
        elif kind in BRACKETS.values():
            yield kind, list(with_parts(value, parts, in_pattern))
        else:
            in_pattern = in_pattern and value != "provided"
            yield kind, value


def write(items, in_pattern=False):
    """Python wants parentheses around a yield, and around a loose operand in some places where
    speech needs none, so each of those gets them."""
    text, operand, is_loose, in_yield, in_loop = [], [], False, False, False
    for kind, value in [*items, ("operator", None)]:
        if kind != "operator":
            operand.append(write_operand(kind, value, in_pattern))
        elif value in TIGHT or value in LOOSE or value in PRIMARY:
            operand.append("|" if in_pattern and value == "or" else SYMBOLS[value])
            is_loose = is_loose or value in LOOSE
        else:
            text += ["(", *operand, ")"] if is_loose else operand
            operand, is_loose = [], False
            if in_yield and value not in ITEM:
                text.append(")")
            in_yield = value in YIELD or (in_yield and value in ITEM)
            in_loop = in_loop or value in ("for each", "async for each")
            in_pattern = in_pattern and value != "provided"
            text.append("in" if in_loop and value == "from" else SYMBOLS.get(value, ""))
    return " ".join(text)


def write_operand(kind, value, in_pattern):
    if kind not in BRACKETS.values():
        return written_name(value) if kind == "name" else value
    if kind == "formatted":
        return write_f_string(value)
    if kind == "index" and len(value) == 1 and value[0][0] == "tuple":
        return f"[{write(value[0][1])},]"
    if kind == "group" and value[0] == ("operator", "star"):  # as in `with a as *b`
        return write(value)
    forms = {"index": "[%s]", "list": "[%s]", "tuple": "((%s,))", "set": "{%s}", "dictionary": "{%s}"}
    return (forms | {"lambda": "(lambda %s)"}).get(kind, "(%s)") % write(value, in_pattern)


def cut_before(items, words):
    runs = [[]]
    for item in items:
        if item[0] == "operator" and item[1] in words:
            runs.append([])
        runs[-1].append(item)
    return runs


def write_f_string(items):
    """Writes calls of F and FIELD, since Python 3.11 limits what an f-string can hold."""
    pieces = []
    for run in filter(None, cut_before(items, ("inserting", "then"))):
        if run[0] != ("operator", "inserting"):
            pieces.append(run[-1][1])
            continue
        value, *options = cut_before(run[1:], ("via str", "via repr", "via ascii", "styled"))
        options = [write(each[1:]) if each[1:] else ITEM[each[0][1]] for each in options]
        pieces.append(f"FIELD({', '.join([write(value), *options])})")
    return f"F({', '.join(pieces)})"


BLOCKS = {word: word for word in "function class if while with try match".split()}
BLOCKS |= {"async function": "function", "for each": "for", "async for each": "for", "async with": "with"}
BRANCHES = ("else if", "else", "except", "finally", "case")


def sentences(phrases):
    """Gathers each statement's phrases, as (number of the part, phrase, words). The statement
    itself is part 0. A phrase that ends blocks comes alone."""
    gathered = []
    for phrase in phrases:
        words = phrase.words.removeprefix("here, ")
        if found := re.fullmatch(r"where part (\d+) is (.*)", words):
            gathered[-1].append((int(found[1]), phrase, found[2]))
        elif words.startswith("continuing "):
            gathered[-1].append((gathered[-1][-1][0], phrase, words.removeprefix("continuing ")))
        else:
            gathered.append([(0, phrase, words)])
    return gathered


def parts_of(sentence):
    parts = {}
    for number, _, words in sentence:
        parts.setdefault(number, []).extend(hear(words))
    return parts


def items_of(sentence):
    """Returns a statement's keyword, if it has one, and its items with the parts put back."""
    parts = parts_of(sentence)
    keyword = parts[0][0][1] if parts[0][0][0] == "operator" else None
    return keyword, list(with_parts(parts[0], parts, keyword == "case"))


def write_line(keyword, items):
    line = write(items, keyword == "case")
    if BLOCKS.get(keyword) in ("function", "class"):
        head, *result = cut_before(items, ("returning",))
        has_list = operators_in(head) & {"taking", "inheriting"}
        line = write(head) + (")" if has_list else "()") + "".join(map(write, result))
    return line.strip() + ":" * (keyword in BLOCKS or keyword in BRANCHES)


def to_python(phrases):
    lines, blocks = [], []
    for sentence in sentences(phrases):
        if sentence[0][2].startswith("end "):
            for ending in sentence[0][2].split(", "):
                while f"end {blocks.pop()}" != ending:
                    pass
            continue
        keyword, items = items_of(sentence)
        indent = 2 * len(blocks) - {"case": 1}.get(keyword, 2 * (keyword in BRANCHES))
        lines.append(" " * indent + write_line(keyword, items))
        if keyword in BLOCKS:
            blocks.append(BLOCKS[keyword])
    return "\n".join(lines)
