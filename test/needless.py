"""Takes each group out of a full reading in turn, and asks Python whether it was needed. It does
the same for "tuple" and "generator", which Python too can sometimes do without."""
import ast

import listener

# What a header needs around it before Python will parse it.
SURROUNDINGS = {
    "decorator": "%s\ndef f(): 0",
    "else if": "if 0: 0\n%s 0",
    "except": "try: 0\n%s 0",
    "match": "%s\n case _: 0",
    "case": "match 0:\n %s 0",
}


def tree_of(keyword, parts):
    items = list(listener.with_parts(parts[0], parts, keyword == "case"))
    around = SURROUNDINGS.get(keyword, "%s 0" if keyword in listener.BLOCKS else "%s")
    return ast.dump(ast.parse(around % listener.write_line(keyword, items)))


def is_needed_anyway(items, at, bracket):
    """In these places the listener writes parentheses of its own, so Python can't be asked."""
    kind, inside = items[at]
    neighbors = items[max(at - 1, 0) : at] + items[at + 1 : at + 2]
    if kind == "generator":
        return bracket == "formatted"
    if kind == "group" and inside[0][0] == "operator" and inside[0][1] in listener.YIELD:
        return any(kind != "operator" or value not in listener.CLAUSE for kind, value in neighbors)
    return kind == "group" and "becomes" in listener.operators_in(inside) and ("operator", "as") in neighbors


def with_one_dropped(items, bracket=None):
    for at, (kind, value) in enumerate(items):
        if kind in ("group", "tuple", "generator") and not is_needed_anyway(items, at, bracket):
            yield items[:at] + value + items[at + 1 :]
        if isinstance(value, list):
            for inner in with_one_dropped(value, kind):
                yield items[:at] + [(kind, inner)] + items[at + 1 :]


def check(phrases):
    for sentence in listener.sentences(phrases):
        if sentence[0][2].startswith("end "):
            continue
        keyword, _ = listener.items_of(sentence)
        parts, tree = listener.parts_of(sentence), None
        for number, items in parts.items():
            for shorter in with_one_dropped(items):
                tree = tree or tree_of(keyword, parts)
                try:
                    other = tree_of(keyword, parts | {number: shorter})
                except SyntaxError:
                    continue
                assert other != tree, f"a grouping word isn't needed in {[words for _, _, words in sentence]}"
