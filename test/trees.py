"""A plain version of how a statement is split into phrases, written from NOTES.md. It starts from
the tree that a full reading gives, which round_trip.py has compared with Python's."""
import collections

import listener

# A run of operators of one level. Any other operand is (kind, value), or None if it's silent.
Run = collections.namedtuple("Run", "level first links")
Part = collections.namedtuple("Part", "tree")
Segment = collections.namedtuple("Segment", "number is_continuing tree")

OPERATORS_BY_LEVEL = """yield, yielding from; comma, inserting, then; being, typed, defaulting to, maps to,
    star, double star, slash, everything, onward, up to, stepping, via str, via repr, via ascii, styled;
    becomes, as; when, otherwise; or; and; not; equals, unequal to, less than, at most, greater than,
    at least, is, is not, in, not in; bitwise or; bitwise xor; bitwise and; shift left, shift right;
    plus, minus; times, matrix times, divided by, floor divided by, modulo; negative, positive,
    bitwise not, power; await; dot, of, called, at; list, tuple, set, dictionary, generator, lambda,
    formatted, empty list, empty tuple, empty dictionary, ellipsis"""
LEVELS = dict.fromkeys(listener.CLAUSE, 0)
for level, operators in enumerate(OPERATORS_BY_LEVEL.split(";"), 1):
    LEVELS |= {each.strip(): level for each in operators.split(",")}
OPENERS = {closer: opener for opener, closer in listener.BRACKETS.items() if opener != "group"}


def tree_of(items, parts):
    """Puts back those parts that it's given."""
    operators = [value if kind == "operator" else OPENERS.get(kind) for kind, value in items]
    if not any(operators):
        [(kind, value)] = items or [(None, None)]
        if kind == "group" or kind == "part" and value in parts:
            return tree_of(value if kind == "group" else parts[value], parts)
        return kind and (kind, value)
    level = min(LEVELS[each] for each in operators if each)
    cuts = [at for at, each in enumerate(operators) if each and LEVELS[each] == level]
    links = [
        (operators[at], tree_of(items[at + 1 : end] if items[at][0] == "operator" else items[at][1], parts))
        for at, end in zip(cuts, [*cuts[1:], len(items)])
    ]
    return Run(level, tree_of(items[: cuts[0]], parts), links)


def operands_of(run):
    return [run.first, *(operand for _, operand in run.links)]


def with_operands(run, operands):
    first, *rest = operands
    return Run(run.level, first, [(operator, operand) for (operator, _), operand in zip(run.links, rest)])


def size_of(tree):
    return len(tree.links) + sum(map(size_of, operands_of(tree))) if isinstance(tree, Run) else int(tree is not None)


def with_parts(tree, room):
    if not isinstance(tree, Run):
        return tree
    operands = [with_parts(each, 16) for each in operands_of(tree)]
    sizes = [size_of(each) for each in operands]
    can_fit = len(tree.links) + sum(1 if size >= 5 else size for size in sizes) <= room
    while len(tree.links) + sum(sizes) > room and max(sizes) >= (5 if can_fit else 17):
        at = sizes.index(max(sizes))
        operands[at], sizes[at] = Part(operands[at]), 1
    return with_operands(tree, operands)


def numbered(tree, parts):
    if isinstance(tree, Part):
        parts.append(None)
        number = len(parts)
        parts[number - 1] = numbered(tree.tree, parts)
        return "part", number
    return with_operands(tree, [numbered(each, parts) for each in operands_of(tree)]) if isinstance(tree, Run) else tree


def cut(tree):
    if not isinstance(tree, Run):
        return [tree]
    runs = [tree._replace(links=[])]
    for link in tree.links:
        if runs[-1].links and size_of(runs[-1]) + 1 + size_of(link[1]) > 20:
            runs.append(Run(tree.level, None, []))
        runs[-1].links.append(link)
    return runs


def segments_of(tree):
    """The statement itself is number 0."""
    parts = []
    statement = numbered(with_parts(tree, 20), parts)
    return [Segment(number, at > 0, run) for number, part in enumerate([statement, *parts]) for at, run in enumerate(cut(part))]


def whole_tree(sentence):
    parts = listener.parts_of(sentence)
    return tree_of(parts[0], parts)
