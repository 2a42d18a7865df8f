"""Checks that a listener can turn a full reading back into the file's own tree."""
import ast
import re

import listener


class AsHeard(ast.NodeTransformer):
    """Drops what a reading doesn't say, and writes f-strings as the listener does."""

    def visit_Constant(self, node):
        return ast.Constant(listener.value_as_heard(node.value))

    def visit_AnnAssign(self, node):
        node.simple = 1
        return self.generic_visit(node)

    def visit_JoinedStr(self, node):
        return self.call("F", node.values or [ast.Constant("")])

    def visit_FormattedValue(self, node):
        options = [ast.Constant(node.conversion)] if node.conversion != -1 else []
        if style := node.format_spec:
            is_plain = len(style.values) == 1 and isinstance(style.values[0], ast.Constant)
            options.append(style.values[0] if is_plain else style)
        return self.call("FIELD", [node.value, *options])

    def call(self, name, arguments):
        return ast.Call(ast.Name(name, ast.Load()), [self.visit(each) for each in arguments], [])


def check(text, phrases):
    """If the words lead back to the same tree, no other tree can have the same words."""
    written = AsHeard().visit(ast.parse(text)).body
    heard = AsHeard().visit(ast.parse(listener.to_python(phrases))).body
    for expected, actual in zip(written, heard, strict=True):
        assert ast.dump(actual) == ast.dump(expected), f"{ast.unparse(expected)}\nwas heard as\n{ast.unparse(actual)}"


def check_without_apostrophes(phrases):
    """Speech may join the words on each side of an apostrophe, or part them. Either way, a
    listener has to get the same operators and operands, but for apostrophes and spaces."""
    for sentence in listener.sentences(phrases):
        for _, phrase, words in sentence:
            if "'" in words:
                heard = (str(listener.hear(words.replace("'", sound))) for sound in ("'", "", " "))
                assert len({re.sub(r"""['"\\ ]""", "", each) for each in heard}) == 1, phrase
