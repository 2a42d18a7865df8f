"""Follows a reading from top to bottom as a listener would, keeping track of the open blocks by the
words alone, and checks each step against the file's layout."""
import collections
import re

import comment_layout
import layout
import listener
from speaker import counted, say_name, say_string

SUMMARY = re.compile(r"(\d+) statements? left out(, in \d+ branch)?")


def keyword_of(sentence):
    """The reader's word that a sentence seems to begin with, if there is one."""
    return listener.Words(sentence[0][2]).known(listener.VOCABULARY)


class Follower:
    def __init__(self, entries, wanted, detail):
        self.left, self.wanted, self.detail = collections.deque(entries), wanted, detail
        self.blocks = []  # each is [its end word, its first header, the header of its latest branch]
        self.heard = {}  # the sentences of each entry

    def check_place(self, entry, sounds_like_branch):
        """The listener has to be right about which block an entry is in."""
        assert sounds_like_branch == entry.is_branch, entry
        believed = self.blocks[-1][1 if sounds_like_branch else 2] if self.blocks else None
        assert believed is entry.parent, (entry, believed)

    def headers(self):
        return [first for _, first, _ in self.blocks]

    def hear_ending(self, phrase):
        """Returns the first header of each block that it ends."""
        endings, were_open = phrase.words.split(", "), self.headers()
        for ending in endings:
            while f"end {(block := self.blocks.pop())[0]}" != ending:
                pass
        assert (phrase.start, phrase.end) == (block[1].start, block[1].block_end), phrase
        assert len(set(endings)) == 1, phrase  # Only the outermost kind is named.
        return were_open[len(self.blocks) :]

    def hear_summary(self, phrase):
        branches = SUMMARY.match(phrase.words)[2]
        left_out = [self.left.popleft()]
        while self.left and self.left[0].start < phrase.end:
            left_out.append(self.left.popleft())
        assert (phrase.start, phrase.end) == (left_out[0].start, left_out[-1].end), phrase
        assert self.wanted.isdisjoint(left_out), phrase

        # It stays in one block, and goes on until that ends or something is heard.
        inside = set(left_out)
        outermost = [entry for entry in left_out if entry.parent not in inside]
        for entry in outermost:
            self.check_place(entry, bool(branches))
        if self.left and (following := self.left[0]) not in self.wanted:
            assert following.parent not in inside, phrase
            assert (following.parent, following.is_branch) != (outermost[0].parent, bool(branches)), phrase

        expected = counted(sum(entry.is_statement for entry in left_out), "statement", "statements") + " left out"
        if branches:
            expected += f", in {counted(len(outermost), 'branch', 'branches')}"
            self.blocks[-1][2] = "a branch that's left out"
        expected += self.titles_of(outermost)
        if broken := sum(bool(entry.broken) for entry in left_out):
            expected += f", plus {counted(broken, 'broken line', 'broken lines')}"
        assert phrase.words == expected, phrase

    def titles_of(self, entries):
        blocks = [entry for entry in entries if entry.kind and self.detail != "brief"]
        titles = [f"{block.kind} {say_name(block.name, self.detail) if block.name else 'block'}" for block in blocks[:3]]
        if blocks[3:]:
            titles.append(f"and {counted(len(blocks) - 3, 'more block', 'more blocks')}")
        return f", including {', '.join(titles)}" if titles else ""

    def hear_entry(self, sentences):
        """Returns the phrase that has to come next, if the entry's block is empty."""
        entry, keyword = self.left.popleft(), keyword_of(sentences[-1])
        own_phrases = [phrase for sentence in sentences for number, phrase, _ in sentence if number == 0]
        assert (own_phrases[0].start, own_phrases[-1].end) == (entry.start, entry.end), (entry, own_phrases)
        assert entry in self.wanted, entry
        self.heard[entry] = sentences

        self.check_place(entry, keyword in listener.BRANCHES)
        if entry.broken:
            [[(_, _, words)]] = sentences
            assert words == f"broken {'block' if entry.kind else 'line'}, {say_string(entry.broken, 'full')}", entry
        else:
            assert listener.BLOCKS.get(keyword) == entry.kind, (entry, keyword)
            assert not re.match("broken (line|block),", sentences[-1][0][2]), entry
        if entry.kind:
            self.blocks.append([entry.kind, entry, entry])
        elif entry.is_branch:
            self.blocks[-1][2] = entry
        return (sentences[-1][0][1].start, entry.end, "empty block") if entry.is_empty else None


def follow(entries, comments, phrases, cursor, detail, reach):
    """Returns the sentences of each entry that's heard. `comments` is keyed by line number."""
    chosen = layout.chosen_by(cursor, entries)
    follower = Follower(entries, layout.to_be_heard(entries, chosen, reach), detail)
    decorators, just_ended, empty_block, comment = [], [], None, comments.get(cursor[0])
    for sentence in listener.sentences(phrases):
        keyword, phrase, ended = keyword_of(sentence), sentence[0][1], []
        if empty_block or phrase.words == "empty block":
            assert phrase == empty_block, (phrase, empty_block)
            empty_block = None
        elif keyword == "end":
            assert not just_ended, phrase
            ended = follower.hear_ending(phrase)
        elif phrase.words.startswith("comment, "):
            assert comment and phrase == comment_layout.phrase_of(comment, detail), (phrase, comment)
            assert len(sentence) == 1 and not decorators, phrase
            said = entries[: len(entries) - len(follower.left)]
            comment_layout.check_place(comment, said, follower.left, follower.headers(), just_ended)
            comment = None
        elif SUMMARY.match(phrase.words):
            follower.hear_summary(phrase)
        elif keyword == "decorator":
            decorators.append(sentence)
        else:
            empty_block = follower.hear_entry([*decorators, sentence])
            decorators = []
        just_ended = ended
    assert not (follower.left or decorators or just_ended or empty_block or comment)
    assert [phrase for phrase in phrases if phrase.words.startswith("here, ")] == [follower.heard[chosen][0][0][1]]
    return follower.heard
