# Notes

## Rules that must always hold
1. At normal and full detail, two expressions that are grouped differently never sound the same, whatever their names and strings are, and even when they're split into parts.
2. I never hear a grouping word that the rules could do without.
3. Each phrase points to the source that it describes.
4. No code goes missing. Every statement, and every broken line of a draft, is either heard or counted, exactly once. So a reading tells me exactly how many it leaves out.
5. I always hear the statement at my position, and the header of each block that it's in.
6. I can always tell which block a statement is in.
7. Reading a file never runs it or changes it.
8. At any detail, no part of a name is worded as an operator, a grouping word or the end of a block.
9. Up to where a string is cut, I hear every character of it, apart from white space and the punctuation of prose.
10. A mistake, even one in white space, is never hidden, repaired, trimmed away or heard as working code. I'm always told that the file doesn't parse, and a broken line that I hear is said character for character.
11. A file that Python can parse is read the same with `--draft` as without.
12. If my cursor's line has a comment, I hear it exactly once. No other comment adds a phrase to the reading or moves an end word.
13. No string's text is heard as code or a comment, even if it has a `#`, and no code is heard as a string. The one exception is a draft that leaves some string open.
14. I hear the names, numbers, strings and comments that Python reads in my file, whatever its encoding and whichever line names it.

## Other rules
- A statement is whatever Python's ast module calls one, at any depth. So an `elif` counts, and an `else`, `except`, `finally`, `case` or decorator doesn't.
- A group is needed wherever Python needs parentheses, as in `await (await x)`, and each bracket has its own end word, as in "end group end call". An expression in an f-string is grouped as it would be in a call, and `with a as *b` gets a group too.
- The end of several blocks names only the outermost kind, once for each open block of that kind.
- A docstring is a statement like any other.
- A file's encoding is worked out as for an import, so a comment in a UTF-8 file may have stray bytes.
- The cursor chooses a statement or a header, and not a piece of one. Between statements it chooses the next, in a comment beside one it chooses that one, and after them all it chooses the last. A position that's more than one column past the end of its line is refused.
- Reach is counted from the first and last lines of the cursor's statement. A statement that has a line within reach is read whole.
- A summary stays inside one block. Above brief detail it names up to three of the outermost blocks that it stands for, and counts the rest. It says their names as a statement would. One that stands for later branches of a statement says how many they are.
- Parts are named from the inside out, by size. That counts operands and operators, and a part as one. A statement's outermost run of operators has room for 20, and each run inside it for 16. So `f(a+b+c) + g(a+b+c) + d`, which has 17, is split after `x =` and not by itself, and a statement of 16 or fewer is never split. At brief detail, sizes are taken after what's in brackets, and each long run of items, has been counted.
- If a run is over its room, its operands of 5 or more are named until it fits, the largest first, and the earliest of equals. If it wouldn't fit even with all of those named, only those over 16 are.
- A statement or a part that's still over 20 goes on in further phrases. Each has as many operators with their operands as fit in 20, and at least one.
- A statement's parts are numbered from 1, and each is followed by those inside it. Each decorator numbers its own.
- All that's inside an f-string points to the whole f-string, since Python 3.11's positions there are unreliable. So a call in one has its keyword arguments read last, wherever they're written.
- Capitals are kept as written. A run such as `xPlusY` or `αplusβ` is split into words, at capitals, digits and the edges of Latin letters, if one of them needs "word" before it, or if the whole run spells one of the reader's words, as `pLUS` does.
- An apostrophe between two letters of a string is left in its word, as in "don't". It's named if it hides one of the reader's words, as in "star's" or "un'quote".
- Below full detail, a string of more than three words is split at spaces, tabs, newlines and carriage returns, which are silent. A piece that's one word and then one of `. , ; : ! ?` is said without that mark, and any other as at full detail. The same goes for bytes, and for each stretch of text in an f-string.
- Such a string is cut right after its 12th word, or its 4th at brief detail, if it has more, and the reading says how many more. A word is a run of letters and digits, so symbols don't count.
- When a brief reading counts items, an item is whatever the commas separate, so the `/` and a bare `*` among parameters are items.
- A character in a string or a name is said by its decimal code, as in "character 27", if it has no name here and isn't a visible letter, a digit or a mark on a letter.
- A file with no statements is read as "no statements".
- Indentation is measured as Python measures it, for a comment and in a draft too. So a tab reaches the next multiple of 8 columns.

### The comment on the cursor's line
- It gets one phrase, whatever the column, detail and reach: "comment, " and the text after its first `#`, trimmed of spaces and tabs. Its range runs from that `#` to the end of the line, less any spaces and tabs there. It's never "here", and no summary counts it.
- A `#!` line, an encoding line and a bare `#` are comments too.
- A stray byte in it is "character 65533", and so is the start of a UTF-8 character that's cut short, however many bytes that has.
- It comes after all that's said for the statements and headers that begin before it, including their parts and "empty block", and before the rest, or before "no statements". A header begins at its first decorator, so a comment among decorators follows the `def` or `class`.
- Its indentation puts it in a block only if it's further in than that block's first header. A block that's still open at the comment is ended after it only if code follows.
- In a draft, a comment line between broken lines gets its own phrase. If the draft leaves any string open, a string in a broken piece is taken to stop where that piece does, so a `#` after that begins a comment.

### In a draft
- The first phrase points to the whole of the line that Python names.
- A stray byte is allowed in a comment, unless it's on a broken line, which couldn't then be said. A real U+FFFD is allowed anywhere.
- The file is split into pieces, which are Python's logical lines. Blank lines and comment lines are passed over, even inside a piece. A line of a string isn't a comment, whatever it begins with.
- A piece belongs to the nearest broken piece, or header that ends at its colon, that's above it, indented less and not yet ended by a dedent. As in Python, a tab is never the same indentation as 8 spaces. The one exception is Python's too: on a line that's only a joining backslash, a tab always counts as the spaces that it stands for.
- A piece is broken if:
  1. Python's parser wouldn't accept it anywhere. So `return` outside a function isn't broken.
  2. It's indented differently from its block's first piece, or at all at the top level. Or it would be indented no further than the piece that it belongs to, were each tab one column. One that's broken for that last reason stays in its block, but doesn't count as the block's first piece.
  3. It's an `elif`, `else`, `except`, `finally` or `case` that can't continue an unbroken statement there. That has to be the one just before it in its block, with no broken piece between them. A `try` can't have an `else` before an `except`, or both `except` and `except*`.
  4. It's a decorator that leads to no unbroken function or class, with only decorators between them.
  5. It's a `match` with anything but unbroken cases directly under it. Its cases are then broken too, even one such as `case [a]: b`, which would be an annotation anywhere else.
- A piece of the first kind stops early, as README.md's limits say. A comment doesn't count in whether its first line ends in a colon. If the file's strings are all closed, a colon inside one doesn't count either, so the piece doesn't stop just because that string has ended.
- Only spaces, tabs and form feeds are trimmed from a broken line, since other white space may be the mistake. Those after a backslash at its end are said even in a comment or a string, and are in its range.
- For the cursor and for reach, a broken line is like a statement, and a broken block's first line is like a header. A summary counts both as broken lines, and names a broken block "broken block".
- "Empty block" is said whenever its header is, and isn't counted. A `match` with nothing under it has an empty block too.
