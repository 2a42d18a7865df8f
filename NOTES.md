# Notes

## Open questions
- **Does full detail leave out distant blocks?** SPEC.md doesn't say. Here it reads the whole file, so that every expression gets its wording, unless `--reach` asks for less.
- **What counts as one statement?** Here it's whatever Python's ast module calls one, at any depth. So an `elif` counts, and an `else`, `except`, `finally`, `case` or decorator doesn't.
- **How far does "the same wording" go?** Here grouping never rests on punctuation or capitals within a phrase, since a speech system may drop both. But a name that only sounds like one of the reader's words, as `plos` might, isn't detected.

## Rules that must always hold
1. At full detail, two expressions that are grouped differently never sound the same, whatever their names and strings are, and even when they're split into parts.
2. I never hear a grouping word that the rules could do without.
3. Each phrase points to the source that it describes.
4. When a reading leaves statements out, it tells me exactly how many. No statement goes missing, and none is counted twice.
5. I always hear the statement at my position, and the header of each block that it's in.
6. I can always tell which block a statement is in.
7. Reading a file never runs it or changes it.
