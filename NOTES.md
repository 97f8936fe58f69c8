# Notes

## Open questions
- SPEC.md doesn't say which normal form the language uses. A design names its own, and one that
  names none is checked under both NFC and NFKC.
- Is an "alternative spelling" only one that normalizes to the keyword? It is here. Look-alikes,
  such as Greek ο for Latin o, aren't found, since `unicodedata` has no data on them.
- Should two words, such as `let` and `x`, count as neighbors that fuse? They do in nearly every
  language, so only neighbors that include an operator are reported.

## Rules that must always hold
1. A table holds exactly the characters that my definitions allow.
2. No two ranges in a table overlap, or could be joined into one.
3. A character that I excluded is never in the table, whatever else I wrote, in whatever order.
4. Every example really produces the two readings shown, and they differ.
5. A reading is what a longest-match scanner would make of the text.
6. If two of my tokens fuse, and one is an operator, I'm told.
