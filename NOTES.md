# Notes

## Rules that must always hold
1. A table holds exactly the characters that my definitions allow. So one that I excluded is never in
   it, whatever else I wrote, in whatever order.
2. No two ranges in a table overlap, or could be joined into one.
3. An exclusion is listed as unused exactly when it would remove nothing by itself.
4. None of these is ever taken for a token unless I put the whole of it in single quotes: a range of
   several characters, a category among my operators, text in double quotes or before a last comma, or a
   word with a character's number in it. Only a lone number like `U+2260` stands for its character.
5. An example's two readings differ, and each is what a longest-match scanner would make of its text.
6. A finding's example shows what its title says. If the finding lists characters, each has that
   problem, and the example is for one that's still listed.
7. If two of my tokens fuse, and one is an operator, I'm told. A keyword that an operator class matches
   is a listed operator in every rule for fusions, so reserving an operator never hides one. I'm also
   told if a keyword of one character fuses with the class's token after it.
8. If normalization breaks a token of one of my classes, one of its characters is listed under a
   change to valid text. A token that becomes a listed one is told of as a spelling.
9. Nothing that I haven't accepted is ever hidden: each finding, and each character under it, is either
   accepted by my lines or still reported. A character after an `except` is never accepted under that
   line's title, even by `accept all`.
10. An accept line changes no table, and no finding but those with its title or under its heading. The
    order of those lines never changes which problems I'm shown.
11. Once I append what `--accept` prints, the design has 0 problems, apart from characters that I held
    back, and no new unused line.

## Other rules

### Reading a design
- A design's lines end with LF or CR LF. Any other line end inside a line is refused, even in a comment,
  and so is an unusual space, such as U+00A0, that's outside quotes and comments.
- A `keywords`, `operators` or `normalize` line ends the class above it.
- A class needs a `start` line, but exclusions may leave its table empty.
- An exclusion doesn't affect listed tokens, so `λ` can be left out of names and be a keyword.
- No table has surrogates (U+D800..U+DFFF), even if a range spans them. So an exclusion of only
  surrogates, such as `Cs`, is always unused.
- A token can't be listed twice. A listed word that begins with `U+` has to be one character's number.
- A listed word that's both a range and in quotes, such as `'a'..'f'`, is refused as a range. One more
  pair of quotes lists it.

### Overlaps
- A class that matches a keyword isn't an overlap. To reserve an operator, list it as a keyword.
- Two classes don't overlap in a character if all the tokens that they share with it are listed.

### Normalization
- Characters that change in the same way share a finding. Text that's invalid both before and after
  normalization isn't reported. Text that becomes valid is, after the changes to valid text.
- Normalization is tried on each character and on its full canonical decomposition, alone and after
  each character that starts a class. Later in a class's token, it's tried after each character that
  it composes with. If a change only shows when the token goes on, a few short endings are tried.
- A start is tried for the first class that has it, and not if normalization changes it. A class that's
  left with no start is tried with its own, but not in longer tokens, and only on characters whose normal
  form differs in whether it can continue the class.
- A character that's reported alone is reported again after a class's start only if it differs that
  way too, and isn't itself a token of that class, before or after. But one that's invalid alone, and can
  continue a class, is always reported again if it changes valid text.
- A character is listed once for each class and way of writing it. If it changes in several ways, a
  change to valid text is preferred, and then the plainest start.

### Spellings
- A spelling's finding lists the characters that can stand for a part of the token, even an accent,
  or that can be written in parts.
- A keyword's other spellings all count, but an operator's only if the scanner accepts them as written.
- A spelling's example uses a listed character if it has it more often than the token does, or has it
  in parts that normalization changes. Using one comes before being valid text, and before being short.

### Fusions
- There's one fusion finding for each two rules. Beside an operator, all keywords count as one rule,
  and a class that swallows a neighbor stands for the listed operators that it matches.
- A keyword of one code point has a finding of its own for each word class that fuses after it. These
  come after the other fusions, in the order of the keywords, and then that of the classes.
- Two classes' fusion lists the characters that can begin the second token of a pair that fuses.
- Three or more tokens are reported if they fuse and no shorter part of the run does, as `. . .`.
- A space separates tokens unless a rule takes it, and then a fusion's tokens are shown "each alone",
  not "apart". To the scanner, tabs and line ends are like any other character.

### Accepting
- An accept line's title ends at its first bare `for`, and can't hold a comment or an unusual space.
- Anything but one heading after `accept all`, even a comment, is refused with the four headings.
- Findings that share a title each count as accepted.
- A partly accepted finding's example may have accepted characters too, beside the one that it's for.

### What's printed
- The Unicode version is that of the Python that the program was built with. Each report names it.
- `--tables` looks for no problems, so it exits with 0 for any design that can be read.
- Marks and invisible characters are printed as `\u{0301}`. But an unused exclusion is printed as I
  wrote it, and so is an unused accept line's title, with one space between its words.
