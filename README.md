# Unicode Token Design Check

`tokencheck` tests a language's proposed identifier and operator characters, using Python's
`unicodedata`. It prints a tiny example of each problem, and then range tables for your scanner.

    stet build -o tmp/tokencheck                    # needs Python 3.11 or later, and cc
    tmp/tokencheck examples/greek.tokens            # the problems, and then the tables
    tmp/tokencheck --all examples/greek.tokens      # with every affected character listed
    tmp/tokencheck --tables examples/greek.tokens   # only the tables, as JSON

Keep the folder tokencheck.foreign beside the program. With no file, it reads standard input. It
exits with 1 if it reports a problem, 2 if the design can't be read, 3 if output was lost, and
otherwise 0. In the JSON, a range is `[first, last]`, with both ends included.

## Writing a design

    # A comment has a line of its own.
    normalize NFKC

    word class name
      start L _
      continue L Mn Nd _ ·
      except λ

    operator class math
      start Sm except U+0000..U+007F

    keywords λ let in
    operators + - > -> · '#'

- A class's token is one `start` character, and then any number of `continue` characters. Use
  `word class` for names and numbers, and `operator class` for what's written without spaces.
- Characters are given by general category (`Lu`, or `L` for all letters), one at a time (`_`, `'#'`,
  `U+03BB`) or by range (`a..z`, `U+0370..U+03FF`). Put a lone capital, or a #, in single quotes.
- An `except` line takes characters out of both of its class's tables. On a `start` or `continue`
  line, `except` is for that table alone. An exclusion always wins, wherever in the class it is.
- `keywords` and `operators` list exact tokens. Any kind of line may be repeated.
- `normalize` takes any of NFC, NFD, NFKC and NFKD. The default is to check NFC and NFKC.

The scanner takes the longest match. In a tie, a listed token wins, and then the earlier class. A
character that begins no token is a *stray*, and makes the text invalid.

## What it finds

- **Overlaps:** two classes that start with the same character, or an operator that a class matches.
- **Normalization:** characters that change class, alone, inside a token or when written in parts.
- **Spellings:** other texts that normalize to a keyword or an operator.
- **Fusions:** neighbors that are misread without a space, where at least one is an operator.

For example, the design above gives:

    <name> then operator "·" can fuse
      apart     "a ·"  reads as  <name> "a", operator "·"
      together  "a·"   reads as  <name> "a·"
      U+00B7 is MIDDLE DOT

## What's proved, and what isn't

Proved:
- Given the ranges that a class includes and excludes, its table has exactly the included
  characters that aren't excluded or surrogates. No two of its ranges overlap or touch.
- The JSON that's made from those tables reads back as the same ranges.
- At any place in a text, the scanner picks the longest match, and breaks ties as described.

Checked for every example as it's made: its two readings differ. It's proved that no example can
skip that check, and that the one function that makes examples gives the scanner's own readings.

Only tested:
- Reading the design into ranges, Python's answers, the scanner's loop from one token to the next,
  and printing the report. test/reference.py checks the built program's tables and examples against
  a separate model in Python.
- That the searches miss nothing. The one for pairs that fuse is compared with trying every short
  token, on small designs. NOTES.md says what the searches leave out.
