# Unicode Token Design Check

`tokencheck` tests a language's proposed identifier and operator characters, using Python's
`unicodedata`. It prints a tiny example of each problem, and then range tables for your scanner.

    stet build -o tmp/tokencheck                    # needs Python 3.11 or later, and cc
    tmp/tokencheck examples/greek.tokens            # the problems, and then the tables
    tmp/tokencheck --all examples/greek.tokens      # with every affected character listed
    tmp/tokencheck --tables examples/greek.tokens   # only the tables, as JSON

Keep the folder tokencheck.foreign beside the program. With no file, it reads standard input. It
exits with 1 if it reports a problem, 2 if the design can't be read, 3 if output was lost (141 for a
closed pipe), and otherwise 0. In the JSON, a range is `[first, last]`, with both ends included.

## Writing a design

    # A comment has a line of its own.
    normalize NFKC

    word class name
      start L _
      continue L Mn Nd _ ·
      except λ

    operator class math
      start Sm except U+0000..U+007F

    keywords λ let in
    operators + - > -> · '#'

- A class's token is one `start` character, and then any number of `continue` characters. Use
  `word class` for names and numbers, and `operator class` for what's written without spaces.
- Characters are given by general category (`Lu`, or `L` for all letters), one at a time (`_`, `'#'`,
  `U+03BB`) or by range (`a..z`, `U+0370..U+03FF`). Put a lone capital, or a #, in single quotes.
  Quotes can't hold a space, a tab or a line end, so give one by its number.
- An `except` line takes characters out of both of its class's tables. On a `start` or `continue`
  line, `except` is for that table alone. An exclusion always wins, wherever in the class it is.
- `keywords` and `operators` list exact tokens. Both refuse a range of several characters (`←..↔`),
  and `operators` refuses a category (`Sm`). Use a class for a set of characters, or single quotes
  for the text itself (`'<..>'`, `'Sm'`). On these lines, `except` is a token like any other.
- Any kind of line may be repeated.
- `normalize` takes any of NFC, NFD, NFKC and NFKD. The default is to check NFC and NFKC.

The scanner takes the longest match. In a tie, a listed token wins, and then the earlier class. A
character that begins no token is a *stray*, and makes the text invalid.

## What it finds

- **Overlaps:** two classes that match the same text, or an operator that a class matches.
- **Normalization:** characters that change class, alone, inside a token or when written in parts.
- **Spellings:** other texts that normalize to a keyword or an operator.
- **Fusions:** neighbors that are misread without a space, where at least one is an operator, or
  where a keyword of one character (one code point) comes before a word class's token, as in `λx`.

For example, the design above gives:

    <name> then operator "·" can fuse
      apart     "a ·"  reads as  <name> "a", operator "·"
      together  "a·"   reads as  <name> "a·"
      U+00B7 is MIDDLE DOT

## What "0 problems" leaves out

- **Most neighboring words.** A word is a keyword or a word class's token. Words alone are only
  reported where a keyword of one character fuses with the class's token after it. So these aren't:
  a longer keyword then a word (`let` `x`), a class's token then a word (`x` `λ`, `x` `1`), two
  keywords (`λ` `in`), and three or more words that only fuse all together.
- **Look-alikes,** such as Greek ο for Latin o, aren't found.
- **Normalization across neighboring tokens** isn't tried, beyond a character that follows a class's
  start. If a token can begin with a mark, `<=` then U+0338 can become `<≠` unreported, and marks can
  trade places between two tokens.
- **A mark is moved ahead of three others at most.** So an operator's other spelling is missed if
  it's only valid with its fifth mark written first.

## What's proved, and what isn't

Proved:
- If a design is accepted, each class's two tables have exactly the characters that its lines include
  and don't exclude, apart from surrogates. A character that's named after an `except` is in no table
  that the line is about, wherever the line stands in its class. This starts from the design's words
  and the ranges that each one names. A category's are the ones that were loaded for it.
- If a design is accepted, no word on a `keywords` or `operators` line is one that a `start` line
  reads as a range of several characters, and none on an `operators` line names a loaded category.
- No two ranges of a table overlap or touch, and the JSON that's made from the tables reads back as
  the same ranges.
- The scanner's tokens are the longest matches, one after another, from the start of a text to its
  end. Only spaces that no rule takes are left out. A tie goes to the rule that an overlap's example
  favors, or else to the earlier rule, and a design's listed tokens come before its classes.

Checked for every example as it's made, with a proof that no example can skip the check:
- Its two readings differ, in their rules or their characters. A reading of one text is proved to be
  the scanner's own.
- A fusion's first reading has just the tokens that its title is made from. It's proved that its
  second text is those tokens with nothing between them.

Only tested:
- Splitting a design into words, the ranges that a word such as `a..z` names, the names of classes,
  the text that each listed word stands for, and that a valid design is accepted.
- Python's answers, loading the categories from them, the wording of titles, the order of findings,
  handing the tables to the printer, and printing the report.
- That an "each alone" reading is the scanner's, that an example's second text is the normal form of
  its first, and that two classes' overlap shows the readings of their two orders.
- That the searches miss nothing, and that each listed character has its finding's problem. NOTES.md
  says just what the searches try. On small designs, fusions are compared with trying every short
  pair and run, and normalization with trying every short token. On drawn designs, these scripts
  compare the built program with a separate model:

| Script | What it checks |
|-|-|
| test/reference.py | The tables, every example, the overlaps, and the pairs that fuse |
| test/changes.py | Every character's normalization, alone and inside the tokens of each class |
| test/spellings.py | Every other spelling of each keyword and operator |
