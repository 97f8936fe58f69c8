# Unicode Token Design Check

`tokencheck` is for someone who is inventing a programming language, and choosing which characters
its names and operators may have, perhaps Greek letters and mathematical symbols. You describe your
tokens in a short file, called a design. The program tells you where two kinds of token overlap, where
Unicode normalization changes how a text is read, and where neighbors fuse if they're written without
a space. It prints a tiny example of each problem, and then range tables for your own scanner.

## A first check

Build the program once, from this folder. That needs Stet, a C compiler and Python 3.11 or later, whose
`unicodedata` supplies the facts about characters.

    stet build -o tmp/tokencheck

The design in examples/small.tokens has names that may contain a hyphen, and three operators:

    normalize NFC

    word class name
      start a..z
      continue a..z -

    operators - > ->

This command checks it:

    tmp/tokencheck examples/small.tokens

It prints this report, with your Python's version of Unicode:

    3 problems, by Unicode 14.0.0 under NFC

    == Fusions ==

    operator "-" then operator ">" can fuse
      apart     "- >"  reads as  operator "-", operator ">"
      together  "->"   reads as  operator "->"

    <name> then operator "-" can fuse
      apart     "a -"  reads as  <name> "a", operator "-"
      together  "a-"   reads as  <name> "a-"

    <name> then operator "->" can fuse
      apart     "a ->"  reads as  <name> "a", operator "->"
      together  "a->"   reads as  <name> "a-", operator ">"

    <name> start: 26 characters in 1 range
      0061..007A

    <name> continue: 27 characters in 2 ranges
      002D 0061..007A

The second problem says that a name swallows a minus sign after it. You can change the design to fix a
problem, or accept it if it's what you mean. The tables at the end give code points in hexadecimal.

There are three options:

- `--all` lists every character that has a problem, where the report would cut a long list short.
- `--tables` prints only the tables, as JSON. A range is `[first, last]`, with both ends included.
- `--accept` prints only the lines that would accept the problems.

With no file, the program reads standard input. It exits with 1 if it reports a problem, 2 if the
design can't be read, 3 if output was lost (141 for a closed pipe), and otherwise 0. If you move it,
keep the folder tokencheck.foreign beside it.

## Writing a design

This design shows more of the format, and examples/greek.tokens is a larger one.

    # A comment has a line of its own.
    normalize NFKC

    word class name
      start L _
      continue L Mn Nd _ ·
      except λ

    operator class math
      start Sm except U+0000..U+007F

    keywords λ let in
    operators + - > -> · '#'

- A class's token is one `start` character, and then any number of `continue` characters. Use
  `word class` for names and numbers, and `operator class` for what's written without spaces.
- Characters are given by general category (`Lu`, or `L` for all letters), one at a time (`_`, `'#'`,
  `U+03BB`) or by range (`a..z`, `U+0370..U+03FF`). Put a lone capital, or a #, in single quotes.
  Quotes can't hold a space, a tab or a line end, so give one by its number.
- An `except` line takes characters out of both of its class's tables. On a `start` or `continue`
  line, `except` is for that table alone. An exclusion always wins, wherever in the class it is.
- `keywords` and `operators` list exact tokens. Both refuse a range of several characters (`←..↔`),
  and `operators` refuses a category (`Sm`). Use a class for a set of characters, or single quotes
  for the text itself (`'<..>'`, `'Sm'`). On these lines, `except` is a token like any other.
- Separate listed tokens with spaces alone. A word in double quotes (`"+"`), or one that ends with a
  comma (`if,`), is refused unless it's wholly in single quotes (`'+,'`). `""` and `,` need none.
- A listed token of one character may be given by its number, like `U+2260`. Any other word with `U+`,
  `u+`, `\U`, `\u` or `\u{` directly before a hex digit is refused unless it's wholly in single quotes.
  So write a longer token's characters themselves.
- Apart from such a number, and single quotes around a word, **any listed word that isn't refused is
  one token as written,** even `0x2260` or `+,=`.
- Two likely slips aren't refused. A backward range among listed tokens (`↔..←`) is one token, and
  `'..'` in a class is the apostrophe, since it's read as the range from `'` to `'`.
- Any kind of line may be repeated.
- `normalize` takes any of NFC, NFD, NFKC and NFKD. The default is to check NFC and NFKC.

The scanner takes the longest match. In a tie, a listed token wins, and then the earlier class. A
character that begins no token is a *stray*, and makes the text invalid.

## What it finds

- **Overlaps** are texts that two classes both match, and operators that a class matches.
- **Normalization** can change a character's class, alone, inside a token or when written in parts.
- **Spellings** are other texts that normalize to a keyword or an operator. If a finding lists
  characters, its example uses one.
- **Fusions** are neighbors that are misread without a space, where at least one is an operator, or
  where a keyword of one character (one code point) comes before a word class's token, as in `λx`.
  Here a keyword whose whole text an operator class matches counts as a listed operator, though it's
  still called a keyword, as in `keyword "-" then keyword ">" can fuse`.

For example, the design above gives:

    <name> then operator "·" can fuse
      apart     "a ·"  reads as  <name> "a", operator "·"
      together  "a·"   reads as  <name> "a·"
      U+00B7 is MIDDLE DOT

After the findings, **Unused exclusions** lists each word after a class's `except` that would remove
nothing, even as that class's only exclusion. On an `except` line, removing from either table is enough.
Each is shown as you wrote it, and then as it was understood, so `start A..Z except N µ` gives:

    line 3: N (a category)
    line 3: µ (U+00B5)

They aren't problems, and can't be accepted.

## Accepting what you mean

    accept operator "+" then operator "=" can fuse
    accept NFKC turns <name> into keyword for Lm U+1D6CC..U+1D6CD except ⁿ
    accept all Spellings

- After `accept` comes a finding's whole title, or `all` and one heading, as the report prints them.
  The line may stand anywhere, and ends the class above it.
- Alone, a title accepts every finding that has it. With `for`, it accepts only the characters given,
  which are written as on a `start` line, and so never a finding that lists none.
- `accept all` takes Overlaps, Normalization, Spellings or Fusions, and accepts every finding under
  that heading. **It also accepts what later edits add under its heading,** so you won't hear of that.
- Lines add up, but a character after `for … except` is held back: no line accepts it under that
  title, not even `accept all`. `for except ∞` accepts all but ∞, just as
  `for U+0000..U+10FFFF except ∞` does. An `except` with no `for` before it is refused.
- A wholly accepted finding is only counted. One with characters left over is still a problem. It lists
  just those, and its example is for one of them.
- A line is listed as unused, which isn't a problem, if no finding has its title, or if its `for` names
  none of that finding's characters, before or after `except`. An `accept all` line is unused if the
  design has no finding under its heading, accepted or not.
- `--accept` prints an empty line and then the lines that would accept, by title, what's still reported,
  apart from what's held back, or else nothing. It exits with 0, and can't be used with `--tables`.

Here's a round with my.tokens:

    normalize NFC
    word class name
      start a..z ∂ ∞
      continue a..z
    operator class math
      start ∂ ∞ ∑
    operators + = +=

1. **Check.** `tmp/tokencheck my.tokens` finds 2 problems: both classes start with ∂ and ∞, and `+`
   then `=` can fuse.
2. **Fix** what you don't mean. Here, take ∞ out of `math`.
3. **Accept the rest.** `tmp/tokencheck --accept my.tokens >> my.tokens` adds these lines, and then
   the check passes with `0 problems and 2 accepted`.

       accept <name> and <math> start with the same characters for U+2202
       accept operator "+" then operator "=" can fuse

4. **Check again after an edit.** If you let a name start with ∑, you hear of that alone:

       1 problem and 1 accepted, by Unicode 14.0.0 under NFC

       == Overlaps ==

       <name> and <math> start with the same characters
         1 character: 2211
         if <name> wins  "∑"  reads as  <name> "∑"
         if <math> wins  "∑"  reads as  <math> "∑"
         U+2211 is N-ARY SUMMATION

## What "0 problems" leaves out

- **What you've accepted isn't reported.** A title alone also accepts the characters that a later edit
  adds to it, and `accept all` the findings too. Accepting a title with "a keyword" also accepts the
  keywords that a later edit adds.
- **Most neighboring words aren't reported.** A word is a word class's token, or any keyword that no
  operator class matches in full, even `.`. Words alone are only reported where a keyword of one
  character fuses with the class's token after it. So these aren't: a longer keyword then a word
  (`let` `x`), a class's token then a word (`x` `λ`, `x` `1`, `0` `.`), two keywords (`λ` `in`), and
  three or more words that only fuse all together.
- **Look-alikes,** such as Greek ο for Latin o, aren't found.
- **Normalization across neighboring tokens** isn't tried, beyond a character that follows a class's
  start. If a token can begin with a mark, `<=` then U+0338 can become `<≠` unreported, and marks can
  trade places between two tokens.
- **A character that's reported for leaving a class** isn't reported again for splitting that class's
  tokens. If names exclude λ, you hear that NFKC changes `𝛌`, but not that it splits the name `a𝛌b`.
- **A longer operator's other spelling** can go unreported if it's invalid as written. With
  `operators = > ≠>`, you don't hear that NFC turns `=`, U+0338 and `>` into `≠>`.
- **A mark is moved ahead of three others at most.** So an operator's other spelling is missed if
  it's only valid with its fifth mark written first.

## Speed

A design like examples/greek.tokens takes under a second. But a dozen or more large classes that all
overlap are slow under NFKC: twelve take seconds, and sixteen can take minutes.

## What's proved, and what isn't

**"0 problems" isn't a proof.** That the searches miss nothing is only tested.

These rules are proved for any design that can be read:
- A class's tables have exactly the characters that its lines include and don't exclude, apart from
  surrogates. An exclusion always wins, wherever in the class it is.
- The unused exclusions that are kept for the report, each with its word and its line, are exactly
  those that would remove nothing by themselves.
- No two ranges of a table overlap or touch, and the tables' JSON reads back as the same ranges.
- A word that a `start` line would read as a range of several characters is never taken for a keyword
  or an operator, and a category's bare name is never taken for an operator.
- The scanner takes one longest match after another, and skips only the spaces that no token takes.
  In a tie, a listed token wins, and then the earlier class, unless an overlap's example names the
  winner, as in `if <math> wins`.
- No accept line is lost or made up. Each is read with the heading, or the title and the characters,
  that you wrote, and no title has a bare `except`.

These are proved of each step in accepting. That the report puts the steps together is only tested.
- Whatever is found and isn't accepted, whether a finding or a character under it, is kept for the
  report.
- What's left of a finding is just its characters that aren't accepted. A character that's held back
  is never accepted, and `accept all` accepts everything else under its heading.
- Whether a finding is left, and with which characters, doesn't change if you move or repeat accept
  lines, or accept another heading.
- A line is unused exactly when "Accepting what you mean" says that it is.
- The lines chosen for `--accept` cover every problem, apart from what's held back, and name only those
  problems' titles and characters.

Every example is checked as it's made, and it's proved that none can skip these checks:
- Its two readings differ, in their kinds of token or in their characters. It's proved that each is
  the scanner's own, unless it's marked "each alone".
- A fusion's first reading has just the tokens that its title is made from. It's proved that its
  second text is those tokens with nothing between them.

Everything else is only tested:
- **Reading a design's words** is only tested. That covers splitting it into words, the characters that
  a word such as `a..z` or `Lu` stands for, the text of each listed token, the names of classes, and that
  no valid design is refused. The proofs above rely on these, and on Python's Unicode data.
- **The report** is only tested. That covers each finding's heading and title, their order, the counts,
  the exit code, and all printing, including that the right tables are printed and that `--accept`'s
  lines can be read back. It also covers the order of the unused exclusions, and how each is said to be
  understood.
- **Four things about examples** are only tested: that one is for a character that's still listed, that
  an "each alone" reading is the scanner's, that a text shown as "after NFC" is really the normal form,
  and that two classes' overlap shows what each order of the two would give.
- **That accepting doesn't change what's found** is only tested. So is the rule that moving accept
  lines, or accepting another heading, doesn't change an example.
- **That the searches miss nothing,** and that each listed character has its finding's problem, is only
  tested. NOTES.md says just what the searches try. On small designs, fusions are compared with trying
  every short pair and run, and normalization with trying every short token. On randomly drawn designs,
  these scripts compare the built program with a separate model:

| Script | What it checks |
|-|-|
| test/reference.py | The tables, the unused exclusions, every example, the overlaps, and the pairs that fuse |
| test/changes.py | Every character's normalization, alone and inside the tokens of each class |
| test/spellings.py | Every other spelling of each keyword and operator |
| test/accepts.py | What drawn accept lines leave of a report, its examples, and appending `--accept`'s lines |
| test/headings.py | The same with `accept all`, in two orders, and that the other headings stay as they were |

## Changing the program

NOTES.md has the rules that must always hold, and the smaller ones that this page leaves out. A module's
tests are beside it in src/, and those of the whole command are in src/main.tests and src/command/. The
checks that several scripts share are in test/checks/. A change has to pass both of these commands:

    stet prove --thorough
    stet test --thorough --scripts

In test/, changes.py, accepts.py and headings.py try only a few designs. Their full runs are in slow/,
and take about a minute each. Build the program and run them before you finish a change:

    for script in slow/*.py; do PROGRAM=tmp/tokencheck PYTHONPATH=test python3 $script; done
