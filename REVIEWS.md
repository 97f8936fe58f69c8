# Reviews

## 2027-01-08, at 224affd

**No bug found.**

### What was tried
All of it was on the built program.
- The ticket's 8 cases and the 15 earlier ones.
- 1,200 small drawn designs, under all four forms, against a new model that shares no code with the
  tests. Their characters were Latin, Greek, Hebrew, Hangul, kana, Devanagari, Sinhala and Tibetan,
  with quotes, backslashes and unusual spaces. It rescanned every example, tried every text of up to
  four characters for a missed change or spelling, and tried every short pair for a missed fusion.
- The same designs with drawn accept lines and `accept all`: what's left, its examples and the unused
  lines. For 400 of them, also shuffling those lines, and appending what `--accept` prints.
- Misspelled, repeated and misplaced `accept all`, a bare `except`, CR LF, a byte order mark, NUL, bad
  UTF-8, an empty file, a folder, a design written twice, a full disk, the report piped back in, and
  `--accept` appended twice.
- Large designs: every So character as an operator, 2,000 operators inside a class, 500 Han or 200
  Hangul keywords, a keyword of 200 letters, and 100 classes. None took much over 5 s.

### For the owner to decide
These follow the rules as written, or need an unlikely design, but could hurt. The likeliest is first.
1. **Double quotes or commas among listed tokens give a false all-clear.** Under NFC,
   `operators + = +=` has a fusion. But `operators "+" "=" "+="` has "0 problems", since the quotes
   become part of each token, and that's how reports and accept lines write a token. So has
   `operators +, =, +=`. Should a listed word in double quotes be refused?
2. **`--accept` can hide a later keyword's fusion.** With `normalize NFC`, `keywords set set!` and
   `operators !`, it prints `accept a keyword then operator "!" can fuse`. Append that, and then add
   `keywords let let!`. Now `let` fuses with `!` too, but the report stays "0 problems and 1 accepted",
   since all keywords share that title. Should a new keyword be heard of?
3. **The advice to write `for except` leads to a line that accepts nothing.** In README.md's my.tokens,
   `accept <name> and <math> start with the same characters for except ∞` still lists both ∂ and ∞.
   Someone who wrote `accept TITLE except ∞` probably meant all but ∞, which takes a second line with
   the title alone. Should the one line mean that, or the message say so?
4. **`accept all` leaves a held-back character reported** (question 1 in NOTES.md). Add
   `accept all Overlaps` to the line in 3, and ∞ is still a problem. The two tickets disagree here, and
   the program's choice hides nothing.
5. **A mistyped range is silently one operator.** Under NFC, the backward `operators ↔..←` has
   "0 problems". So has `operators ←..↔` if the `↔` was pasted as an emoji, with an invisible U+FE0F.
6. **`'..'` in a class means the apostrophe,** as the range from `'` to `'`. So `start '..'` gives a
   table of just U+0027, and `except '..'` keeps the dot and removes the apostrophe, with no message.
7. **Many classes that all overlap are slow.** Sixteen classes with `start L`, and `continue L except a`
   to `continue L except p`, take about 2 minutes. Twelve take 5 s.

The limits that the owner has already settled are as README.md gives them: look-alikes, neighboring
words, normalization across two tokens, and a fifth mark written first. Question 2 in NOTES.md only
changes which true example is shown.

## 2027-01-08, at d990842

**No bug found.** This review looked where the one above didn't.

### What was tried
All of it was on the built program, and the model shares no code with the tests.
- **Runs of three or more tokens,** on 1,500 drawn designs with listed tokens of up to six characters.
  About 4,500 runs were reported. Each fuses and no shorter part does, and the model found no other. It
  also checked the pairs, and the characters under two classes' fusion. It disagreed twice, and both
  times the program was right, with a token longer than the model tries.
- **Classes made from categories,** on 400 drawn designs with all three kinds of exclusion, in any
  order: both printings of the tables, the examples' readings, and appending `--accept`'s lines. For
  rule 8 in NOTES.md, each class with a `continue` table got 15,000 drawn tokens of up to eight
  characters, whole or in parts. No broken token went unlisted.
- **How it's started:** through a link, from PATH, with no environment, with PYTHONPATH set or a
  unicodedata.py in the folder, without its .foreign folder, with each standard stream closed, and 32 at
  once. Also a file name that isn't UTF-8, a UTF-16 design, and a pipe that stalls for 35 s.
- **Designs like real languages':** Julia's, with 3,557 operators and then the lines that accept its
  14,385 problems, and Agda's, where almost any character makes a name. Also emoji sequences, an operator
  of 80 dots, and every control, format and space character as an operator. None took much over 3 s.

### For the owner to decide
These follow the rules as written, but could hurt. The likeliest is first.
1. **Reserving an operator as NOTES.md advises hides its fusions.** Under NFC, take an operator class
   with `start - >`. With `operators - > ->` it has two overlaps, and `-` then `>` can fuse. List those
   as `keywords` to reserve them, and it has "0 problems", though they still fuse, since they're now
   words. Likewise `keywords .` hides that `0` then `.` becomes the number `0.`. Should a keyword that
   an operator class matches count as an operator, or the advice be to accept the overlap?
2. **Accepting a character alone also hides that it splits a name.** Under NFKC, take a class with
   `start L`, `continue L` and `except λ`, and `keywords λ`. The report says that `𝛌` becomes the keyword,
   and README.md's sample line accepts that. It never says that the name `a𝛌b` becomes `a`, `λ`, `b`,
   since a character that leaves a class isn't reported again inside it. Should a split have a finding?
3. **An exclusion that misses is silent.** `start A..Z except N` keeps the letter N, since a bare `N` is
   the numbers, and `start A..Z except L` gives an empty table and, under NFC, "0 problems".
   `start α..ω except µ`, typed with the keyboard's micro sign, keeps the Greek μ. Should an exclusion
   that removes nothing be listed, as an unused accept line is, and an empty class too?
4. **A character's number, written another way, gives a false all-clear.** Under NFC,
   `operators = U+2260` has a problem, but `operators = u+2260` has none, since that's a token of six
   characters. The operator of `=` and U+0338 has two, but none if it's written `=U+0338`, or
   `=\u{0338}` as reports print it. Should such words need quotes?
5. **A longer operator that's only valid after normalization isn't reported.** Under NFC,
   `operators = > ≠` is told that `=` and U+0338 become `≠`. But `operators = > ≠>` has "0 problems",
   though `=`, U+0338 and `>` become `≠>`. NOTES.md has this limit, and README.md's list of what
   "0 problems" leaves out doesn't. Should it be reported, or be added to that list?
