# Reviews

## 2027-01-08, at 224affd

**No bug found.**

### What was tried
All of it was on the built program.
- The ticket's 8 cases and the 15 earlier ones.
- 1,200 small drawn designs, under all four forms, against a new model that shares no code with the
  tests. Their characters were Latin, Greek, Hebrew, Hangul, kana, Devanagari, Sinhala and Tibetan,
  with quotes, backslashes and unusual spaces. It rescanned every example, tried every text of up to
  four characters for a missed change or spelling, and tried every short pair for a missed fusion.
- The same designs with drawn accept lines and `accept all`: what's left, its examples and the unused
  lines. For 400 of them, also shuffling those lines, and appending what `--accept` prints.
- Misspelled, repeated and misplaced `accept all`, a bare `except`, CR LF, a byte order mark, NUL, bad
  UTF-8, an empty file, a folder, a design written twice, a full disk, the report piped back in, and
  `--accept` appended twice.
- Large designs: every So character as an operator, 2,000 operators inside a class, 500 Han or 200
  Hangul keywords, a keyword of 200 letters, and 100 classes. None took much over 5 s.

### For the owner to decide
These follow the rules as written, or need an unlikely design, but could hurt. The likeliest is first.
1. **Double quotes or commas among listed tokens give a false all-clear.** Under NFC,
   `operators + = +=` has a fusion. But `operators "+" "=" "+="` has "0 problems", since the quotes
   become part of each token, and that's how reports and accept lines write a token. So has
   `operators +, =, +=`. Should a listed word in double quotes be refused?
2. **`--accept` can hide a later keyword's fusion.** With `normalize NFC`, `keywords set set!` and
   `operators !`, it prints `accept a keyword then operator "!" can fuse`. Append that, and then add
   `keywords let let!`. Now `let` fuses with `!` too, but the report stays "0 problems and 1 accepted",
   since all keywords share that title. Should a new keyword be heard of?
3. **The advice to write `for except` leads to a line that accepts nothing.** In README.md's my.tokens,
   `accept <name> and <math> start with the same characters for except ∞` still lists both ∂ and ∞.
   Someone who wrote `accept TITLE except ∞` probably meant all but ∞, which takes a second line with
   the title alone. Should the one line mean that, or the message say so?
4. **`accept all` leaves a held-back character reported** (question 1 in NOTES.md). Add
   `accept all Overlaps` to the line in 3, and ∞ is still a problem. The two tickets disagree here, and
   the program's choice hides nothing.
5. **A mistyped range is silently one operator.** Under NFC, the backward `operators ↔..←` has
   "0 problems". So has `operators ←..↔` if the `↔` was pasted as an emoji, with an invisible U+FE0F.
6. **`'..'` in a class means the apostrophe,** as the range from `'` to `'`. So `start '..'` gives a
   table of just U+0027, and `except '..'` keeps the dot and removes the apostrophe, with no message.
7. **Many classes that all overlap are slow.** Sixteen classes with `start L`, and `continue L except a`
   to `continue L except p`, take about 2 minutes. Twelve take 5 s.

The limits that the owner has already settled are as README.md gives them: look-alikes, neighboring
words, normalization across two tokens, and a fifth mark written first. Question 2 in NOTES.md only
changes which true example is shown.
