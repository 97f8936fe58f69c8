import ./helpers { design_of }

fn set_of(text: Str) -> CharSet { CharSet.of_chars(text.char_list()) }

fn first_class(lines: Str) -> Class { design_of(lines).classes()[0].1 }

test "an exclusion wins wherever it's written" {
  class = first_class(
    each(
      "word class n / except b / start a..c / continue a..d b",
      "word class n / start a..c / except b / start b / continue a..d",
      "word class n / continue a..d / start a..c / except b",
    )
  )

  expect class.start == set_of("ac") and class.rest == set_of("acd")
}

test "an exclusion beats a category, and may be one" {
  class = first_class("word class n / start Ll / continue 0..9 a..c / except λ Nd")
  expect class.start.has('μ') and not class.start.has('λ')
  expect class.rest == set_of("abc")
}

test "an exclusion on a table's line is for all of that table, and no other" {
  class = first_class("word class n / start a..c except b / start b / continue a..c")
  expect class.start == set_of("ac") and class.rest == set_of("abc")
}

test "an exclusion stays in its class" {
  design = design_of("word class n / start a / except b / word class m / start b")
  expect design.classes()[1].1.start == set_of("b")
}

test "listed tokens come before classes" {
  design = design_of("operator class o / start + / keywords if '#if' / operators ' ''")
  expect design.listed().map(((at, spelling)) => "{at} {show.quoted(spelling)}")
    == [`0 "if"`, `1 "#if"`, `2 "'"`, `3 "''"`]
}

test "comments, blank lines, CR LF and a byte-order mark are skipped" {
  expect design_of("\u{FEFF}# note\r\n\r\n  #more\r\n\tkeywords if\r\n") == design_of("keywords if")
}

test "the forms are NFC and NFKC unless the design names its own" {
  expect design_of("keywords if").forms == [:nfc, :nfkc]
  expect design_of("keywords if / normalize NFD nfd NFKC").forms == [:nfd, :nfkc]
}

fn mistake_in(lines: Str) -> Text {
  _ = design_of(lines) catch e { return "{e.line else 0}: {e.message}" }
  "no mistake"
}

test "a mistake is reported with its line" {
  expect mistake_in("") == "0: the design has no tokens"
  expect mistake_in("start a") == `1: "start" isn't under a class`
  expect mistake_in("word class n / keywords if / except a") == `3: "except" isn't under a class`
  expect mistake_in("word class n / continue a") == "1: class n has no start characters"
  expect mistake_in("word class n / start z..a") == `2: "z..a" ends before it starts`
  expect mistake_in("word class n / start a except") == `2: "except" has nothing after it`
  expect mistake_in("word class n / operator class n") == `2: "n" is already a class`
  expect mistake_in("word n") == "1: expected `word class NAME`"
  expect mistake_in("word class <n>").starts_with(`1: "<n>" can't name a class`)
  expect mistake_in("keywords or / operators or") == `2: "or" is already listed`
  expect mistake_in("operators + # sums").starts_with(`1: "#" needs single quotes`)
  expect mistake_in("operators") == `1: "operators" has nothing after it`
  expect mistake_in("normalize NFX") == `1: "NFX" isn't NFC, NFD, NFKC or NFKD`
  expect mistake_in("keyword if").starts_with(`1: "keyword" can't begin a line`)
}

test "a class goes on past comments and blank lines, and ends at a line that isn't its own" {
  expect first_class("word class n / start a / # note /  / start b").start == set_of("ab")

  line = each("keywords if", "operators +", "normalize NFC", "accept T", "accept all Fusions")
  expect mistake_in("word class n / start a / {line} / start b") == `4: "start" isn't under a class`
}

test "damaged text is read or refused, and never panics" (position: u8, inserted: Text) {
  sample = "word class n / start L 'a'..U+7A except λ / except _ / operators '#' / normalize NFC"
  before = sample.first_bytes(position)
  _ = mistake_in(before + inserted + sample[before.size..])
}

test "a space in quotes isn't taken for two apostrophes" {
  refusal = "quotes can't hold a space or a tab. Give one by its number, as in U+0020"
  expect mistake_in("word class n / start Zs Po except ' '") == "2: {refusal}"
  expect mistake_in("word class n / start ' '..~") == "2: {refusal}"
  expect mistake_in(each("keywords 'else if'", "operators 'is not in'", "operators ' '"))
    == "1: {refusal}"
}

test "apostrophes that enclose nothing are still read" {
  expect first_class("word class n / start 'A' ' 'B' ''' ' '.'").start == set_of("AB'.")
  expect design_of("operators ' .' '' '..' '...' 'static").listed().map(each => show.plain(each.1))
    == ["'", ".'", "''", "..", "...", "'static"]
}

// Each way to use a character in a design.
fn designs_naming(word: Str) -> List<Text> {
  lines: List<Text> = [
    "start {word}",
    "start {word}..U+10FFFF",
    "start U+0..{word}",
    "start U+0..U+10FFFF except {word}",
    "start U+0..U+10FFFF\nexcept _ {word} _",
    "start _\noperators {word}",
  ]
  lines.map(line => "word class n\n{line}")
}

const only_by_number = " \t\n\r\u{B}\u{C}\u{85}\u{2028}\u{2029}"

test "a character in quotes means what its number does, or is refused if it can't be quoted" {
  categories = Categories.load()

  // The last of Unicode's white space is U+3000.
  for code in 0..=0x3000 {
    char = Char.of(u32(code)) else panic("it's below the surrogates")
    by_number = designs_naming("U+{show.hex(code)}")
    for at, quoted in designs_naming("'{char}'") {
      if only_by_number.contains("{char}") {
        expect parse(quoted, categories) fails Mistake { .. }
      } else {
        expect parse(quoted, categories) == parse(by_number[at], categories)
      }
    }
  }
}

test "an unusual line end doesn't hide an exclusion in a comment" {
  expect mistake_in("word class n / start a..z / # no q\rexcept q")
    == `3: "\u{000D}" looks like a line end. End lines with LF or CR LF`
}

test "a no-break space doesn't join two operators, or slip into a table" {
  problem = "has an unusual space. Use a plain one, or single quotes if it's meant"
  expect mistake_in("operators -\u{A0}> ->") == `1: "-\u{00A0}>" ` + problem
  expect mistake_in("word class n / start L \u{A0}") == `2: "\u{00A0}" ` + problem
}

test "white space of any kind leaves a design's meaning alone, or is refused" {
  categories = Categories.load()
  sample = "word class n\nstart a..z _\n# note\nexcept q\nkeywords if 'do'\noperators - >\n"
  meant = parse(sample, categories)
  for code in 0..=0x3000 {
    char = Char.of(u32(code)) else panic("it's below the surrogates")
    if not char.is_space() { continue }

    // These are the breaks that Unicode's line breaking rules call mandatory.
    usual: u8 = if code is 0xA..=0xD | 0x85 | 0x2028 | 0x2029 { '\n' } else { ' ' }
    for at, byte in sample.bytes {
      if byte != usual { continue }

      for gap in ["{char}", " {char}", "{char} ", " {char} "] {
        design = parse("{sample[..at]}{gap}{sample[at + 1..]}", categories) catch _ {
          expect char is not ' ' | '\t' | '\n'
          continue
        }

        expect design == meant
      }
    }
  }
}

fn listed_by(line: Str, categories: Categories) -> List<Text> {
  parse(line, categories).listed().map(((_, spelling)) => show.plain(spelling))
}

test "words that only look like sets are listed as they are" {
  directive = each("keywords", "operators")
  words = ".... ^..^ >..< ..= a..zz except A Lx sm"
  expect listed_by("{directive} {words}", Categories.load()).join(" ") == words
}

const category_names = """
  L Lu Ll Lt Lm Lo M Mn Mc Me N Nd Nl No P Pc Pd Ps Pe Pi Pf Po S Sm Sc Sk So Z Zs Zl Zp
  C Cc Cf Cs Co Cn
  """

test "every category can be a keyword, but is only an operator in quotes" {
  categories = Categories.load()
  for name in category_names.words() {
    expect parse("operators + {name} -", categories) fails Mistake { line: some(1), .. }
    expect listed_by("operators '{name}'", categories) == [name]
    expect listed_by("keywords {name}", categories) == [name]
  }
}

// Every word of up to four of these pieces.
fn words_from(pieces: List<Text>) -> List<Text> {
  var words = pieces
  for _ in 0..3 {
    words = pieces + words.flat_map(word => pieces.map(piece => word + piece))
  }

  words
}

test "a listed word needs quotes just if a start line takes it for several characters" {
  categories = Categories.load()
  directive = each("keywords", "operators")
  var refused = 0
  for word in words_from(["'", ".", "..", "!", "←", "'a'", "U+3E"]) {
    count = parse("word class n\nstart {word}", categories).classes()[0].1.start.count() catch _ {
      0
    }

    if count > 1 {
      outcome = listed_by("{directive} + {word}", categories).join(" ") catch e { e.message }
      expect outcome.starts_with("\"{word}\" is a range. Use a class")
      expect listed_by("{directive} '{word}'", categories) == [word]
      refused += 1
    } else if word == "U+3E" {
      expect listed_by("{directive} {word}", categories) == [">"]
    } else if word.contains("U+") and not (word.starts_with("'") and word.ends_with("'")) {
      expect parse("{directive} {word}", categories) fails Mistake { .. }
    } else {
      expect listed_by("{directive} {word}", categories) is [text]
        and (word == text or word == "'{text}'")
    }
  }

  expect refused > 20
}

test "a list's punctuation never becomes part of a token, and any other word is kept" {
  categories = Categories.load()
  directive = each("keywords", "operators")
  words = words_from(["\"", ",", "'", "+", "λ"])
  punctuated = Set.of(words.map(token => "\"{token}\"") + words.map(token => "{token},"))
  for word in words {
    outcome = listed_by("{directive} {word}", categories).join(" ") catch e { e.message }
    if punctuated.has(word) {
      expect outcome.starts_with(show.quoted(word.char_list())) and outcome.contains("spaces alone")
    } else {
      expect word == outcome or word == "'{outcome}'"
    }

    expect listed_by("{directive} '{word}'", categories) == [word]
  }
}

// The ways that designs, reports and programming languages write a character's number.
fn notations_of(char: Char) -> List<Text> {
  numbers = [1, 4, 8].map(width => Int(char).hex(width))
  (numbers + numbers.map(hex => hex.upper_ascii())).flat_map(hex => {
    forms: List<Text> = ["U+{hex}", "u+{hex}", "\\U{hex}", "\\u{hex}", "\\u\{{hex}}"]
    forms
  })
}

test "a number is read as its character or refused, wherever it is in a listed word" {
  categories = Categories.load()
  directive = each("keywords", "operators")
  for char in "\0\t=éñ\u{338}≠\u{A7FF}𝛌\u{10FFFF}".chars {
    for number in notations_of(char) {
      for before in ["=", "", "λ", "'", "U+", "u+", `\`, `\u`, `\u{`, number] {
        for after in ["", "=", "λ", number] {
          word = "{before}{number}{after}"
          outcome = listed_by("{directive} {word}", categories).join(" ") catch e { e.message }
          if word == number and word.starts_with("U+") {
            expect outcome == "{char}"
          } else {
            expect outcome.contains("Write that form, or the characters themselves")
          }

          expect listed_by("{directive} '{word}'", categories) == [word]
        }
      }
    }
  }
}

test "a word with no hex digit straight after a number's prefix is listed as it is" {
  words = `u+ \u \U \u{ \u{} \uplus menu+ =U+g u++1 \U{41} u41 \x41 0x2260 u+０ +,=`
  expect listed_by("{each("keywords", "operators")} {words}", Categories.load()).join(" ") == words
}

fn accepts_in(lines: Str) -> List<AcceptLine> { design_of("keywords if / {lines}").accepts.lines }

test "an accept line has a title, which is its words before a bare `for`" {
  expect accepts_in(
    ` accept  keyword "for"  then <for> / # note / accept operator "#" "except" <except>`
  )
    == [
      AcceptLine { number: 2, subject: :titled(`keyword "for" then <for>`), members: none },
      AcceptLine { number: 4, subject: :titled(`operator "#" "except" <except>`), members: none },
    ]
}

test "the characters after `for` are read, or refused, as on a start line" {
  words = each("Lm U+1D6CC..U+1D6CD except ⁿ", "'#' 'A'", "Cs except a", "Cs")
  [line] = accepts_in("accept T for {words}") else panic("expected one line")
  expect line.subject == :titled("T")
  expect line.members?.expand() == first_class("word class n / start {words} / start Cs").start

  bad = each(
    "A",
    "z..a",
    "ab",
    "for",
    "#",
    "' '",
    "\u{A0}",
    "U+110000",
    "except",
    "a except b except c",
  )
  expect mistake_in("keywords if / accept T for {bad}") == mistake_in("word class n / start {bad}")
  expect mistake_in("keywords if / accept T for {bad}").starts_with("2: ")
}

test "with nothing between `for` and `except`, an accept line has every character" {
  held = each("∞", "L 0..9", "U+0..U+10FFFF")
  expect accepts_in("accept T for except {held}")
    == accepts_in("accept T for U+0000..U+10FFFF except {held}")
}

test "with nothing before its `except`, a table's line adds no character" {
  class = first_class("word class n / start a b / start except a / continue except a")
  expect class.start == set_of("b") and class.rest.is_empty()
}

test "a mistake in an accept line is reported with its line" {
  expect mistake_in(each("accept", "accept for a")) == `1: "accept" needs a finding's title`
  expect mistake_in("keywords if / accept T for") == `2: "for" has nothing after it`
  expect mistake_in("accept T # meant").starts_with(`1: "#" needs single quotes`)
  expect mistake_in("accept T\u{A0}for a").starts_with(`1: "T\u{00A0}for" has an unusual space`)
  expect mistake_in("accept T") == "0: the design has no tokens"
}

test "a bare `except` needs a `for` before it" {
  words = each("T except ∞", "T except", "except ∞", "T except ∞ for a", "T except a for except b")
  expect mistake_in("keywords if / accept {words}")
    == "2: \"except\" has no `for` before it. To hold characters back, write `for except`"
}

test "an accept line ends the class above it, and leaves its tables alone" {
  expect mistake_in("word class n / start a / accept T / continue a")
    == `4: "continue" isn't under a class`
  expect first_class("accept T for b / word class n / start a / accept T for c except a").start
    == set_of("a")
}

test "`accept all` takes a heading as the report prints it, and ends the class above it" {
  heading = each(Heading.all)
  expect accepts_in(" accept  all\t{heading.label} ")
    == [AcceptLine { number: 2, subject: :all(heading), members: none }]
  expect mistake_in("word class n / start a / accept all {heading.label} / continue a")
    == `4: "continue" isn't under a class`
}

test "anything else after `accept all` is refused with the four headings" {
  words = each(
    "",
    "fusions",
    "Fusion",
    "'Fusions'",
    "Fusions Fusions",
    "Fusions Overlaps",
    "Unused exclusions",
    "Unused accept lines",
    "for a",
    "Fusions for a",
    "Fusions except a",
    "Fusions for except a",
    "Fusions # meant",
    "Fusions\u{A0}",
  )
  expect mistake_in("keywords if / accept all {words}")
    == "2: `accept all` needs just one heading: Overlaps, Normalization, Spellings or Fusions"
}
