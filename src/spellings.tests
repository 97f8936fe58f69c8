import ./helpers { design_of, outline }

fn spellings(lines: Str, form: Form) -> List<Text> {
  design = design_of(lines)
  outline(find(design, Automaton.of(design), form))
}

const names = "word class name / start L / continue L Mn"

test "a ligature spells a keyword under NFKC, and not under NFC" {
  expect spellings("{names} / keywords final", :nfkc)
    == [`keyword "final" has other spellings under NFKC: "ﬁnal" "final"`]
  expect spellings("{names} / keywords final", :nfc).is_empty()
}

test "the example is one that the scanner accepts, if there is one" {
  expect spellings("word class name / start a..z / continue a..z ｆ / keywords if", :nfkc)
    == [`keyword "if" has other spellings under NFKC: "iｆ" "if"`]
}

test "the Kelvin sign spells a K even under NFC" {
  expect spellings("keywords OK", :nfc)
    == ["keyword \"OK\" has other spellings under NFC: \"O\u{212A}\" \"OK\""]
}

test "an accent can be written apart" {
  expect spellings("{names} / keywords für", :nfc)
    == [`keyword "für" has other spellings under NFC: "fu\u{0308}r" "für"`]
}

test "marks can be written in another order" {
  expect spellings("{names} / keywords q\u{323}\u{307}", :nfc) == [
    `keyword "q\u{0323}\u{0307}" has other spellings under NFC: "q\u{0307}\u{0323}" "q\u{0323}\u{0307}"`,
  ]
}

test "a listed token that isn't in normal form" {
  expect spellings("{names} / keywords µ / operators ≠", :nfkd) == [
    `keyword "µ" can't be written under NFKD, which changes it: "µ" "μ"`,
    `operator "≠" can't be written under NFKD, which changes it: "≠" "=\u{0338}"`,
  ]
}

test "an operator's other spelling counts only if the scanner accepts it" {
  expect spellings("operators ==", :nfkc).is_empty()
  expect spellings("operators == / operator class math / start ⩵", :nfkc)
    == [`operator "==" has other spellings under NFKC: "⩵" "=="`]
}

test "an operator's only valid spelling may change a later character, or several" {
  heading = `operator "==" has other spellings under NFKC: `
  expect spellings("operators == / operator class wide / start ＝", :nfkc)
    == [heading + `"＝＝" "=="`]
  expect spellings("operators == / operator class o / start = / continue ＝", :nfkc)
    == [heading + `"=＝" "=="`]
}

test "a character is listed if it can stand for an accent, or for the letter under one" {
  design = design_of("keywords ì")
  [found] = find(design, Automaton.of(design), :nfkc) else panic("expected one finding")
  expect found.characters.has(each('\u{340}', 'ｉ', 'ì'))
  expect not found.characters.has(each('\u{300}', 'i', 'í'))
}

test "a tall stack of marks isn't tried in every order" {
  marks = List.filled_by(14, at => Char.of(u32(0x5B0 + at)) else panic("a Hebrew point"))
  expect spellings(
    "keywords a{show.plain(marks)}\u{64B}\u{64C}\u{64D}\u{64E}\u{64F}\u{650}\u{651}\u{652}",
    :nfd,
  ).size == 1
}

test "the example is for a character that's left over, and is valid if such a one can be" {
  title = `keyword "if" has other spellings under NFKC`
  lines = "word class name / start a..z / continue a..z ｆ 𝐟 / keywords if / accept {title} for"
  expect spellings("{lines} ｆ", :nfkc) == [title + `: "i𝐟" "if"`]
  expect spellings("{lines} U+0..U+10FFFF except ｉ", :nfkc) == [title + `: "ｉf" "if"`]
}

test "an operator's example has an accepted character too, if it's only valid with one" {
  title = `operator "<=" has other spellings under NFKC`
  lines =
    "operators <= / operator class wide / start ＜ / continue ＝ ﹦ / accept {title} for ＜ ﹦"
  expect spellings(lines, :nfkc) == [title + `: "＜＝" "<="`]
}

test "the example has a character that's left over, though swapping the marks would be plainer" {
  title = `keyword "q\u{0323}\u{0307}" has other spellings under NFKC`
  lines = "{names} / keywords q\u{323}\u{307} / accept {title} for U+0..U+10FFFF except ｑ"

  // Both orders of the marks are as plain, so the search keeps the first that it comes to.
  expect spellings(lines, :nfkc) == [title + `: "ｑ\u{0307}\u{0323}" "q\u{0323}\u{0307}"`]
}

fn example_in(lines: Str, form: Form) -> Text {
  design = design_of(lines)
  [found] = find(design, Automaton.of(design), form) else panic("expected one finding")
  show.plain(found.example.first.probe.chars())
}

test "the example uses a listed character, even without accept lines" {
  token = "{each("keywords", "operators")} q\u{323}\u{301}"
  expect example_in("{names} / {token}", each(:nfc, :nfd)).contains("\u{341}")
}

test "a keyword's example uses a listed character, though only swapped marks are valid" {
  expect example_in("{names} except U+0341 / keywords q\u{323}\u{301}", :nfc).contains("\u{341}")
}

test "a listed character isn't used by leaving it as the token has it" {
  expect example_in("{names} / keywords éq\u{323}\u{301}", :nfc).contains("\u{341}")
}

test "a listed character isn't used by parts that are in normal form" {
  lines = "word class name / start a / continue U+0302 U+0316 / keywords a\u{316}\u{302}"
  expect example_in(lines, :nfd) == "â\u{316}"
}

test "the plainest spelling stays if it has a listed character, whole or in parts" {
  // ê is listed because it can be written in parts, which would make a longer example.
  expect example_in("{names} / keywords ệ", :nfc) == "ê\u{323}"
  expect example_in("{names} / keywords ê", :nfc) == "e\u{302}"
}
