import ./helpers { design_of, outline }

// Only the findings that have this character.
fn changes(lines: Str, form: Form, char: Char) -> List<Text> {
  outline(find(design_of(lines), form).filter(found => found.characters.has(char)))
}

test "a character that moves to another class" {
  expect changes("word class name / start a..z / operator class math / start ℓ", :nfkc, 'ℓ')
    == [`NFKC turns <math> into <name>: "ℓ" "l"`]
}

test "a character that stays in its class is no problem" {
  expect changes("word class name / start L", :nfkc, 'ℓ').is_empty()
  expect find(design_of("word class name / start a..z"), :nfc).is_empty()
}

test "a character that normalizes to an excluded one" {
  expect changes("word class name / start L / except \u{3A9}", :nfc, '\u{2126}').size == 1
}

test "an excluded character that normalization lets in" {
  expect changes("word class name / start µ μ / except µ", :nfkc, 'µ')
    == [`NFKC turns invalid text into <name>: "µ" "μ"`]
}

test "allowed parts that compose into an excluded character" {
  expect changes("word class name / start L / continue L Mn / except é", :nfc, 'é')
    == [`NFC turns <name> into invalid text, when a character is written in parts: "e\u{0301}" "é"`]
}

test "an operator that splits, or becomes another" {
  expect changes("operators ≠ =", :nfd, '≠')
    == [`NFD turns operator into invalid text: "≠" "=\u{0338}"`]
  expect changes("operators ∬ ∫", :nfkc, '∬')
    == [`NFKC turns operator into token sequence: "∬" "∫∫"`]
  expect changes("operators ⩵ ==", :nfkc, '⩵')
    == [`NFKC turns operator into a different operator: "⩵" "=="`]
}

test "a character that only changes inside a token" {
  expect changes("word class name / start x / continue ⁺", :nfkc, '⁺')
    == [`NFKC turns <name> into invalid text, after the start of <name>: "x⁺" "x+"`]
}

test "a lead that composes doesn't hide a change" {
  expect changes("word class name / start a b à / continue U+0340", :nfc, '\u{340}')
    == [`NFC turns <name> into invalid text, after the start of <name>: "b\u{0340}" "b\u{0300}"`]
}

test "text that's invalid either way is left out" {
  expect changes("word class number / start 1", :nfkc, '⑴').is_empty()
}

test "characters that change alike share a finding" {
  [spaces, pluses] = find(design_of("operators +"), :nfkc) else panic("expected two findings")
  expect spaces.title == "NFKC turns invalid text into white space"
  expect pluses.title == "NFKC turns invalid text into operator"
  expect pluses.characters == CharSet.of_chars("⁺₊\u{FB29}﹢＋".char_list())
}

test "changes to valid text come first" {
  expect find(design_of("operators + ＋"), :nfkc)[0].title
    == "NFKC turns operator into a different operator"
}
