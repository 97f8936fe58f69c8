fn ends_of(word: Str) -> List<(Int, Int)> {
  parse(word, Categories.load()).map(range => (Int(range.first), Int(range.last)))
}

test "a character is bare, quoted or numbered" {
  expect ends_of(each("λ", "'λ'", "U+03BB", "U+3bb")) == [(0x3BB, 0x3BB)]
  expect ends_of("'L'") == [(0x4C, 0x4C)]
  expect ends_of(each("'", "'''")) == [(0x27, 0x27)]
}

test "a range's ends are written in any of those ways" {
  expect ends_of(each("A..Z", "'A'..'Z'", "U+0041..Z", "A..U+005A")) == [(0x41, 0x5A)]
  expect ends_of(".../") == [(0x2E, 0x2F)]
  expect ends_of("U+0..U+10FFFF") == [(0, 0x10FFFF)]
}

test "a category stands for its ranges" { expect ends_of("Cc") == [(0, 0x1F), (0x7F, 0x9F)] }

test "mistakes are refused" {
  expect ends_of(each("Lx", "A")) fails :unknown_category
  expect ends_of(each("Greek", "ab", "a-z", "a..", "a..zz", "U+", "U+41x", "''")) fails :malformed
  expect ends_of("U+FFFFFFFFFFFFFFFFFFFF") fails :malformed
  expect ends_of("U+110000") fails :too_high
  expect ends_of("z..a") fails :backward
}

test "a listed token may be given by its number" {
  expect parse_spelling(each("≤", "'≤'", "U+2264")) == ['≤']
  expect parse_spelling("'U+1'") == ['U', '+', '1']
  expect parse_spelling(each("U+D800", "U+41..U+5A", "U+110000", "U+000000041")) fails :not_one_char
  expect parse_spelling(each("U+", "U+x")) fails :malformed
}
