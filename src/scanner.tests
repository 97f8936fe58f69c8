import ./helpers { design_of }

// Each token is written as its rule's position, or ? for a stray, and then its text.
fn scanned(lines: Str, text: Str, favorite: Size? = none) -> Text {
  scan(design_of(lines).rules, favorite, text.char_list())
    .map(token => (token.rule.map(at => "{at}") else "?") + token.chars.map(c => "{c}").join(""))
    .join(" ")
}

const names = "keywords if / word class n / start a..z / continue a..z 0..9"

test "the longest match wins" {
  expect scanned("operators - -> >", "-->>") == "0- 1-> 2>"
  expect scanned(names, "iffy") == "1iffy"
}

test "a match that comes to nothing falls back to a shorter one" {
  expect scanned("operators . ...", "..") == "0. 0."
}

test "a tie goes to the favorite, or else to the earlier rule" {
  expect scanned(names, "if") == "0if"
  expect scanned(names, "if", favorite: 1) == "1if"
  expect scanned("operators - ->", "->", favorite: 0) == "1->"
}

test "spaces separate tokens, and other characters are strays" {
  expect scanned(names, " a1 2λ") == "1a1 ?2 ?λ"
  expect scanned(names, "") == ""
  expect scanned("word class gap / start Zs", " ") == "0 "
}
