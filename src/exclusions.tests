import ./helpers { design_of }

fn unused_in(lines: Str) -> List<Text> {
  design_of("word class n / {lines}").unused_exclusions.map(each => "{each.line} {each.word}")
}

test "an exclusion on a table's line has to remove from that table, and one alone from either" {
  expect unused_in("start a except a b / continue b except a b / except a b c")
    == ["2 b", "3 a", "4 c"]
}

test "an exclusion is judged by all that its class includes, and by no other class" {
  expect unused_in("except a b / start a / word class m / start except a b / start b")
    == ["2 b", "5 a"]
}

test "each exclusion is judged as if it were the only one" {
  expect unused_in("start a..c except L a a z z c..z / except a z") == ["2 z", "2 z", "3 z"]
}

test "excluding surrogates removes nothing, since no table has them" {
  expect unused_in("start U+0..U+10FFFF except Cs U+D800 U+DFFF..U+E000 C") == ["2 Cs", "2 U+D800"]
}

test "an `except` outside a class's lines isn't an exclusion" {
  expect unused_in("start a / # except b / keywords except c / accept T for d except e").is_empty()
}
