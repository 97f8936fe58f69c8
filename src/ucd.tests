test "the runs cover every code point once" {
  var next = 0
  for run in Ucd.category_runs() {
    expect run.range.first == next
    next = run.range.last + 1
  }

  expect next == 0x110000
}

test "a category is found by its name or its group's" {
  categories = Categories.load()
  expect categories.get("Ll")?.has('λ') == true
  expect categories.get("Lu")?.has('λ') == false
  expect categories.get("L")?.has('λ') == true
  expect categories.get("Cc")?.count() == 65
  expect categories.get("Greek") is none
}

test "rewrites include single characters and sequences that compose" {
  composing = Ucd.rewrites(:nfc)
  expect composing.has(Rewrite { char: '\u{2126}', written: "\u{2126}", normal: "\u{3A9}" })
  expect composing.has(Rewrite { char: '≠', written: "=\u{338}", normal: "≠" })
  expect not composing.any(rewrite => rewrite.char == 'ﬁ')
  expect Ucd.rewrites(:nfkc).has(Rewrite { char: 'ﬁ', written: "ﬁ", normal: "fi" })
  expect Ucd.rewrites(:nfd).has(Rewrite { char: '가', written: "가", normal: "\u{1100}\u{1161}" })
}

fn joins_of(form: Form, written: Str) -> List<(Char, Text)>? {
  Ucd.followers(form).first_where(each => each.rewrite.written == written)?.joins
}

test "a follower lists what it composes with" {
  expect joins_of(:nfc, each("\u{300}", "\u{340}"))?.has(('i', "ì")) == true
  expect joins_of(:nfc, "\u{323}")?.has(('é', "ẹ\u{301}")) == true
  expect joins_of(:nfc, "\u{11A8}")?.has(('가', "각")) == true
  expect joins_of(:nfkc, "\u{FF9E}")?.has(('カ', "ガ")) == true
}

test "a mark that composes with nothing is still a follower, and a letter isn't" {
  expect joins_of(:nfc, "\u{316}")?.size == 0
  expect joins_of(:nfd, "\u{300}")?.size == 0
  expect joins_of(:nfc, each("a", "é", "\u{FF9E}")) is none
  expect Ucd.marks().has(('\u{316}', 220))
}

test "names and normal forms come from Python" {
  expect Ucd.name('λ') == "GREEK SMALL LETTER LAMDA"
  expect Ucd.name('\u{0}') is none
  expect Ucd.normalize(:nfkd, "é²") == "e\u{301}2"
}
