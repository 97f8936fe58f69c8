// Writes characters so that a reader can tell which ones they are.
import unicode
import ./charset { CharSet }

// Marks count as hidden too, since they would merge with the quote or the letter before them.
pub fn is_visible(char: Char) -> Bool {
  unicode.is_printable(char)
    and not unicode.is_default_ignorable(char)
    and not unicode.category(char).label.starts_with("M")
}

// Characters with lower ranks make plainer examples.
fn rank(char: Char) -> Int {
  match char {
    'a'..='z' => 0
    'A'..='Z' | '0'..='9' => 1
    '!'..='~' => 2
    else => if char != ' ' and is_visible(char) { 3 } else { 4 }
  }
}

// A key that sorts the plainest characters first.
pub fn plainness(char: Char) -> (Int, Int) { (rank(char), Int(char)) }

// Returns the first character of the lowest rank. The set can't hold surrogates.
pub fn plainest(members: CharSet) -> Char? {
  var best: Char? = none
  for range in members.ranges {
    for code in range.first..=range.last {
      if code > 0x7F and best is some(found) and rank(found) <= 3 { return found }

      char = Char.of(u32(code)) else panic("no table holds a surrogate")
      if best is none or (best is some(found) and rank(char) < rank(found)) { best = char }
    }
  }

  best
}

pub fn hex(code: Int) -> Text { code.hex(4).upper_ascii() }

pub fn plain(chars: [Char]) -> Text {
  var text = ""
  for char in chars { text.push_char(char) }
  text
}

pub fn quoted(chars: [Char]) -> Text {
  var text = "\""
  for char in chars {
    if char is '"' | '\\' { text.push('\\') }
    if is_visible(char) { text.push_char(char) } else { text.add("\\u\{{hex(Int(char))}}") }
  }

  text + "\""
}

expect quoted("λ x".char_list()) == `"λ x"`
expect quoted("e\u{301}\u{202E}\n\"\\".char_list()) == `"e\u{0301}\u{202E}\u{000A}\"\\"`
expect plainest(CharSet.of_chars("_9Zbcλ".char_list())) == 'b'
expect plainest(CharSet.of_chars(" \u{301}μλ".char_list())) == 'λ'
expect plainest(CharSet.of([])) is none
