// Writes characters so that a reader can tell which ones they are.
import unicode

// Marks count as hidden too, since they would merge with the quote or the letter before them.
pub fn is_visible(char: Char) -> Bool {
  unicode.is_printable(char)
    and not unicode.is_default_ignorable(char)
    and not unicode.category(char).label.starts_with("M")
}

pub fn hex(code: Int) -> Text { code.hex(4).upper_ascii() }

pub fn quoted(chars: [Char]) -> Text {
  var text = "\""
  for char in chars {
    if char is '"' | '\\' { text.push('\\') }
    if is_visible(char) { text.push_char(char) } else { text.add("\\u\{{hex(Int(char))}}") }
  }

  text + "\""
}

expect quoted("λ x".char_list()) == `"λ x"`
expect quoted("e\u{301}\u{202E}\n\"\\".char_list()) == `"e\u{0301}\u{202E}\u{000A}\"\\"`
