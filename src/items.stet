// Reads the single words of a design. Some name characters: Lu, L, _, '#', U+03BB, a..z and
// U+0370..U+03FF. Others spell a listed token: if, ->, '#' and U+2260. A listed word that was
// probably meant another way, such as "+" or u+2260, is refused.
import ./charset { Code, Range }
import ./design { Spelling }
import ./ucd { Categories }

pub table BadItem  | message: Str {
  unknown_category | "isn't a general category. For the letter itself, use quotes, as in 'A'"
  malformed        | "isn't a category, a character or a range, such as Lu, U+03BB or a..z"
  not_one_char     | "isn't one character's number, like U+2260. {number_or_quotes}"
  too_high         | "is past U+10FFFF"
  backward         | "ends before it starts"
  bare_space       | "has an unusual space. Use a plain one, or single quotes if it's meant"
  double_quoted    | "is in double quotes. {spaces_or_quotes}"
  trailing_comma   | "ends with a comma. {spaces_or_quotes}"
}

const number_or_quotes =
  "Write that form, or the characters themselves, or use single quotes for the text itself"

const spaces_or_quotes =
  "Separate tokens with spaces alone, or use single quotes for the text itself"

pub fn parse(word: Str, categories: Categories) -> List<Range> {
  claim if categories.get(word) is some(members) { succeeds and result == members.ranges }

  if categories.get(word) is some(members) { return members.ranges }
  if word.char_list() is ['A'..='Z'] | ['A'..='Z', 'a'..='z'] { fail BadItem.unknown_category }
  [parse_range(word)]
}

// Whether the word is a range of several characters. ^..^ has just one, and >..< isn't a range.
pub fn is_wide_range(word: Str) -> Bool {
  range = parse_range(word) catch _ { return false }
  range.first < range.last
}

// Reads one character, or two with .. between them.
fn parse_range(word: Str) -> Range {
  (first, after_first) = leading_code(word)
  if after_first.is_empty() { return Range { first, last: first } }

  (last, after_last) = leading_code(after_first.strip_prefix("..") else fail BadItem.malformed)
  if not after_last.is_empty() { fail BadItem.malformed }
  if last < first { fail BadItem.backward }
  Range { first, last }
}

// A keyword or an operator is bare, in quotes, or the number of its one character.
pub fn parse_spelling(word: Str) -> Spelling {
  if is_enclosed(word, "'") { return word[1..word.size - 1].char_list() }
  if is_enclosed(word, "\"") { fail BadItem.double_quoted }
  if word.size > 1 and word.ends_with(",") { fail BadItem.trailing_comma }
  if has_number(word) { return [numbered_char(word) else fail BadItem.not_one_char] }
  if word.starts_with("U+") { fail BadItem.malformed }
  if word.char_list().any(char => char.is_space()) { fail BadItem.bare_space }
  word.char_list()
}

fn is_enclosed(word: Str, quote: Str) -> Bool {
  word.size > 2 and word.starts_with(quote) and word.ends_with(quote)
}

// Whether any part of the word looks like a character's number, as a design, a report or a
// programming language would write it.
fn has_number(word: Str) -> Bool {
  ["U+", "u+", `\U`, `\u`, `\u{`].any(prefix => {
    word.split_text(prefix).list()[1..].any(after => after.skip(0, hex_digits) > 0)
  })
}

// Returns none unless the whole word is one character's number, like U+2260.
fn numbered_char(word: Str) -> Char? {
  (code, rest) = leading_code(word) catch _ { return none }
  if word.starts_with("U+") and rest.is_empty() { Char.of(u32(code)) } else { none }
}

// A line is split at every space, so ' ' would be read as two apostrophes, even at a range's end.
pub fn has_split_char(words: [Str]) -> Bool {
  for at in 1..words.size {
    opens = words[at - 1] == "'" or words[at - 1].ends_with("..'")
    if opens and (words[at] == "'" or words[at].starts_with("'..")) { return true }
  }

  false
}

// Likewise, 'else if' would be two tokens. A lone apostrophe is a token too, as in `' .'`, so it
// only pairs with another.
pub fn has_split_spelling(words: [Str]) -> Bool {
  halves = words.filter(word => word.count("'") == 1)
  for at in 1..halves.size {
    (first, last) = (halves[at - 1], halves[at])
    if first.starts_with("'") and last.ends_with("'") and (first == "'") == (last == "'") {
      return true
    }
  }

  false
}

const hex_digits = ascii_set("0123456789ABCDEFabcdef")

// Reads one character, which is bare, in quotes or given by its number, and returns what follows.
fn leading_code(text: Str) -> (Code, Str) {
  if text.strip_prefix("U+") is some(number) {
    end = number.skip(0, hex_digits)
    if not (1 <= end <= 8) { fail BadItem.malformed }
    value = number[..end].parse_digits(16) else panic("eight hex digits fit in a number")
    return (Code.of(value) else fail BadItem.too_high, number[end..])
  }

  match text.char_list() {
    ['\'', char, '\'', ..] => (Int(char), text[char.utf8_size() + 2..])
    [char, ..] if char.is_space() => fail BadItem.bare_space
    [char, ..] => (Int(char), text[char.utf8_size()..])
    [] => fail BadItem.malformed
  }
}
