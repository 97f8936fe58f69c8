// The Unicode Character Database, as Python's unicodedata has it. ucd.py answers the port.
import ./charset { CharSet, Range }

// A run of code points that share a general category, such as "Lu".
pub data CategoryRun { category: Text, range: Range }

pub table Form | label: Str {
  nfc          | "NFC"
  nfd          | "NFD"
  nfkc         | "NFKC"
  nfkd         | "NFKD"
}

// The form that tells the same texts apart, but leaves every character in parts.
pub fn Form.decomposing(self) -> Form {
  if self is :nfc | :nfd { :nfd } else { :nfkd }
}

// A way to write `char`, as itself or in its canonical parts, and what normalization makes of it.
pub data Rewrite { char: Char, written: Text, normal: Text }

pub fn Rewrite.is_one_char(self) -> Bool { @written.char_count() == 1 }

// A text that normalization may compose with the character before it, or move in front of it.
// `joins` has each normal character that it composes with, and the normal form of the two together.
pub data Follower { rewrite: Rewrite, joins: List<(Char, Text)> }

pub port Ucd {
  version() readonly -> Text

  // Covers every code point once, in order.
  category_runs() readonly -> List<CategoryRun>

  // Lists all that normalization changes, in the order of their characters.
  rewrites(form: Form) readonly -> List<Rewrite>

  // Lists all of them, even those that stay as they are when they're alone.
  followers(form: Form) readonly -> List<Follower>

  // Each character that normalization sorts, with the combining class that it's sorted by.
  marks() readonly -> List<(Char, Int)>

  normalize(form: Form, text: Str) readonly -> Text

  // Controls and unassigned code points have no name.
  name(char: Char) readonly -> Text?
}

// Each general category, under its own name ("Lu") and as part of its group ("L").
pub type Categories { by_name: Map<Text, CharSet> }

pub fn Categories.load() -> Categories {
  var ranges = Map<Text, List<Range>>()
  for run in Ucd.category_runs() {
    ranges.get_or_insert(run.category, []).push(run.range)
    ranges.get_or_insert(run.category.first_bytes(1), []).push(run.range)
  }

  var by_name = Map<Text, CharSet>()
  for name, members in ranges { by_name[name] = CharSet.of(members) }
  Categories { by_name }
}

pub fn Categories.get(self, name: Str) -> read CharSet? { @by_name.get(name) }
