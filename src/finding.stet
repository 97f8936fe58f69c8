// A problem in a design, with the example that shows it. An example's readings can only come from
// the scanner, so a slip in a search can miss or mislabel a problem, but can't make up a reading.
import ./charset { CharSet }
import ./design { Rule }
import ./scanner { Token, reads_to, scan }

// Usually one text to scan, or else several that are each scanned alone. `favorite` is a rule that
// wins any tie.
pub data Probe { label: Text, texts: List<List<Char>>, favorite: Size? = none }

pub fn Probe.chars(self) -> List<Char> { @texts.flat_map(text => text) }

pub fn Probe.tokens(self, rules: [Rule]) -> List<Token> {
  claim if @texts is [text] { reads_to(result, rules, @favorite, text, text.size) }

  @texts.flat_map(text => scan(rules, @favorite, text))
}

pub data Reading { probe: Probe, tokens: List<Token> }

pub fn Reading.is_refused(self) -> Bool { @tokens.any(token => token.rule is none) }

pub type Example { pub readonly first: Reading, pub readonly second: Reading }
  claim @first.tokens != @second.tokens

// Returns none if the two are read alike.
pub fn Example.of(rules: [Rule], first: Probe, second: Probe) -> Example? {
  claim (result is none) == (first.tokens(rules) == second.tokens(rules))
  claim if result is some(example) {
    example.first == Reading { probe: first, tokens: first.tokens(rules) }
      and example.second == Reading { probe: second, tokens: second.tokens(rules) }
  }

  first_tokens = first.tokens(rules)
  second_tokens = second.tokens(rules)
  if first_tokens == second_tokens { return none }

  Example {
    first: Reading { probe: first, tokens: first_tokens },
    second: Reading { probe: second, tokens: second_tokens },
  }
}

// The report's headings, in its order.
pub table Heading | label: Str {
  overlaps        | "Overlaps"
  normalization   | "Normalization"
  spellings       | "Spellings"
  fusions         | "Fusions"
}

// `characters` are those that have this problem, if it's one that characters have.
pub data Finding {
  heading: Heading,
  title: Text,
  characters: CharSet = CharSet.of([]),
  example: Example,
}
