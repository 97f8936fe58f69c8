// A problem in a design, with the example that shows it. An example's readings can only come from
// the scanner, so a slip in a search can miss or mislabel a problem, but can't make up a reading.
import ./charset { CharSet }
import ./design { Rule }
import ./scanner { Token, scan }

// A text to scan. `favorite` is a rule that wins any tie.
pub data Probe { label: Text, text: List<Char>, favorite: Size? = none }

pub data Reading { probe: Probe, tokens: List<Token> }

pub fn Reading.is_refused(self) -> Bool { @tokens.any(token => token.rule is none) }

pub type Example { pub readonly first: Reading, pub readonly second: Reading }
  claim @first.tokens != @second.tokens

// Returns none if the two are read alike.
pub fn Example.of(rules: [Rule], first: Probe, second: Probe) -> Example? {
  claim (result is none)
    == (scan(rules, first.favorite, first.text) == scan(rules, second.favorite, second.text))
  claim if result is some(example) {
    example.first == Reading { probe: first, tokens: scan(rules, first.favorite, first.text) }
      and example.second
        == Reading { probe: second, tokens: scan(rules, second.favorite, second.text) }
  }

  first_tokens = scan(rules, first.favorite, first.text)
  second_tokens = scan(rules, second.favorite, second.text)
  if first_tokens == second_tokens { return none }

  Example {
    first: Reading { probe: first, tokens: first_tokens },
    second: Reading { probe: second, tokens: second_tokens },
  }
}

// `characters` are those that have this problem, if it's one that characters have.
pub data Finding { title: Text, characters: CharSet = CharSet.of([]), example: Example }
