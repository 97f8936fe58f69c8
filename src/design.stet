// A language's tokens, with their character sets expanded.
import ./accepts { Accepts }
import ./charset { CharSet, Range, covers }
import ./exclusions { Exclusion }
import ./show
import ./ucd { Form }

// Words are expected to need spaces between them, and operators aren't.
pub type Role = word | operator

// A class's tokens are one character of `start`, and then any number of `rest`.
pub data Class { name: Text, start: CharSet, rest: CharSet }

pub type Spelling = List<Char> where it.size > 0

// A listed token is a keyword or an operator that the design spells out.
pub type Pattern = listed(Spelling) | class(Class)

pub data Rule { role: Role, pattern: Pattern }

// Says what sort of token this rule makes: <name>, keyword or operator.
pub fn Rule.kind(self) -> Text {
  match @pattern {
    :class(class) => "<{class.name}>"
    :listed(_) => if @role == :word { "keyword" } else { "operator" }
  }
}

// Tells this rule from all others: <name>, keyword "if" or operator "+".
pub fn Rule.title(self) -> Text {
  if @pattern is :listed(spelling) { "{@kind()} {show.quoted(spelling)}" } else { @kind() }
}

// When two rules match the same text, the earlier one wins. Listed tokens come before classes.
pub data Design {
  rules: List<Rule>,
  forms: List<Form>,
  accepts: Accepts = Accepts.of([]),
  unused_exclusions: List<Exclusion> = [],
}

// What a design says about one of a class's tables, or an accept line about its title.
pub data Members { included: List<Range> = [], excluded: List<Range> = [] }

// Surrogates are code points but not characters: no Unicode text can hold one.
const surrogates = Range { first: 0xD800, last: 0xDFFF }

pub fn Members.expand(self) -> CharSet {
  // The table has exactly the characters that the definitions allow.
  claim every code: Int {
    result.holds(code)
      == (covers(@included, code)
        and not covers(@excluded, code)
        and not (0xD800 <= code <= 0xDFFF))
  }

  // Nothing that's included can bring back an excluded character.
  claim every banned in @excluded {
    every code in banned.first..=banned.last { not result.holds(code) }
  }

  CharSet.of(@included).without(CharSet.of(@excluded)).without(CharSet.of([surrogates]))
}

spec fn class_of(rule: Rule) -> Class? {
  if rule.pattern is :class(class) { class } else { none }
}

// Each class, with the position of its rule.
pub fn Design.classes(self) -> List<(Size, Class)> {
  claim result.map(entry => entry.1) == @rules.filter_map(rule => class_of(rule))

  var classes = List<(Size, Class)>()
  for at, rule in @rules {
    if rule.pattern is :class(class) { classes.push((at, class)) }
  }

  classes
}

// Each keyword and listed operator, with the position of its rule.
pub fn Design.listed(self) -> List<(Size, Spelling)> {
  var listed = List<(Size, Spelling)>()
  for at, rule in @rules {
    if rule.pattern is :listed(spelling) { listed.push((at, spelling)) }
  }

  listed
}
