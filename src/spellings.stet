// Finds other ways to write a keyword or a listed operator: texts with the same normal form.
import ./automaton { Automaton }
import ./charset { CharSet }
import ./design { Design, Role }
import ./finding { Finding }
import ./normalization { example_of }
import ./respelling { Pieces, Spellings }
import ./show
import ./ucd { Form, Ucd }

pub fn find(design: Design, automaton: Automaton, form: Form) -> List<Finding> {
  pieces = Pieces.load(form)
  var findings = List<Finding>()
  for (at, spelling) in design.listed() {
    rule = design.rules[at]
    text = show.plain(spelling)
    normal = Ucd.normalize(form, text)
    if normal != text {
      findings.push(Finding {
        heading: :spellings,
        title: "{rule.title()} can't be written under {form.label}, which changes it",
        example: example_of(design.rules, form, text, normal),
      })
    } else if alternatives(pieces, automaton, rule.role, text, none) is some(others) {
      title = "{rule.title()} has other spellings under {form.label}"
      characters = CharSet.of_chars(others.chars)
      wanted = design.accepts.to_show(:spellings, title, characters)
      keeps_plainest =
        characters.is_empty() or (wanted == characters and uses_listed(others, spelling, form))
      shown = if keeps_plainest {
        others
      } else {
        alternatives(pieces, automaton, rule.role, text, wanted)
          else panic("each listed character is in some spelling")
      }

      example = example_of(design.rules, form, show.plain(shown.plainest), text)
      findings.push(Finding { heading: :spellings, title, characters, example })
    }
  }

  findings
}

// Whether the plainest spelling brings in a listed character, whole or in parts that normalization
// changes. It may only swap the token's own marks.
fn uses_listed(others: Spellings, token: [Char], form: Form) -> Bool {
  added = others.plainest.filter(
    char => others.plainest.count(c => c == char) > token.count(c => c == char)
  )
  if added.any(char => others.chars.has(char)) { return true }

  text = show.plain(others.plainest)
  Set.of(others.chars).any(char => {
    parts = Ucd.normalize(:nfd, "{char}")
    text.contains(parts) and Ucd.normalize(form, parts) != parts
  })
}

fn alternatives(
  pieces: Pieces,
  automaton: Automaton,
  role: Role,
  text: Str,
  wanted: CharSet?,
) -> Spellings? {
  // Most operators have a wide form that no class takes. One normalization finding has them all.
  valid = pieces.respell(automaton, text, must_be_valid: true, wanted: wanted)
  if role == :operator { return valid }

  // A spelling that the scanner accepts does the most harm, since it silently changes meaning.
  all = try pieces.respell(automaton, text, must_be_valid: false, wanted: wanted)
  Spellings { plainest: (valid else all).plainest, chars: all.chars }
}
