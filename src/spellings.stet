// Finds other ways to write a keyword or a listed operator: texts with the same normal form.
import ./automaton { Automaton }
import ./charset { CharSet }
import ./design { Design, Role }
import ./finding { Finding }
import ./normalization { example_of }
import ./respelling { Pieces, Spellings }
import ./show
import ./ucd { Form, Ucd }

pub fn find(design: Design, automaton: Automaton, form: Form) -> List<Finding> {
  pieces = Pieces.load(form)
  var findings = List<Finding>()
  for (at, spelling) in design.listed() {
    rule = design.rules[at]
    text = show.plain(spelling)
    normal = Ucd.normalize(form, text)
    if normal != text {
      findings.push(Finding {
        title: "{rule.title()} can't be written under {form.label}, which changes it",
        example: example_of(design.rules, form, text, normal),
      })
    } else if alternatives(pieces, automaton, rule.role, text) is some(others) {
      findings.push(Finding {
        title: "{rule.title()} has other spellings under {form.label}",
        characters: CharSet.of_chars(others.chars),
        example: example_of(design.rules, form, show.plain(others.plainest), text),
      })
    }
  }

  findings
}

fn alternatives(pieces: Pieces, automaton: Automaton, role: Role, text: Str) -> Spellings? {
  // Most operators have a wide form that no class takes. One normalization finding has them all.
  valid = pieces.respell(automaton, text, must_be_valid: true)
  if role == :operator { return valid }

  // A spelling that the scanner accepts does the most harm, since it silently changes meaning.
  all = try pieces.respell(automaton, text, must_be_valid: false)
  Spellings { plainest: (valid else all).plainest, chars: all.chars }
}
