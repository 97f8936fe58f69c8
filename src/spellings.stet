// Finds other ways to write a keyword or a listed operator: texts with the same normal form.
import ./automaton { Automaton }
import ./charset { CharSet }
import ./design { Design, Role }
import ./finding { Finding }
import ./normalization { example_of }
import ./respelling { Pieces, Respelling }
import ./show
import ./ucd { Form, Ucd }

pub fn find(design: Design, automaton: Automaton, form: Form) -> List<Finding> {
  pieces = Pieces.load(form)
  var findings = List<Finding>()
  for (at, spelling) in design.listed() {
    rule = design.rules[at]
    text = show.plain(spelling)
    normal = Ucd.normalize(form, text)
    if normal != text {
      findings.push(Finding {
        heading: :spellings,
        title: "{rule.title()} can't be written under {form.label}, which changes it",
        example: example_of(design.rules, form, text, normal),
      })

      continue
    }

    others = respellings(pieces, automaton, rule.role, text)
    if others.is_empty() { continue }

    title = "{rule.title()} has other spellings under {form.label}"
    characters = CharSet.of_chars(others.filter_map(other => other.rewritten))
    wanted = design.accepts.to_show(:spellings, title, characters)
    shown = to_show(others, spelling, form, characters, wanted)
    example = example_of(design.rules, form, show.plain(shown), text)
    findings.push(Finding { heading: :spellings, title, characters, example })
  }

  findings
}

fn respellings(pieces: Pieces, automaton: Automaton, role: Role, token: Str) -> List<Respelling> {
  var others = pieces.respell(automaton, token, must_be_valid: true)

  // Most operators have a wide form that no class takes. One normalization finding has them all.
  if role == :word {
    others.append(pieces.respell(automaton, token, must_be_valid: false))
  }

  others
}

// The example has to be for a wanted character, so it's the best spelling that rewrites one.
//
// But while the finding lists all of its characters, the example needn't single one out, and the
// best spelling of all is shown if a reader can see any of them in it. That's a looser test than
// being rewritten. Under NFC, ệ lists ê, which can be written in parts. So ê with a dot below will
// do, though its ê is in normal form, and it's shorter than any spelling with ê in parts.
fn to_show(
  others: [Respelling],
  token: [Char],
  form: Form,
  listed: CharSet,
  wanted: CharSet,
) -> List<Char> {
  best = best_of(others, token)
  if listed.is_empty() or (wanted == listed and brings_in_listed(best, token, listed, form)) {
    return best
  }

  best_of(others.filter(other => other.rewritten is some(char) and wanted.has(char)), token)
}

// A spelling that the scanner accepts does the most harm, since it silently changes meaning.
fn best_of(others: [Respelling], token: [Char]) -> List<Char> {
  best = others.min_by(other => (not other.is_known_valid, respelling.plainness(other.text, token)))
    else panic("a finding has a spelling, and one for each character that it lists")
  best.text
}

// Whether the text has a listed character more often than the token does, or in parts that
// normalization changes. One that only swaps the token's own marks has neither.
fn brings_in_listed(text: [Char], token: [Char], listed: CharSet, form: Form) -> Bool {
  added = text.filter(char => text.count(c => c == char) > token.count(c => c == char))
  if added.any(char => listed.has(char)) { return true }

  written = show.plain(text)
  listed.chars().any(char => {
    parts = Ucd.normalize(:nfd, "{char}")
    written.contains(parts) and Ucd.normalize(form, parts) != parts
  })
}
