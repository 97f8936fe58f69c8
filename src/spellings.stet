// Finds other ways to write a keyword or a listed operator: texts with the same normal form.
import ./charset { CharSet }
import ./design { Design, Rule }
import ./finding { Example, Finding }
import ./normalization { example_of }
import ./show
import ./ucd { Form, Rewrite, Ucd }

pub fn find(design: Design, form: Form) -> List<Finding> {
  var by_normal = Map<Text, List<Rewrite>>()
  for rewrite in Ucd.rewrites(form) { by_normal.get_or_insert(rewrite.normal, []).push(rewrite) }

  var findings = List<Finding>()
  for (at, spelling) in design.listed() {
    rule = design.rules[at]
    text = show.plain(spelling)
    normal = Ucd.normalize(form, text)
    if normal != text {
      findings.push(Finding {
        title: "{rule.title()} can't be written under {form.label}, which changes it",
        example: example_of(design.rules, form, text, normal),
      })
    } else if alternatives(design.rules, rule, form, text, by_normal) is some(found) {
      findings.push(found)
    }
  }

  findings
}

// `char` is the character that was put in, or written in parts, if there was one.
type Candidate { text: Text, char: Char? }

fn alternatives(
  rules: [Rule],
  rule: Rule,
  form: Form,
  text: Str,
  by_normal: Map<Text, List<Rewrite>>,
) -> Finding? {
  var examples = List<Example>(), chars = List<Char>()
  for candidate in substitutions(text, by_normal) + swaps(text) {
    if candidate.text == text or Ucd.normalize(form, candidate.text) != text { continue }

    // Most operators have a wide form that no class takes. One normalization finding has them all.
    example = example_of(rules, form, candidate.text, text)
    if rule.role == :operator and example.first.is_refused() { continue }

    examples.push(example)
    if candidate.char is some(char) { chars.push(char) }
  }

  // A spelling that the scanner accepts does the most harm, since it silently changes meaning.
  example = try examples.min_by(each => (each.first.is_refused(), each.first.probe.chars().size))
  title = "{rule.title()} has other spellings under {form.label}"
  Finding { title, characters: CharSet.of_chars(chars), example }
}

// Replaces one part of the text with something that normalizes to that part.
fn substitutions(text: Str, by_normal: Map<Text, List<Rewrite>>) -> List<Candidate> {
  var candidates = List<Candidate>()
  for part, rewrites in by_normal {
    at = text.find_bytes(part) else continue
    for rewrite in rewrites {
      replaced = "{text[..at]}{rewrite.written}{text[at + part.size..]}"
      candidates.push(Candidate { text: replaced, char: rewrite.char })
    }
  }

  candidates
}

// Normalization sorts marks, so two of them may be written in either order.
fn swaps(text: Str) -> List<Candidate> {
  chars = text.char_list()
  var candidates = List<Candidate>()
  for at in 1..chars.size {
    var swapped = copy chars
    swapped.swap(at - 1, at)
    candidates.push(Candidate { text: show.plain(swapped), char: none })
  }

  candidates
}
