// Prints the findings.
import unicode
import ./charset { CharSet }
import ./design { Design, Rule }
import ./finding { Example, Finding }
import ./scanner { Token }
import ./show
import ./tables
import ./ucd { Ucd }

pub data Section { heading: Text, findings: List<Finding> }

pub fn as_text(design: Design, sections: [Section], lists_all: Bool) -> Text {
  problems = sections.sum(section => section.findings.size).with_noun("problem", "problems")
  forms = design.forms.map(form => form.label).join(" and ")
  var text = "{problems}, by Unicode {Ucd.version()} under {forms}\n"
  for section in sections {
    if not section.findings.is_empty() { text.add("\n== {section.heading} ==\n") }

    for found in section.findings {
      text.add("\n{found.title}\n")
      if not found.characters.is_empty() { text.add("  {summary(found.characters, lists_all)}\n") }
      for line in readings(design.rules, found.example) + names(found.example) {
        text.add("  {line}\n")
      }
    }
  }

  text
}

const ranges_shown = 6

fn summary(characters: CharSet, lists_all: Bool) -> Text {
  limit = if lists_all { characters.ranges.size } else { ranges_shown }
  shown = characters.ranges.first_items(limit).map(tables.range_text).join(" ")
  more = if characters.ranges.size > limit { " and more (see --all)" } else { "" }
  "{characters.count().with_noun("character", "characters")}: {shown}{more}"
}

fn readings(rules: [Rule], example: Example) -> List<Text> {
  rows = [example.first, example.second].map(reading => {
    probe = reading.probe
    row: List<Text> = [
      probe.label,
      probe.texts.map(text => show.quoted(text)).join(", "),
      "reads as",
      listing(rules, reading.tokens),
    ]
    row
  })

  unicode.format_table(rows, [:left, :left, :left, :left]).lines().map(line => "{line}")
}

fn listing(rules: [Rule], tokens: [Token]) -> Text {
  if tokens.is_empty() { return "nothing" }

  tokens
    .map(token => {
      kind = token.rule.map(at => rules[at].kind()) else "stray"
      "{kind} {show.quoted(token.chars)}"
    })
    .join(", ")
}

// Two readings often look alike on a screen, so each character beyond ASCII is named.
fn names(example: Example) -> List<Text> {
  chars = Set.of(example.first.probe.chars() + example.second.probe.chars()).keys()
  chars
    .filter(char => Int(char) > 0x7F)
    .map(char => "U+{show.hex(Int(char))} is {Ucd.name(char) else "unnamed"}")
}
