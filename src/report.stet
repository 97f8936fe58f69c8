// Prints the findings.
import unicode
import ./accepts { AcceptLine, Accepts, Proposal }
import ./charset { CharSet }
import ./design { Design, Rule }
import ./exclusions { Exclusion }
import ./finding { Example, Finding, Heading }
import ./scanner { Token }
import ./show
import ./tables
import ./ucd { Ucd }

// `problems` are what's left of the findings, and `accepted` counts those that are wholly gone.
pub data Report { problems: List<Finding>, accepted: Int, unused: List<AcceptLine> }

pub fn Report.of(findings: [Finding], accepts: Accepts) -> Report {
  claim every found in findings { is_accounted_for(found, result.problems, accepts) }

  problems = findings.filter_map(found => accepts.left_of(found))
  Report { problems, accepted: findings.size - problems.size, unused: accepts.unused(findings) }
}

// The harm that must never happen is that a finding, or a character under it, is hidden unasked.
spec fn is_accounted_for(found: Finding, reported: [Finding], accepts: Accepts) -> Bool {
  if found.characters.is_empty() {
    return accepts.has_alone(found.heading, found.title) or reported.has(found)
  }

  every code: Int {
    if found.characters.holds(code) and not accepts.allows(found.heading, found.title, code) {
      any left in reported {
        left.heading == found.heading and left.title == found.title and left.characters.holds(code)
      }
    }
  }
}

pub fn Report.as_text(self, design: Design, lists_all: Bool) -> Text {
  var counts = @problems.size.with_noun("problem", "problems")
  if not design.accepts.lines.is_empty() { counts.add(" and {@accepted.with_commas()} accepted") }
  forms = design.forms.map(form => form.label).join(" and ")
  var text = "{counts}, by Unicode {Ucd.version()} under {forms}\n"
  for heading in Heading.all {
    section = @problems.filter(found => found.heading == heading)
    if not section.is_empty() { text.add("\n== {heading.label} ==\n") }

    for found in section {
      text.add("\n{found.title}\n")
      if not found.characters.is_empty() { text.add("  {summary(found.characters, lists_all)}\n") }
      for line in readings(design.rules, found.example) + names(found.example) {
        text.add("  {line}\n")
      }
    }
  }

  if not design.unused_exclusions.is_empty() { text.add("\n== Unused exclusions ==\n\n") }
  for exclusion in design.unused_exclusions {
    text.add("line {exclusion.line}: {exclusion.word} ({as_understood(exclusion)})\n")
  }

  if not @unused.is_empty() { text.add("\n== Unused accept lines ==\n\n") }
  for line in @unused {
    text.add("line {line.number}: {line.subject.as_written()}\n")
  }

  text
}

fn as_understood(exclusion: Exclusion) -> Text {
  if exclusion.is_category { "a category" } else { by_number(exclusion.characters) }
}

// The characters as a design can give them, as in U+005F U+0061..U+007A.
fn by_number(characters: CharSet) -> Text {
  characters.ranges
    .map(range => {
      first = "U+{show.hex(range.first)}"
      if range.first < range.last { "{first}..U+{show.hex(range.last)}" } else { first }
    })
    .join(" ")
}

// The empty line comes first in case the design's last line has no end.
pub fn as_accept_lines(proposals: [Proposal]) -> Text {
  var text = if proposals.is_empty() { "" } else { "\n" }
  for Proposal { title, characters } in proposals {
    text.add("accept {title}")
    if not characters.is_empty() { text.add(" for {by_number(characters)}") }
    text.add("\n")
  }

  text
}

const ranges_shown = 6

fn summary(characters: CharSet, lists_all: Bool) -> Text {
  limit = if lists_all { characters.ranges.size } else { ranges_shown }
  shown = characters.ranges.first_items(limit).map(tables.range_text).join(" ")
  more = if characters.ranges.size > limit { " and more (see --all)" } else { "" }
  "{characters.count().with_noun("character", "characters")}: {shown}{more}"
}

fn readings(rules: [Rule], example: Example) -> List<Text> {
  rows = [example.first, example.second].map(reading => {
    probe = reading.probe
    row: List<Text> = [
      probe.label,
      probe.texts.map(text => show.quoted(text)).join(", "),
      "reads as",
      listing(rules, reading.tokens),
    ]
    row
  })

  unicode.format_table(rows, [:left, :left, :left, :left]).lines().map(line => "{line}")
}

fn listing(rules: [Rule], tokens: [Token]) -> Text {
  if tokens.is_empty() { return "nothing" }

  tokens
    .map(token => {
      kind = token.rule.map(at => rules[at].kind()) else "stray"
      "{kind} {show.quoted(token.chars)}"
    })
    .join(", ")
}

// Two readings often look alike on a screen, so each character beyond ASCII is named.
fn names(example: Example) -> List<Text> {
  chars = Set.of(example.first.probe.chars() + example.second.probe.chars()).keys()
  chars
    .filter(char => Int(char) > 0x7F)
    .map(char => "U+{show.hex(Int(char))} is {Ucd.name(char) else "unnamed"}")
}
