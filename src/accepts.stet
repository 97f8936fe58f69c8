// A design's accept lines, which name the findings that its author means.
import ./charset { CharSet, Range, covers, every_code, last_code }
import ./design { Members }
import ./finding { Finding, Heading }

// The findings that a line names: those with a title, which has one space between its words, or all
// under a heading.
pub type Subject = titled(Text) | all(Heading)

pub fn Subject.as_written(self) -> Text {
  match self {
    :titled(title) => title
    :all(heading) => "all {heading.label}"
  }
}

// `members` are the characters after `for`, if it has one.
pub data AcceptLine { number: Int, subject: Subject, members: Members? }

spec fn AcceptLine.names(self, heading: Heading, title: Str) -> Bool {
  @subject == :titled(title) or @subject == :all(heading)
}

// A line with no `for` stands for every character.
fn AcceptLine.included(self) -> List<Range> {
  if @members is some(members) { members.included } else { [every_code] }
}

fn AcceptLine.excluded(self) -> List<Range> {
  if @members is some(members) { members.excluded } else { [] }
}

pub type Accepts {
  pub readonly lines: List<AcceptLine>,
  by_subject: Map<Subject, List<AcceptLine>>,
}
  claim every line in @lines { @by_subject.has(line.subject) }
  claim every subject, group in @by_subject {
    group == @lines.filter(line => line.subject == subject)
  }

// Whether some line has the heading or the title with nothing after it.
pub spec fn Accepts.has_alone(self, heading: Heading, title: Str) -> Bool {
  any line in @lines { line.names(heading, title) and line.members is none }
}

pub spec fn Accepts.holds_back(self, title: Str, code: Int) -> Bool {
  any line in @lines {
    line.subject == :titled(title)
      and line.members is some(members)
      and covers(members.excluded, code)
  }
}

pub spec fn Accepts.allows(self, heading: Heading, title: Str, code: Int) -> Bool {
  0 <= code <= last_code and not @holds_back(title, code) and any line in @lines {
    line.names(heading, title)
      and if line.members is some(members) { covers(members.included, code) }
  }
}

pub fn Accepts.of(lines: [AcceptLine]) -> Accepts {
  claim result.lines == lines

  Accepts { lines, by_subject: lines.group_by(line => line.subject) }
}

fn Accepts.under(self, subject: Subject) -> List<AcceptLine> {
  claim result == @lines.filter(line => line.subject == subject)

  @by_subject.get(subject) else []
}

fn Accepts.naming(self, heading: Heading, title: Str) -> List<AcceptLine> {
  claim every line in result { @lines.has(line) and line.names(heading, title) }
  claim every line in @lines {
    if line.names(heading, title) { result.has(line) }
  }

  @under(:titled(title)) + @under(:all(heading))
}

fn Accepts.held_back(self, title: Str) -> CharSet {
  claim every code: Int { result.holds(code) == @holds_back(title, code) }

  CharSet.of(@under(:titled(title)).flat_map(line => line.excluded()))
}

// The characters that are accepted under a title.
pub fn Accepts.characters(self, heading: Heading, title: Str) -> CharSet {
  claim every code: Int { result.holds(code) == @allows(heading, title, code) }

  CharSet.of(@naming(heading, title).flat_map(line => line.included())).without(@held_back(title))
}

// Those of a finding's characters that its example may be for: the ones that are left over. If none
// is, the example won't be shown, so any will do.
pub fn Accepts.to_show(self, heading: Heading, title: Str, listed: CharSet) -> CharSet {
  left = listed.without(@characters(heading, title))
  if left.is_empty() { listed } else { left }
}

// What's still to be reported of a finding, or none if it's wholly accepted.
pub fn Accepts.left_of(self, found: Finding) -> Finding? {
  claim if result is some(left) {
    left.heading == found.heading and left.title == found.title and left.example == found.example
  }

  claim if found.characters.is_empty() {
    if @has_alone(found.heading, found.title) { result is none } else { result == found }
  } else {
    if result is some(left) { not left.characters.is_empty() }
  }

  claim every code: Int {
    (result is some(left) and left.characters.holds(code))
      == (found.characters.holds(code) and not @allows(found.heading, found.title, code))
  }

  if found.characters.is_empty() {
    return if @naming(found.heading, found.title).any(line => line.members is none) {
      none
    } else {
      found
    }
  }

  left = found.characters.without(@characters(found.heading, found.title))
  if left.is_empty() { none } else { Finding { ..found, characters: left } }
}

// Whether each of the other's lines is here too, on any line, unless it's for another heading.
spec fn Accepts.has_lines_of(self, other: Accepts, heading: Heading) -> Bool {
  every line in other.lines {
    (line.subject is :all(named) and named != heading)
      or any own in @lines { own.subject == line.subject and own.members == line.members }
  }
}

// What's left of a finding stays the same if lines are moved or repeated, or other headings
// accepted.
pub proof fn order_and_other_headings_are_ignored(one: Accepts, other: Accepts, found: Finding) {
  require one.has_lines_of(other, found.heading) and other.has_lines_of(one, found.heading)
  claim (one.left_of(found) is none) == (other.left_of(found) is none)
  claim if one.left_of(found) is some(first) and other.left_of(found) is some(second) {
    every code: Int {
      first.characters.holds(code) == second.characters.holds(code)
    }
  }

  // Both accept the same characters of this finding.
  prove every code: Int {
    one.allows(found.heading, found.title, code) == other.allows(found.heading, found.title, code)
  }

  // If either leaves some characters, then the other leaves the first of them too.
  prove if one.left_of(found) is some(left) and left.characters.ranges.first() is some(range) {
    left.characters.holds(range.first) and other.left_of(found) is not none
  }

  prove if other.left_of(found) is some(left) and left.characters.ranges.first() is some(range) {
    left.characters.holds(range.first) and one.left_of(found) is not none
  }
}

// Of a finding under its heading, `accept all` leaves just the characters that are held back.
pub proof fn heading_leaves_what_is_held_back(accepts: Accepts, found: Finding) {
  require any line in accepts.lines { line.subject == :all(found.heading) and line.members is none }
  claim if accepts.left_of(found) is some(left) { accepts.is_all_held_back(left) }
  claim every code: Int {
    if found.characters.holds(code) and accepts.holds_back(found.title, code) {
      accepts.left_of(found) is some(left) and left.characters.holds(code)
    }
  }
}

pub spec fn is_about(line: AcceptLine, found: Finding) -> Bool {
  line.names(found.heading, found.title)
    and if line.members is some(members) {
      any code: Int {
        found.characters.holds(code)
          and (covers(members.included, code) or covers(members.excluded, code))
      }
    }
}

// The lines that are about none of these findings, in the design's order.
pub fn Accepts.unused(self, findings: [Finding]) -> List<AcceptLine> {
  claim every line in result { @lines.has(line) }
  claim every line in @lines {
    result.has(line) == not any found in findings { is_about(line, found) }
  }

  groups = by_title(findings)
  sections = findings.group_by(found => found.heading)
  var unused = List<AcceptLine>()
  for line in @lines {
    is_used = match line.subject {
      :titled(title) => groups.get(title) is some(named) and line.is_used_by(named)
      :all(heading) => sections.get(heading) is some(named) and line.is_used_by(named)
    }

    prove is_used == any found in findings { is_about(line, found) }
    if not is_used { unused.push(line) }
  }

  unused
}

fn by_title(findings: [Finding]) -> Map<Text, List<Finding>> {
  claim every found in findings {
    result.get(found.title) is some(titled) and titled.has(found)
  }

  claim every title, titled in result {
    every found in titled { found.title == title and findings.has(found) }
  }

  findings.group_by(found => found.title)
}

fn AcceptLine.is_used_by(self, findings: [Finding]) -> Bool {
  proved require every found in findings { @names(found.heading, found.title) }
  claim result == any found in findings { is_about(self, found) }

  members = @members else return not findings.is_empty()
  named = CharSet.of(members.included + members.excluded)
  findings.any(found => found.characters.meets(named))
}

// An accept line that could be added. With no characters, it's the title alone.
pub data Proposal { title: Text, characters: CharSet }

// Whether the line accepts all of the finding that isn't held back.
spec fn Accepts.settles(self, line: Proposal, found: Finding) -> Bool {
  line.title == found.title
    and (line.characters.is_empty()
      or (not found.characters.is_empty() and every code: Int {
        if found.characters.holds(code) {
          line.characters.holds(code) or @holds_back(found.title, code)
        }
      }))
}

spec fn Accepts.is_all_held_back(self, found: Finding) -> Bool {
  not found.characters.is_empty() and every code: Int {
    if found.characters.holds(code) { @holds_back(found.title, code) }
  }
}

// Whether the line names only what's reported and isn't held back. So it won't be unused.
spec fn Accepts.is_needed(self, line: Proposal, problems: [Finding]) -> Bool {
  if line.characters.is_empty() {
    return any found in problems { found.title == line.title and found.characters.is_empty() }
  }

  every code: Int {
    if line.characters.holds(code) {
      not @holds_back(line.title, code)
        and any found in problems { found.title == line.title and found.characters.holds(code) }
    }
  }
}

// One line for each title, to accept all of these findings that isn't held back.
pub fn Accepts.proposals(self, problems: [Finding]) -> List<Proposal> {
  claim every found in problems {
    @is_all_held_back(found) or any line in result { @settles(line, found) }
  }

  claim every line in result { @is_needed(line, problems) }

  groups = by_title(problems)
  var lines = List<Proposal>()
  for title, titled in groups {
    // Both claims hold of the titles that are done.
    invariant every line in lines { @is_needed(line, problems) }
    invariant every found in problems {
      _rest.has(found.title)
        or @is_all_held_back(found)
        or any line in lines { @settles(line, found) }
    }

    if @proposal_for(title, titled) is some(line) { lines.push(line) }
  }

  lines
}

fn Accepts.proposal_for(self, title: Str, titled: [Finding]) -> Proposal? {
  proved require every found in titled { found.title == title }
  claim if result is some(line) { line.title == title and @is_needed(line, titled) }
  claim every found in titled {
    if result is some(line) { @settles(line, found) } else { @is_all_held_back(found) }
  }

  if titled.any(found => found.characters.is_empty()) {
    return Proposal { title, characters: CharSet.of([]) }
  }

  listed = CharSet.of(titled.flat_map(found => found.characters.ranges))
  characters = listed.without(@held_back(title))
  if characters.is_empty() { none } else { Proposal { title, characters } }
}
