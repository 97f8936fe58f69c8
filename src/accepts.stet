// A design's accept lines, which name the findings that its author means.
import ./charset { CharSet, Range, last_code }
import ./design { Members }
import ./finding { Finding }

// `title` has one space between its words. `members` are the characters after `for`, if it has one.
pub data AcceptLine { number: Int, title: Text, members: Members? }

// A title alone stands for every character.
fn AcceptLine.included(self) -> List<Range> {
  if @members is some(members) { members.included } else { [Range { first: 0, last: last_code }] }
}

fn AcceptLine.excluded(self) -> List<Range> {
  if @members is some(members) { members.excluded } else { [] }
}

pub type Accepts { pub readonly lines: List<AcceptLine>, by_title: Map<Text, List<AcceptLine>> }

pub fn Accepts.of(lines: [AcceptLine]) -> Accepts {
  Accepts { lines, by_title: lines.group_by(line => line.title) }
}

fn Accepts.under(self, title: Str) -> List<AcceptLine> { @by_title.get(title) else [] }

fn Accepts.held_back(self, title: Str) -> CharSet {
  CharSet.of(@under(title).flat_map(line => line.excluded()))
}

// The characters that are accepted under a title.
pub fn Accepts.characters(self, title: Str) -> CharSet {
  CharSet.of(@under(title).flat_map(line => line.included())).without(@held_back(title))
}

// Those of a finding's characters that its example may be for: the ones that are left over. If none
// is, the example won't be shown, so any will do.
pub fn Accepts.to_show(self, title: Str, listed: CharSet) -> CharSet {
  left = listed.without(@characters(title))
  if left.is_empty() { listed } else { left }
}

// What's still to be reported of a finding, or none if it's wholly accepted.
pub fn Accepts.left_of(self, found: Finding) -> Finding? {
  if found.characters.is_empty() {
    return if @under(found.title).any(line => line.members is none) { none } else { found }
  }

  left = found.characters.without(@characters(found.title))
  if left.is_empty() { none } else { Finding { ..found, characters: left } }
}

// The lines that are about none of these findings, in the design's order.
pub fn Accepts.unused(self, findings: [Finding]) -> List<AcceptLine> {
  by_title = findings.group_by(found => found.title)
  @lines.filter(line => {
    titled = by_title.get(line.title) else return true
    members = line.members else return false
    named = CharSet.of(members.included + members.excluded)
    titled.all(found => found.characters.intersection(named).is_empty())
  })
}

// An accept line that could be added. With no characters, it's the title alone.
pub data Proposal { title: Text, characters: CharSet }

// One line for each title, to accept all of these findings that isn't held back.
pub fn Accepts.proposals(self, problems: [Finding]) -> List<Proposal> {
  problems
    .group_by(found => found.title)
    .filter_map((title, titled) => @proposal_for(title, titled))
}

fn Accepts.proposal_for(self, title: Str, titled: [Finding]) -> Proposal? {
  if titled.any(found => found.characters.is_empty()) {
    return Proposal { title, characters: CharSet.of([]) }
  }

  listed = CharSet.of(titled.flat_map(found => found.characters.ranges))
  characters = listed.without(@held_back(title))
  if characters.is_empty() { none } else { Proposal { title, characters } }
}
