// Chooses the lead: the text to start a token with, so that a change in the next character shows.
import ./alphabet
import ./automaton { Automaton }
import ./charset { CharSet }
import ./show
import ./ucd { Form, Rewrite, Ucd }

// All that the scanner and the sorting of marks can tell about a text.
type Shape = List<Traits>
type Traits { stand_in: Char?, is_space: Bool, combining_class: Int? }

// What to write before the character that's being tried, and what to try after it, in order.
pub data Frame { lead: Text, endings: List<Text> = [""] }

// A class's own leads are the starts that normalization leaves alone and no earlier class has.
pub type Leads {
  pub readonly are_own: Bool,
  form: Form,
  members: CharSet,
  marks: Map<Char, Int>,
  unstable: CharSet,
  cells: Map<Char, CharSet>,  // The members that have the same shape, by the plainest of them.
  // For each set of classes, the plainest stable member that starts just those.
  starts: List<Char>,
  ending_chars: List<Char>,
  known: Map<(Shape, Shape), Frame?>,
}

// `unstable` has the characters that normalization changes. Such a member is tried only if it's the
// plainest of its shape, but trying the others that way is as good as trying them all.
pub fn Leads.of(
  automaton: Automaton,
  form: Form,
  members: CharSet,
  unstable: CharSet,
  ending_chars: [Char],
  are_own: Bool,
) -> Leads {
  marks = Ucd.marks()
  var by_class = Map<Int, List<Char>>()
  for (mark, class) in marks {
    if members.has(mark) { by_class.get_or_insert(class, []).push(mark) }
  }

  changing = members.intersection(unstable)
  dividers = by_class.map((_, chars) => CharSet.of_chars(chars)) + [changing]
  parts = automaton.alphabet.cells.values()
    .flat_map(cell => alphabet.split(cell.intersection(members), dividers))
  cells = alphabet.by_plainest(parts)
  starts = cells.keys()
    .filter(char => not unstable.has(char))
    .group_by(char => automaton.classes_of("{char}"))
    .map((_, chars) => chars[0])
  Leads {
    are_own,
    form,
    members,
    marks: Map.of_pairs(marks),
    unstable: changing,
    cells,
    starts,
    ending_chars,
    known: Map(),
  }
}

// Whether normalization changes the rules that a text is read by. Text that's refused both before
// and after is no surprise.
pub fn is_changed(automaton: Automaton, written: Str, normal: Str) -> Bool {
  if written == normal { return false }

  before = automaton.rules_in(written.char_list())
  after = automaton.rules_in(normal.char_list())
  before != after and not (before.has(none) and after.has(none))
}

// Returns the plainest frame that shows a change, and if it can, one that's valid as written.
// `joins` has the characters that the rewrite composes with.
pub fn Leads.best(
  edit self,
  automaton: Automaton,
  rewrite: Rewrite,
  joins: [(Char, Text)],
) -> Frame? {
  if not joins.is_empty() { return @search(automaton, rewrite, joins) }

  key = (@shape_of(automaton, rewrite.written), @shape_of(automaton, rewrite.normal))
  if not @known.has(key) { @known[key] = @search(automaton, rewrite, []) }
  @known[key]
}

fn Leads.shape_of(self, automaton: Automaton, text: Str) -> Shape {
  text.char_list().map(char => Traits {
    stand_in: automaton.alphabet.stand_in(char),
    is_space: char == ' ',
    combining_class: @marks.get(char),
  })
}

fn Leads.search(self, automaton: Automaton, rewrite: Rewrite, joins: [(Char, Text)]) -> Frame? {
  own_joins = joins.filter(((lead, _)) => @members.has(lead))
  composing = CharSet.of_chars(own_joins.map(((lead, _)) => lead))
  var tries = own_joins.map(((lead, normal)) => ("{lead}", normal))
  for plainest, cell in @cells {
    // Composing may hide a change that another lead of the same shape shows.
    other = if composing.has(plainest) { show.plainest(cell.without(composing)) } else { plainest }
    if other is some(lead) { tries.push(("{lead}", @normal_after(lead, rewrite))) }
  }

  // What the rewrite composes with may also come later in a token.
  for start in @starts {
    for (base, joined) in joins {
      if automaton.classes_of("{start}{base}{rewrite.written}").is_empty() { continue }
      tries.push(("{start}{base}", "{start}{joined}"))
    }
  }

  tries
    .filter_map(((lead, normal)) => @frame_for(automaton, lead, "{lead}{rewrite.written}", normal))
    .filter(frame => @allows(frame))
    .min_by(frame => {
      lead = frame.lead.char_list()
      is_refused = automaton.rules_in(lead + rewrite.written.char_list()).has(none)
      (is_refused, frame.endings[0].char_count(), lead.size, lead.map(show.plainness))
    })
}

// A lead that isn't the class's own gets no more than the character that's being tried. Its longer
// tokens are already tried: under the earlier class that has it, or, if normalization changes it,
// for the lead itself. Trying them here would report the same change twice.
fn Leads.allows(self, frame: Frame) -> Bool {
  @are_own or (frame.lead.char_count() == 1 and frame.endings[0].is_empty())
}

fn Leads.frame_for(self, automaton: Automaton, lead: Str, written: Str, normal: Str) -> Frame? {
  if is_changed(automaton, written, normal) { return Frame { lead } }
  endings = automaton.telling_endings(written, normal, @ending_chars)
  if endings.is_empty() { none } else { Frame { lead, endings } }
}

// For a lead that doesn't compose with the rewrite. Most leave it alone, and need no call to
// Python.
fn Leads.normal_after(self, lead: Char, rewrite: Rewrite) -> Text {
  if @marks.has(lead) or @unstable.has(lead) {
    Ucd.normalize(@form, "{lead}{rewrite.written}")
  } else {
    "{lead}{rewrite.normal}"
  }
}
