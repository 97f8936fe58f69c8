// Finds characters that change class under normalization, alone or inside a token.
import ./accepts { Accepts }
import ./alphabet
import ./automaton { Automaton }
import ./charset { CharSet, Range }
import ./design { Class, Design, Rule }
import ./finding { Example, Finding, Probe, Reading }
import ./leads { Leads, is_changed }
import ./scanner { Token }
import ./show
import ./ucd { Follower, Form, Rewrite, Ucd }

// A class, with the characters that start it, to put in front of the one that's being tried.
type Context { rule: Size, class: Class, leads: Leads }

// What the three searches share.
type Search { rules: [Rule], automaton: read Automaton, form: Form, ending_chars: List<Char> }

pub fn find(design: Design, automaton: Automaton, form: Form) -> List<Finding> {
  // An unstable character changes alone. An unsettled one does that, or can join or pass a
  // neighbor.
  texts = texts_to_try(form)
  singles = texts.map(each => each.rewrite).filter(each => each.is_one_char())
  unsettled = CharSet.of_chars(singles.map(each => each.char))
  unstable =
    CharSet.of_chars(singles.filter(each => each.written != each.normal).map(each => each.char))
  ending_chars = ending_chars_of(design, unsettled, unstable)
  search = Search { rules: design.rules, automaton, form, ending_chars }

  var contexts = search.contexts(design.classes(), unstable), groups = Groups { design, form }
  for Follower { rewrite, joins } in texts {
    alone = search.alone(rewrite)
    if alone is some(example) {
      groups.add(rewrite, example, "")
    } else if search.at_start(rewrite) is some(example) {
      groups.add(rewrite, example, ", at the start of a longer token")
    }

    for at, wanted in wanted_after_starts(contexts, rewrite, alone) {
      example = search.after_start(edit contexts[at].leads, rewrite, joins, wanted) else continue
      groups.add(rewrite, example, ", after the start of <{contexts[at].class.name}>")
    }
  }

  groups.findings()
}

fn Search.alone(self, rewrite: Rewrite) -> Example? { @change(rewrite.written, rewrite.normal) }

fn Search.at_start(self, rewrite: Rewrite) -> Example? {
  endings = @automaton.telling_endings(rewrite.written, rewrite.normal, @ending_chars)
  @first_change(rewrite.written, endings)
}

fn Search.after_start(
  self,
  edit leads: Leads,
  rewrite: Rewrite,
  joins: [(Char, Text)],
  wanted: Wanted,
) -> Example? {
  if wanted == :no_change { return none }

  frame = try leads.best(@automaton, rewrite, joins)
  example = try @first_change(frame.lead + rewrite.written, frame.endings)
  if wanted == :change_to_valid_text and example.first.is_refused() { none } else { example }
}

// An ending is normalized too, and that can undo the change, so each is tried in turn.
fn Search.first_change(self, begun: Str, endings: [Text]) -> Example? {
  for ending in endings {
    written = "{begun}{ending}"
    example = @change(written, Ucd.normalize(@form, written))
    if example is not none { return example }
  }

  none
}

fn Search.change(self, written: Str, normal: Str) -> Example? {
  if not is_changed(@automaton, written, normal) { return none }
  example_of(@rules, @form, written, normal)
}

// For two texts that are known to be read differently.
pub fn example_of(rules: [Rule], form: Form, written: Str, normal: Str) -> Example {
  Example.of(
    rules,
    Probe { label: "as written", texts: [written.char_list()] },
    Probe { label: "after {form.label}", texts: [normal.char_list()] },
  ) else panic("the search saw that the two are read differently")
}

type Wanted = no_change | change_to_valid_text | any_change

// For each class, which of a character's changes to report after its start. `alone` is the example
// that the character is reported with by itself, if it is.
fn wanted_after_starts(contexts: [Context], rewrite: Rewrite, alone: Example?) -> List<Wanted> {
  // That a stray becomes valid is no warning that it breaks the tokens that it can continue.
  may_break_token = alone?.first.is_refused() == true
    and contexts.any(context => continues(context.class, rewrite.written))

  contexts.map(context => {
    // If the character is reported alone, or the lead might be the cause, a change is only news
    // when the two forms differ in whether they can continue the class. Even then it isn't, if the
    // character is reported for entering or leaving that class.
    is_news = match alone {
      none => context.leads.are_own or continues_differently(context.class, rewrite)
      some(example) => not enters_or_leaves(example, context.rule)
        and continues_differently(context.class, rewrite)
    }

    if is_news {
      Wanted.any_change
    } else if may_break_token and context.leads.are_own {
      :change_to_valid_text
    } else {
      :no_change
    }
  })
}

fn continues(class: Class, text: Str) -> Bool { text.char_list().all(char => class.rest.has(char)) }

fn continues_differently(class: Class, rewrite: Rewrite) -> Bool {
  continues(class, rewrite.written) != continues(class, rewrite.normal)
}

fn enters_or_leaves(example: Example, rule: Size) -> Bool {
  [example.first, example.second].any(reading => reading.tokens is [only] and only.rule == rule)
}

// Each way to write a character that normalization can change, alone or after another character.
fn texts_to_try(form: Form) -> List<Follower> {
  var texts = Map.of(Ucd.rewrites(form), rewrite => (rewrite, Follower { rewrite, joins: [] }))
  for follower in Ucd.followers(form) { texts[follower.rewrite] = follower }
  texts.values().sorted_by(each => each.rewrite.char)
}

// Characters for each way to continue the classes, with the unsettled ones last.
fn ending_chars_of(design: Design, unsettled: CharSet, unstable: CharSet) -> List<Char> {
  rests = design.classes().map(((_, class)) => class.rest)
  parts =
    alphabet.split(CharSet.of(rests.flat_map(rest => rest.ranges)), rests + [unsettled, unstable])
  alphabet.by_plainest(parts).keys().sorted_by(char => unsettled.has(char))
}

fn Search.contexts(self, classes: [(Size, Class)], unstable: CharSet) -> List<Context> {
  var contexts = List<Context>(), taken = List<Range>()
  for (rule, class) in classes {
    own = class.start.without(unstable).without(CharSet.of(taken))
    are_own = not own.is_empty()
    members = if are_own { own } else { class.start }
    leads = Leads.of(@automaton, @form, members, unstable, @ending_chars, are_own)
    contexts.push(Context { rule, class, leads })
    taken.extend(class.start.ranges)
  }

  contexts
}

// Thousands of characters can change in the same way, so they share a finding. The example is for
// the character `shown`.
type Group { chars: List<Char>, accepted: CharSet, shown: Char, example: Example }
type Groups { design: read Design, form: Form, by_title: Map<Text, Group> = Map() }

// Keeps the group's first example of the lowest rank. `place` ends the title.
fn Groups.add(edit self, rewrite: Rewrite, example: Example, place: Str) {
  title = title_of(@design.rules, @form, rewrite, example) + place
  edit group = @by_title.get_or_insert_by(title, () => Group {
    chars: [],
    accepted: @design.accepts.characters(:normalization, title),
    shown: rewrite.char,
    example,
  })

  group.chars.push(rewrite.char)
  if group.rank(rewrite.char, example) < group.rank(group.shown, group.example) {
    group.shown = rewrite.char
    group.example = example
  }
}

fn Groups.findings(self) -> List<Finding> {
  findings = @by_title.map((title, group) => Finding {
    heading: :normalization,
    title,
    characters: CharSet.of_chars(group.chars),
    example: group.example,
  })

  // Changes to text that's valid as written do the most harm, so they come first.
  findings.sorted_by(found => found.example.first.is_refused())
}

// An example should be for a character that isn't accepted, and then need no escapes.
fn Group.rank(self, char: Char, example: Example) -> (Bool, Bool) {
  (@accepted.has(char), not is_legible(example))
}

fn is_legible(example: Example) -> Bool {
  (example.first.probe.chars() + example.second.probe.chars()).all(show.is_visible)
}

fn title_of(rules: [Rule], form: Form, rewrite: Rewrite, example: Example) -> Text {
  before = outcome(rules, example.first)
  after = outcome(rules, example.second)
  how = if rewrite.is_one_char() { "" } else { ", when a character is written in parts" }
  "{form.label} turns {before} into {if after == before { "a different " } else { "" }}{after}{how}"
}

fn outcome(rules: [Rule], reading: Reading) -> Text {
  if reading.is_refused() { return "invalid text" }

  match reading.tokens {
    [] => "white space"
    [Token { rule: some(at), .. }] => rules[at].kind()
    else => "token sequence"
  }
}
