// Finds characters that change class under normalization, alone or inside a token.
import ./accepts { Accepts }
import ./alphabet
import ./automaton { Automaton }
import ./charset { CharSet, Range }
import ./design { Class, Design, Rule }
import ./finding { Example, Finding, Probe, Reading }
import ./leads { Leads, is_changed }
import ./scanner { Token }
import ./show
import ./ucd { Follower, Form, Rewrite, Ucd }

// Thousands of characters can change in the same way, so they share a finding. The example is for
// the character `shown`.
type Group { chars: List<Char>, accepted: CharSet, shown: Char, example: Example }

// A class, with the characters that start it, to put in front of the one that's being tried.
type Context { rule: Size, class: Class, leads: Leads }

pub fn find(design: Design, automaton: Automaton, form: Form) -> List<Finding> {
  rewrites = Ucd.rewrites(form)
  texts = texts_to_try(form, rewrites)
  ending_chars = ending_chars_of(design, texts)
  var contexts = contexts_of(design, automaton, form, rewrites, ending_chars)
  var groups = Map<Text, Group>()
  for Follower { rewrite, joins } in texts {
    var alone: Example? = none
    if is_changed(automaton, rewrite.written, rewrite.normal) {
      example = example_of(design.rules, form, rewrite.written, rewrite.normal)
      title = title_of(design.rules, form, rewrite, example)
      add(edit groups, design.accepts, title, rewrite.char, example)
      alone = example
    } else {
      endings = automaton.telling_endings(rewrite.written, rewrite.normal, ending_chars)
      if first_change(design, automaton, form, rewrite.written, endings) is some(example) {
        title = "{title_of(design.rules, form, rewrite, example)}, at the start of a longer token"
        add(edit groups, design.accepts, title, rewrite.char, example)
      }
    }

    // That a stray becomes valid is no warning that it breaks the tokens that it can continue.
    may_break_token = alone?.first.is_refused() == true
      and contexts.any(context => continues(context.class, rewrite.written))
    for edit context in contexts {
      wants_any = is_worth_trying(context, rewrite, alone)
      if not wants_any and not (may_break_token and context.leads.are_own) { continue }

      frame = context.leads.best(automaton, rewrite, joins) else continue
      begun = frame.lead + rewrite.written
      example = first_change(design, automaton, form, begun, frame.endings) else continue
      if not wants_any and example.first.is_refused() { continue }

      title = "{title_of(design.rules, form, rewrite, example)}, after the start of <{context.class.name}>"
      add(edit groups, design.accepts, title, rewrite.char, example)
    }
  }

  findings = groups.map((title, group) => Finding {
    heading: :normalization,
    title,
    characters: CharSet.of_chars(group.chars),
    example: group.example,
  })

  // Changes to text that's valid as written do the most harm, so they come first.
  findings.sorted_by(found => found.example.first.is_refused())
}

// Each way to write a character that normalization can change, alone or after another character.
fn texts_to_try(form: Form, rewrites: [Rewrite]) -> List<Follower> {
  var texts = Map.of(rewrites, rewrite => (rewrite, Follower { rewrite, joins: [] }))
  for follower in Ucd.followers(form) { texts[follower.rewrite] = follower }
  texts.values().sorted_by(each => each.rewrite.char)
}

// Characters for each way to continue the classes. The unsettled ones come last: those that change
// alone, and those that can join or pass a neighbor.
fn ending_chars_of(design: Design, texts: [Follower]) -> List<Char> {
  singles = texts.map(each => each.rewrite).filter(each => each.is_one_char())
  unsettled = CharSet.of_chars(singles.map(each => each.char))
  unstable =
    CharSet.of_chars(singles.filter(each => each.written != each.normal).map(each => each.char))
  rests = design.classes().map(((_, class)) => class.rest)
  parts =
    alphabet.split(CharSet.of(rests.flat_map(rest => rest.ranges)), rests + [unsettled, unstable])
  alphabet.by_plainest(parts).keys().sorted_by(char => unsettled.has(char))
}

// An ending is normalized too, and that can undo the change, so each is tried in turn.
fn first_change(
  design: Design,
  automaton: Automaton,
  form: Form,
  begun: Str,
  endings: [Text],
) -> Example? {
  for ending in endings {
    written = "{begun}{ending}"
    normal = Ucd.normalize(form, written)
    if is_changed(automaton, written, normal) {
      return example_of(design.rules, form, written, normal)
    }
  }

  none
}

// For two texts that are known to be read differently.
pub fn example_of(rules: [Rule], form: Form, written: Str, normal: Str) -> Example {
  Example.of(
    rules,
    Probe { label: "as written", texts: [written.char_list()] },
    Probe { label: "after {form.label}", texts: [normal.char_list()] },
  ) else panic("the search saw that the two are read differently")
}

// A character that's reported alone is reported again only if normalization changes whether it can
// continue the class. The same goes for a class whose leads might be the cause of the change.
fn is_worth_trying(context: Context, rewrite: Rewrite, alone: Example?) -> Bool {
  if alone is none and context.leads.are_own { return true }
  if alone is some(example) and enters_or_leaves(example, context.rule) { return false }
  continues(context.class, rewrite.written) != continues(context.class, rewrite.normal)
}

fn continues(class: Class, text: Str) -> Bool { text.char_list().all(char => class.rest.has(char)) }

// A character that's reported for entering or leaving a class isn't reported again inside it.
fn enters_or_leaves(example: Example, rule: Size) -> Bool {
  [example.first, example.second].any(reading => reading.tokens is [only] and only.rule == rule)
}

fn contexts_of(
  design: Design,
  automaton: Automaton,
  form: Form,
  rewrites: [Rewrite],
  ending_chars: [Char],
) -> List<Context> {
  unstable =
    CharSet.of_chars(rewrites.filter(each => each.is_one_char()).map(rewrite => rewrite.char))
  var contexts = List<Context>(), taken = List<Range>()
  for (rule, class) in design.classes() {
    own = class.start.without(unstable).without(CharSet.of(taken))
    members = if own.is_empty() { class.start } else { own }
    contexts.push(Context {
      rule,
      class,
      leads: Leads.of(
        automaton,
        form,
        members,
        unstable,
        ending_chars,
        are_own: not own.is_empty(),
      ),
    })

    taken.extend(class.start.ranges)
  }

  contexts
}

fn title_of(rules: [Rule], form: Form, rewrite: Rewrite, example: Example) -> Text {
  before = outcome(rules, example.first)
  after = outcome(rules, example.second)
  how = if rewrite.is_one_char() { "" } else { ", when a character is written in parts" }
  "{form.label} turns {before} into {if after == before { "a different " } else { "" }}{after}{how}"
}

fn outcome(rules: [Rule], reading: Reading) -> Text {
  if reading.is_refused() { return "invalid text" }

  match reading.tokens {
    [] => "white space"
    [Token { rule: some(at), .. }] => rules[at].kind()
    else => "token sequence"
  }
}

// Keeps the group's first example of the lowest rank.
fn add(edit groups: Map<Text, Group>, accepts: Accepts, title: Str, char: Char, example: Example) {
  edit group = groups.get_or_insert_by(title, () => Group {
    chars: [],
    accepted: accepts.characters(:normalization, title),
    shown: char,
    example,
  })

  group.chars.push(char)
  if group.rank(char, example) < group.rank(group.shown, group.example) {
    group.shown = char
    group.example = example
  }
}

// An example should be for a character that isn't accepted, and then need no escapes.
fn Group.rank(self, char: Char, example: Example) -> (Bool, Bool) {
  (@accepted.has(char), not is_legible(example))
}

fn is_legible(example: Example) -> Bool {
  (example.first.probe.chars() + example.second.probe.chars()).all(show.is_visible)
}
