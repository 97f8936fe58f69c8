// Finds characters that change class under normalization, alone or inside a token.
import ./charset { CharSet, Range }
import ./design { Class, Design, Rule }
import ./finding { Example, Finding, Probe, Reading }
import ./scanner { Token }
import ./show
import ./ucd { Form, Rewrite, Ucd }

// Thousands of characters can change in the same way, so they share a finding.
type Group { chars: List<Char>, example: Example }

// A class, and some of the characters that start it, to put in front of the one that's being tried.
type Context { rule: Size, class: Class, leads: List<Char> }

pub fn find(design: Design, form: Form) -> List<Finding> {
  rewrites = Ucd.rewrites(form)
  contexts = contexts_of(design, rewrites)
  var groups = Map<Text, Group>()
  for rewrite in rewrites {
    alone = change(design.rules, form, rewrite.written, rewrite.normal)
    if alone is some(example) {
      add(edit groups, title(design.rules, form, rewrite, example), rewrite.char, example)
    }

    for context in contexts {
      if alone is some(example) and enters_or_leaves(example, context.rule) { continue }

      example = change_inside(design.rules, form, rewrite, context) else continue
      heading =
        "{title(design.rules, form, rewrite, example)}, after the start of <{context.class.name}>"
      add(edit groups, heading, rewrite.char, example)
    }
  }

  findings = groups.map((heading, group) => Finding {
    title: heading,
    characters: CharSet.of_chars(group.chars),
    example: group.example,
  })

  // Changes to text that's valid as written do the most harm, so they come first.
  findings.sorted_by(found => found.example.first.is_refused())
}

pub fn before_and_after(rules: [Rule], form: Form, written: Str, normal: Str) -> Example? {
  Example.of(
    rules,
    Probe { label: "as written", texts: [written.char_list()] },
    Probe { label: "after {form.label}", texts: [normal.char_list()] },
  )
}

// Text that's refused both before and after is no surprise.
fn change(rules: [Rule], form: Form, written: Str, normal: Str) -> Example? {
  example = try before_and_after(rules, form, written, normal)
  before = example.first.tokens.map(token => token.rule)
  after = example.second.tokens.map(token => token.rule)
  is_always_refused = example.first.is_refused() and example.second.is_refused()
  if before == after or is_always_refused { none } else { example }
}

fn change_inside(rules: [Rule], form: Form, rewrite: Rewrite, context: Context) -> Example? {
  if continues(context.class, rewrite.written) == continues(context.class, rewrite.normal) {
    return none
  }

  // A mark may compose with one lead and so hide a change that another lead shows.
  for lead in context.leads {
    written = "{lead}{rewrite.written}"
    if change(rules, form, written, Ucd.normalize(form, written)) is some(example) {
      return example
    }
  }

  none
}

fn continues(class: Class, text: Str) -> Bool { text.char_list().all(char => class.rest.has(char)) }

// A character that's reported for entering or leaving a class isn't reported again inside it.
fn enters_or_leaves(example: Example, rule: Size) -> Bool {
  [example.first, example.second].any(reading => reading.tokens is [only] and only.rule == rule)
}

// Every mark has a letter from a to z that it doesn't compose with.
const leads_tried = 26

fn contexts_of(design: Design, rewrites: [Rewrite]) -> List<Context> {
  unstable = CharSet.of_chars(rewrites.filter(is_one_char).map(rewrite => rewrite.char))
  var contexts = List<Context>(), taken = List<Range>()
  for (rule, class) in design.classes() {
    // The best leads stay as they are and start no earlier class, but there may be none such.
    best = class.start.without(unstable).without(CharSet.of(taken))
    leads = plainest_few(if best.is_empty() { class.start } else { best })
    contexts.push(Context { rule, class, leads })
    taken.extend(class.start.ranges)
  }

  contexts
}

fn plainest_few(members: CharSet) -> List<Char> {
  var chars = List<Char>()
  while chars.size < leads_tried {
    chars.push(show.plainest(members.without(CharSet.of_chars(chars))) else break)
  }

  chars
}

fn is_one_char(rewrite: Rewrite) -> Bool { rewrite.written.char_count() == 1 }

fn title(rules: [Rule], form: Form, rewrite: Rewrite, example: Example) -> Text {
  before = outcome(rules, example.first)
  after = outcome(rules, example.second)
  how = if is_one_char(rewrite) { "" } else { ", when a character is written in parts" }
  "{form.label} turns {before} into {if after == before { "a different " } else { "" }}{after}{how}"
}

fn outcome(rules: [Rule], reading: Reading) -> Text {
  if reading.is_refused() { return "invalid text" }

  match reading.tokens {
    [] => "white space"
    [Token { rule: some(at), .. }] => rules[at].kind()
    else => "token sequence"
  }
}

// Keeps the group's first example that can be shown without escapes, or else its first.
fn add(edit groups: Map<Text, Group>, heading: Str, char: Char, example: Example) {
  edit group = groups.get_or_insert(heading, Group { chars: [], example })
  group.chars.push(char)
  if not is_legible(group.example) and is_legible(example) { group.example = example }
}

fn is_legible(example: Example) -> Bool {
  (example.first.probe.chars() + example.second.probe.chars()).all(show.is_visible)
}
