// Reads a design from its text. README.md describes the format.
part proofs/definition

import unicode
import ./accepts { AcceptLine, Accepts }
import ./charset { CharSet, Range, covers, every_code }
import ./design { Class, Design, Members, Role, Rule, Spelling }
import ./exclusions { Exclusion, Scope }
import ./finding { Heading }
import ./items
import ./meaning { excludes, has_exact_tables, has_nothing_excluded, includes, names, opens_class }
import ./show
import ./ucd { Categories, Form }

// `line` is none if the mistake is in the file as a whole.
pub data Mistake { line: Int?, message: Text }

type BadLine { message: Text }

fn bad_word(word: Str, problem: Str) -> BadLine {
  BadLine { message: "{show.quoted(word.char_list())} {problem}" }
}

// Nothing is expanded until the whole file is read, so that the order of its lines can't matter.
type ClassDraft {
  line: Int,
  name: Text,
  role: Role,
  start: List<Range> = [],
  rest: List<Range> = [],
  exclusions: List<Exclusion> = [],
}

type Draft {
  classes: List<ClassDraft> = [],
  is_class_open: Bool = false,
  listed: Map<Spelling, Role> = Map(),
  forms: List<Form> = [],
  accepts: List<AcceptLine> = [],
}

pub fn parse(text: Str, categories: Categories) -> Design {
  claim if succeeds { has_exact_tables(result.rules, lines_of(text), categories) }
  claim if succeeds {
    has_nothing_excluded(result.rules, lines_of(text), categories)
  }

  claim if succeeds {
    every words in lines_of(text) { not meaning.lists_a_set(words, categories) }
  }

  claim if succeeds {
    meaning.has_accept_lines(result.accepts.lines, lines_of(text), lines_of(text).size, categories)
  }

  claim if succeeds {
    meaning.has_unused_exclusions(result.unused_exclusions, lines_of(text), categories)
  }

  check_line_ends(text)
  lines = lines_of(text)
  var draft = Draft {}
  for at, words in lines {
    invariant every done in lines[..at] { not meaning.lists_a_set(done, categories) }
    invariant meaning.has_accept_lines(draft.accepts, lines, at, categories)
    invariant draft.classes.size == lines[..at].count(opens_class)
    invariant every class in 0..draft.classes.size {
      has_gathered(draft.classes[class].start, lines, at, class, "start", categories)
        and has_gathered(draft.classes[class].rest, lines, at, class, "continue", categories)
    }

    // Each exclusion so far is under a class, whose draft has it.
    invariant every done in 0..at {
      meaning.excepted(lines[done]).is_empty() or lines[..done].count(opens_class) > 0
    }

    invariant every class in 0..draft.classes.size {
      has_exclusions(draft.classes[class].exclusions, lines, at, class, categories)
    }

    draft.add_line(at + 1, words, categories) catch e {
      fail Mistake { line: at + 1, message: e.message }
    }
  }

  finished = draft.finish()
  proof drafts_give_tables(draft.classes, finished.rules, lines, categories)
  proof drafts_give_unused_exclusions(draft.classes, finished.unused_exclusions, lines, categories)
  finished
}

// An editor may start a new line at any of these, and then a comment would hide what follows it.
fn check_line_ends(text: Str) {
  for at, line in text.lines() {
    for char in line.trim().chars {
      if char is '\u{B}'..='\r' | '\u{85}' | '\u{2028}' | '\u{2029}' {
        message = "{show.quoted([char])} looks like a line end. End lines with LF or CR LF"
        fail Mistake { line: at + 1, message }
      }
    }
  }
}

pub fn lines_of(text: Str) -> List<List<Str>> {
  text.trim_prefix("\u{FEFF}").lines().map(line => line.words().list())
}

fn Draft.add_line(edit self, line: Int, words: [Str], categories: Categories) {
  claim if succeeds { has_read_line(old @classes, @classes, words, categories) }
  claim if succeeds {
    has_added_exclusions(old @classes, @classes, line, words, categories)
  }

  claim if succeeds { not meaning.lists_a_set(words, categories) }
  claim if succeeds {
    if words is ["accept", ..] {
      has_added_accept(old @accepts, @accepts, line, words[1..], categories)
    } else {
      @accepts == old @accepts
    }
  }

  directive = words.first() else return
  if directive.starts_with("#") { return }
  if directive is not "start" | "continue" | "except" { @is_class_open = false }

  // This comes before the test for a comment, so that any mistake in it is told the headings.
  if words is ["accept", "all", ..] {
    @add_accept_all(line, words[2..])
    return
  }

  // This could be a comment or an operator, and a wrong guess would go unnoticed.
  if words.first_where(word => word.starts_with("#")) is some(word) {
    fail bad_word(word, "needs single quotes. A comment needs a line of its own")
  }

  operands = words[1..]
  match words {
    ["word", "class", name] => @open_class(line, name, :word)
    ["operator", "class", name] => @open_class(line, name, :operator)
    ["start" | "continue" | "except", _, ..] => @add_members(line, words, categories)
    ["keywords", _, ..] => @add_listed(operands, :word, categories)
    ["operators", _, ..] => @add_listed(operands, :operator, categories)
    ["normalize", _, ..] => @add_forms(operands)
    ["accept", ..] => @add_accept(line, operands, categories)
    ["word" | "operator", ..] => fail BadLine { message: "expected `{directive} class NAME`" }
    ["start" | "continue" | "except" | "keywords" | "operators" | "normalize"] =>
      fail bad_word(directive, "has nothing after it")
    else => fail bad_word(directive, "can't begin a line. Expected {directives}")
  }
}

const directives =
  "word class, operator class, start, continue, except, keywords, operators, normalize or accept"

fn Draft.open_class(edit self, line: Int, name: Str, role: Role) {
  if not name.char_list().all(c => unicode.is_letter(c) or c is '0'..='9' | '_' | '-') {
    fail bad_word(name, "can't name a class. Use letters, digits, _ and -")
  }

  if @classes.any(class => class.name == name) { fail bad_word(name, "is already a class") }
  @classes.push(ClassDraft { line, name, role })
  @is_class_open = true
}

const split_quotes = "quotes can't hold a space or a tab. Give one by its number, as in U+0020"

fn Draft.add_members(edit self, line: Int, words: [Str], categories: Categories) {
  require words.size > 0
  proved require words[0] is "start" | "continue" | "except"
  claim if succeeds { has_added_to_last(old @classes, @classes, words, categories) }
  claim if succeeds {
    has_added_exclusions(old @classes, @classes, line, words, categories)
  }

  if not @is_class_open { fail bad_word(words[0], "isn't under a class") }
  if items.has_split_char(words[1..]) { fail BadLine { message: split_quotes } }

  (given, excepted) = split_at_except(words)
  scope = scope_of(words[0])
  edit class = @classes[@classes.size - 1]
  match scope {
    :start => class.start.extend(ranges_of(given[1..], categories))
    :rest => class.rest.extend(ranges_of(given[1..], categories))
    :both => {}
  }

  class.exclusions.extend(exclusions_of(excepted, line, scope, categories))
}

table scope_of(directive: Str) -> Scope {
  "start"    => :start
  "continue" => :rest
  else       => :both
}

// The words before the first `except`, and those after it.
fn split_at_except(words: [Str]) -> ([Str], [Str]) {
  split = words.find_where(word => word == "except") else return (words, words[words.size..])
  if split == words.size - 1 { fail bad_word("except", "has nothing after it") }
  (words[..split], words[split + 1..])
}

fn exclusions_of(words: [Str], line: Int, scope: Scope, categories: Categories) -> List<Exclusion> {
  claim if succeeds { are_exclusions_of(result, words, line, scope, categories) }

  var found = List<Exclusion>()
  for word in words {
    is_category = categories.get(word) is not none
    characters = CharSet.of(ranges_of([word], categories))
    found.push(Exclusion { line, word, scope, is_category, characters })
  }

  found
}

fn ranges_of(words: [Str], categories: Categories) -> List<Range> {
  claim if succeeds {
    every code: Int { covers(result, code) == names(words, categories, code) }
  }

  var ranges = List<Range>()
  for word in words {
    ranges.extend(items.parse(word, categories) catch e { fail bad_word(word, e.message) })
  }

  ranges
}

const class_or_quotes = "Use a class for a set of characters, or single quotes for the text itself"

fn Draft.add_listed(edit self, words: [Str], role: Role, categories: Categories) {
  if items.has_split_spelling(words) { fail BadLine { message: split_quotes } }

  for word in words {
    if items.is_wide_range(word) { fail bad_word(word, "is a range. {class_or_quotes}") }

    // No and S are likely keywords, so only an operator can't have a category's name.
    if role == :operator and categories.get(word) is not none {
      fail bad_word(word, "is a general category. {class_or_quotes}")
    }

    spelling = items.parse_spelling(word) catch e { fail bad_word(word, e.message) }
    if @listed.has(spelling) { fail bad_word(word, "is already listed") }
    @listed[spelling] = role
  }
}

fn Draft.add_forms(edit self, words: [Str]) {
  for word in words {
    form =
      Form.from_name(word.lower_ascii()) else fail bad_word(word, "isn't NFC, NFD, NFKC or NFKD")
    @forms.push_unique(form)
  }
}

fn Draft.add_accept(edit self, line: Int, words: [Str], categories: Categories) {
  proved require words is not ["all", ..]
  claim if succeeds {
    has_added_accept(old @accepts, @accepts, line, words, categories)
  }

  // A title has its tokens in quotes and its classes in brackets, so it never has a bare `for` or
  // `except`.
  split = words.find_where(word => word == "for") else words.size
  if split == 0 { fail bad_word("accept", "needs a finding's title") }
  if words[..split].first_where(word => word.char_list().any(char => char.is_space()))
      is some(word) {
    fail bad_word(word, "has an unusual space. Copy the title as the report prints it")
  }

  if words[..split].has("except") {
    fail bad_word("except", "has no `for` before it. To hold characters back, write `for except`")
  }

  members = if split < words.size { members_for(words[split + 1..], categories) } else { none }
  @accepts.push(AcceptLine { number: line, subject: :titled(words[..split].join(" ")), members })
}

const needs_heading =
  "`accept all` needs just one heading: Overlaps, Normalization, Spellings or Fusions"

fn Draft.add_accept_all(edit self, line: Int, words: [Str]) {
  heading = Heading.all.first_where(heading => words is [word] and word == heading.label)
    else fail BadLine { message: needs_heading }
  @accepts.push(AcceptLine { number: line, subject: :all(heading), members: none })
}

fn members_for(words: [Str], categories: Categories) -> Members {
  if words.is_empty() { fail bad_word("for", "has nothing after it") }
  if items.has_split_char(words) { fail BadLine { message: split_quotes } }

  (given, held_back) = split_at_except(words)
  Members {
    included: if given.is_empty() { [every_code] } else { ranges_of(given, categories) },
    excluded: ranges_of(held_back, categories),
  }
}

fn Draft.finish(self) -> Design {
  claim if succeeds { are_expanded(@classes, result.rules) }
  claim if succeeds { result.accepts.lines == @accepts }
  claim if succeeds { are_unused(@classes, result.unused_exclusions) }

  var rules = @listed.map((spelling, role) => Rule { role, pattern: :listed(spelling) })
  for draft in @classes {
    if draft.start.is_empty() {
      fail Mistake { line: draft.line, message: "class {draft.name} has no start characters" }
    }

    class = Class {
      name: draft.name,
      start: exclusions.apply(draft.exclusions, :start, draft.start),
      rest: exclusions.apply(draft.exclusions, :rest, draft.rest),
    }

    rules.push(Rule { role: draft.role, pattern: :class(class) })
  }

  if rules.is_empty() {
    fail Mistake { line: none, message: "the design has no tokens" }
  }

  Design {
    rules,
    forms: if @forms.is_empty() { [:nfc, :nfkc] } else { @forms },
    accepts: Accepts.of(@accepts),
    unused_exclusions: @classes.flat_map(
      class => exclusions.unused(class.exclusions, class.start, class.rest)
    ),
  }
}
