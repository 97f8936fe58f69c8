// Finds neighboring tokens that are misread when no space separates them.
import ./alphabet { Alphabet }
import ./automaton { Automaton, Place }
import ./charset { CharSet }
import ./design { Design, Rule }
import ./finding { Example, Finding, Probe }
import ./scanner { Token }
import ./show

pub fn find(design: Design, automaton: Automaton) -> List<Finding> {
  claim every found in result { shows_its_title(design.rules, kinds_of(design.rules), found) }

  kinds = kinds_of(design.rules)
  reported_runs(design, kinds, automaton).map(run => {
    characters = automaton.alphabet.members(Set.of(run.swallowed.keys()))
    wanted = design.accepts.to_show(:fusions, title_of(design.rules, kinds, run.tokens), characters)
    finding_for(design.rules, kinds, run.showing(wanted, automaton.alphabet), characters)
  })
}

// The first reading has just the tokens that the title names, and the second is of their characters
// with nothing between them.
spec fn shows_its_title(rules: [Rule], kinds: [Kind], found: Finding) -> Bool {
  apart = found.example.first.tokens
  found.title == title_of(rules, kinds, apart)
    and found.example.second.probe.texts is [together]
    and together == scanner.joined(apart)
}

// What a rule counts as in a fusion. `kinds` has one for each rule, in the same order.
table Kind        | is_operator: Bool | is_class: Bool {
  keyword         | false             | false
  word_class      | false             | true
  listed_operator | true              | false
  operator_class  | true              | true
}

fn kinds_of(rules: [Rule]) -> List<Kind> {
  rules.map(rule => match rule.pattern {
    :class(_) => if rule.role == :operator { Kind.operator_class } else { :word_class }
    :listed(spelling) => if rule.role == :operator or is_reserved(rules, spelling) {
      :listed_operator
    } else {
      :keyword
    }
  })
}

// A keyword that an operator class matches is written without spaces like that class's other
// tokens. So it counts as a listed operator, though titles and readings still call it a keyword.
fn is_reserved(rules: [Rule], keyword: [Char]) -> Bool {
  rules.any(rule => {
    rule.role == :operator
      and rule.pattern is :class(_)
      and scanner.match_size(rule.pattern, keyword) == keyword.size
  })
}

// For two classes, `swallowed` has the stand-ins of the characters that can begin the second token
// of a pair that fuses, each with a shortest such pair. Those characters are the ones to exclude.
type Run { tokens: List<Token>, swallowed: Map<Char, List<Token>> = Map() }

// The tokens of a shortest example. If characters are swallowed, it's for one of those wanted.
fn Run.showing(self, wanted: CharSet, letters: Alphabet) -> List<Token> {
  if @swallowed.is_empty() or wanted.has(@tokens[1].chars[0]) { return @tokens }

  examples = @swallowed.filter_map((stand_in, pair) => {
    char = try show.plainest(letters.cells[stand_in].intersection(wanted))
    var tokens = pair
    tokens[1].chars[0] = char  // No rule tells a character from its stand-in.
    some(tokens)
  })

  examples.min_by(pair => (size_of(pair), show.plainness(pair[1].chars[0])))
    else panic("the wanted characters are among those that are swallowed")
}

// One run for each finding, in the report's order.
fn reported_runs(design: Design, kinds: [Kind], automaton: Automaton) -> List<Run> {
  var with_operator = Shortest {}, of_words = Shortest {}
  each_fusing_pair(automaton, kinds, pair => {
    if is_short_keyword_then_word(kinds, pair) {
      of_words.keep((pair.left, pair.right), kinds, pair)
    } else if is_reported_for_operator(kinds, pair) {
      with_operator.keep((group_of(kinds, pair.left), group_of(kinds, pair.right)), kinds, pair)
    }
  })

  with_operator.in_order() + longer_runs(design, kinds, automaton) + of_words.in_order()
}

// People put a space between two words, but not after a keyword of one character, as in λx.
fn is_short_keyword_then_word(kinds: [Kind], pair: Pair) -> Bool {
  kinds[pair.left] == :keyword and pair.left_chars.size == 1 and kinds[pair.right] == :word_class
}

fn is_reported_for_operator(kinds: [Kind], pair: Pair) -> Bool {
  (left, right, fused) = (kinds[pair.left], kinds[pair.right], kinds[pair.fused])

  // If a class swallows what follows an operator, the operator is one of that class's tokens. The
  // class's own finding stands for all such operators, or there'd be one for every two of them.
  is_left_to_class =
    left == :listed_operator and fused.is_class and (fused.is_operator or right.is_operator)
  (left.is_operator or right.is_operator) and not is_left_to_class
}

// The shortest examples so far, by the two rules that their finding is for.
type Shortest { runs: Map<(Size, Size), Run> = Map() }

fn Shortest.keep(edit self, key: (Size, Size), kinds: [Kind], pair: Pair) {
  edit run = @runs.get_or_insert_by(key, () => Run { tokens: pair.tokens() })
  keep_shorter(edit run.tokens, pair)
  if kinds[pair.left].is_class and kinds[pair.right].is_class {
    edit example = run.swallowed.get_or_insert_by(pair.overrun[0], () => pair.tokens())
    keep_shorter(edit example, pair)
  }
}

fn keep_shorter(edit tokens: List<Token>, pair: Pair) {
  if pair.size() < size_of(tokens) { tokens = pair.tokens() }
}

fn Shortest.in_order(self) -> List<Run> {
  @runs.entry_list().sorted_by(entry => entry.key).map(entry => entry.value)
}

fn any_operator(kinds: [Kind], tokens: [Token]) -> Bool {
  tokens.any(token => token.rule is some(at) and kinds[at].is_operator)
}

fn size_of(tokens: [Token]) -> Int { tokens.sum(token => token.chars.size) }

// What fuses with one keyword usually fuses with them all, so they count as one rule.
fn group_of(kinds: [Kind], at: Size) -> Size {
  if kinds[at] != :keyword { return at }
  kinds.find(:keyword) else panic("this rule is a keyword")
}

// Two tokens that fuse, with the rule of each. The second is `overrun` and then `ending`, and the
// first runs on through `overrun` to make a token of the rule `fused`.
type Pair {
  left: Size,
  right: Size,
  fused: Size,
  left_chars: [Char],
  overrun: [Char],
  ending: [Char],
}

fn Pair.size(self) -> Int { @left_chars.size + @overrun.size + @ending.size }

fn Pair.tokens(self) -> List<Token> {
  [Token { rule: @left, chars: @left_chars }, Token { rule: @right, chars: @overrun + @ending }]
}

// Two tokens fuse just when the first, and some start of the second, make a longer token.
fn each_fusing_pair(automaton: Automaton, kinds: [Kind], visit: fn(Pair)) {
  var known = Map<Size, List<Ending>>()
  for at, state in automaton.states {
    left = state.rule else continue
    for overrun in overruns(automaton, at) {
      begun = automaton.state_of(overrun.chars) else continue
      endings =
        known.get_or_insert_by(begun, () => endings_of(automaton, kinds, Place { state: begun }))
      for ending in endings {
        visit(Pair {
          left,
          right: ending.rule,
          fused: overrun.rule,
          left_chars: state.sample,
          overrun: overrun.chars,
          ending: ending.chars,
        })
      }
    }
  }
}

// What to add to the beginning of a token, to make it one of this rule's.
type Ending { rule: Size, chars: List<Char> }

// Each text that takes a token on to the next longer one. This ends, because a state that isn't a
// token is partway through a listed one.
fn overruns(automaton: Automaton, from: Size) -> List<Ending> {
  var found = List<Ending>(), pending = Deque<(Size, List<Char>)>()
  pending.push_back((from, []))
  while pending.pop_front() is some((at, chars)) {
    for char, next in automaton.states[at].next {
      if automaton.states[next].rule is some(rule) {
        found.push(Ending { rule, chars: chars + [char] })
      } else {
        pending.push_back((next, chars + [char]))
      }
    }
  }

  found
}

// A shortest ending for each rule that has one.
fn endings_of(automaton: Automaton, kinds: [Kind], from: Place) -> List<Ending> {
  var found = Map<Size, Ending>(), seen = Set.of([from]), pending = Deque<(Place, List<Char>)>()
  pending.push_back((from, []))
  while pending.pop_front() is some((place, chars)) {
    state = automaton.states[place.state]
    if state.rule is some(rule) and not found.has(group_of(kinds, rule)) {
      found[group_of(kinds, rule)] = Ending { rule, chars }
    }

    for char, _ in state.next {
      next = automaton.step(place, char) else continue
      if seen.add(next) { pending.push_back((next, chars + [char])) }
    }
  }

  found.values()
}

// Three dots can make "..." although no two of them fuse. Every beginning of a class's token is a
// token too, so what such a run makes is always a listed token, which ends in the run's last one.
fn longer_runs(design: Design, kinds: [Kind], automaton: Automaton) -> List<Run> {
  var runs = Set<List<Token>>()
  for (_, spelling) in design.listed() {
    for cut in 2..spelling.size {
      runs.extend(runs_through(design.rules, kinds, automaton, spelling[..cut], spelling[cut..]))
    }
  }

  runs.into_list().filter(run => any_operator(kinds, run)).map(tokens => Run { tokens })
}

// The runs whose last token begins with `tail` and whose others spell `head`. Leaves out those that
// are misread even without their first token, since a shorter run shows that.
fn runs_through(
  rules: [Rule],
  kinds: [Kind],
  automaton: Automaton,
  head: [Char],
  tail: [Char],
) -> List<List<Token>> {
  tokens = scanner.scan(rules, none, head).filter(token => token.rule is not none)
  if tokens.size < 2 or size_of(tokens) < head.size { return [] }

  var place = Place { state: automaton.state_of(tokens[1].chars) else panic("it's a token") }
  for token in tokens[2..] {
    place = automaton.begin_token(place, token.chars) else panic("the scanner read it this way")
  }

  place = automaton.begin_token(place, tail) else return []
  endings_of(automaton, kinds, place)
    .map(ending => tokens + [Token { rule: ending.rule, chars: tail + ending.chars }])
}

fn finding_for(rules: [Rule], kinds: [Kind], tokens: [Token], characters: CharSet) -> Finding {
  claim shows_its_title(rules, kinds, result)

  together = Probe { label: "together", texts: [tokens.flat_map(token => token.chars)] }
  example = Example.of(rules, separated(rules, tokens), together)
    else panic("together, the first token runs into the second")
  if example.first.tokens != tokens { panic("the searches only return whole tokens") }

  Finding { heading: :fusions, title: title_of(rules, kinds, tokens), characters, example }
}

// A space that a rule takes doesn't just separate tokens, so then each is scanned alone.
fn separated(rules: [Rule], tokens: [Token]) -> Probe {
  texts = tokens.map(token => token.chars)
  spaced = Probe { label: "apart", texts: [texts.join([' '])] }
  if spaced.tokens(rules) == tokens { spaced } else { Probe { label: "each alone", texts } }
}

fn title_of(rules: [Rule], kinds: [Kind], tokens: [Token]) -> Text {
  groups_keywords = any_operator(kinds, tokens)
  titles = tokens.map(token => {
    at = token.rule else panic("strays are left out")
    if groups_keywords and kinds[at] == :keyword { "a keyword" } else { rules[at].title() }
  })

  "{titles.join(" then ")} can fuse"
}
