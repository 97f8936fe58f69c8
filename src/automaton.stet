// Sorts all possible beginnings of tokens into a few states. Texts in one state are the same rule's
// token, or nobody's, and stay alike whatever is added to them. So a search that tries one text for
// each state has tried them all.
import ./alphabet { Alphabet }
import ./design { Design, Pattern, Rule }
import ./scanner { Match }

pub data State {
  sample: List<Char>,   // A shortest text that leads here.
  rule: Size?,          // The rule whose token that text is.
  classes: List<Size>,  // The rules of all the classes that match it.
  next: Map<Char, Size>,
}

// The first state is that of the empty text.
pub type Automaton { pub readonly alphabet: Alphabet, pub readonly states: List<State> }

// The rules that could still match a text, and its size as far as that matters to them.
type Progress { rules: List<Size>, size: Size }

pub fn Automaton.of(design: Design) -> Automaton {
  letters = Alphabet.of(design)
  chars = letters.cells.keys()
  start = Progress { rules: List.filled_by(design.rules.size, at => Size(at)), size: 0 }
  var positions = Map<Progress, Size>(), pending = Deque<(Progress, List<Char>)>()
  positions[start] = 0
  pending.push_back((start, []))

  var states = List<State>()
  while pending.pop_front() is some((progress, sample)) {
    var next = Map<Char, Size>()
    for char in chars {
      after = advance(design.rules, progress, char) else continue
      if not positions.has(after) {
        positions[after] = positions.size
        pending.push_back((after, sample + [char]))
      }

      next[char] = positions.get(after) else panic("it was just added")
    }

    rule = progress.rules.first_where(at => is_complete(design.rules[at].pattern, progress.size))
    classes = progress.rules.filter(at => design.rules[at].pattern is :class(_))
    states.push(State { sample, rule, classes, next })
  }

  Automaton { alphabet: letters, states }
}

// Returns none if no token begins with the text.
pub fn Automaton.state_of(self, text: [Char]) -> Size? {
  var state: Size = 0
  for char in text { state = try @after(state, char) }
  state
}

fn Automaton.after(self, state: Size?, char: Char) -> Size? {
  try @states[try state].next.get(try @alphabet.stand_in(char))
}

// The rules of the classes that match the whole text.
pub fn Automaton.classes_of(self, text: Str) -> List<Size> {
  if @state_of(text.char_list()) is some(at) { @states[at].classes } else { [] }
}

// Two texts can be read alike until more is added, if classes overlap or one text ends in a space.
// Returns short endings, made of `chars`, that make the first a token of some class, and don't make
// the second one.
pub fn Automaton.telling_endings(self, first: Str, second: Str, chars: [Char]) -> List<Text> {
  // The scanner skips a space that begins no token, such as the one that ´ gets under NFKC.
  unspaced = if @state_of([' ']) is none { second.trim_prefix(" ") } else { second }
  classes = @classes_of(first)
  if classes.is_empty() or classes == @classes_of(unspaced) { return [] }

  start = @state_of(first.char_list()) else panic("a class matches it")
  var endings = List<Text>(), seen = Set<(Size, Size?)>(), pending = Deque<(Size, Size?, Text)>()
  pending.push_back((start, @state_of(unspaced.char_list()), ""))
  while pending.pop_front() is some((at, other, ending)) {
    for char in chars {
      next = @after(at, char) else continue
      class = @states[next].classes.first() else continue
      other_next = @after(other, char)
      is_alike = other_next is some(state) and @states[state].classes.first() == class
      if @states[next].rule == class and not is_alike {
        endings.push("{ending}{char}")
      } else if seen.add((next, other_next)) {
        pending.push_back((next, other_next, "{ending}{char}"))
      }
    }
  }

  endings
}

// The rules of the tokens that the scanner finds in any text, with none for a stray. Unlike the
// scanner, this takes no longer if there are many rules, so a search can sift its tries with it.
pub fn Automaton.rules_in(self, text: [Char]) -> List<Size?> {
  var rules = List<Size?>(), at = 0
  while at < text.size {
    found = @longest_match(text[at..])
    if found.rule is not none or text[at] != ' ' { rules.push(found.rule) }
    at += found.size
  }

  rules
}

fn Automaton.longest_match(self, text: [Char]) -> Match {
  var best = Match { rule: none, size: 1 }, state: Size = 0
  for at, char in text {
    state = @after(state, char) else break
    if @states[state].rule is some(rule) { best = Match { rule, size: at + 1 } }
  }

  best
}

// A point in a run of tokens that are written with no spaces. `state` is that of the last token so
// far. `rivals` are those of the texts from the start of each earlier token: if one of those became
// a token, it would be the longer match, and the run would be misread.
pub data Place { state: Size = 0, rivals: List<Size> = [] }

// Adds a character to the last token. Returns none if it can't be one now, or the run is misread.
pub fn Automaton.step(self, place: Place, char: Char) -> Place? {
  state = try @states[place.state].next.get(char)
  var rivals = List<Size>()
  for rival in place.rivals {
    next = @states[rival].next.get(char) else continue
    if @states[next].rule is not none { return none }
    rivals.push(next)
  }

  Place { state, rivals }
}

// Ends the last token, and begins another with this text.
pub fn Automaton.begin_token(self, take place: Place, text: [Char]) -> Place? {
  if @states[place.state].rule is none { return none }

  place.rivals.push(replace(edit place.state, 0))
  for char in text { place = try @step(place, char) }
  place
}

fn advance(rules: [Rule], progress: Progress, char: Char) -> Progress? {
  left = progress.rules.filter(at => allows(rules[at].pattern, progress.size, char))
  if left.is_empty() { return none }

  // A class only cares whether the first character has been read.
  is_counting = left.any(at => rules[at].pattern is :listed(_))
  Progress { rules: left, size: if is_counting { progress.size + 1 } else { 1 } }
}

fn allows(pattern: Pattern, at: Size, char: Char) -> Bool {
  match pattern {
    :listed(spelling) => at < spelling.size and spelling[at] == char
    :class(class) => if at == 0 { class.start.has(char) } else { class.rest.has(char) }
  }
}

fn is_complete(pattern: Pattern, size: Size) -> Bool {
  if pattern is :listed(spelling) { size == spelling.size } else { size > 0 }
}
