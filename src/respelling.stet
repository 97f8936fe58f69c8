// Finds the texts that normalize to a token. There can be millions, so it follows each way to write
// the token's decomposed form a piece at a time, and joins the ways that have come to the same
// point.
import ./automaton { Automaton, Place }
import ./ucd { Form, Ucd }

// A way to write a character, with its decomposed form. `char` is none if normalization leaves it.
type Piece { written: List<Char>, parts: List<Char>, char: Char? }

pub type Pieces { form: Form, by_first_part: Map<Char, List<Piece>>, marks: Map<Char, Int> }

pub fn Pieces.load(form: Form) -> Pieces {
  var parts_of = Map<Char, List<Char>>(), stable = Set<Char>(), pieces = List<Piece>()
  for rewrite in Ucd.rewrites(form.decomposing()) {
    if rewrite.is_one_char() { parts_of[rewrite.char] = rewrite.normal.char_list() }
  }

  stable.extend(parts_of.keys())
  for rewrite in Ucd.rewrites(form) {
    char = rewrite.char
    pieces.push(Piece { written: rewrite.written.char_list(), parts: parts_of[char], char })
    if rewrite.is_one_char() { stable.swap_remove(char) }
  }

  for char in stable {
    pieces.push(Piece { written: [char], parts: parts_of[char], char: none })
  }

  Pieces {
    form,
    by_first_part: pieces.group_by(piece => piece.parts[0]),
    marks: Map.of_pairs(Ucd.marks()),
  }
}

// The plainest text that has one piece in one place. `rewritten` is that piece's character, if the
// piece writes it, whole or in parts, in a form that isn't normal.
pub data Respelling { text: List<Char>, rewritten: Char?, is_known_valid: Bool }

// The parts that are still to be written, and where the scanner is, if it has to accept the text.
type Point { left: List<Char>, place: Place? }
type Step { from: Point, piece: Piece, to: Point }

// The other ways to write a token, which has to be in normal form. With `must_be_valid`, only those
// count in which the scanner finds no stray.
pub fn Pieces.respell(
  self,
  automaton: Automaton,
  token: Str,
  must_be_valid: Bool,
) -> List<Respelling> {
  own = token.char_list()
  whole = Ucd.normalize(@form.decomposing(), token).char_list()
  start = Point { left: whole, place: if must_be_valid { Place {} } else { none } }
  steps = @steps_from(automaton, start)

  var before = Map<Point, List<Char>>(), after = Map<Point, List<Char>>()
  before[start] = []
  for step in steps {
    keep_plainer(edit before, step.to, before[step.from] + step.piece.written, own)
    if is_finished(automaton, step.to) { after[step.to] = [] }
  }

  // Any other spelling takes a step that the token's own doesn't, so one text for each step is
  // enough.
  var others = List<Respelling>()
  for step in reverse steps {
    ending = step.piece.written + (after.get(step.to) else continue)
    keep_plainer(edit after, step.from, ending, own)
    text = before[step.from] + ending
    if text != own {
      others.push(Respelling { text, rewritten: step.piece.char, is_known_valid: must_be_valid })
    }
  }

  others
}

fn is_finished(automaton: Automaton, point: Point) -> Bool {
  if point.place is some(place) and automaton.states[place.state].rule is none { return false }
  point.left.is_empty()
}

// A shorter text is plainer, and then one with fewer characters that aren't the token's own.
pub fn plainness(text: [Char], own: [Char]) -> (Int, Int, List<Char>) {
  others = text.filter(char => not own.has(char))
  (text.size, others.size, others)
}

fn keep_plainer(edit texts: Map<Point, List<Char>>, point: Point, text: [Char], own: [Char]) {
  edit kept = texts.get_or_insert(point, text)
  if plainness(text, own) < plainness(kept, own) { kept = text }
}

// Every step that can be reached. Those into a point come before those out of it.
fn Pieces.steps_from(self, automaton: Automaton, start: Point) -> List<Step> {
  var steps = List<Step>(), seen = Set.of([start]), pending: List<Point> = [start]
  while pending.pop() is some(from) {
    for piece in @beginning(from.left) {
      left = @without(from.left, piece.parts) else continue
      for place in places_after(automaton, from.place, piece.written) {
        to = Point { left, place }
        if seen.add(to) { pending.push(to) }
        steps.push(Step { from, piece, to })
      }
    }
  }

  steps.sorted_by(step => -step.from.left.size)
}

// Normalization sorts marks, so they may be written in any order. Trying all the orders of a tall
// stack of them would take too long, so a mark is moved ahead of at most this many.
const marks_passed = 3

// The pieces whose first part is near enough to the front to be written next.
fn Pieces.beginning(self, left: [Char]) -> List<Piece> {
  var pieces = List<Piece>()
  for at, part in left.first_items(marks_passed + 1) {
    if not @can_pass(part, left[..at]) { continue }

    pieces.push(Piece { written: [part], parts: [part], char: none })
    if @by_first_part.get(part) is some(others) { pieces.extend(others) }
  }

  pieces
}

// Returns none if these parts can't be the next to be written.
fn Pieces.without(self, whole: [Char], parts: [Char]) -> List<Char>? {
  var left = copy whole
  for part in parts {
    at = try left.find(part)
    if not @can_pass(part, left[..at]) { return none }
    left.remove(at)
  }

  left
}

fn Pieces.can_pass(self, part: Char, others: [Char]) -> Bool {
  others.all(other => @marks.has(part) and @marks.has(other) and @marks[other] != @marks[part])
}

// Each character may continue the scanner's token or begin the next.
fn places_after(automaton: Automaton, from: Place?, text: [Char]) -> List<Place?> {
  var places: List<Place> = [from else return [none]]
  for char in text {
    stand_in = automaton.alphabet.stand_in(char) else return []
    places = places.filter_map(place => automaton.step(place, stand_in))
      + places.filter_map(place => automaton.begin_token(place, [stand_in]))
  }

  places.map(place => some(place))
}
