// Sorts characters into cells, so that no rule of a design tells two of one cell apart.
import ./charset { CharSet, Range }
import ./design { Design }
import ./show

pub type Alphabet {
  pub readonly cells: Map<Char, CharSet>,  // By their stand-ins, with the plainest first.
  spans: List<(Range, Char)>,              // Every cell's ranges, in order, each with its stand-in.
}

// Each character of a listed token has a cell to itself. One that no rule uses is in no cell.
pub fn Alphabet.of(design: Design) -> Alphabet {
  listed = Set.of(design.listed().flat_map(((_, spelling)) => spelling)).keys()
  tables = design.classes().flat_map(((_, class)) => {
    both: List<CharSet> = [class.start, class.rest]
    both
  })

  used: List<Range> = tables.flat_map(members => members.ranges)
  others = CharSet.of(used).without(CharSet.of_chars(listed))
  cells = by_plainest(listed.map(char => CharSet.of_chars([char])) + split(others, tables))

  var spans = List<(Range, Char)>()
  for stand_in, cell in cells {
    for range in cell.ranges { spans.push((range, stand_in)) }
  }

  Alphabet { cells, spans: spans.sorted_by(((range, _)) => range.first) }
}

// The plainest character of this one's cell.
pub fn Alphabet.stand_in(self, char: Char) -> Char? {
  (range, stand_in) = try @spans.get(@spans.partition_point(span => span.0.last < Int(char)))
  if range.first <= Int(char) { stand_in } else { none }
}

// All the characters that these stand in for.
pub fn Alphabet.members(self, stand_ins: Set<Char>) -> CharSet {
  CharSet.of(stand_ins.keys().flat_map(char => @cells[char].ranges))
}

// Cuts a set into parts that are each wholly inside or wholly outside every divider.
pub fn split(members: CharSet, dividers: [CharSet]) -> List<CharSet> {
  var parts: List<CharSet> = [members]
  for divider in dividers {
    halves =
      parts.map(part => part.intersection(divider)) + parts.map(part => part.without(divider))
    parts = halves.filter(part => not part.is_empty())
  }

  parts
}

// Files each set under its plainest character, with the plainest of those first.
pub fn by_plainest(sets: [CharSet]) -> Map<Char, CharSet> {
  named = sets.filter_map(members => show.plainest(members).map(char => (char, members)))
  Map.of_pairs(named.sorted_by(((char, _)) => show.plainness(char)))
}
