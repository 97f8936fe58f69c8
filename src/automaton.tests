import ./helpers { design_of, short_texts }
import ./show

test "a million characters come down to the few that differ" {
  design = design_of("word class name / start L / continue L Nd / keywords if / operators ->")
  expect show.plain(Alphabet.of(design).cells.keys()) == "afi0->"
  expect Automaton.of(design).states.map(state => show.plain(state.sample))
    == ["", "a", "i", "-", "if", "->"]
}

test "a text's state has the rule that the scanner gives it" (picks: List<u8>) {
  design = design_of(
    "word class n / start a b / continue a + / operator class o / start + a / continue + b"
      + " / keywords ab aa / operators ++a b+"
  )

  text = picks.first_items(5).map(pick => ['a', 'b', '+'][Int(pick) % 3])
  automaton = Automaton.of(design)
  rule = if automaton.state_of(text) is some(at) { automaton.states[at].rule } else { none }
  expect rule == if scanner.scan(design.rules, none, text) is [only] { only.rule } else { none }
}

test "any short text's rules are those that the scanner finds" {
  design = design_of(
    "word class n / start a..z / continue a..z + / keywords ab / operators + +++ +a / "
      + each("", "operator class o / start a + / continue U+0020", "word class gap / start Zs")
  )

  automaton = Automaton.of(design)
  for text in short_texts("abz+ ?".char_list(), 5) {
    expect automaton.rules_in(text)
      == scanner.scan(design.rules, none, text).map(token => token.rule)
  }
}
