import ./helpers { design_of }

test "the answer for a stray isn't reused for a space, though no rule has either" {
  automaton = Automaton.of(design_of("word class name / start x"))
  var leads = Leads.of(automaton, :nfkc, CharSet.of_chars(['x']), CharSet.of([]), [], are_own: true)
  expect leads.best(automaton, Rewrite { char: '²', written: "²", normal: "2" }, []) is none
  expect leads.best(automaton, Rewrite { char: '\u{A0}', written: "\u{A0}", normal: " " }, [])
    == Frame { lead: "x" }
}
