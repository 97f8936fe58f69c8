import ./helpers { design_of }

fn tables_with(design: Design, char: Char) -> List<(Bool, Bool)> {
  design.rules.map(rule => match rule.pattern {
    :class(class) => (class.start.has(char), class.rest.has(char))
    :listed(spelling) => (spelling[0] == char, spelling[1..].has(char))
  })
}

test "every character that a rule uses has a stand-in that the rules treat alike" {
  design = design_of(
    "word class n / start L / continue L Mn Nd / except λ / operator class o / start S α..ω"
      + " / continue U+10FFFF / keywords if / operators ->"
  )

  alphabet = Alphabet.of(design)
  for code in 0..=0x10FFFF {
    char = Char.of(u32(code)) else continue
    expect tables_with(design, char) == tables_with(design, alphabet.stand_in(char) else '\n')
  }
}
