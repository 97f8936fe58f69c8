// Accept lines that give a finding's title.
import server/scenarios { CommandResult, run_command }
import /src/main { lambdas, overlapping, overlapping_tables, refusal, with_tool }
import /src/ucd { Ucd }

test "a wholly accepted finding is counted, and left out with its heading" with scenarios {
  design = "normalize NFC\noperators - > ->\naccept operator \"-\" then operator \">\" can fuse"
  stdout = "0 problems and 1 accepted, by Unicode {Ucd.version()} under NFC\n"
  with_tool(() => {
    expect run_command("", input: design) == CommandResult { stdout }
  })
}

test "an accept line under a class ends it" with scenarios {
  input = """
    normalize NFC
    word class name
      start a..z
    accept NFC turns invalid text into <name>
      continue a..z
    """

  with_tool(() => {
    expect run_command("", input: input) == refusal(`line 5: "continue" isn't under a class`)
  })
}

test "accepting leaves the tables as they are" with scenarios {
  input = "{overlapping}\naccept <name> and <math> start with the same characters for Sm"
  stdout =
    "0 problems and 1 accepted, by Unicode {Ucd.version()} under NFC\n\n{overlapping_tables}\n"
  with_tool(() => {
    expect run_command("", input: input) == CommandResult { stdout }
    expect run_command("--tables", input: input) == run_command("--tables", input: overlapping)
  })
}

test "an overlap's character is held back, though another line accepts the title" with scenarios {
  input = """
    {overlapping}
    accept <name> and <math> start with the same characters for Sm except ∞
    accept <name> and <math> start with the same characters
    """

  stdout = """
    1 problem and 0 accepted, by Unicode {Ucd.version()} under NFC

    == Overlaps ==

    <name> and <math> start with the same characters
      1 character: 221E
      if <name> wins  "∞"  reads as  <name> "∞"
      if <math> wins  "∞"  reads as  <math> "∞"
      U+221E is INFINITY

    {overlapping_tables}

    """

  with_tool(() => {
    expect run_command("", input: input) == CommandResult { exit_code: 1, stdout }
  })
}

test "an `except` with no `for` before it is refused" with scenarios {
  input = """
    {overlapping}
    operators + = +=
    accept <name> and <math> start with the same characters except ∞
    """

  message = "\"except\" has no `for` before it. To hold characters back, write `for except`"
  with_tool(() => {
    expect run_command("", input: input) == refusal("line 8: {message}")
  })
}

test "`for except` accepts all but the characters after it" with scenarios {
  input = """
    {overlapping}
    operators + = +=
    accept <name> and <math> start with the same characters for except ∞
    accept operator "+" then operator "=" can fuse for except ∞
    """

  stdout = """
    2 problems and 0 accepted, by Unicode {Ucd.version()} under NFC

    == Overlaps ==

    <name> and <math> start with the same characters
      1 character: 221E
      if <name> wins  "∞"  reads as  <name> "∞"
      if <math> wins  "∞"  reads as  <math> "∞"
      U+221E is INFINITY

    == Fusions ==

    operator "+" then operator "=" can fuse
      apart     "+ ="  reads as  operator "+", operator "="
      together  "+="   reads as  operator "+="

    == Unused accept lines ==

    line 9: operator "+" then operator "=" can fuse

    {overlapping_tables}

    """

  with_tool(() => {
    expect run_command("", input: input) == CommandResult { exit_code: 1, stdout }
  })
}

test "a change and a spelling show only what's left over" with scenarios {
  input = """
    {lambdas}
    accept NFKC turns <name> into keyword for U+1D6CC
    accept NFKC turns invalid text into white space for Zs
    accept NFKC turns invalid text into <name>
    accept NFKC turns invalid text into keyword for L
    accept keyword "λ" has other spellings under NFKC for U+1D6CC..U+1D77A
    """

  stdout = """
    2 problems and 3 accepted, by Unicode {Ucd.version()} under NFKC

    == Normalization ==

    NFKC turns <name> into keyword
      1 character: 1D706
      as written  "𝜆"  reads as  <name> "𝜆"
      after NFKC  "λ"  reads as  keyword "λ"
      U+1D706 is MATHEMATICAL ITALIC SMALL LAMDA
      U+03BB is GREEK SMALL LETTER LAMDA

    == Spellings ==

    keyword "λ" has other spellings under NFKC
      1 character: 1D7B4
      as written  "𝞴"  reads as  stray "𝞴"
      after NFKC  "λ"  reads as  keyword "λ"
      U+1D7B4 is MATHEMATICAL SANS-SERIF BOLD ITALIC SMALL LAMDA
      U+03BB is GREEK SMALL LETTER LAMDA

    <name> start: 4 characters in 3 ranges
      03BB..03BC 1D6CC 1D706

    """

  with_tool(() => {
    expect run_command("", input: input) == CommandResult { exit_code: 1, stdout }
  })
}

test "a fusion shows only what's left over" with scenarios {
  input = """
    normalize NFC
    word class name
      start x
      continue x \u{2032} \u{2033}
    operator class postfix
      start ! \u{2032} \u{2033}
    accept <name> then <postfix> can fuse for \u{2032}
    """

  stdout = """
    1 problem and 0 accepted, by Unicode {Ucd.version()} under NFC

    == Fusions ==

    <name> then <postfix> can fuse
      1 character: 2033
      apart     "x \u{2033}"  reads as  <name> "x", <postfix> "\u{2033}"
      together  "x\u{2033}"   reads as  <name> "x\u{2033}"
      U+2033 is DOUBLE PRIME

    <name> start: 1 character in 1 range
      0078

    <name> continue: 3 characters in 2 ranges
      0078 2032..2033

    <postfix> start: 3 characters in 2 ranges
      0021 2032..2033

    """

  with_tool(() => {
    expect run_command("", input: input) == CommandResult { exit_code: 1, stdout }
  })
}

test "titles are compared word by word, and unused lines follow the findings" with scenarios {
  input = """
    normalize NFC
    accept operator "-" then operator ">" can fuse
    operators - > -> = == '#' '#='
    accept   operator "#"  then operator "=" can fuse
    accept operator "#" then operator "==" can fuse
    accept operator "=" then operator "=" can fuse
    accept operator "=" then operator "==" can fuse for =
    accept operator "=" then operator "=="
    """

  stdout = """
    1 problem and 4 accepted, by Unicode {Ucd.version()} under NFC

    == Fusions ==

    operator "=" then operator "==" can fuse
      apart     "= =="  reads as  operator "=", operator "=="
      together  "==="   reads as  operator "==", operator "="

    == Unused accept lines ==

    line 7: operator "=" then operator "==" can fuse
    line 8: operator "=" then operator "=="

    """

  with_tool(() => {
    expect run_command("", input: input) == CommandResult { exit_code: 1, stdout }
  })
}

test "unused lines come before the tables, and aren't problems" with scenarios {
  title = "<name> and <math> start with the same characters"
  input = """
    {overlapping}
    accept {title} for ∂..∇
    accept {title} for ∑
    accept {title} for U+221E
    """

  stdout = """
    0 problems and 1 accepted, by Unicode {Ucd.version()} under NFC

    == Unused accept lines ==

    line 8: {title}

    {overlapping_tables}

    """

  with_tool(() => {
    expect run_command("", input: input) == CommandResult { stdout }
  })
}
