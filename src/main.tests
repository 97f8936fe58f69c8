// These tests run the real main on a simulated machine. Those here are about its input, its
// output and --tables. command/ has a file for each other subject, which shares these helpers.
import server/scenarios { CommandResult, run_command, start_command }

const clean =
  "word class name\n  start a..z except q\n  continue a..z 0..9 _\noperators + -\nnormalize NFC"

pub fn with_tool(scene: fn()) {
  scenarios.run(main, autostart: false, files: [("clean", clean), ("latin1", [0xE9])], scene)
}

pub fn refusal(message: Str) -> CommandResult {
  CommandResult { exit_code: 2, stderr: "tokencheck: {message}\n" }
}

// Under NFKC, two of its names turn into the keyword.
const lambdas = """
  normalize NFKC
  word class name
    start λ μ U+1D6CC U+1D706
  keywords λ
  """

// Its one problem is that both classes start with ∂, ∇ and ∞.
const overlapping = """
  normalize NFC
  word class name
    start a..z ∂ ∇ ∞
    continue a..z
  operator class math
    start ∂ ∇ ∞ ∑
  """

const overlapping_tables = """
  <name> start: 29 characters in 4 ranges
    0061..007A 2202 2207 221E

  <name> continue: 26 characters in 1 range
    0061..007A

  <math> start: 4 characters in 4 ranges
    2202 2207 2211 221E
  """

test "a design is read from a file or from standard input" with scenarios {
  stdout = """
    0 problems, by Unicode {Ucd.version()} under NFC

    <name> start: 25 characters in 2 ranges
      0061..0070 0072..007A

    <name> continue: 37 characters in 3 ranges
      0030..0039 005F 0061..007A

    """

  with_tool(() => {
    expect run_command("clean") == CommandResult { stdout }
    expect run_command("", input: clean) == CommandResult { stdout }
    expect run_command("-", input: clean) == CommandResult { stdout }
  })
}

test "a design may have a byte-order mark and CR LF" with scenarios {
  input = "\u{FEFF}# Saved with CR LF.\r\nnormalize NFC\r\noperator class op\r\n  start + -\r\noperators +\r\n"
  stdout = """
    1 problem, by Unicode {Ucd.version()} under NFC

    == Overlaps ==

    operator "+" is also a <op>
      if operator wins  "+"  reads as  operator "+"
      if <op> wins      "+"  reads as  <op> "+"

    <op> start: 2 characters in 2 ranges
      002B 002D

    """

  with_tool(() => {
    expect run_command("", input: input) == CommandResult { exit_code: 1, stdout }
  })
}

test "a design that can't be read ends with 2" with scenarios {
  with_tool(() => {
    expect run_command("x") == refusal(`"x": no such file or folder`)
    expect run_command("latin1") == refusal("the design isn't UTF-8")
    expect run_command("", input: "") == refusal("the design has no tokens")
    expect run_command("", input: "\nstart a") == refusal(`line 2: "start" isn't under a class`)
  })
}

test "--tables prints only JSON" with scenarios {
  name = `{"name":"name","start":[[97,112],[114,122]],"continue":[[48,57],[95,95],[97,122]]}`
  stdout = "\{\"unicode\":\"{Ucd.version()}\",\"classes\":[{name}]}\n"
  with_tool(() => {
    expect run_command("--tables clean") == CommandResult { stdout }
  })
}

test "--tables joins neighbors, and leaves out exclusions and surrogates" with scenarios {
  design = """
    word class name
      except λ
      start α..ω U+D7FE..U+E001
      continue 0..9 except 5
      continue 5 α..ω
    operator class op
      start - + ,

    """

  name = `{"name":"name","start":[[945,954],[956,969],[55294,55295],[57344,57345]],`
    + `"continue":[[48,52],[54,57],[945,954],[956,969]]}`
  op = `{"name":"op","start":[[43,45]],"continue":[]}`
  stdout = "\{\"unicode\":\"{Ucd.version()}\",\"classes\":[{name},{op}]}\n"
  with_tool(() => {
    scenarios.write_file("my.tokens", design)
    expect run_command("--tables my.tokens") == CommandResult { stdout }
  })
}

test "a wholly accepted finding is counted, and left out with its heading" with scenarios {
  design = "normalize NFC\noperators - > ->\naccept operator \"-\" then operator \">\" can fuse"
  stdout = "0 problems and 1 accepted, by Unicode {Ucd.version()} under NFC\n"
  with_tool(() => {
    expect run_command("", input: design) == CommandResult { stdout }
  })
}

test "an accept line under a class ends it" with scenarios {
  input = """
    normalize NFC
    word class name
      start a..z
    accept NFC turns invalid text into <name>
      continue a..z
    """

  with_tool(() => {
    expect run_command("", input: input) == refusal(`line 5: "continue" isn't under a class`)
  })
}

test "accepting leaves the tables as they are" with scenarios {
  input = "{overlapping}\naccept <name> and <math> start with the same characters for Sm"
  stdout =
    "0 problems and 1 accepted, by Unicode {Ucd.version()} under NFC\n\n{overlapping_tables}\n"
  with_tool(() => {
    expect run_command("", input: input) == CommandResult { stdout }
    expect run_command("--tables", input: input) == run_command("--tables", input: overlapping)
  })
}

test "an overlap's character is held back, though another line accepts the title" with scenarios {
  input = """
    {overlapping}
    accept <name> and <math> start with the same characters for Sm except ∞
    accept <name> and <math> start with the same characters
    """

  stdout = """
    1 problem and 0 accepted, by Unicode {Ucd.version()} under NFC

    == Overlaps ==

    <name> and <math> start with the same characters
      1 character: 221E
      if <name> wins  "∞"  reads as  <name> "∞"
      if <math> wins  "∞"  reads as  <math> "∞"
      U+221E is INFINITY

    {overlapping_tables}

    """

  with_tool(() => {
    expect run_command("", input: input) == CommandResult { exit_code: 1, stdout }
  })
}

test "an `except` with no `for` before it is refused" with scenarios {
  input = """
    {overlapping}
    operators + = +=
    accept <name> and <math> start with the same characters except ∞
    """

  message = "\"except\" has no `for` before it. To hold characters back, write `for except`"
  with_tool(() => {
    expect run_command("", input: input) == refusal("line 8: {message}")
  })
}

test "`for except` accepts all but the characters after it" with scenarios {
  input = """
    {overlapping}
    operators + = +=
    accept <name> and <math> start with the same characters for except ∞
    accept operator "+" then operator "=" can fuse for except ∞
    """

  stdout = """
    2 problems and 0 accepted, by Unicode {Ucd.version()} under NFC

    == Overlaps ==

    <name> and <math> start with the same characters
      1 character: 221E
      if <name> wins  "∞"  reads as  <name> "∞"
      if <math> wins  "∞"  reads as  <math> "∞"
      U+221E is INFINITY

    == Fusions ==

    operator "+" then operator "=" can fuse
      apart     "+ ="  reads as  operator "+", operator "="
      together  "+="   reads as  operator "+="

    == Unused accept lines ==

    line 9: operator "+" then operator "=" can fuse

    {overlapping_tables}

    """

  with_tool(() => {
    expect run_command("", input: input) == CommandResult { exit_code: 1, stdout }
  })
}

test "a change and a spelling show only what's left over" with scenarios {
  input = """
    {lambdas}
    accept NFKC turns <name> into keyword for U+1D6CC
    accept NFKC turns invalid text into white space for Zs
    accept NFKC turns invalid text into <name>
    accept NFKC turns invalid text into keyword for L
    accept keyword "λ" has other spellings under NFKC for U+1D6CC..U+1D77A
    """

  stdout = """
    2 problems and 3 accepted, by Unicode {Ucd.version()} under NFKC

    == Normalization ==

    NFKC turns <name> into keyword
      1 character: 1D706
      as written  "𝜆"  reads as  <name> "𝜆"
      after NFKC  "λ"  reads as  keyword "λ"
      U+1D706 is MATHEMATICAL ITALIC SMALL LAMDA
      U+03BB is GREEK SMALL LETTER LAMDA

    == Spellings ==

    keyword "λ" has other spellings under NFKC
      1 character: 1D7B4
      as written  "𝞴"  reads as  stray "𝞴"
      after NFKC  "λ"  reads as  keyword "λ"
      U+1D7B4 is MATHEMATICAL SANS-SERIF BOLD ITALIC SMALL LAMDA
      U+03BB is GREEK SMALL LETTER LAMDA

    <name> start: 4 characters in 3 ranges
      03BB..03BC 1D6CC 1D706

    """

  with_tool(() => {
    expect run_command("", input: input) == CommandResult { exit_code: 1, stdout }
  })
}

test "a fusion shows only what's left over" with scenarios {
  input = """
    normalize NFC
    word class name
      start x
      continue x \u{2032} \u{2033}
    operator class postfix
      start ! \u{2032} \u{2033}
    accept <name> then <postfix> can fuse for \u{2032}
    """

  stdout = """
    1 problem and 0 accepted, by Unicode {Ucd.version()} under NFC

    == Fusions ==

    <name> then <postfix> can fuse
      1 character: 2033
      apart     "x \u{2033}"  reads as  <name> "x", <postfix> "\u{2033}"
      together  "x\u{2033}"   reads as  <name> "x\u{2033}"
      U+2033 is DOUBLE PRIME

    <name> start: 1 character in 1 range
      0078

    <name> continue: 3 characters in 2 ranges
      0078 2032..2033

    <postfix> start: 3 characters in 2 ranges
      0021 2032..2033

    """

  with_tool(() => {
    expect run_command("", input: input) == CommandResult { exit_code: 1, stdout }
  })
}

test "titles are compared word by word, and unused lines follow the findings" with scenarios {
  input = """
    normalize NFC
    accept operator "-" then operator ">" can fuse
    operators - > -> = == '#' '#='
    accept   operator "#"  then operator "=" can fuse
    accept operator "#" then operator "==" can fuse
    accept operator "=" then operator "=" can fuse
    accept operator "=" then operator "==" can fuse for =
    accept operator "=" then operator "=="
    """

  stdout = """
    1 problem and 4 accepted, by Unicode {Ucd.version()} under NFC

    == Fusions ==

    operator "=" then operator "==" can fuse
      apart     "= =="  reads as  operator "=", operator "=="
      together  "==="   reads as  operator "==", operator "="

    == Unused accept lines ==

    line 7: operator "=" then operator "==" can fuse
    line 8: operator "=" then operator "=="

    """

  with_tool(() => {
    expect run_command("", input: input) == CommandResult { exit_code: 1, stdout }
  })
}

test "unused lines come before the tables, and aren't problems" with scenarios {
  title = "<name> and <math> start with the same characters"
  input = """
    {overlapping}
    accept {title} for ∂..∇
    accept {title} for ∑
    accept {title} for U+221E
    """

  stdout = """
    0 problems and 1 accepted, by Unicode {Ucd.version()} under NFC

    == Unused accept lines ==

    line 8: {title}

    {overlapping_tables}

    """

  with_tool(() => {
    expect run_command("", input: input) == CommandResult { stdout }
  })
}

test "--accept lists what's left over and isn't held back" with scenarios {
  input = """
    {lambdas}
    accept NFKC turns <name> into keyword for U+1D6CC except U+1D706
    accept NFKC turns invalid text into <name> for U+1D6CD except µ
    accept NFKC turns invalid text into keyword
    """

  stdout = """

    accept NFKC turns invalid text into white space for U+00A0 U+2000..U+200A U+202F U+205F U+3000
    accept NFKC turns invalid text into <name> for U+1D707 U+1D741 U+1D77B U+1D7B5
    accept keyword "λ" has other spellings under NFKC for U+1D6CC U+1D706 U+1D740 U+1D77A U+1D7B4

    """

  with_tool(() => {
    expect run_command("--accept", input: input) == CommandResult { stdout }
  })
}

test "--accept covers both of the default forms" with scenarios {
  input = "keywords K\n"
  stdout = """

    accept NFC turns invalid text into keyword for U+212A
    accept NFKC turns invalid text into white space for U+00A0 U+2000..U+200A U+202F U+205F U+3000
    accept NFKC turns invalid text into keyword for U+1D37 U+212A U+24C0 U+FF2B U+1D40A U+1D43E U+1D472 U+1D4A6 U+1D4DA U+1D50E U+1D542 U+1D576 U+1D5AA U+1D5DE U+1D612 U+1D646 U+1D67A U+1F13A
    accept NFKC turns invalid text into token sequence for U+33CD
    accept keyword "K" has other spellings under NFC for U+212A
    accept keyword "K" has other spellings under NFKC for U+1D37 U+212A U+24C0 U+FF2B U+1D40A U+1D43E U+1D472 U+1D4A6 U+1D4DA U+1D50E U+1D542 U+1D576 U+1D5AA U+1D5DE U+1D612 U+1D646 U+1D67A U+1F13A

    """

  with_tool(() => {
    expect run_command("--accept", input: input) == CommandResult { stdout }
  })
}

test "--accept prints one line for findings that share a title" with scenarios {
  input = """
    normalize NFC
    keywords a b
    operators . a.. b.. - > ->
    """

  stdout = """

    accept operator "-" then operator ">" can fuse
    accept a keyword then operator "." then operator "." can fuse

    """

  with_tool(() => {
    expect run_command("--accept", input: input) == CommandResult { stdout }
  })
}

test "--accept leaves out a line that would have no characters, and then prints nothing"
    with scenarios {
  input = "{overlapping}\naccept <name> and <math> start with the same characters for ∂ ∇ except ∞"
  with_tool(() => {
    expect run_command("--accept", input: input) == CommandResult {}
    expect run_command("--accept clean") == CommandResult {}
  })
}

test "--accept is refused with --tables" with scenarios {
  with_tool(() => {
    expect run_command("--accept --tables clean")
      == refusal("--accept and --tables can't be used together (see --help)")
  })
}

test "what --accept prints can be appended, whatever is in the titles" with scenarios {
  tokens = `keywords for except U+0020 U+0009 U+2028 U+3000`
    + "\n"
    + `operators '#' '##' " "" \ \\ ' U+0338`
  design = "word class for\nstart a..z\ncontinue a..z '#'\n{tokens}"
  with_tool(() => {
    problems = run_command("", input: design).stdout.cut(' ').0
    added = run_command("--accept", input: design).stdout
    after = run_command("", input: design + added)
    expect after.exit_code == 0 and not after.stdout.contains("==")
    expect after.stdout.starts_with("0 problems and {problems} accepted,")
    expect run_command("--accept", input: design + added) == CommandResult {}
  })
}

test "an edit that adds a character to an accepted finding is reported" with scenarios {
  with_tool(() => {
    added = run_command("--accept", input: overlapping).stdout
    after = run_command("", input: overlapping.replace("a..z ∂", "a..z ∑ ∂") + added)
    expect after.exit_code == 1 and after.stdout.contains("\n  1 character: 2211\n")
  })
}

test "accepted headings are counted and left out, and the others stay" with scenarios {
  input = """
    {lambdas}
    operators - > ->
    accept all Normalization
    accept all Spellings
    """

  stdout = """
    1 problem and 6 accepted, by Unicode {Ucd.version()} under NFKC

    == Fusions ==

    operator "-" then operator ">" can fuse
      apart     "- >"  reads as  operator "-", operator ">"
      together  "->"   reads as  operator "->"

    <name> start: 4 characters in 3 ranges
      03BB..03BC 1D6CC 1D706

    """

  with_tool(() => {
    expect run_command("", input: input) == CommandResult { exit_code: 1, stdout }
  })
}

test "a finding counts once, however many lines accept it, and empty headings are unused"
    with scenarios {
  input = """
    accept all Fusions
    {overlapping}
    operators + = +=
    accept  all  Spellings
    accept <name> and <math> start with the same characters for ∂
    accept all Overlaps
    accept <name> and <math> start with the same characters for ∑
    accept all Overlaps
    accept all Normalization
    """

  stdout = """
    0 problems and 2 accepted, by Unicode {Ucd.version()} under NFC

    == Unused accept lines ==

    line 9: all Spellings
    line 12: <name> and <math> start with the same characters
    line 14: all Normalization

    {overlapping_tables}

    """

  with_tool(() => {
    expect run_command("", input: input) == CommandResult { stdout }
  })
}

test "--accept prints titles for what the accepted headings leave" with scenarios {
  input = """
    {lambdas}
    operators - > ->
    accept all Normalization
    """

  stdout = """

    accept keyword "λ" has other spellings under NFKC for U+1D6CC U+1D706 U+1D740 U+1D77A U+1D7B4
    accept operator "-" then operator ">" can fuse

    """

  with_tool(() => {
    expect run_command("--accept", input: input) == CommandResult { stdout }
  })
}

test "a heading with no finding accepts nothing" with scenarios {
  input = """
    normalize NFC
    operators - > ->
    accept all Overlaps
    """

  stdout = """
    1 problem and 0 accepted, by Unicode {Ucd.version()} under NFC

    == Fusions ==

    operator "-" then operator ">" can fuse
      apart     "- >"  reads as  operator "-", operator ">"
      together  "->"   reads as  operator "->"

    == Unused accept lines ==

    line 3: all Overlaps

    """

  with_tool(() => {
    expect run_command("", input: input) == CommandResult { exit_code: 1, stdout }
  })
}

test "`accept all` is refused without just one heading" with scenarios {
  message = "`accept all` needs just one heading: Overlaps, Normalization, Spellings or Fusions"
  design = "normalize NFC\noperators - > ->"
  with_tool(() => {
    expect run_command("", input: "{design}\naccept all fusions") == refusal("line 3: {message}")
    expect run_command("--tables", input: "{design}\naccept all Normalization for L")
      == refusal("line 3: {message}")
    expect run_command("", input: "normalize NFC\naccept all\noperators - > ->")
      == refusal("line 2: {message}")
  })
}

test "a character that's held back is shown, though its heading is accepted" with scenarios {
  title = "<name> and <math> start with the same characters"
  input = "{overlapping}\naccept all Overlaps\naccept {title} for except ∞"
  with_tool(() => {
    checked = run_command("", input: input)
    expect checked.exit_code == 1 and checked.stdout.starts_with("1 problem and 0 accepted,")
    expect checked.stdout.contains("{title}\n  1 character: 221E\n  if <name> wins  \"∞\"")
    expect run_command("--accept", input: input) == CommandResult {}
  })
}

test "a reader that goes away ends the tool with 141" with scenarios {
  with_tool(() => {
    process = start_command("clean")
    process.close_output()
    expect process.wait_for_exit(1m) == 141
  })
}
