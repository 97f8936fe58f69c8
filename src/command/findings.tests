// How the report shows each kind of finding.
import server/scenarios { CommandResult, run_command }
import /src/main { with_tool }
import /src/ucd { Ucd }

const small: [u8] = embed "../../examples/small.tokens"

test "README.md's first example runs as shown" with scenarios {
  stdout = """
    3 problems, by Unicode {Ucd.version()} under NFC

    == Fusions ==

    operator "-" then operator ">" can fuse
      apart     "- >"  reads as  operator "-", operator ">"
      together  "->"   reads as  operator "->"

    <name> then operator "-" can fuse
      apart     "a -"  reads as  <name> "a", operator "-"
      together  "a-"   reads as  <name> "a-"

    <name> then operator "->" can fuse
      apart     "a ->"  reads as  <name> "a", operator "->"
      together  "a->"   reads as  <name> "a-", operator ">"

    <name> start: 26 characters in 1 range
      0061..007A

    <name> continue: 27 characters in 2 ranges
      002D 0061..007A

    """

  with_tool(() => {
    scenarios.write_file("small.tokens", small)
    expect run_command("small.tokens") == CommandResult { exit_code: 1, stdout }
  })
}

test "a problem is shown with its two readings, and ends the run with 1" with scenarios {
  input = "word class name\nstart α..δ\noperator class math\nstart γ..ε\nnormalize NFD"
  stdout = """
    1 problem, by Unicode {Ucd.version()} under NFD

    == Overlaps ==

    <name> and <math> start with the same characters
      2 characters: 03B3..03B4
      if <name> wins  "γ"  reads as  <name> "γ"
      if <math> wins  "γ"  reads as  <math> "γ"
      U+03B3 is GREEK SMALL LETTER GAMMA

    <name> start: 4 characters in 1 range
      03B1..03B4

    <math> start: 3 characters in 1 range
      03B3..03B5

    """

  with_tool(() => {
    expect run_command("", input: input) == CommandResult { exit_code: 1, stdout }
    expect run_command("--tables", input: input).exit_code == 0
  })
}

test "--all lists the characters that a long list leaves out" with scenarios {
  input = "normalize NFC\nword class few\n  start a c e g i k m\nword class name\n  start a..z\n"
  stdout = """
    1 problem, by Unicode {Ucd.version()} under NFC

    == Overlaps ==

    <few> and <name> start with the same characters
      7 characters: 0061 0063 0065 0067 0069 006B and more (see --all)
      if <few> wins   "a"  reads as  <few> "a"
      if <name> wins  "a"  reads as  <name> "a"

    <few> start: 7 characters in 7 ranges
      0061 0063 0065 0067 0069 006B 006D

    <name> start: 26 characters in 1 range
      0061..007A

    """

  with_tool(() => {
    expect run_command("", input: input) == CommandResult { exit_code: 1, stdout }
    expect run_command("--all", input: input)
      == CommandResult { exit_code: 1, stdout: stdout.replace("and more (see --all)", "006D") }
  })
}

test "a mark that composes with a class's start is reported, and so is what they make"
    with scenarios {
  input = "normalize NFC\noperator class op\n  start =\n  continue U+0338\n"
  stdout = """
    2 problems, by Unicode {Ucd.version()} under NFC

    == Normalization ==

    NFC turns <op> into invalid text, after the start of <op>
      1 character: 0338
      as written  "=\\u\{0338}"  reads as  <op> "=\\u\{0338}"
      after NFC   "≠"          reads as  stray "≠"
      U+0338 is COMBINING LONG SOLIDUS OVERLAY
      U+2260 is NOT EQUAL TO

    NFC turns <op> into invalid text, when a character is written in parts
      1 character: 2260
      as written  "=\\u\{0338}"  reads as  <op> "=\\u\{0338}"
      after NFC   "≠"          reads as  stray "≠"
      U+0338 is COMBINING LONG SOLIDUS OVERLAY
      U+2260 is NOT EQUAL TO

    <op> start: 1 character in 1 range
      003D

    <op> continue: 1 character in 1 range
      0338

    """

  with_tool(() => {
    expect run_command("", input: input) == CommandResult { exit_code: 1, stdout }
  })
}

test "an operator that normalization changes is under two headings, before the fusions"
    with scenarios {
  input = "normalize NFD\noperators ≠ . ...\n"
  stdout = """
    4 problems, by Unicode {Ucd.version()} under NFD

    == Normalization ==

    NFD turns operator into invalid text
      1 character: 2260
      as written  "≠"          reads as  operator "≠"
      after NFD   "=\\u\{0338}"  reads as  stray "=", stray "\\u\{0338}"
      U+2260 is NOT EQUAL TO
      U+0338 is COMBINING LONG SOLIDUS OVERLAY

    == Spellings ==

    operator "≠" can't be written under NFD, which changes it
      as written  "≠"          reads as  operator "≠"
      after NFD   "=\\u\{0338}"  reads as  stray "=", stray "\\u\{0338}"
      U+2260 is NOT EQUAL TO
      U+0338 is COMBINING LONG SOLIDUS OVERLAY

    == Fusions ==

    operator "." then operator "..." can fuse
      apart     ". ..."  reads as  operator ".", operator "..."
      together  "...."   reads as  operator "...", operator "."

    operator "." then operator "." then operator "." can fuse
      apart     ". . ."  reads as  operator ".", operator ".", operator "."
      together  "..."    reads as  operator "..."

    """

  with_tool(() => {
    expect run_command("", input: input) == CommandResult { exit_code: 1, stdout }
  })
}

test "tokens that a space doesn't separate are printed one by one" with scenarios {
  input = "normalize NFC\nword class name\n  start a..z\n  continue a..z U+0020 -\noperators -\n"
  finding = """
    <name> then operator "-" can fuse
      each alone  "a", "-"  reads as  <name> "a", operator "-"
      together    "a-"      reads as  <name> "a-"
    """

  stdout = """
    1 problem, by Unicode {Ucd.version()} under NFC

    == Fusions ==

    {finding}

    <name> start: 26 characters in 1 range
      0061..007A

    <name> continue: 28 characters in 3 ranges
      0020 002D 0061..007A

    """

  by_default = "operators -\nword class name\nstart a..z\ncontinue a..z U+0020 -"
  with_tool(() => {
    expect run_command("", input: input) == CommandResult { exit_code: 1, stdout }
    expect run_command("", input: by_default).stdout.contains(finding)
  })
}

test "a keyword of one character that fuses with a name is a problem" with scenarios {
  input = "normalize NFC\nword class name\nstart a..z λ μ\ncontinue a..z λ μ\nkeywords let λ"
  stdout = """
    1 problem, by Unicode {Ucd.version()} under NFC

    == Fusions ==

    keyword "λ" then <name> can fuse
      apart     "λ a"  reads as  keyword "λ", <name> "a"
      together  "λa"   reads as  <name> "λa"
      U+03BB is GREEK SMALL LETTER LAMDA

    <name> start: 28 characters in 2 ranges
      0061..007A 03BB..03BC

    <name> continue: 28 characters in 2 ranges
      0061..007A 03BB..03BC

    """

  with_tool(() => {
    expect run_command("", input: input) == CommandResult { exit_code: 1, stdout }
  })
}

test "a keyword that starts no name is safe before one" with scenarios {
  input =
    "normalize NFC\nword class name\nstart a..z λ μ except λ\ncontinue a..z λ μ\nkeywords let λ"
  stdout = """
    0 problems, by Unicode {Ucd.version()} under NFC

    <name> start: 27 characters in 2 ranges
      0061..007A 03BC

    <name> continue: 28 characters in 2 ranges
      0061..007A 03BB..03BC

    """

  with_tool(() => {
    expect run_command("", input: input) == CommandResult { stdout }
  })
}

test "an operator that's reserved as a keyword still fuses" with scenarios {
  input = "normalize NFC\noperator class op\nstart - > !\nkeywords - > -> set set! !"
  stdout = """
    2 problems, by Unicode {Ucd.version()} under NFC

    == Fusions ==

    keyword "-" then keyword ">" can fuse
      apart     "- >"  reads as  keyword "-", keyword ">"
      together  "->"   reads as  keyword "->"

    a keyword then keyword "!" can fuse
      apart     "set !"  reads as  keyword "set", keyword "!"
      together  "set!"   reads as  keyword "set!"

    <op> start: 3 characters in 3 ranges
      0021 002D 003E

    """

  with_tool(() => {
    expect run_command("", input: input) == CommandResult { exit_code: 1, stdout }
  })
}

test "a reserved operator's fusion comes before those of words" with scenarios {
  input = """
    normalize NFC
    word class number
      start 0..9
      continue 0..9 .
    operator class op
      start . +
    word class name
      start a..z λ
      continue a..z
    keywords λ .
    """

  stdout = """

    accept <number> then keyword "." can fuse
    accept keyword "λ" then <name> can fuse

    """

  with_tool(() => {
    expect run_command("--accept", input: input) == CommandResult { stdout }
  })
}
