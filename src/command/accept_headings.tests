// Accept lines that give a whole heading.
import server/scenarios { CommandResult, run_command }
import /src/main { lambdas, overlapping, overlapping_tables, refusal, with_tool }
import /src/ucd { Ucd }

test "accepted headings are counted and left out, and the others stay" with scenarios {
  input = """
    {lambdas}
    operators - > ->
    accept all Normalization
    accept all Spellings
    """

  stdout = """
    1 problem and 6 accepted, by Unicode {Ucd.version()} under NFKC

    == Fusions ==

    operator "-" then operator ">" can fuse
      apart     "- >"  reads as  operator "-", operator ">"
      together  "->"   reads as  operator "->"

    <name> start: 4 characters in 3 ranges
      03BB..03BC 1D6CC 1D706

    """

  with_tool(() => {
    expect run_command("", input: input) == CommandResult { exit_code: 1, stdout }
  })
}

test "a finding counts once, however many lines accept it, and empty headings are unused"
    with scenarios {
  input = """
    accept all Fusions
    {overlapping}
    operators + = +=
    accept  all  Spellings
    accept <name> and <math> start with the same characters for ∂
    accept all Overlaps
    accept <name> and <math> start with the same characters for ∑
    accept all Overlaps
    accept all Normalization
    """

  stdout = """
    0 problems and 2 accepted, by Unicode {Ucd.version()} under NFC

    == Unused accept lines ==

    line 9: all Spellings
    line 12: <name> and <math> start with the same characters
    line 14: all Normalization

    {overlapping_tables}

    """

  with_tool(() => {
    expect run_command("", input: input) == CommandResult { stdout }
  })
}

test "a heading with no finding accepts nothing" with scenarios {
  input = """
    normalize NFC
    operators - > ->
    accept all Overlaps
    """

  stdout = """
    1 problem and 0 accepted, by Unicode {Ucd.version()} under NFC

    == Fusions ==

    operator "-" then operator ">" can fuse
      apart     "- >"  reads as  operator "-", operator ">"
      together  "->"   reads as  operator "->"

    == Unused accept lines ==

    line 3: all Overlaps

    """

  with_tool(() => {
    expect run_command("", input: input) == CommandResult { exit_code: 1, stdout }
  })
}

test "`accept all` is refused without just one heading" with scenarios {
  message = "`accept all` needs just one heading: Overlaps, Normalization, Spellings or Fusions"
  design = "normalize NFC\noperators - > ->"
  with_tool(() => {
    expect run_command("", input: "{design}\naccept all fusions") == refusal("line 3: {message}")
    expect run_command("--tables", input: "{design}\naccept all Normalization for L")
      == refusal("line 3: {message}")
    expect run_command("", input: "normalize NFC\naccept all\noperators - > ->")
      == refusal("line 2: {message}")
  })
}

test "a character that's held back is shown, though its heading is accepted" with scenarios {
  title = "<name> and <math> start with the same characters"
  input = "{overlapping}\naccept all Overlaps\naccept {title} for except ∞"
  with_tool(() => {
    checked = run_command("", input: input)
    expect checked.exit_code == 1 and checked.stdout.starts_with("1 problem and 0 accepted,")
    expect checked.stdout.contains("{title}\n  1 character: 221E\n  if <name> wins  \"∞\"")
    expect run_command("--accept", input: input) == CommandResult {}
  })
}
