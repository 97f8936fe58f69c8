// How the report lists the exclusions that remove nothing.
import server/scenarios { CommandResult, run_command }
import /src/main { with_tool }
import /src/ucd { Ucd }

test "an exclusion that removes nothing is listed, and isn't a problem" with scenarios {
  input = """
    normalize NFC
    word class name
      start A..D \u{3BC} except N _ U+0044
      continue a..z _
      except \u{B5} _ 0..9 'D'
    accept all Fusions
    """

  stdout = """
    0 problems and 0 accepted, by Unicode {Ucd.version()} under NFC

    == Unused exclusions ==

    line 3: N (a category)
    line 3: _ (U+005F)
    line 5: \u{B5} (U+00B5)
    line 5: 0..9 (U+0030..U+0039)

    == Unused accept lines ==

    line 6: all Fusions

    <name> start: 4 characters in 2 ranges
      0041..0043 03BC

    <name> continue: 26 characters in 1 range
      0061..007A

    """

  plain = "word class name\nstart A..C \u{3BC}\ncontinue a..z"
  with_tool(() => {
    expect run_command("", input: input) == CommandResult { stdout }
    expect run_command("--accept", input: input) == CommandResult {}
    expect run_command("--tables", input: input) == run_command("--tables", input: plain)
  })
}

test "unused exclusions follow the findings, each as written and as understood" with scenarios {
  input =
    "normalize NFC\noperators - > ->\nword class n\nstart a except 'N' U+3bb b..b '..' \u{301}"
  listing = """
    reads as  operator "->"

    == Unused exclusions ==

    line 4: 'N' (U+004E)
    line 4: U+3bb (U+03BB)
    line 4: b..b (U+0062)
    line 4: '..' (U+0027)
    line 4: \u{301} (U+0301)

    <n> start:
    """

  with_tool(() => {
    checked = run_command("", input: input)
    expect checked.exit_code == 1 and checked.stdout.starts_with("1 problem, by")
    expect checked.stdout.contains(listing)
  })
}
