// The lines that --accept prints.
import server/scenarios { CommandResult, run_command }
import /src/main { lambdas, overlapping, refusal, with_tool }

test "--accept lists what's left over and isn't held back" with scenarios {
  input = """
    {lambdas}
    accept NFKC turns <name> into keyword for U+1D6CC except U+1D706
    accept NFKC turns invalid text into <name> for U+1D6CD except µ
    accept NFKC turns invalid text into keyword
    """

  stdout = """

    accept NFKC turns invalid text into white space for U+00A0 U+2000..U+200A U+202F U+205F U+3000
    accept NFKC turns invalid text into <name> for U+1D707 U+1D741 U+1D77B U+1D7B5
    accept keyword "λ" has other spellings under NFKC for U+1D6CC U+1D706 U+1D740 U+1D77A U+1D7B4

    """

  with_tool(() => {
    expect run_command("--accept", input: input) == CommandResult { stdout }
  })
}

test "--accept covers both of the default forms" with scenarios {
  input = "keywords K\n"
  stdout = """

    accept NFC turns invalid text into keyword for U+212A
    accept NFKC turns invalid text into white space for U+00A0 U+2000..U+200A U+202F U+205F U+3000
    accept NFKC turns invalid text into keyword for U+1D37 U+212A U+24C0 U+FF2B U+1D40A U+1D43E U+1D472 U+1D4A6 U+1D4DA U+1D50E U+1D542 U+1D576 U+1D5AA U+1D5DE U+1D612 U+1D646 U+1D67A U+1F13A
    accept NFKC turns invalid text into token sequence for U+33CD
    accept keyword "K" has other spellings under NFC for U+212A
    accept keyword "K" has other spellings under NFKC for U+1D37 U+212A U+24C0 U+FF2B U+1D40A U+1D43E U+1D472 U+1D4A6 U+1D4DA U+1D50E U+1D542 U+1D576 U+1D5AA U+1D5DE U+1D612 U+1D646 U+1D67A U+1F13A

    """

  with_tool(() => {
    expect run_command("--accept", input: input) == CommandResult { stdout }
  })
}

test "--accept prints one line for findings that share a title" with scenarios {
  input = """
    normalize NFC
    keywords a b
    operators . a.. b.. - > ->
    """

  stdout = """

    accept operator "-" then operator ">" can fuse
    accept a keyword then operator "." then operator "." can fuse

    """

  with_tool(() => {
    expect run_command("--accept", input: input) == CommandResult { stdout }
  })
}

test "--accept leaves out a line that would have no characters, and then prints nothing"
    with scenarios {
  input = "{overlapping}\naccept <name> and <math> start with the same characters for ∂ ∇ except ∞"
  with_tool(() => {
    expect run_command("--accept", input: input) == CommandResult {}
    expect run_command("--accept clean") == CommandResult {}
  })
}

test "--accept prints titles for what the accepted headings leave" with scenarios {
  input = """
    {lambdas}
    operators - > ->
    accept all Normalization
    """

  stdout = """

    accept keyword "λ" has other spellings under NFKC for U+1D6CC U+1D706 U+1D740 U+1D77A U+1D7B4
    accept operator "-" then operator ">" can fuse

    """

  with_tool(() => {
    expect run_command("--accept", input: input) == CommandResult { stdout }
  })
}

test "--accept is refused with --tables" with scenarios {
  with_tool(() => {
    expect run_command("--accept --tables clean")
      == refusal("--accept and --tables can't be used together (see --help)")
  })
}

test "what --accept prints can be appended, whatever is in the titles" with scenarios {
  tokens = `keywords for except U+0020 U+0009 U+2028 U+3000`
    + "\n"
    + `operators '#' '##' " "" \ \\ ' U+0338`
  design = "word class for\nstart a..z\ncontinue a..z '#'\n{tokens}"
  with_tool(() => {
    problems = run_command("", input: design).stdout.cut(' ').0
    added = run_command("--accept", input: design).stdout
    after = run_command("", input: design + added)
    expect after.exit_code == 0 and not after.stdout.contains("==")
    expect after.stdout.starts_with("0 problems and {problems} accepted,")
    expect run_command("--accept", input: design + added) == CommandResult {}
  })
}

test "an edit that adds a character to an accepted finding is reported" with scenarios {
  with_tool(() => {
    added = run_command("--accept", input: overlapping).stdout
    after = run_command("", input: overlapping.replace("a..z ∂", "a..z ∑ ∂") + added)
    expect after.exit_code == 1 and after.stdout.contains("\n  1 character: 2211\n")
  })
}
