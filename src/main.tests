// These tests run the real main on a simulated machine. Those here are about its input, its
// output and --tables. command/ has a file for each other subject, which shares these helpers.
import server/scenarios { CommandResult, run_command, start_command }

const clean =
  "word class name\n  start a..z except q\n  continue a..z 0..9 _\noperators + -\nnormalize NFC"

pub fn with_tool(scene: fn()) {
  scenarios.run(main, autostart: false, files: [("clean", clean), ("latin1", [0xE9])], scene)
}

pub fn refusal(message: Str) -> CommandResult {
  CommandResult { exit_code: 2, stderr: "tokencheck: {message}\n" }
}

// Under NFKC, two of its names turn into the keyword.
pub const lambdas = """
  normalize NFKC
  word class name
    start λ μ U+1D6CC U+1D706
  keywords λ
  """

// Its one problem is that both classes start with ∂, ∇ and ∞.
pub const overlapping = """
  normalize NFC
  word class name
    start a..z ∂ ∇ ∞
    continue a..z
  operator class math
    start ∂ ∇ ∞ ∑
  """

pub const overlapping_tables = """
  <name> start: 29 characters in 4 ranges
    0061..007A 2202 2207 221E

  <name> continue: 26 characters in 1 range
    0061..007A

  <math> start: 4 characters in 4 ranges
    2202 2207 2211 221E
  """

test "a design is read from a file or from standard input" with scenarios {
  stdout = """
    0 problems, by Unicode {Ucd.version()} under NFC

    <name> start: 25 characters in 2 ranges
      0061..0070 0072..007A

    <name> continue: 37 characters in 3 ranges
      0030..0039 005F 0061..007A

    """

  with_tool(() => {
    expect run_command("clean") == CommandResult { stdout }
    expect run_command("", input: clean) == CommandResult { stdout }
    expect run_command("-", input: clean) == CommandResult { stdout }
  })
}

test "a design may have a byte-order mark and CR LF" with scenarios {
  input = "\u{FEFF}# Saved with CR LF.\r\nnormalize NFC\r\noperator class op\r\n  start + -\r\noperators +\r\n"
  stdout = """
    1 problem, by Unicode {Ucd.version()} under NFC

    == Overlaps ==

    operator "+" is also a <op>
      if operator wins  "+"  reads as  operator "+"
      if <op> wins      "+"  reads as  <op> "+"

    <op> start: 2 characters in 2 ranges
      002B 002D

    """

  with_tool(() => {
    expect run_command("", input: input) == CommandResult { exit_code: 1, stdout }
  })
}

test "a design that can't be read ends with 2" with scenarios {
  with_tool(() => {
    expect run_command("x") == refusal(`"x": no such file or folder`)
    expect run_command("latin1") == refusal("the design isn't UTF-8")
    expect run_command("", input: "") == refusal("the design has no tokens")
    expect run_command("", input: "\nstart a") == refusal(`line 2: "start" isn't under a class`)
  })
}

test "--tables prints only JSON" with scenarios {
  name = `{"name":"name","start":[[97,112],[114,122]],"continue":[[48,57],[95,95],[97,122]]}`
  stdout = "\{\"unicode\":\"{Ucd.version()}\",\"classes\":[{name}]}\n"
  with_tool(() => {
    expect run_command("--tables clean") == CommandResult { stdout }
  })
}

test "--tables joins neighbors, and leaves out exclusions and surrogates" with scenarios {
  design = """
    word class name
      except λ
      start α..ω U+D7FE..U+E001
      continue 0..9 except 5
      continue 5 α..ω
    operator class op
      start - + ,

    """

  name = `{"name":"name","start":[[945,954],[956,969],[55294,55295],[57344,57345]],`
    + `"continue":[[48,52],[54,57],[945,954],[956,969]]}`
  op = `{"name":"op","start":[[43,45]],"continue":[]}`
  stdout = "\{\"unicode\":\"{Ucd.version()}\",\"classes\":[{name},{op}]}\n"
  with_tool(() => {
    scenarios.write_file("my.tokens", design)
    expect run_command("--tables my.tokens") == CommandResult { stdout }
  })
}

test "a reader that goes away ends the tool with 141" with scenarios {
  with_tool(() => {
    process = start_command("clean")
    process.close_output()
    expect process.wait_for_exit(1m) == 141
  })
}
