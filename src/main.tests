// These tests run the real main on a simulated machine.
import server/scenarios { CommandResult, run_command, start_command }

const clean = "word class name\n  start a..z except q\n  continue a..z 0..9 _\noperators + -\n"

fn with_tool(scene: fn()) {
  scenarios.run(main, autostart: false, files: [("clean", clean), ("latin1", [0xE9])], scene)
}

test "a design is read from a file or from standard input" with scenarios {
  stdout = """
    Unicode {Ucd.version()}

    <name> start: 25 characters in 2 ranges
      0061..0070 0072..007A

    <name> continue: 37 characters in 3 ranges
      0030..0039 005F 0061..007A

    """

  with_tool(() => {
    expect run_command("clean") == CommandResult { stdout }
    expect run_command("", input: clean) == CommandResult { stdout }
    expect run_command("-", input: clean) == CommandResult { stdout }
  })
}

test "--tables prints only JSON" with scenarios {
  name = `{"name":"name","start":[[97,112],[114,122]],"continue":[[48,57],[95,95],[97,122]]}`
  stdout = "\{\"unicode\":\"{Ucd.version()}\",\"classes\":[{name}]}\n"
  with_tool(() => {
    expect run_command("--tables clean") == CommandResult { stdout }
  })
}

fn refusal(message: Str) -> CommandResult {
  CommandResult { exit_code: 2, stderr: "tokencheck: {message}\n" }
}

test "a design that can't be read ends with 2" with scenarios {
  with_tool(() => {
    expect run_command("x") == refusal(`"x": no such file or folder`)
    expect run_command("latin1") == refusal("the design isn't UTF-8")
    expect run_command("", input: "") == refusal("the design has no tokens")
    expect run_command("", input: "\nstart a") == refusal(`line 2: "start" isn't under a class`)
  })
}

test "a reader that goes away ends the tool with 141" with scenarios {
  with_tool(() => {
    process = start_command("clean")
    process.close_output()
    expect process.wait_for_exit(1m) == 141
  })
}
