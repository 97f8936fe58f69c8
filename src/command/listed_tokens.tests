// Which words on a `keywords` or `operators` line are refused.
import server/scenarios { CommandResult, run_command }
import /src/main { refusal, with_tool }
import /src/ucd { Ucd }

const advice = "Use a class for a set of characters, or single quotes for the text itself"

test "a category or a range among listed tokens is refused" with scenarios {
  options = each("", "--tables")
  name = "word class name\nstart a..z λ μ\ncontinue a..z λ μ"
  with_tool(() => {
    expect run_command(options, input: "normalize NFC\noperators Sm except +")
      == refusal(`line 2: "Sm" is a general category. ` + advice)
    expect run_command(options, input: "normalize NFC\n{name}\noperators + ←..↔")
      == refusal(`line 5: "←..↔" is a range. ` + advice)
    expect run_command(options, input: "normalize NFC\nkeywords let 'a'..'f'")
      == refusal(`line 2: "'a'..'f'" is a range. ` + advice)
  })
}

test "a category can be a keyword, and a category or a range can be in quotes" with scenarios {
  input = "normalize NFC\nkeywords No Z\noperators 'Sm' '<..>' ^..^ except"
  stdout = "0 problems, by Unicode {Ucd.version()} under NFC\n"
  with_tool(() => {
    expect run_command("", input: input) == CommandResult { stdout }
  })
}

test "double quotes or commas among listed tokens are refused" with scenarios {
  options = each("", "--tables", "--accept")
  spaces = "Separate tokens with spaces alone, or use single quotes for the text itself"
  with_tool(() => {
    expect run_command(options, input: "normalize NFC\n" + `operators "+" "=" "+="`)
      == refusal(`line 2: "\"+\"" is in double quotes. ` + spaces)
    expect run_command(options, input: "normalize NFC\noperators +, =, +=")
      == refusal(`line 2: "+," ends with a comma. ` + spaces)
    expect run_command(options, input: "normalize NFC\nkeywords if, then, else")
      == refusal(`line 2: "if," ends with a comma. ` + spaces)
  })
}

test "a character's number that's written another way is refused" with scenarios {
  problem = "isn't one character's number, like U+2260. "
    + "Write that form, or the characters themselves, or use single quotes for the text itself"
  with_tool(() => {
    expect run_command("", input: "normalize NFC\noperators = u+2260")
      == refusal(`line 2: "u+2260" ` + problem)
    expect run_command("", input: "normalize NFC\noperators =U+0338")
      == refusal(`line 2: "=U+0338" ` + problem)
    expect run_command("", input: "normalize NFC\noperators = U+2260\n" + `operators <\u{0338}`)
      == refusal(`line 3: "<\\u{0338}" ` + problem)
  })
}

test "any listed word that isn't refused is one token" with scenarios {
  input = "normalize NFC\n" + `operators + , '+,' ,@ "" '"x"' \uplus 'u+2260' 0x2260 U+2192`
  stdout = """
    2 problems, by Unicode {Ucd.version()} under NFC

    == Fusions ==

    operator "+" then operator "," can fuse
      apart     "+ ,"  reads as  operator "+", operator ","
      together  "+,"   reads as  operator "+,"

    operator "+" then operator ",@" can fuse
      apart     "+ ,@"  reads as  operator "+", operator ",@"
      together  "+,@"   reads as  operator "+,", stray "@"

    """

  with_tool(() => {
    expect run_command("", input: input) == CommandResult { exit_code: 1, stdout }
  })
}
