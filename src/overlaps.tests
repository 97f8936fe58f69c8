import ./scanner { Token }
import ./helpers { design_of, outline, short_texts }

fn overlaps_in(lines: Str) -> List<Text> { outline(find(design_of(lines))) }

test "each pair of classes that share a start is found" {
  expect overlaps_in("word class a / start x / word class b / start x / word class c / start x")
    == [
      `<a> and <b> start with the same characters: "x" "x"`,
      `<a> and <c> start with the same characters: "x" "x"`,
      `<b> and <c> start with the same characters: "x" "x"`,
    ]
}

test "an exclusion mends an overlap" {
  lines = "word class name / start L ∞ / operator class math / start Sm"
  expect find(design_of(lines)).map(found => found.characters) == [CharSet.of_chars(['∞'])]
  expect overlaps_in(lines + " / except ∞").is_empty()
}

test "sharing later characters isn't an overlap" {
  expect overlaps_in("word class n / start L / continue Nd / word class d / start Nd").is_empty()
}

test "a class may match a keyword, but not all of an operator" {
  expect overlaps_in("word class n / start L / continue L / keywords if / operators mod x=")
    == [`operator "mod" is also a <n>: "mod" "mod"`]
}

test "two classes' example isn't a text that a listed token takes from both" {
  title = "<a> and <b> start with the same characters: "
  lines = "word class a / start λ μ / operator class b / start λ μ / keywords λ"
  expect overlaps_in(lines) == [title + `"μ" "μ"`]
  expect overlaps_in(lines + " μ").is_empty()
  expect overlaps_in(lines.replace("μ /", "μ / continue x /") + " μ λx") == [title + `"λxx" "λxx"`]
}

fn described(design: Design, tokens: [Token]) -> List<(Text?, List<Char>)> {
  tokens.map(token => (token.rule.map(at => design.rules[at].title()), token.chars))
}

fn reading_of(design: Design, text: [Char]) -> List<(Text?, List<Char>)> {
  described(design, scanner.scan(design.rules, none, text))
}

// This uses no favorite rule. It writes the design in both orders, as its author could.
test "two classes overlap just where their order matters, and each order gives one reading" {
  first = "word class p / start {each("a", "a b")} / continue {each("a", "a b", "c")}"
  second = "word class q / start {each("b", "a b")} / continue {each("a", "b")}"
  listed = "keywords {each("c", "a", "a b", "b ba bb", "a b aa ab ba bb")}"
  design = design_of("{first} / {second} / {listed}")
  swapped = design_of("{second} / {first} / {listed}")

  var starts = List<Char>()
  for text in short_texts(['a', 'b', 'c'], 3) {
    reading = reading_of(design, text)
    if reading.size == 1 and reading != reading_of(swapped, text) { starts.push(text[0]) }
  }

  findings = find(design)
  expect findings.size == min(starts.size, 1)
  for Finding { characters, example, .. } in findings {
    text = example.first.probe.chars()
    expect described(design, example.first.tokens) == reading_of(design, text)
    expect described(design, example.second.tokens) == reading_of(swapped, text)
    expect characters == CharSet.of_chars(starts)
  }
}

test "the example is for a character that's left over, even one that's a listed token" {
  title = "<a> and <b> start with the same characters"
  lines = "word class a / start x..z / continue 1 / word class b / start x..z / continue 1"
  expect overlaps_in("{lines} / keywords y / accept {title} for x") == [title + `: "z" "z"`]
  expect overlaps_in("{lines} / keywords y / accept {title} for x z") == [title + `: "y1" "y1"`]
}
