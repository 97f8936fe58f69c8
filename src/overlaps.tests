import ./helpers { design_of, outline }

fn overlaps_in(lines: Str) -> List<Text> { outline(find(design_of(lines))) }

test "each pair of classes that share a start is found" {
  expect overlaps_in("word class a / start x / word class b / start x / word class c / start x")
    == [
      `<a> and <b> start with the same characters: "x" "x"`,
      `<a> and <c> start with the same characters: "x" "x"`,
      `<b> and <c> start with the same characters: "x" "x"`,
    ]
}

test "an exclusion mends an overlap" {
  lines = "word class name / start L ∞ / operator class math / start Sm"
  expect find(design_of(lines)).map(found => found.characters) == [CharSet.of_chars(['∞'])]
  expect overlaps_in(lines + " / except ∞").is_empty()
}

test "sharing later characters isn't an overlap" {
  expect overlaps_in("word class n / start L / continue Nd / word class d / start Nd").is_empty()
}

test "a class may match a keyword, but not all of an operator" {
  expect overlaps_in("word class n / start L / continue L / keywords if / operators mod x=")
    == [`operator "mod" is also a <n>: "mod" "mod"`]
}

test "two classes' example isn't a text that a listed token takes from both" {
  title = "<a> and <b> start with the same characters: "
  lines = "word class a / start λ μ / operator class b / start λ μ / keywords λ"
  expect overlaps_in(lines) == [title + `"μ" "μ"`]
  expect overlaps_in(lines + " μ").is_empty()
  expect overlaps_in(lines.replace("μ /", "μ / continue x /") + " μ λx") == [title + `"λxx" "λxx"`]
}
