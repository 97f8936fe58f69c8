import ./finding { Example, Probe }
import ./helpers { design_of }

fn accepts_of(lines: Str) -> Accepts { design_of("keywords if / {lines}").accepts }

// Accepting doesn't look at the example, so any will do.
fn finding_of(title: Str, chars: Str) -> Finding {
  example = Example.of([], Probe { label: "", texts: [['a']] }, Probe { label: "", texts: [] })
    else panic("a stray differs from nothing")
  Finding { heading: :overlaps, title, characters: CharSet.of_chars(chars.char_list()), example }
}

test "a title alone accepts its finding, whatever characters it lists" {
  found = finding_of("a b", each("", "x", "\0\u{10FFFF}"))
  expect accepts_of("accept a b").left_of(found) is none
  expect accepts_of(each("accept a", "accept a b c", "accept ab", "accept A b")).left_of(found)
    == found
}

test "a `for` line accepts only its characters, and lines add up" {
  found = finding_of("T", "abc")
  expect accepts_of("accept T for a z").left_of(found) == finding_of("T", "bc")
  expect accepts_of("accept T for a / accept U for b / accept T for c").left_of(found)
    == finding_of("T", "b")
  expect accepts_of("accept T for a / accept T for b..c").left_of(found) is none
}

test "a `for` line never accepts a finding that lists no characters, or keeps it from being accepted" {
  found = finding_of("T", "")
  expect accepts_of("accept T for U+0..U+10FFFF").left_of(found) == found
  expect accepts_of("accept T for a except b / accept T").left_of(found) is none
}

test "a character after `except` is never accepted under that title, in whatever order" {
  holding = "accept T for {each("except b", "L except b")}"
  other = each("accept T", "accept T for a..c")
  accepts = accepts_of(each("{holding} / {other}", "{other} / {holding}") + " / accept U")
  expect accepts.left_of(finding_of("T", "abc")) == finding_of("T", "b")
  expect accepts.left_of(finding_of("U", "abc")) is none
}

test "a line is unused if no finding has its title, or its `for` names none of that one's characters" {
  findings = [finding_of("T", "ab"), finding_of("U", ""), finding_of("V", "z")]
  used = each("T", "U", "T for b..z", "T for z except a", "T for except a", "T for a except a")
  unused = each("W", "W for a", "T for z", "T for y except z", "U for U+0..U+10FFFF")
  accepts = accepts_of("accept {unused} / accept {used} / accept {used} / accept {unused}")
  expect accepts.unused(findings).map(line => line.number) == [2, 5]
}

test "a heading accepts its findings, whatever characters they list, and no others" {
  found = Finding { ..finding_of("T", each("", "x", "\0\u{10FFFF}")), heading: each(Heading.all) }
  heading = each(Heading.all)
  left = accepts_of("accept all {heading.label}").left_of(found)
  expect if heading == found.heading { left is none } else { left == found }
}

test "a heading doesn't accept a character that's held back, in whatever order" {
  (holding, all) = ("accept T for {each("", "b")} except b", "accept all Overlaps")
  accepts = accepts_of(each("{holding} / {all}", "{all} / {holding}"))
  expect accepts.left_of(finding_of("T", "abc")) == finding_of("T", "b")
  expect accepts.left_of(each(finding_of("U", "abc"), finding_of("T", ""))) is none
}

test "a heading is unused if it has no finding, and makes no other line unused" {
  lines = "accept all Overlaps / accept all Fusions / accept T for a / accept T"
  unused = accepts_of("{lines} / {lines}").unused([finding_of("T", "ab")])
  expect unused.map(line => line.number) == [3, 7]
}
