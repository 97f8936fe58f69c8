import random
import ./helpers { design_of, outline }

fn findings(lines: Str, form: Form) -> List<Finding> {
  design = design_of(lines)
  find(design, Automaton.of(design), form)
}

// Only the findings that have this character.
fn changes(lines: Str, form: Form, char: Char) -> List<Text> {
  outline(findings(lines, form).filter(found => found.characters.has(char)))
}

test "a character that moves to another class" {
  expect changes("word class name / start a..z / operator class math / start ℓ", :nfkc, 'ℓ')
    == [`NFKC turns <math> into <name>: "ℓ" "l"`]
}

test "a character that stays in its class is no problem" {
  expect changes("word class name / start L", :nfkc, 'ℓ').is_empty()
  expect findings("word class name / start a..z", :nfc).is_empty()
}

test "a character that normalizes to an excluded one" {
  expect changes("word class name / start L / except \u{3A9}", :nfc, '\u{2126}').size == 1
}

test "an excluded character that normalization lets in" {
  expect changes("word class name / start µ μ / except µ", :nfkc, 'µ')
    == [`NFKC turns invalid text into <name>: "µ" "μ"`]
}

test "allowed parts that compose into an excluded character" {
  expect changes("word class name / start L / continue L Mn / except é", :nfc, 'é')
    == [`NFC turns <name> into invalid text, when a character is written in parts: "e\u{0301}" "é"`]
}

test "an operator that splits, or becomes another" {
  expect changes("operators ≠ =", :nfd, '≠')
    == [`NFD turns operator into invalid text: "≠" "=\u{0338}"`]
  expect changes("operators ∬ ∫", :nfkc, '∬')
    == [`NFKC turns operator into token sequence: "∬" "∫∫"`]
  expect changes("operators ⩵ ==", :nfkc, '⩵')
    == [`NFKC turns operator into a different operator: "⩵" "=="`]
}

test "a character that only changes inside a token" {
  expect changes("word class name / start x / continue ⁺", :nfkc, '⁺')
    == [`NFKC turns <name> into invalid text, after the start of <name>: "x⁺" "x+"`]
}

test "a lead that composes doesn't hide a change" {
  expect changes("word class name / start a b à / continue U+0340", :nfc, '\u{340}')
    == [`NFC turns <name> into invalid text, after the start of <name>: "b\u{0340}" "b\u{0300}"`]
}

test "a mark that can't continue a token is let in by composing with its start" {
  lines = "word class name / start Ll / continue Ll"
  heading = "NFC turns invalid text into <name>, after the start of <name>: "
  expect changes(lines, :nfc, '\u{340}') == [heading + `"a\u{0300}" "à"`]

  // Only Greek letters take this one.
  expect changes(lines, :nfc, '\u{343}').size == 1
  expect changes("word class name / start i ì", :nfc, '\u{340}') == [heading + `"i\u{0300}" "ì"`]
}

test "a second accent composes into a character that isn't allowed" {
  expect changes("word class name / start â / continue U+0301", :nfc, '\u{301}')
    == [`NFC turns <name> into invalid text, after the start of <name>: "â\u{0301}" "ấ"`]
}

test "a character turns into the end of one token and the start of another" {
  expect changes("word class name / start x / continue 1 / operators .", :nfkc, '⒈')
    == [`NFKC turns invalid text into token sequence, after the start of <name>: "x⒈" "x1."`]
}

test "a mark is moved in front of the one that starts the token" {
  expect changes("operator class o / start U+0316 U+0345 / continue U+0301", :nfd, '\u{301}') == [
    `NFD turns <o> into invalid text, after the start of <o>: "\u{0345}\u{0301}" "\u{0301}\u{0345}"`,
  ]
}

test "a lead that's valid as written is preferred to a plainer one" {
  expect changes("word class name / start a e á / keywords e\u{301}", :nfc, '\u{301}')
    == [`NFC turns keyword into invalid text, after the start of <name>: "e\u{0301}" "é"`]
}

test "a class whose only start changes isn't said to change every character" {
  lines = "word class unit / start µ / continue ² U+0301"
  expect changes(lines, :nfkc, '²')
    == [`NFKC turns <unit> into invalid text, after the start of <unit>: "µ²" "μ2"`]
  expect changes(lines, :nfkc, '\u{301}').is_empty()
}

test "text that's invalid either way is left out" {
  expect changes("word class number / start 1", :nfkc, '⑴').is_empty()
}

test "characters that change alike share a finding" {
  [spaces, pluses] = findings("operators +", :nfkc) else panic("expected two findings")
  expect spaces.title == "NFKC turns invalid text into white space"
  expect pluses.title == "NFKC turns invalid text into operator"
  expect pluses.characters == CharSet.of_chars("⁺₊\u{FB29}﹢＋".char_list())
}

test "changes to valid text come first" {
  expect findings("operators + ＋", :nfkc)[0].title
    == "NFKC turns operator into a different operator"
}

test "a character that becomes a token alone can still break a token that it continues" {
  expect changes("word class type / start A..Z / continue a..z ᴬ", :nfkc, 'ᴬ') == [
    `NFKC turns <type> into token sequence, after the start of <type>: "Aᴬ" "AA"`,
    `NFKC turns invalid text into <type>: "ǈ" "Lj"`,
  ]
}

test "a mark composes with a later character of a token" {
  heading = "NFC turns <n> into invalid text, after the start of <n>: "
  expect changes("word class n / start x / continue â U+0301", :nfc, '\u{301}')
    == [heading + `"xâ\u{0301}" "xấ"`]
  expect changes("word class n / start x / continue é U+0323", :nfc, '\u{323}')
    == [heading + `"xé\u{0323}" "xẹ\u{0301}"`]
}

test "a change shows only once the token has gone past an earlier class" {
  starts = "word class unit / start µ μ / word class name / start µ / continue a"
  expect changes(starts, :nfkc, 'µ')
    == [`NFKC turns <name> into invalid text, at the start of a longer token: "µa" "μa"`]

  rests = "word class p / start x / continue ℓ l / word class q / start x / continue ℓ 1"
  expect changes(rests, :nfkc, 'ℓ')
    == [`NFKC turns <q> into invalid text, after the start of <p>: "xℓ1" "xl1"`]
}

test "a character that becomes a space splits a token, though it does no harm at the end" {
  expect changes("word class n / start 1 / continue 0 U+202F", :nfkc, '\u{202F}')
    .has(`NFKC turns <n> into invalid text, after the start of <n>: "1\u{202F}0" "1 0"`)
}

test "a start that becomes a space and a mark is judged by the mark" {
  lines = "word class n / start ´ U+0301 / continue ²"
  expect changes(lines, :nfkc, '´').all(line => line.starts_with("NFKC turns invalid text"))
  expect changes(lines + " / word class m / start ´ / continue a", :nfkc, '´')[0]
    == `NFKC turns <m> into invalid text, at the start of a longer token: "´a" " \u{0301}a"`
}

test "an ending that undoes a change doesn't hide it" {
  jamo = "word class p / start U+1100 가 / continue U+1161"
    + " / word class q / start U+1100 각 / continue U+1161 U+11A8 ㅏ"
  expect changes(jamo, :nfc, '\u{1161}').any(line => line.ends_with(`"가ㅏ"`))
  expect changes("word class n / start x / continue U+A0 U+200D", :nfkc, '\u{A0}')
    .any(line => line.ends_with(`"x \u{200D}"`))
  expect changes("word class n / start x / continue U+A0 U+0314", :nfkc, '\u{A0}')
    .any(line => line.ends_with(`"x \u{0314}"`))
}

// The characters of each family compose with, turn into or are sorted among each other.
const families: List<Text> = [
  "xaâấ\u{301}\u{302}\u{341}",
  "xeéẹ\u{301}\u{323}ｅ",
  "xfiíﬁｉ\u{301}",
  "x\u{1100}\u{1161}\u{11A8}가각ㅏ",
  "xカガｶ\u{3099}\u{FF9E}1",
  "x=≠＝⩵\u{338}\u{316}",
  "xl·ŀℓ1\u{387}",
  "x1\u{A0}\u{2000}\u{2002}´\u{301}",
]

fn some_of(edit rng: random.Rng, chars: [Char]) -> Text {
  var words = ""
  for char in chars {
    if rng.below(3) > 0 { words.add(" '{char}'") }
  }

  if words.is_empty() { " x" } else { words }
}

// Every text of up to four characters that a class matches.
fn short_tokens(class: Class, chars: [Char]) -> List<List<Char>> {
  rest = chars.filter(char => class.rest.has(char))
  var longest: List<List<Char>> = chars.filter(char => class.start.has(char)).map(char => [char])
  var tokens = copy longest
  for _ in 1..4 {
    longest = longest.flat_map(text => rest.map(char => text + [char]))
    tokens.extend(longest)
  }

  tokens
}

fn rules_of(design: Design, text: [Char]) -> List<Size?> {
  scanner.scan(design.rules, none, text).map(token => token.rule)
}

// This knows nothing of which texts the search tries.
test "every short token that changes has a character listed under a change to valid text" {
  set_time_limit(120s)
  var changed = 0
  for seed in 0..160 {
    var rng = random.new(u64(seed)), lines = ""
    chars = families[seed % families.size].char_list()
    for at in 0..=rng.below(3) {
      start = some_of(edit rng, chars)
      lines.add("word class c{at} / start{start} / continue{some_of(edit rng, chars)} / ")
    }

    design = design_of(lines)
    form = [Form.nfc, :nfc, :nfkc, :nfkc, :nfd, :nfkd][rng.below(6)]
    told =
      find(design, Automaton.of(design), form).filter(each => not each.example.first.is_refused())
    for token in design.classes().flat_map(((_, class)) => short_tokens(class, chars)) {
      normal = Ucd.normalize(form, show.plain(token)).char_list()
      if rules_of(design, token) == rules_of(design, normal) { continue }

      changed += 1
      if not token.any(char => told.any(found => found.characters.has(char))) {
        panic("{form.label} changes {show.quoted(token)} unreported in: {lines}")
      }
    }
  }

  expect changed > 10_000
}

test "the example is for a character that's left over, even if it needs an escape" {
  title = "NFKC turns invalid text into operator"
  lines = "operators + / accept {title} for"
  expect changes("{lines} ⁺", :nfkc, '₊') == [title + `: "₊" "+"`]

  inside = "NFKC turns <n> into invalid text, after the start of <n>"
  name = "word class n / start x / continue ⁺ U+0340 ＋ / accept {inside} for"
  expect changes("{name} ⁺", :nfkc, '＋') == [inside + `: "x＋" "x+"`]
  expect changes("{name} ⁺ ＋", :nfkc, '\u{340}') == [inside + `: "x\u{0340}" "x\u{0300}"`]
}
