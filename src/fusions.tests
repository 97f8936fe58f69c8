import random
import ./charset { Range }
import ./design { Class, Role }
import ./helpers { design_of, outline, short_texts }

fn findings(design: Design) -> List<Finding> { find(design, Automaton.of(design)) }

fn fusions_in(lines: Str) -> List<Text> { outline(findings(design_of(lines))) }

test "two operators that make a third, or the start of one that's longer" {
  expect fusions_in("operators - > >> ->") == [
    `operator "-" then operator ">" can fuse: "- >" "->"`,
    `operator "-" then operator ">>" can fuse: "- >>" "->>"`,
    `operator ">" then operator ">" can fuse: "> >" ">>"`,
    `operator ">" then operator ">>" can fuse: "> >>" ">>>"`,
  ]
}

test "operators that begin no other are safe" {
  expect fusions_in("operators + - <= >=").is_empty()
}

test "three tokens can fuse where no two do" {
  expect fusions_in("operators . ...") == [
    `operator "." then operator "..." can fuse: ". ..." "...."`,
    `operator "." then operator "." then operator "." can fuse: ". . ." "..."`,
  ]
}

test "a run can fuse partway through its last token" {
  expect fusions_in("operators < - >> <->")
    == [`operator "<" then operator "-" then operator ">>" can fuse: "< - >>" "<->>"`]
}

test "a run is reported for each rule that can end it" {
  expect fusions_in("operators < - <-i / keywords if / word class n / start a..z") == [
    `operator "<" then operator "-" then <n> can fuse: "< - i" "<-i"`,
    `operator "<" then operator "-" then a keyword can fuse: "< - if" "<-if"`,
  ]
}

test "a keyword that fuses in a pair doesn't hide one that only fuses in a run" {
  expect fusions_in("operators < - <-i -if / keywords if into")
    .has(`operator "<" then operator "-" then a keyword can fuse: "< - into" "<-into"`)
}

test "a name swallows an operator that can continue it, and so do all keywords" {
  expect fusions_in("word class name / start L / continue L · / keywords do if / operators ·") == [
    `a keyword then operator "·" can fuse: "do ·" "do·"`,
    `<name> then operator "·" can fuse: "a ·" "a·"`,
  ]
}

test "two classes' finding has the characters to exclude" {
  lines = "word class name / start a / continue a ∞ ∂ / operator class math / start Sm"
  expect findings(design_of(lines)).map(found => found.characters) == [CharSet.of_chars(['∂', '∞'])]
}

test "a character that begins no token of the second class isn't among them" {
  lines = "word class name / start a ∞ / continue a ∞ ∂ / operator class math / start Sm"
  expect findings(design_of(lines)).map(found => found.characters) == [CharSet.of_chars(['∂'])]
}

test "a class stands for the listed operators that it matches" {
  expect findings(design_of("operator class run / start + * / continue * / operators + *"))
      .map(found => found.title)
    == [`<run> then operator "*" can fuse`, `<run> then <run> can fuse`]
}

test "two words aren't reported, unless a keyword of one character comes before a class" {
  expect fusions_in("word class name / start L / continue L / keywords if").is_empty()
  expect fusions_in("word class name / start L / continue L / keywords if λ")
    == [`keyword "λ" then <name> can fuse: "λ a" "λa"`]
}

test "each keyword of one character has a finding for each word class, after the others" {
  number = "word class number / start 0..9 / continue 0..9"
  name = "word class name / start a..z λ μ / continue a..z λ μ 0..9"
  expect fusions_in("keywords μ in λ / operators - > -> / {number} / {name}") == [
    `operator "-" then operator ">" can fuse: "- >" "->"`,
    `keyword "μ" then <number> can fuse: "μ 0" "μ0"`,
    `keyword "μ" then <name> can fuse: "μ a" "μa"`,
    `keyword "λ" then <number> can fuse: "λ 0" "λ0"`,
    `keyword "λ" then <name> can fuse: "λ a" "λa"`,
  ]
}

test "a keyword of one character is still just a keyword in a fusion with an operator" {
  words = "word class name / start a..z / word class pair / start x / continue y"
  operators = "operators . / operator class math / start ∘"
  expect fusions_in("keywords λ λ∘ λxy λa. / {words} / {operators}") == [
    `a keyword then <math> can fuse: "λ ∘" "λ∘"`,
    `a keyword then <name> then operator "." can fuse: "λ a ." "λa."`,
    `keyword "λ" then <pair> can fuse: "λ xy" "λxy"`,
  ]
}

test "a keyword is still a word unless an operator class matches all of it" {
  class = each("word class w / start - / continue a", "operator class op / start -")
  expect fusions_in("keywords -a b -ab / {class}").is_empty()
  expect fusions_in("word class number / start 0..9 / continue 0..9 . / keywords .").is_empty()
}

test "one character is one code point" {
  expect fusions_in("keywords e\u{301} 𝛌 / word class name / start L / continue L Mn")
    == [`keyword "𝛌" then <name> can fuse: "𝛌 a" "𝛌a"`]
}

test "tokens are shown alone if a rule would take the space between them" {
  expect fusions_in("operators - / word class name / start a..z / continue a..z U+0020 -")
    == [`<name> then operator "-" can fuse: "a","-" "a-"`]
  expect fusions_in("operators - > -> / " + each("word class gap / start Zs", "keywords U+0020"))
    == [`operator "-" then operator ">" can fuse: "-",">" "->"`]
}

test "two classes' example is for a character that's left over" {
  title = "<name> then <math> can fuse"
  lines =
    "word class name / start x / continue ∂ ∇ ∞ / operator class math / start ∂ ∇ ∞ / continue !"
  expect fusions_in("{lines} / accept {title} for ∂") == [title + `: "x ∇" "x∇"`]

  // Alone, ∇ is a keyword, so it has to go on to be the class's token.
  expect fusions_in("{lines} / keywords ∇ / accept {title} for ∂").has(title + `: "x ∞" "x∞"`)
  expect fusions_in("{lines} / keywords ∇ / accept {title} for ∂ ∞").has(title + `: "x ∇!" "x∇!"`)
}

// A small world: designs over three characters, where every short token can be tried.
type Letter = Int where 0 <= it <= 2
type Sketch = listed(Role, Letter, Letter?, Letter?) | class(Role, [Bool; 3], [Bool; 3])
type Sketches = List<Sketch> where it.size <= 6

const letters = ['a', 'b', 'c']

fn set_of(members: [Bool; 3]) -> CharSet {
  var chars = List<Char>()
  for at, is_member in members {
    if is_member { chars.push(letters[at]) }
  }

  CharSet.of_chars(chars)
}

fn design_from(sketches: [Sketch]) -> Design {
  var listed = List<Rule>(), classes = List<Rule>()
  for sketch in sketches {
    match sketch {
      :listed(role, first, second, third) => {
        var chars: List<Char> = [letters[first]]
        if second is some(at) { chars.push(letters[at]) }
        if third is some(at) { chars.push(letters[at]) }
        listed.push(Rule { role, pattern: :listed(chars) })
      }
      :class(role, start, rest) => {
        class = Class { name: "c{classes.size}", start: set_of(start), rest: set_of(rest) }
        classes.push(Rule { role, pattern: :class(class) })
      }
    }
  }

  Design { rules: listed + classes, forms: [] }
}

// The rules that the design would have if each keyword that an operator class reads as one token
// were listed as an operator. The tests below judge a design's fusions by these.
fn unreserved(design: Design) -> List<Rule> {
  classes = design.rules.filter(rule => rule.role == :operator and rule.pattern is :class(_))
  design.rules.map(rule => {
    is_reserved = rule.pattern is :listed(text)
      and scanner.scan(classes, none, text) is [Token { rule: some(_), chars }]
      and chars == text
    if is_reserved { Rule { ..rule, role: :operator } } else { rule }
  })
}

fn short_tokens(rules: [Rule]) -> List<Token> {
  var tokens = List<Token>()
  for text in short_texts(letters, 4) {
    if scanner.scan(rules, none, text) is [only] and only.rule is not none { tokens.push(only) }
  }

  tokens
}

fn rule_of(rules: [Rule], token: Token) -> Rule { rules[token.rule else panic("a stray")] }

fn name_of(rule: Rule) -> Text {
  if rule.kind() == "keyword" { "keyword" } else { rule.title() }
}

// A listed operator may be reported as a token of the class that runs on into its neighbor.
fn names_for(rules: [Rule], left: Token, right: Token) -> List<Text> {
  rule = rule_of(rules, left)
  longer = scanner.scan(rules, none, left.chars + right.chars[..1])
  if rule.kind() == "operator"
      and longer is [fused]
      and rule_of(rules, fused).pattern is :class(_) {
    return [name_of(rule), name_of(rule_of(rules, fused))]
  }

  [name_of(rule)]
}

fn has_operator(rules: [Rule], run: [Token]) -> Bool {
  run.any(token => rule_of(rules, token).role == :operator)
}

// Whether people would write these neighbors with no space, as they do `x+1` and `λx`.
fn is_written_together(rules: [Rule], run: [Token]) -> Bool {
  if has_operator(rules, run) { return true }

  run is [left, right]
    and rule_of(rules, left).kind() == "keyword"
    and left.chars.size == 1
    and rule_of(rules, right).pattern is :class(_)
}

test "every pair that fuses is found, and every one that's found fuses" (sketches: Sketches) {
  set_time_limit(120s)
  design = design_from(sketches)
  rules = unreserved(design)
  var reported = Set<(Text, Text)>()
  for found in findings(design) {
    apart = found.example.first.tokens
    expect found.example.second.tokens[0].chars.size > apart[0].chars.size
    if apart is [left, right] {
      reported.add((name_of(rule_of(rules, left)), name_of(rule_of(rules, right))))
    }
  }

  tokens = short_tokens(rules)
  for left in tokens {
    for right in tokens {
      if not is_written_together(rules, [left, right]) { continue }

      if scanner.scan(rules, none, left.chars + right.chars) != [left, right] {
        right_name = name_of(rule_of(rules, right))
        expect names_for(rules, left, right).any(name => reported.has((name, right_name)))
      }
    }
  }
}

// Generated sketches seldom have a run that fuses, which takes short tokens and a long one.
fn design_with_long_tokens(seed: u64) -> Design {
  var rng = random.new(seed), roles = Map<List<Char>, Role>(), classes = List<Sketch>()
  for size in [1, 1, 1 + rng.below(2), 2 + rng.below(2), 3, 3 + rng.below(2)] {
    spelling = List.filled_by(size, _ => letters[rng.below(3)])
    roles[spelling] = if rng.below(3) == 0 { :word } else { :operator }
  }

  for _ in 0..rng.below(3) {
    start = [rng.below(2) == 0, rng.below(2) == 0, rng.below(2) == 0]
    rest = [rng.below(4) == 0, rng.below(4) == 0, rng.below(4) == 0]
    classes.push(:class(Role.all[rng.below(2)], start, rest))
  }

  listed = roles.map((spelling, role) => Rule { role, pattern: :listed(spelling) })
  Design { rules: listed + design_from(classes).rules, forms: [] }
}

fn is_misread(rules: [Rule], run: [Token]) -> Bool {
  scanner.scan(rules, none, run.flat_map(token => token.chars)) != run
}

// Whether the run is written together and is misread, though no shorter part of it is.
fn is_worth_telling(rules: [Rule], run: [Token]) -> Bool {
  is_written_together(rules, run)
    and is_misread(rules, run)
    and not is_misread(rules, run[1..])
    and not is_misread(rules, run[..run.size - 1])
}

// Tries every run of up to six characters, and returns those that their last token makes misread.
fn short_misread_runs(rules: [Rule]) -> List<List<Token>> {
  tokens = short_tokens(rules)
  var misread = List<List<Token>>(), pending: List<List<Token>> = [[]]
  while pending.pop() is some(run) {
    room = 6 - run.sum(token => token.chars.size)
    for token in tokens {
      if token.chars.size > room { continue }

      longer = run + [token]
      if is_misread(rules, longer) { misread.push(longer) } else { pending.push(longer) }
    }
  }

  misread
}

fn names_of(rules: [Rule], run: [Token]) -> List<Text> {
  run.map(token => name_of(rule_of(rules, token)))
}

test "the longer runs that are found are those that trying every short run finds" {
  set_time_limit(120s)
  var sizes = List<Int>()
  for seed in 0..400 {
    design = design_with_long_tokens(u64(seed))
    rules = unreserved(design)
    found = findings(design).map(each => each.example.first.tokens)
    expect found.all(run => is_worth_telling(rules, run))

    reported = found.map(run => names_of(rules, run))
    for run in short_misread_runs(rules) {
      if run.size < 3 or not is_worth_telling(rules, run) { continue }

      expect reported.has(names_of(rules, run))
      sizes.push(run.size)
    }
  }

  expect sizes.count(size => size == 3) > 200 and sizes.count(size => size == 4) > 20
}

test "the words that fuse come last, in the order of their rules, each with a shortest example" {
  set_time_limit(120s)
  var total = 0
  for seed in 0..800 {
    design = design_with_long_tokens(u64(seed))
    rules = unreserved(design)
    var expected = short_misread_runs(rules)
      .filter(run => is_written_together(rules, run) and not has_operator(rules, run))
      .sorted_by(run => (run.map(token => token.rule else panic("a stray")), size_of(run)))
    expected.dedup_by(run => run.map(token => token.rule))

    all = findings(design)
    words = all[all.count(found => has_operator(rules, found.example.first.tokens))..]
    expect words.size == expected.size
    for at, pair in expected {
      titles = pair.map(token => rule_of(rules, token).title())
      expect words[at].title == "{titles[0]} then {titles[1]} can fuse"
      expect size_of(words[at].example.first.tokens) == size_of(pair)
      expect words[at].characters.is_empty()
    }

    total += words.size
  }

  expect total > 50
}

test "reserving operators as keywords changes only what their fusions call them" {
  var renamed = 0
  for seed in 0..2000 {
    design = design_with_long_tokens(u64(seed))
    as_operators = Design { ..design, rules: unreserved(design) }
    var expected = findings(as_operators)
    for edit found in expected {
      for at, rule in as_operators.rules {
        title = found.title.replace(rule.title(), design.rules[at].title())
        if title != found.title { renamed += 1 }
        found.title = title
      }
    }

    expect findings(design) == expected
  }

  expect renamed > 1000
}
