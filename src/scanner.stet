// The longest-match scanner that a design stands for. Every reading in a report comes from here.
import ./design { Pattern, Rule }

// Whether the first `size` characters of the text are one token of this pattern.
pub spec fn matches(pattern: Pattern, text: [Char], size: Int) -> Bool {
  1 <= size <= text.size and match pattern {
    :listed(spelling) => size == spelling.size and text[..size] == spelling
    :class(class) => class.start.holds(Int(text[0]))
      and every at in 1..size { class.rest.holds(Int(text[at])) }
  }
}

// Returns 0 if nothing matches.
pub fn match_size(pattern: Pattern, text: [Char]) -> Size {
  claim result == 0 or matches(pattern, text, result)
  claim every size: Int {
    if matches(pattern, text, size) { size <= result }
  }

  match pattern {
    :listed(spelling) => if text.first_items(spelling.size) == spelling { spelling.size } else { 0 }
    :class(class) => {
      if text.is_empty() or not class.start.has(text[0]) { return 0 }

      var size = 1
      while size < text.size and class.rest.has(text[size]) { size += 1 }

      size
    }
  }
}

// `rule` is a position among the rules, or none for a stray character that begins no token.
pub data Match { rule: Size?, size: Size }

// The longest match wins. In a tie, the `favorite` rule does, or else the earliest.
pub spec fn is_best(found: Match, rules: [Rule], favorite: Size?, text: [Char]) -> Bool {
  winner = found.rule
    else return found.size == 1 and every rule in rules {
      every size: Int { not matches(rule.pattern, text, size) }
    }

  winner < rules.size
    and matches(rules[winner].pattern, text, found.size)
    and every other in 0..rules.size {
      every size: Int {
        if other != winner and matches(rules[other].pattern, text, size) {
          size < found.size or (size == found.size and wins_tie(winner, other, favorite))
        }
      }
    }
}

spec fn wins_tie(winner: Int, other: Int, favorite: Size?) -> Bool {
  if favorite is some(rule) and (rule == winner or rule == other) {
    rule == winner
  } else {
    winner < other
  }
}

pub fn best_match(rules: [Rule], favorite: Size?, text: [Char]) -> Match {
  require text.size > 0
  claim is_best(result, rules, favorite, text)
  claim 1 <= result.size <= text.size

  var best = Match { rule: none, size: 1 }
  for at, rule in rules {
    size = match_size(rule.pattern, text)
    if size > best.size or (size == best.size and (best.rule is none or favorite == at)) {
      best = Match { rule: at, size }
    }
  }

  best
}

pub data Token { rule: Size?, chars: List<Char> }

// Whether the tokens are the best matches, one after another, from the start of the text to `end`.
// Nothing lies between them but spaces that no rule takes.
pub spec fn reads_to(
  tokens: [Token],
  rules: [Rule],
  favorite: Size?,
  text: [Char],
  end: Int,
) -> Bool {
  decreases end

  if not (1 <= end <= text.size) { return end == 0 and tokens.is_empty() }
  if is_gap(rules, text[end - 1..]) and reads_to(tokens, rules, favorite, text, end - 1) {
    return true
  }

  last = tokens.last() else return false
  start = end - last.chars.size
  0 <= start < end
    and last.chars == text[start..end]
    and is_best(Match { rule: last.rule, size: last.chars.size }, rules, favorite, text[start..])
    and not is_gap(rules, text[start..])
    and reads_to(tokens[..tokens.size - 1], rules, favorite, text, start)
}

// Whether the text begins with a space that no rule takes, which only separates tokens.
spec fn is_gap(rules: [Rule], text: [Char]) -> Bool {
  text.first() == ' ' and is_best(Match { rule: none, size: 1 }, rules, none, text)
}

pub spec fn joined(tokens: [Token]) -> [Char] { tokens.flat_map(token => token.chars) }

spec fn without_spaces(text: [Char]) -> [Char] { text.filter(char => char != ' ') }

pub fn scan(rules: [Rule], favorite: Size?, text: [Char]) -> List<Token> {
  claim reads_to(result, rules, favorite, text, text.size)

  // Apart from spaces, no character is lost, made up, repeated or moved.
  claim without_spaces(joined(result)) == without_spaces(text)

  var tokens = List<Token>(), at = 0
  while at < text.size {
    // Both claims hold of the text that's been read so far.
    invariant reads_to(tokens, rules, favorite, text, at)
    invariant without_spaces(joined(tokens)) == without_spaces(text[..at])

    found = best_match(rules, favorite, text[at..])
    if found.rule is not none or text[at] != ' ' {
      tokens.push(Token { rule: found.rule, chars: text[at..at + found.size] })
    }

    at += found.size
  }

  tokens
}
