// What a design's lines mean, in README.md's terms. The reader in definition.stet is proved against
// this. A line is a list of words, and a table is named by its directive, "start" or "continue".
import ./accepts { AcceptLine }
import ./charset { CharSet, covers, last_code }
import ./design { Rule }
import ./exclusions { Exclusion }
import ./items
import ./ucd { Categories }

// Whether any of these categories, characters and ranges has the code point.
pub spec fn names(words: [Str], categories: Categories, code: Int) -> Bool {
  any word in words {
    items.parse(word, categories) returns ranges and covers(ranges, code)
  }
}

spec fn except_at(words: [Str]) -> Int {
  words.find_where(word => word == "except") else words.size
}

pub spec fn includes(words: [Str], table: Str, categories: Categories, code: Int) -> Bool {
  except_at(words) > 0 and words[0] == table and names(words[1..except_at(words)], categories, code)
}

pub spec fn excludes(words: [Str], table: Str, categories: Categories, code: Int) -> Bool {
  except_at(words) < words.size
    and (words[0] == table or words[0] == "except")
    and names(words[except_at(words) + 1..], categories, code)
}

pub spec fn opens_class(words: [Str]) -> Bool { words is ["word" | "operator", "class", _] }

// A line is under the last class that was opened above it. Classes are counted from 0.
pub spec fn is_under(lines: [List<Str>], at: Int, class: Int) -> Bool {
  0 <= at <= lines.size and lines[..at].count(opens_class) == class + 1
}

spec fn is_exact(
  members: CharSet,
  lines: [List<Str>],
  class: Int,
  table: Str,
  categories: Categories,
) -> Bool {
  every code: Int {
    members.holds(code)
      == ((any at in 0..lines.size {
        is_under(lines, at, class) and includes(lines[at], table, categories, code)
      })
        and not (any at in 0..lines.size {
          is_under(lines, at, class) and excludes(lines[at], table, categories, code)
        })
        and not (0xD800 <= code <= 0xDFFF))
  }
}

// The rules end with the classes, in the order written, and each table has just what's allowed.
pub spec fn has_exact_tables(rules: [Rule], lines: [List<Str>], categories: Categories) -> Bool {
  first = rules.size - lines.count(opens_class)
  first >= 0
    and (every at in 0..first { rules[at].pattern is :listed(_) })
    and every at in 0..lines.count(opens_class) {
      rules[first + at].pattern is :class(class)
        and is_exact(class.start, lines, at, "start", categories)
        and is_exact(class.rest, lines, at, "continue", categories)
    }
}

// The harm that must never happen: a character that's named after an `except` is in a table that
// the line is about. This doesn't look at the other lines, so none of them can undo an exclusion.
pub spec fn has_nothing_excluded(
  rules: [Rule],
  lines: [List<Str>],
  categories: Categories,
) -> Bool {
  first = rules.size - lines.count(opens_class)
  first >= 0 and every position in 0..lines.count(opens_class) {
    rules[first + position].pattern is :class(class) and every at, words in lines {
      every code: Int {
        if is_under(lines, at, position) and follows_except(words, categories, code) {
          not (words[0] is "start" | "except" and class.start.holds(code))
            and not (words[0] is "continue" | "except" and class.rest.holds(code))
        }
      }
    }
  }
}

spec fn follows_except(words: [Str], categories: Categories, code: Int) -> Bool {
  any at, word in words {
    words[..at].has("except")
      and items.parse(word, categories) returns ranges
      and covers(ranges, code)
  }
}

// The words after the `except` of one of a class's lines.
pub spec fn excepted(words: [Str]) -> [Str] {
  if words is ["start" | "continue" | "except", ..] and except_at(words) < words.size {
    words[except_at(words) + 1..]
  } else {
    []
  }
}

// Whether the word names a character that this table would have if its class had no exclusions.
pub spec fn is_in_table(
  word: Str,
  lines: [List<Str>],
  class: Int,
  table: Str,
  categories: Categories,
) -> Bool {
  any code: Int {
    names([word], categories, code) and not (0xD800 <= code <= 0xDFFF) and any at in 0..lines.size {
      is_under(lines, at, class) and includes(lines[at], table, categories, code)
    }
  }
}

// Whether the word, on this line, would remove something as its class's only exclusion.
pub spec fn would_remove(word: Str, lines: [List<Str>], at: Int, categories: Categories) -> Bool {
  if not (0 <= at < lines.size) { return false }

  class = lines[..at].count(opens_class) - 1
  (lines[at] is ["start" | "except", ..] and is_in_table(word, lines, class, "start", categories))
    or (lines[at] is ["continue" | "except", ..]
      and is_in_table(word, lines, class, "continue", categories))
}

// The list has every exclusion that would remove nothing, with its line, and nothing else.
pub spec fn has_unused_exclusions(
  unused: [Exclusion],
  lines: [List<Str>],
  categories: Categories,
) -> Bool {
  (every each in unused {
    1 <= each.line <= lines.size
      and (any word in excepted(lines[each.line - 1]) { word == each.word })
      and not would_remove(each.word, lines, each.line - 1, categories)
  })
    and every at in 0..lines.size {
      every word in excepted(lines[at]) {
        would_remove(word, lines, at, categories)
          or any each in unused { each.line == at + 1 and each.word == word }
      }
    }
}

// Whether a line lists, as one token, a word that a `start` line would take for a set of
// characters. A category's name, such as No, is a likely keyword, so it only counts among
// operators.
pub spec fn lists_a_set(words: [Str], categories: Categories) -> Bool {
  words is ["keywords" | "operators", ..] and any word in words[1..] {
    if categories.get(word) is not none {
      words[0] == "operators"
    } else {
      items.parse(word, categories) returns ranges
        and any range in ranges { range.first < range.last }
    }
  }
}

// Whether the line is what these words after `accept` say. What follows `for` is like a table's
// line, but with nothing between `for` and `except`, it includes everything.
pub spec fn is_accept_line_for(line: AcceptLine, words: [Str], categories: Categories) -> Bool {
  if words is ["all", ..] {
    return words is [_, label]
      and line.subject is :all(heading)
      and heading.label == label
      and line.members is none
  }

  split = words.find_where(word => word == "for") else words.size
  line.subject is :titled(title)
    and title == words[..split].join(" ")
    and not words[..split].has("except")
    and if line.members is some(members) {
      split < words.size and every code: Int {
        covers(members.included, code) == is_given(words[split..], categories, code)
          and covers(members.excluded, code) == excludes(words[split..], "for", categories, code)
      }
    } else {
      split == words.size
    }
}

spec fn is_given(words: [Str], categories: Categories, code: Int) -> Bool {
  if words is ["for", "except", ..] { return 0 <= code <= last_code }
  includes(words, "for", categories, code)
}

// No accept line is made up or misread, and none of those among the first `end` lines is lost.
pub spec fn has_accept_lines(
  accepts: [AcceptLine],
  lines: [List<Str>],
  end: Int,
  categories: Categories,
) -> Bool {
  0 <= end <= lines.size
    and (every line in accepts {
      1 <= line.number <= end
        and lines[line.number - 1] is ["accept", ..]
        and is_accept_line_for(line, lines[line.number - 1][1..], categories)
    })
    and every at in 0..end {
      if lines[at] is ["accept", ..] {
        any line in accepts { line.number == at + 1 }
      }
    }
}
