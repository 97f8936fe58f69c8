// What a draft holds at each step, for the proof that `parse` gives the lines their meaning.
part of definition

// Whether the ranges are all that the first `end` lines include in this table.
spec fn has_gathered(
  included: [Range],
  lines: [List<Str>],
  end: Int,
  class: Int,
  table: Str,
  categories: Categories,
) -> Bool {
  0 <= end <= lines.size and every code: Int {
    covers(included, code) == any at in 0..end {
      meaning.is_under(lines, at, class) and includes(lines[at], table, categories, code)
    }
  }
}

// Whether `after` is `before` with all that one line includes in this table.
spec fn has_added(
  before: [Range],
  after: [Range],
  words: [Str],
  table: Str,
  categories: Categories,
) -> Bool {
  every code: Int {
    covers(after, code) == (covers(before, code) or includes(words, table, categories, code))
  }
}

spec fn has_added_to_last(
  before: [ClassDraft],
  after: [ClassDraft],
  words: [Str],
  categories: Categories,
) -> Bool {
  after.size == before.size and every at in 0..after.size {
    if at < after.size - 1 {
      after[at] == before[at]
    } else {
      has_added(before[at].start, after[at].start, words, "start", categories)
        and has_added(before[at].rest, after[at].rest, words, "continue", categories)
    }
  }
}

spec fn has_read_line(
  before: [ClassDraft],
  after: [ClassDraft],
  words: [Str],
  categories: Categories,
) -> Bool {
  if not opens_class(words) { return has_added_to_last(before, after, words, categories) }

  opened = after.last() else return false
  after[..after.size - 1] == before and opened.start.is_empty() and opened.rest.is_empty()
}

spec fn has_added_accept(
  before: [AcceptLine],
  after: [AcceptLine],
  number: Int,
  words: [Str],
  categories: Categories,
) -> Bool {
  added = after.last() else return false
  after[..after.size - 1] == before
    and added.number == number
    and meaning.is_accept_line_for(added, words, categories)
}

spec fn is_expanded(
  included: [Range],
  gathered: [Exclusion],
  scope: Scope,
  table: CharSet,
) -> Bool {
  every code: Int {
    table.holds(code)
      == (covers(included, code)
        and not exclusions.removes(gathered, scope, code)
        and not (0xD800 <= code <= 0xDFFF))
  }
}

spec fn are_expanded(drafts: [ClassDraft], rules: [Rule]) -> Bool {
  first = rules.size - drafts.size
  first >= 0
    and (every at in 0..first { rules[at].pattern is :listed(_) })
    and every at in 0..drafts.size {
      rules[first + at].pattern is :class(class)
        and is_expanded(drafts[at].start, drafts[at].exclusions, :start, class.start)
        and is_expanded(drafts[at].rest, drafts[at].exclusions, :rest, class.rest)
    }
}

// Whether there's one exclusion for each word, with the characters that the word names.
spec fn are_exclusions_of(
  found: [Exclusion],
  words: [Str],
  line: Int,
  scope: Scope,
  categories: Categories,
) -> Bool {
  found.size == words.size and every at, each in found {
    each.word == words[at] and each.line == line and each.scope == scope and every code: Int {
      each.characters.holds(code) == names([each.word], categories, code)
    }
  }
}

spec fn is_exclusion_in(exclusion: Exclusion, words: [Str], categories: Categories) -> Bool {
  (any word in meaning.excepted(words) { word == exclusion.word })
    and exclusion.scope == scope_of(words[0])
    and every code: Int {
      exclusion.characters.holds(code) == names([exclusion.word], categories, code)
    }
}

// Whether these are just the exclusions of one line.
spec fn are_on_line(added: [Exclusion], line: Int, words: [Str], categories: Categories) -> Bool {
  (every each in added {
    each.line == line and is_exclusion_in(each, words, categories)
  })
    and every word in meaning.excepted(words) {
      any each in added { each.word == word }
    }
}

// Whether a line's exclusions, if it has any, have gone to the last class.
spec fn has_added_exclusions(
  before: [ClassDraft],
  after: [ClassDraft],
  line: Int,
  words: [Str],
  categories: Categories,
) -> Bool {
  last = after.last() else return meaning.excepted(words).is_empty()
  if opens_class(words) { return last.exclusions.is_empty() }

  earlier = before.last() else return false
  size = earlier.exclusions.size
  size <= last.exclusions.size
    and last.exclusions[..size] == earlier.exclusions
    and are_on_line(last.exclusions[size..], line, words, categories)
}

// Whether these are just the exclusions that the first `end` lines have for this class.
spec fn has_exclusions(
  gathered: [Exclusion],
  lines: [List<Str>],
  end: Int,
  class: Int,
  categories: Categories,
) -> Bool {
  0 <= end <= lines.size
    and (every each in gathered {
      1 <= each.line <= end
        and meaning.is_under(lines, each.line - 1, class)
        and is_exclusion_in(each, lines[each.line - 1], categories)
    })
    and every at in 0..end {
      if meaning.is_under(lines, at, class) {
        every word in meaning.excepted(lines[at]) {
          any each in gathered { each.line == at + 1 and each.word == word }
        }
      }
    }
}

spec fn are_unused(drafts: [ClassDraft], unused: [Exclusion]) -> Bool {
  (every each in unused {
    any draft in drafts {
      draft.exclusions.has(each) and not each.is_used(draft.start, draft.rest)
    }
  })
    and every draft in drafts {
      every each in draft.exclusions { each.is_used(draft.start, draft.rest) or unused.has(each) }
    }
}

spec fn removes_as_written(
  gathered: [Exclusion],
  lines: [List<Str>],
  class: Int,
  table: Str,
  categories: Categories,
) -> Bool {
  every code: Int {
    exclusions.removes(gathered, scope_of(table), code) == any at in 0..lines.size {
      meaning.is_under(lines, at, class) and excludes(lines[at], table, categories, code)
    }
  }
}

// Once every line is read, the drafts expand to the tables that the lines describe.
proof fn drafts_give_tables(
  drafts: [ClassDraft],
  rules: [Rule],
  lines: [List<Str>],
  categories: Categories,
) {
  require drafts.size == lines.count(opens_class) and are_expanded(drafts, rules)
  require every class, draft in drafts {
    has_gathered(draft.start, lines, lines.size, class, "start", categories)
      and has_gathered(draft.rest, lines, lines.size, class, "continue", categories)
      and has_exclusions(draft.exclusions, lines, lines.size, class, categories)
  }

  claim has_exact_tables(rules, lines, categories)

  // A draft's exclusions remove just what its lines exclude.
  prove every class, draft in drafts {
    removes_as_written(draft.exclusions, lines, class, "start", categories)
      and removes_as_written(draft.exclusions, lines, class, "continue", categories)
  }
}

// Once every line is read, the exclusions that are unused in the drafts are those of the design.
proof fn drafts_give_unused_exclusions(
  drafts: [ClassDraft],
  unused: [Exclusion],
  lines: [List<Str>],
  categories: Categories,
) {
  require drafts.size == lines.count(opens_class) and are_unused(drafts, unused)
  require every at in 0..lines.size {
    meaning.excepted(lines[at]).is_empty() or lines[..at].count(opens_class) > 0
  }

  require every class, draft in drafts {
    has_gathered(draft.start, lines, lines.size, class, "start", categories)
      and has_gathered(draft.rest, lines, lines.size, class, "continue", categories)
      and has_exclusions(draft.exclusions, lines, lines.size, class, categories)
  }

  claim meaning.has_unused_exclusions(unused, lines, categories)

  // A draft judges its exclusions as the lines do.
  prove every draft in drafts {
    every each in draft.exclusions {
      each.is_used(draft.start, draft.rest)
        == meaning.would_remove(each.word, lines, each.line - 1, categories)
    }
  }

  // Each line's exclusions are in the draft of the class above it.
  prove every at in 0..lines.size {
    class = lines[..at].count(opens_class) - 1
    every word in meaning.excepted(lines[at]) {
      0 <= class < drafts.size
        and meaning.is_under(lines, at, class)
        and any each in drafts[class].exclusions { each.line == at + 1 and each.word == word }
    }
  }
}
