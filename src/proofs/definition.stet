// What a draft holds at each step, for the proof that `parse` gives the lines their meaning.
part of definition

// Whether the members are all that the first `end` lines say about this table.
spec fn has_gathered(
  members: Members,
  lines: [List<Str>],
  end: Int,
  class: Int,
  table: Str,
  categories: Categories,
) -> Bool {
  0 <= end <= lines.size and every code: Int {
    covers(members.included, code) == (any at in 0..end {
      meaning.is_under(lines, at, class) and includes(lines[at], table, categories, code)
    })
      and covers(members.excluded, code) == (any at in 0..end {
        meaning.is_under(lines, at, class) and excludes(lines[at], table, categories, code)
      })
  }
}

// Whether `after` is `before` with all that one line says about this table.
spec fn has_added(
  before: Members,
  after: Members,
  words: [Str],
  table: Str,
  categories: Categories,
) -> Bool {
  every code: Int {
    covers(after.included, code)
        == (covers(before.included, code) or includes(words, table, categories, code))
      and covers(after.excluded, code)
        == (covers(before.excluded, code) or excludes(words, table, categories, code))
  }
}

spec fn has_added_to_last(
  before: [ClassDraft],
  after: [ClassDraft],
  words: [Str],
  categories: Categories,
) -> Bool {
  after.size == before.size and every at in 0..after.size {
    if at < after.size - 1 {
      after[at] == before[at]
    } else {
      has_added(before[at].start, after[at].start, words, "start", categories)
        and has_added(before[at].rest, after[at].rest, words, "continue", categories)
    }
  }
}

spec fn has_read_line(
  before: [ClassDraft],
  after: [ClassDraft],
  words: [Str],
  categories: Categories,
) -> Bool {
  if not opens_class(words) { return has_added_to_last(before, after, words, categories) }

  opened = after.last() else return false
  after[..after.size - 1] == before and opened.start == Members {} and opened.rest == Members {}
}

spec fn has_added_accept(
  before: [AcceptLine],
  after: [AcceptLine],
  number: Int,
  words: [Str],
  categories: Categories,
) -> Bool {
  added = after.last() else return false
  after[..after.size - 1] == before
    and added.number == number
    and meaning.is_read_from(added, words, categories)
}

spec fn is_expanded(members: Members, table: CharSet) -> Bool {
  every code: Int {
    table.holds(code)
      == (covers(members.included, code)
        and not covers(members.excluded, code)
        and not (0xD800 <= code <= 0xDFFF))
  }
}

spec fn are_expanded(drafts: [ClassDraft], rules: [Rule]) -> Bool {
  first = rules.size - drafts.size
  first >= 0
    and (every at in 0..first { rules[at].pattern is :listed(_) })
    and every at in 0..drafts.size {
      rules[first + at].pattern is :class(class)
        and is_expanded(drafts[at].start, class.start)
        and is_expanded(drafts[at].rest, class.rest)
    }
}
