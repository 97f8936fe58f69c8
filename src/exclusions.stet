// The words after a class's `except`: what they leave of its tables, and which remove nothing.
import ./charset { CharSet, Range, covers }
import ./design { Members }

// Which of its class's tables a line is about.
pub type Scope = start | rest | both

pub data Exclusion { line: Int, word: Text, scope: Scope, is_category: Bool, characters: CharSet }

fn Exclusion.is_for(self, table: Scope) -> Bool { @scope == table or @scope == :both }

pub spec fn removes(exclusions: [Exclusion], table: Scope, code: Int) -> Bool {
  any each in exclusions {
    (each.scope == table or each.scope == :both) and each.characters.holds(code)
  }
}

// What a class's exclusions leave of the characters that one of its tables includes.
pub fn apply(exclusions: [Exclusion], table: Scope, included: [Range]) -> CharSet {
  claim every code: Int {
    result.holds(code)
      == (covers(included, code)
        and not removes(exclusions, table, code)
        and not (0xD800 <= code <= 0xDFFF))
  }

  var excluded = List<Range>()
  for at, each in exclusions {
    invariant every code: Int {
      covers(excluded, code) == removes(exclusions[..at], table, code)
    }

    if each.is_for(table) { excluded.extend(each.characters.ranges) }
  }

  Members { included, excluded }.expand()
}

pub spec fn Exclusion.takes_from(self, included: [Range]) -> Bool {
  any code: Int {
    @characters.holds(code) and covers(included, code) and not (0xD800 <= code <= 0xDFFF)
  }
}

pub spec fn Exclusion.is_used(self, start: [Range], rest: [Range]) -> Bool {
  (@scope != :rest and @takes_from(start)) or (@scope != :start and @takes_from(rest))
}

// Those that would remove nothing from a class, even as its only exclusion.
pub fn unused(exclusions: [Exclusion], start: [Range], rest: [Range]) -> List<Exclusion> {
  claim every each in result { exclusions.has(each) and not each.is_used(start, rest) }
  claim every each in exclusions { each.is_used(start, rest) or result.has(each) }

  whole_start = Members { included: start }.expand()
  whole_rest = Members { included: rest }.expand()
  exclusions.filter(each => {
    not (each.is_for(:start) and whole_start.meets(each.characters))
      and not (each.is_for(:rest) and whole_rest.meets(each.characters))
  })
}
