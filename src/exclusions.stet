// The words after a class's `except`, and which of them remove nothing.
import ./charset { CharSet, covers }
import ./design { Members }

// Which of its class's tables a line is about.
pub type Scope = start | rest | both

pub data Exclusion { line: Int, word: Text, scope: Scope, is_category: Bool, characters: CharSet }

pub spec fn Exclusion.takes_from(self, members: Members) -> Bool {
  any code: Int {
    @characters.holds(code) and covers(members.included, code) and not (0xD800 <= code <= 0xDFFF)
  }
}

pub spec fn Exclusion.is_used(self, start: Members, rest: Members) -> Bool {
  (@scope != :rest and @takes_from(start)) or (@scope != :start and @takes_from(rest))
}

// Those that would remove nothing from a class, even as its only exclusion.
pub fn unused(exclusions: [Exclusion], start: Members, rest: Members) -> List<Exclusion> {
  claim every each in result { exclusions.has(each) and not each.is_used(start, rest) }
  claim every each in exclusions { each.is_used(start, rest) or result.has(each) }

  whole_start = Members { included: start.included }.expand()
  whole_rest = Members { included: rest.included }.expand()
  exclusions.filter(each => {
    not (each.scope != :rest and whole_start.meets(each.characters))
      and not (each.scope != :start and whole_rest.meets(each.characters))
  })
}
