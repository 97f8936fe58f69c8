// The words after a class's `except`, and which of them remove nothing.
import ./charset { CharSet }
import ./design { Members }

// Which of its class's tables a line is about.
pub type Scope = start | rest | both

pub data Exclusion { line: Int, word: Text, scope: Scope, is_category: Bool, characters: CharSet }

// Those that would remove nothing from a class, even as its only exclusion.
pub fn unused(exclusions: [Exclusion], start: Members, rest: Members) -> List<Exclusion> {
  whole_start = Members { included: start.included }.expand()
  whole_rest = Members { included: rest.included }.expand()
  exclusions.filter(each => {
    not (each.scope != :rest and whole_start.meets(each.characters))
      and not (each.scope != :start and whole_rest.meets(each.characters))
  })
}
