// Finds texts that two rules both claim.
import ./charset { CharSet }
import ./design { Design }
import ./finding { Example, Finding, Probe }
import ./scanner
import ./show

pub fn find(design: Design) -> List<Finding> { between_classes(design) + with_operators(design) }

// A listed token beats both classes, so they overlap only in the texts that aren't listed.
fn between_classes(design: Design) -> List<Finding> {
  classes = design.classes()
  listed = design.listed().map(((_, spelling)) => spelling)
  reserved = CharSet.of_chars(listed.filter_map(text => if text is [only] { only } else { none }))
  var findings = List<Finding>()
  for position, (first_at, first) in classes {
    for (second_at, second) in classes[position + 1..] {
      starts = first.start.intersection(second.start)
      next = show.plainest(first.rest.intersection(second.rest))
      characters = if next is none { starts.without(reserved) } else { starts }
      title = "<{first.name}> and <{second.name}> start with the same characters"
      wanted = design.accepts.to_show(:overlaps, title, characters)
      start = show.plainest(wanted.without(reserved)) else show.plainest(wanted) else continue
      var text: List<Char> = [start]
      while listed.any(spelling => spelling == text) {
        text.push(next else panic("a listed start is only kept if it goes on"))
      }

      example = tie(design, text, first_at, second_at)
      findings.push(Finding { heading: :overlaps, title, characters, example })
    }
  }

  findings
}

// Keywords are left out, since taking a text away from a class is what they're for.
fn with_operators(design: Design) -> List<Finding> {
  classes = design.classes()
  var findings = List<Finding>()
  for (at, spelling) in design.listed() {
    if design.rules[at].role == :word { continue }

    for (class_at, class) in classes {
      if scanner.match_size(design.rules[class_at].pattern, spelling) == spelling.size {
        findings.push(Finding {
          heading: :overlaps,
          title: "{design.rules[at].title()} is also a <{class.name}>",
          example: tie(design, spelling, at, class_at),
        })
      }
    }
  }

  findings
}

fn tie(design: Design, text: [Char], first: Size, second: Size) -> Example {
  Example.of(design.rules, favoring(design, text, first), favoring(design, text, second))
    else panic("both rules match the whole text")
}

fn favoring(design: Design, text: [Char], favorite: Size) -> Probe {
  Probe { label: "if {design.rules[favorite].kind()} wins", texts: [text], favorite }
}
