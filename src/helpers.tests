import ./definition
import ./design { Design }
import ./finding { Finding }
import ./show
import ./ucd { Categories }

// Reads a design whose lines are separated by " / ".
pub fn design_of(lines: Str) -> Design {
  definition.parse(lines.replace(" / ", "\n"), Categories.load())
}

// Each finding's title, and the two texts of its example.
pub fn outline(findings: [Finding]) -> List<Text> {
  findings.map(found => {
    first = show.quoted(found.example.first.probe.text)
    "{found.title}: {first} {show.quoted(found.example.second.probe.text)}"
  })
}
