import ./definition
import ./design { Design }
import ./finding { Finding, Reading }
import ./show
import ./ucd { Categories }

// Reads a design whose lines are separated by " / ".
pub fn design_of(lines: Str) -> Design {
  definition.parse(lines.replace(" / ", "\n"), Categories.load())
}

// Each finding's title, and the two texts of its example.
pub fn outline(findings: [Finding]) -> List<Text> {
  findings.map(
    found => "{found.title}: {texts_of(found.example.first)} {texts_of(found.example.second)}"
  )
}

fn texts_of(reading: Reading) -> Text {
  reading.probe.texts.map(text => show.quoted(text)).join(",")
}
