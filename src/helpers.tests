import ./definition
import ./design { Design }
import ./finding { Finding, Reading }
import ./show
import ./ucd { Categories }

// Reads a design whose lines are separated by " / ".
pub fn design_of(lines: Str) -> Design {
  definition.parse(lines.replace(" / ", "\n"), Categories.load())
}

// Every text of these characters, from one of them long up to `max_size`, with the shortest first.
pub fn short_texts(chars: [Char], max_size: Int) -> List<List<Char>> {
  var texts = List<List<Char>>(), longest: List<List<Char>> = [[]]
  for _ in 0..max_size {
    longest = longest.flat_map(text => chars.map(char => text + [char]))
    texts.extend(longest)
  }

  texts
}

expect short_texts(['a', 'b'], 2).map(text => show.plain(text))
  == ["a", "b", "aa", "ab", "ba", "bb"]

// Each finding's title, and the two texts of its example.
pub fn outline(findings: [Finding]) -> List<Text> {
  findings.map(
    found => "{found.title}: {texts_of(found.example.first)} {texts_of(found.example.second)}"
  )
}

fn texts_of(reading: Reading) -> Text {
  reading.probe.texts.map(text => show.quoted(text)).join(",")
}
