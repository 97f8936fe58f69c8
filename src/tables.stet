// Prints each class's range tables, for a person or for a scanner.
import json { Json }
import ./charset { CharSet, Range }
import ./design { Class }
import ./show

const line_width = 80

// Uses the notation of Unicode's own data files, as in 0041..005A.
pub fn range_text(range: Range) -> Text {
  if range.first == range.last { return show.hex(range.first) }
  "{show.hex(range.first)}..{show.hex(range.last)}"
}

pub fn as_text(classes: [Class]) -> Text {
  var text = ""
  for class in classes {
    text.add(table_text("<{class.name}> start", class.start))
    if not class.rest.is_empty() { text.add(table_text("<{class.name}> continue", class.rest)) }
  }

  text
}

fn table_text(title: Str, members: CharSet) -> Text {
  characters = members.count().with_noun("character", "characters")
  var text = "\n{title}: {characters} in {members.ranges.size.with_noun("range", "ranges")}"
  var column = line_width
  for range in members.ranges {
    word = " {range_text(range)}"
    if column + word.size > line_width {
      text.add("\n ")
      column = 1
    }

    text.add(word)
    column += word.size
  }

  text + "\n"
}

pub data Tables { unicode: Text, classes: List<ClassTables> }
pub data ClassTables { name: Text, start: List<(Int, Int)>, rest: List<(Int, Int)> }

pub Tables is Json
pub ClassTables is Json { rest as "continue" }

pub fn as_json(unicode: Str, classes: [Class]) -> Text {
  // Whoever reads the JSON gets each class's own ranges.
  claim json.try_decode<Tables>(result) is some(printed)
    and printed.classes.size == classes.size
    and every at in 0..classes.size {
      printed.classes[at].name == classes[at].name
        and are_same(printed.classes[at].start, classes[at].start.ranges)
        and are_same(printed.classes[at].rest, classes[at].rest.ranges)
    }

  json.encode(Tables {
    unicode,
    classes: classes.map(class => ClassTables {
      name: class.name,
      start: pairs(class.start),
      rest: pairs(class.rest),
    }),
  })
}

spec fn are_same(printed: [(Int, Int)], ranges: [Range]) -> Bool {
  printed.size == ranges.size and every at in 0..ranges.size {
    printed[at].0 == ranges[at].first and printed[at].1 == ranges[at].last
  }
}

fn pairs(members: CharSet) -> List<(Int, Int)> {
  members.ranges.map(range => (Int(range.first), Int(range.last)))
}
