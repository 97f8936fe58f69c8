// A design's accept lines, which name the findings that its author means.
import ./design { Members }

// `title` has one space between its words. `members` are the characters after `for`, if it has one.
pub data AcceptLine { number: Int, title: Text, members: Members? }

pub type Accepts { pub readonly lines: List<AcceptLine> }

pub fn Accepts.of(lines: [AcceptLine]) -> Accepts { Accepts { lines } }
