// So few code points that generated ranges often overlap or touch.
type Small = Int where 0 <= it <= 12

fn ranges_of(ends: [(Small, Small)]) -> List<Range> {
  ends.map(((a, b)) => Range { first: min(a, b), last: max(a, b) })
}

fn is_in(ranges: [Range], code: Int) -> Bool {
  ranges.any(range => range.first <= code <= range.last)
}

test "the operations agree with plain lists" (a: List<(Small, Small)>, b: List<(Small, Small)>) {
  left = CharSet.of(ranges_of(a))
  right = CharSet.of(ranges_of(b))
  for code in 0..=13 {
    char = Char(u8(code))
    in_left = is_in(ranges_of(a), code)
    in_right = is_in(ranges_of(b), code)
    expect left.has(char) == in_left
    expect left.complement().has(char) == not in_left
    expect left.union(right).has(char) == (in_left or in_right)
    expect left.without(right).has(char) == (in_left and not in_right)
    expect left.intersection(right).has(char) == (in_left and in_right)
  }

  expect left.count() + left.complement().count() == 0x110000
}

test "ranges that touch or nest are joined" {
  expect CharSet.of(ranges_of([(9, 9), (4, 7), (0, 3), (5, 6)])).ranges
    == ranges_of([(0, 7), (9, 9)])
}

test "the first and last code points have no neighbors" {
  ends = CharSet.of_chars(['\u{10FFFF}', '\u{0}'])
  expect ends.complement().ranges == [Range { first: 1, last: 0x10FFFE }]
  expect ends.complement().complement() == ends
  expect CharSet.of([]).complement().complement().is_empty()
}

test "a set gives back its characters in order, once each" (chars: List<Char>) {
  expect CharSet.of_chars(chars).chars() == Set.of(chars).keys().sorted()
}
