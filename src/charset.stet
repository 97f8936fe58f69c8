// Sets of Unicode code points, kept as the sorted ranges that the tables print.

pub const last_code = 0x10FFFF

pub type Code = Int where 0 <= it <= last_code

// Both ends are included.
pub data Range { first: Code, last: Code } where first <= last

pub const every_code = Range { first: 0, last: last_code }

pub spec fn covers(ranges: [Range], code: Int) -> Bool {
  any range in ranges { range.first <= code <= range.last }
}

// The ranges rise, with a gap between any two. So none overlap, and no shorter list would do.
pub spec fn is_compact(ranges: [Range]) -> Bool {
  every later in 0..ranges.size {
    every earlier in 0..later { ranges[earlier].last + 1 < ranges[later].first }
  }
}

pub type CharSet { pub readonly ranges: List<Range> }
  claim is_compact(@ranges)

pub spec fn CharSet.holds(self, code: Int) -> Bool { covers(@ranges, code) }

// The ranges may overlap, and come in any order.
pub fn CharSet.of(ranges: [Range]) -> CharSet {
  claim every code: Int { result.holds(code) == covers(ranges, code) }

  sorted = ranges.sorted_by(each => each.first)
  var merged = List<Range>()
  for at, range in sorted {
    invariant every code: Int { covers(merged, code) == covers(sorted[..at], code) }
    invariant every done in merged {
      every left in at..sorted.size { done.first <= sorted[left].first }
    }

    if merged.last() is some(top) and range.first <= top.last + 1 {
      merged[merged.size - 1] = Range { first: top.first, last: max(top.last, range.last) }
    } else {
      merged.push(range)
    }
  }

  CharSet { ranges: merged }
}

pub fn CharSet.of_chars(chars: [Char]) -> CharSet {
  CharSet.of(chars.map(char => Range { first: Int(char), last: Int(char) }))
}

pub fn CharSet.complement(self) -> CharSet {
  claim every code: Int {
    result.holds(code) == (0 <= code <= last_code and not @holds(code))
  }

  var gaps = List<Range>(), next = 0
  for range in @ranges {
    if next < range.first { gaps.push(Range { first: next, last: range.first - 1 }) }
    next = range.last + 1
  }

  if next <= last_code { gaps.push(Range { first: next, last: last_code }) }
  CharSet { ranges: gaps }
}

pub fn CharSet.union(self, other: CharSet) -> CharSet {
  claim every code: Int { result.holds(code) == (@holds(code) or other.holds(code)) }

  CharSet.of(@ranges + other.ranges)
}

pub fn CharSet.without(self, other: CharSet) -> CharSet {
  claim every code: Int {
    result.holds(code) == (@holds(code) and not other.holds(code))
  }

  @complement().union(other).complement()
}

pub fn CharSet.intersection(self, other: CharSet) -> CharSet {
  claim every code: Int { result.holds(code) == (@holds(code) and other.holds(code)) }

  @without(other.complement())
}

pub fn CharSet.meets(self, other: CharSet) -> Bool {
  claim result == any code: Int { @holds(code) and other.holds(code) }

  other.ranges.any(range => @meets_range(range))
}

pub fn CharSet.has(self, char: Char) -> Bool {
  claim result == @holds(Int(char))

  @meets_range(Range { first: Int(char), last: Int(char) })
}

fn CharSet.meets_range(self, range: Range) -> Bool {
  claim result == any code in range.first..=range.last { @holds(code) }

  var low = 0, high = @ranges.size
  while low < high {
    // The ranges before `low` are below this one, and those from `high` on are above it.
    invariant every at in 0..low { @ranges[at].last < range.first }
    invariant every at in high..@ranges.size { range.last < @ranges[at].first }

    middle = low + (high - low) / 2
    if @ranges[middle].last < range.first {
      low = middle + 1
    } else if range.last < @ranges[middle].first {
      high = middle
    } else {
      prove @holds(max(range.first, @ranges[middle].first))
      return true
    }
  }

  false
}

// Surrogates aren't characters, so they're left out.
pub fn CharSet.chars(self) -> List<Char> {
  var chars = List<Char>()
  for range in @ranges {
    for code in range.first..=range.last {
      if Char.of(u32(code)) is some(char) { chars.push(char) }
    }
  }

  chars
}

pub fn CharSet.is_empty(self) -> Bool { @ranges.is_empty() }

pub fn CharSet.count(self) -> Int { @ranges.sum(range => range.last - range.first + 1) }
