// Sets of integers, kept as sorted ranges. These are the values that a rule allows in one field. A
// category is stood for by its position in its field's list.

// The integers from low to high, including both. There are none if low is above high.
pub data Range { low: Int, high: Int }

internal fn Range.has(self, value: Int) -> Bool { @low <= value <= @high }

// How many values two ranges have in common.
pub spec fn overlap_of(a: Range, b: Range) -> Int {
  max(min(a.high, b.high) - max(a.low, b.low) + 1, 0)
}

pub spec fn covered(ranges: [Range], value: Int) -> Bool {
  any range in ranges { range.low <= value <= range.high }
}

// Each range has a value, and they rise with a gap after each, so a set has only one form.
pub spec fn is_tidy(ranges: [Range]) -> Bool {
  (every range in ranges { range.low <= range.high }) and every j in 0..ranges.size {
    every i in 0..j { ranges[i].high + 1 < ranges[j].low }
  }
}

pub type IntSet { pub readonly ranges: List<Range> }
  claim is_tidy(@ranges)

pub IntSet is Equal

pub spec fn IntSet.holds(self, value: Int) -> Bool { covered(@ranges, value) }

// Whether the set has some values that are in the other, and some that aren't.
pub spec fn IntSet.straddles(self, other: IntSet) -> Bool {
  (any value: Int { @holds(value) and other.holds(value) })
    and any value: Int { @holds(value) and not other.holds(value) }
}

// The union of ranges that may overlap, be empty or come in any order.
pub fn IntSet.of(ranges: [Range]) -> IntSet {
  claim every value: Int { result.holds(value) == covered(ranges, value) }
  claim result.is_empty() == every range in ranges { range.low > range.high }

  sorted = ranges.sorted_by(range => range.low)
  var merged = List<Range>()
  for at, range in sorted {
    invariant every value: Int { covered(merged, value) == covered(sorted[..at], value) }
    invariant every done in merged {
      every later in sorted[at..] { done.low <= later.low }
    }

    if range.low > range.high { continue }
    if merged.last() is some(last) and range.low <= i128(last.high) + 1 {
      merged[merged.size - 1].high = max(last.high, range.high)
    } else {
      merged.push(range)
    }
  }

  prove every range in ranges { range.low > range.high or covered(merged, range.low) }
  IntSet { ranges: merged }
}

pub fn IntSet.is_empty(self) -> Bool {
  claim result == every value: Int { not @holds(value) }

  prove if @ranges.first() is some(first) { @holds(first.low) }
  @ranges.is_empty()
}

pub fn IntSet.has(self, value: Int) -> Bool {
  claim result == @holds(value)

  at = @ranges.partition_point(range => range.high < value)
  @ranges.get(at) is some(range) and range.low <= value
}

// Whether the set has a value in the range. Unlike `overlaps`, it doesn't go through the whole set.
pub fn IntSet.meets(self, range: Range) -> Bool {
  claim result == any value: Int { @holds(value) and range.has(value) }

  @lowest_in(range) is not none
}

// The set's lowest value in the range, if it has any there.
pub fn IntSet.lowest_in(self, range: Range) -> Int? {
  claim if result is some(lowest) { @holds(lowest) and range.has(lowest) }
  claim every value: Int {
    if @holds(value) and range.has(value) { result is some(lowest) and lowest <= value }
  }

  first = try @ranges.get(@ranges.partition_point(mine => mine.high < range.low))
  lowest = max(first.low, range.low)
  if lowest <= range.high { lowest } else { none }
}

pub fn IntSet.intersection(self, other: IntSet) -> IntSet {
  claim every value: Int {
    result.holds(value) == (@holds(value) and other.holds(value))
  }

  var common = List<Range>(), i = 0, j = 0
  while i < @ranges.size and j < other.ranges.size {
    invariant if i < @ranges.size and j < other.ranges.size {
      every done in common { done.high + 1 < max(@ranges[i].low, other.ranges[j].low) }
    }

    invariant every value: Int {
      (@holds(value) and other.holds(value))
        == (covered(common, value)
          or (covered(@ranges[i..], value) and covered(other.ranges[j..], value)))
    }

    (mine, theirs) = (@ranges[i], other.ranges[j])
    overlap = Range { low: max(mine.low, theirs.low), high: min(mine.high, theirs.high) }
    if overlap.low <= overlap.high { common.push(overlap) }
    if mine.high < theirs.high { i += 1 } else { j += 1 }
  }

  IntSet { ranges: common }
}

// Every Int that isn't in the set.
fn IntSet.complement(self) -> IntSet {
  claim every value: Int { result.holds(value) != @holds(value) }

  var gaps = List<Range>(), low = Int.min_value()
  for at, range in @ranges {
    invariant low == if at == 0 { Int.min_value() } else { @ranges[at - 1].high + 1 }

    // The gaps so far are all the missing values below `low`.
    invariant every value: Int { covered(gaps, value) == (value < low and not @holds(value)) }

    if low < range.low { gaps.push(Range { low, high: range.low - 1 }) }
    if range.high == Int.max_value() { return IntSet { ranges: gaps } }
    low = range.high + 1
  }

  gaps.push(Range { low, high: Int.max_value() })
  IntSet { ranges: gaps }
}

pub fn IntSet.difference(self, other: IntSet) -> IntSet {
  claim every value: Int {
    result.holds(value) == (@holds(value) and not other.holds(value))
  }

  @intersection(other.complement())
}

pub fn IntSet.overlaps(self, other: IntSet) -> Bool {
  claim result == any value: Int { @holds(value) and other.holds(value) }

  var i = 0, j = 0
  while i < @ranges.size and j < other.ranges.size {
    (mine, theirs) = (@ranges[i], other.ranges[j])
    if mine.high < theirs.low {
      i += 1
    } else if theirs.high < mine.low {
      j += 1
    } else {
      prove @holds(max(mine.low, theirs.low)) and other.holds(max(mine.low, theirs.low))
      return true
    }
  }

  false
}

pub fn IntSet.is_within(self, other: IntSet) -> Bool {
  claim result == every value: Int {
    if @holds(value) { other.holds(value) }
  }

  var j = 0
  for mine in @ranges {
    while j < other.ranges.size and other.ranges[j].high < mine.high { j += 1 }
    if j == other.ranges.size or other.ranges[j].low > mine.low {
      spec missing = if j < other.ranges.size and other.ranges[j].low <= mine.high {
        other.ranges[j].low - 1
      } else {
        mine.high
      }

      prove @holds(missing) and not other.holds(missing)
      return false
    }
  }

  true
}

// The number of values, which can be as high as 2^64.
pub fn IntSet.count(self) -> i128 {
  claim result == @ranges.sum(range => range.high - range.low + 1)

  var total = i128(0)
  for range in @ranges { total += i128(range.high) - range.low + 1 }
  total
}
