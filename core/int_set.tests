// Few enough values that ranges often touch and overlap.
type Small = Int where 0 <= it <= 12

fn ranges_of(ends: [(Small, Small)]) -> List<Range> {
  ends.map(((low, high)) => Range { low, high })
}

fn members(set: IntSet) -> List<Int> { List.filled_by(15, at => at - 1).filter(n => set.has(n)) }

fn listed(ends: [(Small, Small)]) -> List<Int> {
  List.filled_by(13, n => n).filter(n => ends.any(((low, high)) => low <= n <= high))
}

test "sets agree with plain lists" (a: List<(Small, Small)>, b: List<(Small, Small)>) {
  (first, second) = (IntSet.of(ranges_of(a)), IntSet.of(ranges_of(b)))
  (xs, ys) = (listed(a), listed(b))
  expect members(first) == xs and first.count() == xs.size and first.is_empty() == xs.is_empty()
  expect members(first.intersection(second)) == xs.filter(x => ys.has(x))
  expect members(first.difference(second)) == xs.filter(x => not ys.has(x))
  expect first.overlaps(second) == xs.any(x => ys.has(x))
  expect first.is_within(second) == xs.all(x => ys.has(x))
  for range in ranges_of(b) {
    expect first.lowest_in(range) == xs.filter(x => range.has(x)).min()
  }
}

test "ranges that touch are joined" {
  expect IntSet.of(ranges_of([(4, 6), (9, 9), (1, 3), (8, 7)])).ranges
    == ranges_of([(1, 6), (9, 9)])
}

test "the ends of Int are ordinary values" {
  (lowest, highest) = (Int.min_value(), Int.max_value())
  everything = IntSet.of([Range { low: lowest, high: highest }, Range { low: 5, high: highest }])
  ends = IntSet.of([Range { low: lowest, high: lowest }, Range { low: highest, high: highest }])
  expect everything.count() == i128(1) << 64
  expect everything.difference(ends).ranges == [Range { low: lowest + 1, high: highest - 1 }]
  expect everything.difference(everything.difference(ends)) == ends
  expect ends.difference(everything).is_empty()
}
