// Shows that a block's volume is the number of its points, by listing them. None of this is
// compiled.
import ./block { volume }
import ./int_set { IntSet, Range, covered, is_tidy }

// The values in the ranges.
spec fn values_in(ranges: [Range]) -> List<Int> {
  last = ranges.last() else return []
  values_in(ranges[..ranges.size - 1]) + range_list(last.low, last.high + 1)
}

// Each of the points, followed by each of the values.
spec fn extended(points: [List<Int>], values: [Int]) -> List<List<Int>> {
  claim result.size == points.size * values.size

  last = values.last() else return []
  extended(points, values[..values.size - 1]) + points.map(point => point + [last])
}

// Every way to pick one value from each side.
pub spec fn points_in(sides: [IntSet]) -> List<List<Int>> {
  last = sides.last() else return [[]]
  extended(points_in(sides[..sides.size - 1]), values_in(last.ranges))
}

pub spec fn is_inside(sides: [IntSet], point: [Int]) -> Bool {
  point.size == sides.size and every field, side in sides { side.holds(point[field]) }
}

pub spec fn times_among(points: [List<Int>], point: [Int]) -> Int {
  points.count(each => each == point)
}

pub proof fn volume_counts_points(sides: [IntSet]) {
  claim points_in(sides).size == volume(sides)

  if sides.last() is some(last) {
    volume_counts_points(sides[..sides.size - 1])
    values_are_counted(last.ranges)
  }
}

// The list has each of the block's points once, and no others.
pub proof fn points_are_listed(sides: [IntSet], point: [Int]) {
  claim times_among(points_in(sides), point) == Int(is_inside(sides, point))

  if sides.last() is some(last) {
    rest = sides[..sides.size - 1]
    extension_multiplies(points_in(rest), values_in(last.ranges), point)
    if point.last() is some(value) {
      points_are_listed(rest, point[..point.size - 1])
      values_are_listed(last.ranges, value)
    }
  }
}

proof fn values_are_counted(ranges: [Range]) {
  require every range in ranges { range.low <= range.high }
  claim values_in(ranges).size == ranges.sum(range => range.high - range.low + 1)
}

proof fn values_are_listed(ranges: [Range], value: Int) {
  require is_tidy(ranges)
  claim values_in(ranges).count(each => each == value) == Int(covered(ranges, value))

  if ranges.last() is some(last) {
    values_are_listed(ranges[..ranges.size - 1], value)
    range_is_listed(last.low, last.high + 1, value)
  }
}

proof fn range_is_listed(from: Int, to: Int, value: Int) {
  claim range_list(from, to).count(each => each == value) == Int(from <= value < to)
}

proof fn extension_multiplies(points: [List<Int>], values: [Int], point: [Int]) {
  claim times_among(extended(points, values), point)
    == if point.last() is some(value) {
      times_among(points, point[..point.size - 1]) * values.count(each => each == value)
    } else {
      0
    }

  if values.last() is some(last) {
    extension_multiplies(points, values[..values.size - 1], point)
  }
}

// If some pairs of an x and a y are linked, they can be counted from either side.
pub proof fn count_both_ways<X: Exact, Y: Exact>(xs: [X], ys: [Y], are_linked: fn(X, Y) -> Bool) {
  claim xs.sum(x => ys.count(y => are_linked(x, y))) == ys.sum(y => xs.count(x => are_linked(x, y)))
}
