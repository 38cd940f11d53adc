// Shows that a block's volume is the number of its points, by listing them. None of this is
// compiled.
import ./block { volume, volume_without }
import ./int_set { IntSet, Range, covered, is_tidy, overlap_of }

// The values in the ranges.
spec fn values_in(ranges: [Range]) -> List<Int> {
  last = ranges.last() else return []
  values_in(ranges[..ranges.size - 1]) + range_list(last.low, last.high + 1)
}

// Each of the points, followed by each of the values.
spec fn extended(points: [List<Int>], values: [Int]) -> List<List<Int>> {
  claim result.size == points.size * values.size

  last = values.last() else return []
  extended(points, values[..values.size - 1]) + points.map(point => point + [last])
}

// Every way to pick one value from each side.
pub spec fn points_in(sides: [IntSet]) -> List<List<Int>> {
  last = sides.last() else return [[]]
  extended(points_in(sides[..sides.size - 1]), values_in(last.ranges))
}

pub spec fn is_inside(sides: [IntSet], point: [Int]) -> Bool {
  point.size == sides.size and every field, side in sides { side.holds(point[field]) }
}

pub spec fn times_among(points: [List<Int>], point: [Int]) -> Int {
  points.count(each => each == point)
}

pub proof fn volume_counts_points(sides: [IntSet]) {
  claim points_in(sides).size == volume(sides)

  if sides.last() is some(last) {
    volume_counts_points(sides[..sides.size - 1])
    values_are_counted(last.ranges)
  }
}

// The list has each of the block's points once, and no others.
pub proof fn points_are_listed(sides: [IntSet], point: [Int]) {
  claim times_among(points_in(sides), point) == Int(is_inside(sides, point))

  if sides.last() is some(last) {
    rest = sides[..sides.size - 1]
    extension_multiplies(points_in(rest), values_in(last.ranges), point)
    if point.last() is some(value) {
      points_are_listed(rest, point[..point.size - 1])
      values_are_listed(last.ranges, value)
    }
  }
}

proof fn values_are_counted(ranges: [Range]) {
  require every range in ranges { range.low <= range.high }
  claim values_in(ranges).size == ranges.sum(range => range.high - range.low + 1)
}

proof fn values_are_listed(ranges: [Range], value: Int) {
  require is_tidy(ranges)
  claim values_in(ranges).count(each => each == value) == Int(covered(ranges, value))

  if ranges.last() is some(last) {
    values_are_listed(ranges[..ranges.size - 1], value)
    range_is_listed(last.low, last.high + 1, value)
  }
}

proof fn range_is_listed(from: Int, to: Int, value: Int) {
  claim range_list(from, to).count(each => each == value) == Int(from <= value < to)
}

proof fn extension_multiplies(points: [List<Int>], values: [Int], point: [Int]) {
  claim times_among(extended(points, values), point)
    == if point.last() is some(value) {
      times_among(points, point[..point.size - 1]) * values.count(each => each == value)
    } else {
      0
    }

  if values.last() is some(last) {
    extension_multiplies(points, values[..values.size - 1], point)
  }
}

pub spec fn is_in_band(point: [Int], field: Int, band: Range) -> Bool {
  0 <= field < point.size and band.low <= point[field] <= band.high
}

// How many of a block's points are in a band of one field.
pub spec fn volume_in(sides: [IntSet], field: Int, band: Range) -> Int {
  claim result >= 0

  points_in(sides).count(point => is_in_band(point, field, band))
}

pub proof fn band_is_counted(sides: [IntSet], field: Int, band: Range) {
  require 0 <= field < sides.size
  claim volume_in(sides, field, band)
    == volume_without(sides, field) * sides[field].ranges.sum(range => overlap_of(range, band))

  (rest, last) = (sides[..sides.size - 1], sides[sides.size - 1])
  points_have_each_field(rest)
  if field < rest.size {
    band_is_counted(rest, field, band)
    values_are_counted(last.ranges)
    band_of_earlier_field(points_in(rest), values_in(last.ranges), field, band)
  } else {
    volume_counts_points(rest)
    nothing_is_left_out(rest, field)
    overlaps_are_counted(last.ranges, band)
    band_of_last_field(points_in(rest), values_in(last.ranges), field, band)
  }
}

proof fn points_have_each_field(sides: [IntSet]) {
  claim every point in points_in(sides) { point.size == sides.size } by {
    points_are_listed(sides, point)
  }
}

proof fn nothing_is_left_out(sides: [IntSet], field: Int) {
  require field >= sides.size
  claim volume_without(sides, field) == volume(sides)
}

proof fn overlaps_are_counted(ranges: [Range], band: Range) {
  claim values_in(ranges).count(value => band.low <= value <= band.high)
    == ranges.sum(range => overlap_of(range, band))

  if ranges.last() is some(last) {
    overlaps_are_counted(ranges[..ranges.size - 1], band)
    overlap_is_counted(last.low, last.high + 1, band)
  }
}

proof fn overlap_is_counted(from: Int, to: Int, band: Range) {
  claim range_list(from, to).count(value => band.low <= value <= band.high)
    == max(min(to, band.high + 1) - max(from, band.low), 0)
}

proof fn band_of_earlier_field(points: [List<Int>], values: [Int], field: Int, band: Range) {
  require every point in points { field < point.size }
  claim extended(points, values).count(point => is_in_band(point, field, band))
    == points.count(point => is_in_band(point, field, band)) * values.size

  if not values.is_empty() {
    band_of_earlier_field(points, values[..values.size - 1], field, band)
  }
}

proof fn band_of_last_field(points: [List<Int>], values: [Int], field: Int, band: Range) {
  require every point in points { field == point.size }
  claim extended(points, values).count(point => is_in_band(point, field, band))
    == points.size * values.count(value => band.low <= value <= band.high)

  if not values.is_empty() {
    band_of_last_field(points, values[..values.size - 1], field, band)
  }
}

// If some pairs of an x and a y are linked, they can be counted from either side.
pub proof fn count_both_ways<X: Exact, Y: Exact>(xs: [X], ys: [Y], are_linked: fn(X, Y) -> Bool) {
  claim xs.sum(x => ys.count(y => are_linked(x, y))) == ys.sum(y => xs.count(x => are_linked(x, y)))
}

pub proof fn just_one<X: Exact>(xs: [X], at: Int, test: fn(X) -> Bool) {
  require 0 <= at < xs.size, test(xs[at])
  claim xs.count(test) >= 1
  claim (xs.count(test) == 1) == every other, x in xs { test(x) == (other == at) }

  rest = xs[..xs.size - 1]
  if at < rest.size { just_one(rest, at, test) }
}
