// A block is a set of inputs with one set of values for each field, as a rectangle has a side for
// each axis. A point is one input, with a number for each field.
import big { Nat }
import ./int_set { IntSet, Range }

pub type Point = List<Int>

pub data Block { sides: List<IntSet> }

pub spec fn Block.holds(self, point: [Int]) -> Bool {
  point.size == @sides.size and every field, side in @sides { side.holds(point[field]) }
}

pub fn Block.has(self, point: [Int]) -> Bool {
  claim result == @holds(point)

  if point.size != @sides.size { return false }
  for field, side in @sides {
    if not side.has(point[field]) { return false }
  }

  true
}

pub fn Block.is_empty(self) -> Bool {
  claim if result {
    every point: Point { not @holds(point) }
  }

  @sides.any(side => side.is_empty())
}

// Blocks with different numbers of fields have no point in common.
pub fn Block.overlaps(self, other: Block) -> Bool {
  claim result or every point: Point { not (@holds(point) and other.holds(point)) }
  claim if result { @sides.size == other.sides.size }
  claim if result {
    every field, side in @sides {
      any value: Int { side.holds(value) and other.sides[field].holds(value) }
    }
  }

  if @sides.size != other.sides.size { return false }
  for field, side in @sides {
    if not side.overlaps(other.sides[field]) { return false }
  }

  true
}

// Whether each side is within the other block's.
pub fn Block.is_within(self, other: Block) -> Bool {
  claim if result {
    every point: Point {
      if @holds(point) { other.holds(point) }
    }
  }

  if @sides.size != other.sides.size { return false }
  for field, side in @sides {
    if not side.is_within(other.sides[field]) { return false }
  }

  true
}

pub fn Block.intersection(self, other: Block) -> Block {
  require @sides.size == other.sides.size
  claim every point: Point {
    result.holds(point) == (@holds(point) and other.holds(point))
  }

  Block {
    sides: List.filled_by(@sides.size, field => @sides[field].intersection(other.sides[field])),
  }
}

// Keeps the points whose value in one field is among `values`.
pub fn Block.restrict(edit self, field: Size, values: IntSet) {
  require field < @sides.size
  claim @sides.size == old @sides.size
  claim every point: Point {
    @holds(point) == ((old self).holds(point) and values.holds(point[field]))
  }

  @sides[field] = @sides[field].intersection(values)
}

// Drops the points whose value in one field is among `values`.
pub fn Block.exclude(edit self, field: Size, values: IntSet) {
  require field < @sides.size
  claim @sides.size == old @sides.size
  claim every point: Point {
    @holds(point) == ((old self).holds(point) and not values.holds(point[field]))
  }

  @sides[field] = @sides[field].difference(values)
}

// From the block's lowest value in a field to its highest, or all of Int if it has none there.
pub fn Block.span(self, field: Size) -> Range {
  claim every point: Point {
    if @holds(point) { result.low <= (point.get(field) else 0) <= result.high }
  }

  if @sides.get(field) is some(side) and side.ranges.last() is some(last) {
    Range { low: side.ranges[0].low, high: last.high }
  } else {
    Range { low: Int.min_value(), high: Int.max_value() }
  }
}

// The point with the lowest value in every field.
pub fn Block.corner(self) -> Point {
  proved require not @is_empty()
  claim @holds(result)

  @sides.map(side => side.ranges[0].low)
}

// The same, but with this value in one field.
pub fn Block.corner_at(self, field: Size, value: Int) -> Point {
  proved require field < @sides.size and not @is_empty() and @sides[field].holds(value)
  claim @holds(result) and result[field] == value

  var point = @corner()
  point[field] = value
  point
}

pub spec fn volume(sides: [IntSet]) -> Int {
  last = sides.last() else return 1
  volume(sides[..sides.size - 1]) * last.ranges.sum(range => range.high - range.low + 1)
}

// The number of points.
pub fn Block.count(self) -> Nat {
  claim result.value() == volume(@sides)

  var product = Nat.from_u64(1)
  for side in @sides {
    product = product.mul(big.Integer.from_i128(side.count()).magnitude)
  }

  product
}

pub spec fn volume_without(sides: [IntSet], field: Int) -> Int {
  last = sides.last() else return 1
  rest = volume_without(sides[..sides.size - 1], field)
  if sides.size - 1 == field {
    rest
  } else {
    rest * last.ranges.sum(range => range.high - range.low + 1)
  }
}

// The number of points that have any one of the block's values in a field.
pub fn Block.cross_section(self, field: Size) -> Nat {
  claim result.value() == volume_without(@sides, field)

  var product = Nat.from_u64(1)
  for at, side in @sides {
    if at != field {
      product = product.mul(big.Integer.from_i128(side.count()).magnitude)
    }
  }

  product
}

// The number of ranges that describe the block. Its memory, and the time of each operation on it,
// are in proportion to this. An empty side counts as one, since it has to be looked at too.
pub fn Block.range_count(self) -> i128 {
  // There are at most 2^56 sides, of at most 2^56 ranges each.
  claim 0 <= result <= 1 << 112
  claim result == range_count_of(@sides)

  @sides.sum(side => i128(max(side.ranges.size, 1)))
}

pub spec fn range_count_of(sides: [IntSet]) -> Int {
  claim result >= sides.size

  sides.sum(side => max(side.ranges.size, 1))
}
