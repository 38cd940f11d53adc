import ./helpers { Shape, all_points, block_of, shape_has }
import ./int_set { Range }

test "an intersection has the points that both blocks have" (a: Shape, b: Shape) {
  common = block_of(a).intersection(block_of(b))
  points = all_points().filter(point => shape_has(a, point) and shape_has(b, point))
  expect all_points().filter(point => common.has(point)) == points
  expect common.count() == Nat.from_u64(u64(points.size))
  expect common.is_empty() == points.is_empty()
  expect block_of(a).overlaps(block_of(b)) != points.is_empty()
  expect block_of(a).is_within(block_of(b)) == (common == block_of(a))
  if points.first() is some(first) { expect common.corner() == first }
}

test "a count can pass 2^128" {
  side = IntSet.of([Range { low: Int.min_value(), high: Int.max_value() }])
  expect Block { sides: [side, side, side] }.count() == Nat.from_u64(2).pow(192)
}

test "blocks with different numbers of fields don't overlap" (shape: Shape) {
  block = block_of(shape)
  narrower = Block { sides: copy block.sides[..2] }
  expect not block.overlaps(narrower) and not narrower.overlaps(block)
}
