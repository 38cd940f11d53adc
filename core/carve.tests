import random
import ./budget { OutOfBudget }
import ./helpers { Shape, all_points, block_of, borrowed, shape_has }
import ./int_set { Range }

// Returns the pieces, and whether the budget was enough.
fn carved(shape: Shape, blockers: [Shape], steps: Size) -> (List<Block>, Bool) {
  blocks = blockers.map(block_of)
  var pieces = List<Block>(), budget = Budget.new(steps)
  carve(block_of(shape), borrowed(blocks), edit pieces, edit budget) catch OutOfBudget(_) {
    return (pieces, false)
  }

  (pieces, true)
}

test "each point that's left is in one piece" (shape: Shape, blockers: List<Shape>, steps: u16) {
  (pieces, is_complete) = carved(shape, blockers, 1_000_000)
  (first_pieces, was_enough) = carved(shape, blockers, steps)
  expect is_complete
  for point in all_points() {
    is_left = shape_has(shape, point) and not blockers.any(blocker => shape_has(blocker, point))
    expect pieces.count(piece => piece.has(point)) == Int(is_left)
  }

  expect first_pieces == pieces.first_items(first_pieces.size)
  if was_enough { expect first_pieces == pieces }
}

test "a bite out of a corner leaves one piece for each field" {
  expect carved((15, 15, 15), [(1, 1, 1)], 1_000_000).0.size == 3
}

test "a block isn't split if later blockers cover it" {
  corners: List<Shape> = [(1, 1, 1), (2, 2, 2), (4, 4, 4), (8, 8, 8)]
  expect carved((15, 15, 15), corners + [(3, 15, 15), (12, 15, 15)], 100) == ([], true)
}

test "a cost too large for an Int is refused like any other" {
  var budget = Budget.new(1_000)
  expect budget.spend(i128(1) << 100) fails OutOfBudget {}
  expect budget.steps_left == 1_000
}

fn line_block(ranges: [Range]) -> Block { Block { sides: [IntSet.of(ranges)] } }

test "a cut that leaves fewer ranges makes the looks after it cheaper" {
  evens = line_block(List.filled_by(1_000, n => Range { low: 2 * n, high: 2 * n }))
  all_but_first = line_block([Range { low: 1, high: 2_000 }])
  var pieces = List<Block>(), budget = Budget.new(10_000)
  blockers = List.filled(1_000, all_but_first)
  carve(evens, borrowed(blockers), edit pieces, edit budget)
  expect pieces == [line_block([Range { low: 0, high: 0 }])]
}

fn strip(x: Int, top: Int) -> Block {
  Block {
    sides: [IntSet.of([Range { low: 0, high: top }]), IntSet.of([Range { low: x, high: x }])],
  }
}

// Cutting out the whole strips first would leave 2,000 ranges to pay for at each of the others.
test "blockers that leave many holes don't make the looks at the others costly" (seed: u32) {
  var strips = List.filled_by(4_000, x => strip(x, if x % 2 == 0 { 9 } else { 3 }))
  var rng = random.new(seed)
  rng.shuffle(edit strips)

  var pieces = List<Block>(), budget = Budget.new(4_000_000)
  whole = Block { sides: [9, 3_999].map(high => IntSet.of([Range { low: 0, high }])) }
  carve(whole, borrowed(strips), edit pieces, edit budget)
  expect pieces.sum(piece => piece.sides[0].count() * piece.sides[1].count()) == 2_000 * 6
}
