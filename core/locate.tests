import random { Rng }
import ./helpers { Shape, all_points, block_of, borrowed }
import ./int_set { IntSet }

fn expect_located(points: [Point?], blocks: [Block]) {
  found = locate(points, borrowed(blocks))
  expect found.size == points.size
  for at, given in points {
    match found[at] {
      some(block) => expect given is some(point) and blocks[block].has(point)
      none => expect not (given is some(point) and blocks.any(block => block.has(point)))
    }
  }
}

// Cuts a cube into blocks whose sides have several ranges, and leaves some of them out.
fn scattered_blocks(edit rng: Rng, fields: Size) -> List<Block> {
  side = IntSet.of([Range { low: 0, high: 29 }])
  var blocks: List<Block> = [Block { sides: List.filled(fields, side) }]
  for _ in 0..150 {
    (at, field, low) = (rng.below(blocks.size), rng.below(fields), rng.below(30))
    values = IntSet.of([Range { low, high: low + rng.below(10) }])
    var inside = copy blocks[at]
    inside.restrict(field, values)
    blocks[at].exclude(field, values)
    if rng.below(8) > 0 { blocks.push(inside) }
  }

  blocks
}

type Fields = Int where 1 <= it <= 4
type Spread = Int where 1 <= it <= 32

test "a point is found in the block that has it" (seed: u32, fields: Fields, spread: Spread) {
  var rng = random.new(seed), points = List<Point?>()
  for _ in 0..300 {
    point = List.filled_by(fields, _ => 30 - rng.below(spread))
    points.push(if rng.below(10) > 0 { point } else { none })
  }

  expect_located(points, scattered_blocks(edit rng, fields))
}

test "where blocks overlap, a point is found in one of them" (shapes: List<Shape>) {
  points = all_points().flat_map(point => List.filled(10, some(point)))
  expect_located(points, shapes.flat_map(shape => List.filled(10, block_of(shape))))
}

test "points may have no fields, or lie at the ends of Int" {
  expect_located(List.filled(20, some(Point())), List.filled(20, Block { sides: [] }))

  ends =
    List.filled_by(20, n => if n < 10 { Int.min_value() + n } else { Int.max_value() - n % 10 })
  crowd = List.filled(50, each(Int.min_value(), Int.max_value()))
  blocks = ends.map(end => Block { sides: [IntSet.of([Range { low: end, high: end }])] })
  expect_located((ends + crowd).map(end => some(List.filled(1, end))), blocks)
}

// What a block has in a field that doesn't tell it from the others.
type Filler = every_fourth | any_quarter | both_ends | everything

fn Filler.side(self, edit rng: Rng) -> IntSet {
  IntSet.of(match self {
    :every_fourth => List.filled_by(10, n => Range { low: 4 * n, high: 4 * n })
    :any_quarter => List.filled_by(10, _ => rng.below(40)).map(n => Range { low: n, high: n })
    :both_ends => [
      Range { low: 0, high: rng.below(10) },
      Range { low: 39 - rng.below(10), high: 39 },
    ]
    :everything => [Range { low: 0, high: 39 }]
  })
}

// How many points and blocks go through a cut, plus the pairs that are left to try.
fn work_in(batch: Batch, points: [Point?], blocks: [read Block]) -> Int {
  parts = batch.divided(points, blocks) else return batch.points.size * batch.blocks.size
  batch.size() + parts.sum(part => work_in(part, points, blocks))
}

type KeyField = Int where 0 <= it <= 3
type KeyCount = Int where 1 <= it <= 8

// Each block has some keys of its own, which are scattered among the others' keys.
test "if one field tells the blocks apart, scattered values don't multiply the work" (
  seed: u32,
  fillers: [Filler; 3],
  key_field: KeyField,
  keys_each: KeyCount,
) {
  (size, keys) = (500, 500 * keys_each)
  var rng = random.new(seed), owned = List<Block>(), points = List<Point?>()
  for n in 0..size {
    var sides = fillers.map(filler => filler.side(edit rng))
    own_keys = List.filled_by(keys_each, k => Range { low: k * size + n, high: k * size + n })
    sides.insert(key_field, IntSet.of(own_keys))
    owned.push(Block { sides })
  }

  for _ in 0..10 * size {
    var point = List.filled_by(3, _ => Int(rng.below(40)))
    point.insert(key_field, rng.below(keys))
    points.push(point)
  }

  blocks = borrowed(owned)
  whole = Batch { points: all_below(points.size), blocks: all_below(size) }

  // Twelve halvings would set every key apart.
  expect work_in(whole, points, blocks) <= 12 * (points.size + keys) + few * points.size
}
