import random
import ./helpers { Shape, block_of, borrowed }
import ./int_set { IntSet }

fn neighbors_among(blocks: [Block]) -> List<List<Size>> { neighbors_of(borrowed(blocks)) }

fn box(ends: [(Int, Int)]) -> Block {
  Block { sides: ends.map(((low, high)) => IntSet.of([Range { low, high }])) }
}

fn overlapping(blocks: [Block], block: Block) -> List<Size> {
  List.filled_by(blocks.size, at => Size(at)).filter(at => blocks[at].overlaps(block))
}

type Count = Int where 0 <= it <= 60
type Fields = Int where 0 <= it <= 4

test "a box's neighbors are just the boxes that it overlaps" (
  seed: u32,
  count: Count,
  fields: Fields,
) {
  var rng = random.new(seed)

  // There are few values, so that batches are often large. Some sides are empty.
  blocks =
    List.filled_by(count, _ => box(List.filled_by(fields, _ => (rng.below(3), 1 + rng.below(2)))))
  expect neighbors_among(blocks) == blocks.map(block => overlapping(blocks, block))
}

test "a block with gaps has all that it overlaps among its neighbors" (shapes: [Shape; 40]) {
  blocks = shapes.map(block_of)
  for at, near in neighbors_among(blocks) {
    expect overlapping(blocks, blocks[at]).all(other => near.has(other))
  }
}

// Listing these would take 10^10 steps, and the test would run out of time.
test "blocks that all overlap are given up on" {
  are_equal = each(false, true)
  blocks = List.filled_by(100_000, n => box([(0, if are_equal { 0 } else { n })]))
  expect neighbors_among(blocks) fails TooCrowded {}
}

test "empty blocks don't crowd each other" {
  expect neighbors_among(List.filled(10_000, box([(1, 0)]))).all(near => near.is_empty())
}

// In every field the three grids have spans of three widths, so each block goes to several batches.
test "three grids that nest, with their bans and defaults, are within the limit on work" {
  (across, size) = (30, 27_000)
  var blocks = List.filled(6, box([(0, across * size); 3]))
  for n in 0..size {
    cells = [n % across, n / across % across, n / across / across]
    offsets = [7_919 * n % size, 104_729 * n % size, 1_299_709 * n % size]
    for width in [size, 900, 1] {
      lows = [0, 1, 2].map(field => cells[field] * size + offsets[field] / width * width)
      blocks.push(box(lows.map(low => (low, low + width - 1))))
    }
  }

  expect neighbors_among(blocks)[6..].all(near => near.size == 6 + 3)
}
