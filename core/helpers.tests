// A world of 4 by 4 by 4 points, which is small enough for a test to visit every one.
import ./block { Block, Point }
import ./int_set { IntSet, Range }

// Each side is four bits, one for each value that it has. A side is never empty.
pub type Mask = Int where 1 <= it <= 15
pub type Shape = (Mask, Mask, Mask)

pub fn block_of(shape: Shape) -> Block {
  Block { sides: [side_of(shape.0), side_of(shape.1), side_of(shape.2)] }
}

pub fn borrowed(blocks: [Block]) -> List<read Block> {
  var borrows = List<read Block>()
  for block in blocks { borrows.push(block) }
  borrows
}

fn side_of(mask: Mask) -> IntSet {
  IntSet.of([0, 1, 2, 3].filter(n => has_bit(mask, n)).map(n => Range { low: n, high: n }))
}

fn has_bit(mask: Mask, n: Int) -> Bool { ((mask >> n) & 1) == 1 }

pub fn shape_has(shape: Shape, point: [Int]) -> Bool {
  has_bit(shape.0, point[0]) and has_bit(shape.1, point[1]) and has_bit(shape.2, point[2])
}

pub fn all_points() -> List<Point> { List.filled_by(64, n => [n / 16, n / 4 % 4, n % 4]) }
