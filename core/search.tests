import ./helpers { Shape, all_points, block_of, shape_has }

type Price = low | middle | high
type Table = List<(Shape, Price)>

fn rows_of(table: Table) -> List<Row<Price>> {
  table.map(((shape, outcome)) => Row { block: block_of(shape), outcome })
}

fn expect_exact(before: Table, after: Table, ignored: [Shape]) {
  found = search(rows_of(before), rows_of(after), ignored.map(block_of), 100_000_000)
  expect found.is_complete
  for point in all_points() {
    var expected = List<(Int, Int)>()
    if before.find_where(row => shape_has(row.0, point)) is some(i)
        and after.find_where(row => shape_has(row.0, point)) is some(j)
        and before[i].1 != after[j].1
        and not ignored.any(shape => shape_has(shape, point)) {
      expected.push((i, j))
    }

    holders = found.pieces.filter(piece => piece.block.has(point))
    expect holders.map(piece => (Int(piece.old_row), Int(piece.new_row))) == expected
  }
}

test "unrelated lists are compared exactly" (before: Table, after: Table, ignored: Shape?) {
  expect_exact(before, after, if ignored is some(shape) { [shape] } else { [] })
}

// Both lists draw on the same few blocks, so rows are often moved, repeated or left as they were.
test "edited lists are compared exactly" (
  shapes: [Shape; 5],
  before: List<(u8, Price)>,
  after: List<(u8, Price)>,
) {
  default: Table = [((15, 15, 15), :low)]
  expect_exact(
    before.map(((pick, price)) => (shapes[pick % 5], price)) + default,
    after.map(((pick, price)) => (shapes[pick % 5], price)) + default,
    [],
  )
}

type Value = Int where 0 <= it <= 3
type Dot = (Value, Value, Value)

fn shape_of(dot: Dot) -> Shape { (1 << dot.0, 1 << dot.1, 1 << dot.2) }

// These are long enough for the index to be built partway through.
test "long lists of points, among a few larger blocks, are compared exactly" (
  dots: [[(Dot, Price); 80]; 2],
  larger: [[(Shape, Price); 3]; 2],
  ignored: [Dot; 10],
) {
  [before, after] = [0, 1].map(side => {
    larger[side][..1] + dots[side].map(((dot, price)) => (shape_of(dot), price)) + larger[side][1..]
  }) else panic("there are two")

  expect_exact(before, after, ignored.map(shape_of))
}

// The first old row covers the new row that's at this position, below some that it's apart from.
fn steps_with_covered_row_at(position: Size) -> Int {
  default: Table = [((15, 15, 15), :high)]
  before: Table = [((3, 15, 15), :low)]
  covered: Table = [((1, 15, 15), :middle)]
  apart: Table = List.filled(position, ((8, 15, 15), :high))
  (old_rows, new_rows) = (rows_of(before + default), rows_of(apart + covered + default))
  var steps = 0
  while not search(old_rows, new_rows, [], steps).is_complete { steps += 1 }
  steps
}

// Which pairs look for a cover decides where a budget runs out, and so what a caller gets.
test steps_with_covered_row_at {
  0 => 1_244
  1 => 1_275
  2 => 1_289
}
