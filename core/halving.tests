import ./budget { OutOfBudget }
import ./helpers { block_of, borrowed }

fn cut_of(block: Block, blockers: [read Block], steps: Size = 100) -> (Size, IntSet)? {
  var budget = Budget.new(steps)
  halving_cut(block, blockers, edit budget)
}

type Value = Int where 0 <= it <= 3

test "a grid has a cut that no cell crosses, and it's the same in any order" (
  dots: [(Value, Value, Value); 30],
) {
  cells = Set.of(dots).map(((x, y, z)) => block_of((1 << x, 1 << y, 1 << z)))
  blockers = borrowed(cells)

  whole = block_of((15, 15, 15))
  cut = cut_of(whole, blockers)
  expect (cut is not none) == (cells.size > few_blockers)
  expect cut_of(whole, blockers.reversed()) == cut

  (field, values) = cut else return
  inside = cells.count(cell => cell.sides[field].is_within(values))
  expect min(inside, cells.size - inside) >= cells.size / least_share
  expect cut_of(whole, blockers, steps: cells.size - 1) fails OutOfBudget {}
}

test "the cut is of the field that has gaps, so that they aren't copied" {
  cells = List.filled_by(12, n => block_of((1 << (n % 4), 1 << (n / 4), 1 << (n % 2 * 3))))
  blockers = borrowed(cells)
  expect cut_of(block_of((15, 15, 15)), blockers) is some((0, _))
  expect cut_of(block_of((15, 15, 9)), blockers) is some((2, _))
}
