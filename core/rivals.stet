// Picks the pairs of an old row and a new row that can win on the same point.
//
// A row's twin is the first row of the other list that has the same block. Wherever a row wins, its
// twin matches too, so the other list's winner is the twin or a row above it. After a small edit
// nearly every row has a twin, which leaves about one pair for each row, instead of all pairs.
import ./block { Block }
import ./neighbors { are_below, is_rising }
import ./search { Row }

// For each row, the position of its twin among the others, or their number if it has none.
pub fn twins<Outcome: Owned>(rows: [Row<Outcome>], others: [Row<Outcome>]) -> List<Size> {
  claim result.size == rows.size
  claim every at, twin in result { twin >= others.size or others[twin].block == rows[at].block }

  var positions = Map<Block, Size>()
  for at, other in reverse others {
    invariant every block, position in positions {
      position < others.size and others[position].block == block
    }

    positions[other.block] = at
  }

  rows.map(row => positions.get(row.block) else others.size)
}

// Goes down the old rows, and keeps track of the new rows whose twins it hasn't yet passed. From
// new row j on, `skip[j]` rows are known to be passed, so they aren't looked at again.
pub type Rivals {
  pub readonly old_row: Size,
  pub readonly twins_of_new: List<Size>,
  skip: List<Size>,
} where skip.size == twins_of_new.size + 1
  claim every j, count in @skip {
    j + count <= @twins_of_new.size
      and every passed in j..j + count { @twins_of_new[passed] < @old_row }
  }

pub fn Rivals.new(take twins_of_new: List<Size>) -> Rivals {
  claim result.old_row == 0 and result.twins_of_new == old twins_of_new

  skip: List<Size> = List.filled(twins_of_new.size + 1, 0)
  Rivals { old_row: 0, twins_of_new, skip }
}

// Lists the new rows that can win along with the current old row, whose twin is given, and moves on
// to the next old row. Given the new rows that are `near` it, this only looks at those.
pub fn Rivals.next_row(edit self, twin: Size, near: List<Size>? = none) -> List<Size> {
  require @old_row < Size.max_items()
  proved require if near is some(rows) { is_rising(rows) and are_below(rows, @twins_of_new.size) }

  claim @old_row == old @old_row + 1 and @twins_of_new == old @twins_of_new
  claim result.all(j => j < @twins_of_new.size)
  claim is_rising(result)
  claim every j, its_twin in @twins_of_new {
    if j <= twin and its_twin >= old @old_row and (near?.has(j) else true) { result.has(j) }
  }

  if near is some(rows) {
    i = @old_row
    @old_row += 1
    return rows.filter(j => j <= twin and @twins_of_new[j] >= i)
  }

  var rivals = List<Size>(), at = 0
  while at < @twins_of_new.size {
    // Each new row so far is either listed or ruled out by its twin.
    invariant every j in 0..at { @twins_of_new[j] < @old_row or rivals.has(j) }

    var candidate = at + @skip[at]
    while candidate < @twins_of_new.size and @twins_of_new[candidate] < @old_row {
      candidate += 1 + @skip[candidate + 1]
    }

    @skip[at] = candidate - at
    if candidate >= @twins_of_new.size or candidate > twin { break }
    rivals.push(candidate)
    at = candidate + 1
  }

  @old_row += 1
  rivals
}
