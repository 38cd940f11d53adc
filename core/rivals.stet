// Picks the pairs of an old row and a new row that can win on the same point.
//
// A row's cover is a row of the other list that has all its points. Wherever a row wins, its cover
// matches too, so the other list's winner is the cover or a row above it. After a small edit nearly
// every row has a twin, which is a cover with the same block. That leaves about one pair for each
// row, instead of all pairs. Other covers are noticed as their pairs come up.
import ./block { Block, Point }
import ./neighbors { are_below, is_rising }
import ./search { Row }

// For each row, the position of its twin among the others, or their number if it has none.
pub fn twins<Outcome: Owned>(rows: [Row<Outcome>], others: [Row<Outcome>]) -> List<Size> {
  claim result.size == rows.size
  claim every at, twin in result { twin >= others.size or others[twin].block == rows[at].block }

  var positions = Map<Block, Size>()
  for at, other in reverse others {
    invariant every block, position in positions {
      position < others.size and others[position].block == block
    }

    positions[other.block] = at
  }

  rows.map(row => positions.get(row.block) else others.size)
}

// Whether each row's cover has all its points. A position past the last of the others means none.
pub spec fn are_covers<Outcome: Owned>(
  covers: [Size],
  rows: [Row<Outcome>],
  others: [Row<Outcome>],
) -> Bool {
  covers.size == rows.size and every at, cover in covers {
    cover >= others.size or every point: Point {
      if rows[at].block.holds(point) { others[cover].block.holds(point) }
    }
  }
}

// Goes down the old rows, and keeps track of the new rows whose covers it hasn't yet passed. From
// new row j on, `skip[j]` rows are known to be passed, so they aren't looked at again.
pub type Rivals {
  pub readonly old_row: Size,
  pub readonly covers_of_new: List<Size>,
  skip: List<Size>,
} where skip.size == covers_of_new.size + 1
  claim every j, count in @skip {
    j + count <= @covers_of_new.size
      and every passed in j..j + count { @covers_of_new[passed] < @old_row }
  }

pub fn Rivals.new(take covers_of_new: List<Size>) -> Rivals {
  claim result.old_row == 0 and result.covers_of_new == old covers_of_new

  skip: List<Size> = List.filled(covers_of_new.size + 1, 0)
  Rivals { old_row: 0, covers_of_new, skip }
}

// Notes that old row i covers new row j, which is then no rival of the old rows below.
pub fn Rivals.note_cover(edit self, i: Size, j: Size) {
  proved require i < @old_row and j < @covers_of_new.size
  claim @old_row == old @old_row and @covers_of_new.size == old @covers_of_new.size
  claim every at, cover in @covers_of_new {
    cover == if at == j { i } else { (old @covers_of_new)[at] }
  }

  @covers_of_new[j] = i
}

// Lists the new rows that can win along with the current old row, and moves on to the next old row.
// The list stops at the old row's twin, or at a cover above that. Given the new rows that are
// `near` the old one, this only looks at those.
//
// Only the rows that it lists are tested with `is_cover`, so paying for their pairs pays for that.
pub fn Rivals.next_row(
  edit self,
  twin: Size,
  near: List<Size>?,
  is_cover: pure fn(Size) -> Bool,
) -> List<Size> {
  require @old_row < Size.max_items()
  proved require if near is some(rows) { is_rising(rows) and are_below(rows, @covers_of_new.size) }

  claim @old_row == old @old_row + 1 and @covers_of_new == old @covers_of_new
  claim result.all(j => j < @covers_of_new.size)
  claim is_rising(result)
  claim every j, its_cover in @covers_of_new {
    if j <= twin and its_cover >= old @old_row and (near?.has(j) else true) {
      result.has(j) or (result.last() is some(last) and last < j and is_cover(last))
    }
  }

  var rivals = List<Size>()
  if near is some(rows) {
    for done, j in rows {
      invariant every each in rows[..done] {
        each > twin or @covers_of_new[each] < @old_row or rivals.has(each)
      }

      if j > twin or @covers_of_new[j] < @old_row { continue }
      rivals.push(j)
      if is_cover(j) { break }
    }

    @old_row += 1
    return rivals
  }

  var at = 0
  while at < @covers_of_new.size {
    // Each new row so far is either listed or ruled out by its cover.
    invariant every j in 0..at { @covers_of_new[j] < @old_row or rivals.has(j) }
    invariant is_rising(rivals) and are_below(rivals, at)

    var candidate = at + @skip[at]
    while candidate < @covers_of_new.size and @covers_of_new[candidate] < @old_row {
      candidate += 1 + @skip[candidate + 1]
    }

    @skip[at] = candidate - at
    if candidate >= @covers_of_new.size or candidate > twin { break }
    rivals.push(candidate)
    if is_cover(candidate) { break }
    at = candidate + 1
  }

  @old_row += 1
  rivals
}
