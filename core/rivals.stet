// Picks the pairs of an old row and a new row that can win on the same point.
//
// A row's cover is a row of the other list that has all its points. Wherever a row wins, its cover
// matches too, so the other list's winner is the cover or a row above it. After a small edit nearly
// every row has a twin, which is a cover with the same block. That leaves about one pair for each
// row, instead of all pairs. Other covers are noticed as their pairs come up.
import ./block { Block, Point }
import ./position_lists { are_below, is_rising }
import ./search { Row }

// For each row, the position of its twin among the others, or their number if it has none.
pub fn twins<Outcome: Owned>(rows: [Row<Outcome>], others: [Row<Outcome>]) -> List<Size> {
  claim result.size == rows.size
  claim every at, twin in result { twin >= others.size or others[twin].block == rows[at].block }

  var positions = Map<Block, Size>()
  for at, other in reverse others {
    invariant every block, position in positions {
      position < others.size and others[position].block == block
    }

    positions[other.block] = at
  }

  rows.map(row => positions.get(row.block) else others.size)
}

// Whether each row's cover has all its points. A position past the last of the others means none.
pub spec fn are_covers<Outcome: Owned>(
  covers: [Size],
  rows: [Row<Outcome>],
  others: [Row<Outcome>],
) -> Bool {
  covers.size == rows.size and every at, cover in covers {
    cover >= others.size or every point: Point {
      if rows[at].block.holds(point) { others[cover].block.holds(point) }
    }
  }
}

// Goes down the old rows, and keeps track of the new rows whose covers it hasn't yet passed. From
// new row j on, `skip[j]` rows are known to be passed, so they aren't looked at again.
pub type Rivals {
  pub readonly old_row: Size,
  pub readonly covers_of_new: List<Size>,
  skip: List<Size>,
} where skip.size == covers_of_new.size + 1
  claim every j, count in @skip {
    j + count <= @covers_of_new.size
      and every passed in j..j + count { @covers_of_new[passed] < @old_row }
  }

pub fn Rivals.new(take covers_of_new: List<Size>) -> Rivals {
  claim result.old_row == 0 and result.covers_of_new == old covers_of_new

  skip: List<Size> = List.filled(covers_of_new.size + 1, 0)
  Rivals { old_row: 0, covers_of_new, skip }
}

// Notes that the current old row covers new row j, which is then no rival of the old rows below.
pub fn Rivals.note_cover(edit self, j: Size) {
  proved require j < @covers_of_new.size and @covers_of_new[j] >= @old_row
  claim @old_row == old @old_row and @covers_of_new.size == old @covers_of_new.size
  claim every at, cover in @covers_of_new {
    cover == if at == j { @old_row } else { (old @covers_of_new)[at] }
  }

  @covers_of_new[j] = @old_row
}

pub fn Rivals.next_row(edit self) {
  require @old_row < Size.max_items()
  claim @old_row == old @old_row + 1 and @covers_of_new == old @covers_of_new

  @old_row += 1
}

// Whether new row j can win along with the current old row, as far as its own cover and the index
// can tell. `near` has the new rows that may meet the old one, if the index knows them.
pub spec fn Rivals.has(self, j: Size, near: List<Size>?) -> Bool {
  j < @covers_of_new.size and @covers_of_new[j] >= @old_row and (near?.has(j) else true)
}

// The current old row's first rival among the new rows from `start` down to its `cover`.
pub fn Rivals.first_from(edit self, start: Size, cover: Size, near: List<Size>?) -> Size? {
  proved require start <= @covers_of_new.size
  proved require if near is some(rows) { is_rising(rows) and are_below(rows, @covers_of_new.size) }

  claim @old_row == old @old_row and @covers_of_new == old @covers_of_new
  claim if result is some(first) { start <= first <= cover and @has(first, near) }
  claim every j: Size {
    if start <= j <= cover and @has(j, near) { result is some(first) and first <= j }
  }

  if start > cover { return none }
  first = try (if near is some(rows) { @first_among(rows, start) } else { @skip_from(start) })
  if first <= cover { first } else { none }
}

// The first of these rows, from `start` on, that hasn't been passed.
fn Rivals.first_among(self, rows: [Size], start: Size) -> Size? {
  proved require is_rising(rows) and are_below(rows, @covers_of_new.size)
  claim if result is some(first) {
    start <= first and rows.has(first) and @covers_of_new[first] >= @old_row
  }

  claim every j in rows {
    if start <= j and @covers_of_new[j] >= @old_row { result is some(first) and first <= j }
  }

  rest = rows[rows.partition_point(j => j < start)..]
  rest.first_where(j => @covers_of_new[j] >= @old_row)
}

// The same among all the new rows. It remembers how many it skipped.
fn Rivals.skip_from(edit self, start: Size) -> Size? {
  proved require start <= @covers_of_new.size
  claim @old_row == old @old_row and @covers_of_new == old @covers_of_new
  claim if result is some(first) {
    start <= first < @covers_of_new.size and @covers_of_new[first] >= @old_row
  }

  claim every j in start..(result else @covers_of_new.size) { @covers_of_new[j] < @old_row }

  var first = start + @skip[start]
  while first < @covers_of_new.size and @covers_of_new[first] < @old_row {
    first += 1 + @skip[first + 1]
  }

  @skip[start] = first - start
  if first < @covers_of_new.size { first } else { none }
}
