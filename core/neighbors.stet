// Finds which blocks may share a point, without comparing each with every other.
//
// Two ranges overlap just when one starts inside the other. So this goes through the fields, and
// pairs the blocks that have the same span in one with those that start inside that span. In a grid
// a value is in just one span, so a block goes on to only a few batches, whichever field is next.
import ./block { Block, Point }
import ./int_set { Range }

// The limit on the work for each block, where comparing two blocks counts as 1, and sorting a block
// or keeping a neighbor counts as `heavy_work`. Plain tables need up to about 700: among three
// grids on three fields, a block is sorted 2 * (1 + 4 + 16) times at most, and has under 20
// neighbors on average.
const work_per_block = 1_000
const heavy_work = 10

// A batch with no more than this many blocks on one side has all its pairs compared. That has to
// cover the bans, defaults and "no match" rows of both lists.
const few_blocks = 8

// Whether each block has a rising list of positions, among which are all the blocks that it meets.
pub spec fn are_neighbors(neighbors: [List<Size>], blocks: [read Block]) -> Bool {
  neighbors.size == blocks.size
    and (every near in neighbors {
      is_rising(near) and every b in near { b < blocks.size }
    })
    and every point: Point {
      every a, first in blocks {
        every b, second in blocks {
          if first.holds(point) and second.holds(point) { neighbors[a].has(b) }
        }
      }
    }
}

pub spec fn is_rising(positions: [Size]) -> Bool {
  every b, position in positions {
    every a in 0..b { positions[a] < position }
  }
}

// The blocks overlap so much that listing their neighbors would pass the limit on work.
pub data TooCrowded {}

pub fn neighbors_of(blocks: [read Block]) -> List<List<Size>> {
  claim if succeeds { are_neighbors(result, blocks) }

  fields = blocks.first()?.sides.size else 0
  columns = List.filled_by(fields, field => blocks.map(block => block.span(field)))
  var all = List<Size>()
  for at, block in blocks {
    if not block.is_empty() { all.push(at) }
  }

  var neighbors = List.filled(blocks.size, List<Size>())
  add_neighbors(edit neighbors, all, columns)
  for edit near in neighbors {
    near.sort()
    near.dedup()
  }

  neighbors
}

// Each block's span in one field.
type Column = List<Range>

spec fn do_meet(columns: [Column], a: Size, b: Size) -> Bool {
  every column in columns { do_overlap(column, a, b) }
}

spec fn do_overlap(column: [Range], a: Size, b: Size) -> Bool {
  a < column.size
    and b < column.size
    and column[a].low <= column[b].high
    and column[b].low <= column[a].high
}

// Stands for every pair of a block on the left and a block on the right.
type Batch { lefts: List<Size>, rights: List<Size> }

// The same, for some of a batch's pairs.
type Part { lefts: [Size], rights: [Size] }

spec fn are_below(positions: [Size], size: Int) -> Bool {
  every at in positions { at < size }
}

spec fn all_fit(batches: [Batch], size: Int) -> Bool {
  every batch in batches {
    are_below(batch.lefts, size) and are_below(batch.rights, size)
  }
}

spec fn is_in_batch(batches: [Batch], a: Size, b: Size) -> Bool {
  any batch in batches { batch.lefts.has(a) and batch.rights.has(b) }
}

spec fn is_in_part(parts: [Part], a: Size, b: Size) -> Bool {
  any part in parts { part.lefts.has(a) and part.rights.has(b) }
}

spec fn is_listed(neighbors: [List<Size>], a: Size, b: Size) -> Bool {
  a < neighbors.size and neighbors[a].has(b)
}

// Whether the lists and the columns are of the same number of blocks.
spec fn line_up(neighbors: [List<Size>], columns: [Column], size: Int) -> Bool {
  neighbors.size == size
    and (every near in neighbors { are_below(near, size) })
    and every column in columns { column.size == size }
}

fn add_neighbors(edit neighbors: List<List<Size>>, all: [Size], columns: [Column]) {
  proved require line_up(neighbors, columns, neighbors.size), are_below(all, neighbors.size)
  claim if succeeds { line_up(neighbors, columns, old neighbors.size) }
  claim if succeeds {
    every a in all {
      every b in all {
        if do_meet(columns, a, b) { is_listed(neighbors, a, b) }
      }
    }
  }

  var work_left = i128(work_per_block) * neighbors.size
  var batches: List<Batch> = [Batch { lefts: all, rights: all }]
  for column in columns {
    var next = List<Batch>()
    for batch in batches {
      narrow(batch, column, columns, edit neighbors, edit next, edit work_left)
    }

    batches = next
  }

  for batch in batches {
    compare_all(batch.lefts, batch.rights, columns, edit neighbors, edit work_left)
  }
}

// Keeps the batch's pairs that overlap in the column. It settles those in small parts, and leaves
// the rest in `next`.
fn narrow(
  batch: Batch,
  column: [Range],
  columns: [Column],
  edit neighbors: List<List<Size>>,
  edit next: List<Batch>,
  edit work_left: i128,
) {
  (lefts, rights) = (by_span(batch.lefts, column), by_span(batch.rights, column))

  // A pair whose spans start together is only taken the first way around.
  parts = pair_off(lefts, rights, column, true)
    + pair_off(rights, lefts, column, false)
      .map(part => Part { lefts: part.rights, rights: part.lefts })

  // All the parts are charged first, so that little time is lost on blocks that are too crowded.
  for part in parts { charge(edit work_left, part.work()) }
  for part in parts {
    if part.is_small() {
      compare_all(part.lefts, part.rights, columns, edit neighbors, edit work_left)
    } else {
      next.push(Batch { lefts: part.lefts, rights: part.rights })
    }
  }
}

fn Part.is_small(self) -> Bool { min(@lefts.size, @rights.size) <= few_blocks }

fn Part.work(self) -> i128 {
  (lefts, rights) = (i128(@lefts.size), i128(@rights.size))
  if @is_small() { lefts * rights } else { heavy_work * (lefts + rights) }
}

fn charge(edit work_left: i128, work: i128) {
  require work >= 0

  if work > work_left { fail TooCrowded {} }
  work_left -= work
}

spec fn is_by_start(positions: [Size], column: [Range]) -> Bool {
  are_below(positions, column.size) and every b, later in positions {
    every a in 0..b { column[positions[a]].low <= column[later].low }
  }
}

fn by_span(positions: [Size], column: [Range]) -> List<Size> {
  proved require are_below(positions, column.size)
  claim is_by_start(result, column)
  claim every at in positions { result.has(at) }

  positions.sorted_by(at => (column[at].low, column[at].high))
}

// Pairs each run of lefts that have the same span with the rights that start inside it.
fn pair_off(lefts: [Size], rights: [Size], column: [Range], with_ties: Bool) -> List<Part> {
  var parts = List<Part>(), start = 0
  for at, left in lefts {
    span = column[left]
    if lefts.get(at + 1) is some(following) and column[following] == span { continue }
    first = rights.partition_point(
      right => column[right].low < span.low or (not with_ties and column[right].low == span.low)
    )
    end = rights.partition_point(right => column[right].low <= span.high)
    if first < end {
      parts.push(Part { lefts: lefts[start..=at], rights: rights[first..end] })
    }

    start = at + 1
  }

  parts
}

fn compare_all(
  lefts: [Size],
  rights: [Size],
  columns: [Column],
  edit neighbors: List<List<Size>>,
  edit work_left: i128,
) {
  for left in lefts {
    for right in rights {
      if columns.all(
        column => column[left].low <= column[right].high and column[right].low <= column[left].high
      ) {
        charge(edit work_left, heavy_work)
        neighbors[left].push(right)
      }
    }
  }
}
