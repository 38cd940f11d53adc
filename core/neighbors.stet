// Finds which blocks may share a point, without comparing each with every other.
//
// Two ranges overlap just when one starts inside the other. So this goes through the fields, and
// pairs the blocks that have the same span in one with those that start inside that span. In a grid
// a value is in just one span, so a block goes on to only a few batches, whichever field is next.
import ./block { Block, Point }
import ./budget { Steps }
import ./int_set { Range }
import ./position_lists { are_below, is_rising }

// The limit on the work for each block, where comparing two blocks counts as 1, and sorting a block
// or keeping a neighbor counts as `heavy_work`. Plain tables need up to about 700: among three
// grids on three fields, a block is sorted 2 * (1 + 4 + 16) times at most, and has under 20
// neighbors on average.
const work_per_block = 1_000
const heavy_work = 10

// A batch with no more than this many blocks on one side has all its pairs compared. That has to
// cover the bans, defaults and "no match" rows of both lists.
const few_blocks = 8

// Whether each block has a rising list of positions, among which are all the blocks that it meets.
pub spec fn are_neighbors(neighbors: [List<Size>], blocks: [read Block]) -> Bool {
  neighbors.size == blocks.size
    and (every near in neighbors { is_rising(near) and are_below(near, blocks.size) })
    and every point: Point {
      every a, first in blocks {
        every b, second in blocks {
          if first.holds(point) and second.holds(point) { neighbors[a].has(b) }
        }
      }
    }
}

// The blocks overlap so much that listing their neighbors would pass the limit on work.
pub data TooCrowded {}

// A block's neighbors are those whose spans overlap its own in every field, including itself.
pub fn neighbors_of(blocks: [read Block]) -> List<List<Size>> {
  claim if succeeds { are_neighbors(result, blocks) }

  fields = blocks.first()?.sides.size else 0
  columns = List.filled_by(fields, field => blocks.map(block => block.span(field)))
  var all = List<Size>()
  for at, block in blocks {
    invariant every point: Point {
      every done in 0..at {
        if blocks[done].holds(point) { all.has(done) }
      }
    }

    if not block.is_empty() { all.push(at) }
  }

  pairs = meeting_pairs(all, columns, blocks.size)
  prove every point: Point {
    every a, first in blocks {
      every b, second in blocks {
        if first.holds(point) and second.holds(point) {
          do_meet(columns, (a, b)) and pairs.has((a, b))
        }
      }
    }
  }

  lists_of(pairs, blocks.size)
}

// The positions of two blocks.
type Pair = (Size, Size)

// Each block's span in one field.
type Column = List<Range>

// Stands for every pair of a block on the left and a block on the right.
type Batch { lefts: List<Size>, rights: List<Size> }

// The same, for some of a batch's pairs.
type Part { lefts: [Size], rights: [Size] }

spec fn do_meet(columns: [Column], pair: Pair) -> Bool {
  every column in columns { do_overlap(column, pair) }
}

spec fn do_overlap(column: [Range], pair: Pair) -> Bool {
  (a, b) = pair
  a < column.size
    and b < column.size
    and max(column[a].low, column[b].low) <= min(column[a].high, column[b].high)
}

spec fn pairs_fit(pairs: [Pair], size: Int) -> Bool {
  every pair in pairs { pair.0 < size and pair.1 < size }
}

spec fn Batch.fits(self, size: Int) -> Bool { are_below(@lefts, size) and are_below(@rights, size) }
spec fn Part.fits(self, size: Int) -> Bool { are_below(@lefts, size) and are_below(@rights, size) }
spec fn Batch.holds(self, pair: Pair) -> Bool { @lefts.has(pair.0) and @rights.has(pair.1) }
spec fn Part.holds(self, pair: Pair) -> Bool { @lefts.has(pair.0) and @rights.has(pair.1) }

spec fn is_pending(batches: [Batch], pair: Pair) -> Bool {
  any batch in batches { batch.holds(pair) }
}

// The pairs of `all` whose spans overlap in every column. There are `size` blocks.
fn meeting_pairs(all: [Size], columns: [Column], size: Size) -> List<Pair> {
  proved require are_below(all, size) and every column in columns { column.size == size }
  claim if succeeds { pairs_fit(result, size) }
  claim if succeeds {
    every pair: Pair {
      if all.has(pair.0) and all.has(pair.1) and do_meet(columns, pair) { result.has(pair) }
    }
  }

  var found = List<Pair>(), work_left = i128(work_per_block) * size
  var batches: List<Batch> = [Batch { lefts: all, rights: all }]
  for column in columns {
    invariant pairs_fit(found, size) and every batch in batches { batch.fits(size) }

    // A pair that meets is never dropped.
    invariant every pair: Pair {
      if all.has(pair.0) and all.has(pair.1) and do_meet(columns, pair) {
        found.has(pair) or is_pending(batches, pair)
      }
    }

    var next = List<Batch>()
    for done, batch in batches {
      invariant every pair: Pair {
        if all.has(pair.0) and all.has(pair.1) and do_meet(columns, pair) {
          found.has(pair) or is_pending(next, pair) or is_pending(batches[done..], pair)
        }
      }

      (lefts, rights) = (by_span(batch.lefts, column), by_span(batch.rights, column))
      settle(parts_of(lefts, rights, column), columns, size, edit found, edit next, edit work_left)
    }

    batches = next
  }

  for done, batch in batches {
    invariant every pair: Pair {
      if all.has(pair.0) and all.has(pair.1) and do_meet(columns, pair) {
        found.has(pair) or is_pending(batches[done..], pair)
      }
    }

    compare_all(
      Part { lefts: batch.lefts, rights: batch.rights },
      columns,
      size,
      edit found,
      edit work_left,
    )
  }

  found
}

// Compares the pairs of the small parts, and leaves the other parts in `next`.
fn settle(
  parts: [Part],
  columns: [Column],
  size: Size,
  edit found: List<Pair>,
  edit next: List<Batch>,
  edit work_left: i128,
) {
  proved require (every part in parts { part.fits(size) })
    and every column in columns { column.size == size }
  proved require pairs_fit(found, size) and every batch in next { batch.fits(size) }
  claim if succeeds {
    pairs_fit(found, size) and every batch in next { batch.fits(size) }
  }

  claim if succeeds {
    every pair: Pair {
      if (old found).has(pair)
          or is_pending(old next, pair)
          or (do_meet(columns, pair) and any part in parts { part.holds(pair) }) {
        found.has(pair) or is_pending(next, pair)
      }
    }
  }

  // All the parts are charged first, so that little time is lost on blocks that are too crowded.
  for part in parts { charge(edit work_left, part.work()) }
  for done, part in parts {
    invariant every pair: Pair {
      if (old found).has(pair)
          or is_pending(old next, pair)
          or (do_meet(columns, pair) and any each in parts[..done] { each.holds(pair) }) {
        found.has(pair) or is_pending(next, pair)
      }
    }

    if part.is_small() {
      compare_all(part, columns, size, edit found, edit work_left)
    } else {
      next.push(Batch { lefts: part.lefts, rights: part.rights })
    }
  }
}

fn compare_all(
  part: Part,
  columns: [Column],
  size: Size,
  edit found: List<Pair>,
  edit work_left: i128,
) {
  proved require part.fits(size)
    and pairs_fit(found, size)
    and every column in columns { column.size == size }
  claim if succeeds { pairs_fit(found, size) }
  claim if succeeds {
    every pair: Pair {
      if (old found).has(pair) or (part.holds(pair) and do_meet(columns, pair)) { found.has(pair) }
    }
  }

  for a in part.lefts {
    invariant pairs_fit(found, size)

    for b in part.rights {
      if columns.all(
        column => column[a].low <= column[b].high and column[b].low <= column[a].high
      ) {
        charge(edit work_left, heavy_work)
        found.push((a, b))
      }
    }
  }
}

fn Part.is_small(self) -> Bool { min(@lefts.size, @rights.size) <= few_blocks }

fn Part.work(self) -> Steps {
  (lefts, rights) = (i128(@lefts.size), i128(@rights.size))
  if @is_small() { lefts * rights } else { heavy_work * (lefts + rights) }
}

fn charge(edit work_left: i128, work: Steps) {
  if work > work_left { fail TooCrowded {} }
  work_left -= work
}

spec fn is_by_start(positions: [Size], column: [Range]) -> Bool {
  are_below(positions, column.size) and every b, later in positions {
    every a in 0..b { column[positions[a]].low <= column[later].low }
  }
}

fn by_span(positions: [Size], column: [Range]) -> List<Size> {
  proved require are_below(positions, column.size)
  claim is_by_start(result, column)
  claim every at: Size { result.has(at) == positions.has(at) }

  // Looking up the spans in a sort's key would make the proofs rest on std's `assumed` claims.
  var entries = List<(Range, Size)>()
  for at in positions { entries.push((column[at], at)) }
  entries.sorted_by(((span, _)) => (span.low, span.high)).map(((_, at)) => at)
}

// The pairs whose spans overlap in the column.
fn parts_of(lefts: [Size], rights: [Size], column: [Range]) -> List<Part> {
  proved require is_by_start(lefts, column) and is_by_start(rights, column)
  claim every part in result { part.fits(column.size) }
  claim every pair: Pair {
    if lefts.has(pair.0) and rights.has(pair.1) and do_overlap(column, pair) {
      any part in result { part.holds(pair) }
    }
  }

  // A pair whose spans start together is only taken one way around.
  straight = pair_off(lefts, rights, column, gap: 0)
  turned = pair_off(rights, lefts, column, gap: 1)
  straight + turned.map(part => Part { lefts: part.rights, rights: part.lefts })
}

spec fn starts_inside(span: Range, other: Range, gap: u8) -> Bool {
  other.low + gap <= span.low <= other.high
}

// Pairs each run of lefts that have the same span with the rights that start inside it, at least
// `gap` after it does.
fn pair_off(lefts: [Size], rights: [Size], column: [Range], gap: u8) -> List<Part> {
  proved require are_below(lefts, column.size) and is_by_start(rights, column)
  claim every part in result { part.fits(column.size) }
  claim every a in lefts {
    every b in rights {
      if starts_inside(column[b], column[a], gap) {
        any part in result { part.holds((a, b)) }
      }
    }
  }

  var parts = List<Part>(), start = 0
  for at, left in lefts {
    invariant every same in start..at {
      at < lefts.size and column[lefts[same]] == column[lefts[at]]
    }

    invariant every done in 0..start {
      every b in rights {
        if starts_inside(column[b], column[lefts[done]], gap) {
          any part in parts { part.holds((lefts[done], b)) }
        }
      }
    }

    span = column[left]
    if lefts.get(at + 1) is some(following) and column[following] == span { continue }
    inside = starting_inside(rights, column, span, gap)
    if not inside.is_empty() {
      parts.push(Part { lefts: lefts[start..=at], rights: inside })
    }

    start = at + 1
  }

  parts
}

fn starting_inside(positions: [Size], column: [Range], span: Range, gap: u8) -> [Size] {
  from positions
  proved require is_by_start(positions, column)
  claim are_below(result, column.size)
  claim every at in positions {
    if starts_inside(column[at], span, gap) { result.has(at) }
  }

  rest = positions[positions.partition_point(at => column[at].low < i128(span.low) + gap)..]
  rest[..rest.partition_point(at => column[at].low <= span.high)]
}

// For each of `size` blocks, the blocks that it's paired with.
fn lists_of(pairs: [Pair], size: Size) -> List<List<Size>> {
  proved require pairs_fit(pairs, size)
  claim result.size == size and every near in result { is_rising(near) and are_below(near, size) }
  claim every pair in pairs { result[pair.0].has(pair.1) }

  var lists = List.filled(size, List<Size>())
  for done, (a, b) in pairs {
    invariant lists.size == size and every near in lists { are_below(near, size) }
    invariant every pair in pairs[..done] { lists[pair.0].has(pair.1) }

    lists[a].push(b)
  }

  lists.map(near => rising(near))
}

fn rising(positions: [Size]) -> List<Size> {
  claim is_rising(result)
  claim every at: Size { result.has(at) == positions.has(at) }

  var sorted = positions.sorted()
  sorted.dedup()
  sorted
}
