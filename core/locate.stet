// Finds the block that each of many points is in, without trying every block for every point.
//
// It divides the points at their median in one field, gives each part the blocks that reach it, and
// divides the parts again. A block that has the median, or values on both sides of it, goes to
// several parts. So it takes a field where few blocks do that, and few have the same value.
import sorted
import ./block { Block, Point }
import ./int_set { Range }
import ./position_lists { are_below }

// A batch with no more than this many points, or blocks, has all its pairs tried.
const few = 8

// The positions of some points, and of the blocks that they may be in.
type Batch { points: List<Size>, blocks: List<Size> }

// The lowest, median and highest values that some points have in a field.
type Cut { field: Size, low: Int, median: Int, high: Int }

// For each point that's given, the position of a block that has it, if any does.
pub fn locate(points: [Point?], blocks: [read Block]) -> List<Size?> {
  proved require are_alike(points, blocks)
  claim are_true(result, points, blocks)
  claim every at in 0..points.size {
    every block in 0..blocks.size {
      if is_in(points[at], blocks[block]) { result[at] is not none }
    }
  }

  var found = List<Size?>.filled(points.size, none)
  var pending: List<Batch> = [
    Batch { points: all_below(points.size), blocks: all_below(blocks.size) },
  ]

  // Far fewer cuts are made than this. It shows an importer, without the claims, that the loop
  // ends.
  var cuts_left = i128(points.size) * blocks.size
  while pending.pop() is some(batch) {
    decreases (cuts_left, pending.size)
    invariant are_true(found, points, blocks)
      and every each in pending { each.fits(points, blocks) }

    // A point stays with each block that has it, until it's found.
    invariant every at in 0..points.size {
      every block in 0..blocks.size {
        if is_in(points[at], blocks[block]) {
          found[at] is not none or any each in pending { each.holds(at, block) }
        }
      }
    }

    if cuts_left > 0 and batch.divided(points, blocks) is some(parts) {
      cuts_left -= 1
      pending.append(parts)
    } else {
      batch.try_all(points, blocks, edit found)
    }
  }

  found
}

pub spec fn is_in(point: Point?, block: Block) -> Bool {
  point is some(given) and block.holds(given)
}

// Whether they all have the same number of fields.
pub spec fn are_alike(points: [Point?], blocks: [read Block]) -> Bool {
  first = blocks.first() else return true
  (every block in blocks { block.sides.size == first.sides.size }) and every point in points {
    if point is some(given) { given.size == first.sides.size }
  }
}

pub spec fn are_true(found: [Size?], points: [Point?], blocks: [read Block]) -> Bool {
  found.size == points.size and every at, answer in found {
    if answer is some(block) { block < blocks.size and is_in(points[at], blocks[block]) }
  }
}

spec fn Batch.fits(self, points: [Point?], blocks: [read Block]) -> Bool {
  are_below(@points, points.size) and are_below(@blocks, blocks.size)
}

spec fn Batch.holds(self, point: Size, block: Size) -> Bool {
  @points.has(point) and @blocks.has(block)
}

fn all_below(size: Size) -> List<Size> {
  claim are_below(result, size) and every at in 0..size { result.has(at) }

  List.filled_by(size, at => Size(at))
}

fn Batch.try_all(self, points: [Point?], blocks: [read Block], edit found: List<Size?>) {
  proved require @fits(points, blocks) and are_true(found, points, blocks)
  claim are_true(found, points, blocks)
  claim every at, answer in old found {
    if answer is not none { found[at] is not none }
  }

  claim every at in @points {
    every block in @blocks {
      if is_in(points[at], blocks[block]) { found[at] is not none }
    }
  }

  for at in @points {
    point = points[at] else continue
    if @blocks.first_where(each => blocks[each].has(point)) is some(block) { found[at] = block }
  }
}

// Returns none if the batch is small, or if dividing it gets nowhere, as when its blocks overlap.
fn Batch.divided(self, points: [Point?], blocks: [read Block]) -> List<Batch>? {
  proved require @fits(points, blocks) and are_alike(points, blocks)
  claim if result is some(parts) {
    every part in parts { part.fits(points, blocks) }
  }

  claim if result is some(parts) {
    every at in @points {
      every block in @blocks {
        if is_in(points[at], blocks[block]) {
          any part in parts { part.holds(at, block) }
        }
      }
    }
  }

  if min(@points.size, @blocks.size) <= few { return none }
  cut = try @best_cut(points, blocks)
  parts = cut.ranges().map(range => @within(points, blocks, cut.field, range))
  if parts.all(part => part.size() < @size()) { parts } else { none }
}

fn Batch.size(self) -> Int { @points.size + @blocks.size }

// Whether the cut is of one of the blocks' fields, and has all the points between its ends.
spec fn Batch.is_spanned(self, cut: Cut, points: [Point?], blocks: [read Block]) -> Bool {
  blocks.first() is some(first) and cut.field < first.sides.size and every at in @points {
    if points.get(at) is some(some(point)) {
      cut.field < point.size and cut.low <= point[cut.field] <= cut.high
    }
  }
}

fn Batch.best_cut(self, points: [Point?], blocks: [read Block]) -> Cut? {
  proved require @fits(points, blocks) and are_alike(points, blocks) and not @blocks.is_empty()
  claim if result is some(cut) { @is_spanned(cut, points, blocks) }

  var best: Cut? = none, least = i128.max_value()
  for field in 0..blocks[@blocks[0]].sides.size {
    values = @points.filter_map(at => value_in(points[at], field))
    prove every at in @points {
      if points[at] is some(point) { values.has(point[field]) }
    }

    cut = Cut.of(field, values) else continue
    cost = @cost_of(cut, blocks)
    if cost < least { (best, least) = (cut, cost) }
  }

  best
}

// The number of blocks that cross the cut, times the number that share one value there, which no
// later cut of this field would part. Scattered blocks may all skip the median, so this also tries
// a value that they skip to.
fn Batch.cost_of(self, cut: Cut, blocks: [read Block]) -> i128 {
  proved require every at in @blocks { at < blocks.size and cut.field < blocks[at].sides.size }

  var on_median = 0, skipped_to = List<Int>()
  for at in @blocks {
    side = blocks[at].sides[cut.field]
    next = side.lowest_in(Range { low: cut.median, high: cut.high }) else continue
    if next == cut.median {
      on_median += 1
    } else if side.meets(Range { low: cut.low, high: cut.median }) {
      skipped_to.push(next)
    }
  }

  crossing = i128(on_median) + skipped_to.size
  beyond = Cut.of(cut.field, skipped_to)?.median else return crossing * on_median
  crossing * max(on_median, @blocks.count(at => blocks[at].sides[cut.field].has(beyond)))
}

fn Batch.within(self, points: [Point?], blocks: [read Block], field: Size, range: Range) -> Batch {
  proved require @fits(points, blocks) and are_alike(points, blocks)
  proved require blocks.first() is some(first) and field < first.sides.size
  claim result.fits(points, blocks)
  claim every at in @points {
    every block in @blocks {
      if points[at] is some(point) and blocks[block].holds(point) and range.has(point[field]) {
        result.holds(at, block)
      }
    }
  }

  Batch {
    points: @points.filter(at => value_in(points[at], field) is some(value) and range.has(value)),
    blocks: @blocks.filter(at => blocks[at].sides[field].meets(range)),
  }
}

fn value_in(point: Point?, field: Size) -> Int? {
  proved require if point is some(given) { field < given.size }

  (try point)[field]
}

fn Cut.of(field: Size, take values: List<Int>) -> Cut? {
  claim if result is some(cut) {
    cut.field == field and every value in old values { cut.low <= value <= cut.high }
  }

  (low, high, middle) = (try values.min(), try values.max(), values.size / 2)
  sorted.select_nth(edit values, middle, (a, b) => a < b)
  Cut { field, low, median: values[middle], high }
}

fn Cut.ranges(self) -> List<Range> {
  claim result.size <= 3
  claim every value: Int {
    if @low <= value <= @high { int_set.covered(result, value) }
  }

  var ranges: List<Range> = [Range { low: @median, high: @median }]
  if @low < @median { ranges.push(Range { low: @low, high: @median - 1 }) }
  if @median < @high { ranges.push(Range { low: @median + 1, high: @high }) }
  ranges
}
