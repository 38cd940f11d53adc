// Finds the block that each of many points is in, without trying every block for every point.
//
// It divides the points at their median in one field, gives each part the blocks that reach it, and
// divides the parts again. A block that has the median may go to all three parts, so it takes the
// field where the fewest do. If blocks don't overlap, only one can have the median in every field.
import sorted
import ./block { Block, Point }
import ./int_set { Range }

// A batch with no more than this many points, or blocks, has all its pairs tried.
const few = 8

// The positions of some points, and of the blocks that they may be in.
type Batch { points: List<Size>, blocks: List<Size> }

// The lowest, median and highest values that some points have in a field.
type Cut { field: Size, low: Int, median: Int, high: Int }

// For each point that's given, the position of a block that has it, if any does.
pub fn locate(points: [Point?], blocks: [read Block]) -> List<Size?> {
  var found = List<Size?>.filled(points.size, none)
  var pending: List<Batch> = [
    Batch { points: all_below(points.size), blocks: all_below(blocks.size) },
  ]
  while pending.pop() is some(batch) {
    if batch.divided(points, blocks) is some(parts) {
      pending.append(parts)
    } else {
      batch.try_all(points, blocks, edit found)
    }
  }

  found
}

fn all_below(size: Size) -> List<Size> { List.filled_by(size, at => Size(at)) }

fn Batch.try_all(self, points: [Point?], blocks: [read Block], edit found: List<Size?>) {
  for at in @points {
    point = points[at] else continue
    if @blocks.first_where(each => blocks[each].has(point)) is some(block) { found[at] = block }
  }
}

// Returns none if the batch is small, or if dividing it gets nowhere, as when its blocks overlap.
fn Batch.divided(self, points: [Point?], blocks: [read Block]) -> List<Batch>? {
  if min(@points.size, @blocks.size) <= few { return none }
  cut = try @best_cut(points, blocks)
  parts = cut.ranges().map(range => @within(points, blocks, cut.field, range))
  if parts.sum(part => part.effort()) < @effort() { parts } else { none }
}

// This falls when there are fewer pairs to try, or as many in more batches. Blocks of scattered
// values only start to drop out after several cuts.
fn Batch.effort(self) -> i128 { i128(@points.size) * (@blocks.size + 1) - 1 }

fn Batch.best_cut(self, points: [Point?], blocks: [read Block]) -> Cut? {
  var best: Cut? = none, fewest = @blocks.size + 1
  for field in 0..blocks[@blocks[0]].sides.size {
    cut = Cut.of(field, @points.filter_map(at => value_in(points[at], field))) else continue
    crossing = @blocks.count(at => blocks[at].sides[field].has(cut.median))
    if crossing < fewest { (best, fewest) = (cut, crossing) }
  }

  best
}

fn Batch.within(self, points: [Point?], blocks: [read Block], field: Size, range: Range) -> Batch {
  Batch {
    points: @points.filter(at => value_in(points[at], field) is some(value) and range.has(value)),
    blocks: @blocks.filter(at => blocks[at].sides[field].meets(range)),
  }
}

fn value_in(point: Point?, field: Size) -> Int? { (try point)[field] }

fn Cut.of(field: Size, take values: List<Int>) -> Cut? {
  (low, high, middle) = (try values.min(), try values.max(), values.size / 2)
  sorted.select_nth(edit values, middle, (a, b) => a < b)
  Cut { field, low, median: values[middle], high }
}

fn Cut.ranges(self) -> List<Range> {
  var ranges: List<Range> = [Range { low: @median, high: @median }]
  if @low < @median { ranges.push(Range { low: @low, high: @median - 1 }) }
  if @median < @high { ranges.push(Range { low: @median + 1, high: @high }) }
  ranges
}
