// Finds where to cut a block in two, so that many of its blockers lie on each side and few on both.
//
// A grid always has a cut that no cell crosses, with about a sixth of them or more on each side.
// Otherwise several cells would have the median span in each of three fields, and so would overlap.
import sorted
import ./block { Block }
import ./budget { Budget, has_run_out }
import ./int_set { IntSet, Range }

// No more blockers than this aren't worth halving.
const few_blockers = 8

// Each side of a cut has to have one in this many of the blockers to itself.
const least_share = 8

// Returns a field, and its values on one side of the cut. The blockers' order makes no difference.
pub fn halving_cut(
  block: Block,
  blockers: [read Block],
  edit budget: Budget,
  along: Size? = none,
) -> (Size, IntSet)? {
  claim fails == has_run_out()
  claim budget.steps_left <= old budget.steps_left
  claim if succeeds and result is some((field, values)) {
    field < block.sides.size and block.sides[field].straddles(values)
  }

  if blockers.size <= few_blockers { return none }
  var best: (Size, IntSet)? = none, fewest = i128.max_value()
  (range_count, enough) = (block.range_count(), blockers.size / least_share)
  for field, side in block.sides {
    invariant if best is some((chosen, values)) {
      chosen < block.sides.size and block.sides[chosen].straddles(values)
    }

    if fewest == 0 { break }
    if field != (along else field) { continue }

    // Among many fields, most are narrowed by too few blockers to be worth paying for.
    if blockers.count(blocker => narrows(blocker.span(field), block.span(field))) < 2 * enough {
      continue
    }

    budget.spend(blockers.size)

    // Both parts get the gaps in the other fields, as they do the blockers that cross the cut.
    gaps = range_count - block.sides.size - (side.ranges.size - 1)
    var spans = blockers.map(blocker => blocker.span(field))
    median = median_of(edit spans) else break
    for half in [
      Range { low: Int.min_value(), high: median.high },
      Range { low: median.low, high: Int.max_value() },
    ] {
      inside = spans.count(span => half.low <= span.low and span.high <= half.high)
      outside = spans.count(span => span.high < half.low or half.high < span.low)
      copies = gaps + spans.size - inside - outside
      if copies >= fewest or min(inside, outside) < enough { continue }

      values = IntSet.of([half])
      if side.overlaps(values) and not side.is_within(values) {
        (best, fewest) = ((field, values), copies)
      }
    }
  }

  best
}

fn narrows(span: Range, whole: Range) -> Bool { whole.low < span.low or span.high < whole.high }

fn median_of(edit spans: [Range]) -> Range? {
  if spans.is_empty() { return none }
  middle = spans.size / 2
  sorted.select_nth(edit spans, middle, (a, b) => (a.low, a.high) < (b.low, b.high))
  spans[middle]
}
