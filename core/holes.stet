// The cuts that carving puts off, because they would leave a side of a block in many ranges.
import ./block { Block, Point }
import ./int_set { IntSet, Range, covered }

// A cut that would grow a side past this many ranges waits for the end of the pass. Each look costs
// a step for every range, so a long list of blockers would otherwise take the square of its length.
pub const few_ranges = 32

// A blocker that covers the block in every field but one. Its values in that field have yet to be
// dropped from the block.
pub data Hole { blocker: read Block, field: Size } where field < blocker.sides.size

pub spec fn is_in_hole(holes: [Hole], point: [Int]) -> Bool {
  any hole in holes { hole.blocker.holds(point) }
}

pub spec fn are_holes_in(holes: [Hole], block: Block) -> Bool {
  every hole in holes {
    hole.field < block.sides.size and every point: Point {
      if block.holds(point) {
        hole.blocker.holds(point) == hole.blocker.sides[hole.field].holds(point[hole.field])
      }
    }
  }
}

// The field in which it's better to halve the block than to cut out its holes, if there is one.
//
// Halving shares out only the holes of the field that's cut, so they all have to be in that one.
// And cutting them out has to leave so many ranges that looking at the remaining blockers would
// cost more than looking at the holes' blockers too.
pub fn costly_field(holes: [Hole], blockers: Size) -> Size? {
  field = (try holes.first()).field
  if holes.any(hole => hole.field != field) { return none }

  ranges = ranges_along(holes, field)
  cost_if_cut = i128(blockers) * IntSet.of(ranges).ranges.size
  cost_if_put_off = few_ranges * (i128(blockers) + ranges.size)
  if cost_if_cut > cost_if_put_off { field } else { none }
}

pub fn cut_out(edit block: Block, holes: [Hole]) {
  claim block.sides.size == old block.sides.size
  claim if holes.is_empty() { block == old block }
  claim if are_holes_in(holes, old block) {
    every point: Point {
      block.holds(point) == ((old block).holds(point) and not is_in_hole(holes, point))
    }
  }

  if holes.is_empty() { return }
  for field in 0..block.sides.size {
    invariant every point: Point {
      block.holds(point)
        == ((old block).holds(point) and not any hole in holes {
          hole.field < field and hole.blocker.sides[hole.field].holds(point[hole.field])
        })
    }

    ranges = ranges_along(holes, field)
    if not ranges.is_empty() { block.exclude(field, IntSet.of(ranges)) }
  }
}

fn ranges_along(holes: [Hole], field: Size) -> List<Range> {
  claim every value: Int {
    covered(result, value) == any hole in holes {
      hole.field == field and hole.blocker.sides[field].holds(value)
    }
  }

  var ranges = List<Range>()
  for hole in holes {
    if hole.field == field { ranges.extend(hole.blocker.sides[field].ranges) }
  }

  ranges
}
