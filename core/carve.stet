// Cuts some blocks, the blockers, out of another, and lists what's left as blocks that don't
// overlap.
//
// Taking the blockers out in order can shatter a block into millions of pieces, only for later
// blockers to cover them all. So this works as a SAT solver does: it first takes out every blocker
// that leaves the block in one piece, and only then splits it, along the blocker that covers the
// largest share of it.
//
// Such a split may set apart just that blocker, and leave all the others to be looked at again. So
// while there are many, it first looks for a cut that divides them more evenly.
import ./block { Block, Point, range_count_of }
import ./budget { Budget, has_run_out }
import ./halving { halving_cut }
import ./holes { Hole, are_holes_in, costly_field, cut_out, few_ranges, is_in_hole }
import ./int_set { IntSet }

// What it costs to make a new block, for each of its ranges. This is well above the time that it
// takes, so that the budget also limits the memory that the pieces hold.
pub const steps_to_store = 200

pub spec fn is_blocked(blockers: [read Block], point: [Int]) -> Bool {
  any blocker in blockers { blocker.holds(point) }
}

// How many times the current call has compared a block with a blocker.
pub spec fn looks_taken() -> Int { contact.calls.size }

// How many of the pieces have the point.
pub spec fn times_held(pieces: [Block], point: [Int]) -> Int {
  pieces.count(piece => piece.holds(point))
}

// Fills `pieces`. If the budget runs out, those that were found stay there.
pub fn carve(
  take block: Block,
  take blockers: List<read Block>,
  edit pieces: List<Block>,
  edit budget: Budget,
) {
  require pieces.is_empty()
  claim fails == has_run_out()

  // Each look at a blocker is paid for, and so is the room for each piece.
  claim looks_taken() + steps_to_store * pieces.sum(piece => range_count_of(piece.sides))
    <= old budget.steps_left - budget.steps_left
  claim before contact(part, blocker) {
    last Budget.spend(_, steps) returned _
      and steps > range_count_of(part.sides) + range_count_of(blocker.sides)
  }

  claim every piece in pieces { not piece.is_empty() }
  claim every point: Point {
    times_held(pieces, point)
      <= Int((old block).holds(point) and not is_blocked(old blockers, point))
  }

  claim if succeeds {
    every point: Point {
      times_held(pieces, point)
        == Int((old block).holds(point) and not is_blocked(old blockers, point))
    }
  }

  var pending: List<Part> = [Part { block, blockers }]
  while not pending.is_empty() {
    decreases (budget.steps_left, pending.size)
    invariant looks_taken() + steps_to_store * pieces.sum(piece => range_count_of(piece.sides))
      <= old budget.steps_left - budget.steps_left

    invariant every point: Point {
      times_held(pieces, point) + pending.count(part => part.holds(point))
        == Int((old block).holds(point) and not is_blocked(old blockers, point))
    }

    var part = pending.pop() else panic("the list isn't empty")
    if part.block.is_empty() { continue }
    if part.blockers.is_empty() {
      budget.spend(steps_to_store * part.block.range_count())
      pieces.push(take part.block)
      continue
    }

    match part.trim(edit budget) {
      :nothing_left => {}
      :look_again => pending.push(part)
      :split(field, values) => {
        budget.spend(part.block.range_count() + part.blockers.size)
        var inside = copy part
        inside.block.restrict(field, values)
        part.block.exclude(field, values)

        // The inside goes first. It usually meets fewer blockers, which keeps `pending` short.
        pending.push(part)
        pending.push(inside)
      }
    }
  }
}

// A part of the block, and the blockers that may still have to be cut out of it.
type Part { block: Block, blockers: List<read Block> }

spec fn Part.holds(self, point: [Int]) -> Bool {
  @block.holds(point) and not is_blocked(@blockers, point)
}

type NextStep = nothing_left | look_again | split(Size, IntSet)

// Sifts the blockers once, and says what to do with the part next. If sifting takes nothing from
// the block, the part is split where that halves its blockers, or else along the one that covers
// most. If it leaves holes, the part may be halved too, with their blockers put back for a later
// pass.
fn Part.trim(edit self, edit budget: Budget) -> NextStep {
  require not @blockers.is_empty()

  // Payments and looks take turns, so one payment never covers two looks.
  claim before contact(_, _) { Budget.spend.calls.size == looks_taken() + 1 }
  claim looks_taken() <= old budget.steps_left - budget.steps_left
  claim fails == has_run_out()
  claim if succeeds and result is :split(field, _) { field < @block.sides.size }

  // A split is never wasted, since it leaves some of the block on each side.
  claim if succeeds and result is :split(field, values) { @block.sides[field].straddles(values) }
  claim if succeeds and result is :look_again { @blockers.size < old @blockers.size }

  claim if succeeds { budget.steps_left < old budget.steps_left }
  claim if succeeds {
    every point: Point {
      (old self).holds(point) == (result is not :nothing_left and @holds(point))
    }
  }

  match @sift(edit budget) {
    :covered => :nothing_left
    :reduced(holes) => {
      if costly_field(holes, @blockers.size) is some(along)
          and halving_cut(@block, @blockers, edit budget, along) is some((field, values)) {
        for hole in holes { @blockers.push(hole.blocker) }
        return :split(field, values)
      }

      cut_out(edit @block, holes)
      :look_again
    }
    :stuck(blocker_field, blocker_values) => {
      (field, values) = halving_cut(@block, @blockers, edit budget)
        else return :split(blocker_field, blocker_values)
      :split(field, values)
    }
  }
}

// What a pass through the blockers did. After `reduced`, those that it kept may no longer touch the
// block, so a split along one could be wasted. After `stuck` they all do, and it has a field and
// the values there of the one that covers the largest share.
type Sifting = covered | reduced(List<Hole>) | stuck(Size, read IntSet)

// Keeps just the blockers that call for a split. Each of the others is dropped, cut out of the
// block or returned as a hole.
fn Part.sift(edit self, edit budget: Budget) -> Sifting {
  require not @blockers.is_empty()
  claim before contact(_, _) { Budget.spend.calls.size == looks_taken() + 1 }
  claim looks_taken() <= old budget.steps_left - budget.steps_left
  claim fails == has_run_out()
  claim if succeeds { budget.steps_left < old budget.steps_left }
  claim if succeeds {
    match result {
      :covered => every point: Point { not (old self).holds(point) }
      :reduced(holes) => @blockers.size < old @blockers.size
        and are_holes_in(holes, @block)
        and every point: Point {
          (old self).holds(point) == (@holds(point) and not is_in_hole(holes, point))
        }
      :stuck(field, values) => field < @block.sides.size
        and @block.sides[field].straddles(values)
        and every point: Point { (old self).holds(point) == @holds(point) }
    }
  }

  var kept = List<read Block>()
  var holes = List<Hole>()
  var has_shrunk = false
  var range_count = @block.range_count()
  var best: (Size, read IntSet)? = none, best_share = 0.0
  for at, blocker in @blockers {
    invariant looks_taken() <= old budget.steps_left - budget.steps_left
    invariant range_count == range_count_of(@block.sides) and 0 <= range_count <= 1 << 112
    invariant if not has_shrunk and best is some((field, values)) {
      field < @block.sides.size and @block.sides[field].straddles(values)
    }

    invariant are_holes_in(holes, @block) and (has_shrunk or holes.is_empty())
    invariant kept.size + Int(has_shrunk) <= at and (best is not none or kept.is_empty())
    invariant every point: Point {
      (@block.holds(point) and not is_in_hole(holes, point) and not is_blocked(kept, point))
        == ((old @block).holds(point) and not is_blocked(@blockers[..at], point))
    }

    budget.spend(1 + range_count + blocker.range_count())
    match contact(@block, blocker) {
      :apart => {}
      :covered => return :covered
      :sticks_out(field, 1) => {
        rest = @block.sides[field].difference(blocker.sides[field])
        if rest.ranges.size <= max(@block.sides[field].ranges.size, few_ranges) {
          @block.sides[field] = rest
          range_count = @block.range_count()
        } else {
          holes.push(Hole { blocker, field })
        }

        has_shrunk = true
      }
      :sticks_out(field, _) => {
        share = share_covered(@block, blocker)
        if best is none or share > best_share {
          (best, best_share) = ((field, blocker.sides[field]), share)
        }

        kept.push(blocker)
      }
    }
  }

  @blockers = kept
  if not has_shrunk and best is some((field, values)) {
    :stuck(field, values)
  } else {
    :reduced(holes)
  }
}

// `sticks_out` has the first field in which the block goes beyond the blocker, and the number of
// such fields.
type Contact = apart | covered | sticks_out(Size, Size)

fn contact(block: Block, blocker: Block) -> Contact {
  claim if result is :sticks_out(field, _) { field < block.sides.size == blocker.sides.size }
  claim if result is :sticks_out(field, _) { block.sides[field].straddles(blocker.sides[field]) }
  claim every point: Point {
    if block.holds(point) {
      match result {
        :apart => not blocker.holds(point)
        :covered => blocker.holds(point)
        :sticks_out(field, 1) => blocker.holds(point) == blocker.sides[field].holds(point[field])
        :sticks_out(_, _) => true
      }
    }
  }

  if not block.overlaps(blocker) { return :apart }
  var first = 0, fields = 0
  for field, side in block.sides {
    invariant fields > 1 or every done in 0..field {
      (fields == 1 and done == first) or every value: Int {
        if block.sides[done].holds(value) { blocker.sides[done].holds(value) }
      }
    }

    if side.is_within(blocker.sides[field]) { continue }
    if fields == 0 { first = field }
    fields += 1
  }

  if fields == 0 { :covered } else { :sticks_out(first, fields) }
}

// Roughly what fraction of the block is in the blocker. This only steers the choice of a split.
fn share_covered(block: Block, blocker: Block) -> F64 {
  require block.sides.size == blocker.sides.size

  var share = 1.0
  for field, side in block.sides {
    if side.is_within(blocker.sides[field]) { continue }
    share *= F64(side.intersection(blocker.sides[field]).count()) / F64(side.count())
  }

  share
}
