// Finds the points where two first-match lists give different outcomes.
//
// Each point has one winning row in each list. So for each pair of rows whose outcomes differ, the
// search takes the block that both match, and carves out the rows above either of them.
import ./block { Block, Point, range_count_of }
import ./budget { Budget, OutOfBudget, has_run_out }
import ./carve { carve, is_blocked, looks_taken, steps_to_store, times_held }
import ./index { Index }
import ./rivals { Rivals, are_covers, twins }

pub data Row<Outcome: Owned> { block: Block, outcome: Outcome }

// A block in which the same two rows win everywhere.
pub data Piece { block: Block, old_row: Size, new_row: Size }

pub data Found { pieces: List<Piece>, is_complete: Bool }

// The first row that has the point.
pub spec fn winner<Outcome: Owned>(rows: [Row<Outcome>], point: [Int]) -> Int? {
  rows.find_where(row => row.block.holds(point))
}

pub spec fn is_wanted<Outcome: Owned + Equal>(
  old_rows: [Row<Outcome>],
  new_rows: [Row<Outcome>],
  ignored: [Block],
  point: [Int],
) -> Bool {
  i = winner(old_rows, point) else return false
  j = winner(new_rows, point) else return false
  old_rows[i].outcome != new_rows[j].outcome and not ignored.any(block => block.holds(point))
}

pub spec fn times_found(pieces: [Piece], point: [Int]) -> Int {
  pieces.count(piece => piece.block.holds(point))
}

pub spec fn are_attributed<Outcome: Owned>(
  pieces: [Piece],
  old_rows: [Row<Outcome>],
  new_rows: [Row<Outcome>],
) -> Bool {
  every piece in pieces {
    not piece.block.is_empty() and every point: Point {
      if piece.block.holds(point) {
        winner(old_rows, point) == piece.old_row and winner(new_rows, point) == piece.new_row
      }
    }
  }
}

// What it costs to keep the pieces.
pub spec fn room_for(pieces: [Piece]) -> Int {
  steps_to_store * pieces.sum(piece => range_count_of(piece.block.sides))
}

// How many pairs of rows the current call has looked at.
pub spec fn pairs_tried() -> Int { search_pair.calls.size }

// Leaves out the points that are in an ignored block, and those that one list has no row for.
pub fn search<Outcome: Owned + Equal>(
  old_rows: [Row<Outcome>],
  new_rows: [Row<Outcome>],
  ignored: [Block],
  steps: Size,
) -> Found {
  claim result.is_complete != has_run_out()

  // The one extra is for the pair that the budget may refuse.
  claim pairs_tried() <= steps + 1
  claim looks_taken() + room_for(result.pieces) <= steps
  claim are_attributed(result.pieces, old_rows, new_rows)
  claim every point: Point {
    times_found(result.pieces, point) <= Int(is_wanted(old_rows, new_rows, ignored, point))
  }

  claim if result.is_complete {
    every point: Point {
      times_found(result.pieces, point) == Int(is_wanted(old_rows, new_rows, ignored, point))
    }
  }

  var pieces = List<Piece>(), budget = Budget.new(steps)
  var rivals = Rivals.new(twins(new_rows, old_rows))
  var index = index_of(old_rows, new_rows, ignored)
  for i, twin in twins(old_rows, new_rows) {
    invariant is_index_of(index, old_rows, new_rows, ignored)
    invariant pairs_tried() <= steps - budget.steps_left
    invariant looks_taken() + room_for(pieces) <= steps - budget.steps_left
    invariant rivals.old_row == i and are_covers(rivals.covers_of_new, new_rows, old_rows)
    invariant every point: Point {
      times_found(pieces, point) == Int(
        is_wanted(old_rows, new_rows, ignored, point)
          and winner(old_rows, point) is some(won)
          and won < i
      )
    }

    near = index.new_rows_near(i)
    prove every point: Point {
      if winner(old_rows, point) == i and winner(new_rows, point) is some(j) {
        j <= twin and (near?.has(j) else true)
      }
    }

    // With a `while`, an importer would be warned that this may not end. No new row comes up twice.
    var start: Size = 0, cover = twin
    for tried in 0..new_rows.size {
      invariant tried <= start <= new_rows.size
      invariant every point: Point {
        if winner(old_rows, point) == i and winner(new_rows, point) is some(won) {
          won <= cover and rivals.has(won, near)
        }
      }

      invariant rivals.old_row == i and are_covers(rivals.covers_of_new, new_rows, old_rows)
      invariant is_index_of(index, old_rows, new_rows, ignored)
      invariant pairs_tried() <= steps - budget.steps_left
      invariant looks_taken() + room_for(pieces) <= steps - budget.steps_left
      invariant every point: Point {
        times_found(pieces, point) == Int(
          is_wanted(old_rows, new_rows, ignored, point)
            and is_done(old_rows, new_rows, i, start, point)
        )
      }

      j = rivals.first_from(start, cover, near) else break
      work = search_pair(
        old_rows,
        new_rows,
        ignored,
        index,
        i,
        j,
        edit pieces,
        edit budget,
      ) catch OutOfBudget(_) {
        return Found { pieces, is_complete: false }
      }

      index.note_scanned(work.blocks_scanned())

      // The pair has paid for its two blocks, which pays for testing them here too.
      (old_block, new_block) = (old_rows[i].block, new_rows[j].block)
      if old_block.is_within(new_block) { cover = j }
      if work.is_worth_avoiding() and new_block.is_within(old_block) { rivals.note_cover(j) }
      start = j + 1
    }

    rivals.next_row()
  }

  Found { pieces, is_complete: true }
}

// Whether the point's old winner is above row i, or is row i with a new winner above row j.
spec fn is_done<Outcome: Owned>(
  old_rows: [Row<Outcome>],
  new_rows: [Row<Outcome>],
  i: Int,
  j: Int,
  point: [Int],
) -> Bool {
  old_row = winner(old_rows, point) else return false
  new_row = winner(new_rows, point) else return false
  old_row < i or (old_row == i and new_row < j)
}

// What a pair of rows took. `carved` has how many blocks were scanned for blockers, which may be 0.
type PairWork = nothing_to_carve | carved(Size)

// A pair with nothing to carve has still gone through its new row's block.
fn PairWork.blocks_scanned(self) -> Size {
  if self is :carved(scanned) { scanned } else { 1 }
}

// Testing whether the old row covers the new one can save later pairs. But it goes through a block
// itself, so it would slow down the many pairs that take no more than that.
fn PairWork.is_worth_avoiding(self) -> Bool {
  match self {
    :nothing_to_carve | :carved(0 | 1) => false
    :carved(_) => true
  }
}

// Adds the pieces in which old row i and new row j both win, if their outcomes differ.
fn search_pair<Outcome: Owned + Equal>(
  old_rows: [Row<Outcome>],
  new_rows: [Row<Outcome>],
  ignored: [Block],
  index: Index,
  i: Size,
  j: Size,
  edit pieces: List<Piece>,
  edit budget: Budget,
) -> PairWork {
  require i < old_rows.size, j < new_rows.size
  proved require is_index_of(index, old_rows, new_rows, ignored)
  claim fails == has_run_out()
  claim if succeeds { budget.steps_left < old budget.steps_left }
  claim looks_taken() + room_for(pieces) - room_for(old pieces)
    <= old budget.steps_left - budget.steps_left
  claim before Index.blockers_of(_, _, _) {
    last Budget.spend(_, steps) returned _ and steps >= index.blocks_to_scan(i, j)
  }

  claim if are_attributed(old pieces, old_rows, new_rows) {
    are_attributed(pieces, old_rows, new_rows)
  }

  claim every point: Point {
    added = times_found(pieces, point) - times_found(old pieces, point)
    wanted = Int(
      is_wanted(old_rows, new_rows, ignored, point)
        and winner(old_rows, point) == i
        and winner(new_rows, point) == j
    )
    if succeeds { added == wanted } else { added <= wanted }
  }

  (old_row, new_row) = (old_rows[i], new_rows[j])
  budget.spend(1 + old_row.block.range_count() + new_row.block.range_count())

  // The outcomes come second, since they may be large, and their size isn't paid for.
  if not old_row.block.overlaps(new_row.block) or old_row.outcome == new_row.outcome {
    return :nothing_to_carve
  }

  scanned = index.blocks_to_scan(i, j)
  budget.spend(scanned)
  blockers = index.blockers_of(i, j)

  // What's left after carving is just where these two rows win.
  prove every point: Point {
    (old_row.block.holds(point) and new_row.block.holds(point) and not is_blocked(blockers, point))
      == (winner(old_rows, point) == i
        and winner(new_rows, point) == j
        and not ignored.any(block => block.holds(point)))
  }

  var blocks = List<Block>(), is_complete = true
  carve(
    old_row.block.intersection(new_row.block),
    blockers,
    edit blocks,
    edit budget,
  ) catch OutOfBudget(_) {
    is_complete = false
  }

  spec carved = blocks
  pieces.append(blocks.map(block => Piece { block, old_row: i, new_row: j }))

  // The new pieces are just the carved blocks.
  prove every point: Point {
    times_found(pieces, point) == times_found(old pieces, point) + times_held(carved, point)
  }

  if not is_complete { fail OutOfBudget {} }
  :carved(scanned)
}

spec fn is_index_of<Outcome: Owned>(
  index: Index,
  old_rows: [Row<Outcome>],
  new_rows: [Row<Outcome>],
  ignored: [Block],
) -> Bool {
  index.old_start == ignored.size
    and index.new_start == index.old_start + old_rows.size
    and index.blocks.size == index.new_start + new_rows.size
    and (every at, block in ignored { index.blocks[at] == block })
    and (every i, row in old_rows { index.blocks[index.old_start + i] == row.block })
    and every j, row in new_rows { index.blocks[index.new_start + j] == row.block }
}

fn index_of<Outcome: Owned>(
  old_rows: [Row<Outcome>],
  new_rows: [Row<Outcome>],
  ignored: [Block],
) -> Index {
  claim is_index_of(result, old_rows, new_rows, ignored)

  var blocks = List<read Block>()
  for block in ignored { blocks.push(block) }
  for row in old_rows { blocks.push(row.block) }
  new_start = blocks.size
  for row in new_rows { blocks.push(row.block) }
  Index.new(blocks, ignored.size, new_start)
}
