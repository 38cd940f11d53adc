// Tells the search which blocks can matter to a row, or to a pair of rows.
//
// At first that's all of them, which is quickest for a small edit. Once the search has been through
// them many times, the index finds each block's neighbors, and from then on gives only those.
import ./block { Block, Point }
import ./carve { is_blocked }
import ./neighbors { TooCrowded, are_neighbors, neighbors_of }
import ./position_lists { are_below, is_rising }

// How many times the search goes through the blocks before it's worth finding their neighbors.
const scans_before_building = 16

// `blocks` has the ignored blocks, then those of the old rows, and then those of the new rows.
pub type Index {
  pub readonly blocks: List<read Block>,
  pub readonly old_start: Size,
  pub readonly new_start: Size,
  blocks_until_building: i128,
  neighbors: List<List<Size>>? = none,
}
  claim if @neighbors is some(lists) { are_neighbors(lists, @blocks) }

pub fn Index.new(take blocks: List<read Block>, old_start: Size, new_start: Size) -> Index {
  claim identical(result.blocks, old blocks)
  claim result.old_start == old_start and result.new_start == new_start

  blocks_until_building = i128(scans_before_building) * blocks.size
  Index { blocks, old_start, new_start, blocks_until_building }
}

// Notes that the search has gone through this many blocks. Building is only tried once.
pub fn Index.note_scanned(edit self, count: Size) {
  claim identical(@blocks, old @blocks)
  claim @old_start == old @old_start and @new_start == old @new_start

  if @blocks_until_building <= 0 { return }
  @blocks_until_building -= count
  if @blocks_until_building > 0 { return }
  @neighbors = neighbors_of(@blocks) catch TooCrowded(_) { return }
}

// The new rows that may meet old row i, or none if the index can't narrow them down.
pub fn Index.new_rows_near(self, i: Size) -> List<Size>? {
  proved require @old_start + i < @blocks.size
  claim if result is some(rows) {
    is_rising(rows) and are_below(rows, @blocks.size - @new_start)
  }

  claim if result is some(rows) {
    every point: Point {
      every j: Size {
        if @both_hold(i, j, point) { rows.has(j) }
      }
    }
  }

  near = (try @neighbors)[@old_start + i]
  var rows = List<Size>()
  for done, at in near {
    invariant every j in rows {
      every later in near[done..] { @new_start + j < later }
    }

    invariant every j: Size {
      if near[..done].any(each => each == @new_start + j) { rows.has(j) }
    }

    if at >= @new_start { rows.push(at - @new_start) }
  }

  rows
}

// Whether i is an old row and j is a new one.
pub spec fn Index.has_pair(self, i: Size, j: Size) -> Bool {
  @old_start + i < @new_start and @new_start + j < @blocks.size
}

pub spec fn Index.both_hold(self, i: Size, j: Size, point: [Int]) -> Bool {
  @has_pair(i, j) and @blocks[@old_start + i].holds(point) and @blocks[@new_start + j].holds(point)
}

// Whether the block is an ignored one, or is above old row i or new row j.
pub spec fn Index.is_above(self, at: Int, i: Size, j: Size) -> Bool {
  at < @old_start + i or @new_start <= at < @new_start + j
}

// How many blocks `blockers_of` goes through.
pub fn Index.blocks_to_scan(self, i: Size, j: Size) -> Size {
  proved require @has_pair(i, j)

  @shortlist(i, j)?.size else (@old_start + i + j)
}

// The blocks that may hide some of what old row i and new row j share. They're among the ignored
// ones, and the rows above those two.
pub fn Index.blockers_of(self, i: Size, j: Size) -> List<read Block> {
  proved require @has_pair(i, j)
  claim every point: Point {
    if @both_hold(i, j, point) {
      is_blocked(result, point)
        == any at, block in @blocks { @is_above(at, i, j) and block.holds(point) }
    }
  }

  (old_at, new_at) = (@old_start + i, @new_start + j)
  near = @shortlist(i, j) else return @blocks[..old_at] + @blocks[@new_start..new_at]
  var blockers = List<read Block>()
  for done, at in near {
    invariant every point: Point {
      is_blocked(blockers, point)
        == any each in near[..done] { @is_above(each, i, j) and @blocks[each].holds(point) }
    }

    if at < old_at or @new_start <= at < new_at { blockers.push(@blocks[at]) }
  }

  blockers
}

// A blocker is a neighbor of both rows, so either's list will do. Returns the shorter, if that
// saves any work.
fn Index.shortlist(self, i: Size, j: Size) -> [Size]? {
  proved require @has_pair(i, j)
  claim if result is some(near) {
    every point: Point {
      every at, block in @blocks {
        if @both_hold(i, j, point) and block.holds(point) { near.has(at) }
      }
    }
  }

  lists = try @neighbors
  (near_old, near_new) = (lists[@old_start + i], lists[@new_start + j])
  shorter = if near_old.size <= near_new.size { near_old[..] } else { near_new[..] }
  if shorter.size < @old_start + i + j { shorter } else { none }
}
