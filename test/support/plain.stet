// Makes up edits of plain tables, as README.md defines them, for the tests and the benchmark.
import random { Rng }
import rulediff { Condition, Rule, Schema, between, integer_field }

// How two grids lie. In each layout, a cell of either meets at most two cells of the other.
pub table Layout   | fields: Size {
  same_bands       | 1
  shifted_bands    | 1
  same_squares     | 2
  shifted_squares  | 2
  same_cubes       | 3
  shifted_cubes    | 3
  points_in_cubes  | 3
  points_in_sheets | 3
  crossed_rods     | 3
  chained_corners  | 3
}

pub type Turn = Int where 0 <= it <= 2

pub data Plan {
  layout: Layout,
  seed: u32 = 1,
  first_field: Turn = 0,
  is_backwards: Bool = false,
  has_holes: Bool = false,
  has_ban: Bool = true,
  has_default: Bool = true,
}

pub data Edit {
  schema: Schema,
  before: List<Rule<Int>>,
  after: List<Rule<Int>>,
  intended: List<List<Condition>>,
}

pub const names: List<Text> = ["x", "y", "z"]

// A cell that starts at `corner`, and is as wide in each of those fields.
fn cube(corner: [Int], width: Int) -> List<Condition> {
  List.filled_by(corner.size, at => between(names[at], corner[at], corner[at] + width - 1))
}

// Cell n of each grid.
fn cells(layout: Layout, n: Size, size: Size) -> (List<Condition>, List<Condition>) {
  // No two cells have the same `y`, or the same `z`, unless the size is a multiple of these primes.
  (y, z) = (7_919 * n % size, 104_729 * n % size)
  corner: List<Int> = match layout.fields {
    1 => [n * size]
    2 => [n % 200 * size, n / 200 * size]
    else => [n % 40 * size, n / 40 % 40 * size, n / 1_600 * size]
  }

  cell = cube(corner, size)
  match layout {
    :same_bands | :same_squares | :same_cubes => (cell, cell)
    :shifted_bands | :shifted_squares | :shifted_cubes =>
      (cell, cube([corner[0] + 1] + corner[1..], size))
    :points_in_cubes => (cell, cube([corner[0] + n, corner[1] + y, corner[2] + z], 1))
    :points_in_sheets => (cube([n], 1), cube([n, y, z], 1))
    :crossed_rods => (cube([n, y], 1), [between("y", y, y), between("z", z, z)])
    :chained_corners => (cube([10 * n; 3], 8), cube([10 * n + 5; 3], 8))
  }
}

// Two tables with grids of up to `size` rules, each in its own order, and a grid of intended
// regions.
pub fn Plan.edit_of(self, size: Size) -> Edit {
  var rng = random.new(@seed)
  pairs = List.filled_by(size, n => cells(@layout, n, size))
  var old_cells = pairs.map(pair => pair.0), new_cells = pairs.map(pair => pair.1)
  if @is_backwards { swap(edit old_cells, edit new_cells) }
  fields = @layout.fields
  ban = cube(List.filled_by(fields, _ => rng.below(size)), 1 + rng.below(3 * size))
  Edit {
    schema: Schema.new(
      List.filled_by(
        fields,
        at => integer_field(names[(@first_field + at) % fields], 0, size * size),
      )
    ),
    before: @table_of(old_cells, ban, edit rng),
    after: @table_of(new_cells, ban, edit rng),
    intended: @grid_of(old_cells, edit rng),
  }
}

fn Plan.grid_of(self, all: [List<Condition>], edit rng: Rng) -> List<List<Condition>> {
  var grid = copy all
  rng.shuffle(edit grid)
  if @has_holes { grid.truncate(grid.size * 3 / 4) }
  grid
}

fn Plan.table_of(self, all: [List<Condition>], ban: [Condition], edit rng: Rng) -> List<Rule<Int>> {
  grid = @grid_of(all, edit rng)
  var rules = grid.map(when => Rule<Int> { when, outcome: rng.below(100) })
  if @has_ban { rules.insert(0, Rule { when: ban, outcome: -1 }) }
  if @has_default { rules.push(Rule { outcome: 0 }) }
  rules
}
