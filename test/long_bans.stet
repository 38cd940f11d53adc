// Adds and lifts a ban, and changes the default, of shuffled grids of 100,000 rules.
import rulediff { Change, check_edit, compare, default_budget }
import ./support/bans { Action, edit_around, inputs_changed }
import ./support/checks { check, check_complete }
import ./support/plain { Edit, Layout, Plan }

const size = 100_000

fn compare_and_check(plan: Plan, action: Action) {
  (title, tables) = ("{plan.layout}, {action}", edit_around(plan, size, action))
  report = compare(tables.schema, tables.before, tables.after)
  _ = check_complete(title, report, inputs_changed(plan, size, action, tables))
  check("{title}: a whole verdict", is_whole_or_very_large(tables))
}

// A field with no condition has one range.
fn ranges_in(change: Change<Int>) -> Int {
  change.example.size + change.region.conditions().sum(condition => {
    if condition.test is :in_ranges(ranges) { ranges.size - 1 } else { 0 }
  })
}

fn is_whole_or_very_large(tables: Edit) -> Bool {
  Edit { schema, before, after, intended } = tables
  check_edit(schema, before, after, intended) is :confined | :escapes(:complete(_))
    or (check_edit(schema, before, after, intended, 2 * default_budget)
        is :escapes(:complete(found))
      and found.changes.sum(ranges_in) > 3_800_000)
}

fn main() {
  compare_and_check(Plan { layout: :shifted_squares }, :add_ban)
  compare_and_check(Plan { layout: :shifted_cubes, has_default: false }, :lift_ban)
  compare_and_check(Plan { layout: :points_in_cubes, is_backwards: true }, :add_ban)
  compare_and_check(Plan { layout: :points_in_sheets, has_holes: true }, :change_default)
  compare_and_check(Plan { layout: :crossed_rods, has_ban: false }, :change_default)
  compare_and_check(Plan { layout: :chained_corners }, :lift_ban)
  compare_and_check(Plan { layout: :chained_corners, has_ban: false }, :change_default)
}
