// Edits of plain tables get a whole answer, with no more steps a rule than the default budget has
// for a table of 100,000.
import random
import rulediff {
  Change, Condition, Input, Rule, Schema, Value, between, check_edit, compare, default_budget,
  integer_field,
}
import /test/support/bans { Action, edit_around, inputs_changed }
import /test/support/plain { Edit, Layout, Plan, names }

const size = 4_000
const budget = default_budget / 100_000 * size

fn is_met(conditions: [Condition], input: Input) -> Bool {
  conditions.all(condition => {
    condition.test is :in_ranges([range])
      and input.get(condition.field) is some(:integer(value))
      and range.low <= value <= range.high
  })
}

fn outcome_of(rules: [Rule<Int>], input: Input) -> Int? {
  rules.first_where(rule => is_met(rule.when, input))?.outcome
}

// Runs both tables on a corner of each of a few rules. A ban may reach past a field's end.
fn expect_true(changes: [Change<Int>], tables: Edit, seed: u32) {
  var rng = random.new(seed)
  for rule in tables.before[..4] + tables.after[..4] {
    var input = Map.of(names, name => (name, Value.integer(0)))
    for condition in rule.when {
      :in_ranges([range]) = condition.test else panic("a plain rule has one range")
      end = if rng.below(2) == 0 { range.low } else { min(range.high, size * size) }
      input[condition.field] = :integer(end)
    }

    is_wanted = outcome_of(tables.before, input) != outcome_of(tables.after, input)
      and not tables.intended.any(region => is_met(region, input))
    expect changes.count(change => change.region.has(input)) == Int(is_wanted)
  }
}

test "comparing plain tables takes steps in proportion to their length" (plan: Plan) {
  set_time_limit(120s)
  tables = Edit { ..plan.edit_of(size), intended: [] }
  :complete(found) =
    compare(tables.schema, tables.before, tables.after, budget) else panic("it took too many steps")
  expect_true(found.changes, tables, plan.seed)
}

fn expect_whole_verdict(tables: Edit, seed: u32, steps: Size = budget) {
  match check_edit(tables.schema, tables.before, tables.after, tables.intended, steps) {
    :confined => expect_true([], tables, seed)
    :escapes(:complete(found)) => expect_true(found.changes, tables, seed)
    else => panic("it took too many steps")
  }
}

test "so does checking the edit against a grid of intended regions" (plan: Plan) {
  set_time_limit(120s)
  expect_whole_verdict(plan.edit_of(size), plan.seed)
}

test "so does putting a catch-all above a plain table on one field" (plan: Plan) {
  set_time_limit(120s)
  Edit { schema, before, .. } = Plan { ..plan, layout: :same_bands }.edit_of(size)
  after = [Rule<Int> { outcome: 7 }] + before

  // At this size, the whole budget would be enough even for a search that's quadratic.
  :complete(found) = compare(schema, before, after, budget / 4) else panic("it took too many steps")
  expect_true(found.changes, Edit { schema, before, after, intended: [] }, plan.seed)
}

test "so does adding or lifting a ban, or changing the default, in any order of the grid" (
  plan: Plan,
  action: Action,
) {
  set_time_limit(120s)
  tables = Edit { ..edit_around(plan, size, action), intended: [] }
  :complete(found) =
    compare(tables.schema, tables.before, tables.after, budget) else panic("it took too many steps")
  expect "{found.count}" == "{inputs_changed(plan, size, action, tables)}"
  expect_true(found.changes, tables, plan.seed)
}

test "so does checking those against a grid of intended regions" (plan: Plan, action: Action) {
  set_time_limit(120s)

  // Chained corners cut through every rule, which makes one of README.md's very large reports.
  // test/long_bans.stet checks that they do.
  steps = if plan.layout is :chained_corners { 2 * budget } else { budget }
  expect_whole_verdict(edit_around(plan, size, action), plan.seed, steps)
}

// The ban and two intended regions run through every rule, and each rule overlaps two of the other
// table's. So for each old rule, four pairs of winners have a slab with three holes in it.
test "a report that's in very many pieces takes little more than the steps to keep them" {
  schema = Schema.new(names.map(name => integer_field(name, 0, 4 * size)))
  rods: List<List<Condition>> = [1, 3, 5].map(at => [between("y", at, at), between("z", at, at)])
  ban = Rule<Int> { when: rods[0], outcome: -1 }
  (before, after) = ([ban] + slabs_from(0), [ban] + slabs_from(2))
  ranges_in_a_slab = 18
  steps = (200 * 4 * ranges_in_a_slab + 2_000) * size
  expect check_edit(schema, before, after, rods[1..], steps) is :escapes(:complete(found))
    and "{found.count}" == "{(4 * size + 1) * ((4 * size + 1).pow(2) - 3)}"
}

fn slabs_from(start: Int) -> List<Rule<Int>> {
  List.filled_by(size, n => Rule {
    when: [between("x", start + 4 * n, start + 4 * n + 2)],
    outcome: start,
  })
}
