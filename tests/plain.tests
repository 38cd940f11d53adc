// Edits of plain tables get a whole answer, with no more steps a rule than the default budget has
// for a table of 100,000.
import random
import rulediff { Change, Condition, Input, Rule, Value, check_edit, compare, default_budget }
import /test/plain { Edit, Layout, Plan, names }

const size = 4_000
const budget = default_budget / 100_000 * size

fn is_met(conditions: [Condition], input: Input) -> Bool {
  conditions.all(condition => {
    condition.test is :in_ranges([range])
      and input.get(condition.field) is some(:integer(value))
      and range.low <= value <= range.high
  })
}

fn outcome_of(rules: [Rule<Int>], input: Input) -> Int? {
  rules.first_where(rule => is_met(rule.when, input))?.outcome
}

// Runs both tables on a corner of each of a few rules.
fn expect_true(changes: [Change<Int>], tables: Edit, seed: u32) {
  var rng = random.new(seed)
  for rule in tables.before[..4] + tables.after[..4] {
    var input = Map.of(names, name => (name, Value.integer(0)))
    for condition in rule.when {
      :in_ranges([range]) = condition.test else panic("a plain rule has one range")
      end = if rng.below(2) == 0 { range.low } else { range.high }
      input[condition.field] = :integer(end)
    }

    is_wanted = outcome_of(tables.before, input) != outcome_of(tables.after, input)
      and not tables.intended.any(region => is_met(region, input))
    expect changes.count(change => change.region.has(input)) == Int(is_wanted)
  }
}

test "comparing plain tables takes steps in proportion to their length" (plan: Plan) {
  set_time_limit(120s)
  tables = Edit { ..plan.edit_of(size), intended: [] }
  :complete(found) =
    compare(tables.schema, tables.before, tables.after, budget) else panic("it took too many steps")
  expect_true(found.changes, tables, plan.seed)
}

test "so does checking the edit against a grid of intended regions" (plan: Plan) {
  set_time_limit(120s)
  tables = plan.edit_of(size)
  match check_edit(tables.schema, tables.before, tables.after, tables.intended, budget) {
    :confined => expect_true([], tables, plan.seed)
    :escapes(:complete(found)) => expect_true(found.changes, tables, plan.seed)
    else => panic("it took too many steps")
  }
}

test "so does putting a catch-all above a plain table on one field" (plan: Plan) {
  set_time_limit(120s)
  Edit { schema, before, .. } = Plan { ..plan, layout: :same_bands }.edit_of(size)
  after = [Rule<Int> { outcome: 7 }] + before

  // At this size, the whole budget would be enough even for a search that's quadratic.
  :complete(found) = compare(schema, before, after, budget / 4) else panic("it took too many steps")
  expect_true(found.changes, Edit { schema, before, after, intended: [] }, plan.seed)
}
