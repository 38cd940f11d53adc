// Makes up edits of a plain table's ban or default, and works out how many inputs they change.
import random
import rulediff { Condition, Rule, between }
import ./plain { Edit, Plan, names }

pub type Action = add_ban | lift_ban | change_default

// The grid stays as it is, but gets another order. The ban may cut through any number of its rules.
// The intended regions are the layout's other grid.
pub fn edit_around(plan: Plan, size: Size, action: Action) -> Edit {
  Edit { schema, before, after, .. } =
    Plan { ..plan, has_ban: false, has_default: false }.edit_of(size)
  var rng = random.new(plan.seed), old_rules = before, new_rules = before
  rng.shuffle(edit new_rules)
  if plan.has_default or action is :change_default {
    old_rules.push(Rule { outcome: 0 })
    new_rules.push(Rule { outcome: Int(action is :change_default) })
  }

  when = names[..plan.layout.fields].map(name => {
    low = rng.below(size)
    between(name, low, low + ((size * size) >> rng.below(10)))
  })

  (had_ban, has_ban) = match action {
    :add_ban => (false, true)
    :lift_ban => (true, false)
    :change_default => (plan.has_ban, plan.has_ban)
  }

  if had_ban { old_rules.insert(0, Rule { when, outcome: -1 }) }
  if has_ban { new_rules.insert(0, Rule { when, outcome: -1 }) }
  Edit { schema, before: old_rules, after: new_rules, intended: after.map(rule => rule.when) }
}

// A ban changes all that it matches, and a default all that the other rules don't.
pub fn inputs_changed(plan: Plan, size: Size, action: Action, tables: Edit) -> i128 {
  if action is :add_ban { return volume(plan, size, tables.after[0].when) }
  if action is :lift_ban { return volume(plan, size, tables.before[0].when) }

  grid = tables.before[Int(plan.has_ban)..tables.before.size - 1]
  banned = if plan.has_ban { outside(grid, plan, size, tables.before[0].when) } else { 0 }
  outside(grid, plan, size, []) - banned
}

// How many inputs meet the conditions, and no rule of the grid.
fn outside(grid: [Rule<Int>], plan: Plan, size: Size, conditions: [Condition]) -> i128 {
  volume(plan, size, conditions) - grid.sum(rule => volume(plan, size, rule.when + conditions))
}

fn volume(plan: Plan, size: Size, conditions: [Condition]) -> i128 {
  var product = i128(1)
  for name in names[..plan.layout.fields] {
    var low = 0, high = size * size
    for condition in conditions {
      if condition.field == name and condition.test is :in_ranges([range]) {
        (low, high) = (max(low, range.low), min(high, range.high))
      }
    }

    product *= max(high - low + 1, 0)
  }

  product
}
