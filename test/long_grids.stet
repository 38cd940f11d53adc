// Edits of grids of 100,000 rules, with the default budget.
import random
import rulediff {
  Change, Rule, Schema, at_least, between, category_field, check_edit, compare, integer_field,
  one_of,
}
import ./support/checks { Unmet, check, check_change, whole }
import ./support/plain { Edit, Layout, Plan }
import ./support/prices { raised, zone_card }

const size = 100_000

fn skus() -> Schema { Schema.new([integer_field("sku", 0, size - 1)]) }

fn sku_table() -> List<Rule<Int>> {
  List.filled_by(size, i => Rule<Int> { when: [between("sku", i, i)], outcome: i })
}

fn check_rises(changes: [Change<Int>]) {
  for i, change in changes {
    expected = "sku in [{i}]: rule {i} ({i}) to rule {i} ({i + 1})"
    check_change(change, expected)
  }
}

fn raise_every_price() {
  (before, after) = (sku_table(), raised(sku_table()))
  check_rises(whole("raised", compare(skus(), before, after), size, size).changes)

  :incomplete(found) = compare(skus(), before, after, budget: 1_000)
    else fail Unmet { expectation: "a small budget runs out" }
  check_rises(found.changes)
}

fn reverse_the_list() {
  (before, after) = (sku_table(), sku_table().reversed())
  _ = whole("reversed", compare(skus(), before, after), 0, 0)
  check("reversing is confined", check_edit(skus(), before, after, []) is :confined)
}

fn put_a_catch_all_on_top() {
  after = [Rule<Int> { outcome: 7 }] + sku_table()
  found = whole("catch-all", compare(skus(), sku_table(), after), size - 1, size - 1)
  for at, change in found.changes {
    i = if at < 7 { at } else { at + 1 }
    expected = "sku in [{i}]: rule {i} ({i}) to rule 0 (7)"
    check_change(change, expected)
  }
}

fn check_a_rise() {
  (before, after) = (sku_table(), raised(sku_table()))
  :escapes(report) = check_edit(skus(), before, after, [[between("sku", 0, size - 2)]])
    else fail Unmet { expectation: "the last sku escapes" }
  expected = "sku in [99999]: rule 99999 (99999) to rule 99999 (100000)"
  check_change(whole("escaped", report, 1, 1).changes[0], expected)

  each_sku = before.map(rule => rule.when)
  check("the rise is confined", check_edit(skus(), before, after, each_sku) is :confined)
}

fn bands(from: Int) -> List<Rule<Int>> {
  List.filled_by(size, i => Rule<Int> {
    when: [between("grams", from + 10 * i, from + 10 * i + 9)],
    outcome: i,
  })
}

fn shift_every_band() {
  schema = Schema.new([integer_field("grams", 0, 999_999)])
  found = whole("shifted", compare(schema, bands(0), bands(5)), size, 500_000)
  for at, expected in [
    "grams in [0 to 4]: rule 0 (0) to no match",
    "grams in [10 to 14]: rule 1 (1) to rule 0 (0)",
  ] {
    check_change(found.changes[at], expected)
  }
}

fn raise_under_a_ban(is_zone_first: Bool, is_shuffled: Bool) {
  (zone, grams) = (integer_field("zone", 1, 500), integer_field("grams", 1, 201_000))
  schema = Schema.new(if is_zone_first { [zone, grams] } else { [grams, zone] })
  var old_grid = zone_card()
  var new_grid = raised(old_grid), rng = random.new(1)
  if is_shuffled {
    rng.shuffle(edit old_grid)
    rng.shuffle(edit new_grid)
  }

  ban = Rule<Int> { when: [between("zone", 7, 7)], outcome: -1 }
  default = Rule<Int> { outcome: 0 }
  report = compare(schema, [ban] + old_grid + [default], [ban] + new_grid + [default])
  for change in whole("zones", report, 99_800, 99_800_000).changes {
    price = change.before?.outcome else fail Unmet { expectation: "an old winner" }
    (z, b) = (price / 1_000, price % 1_000)
    conditions = change.region.conditions()
    check(
      "a change is one cell outside zone 7",
      z != 7
        and conditions.has(between("zone", z, z))
        and conditions.has(between("grams", 1_000 * b - 999, 1_000 * b)),
    )
  }
}

fn edit_a_shuffled_card() {
  schema = Schema.new([integer_field("zone", 1, 500), integer_field("grams", 1, 200_000)])
  cells = zone_card()
  grid = List.filled_by(size, k => cells[7_919 * k % size])
  card = grid + [Rule { outcome: 0 }]
  banned = [Rule<Int> { when: [at_least("grams", 30_001)], outcome: -1 }] + card
  added = whole("a new ban", compare(schema, card, banned), 85_000, 85_000_000)
  check("the ban wins", added.changes.all(change => change.after?.index == 0))
  _ = whole("a lifted ban", compare(schema, banned, card), 85_000, 85_000_000)

  after = grid + [Rule { outcome: 1 }]
  _ = whole("a new default", compare(schema, card, after), 0, 0)
  check("the new default is confined", check_edit(schema, card, after, []) is :confined)
}

fn raise_every_category() {
  schema = Schema.new([category_field("item", List.filled_by(size, n => "c{n}"))])
  before = List.filled_by(size, i => Rule<Int> {
    when: [one_of("item", ["c{7_919 * i % size}"])],
    outcome: i,
  })

  for i, change in whole("items", compare(schema, before, raised(before)), size, size).changes {
    expected = "item in [c{7_919 * i % size}]: rule {i} ({i}) to rule {i} ({i + 1})"
    check_change(change, expected)
  }
}

// tests/plain.tests checks the answers to these at a smaller size.
fn edit_on_three_fields(layout: Layout) {
  Edit { schema, before, after, intended } = Plan { layout }.edit_of(size)
  check("{layout}: a complete report", compare(schema, before, after) is :complete(_))
  verdict = check_edit(schema, before, after, intended)
  check("{layout}: a whole verdict", verdict is :confined | :escapes(:complete(_)))
}

fn main() {
  raise_every_price()
  reverse_the_list()
  put_a_catch_all_on_top()
  check_a_rise()
  shift_every_band()
  for is_zone_first in [true, false] {
    for is_shuffled in [false, true] { raise_under_a_ban(is_zone_first, is_shuffled) }
  }

  edit_a_shuffled_card()
  raise_every_category()
  for layout in Layout.all.filter(each => each.fields == 3) { edit_on_three_fields(layout) }
}
