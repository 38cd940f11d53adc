// How the work grows. A budget counts steps, so these don't depend on the machine's speed.
import random
import rulediff { Rule, Schema, at_least, at_most, between, check_edit, compare, integer_field }

test "a small edit of a long list takes steps in proportion to its length" {
  schema = Schema.new([integer_field("x", 0, 9_999), integer_field("y", 0, 9_999)])

  // Every rule overlaps every other.
  before =
    List.filled_by(2_000, n => Rule { when: [at_most("x", n), at_least("y", n)], outcome: n })
  var after = copy before
  after.swap(1_000, 1_001)
  after[1_500].outcome = -1
  :complete(found) =
    compare(schema, before, after, budget: 100 * before.size) else panic("it took too many steps")
  expect found.changes.map(change => "{change.region}")
    == ["x in [1000] and y in [1001 to 9999]", "x in [1500] and y in [1500 to 9999]"]
}

// With each of n pairs of fields, a rule matches if both are 1. That leaves 2^n separate regions.
fn pair_rules(n: Size) -> (Schema, List<Rule<Int>>) {
  schema = Schema.new(List.filled_by(2 * n, at => integer_field("f{at}", 0, 1)))
  (
    schema,
    List.filled_by(n, at => Rule {
      when: [between("f{2 * at}", 1, 1), between("f{2 * at + 1}", 1, 1)],
      outcome: 0,
    }),
  )
}

test "the budget stops a report that would be astronomically long" {
  (schema, rules) = pair_rules(60)
  report = compare(schema, rules, rules + [Rule { outcome: 1 }], budget: 2_000_000)
  expect report is :incomplete(found) and 1 <= found.changes.size <= 100
}

test "many regions add up to the count that arithmetic gives" {
  (schema, rules) = pair_rules(8)
  report = compare(schema, rules, rules + [Rule { outcome: 1 }])
  expect report is :complete(found) and "{found.count}" == "{3.pow(8)}"
}

test "cutting one rule into eight is seen to change nothing, without cutting up the others" {
  schema = Schema.new(List.filled_by(12, at => integer_field("f{at}", 0, 99)))
  var rng = random.new(1)
  above = List.filled_by(100, n => {
    when = List.filled_by(3, group => {
      low = rng.below(60)
      between("f{4 * group + rng.below(4)}", low, low + 10 + rng.below(30))
    })

    Rule { when, outcome: n }
  })

  whole = Rule { when: List.filled_by(3, group => between("f{4 * group}", 20, 59)), outcome: -1 }
  eighths = List.filled_by(8, n => {
    lows = List.filled_by(3, group => 20 + 20 * ((n >> group) & 1))
    Rule {
      when: List.filled_by(3, group => between("f{4 * group}", lows[group], lows[group] + 19)),
      outcome: -1,
    }
  })

  expect compare(schema, above + [whole], above + eighths, budget: 5_000_000) is :complete(found)
    and found.changes.is_empty()
}

test "changing the default of a long table takes steps in proportion to its length" {
  schema = Schema.new([integer_field("address", 0, 9_999)])
  routes = List.filled_by(5_000, n => Rule { when: [between("address", 2 * n, 2 * n)], outcome: n })
  (before, after) = (routes + [Rule { outcome: -1 }], routes + [Rule { outcome: -2 }])

  // The one region has as many ranges as there are routes, and each takes 200 steps to keep.
  :complete(found) =
    compare(schema, before, after, budget: 300 * routes.size) else panic("it took too many steps")
  expect found.changes.size == 1 and "{found.count}" == "5000"
}

type Length = Int where 1_000 <= it <= 2_000
type Width = Int where 1 <= it <= 1_000_000

// Narrow ranges, which may overlap, and then a few that are as wide as asked.
fn drawn_routes(seed: u32, length: Length, widths: [Width]) -> List<Rule<Int>> {
  var rng = random.new(seed)
  (List.filled(length, Width(10)) + widths).map(width => {
    low = rng.below(1_000_001 - width)
    Rule<Int> { when: [between("address", low, low + width - 1)], outcome: rng.below(16) }
  })
}

test "on one field, a rule's new outcome takes steps in proportion to the list, whichever rule it is" (
  seed: u32,
  length: Length,
  widths: [Width; 3],
  from_end: u8,
) {
  schema = Schema.new([integer_field("address", 0, 999_999)])
  before = drawn_routes(seed, length, widths) + [Rule { outcome: 0 }]
  edited = before.size - 1 - from_end % 5
  var after = copy before
  after[edited].outcome = -1

  budget = 300 * before.size
  expect compare(schema, before, after, budget) is :complete(_)
  expect check_edit(schema, before, after, [before[edited].when], budget) is :confined
}
