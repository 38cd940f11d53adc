// Edits a table of 100,000 rules that all overlap, with a budget in proportion to its length.
import rulediff {
  Condition, Rule, Schema, at_least, at_most, between, check_edit, compare, integer_field,
}
import ./support/checks { check, whole }

const size = 100_000
const budget = 100 * size

fn main() {
  schema = Schema.new([integer_field("x", 0, size), integer_field("y", 0, Int.max_value())])
  before = List.filled_by(size, n => Rule { when: [at_most("x", n), at_least("y", n)], outcome: n })
  var after = copy before
  after.swap(50_000, 50_001)
  after[99_999].outcome = -1

  // Each region has one x, and every y from where both of its rules match.
  expected = (i128(1) << 64) - 50_001 - 99_999
  _ = whole("overlapping", compare(schema, before, after, budget), 2, expected)

  intended: List<List<Condition>> = [[between("x", 50_000, 50_000)], [between("x", 99_999, 99_999)]]
  check("the edit is confined", check_edit(schema, before, after, intended, budget) is :confined)
}
