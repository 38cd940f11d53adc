// Edits a table of 100,000 rules that all overlap, with a budget in proportion to its length.
import rulediff {
  Condition, Rule, Schema, at_least, at_most, between, check_edit, compare, integer_field,
}

const size = 100_000
const budget = 100 * size

fn main() -> u8 {
  schema = Schema.new([integer_field("x", 0, size), integer_field("y", 0, Int.max_value())])
  before = List.filled_by(size, n => Rule { when: [at_most("x", n), at_least("y", n)], outcome: n })
  var after = copy before
  after.swap(50_000, 50_001)
  after[99_999].outcome = -1

  :complete(found) = compare(schema, before, after, budget) else {
    Log.line("the report is incomplete")
    return 1
  }

  // Each region has one x, and every y from where both of its rules match.
  expected = (i128(1) << 64) - 50_001 - 99_999
  if found.changes.size != 2 or "{found.count}" != "{expected}" {
    Log.line("{found.count} inputs change, in {found.changes.size} regions")
    return 1
  }

  intended: List<List<Condition>> = [[between("x", 50_000, 50_000)], [between("x", 99_999, 99_999)]]
  if check_edit(schema, before, after, intended, budget) is not :confined {
    Log.line("the edit wasn't found to be confined")
    return 1
  }

  0
}
