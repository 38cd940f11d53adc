// The budget can't see what an outcome's `==` costs, so the search mustn't call it for nothing.
import rulediff { Rule, Schema, between, check_edit, compare, integer_field }

// An outcome that knows which inputs its rule matches, and objects to a needless comparison.
type Watchful { low: Int, high: Int }

Watchful is Equal {
  fn equals(self, other: Watchful) -> Bool {
    if @high < other.low or other.high < @low { panic("these rules have no input in common") }
    true
  }
}

fn rules_of(spans: [(Int, Int)]) -> List<Rule<Watchful>> {
  spans.map(((low, high)) => Rule {
    when: [between("x", low, high)],
    outcome: Watchful { low, high },
  })
}

fn schema() -> Schema { Schema.new([integer_field("x", 0, 9)]) }

test "cutting each rule in two doesn't compare every outcome with every other" {
  (before, after) = (rules_of([(0, 1), (2, 3)]), rules_of([(0, 0), (1, 1), (2, 2), (3, 3)]))
  expect compare(schema(), before, after) is :complete(found) and found.changes.is_empty()
}

type End = Int where 0 <= it <= 9

fn spans_of(ends: [(End, End)]) -> List<(Int, Int)> {
  ends.map(((a, b)) => (Int(min(a, b)), Int(max(a, b))))
}

test "outcomes are only compared if their rules share an input" (
  old_ends: List<(End, End)>,
  new_ends: List<(End, End)>,
) {
  (before, after) = (rules_of(spans_of(old_ends)), rules_of(spans_of(new_ends)))
  expect compare(schema(), before, after) is :complete(_)
  expect check_edit(schema(), before, after, [[]]) is :confined
}
