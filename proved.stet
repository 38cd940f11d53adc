// A generic function is proved for the types that it's called with, so this file calls the two
// comparisons with a few. The package's users can't import it.
import ./rulediff { Condition, Report, Rule, Schema, Verdict, check_edit, compare }

pub type Route = forward(Text, Int) | drop

pub fn with_numbers(
  schema: Schema,
  before: [Rule<Int>],
  after: [Rule<Int>],
  intended: [List<Condition>],
  budget: Size,
) -> (Report<Int>, Verdict<Int>) {
  (compare(schema, before, after, budget), check_edit(schema, before, after, intended, budget))
}

pub fn with_texts(
  schema: Schema,
  before: [Rule<Text>],
  after: [Rule<Text>],
  intended: [List<Condition>],
  budget: Size,
) -> (Report<Text>, Verdict<Text>) {
  (compare(schema, before, after, budget), check_edit(schema, before, after, intended, budget))
}

pub fn with_variants(
  schema: Schema,
  before: [Rule<Route>],
  after: [Rule<Route>],
  intended: [List<Condition>],
  budget: Size,
) -> (Report<Route>, Verdict<Route>) {
  (compare(schema, before, after, budget), check_edit(schema, before, after, intended, budget))
}
