// Claims about several calls together. The package's users can't import this file.
import ./rulediff {
  CategoryGroup, Condition, Record, Report, Rule, Schema, Verdict, are_understood, check_edit,
  compare, summarize_by_bands, summarize_by_category, summarize_by_groups, summarize_by_outcomes,
  summarize_by_rules,
}

// Checks an edit against the regions of its own report. Returns none if that report is incomplete.
pub fn check_against_report(
  schema: Schema,
  before: [Rule<Int>],
  after: [Rule<Int>],
  budget: Size,
) -> Verdict<Int>? {
  // The regions' conditions are never refused, and they leave out no change.
  claim succeeds == (are_understood(schema, before) and are_understood(schema, after))
  claim if succeeds { result is not some(:escapes(_)) }

  :complete(found) = compare(schema, before, after, budget) else return none
  var intended = List<List<Condition>>()
  for change in found.changes { intended.push(change.region.conditions()) }
  check_edit(schema, before, after, intended, budget)
}

// A generic function is proved for the types that it's called with, so the rest of this file calls
// the comparisons and the summaries with a few.

pub type Route = forward(Text, Int) | drop

pub fn with_numbers(
  schema: Schema,
  before: [Rule<Int>],
  after: [Rule<Int>],
  intended: [List<Condition>],
  budget: Size,
) -> (Report<Int>, Verdict<Int>) {
  (compare(schema, before, after, budget), check_edit(schema, before, after, intended, budget))
}

pub fn with_texts(
  schema: Schema,
  before: [Rule<Text>],
  after: [Rule<Text>],
  intended: [List<Condition>],
  budget: Size,
) -> (Report<Text>, Verdict<Text>) {
  (compare(schema, before, after, budget), check_edit(schema, before, after, intended, budget))
}

pub fn with_variants(
  schema: Schema,
  before: [Rule<Route>],
  after: [Rule<Route>],
  intended: [List<Condition>],
  budget: Size,
) -> (Report<Route>, Verdict<Route>) {
  (compare(schema, before, after, budget), check_edit(schema, before, after, intended, budget))
}

pub fn with_summaries(
  schema: Schema,
  reports: (Report<Int>, Report<Text>, Report<Route>),
  field: Str,
  starts: [Int],
  groups: [CategoryGroup],
  traffic: [Record],
) {
  summarize_in_each_way(schema, reports.0, field, starts, groups, traffic)
  summarize_in_each_way(schema, reports.1, field, starts, groups, traffic)
  summarize_in_each_way(schema, reports.2, field, starts, groups, traffic)
}

fn summarize_in_each_way<Outcome: Owned + Copy + Key>(
  schema: Schema,
  report: Report<Outcome>,
  field: Str,
  starts: [Int],
  groups: [CategoryGroup],
  traffic: [Record],
) {
  _ = summarize_by_rules(schema, report, traffic) catch _ {}
  _ = summarize_by_outcomes(schema, report, traffic) catch _ {}
  _ = summarize_by_category(schema, report, field, traffic) catch _ {}
  _ = summarize_by_groups(schema, report, field, groups, traffic) catch _ {}
  _ = summarize_by_bands(schema, report, field, starts, traffic) catch _ {}
}
