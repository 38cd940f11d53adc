// Compares two first-match rule lists by their effect. It returns the regions of input whose
// outcome changes, each with the rules responsible, an example and an exact count.
//
//     schema = Schema.new([integer_field("age", 0, 120)])
//     child = Rule { name: "child", when: [at_most("age", 11)], outcome: 5 }
//     youth = Rule { name: "youth", when: [at_most("age", 25)], outcome: 8 }
//     match compare(schema, [child, youth], [youth, child]) {
//       :complete(found) => Console.print("{found.count} inputs change")
//       :incomplete(found) => Console.print("at least {found.count} inputs change")
//     }

pub module

// An importer's release proves the guards of generic code again for its own outcomes, and can't use
// the long claims to do so. test/importer.sh checks that it doesn't need them.
must not panic
must terminate

part schema, conditions, region, report, summary, draft, grouping, category_groups, traffic
part meaning, census, totals, proofs/weighing, proofs/by_key, proofs/by_field, proofs/by_groups

import big { Nat }
import json
import sha256
import ./core/bands { Share, are_bands, are_in_order, are_shares, count_in, shares_of }
import ./core/block { Block, Point }
import ./core/budget { Budget, has_run_out }
import ./core/carve { looks_taken }
import ./core/counting { is_in_band }
import ./core/int_set { IntSet }
import ./core/locate
import ./core/position_lists { are_below, is_rising }
import ./core/search { Found, Piece, Row, pairs_tried }

// The steps that a comparison may take, unless its caller says otherwise. A step is about one look
// at one range of values.
pub const default_budget = 1_000_000_000

// The integers from low to high, including both.
pub type Range = int_set.Range

// A rule matches the inputs that meet all its conditions. Its name is only used in reports.
pub data Rule<Outcome: Owned> { name: Text = "", when: List<Condition> = [], outcome: Outcome }

// The first rule to match. `index` is its position in its list, from 0.
pub data Winner<Outcome: Owned> { index: Size, name: Text, outcome: Outcome }

// A region whose inputs all have the same two winners, with different outcomes. `before` or `after`
// is none if no rule of that list matches.
pub data Change<Outcome: Owned> {
  region: Region,
  before: Winner<Outcome>?,
  after: Winner<Outcome>?,
  example: Input,
  count: Nat,
}

// Regions that don't overlap, and the number of inputs in them all. They're in the order of their
// old winners, and then of their new ones, with no match last.
pub data Findings<Outcome: Owned> { changes: List<Change<Outcome>>, count: Nat }

// A report is incomplete if the budget ran out. What it lists is still true, but other inputs may
// have changed too, even if it lists none.
pub type Report<Outcome: Owned> = complete(Findings<Outcome>) | incomplete(Findings<Outcome>)

// What an edit does outside the intended regions. `escapes` has the changes out there, and at least
// one. It's `undecided` if the budget ran out before any was found.
pub type Verdict<Outcome: Owned> = confined | escapes(Report<Outcome>) | undecided

// Where a condition was given, with its position in that list, from 0.
pub type Place = old_rule(Size) | new_rule(Size) | intended(Size)

pub data RuleError { place: Place, cause: BadCondition }

RuleError is Shown {
  fn text(self) -> Text {
    match @place {
      :old_rule(index) => "old rule at index {index}: {@cause}"
      :new_rule(index) => "new rule at index {index}: {@cause}"
      :intended(index) => "intended region at index {index}: {@cause}"
    }
  }
}

// Finds the inputs whose outcome under the new rules isn't the one under the old rules.
pub fn compare<Outcome: Owned + Copy + Equal>(
  schema: Schema,
  old_rules: [Rule<Outcome>],
  new_rules: [Rule<Outcome>],
  budget: Size = default_budget,
) -> Report<Outcome> fails RuleError {
  claim terminates
  claim succeeds == (are_understood(schema, old_rules) and are_understood(schema, new_rules))
  claim if fails error { is_true_error(error, schema, old_rules, new_rules, []) }
  claim if succeeds {
    is_described(result.findings(), schema, old_rules, new_rules)
  }

  claim if succeeds { result.findings().is_sound(schema) }
  claim if succeeds { are_counts_exact(result, schema, old_rules, new_rules, []) }
  claim if succeeds {
    every input: Input {
      is_changed = schema.allows(input) and outcome_differs(old_rules, new_rules, input)
      times = times_listed(result.findings().changes, input)
      if result is :complete(_) { times == Int(is_changed) } else { times <= Int(is_changed) }
    }
  }

  // The search has just the caller's budget, and is cut short exactly when that runs out.
  claim if succeeds { (result is :incomplete(_)) == has_run_out() }
  claim before Budget.new(steps) { steps == budget and Budget.new never called }
  claim before Budget.spend(_, _) { not has_run_out() }
  claim pairs_tried() <= budget + 1
  claim if succeeds {
    looks_taken() + promised_steps_per_range * ranges_in(result.findings().changes) <= budget
  }

  report_outside(schema, old_rules, new_rules, [], budget)
}

// Checks that an edit changes nothing outside the intended regions, each of which is a list of
// conditions. With no regions, it checks that nothing changes at all.
pub fn check_edit<Outcome: Owned + Copy + Equal>(
  schema: Schema,
  old_rules: [Rule<Outcome>],
  new_rules: [Rule<Outcome>],
  intended: [List<Condition>],
  budget: Size = default_budget,
) -> Verdict<Outcome> fails RuleError {
  claim terminates
  claim succeeds
    == (are_understood(schema, old_rules)
      and are_understood(schema, new_rules)
      and every region in intended { schema.understands(region) })
  claim if fails error { is_true_error(error, schema, old_rules, new_rules, intended) }
  claim if succeeds and result is :confined {
    every input: Input {
      not changes_outside(schema, old_rules, new_rules, intended, input)
    }
  }

  claim if succeeds and result is :escapes(report) {
    is_true_report(report, schema, old_rules, new_rules, intended)
      and are_counts_exact(report, schema, old_rules, new_rules, intended)
      and report.findings().changes.first() is some(change)
      and changes_outside(schema, old_rules, new_rules, intended, change.example)
  }

  claim if succeeds and result is :escapes(report) { report.findings().is_sound(schema) }

  // The search has just the caller's budget, and is cut short exactly when that runs out.
  claim if succeeds {
    (result is :undecided | :escapes(:incomplete(_))) == has_run_out()
  }

  claim before Budget.new(steps) { steps == budget and Budget.new never called }
  claim before Budget.spend(_, _) { not has_run_out() }
  claim pairs_tried() <= budget + 1
  claim if succeeds {
    ranges = if result is :escapes(report) { ranges_in(report.findings().changes) } else { 0 }
    looks_taken() + promised_steps_per_range * ranges <= budget
  }

  report = report_outside(schema, old_rules, new_rules, intended, budget)
  match report {
    :complete(found) if found.changes.is_empty() => :confined
    :incomplete(found) if found.changes.is_empty() => :undecided
    else => :escapes(report)
  }
}
