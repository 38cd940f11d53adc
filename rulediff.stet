// Compares two first-match rule lists by their effect. It returns the regions of input whose
// outcome changes, each with the rules responsible, an example and an exact count.
//
//     schema = Schema.new([integer_field("age", 0, 120)])
//     child = Rule { name: "child", when: [at_most("age", 11)], outcome: 5 }
//     youth = Rule { name: "youth", when: [at_most("age", 25)], outcome: 8 }
//     match compare(schema, [child, youth], [youth, child]) {
//       :complete(found) => Console.print("{found.count} inputs change")
//       :incomplete(found) => Console.print("at least {found.count} inputs change")
//     }

pub module

part schema, conditions, region, meaning

import big { Nat }
import ./core/block { Block, Point }
import ./core/int_set { IntSet }
import ./core/search { Found, Piece, Row }

// The steps that a comparison may take, unless its caller says otherwise. A step is about one look
// at one range of values.
pub const default_budget = 1_000_000_000

// The integers from low to high, including both.
pub type Range = int_set.Range

// A rule matches the inputs that meet all its conditions. Its name is only used in reports.
pub data Rule<Outcome: Owned> { name: Text = "", when: List<Condition> = [], outcome: Outcome }

// The first rule to match. `index` is its position in its list, from 0.
pub data Winner<Outcome: Owned> { index: Size, name: Text, outcome: Outcome }

// A region whose inputs all have the same two winners, with different outcomes. `before` or `after`
// is none if no rule of that list matches.
pub data Change<Outcome: Owned> {
  region: Region,
  before: Winner<Outcome>?,
  after: Winner<Outcome>?,
  example: Input,
  count: Nat,
}

// Regions that don't overlap, and the number of inputs in them all. They're in the order of their
// old winners, and then of their new ones, with no match last.
pub data Findings<Outcome: Owned> { changes: List<Change<Outcome>>, count: Nat }

// A report is incomplete if the budget ran out. What it lists is still true, but other inputs may
// have changed too, even if it lists none.
pub type Report<Outcome: Owned> = complete(Findings<Outcome>) | incomplete(Findings<Outcome>)

// Where a condition was given, with its position in that list, from 0.
pub type Place = old_rule(Size) | new_rule(Size)

pub data RuleError { place: Place, cause: BadCondition }

RuleError is Shown {
  fn text(self) -> Text {
    match @place {
      :old_rule(index) => "old rule at index {index}: {@cause}"
      :new_rule(index) => "new rule at index {index}: {@cause}"
    }
  }
}

// Finds the inputs whose outcome under the new rules isn't the one under the old rules.
pub fn compare<Outcome: Owned + Copy + Equal>(
  schema: Schema,
  old_rules: [Rule<Outcome>],
  new_rules: [Rule<Outcome>],
  budget: Size = default_budget,
) -> Report<Outcome> fails RuleError {
  claim succeeds == (are_understood(schema, old_rules) and are_understood(schema, new_rules))
  claim if succeeds { is_described(result.findings(), old_rules, new_rules) }
  claim if succeeds {
    every input: Input {
      is_changed = schema.allows(input) and outcome_differs(old_rules, new_rules, input)
      times = times_listed(result.findings().changes, input)
      if result is :complete(_) { times == Int(is_changed) } else { times <= Int(is_changed) }
    }
  }

  old_rows = rows_of(schema, old_rules, index => :old_rule(index))
  new_rows = rows_of(schema, new_rules, index => :new_rule(index))
  Found { pieces, is_complete } = search.search(old_rows, new_rows, [], budget)
  spec found = pieces
  prove every piece in pieces { fits(piece.block, schema) } by {
    piece_fits(piece.block, schema, old_rows, old_rules)
  }

  findings = findings_of(schema, old_rules, new_rules, pieces)
  prove every input: Input {
    is_changed = schema.allows(input) and outcome_differs(old_rules, new_rules, input)
    times = times_listed(findings.changes, input)
    (if is_complete { times == Int(is_changed) } else { times <= Int(is_changed) })
      and every change in findings.changes {
        if change.region.holds(input) {
          names_rule(change.before, old_rules, first_match(old_rules, input))
            and names_rule(change.after, new_rules, first_match(new_rules, input))
        }
      }
  } by {
    if schema.point_of(input) is some(point) {
      same_winner(old_rows, schema, old_rules, input, point)
      same_winner(new_rows, schema, new_rules, input, point)
      prove every at, change in findings.changes {
        change.region.holds(input) == found[at].block.holds(point)
      }

      prove times_listed(findings.changes, input) == search.times_found(found, point)
      prove search.is_wanted(old_rows, new_rows, [], point)
        == outcome_differs(old_rules, new_rules, input)
    } else {
      prove every change in findings.changes { not change.region.holds(input) }
    }
  }

  if is_complete { :complete(findings) } else { :incomplete(findings) }
}

// A row for each rule, and then one more for the inputs that no rule matches.
fn rows_of<Outcome: Owned + Copy>(
  schema: Schema,
  rules: [Rule<Outcome>],
  place_of: fn(Size) -> Place,
) -> List<Row<Outcome?>> {
  claim succeeds == are_understood(schema, rules)
  claim if succeeds { stand_for(result, schema, rules) }

  var rows = List<Row<Outcome?>>()
  for index, rule in rules {
    invariant rows.size == index and are_understood(schema, rules[..index])
    invariant every at, row in rows { stands_for(row, schema, rules[at]) }

    block = schema.block_of(rule.when) catch cause {
      fail RuleError { place: place_of(index), cause }
    }

    rows.push(Row { block, outcome: some(rule.outcome) })
  }

  rows.push(Row { block: schema.everything(), outcome: none })
  rows
}

fn findings_of<Outcome: Owned + Copy>(
  schema: Schema,
  old_rules: [Rule<Outcome>],
  new_rules: [Rule<Outcome>],
  take pieces: List<Piece>,
) -> Findings<Outcome> {
  proved require every piece in pieces { fits(piece.block, schema) }
  claim result.count.value() == result.changes.sum(change => change.count.value())
  claim result.changes.size == (old pieces).size
  claim every at, change in result.changes {
    is_made_from(change, (old pieces)[at], schema, old_rules, new_rules)
  }

  var changes = List<Change<Outcome>>(), total = Nat.zero()
  for done, piece in take pieces {
    invariant changes.size == done and total.value() == changes.sum(change => change.count.value())
    invariant every at, change in changes {
      is_made_from(change, (old pieces)[at], schema, old_rules, new_rules)
    }

    Piece { block, old_row, new_row } = take piece
    region = Region { schema, block }
    (example, count) = (region.example(), region.count())
    total = total.add(count)
    changes.push(Change {
      region,
      before: winner_at(old_rules, old_row),
      after: winner_at(new_rules, new_row),
      example,
      count,
    })
  }

  Findings { changes, count: total }
}

fn winner_at<Outcome: Owned + Copy>(rules: [Rule<Outcome>], row: Size) -> Winner<Outcome>? {
  rule = try rules.get(row)
  Winner { index: row, name: rule.name, outcome: rule.outcome }
}
