// What a rule list and a report mean, in the terms that the claims use. None of this is compiled.
part of rulediff

pub spec fn are_understood<Outcome: Owned>(schema: Schema, rules: [Rule<Outcome>]) -> Bool {
  every rule in rules { schema.understands(rule.when) }
}

// Whether the rule or region that the error names has the fault that it names.
pub spec fn is_true_error<Outcome: Owned>(
  error: RuleError,
  schema: Schema,
  old_rules: [Rule<Outcome>],
  new_rules: [Rule<Outcome>],
  intended: [List<Condition>],
) -> Bool {
  match error.place {
    :old_rule(at) => at < old_rules.size and schema.has_fault(old_rules[at].when, error.cause)
    :new_rule(at) => at < new_rules.size and schema.has_fault(new_rules[at].when, error.cause)
    :intended(at) => at < intended.size and schema.has_fault(intended[at], error.cause)
  }
}

pub spec fn first_match<Outcome: Owned>(rules: [Rule<Outcome>], input: Input) -> Int? {
  rules.find_where(rule => matches(rule.when, input))
}

pub spec fn outcome_differs<Outcome: Owned + Equal>(
  old_rules: [Rule<Outcome>],
  new_rules: [Rule<Outcome>],
  input: Input,
) -> Bool {
  match (first_match(old_rules, input), first_match(new_rules, input)) {
    (some(i), some(j)) => old_rules[i].outcome != new_rules[j].outcome
    (none, none) => false
    else => true
  }
}

pub spec fn Report.findings(self) -> Findings<Outcome> {
  match self {
    :complete(found) | :incomplete(found) => found
  }
}

// How many of the regions have the input.
pub spec fn times_listed<Outcome: Owned>(changes: [Change<Outcome>], input: Input) -> Int {
  changes.count(change => change.region.holds(input))
}

// Whether each change has the right schema, winners, example and count, and the total is their sum.
pub spec fn is_described<Outcome: Owned>(
  found: Findings<Outcome>,
  schema: Schema,
  old_rules: [Rule<Outcome>],
  new_rules: [Rule<Outcome>],
) -> Bool {
  found.count.value() == found.changes.sum(change => change.count.value())
    and every change in found.changes {
      change.region.is_of(schema)
        and change.region.holds(change.example)
        and change.count.value() == block.volume(change.region.block.sides)
        and every input: Input {
          if change.region.holds(input) {
            names_rule(change.before, old_rules, first_match(old_rules, input))
              and names_rule(change.after, new_rules, first_match(new_rules, input))
          }
        }
    }
}

// README.md promises that a report has at most one range for this many steps of its budget. It
// isn't `carve.steps_to_store`, so that a proof fails if the search ever charges less than is
// promised.
const promised_steps_per_range = 200

// How many ranges describe the regions, where a category stands for a number.
pub spec fn ranges_in<Outcome: Owned>(changes: [Change<Outcome>]) -> Int {
  claim result >= 0

  changes.sum(change => block.range_count_of(change.region.block.sides))
}

pub spec fn changes_outside<Outcome: Owned + Equal>(
  schema: Schema,
  old_rules: [Rule<Outcome>],
  new_rules: [Rule<Outcome>],
  intended: [List<Condition>],
  input: Input,
) -> Bool {
  schema.allows(input)
    and outcome_differs(old_rules, new_rules, input)
    and not intended.any(region => matches(region, input))
}

// Whether the report lists only changes outside the intended regions, and each just once. If it's
// complete, it has to list them all.
pub spec fn is_true_report<Outcome: Owned + Equal>(
  report: Report<Outcome>,
  schema: Schema,
  old_rules: [Rule<Outcome>],
  new_rules: [Rule<Outcome>],
  intended: [List<Condition>],
) -> Bool {
  is_described(report.findings(), schema, old_rules, new_rules) and every input: Input {
    is_changed = changes_outside(schema, old_rules, new_rules, intended, input)
    times = times_listed(report.findings().changes, input)
    if report is :complete(_) { times == Int(is_changed) } else { times <= Int(is_changed) }
  }
}

spec fn names_rule<Outcome: Owned>(
  winner: Winner<Outcome>?,
  rules: [Rule<Outcome>],
  index: Int?,
) -> Bool {
  at = index else return winner is none
  winner is some(named)
    and named.index == at
    and 0 <= at < rules.size
    and named.name == rules[at].name
    and identical(named.outcome, rules[at].outcome)
}

// The rest ties those terms to the points, rows and pieces that the search works with.

spec fn agrees(block: Block, schema: Schema, conditions: [Condition]) -> Bool {
  every input: Input {
    every point: Point {
      if schema.encodes(input, point) { block.holds(point) == matches(conditions, input) }
    }
  }
}

spec fn stands_for<Outcome: Owned>(
  row: Row<Outcome?>,
  schema: Schema,
  rule: Rule<Outcome>,
) -> Bool {
  identical(row.outcome, some(rule.outcome))
    and (every point: Point {
      if row.block.holds(point) { schema.everything().holds(point) }
    })
    and agrees(row.block, schema, rule.when)
}

spec fn stand_for<Outcome: Owned>(
  rows: [Row<Outcome?>],
  schema: Schema,
  rules: [Rule<Outcome>],
) -> Bool {
  rows.size == rules.size + 1
    and (every at, rule in rules { stands_for(rows[at], schema, rule) })
    and rows[rules.size].outcome is none
    and rows[rules.size].block == schema.everything()
}

spec fn fits(block: Block, schema: Schema) -> Bool {
  block.sides.size == schema.axes.size and not block.is_empty() and every point: Point {
    if block.holds(point) { schema.everything().holds(point) }
  }
}

spec fn is_made_from<Outcome: Owned>(
  change: Change<Outcome>,
  piece: Piece,
  schema: Schema,
  old_rules: [Rule<Outcome>],
  new_rules: [Rule<Outcome>],
) -> Bool {
  change.region.is_of(schema)
    and change.region.block == piece.block
    and change.region.holds(change.example)
    and change.count.value() == block.volume(piece.block.sides)
    and names_rule(
      change.before,
      old_rules,
      if piece.old_row < old_rules.size { piece.old_row } else { none },
    )
    and names_rule(
      change.after,
      new_rules,
      if piece.new_row < new_rules.size { piece.new_row } else { none },
    )
}

proof fn same_winner<Outcome: Owned>(
  rows: [Row<Outcome?>],
  schema: Schema,
  rules: [Rule<Outcome>],
  input: Input,
  point: Point,
) {
  require stand_for(rows, schema, rules), schema.encodes(input, point)
  claim search.winner(rows, point) == (first_match(rules, input) else rules.size)
}

proof fn piece_fits<Outcome: Owned>(
  block: Block,
  schema: Schema,
  rows: [Row<Outcome?>],
  rules: [Rule<Outcome>],
) {
  require stand_for(rows, schema, rules), not block.is_empty()
  require every point: Point {
    if block.holds(point) { search.winner(rows, point) is not none }
  }

  claim fits(block, schema)

  prove every point: Point {
    if block.holds(point) { schema.everything().holds(point) }
  }

  prove block.holds(block.corner())
}
