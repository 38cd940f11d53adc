// Turns the rules into rows for the search, and what it finds into a report.
part of rulediff

// Reports the changes that are outside all the intended regions.
fn report_outside<Outcome: Owned + Copy + Equal>(
  schema: Schema,
  old_rules: [Rule<Outcome>],
  new_rules: [Rule<Outcome>],
  intended: [List<Condition>],
  budget: Size,
) -> Report<Outcome> {
  claim succeeds
    == (are_understood(schema, old_rules)
      and are_understood(schema, new_rules)
      and every region in intended { schema.understands(region) })
  claim if fails error { is_true_error(error, schema, old_rules, new_rules, intended) }
  claim pairs_tried() <= budget + 1
  claim if succeeds {
    looks_taken() + promised_steps_per_range * ranges_in(result.findings().changes) <= budget
  }

  claim if succeeds { (result is :incomplete(_)) == has_run_out() }
  claim if succeeds {
    are_counts_exact(result, schema, old_rules, new_rules, intended)
  }

  claim if succeeds {
    is_true_report(result, schema, old_rules, new_rules, intended)
  }

  old_rows = rows_of(schema, old_rules, index => :old_rule(index))
  new_rows = rows_of(schema, new_rules, index => :new_rule(index))
  ignored = blocks_of(schema, intended)
  Found { pieces, is_complete } = search.search(old_rows, new_rows, ignored, budget)
  spec found = pieces
  prove every piece in pieces { fits(piece.block, schema) } by {
    piece_fits(piece.block, schema, old_rows, old_rules)
  }

  findings = findings_of(schema, old_rules, new_rules, pieces)
  prove promised_steps_per_range * ranges_in(findings.changes) == search.room_for(found)
  prove every input: Input {
    is_changed = changes_outside(schema, old_rules, new_rules, intended, input)
    times = times_listed(findings.changes, input)
    (if is_complete { times == Int(is_changed) } else { times <= Int(is_changed) })
      and every change in findings.changes {
        if change.region.holds(input) {
          names_rule(change.before, old_rules, first_match(old_rules, input))
            and names_rule(change.after, new_rules, first_match(new_rules, input))
        }
      }
  } by {
    if schema.point_of(input) is some(point) {
      // In each list, the row that wins on the point is the rule that wins on the input.
      same_winner(old_rows, schema, old_rules, input, point)
      same_winner(new_rows, schema, new_rules, input, point)
      prove every at, change in findings.changes {
        change.region.holds(input) == found[at].block.holds(point)
      }

      prove every at, region in intended { ignored[at].holds(point) == matches(region, input) }
      prove times_listed(findings.changes, input) == search.times_found(found, point)
      prove search.is_wanted(old_rows, new_rows, ignored, point)
        == changes_outside(schema, old_rules, new_rules, intended, input)
    }
  }

  report: Report<Outcome> = if is_complete { :complete(findings) } else { :incomplete(findings) }
  proof report_is_counted(report, schema, old_rules, new_rules, intended)
  report
}

// A row for each rule, and then one more for the inputs that no rule matches.
fn rows_of<Outcome: Owned + Copy>(
  schema: Schema,
  rules: [Rule<Outcome>],
  place_of: fn(Size) -> Place,
) -> List<Row<Outcome?>> {
  claim succeeds == are_understood(schema, rules)
  claim if fails error {
    any at, rule in rules {
      error.place == place_of(at) and schema.has_fault(rule.when, error.cause)
    }
  }

  claim if succeeds { stand_for(result, schema, rules) }

  var rows = List<Row<Outcome?>>()
  for index, rule in rules {
    block = schema.block_of(rule.when) catch cause {
      fail RuleError { place: place_of(index), cause }
    }

    rows.push(Row { block, outcome: some(rule.outcome) })
  }

  rows.push(Row { block: schema.everything(), outcome: none })
  rows
}

fn blocks_of(schema: Schema, intended: [List<Condition>]) -> List<Block> {
  claim succeeds == every region in intended { schema.understands(region) }
  claim if fails error {
    error.place is :intended(at)
      and at < intended.size
      and schema.has_fault(intended[at], error.cause)
  }

  claim if succeeds {
    result.size == intended.size
      and every at, region in intended { agrees(result[at], schema, region) }
  }

  var blocks = List<Block>()
  for index, region in intended {
    invariant blocks.size == index

    blocks.push(schema.block_of(region) catch cause {
      fail RuleError { place: :intended(index), cause }
    })
  }

  blocks
}

fn findings_of<Outcome: Owned + Copy>(
  schema: Schema,
  old_rules: [Rule<Outcome>],
  new_rules: [Rule<Outcome>],
  take pieces: List<Piece>,
) -> Findings<Outcome> {
  proved require every piece in pieces { fits(piece.block, schema) }
  claim result.count.value() == result.changes.sum(change => change.count.value())
  claim result.changes.size == (old pieces).size
  claim ranges_in(result.changes)
    == (old pieces).sum(piece => block.range_count_of(piece.block.sides))
  claim every at, change in result.changes {
    is_made_from(change, (old pieces)[at], schema, old_rules, new_rules)
  }

  var changes = List<Change<Outcome>>(), total = Nat.zero()
  for piece in take pieces {
    Piece { block, old_row, new_row } = take piece
    region = Region { schema, block }
    (example, count) = (region.example(), region.count())
    total = total.add(count)
    changes.push(Change {
      region,
      before: winner_at(old_rules, old_row),
      after: winner_at(new_rules, new_row),
      example,
      count,
    })
  }

  Findings { changes, count: total }
}

fn winner_at<Outcome: Owned + Copy>(rules: [Rule<Outcome>], row: Size) -> Winner<Outcome>? {
  rule = try rules.get(row)
  Winner { index: row, name: rule.name, outcome: rule.outcome }
}
