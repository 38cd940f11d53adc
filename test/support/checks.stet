// How a script says what it expects. A failure that leaves `main` is logged, and fails the script.
import rulediff { Change, Findings, Report }

pub data Unmet { expectation: Text }

pub fn check(expectation: Str, is_met: Bool) {
  if not is_met { fail Unmet { expectation } }
}

// Checks that the report is complete, and lists this many inputs.
pub fn check_complete(title: Str, take report: Report<Int>, inputs: i128) -> Findings<Int> {
  :complete(found) = take report else fail Unmet { expectation: "{title}: a complete report" }
  check("{title}: {inputs} inputs, not {found.count}", "{found.count}" == "{inputs}")
  found
}

// The same, in this many regions.
pub fn whole(title: Str, take report: Report<Int>, regions: Size, inputs: i128) -> Findings<Int> {
  found = check_complete(title, report, inputs)
  check("{title}: {regions} regions, not {found.changes.size}", found.changes.size == regions)
  found
}

// Checks a change's region and winners, which `expected` gives as in "x in [1]: rule 0 (5) to no
// match".
pub fn check_change(change: Change<Int>, expected: Str) {
  winners = [change.before, change.after].map(winner => {
    if winner is some(rule) { "rule {rule.index} ({rule.outcome})" } else { "no match" }
  })

  check(expected, "{change.region}: {winners.join(" to ")}" == expected)
}
