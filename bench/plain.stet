// Times edits that touch every row of a plain table. Its argument is the number of rules in each.
import rulediff { Report, Rule, check_edit, compare }
import /test/support/plain { Edit, Layout, Plan }

fn summary(report: Report<Int>) -> Text {
  match report {
    :complete(found) => "complete, {found.changes.size} regions"
    :incomplete(found) => "incomplete, {found.changes.size} regions"
  }
}

fn time(title: Str, call: fn() -> Text fails rulediff.RuleError) {
  start = Clock.monotonic()
  answer = call()
  Console.print("{title}: {answer}, in {(Clock.monotonic() - start).ms()} ms")
}

fn main() -> u8 {
  size = Env.args().first()?.to_int() else 0
  if size < 10 {
    Log.line("usage: plain RULES, where RULES is at least 10")
    return 2
  }

  for layout in Layout.all {
    Edit { schema, before, after, intended } = Plan { layout }.edit_of(size)
    time("{layout}, compared", () => summary(compare(schema, before, after)))
    time("{layout}, checked", () => match check_edit(schema, before, after, intended) {
      :confined => "confined"
      :escapes(report) => summary(report)
      :undecided => "undecided"
    })

    covered = [Rule<Int> { outcome: 7 }] + before
    time("{layout}, catch-all on top", () => summary(compare(schema, before, covered)))
  }

  0
}
