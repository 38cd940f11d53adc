// Worked examples, through the interface that a user sees.
import rulediff {
  BadCondition, Change, Condition, Findings, Report, Rule, RuleError, Schema, Value, Winner,
  at_least, at_most, between, category_field, check_edit, compare, integer_field, one_of,
}

fn tickets() -> Schema {
  Schema.new([
    integer_field("age", 0, 120),
    category_field("day", ["weekday", "saturday", "sunday"]),
  ])
}

fn child() -> Rule<Int> {
  Rule { name: "child", when: [at_most("age", 11)], outcome: 5 }
}

fn senior() -> Rule<Int> {
  Rule { name: "senior", when: [at_least("age", 65)], outcome: 7 }
}

fn sunday() -> Rule<Int> {
  Rule { name: "sunday", when: [one_of("day", ["sunday"])], outcome: 9 }
}

fn standard() -> Rule<Int> { Rule { name: "standard", outcome: 12 } }

fn complete(before: [Rule<Int>], after: [Rule<Int>], schema: Schema = tickets()) -> Findings<Int> {
  :complete(found) = compare(schema, before, after) else panic("the budget is ample")
  found
}

test "swapping rules that overlap changes their overlap" {
  found = complete([child(), sunday(), standard()], [sunday(), child(), standard()])
  [change] = found.changes else panic("there should be one change")
  expect "{change.region}" == "age in [0 to 11] and day in [sunday]"
  expect change.before == Winner { index: 0, name: "child", outcome: 5 }
  expect change.after == Winner { index: 0, name: "sunday", outcome: 9 }
  expect change.example
    == Map.of_pairs([("age", Value.integer(0)), ("day", Value.category("sunday"))])
  expect "{change.count}" == "12" and "{found.count}" == "12"
}

test "a rewrite that keeps every outcome gives an empty report" {
  infant = Rule { when: [at_most("age", 2)], outcome: 5 }
  pupil = Rule { when: [between("age", 3, 11)], outcome: 5 }
  adult = Rule { when: [between("age", 12, 64)], outcome: 12 }
  after: List<Rule<Int>> = each(
    [senior(), child(), standard()],
    [pupil, senior(), infant, standard()],
    [adult, child(), Rule { outcome: 7 }],
    [child(), senior(), standard(), sunday()],
  )
  found = complete([child(), senior(), standard()], after)
  expect found.changes.is_empty() and found.count.is_zero()
}

test "an input that loses or gains its only rule is a change" {
  [lost, gained] = complete([child()], [senior()]).changes else panic("there should be two changes")
  expect lost.before?.outcome == 5 and lost.after is none and "{lost.count}" == "36"
  expect gained.before is none and gained.after?.outcome == 7 and "{gained.count}" == "168"
  expect complete([], []).changes.is_empty()
}

test "counts are exact past 128 bits" {
  schema =
    Schema.new(["a", "b", "c"].map(name => integer_field(name, Int.min_value(), Int.max_value())))
  origin = Rule { when: ["a", "b", "c"].map(name => between(name, 0, 0)), outcome: 1 }
  found = complete([Rule { outcome: 1 }], [origin, Rule { outcome: 2 }], schema)

  // 2^192 - 1
  expect "{found.count}" == "6277101735386680763835789423207666416102355444464034512895"
}

test "a schema with no fields has one input" {
  expect "{complete([standard()], [], Schema.new([])).count}" == "1"
}

fn refusal(before: [Rule<Int>], after: [Rule<Int>]) -> Text {
  schema = tickets()
  _ = compare(schema, before, after) catch e { return "{e}" }
  "none"
}

test "a bad condition is refused with its place, even if no input reaches it" {
  typo = Rule { when: [one_of("day", ["monday"])], outcome: 1 }
  expect compare(tickets(), [typo], []) fails RuleError { place: :old_rule(0), .. }
  expect refusal([typo], []) == "old rule at index 0: day has no category named monday"
  expect refusal([], [standard(), typo]) == "new rule at index 1: day has no category named monday"
}

test "a report is incomplete if the budget runs out, even if it lists nothing" {
  expect compare(tickets(), [child()], [senior()], budget: 0) is :incomplete(found)
    and found.changes.is_empty()
}

test "an edit is confined if its changes are all in the intended regions" {
  (before, after) = ([child(), senior(), standard()], [sunday(), child(), senior(), standard()])
  expect check_edit(tickets(), before, after, [[one_of("day", ["sunday"])]]) is :confined
  expect check_edit(tickets(), before, after, [[at_most("age", 40)], [at_least("age", 41)]])
    is :confined
  expect check_edit(tickets(), before, before, []) is :confined
}

test "an edit that escapes is reported with just the changes outside" {
  (before, after) = ([child(), senior(), standard()], [sunday(), child(), senior(), standard()])
  intended = [one_of("day", ["sunday"]), between("age", 12, 119)]
  :escapes(:complete(found)) =
    check_edit(tickets(), before, after, [intended]) else panic("it should escape")
  expect found.changes.map(change => "{change.region}")
    == ["age in [0 to 11] and day in [sunday]", "age in [120] and day in [sunday]"]
}

test "an edit isn't passed if the budget runs out, or if the intended region is mistyped" {
  expect check_edit(tickets(), [child()], [senior()], [], budget: 0) is :undecided
  expect check_edit(tickets(), [child()], [child()], [[], [at_most("agee", 1)]]) fails RuleError {
    place: :intended(1),
    ..,
  }
}

fn refusal_of_check(before: [Rule<Int>], after: [Rule<Int>], intended: [List<Condition>]) -> Text {
  schema = Schema.new([integer_field("age", 0, 99)])
  _ = check_edit(schema, before, after, intended) catch e { return "{e}" }
  "none"
}

test "the old rules are checked first, then the new ones, and then the intended regions" {
  backwards = Rule { when: [between("age", 9, 5)], outcome: 1 }
  intended: List<List<Condition>> = [[], [at_most("agee", 1)]]
  expect refusal_of_check([child(), backwards], [backwards], intended)
    == "old rule at index 1: the range of age from 9 to 5 is backwards"
  expect refusal_of_check([child(), senior()], [backwards], intended)
    == "new rule at index 0: the range of age from 9 to 5 is backwards"
  expect refusal_of_check([child(), senior()], [senior()], intended)
    == "intended region at index 1: there's no field named agee"
}

test "outcomes are compared with ==, so one that isn't equal to itself always changes" {
  rules = [Rule { when: [at_most("age", 0)], outcome: 0.0 / 0.0 }, Rule { outcome: 1.5 }]
  expect compare(tickets(), rules, rules) is :complete(found) and "{found.count}" == "3"
}

test "an outcome of none isn't the same as no match" {
  rules = [Rule<Int?> { when: [at_most("age", 0)], outcome: none }]
  expect compare(tickets(), rules, []) is :complete(found) and "{found.count}" == "3"
}

test "reports can be compared" {
  expect complete([child()], [senior()]) == complete([child()], [senior()])
  expect complete([child()], []).changes[0].region == complete([], [child()]).changes[0].region
  expect complete([child()], []).changes[0].region != complete([senior()], []).changes[0].region
}
