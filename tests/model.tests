// Compares reports and summaries with what's found by running both lists on every input of a small
// schema.
import rulediff {
  CategoryGroup, Condition, Findings, Input, Range, Record, Report, Rule, Schema, Summary,
  SummaryError, Transition, Value, Winner, category_field, check_edit, compare, in_ranges,
  integer_field, none_of, one_of, summarize_by_bands, summarize_by_category, summarize_by_groups,
  summarize_by_outcomes, summarize_by_rules,
}

// x and y are from -2 to 2, so a range can also reach past them, or miss them.
type End = Int where -3 <= it <= 3
type Color = red | green | blue
type Price = Int where 0 <= it <= 2

type Clause = x(End, End) | y(End, End) | x_or(End, End) | color(List<Color>) | not_color(Color)
type Clauses = List<Clause> where it.size <= 3
data Line { clauses: Clauses, price: Price }
type Lines = List<Line> where it.size <= 8
data Case { x: Int, y: Int, color: Color }

// The model.

fn all_cases() -> List<Case> {
  List.filled_by(75, n => Case { x: n % 5 - 2, y: n / 5 % 5 - 2, color: Color.all[n / 25] })
}

fn meets(case: Case, clauses: [Clause]) -> Bool {
  clauses.all(clause => match clause {
    :x(a, b) => a <= case.x <= b or b <= case.x <= a
    :y(a, b) => a <= case.y <= b or b <= case.y <= a
    :x_or(a, b) => case.x == a or case.x == b
    :color(colors) => colors.has(case.color)
    :not_color(color) => case.color != color
  })
}

fn winner(lines: [Line], case: Case) -> Winner<Int>? {
  index = try lines.find_where(line => meets(case, line.clauses))
  Winner { index, name: "line {index}", outcome: lines[index].price }
}

fn changed_cases(before: [Line], after: [Line]) -> List<Case> {
  all_cases().filter(case => winner(before, case)?.outcome != winner(after, case)?.outcome)
}

// The same things, as the package takes them.

fn schema() -> Schema {
  Schema.new([
    integer_field("x", -2, 2),
    category_field("color", ["red", "green", "blue"]),
    integer_field("y", -2, 2),
  ])
}

fn input_of(case: Case) -> Input {
  Map.of_pairs([
    ("x", Value.integer(case.x)),
    ("y", Value.integer(case.y)),
    ("color", Value.category(case.color.name)),
  ])
}

fn conditions_of(clauses: [Clause]) -> List<Condition> {
  clauses.map(clause => match clause {
    :x(a, b) => in_ranges("x", [Range { low: min(a, b), high: max(a, b) }])
    :y(a, b) => in_ranges("y", [Range { low: min(a, b), high: max(a, b) }])
    :x_or(a, b) => in_ranges("x", [Range { low: a, high: a }, Range { low: b, high: b }])
    :color(colors) => one_of("color", colors.map(color => "{color.name}"))
    :not_color(color) => none_of("color", [color.name])
  })
}

fn rules_of(lines: [Line]) -> List<Rule<Int>> {
  List.filled_by(lines.size, at => Rule<Int> {
    name: "line {at}",
    when: conditions_of(lines[at].clauses),
    outcome: lines[at].price,
  })
}

// Checks all that the findings say, and returns the cases in them, once for each region.
fn checked_cases(found: Findings<Int>, before: [Line], after: [Line]) -> List<Case> {
  var listed = List<Case>()
  for case in all_cases() {
    input = input_of(case)
    for change in found.changes {
      if not change.region.has(input) { continue }
      expect change.before == winner(before, case) and change.after == winner(after, case)
      listed.push(case)
    }
  }

  for change in found.changes {
    inside = all_cases().map(input_of).filter(input => change.region.has(input))
    expect inside.has(change.example) and "{change.count}" == "{inside.size}"
  }

  expect "{found.count}" == "{listed.size}"
  expect found.changes
    .map(change => (change.before?.index else before.size, change.after?.index else after.size))
    .is_sorted()
  listed
}

fn expect_exact(before: [Line], after: [Line]) {
  :complete(found) =
    compare(schema(), rules_of(before), rules_of(after)) else panic("the budget is ample")
  expect checked_cases(found, before, after) == changed_cases(before, after)

  // The regions' own conditions describe the whole of the edit.
  intended = found.changes.map(change => change.region.conditions())
  expect check_edit(schema(), rules_of(before), rules_of(after), intended) is :confined
}

test "unrelated lists" (before: Lines, after: Lines) { expect_exact(before, after) }

type Edit = insert(u8, Line) | remove(u8) | swap(u8, u8) | repeat(u8, u8) | reprice(u8, Price)
type Edits = List<Edit> where it.size <= 3

test "a list with a few edits" (first: Line, rest: Lines, edits: Edits) {
  before = [first] + rest
  var after = copy before
  for step in edits {
    if after.is_empty() { break }
    size = after.size
    match step {
      :insert(at, line) => after.insert(Int(at) % (size + 1), line)
      :remove(at) => _ = after.remove(Int(at) % size)
      :swap(a, b) => after.swap(Int(a) % size, Int(b) % size)
      :repeat(source, at) => after.insert(Int(at) % (size + 1), after[Int(source) % size])
      :reprice(at, price) => after[Int(at) % size].price = price
    }
  }

  expect_exact(before, after)
}

test "an intended region" (before: Lines, after: Lines, first: Clauses, second: Clauses) {
  outside =
    changed_cases(before, after).filter(case => not meets(case, first) and not meets(case, second))
  intended = [conditions_of(first), conditions_of(second)]
  verdict = check_edit(schema(), rules_of(before), rules_of(after), intended)
  if outside.is_empty() {
    expect verdict is :confined
  } else {
    expect verdict is :escapes(:complete(found)) and checked_cases(found, before, after) == outside
  }
}

test "a larger budget only adds to a report, until it's complete" (before: Lines, after: Lines) {
  changed = changed_cases(before, after)
  var budget = 1, listed_so_far = List<Case>()
  loop {
    report = compare(schema(), rules_of(before), rules_of(after), budget)
    found = match report {
      :complete(all) | :incomplete(all) => all
    }

    listed = checked_cases(found, before, after)
    expect listed == changed.filter(case => listed.has(case))
    expect listed_so_far.all(case => listed.has(case))
    if report is :complete(_) {
      expect listed == changed
      return
    }

    expect budget < 1_000_000
    (budget, listed_so_far) = (budget * 3, listed)
  }
}

// The smallest budget for which the report is complete, found by halving.
fn steps_needed(before: [Line], after: [Line]) -> Size {
  (old_rules, new_rules) = (rules_of(before), rules_of(after))
  var too_few = -1, enough = 1_000_000
  while enough - too_few > 1 {
    budget = (too_few + enough) / 2
    is_complete = compare(schema(), old_rules, new_rules, budget) is :complete(_)
    if is_complete { enough = budget } else { too_few = budget }
  }

  enough
}

test "once a budget is enough, its size makes no difference" (
  before: Lines,
  after: Lines,
  spare: u32,
) {
  (old_rules, new_rules) = (rules_of(before), rules_of(after))
  needed = steps_needed(before, after)
  whole = compare(schema(), old_rules, new_rules)
  expect whole is :complete(_)
  for budget in [needed, needed + spare, 1 << 56] {
    expect compare(schema(), old_rules, new_rules, budget) == whole
  }

  expect compare(schema(), old_rules, new_rules, Int(spare) % needed) is :incomplete(_)
}

test "a check that's cut short is never wrong" (before: Lines, after: Lines, region: Clauses) {
  outside = changed_cases(before, after).filter(case => not meets(case, region))
  intended = [conditions_of(region)]
  var budget = 0
  loop {
    match check_edit(schema(), rules_of(before), rules_of(after), intended, budget) {
      :undecided => {}
      :escapes(:incomplete(found)) => {
        listed = checked_cases(found, before, after)
        expect not listed.is_empty() and listed == outside.filter(case => listed.has(case))
      }
      :escapes(:complete(found)) => {
        expect not outside.is_empty() and checked_cases(found, before, after) == outside
        return
      }
      :confined => {
        expect outside.is_empty()
        return
      }
    }

    expect budget < 1_000_000
    budget = budget * 3 + 1
  }
}

// Summaries.

// A visit with an x or a y of -3 or 3 is impossible. Weights are small, so that lines often tie.
data Visit { x: End, y: End, color: Color, weight: Price }

fn Visit.case(self) -> Case { Case { x: @x, y: @y, color: @color } }

fn traffic_of(visits: [Visit]) -> List<Record> {
  visits.map(visit => Record { input: input_of(visit.case()), weight: visit.weight })
}

// `groups` has at least the groups of the listed cases, first in the order that ties keep.
fn expect_summary<Group: Owned + Copy + Equal>(
  summary: Summary<Group>,
  report: Report<Int>,
  listed: [Case],
  visits: [Visit],
  groups: [Group],
  group_of: fn(Case) -> Group,
) {
  var expected = List<(Group, Int, Int, Int?)>()
  for group in groups {
    cases = listed.filter(case => group_of(case) == group)
    first: Int? = visits.find_where(visit => cases.has(visit.case()))
    if not cases.is_empty() {
      expected.push_unique((group, cases.size, weight_in(cases, visits), first))
    }
  }

  expected.sort_by(((_, count, weight, _)) => (-weight, -count))
  totals = match summary {
    :complete(all) | :incomplete(all) => all
  }

  expect (summary is :complete(_)) == (report is :complete(_))
  expect totals.lines.size == expected.size and "{totals.count}" == "{listed.size}"
  for at, (group, count, weight, first) in expected {
    line = totals.lines[at]
    expect line.group == group and "{line.count} {line.weight}" == "{count} {weight}"
    expect line.first_record == first
    expect listed.any(case => input_of(case) == line.example and group_of(case) == group)
  }

  (possible, traffic) = (all_cases(), totals.traffic)
  impossible =
    List.filled_by(visits.size, at => Size(at)).filter(at => not possible.has(visits[at].case()))
  expect "{traffic.listed}" == "{weight_in(listed, visits)}"
  expect "{traffic.unlisted}" == "{weight_in(possible, visits) - weight_in(listed, visits)}"
  expect "{traffic.impossible}" == "{impossible.sum(at => Int(visits[at].weight))}"
  expect traffic.impossible_records == impossible
}

fn weight_in(cases: [Case], visits: [Visit]) -> Int {
  visits.filter(visit => cases.has(visit.case())).sum(visit => Int(visit.weight))
}

// Widens a band from one value, until it comes to a start or to the field's end.
fn band_around(value: Int, starts: [Int]) -> Range {
  var band = Range { low: value, high: value }
  while band.low > -2 and not starts.has(band.low) { band.low -= 1 }
  while band.high < 2 and not starts.has(band.high + 1) { band.high += 1 }
  band
}

fn expect_summaries(
  report: Report<Int>,
  before: [Line],
  after: [Line],
  visits: [Visit],
  starts: [Int],
) {
  found = match report {
    :complete(all) | :incomplete(all) => all
  }

  listed = checked_cases(found, before, after)
  traffic = traffic_of(visits)
  expect_summary(
    summarize_by_rules(schema(), report, traffic),
    report,
    listed,
    visits,
    found.changes.map(change => Transition { before: change.before, after: change.after }),
    case => Transition { before: winner(before, case), after: winner(after, case) },
  )
  expect_summary(
    summarize_by_outcomes(schema(), report, traffic),
    report,
    listed,
    visits,
    found.changes.map(change => Transition {
      before: change.before?.outcome,
      after: change.after?.outcome,
    }),
    case => Transition {
      before: winner(before, case)?.outcome,
      after: winner(after, case)?.outcome,
    },
  )
  expect_summary(
    summarize_by_category(schema(), report, "color", traffic),
    report,
    listed,
    visits,
    Color.all.map(color => "{color.name}"),
    case => "{case.color.name}",
  )
  for field in ["x", "y"] {
    expect_summary(
      summarize_by_bands(schema(), report, field, starts, traffic),
      report,
      listed,
      visits,
      [-2, -1, 0, 1, 2].map(value => band_around(value, starts)),
      case => band_around(if field == "x" { case.x } else { case.y }, starts),
    )
  }
}

type ShortBudget = Int where 0 <= it <= 5_000

// The whole report, one that may be cut short, and the report of anything that escapes the region.
fn reports_of(before: [Line], after: [Line], region: [Clause], budget: Size) -> List<Report<Int>> {
  (old_rules, new_rules) = (rules_of(before), rules_of(after))
  var reports: List<Report<Int>> = [
    compare(schema(), old_rules, new_rules),
    compare(schema(), old_rules, new_rules, budget),
  ]
  if check_edit(schema(), old_rules, new_rules, [conditions_of(region)]) is :escapes(escaped) {
    reports.push(escaped)
  }

  reports
}

test "summaries of a whole report, of one that's cut short, and of what escapes" (
  before: Lines,
  after: Lines,
  region: Clauses,
  visits: List<Visit>,
  ends: Set<End>,
  budget: ShortBudget,
) {
  starts = ends.map(end => Int(end)).sorted()
  for report in reports_of(before, after, region, budget) {
    expect_summaries(report, before, after, visits, starts)
  }
}

// Groups of colors. Each color is dealt to one of four, and then a few slips may leave it in none,
// in several, or twice in one.
type Hand = Int where 0 <= it <= 3
type Slip = add(Hand, Color) | empty(Hand)
type Slips = List<Slip> where it.size <= 2

fn groups_of(hands: [Hand; 3], slips: [Slip]) -> List<CategoryGroup> {
  var groups = ["z", "red", "", "a"].map(name => CategoryGroup { name, categories: [] })
  for color in Color.all { groups[hands[Int(color)]].categories.push(color.name) }
  for slip in slips {
    match slip {
      :add(hand, color) => groups[hand].categories.push(color.name)
      :empty(hand) => groups[hand].categories.clear()
    }
  }

  groups
}

fn holders_of(color: Color, groups: [CategoryGroup]) -> List<Int> {
  List.filled_by(groups.size, at => Int(at)).filter(at => groups[at].categories.has(color.name))
}

fn expect_groups(report: Report<Int>, listed: [Case], visits: [Visit], groups: [CategoryGroup]) {
  traffic = traffic_of(visits)
  for color in Color.all {
    holders = holders_of(color, groups)
    if holders.size == 1 or listed.all(case => case.color != color) { continue }
    expected: SummaryError = match holders {
      [first, second, ..] => :category_in_two_groups(color.name, first, second)
      else => :category_in_no_group(color.name)
    }

    expect summarize_by_groups(schema(), report, "color", groups, traffic) fails error
      and error == expected
    return
  }

  summary = summarize_by_groups(schema(), report, "color", groups, traffic)
  expect_summary(
    summary,
    report,
    listed,
    visits,
    groups.map(group => group.name),
    case => groups[holders_of(case.color, groups)[0]].name,
  )

  reversed = groups.map(group => CategoryGroup { ..group, categories: group.categories.reversed() })
  expect summarize_by_groups(schema(), report, "color", reversed, traffic) == summary
}

test "summaries by groups, which may overlap or leave a category out" (
  before: Lines,
  after: Lines,
  region: Clauses,
  visits: List<Visit>,
  hands: [Hand; 3],
  slips: Slips,
  budget: ShortBudget,
) {
  for report in reports_of(before, after, region, budget) {
    listed = match report {
      :complete(found) | :incomplete(found) => checked_cases(found, before, after)
    }

    expect_groups(report, listed, visits, groups_of(hands, []))
    expect_groups(report, listed, visits, groups_of(hands, slips))
  }
}

test "a group for each category gives the same summary as by category" (
  before: Lines,
  after: Lines,
  region: Clauses,
  visits: List<Visit>,
  budget: ShortBudget,
) {
  groups = Color.all.map(color => CategoryGroup { name: color.name, categories: [color.name] })
  for report in reports_of(before, after, region, budget) {
    expect summarize_by_groups(schema(), report, "color", groups, traffic_of(visits))
      == summarize_by_category(schema(), report, "color", traffic_of(visits))
  }
}
