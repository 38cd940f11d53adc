// Worked examples of summaries. A line is written as "group: count, weight, first record".
import rulediff {
  CategoryGroup, Change, Findings, Input, Range, Record, Report, Rule, Schema, Summary,
  SummaryError, Totals, Transition, Value, Winner, at_least, at_most, between, category_field,
  check_edit, compare, integer_field, one_of, summarize_by_bands, summarize_by_category,
  summarize_by_groups, summarize_by_outcomes, summarize_by_rules,
}

fn fares(oldest: Int = 120) -> Schema {
  Schema.new([
    integer_field("age", 0, oldest),
    category_field("day", ["weekday", "saturday", "sunday"]),
  ])
}

// The rules all have the same name, so only their positions tell them apart.
fn old_fares() -> List<Rule<Int>> {
  [
    Rule { when: [at_most("age", 11)], outcome: 5 },
    Rule { when: [at_least("age", 65)], outcome: 5 },
    Rule { when: [one_of("day", ["sunday"])], outcome: 9 },
    Rule { outcome: 12 },
  ]
}

fn new_fares() -> List<Rule<Int>> {
  [
    Rule { when: [one_of("day", ["sunday"])], outcome: 9 },
    Rule { when: [at_most("age", 15)], outcome: 5 },
    Rule { when: [at_least("age", 65)], outcome: 5 },
    Rule { when: [at_most("age", 59)], outcome: 12 },
  ]
}

fn report() -> Report<Int> { compare(fares(), old_fares(), new_fares()) }

fn trip(age: Int, day: Str) -> Input {
  Map.of_pairs([("age", Value.integer(age)), ("day", Value.category(day))])
}

fn sale(age: Int, day: Str, weight: Int) -> Record { Record { input: trip(age, day), weight } }

fn sales() -> List<Record> {
  [
    sale(30, "weekday", 500),
    sale(12, "saturday", 40),
    sale(11, "sunday", 25),
    sale(70, "sunday", 20),
    sale(12, "saturday", 2),
    sale(130, "sunday", 7),
    sale(12, "sunday", 9),
  ]
}

const all_sales = "complete: 86 inputs, 87 listed, 509 unlisted, 7 impossible at [5]"
const no_sales = "complete: 86 inputs, 0 listed, 0 unlisted, 0 impossible at []"

fn written<Group: Owned + Copy>(summary: Summary<Group>, name: fn(Group) -> Text) -> List<Text> {
  (mark, totals) = match summary {
    :complete(all) => ("complete", all)
    :incomplete(part) => ("incomplete", part)
  }

  var texts = totals.lines.map(line => {
    first = line.first_record.map(at => "record {at}") else "none"
    "{name(line.group)}: {line.count}, {line.weight}, {first}"
  })

  traffic = totals.traffic
  texts.push(
    "{mark}: {totals.count} inputs, {traffic.listed} listed, {traffic.unlisted} unlisted, "
      + "{traffic.impossible} impossible at {traffic.impossible_records}"
  )
  texts
}

fn from_to(before: Int?, after: Int?) -> Text {
  [before, after].map(side => side.map(number => "{number}") else "no match").join(" to ")
}

fn by_rules(found: Report<Int>, traffic: [Record]) -> List<Text> {
  written(
    summarize_by_rules(fares(), found, traffic),
    rules => from_to(rules.before?.index, rules.after?.index),
  )
}

test "by rules, the heaviest line comes first" {
  expect by_rules(report(), sales()) == [
    "3 to 1: 8, 42, record 1",
    "0 to 0: 12, 25, record 2",
    "1 to 0: 56, 20, record 3",
    "3 to no match: 10, 0, none",
    all_sales,
  ]

  :complete(totals) = summarize_by_rules(fares(), report()) else panic("the report is complete")
  expect totals.lines[0].group.before == Winner { index: 1, name: "", outcome: 5 }
  expect totals.lines[0].example == trip(65, "sunday")
}

test "impossible records are set apart, extra fields are ignored, and a weight may be 0" {
  var traffic: List<Record> = [
    sale(5, "sunday", 1),
    sale(5, "Sunday", 2),
    sale(5, "sunday", 4),
    sale(60, "weekday", 0),
    sale(5, "sunday", 8),
  ]
  traffic[0].input.swap_remove("day")
  traffic[2].input["age"] = :category("5")
  traffic[4].input["till"] = :integer(3)
  expect by_rules(report(), traffic) == [
    "0 to 0: 12, 8, record 4",
    "1 to 0: 56, 0, none",
    "3 to no match: 10, 0, record 3",
    "3 to 1: 8, 0, none",
    "complete: 86 inputs, 8 listed, 0 unlisted, 7 impossible at [0, 1, 2]",
  ]
}

test "the summary of an incomplete report is incomplete" {
  expect by_rules(compare(fares(), old_fares(), new_fares(), budget: 0), sales())
    == ["incomplete: 0 inputs, 0 listed, 596 unlisted, 7 impossible at [5]"]
}

fn no_changes() -> Report<Int> { compare(fares(), old_fares(), old_fares()) }

test "a negative weight is refused, even if its record is impossible" {
  var traffic = sales()
  at = each(3, 5)
  traffic[at].weight = -1
  traffic[6].weight = Int.min_value()
  expect summarize_by_rules(fares(), each(report(), no_changes()), traffic) fails :negative_weight(
    named
  ) and named == at
}

fn findings(whole: Report<Int>) -> Findings<Int> {
  :complete(found) = whole else panic("the budget is ample")
  found
}

test "a region from a different schema is refused, wherever it is in the report" {
  expect summarize_by_rules(fares(each(99, 121)), report()) fails :foreign_region(0)

  var mixed = findings(report())
  mixed.changes[2] = findings(compare(fares(99), old_fares(), new_fares())).changes[2]
  expect summarize_by_rules(fares(), Report.complete(mixed)) fails :foreign_region(2)
}

test "a record counts once even if a caller lists its region twice" {
  var doubled = findings(report())
  doubled.changes.push(doubled.changes[0])
  texts = by_rules(:complete(doubled), sales())
  expect texts[1] == "0 to 0: 24, 25, record 2" and texts[4] == all_sales
}

fn by_outcomes(traffic: [Record]) -> List<Text> {
  written(
    summarize_by_outcomes(fares(), report(), traffic),
    fare => from_to(fare.before, fare.after),
  )
}

test "by outcomes, rules with the same outcomes share a line" {
  expect by_outcomes(sales()) == [
    "5 to 9: 68, 45, record 2",
    "12 to 5: 8, 42, record 1",
    "12 to no match: 10, 0, none",
    all_sales,
  ]
  expect by_outcomes([])
    == ["5 to 9: 68, 0, none", "12 to no match: 10, 0, none", "12 to 5: 8, 0, none", no_sales]
}

test "an outcome of none has another line than no match does" {
  before = [Rule<Int?> { when: [at_most("age", 0)], outcome: none }]
  found = compare(fares(), before, [Rule<Int?> { outcome: 1 }])
  expect written(summarize_by_outcomes(fares(), found), fare => match fare.before {
    some(some(_)) => "a fare"
    some(none) => "no fare"
    none => "no match"
  })[..2] == ["no match: 360, 0, none", "no fare: 3, 0, none"]
}

test "by rules, an outcome needn't be a key, or even equal to itself" {
  rules = [Rule { outcome: 0.0 / 0.0 }]
  expect summarize_by_rules(fares(), compare(fares(), rules, rules)) is :complete(totals)
    and totals.lines.map(line => "{line.count}") == ["363"]
}

fn by_day(found: Report<Int>, traffic: [Record]) -> List<Text> {
  written(summarize_by_category(fares(), found, "day", traffic), day => day)
}

test "by category, a region is shared out, and ties keep the field's order" {
  expect by_day(report(), sales())
    == ["sunday: 68, 45, record 2", "saturday: 9, 42, record 1", "weekday: 9, 0, none", all_sales]
  expect by_day(report(), [])
    == ["sunday: 68, 0, none", "weekday: 9, 0, none", "saturday: 9, 0, none", no_sales]
}

fn ends(band: Range) -> Text { "{band.low} to {band.high}" }

test "by bands, starts outside the field are ignored, and an empty band is left out" {
  expect written(
    summarize_by_bands(fares(), report(), "age", [0, 12, 18, 60, 63, 200], sales()),
    ends,
  )
    == [
      "12 to 17: 8, 42, record 1",
      "0 to 11: 12, 25, record 2",
      "63 to 120: 60, 20, record 3",
      "60 to 62: 6, 0, none",
      all_sales,
    ]
}

// The one region has the ages 0 to 17 and 65 to 120.
fn band_examples(starts: [Int]) -> List<Text> {
  schema = Schema.new([integer_field("age", 0, 120)])
  adult = Rule<Int> { when: [between("age", 18, 64)], outcome: 12 }
  found = compare(schema, [adult, Rule { outcome: 5 }], [adult, Rule { outcome: 6 }])
  :complete(totals) = summarize_by_bands(schema, found, "age", starts) else panic("it's complete")
  totals.lines.map(line => "{ends(line.group)}: {line.count}, age {line.example["age"]}")
}

test "a band's example has the region's lowest value in that band" {
  expect band_examples([10]) == ["10 to 120: 64, age 10", "0 to 9: 10, age 0"]
  expect band_examples([]) == ["0 to 120: 74, age 0"]
  expect band_examples([10, 70])
    == ["70 to 120: 51, age 70", "10 to 69: 13, age 10", "0 to 9: 10, age 0"]
  expect band_examples([30]) == ["30 to 120: 56, age 65", "0 to 29: 18, age 0"]
}

test "what an edit was meant to change is unlisted in the summary of what escapes" {
  :escapes(escaped) = check_edit(fares(), old_fares(), new_fares(), [[one_of("day", ["sunday"])]])
    else panic("it should escape")
  expect by_day(escaped, sales()) == [
    "saturday: 9, 42, record 1",
    "weekday: 9, 0, none",
    "complete: 18 inputs, 42 listed, 554 unlisted, 7 impossible at [5]",
  ]
  expect by_day(compare(fares(), old_fares(), new_fares(), budget: 0), sales())
    == ["incomplete: 0 inputs, 0 listed, 596 unlisted, 7 impossible at [5]"]
}

test "counts and weights are exact past 64 bits, and a band may start at either end of Int" {
  (lowest, highest) = (Int.min_value(), Int.max_value())
  schema = Schema.new(["a", "b"].map(name => integer_field(name, lowest, highest)))
  found = compare(schema, [], [Rule { outcome: 1 }])
  origin: Input = Map.of_pairs([("a", Value.integer(0)), ("b", Value.integer(0))])
  traffic = List.filled(3, Record { input: origin, weight: highest })
  (half, weight) = ("170141183460469231731687303715884105728", "27670116110564327421")
  all = "complete: 340282366920938463463374607431768211456 inputs, {weight} listed, 0 unlisted, "
    + "0 impossible at []"
  expect written(summarize_by_bands(schema, found, "a", [0], traffic), ends)
    == ["0 to {highest}: {half}, {weight}, record 0", "{lowest} to -1: {half}, 0, none", all]
  expect written(summarize_by_bands(schema, found, "a", [lowest, highest], traffic), ends) == [
    "{lowest} to {highest - 1}: 340282366920938463444927863358058659840, {weight}, record 0",
    "{highest} to {highest}: 18446744073709551616, 0, none",
    all,
  ]
}

test "a bad grouping is refused, even if the report has no changes" {
  (schema, found) = (fares(), each(report(), no_changes()))
  expect summarize_by_category(schema, found, "colour") fails :unknown_field("colour")
  expect summarize_by_bands(schema, found, "colour", []) fails :unknown_field("colour")
  expect summarize_by_bands(schema, found, "day", []) fails :not_an_integer_field("day")
  expect summarize_by_category(schema, found, "age") fails :not_a_category_field("age")
  expect summarize_by_bands(schema, found, "age", [18, 18]) fails :start_not_rising(1)
  expect summarize_by_bands(schema, found, "age", [18, 300, 200]) fails :start_not_rising(2)
}

test "the grouping is checked first, then the regions, and then the weights" {
  refund = [sale(5, "sunday", -1)]
  expect summarize_by_bands(fares(99), report(), "age", [1, 0], refund) fails :start_not_rising(1)
  expect summarize_by_bands(fares(99), report(), "age", [], refund) fails :foreign_region(0)
  expect summarize_by_category(fares(), report(), "day", refund) fails :negative_weight(0)
}

fn ages(oldest: Int = 99) -> Schema { Schema.new([integer_field("age", 0, oldest)]) }

fn record_of(field: Str, take value: Value, weight: Int) -> Record {
  Record { input: Map<Text, Value>.of_pairs([(field, value)]), weight }
}

test "an edit outside the schema is confined, and its empty report suits any schema" {
  before: List<Rule<Int>> = [Rule { outcome: 12 }]
  after = [Rule { when: [between("age", 100, 120)], outcome: 0 }] + before
  found = compare(ages(), before, after)
  expect findings(found).changes.is_empty()
  expect check_edit(ages(), before, after, []) is :confined

  traffic = [record_of("age", :integer(110), 3)]
  expect written(summarize_by_rules(ages(), found, traffic), _ => "a line")
    == ["complete: 0 inputs, 0 listed, 0 unlisted, 3 impossible at [0]"]
  expect written(summarize_by_rules(ages(120), found, traffic), _ => "a line")
    == ["complete: 0 inputs, 0 listed, 3 unlisted, 0 impossible at []"]
}

test "with no fields, every record has the one input" {
  schema = Schema.new([])
  found = compare(schema, [Rule { outcome: 1 }], [Rule { outcome: 2 }])
  traffic = [Record { input: Input(), weight: 2 }, record_of("till", :integer(3), 5)]
  summary = summarize_by_outcomes(schema, found, traffic)
  expect written(summary, fare => from_to(fare.before, fare.after))
    == ["1 to 2: 1, 7, record 0", "complete: 1 inputs, 7 listed, 0 unlisted, 0 impossible at []"]
  expect summary is :complete(totals) and totals.lines[0].example.is_empty()
}

test "by outcomes, a line has its first change's example, even if another is lower" {
  before = [
    Rule { when: [between("age", 65, 99)], outcome: 5 },
    Rule { when: [between("age", 0, 11)], outcome: 5 },
    Rule { outcome: 9 },
  ]
  found = compare(ages(), before, before[2..])
  summary = summarize_by_outcomes(ages(), found, [record_of("age", :integer(3), 4)])
  expect written(summary, fare => from_to(fare.before, fare.after))
    == ["5 to 9: 47, 4, record 0", "complete: 47 inputs, 4 listed, 0 unlisted, 0 impossible at []"]
  expect summary is :complete(totals) and totals.lines[0].example["age"] == :integer(65)
}

test "a schema without a repeated category is unequal to one with it, but sums up its report" {
  repeated = Schema.new([category_field("k", ["a", "b", "a"])])
  plain = Schema.new([category_field("k", ["a", "b"])])
  expect plain != repeated

  found = compare(repeated, [Rule { outcome: 1 }], [Rule { outcome: 2 }])
  summary = summarize_by_category(plain, found, "k", [record_of("k", :category("b"), 1)])
  expect written(summary, name => name) == [
    "b: 1, 1, record 0",
    "a: 1, 0, none",
    "complete: 2 inputs, 1 listed, 0 unlisted, 0 impossible at []",
  ]
}

fn group(name: Str, take categories: List<Text>) -> CategoryGroup {
  CategoryGroup { name, categories }
}

fn week_and_weekend() -> List<CategoryGroup> {
  [group("week", ["weekday"]), group("weekend", ["saturday", "sunday"])]
}

fn grouped(found: Report<Int>, groups: [CategoryGroup], traffic: [Record] = []) -> Summary<Text> {
  summarize_by_groups(fares(), found, "day", groups, traffic)
}

fn by_groups(found: Report<Int>, groups: [CategoryGroup], traffic: [Record]) -> List<Text> {
  written(grouped(found, groups, traffic), name => name)
}

test "by groups, a line adds up its categories" {
  expect by_groups(report(), week_and_weekend(), sales())
    == ["weekend: 77, 87, record 1", "week: 9, 0, none", all_sales]
}

test "the order of a group's categories makes no difference, and nor does listing one twice" {
  market = group("market", ["saturday"])
  summary = grouped(report(), [market, group("quiet", ["sunday", "weekday"])], sales())
  expect written(summary, name => name)
    == ["quiet: 77, 45, record 2", "market: 9, 42, record 1", all_sales]
  expect summary is :complete(totals) and totals.lines[0].example["day"] == :category("weekday")
  expect grouped(report(), [market, group("quiet", ["weekday", "sunday"])], sales()) == summary
  expect grouped(report(), [market, group("quiet", ["sunday", "weekday", "sunday"])], sales())
    == summary
}

test "ties keep the groups' order, and a group with no categories has no line" {
  groups = [
    group("sat", ["saturday"]),
    group("spare", []),
    group("week", ["weekday"]),
    group("sun", ["sunday"]),
  ]
  expect by_groups(report(), groups, [])
    == ["sun: 68, 0, none", "sat: 9, 0, none", "week: 9, 0, none", no_sales]
}

// It has no changes on a sunday.
fn escapes() -> Report<Int> {
  :escapes(escaped) = check_edit(fares(), old_fares(), new_fares(), [[one_of("day", ["sunday"])]])
    else panic("it should escape")
  escaped
}

test "a group's line has just the inputs that the report lists" {
  expect by_groups(escapes(), week_and_weekend(), sales()) == [
    "weekend: 9, 42, record 1",
    "week: 9, 0, none",
    "complete: 18 inputs, 42 listed, 554 unlisted, 7 impossible at [5]",
  ]
  expect grouped(escapes(), week_and_weekend(), sales()) is :complete(totals)
    and totals.lines[0].example["day"] == :category("saturday")
  expect by_groups(
    compare(fares(), old_fares(), new_fares(), budget: 0),
    week_and_weekend(),
    sales(),
  ) == ["incomplete: 0 inputs, 0 listed, 596 unlisted, 7 impossible at [5]"]
}

test "bad groups are refused, even if the report has no changes" {
  (found, week) = (each(report(), no_changes()), group("week", ["weekday"]))
  groups = week_and_weekend()
  expect summarize_by_groups(fares(), found, "colour", groups) fails :unknown_field("colour")
  expect summarize_by_groups(fares(), found, "age", groups) fails :not_a_category_field("age")
  expect grouped(found, [
    week,
    group("weekend", ["saturday", "sunday", "holiday"]),
  ]) fails :unknown_category("holiday", 1)
  expect grouped(found, [
    week,
    group("end", ["saturday"]),
    group("end", ["sunday"]),
  ]) fails :repeated_group(2)
  expect grouped(found, [group("week", []), week]) fails :repeated_group(1)
}

test "the names of groups and of their categories are compared exactly" {
  groups = [group("day", ["weekday"]), group("Day", ["saturday"]), group("", ["sunday"])]
  expect by_groups(report(), groups, [])
    == [": 68, 0, none", "day: 9, 0, none", "Day: 9, 0, none", no_sales]
  expect grouped(report(), [group("end", ["Sunday"])]) fails :unknown_category("Sunday", 0)
}

test "the same unknown category is named in any order" {
  expect grouped(report(), [group("off", ["easter", "yule"])]) fails :unknown_category("easter", 0)
  expect grouped(report(), [group("off", ["yule", "easter"])]) fails :unknown_category("easter", 0)
}

test "a category may be in no group only if it has no changes" {
  groups = [group("open", ["weekday", "saturday"])]
  expect grouped(report(), groups) fails :category_in_no_group("sunday")
  expect by_groups(escapes(), groups, sales())[0] == "open: 18, 42, record 1"
  expect grouped(report(), []) fails :category_in_no_group("weekday")
  expect grouped(no_changes(), []) is :complete(totals) and totals.lines.is_empty()
}

test "a category may be in two groups only if it has no changes" {
  groups = week_and_weekend() + [group("rest", ["sunday"]), group("closed", ["sunday"])]
  expect grouped(report(), groups) fails :category_in_two_groups("sunday", 1, 2)
  expect grouped(escapes(), groups, sales()) == grouped(escapes(), week_and_weekend(), sales())
}

test "groups are checked first, and whether they divide up the changes last" {
  (refund, twins) = ([sale(5, "sunday", -1)], [group("a", []), group("a", [])])
  expect summarize_by_groups(fares(99), report(), "day", twins, refund) fails :repeated_group(1)
  expect summarize_by_groups(fares(99), report(), "day", [], refund) fails :foreign_region(0)
  expect grouped(report(), [], refund) fails :negative_weight(0)
}

fn message(error: SummaryError) -> Text { "{error}" }

test message {
  :unknown_field("a b")        => `there's no field named "a b"`
  :not_an_integer_field("day") => "day is a category field, so it has no bands"
  :not_a_category_field("age") => "age is an integer field, so it has no categories"
  :start_not_rising(1)         => "the start at index 1 isn't above the one before it"
  :foreign_region(0)           => "the region at index 0 is from a different schema"
  :negative_weight(3)          => "the record at index 3 has a negative weight"
}

test "an error in the groups says which and where" {
  expect message(:unknown_category("bank holiday", 1))
    == `the group at index 1 has "bank holiday", which isn't a category of the field`
  expect message(:repeated_group(2)) == "the group at index 2 has the same name as an earlier one"
  expect message(:category_in_no_group("sunday")) == "sunday has changes, but is in no group"
  expect message(:category_in_two_groups("sunday", 1, 2))
    == "sunday has changes, but is in two groups, at indexes 1 and 2"
}
