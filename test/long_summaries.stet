// Sums up repriced tables of up to 100,000 regions, with 500,000 records.
import rulediff {
  CategoryGroup, Line, Range, Record, Rule, Schema, Summary, Totals, Value, between, category_field,
  compare, integer_field, one_of, summarize_by_bands, summarize_by_category, summarize_by_groups,
  summarize_by_outcomes, summarize_by_rules,
}
import ./support/checks { Unmet, check }
import ./support/plain { Edit, Layout, Plan }
import ./support/prices { raised, zone_card }

const size = 100_000

// A summary takes about a second. Any step that goes through all pairs takes minutes.
const time_limit = 30s

fn parcels() -> Schema {
  Schema.new([
    integer_field("zone", 1, 500),
    integer_field("grams", 1, 200_000),
    category_field("item", List.filled_by(size, n => "c{n}")),
  ])
}

fn price(rule: Int) -> Int { 1_000 * (1 + rule / 200) + 1 + rule % 200 }

fn order(k: Int) -> Record {
  input = Map<Text, Value>.of_pairs([
    ("zone", Value.integer(k % 500 + 1)),
    ("grams", Value.integer(200 * (k / 500) + 1)),
    ("item", Value.category("c{k % size}")),
  ])
  Record { input, weight: 1 }
}

fn first_order(rule: Int) -> Int { 2_500 * (rule % 200) + rule / 200 }

// Group j has the items whose number is j, modulo the number of groups.
fn dealt_into(groups: Size) -> List<CategoryGroup> {
  List.filled_by(groups, j => CategoryGroup {
    name: "g{j}",
    categories: List.filled_by(size / groups, round => "c{round * groups + j}"),
  })
}

fn timed<Group: Owned, E>(title: Str, summarize: fn() -> Summary<Group> fails E) -> Totals<Group> {
  start = Clock.monotonic()
  :complete(totals) = summarize() else fail Unmet { expectation: "{title}: a complete summary" }
  took = Clock.monotonic() - start
  Console.print("{title}: {took.ms()} ms")
  check("{title}: at most {time_limit}", took <= time_limit)
  totals
}

// Checks that the inputs and the orders are spread evenly over this many lines.
fn check_even<Group: Owned, E>(
  title: Str,
  lines: Size,
  summarize: fn() -> Summary<Group> fails E,
  is_in_place: fn(Size, Line<Group>) -> Bool,
) {
  totals = timed(title, summarize)
  traffic = totals.traffic
  check("{title}: {lines} lines", totals.lines.size == lines)
  check(
    "{title}: the totals",
    "{totals.count} {traffic.listed} {traffic.unlisted} {traffic.impossible}"
      == "10000000000000 500000 0 0",
  )

  expected = "{10_000_000_000_000 / lines} {500_000 / lines}"
  for at, line in totals.lines {
    check("{title}: line {at}", "{line.count} {line.weight}" == expected and is_in_place(at, line))
  }
}

fn group_in_each_way() {
  report = compare(parcels(), zone_card(), raised(zone_card()))
  (schema, orders) = (parcels(), List.filled_by(500_000, k => order(k)))
  check_even(
    "by rules",
    size,
    () => summarize_by_rules(schema, report, orders),
    (at, line) => line.group.before?.index == at
      and line.group.after?.index == at
      and line.first_record == first_order(at),
  )
  check_even(
    "by outcomes",
    size,
    () => summarize_by_outcomes(schema, report, orders),
    (at, line) => line.group.before == price(at)
      and line.group.after == price(at) + 1
      and line.first_record == first_order(at),
  )
  check_even(
    "by item",
    size,
    () => summarize_by_category(schema, report, "item", orders),
    (at, line) => line.group == "c{at}"
      and line.example["item"] == :category("c{at}")
      and line.first_record == at,
  )

  for count in [1, 1_000, size] {
    groups = dealt_into(count)
    check_even(
      "by groups of {size / count}",
      count,
      () => summarize_by_groups(schema, report, "item", groups, orders),
      (at, line) => line.group == "g{at}"
        and line.example["item"] == :category("c{at}")
        and line.first_record == at,
    )
  }

  zones = List.filled_by(500, n => n + 1)
  check_even(
    "by zone",
    500,
    () => summarize_by_bands(schema, report, "zone", zones, orders),
    (at, line) => line.group == Range { low: at + 1, high: at + 1 } and line.first_record == at,
  )
}

// The table is shuffled, and has a ban. Each region gets five records.
fn reprice(layout: Layout) {
  Edit { schema, before, .. } = Plan { layout, is_backwards: true }.edit_of(size)
  var after = copy before
  for edit rule in after[1..=size] { rule.outcome += 1 }
  report = compare(schema, before, after)
  :complete(found) = report else fail Unmet { expectation: "{layout}: a complete report" }
  traffic =
    found.changes.flat_map(change => List.filled(5, Record { input: change.example, weight: 1 }))
  totals = timed("{layout}", () => summarize_by_rules(schema, report, traffic))
  check("{layout}: all are listed", "{totals.traffic.listed}" == "{traffic.size}")
  check(
    "{layout}: each is in its own line",
    totals.lines.all(line => line.first_record is some(at) and traffic[at].input == line.example),
  )
}

fn offer_order(k: Int) -> Record {
  input = Map<Text, Value>.of_pairs([
    ("sku", Value.integer(k % 20_000)),
    ("a", Value.category("c{k % 199}")),
    ("b", Value.category("c{k % 197}")),
    ("c", Value.category("c{k % 193}")),
  ])
  Record { input, weight: 1 }
}

fn check_offers<Group: Owned, E>(
  title: Str,
  lines: Size,
  summarize: fn() -> Summary<Group> fails E,
) -> Totals<Group> {
  totals = timed(title, summarize)
  traffic = totals.traffic
  check(
    "{title}: {lines} equal lines",
    totals.lines.size == lines
      and totals.lines.all(line => "{line.count}" == "{20_000 * 125_000 / lines}"),
  )
  check(
    "{title}: the weights",
    "{traffic.listed} {traffic.unlisted} {traffic.impossible}" == "8789 491211 0",
  )
  totals
}

// Each offer is for one sku, and every fourth category of three more fields.
fn reprice_offers() {
  (fields, categories) = (["a", "b", "c"], List.filled_by(200, n => "c{n}"))
  schema = Schema.new(
    [integer_field("sku", 0, 19_999)] + fields.map(field => category_field(field, categories))
  )
  quarters = fields.map(field => one_of(field, List.filled_by(50, n => "c{4 * n}")))
  before = List.filled_by(20_000, i => Rule<Int> {
    when: [between("sku", i, i)] + quarters,
    outcome: i + 1,
  })

  report = compare(schema, before, raised(before))
  orders = List.filled_by(500_000, k => offer_order(k))

  totals =
    check_offers("offers by outcomes", 20_000, () => summarize_by_outcomes(schema, report, orders))
  first = totals.lines[0]
  check(
    "the heaviest offer",
    first.group.before == 193
      and first.group.after == 194
      and "{first.weight}" == "2"
      and first.first_record == 192,
  )

  all = [CategoryGroup { name: "all", categories }]
  _ = check_offers("offers by rules", 20_000, () => summarize_by_rules(schema, report, orders))
  _ = check_offers("offers by a", 50, () => summarize_by_category(schema, report, "a", orders))
  _ = check_offers("offers by b", 1, () => summarize_by_groups(schema, report, "b", all, orders))
  _ = check_offers(
    "offers by sku",
    2,
    () => summarize_by_bands(schema, report, "sku", [10_000], orders),
  )
}

fn main() {
  reprice_offers()
  group_in_each_way()
  for layout in Layout.all { reprice(layout) }
}
