// Sums up a report in lines, and weighs them by real traffic.
part of rulediff

// An input that really came, and how much it matters, such as a number of orders. A negative weight
// is refused.
pub data Record { input: Input, weight: Int }

// Some of a report's inputs, which `group` describes. `weight` is the total of the records that
// have those inputs, and `first_record` is the position of the first, from 0.
pub data Line<Group: Owned> {
  group: Group,
  count: Nat,
  example: Input,
  weight: Nat = Nat.zero(),
  first_record: Size? = none,
}

// The lines come heaviest first, and then by larger count. `count` is the report's.
pub data Totals<Group: Owned> { lines: List<Line<Group>>, count: Nat, traffic: Weights }

// A record is listed if it's in one of the report's regions, and impossible if it lacks a field or
// has a value that the schema doesn't allow. `impossible_records` has those positions, in order.
pub data Weights { listed: Nat, unlisted: Nat, impossible: Nat, impossible_records: List<Size> }

// A summary is incomplete if its report is. Its unlisted traffic may then have changed too.
pub type Summary<Group: Owned> = complete(Totals<Group>) | incomplete(Totals<Group>)

// The old and new winners, or outcomes. Either is none if no rule of that list matches.
pub data Transition<T: Owned> { before: T?, after: T? }

// Each has the field's name, or a position from 0 among the starts, the changes or the records.
pub type SummaryError =
  | unknown_field(Text)
  | not_an_integer_field(Text)
  | not_a_category_field(Text)
  | start_not_rising(Size)
  | foreign_region(Size)
  | negative_weight(Size)

SummaryError is Shown {
  fn text(self) -> Text {
    match self {
      :unknown_field(name) => "there's no field named {name_text(name)}"
      :not_an_integer_field(name) => "{name_text(name)} is a category field, so it has no bands"
      :not_a_category_field(name) =>
        "{name_text(name)} is an integer field, so it has no categories"
      :start_not_rising(at) => "the start at index {at} isn't above the one before it"
      :foreign_region(at) => "the region at index {at} is from a different schema"
      :negative_weight(at) => "the record at index {at} has a negative weight"
    }
  }
}

// Has a line for each pair of winners, told apart by their positions. Ties keep the report's order.
pub fn summarize_by_rules<Outcome: Owned + Copy>(
  schema: Schema,
  report: Report<Outcome>,
  traffic: [Record] = [],
) -> Summary<Transition<Winner<Outcome>>> fails SummaryError {
  summarize_by_key(
    schema,
    report,
    traffic,
    change => (change.before?.index, change.after?.index),
    change => Transition { before: change.before, after: change.after },
  )
}

// Has a line for each pair of outcomes, which have to be of a type that can be a Map's key. Ties
// keep the report's order.
pub fn summarize_by_outcomes<Outcome: Owned + Copy + Key>(
  schema: Schema,
  report: Report<Outcome>,
  traffic: [Record] = [],
) -> Summary<Transition<Outcome>> fails SummaryError {
  summarize_by_key(
    schema,
    report,
    traffic,
    change => change.outcomes(),
    change => change.outcomes(),
  )
}

// Has a line for each of a field's categories. Ties keep the field's order.
pub fn summarize_by_category<Outcome: Owned>(
  schema: Schema,
  report: Report<Outcome>,
  field: Str,
  traffic: [Record] = [],
) -> Summary<Text> fails SummaryError {
  at = schema.position_of(field) else fail :unknown_field(field)
  axis = schema.axes[at]
  if axis.field.domain is not :categories(_) { fail :not_a_category_field(field) }
  bands = List.filled_by(axis.names.size, code => Range { low: code, high: code })
  match summarize_by_field(schema, report, traffic, at, bands) {
    :complete(totals) => :complete(with_names(totals, axis.names))
    :incomplete(totals) => :incomplete(with_names(totals, axis.names))
  }
}

// Has a line for each band of an integer field. The starts have to rise. The first band begins at
// the field's lowest value, and a start that isn't above that, or is above its highest, is ignored.
// Ties keep the bands' order.
pub fn summarize_by_bands<Outcome: Owned>(
  schema: Schema,
  report: Report<Outcome>,
  field: Str,
  starts: [Int],
  traffic: [Record] = [],
) -> Summary<Range> fails SummaryError {
  at = schema.position_of(field) else fail :unknown_field(field)
  :integers(whole) = schema.axes[at].field.domain else fail :not_an_integer_field(field)
  summarize_by_field(schema, report, traffic, at, bands_from(whole, starts))
}

fn Change.outcomes<Outcome: Owned + Copy>(self) -> Transition<Outcome> {
  Transition { before: @before.map(rule => rule.outcome), after: @after.map(rule => rule.outcome) }
}

fn summarize_by_key<Outcome: Owned, K: Key + Copy + Owned, Group: Owned>(
  schema: Schema,
  report: Report<Outcome>,
  traffic: [Record],
  key_of: fn(Change<Outcome>) -> K,
  group_of: fn(Change<Outcome>) -> Group,
) -> Summary<Group> {
  changes = report.found().changes
  placements = place(schema, checked_blocks(schema, changes), traffic)
  (lines, owners) = gather(changes, key_of, group_of)
  summary_of(report, lines, traffic, placements, lines_by_region(placements, owners))
}

fn summarize_by_field<Outcome: Owned>(
  schema: Schema,
  report: Report<Outcome>,
  traffic: [Record],
  field: Size,
  bands: [Range],
) -> Summary<Range> {
  blocks = checked_blocks(schema, report.found().changes)
  placements = place(schema, blocks, traffic)
  shares = shares_of(blocks, field, bands)
  summary_of(
    report,
    lines_of(schema, shares),
    traffic,
    placements,
    lines_by_band(placements, field, shares),
  )
}

fn bands_from(whole: Range, starts: [Int]) -> List<Range> fails SummaryError {
  var bands = List<Range>(), low = whole.low
  for at, start in starts {
    if at > 0 and start <= starts[at - 1] { fail :start_not_rising(at) }
    if whole.low < start <= whole.high {
      bands.push(Range { low, high: start - 1 })
      low = start
    }
  }

  bands.push(Range { low, high: whole.high })
  bands
}

fn lines_of(schema: Schema, shares: [Share]) -> List<Line<Range>> {
  shares.map(share => Line {
    group: share.band,
    count: share.count,
    example: schema.input_at(share.example),
  })
}

// Each band is one category's code.
fn with_names(take totals: Totals<Range>, names: [Text]) -> Totals<Text> {
  var lines = List<Line<Text>>()
  for line in take totals.lines {
    Line { group, count, example, weight, first_record } = take line
    lines.push(Line<Text> { group: names[group.low], count, example, weight, first_record })
  }

  Totals { lines, count: totals.count, traffic: totals.traffic }
}

fn Report.found(self) -> read Findings<Outcome> {
  match self {
    :complete(found) | :incomplete(found) => found
  }
}

fn checked_blocks<Outcome: Owned>(schema: Schema, changes: [Change<Outcome>]) -> List<read Block>
    fails SummaryError {
  var blocks = List<read Block>()
  for at, change in changes {
    if not change.region.suits(schema) { fail :foreign_region(at) }
    blocks.push(change.region.block)
  }

  blocks
}

// Makes a line for each different key. Returns those, and the position of each change's line.
fn gather<Outcome: Owned, K: Key + Copy + Owned, Group: Owned>(
  changes: [Change<Outcome>],
  key_of: fn(Change<Outcome>) -> K,
  group_of: fn(Change<Outcome>) -> Group,
) -> (List<Line<Group>>, List<Size>) {
  var lines = List<Line<Group>>(), owners = List<Size>(), positions = Map<K, Size>()
  for change in changes {
    at: Size = positions.get_or_insert(key_of(change), lines.size)
    owners.push(at)
    if at < lines.size {
      lines[at].count = lines[at].count.add(change.count)
    } else {
      lines.push(Line { group: group_of(change), count: change.count, example: change.example })
    }
  }

  (lines, owners)
}

// Weighs and sorts the lines. `homes` has the position of each listed record's line.
fn summary_of<Outcome: Owned, Group: Owned>(
  report: Report<Outcome>,
  take lines: List<Line<Group>>,
  traffic: [Record],
  placements: [Placement],
  homes: [Size?],
) -> Summary<Group> {
  loads = loads_of(traffic, homes)
  for at, edit line in lines {
    load = loads.get(at) else continue
    (line.weight, line.first_record) = (nat_of(load.weight), load.first_record)
  }

  lines.sort_with((a, b) => (a.weight.compare(b.weight), a.count.compare(b.count)) > (0, 0))
  totals = Totals { lines, count: report.found().count, traffic: weights_of(traffic, placements) }
  if report is :complete(_) { :complete(totals) } else { :incomplete(totals) }
}
