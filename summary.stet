// Sums up a report in lines, and weighs them by real traffic.
part of rulediff

// An input that really came, and how much it matters, such as a number of orders. A negative weight
// is refused.
pub data Record { input: Input, weight: Int }

// Some of a report's inputs, which `group` describes. `weight` is the total of the records that
// have those inputs, and `first_record` is the position of the first, from 0.
pub data Line<Group: Owned> {
  group: Group,
  count: Nat,
  example: Input,
  weight: Nat = Nat.zero(),
  first_record: Size? = none,
}

// The lines come heaviest first, and then by larger count. `count` is the report's.
pub data Totals<Group: Owned> { lines: List<Line<Group>>, count: Nat, traffic: Weights }

// A record is listed if it's in one of the report's regions, and impossible if it lacks a field or
// has a value that the schema doesn't allow. `impossible_records` has those positions, in order.
pub data Weights { listed: Nat, unlisted: Nat, impossible: Nat, impossible_records: List<Size> }

// A summary is incomplete if its report is. Its unlisted traffic may then have changed too.
pub type Summary<Group: Owned> = complete(Totals<Group>) | incomplete(Totals<Group>)

// The old and new winners, or outcomes. Either is none if no rule of that list matches.
pub data Transition<T: Owned> { before: T?, after: T? }

// A number is a position, from 0, among the report's changes or the records.
pub type SummaryError = foreign_region(Size) | negative_weight(Size)

SummaryError is Shown {
  fn text(self) -> Text {
    match self {
      :foreign_region(at) => "the region at index {at} is from a different schema"
      :negative_weight(at) => "the record at index {at} has a negative weight"
    }
  }
}

// Has a line for each pair of winners, told apart by their positions. Ties keep the report's order.
pub fn summarize_by_rules<Outcome: Owned + Copy>(
  schema: Schema,
  report: Report<Outcome>,
  traffic: [Record] = [],
) -> Summary<Transition<Winner<Outcome>>> fails SummaryError {
  summarize_by_key(
    schema,
    report,
    traffic,
    change => (change.before?.index, change.after?.index),
    change => Transition { before: change.before, after: change.after },
  )
}

// Has a line for each pair of outcomes, which have to be of a type that can be a Map's key. Ties
// keep the report's order.
pub fn summarize_by_outcomes<Outcome: Owned + Copy + Key>(
  schema: Schema,
  report: Report<Outcome>,
  traffic: [Record] = [],
) -> Summary<Transition<Outcome>> fails SummaryError {
  summarize_by_key(
    schema,
    report,
    traffic,
    change => change.outcomes(),
    change => change.outcomes(),
  )
}

fn Change.outcomes<Outcome: Owned + Copy>(self) -> Transition<Outcome> {
  Transition { before: @before.map(rule => rule.outcome), after: @after.map(rule => rule.outcome) }
}

fn summarize_by_key<Outcome: Owned, K: Key + Copy + Owned, Group: Owned>(
  schema: Schema,
  report: Report<Outcome>,
  traffic: [Record],
  key_of: fn(Change<Outcome>) -> K,
  group_of: fn(Change<Outcome>) -> Group,
) -> Summary<Group> {
  changes = report.found().changes
  placements = place(schema, checked_blocks(schema, changes), traffic)
  (lines, owners) = gather(changes, key_of, group_of)
  summary_of(report, lines, traffic, placements, lines_by_region(placements, owners))
}

fn Report.found(self) -> read Findings<Outcome> {
  match self {
    :complete(found) | :incomplete(found) => found
  }
}

fn checked_blocks<Outcome: Owned>(schema: Schema, changes: [Change<Outcome>]) -> List<read Block>
    fails SummaryError {
  var blocks = List<read Block>()
  for at, change in changes {
    if not change.region.suits(schema) { fail :foreign_region(at) }
    blocks.push(change.region.block)
  }

  blocks
}

// Makes a line for each different key. Returns those, and the position of each change's line.
fn gather<Outcome: Owned, K: Key + Copy + Owned, Group: Owned>(
  changes: [Change<Outcome>],
  key_of: fn(Change<Outcome>) -> K,
  group_of: fn(Change<Outcome>) -> Group,
) -> (List<Line<Group>>, List<Size>) {
  var lines = List<Line<Group>>(), owners = List<Size>(), positions = Map<K, Size>()
  for change in changes {
    at: Size = positions.get_or_insert(key_of(change), lines.size)
    owners.push(at)
    if at < lines.size {
      lines[at].count = lines[at].count.add(change.count)
    } else {
      lines.push(Line { group: group_of(change), count: change.count, example: change.example })
    }
  }

  (lines, owners)
}

// Weighs and sorts the lines. `homes` has the position of each listed record's line.
fn summary_of<Outcome: Owned, Group: Owned>(
  report: Report<Outcome>,
  take lines: List<Line<Group>>,
  traffic: [Record],
  placements: [Placement],
  homes: [Size?],
) -> Summary<Group> {
  loads = loads_of(traffic, homes)
  for at, edit line in lines {
    load = loads.get(at) else continue
    (line.weight, line.first_record) = (nat_of(load.weight), load.first_record)
  }

  lines.sort_with((a, b) => (a.weight.compare(b.weight), a.count.compare(b.count)) > (0, 0))
  totals = Totals { lines, count: report.found().count, traffic: weights_of(traffic, placements) }
  if report is :complete(_) { :complete(totals) } else { :incomplete(totals) }
}
