// Sums up a report in lines, and weighs them by real traffic.
part of rulediff

// An input that really came, and how much it matters, such as a number of orders. A negative weight
// is refused.
pub data Record { input: Input, weight: Int }

// Some of a report's inputs, which `group` describes. `weight` is the total of the records that
// have those inputs, and `first_record` is the position of the first, from 0.
pub data Line<Group: Owned> {
  group: Group,
  count: Nat,
  example: Input,
  weight: Nat = Nat.zero(),
  first_record: Size? = none,
}

// The lines come heaviest first, and then by larger count. `count` is the report's.
pub data Totals<Group: Owned> { lines: List<Line<Group>>, count: Nat, traffic: Weights }

// A record is listed if it's in one of the report's regions, and impossible if it lacks a field or
// has a value that the schema doesn't allow. `impossible_records` has those positions, in order.
pub data Weights { listed: Nat, unlisted: Nat, impossible: Nat, impossible_records: List<Size> }

// A summary is incomplete if its report is. Its unlisted traffic may then have changed too.
pub type Summary<Group: Owned> = complete(Totals<Group>) | incomplete(Totals<Group>)

// The old and new winners, or outcomes. Either is none if no rule of that list matches.
pub data Transition<T: Owned> { before: T?, after: T? }

// Some of a field's categories, in any order. One that's listed twice counts once.
pub data CategoryGroup { name: Text, categories: List<Text> }

// Each Text is a field's or a category's name. Each Size is a position from 0, among the starts,
// the changes, the records or the groups.
pub type SummaryError =
  | unknown_field(Text)
  | not_an_integer_field(Text)
  | not_a_category_field(Text)
  | start_not_rising(Size)
  | foreign_region(Size)
  | negative_weight(Size)
  | unknown_category(Text, Size)
  | repeated_group(Size)
  | category_in_no_group(Text)
  | category_in_two_groups(Text, Size, Size)

SummaryError is Shown {
  fn text(self) -> Text {
    match self {
      :unknown_field(name) => "there's no field named {name_text(name)}"
      :not_an_integer_field(name) => "{name_text(name)} is a category field, so it has no bands"
      :not_a_category_field(name) =>
        "{name_text(name)} is an integer field, so it has no categories"
      :start_not_rising(at) => "the start at index {at} isn't above the one before it"
      :foreign_region(at) => "the region at index {at} is from a different schema"
      :negative_weight(at) => "the record at index {at} has a negative weight"
      :unknown_category(name, at) =>
        "the group at index {at} has {name_text(name)}, which isn't a category of the field"
      :repeated_group(at) => "the group at index {at} has the same name as an earlier one"
      :category_in_no_group(name) => "{name_text(name)} has changes, but is in no group"
      :category_in_two_groups(name, first, second) =>
        "{name_text(name)} has changes, but is in two groups, at indexes {first} and {second}"
    }
  }
}

// Has a line for each pair of winners, told apart by their positions. Ties keep the report's order.
pub fn summarize_by_rules<Outcome: Owned + Copy>(
  schema: Schema,
  report: Report<Outcome>,
  traffic: [Record] = [],
) -> Summary<Transition<Winner<Outcome>>> fails SummaryError {
  spec found = report.findings()

  claim if fails error { is_true_fault(error, schema, found, traffic) }
  claim if succeeds {
    result.is_true(schema, report, traffic, (rules, input) => found.lists_by_rules(rules, input))
  }

  claim if succeeds {
    every line in result.totals().lines {
      any change in found.changes {
        identical(line.group.before, change.before) and identical(line.group.after, change.after)
      }
    }
  }

  summary = summarize_by_key(
    schema,
    report,
    traffic,
    change => change.winners(),
    rules => positions_of(rules),
  )
  proof if found.is_sound(schema) {
    stays_true(
      summary.totals(),
      summary.totals(),
      schema,
      found,
      traffic,
      (rules, input) => found.lists_by_rules(rules, input),
      (group, input) => found.lists_by_key(
        group,
        input,
        change => change.winners(),
        rules => positions_of(rules),
      ),
    )
  }

  summary
}

// Has a line for each pair of outcomes, which have to be of a type that can be a Map's key. Ties
// keep the report's order.
pub fn summarize_by_outcomes<Outcome: Owned + Copy + Key>(
  schema: Schema,
  report: Report<Outcome>,
  traffic: [Record] = [],
) -> Summary<Transition<Outcome>> fails SummaryError {
  spec found = report.findings()

  claim if fails error { is_true_fault(error, schema, found, traffic) }
  claim if succeeds {
    result.is_true(
      schema,
      report,
      traffic,
      (outcomes, input) => found.lists_by_outcomes(outcomes, input),
    )
  }

  summary = summarize_by_key(
    schema,
    report,
    traffic,
    change => change.outcomes(),
    outcomes => itself(outcomes),
  )
  proof if found.is_sound(schema) {
    stays_true(
      summary.totals(),
      summary.totals(),
      schema,
      found,
      traffic,
      (outcomes, input) => found.lists_by_outcomes(outcomes, input),
      (group, input) => found.lists_by_key(
        group,
        input,
        change => change.outcomes(),
        outcomes => itself(outcomes),
      ),
    )
  }

  summary
}

// Has a line for each of a field's categories. Ties keep the field's order.
pub fn summarize_by_category<Outcome: Owned>(
  schema: Schema,
  report: Report<Outcome>,
  field: Str,
  traffic: [Record] = [],
) -> Summary<Text> fails SummaryError {
  spec found = report.findings()

  claim if fails error {
    match error {
      :unknown_field(name) => name == field and schema.domain_of(field) is none
      :not_a_category_field(name) => name == field and schema.domain_of(field) is :integers(_)
      else => is_true_fault(error, schema, found, traffic)
    }
  }

  claim if succeeds { schema.domain_of(field) is :categories(_) }
  claim if succeeds {
    result.is_true(
      schema,
      report,
      traffic,
      (category, input) => found.lists_in_category(field, category, input),
    )
  }

  at = schema.find_category_field(field)
  axis = schema.axes[at]
  by_code = summarize_by_field(schema, report, traffic, at, single_codes(axis.names.size))
  summary: Summary<Text> = match by_code {
    :complete(totals) => :complete(with_names(totals, axis.names))
    :incomplete(totals) => :incomplete(with_names(totals, axis.names))
  }

  proof if found.is_sound(schema) {
    stays_true(
      summary.totals(),
      by_code.totals(),
      schema,
      found,
      traffic,
      (category, input) => found.lists_in_category(field, category, input),
      (band, input) => found.lists_by_code(schema, at, band, input),
    )
  }

  summary
}

// Has a line for each of your own groups of a field's categories. Ties keep the groups' order. If
// the report lists an input, its category has to be in exactly one group, since the lines would
// otherwise hide that change or count it twice.
pub fn summarize_by_groups<Outcome: Owned>(
  schema: Schema,
  report: Report<Outcome>,
  field: Str,
  groups: [CategoryGroup],
  traffic: [Record] = [],
) -> Summary<Text> fails SummaryError {
  spec found = report.findings()

  claim if fails error {
    match error {
      :unknown_field(name) => name == field and schema.domain_of(field) is none
      :not_a_category_field(name) => name == field and schema.domain_of(field) is :integers(_)
      :unknown_category(_, _) | :repeated_group(_) =>
        schema.domain_of(field) is :categories(known) and is_bad_group(error, groups, known)
      :category_in_no_group(name) | :category_in_two_groups(name, _, _) => is_gap_or_overlap(
        error, groups, name,
      ) and if found.is_sound(schema) { found.has_category(field, name) }
      else => is_true_fault(error, schema, found, traffic)
    }
  }

  claim if succeeds {
    schema.domain_of(field) is :categories(known) and are_groups_of(groups, known)
  }

  claim if succeeds {
    result.is_true(
      schema,
      report,
      traffic,
      (name, input) => found.lists_in_group(field, groups, name, input),
    )
  }

  // No group loses its line to another that has the same category.
  claim if succeeds and found.is_sound(schema) {
    has_each_group(result.totals().lines, found, field, groups)
  }

  at = schema.find_category_field(field)
  check_groups(schema.axes[at], groups)
  summarize_by_checked_groups(schema, report, traffic, at, field, groups)
}

// Has a line for each band of an integer field. The starts have to rise. The first band begins at
// the field's lowest value, and a start that isn't above that, or is above its highest, is ignored.
// Ties keep the bands' order.
pub fn summarize_by_bands<Outcome: Owned>(
  schema: Schema,
  report: Report<Outcome>,
  field: Str,
  starts: [Int],
  traffic: [Record] = [],
) -> Summary<Range> fails SummaryError {
  spec found = report.findings()

  claim if fails error {
    match error {
      :unknown_field(name) => name == field and schema.domain_of(field) is none
      :not_an_integer_field(name) => name == field and schema.domain_of(field) is :categories(_)
      :start_not_rising(at) => 0 < at < starts.size and starts[at] <= starts[at - 1]
      else => is_true_fault(error, schema, found, traffic)
    }
  }

  claim if succeeds {
    every at in 1..starts.size { starts[at - 1] < starts[at] }
  }

  claim if succeeds {
    schema.domain_of(field) is :integers(whole)
      and every line in result.totals().lines { is_band_of(line.group, whole, starts) }
  }

  claim if succeeds {
    result.is_true(
      schema,
      report,
      traffic,
      (band, input) => found.lists_in_band(field, band, input),
    )
  }

  claim if succeeds and found.is_sound(schema) {
    every line in result.totals().lines {
      any change in found.changes {
        change.region.starts_band_at(field, line.group, line.example)
      }
    }
  }

  at = schema.axes.find_where(each => each.field.name == field) else fail :unknown_field(field)
  :integers(whole) = schema.axes[at].field.domain else fail :not_an_integer_field(field)
  summary = summarize_by_field(schema, report, traffic, at, bands_from(whole, starts))
  proof if found.is_sound(schema) {
    stays_true(
      summary.totals(),
      summary.totals(),
      schema,
      found,
      traffic,
      (band, input) => found.lists_in_band(field, band, input),
      (band, input) => found.lists_by_code(schema, at, band, input),
    )
  }

  summary
}
