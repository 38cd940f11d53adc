// What it means for a summary to be true, in the terms that the claims use. None of this is
// compiled.
part of rulediff

pub spec fn Summary.totals(self) -> Totals<Group> {
  match self {
    :complete(totals) | :incomplete(totals) => totals
  }
}

// What a summary needs of a report. It's true of each one that this package makes with the schema.
pub spec fn Findings.is_sound(self, schema: Schema) -> Bool {
  @count.value() == @changes.sum(change => change.count.value())
    and (every input: Input { times_listed(@changes, input) <= 1 })
    and every change in @changes {
      change.region.is_of(schema)
        and change.region.holds(change.example)
        and change.count.value() == block.volume(change.region.block.sides)
    }
}

pub spec fn Findings.lists(self, input: Input) -> Bool {
  any change in @changes { change.region.holds(input) }
}

// Whether the input is in the region of a change that passes the test.
pub spec fn Findings.lists_under(self, input: Input, test: fn(Change<Outcome>) -> Bool) -> Bool {
  any change in @changes { test(change) and change.region.holds(input) }
}

pub spec fn Findings.lists_by_rules(
  self,
  rules: Transition<Winner<Outcome>>,
  input: Input,
) -> Bool {
  @lists_under(
    input,
    change => change.before?.index == rules.before?.index
      and change.after?.index == rules.after?.index,
  )
}

pub spec fn Findings.lists_by_outcomes<Outcome: Owned + Equal>(
  self,
  outcomes: Transition<Outcome>,
  input: Input,
) -> Bool {
  @lists_under(
    input,
    change => gives(change.before, outcomes.before) and gives(change.after, outcomes.after),
  )
}

spec fn gives<Outcome: Owned + Equal>(winner: Winner<Outcome>?, outcome: Outcome?) -> Bool {
  rule = winner else return outcome is none
  outcome is some(given) and given == rule.outcome
}

pub spec fn Findings.lists_in_category(self, field: Str, category: Text, input: Input) -> Bool {
  @lists(input) and input.get(field) is some(:category(name)) and name == category
}

pub spec fn Findings.lists_in_group(
  self,
  field: Str,
  groups: [CategoryGroup],
  name: Text,
  input: Input,
) -> Bool {
  @lists(input)
    and input.get(field) is some(:category(category))
    and any group in groups { group.name == name and group.categories.has(category) }
}

// Whether every group that has a listed input has a line.
pub spec fn has_each_group<Outcome: Owned>(
  lines: [Line<Text>],
  found: Findings<Outcome>,
  field: Str,
  groups: [CategoryGroup],
) -> Bool {
  every group in groups {
    every input: Input {
      if found.lists_in_group(field, groups, group.name, input) {
        any line in lines { line.group == group.name }
      }
    }
  }
}

pub spec fn Findings.has_category(self, field: Str, category: Text) -> Bool {
  any input: Input { @lists_in_category(field, category, input) }
}

// Whether the groups have different names, and only these categories.
pub spec fn are_groups_of(groups: [CategoryGroup], known: [Text]) -> Bool {
  groups.all_distinct(group => group.name) and every group in groups {
    every category in group.categories { known.has(category) }
  }
}

// Whether the group that the error names has that fault.
pub spec fn is_bad_group(error: SummaryError, groups: [CategoryGroup], known: [Text]) -> Bool {
  match error {
    :unknown_category(name, at) =>
      at < groups.size and groups[at].categories.has(name) and not known.has(name)
    :repeated_group(at) => at < groups.size
      and any earlier in groups[..at] { earlier.name == groups[at].name }
    else => false
  }
}

// Whether the error names this category, which really is in no group, or in those two.
pub spec fn is_gap_or_overlap(
  error: SummaryError,
  groups: [CategoryGroup],
  category: Text,
) -> Bool {
  match error {
    :category_in_no_group(name) => name == category
      and every group in groups { not group.categories.has(name) }
    :category_in_two_groups(name, first, second) => name == category
      and first < second < groups.size
      and groups[first].categories.has(name)
      and groups[second].categories.has(name)
    else => false
  }
}

pub spec fn Findings.lists_in_band(self, field: Str, band: Range, input: Input) -> Bool {
  @lists(input) and input.get(field) is some(:integer(number)) and band.low <= number <= band.high
}

// Whether the example is the region's, and in every field has the lowest integer or the earliest
// category of the region's inputs in the band.
pub spec fn Region.starts_band_at(self, field: Str, band: Range, example: Input) -> Bool {
  @holds(example) and every input: Input {
    if @holds(input)
        and input.get(field) is some(:integer(number))
        and band.low <= number <= band.high {
      @schema.is_nowhere_above(example, input)
    }
  }
}

spec fn Schema.is_nowhere_above(self, first: Input, second: Input) -> Bool {
  every axis in @axes.value {
    first.get(axis.field.name) is some(a)
      and second.get(axis.field.name) is some(b)
      and axis.code_of(a) is some(lower)
      and axis.code_of(b) is some(higher)
      and lower <= higher
  }
}

// Whether the band is one of those that the starts cut a field's values into.
pub spec fn is_band_of(band: Range, whole: Range, starts: [Int]) -> Bool {
  whole.low <= band.low <= band.high <= whole.high
    and (band.low == whole.low or starts.has(band.low))
    and (band.high == whole.high or any start in starts { start == band.high + 1 })
    and every start in starts { start <= band.low or band.high < start }
}

pub spec fn weight_where(traffic: [Record], test: fn(Input) -> Bool) -> Int {
  traffic.sum(record => if test(record.input) { record.weight } else { 0 })
}

// Whether the line has the count and an example of the inputs that belong to its group.
pub spec fn Line.is_counted(self, schema: Schema, belongs: fn(Group, Input) -> Bool) -> Bool {
  belongs(@group, @example) and every census: Census {
    if census.is_of(schema) {
      @count.value() == census.inputs.count(input => belongs(@group, input))
    }
  }
}

pub spec fn Line.is_weighed(self, traffic: [Record], belongs: fn(Group, Input) -> Bool) -> Bool {
  @weight.value() == weight_where(traffic, input => belongs(@group, input))
    and @first_record == traffic.find_where(record => belongs(@group, record.input))
}

pub spec fn Weights.are_true<Outcome: Owned>(
  self,
  schema: Schema,
  found: Findings<Outcome>,
  traffic: [Record],
) -> Bool {
  opaque

  @listed.value() == weight_where(traffic, input => found.lists(input))
    and @unlisted.value()
      == weight_where(traffic, input => schema.allows(input) and not found.lists(input))
    and @impossible.value() == weight_where(traffic, input => not schema.allows(input))
    and @listed.value() + @unlisted.value() + @impossible.value()
      == traffic.sum(record => record.weight)
    and is_rising(@impossible_records)
    and are_below(@impossible_records, traffic.size)
    and every at, record in traffic { @impossible_records.has(at) != schema.allows(record.input) }
}

// `belongs` says which inputs a group stands for.
pub spec fn Totals.are_true<Group: Owned, Outcome: Owned>(
  self,
  schema: Schema,
  found: Findings<Outcome>,
  traffic: [Record],
  belongs: fn(Group, Input) -> Bool,
) -> Bool {
  opaque

  (every input: Input {
    @lines.count(line => belongs(line.group, input)) == Int(found.lists(input))
  })
    and (every line in @lines { line.is_counted(schema, belongs) })
    and (every line in @lines { line.is_weighed(traffic, belongs) })
    and @count == found.count
    and @lines.sum(line => line.count.value()) == found.count.value()
    and @lines.sum(line => line.weight.value()) == @traffic.listed.value()
    and @traffic.are_true(schema, found, traffic)
}

pub spec fn are_heaviest_first<Group: Owned>(lines: [Line<Group>]) -> Bool {
  every j, later in lines {
    every earlier in lines[..j] {
      earlier.weight.value() > later.weight.value()
        or (earlier.weight.value() == later.weight.value()
          and earlier.count.value() >= later.count.value())
    }
  }
}

pub spec fn Summary.is_true<Group: Owned, Outcome: Owned>(
  self,
  schema: Schema,
  report: Report<Outcome>,
  traffic: [Record],
  belongs: fn(Group, Input) -> Bool,
) -> Bool {
  (self is :complete(_)) == (report is :complete(_))
    and are_weights(traffic)
    and are_heaviest_first(@totals().lines)
    and if report.findings().is_sound(schema) {
      @totals().are_true(schema, report.findings(), traffic, belongs)
    }
}

// Whether the region or the record that the error names has that fault.
pub spec fn is_true_fault<Outcome: Owned>(
  error: SummaryError,
  schema: Schema,
  found: Findings<Outcome>,
  traffic: [Record],
) -> Bool {
  match error {
    :foreign_region(at) => at < found.changes.size and not found.changes[at].region.is_of(schema)
    :negative_weight(at) => at < traffic.size and traffic[at].weight < 0
    else => false
  }
}

pub spec fn are_weights(traffic: [Record]) -> Bool {
  every record in traffic { record.weight >= 0 }
}

pub spec fn Schema.domain_of(self, field: Str) -> Domain? {
  @axes.first_where(axis => axis.field.name == field)?.field.domain
}
