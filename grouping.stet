// Gathers a report's changes into lines, or shares them out along a field.
part of rulediff

fn Change.winners<Outcome: Owned + Copy>(self) -> Transition<Winner<Outcome>> {
  Transition { before: @before, after: @after }
}

fn positions_of<Outcome: Owned>(rules: Transition<Winner<Outcome>>) -> Transition<Size> {
  Transition { before: rules.before?.index, after: rules.after?.index }
}

fn Change.outcomes<Outcome: Owned + Copy>(self) -> Transition<Outcome> {
  Transition { before: @before.map(rule => rule.outcome), after: @after.map(rule => rule.outcome) }
}

fn itself<T: Owned + Copy>(value: T) -> T { value }

// Changes share a line if their groups have the same key.
fn summarize_by_key<Outcome: Owned, Group: Owned, K: Key + Copy + Owned>(
  schema: Schema,
  report: Report<Outcome>,
  traffic: [Record],
  group_of: fn(Change<Outcome>) -> Group,
  key_of: fn(Group) -> K,
) -> Summary<Group> {
  spec found = report.findings()

  claim if fails error { is_true_fault(error, schema, found, traffic) }
  claim if succeeds {
    result.is_true(
      schema,
      report,
      traffic,
      (group, input) => found.lists_by_key(group, input, group_of, key_of),
    )
  }

  claim if succeeds {
    every line in result.totals().lines {
      any change in found.changes { identical(line.group, group_of(change)) }
    }
  }

  Survey { blocks, placements, weights } = survey_of(schema, report, traffic)
  (lines, line_of_change) = gather(report.found().changes, group_of, key_of)
  draft = Draft { lines, line_of_record: lines_by_region(placements, line_of_change) }
  proof if found.is_sound(schema) {
    keys_divide(draft, schema, found, traffic, blocks, placements, line_of_change, group_of, key_of)
    finishes_true(
      draft,
      schema,
      found,
      traffic,
      (group, input) => found.lists_by_key(group, input, group_of, key_of),
    )
  }

  finish(draft, report, traffic, weights)
}

fn summarize_by_field<Outcome: Owned>(
  schema: Schema,
  report: Report<Outcome>,
  traffic: [Record],
  field: Size,
  bands: [Range],
) -> Summary<Range> {
  spec found = report.findings()

  proved require schema.is_cut_into(field, bands)
  claim if fails error { is_true_fault(error, schema, found, traffic) }
  claim if succeeds {
    result.is_true(
      schema,
      report,
      traffic,
      (band, input) => found.lists_by_code(schema, field, band, input),
    )
  }

  claim if succeeds {
    every line in result.totals().lines { bands.has(line.group) }
  }

  claim if succeeds and found.is_sound(schema) {
    every line in result.totals().lines {
      found.has_lowest(schema, field, line.group, line.example)
    }
  }

  Survey { blocks, placements, weights } = survey_of(schema, report, traffic)
  shares = shares_of(blocks, field, bands)
  prove are_shares(shares, blocks, field)
  draft = Draft {
    lines: lines_of(schema, shares),
    line_of_record: find_shares(placements, field, shares),
  }

  proof if found.is_sound(schema) {
    examples_are_lowest(draft.lines, schema, found, blocks, field, shares)
    shares_divide(shares, schema, found, blocks, field)
    records_find_their_shares(
      draft.line_of_record, shares, schema, found, traffic, blocks, placements, field,
    )
    bands_divide(draft, schema, found, traffic, field, shares)
    finishes_true(
      draft,
      schema,
      found,
      traffic,
      (band, input) => found.lists_by_code(schema, field, band, input),
    )
  }

  finish(draft, report, traffic, weights)
}

fn bands_from(whole: Range, starts: [Int]) -> List<Range> fails SummaryError {
  proved require whole.low <= whole.high
  claim succeeds == every at in 1..starts.size { starts[at - 1] < starts[at] }
  claim if fails error {
    error is :start_not_rising(at) and 0 < at < starts.size and starts[at] <= starts[at - 1]
  }

  claim if succeeds {
    are_bands(result) and every band in result { is_band_of(band, whole, starts) }
  }

  claim if succeeds {
    every value: Int {
      if whole.low <= value <= whole.high { int_set.covered(result, value) }
    }
  }

  var bands = List<Range>(), low = whole.low
  for at, start in starts {
    invariant whole.low <= low <= whole.high and (low == whole.low or starts[..at].has(low))
    invariant every done in starts[..at] {
      done <= starts[at - 1] and (done <= low or whole.high < done)
    }

    if at > 0 and start <= starts[at - 1] { fail :start_not_rising(at) }
    if whole.low < start <= whole.high {
      bands.push(Range { low, high: start - 1 })
      low = start
    }
  }

  bands.push(Range { low, high: whole.high })
  bands
}

fn lines_of(schema: Schema, shares: [Share]) -> List<Line<Range>> {
  proved require every share in shares { schema.everything().holds(share.example) }
  claim are_lines_of(result, schema, shares)

  shares.map(share => Line {
    group: share.band,
    count: share.count,
    example: schema.input_at(share.example),
  })
}

fn Schema.find_category_field(self, field: Str) -> Size fails SummaryError {
  claim if succeeds { result < @axes.size }

  at = @axes.find_where(each => each.field.name == field) else fail :unknown_field(field)
  if @axes[at].field.domain is not :categories(_) { fail :not_a_category_field(field) }
  at
}

fn single_codes(categories: Size) -> List<Range> {
  claim are_bands(result)
    and every band in result { 0 <= band.low < categories and band.high == band.low }
  claim every code in 0..categories { int_set.covered(result, code) }

  List.filled_by(categories, code => Range { low: code, high: code })
}

// Each band is one category's code.
fn with_names(totals: Totals<Range>, names: [Text]) -> Totals<Text> {
  proved require every line in totals.lines { 0 <= line.group.low < names.size }
  claim result.has_figures_of(totals)
    and every at, line in totals.lines { result.lines[at].group == names[line.group.low] }

  lines = totals.lines.map(line => Line<Text> {
    group: names[line.group.low],
    count: line.count,
    example: line.example,
    weight: line.weight,
    first_record: line.first_record,
  })

  Totals { lines, count: totals.count, traffic: totals.traffic }
}

// Makes a line for each different key. Returns those, and the position of each change's line.
fn gather<Outcome: Owned, Group: Owned, K: Key + Copy + Owned>(
  changes: [Change<Outcome>],
  group_of: fn(Change<Outcome>) -> Group,
  key_of: fn(Group) -> K,
) -> (List<Line<Group>>, List<Size>) {
  claim are_gathered(result.0, result.1, changes, group_of, key_of)

  var lines = List<Line<Group>>(), line_of_change = List<Size>(), line_of_key = Map<K, Size>()
  for done, change in changes {
    invariant are_gathered(lines, line_of_change, changes[..done], group_of, key_of)
    invariant every at, line in lines { line_of_key.get(key_of(line.group)) == at }
    invariant every key, at in line_of_key { at < lines.size and key_of(lines[at].group) == key }

    group = group_of(change)
    at: Size = line_of_key.get_or_insert(key_of(group), lines.size)
    line_of_change.push(at)
    if at < lines.size {
      lines[at].count = lines[at].count.add(change.count)
    } else {
      lines.push(Line { group, count: change.count, example: change.example })
    }
  }

  (lines, line_of_change)
}
