// Why a summary is true, if its lines divide up the listed inputs. None of this is compiled.
part of rulediff

spec fn are_blocks_of<Outcome: Owned>(blocks: [read Block], changes: [Change<Outcome>]) -> Bool {
  blocks.size == changes.size and every at, change in changes { blocks[at] == change.region.block }
}

spec fn Placement.is_of(self, input: Input, schema: Schema, blocks: [read Block]) -> Bool {
  match self {
    :listed(region, point) => schema.allows(input)
      and schema.encodes(input, point)
      and region < blocks.size
      and blocks[region].holds(point)
    :unlisted => schema.allows(input) and every point: Point {
      if schema.encodes(input, point) {
        every block in blocks { not block.holds(point) }
      }
    }
    :impossible => not schema.allows(input)
  }
}

spec fn are_placed(
  placements: [Placement],
  schema: Schema,
  blocks: [read Block],
  traffic: [Record],
) -> Bool {
  placements.size == traffic.size
    and every at, placement in placements { placement.is_of(traffic[at].input, schema, blocks) }
}

// The weight of the first few records, where their marks pass the test.
spec fn weight_by<Mark: Exact>(
  traffic: [Record],
  marks: [Mark],
  records: Int,
  test: fn(Mark) -> Bool,
) -> Int {
  if not (0 < records <= min(traffic.size, marks.size)) { return 0 }
  weight_by(traffic, marks, records - 1, test)
    + if test(marks[records - 1]) { traffic[records - 1].weight } else { 0 }
}

proof fn marks_agree<Mark: Exact>(
  traffic: [Record],
  marks: [Mark],
  records: Int,
  test: fn(Mark) -> Bool,
  belongs: fn(Input) -> Bool,
) {
  require 0 <= records <= traffic.size, marks.size == traffic.size
  require every at, record in traffic { test(marks[at]) == belongs(record.input) }
  claim weight_by(traffic, marks, records, test) == weight_where(traffic[..records], belongs)

  if records > 0 { marks_agree(traffic, marks, records - 1, test, belongs) }
}

spec fn Weights.follow(self, traffic: [Record], placements: [Placement]) -> Bool {
  @listed.value() == weight_by(traffic, placements, traffic.size, each => each is :listed(_, _))
    and @unlisted.value() == weight_by(traffic, placements, traffic.size, each => each is :unlisted)
    and @impossible.value()
      == weight_by(traffic, placements, traffic.size, each => each is :impossible)
    and @listed.value() + @unlisted.value() + @impossible.value()
      == traffic.sum(record => record.weight)
    and is_rising(@impossible_records)
    and are_below(@impossible_records, traffic.size)
    and every at, placement in placements {
      @impossible_records.has(at) == (placement is :impossible)
    }
}

// Whether this line, which is at that position, has the traffic that's sent there.
spec fn Line.has_load(self, position: Int, traffic: [Record], line_of_record: [Size?]) -> Bool {
  @weight.value() == weight_by(traffic, line_of_record, traffic.size, each => each == position)
    and @first_record == line_of_record.find_where(each => each == position)
}

proof fn placement_is_true<Outcome: Owned>(
  placement: Placement,
  input: Input,
  schema: Schema,
  found: Findings<Outcome>,
  blocks: [read Block],
) {
  require found.is_sound(schema),
    are_blocks_of(blocks, found.changes),
    placement.is_of(input, schema, blocks)
  claim (placement is :listed(_, _)) == found.lists(input)
  claim (placement is :impossible) != schema.allows(input)
  claim if placement is :listed(region, _) { found.changes[region].region.holds(input) }

  if schema.point_of(input) is some(point) {
    prove every at, change in found.changes {
      change.region.holds(input) == blocks[at].holds(point)
    }
  }
}

proof fn weights_are_true<Outcome: Owned>(
  weights: Weights,
  schema: Schema,
  found: Findings<Outcome>,
  traffic: [Record],
  blocks: [read Block],
  placements: [Placement],
) {
  require found.is_sound(schema), are_blocks_of(blocks, found.changes)
  require are_placed(placements, schema, blocks, traffic), weights.follow(traffic, placements)
  claim weights.are_true(schema, found, traffic)

  prove every at, record in traffic {
    (placements[at] is :listed(_, _)) == found.lists(record.input)
      and (placements[at] is :impossible) != schema.allows(record.input)
  } by {
    placement_is_true(placements[at], record.input, schema, found, blocks)
  }

  marks_agree(
    traffic,
    placements,
    traffic.size,
    each => each is :listed(_, _),
    input => found.lists(input),
  )
  marks_agree(
    traffic,
    placements,
    traffic.size,
    each => each is :unlisted,
    input => schema.allows(input) and not found.lists(input),
  )
  marks_agree(
    traffic,
    placements,
    traffic.size,
    each => each is :impossible,
    input => not schema.allows(input),
  )
}

// Whether the lines divide up the listed inputs, and each record is sent to its own line.
spec fn Draft.divides<Group: Owned, Outcome: Owned>(
  self,
  schema: Schema,
  found: Findings<Outcome>,
  traffic: [Record],
  belongs: fn(Group, Input) -> Bool,
) -> Bool {
  (every input: Input {
    @lines.count(line => belongs(line.group, input)) == Int(found.lists(input))
  })
    and (every line in @lines { line.is_counted(schema, belongs) })
    and @line_of_record.size == traffic.size
    and every at, record in traffic {
      every position, line in @lines {
        (@line_of_record[at] == position) == belongs(line.group, record.input)
      }
    }
}

// Whether the lines are the draft's, once they're weighed, in any order.
spec fn Totals.are_made_from(self, draft: Draft<Group>, traffic: [Record]) -> Bool {
  opaque

  any weighed: List<Line<Group>> {
    are_weighed(weighed, draft.lines, traffic, draft.line_of_record)
      and is_permutation(@lines, weighed)
  }
}

// Whether each line has the group and the example of one of the others.
spec fn are_among<Group: Owned>(lines: [Line<Group>], others: [Line<Group>]) -> Bool {
  every line in lines {
    any other in others {
      identical(line.group, other.group) and identical(line.example, other.example)
    }
  }
}

spec fn are_weighed<Group: Owned>(
  lines: [Line<Group>],
  unweighed: [Line<Group>],
  traffic: [Record],
  line_of_record: [Size?],
) -> Bool {
  lines.size == unweighed.size and every at, line in lines {
    line.has_load(at, traffic, line_of_record)
      and identical(line.group, unweighed[at].group)
      and line.count == unweighed[at].count
      and identical(line.example, unweighed[at].example)
  }
}

// Whatever `finish` makes of a draft that divides up the listed inputs is true.
proof fn finishes_true<Outcome: Owned, Group: Owned>(
  draft: Draft<Group>,
  schema: Schema,
  found: Findings<Outcome>,
  traffic: [Record],
  belongs: fn(Group, Input) -> Bool,
) {
  require found.is_sound(schema), draft.divides(schema, found, traffic, belongs)
  claim every totals: Totals<Group> {
    if totals.are_made_from(draft, traffic)
        and totals.count == found.count
        and totals.traffic.are_true(schema, found, traffic) {
      totals.are_true(schema, found, traffic, belongs)
    }
  } by {
    prove every weighed: List<Line<Group>> {
      if are_weighed(weighed, draft.lines, traffic, draft.line_of_record)
          and is_permutation(totals.lines, weighed) {
        totals.are_true(schema, found, traffic, belongs)
      }
    } by {
      totals_are_true(totals, weighed, draft, schema, found, traffic, belongs)
    }
  }
}

// Sorting keeps what's true of the lines, and they add up because each listed input is in just one.
proof fn totals_are_true<Outcome: Owned, Group: Owned>(
  totals: Totals<Group>,
  lines: [Line<Group>],
  draft: Draft<Group>,
  schema: Schema,
  found: Findings<Outcome>,
  traffic: [Record],
  belongs: fn(Group, Input) -> Bool,
) {
  require found.is_sound(schema), draft.divides(schema, found, traffic, belongs)
  require are_weighed(lines, draft.lines, traffic, draft.line_of_record),
    is_permutation(totals.lines, lines)
  require totals.count == found.count, totals.traffic.are_true(schema, found, traffic)
  claim totals.are_true(schema, found, traffic, belongs)

  prove every at, line in lines { line.is_counted(schema, belongs) } by {
    prove draft.lines[at].is_counted(schema, belongs)
  }

  prove every input: Input {
    lines.count(line => belongs(line.group, input)) == Int(found.lists(input))
  } by {
    prove lines.count(line => belongs(line.group, input))
      == draft.lines.count(line => belongs(line.group, input))
  }

  prove every position, line in lines { line.is_weighed(traffic, belongs) } by {
    marks_agree(
      traffic,
      draft.line_of_record,
      traffic.size,
      each => each == position,
      input => belongs(line.group, input),
    )
  }

  counts_add_up(lines, schema, found, belongs)
  weights_add_up(lines, traffic, belongs, input => found.lists(input))
  permutation_all(totals.lines, lines, line => line.is_counted(schema, belongs))
}

proof fn weights_add_up<Group: Owned>(
  lines: [Line<Group>],
  traffic: [Record],
  belongs: fn(Group, Input) -> Bool,
  is_listed: fn(Input) -> Bool,
) {
  require every input: Input {
    lines.count(line => belongs(line.group, input)) == Int(is_listed(input))
  }

  claim lines.sum(line => weight_where(traffic, input => belongs(line.group, input)))
    == weight_where(traffic, is_listed)

  sum_by_rows_or_columns(
    lines,
    traffic,
    (line, record) => if belongs(line.group, record.input) { record.weight } else { 0 },
    line => weight_where(traffic, input => belongs(line.group, input)),
    record => if is_listed(record.input) { record.weight } else { 0 },
  )
}

proof fn counts_add_up<Outcome: Owned, Group: Owned>(
  lines: [Line<Group>],
  schema: Schema,
  found: Findings<Outcome>,
  belongs: fn(Group, Input) -> Bool,
) {
  require found.is_sound(schema), every line in lines { line.is_counted(schema, belongs) }
  require every input: Input {
    lines.count(line => belongs(line.group, input)) == Int(found.lists(input))
  }

  claim lines.sum(line => line.count.value()) == found.count.value()

  if found.changes.first() is some(first) {
    // The fields all fit in an example, so there's a census.
    pigeonhole(schema.axes.value, axis => axis.field.name, first.example.keys())
    has_a_census(schema)
    prove every census: Census {
      if census.is_of(schema) { lines.sum(line => line.count.value()) == found.count.value() }
    } by {
      counting.count_both_ways(lines, census.inputs, (line, input) => belongs(line.group, input))
      prove lines.sum(line => line.count.value())
        == lines.sum(line => census.inputs.count(input => belongs(line.group, input)))
      prove lines.sum(line => line.count.value())
        == census.inputs.count(input => found.lists(input))
      total_is_counted(found, schema, census)
    }
  } else {
    prove if lines.first() is some(line) { found.lists(line.example) }
  }
}

proof fn total_is_counted<Outcome: Owned>(
  found: Findings<Outcome>,
  schema: Schema,
  census: Census,
) {
  require found.is_sound(schema), census.is_of(schema)
  claim census.inputs.count(input => found.lists(input)) == found.count.value()

  changes_are_counted(found, schema, census, _ => true)
}

proof fn changes_are_counted<Outcome: Owned>(
  found: Findings<Outcome>,
  schema: Schema,
  census: Census,
  test: fn(Change<Outcome>) -> Bool,
) {
  require found.is_sound(schema), census.is_of(schema)
  claim census.inputs.count(input => found.lists_under(input, test))
    == found.changes.sum(change => if test(change) { change.count.value() } else { 0 })

  prove every change in found.changes {
    census.inputs.count(input => test(change) and change.region.holds(input))
      == if test(change) { change.count.value() } else { 0 }
  } by {
    region_is_counted(change.region, census)
  }

  parts_add_up(
    found,
    schema,
    census,
    (change, _) => test(change),
    input => found.lists_under(input, test),
  )
}

// The regions don't overlap, so a set that has a part of each can be counted a region at a time.
proof fn parts_add_up<Outcome: Owned>(
  found: Findings<Outcome>,
  schema: Schema,
  census: Census,
  is_in_part: fn(Change<Outcome>, Input) -> Bool,
  is_in_set: fn(Input) -> Bool,
) {
  require found.is_sound(schema)
  require every input: Input {
    is_in_set(input)
      == any change in found.changes { is_in_part(change, input) and change.region.holds(input) }
  }

  claim census.inputs.count(is_in_set) == found.changes.sum(
    change => census.inputs.count(input => is_in_part(change, input) and change.region.holds(input))
  )

  prove every input in census.inputs {
    found.changes.count(change => is_in_part(change, input) and change.region.holds(input))
      == Int(is_in_set(input))
  } by {
    prove found.changes.count(change => is_in_part(change, input) and change.region.holds(input))
      <= times_listed(found.changes, input)
  }

  counting.count_both_ways(
    found.changes,
    census.inputs,
    (change, input) => is_in_part(change, input) and change.region.holds(input),
  )
}

spec fn Totals.has_figures_of<Group: Owned, Other: Owned>(self, other: Totals<Other>) -> Bool {
  @count == other.count
    and @traffic == other.traffic
    and @lines.size == other.lines.size
    and every at, line in @lines {
      twin = other.lines[at]
      line.count == twin.count
        and identical(line.example, twin.example)
        and line.weight == twin.weight
        and line.first_record == twin.first_record
    }
}

// A summary stays true if its groups are described in another way.
proof fn stays_true<Outcome: Owned, Group: Owned, Other: Owned>(
  totals: Totals<Group>,
  other: Totals<Other>,
  schema: Schema,
  found: Findings<Outcome>,
  traffic: [Record],
  belongs: fn(Group, Input) -> Bool,
  belongs_to_other: fn(Other, Input) -> Bool,
) {
  require other.are_true(schema, found, traffic, belongs_to_other), totals.has_figures_of(other)
  require every at, line in totals.lines {
    every input: Input {
      belongs(line.group, input) == belongs_to_other(other.lines[at].group, input)
    }
  }

  claim totals.are_true(schema, found, traffic, belongs)

  prove every at, line in totals.lines { line.is_counted(schema, belongs) } by {
    prove other.lines[at].is_counted(schema, belongs_to_other)
  }

  prove every at, line in totals.lines { line.is_weighed(traffic, belongs) } by {
    prove other.lines[at].is_weighed(traffic, belongs_to_other)
  }

  prove every input: Input {
    totals.lines.count(line => belongs(line.group, input))
      == other.lines.count(line => belongs_to_other(line.group, input))
  }
}
