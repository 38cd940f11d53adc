// What it means for a count to be exact, and why the counts are. None of this is compiled.
part of rulediff

// A list of inputs that may be of any length, even far more than would fit in memory.
pub spec data Census { inputs: List<Input> }

// Whether the list has every possible input just once, and nothing else. There's always at least
// one.
pub spec fn Census.is_of(self, schema: Schema) -> Bool {
  not @inputs.is_empty()
    and (every input in @inputs { schema.allows(input) })
    and every input: Input {
      if schema.allows(input) { @inputs.count(each => schema.are_same(each, input)) == 1 }
    }
}

// Whether two inputs have the same value in each of the schema's fields.
pub spec fn Schema.are_same(self, a: Input, b: Input) -> Bool {
  every axis in @axes.value { a.get(axis.field.name) == b.get(axis.field.name) }
}

pub spec fn Census.count_in(self, region: Region) -> Int {
  @inputs.count(input => region.holds(input))
}

// Whether each change's count is the number of possible inputs in its region, and the total is the
// number that change outside the intended regions. An incomplete report's total may be lower.
pub spec fn are_counts_exact<Outcome: Owned + Equal>(
  report: Report<Outcome>,
  schema: Schema,
  old_rules: [Rule<Outcome>],
  new_rules: [Rule<Outcome>],
  intended: [List<Condition>],
) -> Bool {
  opaque
  found = report.findings()
  every census: Census {
    if census.is_of(schema) {
      changed =
        census.inputs.count(input => changes_outside(schema, old_rules, new_rules, intended, input))
      (every change in found.changes { change.count.value() == census.count_in(change.region) })
        and found.count.value() <= changed
        and (report is :incomplete(_) or found.count.value() == changed)
    }
  }
}

// A claim about every census would say nothing if there were none. A schema with 2^32 fields has no
// census, since a Map can't hold one of its inputs.
pub proof fn has_a_census(schema: Schema) {
  require schema.field_count() < 1 << 32
  claim any census: Census { census.is_of(schema) }

  sides = schema.everything().sides
  points = counting.points_in(sides)
  prove every point in points { schema.everything().holds(point) } by {
    counting.points_are_listed(sides, point)
  }

  census = Census { inputs: points.map(point => input_for(schema, point, point.size)) }
  prove every at, point in points { schema.encodes(census.inputs[at], point) }
  prove every input in census.inputs { schema.allows(input) }
  prove every input: Input {
    if schema.allows(input) {
      census.inputs.count(each => schema.are_same(each, input)) == 1
    }
  } by {
    if schema.point_of(input) is some(own) {
      counting.points_are_listed(sides, own)
      prove every at, point in points {
        schema.are_same(census.inputs[at], input) == (point == own)
      }
    }
  }

  counting.points_are_listed(sides, schema.everything().corner())
  prove census.is_of(schema)
}

proof fn report_is_counted<Outcome: Owned + Equal>(
  report: Report<Outcome>,
  schema: Schema,
  old_rules: [Rule<Outcome>],
  new_rules: [Rule<Outcome>],
  intended: [List<Condition>],
) {
  require is_true_report(report, schema, old_rules, new_rules, intended)
  claim are_counts_exact(report, schema, old_rules, new_rules, intended)

  found = report.findings()
  prove every census: Census {
    if census.is_of(schema) {
      (every change in found.changes { change.count.value() == census.count_in(change.region) })
        and found.count.value() == census.inputs.sum(input => times_listed(found.changes, input))
    }
  } by {
    prove every change in found.changes {
      change.count.value() == census.count_in(change.region)
    } by {
      region_is_counted(change.region, census)
    }

    counting.count_both_ways(
      found.changes,
      census.inputs,
      (change, input) => change.region.holds(input),
    )
  }

  unfold are_counts_exact(report, schema, old_rules, new_rules, intended)
}

// A region's volume is the number of possible inputs that it has.
proof fn region_is_counted(region: Region, census: Census) {
  require census.is_of(region.schema)
  claim census.count_in(region) == block.volume(region.block.sides)

  schema = region.schema
  points = counting.points_in(region.block.sides)
  counting.volume_counts_points(region.block.sides)
  counting.count_both_ways(census.inputs, points, (input, point) => schema.encodes(input, point))
  prove every input in census.inputs {
    points.count(point => schema.encodes(input, point)) == Int(region.holds(input))
  } by {
    input_has_one_point(region, input)
  }

  prove every point in points {
    census.inputs.count(input => schema.encodes(input, point)) == 1
  } by {
    counting.points_are_listed(region.block.sides, point)
    point_has_one_input(schema, census, point)
  }
}

proof fn input_has_one_point(region: Region, input: Input) {
  require region.schema.allows(input)
  claim counting.points_in(region.block.sides).count(point => region.schema.encodes(input, point))
    == Int(region.holds(input))

  if region.schema.point_of(input) is some(own) {
    counting.points_are_listed(region.block.sides, own)
    prove every point in counting.points_in(region.block.sides) {
      region.schema.encodes(input, point) == (point == own)
    }
  }
}

proof fn point_has_one_input(schema: Schema, census: Census, point: Point) {
  require census.is_of(schema), schema.everything().holds(point)
  claim census.inputs.count(input => schema.encodes(input, point)) == 1

  // The fields all fit in one input, so there's room to make another.
  pigeonhole(schema.axes.value, axis => axis.field.name, census.inputs[0].keys())
  prove schema.axes.size < 1 << 32
  own = input_for(schema, point, point.size)
  prove schema.encodes(own, point)
  prove schema.allows(own)
  prove census.inputs.count(each => schema.are_same(each, own)) == 1
  prove every input in census.inputs { schema.encodes(input, point) == schema.are_same(input, own) }
  count_same(
    census.inputs,
    input => schema.encodes(input, point),
    each => schema.are_same(each, own),
  )
}

// The input that the point stands for, with just the first few of its fields.
spec fn input_for(schema: Schema, point: [Int], fields: Int) -> Input {
  require schema.everything().holds(point), 0 <= fields <= schema.axes.size < 1 << 32
  claim result.size <= fields
  claim every at in 0..fields {
    result.get(schema.axes[at].field.name) == schema.axes[at].value_for(point[at])
  }

  if fields == 0 { return Input() }
  var input = input_for(schema, point, fields - 1)
  axis = schema.axes[fields - 1]
  input.put(axis.field.name, axis.value_for(point[fields - 1]))
  input
}

spec fn Axis.value_for(self, code: Int) -> Value {
  require @codes.holds(code)

  if @field.domain is :integers(_) { :integer(code) } else { :category(@names[code]) }
}
