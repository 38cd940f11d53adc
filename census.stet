// What it means for a count to be exact, and why the counts are. None of this is compiled.
part of rulediff

// A list of inputs that may be of any length, even far more than would fit in memory.
pub spec data Census { inputs: List<Input> }

// Whether the list has every possible input just once, and nothing else. There's always at least
// one.
pub spec fn Census.is_of(self, schema: Schema) -> Bool {
  not @inputs.is_empty()
    and (every input in @inputs { schema.allows(input) })
    and every input: Input {
      if schema.allows(input) { @inputs.count(each => schema.are_same(each, input)) == 1 }
    }
}

// Whether two inputs have the same value in each of the schema's fields.
pub spec fn Schema.are_same(self, a: Input, b: Input) -> Bool {
  every axis in @axes.value { a.get(axis.field.name) == b.get(axis.field.name) }
}

// A region's volume is the number of possible inputs that it has.
proof fn region_is_counted(region: Region, census: Census) {
  require census.is_of(region.schema)
  claim census.inputs.count(input => region.holds(input)) == block.volume(region.block.sides)

  schema = region.schema
  points = counting.points_in(region.block.sides)
  counting.volume_counts_points(region.block.sides)
  counting.count_both_ways(census.inputs, points, (input, point) => schema.encodes(input, point))
  prove every input in census.inputs {
    points.count(point => schema.encodes(input, point)) == Int(region.holds(input))
  } by {
    input_has_one_point(region, input)
  }

  prove every point in points {
    census.inputs.count(input => schema.encodes(input, point)) == 1
  } by {
    counting.points_are_listed(region.block.sides, point)
    point_has_one_input(schema, census, point)
  }
}

proof fn input_has_one_point(region: Region, input: Input) {
  require region.schema.allows(input)
  claim counting.points_in(region.block.sides).count(point => region.schema.encodes(input, point))
    == Int(region.holds(input))

  if region.schema.point_of(input) is some(own) {
    counting.points_are_listed(region.block.sides, own)
    prove every point in counting.points_in(region.block.sides) {
      region.schema.encodes(input, point) == (point == own)
    }
  }
}

proof fn point_has_one_input(schema: Schema, census: Census, point: Point) {
  require census.is_of(schema), schema.everything().holds(point)
  claim census.inputs.count(input => schema.encodes(input, point)) == 1

  // The fields all fit in one input, so there's room to make another.
  pigeonhole(schema.axes.value, axis => axis.field.name, census.inputs[0].keys())
  prove schema.axes.size < 1 << 32
  own = input_for(schema, point, point.size)
  prove schema.encodes(own, point)
  prove schema.allows(own)
  prove census.inputs.count(each => schema.are_same(each, own)) == 1
  prove every input in census.inputs { schema.encodes(input, point) == schema.are_same(input, own) }
  count_same(
    census.inputs,
    input => schema.encodes(input, point),
    each => schema.are_same(each, own),
  )
}

// The input that the point stands for, with just the first few of its fields.
spec fn input_for(schema: Schema, point: [Int], fields: Int) -> Input {
  require schema.everything().holds(point), 0 <= fields <= schema.axes.size < 1 << 32
  claim result.size <= fields
  claim every at in 0..fields {
    result.get(schema.axes[at].field.name) == schema.axes[at].value_for(point[at])
  }

  if fields == 0 { return Input() }
  var input = input_for(schema, point, fields - 1)
  axis = schema.axes[fields - 1]
  input.put(axis.field.name, axis.value_for(point[fields - 1]))
  input
}

spec fn Axis.value_for(self, code: Int) -> Value {
  require @codes.holds(code)

  if @field.domain is :integers(_) { :integer(code) } else { :category(@names[code]) }
}
