// The sets of inputs that a report lists.
part of rulediff

// A set of possible inputs that a list of conditions describes. It's never empty.
pub type Region { block: Block, schema: Schema }
  claim @block.sides.size == @schema.axes.size and not @block.is_empty()
  claim every point: Point {
    if @block.holds(point) { @schema.everything().holds(point) }
  }

// Two regions are equal if they have the same inputs, and their schemas were declared alike.
pub Region is Equal

// Whether the region is a set of this schema's inputs.
pub spec fn Region.is_of(self, schema: Schema) -> Bool { identical(@schema, schema) }

// The hashes settle this. The sides are checked too, since a proof can't rely on a hash.
fn Region.suits(self, schema: Schema) -> Bool {
  claim if @is_of(schema) { result } by {
    prove every at, side in @block.sides {
      every code: Int {
        if side.holds(code) { @schema.axes[at].codes.holds(code) }
      }
    } by {
      prove @block.holds(@block.corner_at(at, code))
    }
  }

  claim if result { fits(@block, schema) }

  if @schema.inputs_hash != schema.inputs_hash or @block.sides.size != schema.axes.size {
    return false
  }

  for at, axis in schema.axes.value {
    if not @block.sides[at].is_within(axis.codes) { return false }
  }

  true
}

pub spec fn Region.holds(self, input: Input) -> Bool {
  every at, axis in @schema.axes.value {
    input.get(axis.field.name) is some(value)
      and axis.code_of(value) is some(code)
      and @block.sides[at].holds(code)
  }
}

// An input that lacks a field, or has a value that the schema doesn't allow, is in no region.
pub fn Region.has(self, input: Input) -> Bool {
  claim result == @holds(input)

  @schema.point_of(input) is some(point) and @block.has(point)
}

// The input with the region's lowest integer and earliest category in each field.
pub fn Region.example(self) -> Input {
  claim @holds(result)

  @schema.input_at(@block.corner())
}

// The number of inputs in the region.
pub fn Region.count(self) -> Nat {
  claim result.value() == block.volume(@block.sides)
  claim every census: Census {
    if census.is_of(@schema) { result.value() == census.count_in(self) }
  } by {
    if census.is_of(@schema) { region_is_counted(self, census) }
  }

  @block.count()
}

// Describes the region, with a condition for each field that it narrows. They can be used as a
// rule's conditions, or as an intended region.
pub fn Region.conditions(self) -> List<Condition> {
  claim @schema.understands(result)
  claim every input: Input {
    if @schema.allows(input) { matches(result, input) == @holds(input) }
  }

  var conditions = List<Condition>()
  for at, axis in @schema.axes.value {
    invariant every input: Input {
      if @schema.allows(input) {
        matches(conditions, input) == every done, each in @schema.axes[..at] {
          input.get(each.field.name) is some(value)
            and each.code_of(value) is some(code)
            and @block.sides[done].holds(code)
        }
      }
    }

    side = @block.sides[at]
    if axis.codes.is_within(side) { continue }
    conditions.push(Condition { field: axis.field.name, test: axis.test_for(side) })
  }

  conditions
}

fn Axis.test_for(self, codes: IntSet) -> Test {
  claim @field.understands(result)
  claim every code: Int {
    if @codes.holds(code) { result.passes(@value_of(code)) == codes.holds(code) }
  }

  if @field.domain is :integers(_) { return :in_ranges(codes.ranges) }
  (inside, outside) = (@codes.intersection(codes), @codes.difference(codes))
  if inside.count() <= outside.count() {
    :one_of(@names_of(inside))
  } else {
    :none_of(@names_of(outside))
  }
}

fn Axis.names_of(self, codes: IntSet) -> List<Text> {
  proved require every code: Int {
    if codes.holds(code) { 0 <= code < @names.size }
  }

  claim every name: Text {
    result.has(name) == (@positions.get(name) is some(code) and codes.holds(code))
  }

  var names = List<Text>()
  for done, range in codes.ranges {
    invariant every name: Text {
      names.has(name)
        == (@positions.get(name) is some(code) and int_set.covered(codes.ranges[..done], code))
    }

    prove codes.holds(range.low) and codes.holds(range.high)
    names.extend(@names[range.low..=range.high])
  }

  names
}

Region is Shown {
  fn text(self) -> Text {
    conditions = @conditions()
    if conditions.is_empty() { "any input" } else { conditions.map(each => "{each}").join(" and ") }
  }
}
