// What a rule asks of an input.
part of rulediff

pub data Condition { field: Text, test: Test }

pub type Test = in_ranges(List<Range>) | one_of(List<Text>) | none_of(List<Text>)

Condition is Shown {
  fn text(self) -> Text {
    field = name_text(@field)
    match @test {
      :in_ranges(ranges) => "{field} in [{ranges.map(range_text).join(", ")}]"
      :one_of(names) => "{field} in [{names.map(name => name_text(name)).join(", ")}]"
      :none_of(names) => "{field} not in [{names.map(name => name_text(name)).join(", ")}]"
    }
  }
}

// Quotes a name unless it's one word, so that a reader can see where it starts and ends.
fn name_text(name: Str) -> Text {
  if name.is_empty() or name.chars.any(breaks_word) { json.quote(name) } else { name }
}

fn breaks_word(c: Char) -> Bool {
  c.is_space() or c.is_unsafe_to_print() or c is ',' | '[' | ']' | '"'
}

fn range_text(range: Range) -> Text {
  if range.low == range.high { "{range.low}" } else { "{range.low} to {range.high}" }
}

// The field is from low to high, including both.
pub fn between(field: Str, low: Int, high: Int) -> Condition {
  claim result.field == field
  claim every value: Value {
    result.test.passes(value) == (value is :integer(number) and low <= number <= high)
  }

  claim every each: Field {
    each.understands(result.test) == (each.domain is :integers(_) and low <= high)
  }

  in_ranges(field, [Range { low, high }])
}

pub fn at_least(field: Str, low: Int) -> Condition {
  claim result.field == field
  claim every value: Value {
    result.test.passes(value) == (value is :integer(number) and number >= low)
  }

  claim every each: Field {
    each.understands(result.test) == (each.domain is :integers(_))
  }

  between(field, low, Int.max_value())
}

pub fn at_most(field: Str, high: Int) -> Condition {
  claim result.field == field
  claim every value: Value {
    result.test.passes(value) == (value is :integer(number) and number <= high)
  }

  claim every each: Field {
    each.understands(result.test) == (each.domain is :integers(_))
  }

  between(field, Int.min_value(), high)
}

// The field is in any of the ranges, which may overlap.
pub fn in_ranges(field: Str, take ranges: List<Range>) -> Condition {
  claim result.field == field
  claim every value: Value {
    result.test.passes(value)
      == (value is :integer(number)
        and any range in old ranges { range.low <= number <= range.high })
  }

  claim every each: Field {
    each.understands(result.test)
      == (each.domain is :integers(_) and every range in old ranges { range.low <= range.high })
  }

  Condition { field, test: :in_ranges(ranges) }
}

pub fn one_of(field: Str, take categories: List<Text>) -> Condition {
  claim result.field == field
  claim every value: Value {
    result.test.passes(value) == (value is :category(name) and (old categories).has(name))
  }

  claim every each: Field { each.understands(result.test) == each.knows(old categories) }

  Condition { field, test: :one_of(categories) }
}

pub fn none_of(field: Str, take categories: List<Text>) -> Condition {
  claim result.field == field
  claim every value: Value {
    result.test.passes(value) == (value is :category(name) and not (old categories).has(name))
  }

  claim every each: Field { each.understands(result.test) == each.knows(old categories) }

  Condition { field, test: :none_of(categories) }
}

pub spec fn Test.passes(self, value: Value) -> Bool {
  match self {
    :in_ranges(ranges) => value is :integer(number)
      and any range in ranges { range.low <= number <= range.high }
    :one_of(names) => value is :category(name) and names.has(name)
    :none_of(names) => value is :category(name) and not names.has(name)
  }
}

// An input has to meet all the conditions, so an empty list matches every input.
pub spec fn matches(conditions: [Condition], input: Input) -> Bool {
  every condition in conditions {
    input.get(condition.field) is some(value) and condition.test.passes(value)
  }
}

// Each of these is most likely a slip, which would hide a rule from the comparison if it were taken
// to match nothing.
pub type Problem = unknown_field | unknown_category(Text) | wrong_kind | backwards_range(Range)

pub data BadCondition { field: Text, problem: Problem }

BadCondition is Shown {
  fn text(self) -> Text {
    field = name_text(@field)
    match @problem {
      :unknown_field => "there's no field named {field}"
      :unknown_category(name) => "{field} has no category named {name_text(name)}"
      :wrong_kind => "the test of {field} is for the other kind of field"
      :backwards_range(range) =>
        "the range of {field} from {range.low} to {range.high} is backwards"
    }
  }
}

pub spec fn Field.understands(self, test: Test) -> Bool {
  match test {
    :in_ranges(ranges) => @domain is :integers(_)
      and every range in ranges { range.low <= range.high }
    :one_of(names) | :none_of(names) => @knows(names)
  }
}

// Whether this is a field of categories that has all the names.
pub spec fn Field.knows(self, names: [Text]) -> Bool {
  @domain is :categories(known) and every name in names { known.has(name) }
}

pub spec fn Schema.understands(self, conditions: [Condition]) -> Bool {
  every condition in conditions {
    any axis in @axes.value {
      axis.field.name == condition.field and axis.field.understands(condition.test)
    }
  }
}

// Whether the field really has this problem with the test.
pub spec fn Field.has_problem(self, test: Test, problem: Problem) -> Bool {
  match problem {
    :unknown_field => false
    :wrong_kind => (test is :in_ranges(_)) != (@domain is :integers(_))
    :backwards_range(range) =>
      test is :in_ranges(ranges) and ranges.has(range) and range.low > range.high
    :unknown_category(name) =>
      test is :one_of(names) | :none_of(names) and names.has(name) and not @allows(:category(name))
  }
}

// Whether one of the conditions really has the fault.
pub spec fn Schema.has_fault(self, conditions: [Condition], fault: BadCondition) -> Bool {
  any condition in conditions {
    condition.field == fault.field
      and match @axes.first_where(axis => axis.field.name == fault.field) {
        some(axis) => axis.field.has_problem(condition.test, fault.problem)
        none => fault.problem is :unknown_field
      }
  }
}

// The block of the possible inputs that meet all the conditions.
fn Schema.block_of(self, conditions: [Condition]) -> Block fails BadCondition {
  claim succeeds == @understands(conditions)
  claim if fails fault { @has_fault(conditions, fault) }
  claim if succeeds {
    every point: Point {
      if result.holds(point) { @everything().holds(point) }
    }
  }

  claim if succeeds {
    every input: Input {
      every point: Point {
        if @encodes(input, point) { result.holds(point) == matches(conditions, input) }
      }
    }
  }

  var block = @everything()
  for done, condition in conditions {
    invariant every input: Input {
      every point: Point {
        if @encodes(input, point) { block.holds(point) == matches(conditions[..done], input) }
      }
    }

    at = @axes.find_where(axis => axis.field.name == condition.field)
      else fail BadCondition { field: condition.field, problem: :unknown_field }
    codes = @axes[at].codes_passing(condition.test) catch problem {
      fail BadCondition { field: condition.field, problem }
    }

    block.restrict(at, codes)
  }

  block
}

fn Axis.codes_passing(self, test: Test) -> IntSet fails Problem {
  claim succeeds == @field.understands(test)
  claim if fails problem { @field.has_problem(test, problem) }
  claim if succeeds {
    every code: Int {
      if @codes.holds(code) { result.holds(code) == test.passes(@value_of(code)) }
    }
  }

  match test {
    :in_ranges(ranges) => {
      if @field.domain is not :integers(_) { fail :wrong_kind }
      if ranges.first_where(range => range.low > range.high) is some(range) {
        fail :backwards_range(range)
      }

      IntSet.of(ranges)
    }
    :one_of(names) => @codes_named(names)
    :none_of(names) => @codes.difference(@codes_named(names))
  }
}

fn Axis.codes_named(self, names: [Text]) -> IntSet fails Problem {
  claim succeeds == @field.knows(names)
  claim if succeeds {
    every code in 0..@names.size { result.holds(code) == names.has(@names[code]) }
  }

  if @field.domain is not :categories(_) { fail :wrong_kind }
  var ranges = List<Range>()
  for done, name in names {
    invariant every code in 0..@names.size {
      int_set.covered(ranges, code) == names[..done].has(@names[code])
    }

    code = @positions.get(name) else fail :unknown_category(name)
    ranges.push(Range { low: code, high: code })
  }

  IntSet.of(ranges)
}
