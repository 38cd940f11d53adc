// The possible inputs, and how each is numbered as a point for the search.
part of rulediff

pub data Field { name: Text, domain: Domain }

pub type Domain = integers(Range) | categories(List<Text>)

// A field that holds an integer from low to high, including both.
pub fn integer_field(name: Str, low: Int, high: Int) -> Field {
  claim result.name == name and result.domain is :integers(_)
  claim every value: Value {
    result.allows(value) == (value is :integer(number) and low <= number <= high)
  }

  Field { name, domain: :integers(Range { low, high }) }
}

// A field that holds one of these names. A name that's listed twice counts once.
pub fn category_field(name: Str, take categories: List<Text>) -> Field {
  claim result.name == name and result.domain is :categories(_)
  claim every value: Value {
    result.allows(value) == (value is :category(category) and (old categories).has(category))
  }

  Field { name, domain: :categories(categories) }
}

pub type Value = integer(Int) | category(Text)

Value is Shown {
  fn text(self) -> Text {
    match self {
      :integer(number) => "{number}"
      :category(name) => name
    }
  }
}

// A value for each field, by the field's name.
pub type Input = Map<Text, Value>

pub spec fn Field.allows(self, value: Value) -> Bool {
  match value {
    :integer(number) => @domain is :integers(range) and range.low <= number <= range.high
    :category(name) => @domain is :categories(names) and names.has(name)
  }
}

pub spec fn Field.has_values(self) -> Bool {
  match @domain {
    :integers(range) => range.low <= range.high
    :categories(names) => not names.is_empty()
  }
}

pub type SchemaError = repeated_field(Text) | field_has_no_values(Text)

SchemaError is Shown {
  fn text(self) -> Text {
    match self {
      :repeated_field(name) => "two fields are named {name_text(name)}"
      :field_has_no_values(name) => "the field {name_text(name)} has no possible values"
    }
  }
}

// The fields of an input. Every combination of their values is a possible input.
pub type Schema {
  axes: Frozen<List<Axis>>,

  // A summary goes by this, since it only needs a report's schema to have the same inputs in the
  // same order. A category that's listed twice is in it once.
  inputs_hash: Hash,

  // `==` goes by this. It has every category as it was listed, so (a, b, a) differs from (a, b).
  declaration_hash: Hash,
}
  claim every j in 0..@axes.size {
    every i in 0..j { @axes[i].field.name != @axes[j].field.name }
  }

  claim every axis in @axes.value { not axis.codes.is_empty() }

// Schemas are equal if they were declared alike, down to any category that's listed twice.
pub Schema is Equal {
  fn equals(self, other: Schema) -> Bool { @declaration_hash == other.declaration_hash }
}

// A field with no values is refused, since there would be no inputs, and every edit would look
// safe.
pub fn Schema.new(fields: [Field]) -> Schema fails SchemaError {
  claim succeeds
    == (fields.all_distinct(field => field.name) and every field in fields { field.has_values() })
  claim if fails :repeated_field(name) { fields.count(field => field.name == name) >= 2 }
  claim if fails :field_has_no_values(name) {
    any field in fields { field.name == name and not field.has_values() }
  }

  claim if succeeds {
    every condition: Condition {
      result.understands([condition]) == any field in fields {
        field.name == condition.field and field.understands(condition.test)
      }
    }
  }

  claim if succeeds {
    every input: Input {
      result.allows(input)
        == every field in fields { input.get(field.name) is some(value) and field.allows(value) }
    }
  }

  var axes = List<Axis>()
  for at, field in fields {
    invariant axes.size == at and every i in 0..at { axes[i].field == fields[i] }

    if axes.any(axis => axis.field.name == field.name) { fail :repeated_field(field.name) }
    axis = Axis.new(field)
    if axis.codes.is_empty() { fail :field_has_no_values(field.name) }
    axes.push(axis)
  }

  inputs_hash = hash_of(axes, with_repeats: false)
  declaration_hash = hash_of(axes, with_repeats: true)
  Schema { axes: Frozen.of(axes), inputs_hash, declaration_hash }
}

// A hash of the fields and their values, in order. Comparing axes would go through every category,
// even if two schemas share them, which is too slow to do for each region of a report.
type Hash = [u8; 32]

fn hash_of(axes: [Axis], with_repeats: Bool) -> Hash {
  var spelling = List<u8>()
  for axis in axes {
    spell(edit spelling, axis.field.name)
    names = if with_repeats and axis.field.domain is :categories(all) { all } else { axis.names }
    spelling.put_le64(u64(names.size))
    for name in names { spell(edit spelling, name) }
    if axis.field.domain is :integers(range) { spell(edit spelling, "{range.low} {range.high}") }
  }

  sha256.sha256(spelling)
}

// The length says where the text ends. Without it, (ab, c) and (a, bc) would have the same hash.
fn spell(edit spelling: List<u8>, text: Str) {
  spelling.put_le64(u64(text.size))
  spelling.extend(text)
}

pub spec fn Schema.field_count(self) -> Int { @axes.size }

// Whether the input is a possible one.
pub spec fn Schema.allows(self, input: Input) -> Bool {
  every axis in @axes.value {
    input.get(axis.field.name) is some(value) and axis.field.allows(value)
  }
}

// Whether the point stands for the input.
spec fn Schema.encodes(self, input: Input, point: [Int]) -> Bool {
  point.size == @axes.size and every at, axis in @axes.value {
    input.get(axis.field.name) is some(value) and axis.code_of(value) == point[at]
  }
}

// Returns none if the input isn't a possible one.
fn Schema.point_of(self, input: Input) -> Point? {
  claim (result is not none) == @allows(input)
  claim if result is some(point) { @encodes(input, point) }

  var point = Point()
  for axis in @axes.value { point.push(try axis.code_of(try input.get(axis.field.name))) }
  point
}

fn Schema.input_at(self, point: [Int]) -> Input {
  proved require @everything().holds(point)
  claim @allows(result) and @encodes(result, point)

  var input = Input()
  for at, axis in @axes.value {
    invariant every i in 0..at {
      input.get(@axes[i].field.name) == @axes[i].value_of(point[i])
    }

    input[axis.field.name] = axis.value_of(point[at])
  }

  input
}

// The block of all possible inputs.
fn Schema.everything(self) -> Block {
  claim every input: Input {
    every point: Point {
      if @encodes(input, point) { result.holds(point) }
    }
  }

  Block { sides: @axes.map(axis => axis.codes) }
}

// A field whose values are numbered. An integer is its own code, and a category's code is its
// position in `names`.
type Axis { field: Field, codes: IntSet, names: List<Text>, positions: Map<Text, Size> }
  claim every at, name in @names { @positions.get(name) == at }
  claim every name, at in @positions { at < @names.size and @names[at] == name }
  claim match @field.domain {
    :integers(range) => @names.is_empty()
      and every code: Int { @codes.holds(code) == (range.low <= code <= range.high) }
    :categories(names) => (every name: Text { @positions.has(name) == names.has(name) })
      and every code: Int { @codes.holds(code) == (0 <= code < @names.size) }
  }

fn Axis.new(field: Field) -> Axis {
  claim result.field == field
  claim result.codes.is_empty() != field.has_values()

  match field.domain {
    :integers(range) => Axis { field, codes: IntSet.of([range]), names: [], positions: Map() }
    :categories(listed) => {
      var names = List<Text>(), positions = Map<Text, Size>()
      for name in listed {
        if positions.has(name) { continue }
        positions[name] = names.size
        names.push(name)
      }

      prove if listed.first() is some(first) { positions.has(first) and names.size > 0 }
      Axis { field, codes: IntSet.of([Range { low: 0, high: names.size - 1 }]), names, positions }
    }
  }
}

// Returns none if the field doesn't allow the value.
fn Axis.code_of(self, value: Value) -> Int? {
  claim (result is not none) == @field.allows(value)
  claim if result is some(code) { @codes.holds(code) and @value_of(code) == value }

  match value {
    :integer(number) => if @field.domain is :integers(range) and range.low <= number <= range.high {
      number
    } else {
      none
    }
    :category(name) => try @positions.get(name)
  }
}

fn Axis.value_of(self, code: Int) -> Value {
  proved require @codes.holds(code)

  if @field.domain is :integers(_) { :integer(code) } else { :category(@names[code]) }
}
