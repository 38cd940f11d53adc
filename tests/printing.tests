// What a person reads has to say which inputs are meant, whatever the names are.
import json
import rulediff {
  Condition, Field, Input, Region, Rule, Schema, Value, category_field, compare, integer_field,
  none_of, one_of,
}

// The region that changes when a list loses its only rule.
fn changed_region(schema: Schema, when: List<Condition>) -> Region {
  :complete(found) = compare(schema, [Rule { when, outcome: 1 }], []) else panic("it's ample")
  [change] = found.changes else panic("there should be one change")
  change.region
}

fn printed_countries(names: List<Text>) -> Text {
  countries: List<Text> = ["Korea, Republic of", "Korea", "Republic of", "", "Perú"]
  schema = Schema.new([category_field("country", countries)])
  "{changed_region(schema, [one_of("country", names)])}"
}

test printed_countries {
  ["Korea", "Perú"]        => `country in [Korea, Perú]`
  ["Korea, Republic of"]   => `country in ["Korea, Republic of"]`
  ["Korea", "Republic of"] => `country in [Korea, "Republic of"]`
  [""]                     => `country in [""]`
}

test "a region quotes a category, and its example doesn't" {
  schema = Schema.new([category_field("country", ["Korea, Republic of", "Japan"])])
  korea = Rule { when: [one_of("country", ["Korea, Republic of"])], outcome: 1 }
  expect compare(schema, [], [korea]) is :complete(found)
    and found.changes is [change]
    and "{change.region}" == `country in ["Korea, Republic of"]`
    and "{change.example["country"]}" == "Korea, Republic of"
}

fn schema_refusal(fields: [Field]) -> Text {
  _ = Schema.new(fields) catch e { return "{e}" }
  "none"
}

test "a schema's error names the field" {
  expect schema_refusal([integer_field("a", 0, 1), category_field("a", ["x"])])
    == "two fields are named a"
  expect schema_refusal([integer_field("net weight", 1, 0)])
    == `the field "net weight" has no possible values`
}

fn refusal(condition: Condition) -> Text {
  schema = Schema.new([category_field("day", ["sunday"])])
  _ = compare(schema, [Rule { when: [condition], outcome: 1 }], []) catch e { return "{e.cause}" }
  "none"
}

test refusal {
  one_of("day", ["sunday "]) => `day has no category named "sunday "`
  one_of("day", [""])        => `day has no category named ""`
  one_of("day ", ["sunday"]) => `there's no field named "day "`
}

// Names are drawn from the pieces that a printed condition is made of, and from any text.
const marks: List<Text> = ["a", " ", ",", ", ", "[", "]", `"`, `\`, " in [", " not", " and ", "\n"]

type Piece = mark(u8) | text(Text)
type Name = List<Piece> where it.size <= 3

fn spelled(name: Name) -> Text {
  name
    .map(piece => match piece {
      :mark(at) => marks[Int(at) % marks.size]
      :text(text) => text
    })
    .join("")
}

// Reads a printed condition as a person would.
type Reader { rest: Str }

fn Reader.skip(edit self, expected: Str) -> Bool {
  @rest = @rest.strip_prefix(expected) else return false
  true
}

// A name is in quotes, or else it runs up to the first thing that can follow it.
fn Reader.name(edit self, followers: [Str]) -> Text {
  var size = 0
  if @rest.starts_with(`"`) {
    size = 1
    while @rest[size] != '"' {
      size += if @rest[size] == '\\' { 2 } else { 1 }
    }

    quoted = @rest[..=size]
    @rest = @rest[size + 1..]
    return json.decode<Text>(quoted)
  }

  while not followers.any(each => @rest.bytes[size..].starts_with(each)) { size += 1 }
  bare = @rest[..size]
  @rest = @rest[size..]
  bare
}

fn Reader.condition(edit self) -> Condition {
  field = @name([" in [", " not in ["])
  is_negated = @skip(" not")
  expect @skip(" in [")
  var names = List<Text>()
  while not @skip("]") {
    if not names.is_empty() { expect @skip(", ") }
    names.push(@name([",", "]"]))
  }

  if is_negated { none_of(field, names) } else { one_of(field, names) }
}

test "a printed condition is one line, which reads back as itself" (
  field: Name,
  names: List<Name>,
  is_negated: Bool,
) {
  categories = names.map(spelled)
  condition = if is_negated {
    none_of(spelled(field), categories)
  } else {
    one_of(spelled(field), categories)
  }

  printed = "{condition}"
  var reader = Reader { rest: printed }
  expect reader.condition() == condition and reader.rest.is_empty()
  expect not printed.has('\n')
}

// Going through all the postcodes for each region would take 10^10 steps here, and the test would
// run out of time.
test "printing a region doesn't go through all of its field's categories" {
  postcodes = List.filled_by(100_000, n => "p{n}")
  schema = Schema.new([category_field("postcode", postcodes)])
  region = changed_region(schema, [one_of("postcode", ["p7"])])
  for _ in 0..100_000 { expect "{region}" == "postcode in [p7]" }
}

test "reading a region doesn't go through all of its field's categories" {
  postcodes = List.filled_by(100_000, n => "p{n}")
  schema = Schema.new([category_field("postcode", postcodes)])
  few: List<Text> = ["p0", "p500", "p501", "p99999"]
  (condition, example, count) =
    each((one_of("postcode", few), "p0", "4"), (none_of("postcode", few), "p1", "99996"))
  (region, whole) = (changed_region(schema, [condition]), changed_region(schema, []))
  input: Input = Map.of_pairs([("postcode", Value.category(example))])
  for _ in 0..50_000 {
    expect region.conditions() == [condition] and "{region}" == "{condition}"
    expect region.example() == input and region.has(input) and "{region.count()}" == count
    expect region != whole
  }
}
