fn parcels() -> Schema {
  Schema.new([
    integer_field("grams", 1, 30_000),
    category_field("zone", ["home", "europe", "asia", "america"]),
  ])
}

fn parcel(grams: Int, zone: Str) -> Input {
  Map.of_pairs([("grams", Value.integer(grams)), ("zone", Value.category(zone))])
}

test "a schema needs distinct fields that each have a value" {
  expect Schema.new([integer_field("a", 0, 1), category_field("a", ["x"])]) fails :repeated_field(
    "a"
  )
  expect Schema.new([integer_field("a", 1, 0)]) fails :field_has_no_values("a")
  expect Schema.new([category_field("a", [])]) fails :field_has_no_values("a")
}

test "a category that's listed twice counts once" {
  expect "{Schema.new([category_field("a", ["x", "y", "x"])]).everything().count()}" == "2"
}

test "only a possible input has a point" {
  schema = parcels()
  expect schema.point_of(parcel(7, "asia")) == [7, 2]
  expect schema.input_at([7, 2]) == parcel(7, "asia")
  expect schema.point_of(each(parcel(0, "asia"), parcel(7, "mars"), Input())) is none
}
