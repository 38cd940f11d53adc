fn parcels() -> Schema {
  Schema.new([
    integer_field("grams", 1, 30_000),
    category_field("zone", ["home", "europe", "asia", "america"]),
  ])
}

fn parcel(grams: Int, zone: Str) -> Input {
  Map.of_pairs([("grams", Value.integer(grams)), ("zone", Value.category(zone))])
}

test "a schema needs distinct fields that each have a value" {
  expect Schema.new([integer_field("a", 0, 1), category_field("a", ["x"])]) fails :repeated_field(
    "a"
  )
  expect Schema.new([integer_field("a", 1, 0)]) fails :field_has_no_values("a")
  expect Schema.new([category_field("a", [])]) fails :field_has_no_values("a")
}

test "a category that's listed twice counts once" {
  expect "{Schema.new([category_field("a", ["x", "y", "x"])]).everything().count()}" == "2"
}

test "only a possible input has a point" {
  schema = parcels()
  expect schema.point_of(parcel(7, "asia")) == [7, 2]
  expect schema.input_at([7, 2]) == parcel(7, "asia")
  expect schema.point_of(each(parcel(0, "asia"), parcel(7, "mars"), Input())) is none
}

fn count_matching(conditions: [Condition]) -> Text { "{parcels().block_of(conditions).count()}" }

test "conditions select the possible inputs that meet them all" {
  expect count_matching([]) == "120000"
  expect count_matching([between("grams", 11, 20), one_of("zone", ["asia", "home", "asia"])])
    == "20"
  expect count_matching([at_most("grams", 10), none_of("zone", ["asia"])]) == "30"
  expect count_matching([at_least("grams", 29_991), at_most("grams", 29_992)]) == "8"
  expect count_matching([
    in_ranges("grams", [Range { low: 5, high: 9 }, Range { low: -3, high: 6 }]),
  ]) == "36"
  expect count_matching([each(at_least("grams", 30_001), one_of("zone", []))]) == "0"
}

fn complaint(condition: Condition) -> Text {
  _ = parcels().block_of([condition]) catch e { return "{e}" }
  "none"
}

test complaint {
  at_most("gram", 1)        => "there's no field named gram"
  none_of("zone", ["mars"]) => "zone has no category named mars"
  at_most("zone", 1)        => "the test of zone is for the other kind of field"
  one_of("grams", [])       => "the test of grams is for the other kind of field"
  between("grams", 9, 5)    => "the range of grams from 9 to 5 is backwards"
}

fn region_of(conditions: [Condition]) -> Region {
  Region { schema: parcels(), block: parcels().block_of(conditions) }
}

test "a region has an example, a count and a description" {
  region =
    region_of([at_most("grams", 9), at_least("grams", 5), one_of("zone", ["america", "europe"])])
  expect region.example() == parcel(5, "europe") and "{region.count()}" == "10"
  expect region.conditions() == [between("grams", 5, 9), one_of("zone", ["europe", "america"])]
  expect region.has(parcel(9, "america"))
  expect not region.has(each(parcel(10, "america"), parcel(9, "asia"), parcel(9, "mars"), Input()))
}

test "a description leaves out whole fields, and takes the shorter list of categories" {
  expect "{region_of([at_least("grams", 0)])}" == "any input"
  expect "{region_of([one_of("zone", ["home", "asia", "america"])])}" == "zone not in [europe]"
  weights = in_ranges("grams", [Range { low: 9, high: 9 }, Range { low: 1, high: 4 }])
  expect "{region_of([one_of("zone", ["home"]), weights])}"
    == "grams in [1 to 4, 9] and zone in [home]"
}

test "a region suits a schema with the same fields and values, in the same order" {
  zones: List<Text> = ["home", "europe", "asia", "america"]
  (grams, zone) = (integer_field("grams", 1, 30_000), category_field("zone", zones))
  region = region_of([at_most("grams", 3), one_of("zone", ["europe"])])
  expect region.suits(Schema.new([grams, zone]))
  expect region.suits(Schema.new([grams, category_field("zone", zones + zones)]))

  others: List<List<Field>> = [
    [grams],
    [zone, grams],
    [grams, zone, integer_field("till", 0, 0)],
    [integer_field("grams", 1, 29_999), zone],
    [integer_field("grams", 0, 30_000), zone],
    [integer_field("gram", 1, 30_000), zone],
    [grams, integer_field("zone", 0, 3)],
    [grams, category_field("zone", zones.reversed())],
    [grams, category_field("zone", ["home", "europe", "asi", "aamerica"])],
  ]

  for fields in others { expect not region.suits(Schema.new(fields)) }
}
