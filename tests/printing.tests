// What a person reads has to say which inputs are meant, whatever the names are.
import rulediff { Condition, Rule, Schema, category_field, compare, one_of }

// Prints the region that changes when a list loses its only rule.
fn printed_region(schema: Schema, when: List<Condition>) -> Text {
  :complete(found) = compare(schema, [Rule { when, outcome: 1 }], []) else panic("it's ample")
  [change] = found.changes else panic("there should be one change")
  "{change.region}"
}

fn printed_countries(names: List<Text>) -> Text {
  countries: List<Text> = ["Korea, Republic of", "Korea", "Republic of", "", "Perú"]
  printed_region(Schema.new([category_field("country", countries)]), [one_of("country", names)])
}

test printed_countries {
  ["Korea", "Perú"]        => `country in [Korea, Perú]`
  ["Korea, Republic of"]   => `country in ["Korea, Republic of"]`
  ["Korea", "Republic of"] => `country in [Korea, "Republic of"]`
  [""]                     => `country in [""]`
}

fn refusal(condition: Condition) -> Text {
  schema = Schema.new([category_field("day", ["sunday"])])
  _ = compare(schema, [Rule { when: [condition], outcome: 1 }], []) catch e { return "{e.cause}" }
  "none"
}

test refusal {
  one_of("day", ["sunday "]) => `day has no category named "sunday "`
  one_of("day", [""])        => `day has no category named ""`
  one_of("day ", ["sunday"]) => `there's no field named "day "`
}
