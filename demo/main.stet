// Reviews an edit of a shipping price table. The edit is only meant to make light parcels to Europe
// cheaper, but its new line went in too high up.
import rulediff {
  Condition, Findings, Report, Rule, Schema, Winner, at_least, at_most, category_field, check_edit,
  compare, integer_field, none_of, one_of,
}

type Shipping = cents(Int) | refused

fn describe(winner: Winner<Shipping>?) -> Text {
  rule = winner else return "no rule matches"
  outcome = match rule.outcome {
    :cents(price) => "{price} cents"
    :refused => "refused"
  }

  "{outcome}, by rule {rule.index + 1} ({rule.name})"
}

fn print_report(report: Report<Shipping>) {
  match report {
    :complete(found) => print_findings(found)
    :incomplete(found) => {
      print_findings(found)
      Console.print("The work budget ran out, so there may be more.")
    }
  }
}

fn print_findings(found: Findings<Shipping>) {
  Console.print("{found.count} inputs change.")
  for change in found.changes {
    Console.print("- {change.region} ({change.count} inputs)")
    Console.print("    was:     {describe(change.before)}")
    Console.print("    now:     {describe(change.after)}")
    Console.print(
      "    example: {change.example.map((field, value) => "{field} = {value}").join(", ")}"
    )
  }
}

fn main() {
  schema = Schema.new([
    integer_field("grams", 1, 30_000),
    category_field("zone", ["home", "europe", "world"]),
    category_field("contents", ["books", "clothes", "batteries"]),
  ])

  before: List<Rule<Shipping>> = [
    Rule {
      name: "no batteries abroad",
      when: [one_of("contents", ["batteries"]), none_of("zone", ["home"])],
      outcome: :refused,
    },
    Rule { name: "heavy", when: [at_least("grams", 10_001)], outcome: :cents(4500) },
    Rule { name: "home", when: [one_of("zone", ["home"])], outcome: :cents(500) },
    Rule { name: "abroad", outcome: :cents(1800) },
  ]

  light_to_europe: List<Condition> = [at_most("grams", 2_000), one_of("zone", ["europe"])]
  offer = Rule<Shipping> { name: "light to Europe", when: light_to_europe, outcome: :cents(900) }
  after = [offer] + before
  print_report(compare(schema, before, after))

  // The offer wasn't meant to let batteries through.
  intended = [light_to_europe + [none_of("contents", ["batteries"])]]
  for (place, rules) in [("first", after), ("second", before[..1] + [offer] + before[1..])] {
    Console.print("\nWith the offer {place}:")
    match check_edit(schema, before, rules, intended) {
      :confined => Console.print("Nothing changes outside the intended region.")
      :undecided => Console.print("The work budget ran out before the edit was checked.")
      :escapes(report) => {
        Console.print("The edit goes beyond the intended region.")
        print_report(report)
      }
    }
  }
}
