// `==` on the values that hold a schema. Each region has one, so it's compared very many times.
import rulediff {
  Field, Report, Rule, Schema, category_field, check_edit, compare, integer_field, one_of,
}

fn postcodes(last: Str) -> Schema {
  Schema.new([category_field("postcode", List.filled_by(100_000, n => "p{n}") + ["{last}"])])
}

// Going through all the postcodes each time would take 10^10 steps here, and the test would run out
// of time.
test "no test of equality goes through a field's categories" {
  last = each("end", "another end")
  (ours, theirs, are_alike) = (postcodes("end"), postcodes(last), last == "end")
  rules = [Rule<Int> { when: [one_of("postcode", ["p7"])], outcome: 1 }]
  reports = (compare(ours, [], rules), compare(theirs, [], rules))
  verdicts = (check_edit(ours, [], rules, []), check_edit(theirs, [], rules, []))
  (:complete(first), :complete(second)) = reports else panic("the budget is ample")
  for _ in 0..100_000 {
    expect [
      ours == theirs,
      first.changes[0].region == second.changes[0].region,
      first.changes[0] == second.changes[0],
      reports.0 == reports.1,
      verdicts.0 == verdicts.1,
    ] == [are_alike; 5]
  }
}

test "schemas and their reports are equal just if their fields were declared alike" {
  fields: List<Field> = [
    integer_field("a", 0, 1),
    integer_field("b", 0, 1),
    integer_field("a", 1, 123),
    integer_field("a", 11, 23),
    category_field("a", ["0 1"]),
    category_field("a", ["x", "y"]),
    category_field("a", ["y", "x"]),
    category_field("a", ["xy", ""]),
    category_field("a", ["x", "y", "x"]),
    category_field("a", ["x", "y", "y"]),
    category_field("ax", ["y"]),
  ]

  more = integer_field("c", 0, 1)
  var declarations: List<List<Field>> = [[]]
  for field in fields { declarations.append([[field], [field, more], [more, field]]) }

  rules = [Rule<Int> { outcome: 1 }]
  for a in declarations {
    for b in declarations {
      (ours, theirs) = (Schema.new(a), Schema.new(b))
      expect (ours == theirs) == (a == b)
      expect (compare(ours, [], rules) == compare(theirs, [], rules)) == (a == b)
    }
  }
}
