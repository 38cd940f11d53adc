// `==` on reports of 100,000 regions, whose schemas have as many categories.
import rulediff { Report, Rule, Schema, category_field, compare, one_of }
import ./support/checks { check }
import ./support/prices { raised }

const size = 100_000

// Declares its own schema, as a report from another day would have.
fn raised_items(last_outcome: Int) -> Report<Int> {
  schema = Schema.new([category_field("item", List.filled_by(size, n => "c{n}"))])
  before = List.filled_by(size, i => Rule<Int> { when: [one_of("item", ["c{i}"])], outcome: i })
  var after = raised(before)
  after[size - 1].outcome = last_outcome
  compare(schema, before, after)
}

fn main() {
  (approved, same, other) = (raised_items(size), raised_items(size), raised_items(-1))
  start = Clock.monotonic()
  check("the same edit gives an equal report", approved == same)
  check("another last outcome doesn't", approved != other)

  // They take well under a second. Going through the categories for each region takes minutes.
  check("two tests of equality take at most 5s", Clock.monotonic() - start <= 5s)
}
