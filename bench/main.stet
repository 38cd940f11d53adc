// Times comparisons of large made-up tables. Its argument is the number of rules in each.
import random { Rng }
import rulediff { Condition, Rule, Schema, between, category_field, compare, integer_field, one_of }

const countries = List.filled_by(200, n => "c{n}")
const methods: List<Text> = ["post", "courier", "freight", "pickup"]

fn span(edit rng: Rng, field: Str, end: Int, widest: Int) -> Condition {
  low = rng.below(end)
  between(field, low, low + 1 + rng.below(widest))
}

// Prices over five fields. Each rule overlaps about one in a hundred of the others.
fn price_rule(edit rng: Rng) -> Rule<Int> {
  var when = [span(edit rng, "grams", 30_000, 6_000), span(edit rng, "cents", 100_000, 20_000)].map(
    each => each
  )
  if rng.below(2) == 0 { when.push(span(edit rng, "day", 365, 120)) }
  if rng.below(2) == 0 {
    when.push(one_of("method", [methods[rng.below(methods.size)]]))
  }

  if rng.below(4) != 0 {
    when.push(
      one_of("country", List.filled_by(1 + rng.below(8), _ => countries[rng.below(countries.size)]))
    )
  }

  Rule { when, outcome: rng.below(1000) }
}

// The same rule as two, cut along its first condition.
fn halves(rule: Rule<Int>) -> List<Rule<Int>> {
  first = rule.when.first() else return [rule]
  :in_ranges([range]) = first.test else return [rule]
  middle = (range.low + range.high) / 2
  [between(first.field, range.low, middle), between(first.field, middle + 1, range.high)].map(
    half => Rule { ..rule, when: [half] + rule.when[1..] }
  )
}

fn time(title: Str, schema: Schema, before: [Rule<Int>], after: [Rule<Int>]) {
  start = Clock.monotonic()
  summary = match compare(schema, before, after) {
    :complete(found) => "complete, {found.changes.size} regions"
    :incomplete(found) => "incomplete, {found.changes.size} regions"
  }

  Console.print("{title}: {summary}, in {(Clock.monotonic() - start).ms()} ms")
}

fn time_edits(kind: Str, schema: Schema, rules: List<Rule<Int>>) {
  default = Rule { outcome: -1 }
  before = rules + [default]
  time("{kind}, no edit", schema, before, before)

  var after = copy before
  for at in 0..10 { after[at * rules.size / 10].outcome += 1 }
  time("{kind}, ten outcomes changed", schema, before, after)

  after = copy before
  for at in 0..5 { after.swap(at * rules.size / 10, (at + 5) * rules.size / 10) }
  time("{kind}, five swaps", schema, before, after)
  time("{kind}, first rule removed", schema, before, before[1..])
  time("{kind}, every rule halved", schema, before, before.flat_map(halves))
  time("{kind}, reversed", schema, before, rules.reversed() + [default])
  time("{kind}, default changed", schema, before, rules + [Rule { outcome: -2 }])
}

fn main() -> u8 {
  size = Env.args().first()?.to_int() else 0
  if size < 10 {
    Log.line("usage: bench RULES, where RULES is at least 10")
    return 2
  }

  var rng = random.new(1)
  prices = Schema.new([
    integer_field("grams", 0, 30_000),
    integer_field("cents", 0, 100_000),
    integer_field("day", 0, 365),
    category_field("method", methods),
    category_field("country", countries),
  ])
  time_edits("prices", prices, List.filled_by(size, _ => price_rule(edit rng)))

  // Address prefixes, longest first, as a router tries them.
  routes = List.filled_by(size, at => {
    width = 1 << (8 + 8 * at / size)
    low = rng.below((1 << 32) / width) * width
    Rule<Int> { when: [between("address", low, low + width - 1)], outcome: rng.below(16) }
  })

  time_edits("routes", Schema.new([integer_field("address", 0, (1 << 32) - 1)]), routes)
  0
}
