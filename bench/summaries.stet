// Times summaries of long reports, with five records for each rule. Its argument is the number of
// rules.
import random { Rng }
import rulediff {
  Input, Range, Record, Report, Rule, Schema, Value, compare, in_ranges, integer_field,
  summarize_by_bands, summarize_by_outcomes, summarize_by_rules,
}
import /test/support/plain { Edit, Layout, Plan, names }

// Each record is in some region, or mixes the values of several, or they're all the same.
type Spread = listed | mixed | repeated

fn traffic_of(examples: [Input], spread: Spread, records: Size) -> List<Record> {
  var rng = random.new(1)
  List.filled_by(records, _ => {
    var input = copy examples[if spread is :repeated { 0 } else { rng.below(examples.size) }]
    if spread is :mixed {
      for name in names[..input.size] { input[name] = examples[rng.below(examples.size)][name] }
    }

    Record { input, weight: rng.below(10) }
  })
}

fn ms_of<E>(call: fn() fails E) -> Int {
  start = Clock.monotonic()
  call()
  (Clock.monotonic() - start).ms()
}

fn time(title: Str, schema: Schema, report: Report<Int>, traffic: [Record], size: Size) {
  starts = List.filled_by(size, n => n * 40)
  by_rules = ms_of(() => _ = summarize_by_rules(schema, report, traffic))
  by_outcomes = ms_of(() => _ = summarize_by_outcomes(schema, report, traffic))
  by_bands = ms_of(() => _ = summarize_by_bands(schema, report, "x", starts, traffic))
  Console.print("{title}: {by_rules} ms by rules, {by_outcomes} by outcomes, {by_bands} by bands")
}

fn time_edit(title: Str, schema: Schema, before: [Rule<Int>], after: [Rule<Int>], size: Size) {
  report = compare(schema, before, after)
  examples = match report {
    :complete(found) | :incomplete(found) => found.changes.map(change => change.example)
  }

  for spread in Spread.all {
    time(
      "{title}, {examples.size} regions, {spread}",
      schema,
      report,
      traffic_of(examples, spread, 5 * size),
      size,
    )
  }
}

// Reprices 15 by 15 by 15 rules, which each have every 15th value of each field.
fn time_scattered(size: Size) {
  var rng = random.new(1)
  schema = Schema.new(names.map(name => integer_field(name, 0, 299)))
  rules = List.filled_by(3_375, n => Rule<Int> {
    when: List.filled_by(3, at => {
      first = n / 15.pow(at) % 15
      in_ranges(names[at], List.filled_by(20, k => Range {
        low: first + 15 * k,
        high: first + 15 * k,
      }))
    }),
    outcome: n,
  })

  report = compare(schema, rules, raised(rules), budget: 1 << 40)
  traffic = List.filled_by(5 * size, _ => Record {
    input: Map.of(names, name => (name, Value.integer(rng.below(300)))),
    weight: 1,
  })

  time("scattered, {rules.size} regions", schema, report, traffic, size)
}

fn raised(rules: [Rule<Int>]) -> List<Rule<Int>> {
  rules.map(rule => Rule { ..rule, outcome: rule.outcome + 1 })
}

fn main() -> u8 {
  size = Env.args().first()?.to_int() else 0
  if size < 10 {
    Log.line("usage: summaries RULES, where RULES is at least 10")
    return 2
  }

  for layout in Layout.all {
    Edit { schema, before, after, .. } = Plan { layout }.edit_of(size)
    repriced = after[..1] + raised(after[1..=size]) + after[size + 1..]
    time_edit("{layout}, repriced", schema, after, repriced, size)
    time_edit("{layout}, replaced", schema, before, after, size)
  }

  time_scattered(size)
  0
}
