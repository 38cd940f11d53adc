// Moves, deletes and inserts one of 100,000 tiers, with the default budget.
import rulediff {
  Report, Rule, Schema, at_least, at_most, between, check_edit, compare, integer_field,
}
import ./support/checks { check, check_change, whole }

const size = 100_000

fn parcels() -> Schema { Schema.new([integer_field("grams", 1, 1_000_000)]) }

fn tiers() -> List<Rule<Int>> {
  List.filled_by(size, i => Rule<Int> { when: [at_most("grams", 10 * i + 10)], outcome: i })
}

fn check_only_change(report: Report<Int>, inputs: Int, expected: Str) {
  check_change(whole(expected, report, 1, inputs).changes[0], expected)
}

fn move_a_limit() {
  var after = tiers()
  after[50_000].when = [at_most("grams", 500_009)]
  report = compare(parcels(), tiers(), after)
  check_only_change(report, 1, "grams in [500010]: rule 50000 (50000) to rule 50001 (50001)")

  verdict = check_edit(parcels(), tiers(), after, [[between("grams", 500_010, 500_010)]])
  check("the move is confined", verdict is :confined)
  check("the move escapes", check_edit(parcels(), tiers(), after, []) == :escapes(report))
}

fn without(rules: [Rule<Int>], at: Size) -> List<Rule<Int>> { rules[..at] + rules[at + 1..] }

fn delete_and_insert_a_tier() {
  check_only_change(
    compare(parcels(), tiers(), without(tiers(), 50_000)),
    10,
    "grams in [500001 to 500010]: rule 50000 (50000) to rule 50000 (50001)",
  )
  check_only_change(
    compare(parcels(), without(tiers(), 50_000), tiers()),
    10,
    "grams in [500001 to 500010]: rule 50000 (50001) to rule 50000 (50000)",
  )
  check_only_change(
    compare(parcels(), tiers(), without(tiers(), 0)),
    10,
    "grams in [1 to 10]: rule 0 (0) to rule 0 (1)",
  )

  floors =
    List.filled_by(size, i => Rule<Int> { when: [at_least("grams", 999_991 - 10 * i)], outcome: i })
  check_only_change(
    compare(parcels(), floors, without(floors, 50_000)),
    10,
    "grams in [499991 to 500000]: rule 50000 (50000) to rule 50000 (50001)",
  )
}

fn main() {
  move_a_limit()
  delete_and_insert_a_tier()
}
