// Price lists that several scripts and benchmarks use.
import rulediff { Rule, between }

// A card of 500 zones by 200 weight bands of 1,000 grams, in the order of the zones.
pub fn zone_card() -> List<Rule<Int>> {
  List.filled_by(100_000, n => {
    (zone, band) = (1 + n / 200, 1 + n % 200)
    Rule<Int> {
      when: [between("zone", zone, zone), between("grams", 1_000 * band - 999, 1_000 * band)],
      outcome: 1_000 * zone + band,
    }
  })
}

pub fn raised(rules: [Rule<Int>]) -> List<Rule<Int>> {
  rules.map(rule => Rule { ..rule, outcome: rule.outcome + 1 })
}
