// A few edits of a list of "up to" or "from" rules get a whole answer, in steps that are in
// proportion to its length.
import random
import rulediff {
  Change, Rule, Schema, at_least, at_most, between, check_edit, compare, integer_field,
}

const size = 2_000

// That's a fiftieth of the steps a rule that the default budget has for a list of 100,000.
const budget = 200 * size

// The limits begin a little below 0, and end a little above this.
const heaviest = 3_800

data Tier { limit: Int, price: Int }

// A list of "from" rules is the mirror image of one of "up to" rules.
type Kind = up_to | from

fn Kind.grams_at(self, distance: Int) -> Int {
  if self is :up_to { distance } else { heaviest - distance }
}

fn Kind.rules_of(self, tiers: [Tier]) -> List<Rule<Int>> {
  tiers.map(tier => {
    limit = @grams_at(tier.limit)
    condition = if self is :up_to { at_most("grams", limit) } else { at_least("grams", limit) }
    Rule<Int> { when: [condition], outcome: tier.price }
  })
}

type Action = move | delete | insert
type Spot = first | last | anywhere
type Edits = List<(Action, Spot)> where 1 <= it.size <= 3

// Neighbors may have the same limit.
fn edited_tiers(seed: u32, edits: Edits) -> (List<Tier>, List<Tier>) {
  var rng = random.new(seed), before = List<Tier>()
  for price in 0..size {
    before.push(Tier { limit: (before.last()?.limit else -3) + rng.below(5), price })
  }

  var after = copy before
  for (action, spot) in edits {
    places = after.size + Int(action is :insert)
    at = match spot {
      :first => 0
      :last => places - 1
      :anywhere => rng.below(places)
    }

    price = if action is :insert { -1 } else { after.remove(at).price }
    if action is :delete { continue }
    low = after.get(at - 1)?.limit else -3
    high = after.get(at)?.limit else (low + 5)
    after.insert(at, Tier { limit: low + rng.below(high - low + 1), price })
  }

  (before, after)
}

fn price_at(tiers: [Tier], distance: Int) -> Int? {
  tiers.get(tiers.partition_point(tier => tier.limit < distance))?.price
}

// Each of the change's inputs, with its old and new price.
fn inputs_of(change: Change<Int>) -> List<(Int, Int?, Int?)> {
  :in_ranges([range]) = change.region.conditions()[0].test else panic("a tier wins on one range")
  List.filled_by(
    range.high - range.low + 1,
    n => (range.low + n, change.before?.outcome, change.after?.outcome),
  )
}

test "moving a limit, deleting a tier or inserting one gets a whole answer anywhere" (
  kind: Kind,
  seed: u32,
  edits: Edits,
) {
  (before, after) = edited_tiers(seed, edits)
  expected = List
    .filled_by(heaviest + 1, n => (kind.grams_at(n), price_at(before, n), price_at(after, n)))
    .filter(((_, was, now)) => was != now)
    .sorted_by(input => input.0)

  schema = Schema.new([integer_field("grams", 0, heaviest)])
  (old_rules, new_rules) = (kind.rules_of(before), kind.rules_of(after))
  :complete(found) =
    compare(schema, old_rules, new_rules, budget) else panic("it took too many steps")
  expect found.changes.flat_map(inputs_of).sorted_by(input => input.0) == expected

  intended = expected.map(((grams, _, _)) => List.filled(1, between("grams", grams, grams)))
  expect check_edit(schema, old_rules, new_rules, intended, budget) is :confined
}
