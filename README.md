# rulediff
rulediff is a Stet package that tells you what an edit of a rule list really changes. It's for lists in which the first matching rule wins, such as pricing or routing tables, where swapping two lines may change nothing or a great deal.

You give it the old and the new list, and it returns the exact regions of input whose outcome changes. It can also check that an edit changes only what you meant it to, and sum up the changes against your real traffic.

## Compare two lists
This program finds out what happens when a Sunday fare moves above a child's fare. To run it, make a project with `stet new fares tool empty`, and run `stet add PATH/TO/THIS/FOLDER local/rulediff` inside that. Then save the program as src/main.stet, and run `stet run`.

```stet
import local/rulediff { Rule, Schema, at_most, category_field, check_edit, compare, integer_field, one_of }

fn main() {
  schema = Schema.new([
    integer_field("age", 0, 120),
    category_field("day", ["weekday", "saturday", "sunday"]),
  ])

  child = Rule { name: "child", when: [at_most("age", 11)], outcome: 5 }
  sunday = Rule { name: "sunday", when: [one_of("day", ["sunday"])], outcome: 9 }
  standard = Rule { name: "standard", outcome: 12 }
  (before, after) = ([child, sunday, standard], [sunday, child, standard])

  match compare(schema, before, after) {
    :complete(found) => for change in found.changes {
      was = change.before?.name else "no rule"
      now = change.after?.name else "no rule"
      Console.print("{change.region}: {change.count} inputs go from {was} to {now}")
    }
    :incomplete(found) => Console.print("out of budget: at least {found.count} inputs change")
  }

  match check_edit(schema, before, after, intended: [[one_of("day", ["sunday"])]]) {
    :confined => Console.print("only Sundays change")
    :escapes(_) => Console.print("other days change too")
    :undecided => Console.print("out of budget")
  }
}
```
```text
age in [0 to 11] and day in [sunday]: 12 inputs go from child to sunday
only Sundays change
```
demo/main.stet is a longer program, which catches a shipping offer that overrides a ban.

### What you give it
A `Schema` lists the fields, and every combination of their values is a possible input. Each field needs its own name and at least one value. A category that's listed twice counts once.

A `Rule` matches the inputs that meet all the conditions in `when`, so a last rule with none is a default. Its outcome can be of any type that owns its data, and can be copied and compared with `==`. A NaN differs even from itself, so it always counts as a change.

The conditions on an integer are `between`, `at_least`, `at_most` and `in_ranges`, which include both ends. Those on a category are `one_of` and `none_of`. An unknown field or category, a test for the other kind of field, or a backwards range fails with a `RuleError` that says where it is.

### What you get
`compare` returns a report, which has a list of `changes` and their total `count`. The report is `:complete`, unless the search ran out of [its budget](#limits). Each change has these fields:

| Field | Meaning |
|-|-|
| `region` | These are its inputs. `has(input)` tests an input, and `conditions()` describes them as data. |
| `before`, `after` | These have the winning rule's `index` (from 0), `name` and `outcome`, or are none if no rule matches. |
| `example` | This is one of its inputs, as a Map from each field's name to `:integer(n)` or `:category(name)`. |
| `count` | This is the number of its inputs, as a `big.Nat`, which has no upper limit. |

You can test reports, verdicts, changes and regions with `==`, as when you check today's report against an approved one. Their schemas have to be declared alike, so schemas with the categories (a, b) and (a, b, a) are unequal. A summary still takes those two to be the same, since it only asks for the same fields and values in the same order.

## Check an edit
`check_edit` also takes the regions that you intend to change, each as a list of conditions. Its verdict is `:confined` if nothing changes outside them, `:escapes(report)` with the changes that are outside, or `:undecided` if the budget ran out before it found any.

**An edit outside the schema is confined, so a schema that's out of date hides changes.** If your schema's ages end at 99, a new rule for the ages from 100 up passes every check.

## Sum up a report
A summary divides a report's inputs into lines, and says how much of your traffic each line touches. The report can come from `compare`, or from an edit that escapes. The traffic is an optional list of `Record`s, each with an input and a weight from 0 up, and repeated inputs all count.

```stet
import local/rulediff {
  Record, Rule, Schema, Value, at_most, category_field, compare, integer_field, one_of,
  summarize_by_category,
}

fn sale(age: Int, day: Str, tickets: Int) -> Record {
  input = Map<Text, Value>.of_pairs([("age", Value.integer(age)), ("day", Value.category(day))])
  Record { input, weight: tickets }
}

fn main() {
  schema = Schema.new([
    integer_field("age", 0, 120),
    category_field("day", ["weekday", "saturday", "sunday"]),
  ])

  child = Rule { when: [at_most("age", 11)], outcome: 5 }
  youth = Rule { when: [at_most("age", 15)], outcome: 5 }
  sunday = Rule { when: [one_of("day", ["sunday"])], outcome: 9 }
  standard = Rule { outcome: 12 }
  report = compare(schema, [child, sunday, standard], [sunday, youth, standard])

  sales = [sale(30, "weekday", 500), sale(12, "saturday", 42), sale(11, "sunday", 25), sale(130, "sunday", 7)]
  match summarize_by_category(schema, report, "day", sales) {
    :complete(totals) => {
      for line in totals.lines { Console.print("{line.group}: {line.count} inputs, {line.weight} tickets") }
      sold = totals.traffic
      Console.print("{sold.listed} tickets change price, and {sold.unlisted} don't")
      Console.print("{sold.impossible} are impossible, in the records {sold.impossible_records}")
    }
    :incomplete(totals) => Console.print("at least {totals.traffic.listed} tickets change price")
  }
}
```
```text
saturday: 4 inputs, 42 tickets
sunday: 12 inputs, 25 tickets
weekday: 4 inputs, 0 tickets
67 tickets change price, and 500 don't
7 are impossible, in the records [3]
```

| Call | It has a line for each |
|-|-|
| `summarize_by_rules(schema, report, traffic)` | pair of winning rules, told apart by position |
| `summarize_by_outcomes(schema, report, traffic)` | pair of outcomes |
| `summarize_by_category(schema, report, field, traffic)` | category of a field |
| `summarize_by_groups(schema, report, field, groups, traffic)` | group of a field's categories |
| `summarize_by_bands(schema, report, field, starts, traffic)` | band of an integer field |

- **A pair** has a `before` and an `after`, and either is none for no match. By outcomes, the outcome has to be fit for a Map's key, so it can't hold a float or a Map.
- **A group** is written as `CategoryGroup { name: "weekend", categories: ["saturday", "sunday"] }`. Its categories may be in any order, and one that's listed twice counts once. A category that has changes must be in exactly one group, or the lines would hide those changes or count them twice. Any other may be in several groups, or in none.
- **A band** runs from `low` to `high`, and the bands cover the field. A start at or below the field's lowest value, or above its highest, is ignored.

Each line has its `group`, the `count` of its inputs, an `example`, the `weight` of its records, and the position of its `first_record` (from 0), if it has one. A line with no inputs is left out. Lines come heaviest first, and then by larger count. Remaining ties keep the order of the report, the field or your groups.

`totals.count` is the report's count. `totals.traffic` has the weight that's `listed` in the report, `unlisted` or `impossible`, and the positions of the `impossible_records`. A record is impossible if it lacks a field, or has a value that the schema doesn't allow, and its extra fields are ignored. A summary is incomplete if its report is. Unlisted traffic is only known to be unchanged if the report is complete and came from `compare`.

A call fails with a `SummaryError` for an unknown field, the other kind of field, starts that don't rise, an unknown category or a repeated group name, even if the report has no changes. It also fails for a negative weight, a region from a different schema, or a changed category that isn't in exactly one group. The error has the name or the position that's at fault.

## Limits
A few dozen rules can make more regions than would fit in memory, so `compare` and `check_edit` stop after `budget` steps. A step is about one look at one range of values, so the same call always gives the same answer. What an incomplete report lists is true, but it may leave out any number of changes, even if it's empty.

The default budget is a billion steps. That took up to about 9 seconds and 1 GB with small outcomes, up to 100,000 rules and a few dozen fields, and steps are slower in longer lists. You can pass a `budget` from 0 to 2^56, and any other panics in your own code.

### What the default budget is enough for
Some rules are a *grid* if each has one range, one category or no condition on each field, no two share an input, and on each field any two have the same values or none in common. A grid may have holes, and be in any order. A *plain table* is a grid of up to 100,000 rules, in a schema of up to three fields. It may have one more such rule above it that overlaps the others, as a ban does, and a default below it.

*Tiers* are up to 100,000 "up to" rules on one field with their limits rising, or "from" rules with their limits falling.

The default is enough for each of these, which take up to about 4 seconds:
- You can **compare two plain tables** with the same ban and default, where each rule of either grid shares inputs with at most two of the other. So any number of rules may be repriced, reordered, added or removed.
- You can **add or lift the ban, or change the default's outcome,** with the grid in any order in each list.
- You can **check any of those edits,** where the intended regions are a grid of up to 100,000 too, and each rule of either grid meets at most two of them.
- You can **put a rule that matches everything** above a plain table on one field.
- You can **compare or check an edit of one tier,** anywhere in the list. It may move a limit between its neighbors', delete a rule, or insert one in its place.

The one exception is a report of more than about 3.8 million ranges, since each range takes 200 steps to keep. That's a million regions or more. We've only reached it on three fields, with intended regions that cut through every rule, or with a ban that does and two grids that are out of line. The worst that we found need 1.3 times the default to compare, and 3 times to check. With the default, such a check says `:escapes`, with an incomplete report.

### What may run out of budget
- **An edit may affect many rules that overlap.** The default is enough to reprice 14,000 "up to" rules, but not 20,000. It's enough to move all the limits of 12,000, but not 14,000, or to move 1,000 of 100,000 limits, but not 2,000. A rule that's put above its place affects all those that it then hides. In bench/main.stet, whose prices overlap on five fields, it's enough for ten new outcomes, five swaps or a new default with 1,000, 10,000 or 100,000 rules, though not for a new default with 3,000.
- **Rules may have thousands of scattered categories or ranges,** and each look at a rule pays for them all. Repricing 70 "up to" weights in each of eight zones of 5,000 postcodes needs over three times the default.
- **Separate rules that aren't a grid are costly** if, on the first field, each one's values lie among those of hundreds of others. Repricing 500 zones that each have 200 weight bands of their own runs out, unless the schema declares the zone first.
- **Fields that no rule names use up budget.** With 40 of them, repricing a grid of 100,000 rules is incomplete.

### What the budget doesn't limit
The budget covers the search, and not reading or indexing the rules, or writing out the regions.
- **It doesn't limit reading one rule's conditions.** A rule with 50,000 took 4 seconds.
- **It doesn't limit an outcome's size.** Each change has its own copy of its winners, so 65,536 regions with an outcome of 20 KB took 1.5 GB. Use a `Frozen` outcome, whose copies are shared, or an id, which is also quick to compare.
- **It doesn't limit the room that every rule takes for every field.** 10,000 rules on 1,000 fields took 1.2 GB, and one rule on 15,000 fields took 8 GB.
- **A summary has no budget.** It takes about a second for 500,000 records and the 100,000 regions of a repriced plain table. It takes several with a million regions, with dozens of fields, or with scattered values where no one field tells the regions apart. At worst, such regions are each tried for every record.

### Other limits
- A summary accepts a report with no changes under any schema, since it only checks the schemas of the regions.
- If you alter a report, its summary may not add up.
- A printed example doesn't quote its categories, as a printed region does.
- A program that says `must not panic` can't call this package's comparisons or summaries, because Stet doesn't carry the proofs of a few indexes over to an importer. One that says `must only panic explicitly` or `must terminate` can.

## What's proved
The proofs are checked for outcomes that are Ints, Texts or a sample variant (proved.stet). Other types run the same code, but the proofs aren't checked for them. meaning.stet, census.stet and totals.stet define the proofs' terms.

**Reports are exact,** for every schema, pair of lists and budget.
- In a complete report, an input is in a region exactly when it's a possible input whose outcome differs. No input is in two regions, and an incomplete report has no input whose outcome is the same.
- A change names the rules and outcomes that win throughout its region, and its example is in that region. Its count is the number of possible inputs there, and the total is the sum of those counts.
- `:confined` means that no possible input changes outside the intended regions. `:escapes` comes with an example that does, and the points above hold of its report, for the inputs outside those regions.
- The schema accepts a region's `conditions()`, and among the possible inputs they match just the region's. So an edit never escapes the regions of its own complete report, which is only proved for Ints.
- Fields and conditions have just the values that you name. A schema or a condition is refused exactly when it has one of the faults above, and the error names a real one.

**Summaries are exact,** for any unaltered report that was made with the same schema.
- Every listed input belongs to exactly one line, and no other input to any. A line's count is the number of its inputs, its example is one of them, and the lines add up to the report's count.
- A line's weight and first record are those of the records that belong to it, and the lines add up to the listed weight. The listed, unlisted and impossible weights are exact, and so are the positions of the impossible records.
- A summary is complete exactly when its report is. Its lines come heaviest first, and then by larger count.
- A line by rules has the winners of one of the changes, and every group with a listed input has a line. Bands are cut just at your starts, and a band's example has the lowest values that one of the regions has in it.
- The faults above are always refused, though that's only tested for a region from a different schema. Nothing is refused unless it has the fault that the error names.

**The search keeps to its budget.**
- An answer is incomplete or undecided exactly when the search asked for more steps than were left, and it asks for none after that.
- It tries at most `budget + 1` pairs of rules. It compares their overlaps with earlier rules and intended regions at most `budget` times, and pays a step for every range each time. Each pass over a piece settles it, leaves fewer rules to compare it with, or cuts it into two smaller ones.
- A report has at most one range for every 200 steps of the budget. Categories that are next to each other in their field count as one range.

**Nothing in the package panics, and every call ends.** The proofs don't cover time, memory, or what happens inside your outcome's `==`.

## What's only tested
- No budget is proved to be enough. Tests cover the edits of plain tables and tiers above, at up to 100,000 rules, and some small edits of lists whose rules all overlap. They also check that a larger budget only adds to a report. The other figures under Limits were measured by hand.
- Speed is only tested. That includes summaries, `==` and reading a region, giving up on indexing rules that overlap too much, and paying for the choice of a cut.
- Tests check that two outcomes are only compared if their rules share an input.
- They check the order of the changes and of lines that tie, which example a change or any line but a band's gets, and which of several faults is named.
- They check that a group for each category gives the same summary as by category, and that the order of a group's categories makes no difference.
- They check all printed text, and that `conditions()` leaves out the fields that a region doesn't narrow.
- They check how `==` and the summaries tell schemas apart, which is by SHA-256 hashes.
- They check that a program can add the package, and release it with an outcome type of its own.

Reports are also compared with two slow models. One tries every input of a small schema, and checks summaries too. The other draws schemas whose fields reach the ends of Int.

To check all of this, run `stet prove --thorough` and then `stet test --thorough --scripts`. The scripts in test/ have the largest cases, test/support/ has their helpers, and bench/ has the benchmarks.
