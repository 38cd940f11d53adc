# rulediff
Compares two first-match rule lists, such as pricing or routing tables, by their effect. It returns the exact regions of input whose outcome changes. The regions don't overlap, and each has its old and new rule and outcome, an example and an exact count. It can also check that an edit changes nothing outside the region that you meant, and sum up a report in a few lines, weighed by your real traffic.

Add it to a Stet program with `stet add PATH/TO/THIS/FOLDER local/rulediff`.

```stet
import local/rulediff { Rule, Schema, at_most, category_field, check_edit, compare, integer_field, one_of }

fn main() {
  schema = Schema.new([
    integer_field("age", 0, 120),
    category_field("day", ["weekday", "saturday", "sunday"]),
  ])

  child = Rule { name: "child", when: [at_most("age", 11)], outcome: 5 }
  sunday = Rule { name: "sunday", when: [one_of("day", ["sunday"])], outcome: 9 }
  standard = Rule { name: "standard", outcome: 12 }
  (before, after) = ([child, sunday, standard], [sunday, child, standard])

  match compare(schema, before, after) {
    :complete(found) => for change in found.changes {
      was = change.before?.name else "no rule"
      now = change.after?.name else "no rule"
      Console.print("{change.region}: {change.count} inputs go from {was} to {now}")
    }
    :incomplete(found) => Console.print("out of budget: at least {found.count} inputs change")
  }

  match check_edit(schema, before, after, intended: [[one_of("day", ["sunday"])]]) {
    :confined => Console.print("only Sundays change")
    :escapes(_) => Console.print("other days change too")
    :undecided => Console.print("out of budget")
  }
}
```
```text
age in [0 to 11] and day in [sunday]: 12 inputs go from child to sunday
only Sundays change
```
demo/main.stet is a longer program, which catches a shipping offer that overrides a ban.

## What you give it
- **A `Schema`** lists the fields. Every combination of their values is a possible input.
- **A `Rule`** matches the inputs that meet all the conditions in `when`, so one with none matches everything. Its outcome can be of any type that owns its data, and can be copied and compared with `==`. A NaN differs even from itself, so it always counts as a change.
- **Conditions** on an integer are `between`, `at_least`, `at_most` and `in_ranges`, which include both ends. Those on a category are `one_of` and `none_of`. An unknown field or category, a test for the other kind of field, or a backwards range fails with a `RuleError` that says where it is.

## What you get
| Call | Result |
|-|-|
| `compare(schema, old_rules, new_rules, budget)` | `:complete(found)` or `:incomplete(found)`. `found` has `changes` and their total `count` |
| `check_edit(schema, old_rules, new_rules, intended, budget)` | `:confined`, `:escapes(report)` with the changes outside the intended regions, or `:undecided` |

| A change's | Is |
|-|-|
| `region` | Its inputs. It prints as above, `has(input)` tests an input, and `conditions()` describes it as data, which can be used as an intended region |
| `before`, `after` | The winning rule's `index` (from 0), `name` and `outcome`, or none if no rule matches |
| `example` | One of its inputs, as a Map from each field's name to `:integer(n)` or `:category(name)` |
| `count` | The number of its inputs, as a `big.Nat`, which has no upper limit |

You can test reports, verdicts, changes and regions with `==`, as when you check today's report against an approved one. That takes time in proportion to the report, however many categories the schema has. Their schemas have to be declared alike, but needn't be the same value. A category that's listed twice counts once, but schemas with (a, b) and (a, b, a) are unequal under `==`. A summary still takes them to be the same, since it only asks for the same fields and values in the same order.

## Summaries
A summary divides a report's inputs into lines, and says how much of your traffic each one touches. The report can come from `compare`, or from an edit that escapes.

```stet
import local/rulediff {
  Record, Rule, Schema, Value, at_most, category_field, compare, integer_field, one_of,
  summarize_by_category,
}

fn sale(age: Int, day: Str, tickets: Int) -> Record {
  input = Map<Text, Value>.of_pairs([("age", Value.integer(age)), ("day", Value.category(day))])
  Record { input, weight: tickets }
}

fn main() {
  schema = Schema.new([
    integer_field("age", 0, 120),
    category_field("day", ["weekday", "saturday", "sunday"]),
  ])

  child = Rule { when: [at_most("age", 11)], outcome: 5 }
  youth = Rule { when: [at_most("age", 15)], outcome: 5 }
  sunday = Rule { when: [one_of("day", ["sunday"])], outcome: 9 }
  standard = Rule { outcome: 12 }
  report = compare(schema, [child, sunday, standard], [sunday, youth, standard])

  sales = [sale(30, "weekday", 500), sale(12, "saturday", 42), sale(11, "sunday", 25), sale(130, "sunday", 7)]
  match summarize_by_category(schema, report, "day", sales) {
    :complete(totals) => {
      for line in totals.lines { Console.print("{line.group}: {line.count} inputs, {line.weight} tickets") }
      sold = totals.traffic
      Console.print("{sold.listed} tickets change price, and {sold.unlisted} don't")
      Console.print("{sold.impossible} are impossible, in the records {sold.impossible_records}")
    }
    :incomplete(totals) => Console.print("at least {totals.traffic.listed} tickets change price")
  }
}
```
```text
saturday: 4 inputs, 42 tickets
sunday: 12 inputs, 25 tickets
weekday: 4 inputs, 0 tickets
67 tickets change price, and 500 don't
7 are impossible, in the records [3]
```

| Call | A line's `group` |
|-|-|
| `summarize_by_rules(schema, report, traffic)` | The winners `before` and `after`, told apart by position. Either is none for no match |
| `summarize_by_outcomes(schema, report, traffic)` | The outcomes `before` and `after`, or none for no match. For this call alone, an outcome has to be fit for a Map's key, so it can't hold a float or a Map |
| `summarize_by_category(schema, report, field, traffic)` | A category's name |
| `summarize_by_groups(schema, report, field, groups, traffic)` | The name of one of [your own groups](#your-own-groups-of-categories) of a field's categories |
| `summarize_by_bands(schema, report, field, starts, traffic)` | A band of an integer field, from `low` to `high`. The bands cover the field, and a start at or below its lowest value, or above its highest, is ignored |

`traffic` may be left out. Each `Record` has an input and a weight from 0 up, and repeated inputs all count. A summary is `:complete(totals)` or `:incomplete(totals)`, as its report is. In an incomplete one, the unlisted traffic may have changed too.

| In `totals` | Is |
|-|-|
| `lines` | Each has its `group`, the `count` of the report's inputs in it, an `example`, the `weight` of its records, and the position of its `first_record` (from 0), if it has one. A line with no inputs is left out |
| `count` | The report's count |
| `traffic.listed`, `traffic.unlisted` | The weight of the records in the report's regions, and of the other possible ones |
| `traffic.impossible`, `traffic.impossible_records` | The weight and the positions of the records that lack a field, or have a value that the schema doesn't allow. Extra fields are ignored |

Counts and weights are `big.Nat`s. Lines come heaviest first, and then by larger count. Remaining ties keep the order in which the report first has them, the field's own order, or the order of your groups.

An unknown field, the other kind of field, starts that don't rise, a negative weight, or a region from a different schema fails with a `SummaryError`, which has the field's name or the fault's position.

### Your own groups of categories
`summarize_by_groups` has a line for each of your groups, such as markets of countries. With the program above, once it imports that and `CategoryGroup`:

```stet
  groups = [
    CategoryGroup { name: "week", categories: ["weekday"] },
    CategoryGroup { name: "weekend", categories: ["saturday", "sunday"] },
  ]
  match summarize_by_groups(schema, report, "day", groups, sales) {
    :complete(totals) => for line in totals.lines {
      Console.print("{line.group}: {line.count} inputs, {line.weight} tickets")
    }
    :incomplete(_) => Console.print("out of budget")
  }
```
```text
weekend: 16 inputs, 67 tickets
week: 4 inputs, 0 tickets
```

A group's line stands for the report's inputs that have one of its categories. Those may be in any order, and one that's listed twice counts once. A group with no such inputs, or with no categories, has no line. Names are compared exactly.

**A category that has changes in the report must be in exactly one group,** or the lines would hide those changes or count them twice. So if Sweden changes, put it in either the EU or the Nordics, and give the remaining countries a group too. A category with no changes may be in any number of groups, or in none.

| `SummaryError` | Means |
|-|-|
| `:unknown_category(name, group)` | The field doesn't have that category |
| `:repeated_group(group)` | An earlier group has the same name |
| `:category_in_no_group(name)` | That category has changes, but is in no group |
| `:category_in_two_groups(name, group, later_group)` | That category has changes, and is in both groups |

Groups are given by position, from 0. The first two faults, like an unknown or an integer field, are refused even if the report has no changes.

### How long a summary takes
A summary takes no budget. With 500,000 records and the 100,000 regions of a repriced plain table (see below), each grouping takes under a second, even if every region spans all of 100,000 lines. Scattered values add little if one field tells the regions apart: 20,000 regions that each have one sku, and every fourth category of three more fields, take about a second at most. These reports are slower with as many records, because it takes longer to find each record's region:
- **Larger ones.** A million regions take 4 to 7 seconds in bench/summaries.stet.
- **Regions with scattered values on several fields,** if no one field tells them apart. Each is looked at up to once for every combination of its ranges, and at worst for every record. In that benchmark, 3,375 regions with 20 ranges on each of three fields take 2 seconds.
- **Dozens of fields.** 113,000 regions on 40 fields took 4 seconds.

By rules and by outcomes, each change's outcomes are also copied, and by outcomes they're hashed too, so large ones take longer.

## The budget
A few dozen rules can make more regions than would fit in memory, so the search stops after `budget` steps. A step is about one look at one range of values. The default is a billion, which took up to about 9 seconds and 1 GB in our trials with small outcomes, up to 100,000 rules and a few dozen fields at most. Steps are slower in longer lists: a new default below a shuffled grid of a million rules took 11 seconds for half the default. What an incomplete report lists is true, but it may leave out any number of changes, even if it's empty.

These times are from bench/main.stet, with the default budget, on made-up price tables whose rules overlap on five fields:

| Edit | 1,000 rules | 10,000 rules | 100,000 rules |
|-|-|-|-|
| Ten outcomes changed | 3 ms | 20 ms | 0.3 s |
| Five pairs of rules swapped | 6 ms | 40 ms | 0.5 s |
| The default's outcome changed | 0.3 s | 0.5 s | 1.2 s |
| Every rule cut in two | 50 ms | incomplete | incomplete |

### Long plain tables
Some rules are a *grid* if each has one range, one category or no condition on each field, no two share an input, and on each field any two have the same values or none in common. A grid may have holes, and be in any order. A *plain table* is a grid of up to 100,000 rules, in a schema of up to three fields. It may have one more such rule above it that overlaps the others, as a ban does, and a default below it.

The default budget is enough for these, with the one exception below, and their time grows about with the table's length:
- **Comparing two plain tables** with the same ban and default, where each rule of either grid shares inputs with at most two of the other. So any number of rules may be repriced, reordered, added or removed.
- **Adding or lifting the ban, or changing the default's outcome,** with the grid in any order in each list.
- **Checking any of those edits,** where the intended regions are a grid of up to 100,000 too, and each rule of either grid meets at most two of them.
- **Putting a rule that matches everything** above a plain table on one field.

In bench/plain.stet, with 100,000 rules, repricing and shuffling them all takes about half a second. A new ban or default takes up to about 2 seconds. The slowest of these edits takes 2 to 4 seconds, for a million regions.

The exception is a report of more than about 3.8 million ranges, since each range takes 200 steps to keep. That's a million regions or more, or ten for every rule. We've only reached it on three fields, with intended regions that cut through every rule, or with a ban that does and two grids that are out of line with each other. The worst that we found need 1.3 times the default to compare, and 3 times to check. With the default, such a check says `:escapes`, with an incomplete report.

### Long lists of tiers
*Tiers* are up to 100,000 "up to" rules on one field with their limits rising, or "from" rules with their limits falling. The default budget is enough to compare or check these edits, anywhere in the list:
- **Moving a limit** between its neighbors'.
- **Deleting a rule,** or **inserting one** in its place.

One such edit takes about a tenth of a second. Each more goes through the list again, so moving 1,000 of 100,000 limits takes 5 seconds, and moving 2,000 runs out of budget.

### Lists that may run out of budget
- **Rules that overlap many others,** when an edit affects many of them. Each one takes steps by the list's length, or more. The default is enough to reprice 14,000 "up to" rules on one field, but not 20,000, and to move all the limits of 12,000, but not 14,000. One rule that's put above its place affects all those that it then hides. A new outcome for the default can be too much as well, as it is with 3,000 of bench/main.stet's prices.
- **Rules with thousands of scattered categories** or ranges, since each look at a rule pays for them all. Repricing 560 rules, for 70 "up to" weights in each of eight zones of 5,000 postcodes, needs over three times the default. A long list above one such rule is costly too.
- **Separate rules that aren't a grid,** if on the first field each one's values lie among those of hundreds of others. Repricing 14,000 rules that each have two skus far apart runs out. So does repricing 500 zones that each have 200 weight bands of their own, unless the schema declares the zone first.

### What the budget doesn't limit
- **Large outcomes.** Each change has its own copy of its winners and of the names in its example, so 65,536 regions with an outcome of 20 KB took 1.5 GB. Use a `Frozen` outcome, whose copies are shared, or an id, which is also quick to compare.
- **Thousands of fields.** Every rule takes room for every field, so 10,000 rules on 1,000 fields took 1.2 GB before the first step. One rule on 15,000 fields took 8 GB.

## What's proved
These are proved for outcomes that are Ints, Texts or a sample variant (proved.stet). Other types, such as floats, Decimals and your own records, run the same code, but the proofs aren't checked for them.

**Reports,** for every schema, pair of lists and budget:
- In a complete report, an input is in a region exactly when it's a possible input whose outcome differs. So a rewrite that keeps every outcome has no regions. Inputs that the schema doesn't allow are never compared.
- No input is in two regions, and an incomplete report has no input whose outcome is the same.
- A change names the rules and outcomes that win on every input of its region, and its example is in that region.
- A region's count is the number of possible inputs in it, however large. The total is the sum of those counts, and in a complete report it's the number of inputs that change.
- `:confined` means that no possible input changes outside the intended regions. `:escapes` comes with an example that does, and the points above hold of its report, for the inputs outside those regions.
- The schema accepts a region's `conditions()`, and among the possible inputs they match just those that the region has. So an edit never escapes the regions of its own complete report, though that check may be `:undecided`.

**What you give it:**
- `integer_field` and `category_field` allow just the values that you name. `between`, `at_least`, `at_most`, `in_ranges`, `one_of` and `none_of` match just the values that they say, up to the ends of Int.
- `Schema.new` fails exactly when two fields have the same name or one has no values, and its error names such a field.
- `compare` and `check_edit` fail exactly when a condition has one of the faults listed above. The rule or region that the error names really has that fault.

**Summaries,** in each of the five groupings, of any report that `compare` or `check_edit` made with that schema, and that you haven't altered:
- Every input that the report lists belongs to exactly one line, and no other input to any. A line's count is the number of possible inputs that belong to it, however large, and its example is one of them. The summary has the report's count, and its lines add up to that.
- A line's weight is the total of the records whose inputs belong to it, and `first_record` is the first of those. The listed, unlisted and impossible weights are exact, and add up to the whole traffic's. The lines add up to the listed weight, and `impossible_records` has just the impossible records, in order.
- A summary is complete exactly when its report is. Unlisted traffic is only known to be unchanged for a complete report from `compare`. In a summary of what escapes, it includes the traffic that changes inside the intended regions.
- Lines come heaviest first, and then by larger count.
- A line by rules has the winners of one of the changes. A band runs from one start to just before the next, or from or to the field's end.
- A band's example is in one of the regions, and in every field has the lowest integer or earliest category that this region has in that band. Another region may have lower ones.
- A line by groups has just the listed inputs with one of its group's categories, and every group with such an input has a line. The call is always refused if a listed input's category is in no group, or in two.
- These are always refused too: an unknown field, the other kind of field, starts that don't rise, an unknown category, a repeated group name and a negative weight. Nothing is refused unless it really has the fault that the error names.

**The budget:**
- `compare` is `:incomplete` exactly when the search asked for more steps than were left of your budget. In just that case, `check_edit` is `:undecided`, or `:escapes` with an incomplete report. The search asks for no steps after that.
- The search tries at most `budget + 1` pairs of an old and a new rule. To find where a pair wins, it compares pieces of their overlap with earlier rules and intended regions. It makes at most `budget` such comparisons, and pays a step for every range in each.
- A report's regions have at most one range for every 200 steps of the budget. Categories that are next to each other in their field count as one range.
- The search doesn't go in circles. Each pass over a piece settles it, leaves fewer rules to compare it with, or cuts it into two smaller ones.

**Panics and ending:** nothing in the package panics, and every call ends. A budget has to be from 0 to 2^56, or passing it panics in your own code.

### Where the proofs stop
meaning.stet, census.stet and totals.stet define the proofs' terms.
- That an edit never escapes its own report is only proved for outcomes that are Ints.
- The proofs don't say how many steps a comparison needs, so they don't promise that any given budget is enough.
- The limits on work count pairs and comparisons, and aren't limits on time or memory. That each of those takes time in proportion to its ranges isn't proved, nor that choosing where to cut a piece is paid for, and the benchmarks only time whole calls. The budget doesn't cover reading or indexing the rules, choosing the pairs, the size of an outcome, or writing out the regions.
- The proofs don't cover running out of memory, or what happens inside your outcome's `==`.
- A few indexes are still checked at run time, though they're proved never to fail. Stet doesn't carry those proofs over to an importer, so a program that says `must not panic` itself can't call `compare` or `check_edit`, or make a summary. One that says `must only panic explicitly` or `must terminate` can.

## What's only tested
- That a report is complete when the budget is ample, and that a larger budget only adds to a report.
- That the default budget covers those edits of plain tables and of tiers. Ten layouts are drawn at 4,000 rules, and tiers at 2,000, with a budget in proportion. test/long_grids.stet, test/long_tiers.stet and test/long_bans.stet have edits of 100,000.
- That indexing the rules gives up quickly if they overlap too much. It's tried at most once, when an edit turns out to be large. Reports are proved exact with or without the index.
- That some small edits of a long list take steps in proportion to its length: swapping two neighbors, and changing the outcome of one rule, or of the default in a table on one field. The longest list that's tested has 100,000 rules.
- The order of the changes, and that a change's example has its region's lowest values.
- That `conditions()` leaves out the fields that a region doesn't narrow, and all printed text, including that a printed list of categories reads back as the same names.
- That reading a region doesn't go through all of a field's categories, and that two outcomes are only compared if their rules share an input.
- That a summary refuses a region from a different schema, and accepts one from the same schema declared again. Schemas are told apart by a SHA-256 hash of their fields and values.
- That `==` is quick, and takes two schemas to be equal just if they were declared alike. It too goes by such a hash.
- The order of a summary's lines that tie in weight and count, and which of several faults is named.
- That a group for each category gives the very same summary as by category, and that the order of a group's categories makes no difference. The proofs settle each line's count, weight and first record, but not the choice of its example or the order of ties.
- How long a summary takes. test/long_summaries.stet has 500,000 records, with 100,000 plain regions and with 20,000 scattered ones.
- That a program can add the package with no warning of a panic, and release it with an outcome type of its own (test/importer.sh).

Reports are also compared with two plain models. One tries every input of a small schema, and checks summaries too. The other draws schemas whose fields reach the ends of Int.
