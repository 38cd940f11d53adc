# Reviews

## 2027-01-08, of 2d242a3
Two bugs. No region, count, weight or verdict was found to be wrong.

### Bugs, worst first
1. **`==` on two equal reports takes minutes if a field has many categories.**
   - Input: one field, `item`, with the categories c0 to c99999. Rule i, of 100,000, is `one_of("item", ["c{i}"])` with the outcome i, and the new list adds 1 to each. Call `compare` twice with the same schema, and test the two reports with `==`.
   - Right: true, in about a second or less. Callers are offered `==` on reports (the test "reports can be compared"), this is a plain table of the owner's size, and README.md says that reading a region doesn't go through all of a field's categories.
   - Got: true after 145 s, in each of two runs, where making a report takes 0.2 s. With 10,000 rules and categories it takes 1 s, and with 20,000 it takes 4 s.
2. **A band's example isn't a region's lowest value in that band.** This is minor, as the example does belong to its line.
   - Input: `age` from 0 to 120. The old rules are "18 to 64 gives 12" and "anything gives 5", and the new default gives 6. The report has one region, `age in [0 to 17, 65 to 120]`. Call `summarize_by_bands` on `age` with the starts `[10]`.
   - Right: the band from 10 to 120 has the example age 10. NOTES.md says that a band's line "has the lowest values that one of the regions has in it".
   - Got: age 65. With no starts it's also 65, and should be 0.

### For the owner to decide
Each was tried, and could hurt a user, though it may be meant.
- **The ticket's own markets are refused.** If DE, SE, NO and US all change, the groups EU (DE, SE) and Nordics (SE, NO) fail with "SE has changes, but is in two groups". EU alone fails with "NO has changes, but is in no group". The ticket lists neither refusal. These are the open questions in NOTES.md.
- **"Unlisted" traffic may have changed, even in a complete summary.** Reprice all of `x` from 0 to 9, with 0 to 4 intended. The summary of what escapes counts a record at 0 as unlisted. Code copied from README.md's example would print that its price doesn't change.
- **Fields that no rule names can use up the budget.** Repricing 500 zones by 200 weight bands is complete with 20 such fields declared first. With 40 it's incomplete, at 85,358 of 100,000 regions, and with 50 at 3,022. The ticket only promises a schema of up to three fields, but README.md said "rules on up to three fields".
- **An edit outside the schema is passed.** With `x` from 0 to 9, a new first rule for `x` from 10 up is `:confined` with no intended regions. So a schema that's out of date hides changes, with no warning.
- **An altered report gives a summary that doesn't add up.** With its one change listed twice, the line counts 20 and the total is 10, with no error.
- **The budget doesn't limit memory.** 65,536 regions with an outcome of 20 KB took 1.3 GB. 10,000 rules on 1,000 fields took 1.2 GB with a budget of 0.
- **A budget of the largest Int, meant as "no limit", panics in the caller,** since a `Size` ends at 2^56.

### Also tried, with no fault
All through built callers, which aren't committed.
- 30,000 drawn summaries by groups, against a new model that tries every input. They had many ties, gaps, overlaps, repeated categories, and empty or look-alike names.
- 1,200 drawn edits of plain tables of up to 5,000 rules, with integer and category fields, holes, bans, defaults and intended grids. Each was complete with a budget in proportion.
- 500,000 records of the largest weight on 100,000 and 200,000 regions: sorted, reversed, skewed, all the same and all impossible. Each summary took at most 1.4 s, and no longer by groups than by category. Zones of scattered postcodes on two fields, which README.md says are slower, took up to 8 s.
- Bands at the ends of Int, outcomes that are Decimals, `Frozen`, NaN or -0.0, and printing odd names.
- Repricing 14,000 and 20,000 "up to" rules, and README.md's examples in a new program that adds the package.

## 2027-01-08, a second review, of d3b6642
Two more bugs, both of time. No region, count, weight or verdict was found to be wrong. The code hasn't changed since the review above, so its bugs still stand.

### Bugs, worst first
1. **A summary of 20,000 regions takes minutes, depending on the order in which categories are declared.**
   - Input: `sku` from 0 to 19,999, and then `f0`, `f1` and `f2`, each with the categories c0 to c199. Rule i matches sku i and, on each of the three fields, `one_of` c0, c4, c8 and so on to c196, like an offer for a quarter of the countries. Its outcome is i + 1, and the new list adds 1 to each. `compare` is complete in 0.5 s with the default budget. Call `summarize_by_outcomes` with 500,000 records of weight 1, whose values are all drawn evenly.
   - Right: a second or so, since the sku alone tells the regions apart. The same rules and records take 0.16 s if the schema declares those 50 categories first. README.md does say that scattered values are slower, but its figure is 6 seconds, and a summary has no budget to stop it.
   - Got: the same weights after 181 s, and after 261 s in a second run. With two such fields it takes 13 s. With four, and every fifth category, it was stopped after 280 s.
2. **Moving one limit in a long list of "up to" rules gives no whole answer, or takes minutes.**
   - Input: `grams` from 1 to 1,000,000. Rule i, of 100,000, is `at_most("grams", 10 * i + 10)` with the outcome i. The new list only lowers rule 50,000's limit, from 500,010 to 500,009.
   - Right: a complete report of the one input 500,010 in about a second, and `:confined` if that input is intended. A new outcome for the same rule takes 0.03 s. README.md says that overlapping rules run out of budget "when an edit affects most of them", and this moves one input from one rule to the next.
   - Got: `:incomplete` and `:undecided` with the default budget. With 100 times that, the report is complete after 142 s. Deleting or inserting that one rule is incomplete too, as are the same edits of rule 0. Lowering the middle rule's limit is complete with 16,000 rules, and not with 18,000.

### For the owner to decide
Each was tried, and could hurt a user, though it may be meant.
- **A grid's order can decide whether an edit gets an answer.** 500 zones by 200 weight bands cover every input, so a new outcome for the default changes nothing. That's `:confined` if the rules are sorted, but `:undecided` if both lists have the same shuffled order, as it is with 300 zones. Adding a ban on over 30,000 grams is likewise complete if sorted, and incomplete if shuffled. README.md warns of a grid whose "rules are scattered", which a reader may not take to mean their order.
- **An empty report is accepted with any schema.** Compare with `age` up to 99, where the only change is from 100 up, and sum that up with `age` up to 120. A record at 110, whose price does change, is unlisted, with no error. Only a report's regions are checked against the schema.
- **The budget doesn't limit one rule's conditions.** A rule with 50,000 `none_of` conditions, for every other one of 100,000 categories, takes 7 s to compare, even with a budget of 0. That grows by the square of their number. As one `none_of` it takes 5 ms.
- **A category that's listed twice doesn't count once for `==`.** Schemas with (a, b) and (a, b, a) are unequal, and so are their reports of the same edit, though a summary takes them to be the same schema.
- **A printed example doesn't quote its categories,** as a printed region does. The category "x, b: y" prints as `"a": x, b: y`, a line break is printed as it is, and the category "5" looks like the integer.

### Also tried, with no fault
Through a built caller, which isn't committed, apart from the last.
- Shuffled grids of 100,000 rules on one, two and three fields: the list pasted twice, a repriced copy above or below it, repricing under a catch-all, starting from no rules, dropping or moving one rule, and checking a new ban against its own region.
- Repricing 500 zones by 200 bands under 1 to 20 bans.
- Ranges and outcomes that step by powers of two up to 2^46, with 500,000 records that rise and then fall, repeat in waves, interleave or have just two values. Each call took under 0.2 s.
- 32 tasks that compare and sum up with one schema at once, a summary with no fields, and the demo.
- The package's 104 tests as Wasm, and 100 of them as JavaScript. The other four, in tests/plain.tests, were left out there after that file had run for three minutes.
