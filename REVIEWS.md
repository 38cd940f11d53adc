# Reviews

## 2027-01-08, of 2d242a3
Two bugs. No region, count, weight or verdict was found to be wrong.

### Bugs, worst first
1. **`==` on two equal reports takes minutes if a field has many categories.**
   - Input: one field, `item`, with the categories c0 to c99999. Rule i, of 100,000, is `one_of("item", ["c{i}"])` with the outcome i, and the new list adds 1 to each. Call `compare` twice with the same schema, and test the two reports with `==`.
   - Right: true, in about a second or less. Callers are offered `==` on reports (the test "reports can be compared"), this is a plain table of the owner's size, and README.md says that reading a region doesn't go through all of a field's categories.
   - Got: true after 145 s, in each of two runs, where making a report takes 0.2 s. With 10,000 rules and categories it takes 1 s, and with 20,000 it takes 4 s.
2. **A band's example isn't a region's lowest value in that band.** This is minor, as the example does belong to its line.
   - Input: `age` from 0 to 120. The old rules are "18 to 64 gives 12" and "anything gives 5", and the new default gives 6. The report has one region, `age in [0 to 17, 65 to 120]`. Call `summarize_by_bands` on `age` with the starts `[10]`.
   - Right: the band from 10 to 120 has the example age 10. NOTES.md says that a band's line "has the lowest values that one of the regions has in it".
   - Got: age 65. With no starts it's also 65, and should be 0.

### For the owner to decide
Each was tried, and could hurt a user, though it may be meant.
- **The ticket's own markets are refused.** If DE, SE, NO and US all change, the groups EU (DE, SE) and Nordics (SE, NO) fail with "SE has changes, but is in two groups". EU alone fails with "NO has changes, but is in no group". The ticket lists neither refusal. These are the open questions in NOTES.md.
- **"Unlisted" traffic may have changed, even in a complete summary.** Reprice all of `x` from 0 to 9, with 0 to 4 intended. The summary of what escapes counts a record at 0 as unlisted. Code copied from README.md's example would print that its price doesn't change.
- **Fields that no rule names can use up the budget.** Repricing 500 zones by 200 weight bands is complete with 20 such fields declared first. With 40 it's incomplete, at 85,358 of 100,000 regions, and with 50 at 3,022. The ticket only promises a schema of up to three fields, but README.md said "rules on up to three fields".
- **An edit outside the schema is passed.** With `x` from 0 to 9, a new first rule for `x` from 10 up is `:confined` with no intended regions. So a schema that's out of date hides changes, with no warning.
- **An altered report gives a summary that doesn't add up.** With its one change listed twice, the line counts 20 and the total is 10, with no error.
- **The budget doesn't limit memory.** 65,536 regions with an outcome of 20 KB took 1.3 GB. 10,000 rules on 1,000 fields took 1.2 GB with a budget of 0.
- **A budget of the largest Int, meant as "no limit", panics in the caller,** since a `Size` ends at 2^56.

### Also tried, with no fault
All through built callers, which aren't committed.
- 30,000 drawn summaries by groups, against a new model that tries every input. They had many ties, gaps, overlaps, repeated categories, and empty or look-alike names.
- 1,200 drawn edits of plain tables of up to 5,000 rules, with integer and category fields, holes, bans, defaults and intended grids. Each was complete with a budget in proportion.
- 500,000 records of the largest weight on 100,000 and 200,000 regions: sorted, reversed, skewed, all the same and all impossible. Each summary took at most 1.4 s, and no longer by groups than by category. Zones of scattered postcodes on two fields, which README.md says are slower, took up to 8 s.
- Bands at the ends of Int, outcomes that are Decimals, `Frozen`, NaN or -0.0, and printing odd names.
- Repricing 14,000 and 20,000 "up to" rules, and README.md's examples in a new program that adds the package.
