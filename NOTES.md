# Notes

## Open questions about the spec
1. **Should a category that's listed twice count once for `==` too?** Schemas with (a, b) and
   (a, b, a) have the same inputs, and a summary takes them to be the same. But they're unequal, and
   so are their regions, so an approved report stops matching if someone removes the repeat.

## Rules that must always hold
1. Every input whose outcome changes is in a complete report, and no other input is in any report.
   So a rewrite that keeps every outcome gives an empty report.
2. No input is in two regions.
3. For every input in a region, the rules and outcomes that the report names are the ones that win,
   and the region's example is one of those inputs.
4. The counts are exact, however large they get.
5. An edit is only passed as staying inside the intended region if nothing outside it changes.
6. A report that was cut short by the budget is marked incomplete, and what it does list is true.
   No other report is marked so, and the search pays the budget for its work.
7. A region's conditions are accepted as an intended region, and match just its inputs.
8. No call panics or runs forever.
9. With the default budget, the edits of plain tables and of tiers that README.md lists are never
   incomplete or undecided. The exception is a report of more than about 3.8 million ranges, because
   of rule 10.
10. A report has at most one range for every 200 steps of its budget.
11. Every input that a report lists belongs to exactly one line of its summary, and no other input to
    any. Each line's count is exact, so the lines add up to the report's count.
12. Every record's weight is counted exactly once: in its input's line, as unlisted, or as
    impossible. The sums are exact, however large.
13. A summary is marked complete exactly when its report is.
14. A band's example has, in every field, the lowest value that one and the same region has in that
    band.

## Other rules
- "No match" is an outcome of its own, which differs from every rule's. So an input that loses its
  only rule is reported. A list that has a default ends with a rule that has no conditions.
- Another winner with the same outcome is no change.
- The caller declares the possible inputs. Counts are of those, and only weights are of real traffic.
- An outcome that isn't equal to itself, such as a NaN, always changes.
- A range in a condition may reach past its field's ends. Only the possible inputs count.
- A rule that no input can match, as with an empty `one_of` or two conditions that exclude each
  other, is allowed and never wins.
- A schema is refused if two fields have the same name, or if a field has no values. A category
  that's listed twice counts once. A schema with no fields has one input.
- Names of fields and categories are compared exactly. Rules' names needn't be unique.
- In a printed region, condition or error, a name is quoted as in JSON if it's empty, or has a space,
  a comma, a square bracket, a double quote or a control character.
- Changes are in the order of their old rule and then their new rule, with "no match" last.
- One pair of rules may have several regions, and not always the fewest possible.
- A change's example has the lowest integer and the earliest category of its region in each field.
- An empty list of intended regions allows no change. An intended region with no conditions allows all.
- The budget counts steps, and not memory or time, so the same call always gives the same report.
  It covers the search, and not reading or indexing the rules, or writing out the regions it found.
- Two outcomes are only compared if their rules share an input. That's charged the same whatever
  their size, so large outcomes make a step take longer.
- A line by rules or by outcomes has the example of its first change. A line for a category has
  the lowest values that one of the regions has in it. A group's line has the example of its
  earliest category with listed inputs, in the field's order.
- A category that's listed twice in one group counts once. A group's name may be empty, or the same
  as a category's.
- `==` compares reports region by region. Two that list the same inputs in other regions are unequal.
- A summary takes a schema to be a region's own if it has the same fields, with the same values, all
  in the same order. It needn't be the one that was passed to the comparison.
- Starts that don't rise are refused even if they'd be ignored, and a negative weight even if its
  record is impossible.
- If a summary has several faults, the error names the first: the grouping's, then a region's,
  then a weight's, and then the field's earliest category that has listed inputs and isn't in exactly
  one group. Groups are checked in order, each one's name before its categories. Of a group's unknown
  categories, the error names the one that sorts first, so their order makes no difference.
- A summary doesn't check a report that its caller has altered, apart from its regions' schemas. It
  keeps that report's total, and a record in two overlapping regions counts in just one of them.
