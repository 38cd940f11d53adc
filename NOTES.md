# Notes

## Rules that must always hold
1. Every input whose outcome changes is in a complete report. No report has any other input, or has
   one input in two regions.
2. For every input in a region, the rules and outcomes that the report names are the ones that win,
   and the region's example is one of those inputs.
3. Every count and every sum of weights is exact, however large it gets.
4. An edit is only passed as staying inside the intended regions if nothing outside them changes.
5. A report, and any summary of it, is marked incomplete exactly when the budget cut the search
   short. What it does list is still true.
6. The search pays the budget for its work, and a report has at most one range for every 200 steps
   of its budget.
7. With the default budget, the edits of plain tables and of tiers that README.md lists are never
   incomplete or undecided. The exception is a report of more than about 3.8 million ranges, because
   of rule 6.
8. A region's conditions are accepted as an intended region, and match just its inputs.
9. No call panics or runs forever.
10. Every input that a report lists belongs to exactly one line of its summary, and no other input to
    any. So the lines add up to the report's count.
11. Every record's weight is counted exactly once: in its input's line, as unlisted, or as impossible.
12. A band's example has, in every field, the lowest value that one and the same region has in that
    band.

## Other rules
- Only outcomes make a change, and "no match" is an outcome that differs from every rule's. So an
  input that loses its only rule is reported, and one that gets another winner with the same outcome
  isn't.
- A range in a condition may reach past its field's ends. A rule that no input can match, as with an
  empty `one_of` or two conditions that exclude each other, is allowed and never wins.
- A schema with no fields has one input.
- Names of fields, categories and groups are compared exactly. Rules' names needn't be unique, and a
  group's name may be empty, or the same as a category's.
- In a printed region, condition or error, a name is quoted as in JSON if it's empty, or has a space,
  a comma, a square bracket, a double quote or a control character.
- Changes are in the order of their old rule and then their new rule, with "no match" last.
- One pair of rules may have several regions, and not always the fewest possible. `==` compares
  reports region by region, so two that list the same inputs in other regions are unequal.
- A change's example has the lowest integer and the earliest category of its region in each field.
  A line by rules or by outcomes has the example of its first change. A line for a category has the
  lowest values that one of the regions has in it. A group's line has the example of its earliest
  category with listed inputs, in the field's order.
- An empty list of intended regions allows no change. An intended region with no conditions allows all.
- Starts that don't rise are refused even if they'd be ignored, and a negative weight even if its
  record is impossible.
- If a comparison has several faults, the error names the first: the old rules', then the new
  rules', and then the intended regions'.
- If a summary has several faults, the error names the first: the grouping's, then a region's,
  then a weight's, and then the field's earliest category that has listed inputs and isn't in exactly
  one group. Groups are checked in order, each one's name before its categories. Of a group's unknown
  categories, the error names the one that sorts first, so their order makes no difference.
- The summary of a report that its caller has altered keeps that report's total, and a record in two
  overlapping regions counts in just one of them.
