# Notes

## Open questions about the spec
- **What is an input that no rule matches?** Here its outcome is "no match", which differs from every
  rule's outcome. So an input that loses its only rule is reported. A list that has a default should
  end with a rule that has no conditions.
- **Is it a change when another rule wins, with the same outcome?** Here it isn't.
- **What are the possible inputs?** The caller declares them, as fields that each have a range of
  integers or a list of categories. Counts are of those inputs, and not of real traffic.

## Rules that must always hold
1. Every input whose outcome changes is in a complete report, and no other input is in any report.
   So a rewrite that keeps every outcome gives an empty report.
2. No input is in two regions.
3. For every input in a region, the rules and outcomes that the report names are the ones that win,
   and the region's example is one of those inputs.
4. The counts are exact, however large they get.
5. An edit is only passed as staying inside the intended region if nothing outside it changes.
6. A report that was cut short by the budget is marked incomplete, and what it does list is true.
