# Notes

## Open questions about the spec
- **What is an input that no rule matches?** Here its outcome is "no match", which differs from every
  rule's outcome. So an input that loses its only rule is reported. A list that has a default should
  end with a rule that has no conditions.
- **Is it a change when another rule wins, with the same outcome?** Here it isn't.
- **What are the possible inputs?** The caller declares them, as fields that each have a range of
  integers or a list of categories. Counts are of those inputs, and not of real traffic.
- **Does an outcome that isn't equal to itself, such as a NaN, change?** Here it always does, so a
  list that has one differs even from itself. Calling two such outcomes the same would give an empty
  report there, but would hide a change from (NaN, 1) to (NaN, 2).
- **Should the budget limit memory and time too?** Here it only counts the search's steps, so large
  outcomes or thousands of fields can fill memory before it runs out (README.md has figures).
  Sharing winners between changes would mend the first, but changes the type of `before` and
  `after`. Charging more for fields would help with the second, but cuts more reports short.
- **How long a list should the default budget cover?** Here an edit that affects most rules is
  incomplete beyond some 15,000 of them. Going further needs an index of the rules.

## Rules that must always hold
1. Every input whose outcome changes is in a complete report, and no other input is in any report.
   So a rewrite that keeps every outcome gives an empty report.
2. No input is in two regions.
3. For every input in a region, the rules and outcomes that the report names are the ones that win,
   and the region's example is one of those inputs.
4. The counts are exact, however large they get.
5. An edit is only passed as staying inside the intended region if nothing outside it changes.
6. A report that was cut short by the budget is marked incomplete, and what it does list is true.
   No other report is marked so, and the search pays the budget for its work.
7. A region's conditions are accepted as an intended region, and match just its inputs.
8. No call panics or runs forever.

## Other rules
- A range in a condition may reach past its field's ends. Only the possible inputs count.
- A rule that no input can match, as with an empty `one_of` or two conditions that exclude each
  other, is allowed and never wins.
- A schema is refused if two fields have the same name, or if a field has no values. A category
  that's listed twice counts once. A schema with no fields has one input.
- Names of fields and categories are compared exactly. Rules' names needn't be unique.
- In a printed region, condition or error, a name is quoted as in JSON if it's empty, or has a space,
  a comma, a square bracket, a double quote or a control character.
- Changes are in the order of their old rule and then their new rule, with "no match" last.
- One pair of rules may have several regions, and not always the fewest possible.
- An example has the lowest integer and the earliest category of its region in each field.
- An empty list of intended regions allows no change. An intended region with no conditions allows all.
- The budget counts steps and not time, so the same call always gives the same report. It covers the
  search, and not reading the rules before it, or writing out the regions that it found. Two
  outcomes are only compared if their rules share an input. That's charged the same whatever their
  size, so large outcomes make a step take longer.
