# Notes

## Open questions about the spec
- **May a report hold more than one range for every 200 steps?** Two things that must hold clash on
  a few edits of plain tables on three fields: they're never incomplete, and all that's proved of
  reports stays proved. That limit is proved, and allows 5 million ranges with the default budget.
  But 100,000 slabs that are each shifted by half and pierced by a ban and two intended regions need
  more, however they're divided up (tests/plain.tests has a shorter one). Here the limit stays, since
  it keeps a runaway search to about 1 GB. Charging 50 steps would cover every such edit that we
  found, and let a runaway take four times the memory.

## Rules that must always hold
1. Every input whose outcome changes is in a complete report, and no other input is in any report.
   So a rewrite that keeps every outcome gives an empty report.
2. No input is in two regions.
3. For every input in a region, the rules and outcomes that the report names are the ones that win,
   and the region's example is one of those inputs.
4. The counts are exact, however large they get.
5. An edit is only passed as staying inside the intended region if nothing outside it changes.
6. A report that was cut short by the budget is marked incomplete, and what it does list is true.
   No other report is marked so, and the search pays the budget for its work.
7. A region's conditions are accepted as an intended region, and match just its inputs.
8. No call panics or runs forever.
9. With the default budget, the edits of plain tables that README.md lists are never incomplete or
   undecided. The exception is a report of more than about 3.8 million ranges (see the question).

## Other rules
- "No match" is an outcome of its own, which differs from every rule's. So an input that loses its
  only rule is reported. A list that has a default ends with a rule that has no conditions.
- Another winner with the same outcome is no change.
- The caller declares the possible inputs. Counts are of those, and not of real traffic.
- An outcome that isn't equal to itself, such as a NaN, always changes.
- A range in a condition may reach past its field's ends. Only the possible inputs count.
- A rule that no input can match, as with an empty `one_of` or two conditions that exclude each
  other, is allowed and never wins.
- A schema is refused if two fields have the same name, or if a field has no values. A category
  that's listed twice counts once. A schema with no fields has one input.
- Names of fields and categories are compared exactly. Rules' names needn't be unique.
- In a printed region, condition or error, a name is quoted as in JSON if it's empty, or has a space,
  a comma, a square bracket, a double quote or a control character.
- Changes are in the order of their old rule and then their new rule, with "no match" last.
- One pair of rules may have several regions, and not always the fewest possible.
- An example has the lowest integer and the earliest category of its region in each field.
- An empty list of intended regions allows no change. An intended region with no conditions allows all.
- The budget counts steps, and not memory or time, so the same call always gives the same report.
  It covers the search, and not reading or indexing the rules, or writing out the regions it found.
- Two outcomes are only compared if their rules share an input. That's charged the same whatever
  their size, so large outcomes make a step take longer.
