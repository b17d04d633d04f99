# Notes

## Open questions about the spec
None.

## Rules that must always hold
1. Tables that depend on each other in a circle, or that lack a row, are refused at construction.
   Well-formed tables with neither fault are accepted, with any well-formed combinations.
2. A completion keeps every value that I fixed, and is allowed. No allowed configuration with those
   values beats it, and of all of them it's the one that ordering puts first, never a second best.
   If the tables' first choices complete my fixed values to an allowed configuration, I get that one
   at any budget, and it beats every other configuration with those values.
3. I'm only told "impossible" if every whole configuration with my fixed values matches one of the
   combinations named.
4. An ordered list has just the candidates that I gave, and none comes after one that it beats.
5. The order in which a table names its dependencies never changes which completion I get, or an
   ordered list.
6. A chain leads from the worse configuration to the better one, each step changes one option to a
   value that its table prefers in that context, and no step is spare, as README.md defines that.
7. A chain's steps are in the order in which I gave their tables, if that keeps rule 6. Otherwise
   two neighbors are only out of that order if swapping them would break it. Putting the steps in
   order adds, drops and alters none, and those of one option keep their order.
8. I'm only told "incomparable" if there's no chain in either direction. A search that reaches its
   budget stops and says "undecided", and only the search uses the budget.
9. Ordering and comparing refuse a forbidden configuration. Their answers for allowed ones don't
   depend on what's forbidden.
10. Completing, ordering and comparing never panic, whatever I give them, including any budget.

## Other rules
- A dependency counts as soon as it's declared, so a circle is refused even if every row of a table
  in it has the same ranking. An option that depends on itself is a circle.
- Only the first fault that's found in a list of tables is reported. Of several circles, it may be
  any one.
- An option may have just one value, and a list of tables may be empty.
- `compare` fixes nothing: a chain may change an option on which both configurations agree, and
  change it back, so long as that leaves no step spare.
- Of several faults in one combination, the first as it's written is reported.
- A configuration that isn't whole is refused for that, even if it also matches a combination.
  `compare` reports any problem of its first configuration before any of its second.
- The fixed values alone only match a combination if every option that it names is fixed, even an
  option that it lists with all of its values.
