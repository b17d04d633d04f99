# Notes

## Open questions about the spec
There are none.

## Rules that must always hold
1. A value that I fixed is never changed.
2. Nothing that keeps my fixed values beats the completion that I'm given.
3. A chain leads from the worse configuration to the better one, and each step changes one option to
   a value that its table prefers in that context.
4. I'm only told "incomparable" if there's no chain in either direction. A search that reaches its
   budget stops and says "undecided".
5. An ordered list has just the candidates that I gave, and none comes after one that it beats.
6. Tables that depend on each other in a circle, or that lack a row, are refused at construction.
   Well-formed tables with neither fault are accepted.
7. A chain that I'm given has no spare step. Take two changes of one option, from x to y and from y
   to z, with no other change of it between them. It mustn't still be a chain if one change from x
   to z, at the place of either, replaces both, or if z is x and both are left out.
8. Completing, ordering and comparing never panic, whatever I give them.

## Other rules
- A dependency counts as soon as it's declared, so a circle is refused even if every row of a table
  in it has the same ranking. An option that depends on itself is a circle.
- Only the first fault that's found in a list of tables is reported. Of several circles, it may be
  any one.
- An option may have just one value, and a list of tables may be empty.
- `compare` fixes nothing: a chain may change an option on which both configurations agree, and
  change it back, so long as that keeps rule 7.
