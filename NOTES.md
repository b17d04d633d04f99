# Notes

## Open questions about the spec
- **May a row rank two values equally, or leave one out?** The spec says only "ranking its values".
  For now it may not: each row lists every value once.
- **May one row stand for several contexts,** as "otherwise" does in the spec's example? For now it
  may not. Missing rows have to be refused, and a catch-all row would hide a forgotten one.
- **What does the search budget count?** For now, the single improvements that one comparison
  tries. It doesn't count time, so the same question always gets the same answer.
- **Should a chain be short?** The spec asks only for a chain, so for now it's the first that's
  found. Say that a dial is improved from its worst value to its best, and that a switch can only be
  improved at the dial's second best. Three steps would do, but the chain stops at every value, and
  with more than 10,000 values the default budget runs out. The alternative is a breadth-first
  search, which finds the shortest chain but could take far more tries when there are many options.
- **Where do incomparable candidates go in an ordered list?** The tables don't say, and finding out
  whether two are incomparable can take exponential time. So the order only promises rule 5, and
  README.md says how the rest is settled.

## Rules that must always hold
1. A value that I fixed is never changed.
2. Nothing that keeps my fixed values beats the completion that I'm given.
3. A chain leads from the worse configuration to the better one, and each step changes one option to
   a value that its table prefers in that context.
4. I'm only told "incomparable" if there's no chain in either direction. A search that reaches its
   budget stops and says "undecided".
5. An ordered list has just the candidates that I gave, and none comes after one that it beats.
6. Tables that depend on each other in a circle, or that lack a row, are refused at construction.
   Well-formed tables with neither fault are accepted.

## Other rules
- A dependency counts as soon as it's declared, so a circle is refused even if every row of a table
  in it has the same ranking. An option that depends on itself is a circle.
- Only the first fault that's found in a list of tables is reported. Of several circles, it may be
  any one.
- An option may have just one value, and a list of tables may be empty.
- `compare` fixes nothing: a chain may change an option on which both configurations agree, and
  change it back.
