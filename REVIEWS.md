# Reviews

## 2027-01-09, at 1b51287
I called a build of the package from a program of my own, and checked it against a model in Python.
- 36,000 pairs that were made by random improvements, with odd names: each chain was valid, had no
  spare step, kept rule 13, and was the same both ways round and at a smaller budget.
- 20,000 completions, each at five budgets, against an exhaustive search: all were right, and the
  combinations that `:impossible` named were enough and linked. The model takes dependencies in the
  order of `depends_on`, as the package does, so it doesn't see bug 1.
- Large and odd tables: none at all, a line and a circle of 200,000, 131,072 rows, 100 dependencies
  with one row, and six shapes of 9,000 clashes or links. README.md's two examples run as written.

### Bugs
**1. The option with the earlier table can give way first, depending on how `depends_on` is written.**
List the tables as `quality`, `device`, `link`. The device prefers tv, phone, and the link prefers
wired, wifi. The quality has `depends_on: ["link", "device"]`, and prefers hd, sd in every row.
Forbid a tv with a wired link, and complete with nothing fixed.
- Right: a tv on wifi. README.md says that later tables give way first, and that "with the device's
  table first you get a tv on wifi". Moving dependencies ahead doesn't explain another answer, since
  both are dependencies of the same table, and neither depends on the other.
- Seen: a phone, wired. With nothing else changed, `depends_on: ["device", "link"]` gives the tv on
  wifi, and so does listing `quality` last. `order` likewise puts (phone, wired, hd) ahead of
  (tv, wifi, hd). Neither README.md nor NOTES.md says that the order of `depends_on` sets a priority.
  A test in dependencies.tests expects it, so the owner may prefer to have it documented.

**2. Completing takes minutes if one combination names thousands of options that each have a clash.**
List `o0` to `o4999`, and then `z0` to `z4999`, with no dependencies. Each prefers 0, 1. One
combination forbids all of the `o`s being 0, which says "choose at least one". For each i from 1,
two more forbid `oi` = 1 with `zi` = 0, and with `zi` = 1. Complete with nothing fixed.
- Right: `o0` = 1 and the rest 0, in seconds at most. README.md says that separate clashes add up,
  and has 30,000 options at 25 ms and 10,000 dead ends at 60 ms. If each `oi` = 1 is forbidden
  outright, which allows the same configurations, it takes 0.4 s.
- Seen: that answer after 111 s, with 0.9 GB. With 1,000 `o`s it's 0.6 s, with 2,000 it's 8 s, and
  with 3,000 it's 24 s. With 9,000 it's `:undecided` after 284 s, with 2.9 GB, so the default budget
  doesn't keep a call short. With 100 it's 1.4 ms, so a product with dozens of options is safe.

### Gaps, for the owner to decide
- **Small, plain tables are often undecided.** README.md warns of several dependencies each, and of
  thousands of values. These have neither, and use the default budget.
  - A line of options of 0 and 1, where the first prefers 1 and each other prefers the value of the
    one before: of 100 random pairs, 26 were undecided with 20 options, and 94 with 40.
  - Three dials from 0 to 100: `blinds` nearest to 80, `lamp` nearest to 100 minus the blinds, and
    `screen` nearest to the lamp. 31 of 300 random pairs were undecided. So is (0, 53, 46) against
    (52, 74, 1), though a larger budget finds a chain of five steps.
- **Putting steps in order can add far more than README.md's 10%,** which it says is no bound. The
  ticket asks for about as long. A `dial` from 0 to 60 prefers higher values, and `p` prefers the
  dial's parity. Each of 60 switches prefers on only at its own value of the dial, with that parity
  in `p`. `q` prefers 1, 0. Last come 410 lamps that depend on `p` and `q`, and prefer 1, 0, 2 if `q`
  is 0, and 0, 2, 1 otherwise. From all 0 and off, to dial 60, `p` 0, `q` 1, switches on and lamps 2,
  the 1,001 steps took 250 ms before the ticket and take 360 ms now. With a dial to 100, 3,000 lamps
  and a budget of 100,000, it was 7 s and is 14 s.
- **A negative budget panics.** An Int is accepted as a budget, and if it's -1, the program stops at
  the call with "not a valid Size". That's the caller's conversion, which the proofs don't cover,
  but rule 8 says "whatever I give them". A program that works out what budget is left could hit it.
- **A chain that's sorted for the screen may be false.** About one in five of my random chains
  couldn't have the tables' order. NOTES.md's open question already asks about those.

## 2027-01-09, at 2c13c1b
The code is as it was for the review above, so I tried what that one didn't, from a program of my
own. I didn't run its bugs again.
- 4,000 pairs of random products, shuffled into one, at 80 budgets each. Whenever both had a
  completion, the whole had both answers, and needed just the sum of their budgets.
- About 1,500 lists of 300 candidates with many ties were ordered as README.md says. Those orders,
  and 20 comparisons for each at budgets from 0 to 2^56, were the same with nothing forbidden.
- The sentences of 23 refusals, some with two faults, were right. So were the answers in a caller's
  own test, and those of 2,000 tasks that shared one `Preferences`.
- Products that a user might have: a catalog of 10,000 models, 10,000 cities in 200 countries,
  queens, seats, versions, and times that must be in order. Only the times were slow.

### Bug
**Completing takes minutes for a few times of day that must be in order.**
List `t0` to `t5`, with no dependencies. Each is a minute from 0 to 1439, and prefers later ones.
For each option but the last, and each minute m, one combination forbids that option being m with
the next being any of 0 to m. One more forbids `t5` being any of 721 to 1439, which says "finish by
noon". Complete with nothing fixed, at the default budget.
- Right: 715, 716, 717, 718, 719, 720, in seconds at most. Construction takes under 0.4 s. If each
  combination instead forbids the next option being m with this one being any of m to 1439, which
  allows the same configurations and is just as long, completing takes under 0.15 s.
- Seen: that answer after 115 s, and after 155 s in another run. With just two options, a start and
  an end, it's 19 to 27 s, against 0.03 s written the other way, and a budget of 100 takes 6 s to
  say `:undecided`. Two options of 2,880 values take 167 s. Six take 0.6 s with 288 values, and
  0.02 s with 96.
- README.md warns that a dead end costs more with large options, but its example is about 1 ms with
  10,000 values. Here it's 25 to 60 ms with 1,440, and nothing says that the wording matters. Unlike
  bug 2 above, this needs only two options, and no combination names more than two.

### Gaps, for the owner to decide
- **Small products that have an easy completion can be undecided** at the default budget. README.md
  says that completing is NP-hard, but its undecided examples are dense and random, or impossible.
  - Eight guests each prefer seats 0 to 7 in that order. No two may share one, and only the first
    guest may have seat 7. The answer is 7, 0, 1, 2, 3, 4, 5, 6, and needs a budget of about 14,000.
    With nine guests and seats it's about 110,000.
  - Twenty parts each have versions 0 to 29, and prefer newer ones. The last may be at most 2. For
    each other part and each v from 3, one combination forbids version v with the next part below
    v - 2. Another does so for the part five on, or the last if there's none. One pass from the end
    gives the answer, but it's undecided. With 30 parts, and ten on in place of five, it's still
    undecided at a budget of 200,000.
- **A `Preferences` with combinations can't be a `const`,** though one without can. The caller gets
  "A constant can't hold a Frozen", about a private field. Building it at run time works.
