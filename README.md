# preferences

This Stet package chooses settings for someone whose best choice for one option depends on their
other choices, such as "subtitles when the audio is foreign, and none otherwise". You give each
option a table that ranks its values, and you may forbid combinations that don't exist. The package
then fills in whatever a user hasn't chosen, puts candidates in order, and shows why one
configuration is better than another. Such tables are also known as an acyclic CP-net.

Start with [the example](#an-example) and [everyday use](#everyday-use). After those come
[what's proved](#whats-proved), [what's only tested](#whats-only-tested),
[the limits](#limits) and [the exact rules](#the-exact-rules).

## An example
In your program's folder, run `stet add PATH/TO/THIS/FOLDER local/preferences`. Save this as
src/main.stet, and run it with `stet run src/main.stet`.

```stet
import local/preferences { Configuration, NoCompletion, OneOf, Preferences, Row, Table }

// An option that depends on no other. The most preferred value comes first.
fn ranked(option: Str, ranking: List<Text>) -> Table {
  Table { option, values: ranking, rows: [Row { ranking }] }
}

fn suggest(viewer: Preferences, fixed: Configuration) -> Text {
  best = viewer.complete(fixed) catch NoCompletion(why) { return "{why}" }
  "{best["audio"]} audio, subtitles {best["subtitles"]}, on the {best["device"]}"
}

fn main() {
  subtitles = Table {
    option: "subtitles",
    values: ["on", "off"],
    depends_on: ["audio"],
    rows: [
      Row { when: ["foreign"], ranking: ["on", "off"] },
      Row { when: ["native"], ranking: ["off", "on"] },
    ],
  }

  viewer = Preferences.new(
    [ranked("audio", ["native", "foreign"]), subtitles, ranked("device", ["phone", "tv"])],
    // The phone can't show subtitles.
    forbidden: [
      [
        OneOf { option: "device", values: ["phone"] },
        OneOf { option: "subtitles", values: ["on"] },
      ],
    ],
  )

  Console.print(suggest(viewer, Map()))
  Console.print(suggest(viewer, Map.of_pairs([("audio", "foreign")])))
  Console.print(suggest(viewer, Map.of_pairs([("device", "phone"), ("subtitles", "on")])))

  native = viewer.complete(Map())
  foreign = viewer.complete(Map.of_pairs([("audio", "foreign")]))
  Console.print("{viewer.order([foreign, native])[0]["audio"]} comes first")
  match viewer.compare(native, foreign) {
    :better(chain) => Console.print(chain.map(step => "{step}").join(", then "))
    :worse(_) => Console.print("the second is better")
    :same => Console.print("they're the same")
    :incomparable => Console.print("the tables don't prefer either")
    :undecided => Console.print("try a larger budget")
  }
}
```

It prints this:

```text
native audio, subtitles off, on the phone
foreign audio, subtitles on, on the tv
every completion is forbidden by combination 0
native comes first
audio: foreign -> native, then subtitles: on -> off, then device: tv -> phone
```

There's another example in this folder, which you can run with `stet run demo/main.stet`.

## Everyday use
A `Configuration` is a Map from options' names to values' names, which have to match exactly. It's
*whole* if it has every option.

| Call | What it does | Fails with |
|-|-|-|
| `Preferences.new(tables, forbidden)` | Checks the tables, and then any forbidden combinations. | `TableError`, `BadCombination` |
| `complete(fixed, budget)` | Keeps the fixed values, and chooses the best for the rest. | `ConfigurationError`, `NoCompletion` |
| `order(candidates)` | Sorts whole configurations, with the best first. | `BadCandidate` |
| `order_positions(candidates)` | Does the same, but returns their positions in your list. | `BadCandidate` |
| `compare(first, second, budget)` | Says whether one whole configuration beats another, and why. | `ConfigurationError` |

Each error prints as a sentence, such as `the row for subtitles when foreign is missing`.

**A table** needs exactly one row for each combination of the values of the options in `depends_on`.
A row's `when` lists those values in the same order, and its `ranking` lists each of the option's
own values once. Circular dependencies and missing rows are refused. You may list the tables in any
order, but those that matter most should come first.

**A forbidden combination** names some options, each with some of its values. A configuration
*matches* it if every named option has one of its listed values, and is *allowed* if it matches
none. Combinations are known by their positions, from 0. Ordering and comparing refuse a forbidden
configuration with `:forbidden(combination)`, which names the first that it matches.

**Completing** returns the best allowed configuration that keeps your fixed values. When favorites
clash, the option with the later table gives way, so in the example the device does. An option's
dependencies count as earlier than it, wherever you list them. If nothing is allowed, the call fails
with `:impossible(combinations)`, which names combinations that rule out your fixed values.

**Comparing** looks for a *chain* of single improvements. Each `Step` in it changes one `option`,
`from` one value `to` another that its table prefers, given the other options' values at that
moment. One configuration *beats* another if a chain leads to it. `:better` and `:worse` describe
`first`, and their chain always starts from the worse of the two. `:incomparable` means that there's
no chain in either direction.

**Ordering** never puts a candidate after one that it beats, and takes no search. A candidate
needn't beat the next, since they may be incomparable, so ask `compare` if you need to know.

**A budget** limits the search in completing and comparing, and is 10,000 if you leave it out. It
may be any Int, and one below 0 is treated as 0. If it runs out, the answer is `:undecided`, and
never a guess or a second best. A larger budget never changes an answer that was decided, or its
chain.

## What's proved
The claims are about your tables and combinations as you wrote them, by name. validity.stet says
which are valid, and meaning.stet says what a match, a single improvement and a spare step are.
`is_order_of_turns`, in proofs/tables.stet, says in what order the options are taken.

It's proved that each of the five calls ends and never panics, whatever you give it, and that:
- `new` accepts tables and combinations just when they have no circle, no missing row and none of
  the other faults that `TableError` and `CombinationError` list. If it refuses them, they have the
  fault that it names. Faults in the tables come first, and a `BadCombination` is the first bad one.
- A configuration is refused just when it has an unknown name or, for ordering and comparing, lacks
  an option or is forbidden. It has the problem that the error names. `:forbidden` names the first
  combination that it matches, and a `BadCandidate` is the first bad one in your list.
- A completion is whole, keeps every fixed value and is allowed. No allowed configuration with those
  fixed values beats it, and `order` would put it ahead of all the others.
- If giving each unfixed option its table's first choice is allowed, that's the completion, at any
  budget. It beats every other whole configuration with those fixed values, and none beats it.
- `:impossible` is only returned if every whole configuration with the fixed values matches one of
  the combinations named. They're in rising order, and each can match with the fixed values. If the
  fixed values alone match some combinations, it's returned at any budget, and names just the first.
- An ordered list has just the candidates that you gave, and none follows one that it beats.
- In that list, the first option that differs decides. Each option's turn comes after all that it
  depends on, and no other such order has one sooner without moving one that has an earlier table.
- A chain leads from the worse configuration to the better one. Each step changes one option to a
  value that comes earlier in your row for that context, and no step is [spare](#chains).
- If a chain changes no option twice, and its steps would be a chain in the order of your tables,
  they're in that order. Putting them in order adds, drops and alters none, and those of one option
  keep their order.
- `:incomparable` is only returned if there's no chain of any length in either direction, and
  `:same` just when the two are equal.
- A comparison tries no more improvements than its budget, and a completion backs out of no more
  dead ends than its budget. Each is only undecided once its whole budget is used, and one below 0
  allows none.

The proofs don't cover running out of time or memory. Nor do they cover 2^32 or more options, values
of one option or dead ends in one search, which is more than a Map or a Set holds. They rely on the
claims of Stet's own libraries, some of which are only assumed there. They also assume that reading
a Map's or a Set's key at a valid position always finishes.

## What's only tested
- The proofs would let a search waste its budget, or strike out nothing. The tests check the order
  of a comparison's tries, what counts as a dead end, and which products need no budget.
- No call's cost is proved. The tests limit the work for a try, a dead end, striking out, leaving
  out spare steps and putting steps in order, on tables of several shapes.
- If a chain can't have the tables' order, only the tests check how near it comes.
- Only the tests check that the combinations that `:impossible` names are linked, and that
  combinations change no order or chain of allowed configurations.
- Only the tests check that a larger budget keeps a decided answer and its chain, that the default
  is 10,000, and that a budget below 0 gives just the answer that 0 does.
- Only the tests check that equal candidates keep their order, that the order of `depends_on`
  changes no completion or ordered list, and what errors and steps print as.

The tests also compare each kind of answer with an exhaustive search on random tables. That model
shares nothing with the claims, so it's a check on how they're worded.

## Limits
Comparing, and completing around combinations, are both NP-hard, so some questions stay undecided in
any practical budget. A budget limits a count, and not the time or memory that a call takes. The
figures here are for the default budget.

**Plain tables are often undecided in comparing.** On a line of two-valued options that each follow
the one before, 36 of 100 random pairs were undecided with 20 options, and 97 with 40. With three
dials of 101 values, 24 of 300 were. It's also common when many options have several dependencies
each. A search may go through an option's values one at a time, so an option with thousands of them
can use up a budget although a short chain exists.

**Some small products are undecided in completing,** though a person would see the answer. Say that
eight guests each prefer seats 0 to 7 in that order, no two may share one, and only the first may
have seat 7. That needs a budget of about 14,000.

**A third unfixed option in a combination can be costly,** such as a mode in which a rule applies,
since values can't be [struck out](#a-completions-budget) by that combination. The last column below
shows the effect. With a mode, sixteen times of day are undecided after a few seconds if each
combination names one minute of the earlier time. So are three if each names one minute of the later
time, and the middle one is listed last. Fixing the mode avoids all of that.

| Product | Complete | If each clash also names a mode |
|-|-:|-:|
| Six minutes of the day, in order and by noon, in either wording | 0.2 to 0.5 s | 0.2 to 0.7 s |
| At least one of 5,000 items, of which all but one have a clash | 15 ms | 4 s, and 1 GB |
| The same, with 9,000 items | 40 ms | undecided in 8 s, and 3 GB |
| 30 parts of 30 versions, each with two minimum versions | 3 ms | undecided in 60 ms |

**A `Preferences` with combinations can't be a `const`.** Building it at run time works.

**Tidying a chain has no bound on its cost.** On the long chains that were measured, leaving out
spare steps added at most 7% to a comparison's work, and putting the steps in order added at most
10%. But putting them in order can double the time for a contrived chain, and tables could be made
to need many passes for their spare steps.

**A comparison costs about its number of tries times the size of the tables.** On the random tables
of bench/main.stet, comparing a close pair takes 0.1 ms with 20 options, 20 ms with 1,000 and 2 s
with 10,000. Ordering 1,000 candidates takes 0.7 ms, 35 ms and 0.4 s.

**A completion costs more when the options in a clash are many or large.** Options with no part in a
dead end use no budget, and separate clashes add up and don't multiply. In bench/forbidding.stet, 40
options of 3 values take 0.05 ms with 40 random combinations. With 400 they take 4 ms, and 1 product
in 100 is undecided. Thirteen options that must all differ, with 12 values, use up the budget in
45 ms. Each of those dead ends keeps about 1.3 KB until the call returns.

## The exact rules

### The options' turns
Ordering and completing take the options in the same order. Each option comes after all that it
depends on. Within that, the option of your first table comes as early as it can, then that of your
second, and so on. Say that you list quality, device, link and screen, where the quality depends on
the link and the screen, and the screen on the device. They're taken as device, link, screen,
quality. The order in which a table names its dependencies makes no difference.

The first option on which two candidates differ decides their order, and equal candidates keep
theirs. Of the allowed configurations that keep your fixed values, the completion is the one that
`order` puts first. If it had to give way, it may be incomparable with some of the others.

### Combinations
`new` refuses a combination that names no option, an unknown option or value, an option twice, or an
option with no values. Repeated values and combinations are fine, and so is leaving nothing allowed.
A combination isn't a dependency, and tables still need every row.

Completing refuses unknown names before it looks for a match. The combinations that `:impossible`
names needn't be the fewest, but all are linked through shared options that you didn't fix.

Combinations change nothing about how allowed configurations are ordered or compared. A chain is a
reason and not a route, so it may pass through forbidden configurations.

### Chains
A chain needn't be the shortest, but it has no *spare step*. Take any two changes of one option,
from x to y and then from y to z, with no other change of that option between them. It would no
longer be a chain if one change from x to z replaced both, at the place of either, or if z is x and
both were left out.

The steps come in the order in which you listed their tables, for `:better` and `:worse` alike.
Dependencies aren't moved ahead, as they are for the turns. The exception is when the steps would be
no chain in that order, or would have a spare step:
- A step may only be an improvement before or after the step of an option that it depends on. In the
  example, foreign audio with no subtitles only improves to native audio with subtitles if they go
  on first, while the audio is still foreign.
- An option may change more than once. Its steps keep their order, and always have another option's
  between them, since side by side they'd be spare.

In such a chain, two neighbors are only out of order if swapping them would make a step no
improvement, or leave a spare one. You can sort the steps yourself for display, but they may then
not hold when they're read one after another.

### A comparison's budget
The budget is how many single improvements the search may try, counting those that it takes back.
Leaving out spare steps and putting the rest in order come after the search and use none of the
budget, so a chain of three steps may have taken many more tries.

### A completion's budget
The budget is how many dead ends the search may back out of. First some values are struck out, for
free. Then the unfixed options take their turns, and each takes its best value that's left. A value
isn't left if it's struck out, or if, with the fixed values and the earlier options' values, it
would make a match or repeat what a dead end has ruled out. A *dead end* is a turn with no value
left.
- A value is *struck out* if it makes a match with just the fixed values. So is one of an option's
  two best remaining values, if some other option has no remaining value that can go with it and the
  fixed values without making a match. That's repeated until there are no more. The best are by the
  row that applies if every unfixed option has its table's first choice.
- Backing out of a dead end uses 1, however far back it goes. It finds the earlier choices that are
  to blame, rules them out together for the rest of the call, along with other values that would
  fail for the same reasons, and gives the last of them another turn. If that option has no value
  left either, it's another dead end. If more than 200 options are to blame ahead of that last one,
  what was ruled out may be forgotten once one of them changes, and then takes another dead end.
- Nothing else counts. Passing over a value is free, so if every turn finds one, a budget of 0 is
  enough. Ending as impossible is free too: when a match is certain before any turn, when all of an
  option's values are struck out, or at a dead end that no earlier choice is to blame for.
- If a combination lists all of an unfixed option's values, it's taken not to name that option. Once
  striking out is over, it's enough that it lists all those that remain.
- After a dead end, the options that have been at one or been blamed for one take their turns first,
  while the others keep their values. A dead end that blames one of those others only counts if it's
  still there once they've had their turns.

So some products need no budget, however you list their tables and whatever you fix. One kind is
parts that prefer their newest versions, where a version of one needs some least version of another.
Another is times that prefer to be late, and have to be in order. That holds however the
combinations are worded, so long as each names at most two options that you didn't fix.
