# preferences

A Stet package for preferences in which the best value of one option depends on others, such as
"subtitles when the audio is foreign, and none otherwise". You give each option a table that ranks
its values (together they're an acyclic CP-net). The package completes a partial configuration,
orders candidates, and shows that one configuration beats another by a chain of single improvements.
You can also forbid combinations that don't exist, and it completes around them.

Add it to your program with `stet add PATH/TO/THIS/FOLDER local/preferences`, and then:

```stet
import local/preferences { Configuration, Preferences, Row, Table }

fn showing(audio: Str, subtitles: Str) -> Configuration {
  Map.of_pairs([("audio", audio), ("subtitles", subtitles)])
}

fn main() {
  viewer = Preferences.new([
    Table {
      option: "audio",
      values: ["native", "foreign"],
      rows: [Row { ranking: ["native", "foreign"] }],  // The most preferred comes first.
    },
    Table {
      option: "subtitles",
      values: ["on", "off"],
      depends_on: ["audio"],
      rows: [
        Row { when: ["foreign"], ranking: ["on", "off"] },
        Row { when: ["native"], ranking: ["off", "on"] },
      ],
    },
  ])

  best = viewer.complete(Map.of_pairs([("audio", "foreign")]))
  Console.print(best["subtitles"])  // on

  ordered = viewer.order([best, showing("native", "off")])
  Console.print(ordered[0]["audio"])  // native

  match viewer.compare(showing("native", "off"), best) {
    // audio: foreign -> native, then subtitles: on -> off
    :better(chain) => Console.print(chain.map(step => "{step}").join(", then "))
    :worse(_) => Console.print("the second is better")
    :same => Console.print("they're the same")
    :incomparable => Console.print("the tables don't prefer either")
    :undecided => Console.print("try a larger budget")
  }
}
```

demo/main.stet is a longer example. Build it with `stet build demo/main.stet -o tmp/demo`.

## The calls
A `Configuration` is a Map from options' names to values' names. Names have to match exactly.

| Call | What it does | Fails with |
|-|-|-|
| `Preferences.new(tables, forbidden)` | Checks the tables, which may be in any order, and then any forbidden combinations. | `TableError`, `BadCombination` |
| `complete(fixed, budget)` | Keeps the fixed values, and gives every other option its table's first choice, or the best that's allowed. | `ConfigurationError`, `NoCompletion` |
| `order(candidates)` | Sorts whole configurations, so that none follows one that it beats. | `BadCandidate` |
| `order_positions(candidates)` | The same, but returns their positions in your list. | `BadCandidate` |
| `compare(first, second, budget)` | Searches for a chain between two whole configurations. | `ConfigurationError` |

Each error prints as a sentence, such as `the row for subtitles when foreign is missing`. A budget
may be any Int, and one below 0 is treated as 0.

**Tables.** A table needs exactly one row for each combination of the values of the options in
`depends_on`. A row's `when` lists those values in the same order, and its `ranking` lists each of
the option's own values once. Circular dependencies and missing rows are refused.

**Chains.** A single improvement changes one option to a value that its table prefers, given the
others' values at that moment. One configuration *beats* another if a chain of those leads to it.
`:better` and `:worse` describe `first`, and their chain always starts from the worse of the two.
Each `Step` has an `option`, a `from` and a `to`.

A chain needn't be the shortest, but it has no *spare step*. Take any two changes of one option,
from x to y and then from y to z, with no other change of that option between them. It would no
longer be a chain if one change from x to z replaced both, at the place of either, or if z is x and
both were left out.

**The steps come in the order in which you listed their tables,** for `:better` and `:worse` alike.
Dependencies aren't moved ahead, as they are for ordering. The exception is when the steps would be
no chain in that order, or would have a spare step:
- A step may only be an improvement before or after the step of an option that it depends on. Above,
  (foreign, off) only improves to (native, on) if the subtitles go on first, while the audio is
  still foreign.
- An option may change more than once. Its steps keep their order, and always have another option's
  between them, since side by side they'd be spare.

Such a chain is as near to your order as swapping neighbors can bring it: two neighbors are only out
of order if swapping them would make a step no improvement, or leave a spare one. You can sort the
steps yourself for display, but they may then not hold when they're read one after another.

**A comparison's budget** is how many single improvements it may try, counting those that it takes
back. It's 10,000 if you leave it out. `:undecided` means that it ran out, and `:incomparable` means
that no budget would find a chain. Leaving out spare steps and putting the rest in order come after
the search and use none of the budget, so a chain of three steps may have taken many more tries. A
larger budget never changes an answer that was decided, or its chain.

**Ordering** takes no search. Coming first doesn't mean that a candidate beats the next, since they
may be incomparable, so ask `compare` if you need to know. The options are taken in turn, and the
first on which two candidates differ decides between them. Equal candidates keep their order.

**The options' turns** are the same for ordering and completing. Each option comes after all that it
depends on. Within that, the option of your first table comes as early as it can, then that of your
second, and so on. Say that you list quality, device, link and screen, where the quality depends on
the link and the screen, and the screen on the device. They're taken as device, link, screen,
quality. The order in which a table names its dependencies makes no difference.

## Forbidding combinations
A `Combination` is a list that names some options, each with some of its values. A configuration
*matches* it if every named option has one of its listed values, and is *allowed* if it matches
none. Combinations are known by their positions, from 0.

```stet
import local/preferences { Configuration, NoCompletion, OneOf, Preferences, Row, Table }

fn ranked(option: Str, ranking: List<Text>) -> Table {
  Table { option, values: ranking, rows: [Row { ranking }] }
}

fn play(player: Preferences, fixed: Configuration) -> Text {
  best = player.complete(fixed) catch NoCompletion(why) {
    return match why {
      :impossible(combinations) => "ruled out by {combinations}"
      :undecided => "try a larger budget"
    }
  }

  "{best["device"]} on {best["link"]}"
}

fn main() {
  player = Preferences.new(
    [ranked("device", ["tv", "phone"]), ranked("link", ["wired", "wifi"])],
    forbidden: [
      [OneOf { option: "device", values: ["phone"] }, OneOf { option: "link", values: ["wired"] }],
    ],
  )

  Console.print(play(player, Map.of_pairs([("device", "phone")])))  // phone on wifi

  // ruled out by [0]
  Console.print(play(player, Map.of_pairs([("device", "phone"), ("link", "wired")])))
}
```

`new` refuses a combination that names no option, an unknown option or value, an option twice, or an
option with no values. Repeated values and combinations are fine, and so is leaving nothing allowed.
A combination isn't a dependency, and tables still need every row.

**Completing** refuses unknown names first, and then has one of three answers. It returns the first,
and fails with the other two, which are the cases of `NoCompletion`.
- *A completion.* Of the allowed configurations that keep your fixed values, it's the one that
  `order` puts first. So **options with later turns give way first**, and you should list first the
  options that matter most. If a tv can't be wired, then with the device's table first you get a tv
  on wifi, and with the link's first you get the best device that can be wired. An option's
  dependencies count as earlier than it, wherever you list them.
- *`:impossible(combinations)`*, if there's none. It names, in rising order, combinations that are
  enough to rule out your fixed values. If those alone match some, it names just the first.
  Otherwise they needn't be the fewest, but each can match with your fixed values, and all are
  linked through shared options that you didn't fix.
- *`:undecided`*, if the budget ran out. You never get a second-best completion instead.

**A completion's budget** is how many dead ends it may back out of, and is 10,000 if you leave it
out. A larger one never changes an answer that was decided. First some values are struck out, for
free. Then the unfixed options take turns in the order above, and each takes its best value that's
left. A value isn't left if it's struck out, or if, with the fixed values and the earlier options'
values, it would make a match or repeat what a dead end has ruled out. A *dead end* is a turn with
no value left.
- A value is *struck out* if it makes a match with just the fixed values. So is one of an option's
  two best remaining values, if some other option has no remaining value that can go with it and the
  fixed values without making a match. That's repeated until there are no more. The best are by the
  row that applies if every unfixed option has its table's first choice.
- Backing out of one uses 1, however far back it goes. It finds the earlier choices that are to
  blame, rules them out together for the rest of the call, along with other values that would fail
  for the same reasons, and gives the last of them another turn. If that option has no value left
  either, it's another dead end. If more than 200 options are to blame ahead of that last one, what
  was ruled out may be forgotten once one of them changes, and would then take another dead end.
- Nothing else counts. Passing over a value is free, so if every turn finds one, a budget of 0 is
  enough. Ending as impossible is free too: when a match is certain before any turn, when all of an
  option's values are struck out, or at a dead end that no earlier choice is to blame for.
- If a combination lists all of an unfixed option's values, it's taken not to name that option. Once
  striking out is over, it's enough that it lists all those that remain.
- After a dead end, the options that have been at one or been blamed for one take their turns first,
  while the others keep their values. A dead end that blames one of those others only counts if it's
  still there once they've had their turns.

So some products need no budget, however you list their tables and whatever you fix. One kind is
parts that prefer their newest versions, where a version of one needs some least version of another.
Another is times that prefer to be late, and have to be in order. That holds however the
combinations are worded, so long as each names at most two options that you didn't fix.

**Ordering and comparing** refuse a forbidden configuration with `:forbidden(combination)`, which is
the first that it matches. For allowed ones, the combinations change nothing. A chain is a reason
and not a route, so it may pass through forbidden configurations. A completion that had to give way
may be incomparable with other allowed configurations, but none that keeps your fixed values beats
it.

## Speed
Each try goes over the tables once or a few times, so a comparison costs about the number of tries
times the size of the tables. A try also looks up the dead ends that are one improvement away, and
each lookup reads a few bits for each option. That only shows when there are thousands of both.
These times are from bench/main.stet, on random tables, with pairs that are chosen to be close.

| Options | Order 1,000 candidates | Compare a pair, on average | Undecided |
|-:|-:|-:|-:|
| 20 | 0.7 ms | 0.1 ms | 0 of 1,000 |
| 100 | 3 ms | 2 ms | 1 of 100 |
| 1,000 | 35 ms | 20 ms | 0 of 10 |
| 10,000 | 0.4 s | 2 s | 0 of 1 |

Comparing is NP-hard, so some pairs stay undecided in any practical budget, most often when many
options have several dependencies each. A search may also go through an option's values one at a
time, so an option with thousands of them can use up a budget although a short chain exists.

Leaving out spare steps takes a pass over the chain for each option that it changes more than once.
One step that's left out can make others spare, so the options near it get another pass, and all of
them get a last one. On chains of up to 5,000 steps, that added at most 7% to the instructions that
a comparison ran. That's measured, and isn't a bound: tables could be made to need many passes.

Putting the steps in order takes a sort and one pass, if they can have the tables' order. Otherwise
it swaps neighbors, which may take a swap for each pair of steps. On chains of about 1,000 steps,
that added at most 10% to the instructions that a comparison ran. That isn't a bound either.

Completing around combinations is NP-hard too. These times are from bench/forbidding.stet, with
nothing fixed and the default budget. The first four rows are averages over 100 random products.

| Product | Build | Complete | Undecided |
|-|-:|-:|-:|
| 40 options of 3 values, 40 combinations | 0.1 ms | 0.05 ms | 0 of 100 |
| The same, with 200 combinations | 0.2 ms | 0.1 ms | 0 of 100 |
| The same, with 400 combinations | 0.3 ms | 4 ms | 1 of 100 |
| 1,000 options, 2,000 combinations | 2 ms | 1 ms | 0 of 100 |
| 30,000 options, of which no two neighbors may both have their best value | 20 ms | 25 ms | 0 of 1 |
| 13 options that must all differ, with 12 values: 10,000 dead ends | 0.3 ms | 45 ms | 1 of 1 |
| The same, with 10,000 lamps in the middle that are named with options on both sides | 11 ms | 60 ms | 1 of 1 |

Options that have had no part in a dead end use no budget, and wait while a clash is worked out.
They get another turn once it's settled or draws in a new option, and only if something that their
choice rests on has changed. Separate clashes add up, and don't multiply. A dead end costs more when
the options in the clash are large, since a turn goes over all of an option's values, and a change
goes over the combinations that only that option kept from matching. Those that list just one of its
values are passed over until it takes that one. What's learned is kept until the call returns, which
was about 1.3 KB for each dead end among the 13 options, and grows with the options to blame.

Striking out usually costs a pass or two over the combinations. It can't use one that names a third
unfixed option, such as a mode in which the rule applies, so those are left to the dead ends.

| Product | Complete | If each clash also names a mode |
|-|-:|-:|
| Six minutes of the day, in order and by noon, in either wording | 0.2 to 0.5 s | 0.2 to 0.7 s |
| At least one of 5,000 items, of which all but one have a clash | 15 ms | 4 s, and 1 GB |
| The same, with 9,000 items | 40 ms | undecided in 8 s, and 3 GB |
| 30 parts of 30 versions, each with two minimum versions | 3 ms | undecided in 60 ms |

**Some small products are undecided** at the default budget, though a person would see the answer.
- Eight guests each prefer seats 0 to 7 in that order, no two may share one, and only the first may
  have seat 7. That needs a budget of about 14,000.
- Times and versions whose rules name a mode may take a dead end for each value, or more. Sixteen
  times of day are undecided after a few seconds if each combination names one minute of the earlier
  time. So are three in the other wording, if the middle one is listed last. Fixing the mode avoids
  that.

## What's proved
The claims are about your tables and combinations as you wrote them, by name. validity.stet says
which are valid, and meaning.stet says what a match, a single improvement and a spare step are.
`is_order_of_turns`, in proofs/tables.stet, says in what order the options are taken.

Of `Preferences.new`, for any tables and combinations:
- It accepts them just when they have no circle, no missing row and none of the other faults that
  `TableError` and `CombinationError` list. It always ends, and never panics.
- If it refuses them, they have the fault that the error names. So a circle that it names is one,
  and a row that it calls missing is needed and isn't there. Faults in the tables come first, and a
  `BadCombination` is the first such one.

`complete`, `order`, `order_positions` and `compare` always end too, and never panic, whatever
configurations and budget you give them. Each returns an answer or one of its errors, and:
- A completion has every option, keeps every fixed value and is allowed. No allowed configuration
  with those fixed values beats it, and `order` would put it ahead of all the others.
- In that order, the first option that differs decides. Each option comes after all that it depends
  on, and no other such order has an option sooner without moving one that has an earlier table.
- If giving each unfixed option the first choice of the row that applies is allowed, that's the
  completion, at any budget. It beats every other whole configuration with those fixed values, and
  none of them beats it.
- `:impossible` is only returned if every whole configuration with the fixed values matches one of
  the combinations named. They're in rising order, and each can match with the fixed values. If the
  fixed values alone match a combination, you get `:impossible` at any budget, and it names just the
  first one that they match.
- An ordered list has just the candidates that you gave, and none follows one that it beats.
- A chain leads from the worse configuration to the better one. Each step changes one option to a
  value that comes earlier in your row for that context, and no step is spare.
- If a chain changes no option twice, and its steps would be a chain in the order of your tables,
  they're in that order. Putting them in order adds, drops and alters none, and those of one option
  keep their order.
- `:incomparable` is only returned if there's no chain of any length in either direction, and
  `:same` just when the two are equal.
- A comparison tries no more improvements than its budget, and a completion backs out of no more
  dead ends than its budget. Each is only undecided once its whole budget is used, and one below 0
  allows none. That limits a count, and not the time or memory that a call takes.
- A configuration is refused just when it has an unknown name or, for ordering and comparing, lacks
  an option or is forbidden. It really has the problem that the error names. `:forbidden` names the
  first combination that it matches, and a `BadCandidate` is the first bad one in your list.

The proofs don't cover running out of time or memory. Nor do they cover 2^32 or more options, values
of one option or dead ends in one search, which is more than a Map or a Set holds. They rely on the
claims of Stet's own libraries, some of which are only assumed there. They also assume that reading
a Map's or a Set's key at a valid position always finishes.

## What's only tested
- That a search gets far on a small budget. The proofs would let it waste its tries, and then be
  undecided. The tests check the order of its tries, and that a chain to a completion from a
  configuration with the same fixed values takes one try for each option that differs.
- What a try costs. The tests limit a comparison's work to a multiple of its budget times the size
  of the tables, with up to 1,000 options, values, rows or dependencies.
- What leaving out spare steps costs. The tests limit it to a quarter of the search's work, on three
  kinds of chain with hundreds of steps.
- How near a chain comes to the tables' order if it can't have it, and what putting it in order
  costs. The tests try swapping each two neighbors that are out of order, and limit the cost to a
  quarter of the search's work, on three kinds of chain with hundreds of steps.
- What counts as a dead end, and what one costs. The proofs would let completing waste its budget,
  or strike out nothing. The tests check against a plain version just when a completion needs no
  budget, and that random products of minimum versions need none. They check that options with no
  part in a dead end use none, that 2,000 of them don't add to what each dead end costs, and that
  clashes add up. They limit the work for times in five wordings, and for large catalogs.
- That the combinations that `:impossible` names are linked.
- That the combinations change no order or chain of allowed configurations.
- That a larger budget keeps a decided answer and its chain, and that both budgets are 10,000 if you
  leave them out.
- That a budget below 0 gives just the answer that 0 does.
- That equal candidates keep their order, and that naming a table's dependencies in another order
  changes no completion or ordered list.
- The sentences that errors and steps print as.

The tests also compare each kind of answer with an exhaustive search that reads random tables by
name, and look for spare steps by trying to leave each pair out or merge it. That model shares
nothing with the claims, so it's a check on how they're worded.
