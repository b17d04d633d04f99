# preferences

A Stet package for preferences in which the best value of one option depends on others, such as
"subtitles when the audio is foreign, and none otherwise". You give each option a table that ranks
its values (together they're an acyclic CP-net). The package completes a partial configuration,
orders candidates, and shows that one configuration beats another by a chain of single improvements.

Add it to your program with `stet add PATH/TO/THIS/FOLDER local/preferences`, and then:

```stet
import local/preferences { Configuration, Preferences, Row, Table }

fn showing(audio: Str, subtitles: Str) -> Configuration {
  Map.of_pairs([("audio", audio), ("subtitles", subtitles)])
}

fn main() {
  viewer = Preferences.new([
    Table {
      option: "audio",
      values: ["native", "foreign"],
      rows: [Row { ranking: ["native", "foreign"] }],  // The most preferred comes first.
    },
    Table {
      option: "subtitles",
      values: ["on", "off"],
      depends_on: ["audio"],
      rows: [
        Row { when: ["foreign"], ranking: ["on", "off"] },
        Row { when: ["native"], ranking: ["off", "on"] },
      ],
    },
  ])

  best = viewer.complete(Map.of_pairs([("audio", "foreign")]))
  Console.print(best["subtitles"])  // on

  ordered = viewer.order([best, showing("native", "off")])
  Console.print(ordered[0]["audio"])  // native

  match viewer.compare(showing("native", "off"), best) {
    // audio: foreign -> native, then subtitles: on -> off
    :better(chain) => Console.print(chain.map(step => "{step}").join(", then "))
    :worse(_) => Console.print("the second is better")
    :same => Console.print("they're the same")
    :incomparable => Console.print("the tables don't prefer either")
    :undecided => Console.print("try a larger budget")
  }
}
```

demo/main.stet is a longer example. Build it with `stet build demo/main.stet -o tmp/demo`.

## The calls
A `Configuration` is a Map from options' names to values' names. Names have to match exactly.

| Call | What it does | Fails with |
|-|-|-|
| `Preferences.new(tables)` | Checks the tables, which may be in any order. | `TableError` |
| `complete(fixed)` | Keeps the fixed values, and gives every other option its table's first choice. | `ConfigurationError` |
| `order(candidates)` | Sorts whole configurations, so that none follows one that it beats. | `BadCandidate` |
| `order_positions(candidates)` | The same, but returns their positions in your list. | `BadCandidate` |
| `compare(first, second, budget)` | Searches for a chain between two whole configurations. | `ConfigurationError` |

Each error prints as a sentence, such as `the row for subtitles when foreign is missing`.

**Tables.** A table needs exactly one row for each combination of the values of the options in
`depends_on`. A row's `when` lists those values in the same order, and its `ranking` lists each of
the option's own values once. Circular dependencies and missing rows are refused.

**Chains.** A single improvement changes one option to a value that its table prefers, given the
others' values at that moment. One configuration *beats* another if a chain of those leads to it.
`:better` and `:worse` describe `first`, and their chain always starts from the worse of the two.
Each `Step` has an `option`, a `from` and a `to`.

A chain needn't be the shortest, but it has no *spare step*. Take any two changes of one option,
from x to y and then from y to z, with no other change of that option between them. It would no
longer be a chain if one change from x to z replaced both, at the place of either, or if z is x and
both were left out.

**The budget** is how many single improvements a comparison may try, counting those that it takes
back. It's 10,000 if you leave it out. `:undecided` means that it ran out, and `:incomparable` means
that no budget would find a chain. Leaving out spare steps comes after the search and uses none of
the budget, so a chain of three steps may have taken many more tries. A larger budget never changes
an answer that was decided, or its chain.

**Ordering** takes no search. Coming first doesn't mean that a candidate beats the next, since they
may be incomparable, so ask `compare` if you need to know. The options are taken in the order of
their tables, with each one's dependencies moved ahead of it, and the first option on which two
candidates differ decides between them. Equal candidates keep their order.

## Speed
Each try goes over the tables once or a few times, so a comparison costs about the number of tries
times the size of the tables. A try also looks up the dead ends that are one improvement away, and
each lookup reads a few bits for each option. That only shows when there are thousands of both.
These times are from bench/main.stet, on random tables, with pairs that are chosen to be close.

| Options | Order 1,000 candidates | Compare a pair, on average | Undecided |
|-:|-:|-:|-:|
| 20 | 0.7 ms | 0.1 ms | 0 of 1,000 |
| 100 | 3 ms | 2 ms | 1 of 100 |
| 1,000 | 35 ms | 20 ms | 0 of 10 |
| 10,000 | 0.4 s | 2 s | 0 of 1 |

Comparing is NP-hard, so some pairs stay undecided in any practical budget, most often when many
options have several dependencies each. A search may also go through an option's values one at a
time, so an option with thousands of them can use up a budget although a short chain exists.

Leaving out spare steps takes a pass over the chain for each option that it changes more than once.
One step that's left out can make others spare, so the options near it get another pass, and all of
them get a last one. On chains of up to 5,000 steps, that added at most 7% to the instructions that
a comparison ran. That's measured, and isn't a bound: tables could be made to need many passes.

## What's proved
The claims are about your tables as you wrote them, by name. validity.stet says which tables are
valid, and meaning.stet says what a single improvement and a spare step are.

Of `Preferences.new`, for any list of tables:
- It accepts them just when they have no circle, no missing row and none of the other faults that
  `TableError` lists. It always ends, and never panics.
- If it refuses them, they have the fault that the error names. So a circle that it names is one, and
  a row that it calls missing is needed and isn't there.

`complete`, `order`, `order_positions` and `compare` always end too, and never panic, whatever you
give them. So each returns an answer or one of its errors, and:
- A completion has every option, keeps every fixed value, and gives each other option the first
  choice of the row that applies. It beats every other whole configuration with those fixed values,
  and none of them beats it.
- An ordered list has just the candidates that you gave, and none follows one that it beats.
- A chain leads from the worse configuration to the better one. Each step changes one option to a
  value that comes earlier in your row for that context, and no step is spare.
- `:incomparable` is only returned if there's no chain of any length in either direction, and `:same`
  just when the two are equal.
- A search tries no more than its budget, and is only undecided once it has used all of that.
- A configuration is refused just when it has an unknown name or, for ordering and comparing, lacks
  an option. It has the problem that the error names, and a `BadCandidate` is the first such one.

The proofs don't cover running out of time or memory, which includes filling a Map or a Set. Those
hold fewer than 2^32 entries, so that also limits the options, an option's values and the dead ends
of one search. The proofs rely on the claims of Stet's own libraries, some of which those libraries
only assume. They take it that reading a Map's or a Set's key at a position in range returns.

## What's only tested
- That a search gets far on a small budget. The proofs would let it waste its tries, and then be
  undecided. The tests check the order of its tries, and that a chain to a completion from a
  configuration with the same fixed values takes one try for each option that differs.
- What a try costs. The tests limit a comparison's work to a multiple of its budget times the size
  of the tables, with up to 1,000 options, values, rows or dependencies.
- What leaving out spare steps costs. The tests limit it to a quarter of the search's work, on three
  kinds of chain with hundreds of steps.
- That a larger budget keeps a decided answer and its chain, and that the budget is 10,000 if you
  leave it out.
- How the order settles incomparable and equal candidates.
- The sentences that errors and steps print as.

The tests also compare each kind of answer with an exhaustive search that reads random tables by
name, and look for spare steps by trying to leave each pair out or merge it. That model shares
nothing with the claims, so it's a check on how they're worded.
