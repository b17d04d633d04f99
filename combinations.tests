import random
import ./model { all_configurations, random_combinations, random_tables }
import ./preferences { BadCandidate, Preferences }
import ./samples { choosing, player, player_tables, playing, unplayable }
import ./test/products { combination, independent }

fn refusal(fifth: Str) -> Text {
  _ = Preferences.new(player_tables(), unplayable() + [combination(fifth)]) catch e { return "{e}" }

  "accepted"
}

test "a malformed combination is refused by its position, in a sentence" {
  start = "the combination at position 4:"
  expect refusal("link=satellite") == "{start} link has no value named satellite"
  expect refusal("device=tv sound=on") == "{start} there's no option named sound"
  expect refusal("") == "{start} no option is named"
  expect refusal("device") == "{start} no values are listed for device"
  expect refusal("link=wifi device=tv link=wifi") == "{start} link is named more than once"
}

test "only the first fault of the first bad combination is reported" {
  forbidden = unplayable() + [combination("link=wifi,4k device sound=on"), combination("")]
  expect Preferences.new(player_tables(), forbidden) fails BadCombination {
    position: 4,
    problem: :unknown_value("link", "4k"),
  }
}

test "a fault in the tables comes before one in a combination" {
  var tables = player_tables()
  _ = tables[2].rows.pop()
  fifth = combination(each("link=satellite", "sound=on", "", "device"))
  expect Preferences.new(tables, unplayable() + [fifth]) fails :missing_row("quality", ["mobile"])
}

test "a table needs its row even where the combination is forbidden" {
  var tables = player_tables()
  _ = tables[2].rows.pop()
  expect Preferences.new(tables, [combination("link=mobile")]) fails :missing_row(_, _)
}

test "repeats are accepted, and so is forbidding everything" {
  expect refusal("device=tv,tv") == "accepted"
  expect refusal("device=phone link=wired") == "accepted"
  expect refusal("device=tv,laptop,phone") == "accepted"
}

test "ordering reports the first candidate that's forbidden or isn't whole" {
  (tv, phone) = (playing("tv", "wired", "4k"), playing("phone", "wired", "4k"))
  partial = choosing("device=phone link=wired")
  expect player().order([tv, phone, partial]) fails BadCandidate {
    position: 1,
    problem: :forbidden(0),
  }

  expect player().order_positions([tv, partial, phone]) fails BadCandidate {
    position: 1,
    problem: :missing_option("quality"),
  }

  expect player().order([playing("phone", "wifi", "hd"), tv])
    == [tv, playing("phone", "wifi", "hd")]
}

test "comparing refuses a forbidden configuration on either side" {
  (tv, phone) = (playing("tv", "wired", "4k"), playing("phone", "wired", "4k"))
  expect player().compare(tv, phone) fails :forbidden(0)
  expect player().compare(phone, tv) fails :forbidden(0)
  expect player().compare(phone, phone) fails :forbidden(0)
  expect player().compare(playing("phone", "wifi", "4k"), phone) fails :forbidden(2)
  expect player().compare(phone, Map()) fails :forbidden(0)
}

test "a forbidden candidate prints as a sentence" {
  expect "{BadCandidate { position: 1, problem: :forbidden(0) }}"
    == "the candidate at position 1: the configuration is forbidden by combination 0"
}

test "a chain may pass through a forbidden configuration" {
  forbidden: List<Combination> = [combination("a=0 b=1"), combination("a=1 b=0")]
  twins = Preferences.new([independent("a"), independent("b")], forbidden)
  expect twins.compare(choosing("a=1 b=1"), choosing("a=0 b=0")) is :better([_, _])
}

test "allowed configurations are ordered and compared as if nothing were forbidden" (seed: u32) {
  var rng = random.new(seed)
  tables = random_tables(edit rng, 64)
  forbidden = random_combinations(edit rng, tables)
  (plain, strict) = (Preferences.new(tables), Preferences.new(tables, forbidden))
  all = all_configurations(tables)

  allowed = rng.sample(all, all.size).filter(each => model.first_match(each, forbidden) is none)
  expect strict.order_positions(allowed) == plain.order_positions(allowed)
  for _ in 0..30 {
    (a, b) = (all[rng.below(all.size)], all[rng.below(all.size)])
    if (model.first_match(a, forbidden) else model.first_match(b, forbidden)) is some(first) {
      expect strict.compare(a, b) fails :forbidden(named) and named == first
    } else {
      expect strict.compare(a, b) == plain.compare(a, b)
    }
  }
}
