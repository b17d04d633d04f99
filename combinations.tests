import ./preferences { Preferences }
import ./samples { combination, player_tables, unplayable }

fn refusal(fifth: Str) -> Text {
  _ = Preferences.new(player_tables(), unplayable() + [combination(fifth)]) catch e { return "{e}" }

  "accepted"
}

test "a malformed combination is refused by its position, in a sentence" {
  start = "the combination at position 4:"
  expect refusal("link=satellite") == "{start} link has no value named satellite"
  expect refusal("device=tv sound=on") == "{start} there's no option named sound"
  expect refusal("") == "{start} no option is named"
  expect refusal("device") == "{start} no values are listed for device"
  expect refusal("link=wifi device=tv link=wifi") == "{start} link is named more than once"
}

test "only the first fault of the first bad combination is reported" {
  forbidden = unplayable() + [combination("link=wifi,4k device sound=on"), combination("")]
  expect Preferences.new(player_tables(), forbidden) fails BadCombination {
    position: 4,
    problem: :unknown_value("link", "4k"),
  }
}

test "a fault in the tables comes before one in a combination" {
  var tables = player_tables()
  _ = tables[2].rows.pop()
  fifth = combination(each("link=satellite", "sound=on", "", "device"))
  expect Preferences.new(tables, unplayable() + [fifth]) fails :missing_row("quality", ["mobile"])
}

test "a table needs its row even where the combination is forbidden" {
  var tables = player_tables()
  _ = tables[2].rows.pop()
  expect Preferences.new(tables, [combination("link=mobile")]) fails :missing_row(_, _)
}

test "repeats are accepted, and so is forbidding everything" {
  expect refusal("device=tv,tv") == "accepted"
  expect refusal("device=phone link=wired") == "accepted"
  expect refusal("device=tv,laptop,phone") == "accepted"
}
