import ./network { Node }

fn uniform(options: Size, value_count: Size) -> Network {
  node = Node { value_count, parents: [], ranks: List.filled_by(value_count, value => Size(value)) }
  Network.new(List.filled(options, node))
}

test "an option with two values takes about a bit" {
  expect pack(places_in(uniform(620, 2)), List.filled(620, Size(1))).size == 10
}

test "a change to any option shows, on either side of a word's end" {
  value_count = Size(each(2, 3, 1000))
  places = places_in(uniform(200, value_count))
  highest = List.filled(200, Size(value_count - 1))
  var seen = Set.of([pack(places, highest)])
  for option in 0..200 {
    var setting = copy highest
    setting[option] = 0
    expect seen.add(pack(places, setting))
  }
}

test "repacking gives what packing afresh does, even when a word is full" {
  value_count = Size(each(1, 2, 3, 1000))
  (places, top) = (places_in(uniform(200, value_count)), Size(value_count - 1))
  var setting = List.filled(200, Size(0)), words = pack(places, setting)
  for to in [top, 0] {
    for option, place in places {
      repack(edit words, place, setting[option], to)
      setting[option] = to
      expect words == pack(places, setting)
    }
  }
}
