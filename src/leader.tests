import ./chart { Fact }
import ./sketches { at, chart_of, edge, monsters_in, no_monsters_in }

pub const fit = Vitals { healths: [12, 9], might: 200, light: 20, loot: 0, turns: 1 }

// A party that stands in C1, with a tunnel to the west and a door to the east.
pub fn in_first_room(orders: Orders, more: [Fact] = []) -> Leader {
  facts: List<Fact> = [
    :way(edge("C0-C1"), :stairs),
    :way(edge("B1-C1"), :tunnel),
    :way(edge("C1-D1"), :door),
    :way(edge("C1-C2"), :wall),
  ]
  var guide = Leader(orders, chart_of(facts + more))
  _ = guide.enter(at("C1"))
  guide
}

// The room that the party goes to next, or else what it does instead.
pub fn next_move(edit guide: Leader, vitals: Vitals = fit) -> Text {
  match guide.decide(vitals) {
    :go(side) => side.beyond.label()
    other => "{other}"
  }
}

test "left to itself, a party tries the nearest unknown room that's safe enough" {
  var curious = in_first_room(Orders {})
  expect next_move(edit curious) == "B1"

  var wary = in_first_room(Orders {}, [monsters_in("B1", :troll)])
  expect next_move(edit wary) == "D1"
}

test "it follows its route even into danger, and goes home at the end if it was told to" {
  orders = Orders { route: [at("B1")], then_explore: false }
  var guide = in_first_room(orders, [monsters_in("B1", :troll)])
  expect next_move(edit guide) == "B1"

  _ = guide.enter(at("B1"))
  expect next_move(edit guide) == "fight"

  guide.read(chart_of(List.filled(9, no_monsters_in("B1"))))
  expect next_move(edit guide) == "C1" and guide.turned_back == :route_ended
}

test "it searches toward a stop that it knows no way to" {
  var guide = in_first_room(Orders { route: [at("E3")] })
  expect next_move(edit guide) == "D1"
}
