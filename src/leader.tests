import random
import ./chart { Fact }
import ./digging
import ./sketches { Seed, at, chart_of, edge, monsters_in, no_monsters_in }

const fit = Vitals { healths: [12, 9], might: 200, light: 20, loot: 0, turns: 1 }

// A party that stands in C1, with a tunnel to the west and a door to the east.
fn in_first_room(orders: Orders, more: [Fact] = []) -> Leader {
  facts: List<Fact> = [
    :way(edge("C0-C1"), :stairs),
    :way(edge("B1-C1"), :tunnel),
    :way(edge("C1-D1"), :door),
    :way(edge("C1-C2"), :wall),
  ]
  var leader = Leader(orders, chart_of(facts + more))
  _ = leader.enter(at("C1"))
  leader
}

fn Leader.next(edit self, vitals: Vitals = fit) -> Text {
  match @decide(vitals) {
    :go(side) => side.beyond.label()
    other => "{other}"
  }
}

test "left to itself, a party tries the nearest unknown room that's safe enough" {
  var curious = in_first_room(Orders {})
  expect curious.next() == "B1"

  var wary = in_first_room(Orders {}, [monsters_in("B1", :troll)])
  expect wary.next() == "D1"
}

test "it follows its route even into danger, and goes home at the end if it was told to" {
  orders = Orders { route: [at("B1")], then_explore: false }
  var leader = in_first_room(orders, [monsters_in("B1", :troll)])
  expect leader.next() == "B1"

  _ = leader.enter(at("B1"))
  expect leader.next() == "fight"

  leader.read(chart_of(List.filled(9, no_monsters_in("B1"))))
  expect leader.next() == "C1" and leader.turned_back == :route_ended
}

test "it searches toward a stop that it knows no way to" {
  var leader = in_first_room(Orders { route: [at("E3")] })
  expect leader.next() == "D1"
}

test "it flees once its rule is met, and doesn't change its mind when it's healed" {
  var leader = in_first_room(Orders {}, [monsters_in("C1", :rat, 2)])
  expect leader.next(Vitals { ..fit, healths: [12, 5] }) == "fight"
  expect leader.next(Vitals { ..fit, healths: [12, 4], has_chore: true }) == "do_chore"
  expect leader.next(fit) == "C0" and leader.turned_back == :rule(:health(4))

  _ = leader.enter(mouth)
  expect leader.next() == "come_out"
}

test "the rule about light allows for the walk home" {
  var leader = in_first_room(Orders {})
  _ = leader.enter(at("D1"))
  expect leader.status(Vitals { ..fit, light: 5 }).spare_light == 2
}

test "the walk home that it allows for is the one that it then takes" (seed: Seed) {
  var rng = random.new(seed), facts = List<Fact>()
  dug = digging.dig(edit rng)
  for spot in grid.rooms { facts.push(:monsters(spot, dug.band_at(spot))) }
  for between, way in dug.passages {
    facts.push(:way(between, if way == :shaft { :roped_shaft } else { way }))
  }

  var leader = Leader(Orders { rule: [:turns(0)] }, chart_of(facts)), light: Int = fit.light
  _ = leader.enter(grid.rooms[rng.below(grid.rooms.size)])
  spare = leader.status(fit).spare_light
  while leader.decide(fit) is :go(side) {
    light -= if dug.way(side.edge) == :door { 2 } else { 1 }
    _ = leader.enter(side.beyond)
  }

  expect leader.spot == mouth and light == spare
}

test "without a rule, it still turns back when it's late, dark or finished" {
  (vitals, reason) = each(
    (Vitals { ..fit, turns: last_turn }, Reason.late),
    (Vitals { ..fit, light: 0 }, Reason.darkness),
    (fit, Reason.nothing_left),
  )
  var leader = in_first_room(Orders { rule: [] })
  if reason == :nothing_left {
    for label in ["B1", "D1", "C1"] { _ = leader.enter(at(label)) }
  }

  expect leader.next(vitals) == "C0" and leader.turned_back == reason
}
