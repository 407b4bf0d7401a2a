// Carrying a parcel and delivering it. jobs.tests has the board that it's posted on.
import ./dungeon { Dungeon }
import ./expedition {
  Event, Expedition, descent, each_step, guarded_trinket, light_up, new_map, path_of, set_out,
}
import ./game { Game, Plan, altered, kit, put_monsters, real_dungeon }
import ./gear { Gear, Place, Thing }
import ./grid
import ./leader { Orders }
import ./retreat { Rule }
import ./scenery { Band }
import ./session { dusk, on_day_six, play, say }
import ./sketches { Seed, at, caves, chart_of, edge, errand, floor_of, parcel, trinket, unwrapped }

test "a parcel takes a slot in every party's pack, until its job lapses" {
  var talk = on_day_six(119)
  _ = play(edit talk, ["wait", "wait", "accept parcel"])
  expect say(edit talk, "shop").contains("\nAlso on your shelf: a parcel for C2.\n")
  expect say(edit talk, "pack nothing") == "Pack     a parcel for C2 (1 thing, 0 turns of light)."
  expect play(edit talk, ["party hild", "pack 4 torches", "route c1 home", "send"])
    == "That's 5 things to carry, and they have room for 4."
  expect play(edit talk, ["wait", "wait"]).contains("4 torches and a parcel for C2 (5 things,")

  morning = say(edit talk, "wait")
  expect morning.contains("The parcel job for C2 has lapsed. You lose your deposit of 6.")
  expect morning.contains("Pack     4 torches (4 things,") and talk.shop.gold == 110
  expect not say(edit talk, "shop").contains("parcel")
    and say(edit talk, "send").starts_with("Day 11.")
}

test "a parcel that comes home undelivered goes out with the next party" {
  var talk = on_day_six(119)
  _ = play(edit talk, [
    "wait", "wait", "accept parcel", "party hild", "pack 3 torches", "route c1 home",
  ])
  expect say(edit talk, "send").contains("Pack     3 torches and a parcel for C2 (4 things,")
}

test "a parcel is paid for once, and stays where it was delivered" {
  var talk = on_day_six(119)
  expect play(edit talk, ["wait", "wait", "accept parcel", "pack 3 torches"])
    == "Pack     3 torches and a parcel for C2 (4 things, 24 turns of light)."

  reply = play(edit talk, ["route c2 home", "send"])
  expect unwrapped(reply).contains("We put down a parcel for C2.")
  expect reply.contains("your share is 67.")
  expect dusk(reply)
    .ends_with("The parcel job for C2 is done. You get 30 gold, and your deposit of 6.")
  expect talk.shop.day == 9
    and talk.shop.gold == 213
    and not say(edit talk, "plan").contains("parcel")
  expect say(edit talk, "room c2").contains("floor     a parcel for C2 [day 8,")

  _ = say(edit talk, "buy")
  purse = talk.shop.gold
  expect not dusk(say(edit talk, "send")).contains("parcel")
  expect talk.shop.gold - purse == talk.shop.reports.last()?.account?.earnings.share
  expect say(edit talk, "room c2").contains("floor     a parcel for C2 [day 9,")
}

// A corridor from C1 to E1, and a parcel for D1 in this place. It's the ledger's first item.
fn with_parcel(place: Place) -> Dungeon {
  var dug = caves([("C1-D1", :tunnel), ("D1-E1", :tunnel)])
  dug.ledger.add(parcel("D1"), place)
  dug
}

fn Expedition.parcel_place(self) -> Place { @unpack().ledger.items[0].place }

test "a parcel is put down in no time, which frees its slot, and everyone remembers it" {
  var dug = with_parcel(:shelf)
  dug.ledger.add(trinket(50), :floor(at("D1")))
  dug.ledger.add(trinket(40), :floor(at("D1")))
  kit: List<Gear> = [:torch, :sword, :shield]
  trip = descent(dug, [:fighter], kit, errand(["D1"]), seed: each(0..10))
  expect trip.events.filter(event => event is :delivered(_) | :took(_))
    == [:delivered(parcel("D1")), :took(trinket(50)), :took(trinket(40))]
  expect trip.turns == 4 and new_map(trip).floor(at("D1"))?.things == [parcel("D1")]
}

test "a party that has turned back still puts a parcel down" {
  orders = Orders { rule: [:turns(2)] }
  trip = descent(with_parcel(:shelf), [:scout], [:torch], orders, seed: each(0..10))
  expect trip.events[2..4] == [:turned_back(:rule(:turns(2))), :delivered(parcel("D1"))]
  expect new_map(trip).floor(at("D1"))?.things == [parcel("D1")]
}

test "a parcel comes home from a party that doesn't get to its room, or has no light there" {
  (stop, kit): (Str, List<Gear>) = each(("C1", [:torch]), ("D1", []))
  trip = descent(with_parcel(:shelf), [:fighter], kit, errand([stop]))
  expect path_of(trip).contains(stop) and trip.parcel_place() == :shelf and trip.haul() == []
}

test "a parcel isn't put down until the monsters in its room are beaten" {
  var dug = guarded_trinket(:rat, :door)
  dug.passages.swap_remove(edge("D1-E1"))
  dug.ledger.add(parcel("D1"), :shelf)
  trip = descent(dug, [:fighter], [:torch], errand(["D1"]), seed: each(0..10))
  expect trip.events.filter(event => event is :delivered(_) | :won(_))
    == [:won("fighter"), :delivered(parcel("D1"))]
}

test "no party picks up a parcel from its own room" {
  trip = descent(with_parcel(:floor(at("D1"))), [:porter], [:torch])
  expect path_of(trip) == "C1 D1 E1 D1 C1 C0" and trip.parcel_place() == :floor(at("D1"))
  expect not trip.events.any(event => event is :took(_) | :delivered(_))
}

test "a parcel that's found elsewhere is taken last, and only if a slot is free" {
  (wedges, taken): (Size, List<Thing>) = each((1, [trinket(1), parcel("D1")]), (3, [trinket(1)]))
  var dug = with_parcel(:floor(at("C1")))
  dug.ledger.add(trinket(1), :floor(at("C1")))
  kit = [Gear.torch] + List.filled(wedges, Gear.wedge)
  trip = descent(dug, [:fighter], kit, errand(["C1"]))
  expect trip.events.filter(event => event is :took(_) | :left(_))
    == taken.map(thing => Event.took(thing))
}

test "a parcel isn't traded for treasure, and isn't loot" {
  var dug = with_parcel(:shelf)
  dug.ledger.add(trinket(500), :floor(at("C1")))
  orders = errand(["C1"], [:loot(1)])
  var trip = set_out(dug, [:fighter], [:sword, :shield, :rope], orders)
  light_up(edit trip)
  trip.run()
  expect trip.haul() == [] and trip.parcel_place() == :shelf
  expect trip.leader.turned_back == :route_ended
}

test "a parcel on the map doesn't draw explorers" {
  var dug = caves([])
  dug.ledger.add(parcel("D1"), :floor(at("C1")))
  var map = sketches.survey(dug)
  map.merge(chart_of([floor_of("C1", [parcel("D1")])]))
  expect descent(dug, [:porter], [:torch], map: map).reason_for_staying() == :nothing_left
}

// It's day 8, and a parcel for C2 has been accepted, to be there by day 10. The way is by D1 and
// D2, and a party that goes on to B2 is lost.
pub fn parcel_run(seed: Int) -> Game {
  var dug = caves([("C1-D1", :tunnel), ("D1-D2", :stairs), ("C2-D2", :tunnel), ("B2-C2", :door)])
  dug.rooms[at("B2")].band = Band.of(:wyrm, 9)
  var map = sketches.survey(dug)
  map.merge(chart_of([floor_of("C2")]))
  var shop = altered(Game(seed), day: 7, gold: 100, map: map, dug: dug)
  shop.buy(kit([(:torch, 12)]))
  shop.end_day()
  _ = shop.accept(:parcel)
  shop
}

// Sends one adventurer to these stops and home, with two torches.
pub fn send_to(edit shop: Game, name: Str, stops: [Str], rule: Rule = []) {
  shop.send(Plan { party: [name], kit: kit([(:torch, 2)]), orders: errand(stops, rule) })
}

fn Game.parcel_places(self) -> List<Place> {
  real_dungeon(self).ledger.items.filter(item => item.thing is :parcel(_)).map(item => item.place)
}

// A parcel run on its next morning, after Hild has dropped her pack as she ran from goblins here.
pub fn dropped_in(label: Str) -> Game {
  for seed in 0..50 {
    var shop = parcel_run(seed)
    put_monsters(edit shop, at(label), Band.of(:goblin, 1))
    send_to(edit shop, "Hild", ["C2"], [:monsters])
    if shop.parcel_places() != [:floor(at(label))] { continue }
    shop.end_day()
    for room in grid.rooms.filter(room => room != at("B2")) { put_monsters(edit shop, room, none) }
    return shop
  }

  panic("a pack is dropped now and then")
}

test "a dropped parcel is delivered by a party that's lost, and paid for if the news is in time" {
  var shop = dropped_in("D1")
  expect shop.parcel_places() == [:floor(at("D1"))] and shop.board.find_open(:parcel, 9) is not none

  purse = shop.gold
  send_to(edit shop, "Osric", ["C2", "B2"])
  expect shop.reports[1].account is none and shop.parcel_places() == [:floor(at("C2"))]
  expect shop.gold == purse and shop.board.find_open(:parcel, 9) is not none

  (day, pay) = each((10, 36), (11, 0))
  while shop.day < day { shop.end_day() }
  send_to(edit shop, "Tilda", ["C2"])
  expect shop.map.floor(at("C2"))?.things == [parcel("C2")] and shop.gold == purse + pay
}

test "a parcel that's dropped in its own room in flight has been delivered" {
  shop = dropped_in("C2")
  expect shop.gold == parcel_run(1).gold + 36 and shop.board.find_open(:parcel, 9) is none
}

test "a late parcel is still delivered, or else brought home and sent back, and earns nothing" {
  var shop = dropped_in("D1")
  while shop.day < 11 { shop.end_day() }
  expect shop.parcel_places() == [:floor(at("D1"))]

  (stop, place): (Str, Place) = each(("C2", :floor(at("C2"))), ("D1", :sent_back))
  purse = shop.gold
  send_to(edit shop, "Tilda", [stop])
  shop.end_day()
  expect shop.parcel_places() == [place] and shop.parcels() == [] and shop.gold == purse
}

test "a parcel is put down as soon as it can be, and never taken from its room" (seed: Seed) {
  set_time_limit(120s)
  each_step(seed, (before, after) => {
    here = before.leader.spot
    can_deliver = before.is_lit and before.dungeon.band_at(here) is none
    news = after.events[before.events.size..].filter(event => event is not :turned_back(_))
    for id, was in before.dungeon.ledger.items {
      :parcel(room) = was.thing else continue
      now = after.dungeon.ledger.items[id].place
      is_due = was.place is :pack(_) and room == here and can_deliver
      expect news.has(:delivered(was.thing)) == is_due
      expect not news.has(:left(was.thing))
      if is_due { expect news.size == 1 and after.turns == before.turns }
      if is_due or was.place == :floor(room) { expect now == :floor(room) }
    }
  })
}
