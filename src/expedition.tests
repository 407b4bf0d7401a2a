import ./digging
import ./sketches { Seed, any_orders, at, caves, chart_of, edge, errand, floor_of, parcel, trinket }

// A party at the shop's door, whose members are named for their roles.
pub fn set_out(
  take dug: Dungeon,
  roles: [Role],
  kit: [Gear],
  orders: Orders = Orders {},
  map: Chart = Chart(),
  seed: Int = 1,
  day: Int = 2,
) -> Expedition {
  for piece in kit { dug.ledger.add(:gear(piece), :shelf) }
  party = roles.map(role => Adventurer(role.name, role))
  Expedition(dug, party, kit, Leader(orders, map), day, random.new(seed))
}

pub fn finished(take trip: Expedition) -> Expedition {
  trip.run()
  trip
}

// A whole expedition, as it ends.
pub fn descent(
  dug: Dungeon,
  roles: [Role],
  kit: [Gear],
  orders: Orders = Orders {},
  map: Chart = Chart(),
  seed: Int = 1,
  day: Int = 2,
) -> Expedition {
  finished(set_out(dug, roles, kit, orders, map, seed, day))
}

// The rooms that the party has entered, such as "C1 D1 C1 C0".
pub fn path_of(trip: Expedition) -> Text {
  trip.events
    .filter_map(event => if event is :entered(side, _) { side.beyond.label() } else { none })
    .join(" ")
}

// What the survivors would add to a blank map.
pub fn new_map(trip: Expedition) -> Chart {
  var map = Chart()
  trip.debrief(edit map)
  map
}

// Gives the party a torch's light, with no torch to take up a slot.
pub fn light_up(edit trip: Expedition) { trip.flame = torch_turns }

// Sends a copy of the party home from where it stands, and times it.
pub fn time_walk_home(take trip: Expedition) -> Int {
  trip.turns = leader.last_turn
  finished(trip).turns - leader.last_turn
}

// A corridor from C1 to E1. In D1, which is reached by this way, a beast guards a trinket.
pub fn guarded_trinket(beast: Beast, way: Way = :tunnel) -> Dungeon {
  var dug = caves([("C1-D1", way), ("D1-E1", :tunnel)])
  dug.rooms[at("D1")].band = Band.of(beast, 1)
  dug.ledger.add(trinket(50), :floor(at("D1")))
  dug
}

// Sends eight drawn parties into a generated dungeon, and calls `check` with the expedition before
// and after each step.
pub fn each_step(seed: Int, check: fn(Expedition, Expedition)) {
  var rng = random.new(seed), map = Chart()
  var dug = digging.dig(edit rng)
  for day in 1..=8 {
    roles = List.filled_by(rng.between(1, 4), _ => Role.all[rng.below(3)])
    var kit = List.filled_by(rng.below(4 * roles.size + 1), _ => {
      if rng.chance(0.3) { Gear.torch } else { Gear.all[rng.below(Gear.all.size)] }
    })

    // These parcels are for the top two levels, where parties often go. Any party can carry all
    // four.
    if day % 2 == 0 { dug.ledger.add(:parcel(grid.rooms[day]), :shelf) }
    kit.truncate(roles.sum(role => role.slots) - dug.ledger.parcels_on_shelf().size)
    var trip = set_out(dug, roles, kit, any_orders(edit rng), map, rng.below(1000), day)
    unwatched = finished(trip)
    while not trip.is_over {
      before = copy trip
      trip.step()
      check(before, trip)
    }

    // The game calls `run`, which has to do nothing but take these steps.
    expect unwatched.dungeon == trip.dungeon and unwatched.members == trip.members
    expect unwatched.events == trip.events

    trip.debrief(edit map)
    dug = trip.unpack()
    expect dug.ledger.carried() == []
    wandering.pass_night(edit dug, edit rng)
  }
}

// A corridor from C1 to E1, and a parcel for D1 in this place. It's the ledger's first item.
fn with_parcel(place: gear.Place) -> Dungeon {
  var dug = caves([("C1-D1", :tunnel), ("D1-E1", :tunnel)])
  dug.ledger.add(parcel("D1"), place)
  dug
}

fn Expedition.parcel_place(self) -> gear.Place { @unpack().ledger.items[0].place }

test "a parcel is put down in no time, which frees its slot, and everyone remembers it" {
  var dug = with_parcel(:shelf)
  dug.ledger.add(trinket(50), :floor(at("D1")))
  dug.ledger.add(trinket(40), :floor(at("D1")))
  kit: List<Gear> = [:torch, :sword, :shield]
  trip = descent(dug, [:fighter], kit, errand(["D1"]), seed: each(0..10))
  expect trip.events.filter(event => event is :delivered(_) | :took(_))
    == [:delivered(parcel("D1")), :took(trinket(50)), :took(trinket(40))]
  expect trip.turns == 4 and new_map(trip).floor(at("D1"))?.things == [parcel("D1")]
}

test "a party that has turned back still puts a parcel down" {
  orders = Orders { rule: [:turns(2)] }
  trip = descent(with_parcel(:shelf), [:scout], [:torch], orders, seed: each(0..10))
  expect trip.events[2..4] == [:turned_back(:rule(:turns(2))), :delivered(parcel("D1"))]
  expect new_map(trip).floor(at("D1"))?.things == [parcel("D1")]
}

test "a parcel comes home from a party that doesn't get to its room, or has no light there" {
  (stop, kit): (Str, List<Gear>) = each(("C1", [:torch]), ("D1", []))
  trip = descent(with_parcel(:shelf), [:fighter], kit, errand([stop]))
  expect path_of(trip).contains(stop) and trip.parcel_place() == :shelf and trip.haul() == []
}

test "a parcel isn't put down until the monsters in its room are beaten" {
  var dug = guarded_trinket(:rat, :door)
  dug.passages.swap_remove(edge("D1-E1"))
  dug.ledger.add(parcel("D1"), :shelf)
  trip = descent(dug, [:fighter], [:torch], errand(["D1"]), seed: each(0..10))
  expect trip.events.filter(event => event is :delivered(_) | :won(_))
    == [:won("fighter"), :delivered(parcel("D1"))]
}

test "no party picks up a parcel from its own room" {
  trip = descent(with_parcel(:floor(at("D1"))), [:porter], [:torch])
  expect path_of(trip) == "C1 D1 E1 D1 C1 C0" and trip.parcel_place() == :floor(at("D1"))
  expect not trip.events.any(event => event is :took(_) | :delivered(_))
}

test "a parcel that's found elsewhere is taken last, and only if a slot is free" {
  (wedges, taken): (Size, List<Thing>) = each((1, [trinket(1), parcel("D1")]), (3, [trinket(1)]))
  var dug = with_parcel(:floor(at("C1")))
  dug.ledger.add(trinket(1), :floor(at("C1")))
  kit = [Gear.torch] + List.filled(wedges, Gear.wedge)
  trip = descent(dug, [:fighter], kit, errand(["C1"]))
  expect trip.events.filter(event => event is :took(_) | :left(_))
    == taken.map(thing => Event.took(thing))
}

test "a parcel isn't traded for treasure, and isn't loot" {
  var dug = with_parcel(:shelf)
  dug.ledger.add(trinket(500), :floor(at("C1")))
  orders = errand(["C1"], [:loot(1)])
  var trip = set_out(dug, [:fighter], [:sword, :shield, :rope], orders)
  light_up(edit trip)
  trip.run()
  expect trip.haul() == [] and trip.parcel_place() == :shelf
  expect trip.leader.turned_back == :route_ended
}

test "a parcel on the map doesn't draw explorers" {
  var dug = caves([])
  dug.ledger.add(parcel("D1"), :floor(at("C1")))
  var map = sketches.survey(dug)
  map.merge(chart_of([floor_of("C1", [parcel("D1")])]))
  expect descent(dug, [:porter], [:torch], map: map).reason_for_staying() == :nothing_left
}

test "a parcel is put down as soon as it can be, and never taken from its room" (seed: Seed) {
  set_time_limit(120s)
  each_step(seed, (before, after) => {
    here = before.leader.spot
    can_deliver = before.is_lit and before.dungeon.band_at(here) is none
    news = after.events[before.events.size..].filter(event => event is not :turned_back(_))
    for id, was in before.dungeon.ledger.items {
      :parcel(room) = was.thing else continue
      now = after.dungeon.ledger.items[id].place
      is_due = was.place is :pack(_) and room == here and can_deliver
      expect news.has(:delivered(was.thing)) == is_due
      expect not news.has(:left(was.thing))
      if is_due { expect news.size == 1 and after.turns == before.turns }
      if is_due or was.place == :floor(room) { expect now == :floor(room) }
    }
  })
}
