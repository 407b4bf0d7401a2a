import ./digging
import ./sketches { Seed, any_orders, at, caves, chart_of, edge, errand, floor_of, parcel, trinket }

// A party at the shop's door, whose members are named for their roles.
pub fn set_out(
  take dug: Dungeon,
  roles: [Role],
  kit: [Gear],
  orders: Orders = Orders {},
  map: Chart = Chart(),
  seed: Int = 1,
  day: Int = 2,
) -> Expedition {
  for piece in kit { dug.ledger.add(:gear(piece), :shelf) }
  party = roles.map(role => Adventurer(role.name, role))
  Expedition(dug, party, kit, Leader(orders, map), day, random.new(seed))
}

pub fn finished(take trip: Expedition) -> Expedition {
  trip.run()
  trip
}

// A whole expedition, as it ends.
pub fn descent(
  dug: Dungeon,
  roles: [Role],
  kit: [Gear],
  orders: Orders = Orders {},
  map: Chart = Chart(),
  seed: Int = 1,
  day: Int = 2,
) -> Expedition {
  finished(set_out(dug, roles, kit, orders, map, seed, day))
}

// The rooms that the party has entered, such as "C1 D1 C1 C0".
pub fn path_of(trip: Expedition) -> Text {
  trip.events
    .filter_map(event => if event is :entered(side, _) { side.beyond.label() } else { none })
    .join(" ")
}

// What the survivors would add to a blank map.
pub fn new_map(trip: Expedition) -> Chart {
  var map = Chart()
  trip.debrief(edit map)
  map
}

// Gives the party a torch's light, with no torch to take up a slot.
pub fn light_up(edit trip: Expedition) { trip.flame = torch_turns }

// Sends a copy of the party home from where it stands, and times it.
pub fn time_walk_home(take trip: Expedition) -> Int {
  trip.turns = leader.last_turn
  finished(trip).turns - leader.last_turn
}

// A corridor from C1 to E1. In D1, which is reached by this way, a beast guards a trinket.
pub fn guarded_trinket(beast: Beast, way: Way = :tunnel) -> Dungeon {
  var dug = caves([("C1-D1", way), ("D1-E1", :tunnel)])
  dug.rooms[at("D1")].band = Band.of(beast, 1)
  dug.ledger.add(trinket(50), :floor(at("D1")))
  dug
}

// Sends eight drawn parties into a generated dungeon, and calls `check` with the expedition before
// and after each step.
pub fn each_step(seed: Int, check: fn(Expedition, Expedition)) {
  var rng = random.new(seed), map = Chart()
  var dug = digging.dig(edit rng)
  for day in 1..=8 {
    roles = List.filled_by(rng.between(1, 4), _ => Role.all[rng.below(3)])
    var kit = List.filled_by(rng.below(4 * roles.size + 1), _ => {
      if rng.chance(0.3) { Gear.torch } else { Gear.all[rng.below(Gear.all.size)] }
    })

    // These parcels are for the top two levels, where parties often go. Any party can carry all
    // four.
    if day % 2 == 0 { dug.ledger.add(:parcel(grid.rooms[day]), :shelf) }
    kit.truncate(roles.sum(role => role.slots) - dug.ledger.parcels_on_shelf().size)
    var trip = set_out(dug, roles, kit, any_orders(edit rng), map, rng.below(1000), day)
    unwatched = finished(trip)
    while not trip.is_over {
      before = copy trip
      trip.step()
      check(before, trip)
    }

    // The game calls `run`, which has to do nothing but take these steps.
    expect unwatched.dungeon == trip.dungeon and unwatched.members == trip.members
    expect unwatched.events == trip.events

    trip.debrief(edit map)
    dug = trip.unpack()
    expect dug.ledger.carried() == []
    wandering.pass_night(edit dug, edit rng)
  }
}

test "a rope is left hanging, and the next party climbs down it with none of its own" {
  dug = caves([("C1-C2", :shaft)])
  expect path_of(descent(dug, [:scout], [:torch])) == "C1 C0"

  first = descent(dug, [:scout], [:torch, :rope])
  expect path_of(first) == "C1 C2 C1 C0" and new_map(first).way(edge("C1-C2")) == :roped_shaft
  expect path_of(descent(first.dungeon, [:scout], [:torch])) == "C1 C2 C1 C0"
}

test "a door costs a turn each way, until it's wedged" {
  dug = caves([("C1-D1", :door)])
  expect descent(dug, [:scout], [:torch]).turns == 6

  first = descent(dug, [:scout], [:torch, :wedge])
  expect first.turns == 5
  expect descent(first.dungeon, [:scout], [:torch]).turns == 4
}

test "treasure that's put down to make room stays there, though goblins come and go" {
  var dug = caves([("C1-D1", :tunnel)]), rng = random.new(1), visits = 0
  dug.ledger.add(trinket(10), :floor(at("C1")))
  dug.ledger.add(trinket(40), :floor(at("D1")))
  trip = descent(dug, [:fighter], [:torch, :sword, :shield, :rope])
  expect trip.events.has(:left(trinket(10)))

  var after = trip.unpack()
  after.rooms[at("C1")].band = Band.of(:goblin, 2)
  for _ in 0..60 {
    was_there = after.band_at(at("D1")) is not none
    wandering.pass_night(edit after, edit rng)
    if was_there and after.band_at(at("D1")) is none { visits += 1 }
    expect after.ledger.things_at(:floor(at("D1"))) == [trinket(10)]
  }

  expect visits > 0
}

// A corridor from C1 to E1, and a parcel for D1 in this place. It's the ledger's first item.
fn with_parcel(place: gear.Place) -> Dungeon {
  var dug = caves([("C1-D1", :tunnel), ("D1-E1", :tunnel)])
  dug.ledger.add(parcel("D1"), place)
  dug
}

fn Expedition.parcel_place(self) -> gear.Place { @unpack().ledger.items[0].place }

test "a parcel is put down in no time, which frees its slot, and everyone remembers it" {
  var dug = with_parcel(:shelf)
  dug.ledger.add(trinket(50), :floor(at("D1")))
  dug.ledger.add(trinket(40), :floor(at("D1")))
  kit: List<Gear> = [:torch, :sword, :shield]
  trip = descent(dug, [:fighter], kit, errand(["D1"]), seed: each(0..10))
  expect trip.events.filter(event => event is :delivered(_) | :took(_))
    == [:delivered(parcel("D1")), :took(trinket(50)), :took(trinket(40))]
  expect trip.turns == 4 and new_map(trip).floor(at("D1"))?.things == [parcel("D1")]
}

test "a party that has turned back still puts a parcel down" {
  orders = Orders { rule: [:turns(2)] }
  trip = descent(with_parcel(:shelf), [:scout], [:torch], orders, seed: each(0..10))
  expect trip.events[2..4] == [:turned_back(:rule(:turns(2))), :delivered(parcel("D1"))]
  expect new_map(trip).floor(at("D1"))?.things == [parcel("D1")]
}

test "a parcel comes home from a party that doesn't get to its room, or has no light there" {
  (stop, kit): (Str, List<Gear>) = each(("C1", [:torch]), ("D1", []))
  trip = descent(with_parcel(:shelf), [:fighter], kit, errand([stop]))
  expect path_of(trip).contains(stop) and trip.parcel_place() == :shelf and trip.haul() == []
}

test "a parcel isn't put down until the monsters in its room are beaten" {
  var dug = guarded_trinket(:rat, :door)
  dug.passages.swap_remove(edge("D1-E1"))
  dug.ledger.add(parcel("D1"), :shelf)
  trip = descent(dug, [:fighter], [:torch], errand(["D1"]), seed: each(0..10))
  expect trip.events.filter(event => event is :delivered(_) | :won(_))
    == [:won("fighter"), :delivered(parcel("D1"))]
}

test "no party picks up a parcel from its own room" {
  trip = descent(with_parcel(:floor(at("D1"))), [:porter], [:torch])
  expect path_of(trip) == "C1 D1 E1 D1 C1 C0" and trip.parcel_place() == :floor(at("D1"))
  expect not trip.events.any(event => event is :took(_) | :delivered(_))
}

test "a parcel that's found elsewhere is taken last, and only if a slot is free" {
  (wedges, taken): (Size, List<Thing>) = each((1, [trinket(1), parcel("D1")]), (3, [trinket(1)]))
  var dug = with_parcel(:floor(at("C1")))
  dug.ledger.add(trinket(1), :floor(at("C1")))
  kit = [Gear.torch] + List.filled(wedges, Gear.wedge)
  trip = descent(dug, [:fighter], kit, errand(["C1"]))
  expect trip.events.filter(event => event is :took(_) | :left(_))
    == taken.map(thing => Event.took(thing))
}

test "a parcel isn't traded for treasure, and isn't loot" {
  var dug = with_parcel(:shelf)
  dug.ledger.add(trinket(500), :floor(at("C1")))
  orders = errand(["C1"], [:loot(1)])
  var trip = set_out(dug, [:fighter], [:sword, :shield, :rope], orders)
  light_up(edit trip)
  trip.run()
  expect trip.haul() == [] and trip.parcel_place() == :shelf
  expect trip.leader.turned_back == :route_ended
}

test "a parcel on the map doesn't draw explorers" {
  var dug = caves([])
  dug.ledger.add(parcel("D1"), :floor(at("C1")))
  var map = sketches.survey(dug)
  map.merge(chart_of([floor_of("C1", [parcel("D1")])]))
  expect descent(dug, [:porter], [:torch], map: map).reason_for_staying() == :nothing_left
}

test "gear moves only in the hands of someone who is there" (seed: Seed) {
  set_time_limit(120s)
  each_step(seed, (before, after) => {
    near = [before.leader.spot, after.leader.spot]
    expect after.dungeon.ledger.items.size == before.dungeon.ledger.items.size
    for id, item in after.dungeon.ledger.items {
      if item.place is :pack(who) {
        expect after.members[who].is_alive() and after.free_slots(who) >= 0
      }

      was = before.dungeon.ledger.items[id].place
      if was == item.place { continue }
      expect match (was, item.place) {
        (:floor(from), :pack(_)) => from == before.leader.spot
        (:pack(_), :used_up) => true
        (:pack(_), :fixed(fixed)) => before.leader.spot.sides().any(side => side.edge == fixed)
          and before.dungeon.way(fixed) == if item.thing == :gear(:rope) { :shaft } else { :door }
        (:pack(_), :floor(to)) => near.has(to)
        (:floor(from), :floor(to)) => could_goblins_carry(before, after, from, to)
        else => false
      }
    }
  })
}

// This keeps its own list of what's been left, and doesn't go by the ledger's `was_carried`.
test "whatever a party leaves stays there, day and night, until a party picks it up" (seed: Seed) {
  set_time_limit(120s)
  var left = Map<ItemId, gear.Place>()
  each_step(seed, (before, after) => {
    for id, place in left { expect before.dungeon.ledger.items[id].place == place }
    for id, item in after.dungeon.ledger.items {
      was = before.dungeon.ledger.items[id].place
      if was is :pack(_) and item.place is :floor(_) | :fixed(_) { left[id] = item.place }
      if was == :floor(before.leader.spot) and item.place is :pack(_) { left.swap_remove(id) }
    }

    for id, place in left { expect after.dungeon.ledger.items[id].place == place }
  })
}

test "a parcel is put down as soon as it can be, and never taken from its room" (seed: Seed) {
  set_time_limit(120s)
  each_step(seed, (before, after) => {
    here = before.leader.spot
    can_deliver = before.is_lit and before.dungeon.band_at(here) is none
    news = after.events[before.events.size..].filter(event => event is not :turned_back(_))
    for id, was in before.dungeon.ledger.items {
      :parcel(room) = was.thing else continue
      now = after.dungeon.ledger.items[id].place
      is_due = was.place is :pack(_) and room == here and can_deliver
      expect news.has(:delivered(was.thing)) == is_due
      expect not news.has(:left(was.thing))
      if is_due { expect news.size == 1 and after.turns == before.turns }
      if is_due or was.place == :floor(room) { expect now == :floor(room) }
    }
  })
}

// Goblins go one room in a step, or two if the second move is toward a door that's being heaved.
fn could_goblins_carry(before: Expedition, after: Expedition, from: Spot, to: Spot) -> Bool {
  detour = if after.open_door is not none and to == after.leader.spot { 1 } else { 0 }
  from.distance_to(to) <= 1 + detour
    and after.dungeon.band_at(to)?.beast == :goblin
    and grid.rooms.any(lair => {
      lair.distance_to(from) <= detour and before.dungeon.band_at(lair)?.beast == :goblin
    })
}

fn Expedition.used(self, piece: Gear) -> Size { @dungeon.ledger.count(piece, :used_up) }

test "a torch is used up only to give its light, and a salve only to heal" (seed: Seed) {
  set_time_limit(120s)
  each_step(seed, (before, after) => {
    torches = after.used(:torch) - before.used(:torch)
    turns = after.turns - before.turns
    expect torches == 0 or (torches == 1 and before.flame == 0 and turns == 1)
    expect after.flame == max(before.flame + 8 * torches - turns, 0)

    salves = after.used(:salve) - before.used(:salve)
    healed = after.members.sum(member => member.person.health)
      - before.members.sum(member => member.person.health)
    expect max(healed, 0) == 5 * salves
  })
}
