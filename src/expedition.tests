// Helpers for the tests that send a party into a dungeon of their own. Those tests are kept by
// rule, in gear.tests, retreat.tests, senses.tests and the like.
import ./digging
import ./sketches { any_orders, at, caves, trinket }

// A party at the shop's door, whose members are named for their roles.
pub fn set_out(
  take dug: Dungeon,
  roles: [Role],
  kit: [Gear],
  orders: Orders = Orders {},
  map: Chart = Chart(),
  seed: Int = 1,
  day: Int = 2,
) -> Expedition {
  for piece in kit { dug.ledger.add(:gear(piece), :shelf) }
  party = roles.map(role => Adventurer(role.name, role))
  Expedition(dug, party, kit, Leader(orders, map), day, random.new(seed))
}

pub fn finished(take trip: Expedition) -> Expedition {
  trip.run()
  trip
}

// A whole expedition, as it ends.
pub fn descent(
  dug: Dungeon,
  roles: [Role],
  kit: [Gear],
  orders: Orders = Orders {},
  map: Chart = Chart(),
  seed: Int = 1,
  day: Int = 2,
) -> Expedition {
  finished(set_out(dug, roles, kit, orders, map, seed, day))
}

// The rooms that the party has entered, such as "C1 D1 C1 C0".
pub fn path_of(trip: Expedition) -> Text {
  trip.events
    .filter_map(event => if event is :entered(side, _) { side.beyond.label() } else { none })
    .join(" ")
}

// What the survivors would add to a blank map.
pub fn new_map(trip: Expedition) -> Chart {
  var map = Chart()
  trip.debrief(edit map)
  map
}

// Gives the party a torch's light, with no torch to take up a slot.
pub fn light_up(edit trip: Expedition) { trip.flame = torch_turns }

// Sends a copy of the party home from where it stands, and times it.
pub fn time_walk_home(take trip: Expedition) -> Int {
  trip.turns = leader.last_turn
  finished(trip).turns - leader.last_turn
}

// A corridor from C1 to E1. In D1, which is reached by this way, a beast guards a trinket.
pub fn guarded_trinket(beast: Beast, way: Way = :tunnel) -> Dungeon {
  var dug = caves([("C1-D1", way), ("D1-E1", :tunnel)])
  dug.rooms[at("D1")].band = Band.of(beast, 1)
  dug.ledger.add(trinket(50), :floor(at("D1")))
  dug
}

// Sends eight drawn parties into a generated dungeon, and calls `check` with the expedition before
// and after each step.
pub fn each_step(seed: Int, check: fn(Expedition, Expedition)) {
  var rng = random.new(seed), map = Chart()
  var dug = digging.dig(edit rng)
  for day in 1..=8 {
    roles = List.filled_by(rng.between(1, 4), _ => Role.all[rng.below(3)])
    var kit = List.filled_by(rng.below(4 * roles.size + 1), _ => {
      if rng.chance(0.3) { Gear.torch } else { Gear.all[rng.below(Gear.all.size)] }
    })

    // These parcels are for the top two levels, where parties often go. Any party can carry all
    // four.
    if day % 2 == 0 { dug.ledger.add(:parcel(grid.rooms[day]), :shelf) }
    kit.truncate(roles.sum(role => role.slots) - dug.ledger.parcels_on_shelf().size)
    var trip = set_out(dug, roles, kit, any_orders(edit rng), map, rng.below(1000), day)
    unwatched = finished(trip)
    while not trip.is_over {
      before = copy trip
      trip.step()
      check(before, trip)
    }

    // The game calls `run`, which has to do nothing but take these steps.
    expect unwatched.dungeon == trip.dungeon and unwatched.members == trip.members
    expect unwatched.events == trip.events

    trip.debrief(edit map)
    dug = trip.unpack()
    expect dug.ledger.carried() == []
    wandering.pass_night(edit dug, edit rng)
  }
}
