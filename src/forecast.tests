// What the Route line says will happen on a route.
import random
import ./dungeon { Dungeon }
import ./expedition { Expedition }
import ./game { Game, Plan, altered, kit, outfitted, real_dungeon, stroll, wound_everyone }
import ./gear { Gear }
import ./leader { Orders }
import ./screens
import ./session { Session, play, say }
import ./sketches { Seed, at, caves, chart_of, errand, unwrapped }

// A shop with a true map of this dungeon, and the plan's gear on its shelf.
fn well_informed(dug: Dungeon, plan: Plan) -> Game {
  var shop = altered(Game(1), day: 2, gold: 999, map: sketches.survey(dug), dug: dug)
  shop.buy(plan.kit)
  shop
}

fn route_line(shop: Game, plan: Plan) -> Text { unwrapped(screens.route(shop, plan)) }

// Each band that the Route line names, such as "4 rats in B1".
fn warnings(shop: Game, plan: Plan) -> List<Text> {
  line = route_line(shop, plan)
  bands = line.cut_text(" may meet ").1 else return []
  bands.trim_suffix(".").replace(" and ", ", ").split_text(", ").map(band => Text(band))
}

test "the plan doesn't promise a second shaft to a party with one rope" {
  plan = Plan { ..stroll, kit: kit([(:rope, 1)]), orders: errand(["C2", "C3"]) }
  shop = well_informed(caves([("C1-C2", :shaft), ("C2-C3", :shaft)]), plan)
  expect route_line(shop, plan).contains("no way to C3")
}

test "the plan counts on the rope and the wedge that the party will have left behind it" {
  plan = Plan { ..stroll, kit: kit([(:rope, 1), (:wedge, 1)]), orders: errand(["D2", "C1"]) }
  shop = well_informed(caves([("C1-C2", :shaft), ("C2-D2", :door)]), plan)
  expect route_line(shop, plan).ends_with("it's 7 turns out.")
}

test "the plan goes back through a room that the party will have cleared, and names it once" {
  plan = Plan { ..stroll, orders: errand(["D1", "E1", "C1"]) }
  var dug = caves([
    ("C1-D1", :tunnel),
    ("D1-E1", :tunnel),
    ("C1-C2", :stairs),
    ("C2-D2", :tunnel),
    ("D2-E2", :tunnel),
    ("E1-E2", :stairs),
  ])
  dug.rooms[at("D1")].band = Band.of(:troll, 1)
  expect route_line(well_informed(dug, plan), plan)
    .ends_with("it's 5 turns out, and they may meet a troll in D1.")
}

test "the plan warns of monsters that the party's swords make it bold enough to meet" {
  plan = Plan { ..stroll, kit: kit([(:sword, 2), (:torch, 2)]), orders: errand(["D2"]) }
  var dug = caves([
    ("C1-D1", :tunnel),
    ("D1-D2", :stairs),
    ("B1-C1", :door),
    ("B1-B2", :stairs),
    ("B2-C2", :door),
    ("C2-D2", :door),
  ])
  dug.rooms[at("D1")].band = Band.of(:ghoul, 1)
  shop = well_informed(dug, plan)
  var trip = outfitted(shop, plan)
  trip.run()
  expect trip.events.has(:met(Band.of(:ghoul, 1)))
  expect route_line(shop, plan).ends_with("they may meet a ghoul in D1.")
}

test "a route with an uncharted stop is still warned of monsters" {
  (route, ending) = each(
    ("b1", "Smithy, then explore. By your map it's 2 turns out, and they may meet 4 rats in B1."),
    ("b1 a1", ". They may meet 4 rats in B1."),
    ("a1 b1", ". They may meet 4 rats in B1."),
    ("c2 a1 d2 c2 home", ". They may meet 3 goblins in C2 and 4 goblins in D2."),
  )
  var talk = Session(32)
  expect unwrapped(play(edit talk, ["send", "route {route}"])).ends_with(ending)
}

test "the Route line says that a search goes only where they dare" {
  var talk = Session(32)
  expect unwrapped(play(edit talk, ["send", "route b1 a1"]))
    == "Route Smithy, A1, then explore. Your map shows them no way to A1, so they'll search for "
      + "one where they dare. They may meet 4 rats in B1."
  expect unwrapped(say(edit talk, "route a1 home")).ends_with("where they dare.")
}

// The tests below hold the forecast against the descent, or against itself, on drawn routes.

// A party with light enough and any of the gear that bears on their way.
fn any_plan_through(stops: [Spot], edit rng: random.Rng) -> Plan {
  var wanted = kit([(:torch, 8)])
  for piece in [Gear.rope, Gear.wedge, Gear.sword, Gear.salve] { wanted[piece] = rng.below(4) }
  orders = Orders { route: [at("C1")] + stops, then_explore: false, rule: [:monsters] }
  Plan { party: ["Osric", "Wren", "Jory", "Tilda"], kit: wanted, orders }
}

fn is_turning_back(trip: Expedition) -> Bool {
  var trial = copy trip.leader
  _ = trial.decide(trip.vitals(), has_chore: false)
  trial.turned_back is not none
}

// The expedition at the moment that it turns back, and the rooms that it went through until then.
fn go_out(shop: Game, plan: Plan) -> (Expedition, List<Spot>) {
  var trip = outfitted(shop, plan), path = List<Spot>()
  while not is_turning_back(trip) {
    trip.step()
    path.push(trip.leader.spot)
  }

  (trip, path)
}

test "the forecast gives the turns that a route takes, or the first stop that's missed" (
  seed: Seed,
) {
  var rng = random.new(seed)
  plan = any_plan_through(rng.sample(grid.rooms[..15], rng.between(1, 3)), edit rng)
  shop = well_informed(sketches.empty_dungeon(edit rng), plan)
  (trip, path) = go_out(shop, plan)
  if trip.vitals().turns == leader.last_turn { return }  // The forecast is of the route alone.
  var stops = plan.orders.route[..]
  for spot in path {
    while stops.first() == spot { stops = stops[1..] }
  }

  expect route_line(shop, plan).contains(
    if stops.first() is some(missed) {
      "no way to {missed.label()},"
    } else {
      "it's {trip.vitals().turns.with_noun("turn")} out."
    }
  )
}

// Wyrms never move, so these stay where the map has them. Some are within the party's nerve.
test "the first monsters that the forecast names are the first that the party meets" (seed: Seed) {
  var rng = random.new(seed)
  var dug = sketches.empty_dungeon(edit rng)
  for room in grid.rooms {
    if room != at("C1") and rng.chance(0.3) {
      dug.rooms[room].band = Band { beast: :wyrm, health: rng.between(8, 24) }
    }
  }

  var shop = well_informed(dug, Plan {})
  wound_everyone(edit shop, edit rng)
  for stop in grid.rooms {
    plan = any_plan_through([stop], edit rng)
    shop.buy(shop.shortfall(plan.kit))
    (trip, _) = go_out(shop, plan)
    if dug.band_at(trip.leader.spot) is none {
      // A stop is warned of even if they know no way to it.
      expect warnings(shop, plan)
        == if dug.band_at(stop) is none { [] } else { ["a wyrm in {stop.label()}"] }
    } else {
      expect route_line(shop, plan).contains("may meet a wyrm in {trip.leader.spot.label()}")
    }
  }
}

// The map has gaps, and the stops are few enough that some come twice.
test "another stop keeps every warning, and is itself warned of just once" (seed: Seed) {
  var rng = random.new(seed)
  facts = sketches.survey(real_dungeon(Game(seed))).sightings.map((_, sighting) => sighting.fact)
  shop = altered(Game(seed), map: chart_of(facts.filter(_ => rng.chance(0.9))))
  var plan = any_plan_through([], edit rng)
  for _ in 0..10 {
    earlier = warnings(shop, plan)
    stop = grid.rooms[rng.below(15)]
    plan.orders.route.push(stop)
    now = warnings(shop, plan)
    expect now.first_items(earlier.size) == earlier and Set.of(now).size == now.size

    var least = copy earlier
    if shop.map.band(stop) is some(band) {
      least.push_unique("{band.describe()} in {stop.label()}")
    }

    expect least.all(band => now.has(band))
    if route_line(shop, plan).contains("no way to") { expect now == least }
  }
}

test "the forecast goes by the might that the party really has after its first step" (seed: Seed) {
  var rng = random.new(seed)
  var plan = any_plan_through([], edit rng)
  plan.kit[:torch] = 1  // This leaves room for more swords than there are hands.
  plan.kit[:sword] = rng.below(7)
  var shop = well_informed(caves([]), plan)
  wound_everyone(edit shop, edit rng)
  (trip, _) = go_out(shop, plan)
  expect starting_might(shop.muster(plan.party), plan.kit) == trip.vitals().might
}
