// Holds turning back, and the walk home, against a slow search and against walks that are timed.
import random
import ./chart { Fact }
import ./digging
import ./dungeon
import ./expedition { Expedition, descent, each_step, set_out, time_walk_home }
import ./gear { Gear }
import ./grid { Side, Spot, mouth }
import ./leader { Leader, Orders, fit }
import ./retreat { Condition }
import ./routes { Travelers }
import ./sketches { Seed, chart_of }

// What a party counts against a step: its turns, and more if it leads to monsters that it knows of.
// Returns the turns too. It's none if the party knows no way through without a rope of its own.
fn weigh(trip: Expedition, side: Side) -> (Int, Int)? {
  (weight, turns) = match try trip.leader.known.way(side.edge) {
    :wall | :shaft => return none
    :door => (2, if trip.open_door == side { 1 } else { 2 })
    else => (1, 1)
  }

  band = trip.leader.known.band(side.beyond) else return (weight, turns)
  (weight + if 2 * band.might() <= trip.vitals().might { 3 } else { 20 }, turns)
}

// The ways home from one spot that weigh least. They may tie, and yet take different times.
data WaysHome { weight: Int, fewest_turns: Int, most_turns: Int }

// A slow search that shares nothing with the route finder.
fn ways_home(trip: Expedition) -> Map<Spot, WaysHome> {
  var best = Map.of_pairs([(mouth, WaysHome { weight: 0, fewest_turns: 0, most_turns: 0 })])
  loop {
    earlier = copy best
    for spot in grid.rooms {
      ways = spot.sides().filter_map(side => {
        rest = try best.get(side.beyond)
        (weight, turns) = try weigh(trip, side)
        WaysHome {
          weight: rest.weight + weight,
          fewest_turns: rest.fewest_turns + turns,
          most_turns: rest.most_turns + turns,
        }
      })

      quickest = ways.min_by(way => (way.weight, way.fewest_turns)) else continue
      slowest = ways.min_by(way => (way.weight, -way.most_turns)) else continue
      best[spot] = WaysHome { ..quickest, most_turns: slowest.most_turns }
    }

    if best == earlier { return best }
  }
}

// Works out the rule from the real dungeon, for a walk home that takes this many turns.
fn is_met(condition: Condition, trip: Expedition, turns_home: Int) -> Bool {
  var loot = 0
  for item in trip.dungeon.ledger.items {
    if item.place is :pack(_) and item.thing is :treasure(treasure) { loot += treasure.value }
  }

  match condition {
    :health(limit) => trip.members.any(member => member.person.health <= limit)
    :deaths(limit) => trip.events.count(event => event is :died(_, _)) >= limit
    :light(limit) => trip.flame
        + 8 * trip.dungeon.ledger.carried().count(thing => thing == :gear(:torch))
      <= limit + turns_home
    :loot(limit) => loot >= limit
    :turns(limit) => trip.turns >= limit
    :monsters => trip.dungeon.band_at(trip.leader.spot) is not none
  }
}

test "once its rule is met, a party strikes no blow and takes no step but toward home" (
  seed: Seed,
) {
  set_time_limit(120s)
  each_step(seed, (before, after) => {
    expect after.turns - before.turns <= 1
    if after.is_over {
      expect after.members.all(member => not member.is_alive()) or after.leader.spot == mouth
    }

    ways = ways_home(before)
    home = ways[before.leader.spot]
    if before.leader.orders.rule.any(condition => is_met(condition, before, home.fewest_turns)) {
      expect after.leader.turned_back is not none
    }

    if before.leader.turned_back is none and after.leader.turned_back is some(:rule(condition)) {
      expect is_met(condition, before, home.most_turns)
    }

    if after.leader.turned_back is none { return }
    expect not after.events[before.events.size..].any(event => event is :fought | :won(_))
    if after.leader.spot != before.leader.spot {
      unroped = Travelers { ropes: 0, nerve: before.vitals().might / 2, is_daring: true }
      way_home = routes.walk(before.leader.known, before.leader.spot, mouth, unroped)
      expect way_home?.first()?.beyond == after.leader.spot
      expect before.leader.spot.sides().any(side => {
        side.beyond == after.leader.spot
          and weigh(before, side)?.0 == home.weight - ways[side.beyond].weight
      })
    }
  })
}

// The map is true and the rooms are empty, so the walk home goes as the party expects. The stops
// are close together, so that routes often double back.
test "a light rule turns a party back just when the real walk home leaves that little" (
  seed: Seed,
) {
  set_time_limit(120s)
  var rng = random.new(seed)
  dug = sketches.empty_dungeon(edit rng)
  spare = rng.below(6)
  route = List.filled_by(6, _ => grid.rooms[rng.below(10)])
  kit = [Gear.torch]
    + [Gear.torch, Gear.rope, Gear.wedge].flat_map(piece => List.filled(rng.below(3), piece))
  orders = Orders { route, rule: [:light(spare)] }
  var trip = set_out(dug, [:porter], kit, orders, sketches.survey(dug))
  while trip.leader.turned_back is none {
    left = trip.vitals().light - time_walk_home(trip)
    expect trip.leader.status(trip.vitals()).spare_light == left

    trip.step()
    expect (trip.leader.turned_back == :rule(:light(spare))) == (left <= spare)
  }
}

test "the walk home that a party allows for is the one that it then takes" (seed: Seed) {
  var rng = random.new(seed), facts = List<Fact>()
  dug = digging.dig(edit rng)
  for spot in grid.rooms { facts.push(:monsters(spot, dug.band_at(spot))) }
  for between, way in dug.passages {
    facts.push(:way(between, if way == :shaft { :roped_shaft } else { way }))
  }

  var guide = Leader(Orders { rule: [:turns(0)] }, chart_of(facts)), light: Int = fit.light
  _ = guide.enter(grid.rooms[rng.below(grid.rooms.size)])
  spare = guide.status(fit).spare_light
  while guide.decide(fit, has_chore: false) is :go(side) {
    light -= if dug.way(side.edge) == :door { 2 } else { 1 }
    _ = guide.enter(side.beyond)
  }

  expect guide.spot == mouth and light == spare
}

test "under the usual rule, a party that meets no trouble gets home before its light is out" (
  seed: Seed,
) {
  var rng = random.new(seed)
  var dug = digging.dig(edit rng)
  for spot in grid.rooms {
    dug.rooms[spot] = dungeon.Room { chamber: dug.rooms[spot].chamber }
  }

  kit = List.filled(rng.between(1, 4), Gear.torch) + List.filled(rng.below(3), Gear.rope)
  trip = descent(dug, [:scout, :porter], kit)
  expect not trip.events.has(:went_dark) and trip.leader.spot == mouth
}
