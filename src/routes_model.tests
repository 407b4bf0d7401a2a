// Holds the ways that parties take against slow searches, on drawn maps.
import random
import ./chart { Fact }
import ./dungeon { Dungeon }
import ./expedition { each_step, set_out }
import ./gear { Gear }
import ./grid { Spot, mouth }
import ./leader { Orders }
import ./routes { Travelers }
import ./scenery { Way }
import ./sketches { Seed, at, chart_of }

test "with no monsters, and no rope or plenty, a walk takes the fewest turns" (
  seed: Int,
  has_rope: Bool,
) {
  var rng = random.new(seed), facts = List<Fact>()
  for spot in grid.rooms {
    for side in spot.sides() {
      if rng.chance(0.6) {
        facts.push(:way(side.edge, Way.all[rng.below(Way.all.size)]))
      }
    }
  }

  known = chart_of(facts)
  var fewest = Map.of_pairs([(at("C3"), 0)])
  for _ in grid.rooms {
    for spot in fewest.keys() {
      for side in spot.sides() {
        turns = match known.way(side.edge) else :wall {
          :wall => continue
          :shaft if not has_rope => continue
          :shaft | :door => fewest[spot] + 2
          else => fewest[spot] + 1
        }

        fewest[side.beyond] = min(turns, fewest.get(side.beyond) else turns)
      }
    }
  }

  goal = grid.rooms[rng.below(grid.rooms.size)]
  ropes = if has_rope { grid.rooms.size } else { 0 }
  steps = routes.walk(known, at("C3"), goal, Travelers { ropes, nerve: 100, is_daring: true })
  expect steps.map(found => routes.turns_for(known, found)) == fewest.get(goal)
}

// The fewest turns from one spot to the goal, found by trying every walk that enters no room twice.
fn fewest_turns(dug: Dungeon, from: Spot, goal: Spot, ropes: Int, behind: [Spot]) -> Int? {
  if from == goal { return 0 }
  from.sides()
    .filter_map(side => {
      way = dug.way(side.edge)
      left = if way == :shaft { ropes - 1 } else { ropes }
      if way == :wall or left < 0 or behind.has(side.beyond) { return none }
      rest = try fewest_turns(dug, side.beyond, goal, left, behind + [from])
      rest + if way is :door | :shaft { 2 } else { 1 }
    })
    .min()
}

test "a party with a true map gets to its stop as fast as its ropes allow, or else keeps them" (
  seed: Seed,
) {
  var rng = random.new(seed)
  dug = sketches.empty_dungeon(edit rng)
  stop = grid.rooms[rng.below(grid.rooms.size)]
  ropes = rng.below(5)
  kit = List.filled(8, Gear.torch) + List.filled(ropes, Gear.rope)
  orders = Orders { route: [stop], then_explore: false, rule: [] }
  var trip = set_out(dug, [:porter, :porter], kit, orders, sketches.survey(dug))
  while not trip.is_over and trip.leader.spot != stop { trip.step() }

  if fewest_turns(dug, mouth, stop, ropes, []) is some(turns) {
    expect trip.leader.spot == stop and trip.turns == turns
  } else {
    expect trip.turns == 0 and trip.unpack().ledger.count(:rope, :shelf) == ropes
  }
}

test "on its way out, a party only walks in on strong monsters by a known way to a stop" (
  seed: Seed,
) {
  set_time_limit(120s)
  each_step(seed, (before, after) => {
    guide = before.leader
    if after.leader.turned_back is not none or after.leader.spot == guide.spot { return }
    band = guide.known.band(after.leader.spot) else return
    if 2 * band.might() <= before.vitals().might { return }
    daring = Travelers {
      ropes: before.vitals().ropes,
      nerve: before.vitals().might / 2,
      is_daring: true,
    }

    expect guide.orders.route.any(
      stop => routes.next_step(guide.known, guide.spot, [stop], daring)?.beyond == after.leader.spot
    )
  })
}
