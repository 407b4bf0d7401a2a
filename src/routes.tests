import random
import ./chart { Fact }
import ./scenery { Way }
import ./sketches { at, chart_of, edge, monsters_in }

const unroped = Travelers { ropes: 0, nerve: 100, is_daring: true }

// From A1, there's a short way to A2 by a shaft, and a long one by B1 and B2.
fn ring() -> List<Fact> {
  [
    :way(edge("A1-A2"), :shaft),
    :way(edge("A1-B1"), :tunnel),
    :way(edge("B1-B2"), :stairs),
    :way(edge("A2-B2"), :door),
  ]
}

fn labels(facts: [Fact], goal: Str, travelers: Travelers) -> Text? {
  steps = try walk(chart_of(facts), at("A1"), at(goal), travelers)
  steps.map(side => side.beyond.label()).join(" ")
}

test "a shaft is a shortcut only with a rope" {
  expect labels(ring(), "A2", unroped) == "B1 B2 A2"
  expect labels(ring(), "A2", Travelers { ..unroped, ropes: 1 }) == "A2"
  expect labels(ring() + [:way(edge("A1-A2"), :roped_shaft)], "A2", unroped) == "A2"
}

test "a rope opens one shaft" {
  deep = ring() + [:way(edge("A2-A3"), :shaft), :way(edge("A3-A4"), :shaft)]
  expect labels(deep, "A4", Travelers { ..unroped, ropes: 1 }) is none
  expect labels(deep, "A4", Travelers { ..unroped, ropes: 2 }) == "B1 B2 A2 A3 A4"
  expect labels(deep, "A4", Travelers { ..unroped, ropes: each(3, 3_000_000_000) }) == "A2 A3 A4"
}

expect labels(ring(), "C1", unroped) is none

test "they go around monsters if they can, and past strong ones only if they dare" {
  guarded = ring() + [monsters_in("B1", :troll)]
  expect labels(guarded, "B2", Travelers { ..unroped, ropes: 1 }) == "A2 B2"
  expect labels(guarded, "B2", unroped) == "B1 B2"
  expect labels(guarded, "B2", Travelers { ..unroped, is_daring: false }) is none
}

test "with no monsters, and no rope or plenty, a walk takes the fewest turns" (
  seed: Int,
  has_rope: Bool,
) {
  var rng = random.new(seed), facts = List<Fact>()
  for spot in grid.rooms {
    for side in spot.sides() {
      if rng.chance(0.6) {
        facts.push(:way(side.edge, Way.all[rng.below(Way.all.size)]))
      }
    }
  }

  known = chart_of(facts)
  var fewest = Map.of_pairs([(at("C3"), 0)])
  for _ in grid.rooms {
    for spot in fewest.keys() {
      for side in spot.sides() {
        turns = match known.way(side.edge) else :wall {
          :wall => continue
          :shaft if not has_rope => continue
          :shaft | :door => fewest[spot] + 2
          else => fewest[spot] + 1
        }

        fewest[side.beyond] = min(turns, fewest.get(side.beyond) else turns)
      }
    }
  }

  goal = grid.rooms[rng.below(grid.rooms.size)]
  ropes = if has_rope { grid.rooms.size } else { 0 }
  steps = walk(known, at("C3"), goal, Travelers { ..unroped, ropes })
  expect steps.map(found => turns_for(known, found)) == fewest.get(goal)
}
