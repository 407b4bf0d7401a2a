// Holds all that drawn parties remember, write and know against the real dungeon, at every step.
import ./sketches { Seed }

fn is_true(fact: Fact, dug: Dungeon) -> Bool {
  match fact {
    :name(spot, chamber) => dug.rooms[spot].chamber == chamber
    :way(between, way) => dug.way(between) == way
    :monsters(spot, band) => dug.rooms[spot].band == band
    :trap(spot) => dug.rooms[spot].has_trap
    :floor(spot, floor) =>
      floor.bodies == dug.rooms[spot].bodies and floor.things == dug.ledger.things_at(:floor(spot))
  }
}

fn is_in_sight(fact: Fact, from: Spot, dug: Dungeon) -> Bool {
  match fact {
    :name(spot, _) | :monsters(spot, _) => spot == from or from.sides().any(side => {
      side.beyond == spot and dug.way(side.edge) is not :wall | :door | :shaft
    })
    :way(between, _) => from == between.first or from == between.second
    :trap(spot) | :floor(spot, _) => spot == from
  }
}

test "whatever a survivor remembers or writes was in sight, and true that day" (seed: Seed) {
  set_time_limit(120s)
  each_step(seed, (before, after) => {
    for _, sighting in new_map(after).sightings {
      if sighting.when <= When { day: before.day, order: before.sighting_count } { continue }
      expect sighting.when.day == before.day
      expect is_in_sight(sighting.fact, before.leader.spot, before.dungeon)
        or is_in_sight(sighting.fact, after.leader.spot, after.dungeon)

      // Things can change again within a step, after the party has looked or left.
      is_unsettled = sighting.fact is :floor(_, _)
        and (before.dungeon.band_at(before.leader.spot) is not none
          or after.living() != before.living())
      expect is_true(sighting.fact, after.dungeon)
        or is_true(sighting.fact, before.dungeon)
        or is_unsettled
    }
  })
}

test "a leader learns only what's in sight or in a notebook just found, and knows its room" (
  seed: Seed,
) {
  set_time_limit(120s)
  each_step(seed, (before, after) => {
    found = before.dungeon.ledger.ids_at(:floor(before.leader.spot))
      .filter(id => after.is_with_survivor(id))
      .filter_map(id => before.dungeon.notes.get(id))
    for subject, sighting in after.leader.known.sightings {
      expect before.leader.known.sightings.get(subject) == sighting
        or found.any(pages => pages.sightings.get(subject) == sighting)
        or is_in_sight(sighting.fact, before.leader.spot, before.dungeon)
        or is_in_sight(sighting.fact, after.leader.spot, after.dungeon)
    }

    if after.is_over { return }
    here = after.leader.spot
    expect after.leader.known.band(here) == after.dungeon.band_at(here)
    for side in here.sides() {
      expect after.leader.known.way(side.edge) == after.dungeon.way(side.edge)
    }
  })
}

test "a notebook is written only by its bearer and by a light, and loses nothing" (seed: Seed) {
  set_time_limit(120s)
  each_step(seed, (before, after) => {
    for id, pages in before.dungeon.notes {
      expect pages.sightings.all(
        (subject, was) => after.dungeon.notes[id].sightings[subject].when >= was.when
      )
    }

    for id, pages in after.dungeon.notes {
      if before.dungeon.notes.get(id) == pages { continue }
      expect after.is_lit and after.dungeon.ledger.items[id].thing == :gear(:notebook)
      expect before.is_with_survivor(id) or after.is_with_survivor(id)
    }
  })
}
