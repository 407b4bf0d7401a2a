// What a party has grounds to know. This is for proofs alone, and none of it is built.
part of expedition

spec data Evidence {
  map: Chart,                     // the shop's, as the party set out
  old_notes: Map<ItemId, Chart>,  // what each notebook said as the party set out
  seen: List<(Fact, When)>,       // Only `witness` adds to this, and only what's true and in view.
  read: List<Chart>,              // Only `pick_up` adds to this, from a notebook in the room.
}

spec fn Evidence.has_seen(self, sighting: Sighting) -> Bool {
  @seen.has((sighting.fact, sighting.when))
}

spec fn Evidence.backs_memory(self, memory: Chart) -> Bool {
  every _, sighting in memory.sightings { @has_seen(sighting) }
}

spec fn Evidence.backs_notebook(self, id: ItemId, pages: Chart) -> Bool {
  every subject, sighting in pages.sightings {
    @has_seen(sighting)
      or (@old_notes.get(id) is some(before) and before.sightings.get(subject) == sighting)
  }
}

spec fn Evidence.backs_leader(self, known: Chart) -> Bool {
  every subject, sighting in known.sightings {
    @has_seen(sighting)
      or @map.sightings.get(subject) == sighting
      or any pages in @read { pages.sightings.get(subject) == sighting }
  }
}

// Whether the party went down on this day, with this map, into a dungeon with these notebooks.
pub spec fn Expedition.set_out_with(self, map: Chart, dungeon: Dungeon, day: Int) -> Bool {
  identical(@evidence.map, map) and identical(@evidence.old_notes, dungeon.notes) and @day == day
}

// Whether the party saw this for itself.
pub spec fn Expedition.has_seen(self, sighting: Sighting) -> Bool { @evidence.has_seen(sighting) }

spec fn is_so(fact: Fact, dungeon: Dungeon) -> Bool {
  match fact {
    :name(spot, chamber) => dungeon.rooms.get(spot)?.chamber == chamber
    :way(edge, way) => dungeon.way(edge) == way
    :monsters(spot, band) => dungeon.band_at(spot) == band
    :trap(spot) => dungeon.rooms.get(spot)?.has_trap == true
    :floor(spot, floor) => dungeon.rooms.get(spot)?.bodies == floor.bodies
      and floor.things
        == dungeon.ledger.items.filter(item => item.place == :floor(spot)).map(item => item.thing)
  }
}

// Ways, monsters and traps can be felt in the dark. The rest takes a light.
spec fn is_in_view(fact: Fact, dungeon: Dungeon, from: Spot, is_lit: Bool) -> Bool {
  match fact {
    :way(edge, _) => edge.touches(from)
    :trap(spot) => spot == from
    :floor(spot, _) => is_lit and spot == from
    :name(spot, _) => is_lit and (spot == from or opens_onto(dungeon, from, spot))
    :monsters(spot, _) => spot == from or (is_lit and opens_onto(dungeon, from, spot))
  }
}

spec fn opens_onto(dungeon: Dungeon, from: Spot, to: Spot) -> Bool {
  from.distance_to(to) == 1
    and dungeon.way(grid.edge_between(from, to)) is :tunnel | :stairs | :wedged_door | :roped_shaft
}
