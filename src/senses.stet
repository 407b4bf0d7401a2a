// What a party sees, and who remembers it.
part of expedition

// The chance of remembering something that's outside one's own trade.
const chance_to_recall = 0.4
const chance_to_scout = 0.6

// Who will be able to report a sighting. The party acts on it today whoever that is.
type Recall = everyone | best_by(Role) | only(Size) | nobody

fn Expedition.witness(edit self, facts: [Fact], recall: Recall) {
  proved require every fact in facts {
    is_so(fact, @dungeon) and is_in_view(fact, @dungeon, @leader.spot, @is_lit)
  }

  @sighting_count += 1
  when = When { day: @day, order: @sighting_count }
  @evidence =
    proof_only(Evidence { ..@evidence, seen: @evidence.seen + facts.map(fact => (fact, when)) })
  for who in @living() {
    source = chart.Source.word_of(@members[who].person.name)
    is_memorable = match recall {
      :everyone => true
      :best_by(role) => @members[who].person.role == role or @rng.chance(chance_to_recall)
      :only(witness) => who == witness
      :nobody => false
    }

    for fact in facts {
      sighting = Sighting { fact, when, source }
      @leader.see(sighting)

      // Anyone who took note of a thing earlier in the day notices when it has changed.
      is_followed = recall is :best_by(_) and @members[who].memory.has(fact.subject())
      if is_memorable or is_followed { @members[who].memory.record(sighting) }
    }
  }

  if @is_lit { @write_down(facts, when) }
}

fn Expedition.write_down(edit self, facts: [Fact], when: When) {
  proved require every fact in facts { @evidence.seen.has((fact, when)) }

  for who in @living() {
    id = @dungeon.ledger.find(:notebook, :pack(who)) else continue
    source = chart.Source.notes_of(@members[who].person.name)
    edit pages = @dungeon.notes.get_or_insert(id, Chart())
    for fact in facts { pages.record(Sighting { fact, when, source }) }
  }
}

fn Expedition.ways_out(self) -> List<Fact> {
  @leader.spot.sides().map(side => Fact.way(side.edge, @dungeon.way(side.edge)))
}

// In the dark, the party feels for the ways out, and afterward can't say where they were.
fn Expedition.look_around(edit self) {
  spot = @leader.spot
  @witness([:monsters(spot, @dungeon.band_at(spot))], :everyone)
  @witness(@ways_out(), if @is_lit { :best_by(:scout) } else { :nobody })
  if @is_lit {
    @witness([:name(spot, @dungeon.rooms[spot].chamber)], :everyone)
  }

  @look_at_floor(:best_by(:porter))
}

fn Expedition.look_at_floor(edit self, recall: Recall) {
  spot = @leader.spot
  floor = Floor {
    things: @dungeon.ledger.things_at(:floor(spot)),
    bodies: @dungeon.rooms[spot].bodies,
  }

  if @is_lit { @witness([:floor(spot, floor)], recall) }
}

// Nobody forgets coming on dead that they didn't know of.
fn Expedition.notice_bodies(edit self) {
  known_dead = @leader.known.floor(@leader.spot)?.bodies else []
  found = @dungeon.rooms[@leader.spot].bodies.filter(name => not known_dead.has(name))
  if not @is_lit or found.is_empty() { return }
  @events.push(:found_bodies(found))
  @look_at_floor(:everyone)
}

fn Expedition.scouts(self) -> List<Size> {
  @living().filter(who => @members[who].person.role == :scout)
}

// A scout glimpses the next rooms alone, so the news dies with the scout.
fn Expedition.scout_ahead(edit self) {
  if not @is_lit or @dungeon.band_at(@leader.spot) is not none { return }
  for side in @leader.spot.sides() {
    if side.beyond == mouth or not @dungeon.way(side.edge).is_open { continue }
    scout = @scouts().first_where(_ => @rng.chance(chance_to_scout)) else continue
    room = @dungeon.rooms[side.beyond]
    @witness([:name(side.beyond, room.chamber), :monsters(side.beyond, room.band)], :only(scout))
  }
}

// Whether a survivor remembers this sighting, or carries a notebook that describes it.
pub spec fn Expedition.brings_home(self, subject: Subject, sighting: Sighting) -> Bool {
  (any member in @members {
    member.person.health > 0 and member.memory.sightings.get(subject) == sighting
  })
    or (any id, pages in @dungeon.notes {
      @is_with_survivor(id) and pages.sightings.get(subject) == sighting
    })
}

// Whether the map is up to date with every survivor, and with every notebook that they carry.
pub spec fn Expedition.is_all_on(self, map: Chart) -> Bool {
  (every member in @members {
    member.person.health == 0 or chart.is_as_fresh(map, member.memory)
  })
    and (every id, pages in @dungeon.notes {
      not @is_with_survivor(id) or chart.is_as_fresh(map, pages)
    })
}

// Adds the survivors' accounts and their notebooks to the map.
pub fn Expedition.debrief(self, edit map: Chart) {
  claim every subject, sighting in map.sightings {
    (old map).sightings.get(subject) == sighting or @brings_home(subject, sighting)
  }

  claim chart.is_as_fresh(map, old map) and @is_all_on(map)

  for member in @members {
    if member.is_alive() { map.merge(member.memory) }
  }

  for id, pages in @dungeon.notes {
    if @is_with_survivor(id) { map.merge(pages) }
  }
}
