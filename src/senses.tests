// What a party sees, and who brings it home. evidence.tests checks the same on drawn expeditions.
import ./sketches { at, caves, chart_of, edge, trinket }

test "each adventurer remembers their own trade, and only some of the rest" {
  dug = caves([("C1-D1", :tunnel)])
  var floors_from_scouts = 0
  for seed in 0..50 {
    both = new_map(descent(dug, [:scout, :porter], [:torch], seed: seed))
    expect both.is_surveyed(at("D1"))

    alone = new_map(descent(dug, [:scout], [:torch], seed: seed))
    if alone.floor(at("D1")) is not none { floors_from_scouts += 1 }
  }

  expect 10 <= floors_from_scouts <= 30
}

test "what only the scout saw dies with the scout" {
  var glimpses = 0
  for seed in 0..20 {
    orders = Orders { rule: [:turns(1)] }
    var trip = set_out(guarded_trinket(:troll), [:scout, :fighter], [:torch], orders, seed: seed)
    trip.step()
    if new_map(trip).band(at("D1")) is not none { glimpses += 1 }

    trip.wound(0, 99, :fall)
    map = new_map(finished(trip))
    expect map.chamber(at("C1")) is not none and not map.has(:monsters(at("D1")))
  }

  expect glimpses > 0
}

test "news on the map is credited to whoever brought it" {
  trip = descent(guarded_trinket(:rat), [:fighter, :scout], [:torch, :notebook], Orders {
    rule: [:monsters],
  })

  for member in trip.members {
    expect member.memory.sightings.all(
      (_, sighting) => sighting.source == :word_of(member.person.name)
    )
  }

  [pages] = trip.dungeon.notes.values() else panic("one notebook")
  expect pages.sightings[:name(at("C1"))].source == :notes_of("scout")
}

test "in the dark, a party learns only the way that it walked" {
  dug = caves([("C1-D1", :tunnel), ("B1-C1", :tunnel)])
  orders = Orders { route: [at("D1")], rule: [] }
  map = new_map(descent(dug, [:scout, :porter], [], orders))
  expect map.way(edge("C1-D1")) == :tunnel and map.way(edge("B1-C1")) is none
  expect map.chamber(at("D1")) is none and map.floor(at("D1")) is none
}

test "in the dark, a party writes nothing and picks nothing up" {
  var dug = caves([])
  dug.ledger.add(trinket(50), :floor(at("C1")))
  dug.rooms[at("C1")].has_trap = true
  orders = Orders { route: [at("C1")], rule: [] }
  trip = descent(dug, [:fighter], [:notebook], orders)
  expect path_of(trip) == "C1 C0" and trip.haul() == [] and new_map(trip).has(:trap(at("C1")))

  // The stairs were noted by daylight.
  [pages] = trip.dungeon.notes.values() else panic("one notebook")
  expect pages.sightings.keys() == [:way(edge("C0-C1"))]
}

test "a notebook forgets nothing, and is blank again once it's copied" {
  dug = caves([("C1-D1", :tunnel)])
  trip = descent(dug, [:fighter], [:torch, :notebook], seed: each(0..10))
  expect new_map(trip).is_surveyed(at("D1"))
  expect trip.unpack().notes.is_empty()
}

test "a lost notebook reaches the map only when somebody brings it home" {
  var dug = caves([("C1-D1", :tunnel)])
  dug.ledger.add(:gear(:notebook), :floor(at("D1")))
  dug.notes[0] = chart_of([:name(at("A6"), :vault)])
  short = descent(dug, [:scout], [:torch], Orders { rule: [:turns(1)] })
  expect new_map(short).chamber(at("A6")) is none

  found = new_map(descent(dug, [:scout], [:torch]))
  expect found.chamber(at("A6")) == :vault and found.sightings[:name(at("A6"))].when.day == 1
}

test "a lost party tells nothing, until a later one finds its notebook" {
  lost = descent(guarded_trinket(:wyrm), [:porter], [:torch, :notebook], Orders { rule: [] })
  expect lost.living() == [] and new_map(lost).sightings.is_empty()

  var after = lost.unpack()
  expect after.ledger.count(:notebook, :floor(at("D1"))) == 1
  after.rooms[at("D1")].band = none
  finders = descent(after, [:porter], [:torch], day: 3)
  expect new_map(finders).floor(at("D1"))?.bodies == ["porter"]
  expect finders.events.has(:found_bodies(["porter"])) and finders.events.has(:found_notes(2))
  expect finders.unpack().ledger.count(:notebook, :shelf) == 1
}
