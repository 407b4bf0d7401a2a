// Fights, flight, traps and wounds, in small scenes.
import ./sketches { at, caves }

test "a party that wins clears the room, and takes what was in it" {
  trip = descent(guarded_trinket(:rat), [:fighter, :fighter], [:torch], seed: each(0..10))
  expect trip.dungeon.band_at(at("D1")) is none and trip.haul().size == 1
  expect new_map(trip).band(at("D1")) is none
}

// A lone fighter who has just walked in on one of these beasts.
fn facing(beast: Beast, kit: List<Gear>, rule: retreat.Rule, seed: Int) -> Expedition {
  var dug = caves([])
  dug.rooms[at("C1")].band = Band.of(beast, 1)
  var trip = set_out(dug, [:fighter], kit + [:torch], Orders { rule }, seed: seed)
  trip.step()
  trip
}

test "a sword adds 2 to the hardest blow" {
  (kit, hardest): (List<Gear>, Int) = each(([], 5), ([:sword], 7))
  blows = List.filled_by(100, seed => {
    var trip = facing(:troll, kit, [], seed)
    trip.step()
    Beast.troll.health - (trip.dungeon.band_at(at("C1"))?.health else 0)
  })

  expect blows.max() == hardest
}

test "monsters strike at a party that runs, and a shield takes 1 off" {
  (kit, hardest): (List<Gear>, Int) = each(([], 2), ([:shield], 1))
  wounds = List.filled_by(100, seed => {
    trip = finished(facing(:rat, kit, [:monsters], seed))
    Role.fighter.health - trip.members[0].person.health
  })

  expect wounds.max() == hardest
}

test "a party that flees leaves the treasure, and sometimes a pack" {
  var packs_dropped = 0
  for seed in 0..30 {
    kit: List<Gear> = [:torch, :sword, :rope, :rope]
    trip = finished(
      set_out(guarded_trinket(:rat), [:fighter], kit, Orders { rule: [:monsters] }, seed: seed)
    )
    expect path_of(trip) == "C1 D1 C1 C0" and trip.haul() == []
    expect new_map(trip).band(at("D1")) == Band.of(:rat, 1)

    did_drop = trip.events.has(:dropped_pack("fighter"))
    if did_drop { packs_dropped += 1 }
    expect trip.unpack().ledger.count(:rope, if did_drop { :floor(at("D1")) } else { :shelf }) == 2
  }

  expect 0 < packs_dropped < 30
}

test "heaving a door can bring monsters from the next room" {
  var dug = caves([("C1-D1", :door), ("B1-C1", :tunnel)]), ambushes = 0
  dug.rooms[at("B1")].band = Band.of(:rat, 1)
  for seed in 0..20 {
    orders = Orders { route: [at("D1")], rule: [:monsters, :turns(2)] }
    trip = descent(dug, [:fighter], [:torch], orders, seed: seed)
    if trip.leader.turned_back == :rule(:monsters) { ambushes += 1 }
  }

  expect 5 <= ambushes < 20
}

test "a trap catches a party that doesn't know of it, and spares one that has it on the map" {
  var dug = caves([])
  dug.rooms[at("C1")].has_trap = true
  first = descent(dug, [:fighter], [:torch])
  expect first.members[0].person.health < Role.fighter.health

  second = descent(dug, [:fighter], [:torch], map: new_map(first), day: 3)
  expect second.members[0].person.health == Role.fighter.health
}

test "a salve is kept until it can do all of its good" {
  (damage, health, salves_left) = each((4, 11, 1), (5, 15, 0))
  var trip = set_out(caves([]), [:fighter], [:torch, :salve])
  trip.step()
  trip.wound(0, damage, :fall)
  trip.run()
  expect trip.members[0].person.health == health
  expect trip.unpack().ledger.count(:salve, :shelf) == salves_left
}
