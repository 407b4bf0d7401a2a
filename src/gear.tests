// What a party leaves stays for later ones. gear_model.tests checks it on drawn expeditions.
import random
import ./expedition { descent, new_map, path_of }
import ./scenery { Band }
import ./session { Session, play, say }
import ./sketches { at, caves, edge, trinket, unwrapped }
import ./wandering

test "a rope is left hanging, and the next party climbs down it with none of its own" {
  dug = caves([("C1-C2", :shaft)])
  expect path_of(descent(dug, [:scout], [:torch])) == "C1 C0"

  first = descent(dug, [:scout], [:torch, :rope])
  expect path_of(first) == "C1 C2 C1 C0" and new_map(first).way(edge("C1-C2")) == :roped_shaft
  expect path_of(descent(first.dungeon, [:scout], [:torch])) == "C1 C2 C1 C0"
}

test "a rope still hangs two days later, for a party with none of its own" {
  var talk = Session(15)
  expect unwrapped(say(edit talk, "send"))
    .contains("We hung a rope in the shaft. - Down the rope is the Cellar")
  expect unwrapped(play(edit talk, ["wait", "pack 3 torches", "route c2 home", "send"]))
    .contains("We went through the Armory to the Cellar.")
  expect unwrapped(say(edit talk, "room c1")).contains("down a shaft with a rope hanging [day 3,")
}

test "a door costs a turn each way, until it's wedged" {
  dug = caves([("C1-D1", :door)])
  expect descent(dug, [:scout], [:torch]).turns == 6

  first = descent(dug, [:scout], [:torch, :wedge])
  expect first.turns == 5
  expect descent(first.dungeon, [:scout], [:torch]).turns == 4
}

test "a wedge and a rope stay fixed where goblins have moved in" {
  var talk = Session(119)
  report = play(edit talk, ["send", "pack 3 torches", "retreat never", "route d2 home", "send"])
  expect not report.contains("rope") and not report.contains("wedge")
  expect unwrapped(say(edit talk, "room c2")).contains("east a door, wedged open [day 2,")

  entry = unwrapped(say(edit talk, "room d2"))
  expect entry.contains("down a shaft with a rope hanging [day 2,")
  expect entry.contains("floor bare [day 2,")
}

test "a pack that's dropped among goblins is there for the party that's sent back for it" {
  var talk = Session(400)
  expect unwrapped(say(edit talk, "send")).contains("Hild's pack was left behind.")
  expect unwrapped(play(edit talk, ["wait", "wait", "pack 3 torches", "route c1 home", "send"]))
    .contains("We took a pewter key (31) and a notebook.")
}

test "treasure that's put down to make room stays there, though goblins come and go" {
  var dug = caves([("C1-D1", :tunnel)]), rng = random.new(1), visits = 0
  dug.ledger.add(trinket(10), :floor(at("C1")))
  dug.ledger.add(trinket(40), :floor(at("D1")))
  trip = descent(dug, [:fighter], [:torch, :sword, :shield, :rope])
  expect trip.events.has(:left(trinket(10)))

  var after = trip.unpack()
  after.rooms[at("C1")].band = Band.of(:goblin, 2)
  for _ in 0..60 {
    was_there = after.band_at(at("D1")) is not none
    wandering.pass_night(edit after, edit rng)
    if was_there and after.band_at(at("D1")) is none { visits += 1 }
    expect after.ledger.things_at(:floor(at("D1"))) == [trinket(10)]
  }

  expect visits > 0
}
