// What a party picks up. gear.tests follows what it leaves.
import ./sketches { at, caves, trinket }

test "a party takes the best that it can carry, and leaves the rest where it was" {
  var dug = caves([("C1-D1", :tunnel)])
  for value in [10, 20, 30] { dug.ledger.add(trinket(value), :floor(at("C1"))) }
  for value in [40, 5] { dug.ledger.add(trinket(value), :floor(at("D1"))) }
  trip = descent(dug, [:fighter], [:torch, :sword])
  expect trip.haul().map(treasure => treasure.value) == [20, 30, 40]

  after = trip.unpack().ledger
  expect after.things_at(:floor(at("D1"))) == [trinket(10), trinket(5)]
  expect after.things_at(:shelf) == [:gear(:sword)] and after.carried() == []
  expect after.things_at(:used_up) == [:gear(:torch)]
}

test "with full packs, a party trades only its wedges and salves for treasure" {
  piece = each(Gear.all)
  var dug = caves([])
  dug.ledger.add(trinket(500), :floor(at("C1")))
  var trip = set_out(dug, [:fighter], List.filled(4, piece), Orders { route: [at("C1")], rule: [] })
  light_up(edit trip)
  expect finished(trip).haul().size == if piece is :wedge | :salve { 1 } else { 0 }
}
