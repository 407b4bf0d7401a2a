import ./scenery { Beast }
import ./sketches { at, caves, edge }

fn after_nights(take dug: Dungeon, nights: Int, seed: Int) -> Dungeon {
  var rng = random.new(seed)
  for _ in 0..nights { pass_night(edit dug, edit rng) }
  dug
}

fn lairs(dug: Dungeon) -> List<Text> {
  grid.rooms.filter(spot => dug.band_at(spot) is not none).map(spot => spot.label())
}

test "a shut door keeps monsters in, and a wedged one lets them out" {
  var dug = caves([("C1-D1", :door)])
  dug.rooms[at("D1")].band = Band.of(:rat, 2)
  expect [1, 2, 3, 4, 5].all(seed => lairs(after_nights(dug, 30, seed)) == ["D1"])

  dug.ledger.add(:gear(:wedge), :fixed(edge("C1-D1")))
  expect [1, 2, 3, 4, 5].any(seed => lairs(after_nights(dug, 30, seed)) == ["C1"])
}

test "newcomers move into a cleared room, and into no other" {
  var dug = caves([])
  dug.rooms[at("E4")].is_cleared = true
  expect lairs(after_nights(dug, 30, 1)) == ["E4"]
}

test "goblins take a rope down and keep it, and other monsters leave it hanging" {
  (beast, way, on_floor) =
    each((Beast.goblin, scenery.Way.shaft, 1), (Beast.rat, scenery.Way.roped_shaft, 0))
  var dug = caves([("C1-C2", :shaft)])
  dug.rooms[at("C2")].band = Band.of(beast, 2)
  dug.ledger.add(:gear(:rope), :fixed(edge("C1-C2")))
  after = after_nights(dug, 60, 1)
  expect after.way(edge("C1-C2")) == way
  expect after.ledger.count(:rope, :floor(at(lairs(after)[0]))) == on_floor
}

test "wounds heal overnight, but the dead stay dead" {
  var dug = caves([])
  dug.rooms[at("A3")].band = Band { beast: :skeleton, health: 11 }
  expect after_nights(dug, 1, 1).band_at(at("A3")) == Band.of(:skeleton, 2)
}
