import ./scenery { Beast }
import ./sketches { Seed, at, caves, edge }

fn after_nights(take dug: Dungeon, nights: Int, seed: Int) -> Dungeon {
  var rng = random.new(seed)
  for _ in 0..nights { pass_night(edit dug, edit rng) }
  dug
}

fn lairs(dug: Dungeon) -> List<Text> {
  grid.rooms.filter(spot => dug.band_at(spot) is not none).map(spot => spot.label())
}

test "a shut door keeps monsters in, and a wedged one lets them out" {
  var dug = caves([("C1-D1", :door)])
  dug.rooms[at("D1")].band = Band.of(:rat, 2)
  expect [1, 2, 3, 4, 5].all(seed => lairs(after_nights(dug, 30, seed)) == ["D1"])

  dug.ledger.add(:gear(:wedge), :fixed(edge("C1-D1")))
  expect [1, 2, 3, 4, 5].any(seed => lairs(after_nights(dug, 30, seed)) == ["C1"])
}

test "newcomers move into a cleared room, and into no other" {
  var dug = caves([])
  dug.rooms[at("E4")].is_cleared = true
  expect lairs(after_nights(dug, 30, 1)) == ["E4"]
}

test "no monster takes down a rope or a wedge, and any may use them" {
  beast = each(Beast.goblin, Beast.rat)
  (built, piece) = each((scenery.Way.shaft, gear.Gear.rope), (scenery.Way.door, gear.Gear.wedge))
  var dug = caves([("C1-C2", built)])
  dug.rooms[at("C2")].band = Band.of(beast, 2)
  dug.ledger.add(:gear(piece), :fixed(edge("C1-C2")))
  seasons = List.filled_by(10, seed => after_nights(dug, 60, seed))
  expect seasons.all(after => after.ledger.count(piece, :fixed(edge("C1-C2"))) == 1)
  expect seasons.any(after => lairs(after) == ["C1"])
}

test "goblins take along treasure that no party has picked up, and leave what a party left" {
  cup = gear.Thing.treasure(Treasure { name: "a cup", value: 30 })
  ring = gear.Thing.treasure(Treasure { name: "a ring", value: 40 })
  var dug = caves([("C1-D1", :tunnel)]), rng = random.new(1), moves = 0
  dug.rooms[at("C1")].band = Band.of(:goblin, 2)
  dug.ledger.add(cup, :floor(at("C1")))
  dug.ledger.add(ring, :pack(0))
  dug.ledger.add(:gear(:sword), :pack(1))
  for who in 0..2 { dug.ledger.spill(:pack(who), at("C1")) }

  for _ in 0..60 {
    before = lairs(dug)
    pass_night(edit dug, edit rng)
    if lairs(dug) != before { moves += 1 }
    expect dug.ledger.items.map(item => item.place)
      == [:floor(at(lairs(dug)[0])), :floor(at("C1")), :floor(at("C1"))]
  }

  expect moves > 2
}

test "goblins leave a parcel where it was dropped" {
  var dug = caves([("C1-D1", :tunnel)])
  dug.rooms[at("D1")].band = Band.of(:goblin, 2)
  dug.ledger.add(:parcel(at("C2")), :pack(0))
  dug.ledger.spill(:pack(0), at("D1"))
  seasons = List.filled_by(10, seed => after_nights(dug, 20, seed))
  expect seasons.all(after => after.ledger == dug.ledger)
  expect seasons.any(after => lairs(after) == ["C1"])
}

test "goblins who move into a cleared room take their purse along when they leave it" {
  var dug = caves([("C2-D2", :tunnel)]), purses_moved = 0
  dug.rooms[at("C2")].is_cleared = true
  for seed in 0..20 {
    after = after_nights(dug, 30, seed)
    lair = at(lairs(after)[0])
    is_goblins = after.band_at(lair)?.beast == :goblin
    expect after.ledger.items.map(item => item.place)
      == [:floor(if is_goblins { lair } else { at("C2") })]
    if is_goblins and lair != at("C2") { purses_moved += 1 }
  }

  expect purses_moved > 0
}

test "wounds heal overnight, but the dead stay dead" {
  var dug = caves([])
  dug.rooms[at("A3")].band = Band { beast: :skeleton, health: 11 }
  expect after_nights(dug, 1, 1).band_at(at("A3")) == Band.of(:skeleton, 2)
}

// Whether monsters could have walked between these two rooms.
fn is_open(dug: Dungeon, from: Spot, to: Spot) -> Bool {
  from.distance_to(to) == 1
    and dug.way(grid.edge_between(from, to)) is :tunnel | :stairs | :wedged_door | :roped_shaft
}

test "by night or day, monsters keep to open ways near home, and the wyrm to its room" (
  seed: Seed,
) {
  var rng = random.new(seed)
  var dug = digging.dig(edit rng)
  for between, way in copy dug.passages {
    if way is :door | :shaft and rng.chance(0.5) {
      dug.ledger.add(:gear(if way == :door { :wedge } else { :rope }), :fixed(between))
    }
  }

  for _ in 0..100 {
    before = copy dug
    party = grid.rooms[rng.below(grid.rooms.size)]
    match rng.below(4) {
      0 => pass_night(edit dug, edit rng)
      1 => hear_noise(edit dug, edit rng, party)
      else => {
        pass_turn(edit dug, edit rng, party)
        if before.band_at(party) is some(band) { expect dug.band_at(party) == band }
      }
    }

    expect lairs(dug).size == lairs(before).size
    for spot in grid.rooms {
      band = dug.band_at(spot) else continue
      if before.band_at(spot) == band { continue }
      expect band.beast != :wyrm and (spot.level - band.beast.home).abs() <= 1
      expect grid.rooms.any(from => before.band_at(from) == band and is_open(before, from, spot))
    }
  }
}
