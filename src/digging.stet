// Makes a new dungeon.
import graph
import random { Rng }
import ./dungeon { Dungeon, Room }
import ./gear { Treasure }
import ./grid { Edge, Spot, column_count, level_count, mouth }
import ./scenery { Band, Beast, Chamber, Way }

// The usual value of a treasure on each level, from the first.
const treasure_values = [24, 45, 80, 130, 200, 280]
const crown = Treasure { name: "the Deep King's crown", value: 1200 }
const materials = ["copper", "pewter", "silver", "jade", "gold", "ruby"]
const trinkets = ["cup", "ring", "idol", "comb", "bell", "mask", "chain", "key", "flute", "seal"]

pub fn dig(edit rng: Rng) -> Dungeon {
  claim result.ledger.has_empty_packs() and result.notes.size == 0

  var dungeon = Dungeon { passages: dig_passages(edit rng) }
  var chambers = List<Chamber>()
  for tier in Chamber.all.chunks(2 * column_count) { chambers.extend(rng.sample(tier, tier.size)) }

  lair = Spot { level: level_count, column: rng.below(column_count) }
  for index, spot in grid.rooms {
    var room = Room { chamber: chambers[index] }
    if spot == lair {
      room.band = Band.of(:wyrm, 1)
      dungeon.ledger.add(:treasure(crown), :floor(spot))
    } else if spot != mouth.sides()[0].beyond {
      // The first room is left empty, so that no season opens with an ambush.
      if rng.chance(0.5) { room.band = new_band(edit rng, spot) }
      room.has_trap = rng.chance(0.2)
      if rng.chance(if room.band is none { 0.55 } else { 0.9 }) {
        dungeon.ledger.add(:treasure(new_treasure(edit rng, spot)), :floor(spot))
      }
    }

    dungeon.rooms[spot] = room
  }

  dungeon
}

// Each level has two ways down. Rooms on a level are then joined until all can be reached, and
// some more are joined to make loops.
fn dig_passages(edit rng: Rng) -> Map<Edge, Way> {
  var passages = Map.of_pairs([(mouth.sides()[0].edge, Way.stairs)])
  var joined = graph.UnionFind.new()
  for level in grid.rooms.chunks(column_count) {
    for nth, spot in rng.sample(level, 2) {
      side = spot.side(:down) else continue
      has_stairs = nth == 0 and (spot.level == 1 or rng.chance(0.5))
      passages[side.edge] = if has_stairs { :stairs } else { :shaft }
      _ = joined.union(spot.index(), side.beyond.index())
    }
  }

  for spot in rng.sample(grid.rooms, grid.rooms.size) {
    side = spot.side(:east) else continue
    if joined.union(spot.index(), side.beyond.index()) or rng.chance(0.5) {
      passages[side.edge] = if rng.chance(0.35) { :door } else { :tunnel }
    }
  }

  passages
}

// Monsters that belong on this room's level, or on the one above. There's only ever one wyrm.
pub fn new_band(edit rng: Rng, spot: Spot) -> Band {
  locals = Beast.all.filter(beast => beast != :wyrm and spot.level - 1 <= beast.home <= spot.level)
  beast = rng.choice(locals) else panic("every level underground has its beasts")
  Band.of(beast, rng.between(min(2, beast.most), beast.most))
}

fn new_treasure(edit rng: Rng, spot: Spot) -> Treasure {
  usual = treasure_values[spot.level - 1]
  Treasure {
    name: "a {materials[spot.level - 1]} {trinkets[rng.below(trinkets.size)]}",
    value: rng.between(usual * 2 / 3, usual * 4 / 3),
  }
}

test "every room has a name of its own, and can be reached with enough rope" (seed: Int) {
  var rng = random.new(seed)
  dug = dig(edit rng)
  reached = graph.reachable([mouth], spot => {
    spot.sides().filter(side => dug.way(side.edge) != :wall).map(side => side.beyond)
  })

  expect reached.size == grid.rooms.size + 1
  expect Set.of(dug.rooms.map((_, room) => room.chamber)).size == grid.rooms.size
}

test "the one wyrm lies on the crown, at the bottom" (seed: Int) {
  var rng = random.new(seed)
  dug = dig(edit rng)
  [lair] = grid.rooms.filter(spot => dug.band_at(spot)?.beast == :wyrm) else panic("one wyrm")
  expect lair.level == level_count and dug.ledger.things_at(:floor(lair)) == [:treasure(crown)]
}

test "the first room starts empty" (seed: Int) {
  var rng = random.new(seed)
  dug = dig(edit rng)
  first = Spot { level: 1, column: mouth.column }
  expect dug.band_at(first) is none and not dug.rooms[first].has_trap
  expect dug.ledger.things_at(:floor(first)) == []
}
