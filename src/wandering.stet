// What the monsters do while nobody is watching.
import random { Rng }
import ./digging
import ./dungeon { Dungeon }
import ./gear { Treasure }
import ./grid { Spot }
import ./scenery { Band }

const chance_to_move_at_night = 0.25
const chance_to_move_in_a_turn = 0.5
const chance_of_newcomers = 0.6
const chance_of_theft = 0.25
const chance_to_hear_a_door = 0.5

// Monsters lick their wounds and wander, and newcomers move into a room that's been cleared.
pub fn pass_night(edit dungeon: Dungeon, edit rng: Rng) {
  for lair in grid.rooms.filter(spot => dungeon.band_at(spot) is not none) {
    band = dungeon.band_at(lair) else panic("a band stays put until its own move")
    dungeon.rooms[lair].band = Band.of(band.beast, band.count())
    if band.beast == :goblin and rng.chance(chance_of_theft) { unfasten_gear(edit dungeon, lair) }
    if rng.chance(chance_to_move_at_night) { wander(edit dungeon, edit rng, lair) }
  }

  cleared =
    grid.rooms.filter(spot => dungeon.rooms[spot].is_cleared and dungeon.band_at(spot) is none)
  if rng.choice(cleared) is some(spot) and rng.chance(chance_of_newcomers) {
    dungeon.rooms[spot].band = digging.new_band(edit rng, spot)
    dungeon.rooms[spot].is_cleared = false
    purse = Treasure { name: "a purse of old coins", value: spot.level * rng.between(6, 12) }
    dungeon.ledger.add(:treasure(purse), :floor(spot))
  }
}

// In each turn of a descent, one room's monsters may move. Those facing the party stand their
// ground.
pub fn pass_turn(edit dungeon: Dungeon, edit rng: Rng, party: Spot) {
  lair = grid.rooms[rng.below(grid.rooms.size)]
  if lair != party and rng.chance(chance_to_move_in_a_turn) { wander(edit dungeon, edit rng, lair) }
}

// A noise may draw monsters from the rooms next door.
pub fn hear_noise(edit dungeon: Dungeon, edit rng: Rng, spot: Spot) {
  for side in spot.sides() {
    if can_move(dungeon, side.beyond, spot) and rng.chance(chance_to_hear_a_door) {
      move_band(edit dungeon, side.beyond, spot)
    }
  }
}

fn wander(edit dungeon: Dungeon, edit rng: Rng, lair: Spot) {
  side = rng.choice(lair.sides().filter(side => can_move(dungeon, lair, side.beyond))) else return
  move_band(edit dungeon, lair, side.beyond)
}

// The wyrm never leaves its hoard.
fn can_move(dungeon: Dungeon, from: Spot, to: Spot) -> Bool {
  band = dungeon.band_at(from) else return false
  band.beast != :wyrm
    and to != grid.mouth
    and (to.level - band.beast.home).abs() <= 1
    and dungeon.band_at(to) is none
    and dungeon.way(grid.edge_between(from, to)).lets_monsters_by
}

// Goblins carry off whatever is lying in the room that they leave.
fn move_band(edit dungeon: Dungeon, from: Spot, to: Spot) {
  band = dungeon.rooms[from].band.take()
  dungeon.rooms[to].band = band
  if band?.beast == :goblin { dungeon.ledger.spill(:floor(from), to) }
}

fn unfasten_gear(edit dungeon: Dungeon, lair: Spot) {
  for side in lair.sides() {
    for id in dungeon.ledger.ids_at(:fixed(side.edge)) { dungeon.ledger.move(id, :floor(lair)) }
  }
}
