// What the monsters do while nobody is watching.
import random { Rng }
import ./digging
import ./dungeon { Dungeon }
import ./gear { Item, Treasure }
import ./grid { Spot }
import ./scenery { Band }

const chance_to_move_at_night = 0.25
const chance_to_move_in_a_turn = 0.5
const chance_of_newcomers = 0.6
const chance_to_hear_a_door = 0.5

// Whether every item is as it was, apart from those that goblins have carried off.
pub spec fn only_goblins_move_things(before: Dungeon, after: Dungeon) -> Bool {
  before.ledger.items.size <= after.ledger.items.size and every id, was in before.ledger.items {
    after.ledger.items[id] == was or is_carried_off(was, after.ledger.items[id], before, after)
  }
}

// No party left the item, which lay with goblins, and now lies with goblins at most a room away.
pub spec fn is_carried_off(was: Item, now: Item, before: Dungeon, after: Dungeon) -> Bool {
  :floor(from) = was.place else return false
  :floor(to) = now.place else return false
  not was.is_left()
    and now == Item { ..was, place: now.place }
    and has_goblins(before, from)
    and has_goblins(after, to)
    and from.distance_to(to) <= 1
}

spec fn has_goblins(dungeon: Dungeon, spot: Spot) -> Bool {
  dungeon.band_at(spot)?.beast == :goblin
}

// Whether every new item is treasure on a floor, so that no gear has come out of nowhere.
pub spec fn only_treasure_turns_up(before: Dungeon, after: Dungeon) -> Bool {
  every id in before.ledger.items.size..after.ledger.items.size {
    after.ledger.items[id].thing is :treasure(_) and after.ledger.items[id].place is :floor(_)
  }
}

// Monsters lick their wounds and wander, and newcomers move into a room that's been cleared.
pub fn pass_night(edit dungeon: Dungeon, edit rng: Rng) {
  claim only_goblins_move_things(old dungeon, dungeon)
  claim only_treasure_turns_up(old dungeon, dungeon)

  lairs = grid.rooms.filter(spot => dungeon.band_at(spot) is not none)
  prove every i in 0..lairs.size {
    every j in 0..i { lairs[i] != lairs[j] }
  }

  for nth, lair in lairs {
    invariant only_goblins_move_things(old dungeon, dungeon)

    // The bands that are yet to move, and what's on their floors, are as they were at dusk.
    invariant every later in nth..lairs.size {
      dungeon.band_at(lairs[later]) == (old dungeon).band_at(lairs[later])
        and every id, item in dungeon.ledger.items {
          if item.place == :floor(lairs[later]) { item == (old dungeon).ledger.items[id] }
        }
    }

    band = dungeon.band_at(lair) else panic("a band stays put until its own move")
    dungeon.rooms[lair].band = Band.of(band.beast, band.count())
    if rng.chance(chance_to_move_at_night) { wander(edit dungeon, edit rng, lair) }
  }

  cleared =
    grid.rooms.filter(spot => dungeon.rooms[spot].is_cleared and dungeon.band_at(spot) is none)
  if rng.choice(cleared) is some(spot) and rng.chance(chance_of_newcomers) {
    dungeon.rooms[spot].band = digging.new_band(edit rng, spot)
    dungeon.rooms[spot].is_cleared = false
    purse = Treasure { name: "a purse of old coins", value: spot.level * rng.between(6, 12) }
    dungeon.ledger.add(:treasure(purse), :floor(spot))
  }
}

// In each turn of a descent, one room's monsters may move. Those facing the party stand their
// ground.
pub fn pass_turn(edit dungeon: Dungeon, edit rng: Rng, party: Spot) {
  claim only_goblins_move_things(old dungeon, dungeon)
  claim dungeon.ledger.items.size == old dungeon.ledger.items.size

  lair = grid.rooms[rng.below(grid.rooms.size)]
  if lair != party and rng.chance(chance_to_move_in_a_turn) { wander(edit dungeon, edit rng, lair) }
}

// A noise may draw monsters from the rooms next door.
pub fn hear_noise(edit dungeon: Dungeon, edit rng: Rng, spot: Spot) {
  claim only_goblins_move_things(old dungeon, dungeon)
  claim dungeon.ledger.items.size == old dungeon.ledger.items.size

  for side in spot.sides() {
    invariant dungeon.band_at(spot) is not none or identical(dungeon, old dungeon)

    if can_move(dungeon, side.beyond, spot) and rng.chance(chance_to_hear_a_door) {
      move_band(edit dungeon, side.beyond, spot)
    }
  }
}

fn wander(edit dungeon: Dungeon, edit rng: Rng, lair: Spot) {
  claim identical(dungeon, old dungeon) or any to: Spot { is_move(old dungeon, dungeon, lair, to) }

  side = rng.choice(lair.sides().filter(side => can_move(dungeon, lair, side.beyond))) else return
  move_band(edit dungeon, lair, side.beyond)
}

// The wyrm never leaves its hoard.
fn can_move(dungeon: Dungeon, from: Spot, to: Spot) -> Bool {
  band = dungeon.band_at(from) else return false
  band.beast != :wyrm
    and to != grid.mouth
    and (to.level - band.beast.home).abs() <= 1
    and dungeon.band_at(to) is none
    and dungeon.way(grid.edge_between(from, to)).is_open
}

// One band goes to an empty room next door. Goblins take what's on their floor, unless a party left
// it there.
spec fn is_move(before: Dungeon, after: Dungeon, from: Spot, to: Spot) -> Bool {
  from.distance_to(to) == 1
    and before.band_at(to) is none
    and after.band_at(to) == before.band_at(from)
    and (every other: Spot {
      other == from or other == to or after.band_at(other) == before.band_at(other)
    })
    and after.ledger.items.size == before.ledger.items.size
    and every id, was in before.ledger.items {
      after.ledger.items[id]
        == if has_goblins(before, from) and was.place == :floor(from) and not was.is_left() {
          Item { ..was, place: :floor(to) }
        } else {
          was
        }
    }
}

// Goblins carry along any treasure that no party has ever picked up.
fn move_band(edit dungeon: Dungeon, from: Spot, to: Spot) {
  proved require from.distance_to(to) == 1 and dungeon.band_at(to) is none
  claim is_move(old dungeon, dungeon, from, to)

  band = dungeon.rooms[from].band.take()
  dungeon.rooms[to].band = band
  if band?.beast == :goblin { dungeon.ledger.carry_off(from, to) }
}
