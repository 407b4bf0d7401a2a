// Follows every item through every step of drawn expeditions, by the real dungeon.
import ./expedition { Expedition, each_step }
import ./gear { Gear, ItemId, Place }
import ./grid { Spot }
import ./sketches { Seed }

// Goblins go one room in a step, or two if the second move is toward a door that's being heaved.
fn could_goblins_carry(before: Expedition, after: Expedition, from: Spot, to: Spot) -> Bool {
  detour = if after.open_door is not none and to == after.leader.spot { 1 } else { 0 }
  from.distance_to(to) <= 1 + detour
    and after.dungeon.band_at(to)?.beast == :goblin
    and grid.rooms.any(lair => {
      lair.distance_to(from) <= detour and before.dungeon.band_at(lair)?.beast == :goblin
    })
}

test "gear moves only in the hands of someone who is there" (seed: Seed) {
  set_time_limit(120s)
  each_step(seed, (before, after) => {
    near = [before.leader.spot, after.leader.spot]
    expect after.dungeon.ledger.items.size == before.dungeon.ledger.items.size
    for id, item in after.dungeon.ledger.items {
      if item.place is :pack(who) {
        load = after.dungeon.ledger.ids_at(item.place).size
        expect after.members[who].is_alive() and load <= after.members[who].person.role.slots
      }

      was = before.dungeon.ledger.items[id].place
      if was == item.place { continue }
      expect match (was, item.place) {
        (:floor(from), :pack(_)) => from == before.leader.spot
        (:pack(_), :used_up) => true
        (:pack(_), :fixed(fixed)) => before.leader.spot.sides().any(side => side.edge == fixed)
          and before.dungeon.way(fixed) == if item.thing == :gear(:rope) { :shaft } else { :door }
        (:pack(_), :floor(to)) => near.has(to)
        (:floor(from), :floor(to)) => could_goblins_carry(before, after, from, to)
        else => false
      }
    }
  })
}

// This keeps its own list of what's been left, and doesn't go by the ledger's `was_carried`.
test "whatever a party leaves stays there, day and night, until a party picks it up" (seed: Seed) {
  set_time_limit(120s)
  var left = Map<ItemId, Place>()
  each_step(seed, (before, after) => {
    for id, place in left { expect before.dungeon.ledger.items[id].place == place }
    for id, item in after.dungeon.ledger.items {
      was = before.dungeon.ledger.items[id].place
      if was is :pack(_) and item.place is :floor(_) | :fixed(_) { left[id] = item.place }
      if was == :floor(before.leader.spot) and item.place is :pack(_) { left.swap_remove(id) }
    }

    for id, place in left { expect after.dungeon.ledger.items[id].place == place }
  })
}

fn Expedition.used(self, piece: Gear) -> Size { @dungeon.ledger.count(piece, :used_up) }

test "a torch is used up only to give its light, and a salve only to heal" (seed: Seed) {
  set_time_limit(120s)
  each_step(seed, (before, after) => {
    torches = after.used(:torch) - before.used(:torch)
    turns = after.turns - before.turns
    expect torches == 0 or (torches == 1 and before.flame == 0 and turns == 1)
    expect after.flame == max(before.flame + 8 * torches - turns, 0)

    salves = after.used(:salve) - before.used(:salve)
    healed = after.members.sum(member => member.person.health)
      - before.members.sum(member => member.person.health)
    expect max(healed, 0) == 5 * salves
  })
}
