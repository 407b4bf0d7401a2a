// The gear that parties have left on the dungeon's floors. It's read from the map and never from
// the real dungeon, or it would give away what became of a lost party.
import ./chart { Chart }
import ./gear { Gear, Kit, Thing }
import ./grid { Spot }

pub data Pile { room: Spot, things: List<Thing> }

// The rooms that have any, the shallowest first and then the westmost.
pub fn piles(map: Chart) -> List<Pile> {
  claim every pile in result {
    pile.things.size > 0 and pile.things == shown_in(pile.room, map)
  }

  claim every room in grid.rooms {
    shown_in(room, map).size == 0 or any pile in result { pile.room == room }
  }

  // No room comes twice, so nothing on the map is paid for twice.
  claim every nth in 1..result.size {
    (earlier, later) = (result[nth - 1].room, result[nth].room)
    (earlier.level, earlier.column) < (later.level, later.column)
  }

  grid.rooms
    .map(room => Pile { room, things: lying_in(room, map) })
    .filter(pile => not pile.things.is_empty())
}

// All the gear that the map has on this floor, and the parcels that are for other rooms.
spec fn shown_in(room: Spot, map: Chart) -> [Thing] {
  floor = map.floor(room) else return []
  floor.things.filter(thing => thing is :gear(_) or (thing is :parcel(address) and address != room))
}

fn lying_in(room: Spot, map: Chart) -> List<Thing> {
  floor = map.floor(room) else return []
  floor.things.filter(thing => thing is not :treasure(_) and thing != :parcel(room))
}

// What would have to be bought to replace these piles. A parcel can't be.
pub fn replacements(listed: [Pile]) -> Kit {
  claim every piece: Gear {
    (result.get(piece) else 0)
      == listed.sum(pile => pile.things.count(thing => thing == :gear(piece)))
  }

  var kit = Kit()
  for pile in listed {
    for thing in pile.things {
      if thing is :gear(piece) { kit.get_or_insert(piece, 0) += 1 }
    }
  }

  kit
}
