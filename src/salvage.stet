// The gear that parties have left on the dungeon's floors. It's read from the map and never from
// the real dungeon, or it would give away what became of a lost party.
import ./chart { Chart }
import ./game { Kit }
import ./gear { Gear, Thing }
import ./grid { Spot }

pub data Pile { room: Spot, things: List<Thing> }

// The rooms that have any, the shallowest first and then the westmost.
pub fn piles(map: Chart) -> List<Pile> {
  grid.rooms
    .map(room => Pile { room, things: lying_in(room, map) })
    .filter(pile => not pile.things.is_empty())
}

fn lying_in(room: Spot, map: Chart) -> List<Thing> {
  floor = map.floor(room) else return []
  floor.things.filter(thing => thing is not :treasure(_) and thing != :parcel(room))
}

// What would have to be bought to replace these piles. A parcel can't be.
pub fn replacements(listed: [Pile]) -> Kit {
  var kit = Kit()
  for pile in listed {
    for thing in pile.things {
      if thing is :gear(piece) { kit.get_or_insert(piece, 0) += 1 }
    }
  }

  kit
}
