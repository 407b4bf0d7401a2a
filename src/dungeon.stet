// The dungeon as it really is. The player never sees this.
import ./chart { Chart }
import ./gear { ItemId, Ledger }
import ./grid { Edge, Spot }
import ./scenery { Band, Chamber, Way }

pub data Room {
  chamber: Chamber,
  band: Band? = none,
  has_trap: Bool = false,
  is_cleared: Bool = false,  // whether a party has killed monsters here that are yet to be replaced
  bodies: List<Text> = [],
}

pub data Dungeon {
  rooms: Map<Spot, Room> = Map(),
  // The ways as they were built, without ropes or wedges. Any other edge is a wall.
  passages: Map<Edge, Way> = Map(),
  ledger: Ledger = Ledger(),
  // What's written in each notebook that isn't blank.
  notes: Map<ItemId, Chart> = Map(),
}

pub fn Dungeon.way(self, edge: Edge) -> Way {
  is_rigged = @ledger.items.any(item => item.place == :fixed(edge))
  match @passages.get(edge) else :wall {
    :door if is_rigged => :wedged_door
    :shaft if is_rigged => :roped_shaft
    built => built
  }
}

pub fn Dungeon.band_at(self, spot: Spot) -> Band? { @rooms.get(spot)?.band }

test "a door or a shaft is open once the gear is fixed there" {
  (built, piece, rigged) =
    each((Way.door, gear.Gear.wedge, Way.wedged_door), (Way.shaft, gear.Gear.rope, Way.roped_shaft))
  spot = grid.rooms[0]
  edge = spot.sides()[0].edge
  var dungeon = Dungeon { passages: Map.of_pairs([(edge, built)]) }
  dungeon.ledger.add(:gear(piece), :floor(spot))
  expect dungeon.way(edge) == built

  dungeon.ledger.add(:gear(piece), :fixed(edge))
  expect dungeon.way(edge) == rigged
}
