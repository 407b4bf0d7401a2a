// Picking things up, delivering parcels, and bringing the rest home.
part of expedition

// `instead_of` is what has to be put down to make room.
data Pickup { id: ItemId, bearer: Size, instead_of: ItemId? = none }

// How much the party wants a thing. A lost notebook comes before any treasure. A parcel is worth
// nothing, so it comes last, and nothing is put down to make room for it.
fn appeal(thing: Thing) -> Int {
  if thing == :gear(:notebook) { Int.max_value() } else { thing.worth() }
}

// The party won't part with its light, its arms, its ropes or a parcel for any treasure.
fn is_expendable(thing: Thing) -> Bool { thing is :treasure(_) | :gear(:wedge) | :gear(:salve) }

spec fn Expedition.can_make(self, pickup: Pickup) -> Bool {
  is_living(@members, pickup.bearer)
    and @dungeon.ledger.items.get(pickup.id)?.place == :floor(@leader.spot)
    and @dungeon.ledger.items.get(pickup.id)?.thing != :parcel(@leader.spot)
    and if pickup.instead_of is some(spare) {
      @dungeon.ledger.items.get(spare)?.place is some(:pack(_))
    }
}

// Things are only picked up or put down by a light, and with no monsters in the room.
fn Expedition.is_at_ease(self) -> Bool { @is_lit and @dungeon.band_at(@leader.spot) is none }

spec fn Expedition.can_deliver(self, id: Int) -> Bool {
  @is_lit
    and @dungeon.band_at(@leader.spot) is none
    and @dungeon.ledger.items.get(id) is some(item)
    and item.thing == :parcel(@leader.spot)
    and item.place is :pack(_)
}

// Whether this item is now on the room's floor, and no other has moved.
spec fn Expedition.only_delivers(self, parcel: Int, earlier: Dungeon) -> Bool {
  every id, was in earlier.ledger.items {
    @dungeon.ledger.items.get(id)?.place
      == if id == parcel { :floor(@leader.spot) } else { was.place }
  }
}

fn Expedition.next_delivery(self) -> ItemId? {
  claim if result is some(id) {
    @can_deliver(id)
  } else {
    every id in 0..@dungeon.ledger.items.size { not @can_deliver(id) }
  }

  if not @is_at_ease() { return none }
  @dungeon.ledger.items.find_where(
    item => item.thing == :parcel(@leader.spot) and item.place is :pack(_)
  )
}

fn Expedition.deliver(edit self, parcel: ItemId) {
  proved require @can_deliver(parcel)
  claim @only_delivers(parcel, old @dungeon)

  @dungeon.ledger.move(parcel, :floor(@leader.spot))
  @events.push(:delivered(@dungeon.ledger.items[parcel].thing))
  @look_at_floor(:everyone)
}

fn Expedition.next_pickup(self) -> Pickup? {
  claim if result is some(pickup) { @can_make(pickup) }

  if not @is_at_ease() { return none }
  ledger = @dungeon.ledger
  finds = ledger.ids_where(item => item.place == :floor(@leader.spot) and not item.is_delivered())
  id = try finds.max_by(id => appeal(ledger.items[id].thing))
  wanted = ledger.items[id].thing
  if @bearer_for(wanted) is some(bearer) { return Pickup { id, bearer } }

  spares = ledger.ids_where(item => item.place is :pack(_) and is_expendable(item.thing))
  least = try spares.min_by(spare => appeal(ledger.items[spare].thing))
  :pack(bearer) = ledger.items[least].place else panic("a spare is in a pack")
  if appeal(ledger.items[least].thing) >= appeal(wanted) { return none }
  Pickup { id, bearer, instead_of: least }
}

// Whether all that parties had left is still there, apart from what's gone from this room's floor
// into a pack.
spec fn Expedition.only_takes_from(self, room: Spot, earlier: Dungeon) -> Bool {
  every id, was in earlier.ledger.items {
    if was.is_left() {
      @dungeon.ledger.items.get(id) == was
        or (was.place == :floor(room) and @dungeon.ledger.items.get(id)?.place is some(:pack(_)))
    }
  }
}

fn Expedition.pick_up(edit self, pickup: Pickup) {
  proved require @can_make(pickup)
  claim @only_takes_from(@leader.spot, old @dungeon)

  if pickup.instead_of is some(spare) {
    @dungeon.ledger.move(spare, :floor(@leader.spot))
    @events.push(:left(@dungeon.ledger.items[spare].thing))
  }

  if @dungeon.notes.get(pickup.id) is some(pages) {
    @evidence = proof_only(Evidence { ..@evidence, read: @evidence.read + [pages] })
    @leader.read(pages)
    last_entry = pages.sightings.map((_, sighting) => sighting.when.day).max()
    if last_entry is some(day) and day < @day { @events.push(:found_notes(day)) }
  }

  @dungeon.ledger.move(pickup.id, :pack(pickup.bearer))
  @events.push(:took(@dungeon.ledger.items[pickup.id].thing))
  @look_at_floor(:everyone)
}

// Sells the survivors' treasure, and moves the rest of what they carry to the shelf. Returns the
// dungeon as the party left it. The notebooks that came home are blank again, so debrief the party
// first.
pub fn Expedition.unpack(self) -> Dungeon {
  claim identical(result, Dungeon { ..@dungeon, ledger: result.ledger, notes: result.notes })
  claim every id: ItemId {
    if @is_with_survivor(id) {
      not result.notes.has(id)
    } else {
      identical(result.notes.get(id), @dungeon.notes.get(id))
    }
  }

  claim result.ledger.has_empty_packs()
  claim result.ledger.items.size == @dungeon.ledger.items.size
  claim every id, item in @dungeon.ledger.items {
    result.ledger.items[id].thing == item.thing
      and result.ledger.items[id].was_carried == item.was_carried
      and result.ledger.items[id].place
        == if @is_with_survivor(id) {
          if item.thing is :treasure(_) { :sold } else { :shelf }
        } else {
          item.place
        }
  }

  var after = copy @dungeon
  for id, item in @dungeon.ledger.items {
    invariant every other, was in @dungeon.ledger.items {
      after.ledger.items[other]
        == if other < id and @is_with_survivor(other) {
          gear.Item { ..was, place: if was.thing is :treasure(_) { :sold } else { :shelf } }
        } else {
          was
        }
    }

    if not @is_with_survivor(id) { continue }
    after.ledger.move(id, if item.thing is :treasure(_) { :sold } else { :shelf })
    after.notes.swap_remove(id)
  }

  after
}

// The value of all the treasure in the survivors' packs.
pub spec fn Expedition.carried_home(self) -> Int {
  @dungeon.ledger.items.sum(item => value_carried(item, @members))
}

spec fn value_carried(item: gear.Item, members: [Member]) -> Int {
  :treasure(treasure) = item.thing else return 0
  :pack(who) = item.place else return 0
  if who < members.size and members[who].person.health > 0 { treasure.value } else { 0 }
}

// The treasure that the survivors carry.
pub fn Expedition.haul(self) -> List<Treasure> {
  claim result.sum(treasure => treasure.value) == @carried_home()
  claim every treasure in result {
    any id, item in @dungeon.ledger.items {
      @is_with_survivor(id) and item.thing == :treasure(treasure)
    }
  }

  claim every id, item in @dungeon.ledger.items {
    if @is_with_survivor(id) and item.thing is :treasure(treasure) { result.has(treasure) }
  }

  var haul = List<Treasure>()
  for id, item in @dungeon.ledger.items {
    if @is_with_survivor(id) and item.thing is :treasure(treasure) { haul.push(treasure) }
  }

  haul
}

pub fn Expedition.is_with_survivor(self, id: ItemId) -> Bool {
  claim result == any who, member in @members {
    member.person.health > 0
      and id < @dungeon.ledger.items.size
      and @dungeon.ledger.items[id].place == :pack(who)
  }

  @dungeon.ledger.items.get(id)?.place is some(:pack(who))
    and @members.get(who) is some(bearer)
    and bearer.person.health > 0
}
