// The things that can be carried, and the ledger of where each one really is.
import ./grid { Edge, Spot }

pub table Gear | plural: Str | price: Size | purpose: Str {
  torch        | "torches"   | 2           | "burns for 8 turns; nothing is found in the dark"
  rope         | "ropes"     | 10          | "opens a shaft, and is left hanging"
  wedge        | "wedges"    | 2           | "holds a door open, for monsters too"
  salve        | "salves"    | 8           | "heals 5"
  sword        | "swords"    | 24          | "adds 2 to its bearer's blows"
  shield       | "shields"   | 20          | "takes 1 off the blows at its bearer"
  notebook     | "notebooks" | 6           | "forgets nothing, and outlives its writer"
}

pub data Treasure { name: Text, value: Size }

// A parcel is known by the room that it's for.
pub type Thing = gear(Gear) | treasure(Treasure) | parcel(Spot)

// What a thing would fetch, or cost to replace.
pub fn Thing.worth(self) -> Size {
  match self {
    :gear(gear) => gear.price
    :treasure(treasure) => treasure.value
    :parcel(_) => 0
  }
}

// A pack is known by its bearer's position in the party that's underground.
pub type Place = shelf | pack(Size) | floor(Spot) | fixed(Edge) | used_up | sold | sent_back

// `was_carried` is whether it has ever been in a party's pack.
pub data Item { thing: Thing, place: Place, was_carried: Bool }

// Whether it's where a party left it. All but treasure came down with a party.
pub spec fn Item.is_left(self) -> Bool {
  @place is :fixed(_) or (@place is :floor(_) and (@was_carried or @thing is not :treasure(_)))
}

// Whether it's a parcel that lies in the room that it's for.
pub fn Item.is_delivered(self) -> Bool { @thing is :parcel(room) and @place == :floor(room) }

// Whether it's treasure that no party has ever picked up.
fn Item.is_untouched_treasure(self) -> Bool { @thing is :treasure(_) and not @was_carried }

// An item's position in the ledger, which never changes.
pub type ItemId = Size

table can_move(thing: Thing, from: Place, to: Place) -> Bool {
  :gear(_) or :parcel(_)         | :shelf    | :pack(_)   => true
  :gear(_) or :parcel(_)         | :pack(_)  | :shelf     => true
  :treasure(_)                   | :pack(_)  | :sold      => true
  :parcel(_)                     | :shelf    | :sent_back => true
  :gear(:torch) or :gear(:salve) | :pack(_)  | :used_up   => true
  :gear(:rope) or :gear(:wedge)  | :pack(_)  | :fixed(_)  => true
  _                              | :pack(_)  | :floor(_)  => true
  _                              | :floor(_) | :pack(_)   => true
  _                              | _         | _          => false
}

// Every item that there has ever been. Nothing else records where an item is, so it can't be in two
// places.
pub type Ledger { pub readonly items: List<Item> = [] }
  claim every method { loses_nothing(old @items, @items) }

  // An item counts as carried from the moment that it's first in a pack, and ever after.
  claim every item in @items { item.was_carried or item.place is not :pack(_) }
  claim every method {
    every id, was in old @items {
      @items.get(id)?.was_carried == (was.was_carried or @items.get(id)?.place is some(:pack(_)))
    }
  }

  // What a party leaves stays there, unless it goes from a floor straight into a pack.
  claim every method {
    every id, was in old @items {
      if was.is_left() {
        @items.get(id) == was
          or (was.place is :floor(_) and @items.get(id)?.place is some(:pack(_)))
      }
    }
  }

  // A parcel never leaves the room that it's for.
  claim every method {
    every id, was in old @items {
      if was.is_delivered() { @items.get(id) == was }
    }
  }

spec fn loses_nothing(before: [Item], after: [Item]) -> Bool {
  before.size <= after.size and every id in 0..before.size { may_become(before[id], after[id]) }
}

// An item stays what it is. It's only gone if it's a torch or a salve that somebody used, treasure
// that somebody brought home, or a parcel that was sent back, and then it's gone for good.
spec fn may_become(before: Item, after: Item) -> Bool {
  after.thing == before.thing
    and (after.place == before.place or match after.place {
      :used_up => before.place is :pack(_) and before.thing is :gear(:torch) | :gear(:salve)
      :sold => before.place is :pack(_) and before.thing is :treasure(_)
      :sent_back => before.place == :shelf and before.thing is :parcel(_)
      else => before.place is not :used_up | :sold | :sent_back
    })
}

// The same over any number of moves, in which an item may be picked up and then used or sold. A
// rope or a wedge that's fixed is there for good, and so is a parcel that's delivered.
pub spec fn Ledger.accounts_for(self, earlier: Ledger) -> Bool {
  earlier.items.size <= @items.size
    and every id, was in earlier.items { may_end_as(was, @items[id]) }
}

spec fn may_end_as(was: Item, now: Item) -> Bool {
  now.thing == was.thing
    and (now.was_carried or not was.was_carried)
    and (now.place == was.place
      or (was.place is not :used_up | :sold | :sent_back | :fixed(_)
        and not was.is_delivered()
        and match now.place {
          :used_up => now.thing is :gear(:torch) | :gear(:salve)
          :sold => now.thing is :treasure(_)
          :sent_back => now.thing is :parcel(_)
          else => true
        }))
}

// Whether all that parties had left is still exactly where it was.
pub spec fn Ledger.keeps_what_was_left(self, earlier: Ledger) -> Bool {
  every id, was in earlier.items {
    if was.is_left() { @items.get(id) == was }
  }
}

pub spec fn Ledger.sends_nothing_back(self, earlier: Ledger) -> Bool {
  every id, item in @items {
    if item.place == :sent_back { earlier.items.get(id)?.place == :sent_back }
  }
}

pub spec fn Ledger.has_empty_packs(self) -> Bool {
  every item in @items { item.place is not :pack(_) }
}

pub fn Ledger.new() -> Ledger { Ledger {} }

pub fn Ledger.add(edit self, thing: Thing, place: Place) {
  claim @items == old @items + [Item { thing, place, was_carried: place is :pack(_) }]

  @items.push(Item { thing, place, was_carried: place is :pack(_) })
}

pub fn Ledger.move(edit self, id: ItemId, to: Place) {
  require id < @items.size and can_move(@items[id].thing, @items[id].place, to)
  proved require to is not :pack(_) or not @items[id].is_delivered()
  claim @items.size == old @items.size and @items[id].place == to
  claim every other in 0..@items.size { other == id or @items[other] == (old @items)[other] }

  @items[id].place = to
  if to is :pack(_) { @items[id].was_carried = true }
}

// Moves whatever is in a pack to the floor of a room.
pub fn Ledger.spill(edit self, from: Place, room: Spot) {
  require from is :pack(_)
  claim @items.size == old @items.size
  claim every id in 0..@items.size {
    @items[id].place
      == if (old @items)[id].place == from { :floor(room) } else { (old @items)[id].place }
  }

  for edit item in @items {
    if item.place == from { item.place = :floor(room) }
  }
}

// Moves the treasure that no party has ever picked up from one room's floor to another's.
pub fn Ledger.carry_off(edit self, from: Spot, to: Spot) {
  claim @items.size == old @items.size
  claim every id, was in old @items {
    @items[id]
      == if was.place == :floor(from) and not was.is_left() {
        Item { ..was, place: :floor(to) }
      } else {
        was
      }
  }

  for edit item in @items {
    if item.place == :floor(from) and item.is_untouched_treasure() { item.place = :floor(to) }
  }
}

pub fn Ledger.ids_at(self, place: Place) -> List<ItemId> { @ids_where(item => item.place == place) }

pub fn Ledger.ids_where(self, matches: fn(Item) -> Bool) -> List<ItemId> {
  claim every id in result { id < @items.size and matches(@items[id]) }

  var ids = List<ItemId>()
  for id, item in @items {
    if matches(item) { ids.push(id) }
  }

  ids
}

pub fn Ledger.things_at(self, place: Place) -> List<Thing> {
  @items.filter(item => item.place == place).map(item => item.thing)
}

// The parcels that the next party will take.
pub fn Ledger.parcels_on_shelf(self) -> List<ItemId> {
  @ids_where(item => item.thing is :parcel(_) and item.place == :shelf)
}

pub fn Ledger.count(self, gear: Gear, place: Place) -> Size {
  @items.count(item => item.thing == :gear(gear) and item.place == place)
}

pub fn Ledger.find(self, gear: Gear, place: Place) -> ItemId? {
  @items.find_where(item => item.thing == :gear(gear) and item.place == place)
}

// Finds a piece of this gear in anybody's pack.
pub fn Ledger.find_carried(self, gear: Gear) -> ItemId? {
  @items.find_where(item => item.thing == :gear(gear) and item.place is :pack(_))
}

// What's in all of the party's packs together.
pub fn Ledger.carried(self) -> List<Thing> {
  @items.filter(item => item.place is :pack(_)).map(item => item.thing)
}

test "a dropped pack lies where it fell, and other packs are left alone" {
  room = grid.rooms[3]
  var ledger = Ledger {}
  ledger.add(:gear(:rope), :pack(0))
  ledger.add(:gear(:torch), :pack(1))
  ledger.add(:gear(:sword), :pack(0))
  ledger.spill(:pack(0), room)
  expect ledger.things_at(:floor(room)) == [:gear(:rope), :gear(:sword)]
  expect ledger.carried() == [:gear(:torch)]
  expect ledger.find_carried(:torch) == 1 and ledger.find_carried(:rope) is none
}

expect can_move(:gear(:torch), :pack(0), :used_up)
expect not can_move(:gear(:rope), :pack(0), :used_up)
expect not can_move(:gear(:rope), :floor(grid.rooms[0]), :shelf)

// How many there are of each kind of gear.
pub type Kit = Map<Gear, Size>
