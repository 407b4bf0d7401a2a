// A season at the shop. The real dungeon is private to this module, and what's public is only what
// the shopkeeper knows.
part sending, homecoming

import random
import ./adventurers { Adventurer, Role }
import ./chart { Chart, Sighting, Subject }
import ./digging
import ./dungeon { Dungeon }
import ./expedition { Event, Expedition }
import ./gear { Gear, Item, Kit, Thing, Treasure }
import ./grid { Spot }
import ./jobs { Board, Job, Kind }
import ./leader { Leader, Orders, Reason }
import ./retreat { Condition }
import ./scenery { Band }
import ./wandering

pub const season_days = 20
pub const deed_price = 1000
const starting_gold = 60
const carter_interval = 5
const first_stock: List<(Gear, Int)> = [(:torch, 6), (:rope, 1), (:wedge, 2), (:notebook, 1)]
const first_roles: List<Role> = [:fighter, :fighter, :fighter, :scout, :scout, :porter]

// There are enough for the first six, and for a newcomer on every second day of the season.
const names = [
  "Brannoc", "Hild", "Osric", "Wren", "Jory", "Tilda", "Aldous", "Cerys", "Dunstan", "Edda",
  "Fitch", "Gwyn", "Ingram", "Kestrel", "Lott", "Maud",
]

// Each holds all that it takes to explain it to the player.
pub type Refusal =
  | too_dear(cost: Int, gold: Int)
  | no_party
  | party_too_large
  | not_at_tavern(Text)
  | named_twice(Text)
  | not_on_shelf(Kit)
  | too_heavy(load: Int, slots: Int)
  | rule_already_met(Condition)
  | no_torch_to_explore
  | no_way_along_route
  | nowhere_to_go
  | no_such_job(Kind)
  | already_accepted(Kind)

// Someone who went down and didn't come back.
pub data Loss { person: Adventurer, day: Int, was_seen_to_die: Bool }

pub type Ending = bought_deed | out_of_time

pub type Game {
  pub readonly seed: Int,
  pub readonly day: Int = 1,
  pub readonly gold: Size = starting_gold,
  pub readonly map: Chart = Chart(),
  pub readonly tavern: List<Adventurer>,
  pub readonly losses: List<Loss> = [],
  pub readonly reports: List<Report> = [],
  pub readonly board: Board = Board(),
  dungeon: Dungeon,
}
  // Only an expedition changes the map, or what's in a notebook.
  claim every method except [send, welcome] { identical(@map, old @map) }
  claim every method except [send, welcome] { identical(@dungeon.notes, old @dungeon.notes) }

  // Only a purchase, a deposit or a homecoming changes the till.
  claim every method except [accept, buy, send, welcome] { @gold == old @gold }

  // Apart from purchases and shares, the till follows the board, so no job pays twice.
  claim every method except [buy, send, welcome] {
    @gold - @board.balance() == old @gold - (old @board).balance()
  }

  // Jobs are only posted in the morning, accepted by the player and settled at a homecoming.
  claim every method except [accept, end_day, send, welcome] { @board.jobs == old @board.jobs }

  // A parcel only goes back to its sender overnight.
  claim every method except [end_day, send_back_parcels, welcome] {
    @dungeon.ledger.sends_nothing_back(old @dungeon.ledger)
  }

  // Nothing is lost, whatever the day brings, or left behind in the pack of a party that's gone.
  claim every method except [welcome] { @dungeon.ledger.accounts_for(old @dungeon.ledger) }
  claim @dungeon.ledger.has_empty_packs()

  // What a party leaves underground stays there while no other is down.
  claim every method except [send, welcome] {
    @dungeon.ledger.keeps_what_was_left(old @dungeon.ledger)
  }

pub fn Game.new(seed: Int) -> Game {
  claim result.map.sightings.size == 0 and result.dungeon.notes.size == 0
  claim result.board.jobs.size == 0

  var rng = random.stream(seed, 0)
  var dug = digging.dig(edit rng)
  for (piece, count) in first_stock {
    for _ in 0..count { dug.ledger.add(:gear(piece), :shelf) }
  }

  tavern = List.filled_by(first_roles.size, nth => Adventurer(names[nth], first_roles[nth]))
  Game { seed, tavern, dungeon: dug }
}

pub fn Game.ending(self) -> Ending? {
  if @gold >= deed_price { :bought_deed } else if @day > season_days { :out_of_time } else { none }
}

pub fn Game.on_shelf(self, piece: Gear) -> Size { @dungeon.ledger.count(piece, :shelf) }

// The parcels on the shelf, which any party that's sent will take.
pub fn Game.parcels(self) -> List<Thing> {
  @dungeon.ledger.parcels_on_shelf().map(id => @dungeon.ledger.items[id].thing)
}

// What the shelf lacks of this kit.
pub fn Game.shortfall(self, kit: Kit) -> Kit {
  claim every piece: Gear {
    (result.get(piece) else 0) == max((kit.get(piece) else 0) - @on_shelf(piece), 0)
  }

  var lacking = Kit()
  for piece, count in kit {
    if count > @on_shelf(piece) { lacking[piece] = count - @on_shelf(piece) }
  }

  lacking
}

// Today, if the carter is here.
pub fn Game.next_carter_day(self) -> Int { @day + (1 - @day).floor_mod(carter_interval) }

// Between the carter's visits, a runner fetches gear from town for half as much again.
pub fn Game.price(self, piece: Gear) -> Size {
  claim result == if @day.floor_mod(5) == 1 { piece.price } else { (3 * piece.price + 1) / 2 }

  if @next_carter_day() == @day { piece.price } else { (piece.price * 3).ceil_div(2) }
}

pub fn Game.cost(self, kit: Kit) -> Int {
  claim result
    == Gear.all.sum(piece => if kit.get(piece) is some(count) { count * @price(piece) } else { 0 })

  Gear.all.sum(piece => (kit.get(piece) else 0) * @price(piece))
}

pub fn Game.buy(edit self, kit: Kit) {
  claim fails == ((old self).cost(kit) > old @gold)
  claim if fails { identical(self, old self) } else { @gold == old @gold - (old self).cost(kit) }

  // The shelf gains what was paid for, and nothing else is added or moved.
  claim if succeeds {
    every piece: Gear {
      @on_shelf(piece) == (old self).on_shelf(piece) + (kit.get(piece) else 0)
    }
  }

  claim (old @dungeon.ledger.items).is_prefix_of(@dungeon.ledger.items)
  claim every item in @dungeon.ledger.items[old @dungeon.ledger.items.size..] {
    item.thing is :gear(_) and item.place == :shelf
  }

  cost = @cost(kit)
  if cost > @gold { fail Refusal.too_dear(cost, @gold) }
  @gold -= cost
  for piece, count in kit {
    invariant every kind: Gear {
      @on_shelf(kind)
        == (old self).on_shelf(kind) + if _rest.has(kind) { 0 } else { kit.get(kind) else 0 }
    }

    spec before = self
    for added in 0..count {
      invariant every kind: Gear {
        @on_shelf(kind) == before.on_shelf(kind) + if kind == piece { added } else { 0 }
      }

      @dungeon.ledger.add(:gear(piece), :shelf)
    }
  }
}

// Pays the deposit on the open job of this kind, and returns that job.
pub fn Game.accept(edit self, kind: Kind) -> Job {
  claim succeeds
    == ((old @board).find_open(kind, old @day) is some(nth)
      and (old @board.jobs)[nth].accepted_on is none
      and (old @board.jobs)[nth].deposit() <= old @gold)
  claim if fails { identical(self, old self) } else { @gold == old @gold - result.deposit() }
  claim if succeeds {
    result.kind == kind
      and result.accepted_on == @day
      and @day <= result.last_day
      and @board.jobs.has(result)
  }

  // A parcel job puts its one parcel on the shelf, and nothing else is added or moved.
  claim if succeeds {
    parcel = Item { thing: :parcel(result.room), place: :shelf, was_carried: false }
    @dungeon.ledger.items == old @dungeon.ledger.items + if kind == :parcel { [parcel] } else { [] }
  }

  nth = @board.find_open(kind, @day) else fail Refusal.no_such_job(kind)
  job = @board.jobs[nth]
  if job.accepted_on is not none { fail Refusal.already_accepted(kind) }
  if job.deposit() > @gold { fail Refusal.too_dear(job.deposit(), @gold) }
  @gold -= job.deposit()
  if kind == :parcel { @dungeon.ledger.add(:parcel(job.room), :shelf) }
  @board.accept(nth, @day)
  @board.jobs[nth]
}

// Every second morning, a newcomer takes the place of somebody who was lost.
pub fn Game.end_day(edit self) {
  require @day <= season_days
  claim @gold == old @gold and @day == old @day + 1
  claim @board.has_posted(old @board, @map, @day)
  claim every id, was in old @dungeon.ledger.items {
    now = @dungeon.ledger.items[id]
    if is_late(was, old @board, @day) {
      now == Item { ..was, place: :sent_back }
    } else {
      now == was or wandering.is_carried_off(was, now, old @dungeon, @dungeon)
    }
  }

  claim wandering.only_treasure_turns_up(old @dungeon, @dungeon)

  var rng = random.stream(@seed, 2 * @day)
  wandering.pass_night(edit @dungeon, edit rng)
  for edit person in @tavern { person.sleep() }
  @day += 1
  if @day % 2 == 0 and @tavern.size < first_roles.size {
    arrivals = @tavern.size + @losses.size
    @tavern.push(Adventurer(names[arrivals], @losses[arrivals - first_roles.size].person.role))
  }

  @send_back_parcels()
  @board.post(@map, @day)
}

// Whether it's a parcel on the shelf whose job was accepted, and has run out undone.
spec fn is_late(item: Item, board: Board, day: Int) -> Bool {
  item.place == :shelf and any job in board.jobs {
    job.kind == :parcel
      and item.thing == :parcel(job.room)
      and job.accepted_on is not none
      and not job.is_done
      and job.last_day < day
  }
}

// A day ends with any homecoming, so a late parcel that's brought home goes back before another
// party can take it.
fn Game.send_back_parcels(edit self) {
  claim identical(self, Game {
    ..old self,
    dungeon: Dungeon { ..old @dungeon, ledger: @dungeon.ledger },
  })

  claim @dungeon.ledger.items.size == old @dungeon.ledger.items.size
  claim every id, was in old @dungeon.ledger.items {
    @dungeon.ledger.items[id]
      == if is_late(was, @board, @day) { Item { ..was, place: :sent_back } } else { was }
  }

  for id, item in copy @dungeon.ledger.items {
    invariant every other, was in old @dungeon.ledger.items {
      @dungeon.ledger.items[other]
        == if other < id and is_late(was, @board, @day) {
          Item { ..was, place: :sent_back }
        } else {
          was
        }
    }

    if item.thing is :parcel(room) and item.place == :shelf and @board.is_parcel_late(room, @day) {
      @dungeon.ledger.move(id, :sent_back)
    }
  }
}
