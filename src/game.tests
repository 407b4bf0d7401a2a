// Buying, the nights and the season's end, after the helpers that other tests of a game share.
import ./sketches { Seed, any_orders, at, caves, trinket }

pub fn kit(pieces: List<(Gear, Size)>) -> Kit { Map.of_pairs(pieces) }

// The same game, but for the parts that are given. Other modules' tests can't reach its fields.
pub fn altered(
  take game: Game,
  day: Int? = none,
  gold: Size? = none,
  take map: Chart? = none,
  take dug: Dungeon? = none,
) -> Game {
  game.day = day else game.day
  game.gold = gold else game.gold
  game.map = map else game.map
  game.dungeon = dug else game.dungeon
  game
}

pub fn real_dungeon(game: Game) -> Dungeon { game.dungeon }

pub fn put_monsters(edit game: Game, room: Spot, band: Band?) {
  game.dungeon.rooms[room].band = band
}

// The party at the shop's door, before its first step.
pub fn outfitted(game: Game, plan: Plan) -> Expedition { game.outfit(plan) }

// Nobody dies of it.
pub fn wound_everyone(edit game: Game, edit rng: random.Rng) {
  for edit person in game.tavern { person.health -= rng.below(9) }
}

// A game whose dungeon is one room with a treasure worth 100, and these monsters.
fn one_room(band: Band?) -> Game {
  var game = Game { ..Game(1), dungeon: caves([]) }
  game.dungeon.rooms[at("C1")].band = band
  game.dungeon.ledger.add(trinket(100), :floor(at("C1")))
  game.buy(kit([(:torch, 2), (:rope, 1)]))
  game
}

pub const stroll = Plan { party: ["Hild", "Wren"], kit: kit([(:torch, 2), (:rope, 1)]) }

pub fn any_plan(game: Game, edit rng: random.Rng) -> Plan {
  party = rng.sample(game.tavern, rng.between(1, largest_party)).map(person => person.name)
  var wanted = kit([(:torch, party.size)])
  for _ in 0..rng.below(3 * party.size + 1) {
    wanted.get_or_insert(Gear.all[rng.below(Gear.all.size)], 0) += 1
  }

  Plan { party, kit: wanted, orders: any_orders(edit rng) }
}

// Plays a season by chance. Calls `check` with the game before each `send`, the expedition as it
// ended, and the game after.
pub fn each_homecoming(seed: Int, check: fn(Game, Expedition, Game)) {
  var game = Game { ..Game(seed), gold: 10_000 }, rng = random.new(seed)
  for _ in 0..season_days {
    plan = any_plan(game, edit rng)
    game.buy(game.shortfall(plan.kit))
    before = copy game
    {
      game.send(plan)
      check(before, before.descend(plan), game)
    } catch _ {
      expect game == before
    }

    game.end_day()
  }
}

test "gear costs more between the carter's visits" {
  var game = Game(1)
  game.buy(kit([(:rope, 2), (:torch, 1)]))
  expect game.gold == 38 and game.on_shelf(:rope) == 3 and game.on_shelf(:torch) == 7

  game.end_day()
  expect game.price(:rope) == 15 and game.next_carter_day() == 6
  expect game.buy(kit([(:rope, 3)])) fails :too_dear(45, 38)
  for _ in 0..4 { game.end_day() }
  expect game.price(:rope) == 10
}

type Count = Int where 0 <= it <= 12
type Nights = Int where 0 <= it < season_days

test "a purchase delivers each piece at its price, or else changes nothing" (
  order: List<(Gear, Count)>,
  nights: Nights,
) {
  var game = Game { ..Game(1), gold: 400 }, wanted = Kit(), bill = 0
  for _ in 0..nights { game.end_day() }
  for (piece, count) in order {
    wanted.get_or_insert(piece, 0) += count
    bill += count * if game.day is 1 | 6 | 11 | 16 { piece.price } else { piece.price * 3 / 2 }
  }

  before = copy game
  if bill > 400 {
    expect game.buy(wanted) fails :too_dear(bill, 400)
    expect game == before
    return
  }

  game.buy(wanted)
  expect game.gold == 400 - bill
  for piece in Gear.all {
    expect game.on_shelf(piece) == before.on_shelf(piece) + (wanted.get(piece) else 0)
  }
}

test "the last coin can be spent, all on one kind of gear" {
  var game = Game(1)
  game.buy(kit([(:torch, 30)]))
  expect game.gold == 0 and game.on_shelf(:torch) == 36
}

test "monsters move into a room that a party has cleared, and into no other" {
  (band, has_newcomers): (Band?, Bool) = each((Band.of(:rat, 1), true), (none, false))
  var game = one_room(band)
  game.send(stroll)
  expect game.dungeon.band_at(at("C1")) is none

  while game.ending() is none { game.end_day() }
  expect grid.rooms.filter(room => game.dungeon.band_at(room) is not none)
    == if has_newcomers { [at("C1")] } else { [] }
}

test "the deed's exact price wins, even on the last day" {
  day = each(1, season_days)
  expect Game { ..Game(1), day, gold: 999 }.ending() is none
  expect Game { ..Game(1), day, gold: 1000 }.ending() == :bought_deed
}

test "there are names enough, even if everyone who goes down is lost" {
  var game = one_room(Band.of(:wyrm, 9))
  while game.ending() is none {
    party = game.tavern.first_items(4).map(person => person.name)
    orders = Orders { route: [at("C1")], rule: [] }
    if not party.is_empty() { game.send(Plan { party, orders }) }
    game.end_day()
  }

  expect game.ending() == :out_of_time and game.losses.size == names.size
}

test "passages, traps and the dead stay where they are, all season" (seed: Seed) {
  set_time_limit(120s)
  dug = Game(seed).dungeon
  each_homecoming(seed, (before, _, after) => {
    expect after.dungeon.passages == dug.passages
    var bodies = List<Text>()
    for spot, room in after.dungeon.rooms {
      expect room.chamber == dug.rooms[spot].chamber and room.has_trap == dug.rooms[spot].has_trap
      expect before.dungeon.rooms[spot].bodies.all(name => room.bodies.has(name))
      bodies.extend(room.bodies)
    }

    expect bodies.sorted() == after.losses.map(loss => loss.person.name).sorted()
  })
}
