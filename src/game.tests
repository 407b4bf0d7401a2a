import ./sketches { Seed, any_orders, at, caves, trinket }

pub fn kit(pieces: List<(Gear, Size)>) -> Kit { Map.of_pairs(pieces) }

// The same game, but for the parts that are given. Other modules' tests can't reach its fields.
pub fn altered(
  take game: Game,
  day: Int? = none,
  gold: Size? = none,
  take map: Chart? = none,
  take dug: Dungeon? = none,
) -> Game {
  game.day = day else game.day
  game.gold = gold else game.gold
  game.map = map else game.map
  game.dungeon = dug else game.dungeon
  game
}

pub fn real_dungeon(game: Game) -> Dungeon { game.dungeon }

pub fn put_monsters(edit game: Game, room: Spot, band: Band?) {
  game.dungeon.rooms[room].band = band
}

// The party at the shop's door, before its first step.
pub fn outfitted(game: Game, plan: Plan) -> Expedition { game.outfit(plan) }

// Nobody dies of it.
pub fn wound_everyone(edit game: Game, edit rng: random.Rng) {
  for edit person in game.tavern { person.health -= rng.below(9) }
}

// A game whose dungeon is one room with a treasure worth 100, and these monsters.
fn one_room(band: Band?) -> Game {
  var game = Game { ..Game(1), dungeon: caves([]) }
  game.dungeon.rooms[at("C1")].band = band
  game.dungeon.ledger.add(trinket(100), :floor(at("C1")))
  game.buy(kit([(:torch, 2), (:rope, 1)]))
  game
}

pub const stroll = Plan { party: ["Hild", "Wren"], kit: kit([(:torch, 2), (:rope, 1)]) }

pub fn any_plan(game: Game, edit rng: random.Rng) -> Plan {
  party = rng.sample(game.tavern, rng.between(1, largest_party)).map(person => person.name)
  var wanted = kit([(:torch, party.size)])
  for _ in 0..rng.below(3 * party.size + 1) {
    wanted.get_or_insert(Gear.all[rng.below(Gear.all.size)], 0) += 1
  }

  Plan { party, kit: wanted, orders: any_orders(edit rng) }
}

// Plays a season by chance. Calls `check` with the game before each `send`, the expedition as it
// ended, and the game after.
pub fn each_homecoming(seed: Int, check: fn(Game, Expedition, Game)) {
  var game = Game { ..Game(seed), gold: 10_000 }, rng = random.new(seed)
  for _ in 0..season_days {
    plan = any_plan(game, edit rng)
    game.buy(game.shortfall(plan.kit))
    before = copy game
    {
      game.send(plan)
      check(before, before.descend(plan), game)
    } catch _ {
      expect game == before
    }

    game.end_day()
  }
}

test "gear costs more between the carter's visits" {
  var game = Game(1)
  game.buy(kit([(:rope, 2), (:torch, 1)]))
  expect game.gold == 38 and game.on_shelf(:rope) == 3 and game.on_shelf(:torch) == 7

  game.end_day()
  expect game.price(:rope) == 15 and game.next_carter_day() == 6
  expect game.buy(kit([(:rope, 3)])) fails :too_dear(45)
  for _ in 0..4 { game.end_day() }
  expect game.price(:rope) == 10
}

type Count = Int where 0 <= it <= 12
type Nights = Int where 0 <= it < season_days

test "a purchase delivers each piece at its price, or else changes nothing" (
  order: List<(Gear, Count)>,
  nights: Nights,
) {
  var game = Game { ..Game(1), gold: 400 }, wanted = Kit(), bill = 0
  for _ in 0..nights { game.end_day() }
  for (piece, count) in order {
    wanted.get_or_insert(piece, 0) += count
    bill += count * if game.day is 1 | 6 | 11 | 16 { piece.price } else { piece.price * 3 / 2 }
  }

  before = copy game
  if bill > 400 {
    expect game.buy(wanted) fails :too_dear(bill)
    expect game == before
    return
  }

  game.buy(wanted)
  expect game.gold == 400 - bill
  for piece in Gear.all {
    expect game.on_shelf(piece) == before.on_shelf(piece) + (wanted.get(piece) else 0)
  }
}

test "the last coin can be spent, all on one kind of gear" {
  var game = Game(1)
  game.buy(kit([(:torch, 30)]))
  expect game.gold == 0 and game.on_shelf(:torch) == 36
}

test "the shop takes its share, and gets back the gear that wasn't used" {
  var game = one_room(none)
  game.send(stroll)
  expect game.gold == 46 + 76
  expect game.on_shelf(:torch) == 1 and game.on_shelf(:rope) == 1
  expect game.map.chamber(at("C1")) is not none
  expect game.tavern.map(person => person.experience) == [0, 1, 0, 1, 0, 0]
}

test "a lost party brings no news and no gold, and newcomers take its place" {
  var game = one_room(Band.of(:wyrm, 3))
  game.send(Plan { ..stroll, orders: Orders { rule: [] } })
  expect game.reports[0].account is none and game.map.sightings.is_empty() and game.gold == 46
  expect game.on_shelf(:rope) == 0 and game.losses.all(loss => not loss.was_seen_to_die)

  for _ in 0..3 { game.end_day() }
  expect game.tavern.size == 6
  expect Set.of(game.tavern[4..].map(person => person.role)) == Set.of([Role.fighter, Role.scout])
}

test "when the scout dies and the fighter lives, what the scout glimpsed stays off the map" {
  var glimpses_lost = 0
  for seed in 0..40 {
    var game = Game { ..Game(seed), dungeon: caves([("C1-D1", :tunnel), ("B1-C1", :door)]) }
    game.dungeon.rooms[at("B1")].band = Band.of(:ghoul, 1)
    game.tavern[3].health = 1
    game.buy(kit([(:torch, 2), (:rope, 1)]))
    plan = Plan { ..stroll, orders: Orders { route: [at("B1")], rule: [:deaths(1)] } }
    was_glimpsed = game.descend(plan).leader.known.has(:name(at("D1")))
    game.send(plan)
    if was_glimpsed and game.losses.map(loss => loss.person.name) == ["Wren"] {
      expect game.map.has(:name(at("C1"))) and not game.map.has(:name(at("D1")))
      glimpses_lost += 1
    }
  }

  expect glimpses_lost > 0
}

test "monsters move into a room that a party has cleared, and into no other" {
  (band, has_newcomers): (Band?, Bool) = each((Band.of(:rat, 1), true), (none, false))
  var game = one_room(band)
  game.send(stroll)
  expect game.dungeon.band_at(at("C1")) is none

  while game.ending() is none { game.end_day() }
  expect grid.rooms.filter(room => game.dungeon.band_at(room) is not none)
    == if has_newcomers { [at("C1")] } else { [] }
}

test "the deed's exact price wins, even on the last day" {
  day = each(1, season_days)
  expect Game { ..Game(1), day, gold: 999 }.ending() is none
  expect Game { ..Game(1), day, gold: 1000 }.ending() == :bought_deed
}

test "the report names the monsters that were left alive" {
  var game = one_room(Band.of(:rat, 1))
  game.send(Plan { ..stroll, orders: Orders { rule: [:monsters] } })
  expect game.reports[0].account?.monsters == [(at("C1"), Band.of(:rat, 1))]
}

test "there are names enough, even if everyone who goes down is lost" {
  var game = one_room(Band.of(:wyrm, 9))
  while game.ending() is none {
    party = game.tavern.first_items(4).map(person => person.name)
    orders = Orders { route: [at("C1")], rule: [] }
    if not party.is_empty() { game.send(Plan { party, orders }) }
    game.end_day()
  }

  expect game.ending() == :out_of_time and game.losses.size == names.size
}

// Everything on the old map, in a survivor's memory or in a notebook that a survivor carries.
fn all_news(before: Game, trip: Expedition) -> List<Sighting> {
  var news = before.map.sightings.values()
  for who, member in trip.members {
    if member.person.health == 0 { continue }
    news.append(member.memory.sightings.values())
    for id in trip.dungeon.ledger.ids_at(:pack(who)) {
      if trip.dungeon.notes.get(id) is some(pages) { news.append(pages.sightings.values()) }
    }
  }

  news
}

test "the map holds the latest of all the news that came home, and no other" (seed: Seed) {
  set_time_limit(120s)
  each_homecoming(seed, (before, trip, after) => {
    news = all_news(before, trip)
    for sighting in news {
      kept = after.map.sightings[sighting.fact.subject()].when
      expect (kept.day, kept.order) >= (sighting.when.day, sighting.when.order)
    }

    expect after.map.sightings.all((_, sighting) => news.has(sighting))
  })
}

test "the shop is paid for the treasure that's sold, and its report says so" (seed: Seed) {
  set_time_limit(120s)
  each_homecoming(seed, (before, trip, after) => {
    sales = after.sales() - before.sales()
    expect after.gold - before.gold == sales * [88, 76, 64, 52][trip.members.size - 1] / 100

    report = after.reports[before.reports.size]
    expect (report.account is none) == trip.members.all(member => member.person.health == 0)
    if report.account is some(account) {
      expect account.share == after.gold - before.gold
      expect account.haul.sum(treasure => treasure.value) == sales
    }
  })
}

fn Game.sales(self) -> Int { @dungeon.ledger.things_at(:sold).sum(thing => thing.worth()) }

test "passages, traps and the dead stay where they are, all season" (seed: Seed) {
  set_time_limit(120s)
  dug = Game(seed).dungeon
  each_homecoming(seed, (before, _, after) => {
    expect after.dungeon.passages == dug.passages
    var bodies = List<Text>()
    for spot, room in after.dungeon.rooms {
      expect room.chamber == dug.rooms[spot].chamber and room.has_trap == dug.rooms[spot].has_trap
      expect before.dungeon.rooms[spot].bodies.all(name => room.bodies.has(name))
      bodies.extend(room.bodies)
    }

    expect bodies.sorted() == after.losses.map(loss => loss.person.name).sorted()
  })
}

test "survivors keep their wounds and heal 3 a night, and the dead never return" (seed: Seed) {
  set_time_limit(120s)
  each_homecoming(seed, (before, trip, after) => {
    depths = trip.events.filter_map(event => if event is :entered(side, _) {
      side.beyond.level
    } else {
      none
    })

    tavern = before.tavern.filter_map(person => {
      member =
        trip.members.first_where(member => member.person.name == person.name) else return person
      if member.person.health == 0 { return none }
      Adventurer {
        ..person,
        health: member.person.health,
        experience: person.experience + (depths.max() else 0),
      }
    })

    expect after.tavern == tavern

    var morning = copy after
    morning.end_day()
    for seat, person in tavern {
      expect morning.tavern[seat].health == min(person.health + 3, person.full_health())
    }

    has_newcomer = tavern.size < 6 and morning.day % 2 == 0
    expect morning.tavern.size == tavern.size + if has_newcomer { 1 } else { 0 }
  })
}
