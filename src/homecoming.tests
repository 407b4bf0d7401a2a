// What a party's return, or its loss, does to the map, the till and the tavern.
import ./session { Session, dusk, play, say }
import ./sketches { Seed, at, caves, unwrapped }

test "the shop takes its share, and gets back the gear that wasn't used" {
  var game = one_room(none)
  game.send(stroll)
  expect game.gold == 46 + 76
  expect game.on_shelf(:torch) == 1 and game.on_shelf(:rope) == 1
  expect game.map.chamber(at("C1")) is not none
  expect game.tavern.map(person => person.experience) == [0, 1, 0, 1, 0, 0]
}

test "a lost party brings no news and no gold, and newcomers take its place" {
  var game = one_room(Band.of(:wyrm, 3))
  game.send(Plan { ..stroll, orders: Orders { rule: [] } })
  expect game.reports[0].account is none and game.map.sightings.is_empty() and game.gold == 46
  expect game.on_shelf(:rope) == 0 and game.losses.all(loss => not loss.was_seen_to_die)

  for _ in 0..3 { game.end_day() }
  expect game.tavern.size == 6
  expect Set.of(game.tavern[4..].map(person => person.role)) == Set.of([Role.fighter, Role.scout])
}

test "after a lost party, the plan has nobody in it and the shop lists the missing" {
  var talk = Session(3)
  reply = play(edit talk, ["party jory", "pack 2 torches sword", "buy", "retreat never", "send"])
  expect reply.contains("Nobody comes back.\n\n=== Day 2 of 20. You have 36 of the 1000 gold.\n")
  expect unwrapped(reply).contains("Aldous the scout 10/10 Party nobody Pack ")
  expect say(edit talk, "send") == "Nobody is in the party. Name who goes, or wait for a day."
  expect say(edit talk, "shop").ends_with("\nLost: Jory (missing since day 1).")
}

test "a death is told in the report, listed in the shop and remembered at the season's end" {
  var talk = Session(604)
  report = dusk(say(edit talk, "send")).lines().map(row => Text(row))
  expect report[1] == "Only Hild and Wren come back. Hild tells you:"
  expect report.last() == "Seen, and still down there: 4 rats in D1 and 3 goblins in C2."
  expect say(edit talk, "shop").ends_with("\nLost: Brannoc (dead in D1, day 1).")

  expect unwrapped(play(edit talk, List.filled(19, "wait"))).ends_with(
    "=== The season is over. You have 60 of the 1000 gold that you needed, and a stranger is "
      + "measuring your shelves. You sent 1 party, and mapped 5 of the 30 rooms. You think of "
      + "Brannoc, still down there."
  )
  expect talk.is_over()
}

test "when the scout dies and the fighter lives, what the scout glimpsed stays off the map" {
  var glimpses_lost = 0
  for seed in 0..40 {
    var game = Game { ..Game(seed), dungeon: caves([("C1-D1", :tunnel), ("B1-C1", :door)]) }
    game.dungeon.rooms[at("B1")].band = Band.of(:ghoul, 1)
    game.tavern[3].health = 1
    game.buy(kit([(:torch, 2), (:rope, 1)]))
    plan = Plan { ..stroll, orders: Orders { route: [at("B1")], rule: [:deaths(1)] } }
    was_glimpsed = game.descend(plan).leader.known.has(:name(at("D1")))
    game.send(plan)
    if was_glimpsed and game.losses.map(loss => loss.person.name) == ["Wren"] {
      expect game.map.has(:name(at("C1"))) and not game.map.has(:name(at("D1")))
      glimpses_lost += 1
    }
  }

  expect glimpses_lost > 0
}

test "the report names the monsters that were left alive" {
  var game = one_room(Band.of(:rat, 1))
  game.send(Plan { ..stroll, orders: Orders { rule: [:monsters] } })
  expect game.reports[0].account?.monsters == [(at("C1"), Band.of(:rat, 1))]
}

// The tests below play whole seasons by chance, and judge each day by the real dungeon.

// Everything on the old map, in a survivor's memory or in a notebook that a survivor carries.
fn all_news(before: Game, trip: Expedition) -> List<Sighting> {
  var news = before.map.sightings.values()
  for who, member in trip.members {
    if member.person.health == 0 { continue }
    news.append(member.memory.sightings.values())
    for id in trip.dungeon.ledger.ids_at(:pack(who)) {
      if trip.dungeon.notes.get(id) is some(pages) { news.append(pages.sightings.values()) }
    }
  }

  news
}

test "the map holds the latest of all the news that came home, and no other" (seed: Seed) {
  set_time_limit(120s)
  each_homecoming(seed, (before, trip, after) => {
    news = all_news(before, trip)
    for sighting in news {
      kept = after.map.sightings[sighting.fact.subject()].when
      expect (kept.day, kept.order) >= (sighting.when.day, sighting.when.order)
    }

    expect after.map.sightings.all((_, sighting) => news.has(sighting))
  })
}

fn Game.sales(self) -> Int { @dungeon.ledger.things_at(:sold).sum(thing => thing.worth()) }

test "the shop is paid for the treasure that's sold, and its report says so" (seed: Seed) {
  set_time_limit(120s)
  each_homecoming(seed, (before, trip, after) => {
    sales = after.sales() - before.sales()
    expect after.gold - before.gold == sales * [88, 76, 64, 52][trip.members.size - 1] / 100

    report = after.reports[before.reports.size]
    expect (report.account is none) == trip.members.all(member => member.person.health == 0)
    if report.account is some(account) {
      expect account.earnings.share == after.gold - before.gold
      expect account.earnings.haul.sum(treasure => treasure.value) == sales
    }
  })
}

test "survivors keep their wounds and heal 3 a night, and the dead never return" (seed: Seed) {
  set_time_limit(120s)
  each_homecoming(seed, (before, trip, after) => {
    depths = trip.events.filter_map(event => if event is :entered(side, _) {
      side.beyond.level
    } else {
      none
    })

    tavern = before.tavern.filter_map(person => {
      member =
        trip.members.first_where(member => member.person.name == person.name) else return person
      if member.person.health == 0 { return none }
      Adventurer {
        ..person,
        health: member.person.health,
        experience: person.experience + (depths.max() else 0),
      }
    })

    expect after.tavern == tavern

    var morning = copy after
    morning.end_day()
    for seat, person in tavern {
      expect morning.tavern[seat].health == min(person.health + 3, person.full_health())
    }

    has_newcomer = tavern.size < 6 and morning.day % 2 == 0
    expect morning.tavern.size == tavern.size + if has_newcomer { 1 } else { 0 }
  })
}
