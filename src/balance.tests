// Plays whole seasons by simple habits, to check that the game can be won and that skill matters.
// The players see only what a person would.
import ./adventurers { Adventurer, Role }
import ./game { Game, Plan }
import ./gear { Gear, Kit }
import ./grid
import ./leader { Orders }

// Sends whoever is first at the tavern, with the opening day's gear and no route.
fn idle_plan(shop: Game) -> Plan {
  Plan {
    party: shop.tavern.first_items(3).map(person => person.name),
    kit: Map.of_pairs([(:torch, 2), (:rope, 1)]),
  }
}

fn fittest(shop: Game, role: Role, count: Size) -> List<Adventurer> {
  fit = shop.tavern.filter(
    person => person.role == role and person.health + 4 >= person.full_health()
  )
  copy fit.sorted_by(person => -person.health).first_items(count)
}

// Arms the fittest, and sends them to the best prize on the map that isn't too well guarded.
pub fn careful_plan(shop: Game) -> Plan {
  party = fittest(shop, :fighter, 2) + fittest(shop, :scout, 1) + fittest(shop, :porter, 1)
  var kit = Kit(), room = party.sum(person => person.role.slots) - 2
  wishes: List<(Gear, Int)> = [
    (:torch, min(2 + shop.day / 3, 6)),
    (:rope, 1),
    (:sword, 2),
    (:salve, 2),
    (:shield, 2),
    (:rope, 1),
    (:salve, 2),
    (:wedge, 1),
  ]
  for (piece, count) in wishes {
    for _ in 0..count {
      var more = copy kit
      more.get_or_insert(piece, 0) += 1
      if room > 0 and shop.cost(shop.shortfall(more)) <= shop.gold {
        kit = more
        room -= 1
      }
    }
  }

  might = party.sum(person => person.health) * party.sum(person => person.damage() + 1)
  prizes = grid.rooms.filter(spot => worth(shop, spot) > 0 or shop.map.band(spot) is not none)
  prize = prizes.max_by(spot => {
    danger = shop.map.band(spot)?.might() else 0
    if danger <= might { worth(shop, spot) + 10 * spot.level } else { -danger }
  })

  orders = Orders { route: if prize is some(spot) { [spot] } else { [] } }
  Plan { party: party.map(person => person.name), kit, orders }
}

fn worth(shop: Game, spot: grid.Spot) -> Int {
  (shop.map.floor(spot)?.things else []).sum(thing => thing.worth())
}

// A day is spent waiting if the plan can't be paid for, or is refused.
fn play(seed: Int, plan_for: fn(Game) -> Plan) -> Game {
  var shop = Game(seed)
  while shop.ending() is none {
    plan = plan_for(shop)
    {
      shop.buy(shop.shortfall(plan.kit))
      shop.send(plan)
    } catch _ {}

    if shop.ending() is none { shop.end_day() }
  }

  shop
}

test "careful play wins about half of the time, and idle play doesn't" {
  set_time_limit(120s)
  careful = List.filled_by(30, seed => play(seed, careful_plan))
  expect 9 <= careful.count(shop => shop.ending() == :bought_deed) <= 21
  expect careful.sum(shop => shop.losses.size) >= careful.size
  for seed in 0..10 { expect play(seed, idle_plan).ending() == :out_of_time }
}
