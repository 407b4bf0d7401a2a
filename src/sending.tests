// Which parties are sent, what they take, and what the player is told of those that aren't.
import ./session { Session, play, say }
import ./sketches { Seed, chart_of, monsters_in, unwrapped }
import ./wording { paragraph }

test "the first plan can be sent as it is, in any dungeon" (seed: Int) {
  var talk = Session(seed)
  expect say(edit talk, "send").starts_with("Day 1. Brannoc, Hild and Wren go down the stairs.")
}

test "the party that's sent follows the orders that were typed, in either order" {
  var talk = Session(1)
  _ = play(edit talk, each(["retreat turns 1", "route c1 e6"], ["route c1 e6", "retreat turns 1"]))
  expect say(edit talk, "send").contains("Our time was up, so we turned back.")
  expect talk.plan.orders.route.map(stop => stop.label()) == ["C1", "E6"]
}

test "a party takes just its kit from the shelf, and nothing else moves" (seed: Seed) {
  var game = Game { ..Game(seed), gold: 10_000 }, rng = random.new(seed)
  for _ in 0..2 { game.buy(any_plan(game, edit rng).kit) }
  plan = Plan { ..any_plan(game, edit rng), orders: Orders {} }
  game.buy(game.shortfall(plan.kit))
  ledger = game.outfit(plan).dungeon.ledger
  var taken = Kit()
  for id, was in game.dungeon.ledger.items {
    if ledger.items[id] == was { continue }
    expect was.place == :shelf and ledger.items[id].place is :pack(_)
    if was.thing is :gear(piece) { taken.get_or_insert(piece, 0) += 1 }
  }

  expect taken == plan.kit
}

test "a plan that can't work is refused" {
  var game = Game(1)
  light = kit([(:torch, 2)])
  expect game.send(Plan { kit: light }) fails :no_party
  expect game.send(Plan { party: names[..5].map(name => Text(name)) }) fails :party_too_large
  expect game.send(Plan { party: ["Hild", "Hild"], kit: light }) fails :named_twice("Hild")
  expect game.send(Plan { party: ["Sabe"], kit: light }) fails :not_at_tavern("Sabe")
  expect game.send(Plan { party: ["Hild"], kit: kit([(:torch, 7)]) }) fails :not_on_shelf(_)
  expect game.send(Plan { party: ["Hild"], kit: kit([(:torch, 5)]) }) fails :too_heavy(5, 4)
  expect game.send(Plan { party: ["Hild"] }) fails :rule_already_met(:light(2))
}

test "a party of five is refused, and the plan keeps the party that it had" {
  var talk = Session(1)
  expect say(edit talk, "party brannoc hild osric wren jory")
    == "The passages are too narrow for more than 4."
  expect say(edit talk, "plan").starts_with("Party    Brannoc, Hild and Wren, with room")
}

const nowhere_to_go = "They have nowhere to go that they can reach and dare to. Give them a route, "
  + "a rope or a stronger party."

const nowhere_to_search = "They know no way along your route, and have nowhere to search that they "
  + "can reach and dare to. Name a room to go through, or give them a rope or a stronger party."

test "a party that dares not search is refused, until I name a room to go through" {
  var talk = Session(32)
  expect unwrapped(play(edit talk, ["send", "pack 4 torches", "route a1 home", "send"]))
    == nowhere_to_search

  report = unwrapped(play(edit talk, ["route b1 a1 home", "send"]))
  expect report.starts_with("Day 2.") and report.contains("the Barracks")
  expect report.contains("Day 3 of 20. You have 118 of")
}

test "a party with nowhere to go is only said to need a route if it has none" (seed: Int) {
  var talk = Session(seed)
  _ = play(edit talk, ["send", "party jory", "pack 1 torch", "retreat turns 1"])
  for stop in [""] + grid.rooms.map(room => room.label()) {
    for ending in ["home", "explore"] {
      var trial = copy talk
      reply = play(edit trial, ["route {stop} {ending}", "send"])
      if trial.shop.day > talk.shop.day { continue }
      expect reply == paragraph(if stop == "" { nowhere_to_go } else { nowhere_to_search })
    }
  }
}

test "a party that's to explore is told that it needs a torch, even if it has a route" {
  var talk = Session(32)
  _ = play(edit talk, ["send", "pack nothing", "retreat never"])
  expect play(edit talk, ["route a1", "send"]) == "They can't explore without a torch."
  expect play(edit talk, ["route explore", "send"]) == "They can't explore without a torch."
  expect play(edit talk, ["route a1 home", "send"]) == paragraph(nowhere_to_search)
  expect talk.shop.day == 2 and talk.shop.gold == 105
}

test "a party is sent if a salve at the door gives it somewhere to go" {
  var talk = Session(604)
  report = unwrapped(play(edit talk, ["send", "pack 2 torches salve", "buy", "send"]))
  expect report.contains("tells you: - Hild needed a salve.")
  expect report.contains("sells for 96 gold") and report.contains("Day 3 of 20. You have 120 of")
}

test "the rule is checked before a salve at the door, and a refused party uses none" {
  var talk = Session(604)
  expect play(edit talk, ["send", "pack 2 torches", "send"]) == paragraph(nowhere_to_go)

  _ = play(edit talk, ["pack 2 torches salve", "buy", "retreat health 9"])
  before = copy talk
  expect say(edit talk, "send") == """
    They'd get no farther than your door, since you told them to turn back when
    anyone is down to 9 health.
    """
  expect talk == before and talk.shop.day == 2 and talk.shop.gold == 48
  expect talk.shop.on_shelf(:salve) == 1
  expect talk.shop.tavern.first_where(person => person.name == "Hild")?.health == 9
}

// What this party would do if it were let go, with no questions asked at the door.
fn Game.let_go(self, plan: Plan) -> Expedition {
  pieces = plan.kit.keys().flat_map(piece => List.filled(plan.kit[piece], piece))
  guide = Leader(plan.orders, @map)
  var trip = Expedition(@dungeon, @muster(plan.party), pieces, guide, @day, random.new(1))
  trip.run()
  trip
}

// The map shows ever more rats in the only room, so at some point it hangs on the party's wounds
// and gear whether it dares to go.
test "a party is refused just when it would take no step, and at no cost" (seed: Seed) {
  var game = Game { ..one_room(none), day: 2, gold: 10_000 }, rng = random.new(seed)
  wound_everyone(edit game, edit rng)
  var plan = any_plan(game, edit rng)
  if rng.chance(0.1) { plan.kit.swap_remove(:torch) }
  game.buy(game.shortfall(plan.kit))
  for rats in 1..=10 {
    game.map = chart_of([monsters_in("C1", :rat, rats)])
    trip = game.let_go(plan)
    var shop = copy game
    if trip.events.any(event => event is :entered(_, _)) {
      shop.send(plan)
      expect shop.reports.size == 1
    } else {
      reason = trip.leader.turned_back else panic("a party that stays has turned back")
      refusal: Refusal = match (reason, plan.orders.route.size) {
        (:rule(condition), _) => :rule_already_met(condition)
        (:darkness, _) => :no_torch_to_explore
        (_, 0) => :nowhere_to_go
        else => :no_way_along_route
      }

      expect shop.send(plan) fails refusal
      expect shop == game
    }
  }
}
