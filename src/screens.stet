// What the player reads in the shop.
part help

import unicode
import ./adventurers { Adventurer, Role }
import ./expedition
import ./forecast { Forecast }
import ./game { Account, Earnings, Ending, Game, Loss, Plan, Refusal, Report }
import ./gear { Gear, Kit }
import ./grid { Spot }
import ./jobs { Job }
import ./leader { Orders }
import ./retreat { Condition }
import ./salvage { Pile }
import ./scenery { Band }
import ./story
import ./wording { paragraph, series }

pub const idle_day = "You dust the shelves. Something moves, a long way down."
pub const nothing_to_buy = "There's nothing that you need to buy."

pub fn new_day(shop: Game, draft: Plan) -> Text {
  var lines: List<Text> = [morning(shop)]
  lines.append(lapses(shop))
  lines.append([company(shop), plan(shop, draft)])
  lines.append(job_lines(shop))
  lines.join("\n")
}

pub fn overview(shop: Game) -> Text { [morning(shop), shelf(shop), tavern(shop)].join("\n\n") }

fn morning(shop: Game) -> Text {
  carter = if shop.next_carter_day() == shop.day { " The carter is here." } else { "" }
  "=== Day {shop.day} of {game.season_days}. You have {shop.gold} of the "
    + "{game.deed_price} gold.{carter}"
}

fn shelf(shop: Game) -> Text {
  var rows: List<List<Text>> = [["Gear", "Shelf", "Price", ""]]
  for piece in Gear.all {
    rows.push([piece.name, "{shop.on_shelf(piece)}", "{shop.price(piece)}", piece.purpose])
  }

  note = if shop.next_carter_day() == shop.day {
    "These are the carter's prices. On other days, gear costs half as much again."
  } else if shop.next_carter_day() > game.season_days {
    "The carter won't call again this season."
  } else {
    "Gear is cheaper when the carter calls, on day {shop.next_carter_day()}."
  }

  parcels = shop.parcels()
  also = if parcels.is_empty() { "" } else { "Also on your shelf: {wording.things(parcels)}.\n" }
  unicode.format_table(rows, [:left, :right, :right]) + also + note
}

pub fn receipt(shop: Game, kit: Kit, cost: Int) -> Text {
  paragraph("You buy {wording.things(kit: kit)} for {cost} gold, and have {shop.gold} left.")
}

fn tavern(shop: Game) -> Text {
  var rows: List<List<Text>> = [["Tavern", "", "Health", "Rank"]]
  for person in shop.tavern {
    rows.push([person.name, person.role.name, health(person), "{person.rank()}"])
  }

  var text = Text(unicode.format_table(rows, [:left, :left, :right, :right]).trim_end())
  if not shop.losses.is_empty() {
    text += "\n" + paragraph(series(shop.losses.map(loss => fate(shop, loss))) + ".", "Lost: ")
  }

  text
}

// The tavern in a line or two.
fn company(shop: Game) -> Text {
  people = shop.tavern.map(person => "{person.name} the {person.role.name} {health(person)}")
  paragraph(if people.is_empty() { "empty" } else { people.join(", ") }, "Tavern   ")
}

fn health(person: Adventurer) -> Text { "{person.health}/{person.full_health()}" }

fn fate(shop: Game, loss: Loss) -> Text {
  name = loss.person.name
  grave = grid.rooms.first_where(room => shop.map.floor(room)?.bodies.has(name) == true)
  if grave is some(room) { return "{name} (dead in {room.label()}, day {loss.day})" }
  "{name} ({if loss.was_seen_to_die { "dead" } else { "missing" }} since day {loss.day})"
}

pub fn gear_underground(shop: Game) -> Text {
  // It's priced as a purchase of just what's listed.
  claim before Game.cost(seller, kit) {
    identical(seller, shop) and identical(kit, salvage.replacements(salvage.piles(shop.map)))
  }

  piles = salvage.piles(shop.map)
  if piles.is_empty() { return "None of your gear is lying underground." }
  var lines = piles.map(pile => pile_line(shop, pile))
  lines.push("To replace it all today would cost {shop.cost(salvage.replacements(piles))} gold.")
  lines.join("\n")
}

// A notebook may describe the floor of a room that it doesn't name.
fn pile_line(shop: Game, pile: Pile) -> Text {
  name = shop.map.chamber(pile.room).map(chamber => " {chamber.title()}") else ""
  paragraph("{pile.room.label()}{name}: {wording.things(pile.things)}.")
}

pub fn plan(shop: Game, draft: Plan) -> Text {
  [party(shop, draft), pack(shop, draft), route(shop, draft), rule(draft.orders)].join("\n")
}

fn members(shop: Game, draft: Plan) -> List<Adventurer> {
  shop.tavern.filter(person => draft.party.has(person.name))
}

pub fn party(shop: Game, draft: Plan) -> Text {
  if draft.party.is_empty() { return "Party    nobody" }
  slots = adventurers.slots(members(shop, draft))
  paragraph(
    "{series(draft.party)}, with room for {slots} things. "
      + "Your share is {game.shop_percent(draft.party.size)}%.",
    "Party    ",
  )
}

pub fn pack(shop: Game, draft: Plan) -> Text {
  light = (draft.kit.get(:torch) else 0) * expedition.torch_turns
  load = shop.load(draft.kit)
  carried = if load == 0 { "nothing" } else { wording.things(shop.parcels(), draft.kit) }
  var text = "{carried} ({load.with_noun("thing")}, {light} turns of light)."
  lacking = shop.shortfall(draft.kit)
  if not lacking.is_empty() {
    text += " You're short of {wording.things(kit: lacking)}: type buy to pay {shop.cost(lacking)} gold."
  }

  paragraph(text, "Pack     ")
}

pub fn route(shop: Game, draft: Plan) -> Text {
  orders = draft.orders
  if orders.route.is_empty() {
    return "Route    {if orders.then_explore { "none: they explore as they see fit." } else { "none." }}"
  }

  stops = orders.route.map(stop => shop.map.title(stop)).join(", ")
  ending = if orders.then_explore { "explore" } else { "home" }
  paragraph("{stops}, then {ending}. {outlook(shop, draft)}", "Route    ")
}

fn outlook(shop: Game, draft: Plan) -> Text {
  Forecast { reach, dangers } =
    forecast.of_route(shop.map, draft.orders.route, members(shop, draft), draft.kit)
  match reach {
    :no_way_to(stop) => {
      warning = if dangers.is_empty() { "" } else { " They may meet {bands(dangers)}." }
      "Your map shows them no way to {shop.map.title(stop)}, so they'll search for one "
        + "where they dare.{warning}"
    }
    :walk(turns) => {
      past = if dangers.is_empty() { "" } else { ", and they may meet {bands(dangers)}" }
      "By your map it's {turns.with_noun("turn")} out{past}."
    }
  }
}

fn bands(lairs: [(Spot, Band)]) -> Text {
  series(lairs.map(((room, band)) => "{band.describe()} in {room.label()}"))
}

pub fn rule(orders: Orders) -> Text {
  conditions = orders.rule.map(condition => "when {condition.describe()}")
  text = if conditions.is_empty() { "never, whatever they meet" } else { conditions.join(", or ") }
  paragraph("{text}.{light_warning(orders.rule)}", "Retreat  ")
}

// Only the highest `light` number matters, since that condition is the first to be met.
fn light_warning(conditions: [Condition]) -> Str {
  margins =
    conditions.filter_map(condition => if condition is :light(turns) { turns } else { none })
  if margins.max() is some(0 | 1) {
    " One step can cost 3 turns of light, so they may come home in the dark."
  } else {
    ""
  }
}

pub fn board(shop: Game) -> Text {
  lines = job_lines(shop)
  if lines.is_empty() { "There are no jobs today." } else { lines.join("\n") }
}

fn job_lines(shop: Game) -> List<Text> {
  in_board_order(shop.board.open_jobs(shop.day)).map(job => job_line(job))
}

fn in_board_order(listed: [Job]) -> List<Job> { listed.sorted_by(job => Int(job.kind)) }

pub fn job_line(job: Job) -> Text {
  task = match job.kind {
    :survey => "Survey   Fresh news of"
    :bounty => "Bounty   Clear"
    :parcel => "Parcel   Deliver to"
  }

  terms = if job.accepted_on is none { "deposit {job.deposit()}" } else { "accepted" }
  "{task} {job.room.label()} by day {job.last_day}. Fee {job.fee()}, {terms}."
}

fn job_title(job: Job) -> Text { "The {job.kind.name} job for {job.room.label()}" }

fn lapses(shop: Game) -> List<Text> {
  shop.board.newly_lapsed(shop.day)
    .map(job => "{job_title(job)} has lapsed. You lose your deposit of {job.deposit()}.")
}

// The report of this day, or else the latest.
pub fn retelling(shop: Game, day: Int?) -> Text {
  found = shop.reports.last_where(filed => day is none or day == filed.day)
    else return if day is none { "Nobody has gone down yet." } else { "Nobody went down that day." }
  report(shop, found)
}

fn report(shop: Game, filed: Report) -> Text {
  verb = if filed.party.size == 1 { "goes" } else { "go" }
  departure = "Day {filed.day}. {series(filed.party)} {verb} down the stairs."
  account = filed.account
    else return "{departure}\nYou keep a lamp in the window all night. Nobody comes back."

  survivors = account.survivors.map(person => person.name)
  arrival = if survivors.size == filed.party.size {
    "At dusk, {survivors[0]} leans on your counter and tells you:"
  } else {
    "Only {series(survivors)} {if survivors.size == 1 { "comes" } else { "come" }} back. {survivors[0]} tells you:"
  }

  var lines: List<Text> = [departure, paragraph(arrival), ""]
  for passage in story.tell(account.events, shop.map, account.new_rooms) {
    lines.push(paragraph(passage, "  - "))
  }

  lines.push("")
  lines.push(paragraph(takings(account)))
  if not account.monsters.is_empty() {
    lines.push(paragraph("Seen, and still down there: {bands(account.monsters)}."))
  }

  for job in in_board_order(account.earnings.jobs_done) {
    lines.push(
      "{job_title(job)} is done. You get {job.fee()} gold, and your deposit of {job.deposit()}."
    )
  }

  lines.join("\n")
}

fn takings(account: Account) -> Text {
  Earnings { haul, share, .. } = account.earnings
  total = haul.sum(treasure => treasure.value)
  money = if haul.is_empty() {
    "There's no treasure."
  } else {
    "The treasure sells for {total} gold, and your share is {share}."
  }

  if account.new_rooms.is_empty() { return money }
  "{money} You add {account.new_rooms.size.with_noun("room")} to your map."
}

pub fn refusal(reason: Refusal) -> Text {
  paragraph(match reason {
    :too_dear(cost, gold) => "That would cost {cost} gold, and you have {gold}."
    :no_party => "Nobody is in the party. Name who goes, or wait for a day."
    :party_too_large => "The passages are too narrow for more than {game.largest_party}."
    :not_at_tavern(name) => "{name} isn't at the tavern."
    :named_twice(name) => "There's only one {name}."
    :not_on_shelf(lacking) =>
      "You're short of {wording.things(kit: lacking)}. Type buy, or pack less."
    :too_heavy(load, slots) => "That's {load} things to carry, and they have room for {slots}."
    :rule_already_met(condition) => "They'd get no farther than your door, "
      + "since you told them to turn back when {condition.describe()}."
    :no_torch_to_explore => "They can't explore without a torch."
    :no_way_along_route =>
      "They know no way along your route, and have nowhere to search that they can reach and dare "
        + "to. Name a room to go through, or give them a rope or a stronger party."
    :nowhere_to_go => "They have nowhere to go that they can reach and dare to. "
      + "Give them a route, a rope or a stronger party."
    :no_such_job(kind) => "No {kind.name} job is open today."
    :already_accepted(kind) => "You've already accepted the {kind.name} job."
  })
}

pub fn farewell(shop: Game) -> Text {
  "You shut the shop on day {shop.day}, with {shop.gold} gold."
}

pub fn epilogue(shop: Game, ending: Ending) -> Text {
  verdict = match ending {
    :bought_deed => "On day {shop.day} you count {game.deed_price} gold into the landlord's hand, "
      + "and the shop is yours, with {shop.gold - game.deed_price} to spare."
    :out_of_time =>
      "The season is over. You have {shop.gold} of the {game.deed_price} gold that you "
        + "needed, and a stranger is measuring your shelves."
  }

  named = grid.rooms.count(room => shop.map.chamber(room) is not none)
  lost = shop.losses.map(loss => loss.person.name)
  toll = if lost.is_empty() {
    "Nobody was lost."
  } else {
    "You think of {series(lost)}, still down there."
  }

  paragraph(
    "{verdict} You sent {shop.reports.size.with_noun("party", "parties")}, and mapped "
      + "{named} of the {grid.rooms.size} rooms. {toll}",
    "=== ",
  )
}
