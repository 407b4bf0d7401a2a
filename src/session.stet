// The conversation with the player: a line comes in, and some lines go out.
import ./adventurers { Role }
import ./commands { Command }
import ./drawing
import ./game { Game, Plan }
import ./leader { Orders }
import ./screens
import ./wording { paragraph }
import ./grid
import ./gear

const command_help = """
  shop                    your shelf, prices and the tavern
  map                     what you've been told, and when
  room NAME               one room in full, by its name or a place such as c2
  gear                    your gear that's lying underground, by your map
  report [DAY]            hear an expedition's story again
  party hild wren         who goes, up to four
  pack 3 torches rope     what they carry from your shelf
  buy [2 ropes ...]       stock the shelf; by itself, buys what the pack lacks
  route c1 crypt [home]   rooms to visit in order; then they explore, or go home
  route explore           no route
  retreat RULE...         they turn back as soon as any of these is met:
      health N              anyone is down to N health
      deaths N              N of them are dead
      light N               there's light for the walk home and only N turns more
      loot N                they carry N gold in treasure
      turns N               they've been down for N turns
      monsters              they meet any monster
      never                 (by itself) no rule at all
  plan                    the orders so far, which carry over from day to day
  jobs                    the paid jobs that are open
  accept survey           take a job, and pay its deposit; or bounty, or parcel
  send                    send the party down, which takes the day
  wait                    let a day pass
  quit                    give up the season, which isn't saved
  """

const job_help = "From day 6, a job is posted each morning, and is open for three days. Jobs never "
  + "steer a party, so give it the route. When a party comes home, a job that you've accepted pays "
  + "its fee and returns your deposit if your map shows it done. A survey needs news of the room's "
  + "floor and its monsters, and a bounty needs news that it has no monsters, from the day that "
  + "you accepted or later. If the job runs out first, you lose the deposit."

const parcel_help = "A parcel job is done when your map shows the parcel in its room. Any party "
  + "that you send takes the parcel from your shelf, in one slot, and puts it down there if they "
  + "have light and the room has no monsters. If the job lapses, a parcel on your shelf goes back "
  + "to its sender."

// It can be sent as it is, so that a new player's first command may be `send`.
const first_plan = Plan {
  party: ["Brannoc", "Hild", "Wren"],
  kit: Map.of_pairs([(:torch, 2), (:rope, 1), (:wedge, 1), (:notebook, 1)]),
}

pub type Session { pub readonly shop: Game, plan: Plan = first_plan, has_quit: Bool = false }

pub fn Session.new(seed: Int) -> Session { Session { shop: Game(seed) } }

pub fn Session.is_over(self) -> Bool { @has_quit or @shop.ending() is not none }

pub fn Session.greeting(self) -> Text {
  [
    "THE DUNGEON OUTFITTER (seed {@shop.seed})",
    paragraph(
      "You keep the shop at the dungeon's mouth, and you've never been down the stairs. Others go "
        + "for you, with your gear and your orders, and you take a share of what they bring back. "
        + "The landlord sells the place in {game.season_days} days. Have {game.deed_price} gold by "
        + "then, and it's yours. They say that a king's crown lies {grid.level_count} levels down."
    ),
    screens.morning(@shop),
    screens.plan(@shop, @plan),
    "Type send to send them as they are, or help for the commands.",
  ].join("\n\n")
}

// Returns none for a blank line.
pub fn Session.respond(edit self, line: Str) -> Text? {
  people = @shop.tavern.map(person => person.name)
  command = try (commands.parse(line, people, @shop.map) catch e { return paragraph(e.message) })
  @obey(command) catch reason { return screens.refusal(reason) }
}

fn Session.obey(edit self, command: Command) -> Text {
  // Looking, planning and being refused are all free.
  claim if fails { identical(self, old self) }
  claim command is :buy(_) | :buy_shortfall | :accept(_) | :send | :wait
    or identical(@shop, old @shop)
  claim if command is :gear { succeeds and identical(self, old self) }

  // The player pays once, for what was asked for, and only `send` sends the party that was planned.
  claim Game.buy.calls.size <= 1
  claim before Game.buy(_, kit) {
    match command {
      :buy(asked) => identical(kit, asked)
      :buy_shortfall => identical(kit, (old @shop).shortfall(old @plan.kit))
      else => false
    }
  }

  claim Game.accept.calls.size <= 1
  claim before Game.accept(_, kind) { command is :accept(asked) and kind == asked }
  claim before Game.send(_, plan) { command is :send and identical(plan, old @plan) }

  match command {
    :help => help()
    :shop => [screens.morning(@shop), screens.shelf(@shop), screens.tavern(@shop)].join("\n\n")
    :map => drawing.draw_map(@shop.map)
    :room(spot) => drawing.describe_room(@shop.map, spot)
    :gear => screens.gear_underground(@shop)
    :report(day) => @recall(day)
    :buy(kit) => @buy(kit)
    :buy_shortfall => @buy(@shop.shortfall(@plan.kit))
    :party(names) => {
      _ = @shop.muster(names)
      @plan.party = names
      screens.party(@shop, @plan)
    }
    :pack(kit) => {
      @plan.kit = kit
      screens.pack(@shop, @plan)
    }
    :route(route, then_explore) => {
      @plan.orders = Orders { ..@plan.orders, route, then_explore }
      screens.route(@shop, @plan)
    }
    :retreat(rule) => {
      @plan.orders.rule = rule
      screens.rule(@plan.orders)
    }
    :plan => screens.plan(@shop, @plan)
    :jobs => screens.board(@shop)
    :accept(kind) => screens.job_line(@shop.accept(kind))
    :send => {
      @shop.send(@plan)
      "{@recall(none)}\n\n{@next_morning()}"
    }
    :wait => "You dust the shelves. Something moves, a long way down.\n\n{@next_morning()}"
    :quit => {
      @has_quit = true
      "You shut the shop on day {@shop.day}, with {@shop.gold} gold."
    }
  }
}

fn help() -> Text {
  roles = Role.all.map(role => "A {role.name} {role.purpose}.").join(" ")
  tips = "A step takes a turn, and so does opening a door or hanging a rope. Left to explore, a "
    + "party avoids monsters that it knows are a match for it, but it follows a route whatever is "
    + "on it. If it knows no way to a stop, it searches as warily as it explores, so name any "
    + "dangerous room that it should go through. Names can be shortened. Torches can be lost with "
    + "a dropped pack or a death, so no light rule is sure to keep a party out of the dark."
  [
    command_help,
    paragraph(roles),
    paragraph(tips),
    paragraph(job_help),
    paragraph(parcel_help),
  ].join("\n\n")
}

fn Session.recall(self, day: Int?) -> Text {
  filed = @shop.reports.last_where(report => day is none or day == report.day)
    else return if day is none { "Nobody has gone down yet." } else { "Nobody went down that day." }
  screens.report(@shop, filed)
}

fn Session.buy(edit self, kit: gear.Kit) -> Text {
  if kit.is_empty() { return "There's nothing that you need to buy." }
  cost = @shop.cost(kit)
  @shop.buy(kit)
  paragraph("You buy {wording.things(kit: kit)} for {cost} gold, and have {@shop.gold} left.")
}

fn Session.next_morning(edit self) -> Text {
  if @shop.ending() is none { @shop.end_day() }
  if @shop.ending() is some(ending) { return screens.epilogue(@shop, ending) }
  @plan.party.retain(name => @shop.tavern.any(person => person.name == name))
  var lines: List<Text> = [screens.morning(@shop)]
  lines.append(screens.lapses(@shop))
  lines.append([screens.company(@shop), screens.plan(@shop, @plan)])
  lines.append(screens.job_lines(@shop))
  lines.join("\n")
}
