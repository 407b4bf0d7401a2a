// The conversation with the player: a line comes in, and some lines go out.
import ./commands { Command }
import ./drawing
import ./game { Game, Plan }
import ./gear { Kit }
import ./leader { Orders }
import ./screens
import ./wording { paragraph }

// It can be sent as it is, so that a new player's first command may be `send`.
const first_plan = Plan {
  party: ["Brannoc", "Hild", "Wren"],
  kit: Map.of_pairs([(:torch, 2), (:rope, 1), (:wedge, 1), (:notebook, 1)]),
}

pub type Session { pub readonly shop: Game, plan: Plan = first_plan, has_quit: Bool = false }

pub fn Session.new(seed: Int) -> Session { Session { shop: Game(seed) } }

pub fn Session.is_over(self) -> Bool { @has_quit or @shop.ending() is not none }

pub fn Session.greeting(self) -> Text { screens.greeting(@shop, @plan) }

// Returns none for a blank line.
pub fn Session.respond(edit self, line: Str) -> Text? {
  people = @shop.tavern.map(person => person.name)
  command = try (commands.parse(line, people, @shop.map) catch e { return paragraph(e.message) })
  @obey(command) catch reason { return screens.refusal(reason) }
}

fn Session.obey(edit self, command: Command) -> Text {
  // Looking, planning and being refused are all free.
  claim if fails { identical(self, old self) }
  claim command is :buy(_) | :buy_shortfall | :accept(_) | :send | :wait
    or identical(@shop, old @shop)
  claim if command is :gear { succeeds and identical(self, old self) }

  // The player pays once, for what was asked for, and only `send` sends the party that was planned.
  claim Game.buy.calls.size <= 1
  claim before Game.buy(_, kit) {
    match command {
      :buy(asked) => identical(kit, asked)
      :buy_shortfall => identical(kit, (old @shop).shortfall(old @plan.kit))
      else => false
    }
  }

  claim Game.accept.calls.size <= 1
  claim before Game.accept(_, kind) { command is :accept(asked) and kind == asked }
  claim before Game.send(_, plan) { command is :send and identical(plan, old @plan) }

  match command {
    :help => screens.help()
    :shop => screens.overview(@shop)
    :map => drawing.draw_map(@shop.map)
    :room(spot) => drawing.describe_room(@shop.map, spot)
    :gear => screens.gear_underground(@shop)
    :report(day) => screens.retelling(@shop, day)
    :buy(kit) => @buy(kit)
    :buy_shortfall => @buy(@shop.shortfall(@plan.kit))
    :party(names) => {
      _ = @shop.muster(names)
      @plan.party = names
      screens.party(@shop, @plan)
    }
    :pack(kit) => {
      @plan.kit = kit
      screens.pack(@shop, @plan)
    }
    :route(route, then_explore) => {
      @plan.orders = Orders { ..@plan.orders, route, then_explore }
      screens.route(@shop, @plan)
    }
    :retreat(rule) => {
      @plan.orders.rule = rule
      screens.rule(@plan.orders)
    }
    :plan => screens.plan(@shop, @plan)
    :jobs => screens.board(@shop)
    :accept(kind) => screens.job_line(@shop.accept(kind))
    :send => {
      @shop.send(@plan)
      "{screens.retelling(@shop, none)}\n\n{@next_morning()}"
    }
    :wait => "{screens.idle_day}\n\n{@next_morning()}"
    :quit => {
      @has_quit = true
      screens.farewell(@shop)
    }
  }
}

fn Session.buy(edit self, kit: Kit) -> Text {
  if kit.is_empty() { return screens.nothing_to_buy }
  cost = @shop.cost(kit)
  @shop.buy(kit)
  screens.receipt(@shop, kit, cost)
}

fn Session.next_morning(edit self) -> Text {
  if @shop.ending() is none { @shop.end_day() }
  if @shop.ending() is some(ending) { return screens.epilogue(@shop, ending) }
  @plan.party.retain(name => @shop.tavern.any(person => person.name == name))
  screens.new_day(@shop, @plan)
}
