// The conversation as a whole, after the helpers with which other tests type their lines.
import ./balance
import ./gear { Gear }
import ./sketches { unwrapped }

pub fn say(edit talk: Session, line: Str) -> Text {
  talk.respond(line) else panic("the line isn't blank")
}

// Types each of the lines, and returns the last reply.
pub fn play(edit talk: Session, lines: [Str]) -> Text {
  var reply = ""
  for line in lines { reply = say(edit talk, line) }
  reply
}

// A season on the morning of day 6, when the first job is posted.
pub fn on_day_six(seed: Int) -> Session {
  var talk = Session(seed)
  _ = play(edit talk, ["send", "wait", "wait", "wait", "wait"])
  talk
}

// The part of a reply to `send` that comes before the next morning.
pub fn dusk(reply: Str) -> Str { reply.cut_text("\n\n=== ").0 }

// Lines for a test to draw from.
pub table Line | text: Str {
  send         | "send"
  buy          | "buy"
  wait         | "wait"
  map          | "map"
  shop         | "shop"
  room         | "room c2"
  gear         | "gear"
  report       | "report 1"
  alone        | "party tilda"
  crowd        | "party brannoc hild osric jory"
  newcomer     | "party aldous"
  dark         | "pack nothing"
  laden        | "pack 2 torches rope salve"
  plunge       | "route a6 e6"
  errand       | "route c2 home"
  nowhere      | "route home"
  reckless     | "retreat never"
  timid        | "retreat monsters turns 9"
  dim          | "retreat light 0"
  jobs         | "jobs"
  survey       | "accept survey"
  bounty       | "accept bounty"
  parcel       | "accept parcel"
}

// What the player typed and was told, and the session before and after.
pub data Exchange { before: read Session, typed: Str, reply: Str, after: read Session }

// Follows each line with `buy` and `send`, so that the days go by, until the season is over.
pub fn each_exchange(seed: Int, lines: [Line], check: fn(Exchange)) {
  var talk = Session(seed)
  for typed in lines.flat_map(line => [line.text, "buy", "send"]) {
    if talk.is_over() { return }
    before = copy talk
    reply = say(edit talk, typed)
    check(Exchange { before, typed, reply, after: talk })
  }
}

test "look answers as shop does, and ? as help does" {
  var talk = Session(1)
  (short, full) = each(("look", "shop"), ("?", "help"))
  reply = say(edit talk, short)
  expect say(edit talk, full) == reply
}

test "exit shuts the shop, and ends the game" {
  var talk = Session(1)
  expect say(edit talk, "exit") == "You shut the shop on day 1, with 60 gold." and talk.is_over()
}

test "a refused order changes nothing, and doesn't take the day" {
  (setup, order, reply) = each(
    ("plan", "buy 9 swords", "That would cost 216 gold, and you have 60."),
    ("plan", "party hild hild", "There's only one Hild."),
    ("pack 2 ropes", "send", "You're short of a rope. Type buy, or pack less."),
  )
  var talk = Session(1)
  _ = say(edit talk, setup)
  before = copy talk
  expect say(edit talk, order) == reply and talk == before
}

test "buy by itself makes up the pack" {
  var talk = Session(1)
  _ = say(edit talk, "pack 7 torches sword")
  expect say(edit talk, "buy") == "You buy a torch and a sword for 26 gold, and have 34 left."
  expect say(edit talk, "buy") == "There's nothing that you need to buy."
}

test "a report is of the day that's asked for, or else the latest" {
  var talk = Session(1)
  expect say(edit talk, "report") == "Nobody has gone down yet."

  _ = play(edit talk, ["retreat turns 1", "send", "wait", "buy", "send"])
  expect say(edit talk, "report 1").starts_with("Day 1. ")
  expect say(edit talk, "report 2") == "Nobody went down that day."
  expect say(edit talk, "report 3").starts_with("Day 3. ")
    and say(edit talk, "report").starts_with("Day 3. ")
}

test "the season ends after its last day" {
  var talk = Session(1)
  for _ in 1..game.season_days { _ = say(edit talk, "wait") }
  expect not talk.is_over()
  expect say(edit talk, "wait").contains("The season is over") and talk.is_over()
}

test "a season of waiting sends nobody, and loses nobody" {
  var talk = Session(1), reply = ""
  for _ in 0..20 {
    reply = say(edit talk, "wait")
    expect reply.starts_with("You dust the shelves. Something moves, a long way down.")
  }

  expect unwrapped(reply)
    .ends_with("You sent 0 parties, and mapped 0 of the 30 rooms. Nobody was lost.")
}

test "the game ends on the day that the deed is earned" {
  var wins = 0
  for seed in 0..6 {
    var talk = Session(seed), reply = ""
    while not talk.is_over() {
      day = talk.shop.day
      talk.plan = balance.careful_plan(talk.shop)
      _ = say(edit talk, "buy")
      reply = say(edit talk, "send")
      if talk.shop.day == day and not talk.is_over() { reply = say(edit talk, "wait") }
    }

    has_won = talk.shop.gold >= 1000
    expect reply.contains("=== On day {talk.shop.day} you count 1000 gold") == has_won
    if has_won { wins += 1 }
  }

  expect wins > 0
}

test "whatever is typed, the reply fits on the screen" (seed: Int, lines: List<Line>) {
  each_exchange(seed, lines, exchange => {
    expect exchange.reply.lines().all(row => row.size <= 80)
  })
}

// The fees and deposits that a reply says are paid.
fn announced_pay(reply: Str) -> Int {
  reply.lines()
    .filter_map(row => row.cut_text(" is done. You get ").1)
    .sum(terms => terms.words().filter_map(word => word.trim_suffix(".").to_int()).sum())
}

test "whatever is typed, only buying or a deposit costs gold, and only a descent brings gold or news" (
  seed: Int,
  lines: List<Line>,
) {
  each_exchange(seed, lines, exchange => {
    Exchange { typed, reply, .. } = exchange
    before = exchange.before.shop
    after = exchange.after.shop
    if after.reports.size > before.reports.size {
      expect typed == "send" and (exchange.after.is_over() or after.day == before.day + 1)
      share = after.reports[before.reports.size].account?.earnings.share else 0
      expect after.gold == before.gold + share + announced_pay(reply)
    } else if typed == "wait" {
      expect after.gold == before.gold and after.map == before.map and after.day == before.day + 1
    } else if reply.starts_with("You buy") {
      bill = Gear.all.sum(
        piece => (after.on_shelf(piece) - before.on_shelf(piece)) * before.price(piece)
      )
      expect after.gold == before.gold - bill and after.day == before.day
      expect unwrapped(reply).ends_with("for {bill} gold, and have {after.gold} left.")
    } else if typed.starts_with("accept") and reply.ends_with(", accepted.") {
      expect reply.ends_with("Fee {5 * (before.gold - after.gold)}, accepted.")
      expect after.map == before.map and after.day == before.day
    } else {
      expect after == before
    }
  })
}
