import ./balance
import ./gear { Gear }

fn Session.say(edit self, line: Str) -> Text { @respond(line) else panic("the line isn't blank") }

test "the first plan can be sent as it is, in any dungeon" (seed: Int) {
  var talk = Session(seed)
  expect talk.say("send").starts_with("Day 1. Brannoc, Hild and Wren go down the stairs.")
}

test "a refused order changes nothing, and doesn't take the day" {
  (setup, order, reply) = each(
    ("plan", "buy 9 swords", "That would cost 216 gold, and you have 60."),
    ("plan", "party hild hild", "There's only one Hild."),
    ("pack 2 ropes", "send", "You're short of a rope. Type buy, or pack less."),
  )
  var talk = Session(1)
  _ = talk.say(setup)
  before = copy talk
  expect talk.say(order) == reply and talk == before
}

test "buy by itself makes up the pack" {
  var talk = Session(1)
  _ = talk.say("pack 7 torches sword")
  expect talk.say("buy") == "You buy a torch and a sword for 26 gold, and have 34 left."
  expect talk.say("buy") == "There's nothing that you need to buy."
}

test "the party that's sent follows the orders that were typed, in either order" {
  var talk = Session(1)
  for line in each(["retreat turns 1", "route c1 e6"], ["route c1 e6", "retreat turns 1"]) {
    _ = talk.say(line)
  }

  expect talk.say("send").contains("Our time was up, so we turned back.")
  expect talk.plan.orders.route.map(stop => stop.label()) == ["C1", "E6"]
}

test "a report is of the day that's asked for, or else the latest" {
  var talk = Session(1)
  expect talk.say("report") == "Nobody has gone down yet."

  for line in ["retreat turns 1", "send", "wait", "buy", "send"] { _ = talk.say(line) }
  expect talk.say("report 1").starts_with("Day 1. ")
  expect talk.say("report 2") == "Nobody went down that day."
  expect talk.say("report 3").starts_with("Day 3. ") and talk.say("report").starts_with("Day 3. ")
}

test "the season ends after its last day" {
  var talk = Session(1)
  for _ in 1..game.season_days { _ = talk.say("wait") }
  expect not talk.is_over()
  expect talk.say("wait").contains("The season is over") and talk.is_over()
}

test "the game ends on the day that the deed is earned" {
  var wins = 0
  for seed in 0..6 {
    var talk = Session(seed), reply = ""
    while not talk.is_over() {
      day = talk.shop.day
      talk.plan = balance.careful_plan(talk.shop)
      _ = talk.say("buy")
      reply = talk.say("send")
      if talk.shop.day == day and not talk.is_over() { reply = talk.say("wait") }
    }

    has_won = talk.shop.gold >= 1000
    expect reply.contains("=== On day {talk.shop.day} you count 1000 gold") == has_won
    if has_won { wins += 1 }
  }

  expect wins > 0
}

// The replies to these lines in a new season, each with its wrapping and padding taken out.
fn replies(seed: Int, lines: [Str]) -> List<Text> {
  var talk = Session(seed)
  lines.map(line => talk.say(line).words().list().join(" "))
}

test "a rope still hangs two days later, for a party with none of its own" {
  said = replies(15, ["send", "wait", "pack 3 torches", "route c2 home", "send", "room c1"])
  expect said[0].contains("We hung a rope in the shaft. - Down the rope is the Cellar")
  expect said[4].contains("We went through the Armory to the Cellar.")
  expect said[5].contains("down a shaft with a rope hanging [day 3,")
}

test "a wedge and a rope stay fixed where goblins have moved in" {
  said = replies(119, [
    "send", "pack 3 torches", "retreat never", "route d2 home", "send", "room c2", "room d2",
  ])
  expect said[5].contains("east a door, wedged open [day 2,")
  expect said[6].contains("down a shaft with a rope hanging [day 2,")
  expect said[6].contains("floor bare [day 2,")
  expect not said[4].contains("rope") and not said[4].contains("wedge")
}

test "a pack that's dropped among goblins is there for the party that's sent back for it" {
  said = replies(400, ["send", "wait", "wait", "pack 3 torches", "route c1 home", "send"])
  expect said[0].contains("Hild's pack was left behind.")
  expect said[5].contains("We took a pewter key (31) and a notebook.")
}

const warning = "One step can cost 3 turns of light, so they may come home in the dark."

test "a rule whose highest light is 0 or 1 is warned of wherever it's shown, while it stands" {
  typed = each("light 0", "light 1", "health 4 light 1", "light 1 light 0", "light 0 turns 9")
  said = replies(1, ["retreat {typed}", "plan", "send", "wait", "retreat light 2", "plan"])
  expect said[..4].all(reply => reply.ends_with(". {warning}") and reply.count(warning) == 1)
  expect not said[4..].any(reply => reply.contains(warning))
}

test "no other rule is warned of" {
  typed = each("light 2", "light 0 light 3", "light 3 light 0", "health 4", "health 1", "never")
  said = replies(1, ["retreat {typed}", "plan", "wait"])
  expect said.all(reply => reply.contains("Retreat ") and not reply.contains(warning))
}

test "a party with light 0 is sent, and doesn't turn back a step early" {
  said = replies(13, [
    "party brannoc hild osric wren",
    "pack 1 torch notebook",
    "retreat light 0",
    "send",
  ])
  expect said[2].ends_with(warning)
  expect said[3].contains(
    "the Larder, all hooks and no meat. - The light was running low, so we turned back."
  )
  expect said[3].cut_text("turned back.").1?.contains("We had no more light") == true
}

// A season on the morning of day 6, when the first job is posted.
fn on_day_six(seed: Int) -> Session {
  var talk = Session(seed)
  for line in ["send", "wait", "wait", "wait", "wait"] { _ = talk.say(line) }
  talk
}

// Types each of the lines, and returns the last reply.
fn Session.play(edit self, lines: [Str]) -> Text {
  var reply = ""
  for line in lines { reply = @say(line) }
  reply
}

test "the first job is posted on day 6, and ends the morning's screen" {
  var talk = Session(119)
  expect talk.play(["send", "wait", "wait", "wait"]).ends_with("only 2 turns more.")
  expect talk.say("jobs") == "There are no jobs today."

  survey = "Survey   Fresh news of C2 by day 8. Fee 20, deposit 4."
  expect talk.say("wait").ends_with("only 2 turns more.\n{survey}") and talk.say("jobs") == survey
}

test "the board keeps its order as jobs come and go, and never has the same job twice" {
  var talk = on_day_six(119)
  expect talk.play(["wait", "wait", "wait", "jobs"]) == """
    Survey   Fresh news of D2 by day 11. Fee 20, deposit 4.
    Bounty   Clear B1 by day 9. Fee 20, deposit 4.
    Parcel   Deliver to C2 by day 10. Fee 30, deposit 6.
    """

  expect not talk.say("wait").lower_ascii().contains("bounty")
  while talk.shop.day < 19 { _ = talk.say("wait") }
  expect talk.say("wait").ends_with("Parcel   Deliver to D1 by day 20. Fee 15, deposit 3.")
}

test "a job that's accepted and not done costs its deposit, and one that's ignored costs nothing" {
  var talk = on_day_six(119)
  expect talk.shop.gold == 116
  expect talk.say("accept survey") == "Survey   Fresh news of C2 by day 8. Fee 20, accepted."
  expect talk.shop.gold == 112
  expect not talk.play(["wait", "wait"]).contains("lapsed")
  expect talk.say("jobs") == """
    Survey   Fresh news of C2 by day 8. Fee 20, accepted.
    Bounty   Clear B1 by day 9. Fee 20, deposit 4.
    Parcel   Deliver to C2 by day 10. Fee 30, deposit 6.
    """

  morning = talk.say("wait").lines()
  expect morning[2] == "=== Day 9 of 20. You have 112 of the 1000 gold."
  expect morning[3] == "The survey job for C2 has lapsed. You lose your deposit of 4."
  expect morning.has("Survey   Fresh news of D2 by day 11. Fee 20, deposit 4.")
  expect not talk.say("wait").contains("lapsed") and talk.shop.gold == 112
}

test "a job can't be accepted if it isn't open, twice, or without the deposit" {
  (setup, order, reply, gold): (List<Str>, Str, Str, Int) = each(
    ([], "accept bounty", "No bounty job is open today.", 116),
    (["wait", "wait", "wait", "wait"], "accept bounty", "No bounty job is open today.", 116),
    ([], "accept", "Name one job, as in: accept survey (or bounty, or parcel)", 116),
    (["wait", "wait", "accept parcel"], "accept p", "You've already accepted the parcel job.", 110),
    (
      ["buy 4 swords 2 salves a torch"],
      "accept survey",
      "That would cost 4 gold, and you have 2.",
      2,
    ),
  )
  var talk = on_day_six(119)
  _ = talk.play(setup)
  before = copy talk
  expect talk.say(order) == reply and talk == before and talk.shop.gold == gold
}

test "the last coin can go on a deposit" {
  var talk = on_day_six(119)
  expect talk.play(["buy 4 swords 2 salves", "accept survey"]).ends_with("accepted.")
  expect talk.shop.gold == 0
}

test "a parcel takes a slot in every party's pack, until its job lapses" {
  var talk = on_day_six(119)
  _ = talk.play(["wait", "wait", "accept parcel"])
  expect talk.say("shop").contains("\nAlso on your shelf: a parcel for C2.\n")
  expect talk.say("pack nothing") == "Pack     a parcel for C2 (1 thing, 0 turns of light)."
  expect talk.play(["party hild", "pack 4 torches", "route c1 home", "send"])
    == "That's 5 things to carry, and they have room for 4."
  expect talk.play(["wait", "wait"]).contains("4 torches and a parcel for C2 (5 things,")

  morning = talk.say("wait")
  expect morning.contains("The parcel job for C2 has lapsed. You lose your deposit of 6.")
  expect morning.contains("Pack     4 torches (4 things,") and talk.shop.gold == 110
  expect not talk.say("shop").contains("parcel") and talk.say("send").starts_with("Day 11.")
}

test "a parcel that comes home undelivered goes out with the next party" {
  var talk = on_day_six(119)
  _ = talk.play(["wait", "wait", "accept parcel", "party hild", "pack 3 torches", "route c1 home"])
  expect talk.say("send").contains("Pack     3 torches and a parcel for C2 (4 things,")
}

// The part of a reply to `send` that comes before the next morning.
fn dusk(reply: Str) -> Str { reply.cut_text("\n\n=== ").0 }

const to_c2: List<Str> = ["pack 3 torches", "route c2 home", "send"]

test "a survey pays its fee and its deposit once, and its report says so ever after" {
  var talk = on_day_six(119)
  _ = talk.say("accept s")
  report = Text(dusk(talk.play(to_c2)))
  expect report.contains("your share is 67.")
  expect report.ends_with(
    "\nThe survey job for C2 is done. You get 20 gold, and your deposit of 4."
  )
  expect talk.shop.day == 7 and talk.shop.gold == 203
  expect talk.say("jobs") == "Bounty   Clear B1 by day 9. Fee 20, deposit 4."
  expect talk.say("report 6") == report and talk.shop.gold == 203
}

test "news from before a job was accepted earns nothing" {
  var talk = on_day_six(119)
  expect not dusk(talk.play(to_c2)).contains("job") and talk.shop.gold == 183
  expect talk.play(["accept survey", "wait", "wait"]).contains("The survey job for C2 has lapsed.")
  expect talk.shop.gold == 179
}

test "a survey isn't done by a party that forgets the floor" {
  var talk = on_day_six(6)
  reply =
    talk.play(["accept survey", "party brannoc hild", "pack 3 torches", "route e2 home", "send"])
  expect not dusk(reply).contains("job") and talk.shop.day == 7 and talk.shop.gold == 110
  expect reply.contains("Survey   Fresh news of E2 by day 8. Fee 20, accepted.")

  entry = talk.say("room e2").lines()
  expect entry.any(row => row.starts_with("  monsters") and row.contains("[day 6,"))
  expect entry.any(row => row.starts_with("  floor") and row.contains("[day 1,"))
}

test "a lost party's notes finish a survey, unless they're from before it was accepted" {
  is_early = each(true, false)
  var talk = on_day_six(144)
  if is_early { expect talk.say("accept survey").contains("A2") }
  lost = talk.play([
    "party jory",
    "pack 2 torches notebook",
    "route a2 explore",
    "retreat never",
    "send",
  ])
  expect dusk(lost).ends_with("Nobody comes back.")
  if not is_early { _ = talk.say("accept survey") }
  expect talk.shop.gold == 104

  found = talk.play([
    "party brannoc hild osric tilda",
    "pack 2 torches",
    "route explore",
    "retreat health 4 light 2",
    "send",
  ])
  expect talk.say("room a2").contains("[day 6, Jory's notes]")
  expect found.contains("The survey job for A2 is done.") == is_early
  expect found.contains("Fresh news of A2 by day 8. Fee 20, accepted.") != is_early
  expect talk.shop.day == 8 and talk.shop.gold == if is_early { 170 } else { 146 }
}

test "a bounty is paid for a room that's been cleared" {
  var talk = on_day_six(119)
  reply = talk.play(["wait", "accept bounty", "pack 3 torches", "route b1 home", "send"])
  expect reply.contains("your share is 10.")
  expect dusk(reply)
    .ends_with("The bounty job for B1 is done. You get 20 gold, and your deposit of 4.")
  expect talk.shop.day == 8 and talk.shop.gold == 146
}

test "a parcel is paid for once, and stays where it was delivered" {
  var talk = on_day_six(119)
  expect talk.play(["wait", "wait", "accept parcel", "pack 3 torches"])
    == "Pack     3 torches and a parcel for C2 (4 things, 24 turns of light)."

  reply = talk.play(["route c2 home", "send"])
  expect reply.words().list().join(" ").contains("We put down a parcel for C2.")
  expect reply.contains("your share is 67.")
  expect dusk(reply)
    .ends_with("The parcel job for C2 is done. You get 30 gold, and your deposit of 6.")
  expect talk.shop.day == 9 and talk.shop.gold == 213 and not talk.say("plan").contains("parcel")
  expect talk.say("room c2").contains("floor     a parcel for C2 [day 8,")

  _ = talk.say("buy")
  purse = talk.shop.gold
  expect not dusk(talk.say("send")).contains("parcel")
  expect talk.shop.gold - purse == talk.shop.reports.last()?.account?.share
  expect talk.say("room c2").contains("floor     a parcel for C2 [day 9,")
}

test "a report ends with every job that was done, in the board's order" {
  var talk = on_day_six(119)
  reply = talk.play([
    "wait",
    "wait",
    "wait",
    "accept bounty",
    "accept parcel",
    "accept survey",
    "party brannoc hild osric tilda",
    "pack 4 torches",
    "route b1 c2 home",
    "send",
  ])
  expect dusk(reply).lines().last_items(3) == [
    "The survey job for D2 is done. You get 20 gold, and your deposit of 4.",
    "The bounty job for B1 is done. You get 20 gold, and your deposit of 4.",
    "The parcel job for C2 is done. You get 30 gold, and your deposit of 6.",
  ]
}

const no_gear = "None of your gear is lying underground."

test "a hung rope and a wedge in a door aren't lying underground" {
  var talk = Session(119)
  expect talk.say("gear") == no_gear

  story = talk.say("send").words().list().join(" ")
  expect story.contains("We wedged a door open.") and story.contains("We hung a rope")
  expect talk.say("gear") == no_gear
  expect talk.say("gear c2") == "Type gear by itself."
}

test "gear is listed by room, without the treasure, and asking changes nothing" {
  var talk = Session(20)
  _ = talk.play(["send", "party osric jory", "pack 6 torches", "buy", "retreat monsters", "send"])
  before = copy talk
  for _ in 0..2 {
    expect talk.say("gear") == """
      D1 Gaol: 3 torches.
      C2 Gatehouse: a rope and a notebook.
      To replace it all today would cost 33 gold.
      """
  }

  expect talk == before and talk.shop.day == 3 and talk.shop.gold == 94
}

test "a dropped pack is priced by the day, and leaves the list when it's fetched" {
  var talk = Session(7)
  pile = "B1 Cistern: a torch and a notebook."
  expect talk.play(["retreat monsters", "send", "gear"])
    == "{pile}\nTo replace it all today would cost 12 gold."
  expect talk.play(["wait", "wait", "wait", "wait"]).contains("The carter is here.")
  expect talk.say("gear") == "{pile}\nTo replace it all today would cost 8 gold."

  _ = talk.play(["pack 2 torches", "retreat health 4 light 2", "route b1 home", "send"])
  expect talk.say("gear") == no_gear
}

test "what the dead left is listed like what was dropped" {
  expect Session(109).play(["send", "pack 3 torches sword", "buy", "send", "gear"]) == """
    A1 Kennel: a torch and a sword.
    D1 Kitchen: a torch and a notebook.
    To replace it all today would cost 51 gold.
    """
}

test "a dropped parcel is listed at no cost, until it's delivered" {
  var talk = on_day_six(11)
  _ = talk.play(["wait", "wait", "accept parcel", "pack 3 torches", "route b3 home"])
  expect talk.play(["retreat monsters", "send", "gear"]) == """
    B1 Cistern: a torch and a parcel for B3.
    To replace it all today would cost 3 gold.
    """

  expect talk.play(["buy", "retreat health 4 light 2", "send", "gear"]) == no_gear
  expect talk.say("room b3").contains("a parcel for B3")
}

expect help().contains("\ngear ")

test "a route with an uncharted stop is still warned of monsters" {
  (route, ending) = each(
    ("b1", "Smithy, then explore. By your map it's 2 turns out, and they may meet 4 rats in B1."),
    ("b1 a1", ". They may meet 4 rats in B1."),
    ("a1 b1", ". They may meet 4 rats in B1."),
    ("c2 a1 d2 c2 home", ". They may meet 3 goblins in C2 and 4 goblins in D2."),
  )
  expect replies(32, ["send", "route {route}"])[1].ends_with(ending)
}

test "the Route line says that a search goes only where they dare" {
  said = replies(32, ["send", "route b1 a1", "route a1 home"])
  expect said[1]
    == "Route Smithy, A1, then explore. Your map shows them no way to A1, so they'll search for "
      + "one where they dare. They may meet 4 rats in B1."
  expect said[2].ends_with("where they dare.")
}

const nowhere_to_go = "They have nowhere to go that they can reach and dare to. Give them a route, "
  + "a rope or a stronger party."

const nowhere_to_search = "They know no way along your route, and have nowhere to search that they "
  + "can reach and dare to. Name a room to go through, or give them a rope or a stronger party."

test "a party that dares not search is refused, until I name a room to go through" {
  said =
    replies(32, ["send", "pack 4 torches", "route a1 home", "send", "route b1 a1 home", "send"])
  expect said[3] == nowhere_to_search
  expect said[5].starts_with("Day 2.") and said[5].contains("the Barracks")
  expect said[5].contains("Day 3 of 20. You have 118 of")
}

test "a party with nowhere to go is only said to need a route if it has none" (seed: Int) {
  var talk = Session(seed)
  _ = talk.play(["send", "party jory", "pack 1 torch", "retreat turns 1"])
  for stop in [""] + grid.rooms.map(room => room.label()) {
    for ending in ["home", "explore"] {
      var trial = copy talk
      reply = trial.play(["route {stop} {ending}", "send"])
      if trial.shop.day > talk.shop.day { continue }
      expect reply == paragraph(if stop == "" { nowhere_to_go } else { nowhere_to_search })
    }
  }
}

test "a search keeps away from strong monsters, unless their room is named" {
  wary = replies(36, ["send", "pack 4 torches", "route c2 home", "send", "room d2"])
  expect wary[2]
    == "Route C2, then home. Your map shows them no way to C2, so they'll search for one where "
      + "they dare."
  expect wary[3].contains("Down the rope is the Kitchen") and not wary[3].contains("Cistern")
  expect wary[4].starts_with("The Cistern") and wary[4].contains("4 goblins")

  bold = replies(36, ["send", "pack 4 torches", "route d2 c2 home", "send"])
  expect bold[2].ends_with(". They may meet 4 goblins in D2.")
  expect bold[3].contains("the Kennel") and bold[3].contains("Day 3 of 20. You have 157 of")
}

test "the help says how wary a search is" {
  expect replies(1, ["help"])[0].contains(
    "whatever is on it. If it knows no way to a stop, it searches as warily as it explores, so name "
      + "any dangerous room that it should go through. Names can be shortened."
  )
}

test "a door that's just been opened isn't counted again against a light rule" {
  said = replies(96, ["pack 1 torch", "route d1 b1 home", "retreat light 1", "send"])
  (out, back) = said[3].cut_text("The light was running low, so we turned back.")
  expect out.contains("the Gaol") and back?.contains("a copper comb (21)") == true
  expect not said[3].contains("no more light") and said[3].contains("Day 2 of 20. You have 73 of")
}

test "a door that's swung shut is counted against a light rule" {
  said = replies(96, ["pack 1 torch", "route d1 b1 home", "retreat light 2", "send"])
  expect said[3].contains("The light was running low") and not said[3].contains("the Gaol")
  expect said[3].contains("Day 2 of 20. You have 60 of")
}

test "a party is sent if a salve at the door gives it somewhere to go" {
  said = replies(604, ["send", "pack 2 torches salve", "buy", "send"])
  expect said[3].contains("tells you: - Hild needed a salve.")
  expect said[3].contains("sells for 96 gold") and said[3].contains("Day 3 of 20. You have 120 of")
}

test "the rule is checked before a salve at the door, and a refused party uses none" {
  var talk = Session(604)
  expect talk.play(["send", "pack 2 torches", "send"]) == paragraph(nowhere_to_go)

  _ = talk.play(["pack 2 torches salve", "buy", "retreat health 9"])
  before = copy talk
  expect talk.say("send") == """
    They'd get no farther than your door, since you told them to turn back when
    anyone is down to 9 health.
    """
  expect talk == before and talk.shop.day == 2 and talk.shop.gold == 48
  expect talk.shop.on_shelf(:salve) == 1
  expect talk.shop.tavern.first_where(person => person.name == "Hild")?.health == 9
}

test "a dropped pack can put out the light under any rule, and the help says so" {
  said = replies(10253, [
    "party tilda hild wren",
    "pack 3 torches wedge notebook",
    "route c2 home",
    "retreat health 6 light 4",
    "send",
  ])
  dark = said[4].cut_text("Tilda's pack was left behind.").1?.cut_text("We had no more light").1
  expect dark?.contains("Hild took a fall in the dark. It killed Hild.") == true
  expect help().split_text("\n\n").get(2) == """
    A step takes a turn, and so does opening a door or hanging a rope. Left to
    explore, a party avoids monsters that it knows are a match for it, but it
    follows a route whatever is on it. If it knows no way to a stop, it searches
    as warily as it explores, so name any dangerous room that it should go
    through. Names can be shortened. Torches can be lost with a dropped pack or a
    death, so no light rule is sure to keep a party out of the dark.
    """
}

table Line | text: Str {
  send     | "send"
  buy      | "buy"
  wait     | "wait"
  map      | "map"
  shop     | "shop"
  room     | "room c2"
  gear     | "gear"
  report   | "report 1"
  alone    | "party tilda"
  crowd    | "party brannoc hild osric jory"
  newcomer | "party aldous"
  dark     | "pack nothing"
  laden    | "pack 2 torches rope salve"
  plunge   | "route a6 e6"
  errand   | "route c2 home"
  nowhere  | "route home"
  reckless | "retreat never"
  timid    | "retreat monsters turns 9"
  dim      | "retreat light 0"
  jobs     | "jobs"
  survey   | "accept survey"
  bounty   | "accept bounty"
  parcel   | "accept parcel"
}

test "whatever is typed, the reply fits on the screen" (seed: Int, lines: List<Line>) {
  var talk = Session(seed)
  for line in lines {
    if talk.is_over() { return }
    for typed in [line.text, "buy", "send"] {
      if not talk.is_over() { expect talk.say(typed).lines().all(row => row.size <= 80) }
    }
  }
}

test "a season falls out the same whether or not the gear is asked for" (
  seed: Int,
  lines: List<Line>,
) {
  set_time_limit(120s)
  var quiet = Session(seed), curious = Session(seed)
  for typed in lines.flat_map(line => [line.text, "buy", "send"]) {
    if quiet.is_over() { return }
    _ = curious.say("gear")
    expect curious.say(typed) == quiet.say(typed) and curious == quiet
  }
}

// The order that buys the gear in a reply to `gear`, in the reply's own words.
fn order_for(listing: Str) -> Text {
  sentences = listing.words().list().join(" ").split('.').list().map(sentence => Text(sentence))
  piles = sentences.filter_map(sentence => sentence.cut_text(": ").1.map(pile => Text(pile)))
  pieces = piles.flat_map(pile => pile.replace(" and ", ", ").split_text(", ").map(it => Text(it)))
  "buy 0 torches {pieces.filter(piece => not piece.starts_with("a parcel")).join(" ")}"
}

expect order_for("A1 Gaol: 2 ropes, a salve and\na parcel for B3.\nB2: a sword.\nTo replace it.")
  == "buy 0 torches 2 ropes a salve a sword"

test "ordering all the gear that's listed costs what the list says" (seed: Int, lines: List<Line>) {
  set_time_limit(120s)
  var talk = Session(seed)
  for line in lines {
    for typed in [line.text, "buy", "send"] {
      if talk.is_over() { return }
      _ = talk.say(typed)
    }

    listing = talk.say("gear")
    if listing == no_gear { continue }
    var trial = copy talk
    reply = trial.say(order_for(listing))
    bill = if reply.cut_text("That would cost ").1 is some(rest) {
      rest.cut(' ').0.to_int() else panic("a refusal gives the cost")
    } else {
      talk.shop.gold - trial.shop.gold
    }

    expect listing.ends_with(".\nTo replace it all today would cost {bill} gold.")
  }
}

// The fees and deposits that a reply says are paid.
fn announced_pay(reply: Str) -> Int {
  reply.lines()
    .filter_map(row => row.cut_text(" is done. You get ").1)
    .sum(terms => terms.words().filter_map(word => word.trim_suffix(".").to_int()).sum())
}

test "whatever is typed, only buying or a deposit costs gold, and only a descent brings gold or news" (
  seed: Int,
  lines: List<Line>,
) {
  var talk = Session(seed)
  for typed in lines.flat_map(line => [line.text, "buy", "send"]) {
    if talk.is_over() { return }
    before = copy talk.shop
    reply = talk.say(typed)
    after = talk.shop
    if after.reports.size > before.reports.size {
      expect typed == "send" and (talk.is_over() or after.day == before.day + 1)
      share = after.reports[before.reports.size].account?.share else 0
      expect after.gold == before.gold + share + announced_pay(reply)
    } else if typed == "wait" {
      expect after.gold == before.gold and after.map == before.map and after.day == before.day + 1
    } else if reply.starts_with("You buy") {
      bill = Gear.all.sum(
        piece => (after.on_shelf(piece) - before.on_shelf(piece)) * before.price(piece)
      )
      expect after.gold == before.gold - bill and after.day == before.day
      expect reply.replace("\n", " ").ends_with("for {bill} gold, and have {after.gold} left.")
    } else if typed.starts_with("accept") and reply.ends_with(", accepted.") {
      expect reply.ends_with("Fee {5 * (before.gold - after.gold)}, accepted.")
      expect after.map == before.map and after.day == before.day
    } else {
      expect after == before
    }
  }
}

expect help().lines().all(row => row.size <= 80)

expect ["jobs", "accept", "survey", "bounty", "parcel", "deposit"].all(
  word => help().contains(word)
)
