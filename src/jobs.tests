// Posting, accepting and paying jobs. jobs_model.tests checks the same on drawn seasons.
import ./chart { Fact }
import ./game { altered }
import ./parcels { parcel_run, send_to }
import ./session { Session, dusk, on_day_six, play, say }
import ./sketches { at, chart_of, dated, floor_of, monsters_in, no_monsters_in, parcel }

// The jobs of a season in which the map never changes, and the morning after it.
fn season(map: Chart) -> List<Job> {
  var board = Board()
  for day in 1..=21 { board.post(map, day) }
  board.jobs
}

fn rooms_for(kind: Kind, map: Chart) -> Text {
  season(map).filter(job => job.kind == kind).map(job => job.room.label()).join(" ")
}

test "from day 6 the kinds take turns, and each is open for three days but not past day 20" {
  facts = grid.rooms.flat_map(room => [floor_of(room.label()), monsters_in(room.label())])
  posted = season(chart_of(facts))
  expect posted.map(job => job.kind.name[..1]).join("") == "sbpsbpsbpsbpsbp"
  expect posted.map(job => job.last_day)
    == [8, 9, 10, 11, 12, 13, 14, 15, 16, 17, 18, 19, 20, 20, 20]
}

test "a survey goes by the day of the floor's news, then by depth, then from the west" {
  map = dated([
    (2, floor_of("A1")),
    (2, floor_of("D2")),
    (2, floor_of("B2")),
    (3, floor_of("A4")),
    (1, floor_of("E1")),
    (1, monsters_in("A5")),
    (5, monsters_in("E1")),
  ])
  expect rooms_for(:survey, map) == "E1 B2 D2 A1 A4"
}

test "a bounty or a parcel goes by depth, then from the west, however old the news" {
  map = dated([
    (1, monsters_in("A1")),
    (2, monsters_in("D3")),
    (4, monsters_in("B3")),
    (4, no_monsters_in("C5")),
    (1, floor_of("A1")),
    (2, floor_of("E2")),
    (3, floor_of("C2")),
  ])
  expect rooms_for(:bounty, map) == "B3 D3 A1"
  expect rooms_for(:parcel, map) == "C2 E2 A1"
}

test "no job is posted in the wyrm's room, or from a blank map" {
  expect season(chart_of([floor_of("C6"), monsters_in("C6", :wyrm)])) == []
  expect season(Chart()) == []
}

test "the fee goes by the kind and the level, and the deposit is a fifth of it" {
  (kind, label, fee, deposit) =
    each((Kind.survey, "A1", 10, 2), (Kind.bounty, "E6", 120, 24), (Kind.parcel, "C3", 45, 9))
  job = Job { kind, room: at(label), last_day: 8 }
  expect job.fee() == fee and job.deposit() == deposit
}

// Whether this news finishes a job for C2 that was accepted on day 7, when it's heard on day 8.
fn finishes(kind: Kind, news: [(Int, Fact)]) -> Bool {
  var board = Board { jobs: [Job { kind, room: at("C2"), last_day: 8, accepted_on: 7 }] }
  board.settle(dated(news), 8).size == 1
}

test "a survey takes news of both the floor and the monsters, from the day it was accepted" {
  expect finishes(:survey, [(7, floor_of("C2")), (8, monsters_in("C2"))])
  expect finishes(:survey, [(8, floor_of("C2")), (7, no_monsters_in("C2"))])
  expect not finishes(:survey, [(6, floor_of("C2")), (8, no_monsters_in("C2"))])
  expect not finishes(:survey, [(8, floor_of("C2")), (6, no_monsters_in("C2"))])
  expect not finishes(:survey, [(8, floor_of("C2")), (8, no_monsters_in("D2"))])
}

test "a bounty takes news that the room is empty, from the day it was accepted" {
  expect finishes(:bounty, [(7, no_monsters_in("C2")), (7, monsters_in("D2"))])
  expect not finishes(:bounty, [(6, no_monsters_in("C2")), (8, floor_of("C2"))])
  expect not finishes(:bounty, [(8, monsters_in("C2"))])
  expect not finishes(:bounty, [])
}

test "a parcel job takes its own parcel on its own floor" {
  expect finishes(:parcel, [(8, floor_of("C2", [parcel("C2")])), (8, monsters_in("C2"))])
  expect not finishes(:parcel, [
    (8, floor_of("C2", [parcel("D2")])),
    (8, floor_of("D2", [parcel("C2")])),
  ])
}

test "a job is settled once, and only while it's accepted and open" {
  map = dated([(7, no_monsters_in("C2"))])
  var board = Board { jobs: [Job { kind: :bounty, room: at("C2"), last_day: 8 }] }
  expect board.settle(map, 7) == []

  board.accept(0, 7)
  expect board.settle(map, 9) == []
  expect board.settle(map, 8).size == 1 and board.settle(map, 8) == []
  expect board.open_jobs(8) == [] and board.newly_lapsed(9) == []
}

// The tests below play the jobs as the player does.

test "the first job is posted on day 6, and ends the morning's screen" {
  var talk = Session(119)
  expect play(edit talk, ["send", "wait", "wait", "wait"]).ends_with("only 2 turns more.")
  expect say(edit talk, "jobs") == "There are no jobs today."

  survey = "Survey   Fresh news of C2 by day 8. Fee 20, deposit 4."
  expect say(edit talk, "wait").ends_with("only 2 turns more.\n{survey}")
    and say(edit talk, "jobs") == survey
}

test "the board keeps its order as jobs come and go, and never has the same job twice" {
  var talk = on_day_six(119)
  expect play(edit talk, ["wait", "wait", "wait", "jobs"]) == """
    Survey   Fresh news of D2 by day 11. Fee 20, deposit 4.
    Bounty   Clear B1 by day 9. Fee 20, deposit 4.
    Parcel   Deliver to C2 by day 10. Fee 30, deposit 6.
    """

  expect not say(edit talk, "wait").lower_ascii().contains("bounty")
  while talk.shop.day < 19 { _ = say(edit talk, "wait") }
  expect say(edit talk, "wait").ends_with("Parcel   Deliver to D1 by day 20. Fee 15, deposit 3.")
}

test "a job that's accepted and not done costs its deposit, and one that's ignored costs nothing" {
  var talk = on_day_six(119)
  expect talk.shop.gold == 116
  expect say(edit talk, "accept survey") == "Survey   Fresh news of C2 by day 8. Fee 20, accepted."
  expect talk.shop.gold == 112
  expect not play(edit talk, ["wait", "wait"]).contains("lapsed")
  expect say(edit talk, "jobs") == """
    Survey   Fresh news of C2 by day 8. Fee 20, accepted.
    Bounty   Clear B1 by day 9. Fee 20, deposit 4.
    Parcel   Deliver to C2 by day 10. Fee 30, deposit 6.
    """

  morning = say(edit talk, "wait").lines()
  expect morning[2] == "=== Day 9 of 20. You have 112 of the 1000 gold."
  expect morning[3] == "The survey job for C2 has lapsed. You lose your deposit of 4."
  expect morning.has("Survey   Fresh news of D2 by day 11. Fee 20, deposit 4.")
  expect not say(edit talk, "wait").contains("lapsed") and talk.shop.gold == 112
}

test "a job can't be accepted if it isn't open, twice, or without the deposit" {
  (setup, order, reply, gold): (List<Str>, Str, Str, Int) = each(
    ([], "accept bounty", "No bounty job is open today.", 116),
    (["wait", "wait", "wait", "wait"], "accept bounty", "No bounty job is open today.", 116),
    ([], "accept", "Name one job, as in: accept survey (or bounty, or parcel)", 116),
    (["wait", "wait", "accept parcel"], "accept p", "You've already accepted the parcel job.", 110),
    (
      ["buy 4 swords 2 salves a torch"],
      "accept survey",
      "That would cost 4 gold, and you have 2.",
      2,
    ),
  )
  var talk = on_day_six(119)
  _ = play(edit talk, setup)
  before = copy talk
  expect say(edit talk, order) == reply and talk == before and talk.shop.gold == gold
}

test "the last coin can go on a deposit" {
  var talk = on_day_six(119)
  expect play(edit talk, ["buy 4 swords 2 salves", "accept survey"]).ends_with("accepted.")
  expect talk.shop.gold == 0
}

const to_c2: List<Str> = ["pack 3 torches", "route c2 home", "send"]

test "a survey pays its fee and its deposit once, and its report says so ever after" {
  var talk = on_day_six(119)
  _ = say(edit talk, "accept s")
  report = Text(dusk(play(edit talk, to_c2)))
  expect report.contains("your share is 67.")
  expect report.ends_with(
    "\nThe survey job for C2 is done. You get 20 gold, and your deposit of 4."
  )
  expect talk.shop.day == 7 and talk.shop.gold == 203
  expect say(edit talk, "jobs") == "Bounty   Clear B1 by day 9. Fee 20, deposit 4."
  expect say(edit talk, "report 6") == report and talk.shop.gold == 203
}

test "news from before a job was accepted earns nothing" {
  var talk = on_day_six(119)
  expect not dusk(play(edit talk, to_c2)).contains("job") and talk.shop.gold == 183
  expect play(edit talk, ["accept survey", "wait", "wait"])
    .contains("The survey job for C2 has lapsed.")
  expect talk.shop.gold == 179
}

test "a survey isn't done by a party that forgets the floor" {
  var talk = on_day_six(6)
  reply = play(edit talk, [
    "accept survey", "party brannoc hild", "pack 3 torches", "route e2 home", "send",
  ])
  expect not dusk(reply).contains("job") and talk.shop.day == 7 and talk.shop.gold == 110
  expect reply.contains("Survey   Fresh news of E2 by day 8. Fee 20, accepted.")

  entry = say(edit talk, "room e2").lines()
  expect entry.any(row => row.starts_with("  monsters") and row.contains("[day 6,"))
  expect entry.any(row => row.starts_with("  floor") and row.contains("[day 1,"))
}

test "a lost party's notes finish a survey, unless they're from before it was accepted" {
  is_early = each(true, false)
  var talk = on_day_six(144)
  if is_early { expect say(edit talk, "accept survey").contains("A2") }
  lost = play(edit talk, [
    "party jory",
    "pack 2 torches notebook",
    "route a2 explore",
    "retreat never",
    "send",
  ])
  expect dusk(lost).ends_with("Nobody comes back.")
  if not is_early { _ = say(edit talk, "accept survey") }
  expect talk.shop.gold == 104

  found = play(edit talk, [
    "party brannoc hild osric tilda",
    "pack 2 torches",
    "route explore",
    "retreat health 4 light 2",
    "send",
  ])
  expect say(edit talk, "room a2").contains("[day 6, Jory's notes]")
  expect found.contains("The survey job for A2 is done.") == is_early
  expect found.contains("Fresh news of A2 by day 8. Fee 20, accepted.") != is_early
  expect talk.shop.day == 8 and talk.shop.gold == if is_early { 170 } else { 146 }
}

test "a bounty is paid for a room that's been cleared" {
  var talk = on_day_six(119)
  reply = play(edit talk, ["wait", "accept bounty", "pack 3 torches", "route b1 home", "send"])
  expect reply.contains("your share is 10.")
  expect dusk(reply)
    .ends_with("The bounty job for B1 is done. You get 20 gold, and your deposit of 4.")
  expect talk.shop.day == 8 and talk.shop.gold == 146
}

test "a report ends with every job that was done, in the board's order" {
  var talk = on_day_six(119)
  reply = play(edit talk, [
    "wait",
    "wait",
    "wait",
    "accept bounty",
    "accept parcel",
    "accept survey",
    "party brannoc hild osric tilda",
    "pack 4 torches",
    "route b1 c2 home",
    "send",
  ])
  expect dusk(reply).lines().last_items(3) == [
    "The survey job for D2 is done. You get 20 gold, and your deposit of 4.",
    "The bounty job for B1 is done. You get 20 gold, and your deposit of 4.",
    "The parcel job for C2 is done. You get 30 gold, and your deposit of 6.",
  ]
}

test "a fee can win the deed on the day that it's paid" {
  var shop = altered(parcel_run(1), gold: 964)
  send_to(edit shop, "Hild", ["C2"])
  expect shop.day == 8 and shop.gold == 1000 and shop.ending() == :bought_deed
}
