import ./chart { Fact }
import ./sketches { at, chart_of, dated, floor_of, monsters_in, no_monsters_in, parcel }

// The jobs of a season in which the map never changes, and the morning after it.
fn season(map: Chart) -> List<Job> {
  var board = Board()
  for day in 1..=21 { board.post(map, day) }
  board.jobs
}

fn rooms_for(kind: Kind, map: Chart) -> Text {
  season(map).filter(job => job.kind == kind).map(job => job.room.label()).join(" ")
}

test "from day 6 the kinds take turns, and each is open for three days but not past day 20" {
  facts = grid.rooms.flat_map(room => [floor_of(room.label()), monsters_in(room.label())])
  posted = season(chart_of(facts))
  expect posted.map(job => job.kind.name[..1]).join("") == "sbpsbpsbpsbpsbp"
  expect posted.map(job => job.last_day)
    == [8, 9, 10, 11, 12, 13, 14, 15, 16, 17, 18, 19, 20, 20, 20]
}

test "a survey goes by the day of the floor's news, then by depth, then from the west" {
  map = dated([
    (2, floor_of("A1")),
    (2, floor_of("D2")),
    (2, floor_of("B2")),
    (3, floor_of("A4")),
    (1, floor_of("E1")),
    (1, monsters_in("A5")),
    (5, monsters_in("E1")),
  ])
  expect rooms_for(:survey, map) == "E1 B2 D2 A1 A4"
}

test "a bounty or a parcel goes by depth, then from the west, however old the news" {
  map = dated([
    (1, monsters_in("A1")),
    (2, monsters_in("D3")),
    (4, monsters_in("B3")),
    (4, no_monsters_in("C5")),
    (1, floor_of("A1")),
    (2, floor_of("E2")),
    (3, floor_of("C2")),
  ])
  expect rooms_for(:bounty, map) == "B3 D3 A1"
  expect rooms_for(:parcel, map) == "C2 E2 A1"
}

test "no job is posted in the wyrm's room, or from a blank map" {
  expect season(chart_of([floor_of("C6"), monsters_in("C6", :wyrm)])) == []
  expect season(Chart()) == []
}

test "the fee goes by the kind and the level, and the deposit is a fifth of it" {
  (kind, label, fee, deposit) =
    each((Kind.survey, "A1", 10, 2), (Kind.bounty, "E6", 120, 24), (Kind.parcel, "C3", 45, 9))
  job = Job { kind, room: at(label), last_day: 8 }
  expect job.fee() == fee and job.deposit() == deposit
}

// Whether this news finishes a job for C2 that was accepted on day 7, when it's heard on day 8.
fn finishes(kind: Kind, news: [(Int, Fact)]) -> Bool {
  var board = Board { jobs: [Job { kind, room: at("C2"), last_day: 8, accepted_on: 7 }] }
  board.settle(dated(news), 8).size == 1
}

test "a survey takes news of both the floor and the monsters, from the day it was accepted" {
  expect finishes(:survey, [(7, floor_of("C2")), (8, monsters_in("C2"))])
  expect finishes(:survey, [(8, floor_of("C2")), (7, no_monsters_in("C2"))])
  expect not finishes(:survey, [(6, floor_of("C2")), (8, no_monsters_in("C2"))])
  expect not finishes(:survey, [(8, floor_of("C2")), (6, no_monsters_in("C2"))])
  expect not finishes(:survey, [(8, floor_of("C2")), (8, no_monsters_in("D2"))])
}

test "a bounty takes news that the room is empty, from the day it was accepted" {
  expect finishes(:bounty, [(7, no_monsters_in("C2")), (7, monsters_in("D2"))])
  expect not finishes(:bounty, [(6, no_monsters_in("C2")), (8, floor_of("C2"))])
  expect not finishes(:bounty, [(8, monsters_in("C2"))])
  expect not finishes(:bounty, [])
}

test "a parcel job takes its own parcel on its own floor" {
  expect finishes(:parcel, [(8, floor_of("C2", [parcel("C2")])), (8, monsters_in("C2"))])
  expect not finishes(:parcel, [
    (8, floor_of("C2", [parcel("D2")])),
    (8, floor_of("D2", [parcel("C2")])),
  ])
}

test "a job is settled once, and only while it's accepted and open" {
  map = dated([(7, no_monsters_in("C2"))])
  var board = Board { jobs: [Job { kind: :bounty, room: at("C2"), last_day: 8 }] }
  expect board.settle(map, 7) == []

  board.accept(0, 7)
  expect board.settle(map, 9) == []
  expect board.settle(map, 8).size == 1 and board.settle(map, 8) == []
  expect board.open_jobs(8) == [] and board.newly_lapsed(9) == []
}
