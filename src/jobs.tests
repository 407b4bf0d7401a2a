import ./chart { Fact, Floor, Sighting, When }
import ./scenery { Band, Beast }
import ./sketches { at }

// A map of these facts, each with the day on which it was seen.
fn dated(news: [(Int, Fact)]) -> Chart {
  var map = Chart()
  for order, (day, fact) in news {
    map.record(Sighting { fact, when: When { day, order }, source: :word_of("Wren") })
  }

  map
}

fn bare(label: Str) -> Fact { :floor(at(label), Floor {}) }

fn lair(label: Str, beast: Beast = :rat) -> Fact { :monsters(at(label), Band.of(beast, 1)) }

// The jobs of a season in which the map never changes, and the morning after it.
fn season(map: Chart) -> List<Job> {
  var board = Board()
  for day in 1..=21 { board.post(map, day) }
  board.jobs
}

fn rooms_for(kind: Kind, map: Chart) -> Text {
  season(map).filter(job => job.kind == kind).map(job => job.room.label()).join(" ")
}

test "from day 6 the kinds take turns, and each is open for three days but not past day 20" {
  posted =
    season(dated(grid.rooms.flat_map(room => [(1, bare(room.label())), (1, lair(room.label()))])))
  expect posted.map(job => job.kind.name[..1]).join("") == "sbpsbpsbpsbpsbp"
  expect posted.map(job => job.last_day)
    == [8, 9, 10, 11, 12, 13, 14, 15, 16, 17, 18, 19, 20, 20, 20]
}

test "a survey goes by the day of the floor's news, then by depth, then from the west" {
  map = dated([
    (2, bare("A1")),
    (2, bare("D2")),
    (2, bare("B2")),
    (3, bare("A4")),
    (1, bare("E1")),
    (1, lair("A5")),
    (5, lair("E1")),
  ])
  expect rooms_for(:survey, map) == "E1 B2 D2 A1 A4"
}

test "a bounty or a parcel goes by depth, then from the west, however old the news" {
  map = dated([
    (1, lair("A1")),
    (2, lair("D3")),
    (4, lair("B3")),
    (4, :monsters(at("C5"), none)),
    (1, bare("A1")),
    (2, bare("E2")),
    (3, bare("C2")),
  ])
  expect rooms_for(:bounty, map) == "B3 D3 A1"
  expect rooms_for(:parcel, map) == "C2 E2 A1"
}

test "no job is posted in the wyrm's room, or from a blank map" {
  expect season(dated([(1, bare("C6")), (1, lair("C6", :wyrm))])) == []
  expect season(Chart()) == []
}

test "the fee goes by the kind and the level, and the deposit is a fifth of it" {
  (kind, label, fee, deposit) =
    each((Kind.survey, "A1", 10, 2), (Kind.bounty, "E6", 120, 24), (Kind.parcel, "C3", 45, 9))
  job = Job { kind, room: at(label), last_day: 8 }
  expect job.fee() == fee and job.deposit() == deposit
}

// Whether this news finishes a job for C2 that was accepted on day 7, when it's heard on day 8.
fn finishes(kind: Kind, news: [(Int, Fact)]) -> Bool {
  var board = Board { jobs: [Job { kind, room: at("C2"), last_day: 8, accepted_on: 7 }] }
  board.settle(dated(news), 8).size == 1
}

fn empty(label: Str) -> Fact { :monsters(at(label), none) }

fn holding(label: Str, parcel_for: Str) -> Fact {
  :floor(at(label), Floor { things: [:parcel(at(parcel_for))] })
}

test "a survey takes news of both the floor and the monsters, from the day it was accepted" {
  expect finishes(:survey, [(7, bare("C2")), (8, lair("C2"))])
  expect finishes(:survey, [(8, bare("C2")), (7, empty("C2"))])
  expect not finishes(:survey, [(6, bare("C2")), (8, empty("C2"))])
  expect not finishes(:survey, [(8, bare("C2")), (6, empty("C2"))])
  expect not finishes(:survey, [(8, bare("C2")), (8, empty("D2"))])
}

test "a bounty takes news that the room is empty, from the day it was accepted" {
  expect finishes(:bounty, [(7, empty("C2")), (7, lair("D2"))])
  expect not finishes(:bounty, [(6, empty("C2")), (8, bare("C2"))])
  expect not finishes(:bounty, [(8, lair("C2"))])
  expect not finishes(:bounty, [])
}

test "a parcel job takes its own parcel on its own floor" {
  expect finishes(:parcel, [(8, holding("C2", "C2")), (8, lair("C2"))])
  expect not finishes(:parcel, [(8, holding("C2", "D2")), (8, holding("D2", "C2"))])
}

test "a job is settled once, and only while it's accepted and open" {
  map = dated([(7, empty("C2"))])
  var board = Board { jobs: [Job { kind: :bounty, room: at("C2"), last_day: 8 }] }
  expect board.settle(map, 7) == []

  board.accept(0, 7)
  expect board.settle(map, 9) == []
  expect board.settle(map, 8).size == 1 and board.settle(map, 8) == []
  expect board.open_jobs(8) == [] and board.newly_lapsed(9) == []
}
