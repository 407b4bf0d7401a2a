// Where a party goes, and that it only goes by what it knows. retreat.tests has turning back.
import ./chart { Fact }
import ./expedition { descent, new_map, path_of }
import ./session { Session, play, say }
import ./sketches { at, caves, chart_of, edge, errand, monsters_in, no_monsters_in, unwrapped }

pub const fit = Vitals { healths: [12, 9], might: 200, light: 20, loot: 0, turns: 1 }

// A party that stands in C1, with a tunnel to the west and a door to the east.
pub fn in_first_room(orders: Orders, more: [Fact] = []) -> Leader {
  facts: List<Fact> = [
    :way(edge("C0-C1"), :stairs),
    :way(edge("B1-C1"), :tunnel),
    :way(edge("C1-D1"), :door),
    :way(edge("C1-C2"), :wall),
  ]
  var guide = Leader(orders, chart_of(facts + more))
  _ = guide.enter(at("C1"))
  guide
}

// The room that the party goes to next, or else what it does instead.
pub fn next_move(edit guide: Leader, vitals: Vitals = fit, has_chore: Bool = false) -> Text {
  match guide.decide(vitals, has_chore) {
    :go(side) => side.beyond.label()
    other => "{other}"
  }
}

test "left to itself, a party tries the nearest unknown room that's safe enough" {
  var curious = in_first_room(Orders {})
  expect next_move(edit curious) == "B1"

  var wary = in_first_room(Orders {}, [monsters_in("B1", :troll)])
  expect next_move(edit wary) == "D1"
}

test "it follows its route even into danger, and goes home at the end if it was told to" {
  orders = Orders { route: [at("B1")], then_explore: false }
  var guide = in_first_room(orders, [monsters_in("B1", :troll)])
  expect next_move(edit guide) == "B1"

  _ = guide.enter(at("B1"))
  expect next_move(edit guide) == "fight"

  guide.read(chart_of(List.filled(9, no_monsters_in("B1"))))
  expect next_move(edit guide) == "C1" and guide.turned_back == :route_ended
}

test "it searches toward a stop that it knows no way to" {
  var guide = in_first_room(Orders { route: [at("E3")] })
  expect next_move(edit guide) == "D1"
}

test "a search keeps away from strong monsters, unless their room is named" {
  var wary = Session(36)
  expect unwrapped(play(edit wary, ["send", "pack 4 torches", "route c2 home"]))
    == "Route C2, then home. Your map shows them no way to C2, so they'll search for one where "
      + "they dare."
  search = unwrapped(say(edit wary, "send"))
  expect search.contains("Down the rope is the Kitchen") and not search.contains("Cistern")
  entry = say(edit wary, "room d2")
  expect entry.starts_with("The Cistern") and entry.contains("4 goblins")

  var bold = Session(36)
  expect unwrapped(play(edit bold, ["send", "pack 4 torches", "route d2 c2 home"]))
    .ends_with(". They may meet 4 goblins in D2.")
  report = unwrapped(say(edit bold, "send"))
  expect report.contains("the Kennel") and report.contains("Day 3 of 20. You have 157 of")
}

test "a party takes a shortcut home if it's on the map, and not if it only exists" {
  dug = caves([
    ("C1-D1", :tunnel),
    ("D1-D2", :stairs),
    ("D2-D3", :stairs),
    ("C3-D3", :tunnel),
    ("C2-C3", :stairs),
    ("C1-C2", :stairs),
  ])
  orders = Orders { route: ["D1", "D2", "D3", "C3"].map(label => at(label)), rule: [:turns(5)] }

  // Having stood in C1 and C3, it has seen both ends of the shortcut.
  expect path_of(descent(dug, [:porter], [:torch], orders)) == "C1 D1 D2 D3 C3 C2 C1 C0"

  var longer = copy dug
  longer.passages.swap_remove(edge("C1-C2"))
  for labels in ["B2-C2", "B1-B2", "B1-C1"] { longer.passages[edge(labels)] = :stairs }
  longer.passages[edge("D1-D2")] = :door
  longer.passages[edge("C1-D1")] = :door
  slow = Orders { ..orders, then_explore: false, rule: [] }
  expect path_of(descent(longer, [:porter], [:torch, :torch], slow))
    == "C1 D1 D2 D3 C3 D3 D2 D1 C1 C0"

  map = chart_of([:way(edge("B2-C2"), :stairs), :way(edge("B1-B2"), :stairs)])
  expect path_of(descent(longer, [:porter], [:torch, :torch], slow, map))
    == "C1 D1 D2 D3 C3 C2 B2 B1 C1 C0"
}

test "a party follows a way that it reads of in a notebook" {
  var dug = caves([
    ("C1-D1", :door),
    ("D1-D2", :stairs),
    ("D2-D3", :stairs),
    ("C3-D3", :tunnel),
    ("C2-C3", :stairs),
    ("B2-C2", :tunnel),
    ("B1-B2", :stairs),
    ("B1-C1", :tunnel),
  ])
  dug.passages[edge("D1-D2")] = :door
  dug.ledger.add(:gear(:notebook), :floor(at("C3")))
  orders = errand(["D1", "D2", "D3", "C3"])
  expect path_of(descent(dug, [:porter], [:torch, :torch], orders)).ends_with("C3 D3 D2 D1 C1 C0")

  dug.notes[0] = chart_of([:way(edge("B2-C2"), :tunnel), :way(edge("B1-B2"), :stairs)])
  expect path_of(descent(dug, [:porter], [:torch, :torch], orders)).ends_with("C3 C2 B2 B1 C1 C0")
}

// A hung rope stays, so no real map is wrong in this way.
test "where its map is wrong about a way, a party goes by what it sees, and corrects the map" {
  dug = caves([
    ("C1-D1", :door),
    ("D1-D2", :stairs),
    ("D2-D3", :stairs),
    ("C3-D3", :tunnel),
    ("B3-C3", :tunnel),
    ("B2-B3", :stairs),
    ("B1-B2", :shaft),
    ("B1-C1", :tunnel),
  ])
  map = chart_of([:way(edge("B1-B2"), :roped_shaft)])
  orders = errand(["D1", "D2", "D3", "C3", "B3"])
  trip = descent(dug, [:scout], [:torch, :torch], orders, map)
  expect path_of(trip) == "C1 D1 D2 D3 C3 B3 B2 B3 C3 D3 D2 D1 C1 C0"
  expect new_map(trip).way(edge("B1-B2")) == :shaft
}
