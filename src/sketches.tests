// Helpers for tests that need a few rooms, facts or orders, or that read the game's text.
import random { Rng }
import ./chart { Chart, Fact, Floor, Sighting, When }
import ./digging
import ./dungeon { Dungeon, Room }
import ./gear { Thing, Treasure }
import ./grid { Edge, Spot }
import ./leader { Orders }
import ./retreat { Condition, Rule }
import ./scenery { Band, Beast, Chamber, Way }

// The spot with this reference, such as "C1". "C0" is the mouth.
pub fn at(label: Str) -> Spot {
  (grid.rooms + [grid.mouth]).first_where(spot => spot.label() == label) else panic("no such spot")
}

// The edge between two spots, such as "C1-D1".
pub fn edge(labels: Str) -> Edge { grid.edge_between(at(labels[..2]), at(labels[3..])) }

// A chart of what Wren saw, and on which days. Within a day, her sightings count up from
// `first_order`.
pub fn dated(news: [(Int, Fact)], first_order: Int = 0) -> Chart {
  var sketch = Chart()
  for nth, (day, fact) in news {
    when = When { day, order: first_order + nth }
    sketch.record(Sighting { fact, when, source: :word_of("Wren") })
  }

  sketch
}

// The same, all on day 1.
pub fn chart_of(facts: [Fact]) -> Chart { dated(facts.map(fact => (1, fact))) }

pub fn floor_of(label: Str, things: List<Thing> = [], bodies: List<Text> = []) -> Fact {
  :floor(at(label), Floor { things, bodies })
}

pub fn monsters_in(label: Str, beast: Beast = :rat, count: Int = 1) -> Fact {
  :monsters(at(label), Band.of(beast, count))
}

pub fn no_monsters_in(label: Str) -> Fact { :monsters(at(label), none) }

pub fn trinket(value: Size) -> Thing { :treasure(Treasure { name: "a trinket", value }) }

pub fn parcel(label: Str) -> Thing { :parcel(at(label)) }

// Empty rooms, with stairs from the mouth to C1 and these other passages.
pub fn caves(passages: [(Str, Way)]) -> Dungeon {
  var dug = Dungeon {}
  for index, spot in grid.rooms { dug.rooms[spot] = Room { chamber: Chamber.all[index] } }
  dug.passages[edge("C0-C1")] = :stairs
  for (labels, way) in passages { dug.passages[edge(labels)] = way }
  dug
}

// A generated dungeon's passages, with no monsters, traps or treasure in its rooms.
pub fn empty_dungeon(edit rng: Rng) -> Dungeon {
  Dungeon { ..caves([]), passages: digging.dig(edit rng).passages }
}

// A chart that's right about every way and every monster.
pub fn survey(dug: Dungeon) -> Chart {
  chart_of(grid.rooms.flat_map(room => {
    room.sides().map(side => Fact.way(side.edge, dug.way(side.edge)))
      + [Fact.monsters(room, dug.band_at(room))]
  }))
}

// Orders to go to these stops, and then straight home.
pub fn errand(stops: [Str], rule: Rule = []) -> Orders {
  Orders { route: stops.map(label => at(label)), then_explore: false, rule }
}

// The text with its wrapping and padding taken out.
pub fn unwrapped(text: Str) -> Text { text.words().list().join(" ") }

pub type Seed = Int where 0 <= it < 1_000_000

pub fn any_orders(edit rng: Rng) -> Orders {
  conditions: List<Condition> = [
    :health(rng.below(9)),
    :deaths(rng.between(1, 3)),
    :light(rng.below(6)),
    :loot(rng.between(1, 300)),
    :turns(rng.between(1, 40)),
    :monsters,
  ]
  Orders {
    route: rng.sample(grid.rooms, rng.below(4)),
    then_explore: rng.chance(0.8),
    rule: rng.sample(conditions, rng.below(3)),
  }
}
