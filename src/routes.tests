import ./chart { Fact }
import ./expedition { descent, path_of }
import ./leader { Orders }
import ./sketches { at, caves, chart_of, edge, monsters_in }

const unroped = Travelers { ropes: 0, nerve: 100, is_daring: true }

// From A1, there's a short way to A2 by a shaft, and a long one by B1 and B2.
fn ring() -> List<Fact> {
  [
    :way(edge("A1-A2"), :shaft),
    :way(edge("A1-B1"), :tunnel),
    :way(edge("B1-B2"), :stairs),
    :way(edge("A2-B2"), :door),
  ]
}

fn labels(facts: [Fact], goal: Str, travelers: Travelers) -> Text? {
  steps = try walk(chart_of(facts), at("A1"), at(goal), travelers)
  steps.map(side => side.beyond.label()).join(" ")
}

test "a shaft is a shortcut only with a rope" {
  expect labels(ring(), "A2", unroped) == "B1 B2 A2"
  expect labels(ring(), "A2", Travelers { ..unroped, ropes: 1 }) == "A2"
  expect labels(ring() + [:way(edge("A1-A2"), :roped_shaft)], "A2", unroped) == "A2"
}

test "a rope opens one shaft" {
  deep = ring() + [:way(edge("A2-A3"), :shaft), :way(edge("A3-A4"), :shaft)]
  expect labels(deep, "A4", Travelers { ..unroped, ropes: 1 }) is none
  expect labels(deep, "A4", Travelers { ..unroped, ropes: 2 }) == "B1 B2 A2 A3 A4"
  expect labels(deep, "A4", Travelers { ..unroped, ropes: each(3, 3_000_000_000) }) == "A2 A3 A4"
}

test "a party with one rope saves it for the shaft that it can't go around" {
  passages: List<(Str, Way)> = [
    ("C1-C2", :shaft),
    ("C2-C3", :shaft),
    ("C1-D1", :tunnel),
    ("D1-D2", :stairs),
    ("C2-D2", :tunnel),
  ]
  map = chart_of(passages.map(((labels, way)) => Fact.way(edge(labels), way)))
  orders = Orders { route: [at("C3")], then_explore: false }
  trip = descent(caves(passages), [:scout], [:torch, :torch, :rope], orders, map)
  expect path_of(trip) == "C1 D1 D2 C2 C3 C2 D2 D1 C1 C0"
}

expect labels(ring(), "C1", unroped) is none

test "they go around monsters if they can, and past strong ones only if they dare" {
  guarded = ring() + [monsters_in("B1", :troll)]
  expect labels(guarded, "B2", Travelers { ..unroped, ropes: 1 }) == "A2 B2"
  expect labels(guarded, "B2", unroped) == "B1 B2"
  expect labels(guarded, "B2", Travelers { ..unroped, is_daring: false }) is none
}
