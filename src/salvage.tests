import ./chart { Fact, Floor }
import ./gear { Treasure }
import ./sketches { at, chart_of, edge }

const cup = Thing.treasure(Treasure { name: "a cup", value: 100 })

fn floor_of(label: Str, things: List<Thing>) -> Fact { :floor(at(label), Floor { things }) }

expect piles(Chart()) == []

test "the shallowest rooms come first, and then the westmost, whenever they were seen" {
  map = chart_of(["E6", "A2", "E1", "B1"].map(label => floor_of(label, [:gear(:rope)])))
  expect piles(map).map(pile => pile.room.label()) == ["B1", "E1", "A2", "E6"]
}

test "treasure, the dead, hung ropes and wedged doors aren't listed" {
  map = chart_of([
    floor_of("B1", [cup]),
    floor_of("C1", [:gear(:wedge), cup, :gear(:rope)]),
    :floor(at("D1"), Floor { bodies: ["Hild"] }),
    :way(edge("C1-D1"), :wedged_door),
    :way(edge("D1-D2"), :roped_shaft),
  ])
  expect piles(map) == [Pile { room: at("C1"), things: [:gear(:wedge), :gear(:rope)] }]
}

test "a parcel is listed unless it's in the room that it's for" {
  map = chart_of([
    floor_of("B1", [:parcel(at("B1"))]),
    floor_of("C2", [:parcel(at("C2")), :parcel(at("B3"))]),
  ])
  expect piles(map) == [Pile { room: at("C2"), things: [:parcel(at("B3"))] }]
}

test "every piece in every room has to be replaced, and no parcel" {
  map = chart_of([
    floor_of("B1", [:gear(:torch), :parcel(at("B3")), :gear(:torch)]),
    floor_of("C2", [:gear(:sword), :gear(:torch)]),
  ])
  expect replacements(piles(map)) == Map.of_pairs([(:torch, 3), (:sword, 1)])
}
