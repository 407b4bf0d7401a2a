import ./sketches { at, chart_of, edge, floor_of, parcel, trinket }

expect piles(Chart()) == []

test "the shallowest rooms come first, and then the westmost, whenever they were seen" {
  map = chart_of(["E6", "A2", "E1", "B1"].map(label => floor_of(label, [:gear(:rope)])))
  expect piles(map).map(pile => pile.room.label()) == ["B1", "E1", "A2", "E6"]
}

test "treasure, the dead, hung ropes and wedged doors aren't listed" {
  map = chart_of([
    floor_of("B1", [trinket(100)]),
    floor_of("C1", [:gear(:wedge), trinket(100), :gear(:rope)]),
    floor_of("D1", bodies: ["Hild"]),
    :way(edge("C1-D1"), :wedged_door),
    :way(edge("D1-D2"), :roped_shaft),
  ])
  expect piles(map) == [Pile { room: at("C1"), things: [:gear(:wedge), :gear(:rope)] }]
}

test "a parcel is listed unless it's in the room that it's for" {
  map = chart_of([floor_of("B1", [parcel("B1")]), floor_of("C2", [parcel("C2"), parcel("B3")])])
  expect piles(map) == [Pile { room: at("C2"), things: [parcel("B3")] }]
}

test "every piece in every room has to be replaced, and no parcel" {
  map = chart_of([
    floor_of("B1", [:gear(:torch), parcel("B3"), :gear(:torch)]),
    floor_of("C2", [:gear(:sword), :gear(:torch)]),
  ])
  expect replacements(piles(map)) == Map.of_pairs([(:torch, 3), (:sword, 1)])
}
