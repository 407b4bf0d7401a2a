import ./sketches { at, chart_of }

fn step(from: Str, direction: grid.Direction, way: Way) -> Event {
  :entered(at(from).side(direction) else panic("it's on the grid"), way)
}

test "new rooms are described once, and familiar ones are passed over" {
  map = chart_of([:name(at("C1"), :gatehouse), :name(at("D1"), :kennel), :name(at("D2"), :larder)])
  events: List<Event> = [
    step("C0", :down, :stairs),
    step("C1", :east, :tunnel),
    :took(:gear(:rope)),
    :took(:gear(:torch)),
    :fixed(:rope),
    step("D1", :down, :roped_shaft),
    :met(Band.of(:goblin, 2)),
    :fought,
    :died("Wren", :beast(:goblin)),
    :turned_back(:rule(:deaths(1))),
    :fled,
    :dropped_pack("Hild"),
    step("D2", :up, :roped_shaft),
    step("D1", :west, :tunnel),
    step("C1", :up, :stairs),
  ]
  expect tell(events, map, [at("D2")]) == [
    "We went through the Gatehouse to the Kennel. We took a torch and a rope. "
      + "We hung a rope in the shaft.",
    "Down the rope is the Larder, all hooks and no meat. We walked in on 2 goblins, cooking something with a tail. "
      + "A goblin killed Wren.",
    "We'd lost enough, so we turned back. We broke off the fight and ran. "
      + "Hild's pack was left behind. We came up by way of the Kennel and the Gatehouse.",
  ]
}

test "a room that was never seen has no name" {
  events: List<Event> = [:went_dark, step("C0", :down, :stairs), :fell("Hild")]
  expect tell(events, Chart(), [])
    == ["We had no more light, and went on by touch. We went to C1. Hild took a fall in the dark."]
}

test "a story names a parcel that's found, and tells of putting it down" {
  parcel = Thing.parcel(at("C2"))
  events: List<Event> = [
    :took(:gear(:rope)),
    :took(parcel),
    step("C1", :down, :stairs),
    :delivered(parcel),
  ]
  expect tell(events, Chart(), [])
    == ["We took a rope and a parcel for C2. We went to C2. We put down a parcel for C2."]
}
