const larder = grid.rooms[0]
const rats = Band.of(:rat, 3)

fn seen(day: Int, order: Int, fact: Fact) -> Chart {
  var chart = Chart()
  chart.record(Sighting { fact, when: When { day, order }, source: :word_of("Wren") })
  chart
}

test "the later sighting wins, whichever is merged first" {
  (day, order) = each((3, 6), (4, 0))
  earlier = seen(3, 5, :monsters(larder, rats))
  later = seen(day, order, :monsters(larder, none))
  var map = Chart()
  for report in each([earlier, later], [later, earlier]) { map.merge(report) }
  expect map == later
}

test "old notes fill a gap, and keep their own date" {
  var map = seen(9, 0, :monsters(larder, rats))
  map.merge(seen(2, 0, :floor(larder, Floor { things: [:gear(:rope)] })))
  expect map.band(larder) == rats and map.floor(larder)?.things == [:gear(:rope)]
  expect map.sightings[:floor(larder)].when.day == 2
  expect map.sightings[:monsters(larder)].when.day == 9
}

test "news of one thing never displaces news of another" {
  var facts = List<Fact>(), map = Chart()
  for spot in grid.rooms {
    facts.extend([:name(spot, :larder), :monsters(spot, rats), :floor(spot, Floor {}), :trap(spot)])
    for side in spot.sides() { facts.push_unique(:way(side.edge, :door)) }
  }

  for order, fact in facts { map.merge(seen(1, order, fact)) }
  expect map.sightings.map((_, sighting) => sighting.fact) == facts
}

test "a room is surveyed once its floor and all of its sides are known" {
  var map = seen(1, 0, :floor(larder, Floor {}))
  for side in larder.sides() {
    expect not map.is_surveyed(larder)
    map.merge(seen(1, 1, :way(side.edge, :wall)))
  }

  expect map.is_surveyed(larder)
}

expect Chart().title(larder) == "A1"
expect seen(1, 0, :name(larder, :larder)).title(larder) == "Larder"
