import ./sketches { chart_of, dated, floor_of }

const larder = grid.rooms[0]
const rats = Band.of(:rat, 3)

test "the later sighting wins, whichever is merged first" {
  (day, order) = each((3, 6), (4, 0))
  earlier = dated([(3, :monsters(larder, rats))], first_order: 5)
  later = dated([(day, :monsters(larder, none))], first_order: order)
  var map = Chart()
  for report in each([earlier, later], [later, earlier]) { map.merge(report) }
  expect map == later
}

test "old notes fill a gap, and keep their own date" {
  var map = dated([(9, :monsters(larder, rats))])
  map.merge(dated([(2, floor_of("A1", [:gear(:rope)]))]))
  expect map.band(larder) == rats and map.floor(larder)?.things == [:gear(:rope)]
  expect map.sightings[:floor(larder)].when.day == 2
  expect map.sightings[:monsters(larder)].when.day == 9
}

test "news of one thing never displaces news of another" {
  var facts = List<Fact>(), map = Chart()
  for spot in grid.rooms {
    facts.extend([:name(spot, :larder), :monsters(spot, rats), floor_of(spot.label()), :trap(spot)])
    for side in spot.sides() { facts.push_unique(:way(side.edge, :door)) }
  }

  for order, fact in facts { map.merge(dated([(1, fact)], first_order: order)) }
  expect map.sightings.map((_, sighting) => sighting.fact) == facts
}

test "a room is surveyed once its floor and all of its sides are known" {
  var map = chart_of([floor_of("A1")])
  for side in larder.sides() {
    expect not map.is_surveyed(larder)
    map.merge(chart_of([:way(side.edge, :wall)]))
  }

  expect map.is_surveyed(larder)
}

expect Chart().title(larder) == "A1"
expect chart_of([:name(larder, :larder)]).title(larder) == "Larder"
