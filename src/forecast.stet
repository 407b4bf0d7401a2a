// What the shop's map says will happen on a route. Nothing here can see the real dungeon.
import ./adventurers { Adventurer }
import ./chart { Chart, Fact, Sighting, When }
import ./gear { Kit }
import ./grid { Side, Spot, mouth }
import ./leader
import ./routes { Travelers }
import ./scenery { Band }

// The turns that the whole route takes, or else the first stop that the map shows no way to.
pub type Reach = walk(turns: Int) | no_way_to(Spot)

pub data Forecast { reach: Reach, dangers: List<(Spot, Band)> }

pub fn of_route(map: Chart, route: [Spot], party: [Adventurer], kit: Kit) -> Forecast {
  // No stop's monsters go unmentioned, and none are made up.
  claim every stop in route { stop == mouth or warns_of(result.dangers, map, stop) }
  claim every (room, band) in result.dangers { map.band(room) == band }

  var rehearsal = Rehearsal(map, party, kit)
  for nth, stop in route {
    invariant every done in route[..nth] { done == mouth or rehearsal.entered.has(done) }

    if not rehearsal.go_to(stop) {
      // There's no telling which way a search will take them, so only the stops are known.
      var rooms = copy rehearsal.entered
      rooms.extend(route[nth..])
      return Forecast { reach: :no_way_to(stop), dangers: dangers_in(rooms, map) }
    }
  }

  Forecast { reach: :walk(rehearsal.turns), dangers: dangers_in(rehearsal.entered, map) }
}

spec fn warns_of(dangers: [(Spot, Band)], map: Chart, room: Spot) -> Bool {
  if map.band(room) is some(band) { dangers.has((room, band)) }
}

// The monsters that the map shows in these rooms, in the rooms' order.
fn dangers_in(rooms: Set<Spot>, map: Chart) -> List<(Spot, Band)> {
  rooms.filter_map(room => map.band(room).map(band => (room, band)))
}

// A party that walks a copy of the map, and marks on it what they'd change. Each leg of the route
// is chosen by that copy, so it counts on the ropes, wedges and victories of the legs before it.
type Rehearsal {
  marked: Chart,
  travelers: Travelers,
  wedges: Size,
  at: Spot = mouth,
  turns: Int = 0,
  entered: Set<Spot> = Set(),  // in the order that they first come to them
}
  claim @at == mouth or @entered.has(@at)

fn Rehearsal.new(map: Chart, party: [Adventurer], kit: Kit) -> Rehearsal {
  travelers = leader.on_route(starting_might(party, kit), kit.get(:rope) else 0)
  Rehearsal { marked: map, travelers, wedges: kit.get(:wedge) else 0 }
}

// The might that a party will have as it leaves the shop, when it has handed out its swords and
// used what salves it needs.
fn starting_might(party: [Adventurer], kit: Kit) -> Int {
  var treated = copy party, salves = kit.get(:salve) else 0
  for edit person in treated {
    while salves > 0 and person.needs_salve() {
      person.use_salve()
      salves -= 1
    }
  }

  adventurers.might(treated, min(kit.get(:sword) else 0, party.size))
}

// Returns false if the map shows no way there.
fn Rehearsal.go_to(edit self, stop: Spot) -> Bool {
  claim @entered.has_all(old @entered) and (@at == stop or not result)

  steps = routes.walk(@marked, @at, stop, @travelers) else return false
  @turns += routes.turns_for(@marked, steps)
  for side in steps {
    @rig(side)
    @enter(side.beyond)
  }

  true
}

// Hangs a rope in a shaft that has none, or wedges a door if there's a wedge left.
fn Rehearsal.rig(edit self, side: Side) {
  way = @marked.way(side.edge)
  if way == :shaft {
    @travelers.ropes -= 1
    @suppose(:way(side.edge, :roped_shaft))
  } else if way == :door and @wedges > 0 {
    @wedges -= 1
    @suppose(:way(side.edge, :wedged_door))
  }
}

// They're supposed to win any fight unhurt. The room is then marked as empty, so that later legs
// go through it and make no detour.
fn Rehearsal.enter(edit self, room: Spot) {
  is_first_visit = @entered.add(room)
  @at = room
  if is_first_visit and @marked.band(room) is not none { @suppose(:monsters(room, none)) }
}

// It's dated after any real news.
fn Rehearsal.suppose(edit self, fact: Fact) {
  when = When { day: Int.max_value(), order: 0 }
  @marked.record(Sighting { fact, when, source: :word_of("the forecast") })
}
