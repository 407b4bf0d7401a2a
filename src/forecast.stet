// What the shop's map says will happen on a route. Nothing here can see the real dungeon.
import ./adventurers { Adventurer }
import ./chart { Chart, Fact, Sighting, When }
import ./game { Kit }
import ./grid { Spot }
import ./leader
import ./routes { Travelers }
import ./scenery { Band }

// The turns that the whole route takes, or else the first stop that the map shows no way to.
pub type Reach = walk(turns: Int) | no_way_to(Spot)

pub data Forecast { reach: Reach, dangers: List<(Spot, Band)> }

// Follows the route on a copy of the map, and marks on that copy what the party would change. It
// supposes that they win each fight unhurt.
pub fn of_route(take map: Chart, route: [Spot], party: [Adventurer], kit: Kit) -> Forecast {
  // No stop's monsters go unmentioned, and none are made up.
  claim every stop in route {
    stop == grid.mouth or warns_of(result.dangers, old map, stop)
  }

  claim every (room, band) in result.dangers { (old map).band(room) == band }

  might = starting_might(party, kit)
  var travelers = Travelers {
    ropes: kit.get(:rope) else 0,
    nerve: leader.nerve(might),
    is_daring: true,
  }

  var wedges = kit.get(:wedge) else 0, at = grid.mouth, turns = 0, dangers = List<(Spot, Band)>()
  for nth, stop in route {
    invariant every done in route[..nth] { done == grid.mouth or warns_of(dangers, old map, done) }
    invariant at == grid.mouth or warns_of(dangers, old map, at)
    invariant has_moved_bands(old map, map, dangers)

    steps = routes.walk(map, at, stop, travelers) else {
      // There's no telling which way a search will take them, so only the stops are known.
      for later in route[nth..] { note_danger(edit dangers, edit map, later) }
      return Forecast { reach: :no_way_to(stop), dangers }
    }

    turns += routes.turns_for(map, steps)
    for taken, side in steps {
      invariant every done in route[..nth] {
        done == grid.mouth or warns_of(dangers, old map, done)
      }

      invariant at == grid.mouth or warns_of(dangers, old map, at)
      invariant every step in steps[..taken] { warns_of(dangers, old map, step.beyond) }
      invariant has_moved_bands(old map, map, dangers)

      if map.way(side.edge) == :shaft {
        travelers.ropes -= 1
        suppose(edit map, :way(side.edge, :roped_shaft))
      } else if map.way(side.edge) == :door and wedges > 0 {
        wedges -= 1
        suppose(edit map, :way(side.edge, :wedged_door))
      }

      note_danger(edit dangers, edit map, side.beyond)
    }

    at = stop
  }

  Forecast { reach: :walk(turns), dangers }
}

// The might that a party will have as it leaves the shop, when it has handed out its swords and
// used what salves it needs.
fn starting_might(party: [Adventurer], kit: Kit) -> Int {
  var treated = copy party, salves = kit.get(:salve) else 0
  for edit person in treated {
    while salves > 0 and person.needs_salve() {
      person.use_salve()
      salves -= 1
    }
  }

  adventurers.might(treated, min(kit.get(:sword) else 0, party.size))
}

spec fn warns_of(dangers: [(Spot, Band)], map: Chart, room: Spot) -> Bool {
  if map.band(room) is some(band) { dangers.has((room, band)) }
}

// Whether each band on the shop's map is still on the copy or else listed, and no other is listed.
spec fn has_moved_bands(shown: Chart, marked: Chart, dangers: [(Spot, Band)]) -> Bool {
  (every (room, band) in dangers { shown.band(room) == band }) and every room: Spot {
    marked.band(room) == shown.band(room)
      or (marked.band(room) is none and warns_of(dangers, shown, room))
  }
}

// The room is then marked as cleared, so that it's listed only once.
fn note_danger(edit dangers: List<(Spot, Band)>, edit map: Chart, room: Spot) {
  band = map.band(room) else return
  dangers.push((room, band))
  suppose(edit map, :monsters(room, none))
}

// It's dated after any real news.
fn suppose(edit map: Chart, fact: Fact) {
  when = When { day: Int.max_value(), order: 0 }
  map.record(Sighting { fact, when, source: :word_of("the forecast") })
}
