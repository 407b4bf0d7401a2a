// Finding a way by a chart. Nothing here can see the real dungeon.
import graph
import ./chart { Chart }
import ./grid { Side, Spot }
import ./scenery { Way }

// How many turns out of their way a party will go to avoid monsters.
const detour_for_weak = 3
const detour_for_strong = 20

// `nerve` is the might of the strongest band that they'd choose to fight. If they aren't `daring`,
// they won't enter a stronger one's room even when there's no other way.
pub data Travelers { ropes: Size, nerve: Int, is_daring: Bool }

// Whether the chart shows a way from `from` through this side, for people with this many ropes.
pub spec fn is_known_way(known: Chart, from: Spot, side: Side, ropes: Size) -> Bool {
  from.side(side.direction) == side
    and known.way(side.edge) is some(way)
    and way != :wall
    and (way != :shaft or ropes > 0)
}

// The first step toward the nearest goal. It's none if no known way leads to one.
pub fn next_step(known: Chart, from: Spot, goals: [Spot], travelers: Travelers) -> Side? {
  claim if result is some(side) { is_known_way(known, from, side, travelers.ropes) }

  best_side(known, from, costs_to(known, goals, travelers), travelers)
}

// Every step to the goal, as `next_step` would take them if nothing changed on the way.
pub fn walk(known: Chart, from: Spot, goal: Spot, travelers: Travelers) -> List<Side>? {
  claim if result is some(steps) { (steps.last()?.beyond else from) == goal }

  costs = costs_to(known, [goal], travelers)
  var steps = List<Side>(), at = from, ropes = travelers.ropes
  while at != goal {
    side = try best_side(known, at, costs, Travelers { ..travelers, ropes })
    steps.push(side)
    ropes -= ropes_for(known, side)
    at = side.beyond
  }

  steps
}

// A door that's been heaved open is as quick to pass as one that's wedged.
pub fn turns_for(known: Chart, steps: [Side], open_door: Side? = none) -> Int {
  steps.sum(side => {
    way = known.way(side.edge) else panic("a walk keeps to known ways")
    Int(if side == open_door { Way.wedged_door.turns } else { way.turns })
  })
}

// A rope is left hanging, so each shaft that has none takes another.
fn ropes_for(known: Chart, side: Side) -> Size {
  if known.way(side.edge) == :shaft { 1 } else { 0 }
}

fn step_cost(known: Chart, side: Side, travelers: Travelers) -> u32? {
  way = try known.way(side.edge)
  if way == :wall or ropes_for(known, side) > travelers.ropes { return none }
  band = known.band(side.beyond) else return way.turns
  if band.might() <= travelers.nerve { return way.turns + detour_for_weak }
  if travelers.is_daring { way.turns + detour_for_strong } else { none }
}

// The cost from each spot to its nearest goal, for each number of ropes that may be left there.
// More than `most_ropes` would be no help.
data Costs { most_ropes: Size, by_node: List<Int?> }

fn node(spot: Spot, ropes: Size) -> Int { ropes * grid.spot_count + spot.index() }

fn Costs.from(self, spot: Spot, ropes: Size) -> Int? {
  @by_node[node(spot, min(ropes, @most_ropes))]
}

fn costs_to(known: Chart, goals: [Spot], travelers: Travelers) -> Costs {
  shafts = known.sightings.count((_, sighting) => sighting.fact is :way(_, :shaft))
  most_ropes = min(travelers.ropes, shafts)
  var edges = List<(Int, Int)>(), costs = List<u32>(), starts = List<Int>()
  for ropes in 0..=most_ropes { starts.extend(goals.map(goal => node(goal, ropes))) }
  for spot in grid.rooms + [grid.mouth] {
    for side in spot.sides() {
      cost = step_cost(known, side, travelers) else continue
      needed = ropes_for(known, side)
      for ropes in needed..=most_ropes {
        // The search runs backward from the goals.
        edges.push((node(side.beyond, ropes - needed), node(spot, ropes)))
        costs.push(cost)
      }
    }
  }

  node_count = (most_ropes + 1) * grid.spot_count
  network = graph.Network.from_edges(node_count, edges) else panic("spots are on the grid")
  paths = network.shortest_paths(starts, costs)
  Costs { most_ropes, by_node: List.filled_by(node_count, index => paths.cost(index)) }
}

fn best_side(known: Chart, from: Spot, costs: Costs, travelers: Travelers) -> Side? {
  claim if result is some(side) { is_known_way(known, from, side, travelers.ropes) }

  var best: Side? = none, lowest = Int.max_value()
  for direction in grid.Direction.all {
    side = from.side(direction) else continue
    cost = step_cost(known, side, travelers) else continue
    rest = costs.from(side.beyond, travelers.ropes - ropes_for(known, side)) else continue
    if cost + rest < lowest {
      best = side
      lowest = cost + rest
    }
  }

  best
}
