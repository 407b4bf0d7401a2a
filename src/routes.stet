// Finding a way by a chart. Nothing here can see the real dungeon.
import graph
import ./chart { Chart }
import ./grid { Side, Spot }
import ./scenery { Way }

// How many turns out of their way a party will go to avoid monsters.
const detour_for_weak = 3
const detour_for_strong = 20

// `nerve` is the might of the strongest band that they'd choose to fight. If they aren't `daring`,
// they won't enter a stronger one's room even when there's no other way.
pub data Travelers { has_rope: Bool, nerve: Int, is_daring: Bool }

// Whether the chart shows a way from `from` through this side, for people with or without a rope.
pub spec fn is_known_way(known: Chart, from: Spot, side: Side, has_rope: Bool) -> Bool {
  from.side(side.direction) == side
    and known.way(side.edge) is some(way)
    and way != :wall
    and (way != :shaft or has_rope)
}

// The first step toward the nearest goal. It's none if no known way leads to one.
pub fn next_step(known: Chart, from: Spot, goals: [Spot], travelers: Travelers) -> Side? {
  claim if result is some(side) { is_known_way(known, from, side, travelers.has_rope) }

  best_side(known, from, costs_to(known, goals, travelers), travelers)
}

// Every step to the goal, as `next_step` would take them if nothing changed on the way.
pub fn walk(known: Chart, from: Spot, goal: Spot, travelers: Travelers) -> List<Side>? {
  costs = costs_to(known, [goal], travelers)
  var steps = List<Side>(), at = from
  while at != goal {
    side = try best_side(known, at, costs, travelers)
    steps.push(side)
    at = side.beyond
  }

  steps
}

pub fn turns_for(known: Chart, steps: [Side]) -> Int {
  steps.sum(side => Int((known.way(side.edge) else panic("a walk keeps to known ways")).turns))
}

table is_passable(way: Way, has_rope: Bool) -> Bool {
  :wall  | _     => false
  :shaft | false => false
  _      | _     => true
}

fn step_cost(known: Chart, side: Side, travelers: Travelers) -> u32? {
  way = try known.way(side.edge)
  if not is_passable(way, travelers.has_rope) { return none }
  band = known.band(side.beyond) else return way.turns
  if band.might() <= travelers.nerve { return way.turns + detour_for_weak }
  if travelers.is_daring { way.turns + detour_for_strong } else { none }
}

// The cost from each spot to its nearest goal, by the spot's index.
fn costs_to(known: Chart, goals: [Spot], travelers: Travelers) -> List<Int?> {
  var edges = List<(Int, Int)>(), costs = List<u32>()
  for spot in grid.rooms + [grid.mouth] {
    for side in spot.sides() {
      cost = step_cost(known, side, travelers) else continue
      edges.push((side.beyond.index(), spot.index()))  // The search runs backward from the goals.
      costs.push(cost)
    }
  }

  network = graph.Network.from_edges(grid.spot_count, edges) else panic("spots are on the grid")
  paths = network.shortest_paths(goals.map(goal => Int(goal.index())), costs)
  List.filled_by(grid.spot_count, index => paths.cost(index))
}

fn best_side(known: Chart, from: Spot, costs: [Int?], travelers: Travelers) -> Side? {
  claim if result is some(side) { is_known_way(known, from, side, travelers.has_rope) }

  var best: Side? = none, lowest = Int.max_value()
  for direction in grid.Direction.all {
    side = from.side(direction) else continue
    cost = step_cost(known, side, travelers) else continue
    rest = costs[side.beyond.index()] else continue
    if cost + rest < lowest {
      best = side
      lowest = cost + rest
    }
  }

  best
}
