// What a party decides to do next. It goes by its orders and its own knowledge alone, since this
// module can't see the real dungeon.
import ./chart { Chart, Sighting }
import ./grid { Side, Spot, mouth }
import ./retreat { Condition, Rule, Status }
import ./routes { Travelers }

// Every party starts for home by this turn, whatever its rule.
pub const last_turn = 60

pub data Orders {
  route: List<Spot> = [],
  then_explore: Bool = true,
  rule: Rule = [:health(4), :light(2)],
}

// The state that the party is in.
pub data Vitals {
  healths: List<Size>,
  might: Int,
  light: Size,
  loot: Size,
  turns: Size,
  ropes: Size = 0,
  open_door: Side? = none,  // the one in this room that they've just opened
}

pub type Reason = rule(Condition) | late | route_ended | nothing_left | darkness

// A chore, such as picking something up, takes no time.
pub type Action = do_chore | fight | go(Side) | come_out

pub type Leader {
  pub readonly orders: Orders,
  pub readonly known: Chart,
  pub readonly spot: Spot = mouth,
  pub readonly turned_back: Reason? = none,
  stops_done: Size = 0,
  visited: Set<Spot> = Set(),
}
  claim every method { @orders == old @orders }
  claim every method { old @turned_back is none or @turned_back == old @turned_back }

// The party starts with a copy of the shop's map.
pub fn Leader.new(orders: Orders, map: Chart) -> Leader { Leader { orders, known: map } }

pub fn Leader.see(edit self, sighting: Sighting) { @known.record(sighting) }

pub fn Leader.read(edit self, notes: Chart) { @known.merge(notes) }

// Returns true if it's the party's first time in the room.
pub fn Leader.enter(edit self, spot: Spot) -> Bool {
  @spot = spot
  @visited.add(spot)
}

pub fn Leader.decide(edit self, vitals: Vitals, has_chore: Bool) -> Action {
  // The party turns back as soon as its rule is met, and never blames a rule that wasn't.
  claim every condition in @orders.rule {
    if retreat.holds(condition, (old self).status(vitals)) { @turned_back is not none }
  }

  claim if old @turned_back is none and @turned_back is some(:rule(condition)) {
    @orders.rule.has(condition) and retreat.holds(condition, (old self).status(vitals))
  }

  claim if has_chore { result is :do_chore }
  claim if vitals.turns >= 60 { @turned_back is not none }

  // From then on it fights no more, and spends time on nothing but the way home.
  claim if @turned_back is not none {
    match result {
      :do_chore => has_chore
      :fight => false
      :go(side) => side == step_home(old @known, old @spot, vitals)
      :come_out => @spot == mouth
    }
  }

  claim if result is :come_out { @spot == mouth }

  // Out or back, it only takes a way that it knows of.
  claim if result is :go(side) { routes.is_known_way(@known, @spot, side, vitals.ropes) }

  if @turned_back is none {
    if retreat.trigger(@orders.rule, @status(vitals)) is some(condition) {
      @turned_back = :rule(condition)
    } else if vitals.turns >= last_turn {
      @turned_back = :late
    }
  }

  if has_chore { return :do_chore }
  if @turned_back is none {
    if @known.band(@spot) is not none { return :fight }
    if @follow_route(vitals) is some(side) { return :go(side) }
    if @explore(vitals) is some(side) { return :go(side) }
    @turned_back = if not @orders.then_explore {
      :route_ended
    } else if vitals.light == 0 {
      :darkness
    } else {
      :nothing_left
    }
  }

  if @spot == mouth { return :come_out }
  :go(step_home(@known, @spot, vitals) else panic("a party can go back the way it came"))
}

pub fn Leader.status(self, vitals: Vitals) -> Status {
  Status {
    healths: vitals.healths,
    spare_light: vitals.light - @turns_home(vitals),
    loot: vitals.loot,
    turns: vitals.turns,
    faces_monsters: @known.band(@spot) is not none,
  }
}

// How long the walk home would still take, if the way is as the party believes. An open door makes
// the walk shorter, but has no part in choosing it.
pub fn Leader.turns_home(self, vitals: Vitals) -> Int {
  steps = routes.walk(@known, @spot, mouth, homeward(vitals.might))
    else panic("a party can go back the way it came")
  routes.turns_for(@known, steps, vitals.open_door)
}

// A party only picks fights that it should win with ease.
fn nerve(might: Int) -> Int { might / 2 }

// On a known way to a stop, a party faces any monsters that it can't go round.
pub fn on_route(might: Int, ropes: Size) -> Travelers {
  Travelers { ropes, nerve: nerve(might), is_daring: true }
}

// Searching or exploring, it keeps out of the rooms of monsters that are beyond its nerve.
fn searching(might: Int, ropes: Size) -> Travelers {
  Travelers { ropes, nerve: nerve(might), is_daring: false }
}

// Going home, it runs past anything that it has to. It doesn't count on its ropes, since it may
// drop them.
fn homeward(might: Int) -> Travelers {
  Travelers { ropes: 0, nerve: nerve(might), is_daring: true }
}

fn step_home(known: Chart, from: Spot, vitals: Vitals) -> Side? {
  routes.next_step(known, from, [mouth], homeward(vitals.might))
}

// Passes over each stop that the party has reached, or has no hope of reaching.
fn Leader.follow_route(edit self, vitals: Vitals) -> Side? {
  claim if result is some(side) { routes.is_known_way(@known, @spot, side, vitals.ropes) }
  claim identical(self, Leader { ..old self, stops_done: @stops_done })

  while @orders.route.get(@stops_done) is some(stop) {
    if stop != @spot and @step_toward(stop, vitals) is some(side) { return side }
    @stops_done += 1
  }

  none
}

// If they know no way to the stop, they look for one, in the uncharted room that's nearest to it.
fn Leader.step_toward(self, stop: Spot, vitals: Vitals) -> Side? {
  claim if result is some(side) { routes.is_known_way(@known, @spot, side, vitals.ropes) }

  daring = on_route(vitals.might, vitals.ropes)
  if routes.next_step(@known, @spot, [stop], daring) is some(side) { return side }

  wary = searching(vitals.might, vitals.ropes)
  uncharted = grid.rooms.filter(room => room.sides().any(side => not @known.has(:way(side.edge))))
  for room in uncharted.sorted_by(room => room.distance_to(stop)) {
    if routes.next_step(@known, @spot, [room], wary) is some(side) { return side }
  }

  none
}

fn Leader.explore(self, vitals: Vitals) -> Side? {
  claim if result is some(side) { routes.is_known_way(@known, @spot, side, vitals.ropes) }

  if not @orders.then_explore or vitals.light == 0 { return none }
  goals = grid.rooms.filter(room => not @visited.has(room) and @is_worth_a_look(room))
  routes.next_step(@known, @spot, goals, searching(vitals.might, vitals.ropes))
}

fn Leader.is_worth_a_look(self, room: Spot) -> Bool {
  floor = @known.floor(room) else return true
  not @known.is_surveyed(room)
    or floor.things.any(thing => thing is :treasure(_) | :gear(:notebook))
}
