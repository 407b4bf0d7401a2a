// One party's day underground, played out a step at a time.
part senses, evidence, hauling, perils

import random { Rng }
import ./adventurers { Adventurer, Role }
import ./chart { Chart, Fact, Floor, Sighting, Subject, When }
import ./dungeon { Dungeon }
import ./gear { Gear, ItemId, Thing, Treasure }
import ./grid { Side, Spot, mouth }
import ./leader { Leader, Orders, Reason, Vitals }
import ./retreat { Condition }
import ./scenery { Band, Beast, Way }
import ./wandering

pub const torch_turns = 8

// The dead stay in the party's list, so that a position always means the same pack.
pub data Member { person: Adventurer, memory: Chart = Chart() }

pub fn Member.is_alive(self) -> Bool { @person.health > 0 }

// Something that happened in front of the whole party.
pub type Event =
  | entered(Side, Way)
  | fixed(Gear)
  | went_dark
  | took(Thing)
  | left(Thing)
  | delivered(Thing)
  | found_bodies(List<Text>)
  | found_notes(day: Int)
  | met(Band)
  | ambushed(Band)
  | fought
  | won(by: Text)
  | fled
  | dropped_pack(Text)
  | spotted_trap(Text)
  | sprang_trap(Text)
  | fell(Text)
  | treated(Text)
  | died(Text, Peril)
  | turned_back(Reason)

type Chore = deliver(ItemId) | treat(Size, ItemId) | pick_up(Pickup)

pub type Expedition {
  pub readonly dungeon: Dungeon,
  pub readonly members: List<Member>,
  pub readonly leader: Leader,
  pub readonly events: List<Event> = [],
  pub readonly deepest: Size = 0,
  pub readonly is_over: Bool = false,
  pub readonly turns: Size = 0,
  pub readonly flame: Size = 0,  // the turns left in the torch that's burning
  pub readonly is_lit: Bool = true,
  pub readonly open_door: Side? = none,  // It swings shut when the party leaves the room.
  day: Int,
  rng: Rng,
  sighting_count: Int = 0,
  evidence: ProofOnly<Evidence>,
}
  // No item is lost or added on the way, and only the living carry anything.
  claim every method { @has_same_items(old @dungeon) }
  claim every item in @dungeon.ledger.items {
    if item.place is :pack(who) { is_living(@members, who) }
  }

  // What this party or an earlier one has left only moves by being picked up.
  claim every method except [run, step, pick_up] {
    @dungeon.ledger.keeps_what_was_left(old @dungeon.ledger)
  }

  // Nothing gets into a memory, a notebook or the leader's head without evidence.
  claim every member in @members { @evidence.backs_memory(member.memory) }
  claim every id, pages in @dungeon.notes { @evidence.backs_notebook(id, pages) }
  claim @evidence.backs_leader(@leader.known)
  claim every (_, when) in @evidence.seen { when.day == @day and when.order <= @sighting_count }
  claim every method {
    @day == old @day
      and identical(@evidence.old_notes, old @evidence.old_notes)
      and identical(@evidence.map, old @evidence.map)
  }

  // The party keeps its orders, and never changes its mind about going home.
  claim every method { @leader.orders == old @leader.orders }
  claim every method {
    old @leader.turned_back is none or @leader.turned_back == old @leader.turned_back
  }

  // It only gets from room to room by walking, and time only passes by `pass_turn`.
  claim every method except [run, step, go, pass_turn] { @turns == old @turns }
  claim every method except [run, step, go, walk] { @leader.spot == old @leader.spot }

pub spec fn Expedition.has_same_items(self, earlier: Dungeon) -> Bool {
  @dungeon.ledger.items.size == earlier.ledger.items.size
    and @dungeon.ledger.accounts_for(earlier.ledger)
    and @dungeon.ledger.sends_nothing_back(earlier.ledger)
}

spec fn is_living(members: [Member], who: Int) -> Bool {
  0 <= who < members.size and members[who].person.health > 0
}

// The gear has to be on the shelf, and has to fit in the party's packs along with any parcel there.
// The day has to be later than any other party's, or their news would outrank what this one sees
// for itself.
pub fn Expedition.new(
  take dungeon: Dungeon,
  party: [Adventurer],
  kit: [Gear],
  take leader: Leader,
  day: Int,
  take rng: Rng,
) -> Expedition {
  proved require dungeon.ledger.has_empty_packs()
  claim not result.is_over and result.has_same_items(old dungeon)
  claim result.set_out_with((old leader).known, old dungeon, day)
  claim result.leader.orders == (old leader).orders
  claim result.dungeon.ledger.keeps_what_was_left((old dungeon).ledger)

  members = party.map(person => Member { person })
  spec evidence = Evidence { map: leader.known, old_notes: dungeon.notes, seen: [], read: [] }
  var trip = Expedition { dungeon, members, leader, day, rng, evidence: proof_only(evidence) }

  // Arms are handed out first, while the fighters have room for them.
  for piece in kit.sorted_by(piece => piece is not :sword | :shield) {
    id = trip.dungeon.ledger.find(piece, :shelf) else panic("the gear is on the shelf")
    bearer = trip.bearer_for(:gear(piece)) else panic("the gear fits in the packs")
    trip.dungeon.ledger.move(id, :pack(bearer))
  }

  for id in trip.dungeon.ledger.parcels_on_shelf() {
    bearer = trip.bearer_for(trip.dungeon.ledger.items[id].thing) else panic("the parcel fits too")
    trip.dungeon.ledger.move(id, :pack(bearer))
  }

  trip.witness(trip.ways_out(), :everyone)
  trip
}

// Why the party turned back before its first step, if it did.
pub fn Expedition.reason_for_staying(self) -> Reason? {
  require @is_over

  if @turns == 0 { @leader.turned_back } else { none }
}

pub fn Expedition.has_survivors(self) -> Bool { @members.any(member => member.is_alive()) }

// Everyone is either dead or back at the shop.
pub spec fn Expedition.has_ended(self) -> Bool {
  @leader.spot == mouth or every member in @members { member.person.health == 0 }
}

pub fn Expedition.run(edit self) {
  claim old @is_over or @has_ended()
  claim never uses Expedition.fight_round except [Expedition.step]
  claim never uses Leader.enter except [Expedition.step]
  claim never uses gear.Ledger.move except [Expedition.step]

  while not @is_over { @step() }
}

// Takes at most one turn, so that the retreat rule is never met for long without being checked.
pub fn Expedition.step(edit self) {
  claim if @is_over and not old @is_over { @has_ended() }

  claim @only_takes_from(old @leader.spot, old @dungeon)

  // With a parcel for this room, a light and no monsters, it delivers before it does anything else.
  claim if any id in 0..old @dungeon.ledger.items.size { (old self).can_deliver(id) } {
    @turns == old @turns and any id in 0..old @dungeon.ledger.items.size {
      (old self).can_deliver(id) and @only_delivers(id, old @dungeon)
    }
  }

  // It turns back as soon as its rule is met, and at turn 60 whatever its rule.
  claim every condition in @leader.orders.rule {
    if (old self).meets(condition) { @leader.turned_back is not none }
  }

  claim if old @turns >= 60 { @leader.turned_back is not none }

  // It never turns back for its rule any sooner.
  claim if old @leader.turned_back is none and @leader.turned_back is some(:rule(condition)) {
    @leader.orders.rule.has(condition) and (old self).meets(condition)
  }

  // It decides again after every turn and round, and does only what was decided.
  claim @turns <= old @turns + 1
  claim Leader.decide.calls.size == 1
  claim before Expedition.fight_round(_) { last Leader.decide returned :fight }
  claim Expedition.fight_round.calls.size <= 1
  claim @leader.spot == old @leader.spot
    or (last Leader.decide returned :go(side)
      and @leader.spot == side.beyond
      and @turns == old @turns + 1)

  was_outward = @leader.turned_back is none
  chore = @next_chore()
  action = @leader.decide(@vitals(), has_chore: chore is not none)
  if was_outward and @leader.turned_back is some(reason) { @events.push(:turned_back(reason)) }
  match action {
    :do_chore => match chore else panic("there's a chore") {
      :deliver(parcel) => @deliver(parcel)
      :treat(who, salve) => @treat(who, salve)
      :pick_up(pickup) => @pick_up(pickup)
    }
    :fight => @fight_round()
    :go(side) => @go(side)
    :come_out => @is_over = true
  }

  if @living().is_empty() { @is_over = true }
}

fn Expedition.next_chore(self) -> Chore? {
  @next_delivery().map(parcel => Chore.deliver(parcel))
    else @next_treatment()
    else @next_pickup().map(pickup => Chore.pick_up(pickup))
}

// The walk home and the monsters in the room are as the leader knows them.
spec fn Expedition.meets(self, condition: Condition) -> Bool {
  match condition {
    :health(limit) => any member in @members { member.person.health <= limit }
    :deaths(limit) => @members.count(member => member.person.health == 0) >= limit
    :light(limit) => @leader.turns_home(@vitals()) + limit >= @light()
    :loot(limit) => @loot() >= limit
    :turns(limit) => @turns >= limit
    :monsters => @leader.known.band(@leader.spot) is not none
  }
}

spec fn Expedition.light(self) -> Int {
  @flame
    + 8 * @dungeon.ledger.items.count(
      item => item.place is :pack(_) and item.thing == :gear(:torch)
    )
}

spec fn Expedition.loot(self) -> Int {
  @dungeon.ledger.items.sum(
    item => if item.place is :pack(_) and item.thing is :treasure(treasure) {
      treasure.value
    } else {
      0
    }
  )
}

pub fn Expedition.vitals(self) -> Vitals {
  claim result.healths == @members.map(member => member.person.health)
  claim result.light == @light() and result.loot == @loot() and result.turns == @turns
  claim result.ropes
    == @dungeon.ledger.items.count(item => item.place is :pack(_) and item.thing == :gear(:rope))

  carried = @dungeon.ledger.carried()
  Vitals {
    healths: @members.map(member => member.person.health),
    might: @might(),
    light: @flame + torch_turns * carried.count(thing => thing == :gear(:torch)),
    loot: carried.sum(thing => if thing is :treasure(treasure) { treasure.value } else { 0 }),
    turns: @turns,
    ropes: carried.count(thing => thing == :gear(:rope)),
    open_door: @open_door,
  }
}

fn Expedition.might(self) -> Int {
  living = @living()
  swords = living.count(who => @bears(who, :sword))
  adventurers.might(living.map(who => @members[who].person), swords)
}

// The positions in the party of those who are alive.
fn Expedition.living(self) -> List<Size> {
  claim every who in result { is_living(@members, who) }
  claim every who, member in @members { member.person.health == 0 or result.has(who) }

  List.filled_by(@members.size, who => Size(who)).filter(who => @members[who].is_alive())
}

fn Expedition.free_slots(self, who: Size) -> Int {
  @members[who].person.role.slots - @dungeon.ledger.ids_at(:pack(who)).size
}

// A sword or a shield goes to the best fighter who has none. The rest goes where there's most room.
fn Expedition.bearer_for(self, thing: Thing) -> Size? {
  claim if result is some(who) { is_living(@members, who) }

  with_room = @living().filter(who => @free_slots(who) > 0)
  if thing is :gear(piece) and piece is :sword | :shield {
    unarmed = with_room.filter(who => not @bears(who, piece))
    if unarmed.max_by(who => @members[who].person.damage()) is some(who) { return who }
  }

  with_room.max_by(who => @free_slots(who))
}

// Spends a turn on getting through this side: opening the way if it's shut, or else walking it.
// Any monsters in the room strike at the party's backs.
fn Expedition.go(edit self, side: Side) {
  proved require @leader.spot.borders(side)
  claim @leader.spot == old @leader.spot or @leader.spot == side.beyond
  claim @turns == old @turns + 1

  @pass_turn()
  @suffer_blows()
  if @living().is_empty() { return }
  match @dungeon.way(side.edge) {
    :wall => panic("the party has seen this room's walls")
    :shaft => @fix(:rope, side)
    :door if @open_door != side => @heave_door(side)
    way => return @walk(side, way)
  }

  @wait_for_company(is_noisy: @open_door == side)
}

// A torch is used up when it's lit.
fn Expedition.pass_turn(edit self) {
  claim @turns == old @turns + 1

  @turns += 1
  if @flame == 0 and @dungeon.ledger.find_carried(:torch) is some(id) {
    @dungeon.ledger.move(id, :used_up)
    @flame = torch_turns
  }

  if @is_lit and @flame == 0 { @events.push(:went_dark) }
  @is_lit = @flame > 0
  if @is_lit { @flame -= 1 }
}

fn Expedition.heave_door(edit self, side: Side) {
  proved require @leader.spot.borders(side) and @dungeon.way(side.edge) == :door

  @open_door = side
  @witness([:way(side.edge, :door)], :everyone)
  is_calm = @dungeon.band_at(@leader.spot) is none
  if is_calm and @dungeon.ledger.find_carried(:wedge) is not none { @fix(:wedge, side) }
}

// Monsters may walk in on a party that spends a turn in one room.
fn Expedition.wait_for_company(edit self, is_noisy: Bool) {
  spot = @leader.spot
  was_alone = @dungeon.band_at(spot) is none
  wandering.pass_turn(edit @dungeon, edit @rng, spot)
  if is_noisy { wandering.hear_noise(edit @dungeon, edit @rng, spot) }
  if was_alone and @dungeon.band_at(spot) is some(band) {
    @events.push(:ambushed(band))
    @look_around()
  }
}

fn Expedition.fix(edit self, piece: Gear, side: Side) {
  proved require @leader.spot.borders(side)

  id = @dungeon.ledger.find_carried(piece) else panic("the party carries what it fixes")
  @dungeon.ledger.move(id, :fixed(side.edge))
  @events.push(:fixed(piece))
  @witness([:way(side.edge, @dungeon.way(side.edge))], :everyone)
}

fn Expedition.walk(edit self, side: Side, way: Way) {
  proved require @leader.spot.borders(side) and @dungeon.way(side.edge) == way
  claim @leader.spot == side.beyond

  if @dungeon.band_at(@leader.spot) is not none { @flee() }
  @open_door = none
  @deepest = max(@deepest, side.beyond.level)
  @events.push(:entered(side, way))
  @witness([:way(side.edge, way)], :everyone)
  is_first_visit = @leader.enter(side.beyond)
  if side.beyond == mouth { return }

  wandering.pass_turn(edit @dungeon, edit @rng, side.beyond)
  @notice_bodies()
  @look_around()
  @risk_trap()
  @risk_fall()
  if @dungeon.band_at(side.beyond) is some(band) { @events.push(:met(band)) }
  if is_first_visit { @scout_ahead() }
}
