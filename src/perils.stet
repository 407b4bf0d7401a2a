// Fights, flight, traps and wounds.
part of expedition

const chance_to_hit = 0.7
const chance_to_hit_in_the_dark = 0.35
const chance_to_be_hit = 0.6
const chance_to_spot_trap = 0.75
const chance_to_stumble = 0.3
const chance_to_drop_full_pack = 0.45
const shield_armor = 1

// What can hurt an adventurer.
pub type Peril = beast(Beast) | trap | fall

fn Expedition.bears(self, who: Size, piece: Gear) -> Bool {
  @dungeon.ledger.find(piece, :pack(who)) is not none
}

fn Expedition.damage_by(self, who: Size) -> Int {
  @members[who].person.damage() + if @bears(who, :sword) { adventurers.sword_damage } else { 0 }
}

// One exchange of blows, which takes no turn. The party strikes first.
fn Expedition.fight_round(edit self) {
  spot = @leader.spot
  band = @dungeon.band_at(spot) else panic("the party has seen who's in this room")
  var health = band.health, outcome = Event.fought
  for who in @living() {
    if @rng.chance(if @is_lit { chance_to_hit } else { chance_to_hit_in_the_dark }) {
      health -= @rng.between(@damage_by(who).ceil_div(3), @damage_by(who))
    }

    if health <= 0 {
      outcome = :won(@members[who].person.name)
      break
    }
  }

  @dungeon.rooms[spot].band = if health > 0 { Band { beast: band.beast, health } } else { none }
  if health <= 0 { @dungeon.rooms[spot].is_cleared = true }
  @events.push(outcome)
  @look_around()
  @suffer_blows()
  @scout_ahead()
}

// Each monster in the room strikes once. A fighter draws three times the blows that others do.
fn Expedition.suffer_blows(edit self) {
  band = @dungeon.band_at(@leader.spot) else return
  for _ in 0..band.count() {
    living = @living()
    odds = living.map(who => if @members[who].person.role == :fighter { 3.0 } else { 1.0 })
    who = living[@rng.weighted(odds) else return]
    if not @rng.chance(chance_to_be_hit) { continue }
    armor = if @bears(who, :shield) { shield_armor } else { 0 }
    @wound(who, @rng.between(1, band.beast.damage) - armor, :beast(band.beast))
  }
}

// The party runs from the room. The heavier a pack is, the likelier it is to be dropped.
fn Expedition.flee(edit self) {
  @events.push(:fled)
  for who in @living() {
    person = @members[who].person
    load = F64(person.role.slots - @free_slots(who)) / F64(person.role.slots)
    if @rng.chance(chance_to_drop_full_pack * load) {
      @events.push(:dropped_pack(person.name))
      @dungeon.ledger.spill(:pack(who), @leader.spot)
      @look_at_floor(:everyone)
    }
  }
}

fn Expedition.wound(edit self, who: Size, damage: Size, peril: Peril) {
  edit person = @members[who].person
  person.health = max(person.health - damage, 0)
  if person.health > 0 { return }

  @events.push(:died(person.name, peril))
  @dungeon.rooms[@leader.spot].bodies.push(person.name)
  @dungeon.ledger.spill(:pack(who), @leader.spot)
  @look_at_floor(:everyone)
}

// A trap is never disarmed, but a party that knows of it steps around it.
fn Expedition.risk_trap(edit self) {
  spot = @leader.spot
  if not @dungeon.rooms[spot].has_trap or @leader.known.has(:trap(spot)) { return }
  @witness([:trap(spot)], :everyone)
  scout = @scouts().first_where(_ => @is_lit and @rng.chance(chance_to_spot_trap))
  if scout is some(who) {
    @events.push(:spotted_trap(@members[who].person.name))
    return
  }

  victim = @rng.choice(@living()) else return
  @events.push(:sprang_trap(@members[victim].person.name))
  @wound(victim, spot.level + @rng.between(1, 4), :trap)
}

fn Expedition.risk_fall(edit self) {
  if @is_lit or not @rng.chance(chance_to_stumble) { return }
  victim = @rng.choice(@living()) else return
  @events.push(:fell(@members[victim].person.name))
  @wound(victim, @rng.between(1, 3), :fall)
}

// A salve goes to the weakest of those who need one.
fn Expedition.next_treatment(self) -> Chore? {
  salve = try @dungeon.ledger.find_carried(:salve)
  hurt = @living().filter(who => @members[who].person.needs_salve())
  :treat(try hurt.min_by(who => @members[who].person.health), salve)
}

fn Expedition.treat(edit self, who: Size, salve: ItemId) {
  @dungeon.ledger.move(salve, :used_up)
  @members[who].person.use_salve()
  @events.push(:treated(@members[who].person.name))
}
