// Sending a party down, and settling up with those who come back.
part of game

pub const largest_party = 4
pub const percent_per_adventurer = 12

pub data Plan { party: List<Text> = [], kit: Kit = Kit(), orders: Orders = Orders {} }

// A party that's lost gives no account.
pub data Report { day: Int, party: List<Text>, account: Account? }

pub data Account {
  survivors: List<Adventurer>,
  events: List<Event>,
  haul: List<Treasure>,
  share: Int,
  new_rooms: List<Spot>,         // which had no name on the map before
  monsters: List<(Spot, Band)>,  // seen that day, and left alive
  jobs_done: List<Job>,
}

// The dead's shares go to their kin, so the shop gains nothing by a death.
pub fn shop_percent(party_size: Size) -> Int { 100 - percent_per_adventurer * party_size }

// Plays out the day's expedition, and adds its report. It's for the caller to end the day.
pub fn Game.send(edit self, plan: Plan) {
  // Sightings are ordered within one party's day, so a second party's news could lose to the
  // first's.
  require @reports.last()?.day != @day
  claim if fails { identical(self, old self) }
  claim if (old self).descend(plan) returns trip {
    succeeds
      and maps_homecoming(old @map, @map, trip)
      and pays_up(old self, self, trip)
      and identical(@dungeon, trip.unpack())
      and if is_lost(trip) { hears_nothing(old self, self) }
  }

  // All news, on the map or in a notebook, began as something that a party saw that day.
  claim if (old self).descend(plan) returns trip {
    (every subject, sighting in @map.sightings {
      (old @map).sightings.get(subject) == sighting
        or (old self).has_grounds_for(subject, sighting, trip)
    })
      and every _, pages in @dungeon.notes {
        every subject, sighting in pages.sightings {
          (old self).has_grounds_for(subject, sighting, trip)
        }
      }
  }

  claim if succeeds { (old self).descend(plan) succeeds }
  claim @dungeon.ledger.items.size == old @dungeon.ledger.items.size

  trip = @descend(plan)
  @welcome(trip)
}

// The map gains what came home, all of it, and nothing else.
spec fn maps_homecoming(before: Chart, after: Chart, trip: Expedition) -> Bool {
  (every subject, sighting in after.sightings {
    before.sightings.get(subject) == sighting or trip.brings_home(subject, sighting)
  })
    and chart.is_as_fresh(after, before)
    and trip.is_all_on(after)
}

spec fn Game.has_grounds_for(self, subject: Subject, sighting: Sighting, trip: Expedition) -> Bool {
  (trip.has_seen(sighting) and sighting.when.day == @day)
    or any _, pages in @dungeon.notes { pages.sightings.get(subject) == sighting }
}

// The shop gets its share, and what's owed for the jobs that its map now shows to be done.
spec fn pays_up(before: Game, after: Game, trip: Expedition) -> Bool {
  share = trip.carried_home() * (100 - 12 * trip.members.size) / 100
  after.gold == before.gold + share + after.board.balance() - before.board.balance()
    and (is_lost(trip) or after.board.has_settled(before.board, after.map, before.day))
}

spec fn is_lost(trip: Expedition) -> Bool {
  every member in trip.members { member.person.health == 0 }
}

// No news, no story and no gold, whatever the party saw and found.
spec fn hears_nothing(before: Game, after: Game) -> Bool {
  after.gold == before.gold
    and after.board.jobs == before.board.jobs
    and (every subject, sighting in after.map.sightings {
      before.map.sightings.get(subject) == sighting
    })
    and after.reports.size == before.reports.size + 1
    and after.reports[before.reports.size].account is none
}

// The expedition as it ends, before the shop has heard anything of it.
fn Game.descend(self, plan: Plan) -> Expedition {
  claim if succeeds { result.has_ended() and result.leader.orders == plan.orders }
  claim if succeeds {
    result.has_same_items(@dungeon) and result.set_out_with(@map, @dungeon, @day)
  }

  var trip = @outfit(plan)
  trip.run()
  if trip.reason_for_staying() is some(reason) { fail Refusal.would_not_start(reason) }
  trip
}

fn Game.outfit(self, plan: Plan) -> Expedition {
  claim if succeeds { not result.is_over and result.has_same_items(@dungeon) }
  claim if succeeds { result.dungeon.ledger.keeps_what_was_left(@dungeon.ledger) }
  claim if succeeds {
    result.set_out_with(@map, @dungeon, @day) and result.leader.orders == plan.orders
  }

  party = @muster(plan.party)
  lacking = @shortfall(plan.kit)
  if not lacking.is_empty() { fail Refusal.not_on_shelf(lacking) }
  kit = Gear.all.flat_map(piece => List.filled(plan.kit.get(piece) else 0, piece))
  slots = party.sum(person => person.role.slots)
  load = kit.size + @parcels().size
  if load > slots { fail Refusal.too_heavy(load, slots) }

  guide = Leader(plan.orders, @map)
  Expedition(@dungeon, party, kit, guide, @day, random.stream(@seed, 2 * @day - 1))
}

// Finds the people with these names, if they can make up a party.
pub fn Game.muster(self, party: [Text]) -> List<Adventurer> {
  if party.is_empty() { fail Refusal.no_party }
  if party.size > largest_party { fail Refusal.party_too_large }
  party.map(name => {
    if party.count(other => other == name) > 1 { fail Refusal.named_twice(name) }
    @tavern.first_where(person => person.name == name) else fail Refusal.not_at_tavern(name)
  })
}

fn Game.welcome(edit self, trip: Expedition) {
  claim maps_homecoming(old @map, @map, trip)
  claim pays_up(old self, self, trip)
  claim identical(@dungeon, trip.unpack())
  claim if is_lost(trip) { hears_nothing(old self, self) }

  unnamed = grid.rooms.filter(room => @map.chamber(room) is none)
  trip.debrief(edit @map)
  @dungeon = trip.unpack()
  haul = trip.haul()
  share = haul.sum(treasure => treasure.value) * shop_percent(trip.members.size) / 100
  @gold += share

  has_survivors = trip.members.any(member => member.is_alive())
  jobs_done = if has_survivors { @board.settle(@map, @day) } else { [] }
  @gold += jobs_done.sum(job => job.fee() + job.deposit())

  var survivors = List<Adventurer>()
  for member in trip.members {
    seat = @tavern.find_where(person => person.name == member.person.name)
      else panic("the party came from the tavern")
    if member.is_alive() {
      @tavern[seat] = Adventurer {
        ..member.person,
        experience: member.person.experience + trip.deepest,
      }

      survivors.push(@tavern[seat])
    } else {
      @losses.push(Loss { person: @tavern.remove(seat), day: @day, was_seen_to_die: has_survivors })
    }
  }

  new_rooms = unnamed.filter(room => @map.chamber(room) is not none)
  @reports.push(Report {
    day: @day,
    party: trip.members.map(member => member.person.name),
    account: if has_survivors {
      Account {
        survivors,
        events: trip.events,
        haul,
        share,
        new_rooms,
        monsters: @monsters_seen_today(),
        jobs_done,
      }
    } else {
      none
    },
  })
}

fn Game.monsters_seen_today(self) -> List<(Spot, Band)> {
  grid.rooms
    .filter(room => @map.sightings.get(:monsters(room))?.when.day == @day)
    .filter_map(room => @map.band(room).map(band => (room, band)))
}
