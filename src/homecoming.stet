// Settling up with a party whose day is over.
part of game

pub const percent_per_adventurer = 12

// A party that's lost gives no account.
pub data Report { day: Int, party: List<Text>, account: Account? }

pub data Account {
  survivors: List<Adventurer>,
  events: List<Event>,
  earnings: Earnings,
  new_rooms: List<Spot>,         // which had no name on the map before
  monsters: List<(Spot, Band)>,  // seen that day, and left alive
}

// `share` is the shop's part of what the haul sold for.
pub data Earnings { haul: List<Treasure>, share: Int, jobs_done: List<Job> }

fn Earnings.total(self) -> Int { @share + @jobs_done.sum(job => job.fee() + job.deposit()) }

// The dead's shares go to their kin, so the shop gains nothing by a death.
pub fn shop_percent(party_size: Size) -> Int { 100 - percent_per_adventurer * party_size }

fn Game.welcome(edit self, trip: Expedition) {
  claim maps_homecoming(old @map, @map, trip)
  claim pays_up(old self, self, trip)
  claim identical(@dungeon, trip.unpack())
  claim if is_lost(trip) { hears_nothing(old self, self) }

  new_rooms = update_map(edit @map, trip)
  @dungeon = trip.unpack()
  earnings = settle_up(edit @board, trip, @map, @day)
  @gold += earnings.total()
  survivors = @reseat_tavern(trip)
  @file_report(trip, survivors, earnings, new_rooms)
}

// The map gains what came home, all of it, and nothing else.
spec fn maps_homecoming(before: Chart, after: Chart, trip: Expedition) -> Bool {
  (every subject, sighting in after.sightings {
    before.sightings.get(subject) == sighting or trip.brings_home(subject, sighting)
  })
    and chart.is_as_fresh(after, before)
    and trip.is_all_on(after)
}

// The shop gets its share, and what's owed for the jobs that its map now shows to be done.
spec fn pays_up(before: Game, after: Game, trip: Expedition) -> Bool {
  share = trip.carried_home() * (100 - 12 * trip.members.size) / 100
  after.gold == before.gold + share + after.board.balance() - before.board.balance()
    and (is_lost(trip) or after.board.has_settled(before.board, after.map, before.day))
}

spec fn is_lost(trip: Expedition) -> Bool {
  every member in trip.members { member.person.health == 0 }
}

// No news, no story and no gold, whatever the party saw and found.
spec fn hears_nothing(before: Game, after: Game) -> Bool {
  after.gold == before.gold
    and after.board.jobs == before.board.jobs
    and (every subject, sighting in after.map.sightings {
      before.map.sightings.get(subject) == sighting
    })
    and after.reports.size == before.reports.size + 1
    and after.reports[before.reports.size].account is none
}

// Returns the rooms that have gained a name.
fn update_map(edit map: Chart, trip: Expedition) -> List<Spot> {
  unnamed = grid.rooms.filter(room => map.chamber(room) is none)
  trip.debrief(edit map)
  unnamed.filter(room => map.chamber(room) is not none)
}

// Jobs are judged by the map, so it has to have the party's news already.
fn settle_up(edit board: Board, trip: Expedition, map: Chart, day: Int) -> Earnings {
  haul = trip.haul()
  share = haul.sum(treasure => treasure.value) * shop_percent(trip.members.size) / 100
  jobs_done = if trip.has_survivors() { board.settle(map, day) } else { [] }
  Earnings { haul, share, jobs_done }
}

// The living go back to their seats with their wounds and new experience, and are returned. The
// rest are added to the losses.
fn Game.reseat_tavern(edit self, trip: Expedition) -> List<Adventurer> {
  var survivors = List<Adventurer>()
  for member in trip.members {
    seat = @tavern.find_where(person => person.name == member.person.name)
      else panic("the party came from the tavern")
    if member.is_alive() {
      experience = member.person.experience + trip.deepest
      @tavern[seat] = Adventurer { ..member.person, experience }
      survivors.push(@tavern[seat])
    } else {
      person = @tavern.remove(seat)
      @losses.push(Loss { person, day: @day, was_seen_to_die: trip.has_survivors() })
    }
  }

  survivors
}

fn Game.file_report(
  edit self,
  trip: Expedition,
  take survivors: List<Adventurer>,
  take earnings: Earnings,
  take new_rooms: List<Spot>,
) {
  account = if trip.has_survivors() {
    Account {
      survivors,
      events: trip.events,
      earnings,
      new_rooms,
      monsters: @monsters_seen_today(),
    }
  } else {
    none
  }

  party = trip.members.map(member => member.person.name)
  @reports.push(Report { day: @day, party, account })
}

fn Game.monsters_seen_today(self) -> List<(Spot, Band)> {
  grid.rooms
    .filter(room => @map.sightings.get(:monsters(room))?.when.day == @day)
    .filter_map(room => @map.band(room).map(band => (room, band)))
}
