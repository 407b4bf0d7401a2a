// Sending a party down, or refusing to.
part of game

pub const largest_party = 4

pub data Plan { party: List<Text> = [], kit: Kit = Kit(), orders: Orders = Orders {} }

// Plays out the day's expedition, and adds its report. It's for the caller to end the day.
pub fn Game.send(edit self, plan: Plan) {
  // Sightings are ordered within one party's day, so a second party's news could lose to the
  // first's.
  require @reports.last()?.day != @day
  claim if fails { identical(self, old self) }
  claim if (old self).descend(plan) returns trip {
    succeeds
      and maps_homecoming(old @map, @map, trip)
      and pays_up(old self, self, trip)
      and identical(@dungeon, trip.unpack())
      and if is_lost(trip) { hears_nothing(old self, self) }
  }

  // All news, on the map or in a notebook, began as something that a party saw that day.
  claim if (old self).descend(plan) returns trip {
    (every subject, sighting in @map.sightings {
      (old @map).sightings.get(subject) == sighting
        or (old self).has_grounds_for(subject, sighting, trip)
    })
      and every _, pages in @dungeon.notes {
        every subject, sighting in pages.sightings {
          (old self).has_grounds_for(subject, sighting, trip)
        }
      }
  }

  claim if succeeds { (old self).descend(plan) succeeds }
  claim @dungeon.ledger.items.size == old @dungeon.ledger.items.size

  trip = @descend(plan)
  @welcome(trip)
}

spec fn Game.has_grounds_for(self, subject: Subject, sighting: Sighting, trip: Expedition) -> Bool {
  (trip.has_seen(sighting) and sighting.when.day == @day)
    or any _, pages in @dungeon.notes { pages.sightings.get(subject) == sighting }
}

// The expedition as it ends, before the shop has heard anything of it. A party that turns back
// before its first step is refused. The sure way to find that out is to let it go, since it may
// first use salves and grow bolder. It plays on a copy of the dungeon, so a refusal uses nothing
// up.
fn Game.descend(self, plan: Plan) -> Expedition {
  claim if succeeds { result.has_ended() and result.leader.orders == plan.orders }
  claim if succeeds {
    result.has_same_items(@dungeon) and result.set_out_with(@map, @dungeon, @day)
  }

  var trip = @outfit(plan)
  trip.run()
  if trip.reason_for_staying() is some(reason) { fail refusal_at_door(reason, plan.orders) }
  trip
}

fn refusal_at_door(reason: Reason, orders: Orders) -> Refusal {
  match reason {
    :rule(condition) => :rule_already_met(condition)
    :darkness => :no_torch_to_explore
    :late | :route_ended | :nothing_left => if orders.route.is_empty() {
      :nowhere_to_go
    } else {
      :no_way_along_route
    }
  }
}

fn Game.outfit(self, plan: Plan) -> Expedition {
  claim if succeeds { not result.is_over and result.has_same_items(@dungeon) }
  claim if succeeds { result.dungeon.ledger.keeps_what_was_left(@dungeon.ledger) }
  claim if succeeds {
    result.set_out_with(@map, @dungeon, @day) and result.leader.orders == plan.orders
  }

  party = @muster(plan.party)
  lacking = @shortfall(plan.kit)
  if not lacking.is_empty() { fail Refusal.not_on_shelf(lacking) }
  load = @load(plan.kit)
  slots = adventurers.slots(party)
  if load > slots { fail Refusal.too_heavy(load, slots) }

  kit = Gear.all.flat_map(piece => List.filled(plan.kit.get(piece) else 0, piece))
  guide = Leader(plan.orders, @map)
  Expedition(@dungeon, party, kit, guide, @day, random.stream(@seed, 2 * @day - 1))
}

// How many things a party with this kit has to carry, since it takes the parcels too.
pub fn Game.load(self, kit: Kit) -> Int {
  kit.values().sum() + @dungeon.ledger.parcels_on_shelf().size
}

// Finds the people with these names, if they can make up a party.
pub fn Game.muster(self, party: [Text]) -> List<Adventurer> {
  if party.is_empty() { fail Refusal.no_party }
  if party.size > largest_party { fail Refusal.party_too_large }
  party.map(name => {
    if party.count(other => other == name) > 1 { fail Refusal.named_twice(name) }
    @tavern.first_where(person => person.name == name) else fail Refusal.not_at_tavern(name)
  })
}
