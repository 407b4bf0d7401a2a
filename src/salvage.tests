// The list of gear that's lying underground, which `gear` prints.
import ./chart { Fact }
import ./game { Game, altered, each_homecoming, real_dungeon }
import ./parcels { dropped_in, send_to }
import ./screens
import ./session { Line, Session, each_exchange, on_day_six, play, say }
import ./sketches { Seed, at, chart_of, edge, floor_of, parcel, trinket, unwrapped }

expect piles(Chart()) == []

test "the shallowest rooms come first, and then the westmost, whenever they were seen" {
  map = chart_of(["E6", "A2", "E1", "B1"].map(label => floor_of(label, [:gear(:rope)])))
  expect piles(map).map(pile => pile.room.label()) == ["B1", "E1", "A2", "E6"]
}

test "treasure, the dead, hung ropes and wedged doors aren't listed" {
  map = chart_of([
    floor_of("B1", [trinket(100)]),
    floor_of("C1", [:gear(:wedge), trinket(100), :gear(:rope)]),
    floor_of("D1", bodies: ["Hild"]),
    :way(edge("C1-D1"), :wedged_door),
    :way(edge("D1-D2"), :roped_shaft),
  ])
  expect piles(map) == [Pile { room: at("C1"), things: [:gear(:wedge), :gear(:rope)] }]
}

test "a parcel is listed unless it's in the room that it's for" {
  map = chart_of([floor_of("B1", [parcel("B1")]), floor_of("C2", [parcel("C2"), parcel("B3")])])
  expect piles(map) == [Pile { room: at("C2"), things: [parcel("B3")] }]
}

test "every piece in every room has to be replaced, and no parcel" {
  map = chart_of([
    floor_of("B1", [:gear(:torch), parcel("B3"), :gear(:torch)]),
    floor_of("C2", [:gear(:sword), :gear(:torch)]),
  ])
  expect replacements(piles(map)) == Map.of_pairs([(:torch, 3), (:sword, 1)])
}

// The list of gear for a map that shows just these facts.
fn gear_shown(facts: [Fact]) -> Text {
  screens.gear_underground(altered(Game(1), map: chart_of(facts)))
}

test "a room with no name is listed by its place, and a parcel alone costs nothing" {
  expect gear_shown([floor_of("B2", [parcel("C3")])])
    == "B2: a parcel for C3.\nTo replace it all today would cost 0 gold."
}

test "a long line of gear is in the room's order, and wraps" {
  things = [parcel("C3")] + Gear.all.reversed().map(piece => Thing.gear(piece))
  expect gear_shown([:name(at("B1"), :cellar), floor_of("B1", things)]) == """
    B1 Cellar: a torch, a rope, a wedge, a salve, a sword, a shield, a notebook
    and a parcel for C3.
    To replace it all today would cost 72 gold.
    """
}

const no_gear = "None of your gear is lying underground."

test "a hung rope and a wedge in a door aren't lying underground" {
  var talk = Session(119)
  expect say(edit talk, "gear") == no_gear

  story = unwrapped(say(edit talk, "send"))
  expect story.contains("We wedged a door open.") and story.contains("We hung a rope")
  expect say(edit talk, "gear") == no_gear
  expect say(edit talk, "gear c2") == "Type gear by itself."
}

test "gear is listed by room, without the treasure, and asking changes nothing" {
  var talk = Session(20)
  _ = play(edit talk, [
    "send", "party osric jory", "pack 6 torches", "buy", "retreat monsters", "send",
  ])
  before = copy talk
  for _ in 0..2 {
    expect say(edit talk, "gear") == """
      D1 Gaol: 3 torches.
      C2 Gatehouse: a rope and a notebook.
      To replace it all today would cost 33 gold.
      """
  }

  expect talk == before and talk.shop.day == 3 and talk.shop.gold == 94
}

test "a dropped pack is priced by the day, and leaves the list when it's fetched" {
  var talk = Session(7)
  pile = "B1 Cistern: a torch and a notebook."
  expect play(edit talk, ["retreat monsters", "send", "gear"])
    == "{pile}\nTo replace it all today would cost 12 gold."
  expect play(edit talk, ["wait", "wait", "wait", "wait"]).contains("The carter is here.")
  expect say(edit talk, "gear") == "{pile}\nTo replace it all today would cost 8 gold."

  _ = play(edit talk, ["pack 2 torches", "retreat health 4 light 2", "route b1 home", "send"])
  expect say(edit talk, "gear") == no_gear
}

test "what the dead left is listed like what was dropped" {
  var talk = Session(109)
  expect play(edit talk, ["send", "pack 3 torches sword", "buy", "send", "gear"]) == """
    A1 Kennel: a torch and a sword.
    D1 Kitchen: a torch and a notebook.
    To replace it all today would cost 51 gold.
    """
}

test "a dropped parcel is listed at no cost, until it's delivered" {
  var talk = on_day_six(11)
  _ = play(edit talk, ["wait", "wait", "accept parcel", "pack 3 torches", "route b3 home"])
  expect play(edit talk, ["retreat monsters", "send", "gear"]) == """
    B1 Cistern: a torch and a parcel for B3.
    To replace it all today would cost 3 gold.
    """

  expect play(edit talk, ["buy", "retreat health 4 light 2", "send", "gear"]) == no_gear
  expect say(edit talk, "room b3").contains("a parcel for B3")
}

// The gear and the undelivered parcels that are on a room's floor, whatever the map says.
fn Game.really_lying_in(self, room: Spot) -> List<Thing> {
  real_dungeon(self).ledger.things_at(:floor(room)).filter(thing => match thing {
    :gear(_) => true
    :treasure(_) => false
    :parcel(address) => address != room
  })
}

test "the list of gear tells nothing of what a lost party took, or of where it fell" {
  var shop = dropped_in("D1")
  listed = screens.gear_underground(shop)
  expect listed.starts_with("D1 ") and listed.contains("a torch and a parcel for C2.")

  send_to(edit shop, "Osric", ["B2"])
  expect shop.reports[1].account is none and shop.really_lying_in(at("D1")) == []
  expect shop.really_lying_in(at("B2")) != [] and screens.gear_underground(shop) == listed
}

// The tests below play whole seasons by chance.

test "the list of gear is true of each room, unless a party was there that was lost or lost its light" (
  seed: Seed,
) {
  set_time_limit(120s)
  var in_doubt = Set<Spot>()
  each_homecoming(seed, (before, trip, after) => {
    is_lost = trip.members.all(member => member.person.health == 0)
    if is_lost {
      expect screens.gear_underground(after) == screens.gear_underground(before)
    }

    listed = piles(after.map)
    for room in grid.rooms {
      if is_lost or trip.events.has(:went_dark) {
        was_entered = trip.events.any(event => event is :entered(side, _) and side.beyond == room)
        if was_entered { _ = in_doubt.add(room) }
      } else if after.map.sightings.get(:floor(room))?.when.day == after.day {
        _ = in_doubt.swap_remove(room)
      }

      if in_doubt.has(room) { continue }
      things = listed.first_where(pile => pile.room == room)?.things else []
      expect things == after.really_lying_in(room)
    }
  })
}

test "a season falls out the same whether or not the gear is asked for" (
  seed: Int,
  lines: List<Line>,
) {
  set_time_limit(120s)
  var curious = Session(seed)
  each_exchange(seed, lines, quiet => {
    _ = say(edit curious, "gear")
    expect say(edit curious, quiet.typed) == quiet.reply and curious == quiet.after
  })
}

// The order that buys the gear in a reply to `gear`, in the reply's own words.
fn order_for(listing: Str) -> Text {
  sentences = unwrapped(listing).split('.').list().map(sentence => Text(sentence))
  piles = sentences.filter_map(sentence => sentence.cut_text(": ").1.map(pile => Text(pile)))
  pieces = piles.flat_map(pile => pile.replace(" and ", ", ").split_text(", ").map(it => Text(it)))
  "buy 0 torches {pieces.filter(piece => not piece.starts_with("a parcel")).join(" ")}"
}

expect order_for("A1 Gaol: 2 ropes, a salve and\na parcel for B3.\nB2: a sword.\nTo replace it.")
  == "buy 0 torches 2 ropes a salve a sword"

test "ordering all the gear that's listed costs what the list says" (seed: Int, lines: List<Line>) {
  set_time_limit(120s)
  each_exchange(seed, lines, exchange => {
    var talk = copy exchange.after
    listing = say(edit talk, "gear")
    if listing == no_gear { return }
    reply = say(edit talk, order_for(listing))
    bill = if reply.cut_text("That would cost ").1 is some(rest) {
      rest.cut(' ').0.to_int() else panic("a refusal gives the cost")
    } else {
      exchange.after.shop.gold - talk.shop.gold
    }

    expect listing.ends_with(".\nTo replace it all today would cost {bill} gold.")
  })
}
