import ./session { Session, say }
import ./sketches { at }

const draft = Plan {
  party: ["Hild", "Tilda"],
  kit: Map.of_pairs([(:rope, 2), (:torch, 3)]),
  orders: Orders { route: [at("C1")], then_explore: false, rule: [:monsters, :loot(50)] },
}

test "a plan says what it will cost, and what the map knows of its route" {
  var shop = Game(1)
  expect plan(shop, draft) == """
    Party    Hild and Tilda, with room for 13 things. Your share is 76%.
    Pack     3 torches and 2 ropes (5 things, 24 turns of light). You're short of
             a rope: type buy to pay 10 gold.
    Route    C1, then home. Your map shows them no way to C1, so they'll search
             for one where they dare.
    Retreat  when they meet any monster, or when they carry 50 gold in treasure.
    """

  shop.send(Plan { ..draft, kit: Map.of_pairs([(:torch, 1)]) })
  expect route(shop, draft).ends_with("then home. By your map it's 1 turn out.")
}

test "the Retreat and Route lines are worded for one, for several and for none" {
  var talk = Session(1)
  expect say(edit talk, "retreat deaths 2 turns 1")
    == "Retreat  when 2 are dead, or when they've been down for 1 turn."
  expect say(edit talk, "retreat deaths 1") == "Retreat  when anyone is dead."
  expect say(edit talk, "route home") == "Route    none."
}

test "a lost party's report says only that it's lost" {
  expect report(Game(1), Report { day: 4, party: ["Hild"], account: none })
    == "Day 4. Hild goes down the stairs.\nYou keep a lamp in the window all night. Nobody comes back."
}

test "someone is missing, and not dead, until there's word of it" {
  loss = Loss { person: Adventurer("Hild", :fighter), day: 4, was_seen_to_die: false }
  expect fate(Game(1), loss) == "Hild (missing since day 4)"
  expect fate(Game(1), Loss { ..loss, was_seen_to_die: true }) == "Hild (dead since day 4)"
}

test "after the carter's last call, the shop doesn't say to wait for another" {
  var shop = Game(1)
  while shop.day < 17 { shop.end_day() }
  expect shelf(shop).ends_with("The carter won't call again this season.")
}

test "the shop names the next day of the season on which gear is cheap, if there is one" {
  var shop = Game(1), days = List<(Int, Bool, Text)>()
  while shop.ending() is none {
    days.push((shop.day, shop.price(:rope) == Gear.rope.price, shelf(shop)))
    shop.end_day()
  }

  for nth, (today, _, screen) in days {
    cheap_day = days[nth..].first_where(((_, is_cheap, _)) => is_cheap)?.0
    expect screen.contains("These are the carter's prices") == (cheap_day == today)
    expect screen.cut_text("on day ").1?.trim_suffix(".").to_int()
      == if cheap_day == today { none } else { cheap_day }
  }
}
