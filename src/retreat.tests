// When a party turns back, in small scenes. retreat_model.tests checks it on drawn expeditions.
import ./expedition { descent, path_of }
import ./grid { mouth }
import ./leader { Orders, Reason, Vitals, fit, in_first_room, next_move }
import ./screens
import ./session { Session, play, say }
import ./sketches { at, caves, monsters_in, trinket, unwrapped }

test "a party flees once its rule is met, and doesn't change its mind when it's healed" {
  var guide = in_first_room(Orders {}, [monsters_in("C1", :rat, 2)])
  expect next_move(edit guide, Vitals { ..fit, healths: [12, 5] }) == "fight"
  expect next_move(edit guide, Vitals { ..fit, healths: [12, 4] }, has_chore: true) == "do_chore"
  expect next_move(edit guide, fit) == "C0" and guide.turned_back == :rule(:health(4))

  _ = guide.enter(mouth)
  expect next_move(edit guide) == "come_out"
}

test "without a rule, a party still turns back when it's late, dark or finished" {
  (vitals, reason) = each(
    (Vitals { ..fit, turns: leader.last_turn }, Reason.late),
    (Vitals { ..fit, light: 0 }, Reason.darkness),
    (fit, Reason.nothing_left),
  )
  var guide = in_first_room(Orders { rule: [] })
  if reason == :nothing_left {
    for label in ["B1", "D1", "C1"] { _ = guide.enter(at(label)) }
  }

  expect next_move(edit guide, vitals) == "C0" and guide.turned_back == reason
}

test "a party turns back the moment that it has enough loot" {
  var dug = caves([("C1-D1", :tunnel), ("D1-E1", :tunnel)])
  dug.ledger.add(trinket(50), :floor(at("D1")))
  expect path_of(descent(dug, [:scout], [:torch], Orders { rule: [:loot(50)] })) == "C1 D1 C1 C0"
  expect path_of(descent(dug, [:scout], [:torch], Orders { rule: [:loot(51)] }))
    == "C1 D1 E1 D1 C1 C0"
}

test "the rule about light allows for the walk home" {
  var guide = in_first_room(Orders {})
  _ = guide.enter(at("D1"))
  expect guide.status(Vitals { ..fit, light: 5 }).spare_light == 2
}

test "the rule about light allows for every bend and door on the way home" {
  dug = caves([
    ("C1-D1", :door),
    ("D1-E1", :tunnel),
    ("E1-E2", :stairs),
    ("D2-E2", :tunnel),
    ("C2-D2", :tunnel),
    ("B2-C2", :tunnel),
  ])

  // D2 is three rooms from the mouth, but six turns, which leaves 4 of the 16 to spare.
  (spare, turn_around) = each((4, "D2"), (3, "D2 C2 D2"))
  trip = descent(dug, [:porter], [:torch, :torch], Orders { rule: [:light(spare)] })
  expect path_of(trip) == "C1 D1 E1 E2 {turn_around} E2 E1 D1 C1 C0"
}

test "a door that's just been opened isn't counted again against a light rule" {
  var talk = Session(96)
  report =
    unwrapped(play(edit talk, ["pack 1 torch", "route d1 b1 home", "retreat light 1", "send"]))
  (out, back) = report.cut_text("The light was running low, so we turned back.")
  expect out.contains("the Gaol") and back?.contains("a copper comb (21)") == true
  expect not report.contains("no more light") and report.contains("Day 2 of 20. You have 73 of")
}

test "a door that's swung shut is counted against a light rule" {
  var talk = Session(96)
  report =
    unwrapped(play(edit talk, ["pack 1 torch", "route d1 b1 home", "retreat light 2", "send"]))
  expect report.contains("The light was running low") and not report.contains("the Gaol")
  expect report.contains("Day 2 of 20. You have 60 of")
}

const warning = "One step can cost 3 turns of light, so they may come home in the dark."

test "a rule whose highest light is 0 or 1 is warned of wherever it's shown, while it stands" {
  typed = each("light 0", "light 1", "health 4 light 1", "light 1 light 0", "light 0 turns 9")
  var talk = Session(1)
  for line in ["retreat {typed}", "plan", "send", "wait"] {
    reply = unwrapped(say(edit talk, line))
    expect reply.ends_with(". {warning}") and reply.count(warning) == 1
  }

  for line in ["retreat light 2", "plan"] {
    expect not unwrapped(say(edit talk, line)).contains(warning)
  }
}

test "no other rule is warned of" {
  typed = each("light 2", "light 0 light 3", "light 3 light 0", "health 4", "health 1", "never")
  var talk = Session(1)
  for line in ["retreat {typed}", "plan", "wait"] {
    reply = unwrapped(say(edit talk, line))
    expect reply.contains("Retreat ") and not reply.contains(warning)
  }
}

test "the warning about light ends the Retreat line, and is wrapped with it" {
  expect screens.rule(Orders { rule: [:light(1), :health(4)] }) == """
    Retreat  when they have light for the walk home and only 1 turn more, or when
             anyone is down to 4 health. One step can cost 3 turns of light, so
             they may come home in the dark.
    """
}

test "a party with light 0 is sent, and doesn't turn back a step early" {
  var talk = Session(13)
  _ = play(edit talk, ["party brannoc hild osric wren", "pack 1 torch notebook"])
  expect unwrapped(say(edit talk, "retreat light 0")).ends_with(warning)

  report = unwrapped(say(edit talk, "send"))
  expect report.contains(
    "the Larder, all hooks and no meat. - The light was running low, so we turned back."
  )
  expect report.cut_text("turned back.").1?.contains("We had no more light") == true
}

test "a dropped pack can put out the light under any rule" {
  var talk = Session(10253)
  report = unwrapped(play(edit talk, [
    "party tilda hild wren",
    "pack 3 torches wedge notebook",
    "route c2 home",
    "retreat health 6 light 4",
    "send",
  ]))
  dark = report.cut_text("Tilda's pack was left behind.").1?.cut_text("We had no more light").1
  expect dark?.contains("Hild took a fall in the dark. It killed Hild.") == true
}
