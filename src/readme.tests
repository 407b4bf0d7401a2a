// The examples in README.md. If an answer changes here, change it there too.
import ./session { Session, play, say }
import ./sketches { unwrapped }

const first_day: List<Str> = [
  "party hild osric wren",
  "pack 2 torches, a rope and a notebook",
  "retreat health 5 or light 2",
  "send",
]

test "the first day, and the map that it draws" {
  var talk = Session(1)
  report = unwrapped(play(edit talk, first_day))
  expect report.contains(
    "The treasure sells for 106 gold, and your share is 67. You add 6 rooms to your map. "
      + "Seen, and still down there: 5 rats in D1. === Day 2 of 20. You have 127 of the 1000 gold."
  )
  expect say(edit talk, "map").cut_text("\n\n").0 == """
             A              B              C              D              E
                                      [your shop]
                                           |
                                        stairs
    1     Larder ------- Armory ------- Cellar ------- Cistern --------- ?
           day 1          day 1          day 1        day 1 $*
                                                       5 RATS
             |                                            |
           rope                                        stairs
    2     Smithy ----|-- Kitchen                          ?
          day 1 !         day 1
             :
           shaft
    3        ?
    """
}

test "the route, the gear and the jobs that follow it" {
  var talk = Session(1)
  _ = play(edit talk, first_day)
  expect say(edit talk, each("room smithy", "room a2")).contains("a trap [day 1, Hild]")
  expect say(edit talk, "route cistern smithy home") == """
    Route    Cistern, Smithy, then home. By your map it's 6 turns out, and they
             may meet 5 rats in D1.
    """
  expect say(edit talk, "gear") == """
    D1 Cistern: a notebook.
    To replace it all today would cost 9 gold.
    """

  _ = play(edit talk, ["wait", "wait", "wait", "wait", "accept survey", "wait", "wait"])
  expect say(edit talk, "jobs") == """
    Survey   Fresh news of A2 by day 8. Fee 20, accepted.
    Bounty   Clear D1 by day 9. Fee 20, deposit 4.
    Parcel   Deliver to A2 by day 10. Fee 30, deposit 6.
    """
}
