// The examples in README.md. If an answer changes here, change it there too.
import ./session { Session, play, say }
import ./sketches { unwrapped }

test "the first day, and the map that it draws" {
  var talk = Session(1)
  report = unwrapped(play(edit talk, [
    "party hild osric wren",
    "pack 2 torches, a rope and a notebook",
    "retreat health 5 or light 2",
    "send",
  ]))
  expect report.contains(
    "The treasure sells for 106 gold, and your share is 67. You add 6 rooms to your map. "
      + "Seen, and still down there: 5 rats in D1. === Day 2 of 20. You have 127 of the 1000 gold."
  )
  expect say(edit talk, "map").cut_text("\n\n").0 == """
             A              B              C              D              E
                                      [your shop]
                                           |
                                        stairs
    1     Larder ------- Armory ------- Cellar ------- Cistern --------- ?
           day 1          day 1          day 1        day 1 $*
                                                       5 RATS
             |                                            |
           rope                                        stairs
    2     Smithy ----|-- Kitchen                          ?
          day 1 !         day 1
             :
           shaft
    3        ?
    """
}
