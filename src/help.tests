import ./session { Session, say }
import ./sketches { unwrapped }

test "the greeting sets the scene, and says what to type" {
  screen = Session(1).greeting()
  expect screen.starts_with("""
    THE DUNGEON OUTFITTER (seed 1)

    You keep the shop at the dungeon's mouth, and you've never been down the
    stairs. Others go for you, with your gear and your orders, and you take a
    share of what they bring back. The landlord sells the place in 20 days. Have
    1000 gold by then, and it's yours. They say that a king's crown lies 6 levels
    down.

    === Day 1 of 20.
    """)
  expect screen.ends_with(
    "2 turns more.\n\nType send to send them as they are, or help for the commands."
  )
}

test "the help fits on the screen" { expect help().lines().all(row => row.size <= 80) }

test "the help lists the gear command" { expect help().contains("\ngear ") }

test "the help tells of the jobs" {
  expect help().contains(each("jobs", "accept", "survey", "bounty", "parcel", "deposit"))
}

test "the help says how wary a search is" {
  var talk = Session(1)
  expect unwrapped(say(edit talk, "help")).contains(
    "whatever is on it. If it knows no way to a stop, it searches as warily as it explores, so name "
      + "any dangerous room that it should go through. Names can be shortened."
  )
}

test "the help says that lost torches can put out the light under any rule" {
  expect help().split_text("\n\n").get(2) == """
    A step takes a turn, and so does opening a door or hanging a rope. Left to
    explore, a party avoids monsters that it knows are a match for it, but it
    follows a route whatever is on it. If it knows no way to a stop, it searches
    as warily as it explores, so name any dangerous room that it should go
    through. Names can be shortened. Torches can be lost with a dropped pack or a
    death, so no light rule is sure to keep a party out of the dark.
    """
}
