# The Dungeon Outfitter

This is a game for one player, in a terminal. You keep the supply shop at a dungeon's mouth, and you
never go down. Each day you give a party its gear, a route and a rule for when to turn back. It
explores by itself, and you take a share of the treasure that it brings home. If you have 1,000 gold
within 20 days, the shop is yours.

All that you learn of the dungeon is what the survivors remember, or what's in a notebook that
somebody carries out, so your map may already be wrong. Ropes, wedges and dropped packs stay where
they're left. But monsters move in behind you, and goblins carry off treasure that no party has
picked up.

## How to play
Build the game, and then start it:

    stet build
    tmp/main --seed 1

Leave out `--seed 1` to get a new dungeon. A game isn't saved, but the same seed and commands always
replay it. Type one command on each line, and `help` for the whole list. The examples below are all
from one game, with seed 1, so type them in order.

### Send a party
Choose up to four people, pack their gear from your shelf, and say when they're to turn back. Each
member takes 12% of the haul, alive or dead.

    party hild osric wren
    pack 2 torches, a rope and a notebook
    retreat health 5 or light 2
    send

This rule turns them back when anyone is down to 5 health, or when they have light for the walk home
and only 2 turns more. One step can cost 3 turns of light, so you're warned if a rule's highest
`light` is 0 or 1.

At dusk Hild tells you their story, and your share is 67 gold. Your orders carry over to the next
day, and `plan` shows them. `shop` shows your shelf and the day's prices, and `buy` gets whatever
the pack lacks. Gear is cheapest when the carter calls, on day 1 and every five days after that.

### Read the map
Each story adds to your map.

    map

It's drawn like this, above a legend for the marks:

             A              B              C              D              E
                                      [your shop]
                                           |
                                        stairs
    1     Larder ------- Armory ------- Cellar ------- Cistern --------- ?
           day 1          day 1          day 1        day 1 $*
                                                       5 RATS
             |                                            |
           rope                                        stairs
    2     Smithy ----|-- Kitchen                          ?
          day 1 !         day 1
             :
           shaft
    3        ?

You can name a room by its name or by its place. `room smithy` or `room a2` says who saw what there,
and when.

### Give a route
A party with no route explores as it sees fit. A route lists the rooms that it's to visit first, and
may end with `home`.

    route cistern smithy home

The reply is a forecast, which warns of the monsters that your map shows along the way:

    Route    Cistern, Smithy, then home. By your map it's 6 turns out, and they
             may meet 5 rats in D1.

If the map shows no way to a stop, then from that stop on, only the stops themselves are warned of.

### Find your gear
Hild dropped her pack as she ran from those rats. You can ask what your parties have left behind.

    gear

The list is priced as `shop` would price it today:

    D1 Cistern: a notebook.
    To replace it all today would cost 9 gold.

It goes by your map, so it can be out of date in the same way. It doesn't know what a lost party
left or took, or what was dropped in the dark, until news of that floor comes home.

### Take a job
From day 6, a paid job is posted each morning in a room on your map, and stays open for three days.
Accepting one costs a deposit. These lines let the days pass, and take the first job:

    wait
    wait
    wait
    wait
    accept survey
    wait
    wait
    jobs

The board then reads:

    Survey   Fresh news of A2 by day 8. Fee 20, accepted.
    Bounty   Clear D1 by day 9. Fee 20, deposit 4.
    Parcel   Deliver to A2 by day 10. Fee 30, deposit 6.

You still have to give the route. If your map shows the job done when a party comes home, you get
the fee and your deposit. If the job runs out first, the deposit is lost. A parcel goes with any
party that you send, and takes a slot.

NOTES.md has the finer rules.

## What's proved
The rules in this section are proved for every game, whatever its seed. The next two sections have
all that isn't proved, including the helpers that these proofs rely on.
- **The map.** It starts blank, and only sending a party changes it. That adds only what a survivor
  remembers or what's in a notebook that a survivor carries. It leaves none of that out, and never
  replaces news with news of an earlier date. Survivors are back at the shop before they tell
  anything. A lost party adds nothing, tells no story and pays nothing.
- **What's seen.** All that's in a memory or a notebook was true and in the party's view on the day
  that it's dated. That means in its room, or with a light, through an open way into the next. Its
  leader knows nothing but that, your map and the notebooks that it has picked up.
- **Gear.** One ledger gives each item one place. No purchase, expedition or night removes an item
  from it or turns one into another. Only a torch or a salve can be used up, only treasure can be
  sold, and neither comes back. Only a purchase adds gear, and only the living carry anything. A
  homecoming sells the survivors' treasure and shelves the rest of what they carry. The dungeon
  stays as the party left it, lost notes included. At night, only two things can move: a late
  parcel, and treasure that no party has picked up, which goblins may take to the next room.
- **What's left.** A hung rope or a wedge in a door stays there all season. Gear on a floor, and
  treasure that a party has ever carried, stays on that floor by day and by night, until a party in
  that room puts it in a pack.
- **The list of gear.** It holds just the gear that your map shows on floors, and the parcels there
  that are for other rooms. Each room comes once, the shallowest and then the westmost first.
  Exactly that gear is counted for the cost, and priced as a purchase would be that day. Asking
  changes nothing.
- **The forecast.** It lists the monsters that your map shows in each of a route's stops, whether or
  not it shows a way there. It lists none that your map doesn't show.
- **Turning back.** A party keeps the retreat rule that you gave it, and checks it after every turn
  and every round of a fight. It turns back if any part of the rule is met, as far as it knows, or
  at turn 60. It never turns back for its rule any sooner, and never changes its mind. After that it
  fights no more, and every step that it takes is the route finder's step toward home.
- **Finding the way.** Out or back, a party only takes a way that it knows of.
- **Money.** A purchase takes the day's price of what you asked for, puts exactly that on the shelf,
  and is refused just when you can't pay. A homecoming pays your share of the treasure in the
  survivors' packs, rounded down, and the fee and deposit of each job that it finishes. Accepting a
  job takes its deposit, a fifth of the fee. Nothing else changes your gold, and a refused order
  changes nothing.
- **Jobs.** Each morning's job is chosen from your map by the rules here and in NOTES.md, and no
  room gets the same kind twice. Accepting is refused just when no such job is open, you've accepted
  it already, or you can't pay. A homecoming finishes just the open, accepted jobs that your map
  then shows done, and a lost party finishes none. A job that's done stays done, so it pays once.
- **Parcels.** Accepting a parcel job puts one parcel on the shelf, in the same ledger as the gear.
  It goes back to its sender, for good, just when a morning finds it on the shelf with its job
  lapsed. A party that brings it to the room that it's for, with light and no monsters, puts it down
  before it spends a turn or moves anything else. It never leaves that floor.

## What's checked as it runs
An item only moves by a step that makes sense, such as from a pack to a floor, and only one party
goes down in a day. The program panics if either would be broken.

## What's only tested
Nothing in this section is proved.
- **What the proofs rely on.** A proof covers only the calls that return, so it's tested that the
  game never panics or hangs. So are the small helpers that the proofs share with the code, such as
  looking a fact up on a chart, finding a room's monsters or its neighbors, and telling whether a
  door is wedged or a shaft roped. The proof of what's seen keeps its own record of what was seen
  and read, in src/evidence.stet, and trusts that only `witness` and `pick_up` add to it.
- **Commands and screens.** Tests check that each command is read and carried out, that the map is
  drawn correctly, and that the screens print the right text and numbers.
- **What's seen.** Tests check which member remembers what, that a party misses nothing that it
  should notice, and that it knows of the monsters in its own room.
- **Gear.** Tests check that a party takes just its kit and any parcel from the shelf, and that
  somebody is there to move each item during a descent. They also check that what's dropped lands in
  the party's own room, and that a torch or a salve is only used up for its light or its healing.
- **The list of gear.** It's compared with the real floors, except in rooms with no news since a
  lost party, or one with no light, went through. Its cost is compared with ordering what it lists.
- **The forecast.** Its turns, and the monsters between stops, are compared with the descent itself.
  Tests also check the order of its warnings, that each room comes once, and that adding a stop to
  the end of a route never removes a warning.
- **Turning back.** The walk home that a `light` rule counts is compared with one that's really
  taken and timed. Tests also check that a party turns back when it has nowhere left to go.
- **Finding the way.** The ways out and home are compared with slow searches of the tests' own, to
  check that a party finds the best way and has ropes for all of it. Tests also check that it
  follows your route and searches warily.
- **Refusals.** Tests check which plans are refused. A refusal at the door is compared with what the
  party would do if it were let go.
- **Parcels.** Tests check that a parcel takes a slot, is picked up last, is never traded and draws
  no explorers.
- **Everything else.** That includes digging the dungeon, fights, the monsters' moves and their
  return to cleared rooms, and the tavern. Simple strategies, which take no jobs, play whole seasons
  to check that careful play often wins and idle play doesn't.

Generated expeditions are compared with the real dungeon at every step, and generated seasons at
every homecoming. Seasons with jobs are compared with a plain model of the board.

## Changing the game
`stet prove` checks the proofs, and `stet test --scripts` runs the tests. A rule's tests are
together in src/, in a file such as retreat.tests, and its slow models are beside them, as in
retreat_model.tests. The examples on this page are in readme.tests.
