# The Dungeon Outfitter

You keep the supply shop at a dungeon's mouth, and you never go down. Each day you give a party its
gear, a route and a rule for when to turn back. It explores by itself, and all that you learn is
what the survivors remember, or what's in a notebook that somebody carries out. Ropes, wedges and
dropped packs stay where they're left, but monsters move in behind you, and goblins carry off
treasure that no party has picked up. Have 1,000 gold within 20 days, and the shop is yours.

    stet build
    tmp/main --seed 1    # leave out the seed for a new dungeon

Type one command on each line. `help` lists them all. A first day might be:

    party hild osric wren
    pack 2 torches, a rope and a notebook
    retreat health 5 or light 2
    send
    map

After Hild's story, that draws:

             A              B              C              D              E
                                      [your shop]
                                           |
                                        stairs
    1     Larder ------- Armory ------- Cellar ------- Cistern
           day 1          day 1          day 1         day 1 ~
                                                       5 RATS
             |
           rope
    2     Smithy ----|-- Kitchen
          day 1 !         day 1
             :
           shaft
    3        ?

`room smithy` says who saw what there, and when. `route smithy a3` sends the next party down the
shaft, if it has a rope. One step can cost 3 turns of light, so you're warned if a rule's highest
`light` is 0 or 1. A game isn't saved, but the same seed and commands always replay it.

The plan warns of the monsters that your map shows along the route. If the map shows no way to a
stop, then from that stop on, only the stops themselves are warned of.

`gear` lists what your parties have left lying on the floors, at the prices that `shop` shows:

    D1 Gaol: 3 torches.
    C2 Gatehouse: a rope and a notebook.
    To replace it all today would cost 33 gold.

It goes by your map, so it can be out of date in the same way. It doesn't know what a lost party
left or took, or what was dropped in the dark, until news of that floor comes home.

From day 6, a paid job is posted each morning in a room on your map, and stays open for three days:

    Survey   Fresh news of C2 by day 8. Fee 20, accepted.
    Bounty   Clear B1 by day 9. Fee 20, deposit 4.
    Parcel   Deliver to C2 by day 10. Fee 30, deposit 6.

`jobs` shows them, and `accept bounty` pays the deposit. You still give the route. If your map shows
the job done when a party comes home, you get the fee and your deposit, and if it runs out first,
the deposit is lost. A parcel goes with any party that you send, and takes a slot.

## What's proved
A proof covers the calls that return, so that the game never panics or hangs is only tested. So are
the small helpers that the proofs share with the code, such as looking a fact up on a chart, finding
a room's monsters or its neighbors, and telling whether a door is wedged or a shaft roped.
It's also only tested that each command you type is carried out, and that the screens print the
right text and numbers.
- **The map.** It starts blank, and only sending a party changes it. That adds only what a survivor
  remembers or what's in a notebook that a survivor carries, leaves none of that out, and never
  replaces news with news of an earlier date. Survivors are back at the shop before they tell
  anything. A lost party adds nothing, tells no story and pays nothing.
- **What's seen.** All that's in a memory or a notebook was true and in the party's view on the day
  that it's dated: in its room, or with a light, through an open way into the next. Its leader knows
  nothing but that, your map and the notebooks that it has picked up. The proof keeps its own record
  of what was seen and read (src/evidence.stet), and trusts that only `witness` and `pick_up` add to
  it. Which member remembers what, and that a party misses nothing that it should notice, are only
  tested.
- **Gear.** One ledger gives each item one place. No purchase, expedition or night removes an item
  from it or turns one into another. Only a torch or a salve can be used up, only treasure can be
  sold, and neither comes back. Only a purchase adds gear, and only the living carry anything. A
  homecoming sells the survivors' treasure and shelves the rest of what they carry. The dungeon
  stays as the party left it, lost notes included. At night, only two things can move: a late
  parcel, and treasure that no party has picked up, which goblins may take to the next room. That a
  party takes just its kit and any parcel from the shelf, that somebody is there to move each item
  during a descent, and that a torch or a salve is only used up for its light or its healing, are
  only tested.
- **What's left.** A hung rope or a wedge in a door stays there all season. Gear on a floor, and
  treasure that a party has ever carried, stays on that floor by day and by night, until a party in
  that room puts it in a pack. That what's dropped lands in the party's own room is only tested.
- **The list of gear.** It holds just the gear that your map shows on floors, and the parcels there
  that are for other rooms. Each room comes once, the shallowest and then the westmost first.
  Exactly that gear is counted for the cost, and priced as a purchase would be that day. Asking
  changes nothing.
- **The forecast.** It lists the monsters that your map shows in each of a route's stops, whether or
  not it shows a way there, and lists none that your map doesn't show. The monsters between stops,
  the list's order, that each room comes once, and that adding a stop to the end of a route never
  removes a warning, are only tested.
- **Turning back.** A party keeps the retreat rule that you gave it, and checks it after every turn
  and every round of a fight. It turns back if any part of the rule is met, as far as it knows, or
  at turn 60. It never turns back for its rule any sooner, and never changes its mind. After that it
  fights no more, and every step that it takes is the route finder's step toward home. Out or back,
  it only takes a way that it knows of. Following your route, searching warily, having nowhere left
  to go, finding the best way, having ropes for all of it, counting the walk home for a `light`
  rule, and knowing of the monsters in its own room are only tested.
- **Money.** A purchase takes the day's price of what you asked for, puts exactly that on the shelf,
  and is refused just when you can't pay. A homecoming pays your share of the treasure in the
  survivors' packs, rounded down, and the fee and deposit of each job that it finishes. Accepting a
  job takes its deposit, a fifth of the fee. Nothing else changes your gold, and a refused order
  changes nothing. Which plans are refused is only tested.
- **Jobs.** Each morning's job is chosen from your map by the rules in NOTES.md, and no room gets
  the same kind twice. Accepting is refused just when no such job is open, you've accepted it
  already, or you can't pay. A homecoming finishes just the open, accepted jobs that your map then
  shows done, and a lost party finishes none. A job that's done stays done, so it pays once.
- **Parcels.** Accepting a parcel job puts one parcel on the shelf, in the same ledger as the gear.
  It goes back to its sender, for good, just when a morning finds it on the shelf with its job
  lapsed. A party that brings it to the room that it's for, with light and no monsters, puts it down
  before it spends a turn or moves anything else, and it never leaves that floor. That it takes a
  slot, is picked up last, is never traded and draws no explorers is only tested.

## What's checked as it runs
An item only moves by a step that makes sense, such as from a pack to a floor, and only one party
goes down in a day. The program panics if either would be broken.

## What's only tested
Everything else: digging the dungeon, fights, monsters' moves and their return to cleared rooms, the
tavern, reading commands, drawing the map and all of the text. Generated expeditions are checked
against the real dungeon at every step, and generated seasons at every homecoming. The ways out and
home are checked against slow searches of the tests' own, and the plan's forecast against the
descent itself. Seasons with jobs are checked against a plain model of the board. Simple strategies,
which take no jobs, play whole seasons to check that careful play often wins and idle play doesn't.
A `light` rule is checked against a walk home that's really taken and timed, and a refusal at the
door against what the party would do if it were let go.
The list of gear is checked against the real floors, except in rooms with no news since a lost
party, or one with no light, went through. Its cost is checked by ordering what it lists.
