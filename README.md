# The Dungeon Outfitter

You keep the supply shop at a dungeon's mouth, and you never go down. Each day you give a party its
gear, a route and a rule for when to turn back. It explores by itself, and all that you learn is
what the survivors remember, or what's in a notebook that somebody carries out. Ropes, wedges and
dropped packs stay where they're left, and monsters move in behind you. Have 1,000 gold within 20
days, and the shop is yours.

    stet build
    tmp/main --seed 1    # leave out the seed for a new dungeon

Type one command on each line. `help` lists them all. A first day might be:

    party hild osric wren
    pack 2 torches, a rope and a notebook
    retreat health 5 or light 2
    send
    map

After Hild's story, that draws:

             A              B              C              D              E
                                      [your shop]
                                           |
                                        stairs
    1     Larder ------- Armory ------- Cellar ------- Cistern
           day 1          day 1          day 1         day 1 ~
                                                       5 RATS
             |
           rope
    2     Smithy ----|-- Kitchen
          day 1 !         day 1
             :
           shaft
    3        ?

`room smithy` says who saw what there, and when. `route smithy a3` sends the next party down the
shaft, if it has a rope. A game isn't saved, but the same seed and commands always replay it.

## What's proved
- **The map.** It starts blank. A homecoming adds only what a survivor remembers or what's in a
  notebook that a survivor carries, leaves none of that out, and never replaces news with older
  news. A lost party adds nothing and pays nothing. Buying and the passing of a night don't change
  the map. That memories and notebooks hold only what was really in sight is only tested.
- **Gear.** One ledger gives each item one place. No change to it removes an item or turns it into
  another, and only a carried torch or salve can be used up. A homecoming moves what the survivors
  carry, and nothing else. That an item moves only by a step that makes sense, such as from a pack
  to a floor, is checked on every move. That somebody was there to move it is only tested.
- **Turning back.** Whenever a party decides what to do, it turns back if its rule is met, and it
  never changes its mind. After that it never chooses to fight, and every step that it chooses is
  the route finder's step toward home. Out or back, it only chooses a way that it knows of. Working
  out its health, light and loot, deciding again after every turn and round, and finding the
  quickest way are only tested.
- **Money.** A purchase takes the quoted cost, and is refused just when you can't pay. A homecoming
  pays your share of the haul, rounded down. A refused purchase or expedition changes nothing.
  Prices, and adding up the haul, are only tested.

## What's only tested
Everything else: digging the dungeon, fights, monsters' moves, reading commands and all of the text.
Generated expeditions are checked against the real dungeon at every step, and simple strategies play
whole seasons to check that careful play often wins and idle play doesn't.
