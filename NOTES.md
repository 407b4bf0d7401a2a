# Notes

## Open questions
None.

## Rules that must always hold
1. My map holds only what somebody who came back saw, or what a notebook that came back describes.
   A party that's lost tells me nothing.
2. Old news never replaces newer news on my map, and nothing that's reported is left off it.
3. Every piece of gear is in exactly one place until it's used up, and so is every parcel until it
   goes back to its sender. Until then it never vanishes, doubles or moves unless somebody carries
   it.
4. Whatever a party leaves underground stays exactly there until a party picks it up, even if the
   party was lost. No monster moves it. A hung rope or a wedge in a door stays all season.
5. A party turns back for its retreat rule as soon as it's met, and never sooner. It doesn't change
   its mind.
6. A party finds its way only by what it knows: my map, and what it has seen or read on the way.
7. My gold changes only by purchases, my share of what comes home, deposits and fees.
8. An order that's refused costs me no gold, no gear and no day. A party that's properly chosen and
   packed is refused just when it would turn back before its first step.
9. A job is posted and judged by my map alone, and pays at most once.
10. Asking for `gear` changes nothing, so a season falls out the same whether I ask or not. The cost
    that it gives is exactly what I'd pay that day to buy the gear that it lists.
11. Adding a stop to the end of a route never removes a warning of monsters.

## Other rules

### The shop
- Everyone heals 3 each night. Survivors gain ranks by how deep they go, and each rank adds 3 health
  and 1 damage. On every second day, a newcomer replaces one of the lost.
- A party uses any salves that it needs before its first step, so they count toward where it dares
  to go.
- A party with nowhere to go is only said to need a route if its route has no stop. Otherwise I'm
  told to name a room to go through. But one that's to explore and has no torch is told that it
  can't explore without one, even if it has a route.
- A number in a command is from 0 to 9999.

### The dungeon
- The dungeon is six levels of five rooms. The first room starts empty, and the wyrm never leaves
  the crown's room.
- A trap is never disarmed, but it harms no party that knows of it.
- Monsters move by day and by night, within a level of their home, but not through a shut door or a
  shaft with no rope. Heaving a door may draw them.
- Monsters that move into a cleared room bring a purse, which goblins carry off like other treasure.

### The way out
- A party goes a little out of its way to avoid known monsters, and a long way if they're strong.
- A party takes the best way to its next stop that it has ropes enough for. It doesn't save a rope
  for a later stop, but the plan's forecast says if one would then be out of reach.
- If a party knows no way to a stop, it searches the uncharted rooms nearest to it. It searches as
  warily as it explores, so it keeps out of rooms that it knows to hold strong monsters. It skips
  the stop when there are none left that it can reach and dares to try.
- Exploring means going to the nearest room that isn't fully described, or is said to hold treasure
  or a notebook.
- With full packs, a party trades treasure, wedges or salves for something better, and nothing else.
  Any notebook counts as better than any treasure, even one whose writer came home.
- The forecast supposes that the map is right, and that the party finds no gear and wins each fight
  unhurt. It ignores the retreat rule, so it doesn't say whether that will cut a route short.
- The forecast names monsters in the order that the route comes to them, and each room once.

### Turning back
- Whatever its rule, a party turns back when it has nowhere left to go.
- The dead count as having no health, so a death meets any `health` rule.
- The rule is checked before a salve is used, and healing doesn't cancel a retreat.
- A `light` rule counts the turns that the party's walk home would still take, by what it knows. It
  doesn't look a step ahead. A wrong map, a lost pack or a new detour round monsters can leave a
  party in the dark, whatever the number.
- A door that a party has just opened needn't be opened again, until it leaves the room or opens
  another. That shortens a walk home through that door, but doesn't change which way it chooses.
- A retreating party uses salves, picks things up and delivers parcels, since those take no time. It
  runs past monsters, who strike at it each turn, and anyone may drop their pack as they run.
- A retreating party never hangs a rope, so it goes round a shaft that has none.

### News
- A torch is used up when it's lit. In the dark, a party remembers only the ways that it took and
  the monsters and traps that it met, writes nothing, picks nothing up, fights badly and may fall.
- Outside their own trade, adventurers forget some exits and floors. What a scout glimpses ahead is
  remembered only by that scout, and by any notebook.
- A notebook is blank again once it's copied to the map. Old notes keep their own dates.
- The map dates a room by the news of its floor and its monsters. Only `room` dates its ways.
- A report's "still down there" means as last seen that day. Those monsters may since have moved,
  even into a fight with the same party.

### Jobs
- The kinds take turns: a survey, next day a bounty, next day a parcel, and round again. No job is
  open past day 20.
- A survey is of the room with the oldest news of its floor, going by the day alone, and its fee is
  10 gold times the level. A bounty is on the deepest room shown with monsters, at 20 times. A
  parcel is for the deepest room with news of its floor, at 15 times.
- Rooms shown with the wyrm are passed over. Ties go to the deepest, then the westmost. If no room
  fits, nothing is posted.
- A survey needs news of both the room's floor and its monsters, dated on or after the day that I
  accepted. A bounty needs no monsters there, dated likewise, even if they only wandered off. A
  parcel has to be on that floor, however it got there.
- Each morning's screen ends with the open jobs, and a report with the jobs that it finished. Both
  go in the order survey, bounty, parcel.
- A job that's done leaves the board, and its pay can win the deed that day.
- The morning after an accepted job runs out says so. No morning follows day 20, so nothing is said
  of a job that runs out with the season.
- Jobs never steer a party, and if I accept none, they make no difference to a season.

### Parcels
- While a parcel is on my shelf, `shop` names it, and the Pack line lists and counts it. On a floor,
  `map` marks it as gear.
- A parcel can be dropped like anything else. A party that finds it outside the room that it's for
  takes it last, if a slot is free. It's never traded for something better, isn't loot, and doesn't
  draw explorers.
- Nothing is said when a late parcel goes back to its sender. One that's underground can be found
  and delivered, but earns nothing.

### The list of gear
- `gear` lists what's on a floor however it came there, worded and ordered as in `room`. A room that
  my map has no name for goes by its place alone.
- A parcel adds nothing to the cost, so a list of parcels alone costs 0 gold.
- If old news and new have one thing in two rooms, `gear` lists and prices both, as `room` shows
  both.
