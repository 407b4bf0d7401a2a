# Notes

## Open questions
None.

## Rules that must always hold
1. My map holds only what somebody who came back saw, or what a notebook that came back describes.
   A party that's lost tells me nothing.
2. Old news never replaces newer news on my map, and nothing that's reported is left off it.
3. Every piece of gear is in exactly one place until it's used up. It never vanishes, doubles or
   moves unless somebody carries it.
4. Whatever a party leaves underground stays exactly there until a party picks it up, even if the
   party was lost. No monster moves it. A hung rope or a wedge in a door stays all season.
5. A party turns back for its retreat rule as soon as it's met, and never sooner. It doesn't change
   its mind.
6. A party finds its way only by what it knows: my map, and what it has seen or read on the way.
7. My gold changes only by purchases, my share of what comes home, deposits and fees. An order
   that's refused costs me nothing.
8. A job is posted and judged by my map alone, and pays at most once.
9. A parcel is in exactly one place until it goes back to its sender.
10. Asking for `gear` costs nothing and changes nothing, so a season falls out the same whether I ask
    or not.
11. The cost that `gear` gives is exactly what I'd pay that day to buy the gear that it lists.
12. Adding a stop to the end of a route never removes a warning of monsters.
13. A party that's properly chosen and packed is refused just when it would turn back before its
    first step. That uses up no gear, and the day isn't spent.

## Other rules
- The dungeon is six levels of five rooms. The first room starts empty, and the wyrm never leaves
  the crown's room.
- A season is 20 days, and it's won by having the deed's price of 1,000 gold.
- A game isn't saved, so the program touches no files. The same seed and commands always replay it.
- One party of up to four goes down each day. Each member takes 12% of the haul, alive or dead.
- Whatever its rule, a party turns back at turn 60, or when it has nowhere left to go.
- A party uses any salves that it needs before its first step, so they count toward where it dares
  to go.
- A party with nowhere to go is only said to need a route if its route has no stop. Otherwise I'm
  told to name a room to go through.
- The dead count as having no health, so a death meets any `health` rule.
- A `light` rule counts the turns that the party's walk home would still take, by what it knows. It
  doesn't look a step ahead. A wrong map, a lost pack or a new detour round monsters can leave a
  party in the dark, whatever the number.
- A door that a party has just opened needn't be opened again, until it leaves the room or opens
  another. That shortens a walk home through that door, but doesn't change which way it chooses.
- If a rule has a `light` condition, and its highest `light` number is 0 or 1, the Retreat line
  always ends: "One step can cost 3 turns of light, so they may come home in the dark." The rule is
  still accepted, and the party is still sent.
- The rule is checked before a salve is used, and healing doesn't cancel a retreat.
- A retreating party still uses salves and picks things up, since those take no time. It runs past
  monsters, who strike at it each turn, and anyone may drop their pack as they run.
- A retreating party never hangs a rope, so it goes round a shaft that has none.
- A party goes a little out of its way to avoid known monsters, and a long way if they're strong.
- A party takes the best way to its next stop that it has ropes enough for. It doesn't save a rope
  for a later stop, but the plan's forecast says if one would then be out of reach.
- The forecast supposes that the map is right, that the party finds no gear and wins each fight
  unhurt, and that it doesn't turn back.
- If my map shows no way to a stop, the Route line names the monsters on the way through the stops
  before it, and then those in that stop and each later one, in the route's order. Each room comes
  once.
- The forecast doesn't say whether the retreat rule will cut a route short.
- If a party knows no way to a stop on its route, it searches the uncharted rooms nearest to it. It
  searches as warily as it explores, so it keeps out of rooms that it knows to hold strong monsters.
  It skips the stop when there are none left that it can reach and dares to try.
- Exploring means going to the nearest room that isn't fully described, or is said to hold treasure
  or a notebook.
- With full packs, a party trades treasure, wedges or salves for something better, and nothing else.
  Any notebook counts as better than any treasure, even one whose writer came home.
- A torch is used up when it's lit. In the dark, a party remembers only the ways that it took and
  the monsters and traps that it met, writes nothing, picks nothing up, fights badly and may fall.
- Outside their own trade, adventurers forget some exits and floors. What a scout glimpses ahead is
  remembered only by that scout, and by any notebook.
- A notebook is blank again once it's copied to the map. Old notes keep their own dates.
- The map dates a room by the news of its floor and its monsters. Only `room` dates its ways.
- A report's "still down there" means as last seen that day. Those monsters may since have moved,
  even into a fight with the same party.
- A trap is never disarmed, but it harms no party that knows of it.
- Monsters move by day and by night, within a level of their home, but not through a shut door or a
  shaft with no rope. Heaving a door may draw them. Newcomers bring a purse to a cleared room.
- Goblins carry along any treasure in their room that no party has ever picked up, a newcomer's
  purse included, so my map can be wrong about that. They take nothing else.
- Everyone heals 3 each night. Survivors gain ranks by how deep they go, and each rank adds 3 health
  and 1 damage. On every second day, a newcomer replaces one of the lost.
- The carter calls on day 1, and every five days after that.
- From day 6, one job is posted each morning: a survey, next day a bounty, next day a parcel, and
  round again. It's open that day and the next two, but not past day 20.
- A survey is of the room with the oldest news of its floor, going by the day alone, and its fee is
  10 gold times the level. A bounty is on the deepest room shown with monsters, at 20 times. A
  parcel is for the deepest room with news of its floor, at 15 times.
- Rooms shown with the wyrm, or ever posted for that kind of job, are passed over. Ties go to the
  deepest, then the westmost. If no room fits, nothing is posted.
- Each morning's screen ends with the open jobs, and a report with the jobs that it finished. Both
  go in the order survey, bounty, parcel.
- Accepting a job pays its deposit, a fifth of the fee. It's refused if no such job is open, I've
  already accepted it, or I can't pay.
- Jobs never steer a party, and if I accept none, they make no difference to a season.
- After each homecoming, an open job that I've accepted is done if my map shows it so. A survey
  needs news of both the room's floor and its monsters, dated on or after the day that I accepted. A
  bounty needs no monsters there, dated likewise, even if they only wandered off. A parcel has to be
  on that floor, however it got there.
- A job that's done leaves the board. I get the whole fee and my deposit, which can win the deed
  that day.
- If an accepted job runs out, I lose the deposit, and the next morning says so. No morning follows
  day 20, so nothing is said of a job that runs out with the season.
- Accepting a parcel job puts the parcel on my shelf, where `shop` names it. While it's there, any
  party that I send takes it, in one slot, and the Pack line lists and counts it. `map` marks it as
  gear.
- A party puts a parcel down as soon as it's in the parcel's room with light and no monsters, even
  in retreat. That takes no turn, and comes before picking anything up. No party ever picks it up
  from that room.
- A parcel can be dropped like anything else. A party that finds it elsewhere takes it last, if a
  slot is free. It's never traded for something better, isn't loot, and doesn't draw explorers.
- Once its job has lapsed, a parcel on my shelf goes back to its sender, with nothing said, before
  another party can take it. Underground it's treated as before, but earns nothing.
- `gear` lists the gear and parcels that my map shows on floors, however they came there. It leaves
  out treasure, hung ropes, wedges in doors, and a parcel in the room that it's for.
- Its rooms go shallowest first, then westmost, and things are worded and ordered as in `room`. A
  room that my map has no name for goes by its place alone.
- A parcel adds nothing to the list's cost, so a list of parcels alone costs 0 gold.
- `gear` goes by my map alone, even where it misses something or lists it twice. Until news of that
  floor comes home, it misses what a lost party left, or what was dropped in the dark, and it keeps
  what a lost party took away. If old news and new have one thing in two rooms, it lists and prices
  both, as `room` shows both.
- A number in a command is from 0 to 9999.
- The proof of what's seen may trust its own record, as README.md says.
