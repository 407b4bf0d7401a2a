# Reviews

## 2027-01-07, at 6dc2273
Two small bugs, neither in `gear`. Each case starts a new season, and each command is a line.

### Bugs
1. **A party turns back for a `light` rule that isn't met.** Seed 96: `pack 1 torch`,
   `route d1 b1 home`, `retreat light 1`, `send`.
   - Right: they go on to B1. NOTES.md says that the rule counts the walk home that the party would
     take, and doesn't look ahead. In D1, behind a door, they have 5 turns of light and are 3 from
     home. Opening the door leaves 4 and 2, and stepping into C1 leaves 3 and 1. So they have 2 to
     spare until they enter B1.
   - Seen: in D1, "The light was running low, so we turned back", and they bring home nothing. With
     `retreat turns 6`, they walk the whole route, take B1's comb (21) and get home on that torch.
   - An earlier ticket said "a `light` rule is met exactly as it is today". That was about not
     looking ahead, so I don't take it to ask for this.
2. **A party with a salve is refused, though it has somewhere to go.** Seed 604: `send`,
   `pack 2 torches salve`, `buy`, `send`.
   - Right: they're sent. NOTES.md holds back a party that would turn back before its first step,
     and this one wouldn't. Its rule isn't met, Hild uses the salve before they take a step, and then
     they dare to fight the rats in C2.
   - Seen: "They have nowhere to go that they can reach and dare to." Go on with `route c1`, `send`,
     which names only the empty first room. They use the salve, go to C2 by their own choice, and
     bring home treasure worth 96. Without the salve, they do turn back in C1.

### For the owner to decide
NOTES.md names these gaps, and each can cost a player gold or a day. The first three are its open
question.
- **`gear` misses a pack that survivors dropped in the dark.** Seed 314: `pack 1 torch sword`, `buy`,
  `retreat health 4`, `send`, `gear`. The story says that Brannoc's pack was left in the Gatehouse,
  and the sword doesn't come home, yet "None of your gear is lying underground." The ticket says
  that it makes no difference how a piece came there, and listing this would give away no lost party.
- **`gear` doesn't know what a lost party left or took.** Seed 3: `party jory`,
  `pack 2 torches sword`, `buy`, `retreat never`, `send`, `gear` says that none is underground. Seed 5:
  `retreat monsters`, `send`, `party osric`, `pack 1 torch`, `route b1 c6`, `retreat never`, `send`,
  `gear` lists a wedge in B1, and a party that's sent for it finds nothing.
- **`gear` can price one thing twice.** Seed 78: `pack 2 torches sword`, `buy`, `retreat monsters`,
  `send`, `party osric`, `pack 2 torches`, `route a1 c6`, `retreat never`, `send`, `party hild`,
  `pack 2 torches notebook`, `route c6`, `retreat monsters`, `send`, `gear`. The only sword ever
  bought is listed in both A1 and D2, so the cost is 84 gold and not 48.
- **The forecast doesn't say that the rule will cut a route short.** Seed 1: `send`, `pack 1 torch`,
  `route b2 e1 a2 home`, `send`. It's "16 turns out" on 8 turns of light, with no warning. They turn
  back before the first stop, and the day is spent.

### What I tried
- 3,000 random seasons through the built program, half careful and half reckless, with 49,935
  descents and 16,889 jobs done. None panicked or hung, the gold always added up, and no date in
  `room` went backward.
- Each morning, `gear` matched `room` for all 30 rooms, at the prices in `shop`. Until a party was
  lost or lost its light, the shelf, the list and the stories accounted for all the gear. I didn't
  count torches that way, since stories don't say when one is lit.
- The README's examples, the largest and smallest seeds, odd case and spacing, counts of 0, -1 and
  10000, parties with no torch, old reports told again, and the huge lines in test/run.sh.

## 2027-01-07, at 53585dd
One more small bug. This review looked at routes, stories, the drawn map, jobs and the tavern, and
left `gear` alone. The code hasn't changed since the last one, so its bugs still stand.

### Bugs
1. **A party gives up on a stop without searching the nearest uncharted room, if strong monsters are
   shown there.** Seed 36: `send`, `pack 4 torches`, `route c2 home`, `send`.
   - Right: they try D2. It's next to C2, the map has stairs to it, and its other ways aren't known.
     NOTES.md says that a party searches the uncharted rooms nearest to a stop, and skips it "when
     there are none left to try". The plan says "they'll search for one". The map shows 4 goblins in
     D2, but `help` says that a party "follows a route whatever is on it".
   - Seen: they try E2 alone, say "That was as far along your route as we could go", and bring home
     nothing. With `route d2 c2 home`, the same party kills the goblins and walks into C2.
   - It can also refuse the party. Seed 32: `send`, `pack 4 torches`, `route a1 home`, `send` says
     "They have nowhere to go that they can reach and dare to. Give them a route", though they have
     one. With `route b1 a1 home`, they get to A1 and back.
   - One or the other can be had on day 2 in at least 80 of the seeds from 1 to 1,499. If the owner
     wants a search to be this careful, then it's NOTES.md, `help` and the plan that are wrong.

### For the owner to decide
- **One uncharted stop takes the warning about monsters off the whole route.** Seed 32: `send`,
  `route b1` says "they may meet 4 rats in B1". `route b1 a1` says only that the map shows no way to
  A1, though they'd still go to B1 first.
- **A dropped pack can put out the light, whatever the `light` rule.** NOTES.md says so, but no screen
  does, and the player can't say who carries the torches. Seed 10253: `party tilda hild wren`,
  `pack 3 torches wedge notebook`, `route c2 home`, `retreat health 6 light 4`, `send`. Tilda drops
  her pack, the light goes out, and a fall kills Hild. Of 48,181 parties that came home under
  `light 2` or more, 1,268 lost their light, and all but one of those had lost a pack or a member.
- **Treasure is given up for any notebook, even one whose writer came home.** Seed 409:
  `retreat monsters`, `send`, `party osric`, `pack 3 torches`, `retreat light 2`, `send`. Osric leaves
  a chain (23) to carry the notebook that Hild dropped the day before. It follows NOTES.md, and it's
  rare.

### What I tried
I played 4,000 random seasons through the built program, with 63,564 homecomings and 84 wins, 16 of
them on day 20. None panicked or hung, and each replayed the same without the commands that only look.
These checks all held:
- Each story's walk went from neighbor to neighbor by ways on the map, and ended at the shop. No known
  trap was sprung, and nothing was picked up in the dark. Where no pack or member was lost, what the
  story took was what was sold.
- The drawn map's names, dates, marks, monsters and ways along each level matched `room`. A lost
  party or a `wait` changed nothing on it.
- Porters, scouts and notebooks forgot nothing that they should keep, and no floor was dated today
  unless the party had been there with a light.
- Which jobs were posted and which were done matched a model of my own, which read only the screens.
- Healing, ranks and newcomers followed NOTES.md. Monsters kept within a level of home, the wyrm
  stayed put, and no rope or wedge came undone.

By hand, I tried a real terminal, Ctrl-D, an arrow key, CRLF, tabs, accents, a closed input, a folder
as input, and the program piped into itself.
