# Reviews

## 2027-01-07, at 6dc2273
Two small bugs, neither in `gear`. Each case starts a new season, and each command is a line.

### Bugs
1. **A party turns back for a `light` rule that isn't met.** Seed 96: `pack 1 torch`,
   `route d1 b1 home`, `retreat light 1`, `send`.
   - Right: they go on to B1. NOTES.md says that the rule counts the walk home that the party would
     take, and doesn't look ahead. In D1, behind a door, they have 5 turns of light and are 3 from
     home. Opening the door leaves 4 and 2, and stepping into C1 leaves 3 and 1. So they have 2 to
     spare until they enter B1.
   - Seen: in D1, "The light was running low, so we turned back", and they bring home nothing. With
     `retreat turns 6`, they walk the whole route, take B1's comb (21) and get home on that torch.
   - An earlier ticket said "a `light` rule is met exactly as it is today". That was about not
     looking ahead, so I don't take it to ask for this.
2. **A party with a salve is refused, though it has somewhere to go.** Seed 604: `send`,
   `pack 2 torches salve`, `buy`, `send`.
   - Right: they're sent. NOTES.md holds back a party that would turn back before its first step,
     and this one wouldn't. Its rule isn't met, Hild uses the salve before they take a step, and then
     they dare to fight the rats in C2.
   - Seen: "They have nowhere to go that they can reach and dare to." Go on with `route c1`, `send`,
     which names only the empty first room. They use the salve, go to C2 by their own choice, and
     bring home treasure worth 96. Without the salve, they do turn back in C1.

### For the owner to decide
NOTES.md names these gaps, and each can cost a player gold or a day. The first three are its open
question.
- **`gear` misses a pack that survivors dropped in the dark.** Seed 314: `pack 1 torch sword`, `buy`,
  `retreat health 4`, `send`, `gear`. The story says that Brannoc's pack was left in the Gatehouse,
  and the sword doesn't come home, yet "None of your gear is lying underground." The ticket says
  that it makes no difference how a piece came there, and listing this would give away no lost party.
- **`gear` doesn't know what a lost party left or took.** Seed 3: `party jory`,
  `pack 2 torches sword`, `buy`, `retreat never`, `send`, `gear` says that none is underground. Seed 5:
  `retreat monsters`, `send`, `party osric`, `pack 1 torch`, `route b1 c6`, `retreat never`, `send`,
  `gear` lists a wedge in B1, and a party that's sent for it finds nothing.
- **`gear` can price one thing twice.** Seed 78: `pack 2 torches sword`, `buy`, `retreat monsters`,
  `send`, `party osric`, `pack 2 torches`, `route a1 c6`, `retreat never`, `send`, `party hild`,
  `pack 2 torches notebook`, `route c6`, `retreat monsters`, `send`, `gear`. The only sword ever
  bought is listed in both A1 and D2, so the cost is 84 gold and not 48.
- **The forecast doesn't say that the rule will cut a route short.** Seed 1: `send`, `pack 1 torch`,
  `route b2 e1 a2 home`, `send`. It's "16 turns out" on 8 turns of light, with no warning. They turn
  back before the first stop, and the day is spent.

### What I tried
- 3,000 random seasons through the built program, half careful and half reckless, with 49,935
  descents and 16,889 jobs done. None panicked or hung, the gold always added up, and no date in
  `room` went backward.
- Each morning, `gear` matched `room` for all 30 rooms, at the prices in `shop`. Until a party was
  lost or lost its light, the shelf, the list and the stories accounted for all the gear. I didn't
  count torches that way, since stories don't say when one is lit.
- The README's examples, the largest and smallest seeds, odd case and spacing, counts of 0, -1 and
  10000, parties with no torch, old reports told again, and the huge lines in test/run.sh.
