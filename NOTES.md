# Notes

## Open questions
- Should a game be saved? SPEC.md doesn't ask for it, so the program touches no files. A season is
  one sitting, and the same seed and commands always replay it.
- How does a game end? SPEC.md doesn't say. Here the player has one season to earn the price of the
  shop's deed.

## Rules that must always hold
1. My map holds only what somebody who came back saw, or what a notebook that came back describes.
   A party that's lost tells me nothing.
2. Old news never replaces newer news on my map, and nothing that's reported is left off it.
3. Every piece of gear is in exactly one place until it's used up. It never vanishes, doubles or
   moves unless somebody carries it.
4. A party turns back as soon as its retreat rule is met, and doesn't change its mind.
5. A party finds its way only by what it knows: my map, and what it has seen or read on the way.
6. I'm paid my share of what comes home, I pay only for what I buy, and an order that's refused
   costs me nothing.
