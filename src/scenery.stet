// What there is to see underground. The real dungeon and the map are both described in these terms.

// What lies between two neighboring rooms. `turns` is the time to get through, which for a door
// includes heaving it open, and for a shaft, hanging a rope. A way `is_open` if nothing bars it, so
// that monsters can wander through it and a scout can peer ahead.
pub table Way | turns: u32 | is_open: Bool | description: Str {
  wall        | 0          | false         | "solid rock"
  tunnel      | 1          | true          | "a tunnel"
  stairs      | 1          | true          | "stairs"
  door        | 2          | false         | "a heavy door"
  wedged_door | 1          | true          | "a door, wedged open"
  shaft       | 2          | false         | "a shaft with no rope"
  roped_shaft | 1          | true          | "a shaft with a rope hanging"
}

// The rooms' names, ten for each pair of levels, from the top down. A name has to fit in a cell of
// the map, which holds ten letters.
pub table Chamber | description: Str {
  gatehouse       | "where a portcullis has rusted halfway down"
  larder          | "all hooks and no meat"
  kennel          | "littered with chewed collars"
  barracks        | "with forty bunks, all neatly made"
  cistern         | "ankle deep in black water"
  cellar          | "which still smells of wine"
  armory          | "its racks picked clean"
  kitchen         | "with a cauldron you could bathe in"
  gaol            | "where every cell is locked from inside"
  smithy          | "its anvil split in two"
  chapel          | "whose saints have been turned to the wall"
  ossuary         | "walled with skulls, sorted by size"
  library         | "where the books have gone to mushrooms"
  gallery         | "hung with portraits of one frowning man"
  crypt           | "with more lids than coffins"
  baths           | "still warm, somehow"
  belfry          | "its bell hanging far below the ground"
  cloister        | "worn into a rut by pacing feet"
  refectory       | "laid for a feast that nobody ate"
  orchard         | "of white trees that never saw the sun"
  grotto          | "glittering with salt"
  foundry         | "where the slag still ticks as it cools"
  chasm           | "which swallows a shout and gives nothing back"
  mint            | "with dies for a king nobody has heard of"
  lake            | "so still that we took it for a floor"
  throne          | "a hall built for someone twelve feet tall"
  sanctum         | "where we all found ourselves whispering"
  roots           | "where the mountain itself begins"
  vault           | "its great lock melted"
  orrery          | "whose brass planets are still turning"
}

pub fn Chamber.title(self) -> Text { @name[..1].upper_ascii() + @name[1..] }

// `damage` is the most that one blow does. A beast keeps within a level of its `home`.
pub table Beast | plural: Str | health: Int | damage: Int | most: Int | home: Int {
  rat           | "rats"      | 3           | 2           | 5         | 1
  goblin        | "goblins"   | 6           | 4           | 4         | 2
  skeleton      | "skeletons" | 10          | 6           | 3         | 3
  ghoul         | "ghouls"    | 14          | 8           | 3         | 4
  troll         | "trolls"    | 55          | 16          | 1         | 5
  wyrm          | "wyrms"     | 85          | 20          | 1         | 6
}

// What a party might find it doing.
pub table pastimes(beast: Beast) -> [Str; 3] {
  :rat      => ["gnawing at a boot", "pouring out of a drain", "bold as aldermen"]
  :goblin   => ["squabbling over dice", "cooking something with a tail", "trying on stolen hats"]
  :skeleton => ["still standing guard", "drilling in silence", "rising out of the dust"]
  :ghoul    => ["at dinner", "grinning from the ceiling", "sniffing the air for us"]
  :troll    => ["picking its teeth", "which we'd taken for a boulder", "humming to itself"]
  :wyrm     => ["with one eye open", "coiled three times around the room", "breathing like a forge"]
}

// The monsters in one room. They're killed one at a time, so only one of them is ever wounded.
pub data Band { beast: Beast, health: Int } where health > 0

pub fn Band.of(beast: Beast, count: Int) -> Band { Band { beast, health: beast.health * count } }

pub fn Band.count(self) -> Int { @health.ceil_div(@beast.health) }

// A fight is about even when the two sides' health times damage is the same.
pub fn Band.might(self) -> Int { @health * @count() * @beast.damage }

pub fn Band.describe(self) -> Text {
  if @count() == 1 { "a {@beast.name}" } else { "{@count()} {@beast.plural}" }
}

expect Chamber.ossuary.title() == "Ossuary"
expect Chamber.all.all(chamber => chamber.name.size <= 10)
expect Band { beast: :goblin, health: 7 }.describe() == "2 goblins"
expect Band { beast: :goblin, health: 6 }.describe() == "a goblin"
