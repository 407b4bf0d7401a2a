// The people who go down.

// `damage` is the most that a blow does, and `slots` is how many things fit in the pack.
pub table Role | health: Size | damage: Size | slots: Size | purpose: Str {
  fighter      | 15           | 5            | 4           | "hits hard, and draws the monsters' blows"
  scout        | 10           | 3            | 4           | "spots traps, peers ahead, and remembers every exit"
  porter       | 12           | 3            | 9           | "carries the most, and remembers what was left lying"
}

// The experience that each rank takes. A descent gives a point for each level that it reached.
const rank_thresholds = [8, 22, 42]
const health_per_rank = 3
const healing_per_night = 3
const salve_healing = 5
pub const sword_damage = 2

pub data Adventurer { name: Text, role: Role, health: Size, experience: Size = 0 }

pub fn Adventurer.new(name: Str, role: Role) -> Adventurer {
  Adventurer { name, role, health: role.health }
}

pub fn Adventurer.rank(self) -> Size { rank_thresholds.count(needed => @experience >= needed) }

pub fn Adventurer.full_health(self) -> Size { @role.health + health_per_rank * @rank() }

pub fn Adventurer.damage(self) -> Size { @role.damage + @rank() }

fn Adventurer.heal(edit self, amount: Size) { @health = min(@health + amount, @full_health()) }

pub fn Adventurer.sleep(edit self) { @heal(healing_per_night) }

// A salve is kept until it can do all of its good.
pub fn Adventurer.needs_salve(self) -> Bool { @health + salve_healing <= @full_health() }

pub fn Adventurer.use_salve(edit self) { @heal(salve_healing) }

// How many things a party can carry.
pub fn slots(party: [Adventurer]) -> Int { party.sum(person => person.role.slots) }

// A party's health times its damage, to be weighed against a band's might. `swords` is how many of
// its members bear one.
pub fn might(living: [Adventurer], swords: Size) -> Int {
  damage = living.sum(person => person.damage()) + sword_damage * swords
  living.sum(person => person.health) * damage
}

test "a veteran is tougher, and nobody heals past full health" {
  var wren = Adventurer("Wren", :scout)
  wren.sleep()
  expect wren.health == 10 and wren.damage() == 3

  wren.experience = 8
  wren.sleep()
  expect wren.health == 13 and wren.damage() == 4
}

test "each rank adds 3 health and 1 damage" {
  (experience, rank) = each((7, 0), (8, 1), (21, 1), (22, 2), (41, 2), (42, 3), (120, 3))
  hild = Adventurer { ..Adventurer("Hild", :fighter), experience }
  expect hild.full_health() == 15 + 3 * rank and hild.damage() == 5 + rank
}

expect might([Adventurer("Hild", :fighter), Adventurer("Wren", :scout)], 1) == 25 * 10
