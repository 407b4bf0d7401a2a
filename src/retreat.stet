// The rule for when a party turns back.

pub type Condition = health(Size) | deaths(Size) | light(Size) | loot(Size) | turns(Size) | monsters

// A rule is met as soon as any one of its conditions is. An empty one never is.
pub type Rule = List<Condition>

pub data Status {
  healths: List<Size>,  // of everyone who set out, with 0 for the dead
  spare_light: Int,     // the turns of light that would be left after the walk home
  loot: Int,
  turns: Int,
  faces_monsters: Bool,
}

pub spec fn holds(condition: Condition, status: Status) -> Bool {
  match condition {
    :health(limit) => any health in status.healths { health <= limit }
    :deaths(limit) => status.healths.count(health => health == 0) >= limit
    :light(limit) => status.spare_light <= limit
    :loot(limit) => status.loot >= limit
    :turns(limit) => status.turns >= limit
    :monsters => status.faces_monsters
  }
}

// Returns a condition of the rule that's met, if there is one.
pub fn trigger(rule: [Condition], status: Status) -> Condition? {
  claim if result is some(condition) { rule.has(condition) and holds(condition, status) }
  claim if result is none {
    every condition in rule { not holds(condition, status) }
  }

  rule.first_where(condition => is_met(condition, status))
}

fn is_met(condition: Condition, status: Status) -> Bool {
  claim result == holds(condition, status)

  match condition {
    :health(limit) => status.healths.min() is some(lowest) and lowest <= limit
    :deaths(limit) => status.healths.count(health => health == 0) >= limit
    :light(limit) => status.spare_light <= limit
    :loot(limit) => status.loot >= limit
    :turns(limit) => status.turns >= limit
    :monsters => status.faces_monsters
  }
}

// A death can't slip past a rule about health, however fit the others are.
pub proof fn death_meets_any_health_rule(rule: [Condition], limit: Size, status: Status) {
  require rule.has(:health(limit)) and status.healths.has(0)
  claim trigger(rule, status) is not none
}

// Completes the sentence "They turn back when ...".
pub fn Condition.describe(self) -> Text {
  match self {
    :health(limit) => "anyone is down to {limit} health"
    :deaths(limit) => if limit == 1 { "anyone is dead" } else { "{limit} are dead" }
    :light(limit) => "they have light for the walk home and only {limit.with_noun("turn")} more"
    :loot(limit) => "they carry {limit} gold in treasure"
    :turns(limit) => "they've been down for {limit.with_noun("turn")}"
    :monsters => "they meet any monster"
  }
}

test "each condition is met at its limit, and not just short of it" {
  status = Status { healths: [9, 4], spare_light: 2, loot: 50, turns: 12, faces_monsters: false }
  short: Rule = [:health(3), :deaths(1), :light(1), :loot(51), :turns(13), :monsters]
  expect trigger(short, status) is none

  met = each(Condition.health(4), :light(2), :loot(50), :turns(12))
  expect trigger(short + [met], status) == met
  expect trigger([:deaths(1)], Status { ..status, healths: [0, 4] }) == :deaths(1)
  expect trigger(short, Status { ..status, faces_monsters: true }) == :monsters
}
