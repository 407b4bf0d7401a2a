// Reads a line that the player typed.
import printf
import ./chart { Chart }
import ./gear { Gear, Kit }
import ./grid { Spot }
import ./jobs { Kind }
import ./retreat { Condition, Rule }

pub type Command =
  | help
  | shop
  | map
  | room(Spot)
  | gear
  | report(Int?)
  | buy(Kit)
  | buy_shortfall
  | party(List<Text>)
  | pack(Kit)
  | route(stops: List<Spot>, then_explore: Bool)
  | retreat(Rule)
  | plan
  | jobs
  | accept(Kind)
  | send
  | wait
  | quit

pub data Mistake { message: Text }

// No count, price or number of turns in a season comes near this.
const largest_number = 9999

// `people` and the names on the map are what the player can refer to. Returns none for a blank
// line.
// Joining words are ignored, so that a plan can be typed much as it's printed.
pub fn parse(line: Str, people: [Text], map: Chart) -> Command? {
  lowered = line.lower_ascii().replace(",", " ")
  words = lowered.words().filter(word => word is not "and" | "then")
  verb = try words.first()

  // Where a name can go, "or" may be short for one.
  rest = words[1..].filter(word => word != "or" or verb != "retreat")
  match (verb, rest.size) {
    ("help" | "?", _) => :help
    ("shop" | "look", 0) => :shop
    ("map", 0) => :map
    ("room" | "map" | "look", 1) => :room(parse_room(rest[0], map))
    ("gear", 0) => :gear
    ("report", 0) => :report(none)
    ("report", 1) => :report(parse_number(rest[0]))
    ("buy", 0) => :buy_shortfall
    ("buy", _) => :buy(parse_kit(rest))
    ("party", 1..) => :party(rest.map(word => parse_person(word, people)))
    ("pack", 1..) => :pack(if rest == ["nothing"] { Kit() } else { parse_kit(rest) })
    ("route", 1..) => parse_route(rest, map)
    ("retreat", 1..) => :retreat(if rest == ["never"] { [] } else { parse_rule(rest) })
    ("plan", 0) => :plan
    ("jobs", 0) => :jobs
    ("accept", 1) => :accept(parse_job(rest[0]))
    ("send", 0) => :send
    ("wait", 0) => :wait
    ("quit" | "exit", 0) => :quit
    else => fail Mistake { message: usage(verb) }
  }
}

fn usage(verb: Str) -> Text {
  match verb {
    "room" | "map" | "look" => "Name one room, as in: room c1"
    "report" => "Name one day, as in: report 3"
    "party" => "Name who goes, as in: party hild wren"
    "pack" => "List the gear, as in: pack 3 torches rope (or: pack nothing)"
    "route" => "List the rooms, as in: route c1 c2 home (or: route explore)"
    "retreat" => "Give a rule, as in: retreat health 4 light 2 (or: retreat never)"
    "accept" => "Name one job, as in: accept survey (or bounty, or parcel)"
    "shop" | "gear" | "plan" | "jobs" | "send" | "wait" | "quit" | "exit" =>
      "Type {verb} by itself."
    else => "There's no command {quoted(verb)}. Type help for the list."
  }
}

fn quoted(word: Str) -> Text { "\"{printf.replace_control_chars(word.first_bytes(40))}\"" }

fn parse_number(word: Str) -> Size {
  if word.to_int() is some(number) and 0 <= number <= largest_number { return number }
  fail Mistake { message: "Expected a number from 0 to {largest_number}, not {quoted(word)}." }
}

// Returns the position of the one name that starts with this word.
fn pick(word: Str, names: [Text], kind: Str) -> Size {
  fits = names.filter(name => name.lower_ascii().starts_with(word))
  match fits {
    [] => fail Mistake { message: "There's no {kind} called {quoted(word)}." }
    [name] => names.find(name) else panic("it's one of the names")
    else => fail Mistake { message: "{quoted(word)} could be {fits.join(" or ")}." }
  }
}

fn parse_person(word: Str, people: [Text]) -> Text {
  people[pick(word, people, "adventurer at the tavern")]
}

fn parse_job(word: Str) -> Kind {
  Kind.all[pick(word, Kind.all.map(kind => Text(kind.name)), "job")]
}

fn parse_room(word: Str, map: Chart) -> Spot {
  if grid.rooms.first_where(room => room.label().lower_ascii() == word) is some(room) {
    return room
  }

  named = grid.rooms.filter(room => map.chamber(room) is not none)
  named[pick(word, named.map(room => map.title(room)), "room on your map")]
}

fn parse_route(words: [Str], map: Chart) -> Command {
  ending = words[words.size - 1]
  stops = if ending is "home" | "explore" { words[..words.size - 1] } else { words }
  :route(stops.map(word => parse_room(word, map)), ending != "home")
}

// Each kind of gear may have a count before it, or "a".
fn parse_kit(words: [Str]) -> Kit {
  var kit = Kit(), count: Size? = none
  for word in words {
    if count is none and word == "a" {
      count = 1
    } else if count is none and not word[0].is_letter() {
      count = parse_number(word)
    } else {
      piece = Gear.all[pick(word, Gear.all.map(piece => Text(piece.plural)), "gear")]
      kit.get_or_insert(piece, 0) += count.take() else 1
    }
  }

  if count is some(number) { fail Mistake { message: "{number} of what?" } }
  kit.filter((_, total) => total > 0)
}

fn parse_rule(words: [Str]) -> Rule {
  var rule = Rule(), rest = words
  while rest.first() is some(word) {
    rule.push_unique(match word {
      "monsters" | "monster" => Condition.monsters
      "health" => :health(parse_limit(rest))
      "deaths" | "death" => :deaths(parse_limit(rest))
      "light" => :light(parse_limit(rest))
      "loot" => :loot(parse_limit(rest))
      "turns" | "turn" => :turns(parse_limit(rest))
      else => fail Mistake {
        message: "A rule can go by health, deaths, light, loot, turns or monsters, not {quoted(word)}.",
      }
    })

    rest = rest[if word.starts_with("monster") { 1 } else { 2 }..]
  }

  rule
}

// Reads the number that follows a condition's name.
fn parse_limit(words: [Str]) -> Size {
  parse_number(words.get(1) else fail Mistake { message: "Give a number after {words[0]}." })
}
