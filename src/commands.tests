import ./scenery { Chamber }
import ./sketches { at, chart_of }

fn typed(line: Str) -> Command? {
  map = chart_of([:name(at("B1"), :cellar), :name(at("C1"), :cistern)])
  parse(line, ["Hild", "Wren"], map)
}

fn complaint(line: Str) -> Text {
  _ = typed(line) catch e { return e.message }
  "accepted"
}

expect typed("  ") is none
expect typed(" SEND ") == :send
expect typed("party W, hild") == :party(["Wren", "Hild"])
expect typed("pack 3 torches rope t 0 salve") == :pack(Map.of_pairs([(:torch, 4), (:rope, 1)]))
expect typed("pack nothing") == :pack(Kit())
expect typed("pack 2 torches and a rope") == typed("pack 2 torches rope")
expect typed("route c1, then home") == typed("route c1 home")
expect typed("retreat health 4 or light 2") == typed("retreat health 4 light 2")
expect typed("gear") == :gear
expect typed("jobs") == :jobs
expect typed("accept survey") == :accept(:survey) and typed("Accept B") == :accept(:bounty)
expect typed("accept par") == :accept(:parcel)
expect typed("buy") == :buy_shortfall
expect typed("route cel E6") == :route([at("B1"), at("E6")], true)
expect typed("route cistern home") == :route([at("C1")], false)
expect typed("route explore") == :route([], true)
expect typed("retreat monsters loot 80 deaths 1") == :retreat([:monsters, :loot(80), :deaths(1)])
expect typed("retreat health 5 light 3 turns 20") == :retreat([:health(5), :light(3), :turns(20)])
expect typed("retreat never") == :retreat([])

test "a mistake is explained" {
  expect complaint("dance") == `There's no command "dance". Type help for the list.`
  expect complaint("send hild") == "Type send by itself."
  expect complaint("jobs today") == "Type jobs by itself."
  expect complaint("accept").starts_with("Name one job")
  expect complaint("accept survey bounty").starts_with("Name one job")
  expect complaint("accept quest") == `There's no job called "quest".`
  expect complaint("buy 3") == "3 of what?"
  expect complaint("buy -1 rope") == `Expected a number from 0 to 9999, not "-1".`
  expect complaint("buy s") == `"s" could be salves or swords or shields.`
  expect complaint("retreat or").starts_with("Give a rule")
  expect complaint("retreat health") == "Give a number after health."
  expect complaint("room f1") == `There's no room on your map called "f1".`
}

test "a room can't be named until it's on the map" {
  expect complaint("route vault") == `There's no room on your map called "vault".`
}

test "a name can be shortened to what looks like a joining word" {
  map = chart_of([:name(at("B1"), :armory), :name(at("B3"), :orchard)])
  expect parse("party hild a", ["Hild", "Aldous"], map) == :party(["Hild", "Aldous"])
  expect parse("route a or home", [], map) == :route([at("B1"), at("B3")], false)
}

test "every shortening of a name means that name, when no other begins so" {
  chamber = each(Chamber.all)
  map = chart_of([:name(at("B1"), chamber)])
  for size in 1..=chamber.name.size {
    short = chamber.name[..size]
    expect parse("room {short}", [], map) == :room(at("B1"))
    expect parse("route c1, {short} and then home", [], map) == :route([at("C1"), at("B1")], false)
    expect parse("party {short}", [chamber.title()], map) == :party([chamber.title()])
  }
}

expect complaint("buy a") == "1 of what?"

test "any words are either understood or explained" (verb: Text, words: List<Text>) {
  start = each("", "buy ", "route ", "retreat ", "party ", "report ", "accept ")
  expect not complaint("{start}{verb} {words.join(" ")}").is_empty()
}
