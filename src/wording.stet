// Small pieces of English.
import unicode/wrapping
import ./gear { Gear, Kit, Thing }
import ./grid

const line_width = 78

// Joins words as in "a, b and c".
pub fn series(items: [Text], conjunction: Str = "and") -> Text {
  if items.size <= 1 { return items.join("") }
  "{items[..items.size - 1].join(", ")} {conjunction} {items[items.size - 1]}"
}

fn amount(piece: Gear, count: Int) -> Text {
  if count == 1 { "a {piece.name}" } else { "{count} {piece.plural}" }
}

// Lists each treasure with its value, then the gear by kind, and then any parcels. The gear in
// `kit` counts along with the pile's.
pub fn things(pile: [Thing] = [], kit: Kit = Kit()) -> Text {
  var items = List<Text>()
  for thing in pile {
    if thing is :treasure(treasure) { items.push("{treasure.name} ({treasure.value})") }
  }

  for piece in Gear.all {
    count = pile.count(thing => thing == :gear(piece)) + (kit.get(piece) else 0)
    if count > 0 { items.push(amount(piece, count)) }
  }

  for thing in pile {
    if thing is :parcel(room) { items.push("a parcel for {room.label()}") }
  }

  series(items)
}

// Fills lines with the text. The first begins with `lead`, and the rest are indented to match.
pub fn paragraph(text: Str, lead: Str = "") -> Text {
  rows = wrapping.at_spaces(text, F64(line_width - lead.size), word => F64(word.size))
  lead + rows.join("\n" + " ".repeat(lead.size))
}

expect series([]) == "" and series(["a"]) == "a" and series(["a", "b", "c"], "or") == "a, b or c"
expect things([:gear(:rope), :gear(:torch), :gear(:torch)]) == "2 torches and a rope"
expect things([:parcel(grid.rooms[0])], Map.of_pairs([(:rope, 2)])) == "2 ropes and a parcel for A1"
expect paragraph("word ".repeat(16), "Lead: ") == "Lead: {"word ".repeat(13)}word\n      word word"
