// Shows a chart to the player.
import ./chart { Chart, Fact, Subject }
import ./grid { Spot, column_count, mouth }
import ./wording

const margin = 2
const cell_width = 15
const legend = """
  -|- door   -/- wedged door   ? unvisited   ~ not fully described
  $ treasure   * gear   ! trap   + the dead   room NAME gives dates and sources
  day 2-9 its floor and its monsters were last seen on different days
  """

// One line of the drawing.
type Row { cells: List<u8> = List.filled(margin + cell_width * column_count, ' ') }

fn Row.write(edit self, center: Int, text: Str) {
  for offset, letter in text.bytes { @cells[center - text.size / 2 + offset] = letter }
}

fn Row.text(self) -> Text { @cells.trim_end().utf8_lossy() }

fn center(spot: Spot) -> Int { margin + cell_width * spot.column + cell_width / 2 }

// A cross-section of the dungeon, down to the deepest room that's known of.
pub fn draw_map(map: Chart) -> Text {
  depth = grid.rooms.last_where(room => is_known_of(map, room))?.level
    else return "Your map is blank. Nobody has come back to tell you anything yet."

  var letters = Row {}, shop = Row {}
  for room in grid.rooms[..column_count] {
    letters.write(center(room), "{grid.column_letter(room.column)}")
  }

  shop.write(center(mouth), "[your shop]")
  var rows: List<Row> = [letters, shop]
  for level in grid.rooms.chunks(column_count).list()[..depth] {
    rows.extend(draw_level(map, level))
  }

  rows.map(row => row.text()).join("\n") + "\n\n" + legend
}

fn is_known_of(map: Chart, room: Spot) -> Bool {
  not days_seen(map, room).is_empty()
    or room.sides().any(side => (map.way(side.edge) else :wall) != :wall)
}

// The days of the news that can go stale in a room, oldest first.
fn days_seen(map: Chart, room: Spot) -> List<Int> {
  var days = [Subject.floor(room), Subject.monsters(room)]
    .filter_map(subject => map.sightings.get(subject)?.when.day)
    .sorted()
  days.dedup()
  days
}

fn draw_level(map: Chart, level: [Spot]) -> List<Row> {
  var gap = Row {}, ways_up = Row {}, names = Row {}, dates = Row {}, monsters = Row {}
  names.write(0, "{level[0].level}")
  for room in level {
    if room.side(:up) is some(side) and map.way(side.edge) is some(way) and way != :wall {
      gap.write(center(room), if way == :shaft { ":" } else { "|" })
      ways_up.write(center(room), if way == :roped_shaft { "rope" } else { way.name })
    }

    if room.side(:east) is some(side) and map.way(side.edge) is some(way) and way != :wall {
      names.write(center(room) + cell_width / 2, "-".repeat(cell_width))
      if way != :tunnel {
        names.write(center(room) + 8, if way == :door { "|" } else { "/" })
      }
    }

    if not is_known_of(map, room) { continue }
    days = days_seen(map, room).map(day => "{day}").join("-")
    name = map.chamber(room).map(chamber => chamber.title())
      else if days.is_empty() { "?" } else { "(dark)" }
    names.write(center(room), " {name} ")
    if not days.is_empty() {
      dates.write(center(room), "day {days} {marks(map, room)}".trim_end())
    }

    if map.band(room) is some(band) { monsters.write(center(room), band.describe().upper_ascii()) }
  }

  [gap, ways_up, names, dates, monsters].filter(row => not row.text().is_empty())
}

fn marks(map: Chart, room: Spot) -> Text {
  floor = map.floor(room) else chart.Floor {}
  var text = ""
  if floor.things.any(thing => thing is :treasure(_)) { text += "$" }
  if floor.things.any(thing => thing is :gear(_) | :parcel(_)) { text += "*" }
  if map.has(:trap(room)) { text += "!" }
  if not floor.bodies.is_empty() { text += "+" }
  if not map.is_surveyed(room) { text += "~" }
  text
}

// All that the map says of a room, with the date and the source of each part.
pub fn describe_room(map: Chart, room: Spot) -> Text {
  heading = if map.chamber(room) is some(chamber) {
    "The {chamber.title()} ({room.label()}), {chamber.description}."
  } else {
    "{room.label()}, which nobody has described."
  }

  var lines: List<Text> = [wording.paragraph(heading), entry(map, "monsters", :monsters(room))]
  lines.push(entry(map, "floor", :floor(room)))
  if map.has(:trap(room)) { lines.push(entry(map, "beware", :trap(room))) }
  for side in room.sides() { lines.push(entry(map, side.direction.name, :way(side.edge))) }
  lines.join("\n")
}

fn entry(map: Chart, label: Str, subject: Subject) -> Text {
  lead = "  {label.pad_end(10)}"
  sighting = map.sightings.get(subject) else return "{lead}not known"
  source = match sighting.source {
    :word_of(name) => name
    :notes_of(name) => "{name}'s notes"
  }

  wording.paragraph("{describe(sighting.fact)} [day {sighting.when.day}, {source}]", lead)
}

fn describe(fact: Fact) -> Text {
  match fact {
    :name(_, chamber) => chamber.title()
    :way(_, way) => way.description
    :monsters(_, band) => band.map(found => found.describe()) else "none"
    :trap(_) => "a trap"
    :floor(_, floor) => {
      bodies = floor.bodies.map(name => "{name}'s body")
      parts = [wording.things(floor.things), wording.series(bodies)].filter(part => part != "")
      if parts.is_empty() { "bare" } else { parts.join("; ") }
    }
  }
}
