import ./session { Session, say }
import ./sketches {
  at, chart_of, dated, edge, floor_of, monsters_in, no_monsters_in, parcel, trinket,
}

fn sample() -> Chart {
  chart_of([
    :way(edge("C0-C1"), :stairs),
    :way(edge("B1-C1"), :door),
    :way(edge("C1-D1"), :wedged_door),
    :way(edge("D1-E1"), :tunnel),
    :way(edge("C1-C2"), :shaft),
    :way(edge("D1-D2"), :roped_shaft),
    :name(at("C1"), :gatehouse),
    no_monsters_in("C1"),
    floor_of("C1"),
    :name(at("D1"), :larder),
    monsters_in("D1", :skeleton, 3),
    floor_of("D1", [:gear(:rope)], ["Hild"]),
    :trap(at("D1")),
    no_monsters_in("D2"),
  ])
}

test "the map shows what's known, and where the knowledge ends" {
  expect draw_map(sample()).trim_suffix("\n\n" + legend) == """
             A              B              C              D              E
                                      [your shop]
                                           |
                                        stairs
    1                       ? ------|- Gatehouse --/-- Larder ---------- ?
                                         day 1        day 1 *!+
                                                     3 SKELETONS
                                           :              |
                                         shaft          rope
    2                                      ?           (dark)
                                                       day 1 ~
    """
}

test "a room's entry gives the date and source of each fact" {
  expect describe_room(sample(), at("D1")) == """
    The Larder (D1), all hooks and no meat.
      monsters  3 skeletons [day 1, Wren]
      floor     a rope; Hild's body [day 1, Wren]
      beware    a trap [day 1, Wren]
      west      a door, wedged open [day 1, Wren]
      east      a tunnel [day 1, Wren]
      down      a shaft with a rope hanging [day 1, Wren]
    """
}

test "a room that's known only from notes is drawn, though no known way leads there" {
  drawn = draw_map(chart_of([:name(at("A6"), :vault), monsters_in("A6", :wyrm)]))
  expect drawn.contains("Vault") and drawn.contains("A WYRM")
}

test "a parcel is marked as gear, and named in its room's entry" {
  map = chart_of([floor_of("C1", [parcel("C2")])])
  expect draw_map(map).contains(" day 1 *~")
  expect describe_room(map, at("C1")).contains("floor     a parcel for C2 [day 1, Wren]")
}

test "a glimpse of a room's monsters doesn't make old news of its treasure look fresh" {
  map = dated([(2, floor_of("C1", [trinket(20)])), (9, no_monsters_in("C1"))])
  expect draw_map(map).contains(" day 2-9 $~")
}

type Day = Int where 1 <= it <= 20

test "a room is drawn with the days of all the news of its monsters and its floor, and no other" (
  monsters_day: Day?,
  floor_day: Day?,
  other_day: Day,
  room: Spot,
) {
  if room.level == 0 { return }  // The surface has no rooms.
  var news: List<(Int, Fact)> = [
    (other_day, :name(room, :refectory)),
    (other_day, :trap(room)),
    (other_day, :way(room.sides()[0].edge, :stairs)),
  ]
  if monsters_day is some(day) { news.push((day, monsters_in(room.label(), :troll))) }
  if floor_day is some(day) {
    news.push((day, floor_of(room.label(), [trinket(20), :gear(:rope)], ["Hild"])))
  }

  drawn = draw_map(dated(news)).trim_suffix(legend)
  dates = drawn.cut_text("day ").1?.words().first()?.split('-').filter_map(day => day.to_int())
  expect Set.of(dates else [])
    == Set.of([monsters_day, floor_day].filter_map(day => day.map(number => Int(number))))
  expect drawn.contains("$*!+") == (floor_day is not none)
}

test "on the first morning, the map is blank and nothing is known of any room" {
  var talk = Session(1)
  expect say(edit talk, "map")
    == "Your map is blank. Nobody has come back to tell you anything yet."
  expect say(edit talk, each("room c1", "look c1", "map c1")) == """
    C1, which nobody has described.
      monsters  not known
      floor     not known
      up        not known
      west      not known
      east      not known
      down      not known
    """
}
