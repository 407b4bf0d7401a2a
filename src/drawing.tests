import ./chart { Floor, When }
import ./scenery { Band }
import ./sketches { at, chart_of, edge }
import ./gear

fn sample() -> Chart {
  chart_of([
    :way(edge("C0-C1"), :stairs),
    :way(edge("B1-C1"), :door),
    :way(edge("C1-D1"), :wedged_door),
    :way(edge("D1-E1"), :tunnel),
    :way(edge("C1-C2"), :shaft),
    :way(edge("D1-D2"), :roped_shaft),
    :name(at("C1"), :gatehouse),
    :monsters(at("C1"), none),
    :floor(at("C1"), Floor {}),
    :name(at("D1"), :larder),
    :monsters(at("D1"), Band.of(:skeleton, 3)),
    :floor(at("D1"), Floor { things: [:gear(:rope)], bodies: ["Hild"] }),
    :trap(at("D1")),
    :monsters(at("D2"), none),
  ])
}

test "the map shows what's known, and where the knowledge ends" {
  expect draw_map(sample()).trim_suffix("\n\n" + legend) == """
             A              B              C              D              E
                                      [your shop]
                                           |
                                        stairs
    1                       ? ------|- Gatehouse --/-- Larder ---------- ?
                                         day 1        day 1 *!+
                                                     3 SKELETONS
                                           :              |
                                         shaft          rope
    2                                      ?           (dark)
                                                       day 1 ~
    """
}

test "a room's entry gives the date and source of each fact" {
  expect describe_room(sample(), at("D1")) == """
    The Larder (D1), all hooks and no meat.
      monsters  3 skeletons [day 1, Wren]
      floor     a rope; Hild's body [day 1, Wren]
      beware    a trap [day 1, Wren]
      west      a door, wedged open [day 1, Wren]
      east      a tunnel [day 1, Wren]
      down      a shaft with a rope hanging [day 1, Wren]
    """
}

test "a room that's known only from notes is drawn, though no known way leads there" {
  drawn = draw_map(chart_of([:name(at("A6"), :vault), :monsters(at("A6"), Band.of(:wyrm, 1))]))
  expect drawn.contains("Vault") and drawn.contains("A WYRM")
}

test "a parcel is marked as gear, and named in its room's entry" {
  map = chart_of([:floor(at("C1"), Floor { things: [:parcel(at("C2"))] })])
  expect draw_map(map).contains(" day 1 *~")
  expect describe_room(map, at("C1")).contains("floor     a parcel for C2 [day 1, Wren]")
}

fn Chart.hear(edit self, day: Int, fact: Fact) {
  @record(Sighting { fact, when: When { day, order: 0 }, source: :word_of("Wren") })
}

const cup: gear.Thing = :treasure(gear.Treasure { name: "a cup", value: 20 })

test "a glimpse of a room's monsters doesn't make old news of its treasure look fresh" {
  var map = Chart()
  map.hear(2, :floor(at("C1"), Floor { things: [cup] }))
  map.hear(9, :monsters(at("C1"), none))
  expect draw_map(map).contains(" day 2-9 $~")
}

type Day = Int where 1 <= it <= 20

test "a room is drawn with the days of all the news of its monsters and its floor, and no other" (
  monsters_day: Day?,
  floor_day: Day?,
  other_day: Day,
  room: Spot,
) {
  if room.level == 0 { return }  // The surface has no rooms.
  var map = Chart()
  map.hear(other_day, :name(room, :refectory))
  map.hear(other_day, :trap(room))
  map.hear(other_day, :way(room.sides()[0].edge, :stairs))
  if monsters_day is some(day) { map.hear(day, :monsters(room, Band.of(:troll, 1))) }
  if floor_day is some(day) {
    map.hear(day, :floor(room, Floor { things: [cup, :gear(:rope)], bodies: ["Hild"] }))
  }

  drawn = draw_map(map).trim_suffix(legend)
  dates = drawn.cut_text("day ").1?.words().first()?.split('-').filter_map(day => day.to_int())
  expect Set.of(dates else [])
    == Set.of([monsters_day, floor_day].filter_map(day => day.map(number => Int(number))))
  expect drawn.contains("$*!+") == (floor_day is not none)
}
