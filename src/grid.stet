// The dungeon is a cross-section: levels of rooms, one above another, with the shop on top.

pub const level_count = 6
pub const column_count = 5

// Level 0 is the surface, where only the mouth is a place that anyone can be.
pub type Level = Int where 0 <= it <= level_count
pub type Column = Int where 0 <= it < column_count
pub data Spot { level: Level, column: Column }

pub const mouth = Spot { level: 0, column: 2 }
pub const spot_count = (level_count + 1) * column_count

// Every spot underground, from the top level to the bottom one.
pub const rooms: List<Spot> = List.filled_by(level_count * column_count, index => {
  Spot { level: 1 + index / column_count, column: index % column_count }
})

pub table Direction | levels: Int | columns: Int {
  up                | -1          | 0
  west              | 0           | -1
  east              | 0           | 1
  down              | 1           | 0
}

// The boundary between two neighboring spots. It's the same value from either side.
pub data Edge { first: Spot, second: Spot }

// One of a spot's boundaries, and what's beyond it.
pub data Side { direction: Direction, edge: Edge, beyond: Spot }

// A number below `spot_count` that no other spot has.
pub fn Spot.index(self) -> Size { @level * column_count + @column }

// Returns none at the dungeon's outer walls.
pub fn Spot.side(self, direction: Direction) -> Side? {
  claim if result is some(side) { @borders(side) }

  level = try Level.of(@level + direction.levels)
  column = try Column.of(@column + direction.columns)
  beyond = Spot { level, column }
  if level == 0 and beyond != mouth { return none }
  Side { direction, edge: edge_between(self, beyond), beyond }
}

pub fn Spot.sides(self) -> List<Side> {
  claim every side in result { @borders(side) }

  Direction.all.filter_map(direction => @side(direction))
}

// Whether this side lies between the spot and one that's next to it.
pub spec fn Spot.borders(self, side: Side) -> Bool {
  @distance_to(side.beyond) == 1 and side.edge == edge_between(self, side.beyond)
}

pub fn Edge.touches(self, spot: Spot) -> Bool { spot == @first or spot == @second }

// The number of steps it would take if there were no walls.
pub fn Spot.distance_to(self, other: Spot) -> Int {
  (@level - other.level).abs() + (@column - other.column).abs()
}

pub fn edge_between(a: Spot, b: Spot) -> Edge {
  if a.index() < b.index() { Edge { first: a, second: b } } else { Edge { first: b, second: a } }
}

// A room's reference on the map, such as C1.
pub fn Spot.label(self) -> Text { "{column_letter(@column)}{@level}" }

pub fn column_letter(column: Column) -> Char { Char('A' + u8(column)) }

expect mouth.sides().map(side => side.beyond.label()) == ["C1"]
expect rooms[0].sides().map(side => side.beyond.label()) == ["B1", "A2"]
expect rooms.last()?.label() == "E6"

test "an edge is the same from both sides" {
  spot = rooms[each(0..rooms.size)]
  for side in spot.sides() {
    expect side.beyond.sides().count(back => back.edge == side.edge and back.beyond == spot) == 1
  }
}
