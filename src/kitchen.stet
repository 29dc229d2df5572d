// The kitchen: a square of tiles, with furniture that the dog has to go around.

pub const side = 19

pub type Coordinate = Int where 0 <= it < side

// (0, 0) is the top left.
pub data Tile { x: Coordinate, y: Coordinate }

// Row by row, from the top left. It's a function because a proof can't read so long a constant.
pub fn tiles() -> List<Tile> {
  claim every tile: Tile { result.has(tile) } by { prove result[tile.y * side + tile.x] == tile }

  List.filled_by(side * side, at => Tile { x: at % side, y: at / side })
}

pub table Direction | dx: Int | dy: Int {
  up                | 0       | -1
  down              | 0       | 1
  left              | -1      | 0
  right             | 1       | 0
}

// Returns none at a wall.
pub fn Tile.neighbor(self, direction: Direction) -> Tile? {
  Tile { x: try Coordinate.of(@x + direction.dx), y: try Coordinate.of(@y + direction.dy) }
}

// A rectangle of tiles, which includes all four of its edges.
pub data Area { left: Coordinate, top: Coordinate, right: Coordinate, bottom: Coordinate }

pub fn Tile.area(self) -> Area { Area { left: @x, top: @y, right: @x, bottom: @y } }

// Of two tiles in the middle, it's the left one.
pub fn Area.middle(self) -> Tile { Tile { x: (@left + @right) / 2, y: (@top + @bottom) / 2 } }

pub fn Area.covers(self, tile: Tile) -> Bool {
  @left <= tile.x <= @right and @top <= tile.y <= @bottom
}

pub fn Area.overlaps(self, other: Area) -> Bool {
  @left <= other.right and other.left <= @right and @top <= other.bottom and other.top <= @bottom
}

// True if they overlap, or meet at an edge or a corner.
pub fn Area.touches(self, other: Area) -> Bool {
  @left <= other.right + 1
    and other.left <= @right + 1
    and @top <= other.bottom + 1
    and other.top <= @bottom + 1
}

pub table Furniture | label: Str | area: Area {
  fridge            | "fridge"   | Area { left: 0, top: 0, right: 2, bottom: 2 }
  sink              | "sink"     | Area { left: 7, top: 0, right: 11, bottom: 1 }
  oven              | "oven"     | Area { left: 16, top: 0, right: 18, bottom: 2 }
  dining_table      | "table"    | Area { left: 7, top: 7, right: 11, bottom: 9 }
  bin               | "bin"      | Area { left: 0, top: 12, right: 1, bottom: 14 }
  cupboard          | "treats"   | Area { left: 16, top: 12, right: 18, bottom: 14 }
}

pub fn Tile.is_floor(self) -> Bool { not Furniture.all.any(piece => piece.area.covers(self)) }

// Where the dog starts.
pub const mat = Tile { x: 9, y: 12 }

// Where numbers start. They're far from the mat. Huge numbers can touch at the first four, but that
// rules out at most two of those, which leaves six.
pub const entrances: List<Tile> = [
  Tile { x: 0, y: 4 },
  Tile { x: 5, y: 0 },
  Tile { x: 13, y: 0 },
  Tile { x: 18, y: 4 },
  Tile { x: 0, y: 9 },
  Tile { x: 18, y: 9 },
  Tile { x: 0, y: 18 },
  Tile { x: 18, y: 18 },
]

// Where signs start. No two share a row or a column with each other, the mat or an entrance, so
// a straight run picks up only the sign that the player meant it to.
pub const sign_spots: List<Tile> = [
  Tile { x: 3, y: 7 },
  Tile { x: 6, y: 5 },
  Tile { x: 11, y: 3 },
  Tile { x: 15, y: 6 },
  Tile { x: 14, y: 11 },
  Tile { x: 12, y: 14 },
  Tile { x: 7, y: 15 },
  Tile { x: 4, y: 13 },
]
