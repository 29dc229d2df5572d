// How a number chases: which way it goes, how quickly, and how much room it takes up.
import big { Integer }
import ./kitchen { Area, Tile }
import ./movement_spec

// `who` and `how` are shown beside the kitchen.
//
// No rule favors one axis. Twins that always went across first, say, could get into one column and
// then march side by side for ever, meeting only on top of the dog.
pub table Rule | who: Str | how: Str {
  line_up      | "odd"    | "short way first"
  diagonal     | "even"   | "diagonal first"
  zigzag       | "neg"    | "long way first"
}

pub fn rule_for(number: Integer) -> Rule {
  claim result
    == if number.value() < 0 {
      :zigzag
    } else if number.value() % 2 == 1 {
      :line_up
    } else {
      :diagonal
    }

  if number.compare(Integer.from_int(0)) < 0 { return :zigzag }
  if number.magnitude.is_odd() { :line_up } else { :diagonal }
}

pub fn distance(a: Tile, b: Tile) -> Int { (a.x - b.x).abs() + (a.y - b.y).abs() }

// Returns the next tile on the way to `goal`. Numbers are ink, so furniture doesn't stop them.
pub fn Rule.step(self, from: Tile, goal: Tile) -> Tile {
  // A number never jumps, backs away or dawdles.
  claim (result.x - from.x).abs() <= 1 and (result.y - from.y).abs() <= 1
  claim distance(result, goal) == distance(from, goal) - distance(from, result)
  claim (result == from) == (from == goal)

  // That leaves a choice only while it's in neither the goal's row nor its column.
  claim if from.x != goal.x and from.y != goal.y {
    match self {
      :line_up => distance(from, result) == 1
        and (result.x != from.x) == ((goal.x - from.x).abs() <= (goal.y - from.y).abs())
      :diagonal => distance(from, result) == 2
      :zigzag => distance(from, result) == 1
        and (result.x != from.x) == ((goal.x - from.x).abs() >= (goal.y - from.y).abs())
    }
  }

  (dx, dy) = (goal.x - from.x, goal.y - from.y)
  both = Tile { x: from.x + dx.sign(), y: from.y + dy.sign() }
  if dx == 0 or dy == 0 { return both }

  (across, upright) = (Tile { ..from, x: both.x }, Tile { ..from, y: both.y })
  match self {
    :line_up => if dx.abs() <= dy.abs() { across } else { upright }
    :diagonal => both
    :zigzag => if dx.abs() >= dy.abs() { across } else { upright }
  }
}

// Whether each of these tiles is the next step from the one before it.
spec fn Rule.leads_through(self, tiles: [Tile], from: Tile, goal: Tile) -> Bool {
  every at, tile in tiles {
    tile == @step(if at == 0 { from } else { tiles[at - 1] }, goal)
  }
}

// Every step from `from` to `goal`, as the tiles that they land on.
pub fn Rule.route(self, from: Tile, goal: Tile) -> List<Tile> {
  claim (result.last() else from) == goal and @leads_through(result, from, goal)

  var tiles = List<Tile>(), at = from
  while at != goal {
    invariant (tiles.last() else from) == at and @leads_through(tiles, from, goal)

    at = @step(at, goal)
    tiles.push(at)
  }

  tiles
}

// Past this size, a number grows no larger or slower, so that it still fits and still arrives.
const max_bulk = 10_000

type Bulk = Int where 0 <= it <= max_bulk

fn bulk(number: Integer) -> Bulk {
  claim result == min(number.value().abs(), max_bulk)

  if number.to_int() is some(n) and -max_bulk <= n <= max_bulk { n.abs() } else { max_bulk }
}

pub type Pace = usual | gentle

pub fn ticks_per_step(number: Integer, pace: Pace) -> Size {
  match bulk(number) {
    n if n < 10 => if pace is :gentle { 11 + n } else { 6 + n }
    // A gentle 9 takes 20 ticks, and nothing larger may be quicker than that.
    n if n < 100 => if pace is :gentle { 20 } else { 16 + n / 20 }
    n if n < 1000 => 23
    else => 27
  }
}

pub proof fn larger_is_never_quicker(small: Integer, large: Integer, pace: Pace) {
  require small.value().abs() <= large.value().abs()
  claim ticks_per_step(small, pace) <= ticks_per_step(large, pace)
}

// Five ticks are 200 ms.
pub proof fn gentle_only_slows_small_numbers(number: Integer) {
  claim ticks_per_step(number, :gentle) >= ticks_per_step(number, :usual)
  claim if number.value().abs() < 10 {
    ticks_per_step(number, :gentle) == ticks_per_step(number, :usual) + 5
  }

  claim if number.value().abs() >= 80 {
    ticks_per_step(number, :gentle) == ticks_per_step(number, :usual)
  }
}

// A number's width and height, in tiles.
table extent(size: Bulk) -> (Int, Int) {
  0..=9       => (1, 1)
  10..=99     => (2, 1)
  100..=999   => (5, 3)
  1000..=9999 => (7, 3)
  else        => (9, 3)
}

spec fn width_of(size: Int) -> Int {
  if size < 10 { return 1 }
  if size < 100 { return 2 }
  if size < 1000 { return 5 }
  if size < 10_000 { 7 } else { 9 }
}

// Whether a number's block fits between the walls with its middle on this tile.
spec fn can_reach(number: Integer, tile: Tile) -> Bool {
  movement_spec.is_middle_of(body(number, tile), tile)
}

// The nearest tile to `wanted` that the middle of a number's block can reach.
pub fn nearest_in_reach(number: Integer, wanted: Tile) -> Tile {
  claim can_reach(number, result) and body(number, result) == body(number, wanted)
  claim every rival: Tile {
    if can_reach(number, rival) and rival != result {
      distance(result, wanted) < distance(rival, wanted)
    }
  }

  body(number, wanted).middle()
}

// The tiles that a number fills. A place is any tile that a number is put on. It becomes the
// block's middle, unless a wall is in the way and pushes the block farther in.
pub fn body(number: Integer, place: Tile) -> Area {
  claim result.covers(place)

  // A wall never squashes it.
  claim result.right - result.left + 1 == width_of(number.value().abs())
  claim result.bottom - result.top + 1 == if number.value().abs() < 100 { 1 } else { 3 }

  (width, height) = extent(bulk(number))
  left = (place.x - (width - 1) / 2).clamp(0, kitchen.side - width)
  top = (place.y - (height - 1) / 2).clamp(0, kitchen.side - height)
  Area { left, top, right: left + width - 1, bottom: top + height - 1 }
}

// Wherever it stands, a number fills every tile that one nearer to zero would fill there.
pub proof fn larger_is_never_smaller(small: Integer, large: Integer, place: Tile, filled: Tile) {
  require small.value().abs() <= large.value().abs()
  claim if body(small, place).covers(filled) { body(large, place).covers(filled) }
}
