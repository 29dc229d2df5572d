// How a number chases: which way it goes, how quickly, and how much room it takes up.
import big { Integer }
import ./kitchen { Area, Tile }

// `who` and `how` are shown beside the kitchen.
pub table Rule  | who: Str   | how: Str {
  across_first  | "odd"      | "↔ then ↕"
  upright_first | "even"     | "↕ then ↔"
  zigzag        | "negative" | "zigzag"
}

pub fn rule_for(number: Integer) -> Rule {
  claim result
    == if number.value() < 0 {
      :zigzag
    } else if number.value() % 2 == 1 {
      :across_first
    } else {
      :upright_first
    }

  if number.compare(Integer.from_int(0)) < 0 { return :zigzag }
  if number.magnitude.is_odd() { :across_first } else { :upright_first }
}

pub fn distance(a: Tile, b: Tile) -> Int { (a.x - b.x).abs() + (a.y - b.y).abs() }

// Returns the next tile on the way to the dog. Numbers are ink, so furniture doesn't stop them.
pub fn Rule.step(self, from: Tile, dog: Tile) -> Tile {
  // A number never jumps, dawdles or backs away.
  claim if from == dog {
    result == from
  } else {
    distance(from, result) == 1 and distance(result, dog) == distance(from, dog) - 1
  }

  claim match self {
    :across_first => (result.x != from.x) == (from.x != dog.x)
    :upright_first => (result.y != from.y) == (from.y != dog.y)
    :zigzag => (result.y != from.y) == ((dog.y - from.y).abs() > (dog.x - from.x).abs())
  }

  (dx, dy) = (dog.x - from.x, dog.y - from.y)
  goes_across = match self {
    :across_first => dx != 0
    :upright_first => dy == 0
    :zigzag => dx.abs() >= dy.abs()
  }

  if goes_across {
    Tile { ..from, x: from.x + dx.sign() }
  } else {
    Tile { ..from, y: from.y + dy.sign() }
  }
}

// The tiles that a number will cross if the dog stays still, ending with the dog's.
pub fn Rule.trail(self, from: Tile, dog: Tile) -> List<Tile> {
  var tiles = List<Tile>(), at = from
  while at != dog {
    at = @step(at, dog)
    tiles.push(at)
  }

  tiles
}

// Past this size, a number grows no larger or slower, so that it still fits and still arrives.
const max_bulk = 10_000

type Bulk = Int where 0 <= it <= max_bulk

fn bulk(number: Integer) -> Bulk {
  claim result == min(number.value().abs(), max_bulk)

  if number.to_int() is some(n) and -max_bulk <= n <= max_bulk { n.abs() } else { max_bulk }
}

pub fn ticks_per_step(number: Integer) -> Size {
  match bulk(number) {
    n if n < 10 => 6 + n
    n if n < 100 => 16 + n / 20
    n if n < 1000 => 23
    else => 27
  }
}

pub proof fn larger_is_never_quicker(small: Integer, large: Integer) {
  require small.value().abs() <= large.value().abs()
  claim ticks_per_step(small) <= ticks_per_step(large)
}

// A number's width and height, in tiles.
table extent(size: Bulk) -> (Int, Int) {
  0..=9       => (1, 1)
  10..=99     => (2, 1)
  100..=999   => (5, 3)
  1000..=9999 => (7, 3)
  else        => (9, 3)
}

// The tiles that a number fills. They're centered on `tile`, unless a wall is in the way.
pub fn body(number: Integer, tile: Tile) -> Area {
  claim result.covers(tile)

  (width, height) = extent(bulk(number))
  left = (tile.x - (width - 1) / 2).clamp(0, kitchen.side - width)
  top = (tile.y - (height - 1) / 2).clamp(0, kitchen.side - height)
  Area { left, top, right: left + width - 1, bottom: top + height - 1 }
}
