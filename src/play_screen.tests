import big { Integer }
import random
import extra/tui { Color }
import ./arithmetic { Sign }
import ./chase { Chase }
import ./kitchen { Direction, Tile }
import ./pages { PageNumber }
import ./player
import ./pursuer { Pursuer, pursuer_at }
import ./random_dog { RandomDog }

// The rows under the heading "Working", without the blank ones at the end.
fn margin(working: [WorkingLine]) -> List<Text> {
  var frame = Frame.new((columns, rows))
  draw_margin(edit frame, working)
  (_, some(below)) = frame.text().cut_text("Working") else panic("it has no heading")
  below.trim().lines().map(line => "{line.trim()}")
}

fn adding_ten(number: Int) -> WorkingLine {
  :merger(Sum.new(Integer.from_int(number), :plus, Integer.from_int(10)))
}

test "the margin shows the latest eight lines of the working, in order" {
  count = each(1, 8, 9, 14)
  expected = List.filled_by(count, n => "{n} + 10 = {n + 10}")
  expect margin(List.filled_by(count, n => adding_ten(n))) == expected.last_items(8)
}

test "a line that's too wide for the margin is wrapped, and the latest is still shown" {
  twin: WorkingLine = :extra_twin(Integer.from_int(-29241))
  shown = margin(List.filled(5, twin) + [:extra_minus, adding_ten(1)])
  expect shown.size == 8
  expect shown.join(" ").ends_with("Correction: another -29241 Correction: another − 1 + 10 = 11")
}

// The tests below read the screen back, as a player would, and set it beside the real chase.

data Cell { symbol: Char, style: Style }

data Picture { cells: List<List<Cell>> }

fn Picture.of(game: Game) -> Picture {
  var cells = List<List<Cell>>()
  for runs in draw(game).into_frame().runs() {
    var row = List<Cell>()
    for run in runs {
      for symbol in run.text.chars {
        row.push(Cell { symbol, style: run.style })
        if symbol == '🐶' { row.push(Cell { symbol: ' ', style: run.style }) }  // It's two wide.
      }
    }

    cells.push(row)
  }

  Picture { cells }
}

fn text_of(cells: [Cell]) -> Text { cells.map(cell => "{cell.symbol}").join("") }

fn Picture.at(self, tile: Tile) -> [Cell] { @cells[2 + tile.y][1 + 3 * tile.x..4 + 3 * tile.x] }

// The legend's row for this number's kind.
fn Picture.legend(self, number: Integer) -> [Cell] {
  kind = if number.negative { "neg" } else if number.magnitude.is_odd() { "odd" } else { "even" }
  row = [3, 4, 5].first_where(row => text_of(@cells[row][60..]).starts_with(kind))
  @cells[row else panic("the legend has every kind")][60..]
}

fn Picture.color_of(self, number: Integer) -> Color { @legend(number)[0].style.color }

// The tiles that the middle of a number's block really stands on if the dog stays still, starting
// with the one that it's on.
fn walk(start: Pursuer, dog: Tile) -> List<Tile> {
  var walker = copy start, way = List<Tile>()
  while way.last() != walker.body().middle() {
    way.push(walker.body().middle())
    walker.step_toward(dog, :usual)
  }

  way
}

test "the legend says how each kind of number really goes" {
  number = Integer.from_int(each(7, 8, -7, -8))
  start = pursuer_at(number, Tile { x: 0, y: 0 })
  first = walk(start, Tile { x: 4, y: 2 })[1]
  way = match (Int(first.x), Int(first.y)) {
    (0, 1) => "short way first"
    (1, 0) => "long way first"
    else => "diagonal first"
  }

  expect text_of(Picture.of(Game.new(1, 1)).legend(number)[5..]) == way
}

test "every page's margin has all the rules, even above eight rows of working" {
  working = List.filled_by(each(0, 8), n => adding_ten(n))
  picture = Picture.of(game.with_working(Game.new(1, each(1..=10)), working))
  expected: List<Text> = [
    "How they chase",
    "odd  short way first",
    "even diagonal first",
    "neg  long way first",
    "Larger is slower.",
    "When two touch",
    "The sign's carrier",
    "goes first. If both",
    "carry, the greater.",
    "If equal, − beats ×,",
    "and × beats +.",
    "Working",
  ]
  expect picture.cells[2..2 + expected.size + working.size].map(row => text_of(row[60..]))
    == expected + working.map(line => line.text())
}

test "each kind of number has its own color" {
  picture = Picture.of(Game.new(1, 1))
  colors = [1, 2, -1].map(n => picture.color_of(Integer.from_int(n)))
  expect colors.all(color => colors.count(other => other == color) == 1)
}

// Runs about at random, and now and then calls `check` with the chase and its picture.
fn watch(number: PageNumber, seed: Int, check: fn(Chase, Picture)) {
  var game = Game.new(seed, number), player = RandomDog { rng: random.new(seed) }
  for _ in 0..20 {
    check(game.chase, Picture.of(game))
    for _ in 0..15 {
      if player.next_key() is some(direction) { game.steer(direction) }
      game.tick()
    }
  }
}

const tiles: List<Tile> = List.filled_by(19 * 19, at => Tile { x: at % 19, y: at / 19 })

test "the dog, the numbers and the signs are drawn where they are" (number: PageNumber, seed: Int) {
  watch(number, seed, (chase, picture) => {
    for tile in tiles {
      cells = picture.at(tile)
      expect (cells[0].symbol == '🐶') == (tile == chase.dog.tile)
      expect chase.pursuers.count(each => each.body().covers(tile)) <= 1
      if tile == chase.dog.tile { continue }

      if chase.pursuers.first_where(each => each.body().covers(tile)) is some(each) {
        for cell in cells {
          if "{cell.symbol}" == each.carried?.sign.symbol { continue }
          expect cell.style.reverse and cell.style.color == picture.color_of(each.number)
          expect cell.style.dim == each.is_dazed()
        }
      } else {
        expect cells.all(cell => not cell.style.reverse)
        lying = chase.floor.first_where(token => token.home == tile)
        shown = [Sign.plus, :minus, :times].first_where(sign => text_of(cells) == "({sign.symbol})")
        expect shown == lying?.sign
      }
    }
  })
}

test "a small number reads as its value and its sign" (number: PageNumber, seed: Int) {
  watch(number, seed, (chase, picture) => {
    for each in chase.pursuers {
      body = each.body()
      if body.covers(chase.dog.tile) or body.bottom > body.top { continue }

      shown = tiles.filter(tile => body.covers(tile)).map(tile => text_of(picture.at(tile)))
      expect shown.join("").trim() == "{each.number}{each.carried?.sign.symbol else ""}"
    }
  })
}

test "a huge answer doesn't hide a number that was beside the merger" {
  var game = Game.new(3020, 5)
  game.steer(:up)
  while game.chase.working.is_empty() { game.tick() }
  expect game.chase.working[0].text() == "45 × 5 = 225"
  expect text_of(Picture.of(game).at(game.chase.pursuers[0].middle)) == " 9 "
}

table pointing(symbol: Char) -> (Int, Int)? {
  '←'  => (-1, 0)
  '→'  => (1, 0)
  '↑'  => (0, -1)
  '↓'  => (0, 1)
  '↖'  => (-1, -1)
  '↗'  => (1, -1)
  '↙'  => (-1, 1)
  '↘'  => (1, 1)
  else => none
}

fn is_mark(cell: Cell) -> Bool { cell.symbol == '·' or pointing(cell.symbol) is not none }

// Only a caption is written on black.
fn is_caption(cell: Cell) -> Bool { cell.style.background == :numbered(16) }

// One tile of a number's trail, and the way that an arrow there has to point.
data Stride { color: Color, to: Tile, heading: (Int, Int) }

fn heading_of(from: Tile, to: Tile) -> (Int, Int) { (to.x - from.x, to.y - from.y) }

fn expect_true_trails(chase: Chase, picture: Picture) {
  var strides = List<Stride>()
  for each in chase.pursuers {
    (color, way) = (picture.color_of(each.number), walk(each, chase.dog.tile))
    for at in 1..way.size {
      strides.push(Stride { color, to: way[at], heading: heading_of(way[at - 1], way[at]) })
    }

    // Past where a wall stops it, the dots go on to the dog, and an arrow shows its next step.
    for to in each.rule().route(way[way.size - 1], chase.dog.tile) {
      strides.push(Stride { color, to, heading: heading_of(way[0], way.get(1) else way[0]) })
    }
  }

  for tile in tiles {
    for cell in picture.at(tile) {
      if not is_mark(cell) { continue }
      expect strides.any(stride => {
        stride.to == tile
          and stride.color == cell.style.color
          and (pointing(cell.symbol) else stride.heading) == stride.heading
      })
    }
  }

  for stride in strides {
    cells = picture.at(stride.to)
    is_covered = stride.to == chase.dog.tile
      or chase.pursuers.any(each => each.body().covers(stride.to))
      or chase.floor.any(token => token.home == stride.to)
      or cells.any(cell => is_caption(cell))
    expect is_covered or cells.any(cell => is_mark(cell) and cell.style.color == stride.color)
  }
}

test "the trails show every step that the numbers will take, and no other" (
  number: PageNumber,
  seed: Int,
) {
  watch(number, seed, expect_true_trails)
}

// Random play seldom takes the dog to a wall. These ways lead to each wall, and to two corners.
test "the trails show just the steps that wide numbers will take to a dog at a wall" {
  line = each("12 x 12", "-45 x 45", "999 x 999", "100 x 100")
  var game = game.set_at_home([line], seed: each(0..3))
  legs = each<List<(Direction, Int)>>(
    [(:up, 1), (:left, 9)],
    [(:up, 1), (:right, 9)],
    [(:left, 3), (:up, 12)],
    [(:down, 6), (:left, 9)],
    [(:down, 6), (:right, 9)],
  )
  for (direction, steps) in legs {
    for _ in 0..2 * steps {
      game.steer(direction)
      game.tick()
    }
  }

  for _ in 0..20 {
    expect_true_trails(game.chase, Picture.of(game))
    for _ in 0..20 { game.tick() }
  }
}

// Random play seldom cancels one pair while another is still chasing.
test "the trails show through a zero's sparks" {
  var game = Game.new(each(0..3), 6)
  for key in player.find_keys(game.chase, game.page) else panic("the search didn't clear it") {
    if key is some(direction) { game.steer(direction) }
    for _ in 0..player.ticks_per_key { game.tick() }
    expect_true_trails(game.chase, Picture.of(game))
  }
}

test "the table's label doesn't hide a number's next step" {
  var game = Game.new(1, 8)
  game.steer(:down)
  for _ in 0..120 { game.tick() }
  expect game.chase.pursuers.any(each => each.middle == Tile { x: 9, y: 7 })
  expect text_of(Picture.of(game).at(Tile { x: 9, y: 8 })).contains("↓")
}

test "furniture is drawn on just the tiles that stop the dog" {
  picture = Picture.of(Game.new(1, 1))
  start = Game.new(1, 1).chase
  wood = picture.at(Tile { x: 1, y: 1 })[0].style.background  // the fridge's
  for tile in tiles {
    if start.pursuers.any(each => each.body().covers(tile)) { continue }
    expect picture.at(tile).all(cell => (cell.style.background == wood) == not tile.is_floor())
  }
}
