// Draws the kitchen and what's in it.
import extra/tui { Color, Frame, Style }
import ./burst { Burst }
import ./chase { Chase }
import ./chasing { Rule }
import ./kitchen { Area, Coordinate, Furniture, Tile }
import ./pursuer { Pursuer }

// Three columns fit a digit with both of its signs, as in -7×.
const tile_columns = 3

pub const columns = kitchen.side * tile_columns
pub const rows = kitchen.side

const furniture_color = Color.numbered(237)
const furniture_style = Style { color: :numbered(137), background: furniture_color }
const sign_style = Style { color: :numbered(16), background: :numbered(226), bold: true }

table rule_color(rule: Rule) -> Color {
  :line_up  => :numbered(117)
  :diagonal => :numbered(120)
  :zigzag   => :numbered(211)
}

// Reversed, so that a number is still a solid block on a terminal with no color.
pub fn number_style(rule: Rule) -> Style {
  Style { color: rule_color(rule), background: :numbered(16), reverse: true, bold: true }
}

pub fn draw(chase: Chase) -> Frame {
  var frame = Frame.new((columns, rows))
  draw_floor(edit frame)
  for piece in Furniture.all { draw_furniture(edit frame, piece) }
  for each in chase.bursts { draw_sparks(edit frame, each) }
  for each in chase.pursuers { draw_trail(edit frame, each, chase.dog.tile) }
  draw_captions(edit frame, chase)
  for token in chase.floor {
    frame.put(token.home.x * tile_columns, token.home.y, "({token.sign.symbol})", sign_style)
  }

  for each in chase.pursuers { draw_pursuer(edit frame, each) }
  put_tile(edit frame, chase.dog.tile, "🐶~", Style { color: :numbered(223), bold: true })
  frame
}

// The floor is checkered, which helps the player line up with a sign.
fn ground_color(tile: Tile) -> Color {
  if not tile.is_floor() { return furniture_color }
  :numbered(if (tile.x + tile.y) % 2 == 0 { 233 } else { 234 })
}

// Writes on a tile, and keeps the ground's color behind the text.
fn put_tile(edit frame: Frame, tile: Tile, text: Str, style: Style) {
  frame.put(tile.x * tile_columns, tile.y, text, Style { ..style, background: ground_color(tile) })
}

fn draw_floor(edit frame: Frame) {
  for y in 0..kitchen.side {
    for x in 0..kitchen.side { put_tile(edit frame, Tile { x, y }, "   ", Style {}) }
  }
}

fn draw_furniture(edit frame: Frame, piece: Furniture) {
  area = piece.area
  left = area.left * tile_columns
  inner = (area.right - area.left + 1) * tile_columns - 2
  for y in area.top..=area.bottom {
    line = if y == area.bottom {
      "╰{"─".repeat(inner)}╯"
    } else if y == area.top and y > 0 {
      "╭{"─".repeat(inner)}╮"
    } else {
      "│{" ".repeat(inner)}│"
    }

    frame.put(left, y, line, furniture_style)
  }

  column = ((area.left + area.right + 1) * tile_columns - piece.label.size) / 2
  frame.put(column, (area.top + area.bottom) / 2, piece.label, furniture_style)
}

// A ring of zeros, flying outward from two numbers that have canceled.
fn draw_sparks(edit frame: Frame, shown: Burst) {
  if not (shown.cause is :merger(sum) and sum.answer.is_zero()) { return }
  (center, radius) = (shown.place, 1 + shown.age / 6)
  for dy in -1..=1 {
    for dx in -1..=1 {
      x = Coordinate.of(center.x + dx * radius) else continue
      y = Coordinate.of(center.y + dy * radius) else continue
      put_tile(edit frame, Tile { x, y }, if radius <= 3 { " 0 " } else { " ° " }, Style {
        color: :numbered(226),
        bold: true,
      })
    }
  }
}

// Part of a sum can read as a wrong one, so a caption keeps clear of all that could cover it. The
// latest has first choice of a place.
fn draw_captions(edit frame: Frame, chase: Chase) {
  var taken = chase.pursuers.map(each => each.body()) + chase.floor.map(token => token.home.area())
  taken.push(chase.dog.tile.area())
  for each in reverse chase.bursts { draw_caption(edit frame, each, edit taken) }
}

// Writes on the nearest row above or below the burst that's free, if one is close, and takes it.
fn draw_caption(edit frame: Frame, shown: Burst, edit taken: List<Area>) {
  (subject, text, color) = match shown.cause {
    :bite => (shown.place.area(), " CHOMP! ", Color.numbered(203))
    :merger(sum) => (chasing.body(sum.answer, shown.place), " {sum.text()} ", Color.numbered(231))
  }

  width = text.char_count()
  centered = ((subject.left + subject.right + 1) * tile_columns - width) / 2
  column = max(min(centered, columns - width), 0)
  right = Coordinate.of((column + width - 1) / tile_columns) else return
  for y in [subject.top - 1, subject.bottom + 1, subject.top - 2, subject.bottom + 2] {
    row = Coordinate.of(y) else continue
    strip = Area { left: column / tile_columns, top: row, right, bottom: row }
    if taken.any(area => area.overlaps(strip)) { continue }

    taken.push(strip)
    return frame.put(column, row, text, Style { color, background: :numbered(16), bold: true })
  }
}

// A trail is the dots that show a number's route. An arrow marks its first tile that's clear.
fn draw_trail(edit frame: Frame, pursuer: Pursuer, dog: Tile) {
  (rule, body) = (pursuer.rule(), pursuer.body())
  var from = pursuer.middle
  for tile in pursuer.route(dog) {
    put_mark(edit frame, tile, rule, if body.covers(from) { arrow(from, tile) } else { "·" })
    from = tile
  }

  // If a wall ends the route early, the dots go on to the dog. The number never takes those steps,
  // so an arrow among them shows its next one.
  next_step = arrow(pursuer.middle, pursuer.next_middle(dog))
  for tile in rule.route(pursuer.goal(dog), goal: dog) {
    put_mark(edit frame, tile, rule, if body.covers(from) { next_step } else { "·" })
    from = tile
  }
}

fn put_mark(edit frame: Frame, tile: Tile, rule: Rule, mark: Str) {
  style = Style { color: rule_color(rule), background: ground_color(tile), bold: true }
  frame.put(tile.x * tile_columns + trail_column(rule), tile.y, mark, style)
}

// Each rule has its own column of the tile, so trails that cross don't hide each other.
table trail_column(rule: Rule) -> Int {
  :line_up  => 1
  :diagonal => 0
  :zigzag   => 2
}

const arrows: [[Str; 3]; 3] = [["↖", "↑", "↗"], ["←", "·", "→"], ["↙", "↓", "↘"]]

fn arrow(from: Tile, to: Tile) -> Str { arrows[to.y - from.y + 1][to.x - from.x + 1] }

fn draw_pursuer(edit frame: Frame, pursuer: Pursuer) {
  body = pursuer.body()
  style = Style { ..number_style(pursuer.rule()), dim: pursuer.is_dazed() }
  (left, width) = (body.left * tile_columns, (body.right - body.left + 1) * tile_columns)
  for y in body.top..=body.bottom { frame.put(left, y, " ".repeat(width), style) }

  // The last column is kept for the sign.
  lines = number_lines("{pursuer.number}", width - 1, is_tall: body.bottom > body.top)
  text_width = lines[0].char_count()
  start = left + (width - text_width) / 2
  for row, line in lines { frame.put(start, body.top + row, line, style) }
  if pursuer.carried is some(token) {
    frame.put(start + text_width, (body.top + body.bottom) / 2, token.sign.symbol, sign_style)
  }
}

// A huge number is written in huge digits, unless it has too many. Then it's wrapped instead.
fn number_lines(digits: Str, width: Int, is_tall: Bool) -> List<Text> {
  if not is_tall { return [digits] }

  huge =
    List.filled_by(3, row => digits.char_list().map(digit => glyph(digit)[row]).join(" ") + " ")
  if huge[0].char_count() <= width { return huge }
  if digits.size <= width { return [" ".repeat(digits.size), digits] }
  digits.bytes.chunks(width).map(chunk => chunk.utf8_lossy())
}

table glyph(digit: Char) -> [Str; 3] {
  '0'  => ["┏━┓", "┃ ┃", "┗━┛"]
  '1'  => ["╺┓ ", " ┃ ", "╺┻╸"]
  '2'  => ["╺━┓", "┏━┛", "┗━╸"]
  '3'  => ["╺━┓", " ━┫", "╺━┛"]
  '4'  => ["╻ ╻", "┗━┫", "  ╹"]
  '5'  => ["┏━╸", "┗━┓", "╺━┛"]
  '6'  => ["┏━╸", "┣━┓", "┗━┛"]
  '7'  => ["╺━┓", "  ┃", "  ╹"]
  '8'  => ["┏━┓", "┣━┫", "┗━┛"]
  '9'  => ["┏━┓", "┗━┫", "╺━┛"]
  else => [" ", "━", " "]
}
