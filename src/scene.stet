// Draws the kitchen and what's in it.
import extra/tui { Color, Frame, Style }
import ./burst { Burst }
import ./chase { Chase }
import ./chasing { Rule }
import ./kitchen { Area, Coordinate, Furniture, Tile }
import ./pursuer { Pursuer }

// Three columns fit a digit with both of its signs, as in -7×.
const tile_columns = 3

pub const columns = kitchen.side * tile_columns
pub const rows = kitchen.side

const furniture_color = Color.numbered(237)
const furniture_style = Style { color: :numbered(137), background: furniture_color }
const sign_style = Style { color: :numbered(16), background: :numbered(226), bold: true }

table rule_color(rule: Rule) -> Color {
  :line_up  => :numbered(117)
  :diagonal => :numbered(120)
  :zigzag   => :numbered(211)
}

// Reversed, so that a number is still a solid block on a terminal with no color.
pub fn number_style(rule: Rule) -> Style {
  Style { color: rule_color(rule), background: :numbered(16), reverse: true, bold: true }
}

pub fn draw(chase: Chase) -> Frame {
  var frame = Frame.new((columns, rows))
  draw_floor(edit frame)
  for piece in Furniture.all { draw_furniture(edit frame, piece) }
  for each in chase.pursuers { draw_trail(edit frame, each, chase.dog.tile) }
  for piece in Furniture.all { draw_label(edit frame, piece) }

  // Bursts go under the signs and the numbers, so they never hide anything that matters.
  for each in chase.bursts { draw_burst(edit frame, each, chase.pursuers) }
  for token in chase.floor {
    frame.put(token.home.x * tile_columns, token.home.y, "({token.sign.symbol})", sign_style)
  }

  for each in chase.pursuers { draw_pursuer(edit frame, each) }
  put_tile(edit frame, chase.dog.tile, "🐶~", Style { color: :numbered(223), bold: true })
  frame
}

// The floor is checkered, which helps the player line up with a sign.
fn ground_color(tile: Tile) -> Color {
  if not tile.is_floor() { return furniture_color }
  :numbered(if (tile.x + tile.y) % 2 == 0 { 233 } else { 234 })
}

// Writes on a tile, and keeps the ground's color behind the text.
fn put_tile(edit frame: Frame, tile: Tile, text: Str, style: Style) {
  frame.put(tile.x * tile_columns, tile.y, text, Style { ..style, background: ground_color(tile) })
}

fn draw_floor(edit frame: Frame) {
  for y in 0..kitchen.side {
    for x in 0..kitchen.side { put_tile(edit frame, Tile { x, y }, "   ", Style {}) }
  }
}

fn draw_furniture(edit frame: Frame, piece: Furniture) {
  area = piece.area
  left = area.left * tile_columns
  inner = (area.right - area.left + 1) * tile_columns - 2
  for y in area.top..=area.bottom {
    line = if y == area.bottom {
      "╰{"─".repeat(inner)}╯"
    } else if y == area.top and y > 0 {
      "╭{"─".repeat(inner)}╮"
    } else {
      "│{" ".repeat(inner)}│"
    }

    frame.put(left, y, line, furniture_style)
  }
}

fn draw_label(edit frame: Frame, piece: Furniture) {
  area = piece.area
  column = ((area.left + area.right + 1) * tile_columns - piece.label.size) / 2
  frame.put(column, (area.top + area.bottom) / 2, piece.label, furniture_style)
}

fn draw_burst(edit frame: Frame, shown: Burst, pursuers: [Pursuer]) {
  tile = shown.tile
  match shown.cause {
    :bite => {
      spot = Area { left: tile.x, top: tile.y, right: tile.x, bottom: tile.y }
      draw_caption(edit frame, spot, " CHOMP! ", :numbered(203), pursuers)
    }
    :merger(sum) => {
      if sum.answer.is_zero() { draw_sparks(edit frame, tile, 1 + shown.age / 6) }
      draw_caption(
        edit frame,
        chasing.body(sum.answer, tile),
        " {sum.text()} ",
        :numbered(231),
        pursuers,
      )
    }
  }
}

// A ring of zeros, flying outward.
fn draw_sparks(edit frame: Frame, center: Tile, radius: Int) {
  for dy in -1..=1 {
    for dx in -1..=1 {
      x = Coordinate.of(center.x + dx * radius) else continue
      y = Coordinate.of(center.y + dy * radius) else continue
      put_tile(edit frame, Tile { x, y }, if radius <= 3 { " 0 " } else { " ° " }, Style {
        color: :numbered(226),
        bold: true,
      })
    }
  }
}

// Writes on the nearest row above or below `area` where no number is in the way, if one is close.
fn draw_caption(edit frame: Frame, area: Area, text: Str, color: Color, pursuers: [Pursuer]) {
  width = text.char_count()
  centered = ((area.left + area.right + 1) * tile_columns - width) / 2
  left = max(min(centered, columns - width), 0)
  for row in [area.top - 1, area.bottom + 1, area.top - 2, area.bottom + 2] {
    is_taken = pursuers.any(each => {
      body = each.body()
      body.top <= row <= body.bottom
        and body.left * tile_columns < left + width
        and left < (body.right + 1) * tile_columns
    })

    if 0 <= row < rows and not is_taken {
      return frame.put(left, row, text, Style { color, background: :numbered(16), bold: true })
    }
  }
}

// Dots show the way that a number will go if the dog stays still. Each rule has its own column of
// the tile, so trails that cross don't hide each other. An arrow marks the first tile that's clear.
fn draw_trail(edit frame: Frame, pursuer: Pursuer, dog: Tile) {
  (rule, body) = (pursuer.rule(), pursuer.body())
  var from = pursuer.tile
  for tile in rule.trail(pursuer.tile, dog) {
    mark = if body.covers(from) { arrow(from, tile) } else { "·" }
    style = Style { color: rule_color(rule), background: ground_color(tile), bold: true }
    frame.put(tile.x * tile_columns + trail_column(rule), tile.y, mark, style)
    from = tile
  }
}

table trail_column(rule: Rule) -> Int {
  :line_up  => 1
  :diagonal => 0
  :zigzag   => 2
}

const arrows: [[Str; 3]; 3] = [["↖", "↑", "↗"], ["←", "·", "→"], ["↙", "↓", "↘"]]

fn arrow(from: Tile, to: Tile) -> Str { arrows[to.y - from.y + 1][to.x - from.x + 1] }

fn draw_pursuer(edit frame: Frame, pursuer: Pursuer) {
  body = pursuer.body()
  style = Style { ..number_style(pursuer.rule()), dim: pursuer.is_dazed() }
  (left, width) = (body.left * tile_columns, (body.right - body.left + 1) * tile_columns)
  for y in body.top..=body.bottom { frame.put(left, y, " ".repeat(width), style) }

  // The last column is kept for the sign.
  lines = number_lines("{pursuer.number}", width - 1, is_tall: body.bottom > body.top)
  text_width = lines[0].char_count()
  start = left + (width - text_width) / 2
  for row, line in lines { frame.put(start, body.top + row, line, style) }
  if pursuer.carried is some(token) {
    frame.put(start + text_width, (body.top + body.bottom) / 2, token.sign.symbol, sign_style)
  }
}

// A huge number is written in huge digits, unless it has too many. Then it's wrapped instead.
fn number_lines(digits: Str, width: Int, is_tall: Bool) -> List<Text> {
  if not is_tall { return [digits] }

  huge =
    List.filled_by(3, row => digits.char_list().map(digit => glyph(digit)[row]).join(" ") + " ")
  if huge[0].char_count() <= width { return huge }
  if digits.size <= width { return [" ".repeat(digits.size), digits] }
  digits.bytes.chunks(width).map(chunk => chunk.utf8_lossy())
}

table glyph(digit: Char) -> [Str; 3] {
  '0'  => ["┏━┓", "┃ ┃", "┗━┛"]
  '1'  => ["╺┓ ", " ┃ ", "╺┻╸"]
  '2'  => ["╺━┓", "┏━┛", "┗━╸"]
  '3'  => ["╺━┓", " ━┫", "╺━┛"]
  '4'  => ["╻ ╻", "┗━┫", "  ╹"]
  '5'  => ["┏━╸", "┗━┓", "╺━┛"]
  '6'  => ["┏━╸", "┣━┓", "┗━┛"]
  '7'  => ["╺━┓", "  ┃", "  ╹"]
  '8'  => ["┏━┓", "┣━┫", "┗━┛"]
  '9'  => ["┏━┓", "┗━┫", "╺━┛"]
  else => [" ", "━", " "]
}
