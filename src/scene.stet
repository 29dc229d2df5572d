// Draws the kitchen and what's in it.
import extra/tui { Color, Frame, Style }
import ./dog { Dog }
import ./kitchen { Furniture, Tile }

// Three columns fit a digit with both of its signs, as in -7×.
const tile_columns = 3

pub const columns = kitchen.side * tile_columns
pub const rows = kitchen.side

pub fn draw(dog: Dog) -> Frame {
  var frame = Frame.new((columns, rows))
  draw_floor(edit frame)
  for piece in Furniture.all { draw_furniture(edit frame, piece) }
  put_tile(edit frame, dog.tile, "🐶~", Style { color: :numbered(223), bold: true })
  frame
}

// The floor is checkered, which helps the player line up with a sign.
fn ground_color(tile: Tile) -> Color {
  if not tile.is_floor() { return :numbered(237) }
  :numbered(if (tile.x + tile.y) % 2 == 0 { 233 } else { 234 })
}

// Writes on a tile, and keeps the ground's color behind the text.
fn put_tile(edit frame: Frame, tile: Tile, text: Str, style: Style) {
  frame.put(tile.x * tile_columns, tile.y, text, Style { ..style, background: ground_color(tile) })
}

fn draw_floor(edit frame: Frame) {
  for y in 0..kitchen.side {
    for x in 0..kitchen.side { put_tile(edit frame, Tile { x, y }, "   ", Style {}) }
  }
}

fn draw_furniture(edit frame: Frame, piece: Furniture) {
  area = piece.area
  style = Style { color: :numbered(137), background: :numbered(237) }
  left = area.left * tile_columns
  inner = (area.right - area.left + 1) * tile_columns - 2
  for y in area.top..=area.bottom {
    line = if y == area.bottom {
      "╰{"─".repeat(inner)}╯"
    } else if y == area.top and y > 0 {
      "╭{"─".repeat(inner)}╮"
    } else {
      "│{" ".repeat(inner)}│"
    }

    frame.put(left, y, line, style)
  }

  frame.put(
    left + 1 + (inner - piece.label.size) / 2,
    (area.top + area.bottom) / 2,
    piece.label,
    style,
  )
}
