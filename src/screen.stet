// What every screen has in common: its size, and a bottom row that shows one thing at a time.
import extra/tui { Frame, Style }

pub const columns = 80
pub const rows = 24

pub data BottomRow { text: Text, style: Style = Style {}, indent: Int = 0 }

pub fn BottomRow.centered(text: Str, style: Style = Style {}) -> BottomRow {
  BottomRow { text, style, indent: (columns - text.char_count()) / 2 }
}

// The bottom row of `frame` is left blank, so that `bottom_row` can still be swapped for another.
pub data Screen { frame: Frame, bottom_row: BottomRow }

pub fn Screen.into_frame(take self) -> Frame {
  var frame = take @frame
  frame.put(@bottom_row.indent, rows - 1, @bottom_row.text, @bottom_row.style)
  frame
}
