// Which screen is shown, and what each key does.
import extra/term_ui as ui
import ./game { Game }
import ./kitchen { Direction }
import ./play_screen { columns, rows }

const tick = 40ms

// This runs again after every key or timer, so it changes the state only inside a handler.
pub fn show(edit game: Game) {
  if is_typed('q') { ui.quit() }
  ui.with_size((width, height) => {
    if width < columns or height < rows {
      // Nobody should be bitten by a number that they can't see.
      if ui.every("tick", tick) { game.pause() }
      return ui.text(
        "The kitchen needs {columns} columns and {rows} rows. Enlarge the window, or press q."
      )
    }

    handle_keys(edit game)
    if ui.every("tick", tick) { game.tick() }
    ui.canvas(
      (edit frame) => frame.put_frame(
        (width - columns) / 2,
        (height - rows) / 2,
        play_screen.draw(game),
      )
    )
  })
}

fn handle_keys(edit game: Game) {
  if pressed_direction() is some(direction) { game.steer(direction) }
  if ui.is_pressed(:char(' ')) { game.toggle_pause() }
  if ui.is_pressed(:char('?')) { game.toggle_answer() }
  if ui.is_pressed(:enter) { game.go_on() }
  if is_typed('r') { game.restart_page() }
}

// Caps Lock makes no difference.
fn is_typed(letter: Char) -> Bool {
  ui.is_pressed(:char(letter)) or ui.is_pressed(:char(letter.upper_ascii()))
}

fn pressed_direction() -> Direction? {
  if ui.is_pressed(:up) or is_typed('w') { return :up }
  if ui.is_pressed(:down) or is_typed('s') { return :down }
  if ui.is_pressed(:left) or is_typed('a') { return :left }
  if ui.is_pressed(:right) or is_typed('d') { return :right }
  none
}
