// Which screen is shown, and what each key does.
import extra/term_ui as ui
import extra/tui { Frame, Style }
import ./game { Game }
import ./kitchen { Direction }
import ./play_screen
import ./screen { BottomRow, Screen, columns, rows }
import ./sheet { Sheet }
import ./split_arrow

const tick = 40ms

const quit_question =
  BottomRow.centered(" Quit? y quits, n stays ", Style { reverse: true, bold: true })

// This runs again after every key or timer, so it changes the state only inside a handler.
pub fn show(edit game: Game) {
  mended_arrow = split_arrow.intercept()
  ui.with_size((width, height) => {
    if width < columns or height < rows {
      if is_typed('q') { ui.quit() }

      // Nobody should be bitten by a number that they can't see.
      if ui.every("tick", tick) { game.pause() }
      return ui.text(
        "The kitchen needs {columns} columns and {rows} rows. Enlarge the window, or press q."
      )
    }

    handle_keys(edit game, mended_arrow)
    if ui.every("tick", tick) { game.tick() }
    ui.canvas((edit frame) => {
      var shown = current_screen(game)
      if game.is_asking_to_quit { shown.bottom_row = quit_question }
      frame.put_frame((width - columns) / 2, (height - rows) / 2, shown.into_frame())
    })
  })
}

fn current_screen(game: Game) -> Screen {
  match game.phase {
    // The last zero gets its moment before the page turns up.
    :cleared(_) if not game.chase.bursts.is_empty() => play_screen.draw(game)
    :cleared(page) =>
      sheet_screen(sheet.working(page), "Enter turns the page · r does it again · q quits")
    :finished => sheet_screen(sheet.report(game), "q quits, and prints all of your working")
    :waiting | :running | :paused | :eaten => play_screen.draw(game)
  }
}

fn sheet_screen(shown: Sheet, keys: Str) -> Screen {
  var frame = Frame.new((columns, rows))
  paper = shown.draw()
  frame.put_frame((columns - paper.columns) / 2, 0, paper)
  Screen { frame, bottom_row: BottomRow.centered(keys) }
}

// `mended_arrow` is the split arrow that this key has finished, if any.
fn handle_keys(edit game: Game, mended_arrow: Direction?) {
  // Only a y, in answer to a question that was already there, ends an unfinished game.
  claim before ui.quit() {
    old game.phase is :finished or (old game.is_asking_to_quit and is_typed('y') returned true)
  }

  if game.is_asking_to_quit and is_typed('y') { ui.quit() }
  if is_typed('n') { game.stay() }
  if is_typed('q') {
    if game.phase is :finished { ui.quit() } else { game.ask_to_quit() }
  }

  if (mended_arrow else pressed_direction()) is some(direction) { game.steer(direction) }
  if ui.is_pressed(:char(' ')) { game.toggle_pause() }
  if ui.is_pressed(:char('?')) { game.toggle_answer() }
  if ui.is_pressed(:enter) { game.go_on() }
  if is_typed('r') { game.restart_page() }
}

// Caps Lock makes no difference.
fn is_typed(letter: Char) -> Bool {
  ui.is_pressed(:char(letter)) or ui.is_pressed(:char(letter.upper_ascii()))
}

fn pressed_direction() -> Direction? {
  if ui.is_pressed(:up) or is_typed('w') { return :up }
  if ui.is_pressed(:down) or is_typed('s') { return :down }
  if ui.is_pressed(:left) or is_typed('a') { return :left }
  if ui.is_pressed(:right) or is_typed('d') { return :right }
  none
}
