// What the screen shows, and what each key does.
import extra/term_ui as ui
import ./chase { Chase }
import ./kitchen { Direction }
import ./scene

const tick = 40ms

// This runs again after every key or timer, so it changes the state only inside a handler.
pub fn show(edit chase: Chase) {
  if pressed_direction() is some(direction) { chase.steer(direction) }
  if ui.is_pressed(:char('q')) { ui.quit() }
  if ui.every("tick", tick) { chase.tick() }
  ui.canvas((edit frame) => frame.put_frame(0, 0, scene.draw(chase)))
}

fn pressed_direction() -> Direction? {
  if ui.is_pressed(:up) or ui.is_pressed(:char('w')) { return :up }
  if ui.is_pressed(:down) or ui.is_pressed(:char('s')) { return :down }
  if ui.is_pressed(:left) or ui.is_pressed(:char('a')) { return :left }
  if ui.is_pressed(:right) or ui.is_pressed(:char('d')) { return :right }
  none
}
