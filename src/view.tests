// A Session runs the view with no terminal.
import random
import ./kitchen { Tile }
import ./pages

fn first_page() -> Chase {
  var rng = random.new(1)
  Chase.new(pages.write(1, edit rng), edit rng)
}

type Screen { chase: Chase, session: ui.Session = ui.Session.new((80, 24)) }

fn Screen.text(edit self) -> Text {
  @session.render((edit provider) => with ui.View = edit provider { show(edit @chase) }).text()
}

// Types the keys, lets some ticks pass, and returns what's then on the screen.
fn Screen.after(edit self, keys: Str, ticks: Int = 0) -> Text {
  @session.send_keys(keys)
  for _ in 0..ticks {
    _ = @text()
    @session.advance(tick)
  }

  @text()
}

test "the kitchen has its furniture and the dog" {
  var screen = Screen { chase: first_page() }
  expect screen.text().contains(each("fridge", "table", "🐶"))
}

test "the arrows and WASD move the dog" {
  (keys, x, y) = each(
    ("w", 9, 11),
    ("\x1b[A", 9, 11),
    ("s", 9, 13),
    ("\x1b[B", 9, 13),
    ("a", 8, 12),
    ("\x1b[D", 8, 12),
    ("d", 10, 12),
    ("\x1b[C", 10, 12),
  )
  var screen = Screen { chase: first_page() }
  _ = screen.after(keys, 1)
  expect screen.chase.dog.tile == Tile { x, y }
}
