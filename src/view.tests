// A Session runs the view with no terminal.
import ./kitchen { Tile }

type Screen { game: Game = Game.new(1, 1), session: ui.Session = ui.Session.new((80, 24)) }

fn Screen.text(edit self) -> Text {
  @session.render((edit provider) => with ui.View = edit provider { show(edit @game) }).text()
}

// Types the keys, lets some ticks pass, and returns what's then on the screen.
fn Screen.after(edit self, keys: Str, ticks: Int = 0) -> Text {
  @session.send_keys(keys)
  for _ in 0..ticks {
    _ = @text()
    @session.advance(tick)
  }

  @text()
}

test "the kitchen has its furniture and the dog" {
  var screen = Screen {}
  expect screen.text().contains(each("fridge", "t·ble", "🐶"))  // A trail crosses the table.
}

test "the arrows and WASD move the dog" {
  (keys, x, y) = each(
    ("w", 9, 11),
    ("W", 9, 11),
    ("\x1b[A", 9, 11),
    ("s", 9, 13),
    ("\x1b[B", 9, 13),
    ("a", 8, 12),
    ("\x1b[D", 8, 12),
    ("d", 10, 12),
    ("\x1b[C", 10, 12),
  )
  var screen = Screen {}
  _ = screen.after(keys, 1)
  expect screen.game.chase.dog.tile == Tile { x, y }
}

test "every page's rules, tip and answer fit on the screen" {
  var screen = Screen { game: Game.new(each(0..10), each(1..=10)) }
  text = screen.text()
  expect text.contains(screen.game.page.tip) and text.contains(screen.game.page.title)
  expect text.contains("odd  short way first") and text.contains("The sign's carrier")
  answer = screen.after("?")
  expect screen.game.page.answer().all(sum => answer.contains(sum.text()))
  expect screen.after("?") == text
}

test "space pauses, and r starts the page again" {
  var screen = Screen {}
  expect screen.text().contains("Have a think")
  _ = screen.after("a", 30)
  paused = screen.after(" ")
  expect paused.contains("Paused") and screen.after("", 30) == paused
  _ = screen.after("r")
  expect screen.game == Game.new(1, 1)
}

test "Enter brings back a dog who was eaten" {
  var screen = Screen {}
  expect screen.after("a", 500).contains("ate the dog")
  expect screen.after("\r").contains("♥ ♥ ♥")
}

test "a window that's too small pauses the chase" {
  var screen = Screen {}
  _ = screen.after("a", 5)
  screen.session.resize(each((79, 24), (80, 23)))
  expect screen.after("a", 500).contains("Enlarge the window")
  screen.session.resize((120, 40))
  expect screen.text().contains("Paused") and screen.game.chase.lives == 3
}

test "a bite is shown for a moment" {
  var screen = Screen {}
  _ = screen.after("a")
  while screen.game.chase.lives == 3 { _ = screen.after("", 1) }
  expect screen.text().contains("CHOMP!") and screen.text().contains("♥ ♥ ·   ★")
  expect not screen.after("", 31).contains("CHOMP!")
}

test "a bite just after a merger doesn't turn its sum into a wrong one" {
  var screen = Screen { game: Game.new(14, 6) }
  text = screen.after("w", 144)
  expect screen.game.chase.working.map(line => line.text()) == ["3 − 8 = -5"]
  expect text.contains("CHOMP!") and text.count("8 = -5") == text.count("3 − 8 = -5")
}

test "no keys make the screen panic, at any size" (seed: Int, choices: List<u8>, size: (u8, u8)) {
  var screen = Screen { game: Game.new(seed, 1 + seed.floor_mod(10)) }
  for choice in choices.first_items(20) {
    _ = screen.after(["w", "a", "s", "d", " ", "?", "\r", "r"][choice % 8], choice % 5)
  }

  screen.session.resize((size.0, size.1))
  expect screen.after("q") succeeds
  expect screen.session.has_quit()
}

// The tests of play_screen say that what's drawn is true. This one pins the words and the layout.
test "the whole screen, just after a merger" {
  var screen = Screen { game: Game.new(1, 8) }
  expect screen.after("s", 100) == """
    The Homework Is Hungry   Page 8 of 10: Show your working     ♥ ♥ ♥   ★ 0
    ╭─────────────────────────────────────────────────────────╮
    ││       │            │    sink     │            │       ││ How they chase
    ││fridge │            ╰─────────────╯            │ oven  ││ odd  short way first
    │╰───────╯                                       ╰───────╯│ even diagonal first
    │                                                         │ neg  long way first
    │                                                         │ Larger is slower.
    │                                                         │ When two touch
    │                             18                          │ The sign's carrier
    │                     ╭─────↓───────╮                     │ goes first. If both
    │                     │    t·ble    │                     │ carry, the greater.
    │                     ╰─────·───────╯                     │ If equal, − beats ×,
    │                           ·                             │ and × beats +.
    │                           ·              (−)            │ Working
    │╭────╮           3 − 6 = -3                     ╭───────╮│ 3 − 6 = -3
    ││bin │               -3   →🐶~←   8             │treats ││
    │╰────╯                                          ╰───────╯│
    │                     (×)                                 │
    │                                                         │
    │                                                         │
    │                                                         │
    ╰─────────────────────────────────────────────────────────╯
    Four numbers take three sums. Work it out before you move.
    arrows or WASD move · space pause · ? answer · r restart page · q quit
    """
}

test "a cleared page's working comes up once the last zero has had its moment, and stays" {
  var screen = Screen { game: Game.new(84, 1) }
  _ = screen.after("w")
  while screen.game.phase is :running { _ = screen.after("", 1) }
  expect screen.text().contains("All gone!")

  paper = screen.after("", 31)
  expect [
    "Page 1: Taking away",
    "4 − 4 = 0",
    "★★★  Full marks.",
    "Enter turns the page · r does it again · q quits",
  ].all(text => paper.contains(text))
  expect screen.after("a ", 100) == paper

  // The stars carry over to the next page.
  expect screen.after("\r").lines()[0].ends_with("♥ ♥ ♥   ★ 3")
}
