// A Session runs the view with no terminal.
import random
import ./game { one_step_game }
import ./kitchen { Tile }
import ./written

type Window { game: Game = Game.new(1, 1), session: ui.Session = ui.Session.new((80, 24)) }

fn Window.text(edit self) -> Text {
  @session.render((edit provider) => with ui.View = edit provider { show(edit @game) }).text()
}

// Types the keys, lets some ticks pass, and returns what's then on the screen.
fn Window.after(edit self, keys: Str, ticks: Int = 0) -> Text {
  @session.send_keys(keys)
  for _ in 0..ticks {
    _ = @text()
    @session.advance(tick)
  }

  @text()
}

const question = "Quit? y quits, n stays"

// Every row but the last, which has the keys or the question.
fn above_keys(text: Str) -> Text { text.lines()[..23].join("\n") }

// The column and the row where these words first start.
fn position_of(words: Str, text: Str) -> (Int, Int) {
  for row, line in text.lines() {
    if line.cut_text(words) is (before, some(_)) { return (tui.display_width(before), row) }
  }

  panic("they aren't on the screen")
}

type Stage = waiting | running | paused | eaten | all_gone | sheet

fn each_unfinished_game() -> Game {
  stage = each(Stage.all)
  var game = if stage is :all_gone | :sheet { one_step_game() } else { Game.new(1, 1) }
  match stage {
    :waiting => {}
    :running | :paused | :eaten => {
      game.steer(:left)
      for _ in 0..(if stage is :eaten { 500 } else { 5 }) { game.tick() }
      if stage is :paused { game.pause() }
    }
    :all_gone | :sheet => {
      game.steer(:up)
      while game.phase is :running { game.tick() }
      while stage is :sheet and not game.chase.bursts.is_empty() { game.tick() }
    }
  }

  game
}

// What the chase looks like.

test "the kitchen has its furniture and the dog" {
  var window = Window {}
  expect window.text().contains(each("fridge", "t·ble", "🐶"))  // A trail crosses the table.
}

// The tests of play_screen say that what's drawn is true. This one pins the words and the layout.
test "the whole screen has the right words and layout, just after a merger" {
  var window = Window { game: Game.new(1, 8) }
  expect window.after("s", 100) == """
    The Homework Is Hungry   Page 8 of 10: Show your working     ♥ ♥ ♥   ★ 0
    ╭─────────────────────────────────────────────────────────╮
    ││       │            │    sink     │            │       ││ How they chase
    ││fridge │            ╰─────────────╯            │ oven  ││ odd  short way first
    │╰───────╯                                       ╰───────╯│ even diagonal first
    │                                                         │ neg  long way first
    │                                                         │ Larger is slower.
    │                                                         │ When two touch
    │                             18                          │ The sign's carrier
    │                     ╭─────↓───────╮                     │ goes first. If both
    │                     │    t·ble    │                     │ carry, the greater.
    │                     ╰─────·───────╯                     │ If equal, − beats ×,
    │                           ·                             │ and × beats +.
    │                           ·              (−)            │ Working
    │╭────╮           3 − 6 = -3                     ╭───────╮│ 3 − 6 = -3
    ││bin │               -3   →🐶~←   8             │treats ││
    │╰────╯                                          ╰───────╯│
    │                     (×)                                 │
    │                                                         │
    │                                                         │
    │                                                         │
    ╰─────────────────────────────────────────────────────────╯
    Four numbers take three sums. Work it out before you move.
    arrows or WASD move · space pause · ? answer · r restart page · q quit
    """
}

test "every page's rules, tip and answer fit on the screen" {
  var window = Window { game: Game.new(each(0..10), each(1..=10)) }
  text = window.text()
  expect text.contains(window.game.page.tip) and text.contains(window.game.page.title)
  expect text.contains("odd  short way first") and text.contains("The sign's carrier")
  answer = window.after("?")
  expect window.game.page.answer().all(sum => answer.contains(sum.text()))
  expect window.after("?") == text
}

test "a bite is shown for a moment" {
  var window = Window {}
  _ = window.after("a")
  while window.game.chase.lives == 3 { _ = window.after("", 1) }
  expect window.text().contains("CHOMP!") and window.text().contains("♥ ♥ ·   ★")
  expect not window.after("", 31).contains("CHOMP!")
}

test "a bite just after a merger doesn't turn its sum into a wrong one" {
  var window = Window { game: Game.new(14, 6) }
  text = window.after("w", 144)
  expect window.game.chase.working.map(line => line.text()) == ["3 − 8 = -5"]
  expect text.contains("CHOMP!") and text.count("8 = -5") == text.count("3 − 8 = -5")
}

test "a caption is centered over its answer, and not over the tile where the merger was" {
  var window = Window { game: Game.new(3020, 5) }
  expect not window.after("\x1b[A", 6440 / 40).contains("45 × 5 = 225")
  text = window.after("", 1)
  expect window.game.chase.pursuers[1].middle == Tile { x: 11, y: 11 }
  expect position_of("45 × 5 = 225", text) == (29, 11)
}

const gentle_wall = "╭─────────────────────────Gentle──────────────────────────╮"

test "before the first move, a gentle screen differs only by the word in its top wall" {
  var usual = Window { game: one_step_game() }
  var gentle = Window { game: one_step_game(:gentle) }
  expect gentle.text().lines()[1] == gentle_wall
  expect gentle.text().replace("Gentle", "──────") == usual.text()
}

test "Gentle shows whenever the kitchen does, on the next page too" {
  var window = Window { game: one_step_game(:gentle) }
  for (keys, ticks, sight) in [
    ("w", 5, "Page 1 of 10"),
    (" ", 0, "Paused"),
    ("?", 0, "Answer"),
    ("q", 0, question),
    (" ", 90, "All gone!"),
    ("\r", 0, "Page 2 of 10"),
    ("a", 1000, "ate the dog"),
  ] {
    text = window.after(keys, ticks)
    expect text.contains(sight) and text.lines()[1] == gentle_wall
  }
}

// The sum and the answer of a page that was set at home.

test "a page that was set at home shows its sum in place of a tip" {
  var window = Window { game: game.set_at_home(["7 x 8 =", "2 + 3 * 4 = 14", "3+4-7"]) }
  lines = window.text().lines().map(row => "{row}")
  expect lines[0].contains("Page 1 of 3: Set at home") and lines[22] == "7 x 8"
  expect window.after("?").lines()[22] == "Answer: 7 × 8 = 56,  56 − 56 = 0"
}

test "a long answer takes the row of keys too, until the question needs it" {
  var window = Window { game: game.set_at_home(["-9999 x 99 + -9999 - 99"]) }
  before = window.text()
  answer = window.after("?")
  expect answer.lines()[..22] == before.lines()[..22]
  expect answer.lines()[22..].join("\n") == """
    Answer: -9999 × 99 = -989901,  -989901 + (-9999) = -999900,
            -999900 − 99 = -999999,  -999999 − (-999999) = 0
    """

  asking = window.after("q")
  expect asking.lines()[23].trim() == question and above_keys(asking) == above_keys(answer)
  expect window.after("n") == answer and window.after("?") == before
}

test "any page's sum and whole answer fit, and hide none of the kitchen" (seed: Int) {
  var rng = random.new(seed)
  page = written.any_page(edit rng)
  var window = Window { game: Game.new(seed, 1, :set_at_home([page])) }
  before = window.text()
  answer = window.after("?")
  expect before.lines()[22] == page.tip and answer.lines()[..22] == before.lines()[..22]

  whole = "Answer: {page.answer().map(sum => sum.text()).join(",  ")}"
  if whole.char_count() <= 80 {
    expect answer.lines()[22] == whole and answer.lines()[23] == before.lines()[23]
  } else {
    expect "{answer.lines()[22].trim_suffix(",")},  {answer.lines()[23].trim()}" == whole
  }
}

// The sheets.

test "a cleared page's working comes up once the last zero has had its moment, and stays" {
  var window = Window { game: one_step_game() }
  _ = window.after("w")
  while window.game.phase is :running { _ = window.after("", 1) }
  expect window.text().contains("All gone!")

  paper = window.after("", 31)
  expect [
    "Page 1: Taking away",
    "4 − 4 = 0",
    "★★★  Full marks.",
    "Enter turns the page · r does it again · q quits",
  ].all(text => paper.contains(text))
  expect window.after("a ", 100) == paper

  // The stars carry over to the next page.
  expect window.after("\r").lines()[0].ends_with("♥ ♥ ♥   ★ 3")
}

test "a school report of 30 pages has two columns" {
  var window = Window { game: game.set_at_home(List.filled(30, "4-4"), seed: 37, number: 30) }
  expect window.after("\x1b[A", 500).contains("Good dog!")
  report = window.after("\r")
  for (left, right) in [("Page  1  ☆☆☆", "Page 16  ☆☆☆"), ("Page 15  ☆☆☆", "Page 30  ★★★")] {
    (column, row) = position_of(left, report)
    expect position_of(right, report) == (column + 24, row)
  }
}

// The game's keys.

test "the arrows and WASD move the dog" {
  (keys, x, y) = each(
    ("w", 9, 11),
    ("W", 9, 11),
    ("\x1b[A", 9, 11),
    ("s", 9, 13),
    ("\x1b[B", 9, 13),
    ("a", 8, 12),
    ("\x1b[D", 8, 12),
    ("d", 10, 12),
    ("\x1b[C", 10, 12),
  )
  var window = Window {}
  _ = window.after(keys, 1)
  expect window.game.chase.dog.tile == Tile { x, y }
}

test "space pauses, and r starts the page again" {
  var window = Window {}
  expect window.text().contains("Have a think")
  _ = window.after("a", 30)
  paused = window.after(" ")
  expect paused.contains("Paused") and window.after("", 30) == paused
  _ = window.after("r")
  expect window.game == Game.new(1, 1)
}

test "Enter brings back a dog who was eaten" {
  var window = Window {}
  expect window.after("a", 500).contains("ate the dog")
  expect window.after("\r").contains("♥ ♥ ♥")
}

test "no keys make the screen panic, at any size" (seed: Int, choices: List<u8>, size: (u8, u8)) {
  var window = Window { game: Game.new(seed, 1 + seed.floor_mod(10)) }
  for choice in choices.first_items(20) {
    key = ["w", "a", "s", "d", " ", "?", "\r", "r", "q", "n"][choice % 10]
    _ = window.after(key, choice / 10 % 5)
  }

  window.session.resize((size.0, size.1))
  expect window.after("qy") succeeds
  expect window.session.has_quit()
}

// Arrows that a slow link has split up.

test "an arrow whose bytes come 200 ms apart is one step its own way" {
  (last, x, y) = each(("A", 9, 11), ("B", 9, 13), ("C", 10, 12), ("D", 8, 12))
  middle = each("[", "O")
  parts = each<List<Text>>(["\x1b{middle}", last], ["\x1b", middle + last], ["\x1b", middle, last])
  var window = Window {}
  for part in parts { _ = window.after(part, 5) }
  expect window.game.chase.dog.tile == Tile { x, y }
}

test "a D that comes 200 ms after Esc is still a step right" {
  var window = Window {}
  for part in ["\x1b", "D"] { _ = window.after(part, 5) }
  expect window.game.chase.dog.tile == Tile { x: 10, y: 12 }
}

test "a whole arrow that arrives together with an Esc does nothing" {
  var window = Window {}
  expect window.after("\x1b\x1b[D", 5).contains("Have a think")
  expect window.game.chase.dog.tile == Tile { x: 9, y: 12 } and window.game == Game.new(1, 1)
}

test "any key in the middle of a split arrow, even one with no name, leaves its D a letter" {
  var window = Window {}
  between = each("x", "\x0c", "\x1b[99~", "\x1b[200~x\x1b[201~")
  for part in ["\x1b[", between, "D"] { _ = window.after(part, 5) }
  expect window.game.chase.dog.tile == Tile { x: 10, y: 12 }
}

test "the game's other keys work straight after the start of an arrow" {
  game = each_unfinished_game()
  key = each("q", "qy", " ", "?", "\r", "r")
  var plain = Window { game }, interrupted = Window { game }
  _ = interrupted.after(each("\x1b", "\x1b["))
  expect interrupted.after(key) == plain.after(key) and interrupted.game == plain.game
  expect interrupted.session.has_quit() == plain.session.has_quit()
}

test "a split arrow takes the question away, even if it began in a window that was too small" {
  var window = Window {}
  _ = window.after("q")
  window.session.resize(each((80, 24), (79, 24)))
  _ = window.after("\x1b[", 5)
  window.session.resize((80, 24))
  expect window.text().contains(question) and not window.after("D", 1).contains(question)
  expect window.game.chase.dog.tile == Tile { x: 8, y: 12 }
}

// Which way the dog should go once `piece` has come, by itself, after the bytes in `earlier`.
fn meant_direction(earlier: Str, piece: Str) -> Direction? {
  sent = earlier + piece
  for (last, direction) in [("A", Direction.up), ("B", :down), ("C", :right), ("D", :left)] {
    if sent.ends_with("\x1b[{last}") or sent.ends_with("\x1bO{last}") { return direction }
  }

  match piece {
    "w" => :up
    "s" => :down
    "a" | "A" | "[A" | "OA" => :left
    "d" | "D" | "[D" | "OD" => :right
    else => none
  }
}

test "however a link cuts up the keys, the dog goes where it was sent" (seed: Int) {
  starts = ["\x1b", "\x1b", "[", "O", "\x1b[", "\x1bO"]
  ends = ["A", "B", "C", "D", "[A", "OB", "[C", "OD", "\x1b[A", "\x1bOD"]
  others = ["w", "a", "s", "d", "o", "x", "\t", "\x1bw", "\x1bD", "\x1b[1;2D", "\x1b[15~"]

  var rng = random.new(seed), window = Window {}, expected = Game.new(1, 1), sent = ""
  _ = window.text()
  for _ in 0..30 {
    piece: Str = match rng.below(5) {
      0 | 1 => starts[rng.below(starts.size)]
      2 | 3 => ends[rng.below(ends.size)]
      else => others[rng.below(others.size)]
    }

    if meant_direction(sent, piece) is some(direction) { expected.steer(direction) }
    sent.add(piece)
    for _ in 0..2 { expected.tick() }
    _ = window.after(piece, 2)
    expect window.game.chase.dog == expected.chase.dog and window.game == expected
  }
}

// The question about quitting.

test "q pauses the chase and asks, however often it's pressed, and n leaves it paused" {
  var window = Window {}
  running = window.after("a", each(0, 5))
  chase = copy window.game.chase
  asking = window.after("qqqqq")
  expect asking.lines()[23].trim() == question and asking.lines()[..21] == running.lines()[..21]
  expect window.after("", 750) == asking and not window.session.has_quit()
  expect window.game.chase == chase and chase.lives == 3

  paused = window.after("n", 30)
  expect paused.contains("Paused") and not paused.contains(question)
  expect above_keys(paused) == above_keys(asking) and window.game.chase == chase
}

test "a move takes the question away and carries the chase on, and y then does nothing" {
  var window = Window {}
  _ = window.after("a", 5)
  expect not window.after("qw", 1).contains(question)
  expect window.game.chase.dog.tile == Tile { x: 8, y: 11 } and window.game.phase is :running
  _ = window.after("y", 1)
  expect window.game.phase is :running and not window.session.has_quit()
}

test "capital Q, N and Y ask and answer, even before the first move" {
  var window = Window {}
  waiting = window.text()
  expect window.after("Q", 5).contains(question)
  expect window.after("N", 5) == waiting and window.game == Game.new(1, 1)
  _ = window.after("qY")
  expect window.session.has_quit()
}

test "with no question showing, y and n do nothing" {
  game = each_unfinished_game()
  var window = Window { game }
  _ = window.after(each("y", "Y", "n", "N"))
  expect window.game == game and not window.session.has_quit()
}

test "after q, any other key of the game's does what it would have done after n" {
  game = each_unfinished_game()
  key = each("w", "A", "\x1b[B", "\x1b[C", " ", "?", "\r", "r")
  var direct = Window { game }, after_n = Window { game }
  text = direct.after("q{key}", 2)
  expect text == after_n.after("qn{key}", 2) and direct.game == after_n.game
  expect not text.contains(question) and not direct.session.has_quit()
}

test "the question hides only the keys, and stays through q and keys that aren't the game's" {
  var window = Window { game: each_unfinished_game() }
  asking = window.after("q")
  asked = copy window.game
  expect window.after(each("q", "Q", "x", "\t")) == asking and window.game == asked
  expect asking.lines()[23].trim() == question and not window.session.has_quit()
  expect above_keys(window.after("n")) == above_keys(asking)
  _ = window.after("qy")
  expect window.session.has_quit()
}

test "the question stays while a cleared page's sheet comes up, and Enter turns the page" {
  var window = Window { game: one_step_game() }
  _ = window.after("w")
  while window.game.phase is :running { _ = window.after("", 1) }
  asking = window.after("q")
  expect asking.contains("All gone!") and asking.contains(question)

  paper = window.after("", 31)
  expect ["4 − 4 = 0", "★★★  Full marks.", question].all(text => paper.contains(text))

  next = window.after("\r")
  expect next.lines()[0].contains("Page 2 of 10") and next.lines()[0].ends_with("★ 3")
  expect next.contains("Have a think") and not next.contains(question)
}

// The window's size.

test "the game is in the middle of a large window" {
  var window = Window { session: ui.Session.new((120, 40)) }
  expect position_of("The Homework Is Hungry", window.text()) == (20, 8)
}

test "a window that's too small pauses the chase" {
  var window = Window {}
  _ = window.after("a", 5)
  window.session.resize(each((79, 24), (80, 23)))
  expect window.after("a", 500).contains("Enlarge the window")
  window.session.resize((120, 40))
  expect window.text().contains("Paused") and window.game.chase.lives == 3
}

test "q quits at once in a window that's too small, and only there" {
  (size, quits) =
    each(((79, 24), true), ((80, 23), true), ((0, 0), true), ((80, 24), false), ((120, 40), false))
  var window = Window { session: ui.Session.new(each((79, 24), (80, 24))) }
  if each(false, true) { _ = window.text() }  // The key may come before the first frame.
  window.session.resize(size)
  _ = window.after("q")
  expect window.session.has_quit() == quits
}

test "a window that's too small hides the question until it's enlarged" {
  var window = Window {}
  asking = window.after("aq")
  window.session.resize((79, 24))
  expect not window.after(each("y", "n", "w"), 5).contains(question)
  window.session.resize((80, 24))
  expect window.text() == asking and not window.session.has_quit()
}
