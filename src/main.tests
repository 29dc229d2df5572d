// These tests run the real main on a fake terminal. Time is simulated, so waiting takes no time.
import sockets { FakeSignals }
import system { FakeEnv, FakeLog, FakeStdin, FakeStdout }
import unix { FakeTerminal }
import ./kitchen { Direction }
import ./player

with Env = FakeEnv.new(),
  Log = FakeLog.new(),
  Signals = FakeSignals.new(),
  Stdin = FakeStdin { input: [], stays_open: true },
  Stdout, Console = FakeStdout.new(),
  Terminal = FakeTerminal.new()

test "q and y quit, and the terminal is put back" {
  // If a key were lost, the program would rightly keep running.
  run_as_written()
  Stdin.after(1s, "a")
  Stdin.after(2s, "qy")
  expect main() == 0 and Terminal.mode is :normal
  expect Stdout.out.contains("fridge")
}

test "Ctrl-C isn't a success" {
  run_as_written()
  Stdin.after(1s, "\x03")
  expect main() == 130
}

test "the terminal is put back after SIGTERM" {
  run_as_written()  // If the signal were lost, the program would rightly keep running.
  Signals.after(1s, :term)
  _ = main()
  expect Terminal.mode is :normal and Signals.exit_signal == :term
}

test "it says so if there's no terminal" {
  Terminal.attached = false
  expect main() == 1 and Log.lines.any(line => line.contains("can't use the terminal"))
}

test "a page that doesn't exist is refused" {
  Env.arguments = ["--page", each("0", "11")]
  Stdin.after(1s, "q")
  expect main() == 2
}

table letter(direction: Direction) -> Str {
  :up    => "w"
  :down  => "s"
  :left  => "a"
  :right => "d"
}

// Types the keys that clear this page, from `start` on. Returns when the last has had its effect.
fn play_perfectly(page: Game, start: Duration) -> Duration {
  var time = start
  for key in player.find_keys(page.chase, page.page) else panic("the search didn't clear it") {
    if key is some(direction) { Stdin.after(time, letter(direction)) }
    time += 40ms * player.ticks_per_key
  }

  time
}

// Splits the output into what was on the game's screen, and what's left in the terminal after it.
fn screens_and_printed() -> (Text, Text) {
  (screens, some(printed)) = Stdout.out.cut_bytes("\x1b[?1049l") else panic("it kept the screen")
  (screens.utf8_lossy(), printed.utf8_lossy())
}

test "a cleared page's working is shown, and printed however the game ends" {
  run_as_written()  // The keys only work if each comes on time.
  Env.arguments = ["--seed", "1", "--page", "10"]
  start = Game.new(1, 10)
  time = play_perfectly(start, 1020ms)
  Stdin.after(time + 5s, "\r")
  (last_key, exit_code) = each(("q", 0), ("\x03", 130))
  Stdin.after(time + 6s, last_key)
  expect main() == exit_code

  (screens, printed) = screens_and_printed()
  for sum in start.page.answer() {
    expect screens.contains(sum.text()) and printed.contains("  {sum.text()}\n")
  }

  expect screens.contains("Good dog!") and screens.contains("The dog ate the homework.")
  expect printed.contains("3 of 30 stars.") and printed.contains("--seed 1")
  expect not screens.contains("Quit?")  // The school report doesn't ask.
}

test "every attempt that cleared a page is printed, in order, even after SIGTERM" {
  run_as_written()  // The keys only work if each comes on time.
  Env.arguments = ["--seed", "84"]
  var time = 1020ms
  for (number, next_key) in [(1, "r"), (1, "\r"), (2, "\r")] {
    time = play_perfectly(Game.new(84, number), time)
    Stdin.after(time + 2s, next_key)
    time += 4s
  }

  if each(false, true) { Signals.after(time, :term) } else { Stdin.after(time, "qy") }
  _ = main()
  expect screens_and_printed().1 == """
    Page 1: Taking away
      4 − 4 = 0
      ★★★  Full marks. Good dog!

    Page 1: Taking away
      4 − 4 = 0
      ★★★  Full marks. Good dog!

    Page 2: Opposites
      4 + (-4) = 0
      ★★★  Full marks. Good dog!

    To get the same homework again, use --seed 84

    """
}

test "with no seed, the homework is drawn at random, and its seed is printed" {
  run_as_written()  // The keys only work if each comes on time.
  Random.below.answer_next(12_345)
  Stdin.after(play_perfectly(Game.new(12_345, 1), 1020ms) + 2s, "qy")
  expect main() == 0 and screens_and_printed().1.ends_with("use --seed 12345\n")
}

test "quitting before the first move prints nothing" {
  run_as_written()  // If a key were lost, the program would rightly keep running.
  Env.arguments = ["--seed", "1"]
  for at, key in ["Q", "N", "q", "Y"] { Stdin.after(1s * (at + 1), key) }
  expect main() == 0 and screens_and_printed().1 == ""
}

test "the working is printed after y, and after Ctrl-C at the question" {
  run_as_written()  // The keys only work if each comes on time.
  Env.arguments = ["--seed", "84"]
  var cleared = Game.new(84, 1), time = 1020ms
  Stdin.after(time, "w")
  cleared.steer(:up)
  while cleared.phase is :running {
    cleared.tick()
    time += 40ms
  }

  Stdin.after(time + 400ms, "q")  // "All gone!" is showing.
  (last_keys, exit_code) = each(("y", 0), ("\rq\x03", 130))
  Stdin.after(time + 5s, last_keys)
  expect main() == exit_code

  (screens, printed) = screens_and_printed()
  expect screens.find_bytes("Quit?") is some(asked) and screens[asked..].contains("Good dog!")
  expect printed == """
    Page 1: Taking away
      4 − 4 = 0
      ★★★  Full marks. Good dog!

    To get the same homework again, use --seed 84

    """
}
