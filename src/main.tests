// These tests run the real main on a fake terminal. Time is simulated, so waiting takes no time.
import sockets { FakeSignals }
import system { FakeEnv, FakeLog, FakeStdin, FakeStdout }
import unix { FakeTerminal }
import ./kitchen { Direction }
import ./player

with Env = FakeEnv.new(),
  Log = FakeLog.new(),
  Signals = FakeSignals.new(),
  Stdin = FakeStdin { input: [], stays_open: true },
  Stdout, Console = FakeStdout.new(),
  Terminal = FakeTerminal.new()

test "q quits, and the terminal is put back" {
  // If the q were lost, the program would rightly keep running.
  run_as_written()
  Stdin.after(1s, "a")
  Stdin.after(2s, "q")
  expect main() == 0 and Terminal.mode is :normal
  expect Stdout.out.contains("fridge")
}

test "Ctrl-C isn't a success" {
  run_as_written()
  Stdin.after(1s, "\x03")
  expect main() == 130
}

test "the terminal is put back after SIGTERM" {
  run_as_written()  // If the signal were lost, the program would rightly keep running.
  Signals.after(1s, :term)
  _ = main()
  expect Terminal.mode is :normal and Signals.exit_signal == :term
}

test "it says so if there's no terminal" {
  Terminal.attached = false
  expect main() == 1 and Log.lines.any(line => line.contains("can't use the terminal"))
}

test "a page that doesn't exist is refused" {
  Env.arguments = ["--page", each("0", "11")]
  Stdin.after(1s, "q")
  expect main() == 2
}

table letter(direction: Direction) -> Str {
  :up    => "w"
  :down  => "s"
  :left  => "a"
  :right => "d"
}

test "a cleared page's working is shown, and printed however the game ends" {
  run_as_written()  // The keys only work if each comes on time.
  Env.arguments = ["--seed", "1", "--page", "10"]
  start = Game.new(1, 10)
  keys = player.find_keys(start.chase, start.page) else panic("the search didn't clear it")

  var time = 1020ms
  for key in keys {
    if key is some(direction) { Stdin.after(time, letter(direction)) }
    time += 40ms * player.ticks_per_key
  }

  Stdin.after(time + 5s, "\r")
  (last_key, exit_code) = each(("q", 0), ("\x03", 130))
  Stdin.after(time + 6s, last_key)
  expect main() == exit_code

  (screens, some(printed)) = Stdout.out.cut_bytes("\x1b[?1049l") else panic("it kept the screen")
  for sum in start.page.answer() {
    expect screens.contains(sum.text()) and printed.contains("  {sum.text()}\n")
  }

  expect screens.contains("Good dog!") and screens.contains("The dog ate the homework.")
  expect printed.contains("3 of 30 stars.") and printed.contains("--seed 1")
}
