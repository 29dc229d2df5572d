// These tests run the real main on a fake terminal. Time is simulated, so waiting takes no time.
import sockets { FakeSignals }
import system { FakeDisk, FakeEnv, FakeLog, FakeStdin, FakeStdout }
import unix { FakeTerminal }
import ./game { one_step_game, one_step_seed }
import ./kitchen { Direction }
import ./player

with Env = FakeEnv.new(),
  Fs, Disk, FileInfo, FileControl = FakeDisk.new(),
  Log = FakeLog.new(),
  Signals = FakeSignals.new(),
  Stdin = FakeStdin { input: [], stays_open: true },
  Stdout, Console = FakeStdout.new(),
  Terminal = FakeTerminal.new()

table letter(direction: Direction) -> Str {
  :up    => "w"
  :down  => "s"
  :left  => "a"
  :right => "d"
}

// Types the keys that clear this page, from `start` on. Returns when the last has had its effect.
fn play_perfectly(page: Game, start: Duration) -> Duration {
  var time = start
  for key in player.find_keys(page.chase, page.page) else panic("the search didn't clear it") {
    if key is some(direction) { Stdin.after(time, letter(direction)) }
    time += 40ms * player.ticks_per_key
  }

  time
}

// Splits the output into what was on the game's screen, and what's left in the terminal after it.
fn screens_and_printed() -> (Text, Text) {
  (screens, some(printed)) = Stdout.out.cut_bytes("\x1b[?1049l") else panic("it kept the screen")
  (screens.utf8_lossy(), printed.utf8_lossy())
}

const tonight = "# Tuesday\n7 x 8 =\n\n2 + 3 * 4 = 14\n3+4-7\n"

// The terminal.

test "q and y quit, and the terminal is put back" {
  // If a key were lost, the program would rightly keep running.
  run_as_written()
  Stdin.after(1s, "a")
  Stdin.after(2s, "qy")
  expect main() == 0 and Terminal.mode is :normal
  expect Stdout.out.contains("fridge")
}

test "Ctrl-C isn't a success" {
  run_as_written()
  Stdin.after(1s, "\x03")
  expect main() == 130
}

test "the terminal is put back after SIGTERM" {
  run_as_written()  // If the signal were lost, the program would rightly keep running.
  Signals.after(1s, :term)
  _ = main()
  expect Terminal.mode is :normal and Signals.exit_signal == :term
}

test "with no terminal, the game says so and fails" {
  Terminal.attached = false
  expect main() == 1 and Log.lines.any(line => line.contains("can't use the terminal"))
}

test "an arrow works on a link that stalls in the middle of it" {
  run_as_written()  // The keys only work if each comes on time.
  Env.arguments = ["--seed", "{one_step_seed}"]
  gap = each(0ms, 40ms, 60ms, 200ms, 1m)
  parts = each<List<Str>>(["\x1b[", "A"], ["\x1b", "[A"], ["\x1b", "O", "A"])
  for at, part in parts { Stdin.after(1s + gap * at, part) }

  // That one step clears the page in 2.4 s.
  Stdin.after(1s + gap * (parts.size - 1) + 2500ms, "qy")
  expect main() == 0 and screens_and_printed().1.contains("Full marks.")
}

// The options.

test "a page that doesn't exist is refused" {
  Env.arguments = ["--page", each("0", "11")]
  Stdin.after(1s, "q")
  expect main() == 2
}

test "--page goes by the file's number of pages" {
  Fs.files["tonight.txt"] = tonight.bytes
  Env.arguments = ["--sums", "tonight.txt", "--page", each("0", "4")]
  expect main() == 2 and Stdout.out.is_empty()
  expect Log.lines == ["homework: --page must be 1 to 3 (see --help)"]
}

test "with no seed, the homework is drawn at random, and its seed is printed" {
  run_as_written()  // The keys only work if each comes on time.
  Random.below.answer_next(12_345)
  Stdin.after(play_perfectly(Game.new(12_345, 1), 1020ms) + 2s, "qy")
  expect main() == 0 and screens_and_printed().1.ends_with("use --seed 12345\n")
}

test "--sums plays the file's pages in place of the ten, and leaves the file alone" {
  run_as_written()  // If a key were lost, the program would rightly keep running.
  contents = tonight.replace("\n", each("\n", "\r\n"))
  Fs.files["tonight.txt"] = contents.bytes
  (page, tip) = each((1, "7 x 8"), (2, "2 + 3 * 4"), (3, "3+4-7"))
  Env.arguments = ["--sums", "tonight.txt", "--seed", "5", "--page", "{page}"]
  Stdin.after(1s, "qy")
  expect main() == 0

  // The tip's row is blank to begin with, so the cursor just skips over a space.
  var screens = screens_and_printed().0
  for column in 2..=80 { screens = screens.replace("\x1b[23;{column}H", " ") }
  expect screens.contains("Page {page} of 3: Set at home") and screens.contains(tip)
  expect Fs.files.size == 1 and Fs.files["tonight.txt"] == contents.bytes
}

test "--gentle slows the chase, and is named after the seed" {
  run_as_written()  // The keys only work if each comes on time.
  Env.arguments = ["--gentle", "--seed", "{one_step_seed}"]
  Stdin.after(1020ms, "w")

  // The page takes 3.6 s, so there's nothing to print just before that.
  (played, is_cleared) = each((3500ms, false), (3700ms, true))
  Stdin.after(1020ms + played, "qy")
  expect main() == 0

  (screens, printed) = screens_and_printed()
  working = """
    Page 1: Taking away
      4 − 4 = 0
      ★★★  Full marks. Good dog!

    To get the same homework again, use --seed {one_step_seed} --gentle

    """
  expect screens.contains("Gentle") and printed == if is_cleared { working } else { "" }
}

test "--gentle works with --sums and --page" {
  run_as_written()  // The keys only work if each comes on time.
  Fs.files["tonight.txt"] = tonight.bytes
  number = each(1..=3)
  Env.arguments = ["--sums", "tonight.txt", "--seed", "5", "--gentle", "--page", "{number}"]
  start = game.set_at_home(["7 x 8", "2 + 3 * 4", "3+4-7"], seed: 5, number: number, pace: :gentle)
  Stdin.after(play_perfectly(start, 1020ms) + 2s, "qy")
  expect main() == 0

  printed = screens_and_printed().1
  expect printed.starts_with("Page {number}: Set at home") and printed.contains("Full marks.")
  expect printed.ends_with(
    "\nTo get the same homework again, use --sums tonight.txt --seed 5 --gentle\n"
  )
}

// Files that are refused.

test "a bad file is refused with a line for each bad line, even with no terminal" {
  run_as_written()  // If the disk failed, that would rightly be the complaint.
  Terminal.attached = each(true, false)
  Fs.files["bad.txt"] = """
    # Oops
    7 x 8 = 54
    999 x 1001
    5 - 5 + 3
    12 / 4
    6 x 0
    1+2+3+4+5
    1000 x 1000 - 1
    (2 + 3
    -(2 + 3)
    7
    10000 - 1
    """.bytes
  Env.arguments = ["--sums", "bad.txt"]
  expect main() == 2 and Stdout.out.is_empty()
  expect Log.lines.size == 10 and Log.lines[0] == "bad.txt:2: the total is 56, not 54"
  for at, line in Log.lines[1..] { expect line.starts_with("bad.txt:{at + 4}: ") }
}

test "a bad file's mistakes are all that's reported, even if --page is wrong too" {
  run_as_written()  // If the disk failed, that would rightly be the complaint.
  Fs.files["bad.txt"] = "7 X 8\n7 x 8 = (56)\n((1)) + 2\n".bytes
  Env.arguments = ["--sums", "bad.txt", "--page", "9"]
  expect main() == 2 and Stdout.out.is_empty()
  expect Log.lines == [
    `bad.txt:1: "X" can't be used: only whole numbers, +, −, × and brackets can`,
    "bad.txt:2: only the total, which is 56, can come after the =",
  ]
}

test "a bullet or a label isn't played as part of a sum" {
  run_as_written()           // If the disk failed, that would rightly be the complaint.
  Terminal.attached = false  // So the test still ends if the file is accepted.
  Fs.files["list.txt"] = "- 7 x 8\n3 + 4\n(1) -3 + 5\n− 12 + 5 = -7\n".bytes
  Env.arguments = ["--sums", "list.txt"]
  expect main() == 2 and Stdout.out.is_empty()

  advice = "it looks like a bullet or a label: remove that, or write a negative number as -7"
  expect Log.lines == [1, 3, 4].map(line => "list.txt:{line}: {advice}")
}

test "a file that's missing, or has no pages or too many, gets one line" {
  Fs.files["comments.txt"] = "# Monday\n# Tuesday\n".bytes
  Fs.files["long.txt"] = "1 + 1\n".repeat(31).bytes
  name = each("missing.txt", "comments.txt", "long.txt")
  Env.arguments = ["--sums", name]
  expect main() == 2 and Stdout.out.is_empty()
  expect Log.lines.size == 1 and Log.lines[0].starts_with("{name}: ")
}

// What's printed at the end.

test "quitting before the first move prints nothing" {
  run_as_written()  // If a key were lost, the program would rightly keep running.
  Env.arguments = ["--seed", "1"]
  for at, key in ["Q", "N", "q", "Y"] { Stdin.after(1s * (at + 1), key) }
  expect main() == 0 and screens_and_printed().1 == ""
}

test "a cleared page's working is shown, and printed however the game ends" {
  run_as_written()  // The keys only work if each comes on time.
  Env.arguments = ["--seed", "1", "--page", "10"]
  start = Game.new(1, 10)
  time = play_perfectly(start, 1020ms)
  Stdin.after(time + 5s, "\r")
  (last_key, exit_code) = each(("q", 0), ("\x03", 130))
  Stdin.after(time + 6s, last_key)
  expect main() == exit_code

  (screens, printed) = screens_and_printed()
  for sum in start.page.answer() {
    expect screens.contains(sum.text()) and printed.contains("  {sum.text()}\n")
  }

  expect screens.contains("Good dog!") and screens.contains("The dog ate the homework.")
  expect printed.contains("3 of 30 stars.") and printed.contains("--seed 1")
  expect not screens.contains("Quit?")  // The school report doesn't ask.
}

test "the working is printed after y, and after Ctrl-C at the question" {
  run_as_written()  // The keys only work if each comes on time.
  Env.arguments = ["--seed", "{one_step_seed}"]
  var cleared = one_step_game(), time = 1020ms
  Stdin.after(time, "w")
  cleared.steer(:up)
  while cleared.phase is :running {
    cleared.tick()
    time += 40ms
  }

  Stdin.after(time + 400ms, "q")  // "All gone!" is showing.
  (last_keys, exit_code) = each(("y", 0), ("\rq\x03", 130))
  Stdin.after(time + 5s, last_keys)
  expect main() == exit_code

  (screens, printed) = screens_and_printed()
  expect screens.find_bytes("Quit?") is some(asked) and screens[asked..].contains("Good dog!")
  expect printed == """
    Page 1: Taking away
      4 − 4 = 0
      ★★★  Full marks. Good dog!

    To get the same homework again, use --seed {one_step_seed}

    """
}

test "every attempt that cleared a page is printed, in order, even after SIGTERM" {
  run_as_written()  // The keys only work if each comes on time.
  Env.arguments = ["--seed", "{one_step_seed}"]
  var time = 1020ms
  for (number, next_key) in [(1, "r"), (1, "\r"), (2, "\r")] {
    time = play_perfectly(Game.new(one_step_seed, number), time)
    Stdin.after(time + 2s, next_key)
    time += 4s
  }

  if each(false, true) { Signals.after(time, :term) } else { Stdin.after(time, "qy") }
  _ = main()
  expect screens_and_printed().1 == """
    Page 1: Taking away
      4 − 4 = 0
      ★★★  Full marks. Good dog!

    Page 1: Taking away
      4 − 4 = 0
      ★★★  Full marks. Good dog!

    Page 2: Opposites
      4 + (-4) = 0
      ★★★  Full marks. Good dog!

    To get the same homework again, use --seed {one_step_seed}

    """
}

test "the last of 30 pages leads to a report of all 30, and the file is named at the end" {
  run_as_written()  // The keys only work if each comes on time.
  Fs.files["my sums.txt"] = "4 - 4\n".repeat(30).bytes
  Env.arguments = ["--sums", "./my sums.txt", "--page", "30", "--seed", "5"]
  time = play_perfectly(game.set_at_home(List.filled(30, "4 - 4"), seed: 5, number: 30), 1020ms)
  Stdin.after(time + 5s, "\r")
  Stdin.after(time + 6s, "q")
  expect main() == 0

  (screens, printed) = screens_and_printed()
  unplayed = List.filled_by(29, at => "  Page {"{at + 1}".pad_start(2)}  ☆☆☆\n").join("")
  expect screens.contains("3 of 90 stars.") and printed == """
    Page 30: Set at home
      4 − 4 = 0
      ★★★  Full marks. Good dog!

    School report
    {unplayed}  Page 30  ★★★
      3 of 90 stars.
      The dog ate the homework.

    To get the same homework again, use --sums './my sums.txt' --seed 5

    """
}

// Clears a file's one page, quits, and returns what's printed after "use" in the last line.
fn options_printed_for(name: Str) -> List<u8> {
  run_as_written()  // The keys only work if each comes on time.
  Fs.files[name] = "4-4\n".bytes
  Env.arguments = ["--sums={name}", "--seed", "61"]
  Stdin.after(1s, "s")
  Stdin.after(6s, "qy")
  expect main() == 0

  options = Stdout.out.cut_bytes("\nTo get the same homework again, use ").1
  options?.strip_suffix("\n") else panic("it's the last line")
}

test "the file's name is printed so that it can be pasted" {
  (name, pasted) = each(
    ("my sums.txt", "'my sums.txt'"),
    ("Sam's.txt", `'Sam'\''s.txt'`),
    ("a$b.txt", "'a$b.txt'"),
    ("-x.txt", "./-x.txt"),
    ("-my sums.txt", "'./-my sums.txt'"),
    ("3+4.txt", "'3+4.txt'"),
    ("café.txt", "'café.txt'"),
    ("tonight.txt", "tonight.txt"),
    ("Year_3/week-2.txt", "Year_3/week-2.txt"),
  )
  expect options_printed_for(name).utf8() == "--sums {pasted} --seed 61"
}
