// homework
//
// Runs the game on the terminal until the player quits.
import cli
import io
import screen_io { ScreenIo }
import system { Stdout }
import terminal
import extra/term_ui as ui
import ./chasing { Pace }
import ./game { Game }
import ./homework { Homework }
import ./sheet
import ./sums_file
import ./view

// The Homework Is Hungry: lure numbers into one another until they cancel to zero.
//
// A file for --sums has 1 to 30 sums, one to a line. Each has two to four whole
// numbers from -9999 to 9999, but not 0, with +, -, x and brackets. It may end
// in = or in = and its total. Blank lines and lines that start with # are
// skipped. To try it, save these three lines as tonight.txt, and then play them
// with --sums tonight.txt:
//
// 7 x 8 =
// 2 + 3 * 4 = 14
// 3+4-7
//
// With --gentle, a one-digit number takes 200 ms longer over every step. A
// two-digit number keeps pace with a 9, and the huge ones are no slower.
//
// The options are:
data Options {
  seed: Int?,       // get the same homework as another game with this seed
  page: Int = 1,    // start at this page, of the ten or of the file's
  sums: cli.File?,  // play the sums in this file, in place of the ten pages
  gentle: Bool,     // slow the small numbers down, for the whole game
}

Options is cli.Cli { sums as "--sums FILE" }

// How long the program has to finish after a signal such as SIGTERM.
const time_to_stop = 5s

// Takes over the terminal, runs the view until it ends, and then puts the terminal back.
fn run_on_screen(edit game: Game) -> ui.Ending {
  (ending, received) = terminal.full_screen(time_to_stop, screen => with ScreenIo = screen.io() {
    ui.run(
      edit game,
      ui.Options { uses_mouse: false },
      (edit draft, edit provider) => with ui.View = edit provider { view.show(edit draft) },
    )
  })

  // If a signal stopped the program, it exits by that signal once main has returned.
  if received is some(signal) { Signals.exit_with_signal(signal) }
  ending
}

// The game's screen is gone once it ends, so its results are left in the terminal to keep.
fn print_results(game: Game, sums: cli.File?) {
  if game.marked.is_empty() { return }
  for page in game.marked { Console.print(sheet.working(page).text()) }
  if game.phase is :finished { Console.print(sheet.report(game).text()) }
  line = "To get the same homework again, use {options_to_paste(game, sums)}\n"
  Stdout.write(system.raw_name_bytes(line))  // The file's name may not be UTF-8.
}

fn options_to_paste(game: Game, sums: cli.File?) -> Text {
  sums_option = if sums is some(file) { "--sums {as_shell_word(file.text())} " } else { "" }
  pace_option = if game.chase.pace is :gentle { " --gentle" } else { "" }
  "{sums_option}--seed {game.seed}{pace_option}"
}

const needs_no_quotes =
  ascii_set_where(c => c is 'a'..='z' | 'A'..='Z' | '0'..='9' | '.' | '_' | '-' | '/')

// Writes a file's name so that a shell passes it on whole, and it isn't taken for an option.
fn as_shell_word(name: Str) -> Text {
  path: Text = if name.starts_with("-") { "./{name}" } else { name }
  if path.bytes.all(byte => needs_no_quotes.has(byte)) { return path }
  "'" + path.replace("'", `'\''`) + "'"
}

fn choose_homework(sums: cli.File?) -> Homework {
  file = sums else return :ten_pages
  :set_at_home(sums_file.read_pages(file.path(), file.text()))
}

fn main() -> u8 {
  options = cli.read<Options>("homework") catch e { return cli.report(e) }
  homework = choose_homework(options.sums) catch refusal {
    for complaint in refusal.complaints { Log.line(system.unquoted_line(complaint)) }
    return 2
  }

  if not homework.has_page(options.page) {
    return cli.report(cli.invalid("homework", "--page must be 1 to {homework.page_count()}"))
  }

  pace: Pace = if options.gentle { :gentle } else { :usual }
  var game = Game.new(options.seed else Random.below(100_000), options.page, homework, pace)
  ending = run_on_screen(edit game) catch e {
    return io.report(1, "homework: can't use the terminal: {e}")
  }

  print_results(game, options.sums)
  match ending {
    :quit => 0
    :interrupted => 130  // as a shell reports Ctrl-C
  }
}
