// homework
//
// Runs the game on the terminal until the player quits.
import cli
import io
import screen_io { ScreenIo }
import terminal
import extra/term_ui as ui
import ./game { Game }
import ./pages { PageNumber }
import ./sheet
import ./view

// The Homework Is Hungry: lure numbers into one another until they cancel to zero.
data Options {
  seed: Int?,            // get the same homework as another game with this seed
  page: PageNumber = 1,  // start at this page
}

Options is cli.Cli

// How long the program has to finish after a signal such as SIGTERM.
const time_to_stop = 5s

// Takes over the terminal, runs the view until it ends, and then puts the terminal back.
fn run_on_screen(edit game: Game) -> ui.Ending {
  (ending, received) = terminal.full_screen(time_to_stop, screen => with ScreenIo = screen.io() {
    ui.run(
      edit game,
      ui.Options { uses_mouse: false },
      (edit draft, edit provider) => with ui.View = edit provider { view.show(edit draft) },
    )
  })

  // If a signal stopped the program, it exits by that signal once main has returned.
  if received is some(signal) { Signals.exit_with_signal(signal) }
  ending
}

// The game's screen is gone once it ends, so the working is left in the terminal to keep.
fn print_working(game: Game) {
  if game.marked.is_empty() { return }
  for page in game.marked { Console.print(sheet.working(page).text()) }
  if game.phase is :finished { Console.print(sheet.report(game).text()) }
  Console.print("To get the same homework again, use --seed {game.seed}")
}

fn main() -> u8 {
  options = cli.read<Options>("homework") catch e { return cli.report(e) }
  var game = Game.new(options.seed else Random.below(100_000), options.page)
  ending = run_on_screen(edit game) catch e {
    return io.report(1, "homework: can't use the terminal: {e}")
  }

  print_working(game)
  match ending {
    :quit => 0
    :interrupted => 130  // as a shell reports Ctrl-C
  }
}
