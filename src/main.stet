// hold-that-sneeze [--concert N] [--practice]
//
// Runs the game on the terminal until the player quits.
must only panic explicitly

import cli
import io
import screen_io { ScreenIo }
import settings
import sockets
import terminal
import extra/term_ui as ui
import ./app { App }
import ./best
import ./view

// The only thing that's ever written is the score of an evening that counts.
claim never uses files except [files.read, best.submit]
claim never uses best.submit except [App.update_standing, App.retry_save]

// Nurse a sneeze through a quiet concert.
data Options {
  concert: u32?,   // play this concert, and not a random one
  practice: Bool,  // nobody calls the usher, and nothing is saved
}

Options is cli.Cli { concert as "--concert NUMBER" }

// A random concert has a number below this, so that it's easy to type again.
const random_concerts = 100_000

// How long the program has to finish after a signal such as SIGTERM.
const time_to_stop = 5s

// Takes over the terminal, runs the view until it ends, and then puts the terminal back.
fn run_on_screen(edit app: App, best_file: Path?) -> ui.Ending {
  (ending, received) = terminal.full_screen(time_to_stop, screen => with ScreenIo = screen.io() {
    ui.run(
      edit app,
      ui.Options { uses_mouse: false },
      (edit draft, edit provider) => with ui.View = edit provider {
        view.show(edit draft, best_file)
      },
    )
  })

  // If a signal stopped the program, it exits by that signal once main has returned.
  if received is some(signal) { Signals.exit_with_signal(signal) }
  ending
}

// Makes a last try at a score that's waiting, and tells the player if it's lost.
fn save_before_leaving(edit app: App, best_file: Path?) {
  if app.waiting is none { return }

  // The terminal is back to normal, so a second Ctrl-C would cut this short without a word.
  sockets.ignore_signals([:int, :hup, :term], () => {
    app.retry_save(best_file)
    lost = app.waiting else return
    trouble = app.standing.trouble else panic("a score only waits if a save failed")
    score: LogLine = "{lost.score} (concert {lost.concert})"
    Log.line("hold-that-sneeze: your score of {score} wasn't saved: {trouble.reason}")
  })
}

pub fn main() -> u8 {
  options = cli.read<Options>("hold-that-sneeze") catch e { return cli.report(e) }
  var app = App.new(options.concert else u32(Random.below(random_concerts)), options.practice)
  best_file = settings.path("HOME/.hold-that-sneeze") catch _ { none }
  app.update_standing(best_file)
  ending = run_on_screen(edit app, best_file) catch e {
    save_before_leaving(edit app, best_file)
    return io.report(1, "hold-that-sneeze: can't use the terminal: {e}")
  }

  save_before_leaving(edit app, best_file)
  match ending {
    :quit => 0
    :interrupted => 130  // as a shell reports Ctrl-C
  }
}
