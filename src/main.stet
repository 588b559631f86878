// hold-that-sneeze [--concert N] [--practice]
//
// Runs the game on the terminal until the player quits.
must only panic explicitly

import cli
import io
import screen_io { ScreenIo }
import settings
import terminal
import extra/term_ui as ui
import ./app { App }
import ./best
import ./keeper { Keeper }
import ./view

// The only thing that's ever written is the score of an evening that counts.
claim never uses files except [files.read, best.submit]
claim never uses best.submit except [Keeper.save_at_chart, Keeper.retry_save]

// Nurse a sneeze through a quiet concert.
data Options {
  concert: u32?,   // play this concert, and not a random one
  practice: Bool,  // nobody calls the usher, and nothing is saved
}

Options is cli.Cli { concert as "--concert NUMBER" }

// A random concert has a number below this, so that it's easy to type again.
const random_concerts = 100_000

// How long the program has to finish after a signal such as SIGTERM.
const time_to_stop = 5s

// All that the view may change, which the event loop needs as one value.
data Sitting { app: App, keeper: Keeper }

// Takes over the terminal, runs the view until it ends, and then puts the terminal back.
fn run_on_screen(edit sitting: Sitting) -> ui.Ending {
  (ending, received) = terminal.full_screen(time_to_stop, screen => with ScreenIo = screen.io() {
    ui.run(
      edit sitting,
      ui.Options { uses_mouse: false },
      (edit draft, edit provider) => with ui.View = edit provider {
        view.show(edit draft.app, edit draft.keeper)
      },
    )
  })

  // If a signal stopped the program, it exits by that signal once main has returned.
  if received is some(signal) { Signals.exit_with_signal(signal) }
  ending
}

pub fn main() -> u8 {
  options = cli.read<Options>("hold-that-sneeze") catch e { return cli.report(e) }
  concert = options.concert else u32(Random.below(random_concerts))
  best_file = settings.path("HOME/.hold-that-sneeze") catch _ { none }
  var sitting = Sitting { app: App.new(concert, options.practice), keeper: Keeper.open(best_file) }
  ending = run_on_screen(edit sitting) catch e {
    sitting.keeper.save_before_leaving()
    return io.report(1, "hold-that-sneeze: can't use the terminal: {e}")
  }

  sitting.keeper.save_before_leaving()
  match ending {
    :quit => 0
    :interrupted => 130  // as a shell reports Ctrl-C
  }
}
