// These tests run the whole program in terminal windows, on a simulated machine whose files they
// change while it runs.
import extra/tui
import server/scenarios { HostProcess }
import ./main

const best_file = "/home/ada/.hold-that-sneeze"

// The keys of the good evening, and their ticks. In concert 7, it scores 1007.
const good_keys: List<(Text, List<Int>)> = [
  ("p", [15, 61, 106, 187, 192, 287, 367, 372, 377, 460]),
  ("b", [193, 425, 426]),
  ("g", [194, 288, 334, 378, 427]),
]

// Runs a scene in which the best score's file starts with these contents.
fn at_home(contents: Str, scene: fn()) {
  scenarios.run(main.main, autostart: false, settings: ["HOME=/home/ada"], () => {
    scenarios.write_file(best_file, contents)
    scene()
  })
}

data Window { process: HostProcess }

// Starts concert 7, and waits for the opening screen.
fn open(options: Str = "") -> Window {
  process = scenarios.start_command("--concert 7 {options}", has_terminal: true)
  scenarios.wait(1s)
  Window { process }
}

fn Window.shows(self, text: Str) -> Bool {
  var pane = tui.Pane.new(80, 24, 0)
  _ = pane.push(@process.terminal_output().bytes)
  pane.frame(0).text().contains(text)
}

// Plays from the opening screen to the chart.
fn Window.play_good_evening(self) {
  @process.type_text("\r")
  scenarios.wait(100ms)
  for tick in 0..=460 {
    for (key, ticks) in good_keys {
      if ticks.has(tick) { @process.type_text(key) }
    }

    scenarios.wait(200ms)
  }

  scenarios.wait(1m)
  expect @shows("That was concert 7.") and @shows("Score 1007")
}

test "with a file that isn't understood, both screens say so" with scenarios {
  at_home("banana", () => {
    warning = "Scores can't be saved: ~/.hold-that-sneeze isn't understood"
    mine = open()
    expect mine.shows("take your seat") and mine.shows(warning)
    mine.play_good_evening()
    expect mine.shows(warning)
  })
}
