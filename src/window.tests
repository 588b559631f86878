// These tests run the whole program on a simulated machine, mostly in terminal windows, and change
// its files while it runs.
import file_details
import io
import tasks
import unix { SignalKind }
import extra/tui
import server/scenarios { HostProcess }
import ./app { App }
import ./best_file { record }
import ./keyboard
import ./main
import ./sneeze { Move }

// The moves of the good evening, and their ticks. In concert 7, it scores 1007.
const good_moves: List<(Move, List<Int>)> = [
  (:pinch, [15, 61, 106, 187, 192, 287, 367, 372, 377, 460]),
  (:breathe, [193, 425, 426]),
  (:glance, [194, 288, 334, 378, 427]),
]

// Runs a scene in which the best score's file starts with these contents.
fn at_home(contents: Str, scene: fn()) {
  scenarios.run(main.main, autostart: false, settings: ["HOME={best_file.home.display()}"], () => {
    on_machine(() => best_file.write(contents))
    scene()
  })
}

// Runs `action` where the program runs, so that it has the same disk.
fn on_machine<R>(action: fn() -> R) -> R { scenarios.main_host().run_function(action) }

fn holds(contents: Str) -> Bool { on_machine(() => best_file.holds(contents)) }

fn set_mode(mode: Int) { on_machine(() => file_details.chmod(best_file.path, mode)) }

// Plays another window, which holds the file for five minutes before it saves these contents.
fn stall_in_saving(contents: Str) {
  on_machine(() => {
    io.update(best_file.path, _ => {
      _ = tasks.sleep(5m)
      copy contents.bytes
    }) catch e {
      panic("{e}")
    }
  })
}

data Window { process: HostProcess }

// Starts concert 7, and waits for the opening screen.
fn open(options: Str = "") -> Window {
  process = scenarios.start_command("--concert 7 {options}", has_terminal: true)
  scenarios.wait(1s)
  Window { process }
}

fn Window.shows(self, text: Str) -> Bool {
  var pane = tui.Pane.new(80, 24, 0)
  _ = pane.push(@process.terminal_output().bytes)
  pane.frame(0).text().contains(text)
}

// Starts a concert with Enter, and plays it as far as the chart. Frames are slow to simulate, so
// this skips all that it can, and follows along in a game of its own to know when.
fn Window.play(self, concert: u32, moves: [(Move, List<Int>)]) {
  var game = App.new(concert, false), keys = ""
  game.play()
  @process.type_text("\r")
  scenarios.wait(100ms)
  while game.phase is :playing {
    now = game.evening.now
    for (move, ticks) in moves {
      if not ticks.has(now) { continue }
      game.attempt(move)
      keys.add(keyboard.key_for(move))
    }

    var skipped = game
    skipped.skip()
    misses_move = moves.any(((_, ticks)) => ticks.any(tick => now < tick < skipped.evening.now))
    if game.can_skip() and not misses_move {
      game = skipped
      keys.add("f")
    } else {
      // Keys are typed halfway through a tick, so that a small delay can't put them on another.
      restarts_beat = not keys.is_empty() and game.evening.building?.no_return_in() == 2
      game.advance()
      @process.type_text(replace(edit keys, ""))
      scenarios.wait(if restarts_beat { 300ms } else { 200ms })
    }
  }

  @process.type_text(keys)
}

fn Window.play_good_evening(self) {
  @play(7, good_moves)
  scenarios.wait(3s)
  expect @shows("Score 1007")
}

table Way | exit_code: Int {
  q       | 0
  ctrl_c  | 130
  hangup  | 129
  sigterm | 143
}

fn Window.leave(self, way: Way) {
  match way {
    :q => @process.type_text("q")
    :ctrl_c => @process.type_text("\x03")
    :hangup => @process.signal(:hup)
    :sigterm => @process.signal(:term)
  }
}

// Returns the exit code, and what was printed once the terminal had been put back.
fn Window.ending(self) -> (Int?, List<Text>) {
  exit_code = @process.wait_for_exit(5s)
  var pane = tui.Pane.new(200, 24, 0)
  _ = pane.push(@process.terminal_output().bytes)
  (exit_code, pane.frame(0).text().trim().lines().map(line => "{line}"))
}

test "--help names the options, even with no terminal" with scenarios {
  scenarios.run(main.main, autostart: false, () => {
    help = scenarios.run_command("--help")
    expect help.exit_code == 0
    expect help.stdout.contains("--concert NUMBER") and help.stdout.contains("--practice")
  })
}

test "a command line that makes no sense gets one line on standard error" with scenarios {
  scenarios.run(main.main, autostart: false, () => {
    refused = scenarios.run_command(each("--concert", "--loud", "7"))
    expect refused.exit_code == 2 and refused.stdout == "" and refused.stderr.lines().size == 1
  })
}

test "with a file that isn't understood, both screens say so" with scenarios {
  at_home("banana", () => {
    warning = "Scores can't be saved: ~/.hold-that-sneeze isn't understood"
    mine = open()
    expect mine.shows("take your seat") and mine.shows(warning)
    mine.play_good_evening()
    expect mine.shows(warning)
  })
}

test "a best that's kept behind a link is saved there, and the link stays" with scenarios {
  at_home(record(900, 1), () => {
    target: Path = "{best_file.home}/scores"
    on_machine(() => {
      io.rename(best_file.path, target)
      file_details.make_symlink(target, best_file.path)
    })

    mine = open()
    expect mine.shows("Best 900 (concert 1)")
    mine.play_good_evening()
    expect mine.shows("Score 1007   A new best!   Best 1007 (concert 7)")
    expect on_machine(() => file_details.link_target(best_file.path)) == target.display().bytes
    expect scenarios.read_file(target.display()) == `{"score":1007,"concert":7}`
  })
}

test "a score that another window held up is saved as I leave, if it beats theirs" with scenarios {
  at_home(record(900, 3), () => {
    theirs = each(950, 1007, 1114)
    mine = open()
    _ = tasks.all(() => mine.play_good_evening(), () => stall_in_saving(record(theirs, 4)))
    expect mine.shows("Scores can't be saved: ~/.hold-that-sneeze is busy")
    expect not mine.shows("new best")
    mine.leave(:q)
    expect mine.ending() == (0, [])
    expect holds(if theirs == 950 { record(1007, 7) } else { record(theirs, 4) })
  })
}

test "a score that couldn't be written is saved at the next chart, even the usher's"
    with scenarios {
  at_home(record(900, 4294967295), () => {
    set_mode(0o444)
    mine = open()
    expect mine.shows("Best 900 (concert 4294967295)") and not mine.shows("can't be saved")
    mine.play_good_evening()
    expect mine.shows("Score 1007   Best 900 (concert 4294967295)")
    expect mine.shows("Scores can't be saved: ~/.hold-that-sneeze can't be written")

    set_mode(0o644)
    mine.play(8, [])
    scenarios.wait(1s)
    expect mine.shows("You were shown out") and mine.shows("That was concert 8.")
    expect mine.shows("Best 1007 (concert 7)") and holds(record(1007, 7))
    expect not mine.shows("can't be saved") and not mine.shows("new best")
  })
}

fn lost(reason: Str) -> Text {
  "hold-that-sneeze: your score of 1007 (concert 7) wasn't saved: ~/.hold-that-sneeze {reason}"
}

test "the line about a lost score has the latest reason" with scenarios {
  at_home(record(900, 3), () => {
    set_mode(0o444)
    mine = open()
    mine.play_good_evening()
    expect mine.shows("can't be written")
    set_mode(0o644)
    on_machine(() => best_file.write(""))
    mine.leave(:q)
    expect mine.ending() == (0, [lost("isn't understood")]) and holds("")
  })
}

test "with no home folder, I'm told as I leave that my score is lost" with scenarios {
  scenarios.run(main.main, autostart: false, settings: ["HOME="], () => {
    mine = open()
    mine.play_good_evening()
    mine.leave(:q)
    line = "hold-that-sneeze: your score of 1007 (concert 7) wasn't saved: no home folder is set"
    expect mine.ending() == (0, [line])
  })
}

test "however I leave any screen, my score is saved, or I'm told that it's lost" with scenarios {
  set_time_limit(120s)
  at_home("banana", () => {
    mine = open()
    mine.play_good_evening()
    mine.process.type_text(each("", "r", "\r "))
    scenarios.wait(1100ms)
    is_mended = each(true, false)
    if is_mended { scenarios.remove_file(best_file.path.display()) }
    way = each(Way.all)
    mine.leave(way)
    if is_mended {
      expect mine.ending() == (way.exit_code, []) and holds(record(1007, 7))
    } else {
      expect mine.ending() == (way.exit_code, [lost("isn't understood")]) and holds("banana")
    }
  })
}

test "leaving while the chart waits for the file loses nothing, even if I insist" with scenarios {
  at_home(record(900, 3), () => {
    way = each(Way.all)
    mine = open()
    _ = tasks.all(
      () => {
        mine.play(7, good_moves)
        scenarios.wait(1500ms)
        mine.leave(way)
        scenarios.wait(1s)
        for signal in [SignalKind.int, :hup, :term] { mine.process.signal(signal) }
        expect mine.ending() == (way.exit_code, [lost("is busy")])
      },
      () => stall_in_saving(record(950, 4)),
    )
  })
}

test "with no score waiting, or one that's been matched, I leave in silence" with scenarios {
  was_beaten = each(true, false)
  at_home(record(if was_beaten { 1114 } else { 900 }, 3), () => {
    theirs = record(if was_beaten { 1114 } else { 1007 }, 4)
    mine = open()
    _ = tasks.all(
      () => {
        mine.play_good_evening()
        on_machine(() => best_file.write(theirs))
        mine.leave(:q)

        // The file is still held, so a try at saving would take two seconds.
        expect mine.process.wait_for_exit(100ms) == 0
        expect mine.ending() == (0, []) and holds(theirs)
      },
      () => stall_in_saving(theirs),
    )
  })
}
