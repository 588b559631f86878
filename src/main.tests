// These tests run the real main on a fake terminal. Time is simulated, so waiting takes no time.
import sockets { FakeSignals }
import system { FakeDisk, FakeEnv, FakeLog, FakeStdin, FakeStdout }
import unix { FakeTerminal }
import ./best_file { record }
import ./keyboard
import ./player

with Env = FakeEnv.new(),
  Fs, Disk, FileInfo, FileControl = FakeDisk.new(),
  Log = FakeLog.new(),
  Signals = FakeSignals.new(),
  Stdin = FakeStdin { input: [], stays_open: true },
  Stdout, Console = FakeStdout.new(),
  Terminal = FakeTerminal.new()

test "q quits, and the terminal is put back" {
  // If the q were lost, the program would rightly keep running.
  run_as_written()
  Stdin.after(1s, "\r")
  Stdin.after(4s, "q")
  expect main() == 0 and Terminal.mode is :normal
  expect Stdout.out.contains("Point of no return")
}

test "a whole concert ends with its chart" {
  run_as_written()
  Env.arguments = ["--concert", "7"] + each([], ["--practice"])
  Stdin.after(1s, "\r")
  Stdin.after(3500ms, "pbg")
  Stdin.after(3m, "q")
  expect main() == 0
  expect Stdout.out.contains("Lost in the cymbals") and Stdout.out.contains("That was concert 7.")
}

test "a whole concert saves its score in the home folder, unless it's practice" {
  run_as_written()
  is_practice = each(false, true)
  Env.arguments = if is_practice { ["--concert", "7", "--practice"] } else { ["--concert", "7"] }
  Env.vars["HOME"] = best_file.home.display()
  io.make_folders(best_file.home)
  Stdin.after(1s, "\r")
  for tick, move in player.keys_for(7) {
    Stdin.after(1100ms + 200ms * tick, keyboard.key_for(move))
  }

  Stdin.after(3m, "q")
  expect main() == 0
  if is_practice {
    expect Fs.files.is_empty()
  } else {
    expect Fs.files.keys() == [best_file.path.display()]
    expect best_file.holds(record(player.play_well(7).score(), 7))
  }
}

test "the opening screen has the best score, if the file is understood" {
  run_as_written()
  is_understood = each(false, true)
  Env.vars["HOME"] = best_file.home.display()
  best_file.write(if is_understood { record(900, 12) } else { "banana" })
  changes = Fs.changes_tried
  Stdin.after(1s, "q")
  expect main() == 0 and Stdout.out.contains("take your seat")
  expect Stdout.out.contains("Best 900 (concert 12)") == is_understood
  expect not Stdout.out.contains("No best") and Fs.changes_tried == changes
}

test "the opening screen warns of what reading the file shows, and leaving it does nothing" {
  run_as_written()
  Env.vars["HOME"] = best_file.home.display()
  io.make_folders(best_file.home)
  (_, line) = each(
    ({ _ = Env.vars.swap_remove("HOME") }, "Scores can't be saved: no home folder is set"),
    ({ Env.vars["HOME"] = "" }, "Scores can't be saved: no home folder is set"),
    (io.make_folders(best_file.path), "Scores can't be saved: ~/.hold-that-sneeze can't be read"),
    ({}, "No best score yet"),
  )
  Env.arguments = each([], ["--practice"])
  changes = Fs.changes_tried
  Stdin.after(1s, "q")
  expect main() == 0 and Stdout.out.contains(line)
  expect Stdout.out.contains("can't be saved") != Stdout.out.contains("No best")
  expect Log.lines.is_empty() and Fs.changes_tried == changes
}

test "with no number, the concert is a random one" {
  run_as_written()
  Random.below.answer_next(54321)
  Stdin.after(1s, "\r")
  Stdin.after(3m, "\x0c")  // Only changed cells are sent, so Ctrl-L asks for the line in one piece.
  Stdin.after(4m, "q")
  expect main() == 0 and Stdout.out.contains("That was concert 54321.")
}

test "a concert number that's out of range is refused" {
  run_as_written()
  Env.arguments = ["--concert", each("-1", "4294967296", "adagio")]
  expect main() == 2
}

test "Ctrl-C isn't a success" {
  run_as_written()
  Stdin.after(1s, "\x03")
  expect main() == 130
}

test "the terminal is put back after SIGTERM" {
  run_as_written()  // If the signal were lost, the program would rightly keep running.
  Signals.after(1s, :term)
  _ = main()
  expect Terminal.mode is :normal and Signals.exit_signal == :term
}

test "it says so if there's no terminal" {
  Terminal.attached = false
  expect main() == 1 and Log.lines.any(line => line.contains("can't use the terminal"))
}
