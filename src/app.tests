// Skipping never changes an evening.
import ./best_file
import ./evening { Landing }
import ./keyboard { Press }
import ./patience { Patience }
import ./seat { Seat }
import ./sneeze { Sneeze }

with Fs, Disk, FileInfo, FileControl = best_file.disk_with_home()

test "a skip while the usher is on his way brings the chart, and saves nothing" {
  var mine = seat.at_first_tickle(0, best_file: best_file.path)
  mine.wait_until(300)
  expect mine.shows("The Duchess has called the usher")
  mine.press("f")
  expect mine.shows("You were shown out") and mine.shows("9 sneezes") and mine.shows("Score 44 ")
  chart = mine.screen()
  mine.press("f")
  expect mine.screen() == chart and mine.state.evening.now == 307 and Fs.changes_tried == 0
}

test "practice with skips has the same chart as without, and saves nothing" {
  var patient = seat.at_first_tickle(8, is_practice: true, best_file: best_file.path)
  while patient.state.phase is :playing { patient.wait(1) }

  var hasty = seat.at_first_tickle(8, is_practice: true, best_file: best_file.path)
  for _ in 0..11 {
    while hasty.state.evening.building is none { hasty.wait(1) }
    start = hasty.state.evening.now
    hasty.press("f")
    expect hasty.state.evening.now == start + 10
    while hasty.state.evening.building is not none { hasty.wait(1) }
  }

  hasty.wait_until(560)
  hasty.press("f")
  expect hasty.shows("17 sneezes") and hasty.shows("Practice score 44 ")
  expect hasty.screen() == patient.screen() and Fs.changes_tried == 0
}

// Plays a whole evening by a habit that may skip, beside one with the same moves on the same
// ticks and no skips. The two have to agree after every key, and on the chart.
fn check_skips(seed: u32, is_practice: Bool, habit: Str) {
  var hasty = Seat.new(seed, is_practice)
  hasty.press("\r")
  var patient = copy hasty.state
  while hasty.state.phase is :playing {
    for key in habit.chars {
      if key == 'f' {
        hasty.press("f")
        wait_out_skip(edit patient)
      } else if Move.all.first_where(move => keyboard.key_for(move) == "{key}") is some(move) {
        hasty.state.attempt(move)
        patient.attempt(move)
      } else {
        hasty.state.advance()
        patient.advance()
      }

      expect progress(hasty.state) == progress(patient)
    }
  }

  var unskipped = Seat { ..Seat.new(seed), state: patient }
  expect hasty.screen() == unskipped.screen()
}

fn progress(state: App) -> (Phase, Size, Sneeze?, List<Landing>, Patience) {
  tonight = state.evening
  (state.phase, tonight.now, tonight.building, tonight.landings, tonight.patience)
}

// Sits through as many ticks as a skip should take.
fn wait_out_skip(edit state: App) {
  ticks = if state.evening.building is some(coming) and coming.due_in > 4 {
    (coming.due_in - 6).clamp(0, 10)
  } else {
    10
  }

  was_calm = state.evening.building is none
  for _ in 0..ticks {
    state.advance()
    if was_calm and state.evening.building is not none { return }
  }
}

test "however much is skipped, the same moves make the same evening" {
  habit = each("f.", "ffff.", "pf.", "fbf.", "ggggggggf.", "f..p...f.g")
  check_skips(each(u32(0), 7), each(false, true), habit)
}

test "however much is skipped, the same moves make the same evening, for any player" (
  seed: u32,
  is_practice: Bool,
  steps: List<Press?>,
) {
  check_skips(seed, is_practice, keyboard.habit_of(steps).trim_suffix(".") + "f.")
}
