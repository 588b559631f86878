// Where a skip stops, and that skipping never changes an evening.
import extra/tui { Style }
import ./app { App, Phase }
import ./best_file
import ./evening { Landing }
import ./hall { Neighbor }
import ./keyboard { Press }
import ./patience { Patience }
import ./screen
import ./seat { Seat }
import ./sneeze { Move, Sneeze }

with Fs, Disk, FileInfo, FileControl = best_file.disk_with_home()

test "F stops where a tickle starts, and otherwise skips two seconds" {
  key = each("f", "F")
  var mine = Seat.new(0)
  mine.press("\r")
  mine.wait(4)
  mine.press(key)
  expect mine.state.evening.now == 10 and mine.shows("Size 44 ")
  expect mine.shows("Point of no return in 3.2s") and mine.shows("Sneeze in 4.0s")
  mine.press(key)
  expect mine.state.evening.now == 20 and mine.shows("Size 44 ")
  expect mine.shows("Point of no return in 1.2s") and mine.shows("Sneeze in 2.0s")
}

test "a sneeze that falls due in a skip lands on its own tick, at its usual cost" {
  var mine = seat.at_first_tickle(0)
  mine.wait_until(28)
  mine.press("f")
  tonight = copy mine.state.evening
  expect tonight.now == 38 and tonight.landings.map(landing => landing.tick) == [30]
  expect mine.shows("Heads turned 7")
  expect Neighbor.all.map(neighbor => Int(tonight.patience.left(neighbor)))
    == [76, 134, 140, 140, 134, 140, 146]
  mine.press("f")
  expect mine.state.evening.now == 42 and mine.shows("Size 41 ")
}

test "a skip runs down the wait between pinches, and leaves the sneeze where it was put" {
  var mine = seat.at_first_tickle(7)
  mine.press("pf")
  expect mine.state.evening.now == 20 and mine.shows("Size 56 ")
  expect mine.screen().style_of(23, " P ") == Style { reverse: true }
  mine.press("f")
  expect mine.state.evening.now == 30 and mine.shows("Sneeze in 2.4s")
  mine.wait_until(41)
  expect mine.shows("Hidden 0 of 0")
  mine.wait(1)
  expect mine.shows("Lost in the cymbals") and mine.shows("Score 112 ")
}

// Concert 0's first point of no return is on tick 26.
test "a skip stops two ticks short of the point of no return, and works again from there on" {
  start = each(10..30)
  var mine = seat.at_first_tickle(0)
  mine.wait_until(start)
  mine.press("f")
  expect mine.state.evening.now == match start {
    15..=24 => 24
    25 => 25
    else => start + 10
  }
}

test "F does nothing on the opening screen, or in a pause, where it's dim" {
  var mine = Seat.new(0)
  mine.press("fF")
  mine.wait(3)
  expect mine.shows("take your seat") and mine.state.evening.now == 0
  mine.press("\r")
  mine.wait(12)
  mine.press(" ")
  expect mine.screen().style_of(23, " F ") == Style { reverse: true, dim: true }
  expect mine.screen().style_of(23, " skip") == screen.dim
  mine.press("fF")
  mine.wait(3)
  expect mine.shows("Paused") and mine.state.evening.now == 12
}

test "a skip while the usher is on his way brings the chart, and saves nothing" {
  var mine = seat.at_first_tickle(0, best_file: best_file.path)
  mine.wait_until(300)
  expect mine.shows("The Duchess has called the usher")
  mine.press("f")
  expect mine.shows("You were shown out") and mine.shows("9 sneezes") and mine.shows("Score 44 ")
  chart = mine.screen()
  mine.press("f")
  expect mine.screen() == chart and mine.state.evening.now == 307 and Fs.changes_tried == 0
}

test "practice with skips has the same chart as without, and saves nothing" {
  var patient = seat.at_first_tickle(8, is_practice: true, best_file: best_file.path)
  while patient.state.phase is :playing { patient.wait(1) }

  var hasty = seat.at_first_tickle(8, is_practice: true, best_file: best_file.path)
  for _ in 0..11 {
    while hasty.state.evening.building is none { hasty.wait(1) }
    start = hasty.state.evening.now
    hasty.press("f")
    expect hasty.state.evening.now == start + 10
    while hasty.state.evening.building is not none { hasty.wait(1) }
  }

  hasty.wait_until(560)
  hasty.press("f")
  expect hasty.shows("17 sneezes") and hasty.shows("Practice score 44 ")
  expect hasty.screen() == patient.screen() and Fs.changes_tried == 0
}

// Plays a whole evening by a habit that may skip, beside one with the same moves on the same
// ticks and no skips. The two have to agree after every key, and on the chart.
fn check_skips(seed: u32, is_practice: Bool, habit: Str) {
  var hasty = Seat.new(seed, is_practice)
  hasty.press("\r")
  var patient = copy hasty.state
  while hasty.state.phase is :playing {
    for key in habit.chars {
      if key == 'f' {
        hasty.press("f")
        wait_out_skip(edit patient)
      } else if Move.all.first_where(move => keyboard.key_for(move) == "{key}") is some(move) {
        hasty.state.attempt(move)
        patient.attempt(move)
      } else {
        hasty.state.advance()
        patient.advance()
      }

      expect progress(hasty.state) == progress(patient)
    }
  }

  var unskipped = Seat { ..Seat.new(seed), state: patient }
  expect hasty.screen() == unskipped.screen()
}

fn progress(state: App) -> (Phase, Size, Sneeze?, List<Landing>, Patience) {
  tonight = state.evening
  (state.phase, tonight.now, tonight.building, tonight.landings, tonight.patience)
}

// Sits through as many ticks as a skip should take.
fn wait_out_skip(edit state: App) {
  ticks = if state.evening.building is some(coming) and coming.due_in > 4 {
    (coming.due_in - 6).clamp(0, 10)
  } else {
    10
  }

  was_calm = state.evening.building is none
  for _ in 0..ticks {
    state.advance()
    if was_calm and state.evening.building is not none { return }
  }
}

test "however much is skipped, the same moves make the same evening" {
  habit = each("f.", "ffff.", "pf.", "fbf.", "ggggggggf.", "f..p...f.g")
  check_skips(each(u32(0), 7), each(false, true), habit)
}

test "however much is skipped, the same moves make the same evening, for any player" (
  seed: u32,
  is_practice: Bool,
  steps: List<Press?>,
) {
  check_skips(seed, is_practice, keyboard.habit_of(steps).trim_suffix(".") + "f.")
}
