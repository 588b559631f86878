import ./keyboard { Press }
import ./model { Outcome }
import ./screen { Screen }
import ./seat

fn check_nose(state: App, seen: Screen) {
  tonight = state.evening
  if model.coming(tonight) is some(outcome) {
    check_countdown(seen, outcome, outcome.tick - tonight.now)
    check_gauge(seen, outcome)
  } else if tonight.is_practice or not model.patience_ahead(state.seed, tonight).has(0) {
    expect seen.lines[15..17] == [" Your nose is calm. For now.", ""]
  } else {
    expect seen.lines[15].contains("has called the usher") and seen.lines[17] == ""
  }

  check_keys(seen, state)
  check_skip_key(seen, state)
}

fn check_countdown(seen: Screen, outcome: Outcome, due_in: Int) {
  warning = match due_in {
    1 => "NO RETURN! Ah-ah-ah-ah..."
    2 => "NO RETURN! Ah-ah-ah..."
    3 => "NO RETURN! Ah-ah..."
    4 => "NO RETURN! Ah..."
    else => "Point of no return in {model.tenths(due_in - 4)}"
  }

  forecast = match outcome.turned.size {
    0 => "hidden by the {outcome.source}"
    else => "{outcome.turned.size} heads will turn"
  }

  expect seen.lines[15] == " {warning.pad_end(31)}Sneeze in {model.tenths(due_in)}: {forecast}"
  expect seen.style_of(15, warning) == screen.magenta
  expect seen.style_of(15, forecast) == outcome.style()
}

fn check_gauge(seen: Screen, outcome: Outcome) {
  filled = "■".repeat((outcome.size + 3) / 4)
  empty = "·".repeat((96 - outcome.size) / 4)
  expect seen.lines[16]
    == " Size {outcome.size} {filled}{empty} limit 96     "
      + "Next seat {outcome.at_next_seat}, music {outcome.music}"

  // It turns red once there's no room for even a breath.
  is_full = outcome.size > 90
  expect (seen.style_of(16, filled) == screen.red) == is_full
  expect seen.style_of(16, "limit 96") == if is_full { screen.red } else { screen.dim }
}

// A key is lit exactly if pressing it would move the sneeze.
fn check_keys(seen: Screen, state: App) {
  expect seen.lines[23]
    == "  P  pinch +2.0s size+8    B  breathe +0.6s size+6    G  glance -0.4s    F  skip"
  for (move, key) in [(Move.pinch, " P "), (:breathe, " B "), (:glance, " G ")] {
    var trial = state
    trial.attempt(move)
    is_useless = trial.evening.building == state.evening.building
    expect seen.style_of(23, key) == Style { reverse: true, dim: is_useless }
    expect seen.style_of(23, move.name) == Style { dim: is_useless }
  }
}

// F is lit exactly if pressing it would move the music on.
fn check_skip_key(seen: Screen, state: App) {
  var trial = state
  trial.skip()
  is_useless = trial.evening.now == state.evening.now
  expect seen.style_of(23, " F ") == Style { reverse: true, dim: is_useless }
  expect seen.style_of(23, " skip") == Style { dim: is_useless }
}

test "the forecast, the gauge and the keys are right all evening" {
  seat.watch(7, each(keyboard.habits), 1000, check_nose)
}

test "the forecast, the gauge and the keys are right for any player" (
  seed: u32,
  steps: List<Press?>,
) {
  seat.watch(seed, keyboard.habit_of(steps), 60, check_nose)
}

test "the keys are right for any player who pauses and resumes on every tick of a tickle" (
  seed: u32,
  steps: List<Press?>,
) {
  seat.watch(seed, keyboard.habit_of(steps).replace(".", "  .") + "f", 40, check_nose)
}

fn lit_keys(seen: Screen) -> Text {
  ["P", "B", "G", "F"]
    .filter(key => seen.style_of(23, " {key} ") == Style { reverse: true })
    .join("")
}

test "all four keys are dim in a pause, and those that would work are lit after it" {
  (tick, lit) = each((12, "PBGF"), (24, "PB"))
  var mine = seat.at_first_tickle(0)
  mine.wait_until(tick)
  mine.press(" ")
  expect lit_keys(mine.screen()) == ""
  mine.press(" ")
  expect lit_keys(mine.screen()) == lit
}
