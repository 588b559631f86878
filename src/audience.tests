import ./app { App }
import ./keyboard { Press }
import ./model
import ./screen { Cell, Screen }
import ./seat { Seat }

test "just those who heard a sneeze turn around, and they turn back after two seconds" {
  var mine = seat.at_first_tickle(each(u32(1), 2, 3, 4, 5, 6, 7, 8))
  while mine.state.evening.building is not none { mine.wait(1) }
  landing = mine.state.evening.landings[0]
  for neighbor in Neighbor.all {
    expect mine.shows("(O_O) {neighbor.title}") == landing.turned.has(neighbor)
  }

  expect mine.shows("ACHOO") != landing.turned.is_empty()
  expect mine.shows("Nobody stirs") == landing.turned.is_empty()
  mine.wait(10)
  expect not mine.shows("(O_O)") and not mine.shows("ACHOO")
}

test "a sneeze that's steered under the cymbals disturbs nobody" {
  var mine = seat.at_first_tickle(7)
  mine.press("pbg")
  expect mine.shows("hidden by the cymbals")
  while mine.state.evening.building is not none { mine.wait(1) }
  expect mine.shows("Lost in the cymbals") and mine.shows("(^_^) You") and not mine.shows("(O_O)")
  expect mine.shows("Hidden 1 of 1   Heads turned 0")
}

test "a face gets crosser as patience falls" {
  (music, duchess, date) = each(
    (64, "(-_-)", "(-_-)"),
    (63, "(¬_¬)", "(-_-)"),
    (41, "(¬_¬)", "(-_-)"),
    (40, "(¬_¬)", "(¬_¬)"),
    (37, "(¬_¬)", "(¬_¬)"),
    (36, "(ò_ó)", "(¬_¬)"),
    (11, "(ò_ó)", "(¬_¬)"),
    (10, "(>_<)", "(¬_¬)"),
  )

  // Each loses 90 less the music, but only the duchess is touchy.
  worn = Patience.new(1).after(96, music)
  expect (resting_face(worn, :duchess).0, resting_face(worn, :date).0) == (duchess, date)
}

test "the forecast of what a sneeze costs and earns follows each key" {
  var mine = seat.at_first_tickle(5)
  mine.press("p")
  expect mine.shows("Size 54 ") and mine.shows("music 42") and mine.shows("This sneeze +0 ")
  expect mine.screen().lines[18..21].map(line => line.words().list().join(" ")) == [
    "(-_-) Critic 150 (-_-) Duchess 150 -6 (-_-) Student 150",
    "(-_-) Colonel 150 (>x<) You (-_-) Your date 150 -6",
    "(-_-) Bishop* 80 (-_-) Dentist 150",
  ]

  mine.press("b")
  expect mine.shows("Size 60 ") and mine.shows("by the horns") and mine.shows("This sneeze +60 ")
  expect not mine.shows(" -6")
  mine.press("bg")
  expect mine.shows("Size 66 ") and mine.shows("by the horns") and mine.shows("This sneeze +66 ")
  while mine.state.evening.building is not none { mine.wait(1) }
  expect mine.shows("Score 66 ") and not mine.shows("This sneeze")
}

test "in practice, a neighbor at 0 gets patience back" {
  var mine = seat.at_first_tickle(8, is_practice: true)
  while mine.state.evening.landings.size < 13 or mine.state.evening.building is none {
    mine.wait(1)
  }

  expect mine.shows("(>_<) Duchess* 0 +5") and mine.shows("This sneeze +44 ")
  while mine.state.evening.building is not none { mine.wait(1) }
  expect mine.shows("(ò_ó) Duchess* 5 ")
}

// Each neighbor's column and row on the screen.
const places: [(Neighbor, Int, Int); 7] = [
  (:critic, 1, 18),
  (:duchess, 26, 18),
  (:student, 49, 18),
  (:colonel, 1, 19),
  (:date, 49, 19),
  (:bishop, 13, 20),
  (:dentist, 58, 20),
]

fn check_audience(state: App, seen: Screen) {
  tonight = state.evening
  landed = model.landed(tonight)
  fresh = landed.filter(outcome => tonight.now < outcome.tick + 10).last()
  start = model.patience_at_start(state.seed)
  left = model.patience_after(state.seed, landed)
  ahead = model.patience_ahead(state.seed, tonight)
  for index, (neighbor, column, row) in places {
    (face, style) = if fresh is some(outcome) and outcome.turned.has(neighbor) {
      ("(O_O)", screen.red)
    } else if left[index] == 0 {
      ("(>_<)", screen.red)
    } else if 3 * left[index] <= start[index] {
      ("(ò_ó)", Style { color: :red })
    } else if 3 * left[index] <= 2 * start[index] {
      ("(¬_¬)", Style { color: :yellow })
    } else {
      ("(-_-)", screen.dim)
    }

    expect seen.style_of(row, "{face} {neighbor.title}") == style
    name = neighbor.title + if start[index] == 80 { "*" } else { "" }
    check_seat(seen.cells[row][column..], "{face} {name} {left[index]}", ahead[index] - left[index])
  }

  your_face = match (tonight.building, fresh) {
    (some(coming), _) if coming.due_in <= 4 => "(>O<)"
    (some(coming), _) if coming.pinch_wait > 0 => "(>x<)"
    (some(_), _) => "(o~o)"
    (none, some(outcome)) if outcome.turned.is_empty() => "(^_^)"
    (none, some(_)) => "(;_;)"
    (none, none) => "(._.)"
  }

  expect seen.style_of(19, "{your_face} You") == screen.bold and seen.cells[19][26].glyph == '('
  if fresh is some(outcome) { check_reaction(outcome, seen) }
}

// The forecast change comes after the figure, and then there's a gap.
fn check_seat(cells: [Cell], label: Str, change: Int) {
  forecast = if change == 0 { "" } else if change < 0 { " {change}" } else { " +{change}" }
  expected = "{label}{forecast} ".char_list()
  expect cells[..expected.size].map(cell => cell.glyph) == expected
  if change == 0 {
    expect cells[expected.size].glyph == ' '
  } else {
    expect cells[expected.size - 2].style == if change < 0 { screen.red } else { screen.green }
  }
}

// Only somebody who heard the sneeze reacts to it.
fn check_reaction(outcome: model.Outcome, seen: Screen) {
  line = seen.lines[22].trim()
  sound = "ACH{"O".repeat((outcome.size - 24) / 8)}!"
  expect seen.style_of(22, line) == outcome.style()
  if outcome.turned.is_empty() {
    expect line == "({sound.lower_ascii()}) Lost in the {outcome.source}. Nobody stirs."
  } else {
    expect line.starts_with("{sound} ")
      and outcome.turned.any(witness => line.contains(witness.name))
  }
}

test "every face and figure is right all evening" {
  seat.watch(7, each(keyboard.habits), 1000, check_audience)
}

test "every face and figure is right for any player" (seed: u32, steps: List<Press?>) {
  seat.watch(seed, keyboard.habit_of(steps), 60, check_audience)
}
