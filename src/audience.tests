import ./app { App }
import ./model
import ./screen { Screen }
import ./seat { Seat }

test "just those who heard a sneeze turn around, and they turn back after two seconds" {
  var mine = seat.at_first_tickle(each(u32(1), 2, 3, 4, 5, 6, 7, 8))
  while mine.state.evening.building is not none { mine.wait(1) }
  landing = mine.state.evening.landings[0]
  for neighbor in Neighbor.all {
    expect mine.shows("(O_O) {neighbor.title}") == landing.turned.has(neighbor)
  }

  expect mine.shows("ACHOO") != landing.turned.is_empty()
  expect mine.shows("Nobody stirs") == landing.turned.is_empty()
  mine.wait(10)
  expect not mine.shows("(O_O)") and not mine.shows("ACHOO")
}

test "a sneeze that's steered under the cymbals disturbs nobody" {
  var mine = seat.at_first_tickle(7)
  mine.press("pbg")
  expect mine.shows("hidden by the cymbals")
  while mine.state.evening.building is not none { mine.wait(1) }
  expect mine.shows("Lost in the cymbals") and mine.shows("(^_^) You") and not mine.shows("(O_O)")
  expect mine.shows("Hidden 1 of 1   Heads turned 0")
}

test "a neighbor who keeps being disturbed stays cross" {
  var mine = seat.at_first_tickle(7)
  while mine.state.evening.times_turned(:date) < 3 { mine.state.advance() }
  mine.wait(10)
  expect mine.shows("(¬_¬) Your date")
}

// Each neighbor's column and row on the screen.
const places: [(Neighbor, Int, Int); 7] = [
  (:critic, 4, 18),
  (:duchess, 34, 18),
  (:student, 49, 18),
  (:colonel, 4, 19),
  (:date, 49, 19),
  (:bishop, 19, 20),
  (:dentist, 64, 20),
]

fn check_audience(state: App, seen: Screen) {
  tonight = state.evening
  landed = model.landed(tonight)
  fresh = landed.filter(outcome => tonight.now < outcome.tick + 10).last()
  for (neighbor, column, row) in places {
    (face, style) = if fresh is some(outcome) and outcome.turned.has(neighbor) {
      ("(O_O)", screen.red)
    } else if landed.count(outcome => outcome.turned.has(neighbor)) >= 3 {
      ("(¬_¬)", Style { color: :yellow })
    } else {
      ("(-_-)", screen.dim)
    }

    expect seen.style_of(row, "{face} {neighbor.title}") == style
    expect seen.cells[row][column].glyph == '('
  }

  your_face = match (tonight.building, fresh) {
    (some(coming), _) if coming.due_in <= 4 => "(>O<)"
    (some(coming), _) if coming.pinch_wait > 0 => "(>x<)"
    (some(_), _) => "(o~o)"
    (none, some(outcome)) if outcome.turned.is_empty() => "(^_^)"
    (none, some(_)) => "(;_;)"
    (none, none) => "(._.)"
  }

  expect seen.style_of(19, "{your_face} You") == screen.bold and seen.cells[19][34].glyph == '('
  if fresh is some(outcome) { check_reaction(outcome, seen) }
}

// Only somebody who heard the sneeze reacts to it.
fn check_reaction(outcome: model.Outcome, seen: Screen) {
  line = seen.lines[22].trim()
  sound = "ACH{"O".repeat((outcome.size - 24) / 8)}!"
  expect seen.style_of(22, line) == outcome.style()
  if outcome.turned.is_empty() {
    expect line == "({sound.lower_ascii()}) Lost in the {outcome.source}. Nobody stirs."
  } else {
    expect line.starts_with("{sound} ")
      and outcome.turned.any(witness => line.contains(witness.name))
  }
}

test "every face is right all evening" { seat.watch(7, each(seat.habits), 1000, check_audience) }
