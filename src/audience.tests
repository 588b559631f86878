import ./seat { Seat }

test "just those who heard a sneeze turn around, and they turn back after two seconds" {
  var mine = seat.at_first_tickle(each(u32(1), 2, 3, 4, 5, 6, 7, 8))
  while mine.state.evening.building is not none { mine.wait(1) }
  landing = mine.state.evening.landings[0]
  for neighbor in Neighbor.all {
    expect mine.shows("(O_O) {neighbor.title}") == landing.turned.has(neighbor)
  }

  expect mine.shows("ACHOO") != landing.turned.is_empty()
  expect mine.shows("Nobody stirs") == landing.turned.is_empty()
  mine.wait(10)
  expect not mine.shows("(O_O)") and not mine.shows("ACHOO")
}

test "a sneeze that's steered under the cymbals disturbs nobody" {
  var mine = seat.at_first_tickle(7)
  mine.press("pbg")
  expect mine.shows("hidden by the cymbals")
  while mine.state.evening.building is not none { mine.wait(1) }
  expect mine.shows("Lost in the cymbals") and mine.shows("(^_^) You") and not mine.shows("(O_O)")
  expect mine.shows("Hidden 1 of 1   Heads turned 0")
}

test "a neighbor who keeps being disturbed stays cross" {
  var mine = seat.at_first_tickle(7)
  while mine.state.evening.times_turned(:date) < 3 { mine.state.advance() }
  mine.wait(10)
  expect mine.shows("(¬_¬) Your date")
}
