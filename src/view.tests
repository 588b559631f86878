import ./seat { Seat }

test "the concert waits for Enter" {
  var mine = Seat.new(1)
  mine.wait(20)
  expect mine.shows("take your seat") and mine.state.evening.now == 0
  mine.press("\r")
  mine.wait(3)
  expect mine.shows("II. Adagio") and mine.shows("calm") and mine.state.evening.now == 3
}

test "each key does what the screen advertises" {
  (keys, label, shift, growth) = each(
    ("pP", "pinch +2.0s size+8", 10, 8),
    ("bB", "breathe +0.6s size+6", 3, 6),
    ("gG", "glance -0.4s", -2, 0),
  )
  arrow = if shift == 10 { "\x1b[A" } else if shift == 3 { "\x1b[C" } else { "\x1b[D" }
  var mine = seat.at_first_tickle(1)
  before = mine.state.evening.building else panic("no tickle")
  expect mine.shows(label)

  mine.press(each(keys[..1], keys[1..], arrow))
  expect mine.shows("Size {before.size + growth} ")
  expect mine.shows("Sneeze in {paint.seconds(before.due_in + shift)}")
}

test "a move that's refused says why" {
  (keys, reason) =
    each(("pp", "still pinching"), ("bbbbbbbbbbbbbbb", "too big"), ("gggggggggg", "any sooner"))
  var mine = seat.at_first_tickle(1)
  mine.press(keys)
  expect mine.shows(reason)
}

test "the point of no return is counted down, and then it's too late" {
  var mine = seat.at_first_tickle(1)
  while not mine.shows("Point of no return in 0.2s") {
    expect mine.shows("Point of no return in")
    mine.wait(1)
  }

  mine.wait(1)
  mine.press("p")
  expect mine.shows("NO RETURN") and mine.shows("Too late") and mine.shows("Sneeze in 0.8s")
}

test "nothing moves during a pause" {
  var mine = seat.at_first_tickle(1)
  before = mine.state.evening.forecast()
  mine.press(" pbg")
  mine.wait(50)
  expect mine.shows("Paused") and mine.state.evening.now == 10
  expect mine.state.evening.forecast() == before

  mine.press(" ")
  mine.wait(1)
  expect mine.state.evening.now == 11
}

test "a window that's too small pauses the concert" {
  var mine = seat.at_first_tickle(1)
  mine.session.resize(each((79, 24), (80, 23), (1, 1), (0, 0)))
  _ = mine.look()  // The real event loop redraws as soon as the size changes.
  mine.wait(50)
  mine.session.resize((200, 60))
  expect mine.shows("Paused") and mine.state.evening.now == 10
}

test "Enter starts another concert once this one is over" {
  var mine = seat.at_first_tickle(u32.max_value())
  while mine.state.phase is :playing { mine.state.advance() }
  mine.press("pbg ")
  expect mine.shows("another concert")
  mine.press("\r")
  expect mine.state.seed == 0 and mine.shows("Hidden 0 of 0")
}
