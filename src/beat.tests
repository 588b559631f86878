// The beat, by the clock: what keeps it steady, and the keys that start it afresh so that the
// notice of the point of no return is a full 0.4 s.
import ./keyboard { Press }
import ./seat { Seat }

test "a stall costs one tick, so the point of no return can't go by unseen" {
  var mine = seat.at_first_tickle(1)
  mine.session.advance(1m)
  for _ in 0..5 { _ = mine.look() }
  expect mine.state.evening.now == 11
}

test "a key that's held for a tickle's first second lets the usual five ticks pass" {
  var mine = seat.at_first_tickle(1)
  keys = each("p", "b", "g", "\r", "x")
  for _ in 0..20 {
    mine.session.advance(50ms)
    mine.press(keys)
  }

  expect mine.state.evening.now == 15
}

test "after a skip that leaves more than 0.4 s of notice, the music keeps its beat" {
  var mine = seat.at_first_tickle(0)
  mine.session.advance(150ms)
  mine.press("f")
  for step in 0..20 {
    expect mine.state.evening.now == 20 + (step + 3) / 4
    mine.session.advance(50ms)
    _ = mine.look()
  }
}

test "however often and late in a tick F is pressed, there's still time to move the sneeze" {
  var mine = seat.at_first_tickle(0)
  mine.session.advance(199ms)
  mine.press("ffffffff")
  mine.session.advance(200ms)
  mine.press("ffffffff")
  expect mine.shows("Point of no return in 0.2s")
  mine.press("p")
  expect mine.shows("Size 52 ")
}

// Presses a key 170 ms into a tick of concert 0.
fn after_late_key(tick: Int, key: Str) -> Seat {
  var mine = seat.at_first_tickle(0)
  mine.wait_until(tick)
  mine.wait_for(170ms)
  mine.press(key)
  mine
}

test "a late skip or glance leaves all of the 0.4 s that the screen promises" {
  (tick, key, now) = each((16, "f", 24), (14, "f", 24), (22, "g", 22))
  var mine = after_late_key(tick, key)
  expect mine.state.evening.now == now
  for countdown in ["0.4s", "0.2s"] {
    mine.wait_for(199ms)
    expect mine.shows("Point of no return in {countdown}")
    mine.wait_for(1ms)
  }

  expect mine.shows("NO RETURN")
}

test "a move still works 0.3 s after a late skip or glance" {
  (tick, key, move, size, lands) =
    each((16, "f", "p", 52, 40), (14, "f", "p", 52, 40), (22, "g", "b", 50, 31))
  var mine = after_late_key(tick, key)
  for _ in 0..30 { mine.wait_for(10ms) }
  mine.press(move)
  expect mine.shows("Size {size} ")
  mine.wait_until(lands)
  expect mine.state.evening.landings.map(landing => landing.tick) == [lands]
}

test "any other skip or glance leaves the beat alone" {
  (tick, key, now, lands) = each(
    (10, "f", 20, 30),
    (12, "g", 12, 28),
    (23, "g", 23, 30),
    (24, "f", 24, 30),
    (24, "g", 24, 30),
  )
  var mine = after_late_key(tick, key)
  mine.wait_for(29ms)
  expect mine.state.evening.now == now and mine.state.evening.forecast()?.tick == lands
  mine.wait_for(1ms)
  expect mine.state.evening.now == now + 1
}

type Milliseconds = Int where 0 <= it <= 1000

fn Seat.next_tick_in(self) -> Duration {
  @session.next_timeout() else panic("the music has stopped")
}

// Presses a key. If that hurries a point of no return that's still to come, returns the ticks that
// are left.
fn Seat.hurry(edit self, key: Str) -> Int? {
  before = @state.evening.building?.due_in else 0
  @press(key)
  after = try @state.evening.building?.due_in
  if before > 4 and after < before { after - 4 } else { none }
}

fn check_notice(take start: Seat) {
  var mine = start
  mine.wait_for(399ms)
  expect mine.shows("Point of no return in") and mine.next_tick_in() <= 200ms
}

test "any key that hurries the point of no return leaves 0.4 s, and no other moves the beat" (
  seed: u32,
  presses: [(Milliseconds, Press); 10],
) {
  var mine = seat.at_first_tickle(seed, is_practice: true)
  for (delay, press) in presses {
    mine.wait_for(Duration.from_ms(delay))
    on_the_beat = mine.next_tick_in()
    ticks_left = mine.hurry(press.key)
    if ticks_left is not none { check_notice(mine) }
    expect mine.next_tick_in() == if ticks_left == 2 { 200ms } else { on_the_beat }
  }
}

test "a skip or a glance that's typed during a stall leaves 0.4 s too" {
  (tick, key) = each((each(10..=22), "f"), (each(18..=21), "g"))
  var mine = seat.at_first_tickle(0)
  mine.wait_until(tick)
  mine.session.advance(each(200ms, 390ms, 990ms))
  mine.press(key)
  check_notice(mine)
}
