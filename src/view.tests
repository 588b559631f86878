import system { FakeDisk }
import extra/tui { Style }
import ./best_file
import ./hall { Neighbor }
import ./keyboard { Press }
import ./model
import ./screen { Screen }
import ./seat { Seat }

test "the concert waits for Enter or Space" {
  var mine = Seat.new(1)
  mine.wait(20)
  expect mine.shows("take your seat") and mine.state.evening.now == 0
  mine.press(each("\r", " "))
  mine.wait(3)
  expect mine.shows("II. Adagio") and mine.shows("calm") and mine.state.evening.now == 3
}

test "the opening screen says what each key does, and what's at stake"
    with Fs, Disk, FileInfo, FileControl = FakeDisk.new() {
  var mine = Seat.new(1, best_file: best_file.path)
  expect mine.screen().lines[8..24].map(line => line.trim()).join("\n") == """
    P or ↑   Pinch your nose        much later, and bigger
    B or →   Breathe slowly         a little later, and bigger
    G or ←   Glance at the lights   a little sooner
    F        Skip two seconds       free, and stops at a new tickle or
    just before the point of no return

    Past the point of no return, nothing can stop it.

    A hidden sneeze scores its size, or double under the cymbals. Whoever
    hears one loses patience, and the touchy neighbor starts with less.
    If anyone runs out, the usher shows you out, and your score won't count.

    No best score yet

    Press Enter to take your seat
    Space pauses, and Q leaves
    """
}

test "the opening screen says if it's practice" {
  var mine = Seat.new(1, is_practice: true)
  expect mine.shows("This is practice") and not mine.shows("usher")
}

test "a pause covers nothing that the player steers by" {
  var mine = seat.at_first_tickle(1)
  before = mine.screen()
  mine.press(" ")
  after = mine.screen()
  expect after.lines[22].trim() == "Paused. Space resumes, and Q leaves."
  expect after.cells[..22] == before.cells[..22] and after.lines[23] == before.lines[23]

  // The keys only dim.
  expect after.cells[23][1..].map(cell => cell.style)
    == before.cells[23][1..].map(cell => Style { ..cell.style, dim: true })
}

test "each key does what the screen advertises" {
  (keys, label, shift, growth) = each(
    ("pP", "pinch +2.0s size+8", 10, 8),
    ("bB", "breathe +0.6s size+6", 3, 6),
    ("gG", "glance -0.4s", -2, 0),
  )
  arrow = if shift == 10 { "\x1b[A" } else if shift == 3 { "\x1b[C" } else { "\x1b[D" }
  var mine = seat.at_first_tickle(1)
  before = mine.state.evening.building else panic("no tickle")
  expect mine.shows(label)

  mine.press(each(keys[..1], keys[1..], arrow))
  expect mine.shows("Size {before.size + growth} ")
  expect mine.shows("Sneeze in {paint.seconds(before.due_in + shift)}")
}

test "a move that's refused says why" {
  (keys, reason) =
    each(("pp", "still pinching"), ("bbbbbbbbbbbbbbb", "too big"), ("gggggggggg", "any sooner"))
  var mine = seat.at_first_tickle(1)
  mine.press(keys)
  expect mine.screen().style_of(22, reason) == screen.red
}

test "the point of no return is counted down, and then it's too late" {
  var mine = seat.at_first_tickle(1)
  while not mine.shows("Point of no return in 0.2s") {
    expect mine.shows("Point of no return in")
    mine.wait(1)
  }

  mine.wait(1)
  mine.press("p")
  expect mine.shows("NO RETURN") and mine.shows("Too late") and mine.shows("Sneeze in 0.8s")
}

test "nothing moves during a pause" {
  var mine = seat.at_first_tickle(1)
  before = mine.state.evening.forecast()
  mine.press(" pbg")
  mine.wait(50)
  expect mine.shows("Paused") and mine.state.evening.now == 10
  expect mine.state.evening.forecast() == before

  mine.press(each(" ", "\r"))
  mine.wait(1)
  expect mine.state.evening.now == 11
}

test "a window that's too small pauses the concert" {
  var mine = seat.at_first_tickle(1)
  mine.session.resize(each((79, 24), (80, 23), (1, 1), (0, 0)))
  _ = mine.look()  // The real event loop redraws as soon as the size changes.
  mine.wait(50)
  mine.session.resize((200, 60))
  expect mine.shows("Paused") and mine.state.evening.now == 10
}

test "Enter starts another concert once this one is over" {
  var mine = seat.at_first_tickle(u32.max_value())
  while mine.state.phase is :playing { mine.state.advance() }
  mine.press("pbg ")
  expect mine.screen().lines[23].trim()
    == "That was concert 4294967295.   R: replay   Enter: another concert   Q: go home"
  mine.press("\r")
  expect mine.state.seed == 0 and mine.shows("Hidden 0 of 0")
}

test "R plays the same concert again and Enter the next, with the stakes afresh" {
  (key, concert) = each(("r", u32(0)), ("R", 0), ("\r", 1))
  is_practice = each(false, true)
  var mine = seat.at_first_tickle(0, is_practice)
  var fresh = seat.at_first_tickle(concert, is_practice)
  while mine.state.phase is :playing { mine.state.advance() }
  expect mine.shows("R: replay") and mine.state.evening.score() > 0
  mine.press(key)
  mine.wait(10)
  expect mine.shows("Score 0 ") and mine.screen() == fresh.screen()
  expect mine.state.seed == concert and mine.state.evening.music == fresh.state.evening.music
}

test "R does nothing until the chart" {
  var mine = Seat.new(0)
  mine.press(each("", "\r", "\r "))
  mine.wait(12)
  before = mine.screen()
  mine.press("rR")
  expect mine.screen() == before
}

fn check_header(state: App, seen: Screen) {
  tonight = state.evening
  title = match tonight.music.notes.get(tonight.now)?.movement {
    some(:adagio) => "II. Adagio"
    some(:nocturne) => "III. Notturno"
    some(:finale) | none => "IV. Finale, pianissimo"
  }

  seconds = max(tonight.music.notes.size - tonight.now, 0) / 5
  landed = model.landed(tonight)
  hidden = landed.count(outcome => outcome.turned.is_empty())
  heads = landed.flat_map(outcome => outcome.turned).size
  tally = "Hidden {hidden} of {landed.size}   Heads turned {heads}"
  expect seen.lines[0] == " {title}  {seconds}s to go".pad_end(40) + tally.pad_start(39)
}

test "the movement, the time and the tally are right all evening" {
  seat.watch(7, each(keyboard.habits), 1000, check_header)
}

fn check_score(state: App, seen: Screen) {
  var line = " Score {model.landed(state.evening).sum(outcome => outcome.points())}"
  if model.coming(state.evening) is some(outcome) {
    line.add("   This sneeze +{outcome.points()}")
    expect seen.style_of(21, "This sneeze") == outcome.style()
  }

  expect seen.lines[21] == line.pad_end(45) + "Patience is by each name. * touchy"
}

test "the score, and what the sneeze would earn, are right all evening" {
  seat.watch(7, each(keyboard.habits), 1000, check_score)
}

test "a move is commented on for four ticks" {
  (key, comment) = each(
    ("p", "You pinch your nose, as if deeply moved."),
    ("b", "You breathe, very carefully."),
    ("g", "You glance up at the chandelier."),
  )
  var mine = seat.at_first_tickle(1)
  mine.press(key)
  mine.wait(3)
  expect mine.screen().style_of(22, comment) == Style { italic: true }
  mine.wait(1)
  expect mine.screen().lines[22] == ""
}

test "a stall costs one tick, so the point of no return can't go by unseen" {
  var mine = seat.at_first_tickle(1)
  mine.session.advance(1m)
  for _ in 0..5 { _ = mine.look() }
  expect mine.state.evening.now == 11
}

test "pressing keys neither hurries the music nor holds it up" {
  var mine = seat.at_first_tickle(1)
  keys = each("p", "b", "g", "\r", "x")
  for _ in 0..20 {
    mine.session.advance(50ms)
    mine.press(keys)
  }

  expect mine.state.evening.now == 15
}

test "no key but Q works in a window that's too small" {
  var mine = seat.at_first_tickle(1)
  before = mine.state.evening.forecast()
  mine.session.resize(each((79, 24), (80, 23)))
  mine.press("pbgf")
  mine.wait(1)
  mine.press(each("\r", " "))
  expect mine.shows("needs a window of 80 by 24") and mine.state.phase is :paused
  expect mine.state.evening.forecast() == before and not mine.session.has_quit()
  expect mine.state.evening.now == 10
  mine.press(each("q", "Q"))
  expect mine.session.has_quit()
}

test "the opening screen and the chart are as they were after a spell in a small window" {
  var mine = Seat.new(0)
  mine.session.resize((79, 24))
  expect mine.shows("The hall needs a window of 80 by 24. Enlarge it, or press Q.")
  mine.press("\r")
  mine.session.resize((80, 24))
  expect mine.shows("take your seat")

  mine.press("\r")
  while mine.state.phase is :playing { mine.wait(1) }
  before = mine.screen()
  mine.session.resize((80, 23))
  mine.press("r\r")
  mine.session.resize((80, 24))
  expect mine.shows("That was concert 0.") and mine.screen() == before
}

test "a larger window has the same picture in its middle" {
  var mine = seat.at_first_tickle(1)
  small = mine.screen()
  mine.session.resize((100, 30))
  expect mine.screen().cells[3..27].map(row => copy row[10..90]) == small.cells
}

test "F stops where a tickle starts, and otherwise skips two seconds" {
  key = each("f", "F")
  var mine = Seat.new(0)
  mine.press("\r")
  mine.wait(4)
  mine.press(key)
  expect mine.state.evening.now == 10 and mine.shows("Size 44 ")
  expect mine.shows("Point of no return in 3.2s") and mine.shows("Sneeze in 4.0s")
  mine.press(key)
  expect mine.state.evening.now == 20 and mine.shows("Size 44 ")
  expect mine.shows("Point of no return in 1.2s") and mine.shows("Sneeze in 2.0s")
}

test "a sneeze that falls due in a skip lands on its own tick, at its usual cost" {
  var mine = seat.at_first_tickle(0)
  mine.wait_until(28)
  mine.press("f")
  tonight = copy mine.state.evening
  expect tonight.now == 38 and tonight.landings.map(landing => landing.tick) == [30]
  expect mine.shows("Heads turned 7")
  expect Neighbor.all.map(neighbor => Int(tonight.patience.left(neighbor)))
    == [76, 134, 140, 140, 134, 140, 146]
  mine.press("f")
  expect mine.state.evening.now == 42 and mine.shows("Size 41 ")
}

test "a skip runs down the wait between pinches, and leaves the sneeze where it was put" {
  var mine = seat.at_first_tickle(7)
  mine.press("pf")
  expect mine.state.evening.now == 20 and mine.shows("Size 56 ")
  expect mine.screen().style_of(23, " P ") == Style { reverse: true }
  mine.press("f")
  expect mine.state.evening.now == 30 and mine.shows("Sneeze in 2.4s")
  mine.wait_until(41)
  expect mine.shows("Hidden 0 of 0")
  mine.wait(1)
  expect mine.shows("Lost in the cymbals") and mine.shows("Score 112 ")
}

// Concert 0's first point of no return is on tick 26.
test "a skip stops two ticks short of the point of no return, and works again from there on" {
  start = each(10..30)
  var mine = seat.at_first_tickle(0)
  mine.wait_until(start)
  mine.press("f")
  expect mine.state.evening.now == match start {
    15..=24 => 24
    25 => 25
    else => start + 10
  }
}

test "however often and late in a tick F is pressed, there's still time to move the sneeze" {
  var mine = seat.at_first_tickle(0)
  mine.session.advance(199ms)
  mine.press("ffffffff")
  mine.session.advance(200ms)
  mine.press("ffffffff")
  expect mine.shows("Point of no return in 0.2s")
  mine.press("p")
  expect mine.shows("Size 52 ")
}

// Presses a key 170 ms into a tick of concert 0.
fn after_late_key(tick: Int, key: Str) -> Seat {
  var mine = seat.at_first_tickle(0)
  mine.wait_until(tick)
  mine.wait_for(170ms)
  mine.press(key)
  mine
}

test "a late skip or glance leaves all of the 0.4 s that the screen promises" {
  (tick, key, now) = each((16, "f", 24), (14, "f", 24), (22, "g", 22))
  var mine = after_late_key(tick, key)
  expect mine.state.evening.now == now
  for countdown in ["0.4s", "0.2s"] {
    mine.wait_for(199ms)
    expect mine.shows("Point of no return in {countdown}")
    mine.wait_for(1ms)
  }

  expect mine.shows("NO RETURN")
}

test "a move still works 0.3 s after a late skip or glance" {
  (tick, key, move, size, lands) =
    each((16, "f", "p", 52, 40), (14, "f", "p", 52, 40), (22, "g", "b", 50, 31))
  var mine = after_late_key(tick, key)
  for _ in 0..30 { mine.wait_for(10ms) }
  mine.press(move)
  expect mine.shows("Size {size} ")
  mine.wait_until(lands)
  expect mine.state.evening.landings.map(landing => landing.tick) == [lands]
}

test "any other skip or glance leaves the beat alone" {
  (tick, key, now, lands) = each(
    (10, "f", 20, 30),
    (12, "g", 12, 28),
    (23, "g", 23, 30),
    (24, "f", 24, 30),
    (24, "g", 24, 30),
  )
  var mine = after_late_key(tick, key)
  mine.wait_for(29ms)
  expect mine.state.evening.now == now and mine.state.evening.forecast()?.tick == lands
  mine.wait_for(1ms)
  expect mine.state.evening.now == now + 1
}

type Milliseconds = Int where 0 <= it <= 1000

fn Seat.next_tick_in(self) -> Duration {
  @session.next_timeout() else panic("the music has stopped")
}

// Presses a key. If that hurries a point of no return that's still to come, returns the ticks that
// are left.
fn Seat.hurry(edit self, key: Str) -> Int? {
  before = @state.evening.building?.due_in else 0
  @press(key)
  after = try @state.evening.building?.due_in
  if before > 4 and after < before { after - 4 } else { none }
}

fn check_notice(take start: Seat) {
  var mine = start
  mine.wait_for(399ms)
  expect mine.shows("Point of no return in") and mine.next_tick_in() <= 200ms
}

test "any key that hurries the point of no return leaves 0.4 s, and no other moves the beat" (
  seed: u32,
  presses: [(Milliseconds, Press); 10],
) {
  var mine = seat.at_first_tickle(seed, is_practice: true)
  for (delay, press) in presses {
    mine.wait_for(Duration.from_ms(delay))
    on_the_beat = mine.next_tick_in()
    ticks_left = mine.hurry(press.key)
    if ticks_left is not none { check_notice(mine) }
    expect mine.next_tick_in() == if ticks_left == 2 { 200ms } else { on_the_beat }
  }
}

test "a skip or a glance that's typed during a stall leaves 0.4 s too" {
  (tick, key) = each((each(10..=22), "f"), (each(18..=21), "g"))
  var mine = seat.at_first_tickle(0)
  mine.wait_until(tick)
  mine.session.advance(each(200ms, 390ms, 990ms))
  mine.press(key)
  check_notice(mine)
}

test "after a skip, the music keeps its beat" {
  var mine = seat.at_first_tickle(0)
  mine.session.advance(150ms)
  mine.press("f")
  for step in 0..20 {
    expect mine.state.evening.now == 20 + (step + 3) / 4
    mine.session.advance(50ms)
    _ = mine.look()
  }
}

test "F does nothing on the opening screen, or in a pause, where it's dim" {
  var mine = Seat.new(0)
  mine.press("fF")
  mine.wait(3)
  expect mine.shows("take your seat") and mine.state.evening.now == 0
  mine.press("\r")
  mine.wait(12)
  mine.press(" ")
  expect mine.screen().style_of(23, " F ") == Style { reverse: true, dim: true }
  expect mine.screen().style_of(23, " skip") == screen.dim
  mine.press("fF")
  mine.wait(3)
  expect mine.shows("Paused") and mine.state.evening.now == 12
}
