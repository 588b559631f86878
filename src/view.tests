// Each screen's layout, the keys for moves and for changing screens, and the window's size.
import system { FakeDisk }
import extra/tui { Style }
import ./best_file
import ./keyboard
import ./model
import ./screen { Screen }
import ./seat { Seat }

test "the concert waits for Enter or Space" {
  var mine = Seat.new(1)
  mine.wait(20)
  expect mine.shows("take your seat") and mine.state.evening.now == 0
  mine.press(each("\r", " "))
  mine.wait(3)
  expect mine.shows("II. Adagio") and mine.shows("calm") and mine.state.evening.now == 3
}

test "the opening screen says what each key does, and what's at stake"
    with Fs, Disk, FileInfo, FileControl = FakeDisk.new() {
  var mine = Seat.new(1, best_file: best_file.path)
  expect mine.screen().lines[8..24].map(line => line.trim()).join("\n") == """
    P or ↑   Pinch your nose        much later, and bigger
    B or →   Breathe slowly         a little later, and bigger
    G or ←   Glance at the lights   a little sooner
    F        Skip two seconds       free, and stops at a new tickle or
    just before the point of no return

    Past the point of no return, nothing can stop it.

    A hidden sneeze scores its size, or double under the cymbals. Whoever
    hears one loses patience, and the touchy neighbor starts with less.
    If anyone runs out, the usher shows you out, and your score won't count.

    No best score yet

    Press Enter to take your seat
    Space pauses, and Q leaves
    """
}

test "the opening screen says if it's practice" {
  var mine = Seat.new(1, is_practice: true)
  expect mine.shows("This is practice") and not mine.shows("usher")
}

test "a pause covers nothing that the player steers by" {
  var mine = seat.at_first_tickle(1)
  before = mine.screen()
  mine.press(" ")
  after = mine.screen()
  expect after.lines[22].trim() == "Paused. Space resumes, and Q leaves."
  expect after.cells[..22] == before.cells[..22] and after.lines[23] == before.lines[23]

  // The keys only dim.
  expect after.cells[23][1..].map(cell => cell.style)
    == before.cells[23][1..].map(cell => Style { ..cell.style, dim: true })
}

test "each key does what the screen advertises" {
  (keys, label, shift, growth) = each(
    ("pP", "pinch +2.0s size+8", 10, 8),
    ("bB", "breathe +0.6s size+6", 3, 6),
    ("gG", "glance -0.4s", -2, 0),
  )
  arrow = if shift == 10 { "\x1b[A" } else if shift == 3 { "\x1b[C" } else { "\x1b[D" }
  var mine = seat.at_first_tickle(1)
  before = mine.state.evening.building else panic("no tickle")
  expect mine.shows(label)

  mine.press(each(keys[..1], keys[1..], arrow))
  expect mine.shows("Size {before.size + growth} ")
  expect mine.shows("Sneeze in {paint.seconds(before.due_in + shift)}")
}

test "README.md's first sneeze scores 112, whenever P comes in the countdown" {
  var mine = seat.at_first_tickle(7)
  mine.wait(each(0..18))
  expect mine.shows("Size 48 ") and mine.shows("heads will turn")
  expect mine.shows("Point of no return in")
  mine.press("p")
  expect mine.shows("Size 56 ") and mine.shows("hidden by the cymbals")
  expect mine.shows("This sneeze +112 ")
  mine.wait_until(42)
  expect mine.shows("Lost in the cymbals") and mine.shows("Score 112 ")
}

test "a move that's refused says why" {
  (keys, reason) =
    each(("pp", "still pinching"), ("bbbbbbbbbbbbbbb", "too big"), ("gggggggggg", "any sooner"))
  var mine = seat.at_first_tickle(1)
  mine.press(keys)
  expect mine.screen().style_of(22, reason) == screen.red
}

test "the point of no return is counted down, and then it's too late" {
  var mine = seat.at_first_tickle(1)
  while not mine.shows("Point of no return in 0.2s") {
    expect mine.shows("Point of no return in")
    mine.wait(1)
  }

  mine.wait(1)
  mine.press("p")
  expect mine.shows("NO RETURN") and mine.shows("Too late") and mine.shows("Sneeze in 0.8s")
}

test "nothing moves during a pause" {
  var mine = seat.at_first_tickle(1)
  before = mine.state.evening.forecast()
  mine.press(" pbg")
  mine.wait(50)
  expect mine.shows("Paused") and mine.state.evening.now == 10
  expect mine.state.evening.forecast() == before

  mine.press(each(" ", "\r"))
  mine.wait(1)
  expect mine.state.evening.now == 11
}

test "Enter starts another concert once this one is over" {
  var mine = seat.at_first_tickle(u32.max_value())
  while mine.state.phase is :playing { mine.state.advance() }
  mine.press("pbg ")
  expect mine.screen().lines[23].trim()
    == "That was concert 4294967295.   R: replay   Enter: another concert   Q: go home"
  mine.press("\r")
  expect mine.state.seed == 0 and mine.shows("Hidden 0 of 0")
}

test "R plays the same concert again and Enter the next, with the stakes afresh" {
  (key, concert) = each(("r", u32(0)), ("R", 0), ("\r", 1))
  is_practice = each(false, true)
  var mine = seat.at_first_tickle(0, is_practice)
  var fresh = seat.at_first_tickle(concert, is_practice)
  while mine.state.phase is :playing { mine.state.advance() }
  expect mine.shows("R: replay") and mine.state.evening.score() > 0
  mine.press(key)
  mine.wait(10)
  expect mine.shows("Score 0 ") and mine.screen() == fresh.screen()
  expect mine.state.seed == concert and mine.state.evening.music == fresh.state.evening.music
}

test "R does nothing until the chart" {
  var mine = Seat.new(0)
  mine.press(each("", "\r", "\r "))
  mine.wait(12)
  before = mine.screen()
  mine.press("rR")
  expect mine.screen() == before
}

fn check_header(state: App, seen: Screen) {
  tonight = state.evening
  title = match tonight.music.notes.get(tonight.now)?.movement {
    some(:adagio) => "II. Adagio"
    some(:nocturne) => "III. Notturno"
    some(:finale) | none => "IV. Finale, pianissimo"
  }

  seconds = max(tonight.music.notes.size - tonight.now, 0) / 5
  landed = model.landed(tonight)
  hidden = landed.count(outcome => outcome.turned.is_empty())
  heads = landed.flat_map(outcome => outcome.turned).size
  tally = "Hidden {hidden} of {landed.size}   Heads turned {heads}"
  expect seen.lines[0] == " {title}  {seconds}s to go".pad_end(40) + tally.pad_start(39)
}

test "the movement, the time and the tally are right all evening" {
  seat.watch(7, each(keyboard.habits), 1000, check_header)
}

fn check_score(state: App, seen: Screen) {
  var line = " Score {model.landed(state.evening).sum(outcome => outcome.points())}"
  if model.coming(state.evening) is some(outcome) {
    line.add("   This sneeze +{outcome.points()}")
    expect seen.style_of(21, "This sneeze") == outcome.style()
  }

  expect seen.lines[21] == line.pad_end(45) + "Patience is by each name. * touchy"
}

test "the score, and what the sneeze would earn, are right all evening" {
  seat.watch(7, each(keyboard.habits), 1000, check_score)
}

test "a move is commented on for four ticks" {
  (key, comment) = each(
    ("p", "You pinch your nose, as if deeply moved."),
    ("b", "You breathe, very carefully."),
    ("g", "You glance up at the chandelier."),
  )
  var mine = seat.at_first_tickle(1)
  mine.press(key)
  mine.wait(3)
  expect mine.screen().style_of(22, comment) == Style { italic: true }
  mine.wait(1)
  expect mine.screen().lines[22] == ""
}

test "a window that's too small pauses the concert" {
  var mine = seat.at_first_tickle(1)
  mine.session.resize(each((79, 24), (80, 23), (1, 1), (0, 0)))
  _ = mine.look()  // The real event loop redraws as soon as the size changes.
  mine.wait(50)
  mine.session.resize((200, 60))
  expect mine.shows("Paused") and mine.state.evening.now == 10
}

test "no key but Q works in a window that's too small" {
  var mine = seat.at_first_tickle(1)
  before = mine.state.evening.forecast()
  mine.session.resize(each((79, 24), (80, 23)))
  mine.press("pbgf")
  mine.wait(1)
  mine.press(each("\r", " "))
  expect mine.shows("needs a window of 80 by 24") and mine.state.phase is :paused
  expect mine.state.evening.forecast() == before and not mine.session.has_quit()
  expect mine.state.evening.now == 10
  mine.press(each("q", "Q"))
  expect mine.session.has_quit()
}

test "the opening screen and the chart are as they were after a spell in a small window" {
  var mine = Seat.new(0)
  mine.session.resize((79, 24))
  expect mine.shows("The hall needs a window of 80 by 24. Enlarge it, or press Q.")
  mine.press("\r")
  mine.session.resize((80, 24))
  expect mine.shows("take your seat")

  mine.press("\r")
  while mine.state.phase is :playing { mine.wait(1) }
  before = mine.screen()
  mine.session.resize((80, 23))
  mine.press("r\r")
  mine.session.resize((80, 24))
  expect mine.shows("That was concert 0.") and mine.screen() == before
}

test "a larger window has the same picture in its middle" {
  var mine = seat.at_first_tickle(1)
  small = mine.screen()
  mine.session.resize((100, 30))
  expect mine.screen().cells[3..27].map(row => copy row[10..90]) == small.cells
}
