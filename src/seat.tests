// The real view with no terminal, for tests to type at and look at.
import extra/term_ui as ui
import extra/tui { Frame }
import ./app { App }
import ./keeper { Keeper }
import ./screen { Screen }
import ./view

pub data Seat { state: App, keeper: Keeper, session: ui.Session }

// With no file for the best score, the player has no home folder.
pub fn Seat.new(seed: u32, is_practice: Bool = false, best_file: Path? = none) -> Seat {
  Seat {
    state: App.new(seed, is_practice),
    keeper: Keeper.open(best_file),
    session: ui.Session.new((80, 24)),
  }
}

pub fn at_first_tickle(seed: u32, is_practice: Bool = false, best_file: Path? = none) -> Seat {
  var seat = Seat.new(seed, is_practice, best_file)
  seat.press("\r")
  seat.wait(10)
  seat
}

pub fn Seat.look(edit self) -> Frame {
  @session.render((edit provider) => with ui.View = edit provider {
    view.show(edit @state, edit @keeper)
  })
}

pub fn Seat.shows(edit self, text: Str) -> Bool { @look().text().contains(text) }

pub fn Seat.press(edit self, keys: Str) {
  @session.send_keys(keys)
  _ = @look()
}

pub fn Seat.wait(edit self, ticks: Int) {
  for _ in 0..ticks { @wait_for(200ms) }
}

// Lets time pass, with each tick at its own moment. For a stall, advance the session yourself.
pub fn Seat.wait_for(edit self, time: Duration) {
  var left = time
  while left > 0s {
    step = min(left, @session.next_timeout() else left)
    @session.advance(step)
    _ = @look()
    left -= step
  }
}

pub fn Seat.wait_until(edit self, tick: Int) { @wait(tick - @state.evening.now) }

pub fn Seat.screen(edit self) -> Screen { Screen.new(@look()) }

// Plays by a habit, until it has waited for this many ticks or the chart comes, and checks the
// screen after every key and tick. It plays twice, since only practice is sure to last until the
// applause.
pub fn watch(seed: u32, habit: Str, ticks: Int, check: fn(App, Screen)) {
  for is_practice in [false, true] { watch_from(Seat.new(seed, is_practice), habit, ticks, check) }
}

fn watch_from(take start: Seat, habit: Str, ticks: Int, check: fn(App, Screen)) {
  var seat = start, waited = 0
  seat.press("\r")
  loop {
    for key in habit.chars {
      if key == '.' {
        seat.session.advance(200ms)
        waited += 1
      } else if seat.state.evening.building is not none {
        seat.session.send_keys("{key}")
      } else {
        continue
      }

      seen = seat.screen()
      if seat.state.phase is :chart or waited > ticks { return }
      check(seat.state, seen)
    }
  }
}
