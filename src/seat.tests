// The real view with no terminal, for tests to type at and look at.
import extra/term_ui as ui
import extra/tui { Frame }
import ./app { App }
import ./view

pub data Seat { state: App, session: ui.Session }

pub fn Seat.new(seed: u32) -> Seat {
  Seat { state: App.new(seed), session: ui.Session.new((80, 24)) }
}

pub fn at_first_tickle(seed: u32) -> Seat {
  var seat = Seat.new(seed)
  seat.press("\r")
  seat.wait(10)
  seat
}

pub fn Seat.look(edit self) -> Frame {
  @session.render((edit provider) => with ui.View = edit provider { view.show(edit @state) })
}

pub fn Seat.shows(edit self, text: Str) -> Bool { @look().text().contains(text) }

pub fn Seat.press(edit self, keys: Str) {
  @session.send_keys(keys)
  _ = @look()
}

pub fn Seat.wait(edit self, ticks: Int) {
  for _ in 0..ticks {
    @session.advance(200ms)
    _ = @look()
  }
}
