// Which screen is up, and what the player can do there.
import ./evening { Evening }
import ./sneeze { Move, Refusal }

pub const tick_time = 200ms

pub type Phase = foyer | playing | paused | review

// The player's latest move, for the screen to comment on.
pub data Attempt { tick: Size, move: Move, refusal: Refusal? }

pub type App {
  pub readonly seed: u32,
  pub readonly evening: Evening,
  pub readonly phase: Phase = :foyer,
  pub readonly last_attempt: Attempt? = none,
}

pub fn App.new(seed: u32) -> App { App { seed, evening: Evening.new(seed) } }

// Starts or resumes the concert, or goes on to the next one.
pub fn App.play(edit self) {
  if @phase is :review { self = App.new(@seed +% 1) }
  @phase = :playing
}

pub fn App.pause(edit self) {
  if @phase is :playing { @phase = :paused }
}

pub fn App.attempt(edit self, move: Move) {
  if @phase is not :playing or @evening.building is none { return }
  refusal = @evening.attempt(move)
  @last_attempt = Attempt { tick: @evening.now, move, refusal }
}

pub fn App.advance(edit self) {
  if @phase is not :playing { return }
  @evening.advance()
  if @evening.is_over() { @phase = :review }
}
