// Which screen is up, and what the player can do there.
import ./evening { Evening }
import ./sneeze { Move, Refusal }

pub const tick_time = 200ms

// A skip lets this many ticks pass, unless something on the way stops it.
const skip_ticks = 10

pub type Phase = opening | playing | paused | chart

// The player's latest move, for the screen to comment on.
pub data Attempt { tick: Size, move: Move, refusal: Refusal? }

pub type App {
  pub readonly seed: u32,
  pub readonly evening: Evening,
  pub readonly phase: Phase = :opening,
  pub readonly last_attempt: Attempt? = none,

  // The ticks follow a steady beat. A new number here starts it afresh, so that the next tick comes
  // a whole `tick_time` later.
  pub readonly beat: u32 = 0,
}
  // The chart is up exactly when the evening is over, and no music plays on the opening screen.
  claim (@phase is :chart) == @evening.is_over()
  claim if @phase is :opening { @evening.now == 0 }

pub fn App.new(seed: u32, is_practice: Bool) -> App {
  claim never panics
  claim result.seed == seed and result.phase is :opening and result.last_attempt is none
  claim identical(result.evening, Evening.new(seed, is_practice))

  App { seed, evening: Evening.new(seed, is_practice) }
}

// Starts or resumes the concert, or goes on to the next one.
pub fn App.play(edit self) {
  claim never panics
  claim @phase is :playing
  claim if old @phase is :chart {
    @seed == old @seed +% 1
      and identical(@evening, Evening.new(@seed, old @evening.is_practice))
      and @last_attempt is none
  } else {
    @seed == old @seed and identical(@evening, old @evening)
  }

  if @phase is :chart { @start_concert(@seed +% 1) } else { @phase = :playing }
}

// From the chart, plays the same concert again.
pub fn App.replay(edit self) {
  claim never panics
  claim if old @phase is :chart {
    @phase is :playing
      and @seed == old @seed
      and identical(@evening, Evening.new(@seed, old @evening.is_practice))
      and @last_attempt is none
  } else {
    identical(self, old self)
  }

  if @phase is :chart { @start_concert(@seed) }
}

// Everything starts afresh, except that practice stays practice.
fn App.start_concert(edit self, seed: u32) {
  self = App { ..App.new(seed, @evening.is_practice), phase: :playing }
}

pub fn App.pause(edit self) {
  claim never panics
  claim @phase == if old @phase is :playing { Phase.paused } else { old @phase }
  claim @seed == old @seed and @beat == old @beat and identical(@evening, old @evening)

  if @phase is :playing { @phase = :paused }
}

pub fn App.can_move(self, move: Move) -> Bool {
  @phase is :playing and @evening.building is some(coming) and coming.refusal(move) is none
}

pub fn App.attempt(edit self, move: Move) {
  claim never panics
  claim @seed == old @seed and @phase == old @phase

  // It works exactly when the screen says so.
  claim (@evening.building != old @evening.building) == (old self).can_move(move)

  // The move is made once, and the screen is told the truth about it.
  claim if old @phase is :playing and old @evening.building is some(before) {
    identical(@evening, (old @evening).after_move(move))
      and @last_attempt == Attempt { tick: @evening.now, move, refusal: before.refusal(move) }
  } else {
    identical(self, old self)
  }

  // No key brings on the point of no return, or moves a sneeze that's past it.
  claim if old @evening.building is some(before) {
    @evening.building is some(after)
      and if before.is_unstoppable() { after == before } else { not after.is_unstoppable() }
  }

  // So from that point on, no key changes the warning either.
  claim if old @evening.building is some(before) and before.is_unstoppable() {
    @evening.threat() == (old @evening).threat()
  }

  // Only a sneeze can bring the usher.
  claim @evening.complainer() == (old @evening).complainer()

  // The beat starts afresh exactly when a glance leaves 2 ticks' notice.
  claim (@beat != old @beat)
    == (move is :glance
      and (old self).can_move(move)
      and @evening.building is some(after)
      and after.no_return_in() == 2)

  if @phase is not :playing or @evening.building is none { return }
  refusal = @evening.attempt(move)
  @last_attempt = Attempt { tick: @evening.now, move, refusal }
  if refusal is none { @restart_beat_if_notice_is_short() }
}

pub fn App.advance(edit self) {
  claim never panics
  claim @seed == old @seed and @last_attempt == old @last_attempt and @beat == old @beat

  // One tick passes during play, and none at any other time.
  claim if old @phase is :playing {
    identical(@evening, (old @evening).after_tick()) and @phase is :playing | :chart
  } else {
    identical(self, old self)
  }

  // The point of no return never takes the player by surprise: it was counted down to.
  claim if @evening.building is some(after) and after.is_unstoppable() {
    old @evening.building is some(before) and before.no_return_in() <= 1
  }

  // Nor does a sneeze: it's the one that was forecast, and was already past that point.
  claim if @evening.landings != old @evening.landings {
    (old @evening).forecast() is some(expected)
      and @evening.landings == old @evening.landings + [expected]
      and old @evening.building is some(before)
      and before.is_unstoppable()
  }

  // Nor does the usher. The warning stands until the sneeze lands, and then it comes true, and
  // nobody calls him without one.
  claim if old @evening.building is not none and @evening.building is not none {
    @evening.threat() == (old @evening).threat()
  }

  claim @evening.complainer()
    == if @evening.landings != old @evening.landings {
      (old @evening).threat()
    } else {
      (old @evening).complainer()
    }

  if @phase is not :playing { return }
  @evening.advance()
  if @evening.is_over() { @phase = :chart }
}

// The last ticks before the point of no return can't be skipped, so that it's always seen coming.
pub fn App.can_skip(self) -> Bool {
  claim result
    == (@phase is :playing
      and not (@evening.building is some(coming) and coming.no_return_in() is 1 | 2))

  if @phase is not :playing { return false }
  coming = @evening.building else return true
  coming.is_unstoppable() or coming.no_return_in() > sneeze.least_notice
}

// Lets several ticks pass at once, but none after a tickle has started.
pub fn App.skip(edit self) {
  claim never panics

  // It leaves everything but the beat just as sitting through those ticks would have.
  claim identical(self, App {
    ..(old self).after_ticks(@evening.now - old @evening.now),
    beat: @beat,
  })

  // The beat starts afresh exactly when a skip leaves 2 ticks' notice.
  claim (@beat != old @beat)
    == ((old self).can_skip() and @evening.building is some(after) and after.no_return_in() == 2)

  // It works exactly when the screen says so, and only these three things cut it short.
  claim if (old self).can_skip() {
    1 <= @evening.now - old @evening.now <= 10
      and (@evening.now == old @evening.now + 10
        or @phase is :chart
        or (old @evening.building is none and @evening.building is not none)
        or (@evening.building is some(coming) and coming.no_return_in() == 2))
  } else {
    identical(self, old self)
  }

  // It stops on a tickle's first tick.
  claim if old @evening.building is none and @evening.building is not none {
    (old self).after_ticks(@evening.now - old @evening.now - 1).evening.building is none
      and @evening.landings == old @evening.landings
  }

  // It doesn't bring on the point of no return, or change the sneeze that's short of it.
  claim if old @evening.building is some(before) and not before.is_unstoppable() {
    @evening.building is some(after)
      and after.no_return_in() >= min(before.no_return_in(), 2)
      and @evening.forecast() == (old @evening).forecast()
  }

  // So the only sneeze that can land is the one that was forecast, and already past that point.
  claim if @evening.landings != old @evening.landings {
    (old @evening).forecast() is some(expected)
      and @evening.landings == old @evening.landings + [expected]
      and old @evening.building is some(before)
      and before.is_unstoppable()
  }

  // And nobody calls the usher without a warning.
  claim @evening.complainer()
    == if @evening.landings != old @evening.landings {
      (old @evening).threat()
    } else {
      (old @evening).complainer()
    }

  if not @can_skip() { return }
  for passed in 0..skip_ticks {
    invariant @can_skip() and @evening.now == old @evening.now + passed
    invariant identical(self, (old self).after_ticks(passed))

    invariant if @evening.building is some(coming) and coming.is_unstoppable() {
      old @evening.building is some(before) and before.is_unstoppable()
    }

    // The sneeze that was building is as it was forecast, or else has landed.
    invariant if @evening.landings == old @evening.landings {
      @evening.forecast() == (old @evening).forecast()
        and @evening.threat() == (old @evening).threat()
        and @evening.complainer() == (old @evening).complainer()
    } else {
      @evening.building is none
        and old @evening.building is some(before)
        and before.is_unstoppable()
        and (old @evening).forecast() is some(expected)
        and @evening.landings == old @evening.landings + [expected]
        and @evening.complainer() == (old @evening).threat()
    }

    was_calm = @evening.building is none
    @advance()
    has_new_tickle = was_calm and @evening.building is not none
    if has_new_tickle or not @can_skip() { break }
  }

  @restart_beat_if_notice_is_short()
}

// A key comes partway through a tick. So if it has left only the least notice of the point of no
// return, the beat starts afresh, or the first tick of that notice would be cut short.
fn App.restart_beat_if_notice_is_short(edit self) {
  if @evening.building?.no_return_in() == sneeze.least_notice { @beat = @beat +% 1 }
}

// A claim can't call a method that edits, so this is `advance` on a copy.
fn App.after_tick(self) -> App {
  var after = self
  after.advance()
  after
}

spec fn App.after_ticks(self, ticks: Int) -> App {
  if ticks <= 0 { self } else { @after_ticks(ticks - 1).after_tick() }
}
