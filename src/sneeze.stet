// One building sneeze, and the three ways to shift it. Times are in ticks from now.
//
// The claims write their amounts out, so that a slip in a constant or in Move's table can't change
// a rule along with the code.
import ./hall { Loudness }

// No postponement may make a sneeze larger than this.
pub const size_limit = 96

// The point of no return comes this long before the sneeze.
pub const windup = 4

// A glance or a skip always leaves at least this long to see the point of no return coming. One
// that leaves just this long starts the beat afresh, so that these are whole ticks.
pub const least_notice = 2

// One pinch has to follow another by at least this long.
pub const pinch_rest = 5

// A sneeze is never further off than this, so the skyline always has room for it.
pub const horizon = 70

pub const smallest_first_size = 40
pub const largest_first_size = 50

pub type FirstSize = Int where smallest_first_size <= it <= largest_first_size
pub type Fuse = Int where 14 <= it <= 22

pub table Move | shift: Int | growth: Int {
  pinch        | 10         | 8
  breathe      | 3          | 6
  glance       | -2         | 0
}

pub type Refusal = past_no_return | too_large | still_pinching | too_close

pub type Sneeze {
  pub readonly first_size: FirstSize,
  pub readonly size: Loudness,
  pub readonly due_in: Size,
  pub readonly pinches: Size = 0,
  pub readonly breaths: Size = 0,
  pub readonly pinch_wait: Size = 0,
}
  claim @size == @first_size + 8 * @pinches + 6 * @breaths
  claim @due_in <= horizon
  // This is why: less the wait for the next pinch, no move buys over 3 ticks for each 4 of size.
  claim @pinch_wait <= pinch_rest
  claim 4 * (@due_in - @pinch_wait) + 3 * (size_limit - @size) <= 4 * (horizon - pinch_rest)

pub fn Sneeze.new(first_size: FirstSize, fuse: Fuse) -> Sneeze {
  claim result.size == first_size and result.due_in == fuse
  claim result.no_return_in() >= 10

  Sneeze { first_size, size: first_size, due_in: fuse }
}

// This is 0 on the tick that the point of no return arrives, and negative after it.
pub fn Sneeze.no_return_in(self) -> Int {
  claim result == @due_in - 4

  @due_in - windup
}

pub fn Sneeze.is_unstoppable(self) -> Bool {
  claim result == (@due_in <= 4)

  @no_return_in() <= 0
}

// Says why a move wouldn't work now.
pub fn Sneeze.refusal(self, move: Move) -> Refusal? {
  // Every move works whenever the rules allow it.
  claim (result is none) == match move {
    :pinch => @no_return_in() > 0 and @size + 8 <= 96 and @pinch_wait == 0
    :breathe => @no_return_in() > 0 and @size + 6 <= 96
    :glance => @no_return_in() - 2 >= 2
  }

  // The reason that's given is a true one.
  claim (result is some(:past_no_return)) == (@no_return_in() <= 0)
  claim if result is some(:too_large) { @size + move.growth > 96 }
  claim if result is some(:still_pinching) { move is :pinch and @pinch_wait > 0 }
  claim if result is some(:too_close) { move is :glance }

  if @is_unstoppable() { return :past_no_return }
  if @size + move.growth > size_limit { return :too_large }
  if move is :pinch and @pinch_wait > 0 { return :still_pinching }
  if @no_return_in() + move.shift < least_notice { return :too_close }
  none
}

// Makes the move, or else says why not.
pub fn Sneeze.attempt(edit self, move: Move) -> Refusal? {
  claim result == (old self).refusal(move)
  claim if result is none {
    @due_in == old @due_in + move.shift and @size == old @size + move.growth
  } else {
    self == old self
  }

  claim if result is none {
    (@due_in - old @due_in, @size - old @size, @pinch_wait) == match move {
      :pinch => (10, 8, 5)
      :breathe => (3, 6, old @pinch_wait)
      :glance => (-2, 0, old @pinch_wait)
    }
  }

  claim @first_size == old @first_size

  // No postponement is free, and nothing else changes the size.
  claim (@due_in > old @due_in) == (@size > old @size) and @size >= old @size

  // Past the point of no return nothing works, and no move brings that point on.
  claim if (old self).no_return_in() <= 0 { self == old self }
  claim if self != old self { @no_return_in() >= 2 }

  if @refusal(move) is some(reason) { return reason }
  @due_in += move.shift
  @size += move.growth
  match move {
    :pinch => {
      @pinches += 1
      @pinch_wait = pinch_rest
    }
    :breathe => @breaths += 1
    :glance => {}
  }

  none
}

// Lets one tick pass.
pub fn Sneeze.build(edit self) {
  require @due_in > 0
  claim @due_in == old @due_in - 1 and @size == old @size
  claim @pinch_wait == max(old @pinch_wait - 1, 0)

  @due_in -= 1
  if @pinch_wait > 0 { @pinch_wait -= 1 }
}
