// A player who hides every tickle. The game doesn't use this: it's the proof that the game is fair.
// They take a second to react, and then press at most one key on each tick.
import ./cover
import ./evening { Evening }
import ./music { Music, Note }
import ./sneeze { Move }

const reaction_ticks = 5

// Lets a tick of calm pass, and if a tickle starts, sees it through. However the evening has gone
// so far, the sneeze comes out and nobody turns around.
pub fn hide_next_tickle(edit tonight: Evening) {
  require tonight.building is none and not tonight.is_over()
  claim never panics
  claim terminates
  claim tonight.building is none
  claim if has_tickle_next(old tonight) {
    tonight.landings.last() is some(landing)
      and tonight.landings == old tonight.landings + [landing]
      and landing.turned.is_empty()
  } else {
    tonight.landings == old tonight.landings
  }

  tonight.advance()
  fresh = tonight.building else return
  due = tonight.now + fresh.due_in
  target = find_cover(tonight.music, due)
  for waited in 0..reaction_ticks {
    invariant tonight.building is some(coming)
      and coming.due_in == fresh.due_in - waited
      and coming.size == fresh.size
      and coming.pinch_wait == 0

    tonight.advance()
  }

  steer(edit tonight, target)
}

fn has_tickle_next(take tonight: Evening) -> Bool {
  var next = tonight
  next.advance()
  next.building is not none
}

// Finds the tick of a note that would hide a tickle that's due on this tick.
fn find_cover(music: Music, due: Size) -> Size {
  require due <= music.notes.size + 100
  claim never panics
  claim cover.is_cover(music.note_at(result), result - due)

  last = max(music.notes.size, due)
  for target in 0..last {
    if is_in_reach(music.note_at(target), target - due) { return target }
  }

  last
}

fn is_in_reach(note: Note, shift: Int) -> Bool {
  claim result == cover.is_cover(note, shift)

  if shift < -4 or shift > 60 { return false }
  if shift < -2 and (shift == -3 or note.movement is :finale) { return false }
  breaths = shift.floor_mod(2)
  pinches = max((shift - 3 * breaths).ceil_div(10), 0)
  50 + 8 * pinches + 6 * breaths <= min(note.loudness + 6, 96)
}

// Whether there's the time and the room to shift the sneeze to the target, and it's hidden there.
spec fn is_on_course(tonight: Evening, target: Size) -> Bool {
  coming = tonight.building else return false
  shift = target - tonight.now - coming.due_in
  has_time = if shift == 0 {
    true
  } else if shift > 0 or shift == -1 {
    coming.due_in - coming.pinch_wait >= 9
  } else {
    // A glance uses up 3 ticks, counting its own.
    shift >= -8 and shift.floor_mod(2) == 0 and 2 * coming.due_in >= 10 - 3 * shift
  }

  has_time
    and coming.size + cover.growth_for(shift) <= min(tonight.music.note_at(target).loudness + 6, 96)
}

fn steer(edit tonight: Evening, target: Size) {
  proved require is_on_course(tonight, target)
  claim never panics
  claim terminates
  claim tonight.building is none
  claim tonight.landings.last() is some(landing)
    and tonight.landings == old tonight.landings + [landing]
    and landing.turned.is_empty()

  while tonight.building is some(coming) {
    decreases target - tonight.now
    invariant if tonight.building is none {
      tonight.landings.last() is some(landing)
        and tonight.landings == old tonight.landings + [landing]
        and landing.turned.is_empty()
    } else {
      is_on_course(tonight, target) and tonight.landings == old tonight.landings
    }

    if key_for(target - tonight.now - coming.due_in) is some(move) { _ = tonight.attempt(move) }
    tonight.advance()
  }
}

// A pinch that comes too soon is refused, and is tried again on the next tick.
fn key_for(shift: Int) -> Move? {
  if shift.floor_mod(2) == 1 { return :breathe }
  if shift > 0 { return :pinch }
  if shift < 0 { :glance } else { none }
}
