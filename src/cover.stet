// What it means for music to be fair: wherever a sneeze is due, a note within reach would hide it.
// Only proofs use this.
import ./music { Note }

// How much a sneeze grows if it's shifted by this many ticks. That takes a breath if the shift is
// odd, then pinches until it's there or beyond, and then glances back.
pub spec fn growth_for(shift: Int) -> Int {
  breaths = shift.floor_mod(2)
  pinches = max((shift - 3 * breaths).ceil_div(10), 0)
  8 * pinches + 6 * breaths
}

// Whether this note would hide the largest tickle, if that were shifted this far to meet it. The
// finale's short fuses leave time to bring a sneeze on by only 2 ticks.
pub spec fn is_cover(note: Note, shift: Int) -> Bool {
  (shift >= -2 or shift == -4 and note.movement is not :finale)
    and 50 + growth_for(shift) <= min(note.loudness + 6, 96)
}

pub spec fn has_cover(notes: [Note], tick: Int) -> Bool {
  any target in 0..notes.size { is_cover(notes[target], target - tick) }
}

// Whether a sneeze has cover on each of the first `ticks` ticks.
pub spec fn is_fair(notes: [Note], ticks: Int) -> Bool {
  every tick in 0..ticks { has_cover(notes, tick) }
}

// A peak covers its whole phrase, if it's loud enough for a sneeze that's held from the first note.
pub proof fn peak_is_fair(notes: [Note], start: Int, width: Int, peak: Int) {
  require 0 <= start <= 44 and 1 <= width and notes.size == start + width + 2
  require every at in start..start + width { notes[at].loudness == peak }
  require peak >= 44 + 8 * start.ceil_div(10) + if width == 1 { 6 } else { 0 }
  claim is_fair(notes, notes.size)

  // A wide peak can always be reached without a breath.
  prove every tick in 0..notes.size { has_cover(notes, tick) } by {
    if tick >= start + width {
      found(notes, tick, max(tick - 2, start))
    } else if tick >= start {
      found(notes, tick, tick)  // It's under the peak already.
    } else if width > 1 and (start - tick) % 2 == 1 {
      found(notes, tick, start + 1)
    } else {
      found(notes, tick, start)
    }
  }
}

// Fair music stays fair when more is added to it.
pub proof fn joined(first: [Note], second: [Note], ticks: Int) {
  require is_fair(first, first.size) and is_fair(second, ticks)
  claim is_fair(first + second, first.size + ticks)

  prove every tick in 0..first.size + ticks { has_cover(first + second, tick) }
}

proof fn found(notes: [Note], tick: Int, target: Int) {
  require 0 <= target < notes.size and is_cover(notes[target], target - tick)
  claim has_cover(notes, tick)
}
