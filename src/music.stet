// The evening's music: what's playing on each tick, and how loudly.
import random { Rng }
import ./cover
import ./hall { Loudness }
import ./sneeze { Move }

pub type Source = strings | horns | timpani | cymbals | coughing | applause

// Each movement is harder than the last. Its peaks last for fewer ticks, and its tickles have
// shorter fuses.
pub table Movement | title: Str               | peak_ticks: u8 | shortest_fuse: u8 {
  adagio           | "II. Adagio"             | 3              | 20
  nocturne         | "III. Notturno"          | 2              | 17
  finale           | "IV. Finale, pianissimo" | 1              | 14
}

pub data Note { movement: Movement, source: Source, loudness: Loudness }

pub type Music { pub readonly notes: List<Note> }
  // Wherever a sneeze is due, it has cover. In the last 20 ticks, it has the applause.
  claim cover.is_fair(@notes, @notes.size - 20)
  claim is_in_order(@notes)

// No movement comes back once the next has begun.
pub spec fn is_in_order(notes: [Note]) -> Bool {
  every later in 0..notes.size {
    every earlier in 0..later { Int(notes[earlier].movement) <= Int(notes[later].movement) }
  }
}

// The applause goes on for as long as anyone needs it.
const ovation = Note { movement: :finale, source: :applause, loudness: 90 }

// Each movement has a phrase that ends with each of these, in any order.
const phrase_endings: [Source; 4] = [:horns, :timpani, :cymbals, :cymbals]

pub fn Music.note_at(self, tick: Int) -> Note {
  require tick >= 0
  claim if @notes.get(tick) is some(written) {
    result == written
  } else {
    // The applause hides a sneeze of any size.
    result.source is :applause
      and every size: Loudness { hall.cover_needed(size) <= result.loudness }
  }

  if tick < @notes.size { @notes[tick] } else { ovation }
}

pub fn compose(edit rng: Rng) -> Music {
  var notes = List<Note>()
  for index, movement in Movement.all {
    // Only the end of the finale has to lean on the applause.
    invariant cover.is_fair(notes, if index < 3 { notes.size } else { notes.size - 20 })
    invariant is_in_order(notes) and notes.all(note => Int(note.movement) < index)

    more = compose_movement(edit rng, movement)
    proof cover.joined(notes, more, if movement is :finale { more.size - 20 } else { more.size })
    notes += more
  }

  Music { notes }
}

fn compose_movement(edit rng: Rng, movement: Movement) -> List<Note> {
  claim result.all(note => note.movement == movement)
  claim cover.is_fair(result, if movement is :finale { result.size - 20 } else { result.size })

  var endings = phrase_endings, notes = List<Note>()
  rng.shuffle(edit endings)
  for ending in endings {
    more = phrase(edit rng, movement, ending)
    proof cover.joined(notes, more, more.size)
    notes += more
  }

  last = close(movement)
  proof cover.joined(notes, last, if movement is :finale { 0 } else { last.size })
  notes + last
}

// The strings die away, and then the audience may cough or clap.
fn close(movement: Movement) -> List<Note> {
  claim result.all(note => note.movement == movement)
  claim if movement is :finale { result.size <= 20 } else { cover.is_fair(result, result.size) }

  var notes =
    played(movement, :strings, [22, 20, 24, 20, 16, 18, 14, 12, 10, 8, 6, 4, 2, 0, 0, 0, 0])
  if movement is not :finale {
    notes += played(movement, :coughing, [20, 44, 60, 60, 52, 36, 16, 4])
  }

  notes
}

// A phrase is a long quiet stretch and then a peak. The swell in its middle may hide a sneeze
// that's still small, and the peak is loud enough for one that's been pinched all the way there.
fn phrase(edit rng: Rng, movement: Movement, ending: Source) -> List<Note> {
  claim result.all(note => note.movement == movement)
  claim cover.is_fair(result, result.size)

  quiet_ticks = rng.between(28, 42)
  swell_at = quiet_ticks / 2 + rng.between(-4, 4)
  swell = rng.between(32, 50)
  var notes = List<Note>(), murmur = 14
  for tick in 0..quiet_ticks {
    murmur = (murmur + rng.between(-3, 3)).clamp(6, 22)
    from_swell = (tick - swell_at).abs()
    notes += played(movement, :strings, [max(murmur, swell - from_swell * from_swell)])
  }

  peak = if ending is :cymbals { rng.between(90, 96) } else { fair_peak(movement, quiet_ticks) }
  if ending is :horns { notes += played(movement, ending, [peak / 2, peak * 3 / 4]) }
  spec start = notes.size
  notes += played(movement, ending, List.filled(Int(movement.peak_ticks), peak))
  notes += played(movement, ending, [peak / 2, peak / 3])
  proof cover.peak_is_fair(notes, start, movement.peak_ticks, peak)
  notes
}

// Enough to hide the largest tickle, if it has just missed the last peak and is pinched from there.
fn fair_peak(movement: Movement, quiet_ticks: Int) -> Int {
  proved require 28 <= quiet_ticks <= 42

  // The 2 is for the ticks that lead into a peak and out of it.
  pinches = (quiet_ticks + 2).ceil_div(Move.pinch.shift)

  // Pinches and glances move a sneeze by even amounts, so a one-tick peak may take a breath too.
  breaths = if movement.peak_ticks == 1 { 1 } else { 0 }
  growth = pinches * Move.pinch.growth + breaths * Move.breathe.growth
  hall.cover_needed(sneeze.largest_first_size + growth)
}

fn played(movement: Movement, source: Source, levels: [Loudness]) -> List<Note> {
  claim result.size == levels.size
  claim every at, note in result {
    note.movement == movement and note.source == source and note.loudness == levels[at]
  }

  levels.map(loudness => Note { movement, source, loudness })
}
