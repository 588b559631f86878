// A good player with human hands, for tests. They take a second to react to a tickle, and then
// press at most one key on each tick.
import ./evening { Evening }
import ./hall
import ./music { Music }
import ./sneeze { Move, Sneeze }

const reaction_ticks = 5

// What to press on each tick from now, if anything.
pub type Plan = List<Move?>

pub fn play_well(seed: Int) -> Evening { perform(seed).0 }

// The moves that hide every sneeze of a concert, by their ticks.
pub fn keys_for(seed: Int) -> Map<Int, Move> { perform(seed).1 }

fn perform(seed: Int) -> (Evening, Map<Int, Move>) {
  var tonight = Evening.new(seed), moves = Map<Int, Move>()
  while not tonight.is_over() {
    if tonight.building is some(coming) {
      keys = plan(tonight.music, tonight.now, coming) else panic("no way to hide it")
      for key in keys {
        if key is some(move) {
          expect tonight.attempt(move) is none
          moves[tonight.now] = move
        }

        tonight.advance()
      }
    }

    while tonight.building is not none { tonight.advance() }
    tonight.advance()
  }

  (tonight, moves)
}

// Finds a way to hide a sneeze, with as few pinches as it can.
pub fn plan(music: Music, now: Size, coming: Sneeze) -> Plan? {
  for pinches in 0..=7 {
    for breaths in 0..=2 {
      for glances in 0..=6 {
        size = hall.Loudness.of(coming.size + 8 * pinches + 6 * breaths) else continue
        tick = now + coming.due_in + 10 * pinches + 3 * breaths - 2 * glances
        if not hall.who_hears(size, music.note_at(tick).loudness).is_empty() { continue }

        moves = List.filled(pinches, Move.pinch)
          + List.filled(breaths, Move.breathe)
          + List.filled(glances, Move.glance)
        if rehearse(coming, moves) is some(keys) { return keys }
      }
    }
  }

  none
}

// Times the moves, waiting whenever one is refused. Returns none if they can't all be made.
fn rehearse(coming: Sneeze, moves: [Move]) -> Plan? {
  var trial = coming, keys = Plan(), made = 0
  while made < moves.size {
    if trial.is_unstoppable() { return none }
    if keys.size >= reaction_ticks and trial.attempt(moves[made]) is none {
      keys.push(moves[made])
      made += 1
    } else {
      keys.push(none)
    }

    trial.build()
  }

  keys
}
