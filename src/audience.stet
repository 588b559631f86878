// The seats around the player, and how the people in them take a sneeze.
import extra/tui { Frame, Style }
import ./evening { Evening, Landing }
import ./hall { Neighbor }
import ./paint { Row }

// People stare for this many ticks.
const stare_ticks = 10

// Somebody who has turned around this often stays cross.
const patience = 3

const seat_width = 15

table reaction(neighbor: Neighbor) -> Str {
  :critic  => "The critic writes something down."
  :duchess => "The duchess raises her lorgnette."
  :student => "The student loses his place in the score."
  :colonel => "The colonel wakes, and asks who fired."
  :date    => "Your date pretends to have come alone."
  :bishop  => "The bishop withholds his blessing."
  :dentist => "The dentist has seen all your fillings."
}

// The sneeze that people are still reacting to.
pub fn fresh_landing(tonight: Evening) -> Landing? {
  latest = try tonight.landings.last()
  if tonight.now - latest.tick < stare_ticks { latest } else { none }
}

// Takes three rows, with the row that's nearest the orchestra at the top.
pub fn draw(edit stage: Frame, top: Row, tonight: Evening) {
  fresh = fresh_landing(tonight)
  for neighbor in Neighbor.all {
    (face, style) = if fresh is some(landing) and landing.turned.has(neighbor) {
      ("(O_O)", paint.danger)
    } else if tonight.times_turned(neighbor) >= patience {
      ("(¬_¬)", Style { color: :yellow })
    } else {
      ("(-_-)", paint.faint)
    }

    draw_seat(edit stage, top, neighbor.row, neighbor.seat, "{face} {neighbor.title}", style)
  }

  you = "{your_face(tonight)} You"
  draw_seat(edit stage, top, hall.your_row, hall.your_seat, you, paint.strong)
}

fn draw_seat(edit stage: Frame, top: Row, row: u8, seat: u8, text: Str, style: Style) {
  stage.put(4 + (Int(seat) - 1) * seat_width, top + 1 + row - hall.your_row, text, style)
}

fn your_face(tonight: Evening) -> Str {
  if tonight.building is some(coming) {
    return if coming.is_unstoppable() {
      "(>O<)"
    } else if coming.pinch_wait > 0 {
      "(>x<)"
    } else {
      "(o~o)"
    }
  }

  landing = fresh_landing(tonight) else return "(._.)"
  if landing.turned.is_empty() { "(^_^)" } else { "(;_;)" }
}

pub fn draw_reaction(edit stage: Frame, row: Int, landing: Landing) {
  // A sneeze gets one more O for every 8 of its size.
  sound = "ACH{"O".repeat(max(landing.size / 8 - 3, 2))}!"
  if landing.turned.is_empty() {
    text = "({sound.lower_ascii()}) Lost in the {landing.note.source}. Nobody stirs."
    paint.centered(edit stage, row, text, paint.safe)
  } else {
    witness = landing.turned[landing.tick % landing.turned.size]
    paint.centered(edit stage, row, "{sound} {reaction(witness)}", paint.danger)
  }
}
