// The seats around the player, and how the people in them take a sneeze.
import extra/tui { Frame, Style }
import ./evening { Evening, Landing }
import ./hall { Neighbor }
import ./paint { Row }
import ./patience { Patience }

// People stare for this many ticks.
const stare_ticks = 10

// Where each seat in a row starts. The third and the fourth are the only two that are both taken in
// one row, so they're furthest apart.
const seat_columns = [1, 13, 26, 49, 58]

pub const touchy_mark = "*"

table reaction(neighbor: Neighbor) -> Str {
  :critic  => "The critic writes something down."
  :duchess => "The duchess raises her lorgnette."
  :student => "The student loses his place in the score."
  :colonel => "The colonel wakes, and asks who fired."
  :date    => "Your date pretends to have come alone."
  :bishop  => "The bishop withholds his blessing."
  :dentist => "The dentist has seen all your fillings."
}

// The sneeze that people are still reacting to.
pub fn fresh_landing(tonight: Evening) -> Landing? {
  latest = try tonight.landings.last()
  if tonight.now - latest.tick < stare_ticks { latest } else { none }
}

// Takes three rows, with the row that's nearest the orchestra at the top.
pub fn draw(edit stage: Frame, top: Row, tonight: Evening) {
  fresh = fresh_landing(tonight)
  ahead = tonight.patience_ahead()
  for neighbor in Neighbor.all {
    (face, style) = if fresh is some(landing) and landing.turned.has(neighbor) {
      ("(O_O)", paint.danger)
    } else {
      resting_face(tonight.patience, neighbor)
    }

    draw_seat(edit stage, top, neighbor.row, neighbor.seat, "{face} {neighbor.title}", style)
    if neighbor == tonight.patience.touchy { stage.append(touchy_mark, paint.strong) }

    left = tonight.patience.left(neighbor)
    change = ahead.left(neighbor) - left
    stage.append(" {left}", paint.plain)
    if change < 0 { stage.append(" {change}", paint.danger) }
    if change > 0 { stage.append(" +{change}", paint.safe) }
  }

  you = "{your_face(tonight)} You"
  draw_seat(edit stage, top, hall.your_row, hall.your_seat, you, paint.strong)
}

// A face gets crosser with each third of its patience that's gone.
fn resting_face(patience: Patience, neighbor: Neighbor) -> (Str, Style) {
  match (3 * patience.left(neighbor)).ceil_div(patience.at_start(neighbor)) {
    0 => ("(>_<)", paint.danger)
    1 => ("(ò_ó)", Style { color: :red })
    2 => ("(¬_¬)", Style { color: :yellow })
    else => ("(-_-)", paint.faint)
  }
}

fn draw_seat(edit stage: Frame, top: Row, row: u8, seat: u8, text: Str, style: Style) {
  proved require 1 <= seat <= seat_columns.size

  stage.put(seat_columns[seat - 1], top + 1 + row - hall.your_row, text, style)
}

fn your_face(tonight: Evening) -> Str {
  if tonight.building is some(coming) {
    return if coming.is_unstoppable() {
      "(>O<)"
    } else if coming.pinch_wait > 0 {
      "(>x<)"
    } else {
      "(o~o)"
    }
  }

  landing = fresh_landing(tonight) else return "(._.)"
  if landing.turned.is_empty() { "(^_^)" } else { "(;_;)" }
}

pub fn draw_reaction(edit stage: Frame, row: Int, landing: Landing) {
  // A sneeze gets one more O for every 8 of its size.
  sound = "ACH{"O".repeat(max(landing.size / 8 - 3, 2))}!"
  if landing.turned.is_empty() {
    text = "({sound.lower_ascii()}) Lost in the {landing.note.source}. Nobody stirs."
    paint.centered(edit stage, row, text, paint.safe)
  } else {
    witness = landing.turned[landing.tick % landing.turned.size]
    paint.centered(edit stage, row, "{sound} {reaction(witness)}", paint.danger)
  }
}
