// The warning that somebody will call the usher, and the scene when they do.
import extra/tui { Frame, Style }
import ./evening { Evening }
import ./hall { Neighbor }
import ./paint { Row }

const alarm = Style { color: :red, bold: true, reverse: true }

table parting_line(neighbor: Neighbor) -> Str {
  :critic  => "One star, and that's for leaving."
  :duchess => "Have it removed, and the seat burned."
  :student => "I saved up all term for this ticket."
  :colonel => "I have known quieter artillery. Dismissed!"
  :date    => "I've never seen this person in my life."
  :bishop  => "Bless you. Now go in peace, but go."
  :dentist => "Rinse, spit, and see yourself out."
}

// How a sentence about this neighbor starts.
pub fn subject(neighbor: Neighbor) -> Text {
  if neighbor is :date { neighbor.title } else { "The {neighbor.title}" }
}

// The row is the warning's alone, so that no pause or comment can cover it.
pub fn draw_warning(edit stage: Frame, row: Row, tonight: Evening) {
  if tonight.is_practice {
    paint.centered(edit stage, row, "This is practice, and nothing is saved.", paint.faint)
  } else if tonight.threat() is some(neighbor) {
    paint.centered(edit stage, row, "  WARNING: {subject(neighbor)} will call the usher!  ", alarm)
  }
}

// Takes two rows.
pub fn draw_complaint(edit stage: Frame, row: Row, neighbor: Neighbor) {
  paint.centered(edit stage, row, "  {subject(neighbor)} has called the usher.  ", alarm)
  paint.centered(edit stage, row + 1, "\"{parting_line(neighbor)}\"", paint.strong)
}
