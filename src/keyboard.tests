// The keys that a player presses during a concert, for tests to draw from and to type.
import ./sneeze { Move }

// The keys are written out, and not taken from the view, so that a slip there is noticed.
pub table Press | key: Str | move: Move? {
  pinch         | "p"      | :pinch
  breathe       | "b"      | :breathe
  glance        | "g"      | :glance
  skip          | "f"      | none
}

pub fn key_for(move: Move) -> Str {
  Press.all.first_where(press => press.move == move)?.key else panic("every move has a key")
}

// A habit is a way to play, as keys to type over and over. A dot waits for a tick.
pub const habits: [Str; 6] = [".", "gggggggg.", "p.", "b.", "pbg.......", "b...g..p........"]

// A step with no press waits for a tick, and so does the habit's end.
pub fn habit_of(steps: [Press?]) -> Text {
  steps.first_items(12).map(step => step?.key else ".").join("") + "."
}
