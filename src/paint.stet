// The stage that every screen is drawn on, and the styles that they share.
import extra/tui { Frame, Style }
import ./app

pub const columns = 80
pub const rows = 24

pub type Row = Int where 0 <= it < rows

pub const plain = Style {}
pub const faint = Style { dim: true }
pub const strong = Style { bold: true }
pub const safe = Style { color: :green, bold: true }
pub const danger = Style { color: :red, bold: true }
pub const warning = Style { color: :magenta, bold: true }

pub fn centered(edit stage: Frame, row: Int, text: Str, style: Style) {
  stage.put((columns - text.char_count()) / 2, row, text, style)
}

pub fn seconds(ticks: Int) -> Text { "{(app.tick_time * ticks).float_seconds().to_fixed(1)}s" }
