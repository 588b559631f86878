// A frame as the player sees it, for tests to read cell by cell, colors and all.
import extra/tui { Frame, Style }

// These are written out, and not taken from paint, so that a slip there is noticed.
pub const plain = Style {}
pub const dim = Style { dim: true }
pub const bold = Style { bold: true }
pub const green = Style { color: :green, bold: true }
pub const red = Style { color: :red, bold: true }
pub const magenta = Style { color: :magenta, bold: true }

pub const blocks: [Char; 8] = ['▁', '▂', '▃', '▄', '▅', '▆', '▇', '█']

pub data Cell { glyph: Char, style: Style }

pub fn Cell.new(glyph: Char, style: Style) -> Cell { Cell { glyph, style } }

pub data Screen { lines: List<Text>, cells: List<List<Cell>> }

pub fn Screen.new(frame: Frame) -> Screen {
  cells = frame.runs().map(runs => {
    var row = List<Cell>()
    for run in runs {
      for glyph in run.text.chars { row.push(Cell { glyph, style: run.style }) }
    }

    row.grow_to(frame.columns, Cell { glyph: ' ', style: plain })
    row
  })

  Screen { lines: frame.text().split('\n').map(line => "{line}"), cells }
}

// How the first such text on a row is drawn, or none if it's missing or in several styles.
pub fn Screen.style_of(self, row: Int, text: Str) -> Style? {
  start = try @lines[row].find_bytes(text)
  column = @lines[row][..start].char_count()
  cells = @cells[row][column..column + text.char_count()]
  if cells.all(cell => cell.style == cells[0].style) { cells[0].style } else { none }
}

pub fn Screen.column_of(self, glyph: Char) -> Size? {
  @cells.filter_map(row => row.find_where(cell => cell.glyph == glyph)).first()
}

// Reads the height of a bar that stands on the row above `floor`, or none if it has a gap.
pub fn Screen.bar_height(self, column: Int, floor: Int) -> Int? {
  levels = @cells[..floor].map(row => blocks.find(row[column].glyph).map(at => at + 1) else 0)
  has_gap = any row in 1..floor { levels[row - 1] > 0 and levels[row] < 8 }
  if has_gap { none } else { levels.sum() }
}
