// The music to come, with one column for each tick, and the sneeze's place in it.
import extra/tui { Color, Frame, Style }
import ./evening { Evening, Landing }
import ./hall { Loudness }
import ./paint { Row }
import ./music { Source }
import ./sneeze { Sneeze }

// A cell has eight levels, so every loudness has its own height.
const levels_per_row = 8
const height = hall.max_loudness / levels_per_row
const blocks: [Str; 9] = [" ", "▁", "▂", "▃", "▄", "▅", "▆", "▇", "█"]

// The present is as far right as it can be with the furthest sneeze still in view.
const now_column = paint.columns - 1 - sneeze.horizon

// A peak is named where it first reaches this loudness.
const quietest_label = 56

pub table color_of(source: Source) -> Color {
  :strings  => :blue
  :horns    => :numbered(208)
  :timpani  => :cyan
  :cymbals  => :yellow
  :coughing => :numbered(245)
  :applause => :numbered(183)
}

// Draws a bar that stands on the row above `floor`.
pub fn draw_bar(edit stage: Frame, column: Int, floor: Row, loudness: Int, style: Style) {
  for step in 0..loudness.ceil_div(levels_per_row) {
    block = blocks[min(loudness - step * levels_per_row, levels_per_row)]
    stage.put(column, floor - 1 - step, block, style)
  }
}

// The row that holds the top of a bar of this loudness.
pub fn top_row(floor: Row, loudness: Int) -> Int { floor - loudness.ceil_div(levels_per_row) }

// Takes `height` rows, with one above for labels and one below for the timeline.
pub fn draw(edit stage: Frame, top: Row, tonight: Evening) {
  require top + 1 + height < paint.rows

  floor = top + 1 + height
  for row in top + 1..floor { stage.put(now_column, row, "│", paint.faint) }
  if tonight.building is some(coming) {
    // The music has to reach this line to hide the sneeze.
    line = "╌".repeat(paint.columns - now_column - 1)
    stage.put(now_column + 1, top_row(floor, hall.cover_needed(coming.size)), line, paint.faint)
    for row in top + 1..floor {
      stage.put(now_column + coming.no_return_in(), row, "┊", paint.warning)
    }
  }

  draw_music(edit stage, floor, tonight)
  stage.put(0, floor, "─".repeat(paint.columns), paint.faint)
  if (tonight.building, tonight.forecast()) is (some(coming), some(landing)) {
    draw_sneeze(edit stage, floor, coming, landing)
  }

  // The present goes in front of a sneeze's windup, and behind its mark once it has landed.
  stage.put(now_column, floor, "▲", paint.strong)
  for landing in tonight.landings {
    stage.put(column_of(landing.tick, tonight), floor, mark(landing), style_of(landing))
  }
}

fn column_of(tick: Size, tonight: Evening) -> Int { now_column + tick - tonight.now }

pub fn mark(landing: Landing) -> Str {
  if not landing.turned.is_empty() { return "✗" }
  if landing.note.source is :cymbals { "★" } else { "✓" }
}

pub fn style_of(landing: Landing) -> Style {
  if landing.turned.is_empty() { paint.safe } else { paint.danger }
}

fn draw_music(edit stage: Frame, floor: Row, tonight: Evening) {
  var labeled: Source? = none
  for column in max(column_of(0, tonight), 0)..paint.columns {
    tick = tonight.now + column - now_column
    note = tonight.music.note_at(tick)
    style = Style { color: color_of(note.source), dim: tick < tonight.now }
    if tonight.building is some(coming) and tick > tonight.now {
      draw_bar(edit stage, column, floor, height_against(coming, note.loudness), style)
    } else {
      draw_bar(edit stage, column, floor, note.loudness, style)
    }

    if note.source is :strings {
      labeled = none
    } else if note.loudness >= quietest_label and labeled != note.source {
      // The name goes before the peak, to leave room above it for the sneeze's marker.
      start = column - note.source.name.size - 1
      if note.source is :applause {
        // The applause is never over, so its name doesn't scroll away or fade.
        stage.put(max(start, 0), floor - height - 1, "applause", Style { ..style, dim: false })
      } else {
        stage.put(start, floor - height - 1, note.source.name, style)
      }

      labeled = note.source
    }
  }
}

// How tall to draw music that's still to come. The dashed line stands for a whole row of levels, so
// music that's too soft for the sneeze is kept out of that row, or it would seem to reach the line.
fn height_against(coming: Sneeze, music: Loudness) -> Int {
  needed = hall.cover_needed(coming.size)
  below_line = (needed.ceil_div(levels_per_row) - 1) * levels_per_row
  if music < needed { min(music, below_line) } else { music }
}

fn draw_sneeze(edit stage: Frame, floor: Row, coming: Sneeze, landing: Landing) {
  column = now_column + coming.due_in
  style = style_of(landing)

  // The sneeze is as tall as it's loud at the next seat. The music is drawn in front of it.
  sneeze_top = top_row(floor, hall.cover_needed(coming.size))
  music = height_against(coming, landing.note.loudness)
  music_top = top_row(floor, music)
  for row in sneeze_top..music_top { stage.put(column, row, "▒", style) }
  draw_bar(edit stage, column, floor, music, style)
  stage.put(column, min(sneeze_top, music_top) - 1, "▼", style)

  stage.put(column - sneeze.windup, floor, "┃" + "»".repeat(sneeze.windup - 1), paint.warning)
  stage.put(column, floor, mark(landing), style)
}
