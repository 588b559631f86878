// The end of the evening: each sneeze against its music, and who turned around.
import extra/tui { Frame, Style }
import ./best { Standing }
import ./evening { Evening, Landing }
import ./hall { Neighbor }
import ./paint { Row }
import ./music { Source }
import ./skyline
import ./usher

// The bars stand on this row, and have the columns from `left` on.
const floor = 14
const left = 7
const widest_slot = 7

// A neighbor's bar is scaled down if it would be longer than this, which is all the room that the
// right-hand column has.
const longest_tally = 13

pub fn draw(edit stage: Frame, tonight: Evening, standing: Standing) {
  landings = tonight.landings
  hidden = tonight.sneezes_hidden()
  by_cymbals = tonight.hidden_by_cymbals()
  heard = landings.size - hidden
  if tonight.complainer() is some(neighbor) {
    headline = "You were shown out. {usher.subject(neighbor)} complained."
    paint.centered(edit stage, 0, headline, paint.danger)
  } else {
    paint.centered(edit stage, 0, verdict(heard, landings.size), paint.strong)
  }

  summary = "{landings.size.with_noun("sneeze", "sneezes")}: {by_cymbals} hidden by cymbals, "
    + "{hidden - by_cymbals} by other sounds, {heard} heard"
  paint.centered(edit stage, 1, summary, paint.plain)

  draw_sneezes(edit stage, landings)
  draw_sneeze_legend(edit stage, floor + 2)
  if standing.warning() is some(warning) {
    stage.put(1, floor + 3, warning, paint.danger)
  } else {
    draw_music_legend(edit stage, floor + 3)
  }

  draw_score(edit stage, floor + 4, tonight)
  append_standing(edit stage, standing)
  draw_neighbors(edit stage, floor + 5, tonight)
}

fn verdict(heard: Size, total: Size) -> Str {
  if heard == 0 { return "\"An evening of perfect stillness.\"" }
  if heard * 4 <= total {
    return "\"A fine performance, with a slight draft in the third row.\""
  }

  if heard * 3 <= total * 2 {
    return "\"The woodwind seemed larger than the score calls for.\""
  }

  "\"A bold new concerto for nose and orchestra.\""
}

// Each sneeze has a bar for how loud it was at the next seat, beside one for the music.
fn draw_sneezes(edit stage: Frame, landings: [Landing]) {
  stage.put(1, skyline.top_row(floor, hall.max_loudness), "loud", paint.faint)
  stage.put(1, floor - 1, "soft", paint.faint)
  stage.put(left, floor, "─".repeat(paint.columns - left - 1), paint.faint)
  stage.put(1, floor + 1, "heads", paint.faint)

  for index, landing in landings {
    slot = min((paint.columns - left) / landings.size, widest_slot)
    bar_width = max((slot - 1) / 2, 1)
    column = left + index * slot
    style = skyline.style_of(landing)
    for offset in 0..bar_width {
      music = Style { color: skyline.color_of(landing.note.source) }
      skyline.draw_bar(edit stage, column + offset, floor, hall.cover_needed(landing.size), style)
      skyline.draw_bar(edit stage, column + bar_width + offset, floor, landing.note.loudness, music)
    }

    stage.put(column, floor, skyline.mark(landing), style)
    if not landing.turned.is_empty() {
      stage.put(column, floor + 1, "{landing.turned.size}", style)
    }
  }
}

fn draw_sneeze_legend(edit stage: Frame, row: Row) {
  stage.put(1, row, "Left bar: sneeze  ", paint.faint)
  stage.append("★ hidden by cymbals  ✓ by other sounds  ", paint.safe)
  stage.append("✗ heard", paint.danger)
}

fn draw_music_legend(edit stage: Frame, row: Row) {
  stage.put(1, row, "Right bar: music  ", paint.faint)
  for source in Source.all {
    stage.append("■{source} ", Style { color: skyline.color_of(source) })
  }
}

fn draw_score(edit stage: Frame, row: Row, tonight: Evening) {
  label = if tonight.is_practice { "Practice score" } else { "Score" }
  stage.put(1, row, "{label} {tonight.score()}", paint.strong)
}

fn append_standing(edit stage: Frame, standing: Standing) {
  if standing.is_new { stage.append("   A new best!", paint.safe) }
  if standing.summary() is some(summary) { stage.append("   {summary}", paint.plain) }
}

fn draw_neighbors(edit stage: Frame, top: Row, tonight: Evening) {
  full_scale = max(tonight.landings.size, longest_tally)
  for index, neighbor in Neighbor.all {
    times = tonight.times_turned(neighbor)
    label = "{neighbor.title} ({tonight.patience.left(neighbor)})"
    stage.put(1 + index / 4 * 40, top + index % 4, label.pad_end(16), paint.plain)
    if times == 0 {
      stage.append("never turned", paint.faint)
    } else {
      stage.append("turned {"{times}".pad_start(2)} ", paint.plain)
      stage.append("■".repeat((times * longest_tally).ceil_div(full_scale)), paint.danger)
    }
  }

  stage.put(41, top + 3, "(patience left)", paint.faint)
}
