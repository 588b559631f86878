// The state of the sneeze in words and numbers, and what each key would do to it.
import extra/tui { Frame, Style }
import ./app { App }
import ./evening { Evening }
import ./hall
import ./paint { Row }
import ./sneeze { Move, Refusal, Sneeze }

// A move is commented on for this many ticks.
const comment_ticks = 4

// Each cell of the gauge stands for this much size.
const gauge_step = 4

table key_name(move: Move) -> Str {
  :pinch   => "P"
  :breathe => "B"
  :glance  => "G"
}

table comment(move: Move, refusal: Refusal?) -> Str {
  _        | some(:past_no_return) => "Too late. Nothing can stop it now."
  _        | some(:too_large)      => "It's too big to hold back that way."
  _        | some(:still_pinching) => "You're still pinching."
  _        | some(:too_close)      => "It won't come any sooner."
  :pinch   | none                  => "You pinch your nose, as if deeply moved."
  :breathe | none                  => "You breathe, very carefully."
  :glance  | none                  => "You glance up at the chandelier."
}

// Takes two rows.
pub fn draw_status(edit stage: Frame, row: Row, tonight: Evening) {
  (some(coming), some(landing)) = (tonight.building, tonight.forecast())
    else return stage.put(1, row, "Your nose is calm. For now.", paint.faint)

  if coming.is_unstoppable() {
    stage.put(1, row, "NO RETURN! Ah{"-ah".repeat(-coming.no_return_in())}...", paint.warning)
  } else {
    stage.put(1, row, "Point of no return in {paint.seconds(coming.no_return_in())}", paint.warning)
  }

  stage.put(32, row, "Sneeze in {paint.seconds(coming.due_in)}: ", paint.plain)
  if landing.turned.is_empty() {
    stage.append("hidden by the {landing.note.source}", paint.safe)
  } else {
    stage.append("{landing.turned.size.with_noun("head", "heads")} will turn", paint.danger)
  }

  draw_gauge(edit stage, row + 1, coming)
  stage.put(47, row + 1, "Next seat {hall.cover_needed(coming.size)}, ", paint.faint)
  stage.append("music {landing.note.loudness}", paint.faint)
}

fn draw_gauge(edit stage: Frame, row: Int, coming: Sneeze) {
  can_grow = coming.size + Move.breathe.growth <= sneeze.size_limit
  filled = coming.size.ceil_div(gauge_step)
  stage.put(1, row, "Size {coming.size} ", paint.strong)
  stage.append("■".repeat(filled), if can_grow { Style { color: :yellow } } else { paint.danger })
  stage.append("·".repeat(sneeze.size_limit / gauge_step - filled), paint.faint)
  stage.append(" limit {sneeze.size_limit}", if can_grow { paint.faint } else { paint.danger })
}

pub fn draw_comment(edit stage: Frame, row: Int, state: App) {
  latest = state.last_attempt else return
  if state.evening.building is none or state.evening.now - latest.tick >= comment_ticks { return }
  style = if latest.refusal is none { Style { italic: true } } else { paint.danger }
  paint.centered(edit stage, row, comment(latest.move, latest.refusal), style)
}

// A key that wouldn't work now is dimmed.
pub fn draw_keys(edit stage: Frame, row: Int, state: App) {
  stage.put(0, row, " ", paint.plain)
  for move in Move.all {
    append_key(edit stage, key_name(move), "{move} {effect(move)}   ", state.can_move(move))
  }

  append_key(edit stage, "F", "skip", state.can_skip())
}

fn append_key(edit stage: Frame, name: Str, label: Str, works: Bool) {
  stage.append(" {name} ", Style { reverse: true, dim: not works })
  stage.append(" {label}", Style { dim: not works })
}

fn effect(move: Move) -> Text {
  if move.growth == 0 { return paint.seconds(move.shift) }
  "+{paint.seconds(move.shift)} size+{move.growth}"
}
